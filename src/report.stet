// A bill as text for a family to read.
import unicode
import ./amounts { Money }
import ./bill { Basis, Bill, Outcome }
import ./deposit { Deposit }

// The bill has to be one that this deposit has issued or quoted.
pub fn bill_text(deposit: Deposit, bill: Bill) -> Text {
  agreement = deposit.agreement
  name = if agreement.title.is_empty() { Text(agreement.collection) } else { agreement.title }
  sections = [
    unicode.format_table([["{name}: request of {bill.request.date}"]], []),
    releases(deposit, bill),
    gifts(deposit, bill),
    charges(deposit, bill),
    grants(deposit, bill),
    "Total due: {money(bill.total)}\n",
  ]

  sections.filter(text => not text.is_empty()).join("\n")
}

fn money(amount: Money) -> Text { amount.text().with_commas() }

// A section with no rows is left out. The table makes any control characters in a cell harmless.
fn section(heading: List<Text>, rows: List<List<Text>>, alignments: [unicode.Align] = []) -> Text {
  if rows.is_empty() { "" } else { unicode.format_table([heading] + rows, alignments) }
}

fn releases(deposit: Deposit, bill: Bill) -> Text {
  section(["Withdrawn", "Title", "Earliest release"], bill.releases.map((id, release) => {
    reason = if release.waits_for is some(grant) { ", when the grant {grant} ends" } else { "" }
    [id, deposit.collection.folders[id].title, "{release.date}{reason}"]
  }))
}

fn gifts(deposit: Deposit, bill: Bill) -> Text {
  section(["Gifts that stay", "Title"], bill.gifts.map(id => [
    id,
    deposit.collection.folders[id].title,
  ]))
}

fn charges(deposit: Deposit, bill: Bill) -> Text {
  var rows = List<List<Text>>()
  for id, lines in bill.charges {
    work = deposit.costs[id].work
    rows.push(["{id}: {work.kind.name} of {work.part}, {work.date}", money(work.cost)])
    for charge in lines {
      rows.push([
        "  {charge.folder}",
        "",
        money(charge.share),
        basis_text(charge.basis),
        money(charge.amount),
      ])
    }
  }

  section(["Work", "Cost", "Share", "Reduced for", "Due"], rows, [
    :left,
    :right,
    :right,
    :left,
    :right,
  ])
}

fn basis_text(basis: Basis) -> Text {
  match basis {
    :years_open(0) => ""
    :years_open(years) => "{years.with_noun("year", "years")} of access"
    :term_ended => "end of the term"
    :paid_by_grant => "grant funding"
  }
}

fn grants(deposit: Deposit, bill: Bill) -> Text {
  section(
    ["Grant", "Has to keep", "Pages kept", "Outcome", "Due"],
    bill.grants.map((id, check) => {
      grant = deposit.pledges[id].grant
      [
        id,
        "{grant.keep_percent.text().without_trailing_zeros()}% of {grant.part} until {grant.ends}",
        "{check.kept_pages} of {check.covered_pages}",
        outcome_text(check.outcome),
        money(check.amount),
      ]
    }),
    [:left, :left, :right, :left, :right],
  )
}

table outcome_text(outcome: Outcome) -> Str {
  :satisfied     => "satisfied"
  :ended         => "ended"
  :repaid        => "to be repaid"
  :repaid_before => "on an earlier bill"
  :already_short => "already short"
}
