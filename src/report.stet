// A bill or a credit note as text for a family to read.
import time { Date }
import unicode
import ./amounts { Money }
import ./bill { Basis, Bill, Charge, Outcome }
import ./credit { CreditNote }
import ./deposit { Deposit }

// The bill has to be one that this deposit has issued or quoted.
pub fn bill_text(deposit: Deposit, bill: Bill) -> Text {
  document(deposit, "request of {bill.request.date}", [
    releases(deposit, bill),
    gifts(deposit, bill),
    charges(deposit, bill.charges, "Due"),
    grants(deposit, bill),
    "Total due: {money(bill.total)}\n",
  ])
}

// The note has to be one that this deposit has issued or previewed.
pub fn note_text(deposit: Deposit, note: CreditNote) -> Text {
  document(deposit, "cancellation of {note.cancellation.date}", [
    dated_folders(deposit, ["Staying", "Title", "Requested"], note.called_off),
    dated_folders(deposit, ["Already released", "Title", "Released"], note.released),
    charges(deposit, note.credits, "Credit"),
    repayments(deposit, note),
    "Total credit: {money(note.total)}\nBilled to date, less credits: {money(note.balance)}\n",
  ])
}

fn document(deposit: Deposit, subject: Str, sections: [Text]) -> Text {
  agreement = deposit.agreement
  name = if agreement.title.is_empty() { Text(agreement.collection) } else { agreement.title }
  title = unicode.format_table([["{name}: {subject}"]], [])
  title + "\n" + sections.filter(text => not text.is_empty()).join("\n")
}

fn money(amount: Money) -> Text { amount.text().with_commas() }

// A section with no rows is left out. The table makes any control characters in a cell harmless.
fn section(heading: List<Text>, rows: List<List<Text>>, alignments: [unicode.Align] = []) -> Text {
  if rows.is_empty() { "" } else { unicode.format_table([heading] + rows, alignments) }
}

fn releases(deposit: Deposit, bill: Bill) -> Text {
  section(["Withdrawn", "Title", "Earliest release"], bill.releases.map((id, release) => {
    reason = if release.waits_for is some(grant) { ", when the grant {grant} ends" } else { "" }
    [id, deposit.collection.folders[id].title, "{release.date}{reason}"]
  }))
}

fn gifts(deposit: Deposit, bill: Bill) -> Text {
  section(["Gifts that stay", "Title"], bill.gifts.map(id => [
    id,
    deposit.collection.folders[id].title,
  ]))
}

fn dated_folders(deposit: Deposit, heading: List<Text>, folders: Map<Text, Date>) -> Text {
  section(heading, folders.map((id, date) => [id, deposit.collection.folders[id].title, "{date}"]))
}

fn charges(deposit: Deposit, by_work: Map<Text, List<Charge>>, amount_heading: Text) -> Text {
  var rows = List<List<Text>>()
  for id, lines in by_work {
    work = deposit.costs[id].work
    rows.push(["{id}: {work.kind.name} of {work.part}, {work.date}", money(work.cost)])
    for charge in lines {
      rows.push([
        "  {charge.folder}",
        "",
        money(charge.share),
        basis_text(charge.basis),
        money(charge.amount),
      ])
    }
  }

  section(["Work", "Cost", "Share", "Reduced for", amount_heading], rows, [
    :left,
    :right,
    :right,
    :left,
    :right,
  ])
}

fn basis_text(basis: Basis) -> Text {
  match basis {
    :years_open(0) => ""
    :years_open(years) => "{years.with_noun("year", "years")} of access"
    :term_ended => "end of the term"
    :paid_by_grant => "grant funding"
  }
}

fn grants(deposit: Deposit, bill: Bill) -> Text {
  grant_section("Due", bill.grants.map((id, check) => [
    id,
    condition_text(deposit, id),
    "{check.kept_pages} of {check.covered_pages}",
    outcome_text(check.outcome),
    money(check.amount),
  ]))
}

fn repayments(deposit: Deposit, note: CreditNote) -> Text {
  grant_section("Credit", note.grants.map((id, check) => [
    id,
    condition_text(deposit, id),
    "{check.kept_pages} of {check.covered_pages}",
    if check.is_credited { "credited" } else { "repayment stands" },
    money(check.amount),
  ]))
}

fn grant_section(amount_heading: Text, rows: List<List<Text>>) -> Text {
  heading = ["Grant", "Has to keep", "Pages kept", "Outcome", amount_heading]
  section(heading, rows, [:left, :left, :right, :left, :right])
}

fn condition_text(deposit: Deposit, grant_id: Str) -> Text {
  grant = deposit.pledges[grant_id].grant
  "{grant.keep_percent.text().without_trailing_zeros()}% of {grant.part} until {grant.ends}"
}

table outcome_text(outcome: Outcome) -> Str {
  :satisfied     => "satisfied"
  :ended         => "ended"
  :repaid        => "to be repaid"
  :repaid_before => "on an earlier bill"
  :already_short => "already short"
}
