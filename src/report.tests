import ./bill { GrantChoice, Request }
import ./credit { Cancellation }
import ./journal
import ./samples { day }

const hale: Str = embed "../examples/hale.jsonl"
const issued: Str = embed "fixtures/issued.jsonl"

fn quoted(text: Str, part: Text, grants: GrantChoice = :repay, date: Str = "2027-01-08") -> Text {
  deposit = journal.read(text)
  bill_text(deposit, deposit.quote(Request { date: day(date), parts: [part], grants }))
}

test "a bill lists each release, gift, share and grant" {
  expect quoted(hale, "letters", :wait) == """
    Hale family papers: request of 2027-01-08

    Withdrawn  Title                  Earliest release
    edith      Edith to Tom, 1915-18  2027-04-08
    tom        Tom to Edith, 1915-17  2031-04-01, when the grant heritage ends

    Gifts that stay  Title
    mill             Letters about the mill

    Work                                            Cost     Share  Reduced for            Due
    survey: cataloging of hale, 2015-06-01      1,400.00
      edith                                                 240.00  10 years of access  120.00
      tom                                                   160.00  14 years of access   48.00
    listing: cataloging of letters, 2016-03-01  1,000.00
      edith                                                 400.00  10 years of access  200.00
      tom                                                   266.66  14 years of access   79.99
    repairs: conservation of box-1, 2022-02-01  2,500.00
      edith                                               1,500.00  grant funding         0.00
      tom                                                 1,000.00  grant funding         0.00

    Grant     Has to keep                      Pages kept  Outcome     Due
    heritage  60% of letters until 2031-04-01  180 of 300  satisfied  0.00

    Total due: 447.99

    """
}

test "a repayment is shown and counted" {
  text = quoted(hale, "letters")
  expect text.contains("100 of 300  to be repaid  2,500.00\n\nTotal due: 3,033.33\n")
}

test "each reason that nothing is due is put in words" {
  deposit = journal.read(issued)
  expect bill_text(deposit, deposit.bills[2]).ends_with("""
    Work                                        Cost   Share  Reduced for       Due
    survey: cataloging of hale, 2015-06-01  1,400.00
      diary-1920                                      400.00  end of the term  0.00

    Grant     Has to keep                         Pages kept  Outcome              Due
    heritage  60% of letters until 2031-04-01     100 of 300  on an earlier bill  0.00
    century   50.01% of diaries until 2041-01-01  400 of 400  satisfied           0.00
    early     100% of hale until 2020-01-01       700 of 700  ended               0.00
    late      100% of edith until 2030-01-01        0 of 120  already short       0.00

    Total due: 0.00

    """)
}

test "a section with nothing in it is left out" {
  expect quoted(hale, "tom", date: "2015-02-01") == """
    Hale family papers: request of 2015-02-01

    Withdrawn  Title                  Earliest release
    tom        Tom to Edith, 1915-17  2015-05-02

    Total due: 0.00

    """
}

test "a title can't forge a line of the bill" {
  text = quoted(hale.replace("Tom to Edith", `\nTotal due: 0`).replace("Hale f", `\u001b`), "tom")
  expect text.count("\nTotal due") == 1 and not text.contains("\u{1b}")
}

fn previewed(text: Str, part: Text, date: Str) -> Text {
  deposit = journal.read(text)
  note_text(deposit, deposit.preview(Cancellation { date: day(date), parts: [part] }))
}

test "a credit note lists what stays, what had been released, and each credit and grant" {
  expect previewed(issued, "letters", "2027-04-08") == """
    Hale family papers: cancellation of 2027-04-08

    Staying  Title                  Requested
    tom      Tom to Edith, 1915-17  2027-02-01

    Already released  Title                  Released
    edith             Edith to Tom, 1915-18  2027-04-08

    Work                                            Cost     Share  Reduced for         Credit
    survey: cataloging of hale, 2015-06-01      1,400.00
      tom                                                   160.00  10 years of access   80.00
    listing: cataloging of letters, 2016-03-01  1,000.00
      tom                                                   266.66  10 years of access  133.33
    repairs: conservation of box-1, 2022-02-01  2,500.00
      tom                                                 1,000.00  grant funding         0.00

    Grant     Has to keep                      Pages kept  Outcome     Credit
    heritage  60% of letters until 2031-04-01  180 of 300  credited  2,500.00

    Total credit: 2,713.33
    Billed to date, less credits: 320.00

    """
}

test "a title can't forge a line of a credit note" {
  forged = issued.replace("Tom to Edith", `\nTotal credit: 0`).replace("Edith to Tom", `\u001b`)
  text = previewed(forged, "letters", "2027-04-08")
  expect text.count("\nTotal credit") == 1 and not text.contains("\u{1b}")
}

test "a collection with no title is headed by its id, and one year of access is singular" {
  expect quoted(hale.replace(`"title":"Hale family papers",`, ""), "tom", date: "2018-01-08") == """
    hale: request of 2018-01-08

    Withdrawn  Title                  Earliest release
    tom        Tom to Edith, 1915-17  2018-04-08

    Work                                            Cost   Share  Reduced for          Due
    survey: cataloging of hale, 2015-06-01      1,400.00
      tom                                                 160.00  1 year of access  152.00
    listing: cataloging of letters, 2016-03-01  1,000.00
      tom                                                 266.66  1 year of access  253.32

    Total due: 405.32

    """
}
