// The library, as another project imports it. Start with `Deposit`, which is in src/deposit.stet,
// with its methods in src/deposit/. src/bill.stet describes the answer to a request,
// src/credit.stet the answer to a cancellation, and src/refusal.stet the reasons why a call can be
// refused.
pub module

import ./src/agreement
import ./src/amounts
import ./src/bill
import ./src/collection
import ./src/costs
import ./src/credit
import ./src/deposit
import ./src/grants
import ./src/journal
import ./src/refusal
import ./src/report

pub type Deposit = deposit.Deposit
pub type Refusal = refusal.Refusal

// What an archive records.
pub type Agreement = agreement.Agreement
pub type Container = collection.Container
pub type Folder = collection.Folder
pub type Tenure = collection.Tenure
pub type Work = costs.Work
pub type WorkKind = costs.WorkKind
pub type Grant = grants.Grant

// A request, and its answer.
pub type Request = bill.Request
pub type GrantChoice = bill.GrantChoice
pub type Bill = bill.Bill
pub type Release = bill.Release
pub type Charge = bill.Charge
pub type Basis = bill.Basis
pub type GrantCheck = bill.GrantCheck
pub type Outcome = bill.Outcome

// A cancellation, and its answer.
pub type Cancellation = credit.Cancellation
pub type CreditNote = credit.CreditNote
pub type RepaymentCheck = credit.RepaymentCheck

// What a Deposit shows of its record.
pub type Issued = deposit.Issued
pub type Collection = collection.Collection
pub type Departure = collection.Departure
pub type Cost = costs.Cost
pub type Share = costs.Share
pub type Pledge = grants.Pledge
pub type Covered = grants.Covered

// The values in those.
pub type Id = collection.Id
pub type Days = agreement.Days
pub type Pages = amounts.Pages
pub type Hundredths = amounts.Hundredths
pub type Money = amounts.Money
pub type Percent = amounts.Percent

pub type BadJournal = journal.BadJournal

// Replays a journal, in the format that README.md describes.
//
// The library writes journal lines only for bills and notes, by the two functions below. Its caller
// has to write the others. A gift, a handover or anything else that's recorded only in the
// `Deposit` is missing when the journal is next read.
pub fn read_journal(text: Str) -> Deposit fails BadJournal { journal.read(text) }

// Returns the journal with a line added for a bill that its deposit has just issued.
pub fn journal_with_bill(text: Str, issued: Bill) -> Text { journal.with_bill(text, issued) }

// Returns the journal with a line added for a credit note that its deposit has just issued.
pub fn journal_with_note(text: Str, issued: CreditNote) -> Text { journal.with_note(text, issued) }

// Lays out a bill that this deposit has issued or quoted.
pub fn bill_text(source: Deposit, shown: Bill) -> Text { report.bill_text(source, shown) }

// Lays out a credit note that this deposit has issued or previewed.
pub fn note_text(source: Deposit, shown: CreditNote) -> Text { report.note_text(source, shown) }
