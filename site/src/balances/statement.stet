// The lines of a year's statement, from the quota down to what's left at its end.
import ../rules/accounts { Account }
import ../rules/book { Book }
import ../rules/weights { whole_weight }

pub table Line | label: Str                   | is_total: Bool {
  quota        | "Quota"                      | false
  carried_in   | "From last year"             | false
  leased       | "Leased in, less out"        | false
  allowance    | "Allowance"                  | true
  whole        | "Landed whole"               | false
  gutted       | "Landed gutted"              | false
  guts         | "Added for gutting"          | false
  used         | "Quota used"                 | true
  swapped_in   | "Swapped in"                 | false
  swapped_out  | "Swapped out"                | false
  balance      | "Balance"                    | true
  carried_out  | "Carried over to next year"  | false
  expiring     | "Expires unless it's caught" | false
  borrowed     | "Borrowed from next year"    | false
  uncovered    | "To lease"                   | false
}

// What's taken off the allowance is negative, so each block of lines adds up as it's shown. The
// three lines of landings come straight from the trips, so a reader can check the total by them.
pub fn amount(line: Line, account: Account, book: Book, year: Int) -> Int {
  factor = book.terms(year).of(account.species).factor
  landings = book.trips_in(year).map(trip => trip.landed(account.species))
  match line {
    :quota => account.quota
    :carried_in => account.carried_in
    :leased => account.leased
    :allowance => account.allowance()
    :whole => -landings.sum(it => it.whole)
    :gutted => -landings.sum(it => it.gutted)
    :guts => -landings.sum(it => whole_weight(it.gutted, factor) - it.gutted)
    :used => -account.used
    :swapped_in => account.swapped_in
    :swapped_out => -account.swapped_out
    :balance => account.balance()
    :carried_out => account.carried_out
    :expiring => account.expiring
    :borrowed => account.borrowed
    :uncovered => account.uncovered
  }
}
