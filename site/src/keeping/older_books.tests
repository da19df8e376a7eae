// Books and backups that earlier versions of the page wrote.
import test_tabs { BrowserTab, css, open_tab }
import ../fixture { book_with_lot, open_book, saved_book }
import ../steps { enter, restore_backup }

with test_tabs

const year = `{"by_species":[["cod",{"quota":22000,"leased_in":0,"leased_out":0,"price":0,"factor":0.840,"rate":1.00,"swap_out_cap":30.0,"carry_cap":15.0,"borrow_cap":5.0}]],"total_swap_cap":0.0,"swap_in_cap":1.5,"forbidden":[]}`

const trips =
  `[[1,{"date":"2026-03-01","ground":"Deep","landings":[["cod",{"gutted":0,"whole":21000}]]}]]`

// The first version kept the first year's From last year apart from its terms.
const first_version = `{"boat":"Von","first_year":2025,"years":[`
  + "{year},{year}"
  + `],"openings":[["cod",-200],["ling",40]],"trips":`
  + trips
  + `,"next_id":2}`

fn expect_its_balances(tab: BrowserTab) {
  tab.visit("/")
  expect tab.texts(css(".gauge .used")) == ["0 used of 22,800 kg", "0 used of 0 kg"]
  tab.type("Fishing year", "2025/26")
  expect tab.texts(css(".gauge .used")) == ["21,000 used of 21,800 kg", "0 used of 40 kg"]
  tab.click("Limits")
  expect tab.value("Cod: From last year (kg)") == "-200"
}

test "a book that the first version saved has the same balances, before and after it's saved again" {
  tab = open_tab("/book")
  tab.store(:unsent, "landing-grid", `{"is_example":false,"book":` + first_version + "}")
  expect_its_balances(tab)
  tab.click("Book")
  enter(tab, "Name", "Dröfn")
  expect_its_balances(tab)
}

test "a backup that the first version wrote has the same balances" {
  tab = open_tab("/book")
  restore_backup(tab, first_version.bytes)
  expect_its_balances(tab)
}

const before_lots = `{"stet_version":2,"boat":"Von","first_year":2025,"years":[`
  + "{year},{year}"
  + `],"trips":`
  + trips
  + `,"next_id":2}`

test "a book or a backup from before lease lots opens with none" {
  older = each(first_version, before_lots)
  tab = open_book("/book", book_with_lot())
  if each(true, false) {
    restore_backup(tab, older.bytes)
  } else {
    tab.store(:unsent, "landing-grid", `{"is_example":false,"book":` + older + "}")
  }

  tab.visit("/limits")
  expect tab.value("Cod: Quota (kg)") == "22000" and tab.value("Lease lot (kg)") == ""
  expect saved_book(tab).years.map(it => Int(it.lot)) == [0, 0]
}
