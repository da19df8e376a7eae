import test_tabs { BrowserTab, css }
import ../fixture { open_book, saved_book }
import ../landings/grid_steps { correct_cell, landed, trip_rows }
import ../rules/helpers { trip }
import ../steps { delete_trip }
import ./import_steps { after_first_import, choose_file, counts, paste_rows, used }
import ./samples { first_book, first_sheet }

with test_tabs

fn listed_as(tab: BrowserTab, kind: Kind) -> List<Text> {
  tab.texts(css(".kind-{kind.name} tbody tr"))
}

fn changes(tab: BrowserTab) -> List<Text> { tab.texts(css(".change-in-use tr")) }

fn grounds_in_2026(tab: BrowserTab) -> List<Text> {
  saved_book(tab).trips_in(2026).map(it => it.ground)
}

test "the preview lists each trip with its conversions, and the change in each year" {
  tab = open_book(book: first_book())
  choose_file(tab, first_sheet.bytes)
  expect listed_as(tab, :new) == [
    "1 Mar 2026, Kolluáll Line 2 Cod 16,800 ÷ 0.84 = 20,000 Tusk 720 ÷ 0.8 = 900, and 50 whole",
    "31 Jan 2027, Deep Line 4 Cod 840 ÷ 0.84 = 1,000, and 500 whole Tusk 90 ÷ 0.9 = 100, and 100 whole",
  ]
  expect listed_as(tab, :already_there)
    == ["1 Jan 2027, Deep water Line 3 Cod 1,000 whole Tusk 200 whole"]
  expect changes(tab) == ["Species 2025/26 2026/27", "Cod +20,000 +1,500", "Tusk +950 +200"]
}

const corrected =
  "Landed,Ground,Cod gutted,Cod whole,Tusk gutted,Tusk whole\n31.1.2027,,840,500,90,130"

test "a changed weight is to check, and changes nothing if it's left alone" {
  tab = after_first_import()
  before = saved_book(tab)
  paste_rows(tab, corrected)
  expect counts(tab) == "1 0 0" and tab.is_checked("Skip line 2")
  expect tab.texts(css(".beside")) == [
    "31 Jan 2027, Deep In the book Cod 840 ÷ 0.84 = 1,000, and 500 whole Tusk 90 ÷ 0.9 = 100, and 100 whole Replace",
  ]
  expect changes(tab)[1..] == ["Cod 0 0", "Tusk 0 0"]
  tab.click("Import")
  expect saved_book(tab) == before
}

test "Replace corrects the trip and Add logs another, and then it's already there" {
  (choice, change, grounds, total) = each(
    ("Replace the trip of 31 Jan 2027 with line 2", "Cod 0 0|Tusk 0 +30", "Deep|Deep", (2500, 430)),
    ("Add line 2", "Cod 0 +1,500|Tusk 0 +230", "Deep|Deep|", (4000, 630)),
  )

  tab = after_first_import()
  paste_rows(tab, corrected)
  tab.click(choice)
  expect changes(tab)[1..].join("|") == change and not tab.is_checked("Skip line 2")
  tab.click("Import")
  expect grounds_in_2026(tab).join("|") == grounds and used(tab) == total
  paste_rows(tab, corrected)
  expect counts(tab) == "0 0 1"
}

test "a trip whose date was changed is to check, and one that was deleted is new" {
  tab = after_first_import()
  correct_cell(tab, 1, landed, "30.1.2027")
  choose_file(tab, first_sheet.bytes)
  expect counts(tab) == "1 0 2"
  expect tab.texts(css(".kind-to_check .trip-heading"))
    == ["31 Jan 2027, Deep Line 4", "30 Jan 2027, Deep In the book"]
  tab.click("Import")
  expect used(tab) == (2500, 400)

  delete_trip(tab, "30 Jan 2027")
  choose_file(tab, first_sheet.bytes)
  expect counts(tab) == "0 1 2"
}

test "a repeated line is to check, with nothing to replace" {
  rows = "Landed,Cod whole\n5.2.2027,700\n5.2.2027,300\n5.2.2027,700"
  (choice, cod, again) = each(("Skip line 4", 2000, "1 0 2"), ("Add line 4", 2700, "0 0 3"))
  tab = open_book(book: first_book())
  paste_rows(tab, rows)
  expect counts(tab) == "1 2 0" and tab.texts(css("dialog h3"))[1..] == ["To check", "New"]
  expect listed_as(tab, :to_check)
    == ["5 Feb 2027 Line 4 Cod 700 whole 5 Feb 2027 Line 2 Cod 700 whole Skip Add"]
  tab.click(choice)
  tab.click("Import")
  expect used(tab) == (cod, 200)
  paste_rows(tab, rows)
  expect counts(tab) == again and tab.count(css(".beside input")) == 0
}

test "two lines can't replace one trip, and a replaced trip can move to another year" {
  tab = open_book(book: first_book())
  paste_rows(tab, "Landed,Ground,Cod whole,Tusk whole\n1.1.2026,Bank,1000,200\n1.1.2027,,5,")
  (first, second) =
    ("Replace the trip of 1 Jan 2027 with line 2", "Replace the trip of 1 Jan 2027 with line 3")

  tab.click(second)
  expect tab.is_disabled(first) and changes(tab)[1..] == ["Cod 0 −995", "Tusk 0 −200"]
  tab.click("Add line 3")
  tab.click(first)
  expect tab.is_disabled(second) and changes(tab)[1..] == ["Cod +1,000 −995", "Tusk +200 −200"]
  tab.click("Import")
  expect tab.is_visible("Added 1 trip and replaced 1. Undo takes the import back.")
  expect saved_book(tab).trips.values()
    == [trip("2026-01-01", "Bank", cod: 1000, tusk: 200), trip("2027-01-01", cod: 5)]
}

test "choices are dropped when the book changes" {
  (tab, other) = (after_first_import(), test_tabs.open_tab("/book"))
  paste_rows(tab, corrected)
  tab.click("Add line 2")
  other.click("Start 2027/28")
  expect tab.is_checked("Skip line 2") and not tab.is_checked("Add line 2")
  expect changes(tab)[1..] == ["Cod 0 0 0", "Tusk 0 0 0"]
}

test "Replace drops the weights that the sheet has no column for, and keeps a ground left blank" {
  tab = test_tabs.open_tab("/")
  paste_rows(tab, "Landed,Ground,Cod whole\n6.1.2027,,500")
  tab.click("Replace the trip of 6 Jan 2027 with line 2")
  expect changes(tab)[1..] == ["Cod 0 −5,562", "Haddock 0 −573", "Ling 0 −635", "Tusk 0 −1,255"]
  tab.click("Import")
  expect tab.is_visible("Replaced 1 trip. Undo takes the import back.")
  expect trip_rows(tab)[0] == "6 Jan 2027 Kolluáll 500 500"
}
