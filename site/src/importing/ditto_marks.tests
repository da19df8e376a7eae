// Sheets with quotes that aren't closed, imported into the made-up boat.
import test_tabs { BrowserTab, css, open_tab }
import ../example { example_book }
import ../fixture { saved_book }
import ../rules/helpers { trip }
import ./import_steps { choose_file, counts, faults, used }

with test_tabs

fn preview(rows: Str, separator: Str = ",") -> BrowserTab {
  tab = open_tab("/")
  choose_file(tab, "Landed,Ground,Cod whole,Notes\n{rows}".replace(",", separator).bytes)
  tab
}

fn expect_unclosed(tab: BrowserTab, lines: [Int]) {
  expect faults(tab)
    == lines.map(line => "Line {line}: It can't be read, since a quote isn't closed.")
  expect tab.has_text(css("dialog"), "Nothing can be imported")
}

test "each line with a ditto mark is faulty" {
  rows = each(
    "7.1.2027,Deep,1000,calm\n8.1.2027,Deep,2000,\"\n9.1.2027,Bank,4000,\"",
    "7.1.2027,Deep,1000,calm\n8.1.2027,\",2000,calm\n9.1.2027,\",4000,calm",
  )

  expect_unclosed(preview(rows, each(",", "\t")), [3, 4])
}

test "a quote on a later line neither closes one nor makes its own line faulty" {
  last = each(`hooks 12"`, `"wind, rain"`)
  rows = "7.1.2027,Deep,1000,\"rough\n8.1.2027,Deep,2000,calm\n9.1.2027,Bank,4000,{last}"
  expect_unclosed(preview(rows), [2])
}

test "a note can still have two lines, a comma or a stray quote" {
  tab = preview("""
    7.1.2027,Deep,1000,"wind, rain
    then calm"
    8.1.2027,Deep,2000,hooks 12"
    9.1.2027,"Reef, west",4000,calm
    """)
  expect counts(tab) == "0 3 0"
  expect tab.texts(css(".kind-new tbody tr")) == [
    "7 Jan 2027, Deep Line 2 Cod 1,000 whole",
    "8 Jan 2027, Deep Line 4 Cod 2,000 whole",
    "9 Jan 2027, Reef, west Line 5 Cod 4,000 whole",
  ]
  tab.click("Import")
  expect used(tab).0 == 86_351 + 7000
  expect saved_book(tab).trips.values().last() == trip("2027-01-09", "Reef, west", cod: 4000)
}

test "text after a closing quote is a fault in a cell of two lines, but not in a cell of one" {
  sound = `9.1.2027,Bank,4000,"calm" later`
  tab = preview("7.1.2027,Deep,1000,\"wind\nthen calm\" later\n{sound}")
  expect faults(tab) == [
    "Line 2: It can't be read, since there's text after a cell's closing quote.",
    "Line 3: It has 1 cell, but the headings have 4.",
  ]
  tab.close()

  mended = preview(sound)
  expect counts(mended) == "0 1 0"
  expect mended.texts(css(".kind-new tbody tr")) == ["9 Jan 2027, Bank Line 2 Cod 4,000 whole"]
}
