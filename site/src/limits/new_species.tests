import test_tabs { BrowserTab, css }
import ../fixture { early_book, open_book, saved_book }

with test_tabs

fn begin_adding(tab: BrowserTab, species: Str) {
  tab.click("Add a species")
  tab.click(species)
}

fn submit(tab: BrowserTab, factor: Str, rate: Str) {
  tab.type("Gutting factor", factor)
  tab.type("Cod equivalent", rate)
  tab.click("Add")
}

fn is_blank(tab: BrowserTab) -> Bool {
  tab.value("Gutting factor") == "" and tab.value("Cod equivalent") == ""
}

fn reasons(tab: BrowserTab) -> List<Text> { tab.texts(css("dialog [role=alert]")) }

const factor_takes = "Gutting factor takes a number from 0.25 to 4, with up to 3 decimals."
const rate_takes = "Cod equivalent takes a number from 0.01 to 20, with up to 2 decimals."

test "Greenland halibut is added only with a factor and a cod equivalent of its own" {
  set_time_limit(120s)
  tab = open_book("/limits", early_book())
  begin_adding(tab, "Greenland halibut")
  expect saved_book(tab) == early_book() and is_blank(tab)
  tab.click("Cancel")
  begin_adding(tab, "Greenland halibut")
  submit(tab, "0,92", "")
  expect reasons(tab) == [rate_takes]
  submit(tab, "92", "2,35")
  expect reasons(tab) == [factor_takes] and saved_book(tab) == early_book()

  submit(tab, "0,92", "2,35")
  for year in ["2025/26", "2026/27"] {
    tab.type("Fishing year", year)
    expect tab.value("Greenland halibut: Gutting factor") == "0.920"
    expect tab.value("Greenland halibut: Cod equivalent") == "2.35"
  }

  tab.click("Undo")
  expect saved_book(tab) == early_book() and tab.is_disabled("Undo")
  tab.click("Redo")
  tab.click("Remove Greenland halibut")
  tab.click("Remove")
  begin_adding(tab, "Greenland halibut")
  expect is_blank(tab)

  submit(tab, "0,92", "2,35")
  tab.click("Landings")
  tab.click("Log a trip")
  tab.type("Greenland halibut, gutted", "920")
  tab.click("Save trip")
  expect tab.texts(css(".gauge .used"))[2] == "1,000 used of 0 kg"
}
