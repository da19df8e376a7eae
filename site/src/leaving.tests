import test_tabs
import ./fixture { open_book }

with test_tabs

test "a quota that's being typed isn't dropped by Back without a word" {
  tab = open_book("/book")
  tab.click("Limits")
  tab.type("Cod: Quota (kg)", "12000")
  tab.back()
  tab.click("Limits")
  expect tab.value("Cod: Quota (kg)") == "12000"
}
