import test_tabs { BrowserTab, css }
import ../fixture { open_book, overfished_book }
import ../steps { plan_trips }

with test_tabs

fn plan(tab: BrowserTab) -> List<Text> {
  ["Bank", "Deep", "Edge"].map(ground => tab.value("Trips to {ground}"))
}

test "the plan starts as a suggestion, and its forecast follows what's typed" {
  tab = open_book("/forecast")
  tab.click("My plan")
  expect plan(tab) == ["8", "0", "0"]
  expect tab.texts(css(".plan-total")) == ["8 more trips, landing about 8,000 kg of cod."]

  // These would bring up 1,240 kg of tusk, where there's room for 1,045 kg.
  plan_trips(tab, "Bank", 2)
  plan_trips(tab, "Deep", 4)
  expect tab.texts(css(".banner :is(h2, .advice)")) == [
    "Tusk ends the season after 5 more trips",
    "That would leave 3,500 kg of cod uncaught. To make 6 more trips, lease 195 kg of tusk (9,750 kr).",
  ]
  plan_trips(tab, "Deep", 1)
  expect tab.texts(css(".banner h2")) == ["Nothing stops you for 3 more trips"]
  tab.click("Suggest a plan with no lease")
  expect plan(tab) == ["8", "0", "0"]
}

test "a plan that goes past the cod says what it borrows or must lease" {
  tab = open_book("/forecast")
  plan_trips(tab, "Bank", 9)
  expect tab.texts(css(".banner :is(h2, .advice)")) == [
    "Nothing stops you for 9 more trips",
    "There's nothing to lease, but that borrows 500 kg of cod from next year.",
  ]
  plan_trips(tab, "Bank", 10)
  expect tab.texts(css(".banner :is(h2, .advice)")) == [
    "Cod ends the season after 9 more trips",
    "To make 10 more trips, lease 1,000 kg of cod (400,000 kr).",
  ]
}

test "a plan can't have more trips than a year has days" {
  tab = open_book("/forecast")
  plan_trips(tab, "Deep", 358)
  expect tab.is_visible("A plan can have at most 365 trips.") and plan(tab) == ["8", "0", "0"]
}

test "there's no suggestion for a boat that's already over" {
  tab = open_book("/forecast", overfished_book())
  tab.click("My plan")
  tab.click("Suggest a plan with no lease")
  expect tab.is_visible("No ground has room for another trip within your allowances.")
  expect tab.texts(css(".plan-total")) == ["Enter how many more trips you'll make to each ground."]
}
