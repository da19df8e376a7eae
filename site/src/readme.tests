// The example in README.md, step by step.
import test_tabs { BrowserTab, css, open_tab }
import ./landings/grid_steps { correct_cell, landed, trip_rows }
import ./steps { enter, let_days_pass, log_trip }

with test_tabs

fn follow_the_example() -> BrowserTab {
  tab = open_tab("/")
  tab.click("Start my own book")
  tab.click("Start, and enter quota")
  enter(tab, "Cod: Quota (kg)", "10000")
  enter(tab, "Tusk: Quota (kg)", "1000")
  enter(tab, "Tusk: Lease price (kr/kg)", "70")
  tab.click("Landings")
  for tusk in ["200", "300"] {
    log_trip(tab, [("Ground", "Deep"), ("Cod, gutted", "840"), ("Tusk, whole", tusk)])
  }

  tab
}

// The days are 1 March, 31 August, 1 September and one in the year after that.
test "the example gives the same advice on any day" {
  set_time_limit(120s)
  let_days_pass(each(0, 183, 184, 600))
  tab = follow_the_example()
  expect trip_rows(tab).map(row => row.cut_text(" Deep ").1 else "")
    == ["840 ÷ 0.84 = 1,000 300 1,300", "840 ÷ 0.84 = 1,000 200 1,200"]
  expect tab.texts(css(".banner :is(h2, .advice)")) == [
    "Tusk ends the season after 3 more trips",
    "That would leave 5,000 kg of cod uncaught. To fish out the cod in 8 more trips, lease 1,450 kg of tusk (101,500 kr).",
  ]
  expect tab.has_text(css(".banner .time-left"), "can't yet tell whether 8 more trips would fit")
}

test "on 1 March, the example has time for 6 trips once its first is dated 30 January" {
  tab = follow_the_example()
  correct_cell(tab, 2, landed, "30.1.2027")
  expect tab.has_text(
    css(".banner .time-left"),
    "Only 6 trips fit by 31 August, not 8. For just those, lease 560 kg of tusk",
  )
}
