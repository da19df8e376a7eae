// The steps that the page's tests share. The grid's and the import's are beside their own tests.
import test_tabs { BrowserTab, css, open_blank_tab, wait }

// A test's clock starts on 1 March 2027. Call this before the page is opened.
pub fn let_time_pass(time: Duration) {
  // A tab comes first, since its clock would count an earlier wait twice.
  _ = open_blank_tab()
  wait(time)
}

pub fn let_days_pass(days: Int) { let_time_pass(24h * days) }

pub fn enter(tab: BrowserTab, label: Str, text: Str) {
  tab.type(label, text)
  tab.press("enter")
}

// This goes to Limits, and stays there.
pub fn set_limit(tab: BrowserTab, label: Str, text: Str) {
  tab.click("Limits")
  enter(tab, label, text)
}

// This goes to My plan from anywhere on the Forecast screen.
pub fn plan_trips(tab: BrowserTab, ground: Str, count: Int) {
  tab.click("My plan")
  enter(tab, "Trips to {ground}", "{count}")
}

// `fields` has a label of the trip's form, and what to type there.
pub fn log_trip(tab: BrowserTab, fields: [(Str, Str)]) {
  tab.click("Log a trip")
  save_form(tab, fields)
}

// `date` is as the grid shows it.
pub fn correct_trip(tab: BrowserTab, date: Str, fields: [(Str, Str)]) {
  tab.click("Open the trip of {date}")
  save_form(tab, fields)
}

fn save_form(tab: BrowserTab, fields: [(Str, Str)]) {
  for (label, text) in fields { tab.type(label, text) }
  tab.click("Save trip")
}

pub fn delete_trip(tab: BrowserTab, date: Str) {
  tab.click("Open the trip of {date}")
  tab.click("Delete trip")
}

// The tab has to be on the Book screen. This leaves its question open.
pub fn choose_backup(tab: BrowserTab, contents: [u8]) {
  tab.add_file("backup.json", "application/json", contents)
  tab.type(css("input[type=file]"), "backup.json")
}

pub fn restore_backup(tab: BrowserTab, contents: [u8]) {
  choose_backup(tab, contents)
  tab.click("Replace")
}
