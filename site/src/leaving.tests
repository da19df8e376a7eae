import test_tabs { BrowserTab }
import ./fixture { open_book }
import ./landings/grid_steps { cell, cod_whole, open_cell }

with test_tabs

test "a quota that's being typed isn't dropped by Back without a word" {
  tab = open_book("/book")
  tab.click("Limits")
  tab.type("Cod: Quota (kg)", "12000")
  tab.back()
  tab.click("Limits")
  expect tab.value("Cod: Quota (kg)") == "12000"
}

// Each place where something is typed for the book.
type Place = limit | cap | boat | cell | trip_form | new_species

// Returns the field that it typed in.
fn type_in(tab: BrowserTab, place: Place) -> Text {
  (screen, field) = match place {
    :limit => ("Limits", "Tusk: Leased in (kg)")
    :cap => ("Limits", "All swaps together (%)")
    :boat => ("Book", "Name")
    :cell => ("Landings", open_cell())
    :trip_form => ("Landings", "Cod, whole")
    :new_species => ("Limits", "Cod equivalent")
  }

  tab.click(screen)
  if place == :cell { tab.double_click(cell(1, cod_whole)) }

  if place == :trip_form { tab.click("Log a trip") }
  if place == :new_species {
    tab.click("Add a species")
    tab.click("Plaice")
    tab.type("Gutting factor", "0.92")
  }

  tab.type(field, "12")
  field
}

// A test's browser stays where it is at Back's question, and agrees to a reload's.
test "the page asks before it drops what's been typed, and only then" {
  set_time_limit(120s)
  place = each(Place.all)
  tab = open_book("/balances")
  field = type_in(tab, place)
  tab.back()
  expect tab.browser_messages().size == 1 and tab.value(field) == "12"
  tab.reload()
  expect tab.browser_messages()[1..] == ["Leave site?"]

  _ = type_in(tab, place)
  tab.press("enter")
  tab.back()
  expect tab.browser_messages().size == 2 and tab.is_enabled("Undo")
}

test "a link saves what's been typed, and asks nothing" {
  set_time_limit(120s)
  tab = open_book("/balances")
  _ = type_in(tab, each(Place.limit, Place.boat, Place.cell))
  tab.click("Balances")
  expect tab.browser_messages().is_empty() and tab.is_enabled("Undo")
}
