// Reads a date as the grid does: with its day first, unless it starts with a year or a month's
// name. The grid's own reader isn't for other code to call, so a test compares the two.
import text_search
import time { Date }

const months = [
  "january", "february", "march", "april", "may", "june", "july", "august", "september", "october",
  "november", "december",
]

const weekdays = ["monday", "tuesday", "wednesday", "thursday", "friday", "saturday", "sunday"]

// Returns the dates that the text could mean. Without a year there may be two.
pub fn meanings(text: Str, today: Date) -> List<Date> {
  var numbers = List<Text>(), month: Int? = none, weekday: Int? = none
  for word in words_of(text) {
    if word is "st" | "nd" | "rd" | "th" | "of" { continue }
    if word[0].is_digit() {
      numbers.push(word)
    } else if month is none and place_of(word, months) is some(found) {
      month = found
    } else if weekday is none and place_of(word, weekdays) is some(found) {
      weekday = found
    } else {
      return []
    }
  }

  if month is some(named) and not numbers.is_empty() { numbers.insert(1, "{named}") }
  dates = match numbers {
    [day, number] => without_year(number, day, today)
    [year, number, day] if year.size == 4 => with_year(year, number, day, today)
    [day, number, year] => with_year(year, number, day, today)
    else => []
  }

  dates.filter(date => weekday is none or weekday == Int(date.weekday()))
}

// Cuts the text at its marks, and between a number and a name.
fn words_of(text: Str) -> List<Text> {
  var words = List<Text>(), was_digit: Bool? = none
  for char in text_search.fold(text).chars {
    if char.is_space() or char is '.' | ',' | '/' | '-' | '–' | '(' | ')' | '\'' {
      was_digit = none
      continue
    }

    if was_digit != char.is_digit() { words.push("") }
    words[words.size - 1].push_char(char)
    was_digit = char.is_digit()
  }

  words
}

// Counts from 1. Any start of a name will do that has two letters and fits no other.
fn place_of(word: Str, names: [Str]) -> Int? {
  if word.size < 2 or names.count(name => name.starts_with(word)) != 1 { return none }
  (try names.find_where(name => name.starts_with(word))) + 1
}

// Two digits stand for a year that's at most 20 ahead.
fn with_year(year: Str, month: Str, day: Str, today: Date) -> List<Date> {
  if year.size is not (2 | 4) { return [] }
  number = year.to_int() else return []
  latest = Int(today.year) + 20
  full = if year.size == 4 { number } else { latest - (latest - number).floor_mod(100) }
  [date_of(full, month, day) else return []]
}

// It's this year's date, or the nearest one to today.
fn without_year(month: Str, day: Str, today: Date) -> List<Date> {
  this_year = date_of(today.year, month, day) else return []
  near = [0, -1, 1].filter_map(offset => date_of(Int(today.year) + offset, month, day))
  nearest = near.min_by(date => time.days_between(today, date).abs())
  near.filter(date => date == this_year or date == nearest)
}

fn date_of(year: Int, month: Str, day: Str) -> Date? {
  if month.size > 2 or day.size > 2 { return none }
  Date.of(year, try month.to_int(), try day.to_int())
}
