// extra/data_table/grid tells what it has just done only by a sentence, its cursor's `news`. The
// words that are matched here are that package's, so check them when the toolchain changes.

// It says so of every edit that it hands over, even one that the book then turns down.
pub fn tells_of_change(news: Str) -> Bool { news.starts_with("Changed") }

// An open cell was closed, and what was typed in it is lost.
pub fn tells_of_dropped_entry(news: Str) -> Bool { news.ends_with("wasn't kept.") }

// A paste or a Delete changed nothing.
pub fn tells_of_refusal(news: Str) -> Bool {
  news.starts_with("Nothing was") or news.ends_with("can't be edited.")
}
