import calls { CallError }
import widgets/dialog
import ./balances/balances { Balances }
import ./example
import ./forecast/forecast_screen { ForecastScreen }
import ./frame { Frame }
import ./keeping/book_screen { BookScreen }
import ./landings/landings { Landings }
import ./limits/limits { Limits }
import ./rules/book

// Only the example and a backup get a trip into the book without a check of its date.
claim never uses book.Book.log except [book.Book.enter, book.Book.replaced_by, example.example_book]

// No screen removes a year or a species unless the skipper has said yes to a question.
claim before book.Book.drop_last_year() { dialog.confirm returned true }
claim before book.Book.drop_species() { dialog.confirm returned true }

view LandingsScreen() at "/" in Frame { <Landings/> }

view Forecast() at "/forecast" in Frame { <ForecastScreen/> }

view BalancesScreen() at "/balances" in Frame { <Balances/> }

view LimitsScreen() at "/limits" in Frame { <Limits/> }

view Book() at "/book" in Frame { <BookScreen/> }

view NotFound(error: CallError) at else in Frame {
  <h1>{error.message}</h1>
  <p><a href="/">"Back to the landings"</a></p>
}
