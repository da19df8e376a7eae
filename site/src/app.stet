import calls { CallError }
import ./balances/balances { Balances }
import ./example
import ./forecast/forecast_screen { ForecastScreen }
import ./frame { Frame }
import ./keeping/book_screen { BookScreen }
import ./landings/landings { Landings }
import ./limits/limits { Limits }
import ./rules/book

// Only the example and a backup get a trip into the book without a check of its date.
claim never uses book.Book.log except [book.Book.enter, book.Book.replaced_by, example.example_book]

view LandingsScreen() at "/" in Frame { <Landings/> }

view Forecast() at "/forecast" in Frame { <ForecastScreen/> }

view BalancesScreen() at "/balances" in Frame { <Balances/> }

view LimitsScreen() at "/limits" in Frame { <Limits/> }

view Book() at "/book" in Frame { <BookScreen/> }

view NotFound(error: CallError) at else in Frame {
  <h1>{error.message}</h1>
  <p><a href="/">"Back to the landings"</a></p>
}
