// The books and the sheets that the import's tests start from. Today is 1 March 2027.
import ../rules/book { Book }
import ../rules/helpers { trip }
import ../rules/terms { Terms, YearTerms }

pub fn book_without_trips() -> Book {
  var year = YearTerms { total_swap_cap: 0 }
  year.set(:cod, Terms { quota: 22_000 })
  year.set(:tusk, Terms { quota: 1000, factor: 0.8 })
  var book = Book("Djúpey", 2025, year)
  book.start_next_year()
  year.set(:tusk, Terms { quota: 1000, factor: 0.9 })
  book.set_terms(2026, year)
  book
}

pub fn first_book() -> Book {
  var book = book_without_trips()
  book.log(trip("2027-01-01", "Deep", cod: 1000, tusk: 200))
  book
}

pub const first_sheet = """
  Landed;Ground;Cod gutted;Cod whole;keila gutted;Tusk whole;Notes
  1.3.2026;Kolluáll;16.800;;720;50;calm
  1.1.2027;Deep water;;1000;;200;
  31.1.2027;Deep;840;500;90;100;
  8.2.2027;Deep;;;;;stayed in
  """

pub const faulty_sheet = """
  Landed,Ground,Cod whole,Ling whole
  5.2.2027,Deep,700,
  2.3.2027,Deep,700,
  31.8.2025,Deep,700,
  6.2.2027,Deep,4.2,
  7.2.2027,Deep,700,40
  8.2.2027,Deep,4,200,
  Total,,7000,
  """
