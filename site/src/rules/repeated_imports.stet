// Proves that an import with no choices made charges no landing twice. The page doesn't run this.
part of imports

// No trip that it adds has a twin, either in the book or among the others that it adds.
pub proof fn nothing_is_charged_twice(preview: Preview, after: Book) {
  require preview.is_untouched() and preview.is_done_in(after, preview.trips.size)
  claim every trip: Trip {
    twins(after.trips.values(), trip) <= max(1, twins(preview.book.trips.values(), trip))
  }

  only_adds(preview, after)
  prove every trip: Trip {
    twins(after.trips.values(), trip) <= max(1, twins(preview.book.trips.values(), trip))
  } by {
    twins_added(preview, trip, preview.trips.size)
  }
}

proof fn only_adds(preview: Preview, after: Book) {
  require preview.is_untouched() and preview.is_done_in(after, preview.trips.size)
  claim identical(
    after.trips.values(),
    preview.book.trips.values() + preview.added(preview.trips.size),
  )

  prove every id: Int { not preview.choices.has(:replace(id)) }
}

proof fn twins_added(preview: Preview, trip: Trip, count: Int) {
  require preview.is_untouched() and 0 <= count <= preview.trips.size
  decreases count
  claim twins(preview.added(count), trip) <= min(1, twins(preview.trips[..count], trip))
  claim twins(preview.added(count), trip) == 0 or twins(preview.book.trips.values(), trip) == 0

  if count > 0 {
    twins_added(preview, trip, count - 1)
    (last, earlier) = (preview.trips[count - 1], preview.trips[..count - 1])
    prove twins(preview.trips[..count], trip) == twins(earlier, trip) + Int(last.is_twin_of(trip))
    if preview.choices[count - 1] == :add {
      prove identical(preview.added(count), preview.added(count - 1) + [last])
      prove preview.kinds[count - 1] == :new
      prove twins(earlier, last) == 0 and twins(preview.book.trips.values(), last) == 0
      if last.is_twin_of(trip) {
        prove twins(earlier, trip) == 0 and twins(preview.book.trips.values(), trip) == 0
      }
    } else {
      prove identical(preview.added(count), preview.added(count - 1))
    }
  }
}

// `second` is the same sheet's preview, in the book that the first import left.
pub proof fn twice_is_once(first: Preview, second: Preview, today: Date) {
  require first.is_untouched() and first.is_done_in(second.book, first.trips.size)
  require second.is_untouched() and identical(second.trips, first.trips)
  claim every kind in second.kinds { kind != :new }
  claim if second.outcome(today) returns twice { identical(twice, second.book) }

  only_adds(first, second.book)
  prove every index, kind in second.kinds { kind != :new } by {
    is_not_new_again(first, second.book.trips.values(), index)
  }
}

// A line that was new now has a trip on its day. Any other keeps its reason, since the book has
// only gained trips.
proof fn is_not_new_again(first: Preview, after: [Trip], index: Int) {
  require identical(after, first.book.trips.values() + first.added(first.trips.size))
  require 0 <= index < first.trips.size
  claim kind_of(after, first.trips, index) != :new

  if first.kinds[index] == :new {
    prove any other in first.added(first.trips.size) { other.date == first.trips[index].date }
  }
}

// The export is such a sheet: the book's own trips, or some of them, in any order.
pub proof fn own_trips_change_nothing(preview: Preview, today: Date) {
  require every trip in preview.trips {
    twins(preview.trips, trip) <= twins(preview.book.trips.values(), trip)
  }

  claim every kind in preview.kinds { kind == :already_there }
  claim if preview.outcome(today) returns after { identical(after, preview.book) }
}
