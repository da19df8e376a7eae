# Landing Grid

Landing Grid is a quota book for an Icelandic skipper who fishes for cod. His lines also bring up
haddock, ling and tusk, and any of them can end his season early. He logs what he lands, and the
page tells him which species will run out first, and what it would take to go on fishing.

- A **quota** is how many kilograms of a species the boat may land in a fishing year, which runs
  from 1 September to 31 August.
- Quota is counted in whole fish, so a **gutting factor** converts a gutted weight. At a factor of
  0.84, 840 kg of gutted cod uses 1,000 kg of quota.
- A **swap** covers too much of one species with spare quota of another. It goes by each species'
  cod equivalent, which is what a kilogram of it is worth in cod.
- **Carry-over** is spare quota that's moved to the next year. A little can be borrowed from that
  year too. Either one shows there as From last year.
- A **lease** is quota that's rented from another boat, or to one. A species' allowance is its
  quota, with From last year and its leases.

## Getting started

The page runs in a browser, with no server. It's written in Stet, whose pages are experimental, and
has been tried only in Chromium. With Node 22.15 or later, this command serves it at
http://127.0.0.1:8080.

    stet run --watch

### An example

The page opens on a made-up boat. These steps replace that with a book of your own.

1. Press **Start my own book**, and then **Start, and enter quota**.
2. Type a Quota of 10000 for cod and 1000 for tusk, and a Lease price of 70 for tusk.
3. Go to **Landings**, and press **Log a trip**. Leave the date at today. Type Deep as the ground,
   840 as gutted cod and 200 as whole tusk, and press **Save trip**.
4. Log a second trip in the same way, but with 300 kg of tusk. The form warns that another trip was
   landed that day, which is no harm here.

Each trip's cod is shown as 840 ÷ 0.84 = 1,000, and the panel above the trips says this:

> **Tusk ends the season after 3 more trips**
>
> That would leave 5,000 kg of cod uncaught. To fish out the cod in 8 more trips, lease 1,450 kg of
> tusk (101,500 kr).

There's 8,000 kg of cod left, which is 8 more trips. At 250 kg a trip, the tusk would come to 2,500
kg. Its quota covers 1,000 kg and 50 kg can be borrowed, so 1,450 kg is left to lease. Swaps from
spare cod get the boat through its third trip, but once the cod is fished out there's none to swap.

None of those figures depends on today's date. The fishing year does, and so does all that the panel
says about time. With both trips on one day, it can't yet tell whether 8 more would fit by 31
August. If today is 1 March 2027 and you change the first trip's date to 30.1.2027, it says that
only 6 fit, and that those need 560 kg of tusk.

### The screens

- **Landings** has the grid of trips and species. Type or paste in a cell to correct it, or press
  **Import landings** to add a spreadsheet's trips.
- **Forecast** says which species runs out first on each ground, when, and what to lease. Under **My
  plan**, you can share your trips among the grounds, or ask for a plan that needs no lease.
- **Balances** is the year's statement, with each swap and the caps that it uses.
- **Limits** has each year's quota, leases, factors, caps and allowed swap directions. The factors
  and caps that it starts with are typical of the first four species, and aren't official.
- **Book** starts the next year, saves and restores backups, and exports the landings as CSV.

## The rules

### Rules that must always hold

1. Each landed kilogram is charged once, with its conversion shown.
2. Swaps never exceed their caps or run in a forbidden direction.
3. Correcting an old trip gives the same balances as typing it right at first, in later years too.
4. A year starts with the From last year that's typed, and otherwise with what the year before left.
5. No trip can be given a date after today, and no trip that's saved is lost.
6. A figure that's typed under Limits is kept as the number that was written, or turned down with a
   reason.
7. What you type in the grid changes only the trip and the cell that you picked.
8. A correction that you leave, other than by Escape, is saved or turned down with the reason in
   sight.
9. A lease covers every trip that it's advised for.
10. Once it knows your pace, the page never advises a lease for trips that don't fit by 31 August
    without saying so.
11. With a lease lot set, each advised lease is in whole lots, and is priced and recorded just as
    it's shown. Setting a lot changes no balance.
12. No row of an imported sheet is lost. Each is read, counted as left out, or listed as faulty.
13. With no choices made, importing a sheet twice gives the same book as once, and importing the
    book's own export changes nothing.
14. An import saves all that its preview showed, or nothing, and changes no trip that you didn't
    choose to replace. The balances are the same as if you'd typed those trips and corrections.

### Trips and dates

- A trip belongs to the fishing year of its date, and uses that year's factor. A factor below 1
  divides, and any other multiplies. Each cell is rounded to the nearest kilogram.
- The form, a cell and a paste turn down a date that's after today or outside the book's years, and
  the paste then changes nothing. Today is the device's own date.
- A book or a backup that already has future trips opens, and they count like any other. They can be
  corrected with the date left alone, or deleted and brought back by Undo. Landings warns of those
  in the year that's shown, with the earliest one's date.
- Log a trip opens on today's date, or with none if today isn't in the year that's shown.
- A date in the grid has its day first, so 6.1.2027 and 06/01/2027 are 6 January. 2027-01-06 and 6
  Jan 2027 will do too. The trip's form goes by the browser's language, so in US English it takes
  the month first.
- Only the digits 0 to 9 need be read in a figure or a date.

### Correcting a trip

- A correction saves only the cells that were changed, so it never undoes another tab's correction
  of the trip's other cells. It doesn't bring back a species or a year that was removed while the
  mistake left it without trips.
- A click or a tap picks just the cell that you pressed, whatever moves, and a drag selects a block.
  The cell that was open is saved as you let go. If that puts a redated trip inside the block, only
  the cell where the drag ended stays picked. A swipe leaves a cell open, and Escape drops what's in
  it.
- Tab stays in the same trip, and Enter goes to the one that was below. After a save, the page
  scrolls to the picked cell if it has moved out of sight.
- The picked trip can leave the grid by a new date, a deletion, Undo, another tab's change or
  showing another year. No cell is then picked, and typing, a paste and Delete change nothing until
  you pick one by a click, a tap or an arrow key.
- If a correction can't be read, a toast says why, and the trip keeps its old figure. A click or a
  tap on another cell picks that one. After Enter, Tab or a click outside the grid, the cell stays
  open.
- A paste is refused whole if one of its cells would run over a line's end, as one between two ditto
  marks would. A mark that the grid can't pair with another is pasted as text, and never means "as
  above".
- What's pasted into an open cell or the trip's form is one entry, so 485 and 640 from two cells are
  read as 485,640.

### Quota and limits

- If your quota is issued in gutted weight, convert it as you enter it.
- In a gutting factor, a cod equivalent or a percentage, a comma or a point is the decimal mark.
  Kilograms and prices are whole, so 4,200, 4.200 and 4 200 are the same. From last year takes a
  minus sign too. The browser's language makes no difference. A field that turns a figure down says
  what it takes, and keeps its old one.
- From last year can be typed in any year, and is otherwise nothing in a book's first. A typed
  figure, 0 included, isn't held to the caps on carry-over and borrowing. It changes no earlier
  year, and later ones follow from it. Limits and Balances mark it as typed and give the worked-out
  figure too, which comes back if you clear it.
- Leased in and Leased out take any kilograms, whatever the lot. Leasing out more than the allowance
  counts as an overrun, which swaps and borrowing cover as they would a catch.

### Settling a year

- No balance is stored. All are worked out afresh from what was entered.
- A year settles by swapping first. What's still over is borrowed from next year up to its cap, and
  the rest is to lease. What's still spare is carried over up to its cap, and the rest expires. An
  overrun that's never leased stays in its own year.
- There's a cap on what each species gives in swaps, on what any one receives, and on the total. The
  last two go by what all the quota is worth in cod. Caps are shares of the issued quota, so leases
  and carry-over don't move them. A swap is rounded against the giver.
- The page makes the swaps, and you enter only their limits. That lets a correction undo a swap
  that's no longer needed, but Fiskistofa's own settlement may differ.
- Overruns are covered in the order that species are listed, by whichever has the most to spare,
  with cod last. Spare quota is compared by its worth in cod, and a tie goes by the list. Even with
  no direction forbidden, another order could sometimes cover more, or save a whole lease.

### Forecasts

- A species runs out when its allowance, swaps and borrowing are all used. The forecast also shows
  when its own allowance goes. Set the caps to 0 to leave swaps or borrowing out.
- A ground's mix is its average trip, over this year and earlier ones. Capitals and extra spaces in
  its name make no difference, but accents do. "As usual" is this year's average trip, or earlier
  years' until there is one.
- A forecast runs for as many whole trips as the cod has room for, up to 365, even past the year's
  end. So a ground that has brought no cod is forecast, with its lease, for all 365.
- A trip fits if it would be over by 31 August, that day included. The pace is the average gap
  between the year's landings, counted from today, or from the latest landing if that's later.
- If some trips don't fit, the panel and the question that Record these leases asks say how many do,
  and what to lease for just those. A ground's row says how many fit.
- There's no pace until the year has landings on two different days. Until then, a panel or a
  question that gives a lease for more trips says that it can't yet tell whether they fit.
- Once a year's 31 August has passed, no trips fit, pace or not, and each panel, row and question
  says so. The forecast's own figures are shown until the book has the next year.
- A plan's trips are taken as evenly mixed among its grounds, so the ones that fit have the plan's
  average catch. Fished in another order they may need a larger lease, which the panel doesn't say.
- My plan is lost at a reload, follows you to another year, and doesn't count down as trips are
  logged.

### Leases

- With no lot, a lease is advised to the kilogram, and is nearly always what its last trip leaves
  uncovered. Now and then an earlier trip is short of more, because the species with the most to
  spare changes as they're caught. The lease is then larger, and on rare occasions a little more
  than the least that would do.
- Record these leases adds the whole forecast's lease to the year that it asked about.
- The lease lot is one figure for each year, for all species, in whole kilograms up to 100,000.
  Blank or 0 means no lot, as in a new book and an older one.
- With a lot, each species' lease is rounded up. The panel says what the lot is when it advises a
  lease, and the forecast's table also gives the lease with no lot wherever that differs. To lease
  in Balances, the badges on Landings and a closed year's summary give the exact shortfall.
- What a lot leaves spare can be swapped, and may use up a cap that another species needed. If that
  would leave a trip short, the page adds lots until none is, and the table says so. They can be of
  a species that needs no lease without a lot, and they may not be the cheapest set.

### Years and species

- A new book can start up to five years back, and earlier years can't be added later.
- A new year starts with the last one's quota, limits and lot, with no leases and no typed From last
  year.
- Species come from a fixed list: cod, haddock, ling, tusk, saithe, wolffish, spotted wolffish,
  redfish, blue ling, Greenland halibut, monkfish and plaice.
- Add a species asks for its gutting factor and cod equivalent, which start blank and are read as
  under Limits. Nothing is added until both are valid, and they then go into every year.
- Remove asks first, and takes the quota, leases and typed From last year of that year or species
  with it. Only the last year can go, while it has no trips. Cod can't go, and nor can a species
  that's been landed.
- A year isn't removed if the book changes while that question is open. A species is, with any quota
  or lease that another tab has given it meanwhile.
- A species that was removed is asked for afresh, but comes back with the swap directions that it
  had. A trip's form that was open meanwhile can't bring it back.

### Saving and Undo

- The book is saved only in this browser. A field is saved at Enter or when you leave it, and the
  page asks before Back or a reload drops what you're typing.
- Undo takes back any change to the book, until a reload. Adding a species, changing the lot and an
  import are each one step, and an import that changes nothing is none. Undo stays on the year
  that's shown, and doesn't say if what it took back was in another.
- Older books and backups are upgraded as they're read. An older copy of the page either can't read
  what this one saves, or reads it without its lease lots.
- A saved book or a backup is refused if a figure is out of range or a trip is outside its years.

### Importing: the sheet

Import landings takes a CSV file or pasted rows, separated by commas, semicolons or tabs. A file
that isn't UTF-8 is read as Latin-1. The first row has headings, in any order, in one of two
layouts.

- **A row per trip** has Landed, Ground, and columns such as Cod gutted and Tusk whole.
- **A row per species** has Landed, Ground, Species, Gutted kg, Whole kg and Trip. Rows with the
  same date, ground and Trip are one trip. A sheet with the headings of both layouts is read in this
  one.

Only Landed, a weight column and, in the second layout, Species are required. Species go by their
English or Icelandic names, and capitals and extra spaces don't matter. Dates and weights are read
as in the grid, and the book's own factors apply. Other columns are left out. So is a row whose
weights are all blank or 0, whatever its date or species.

Every faulty line is listed with its number and reason, and then nothing can be imported. Lines are
numbered as in the file, blank ones included. These are the faults:

- A heading is required and missing, is given twice, or is only a species' name. Columns that are
  left out may share a heading.
- A row has the wrong number of cells, a stray carriage return, or a date or a weight that can't be
  read.
- A date is after today or outside the book's years, even in the book's own export.
- A weight is for a species that isn't in the book, or one trip has a species twice.
- A quote isn't closed. That includes one whose cell would run over a line's end and hold as many
  separators as the headings have between them. So ditto marks are faults, and so is a real note
  like that. Any other quoted cell can have separators and line breaks.
- There's text after a cell's closing quote, and the quoted part has a line break or a doubled
  quote, or ends in a separator with the text straight after it. Any other such cell, like `"calm"
  later`, is taken as it's written.

Where a faulty quote runs over a line's end, its own line is listed, and the next line starts a new
row.

Landings as CSV exports a row per species. Its last column, Trip, numbers each day's trips from 1. A
trip without weights has no rows, and takes no number. So that the export reads back, a ground with
eight commas or more is written on one line.

### Importing: the preview

Each of the sheet's trips is the first of these that fits.

1. It's **Already there** if a trip in the book has the same date and weights, whatever its ground,
   and it's skipped. Each trip in the book matches only once, and if several would do, one to the
   same ground goes first. Of two lines that match one trip, the earlier takes it, even if the later
   has its ground.
2. It's **To check** if the book has a trip that day, or one on any day with the same weights that
   nothing in the sheet matches, or if an earlier trip in the sheet has the same date and weights.
   It's shown beside those trips, and skipped unless you choose Add or Replace.
3. It's **New**, and is added.

Replace corrects a trip in the book that's shown beside the line, and that nothing else matches or
replaces. That trip takes the sheet's date and all its weights, and its ground unless that's blank.
So it loses a weight that the sheet doesn't give, even one that the sheet has no column for.

The book doesn't remember where a trip came from. So a trip that you've deleted, or whose date and
weights you've both changed, can come back as New. The preview doesn't warn of that, so make the
same change in the sheet.

Nothing is saved until you accept the preview. It counts and lists the three kinds, names the
columns and counts the rows that are left out, and gives the change in quota used for each year and
species. If the book changes meanwhile, the preview starts afresh without your choices, and says
why.

Each kind is listed 25 trips to a page. A line shows the five of the book's trips beside it that are
nearest in date, and the rest when you ask. Of the earlier lines that it repeats, it shows the first
and counts the others.

## What's proved, and what's only tested

In short, the sums are proved and the screens are tested. For every input on which the code returns,
it's proved that landings are charged rightly, that swaps keep their limits, that a correction
leaves no trace of the mistake, that an import saves all or nothing, and that an advised lease
covers its trips. It's only tested that the page reads what you enter, applies it to the trip,
species and year that you meant, knows today's date, and shows and stores the answer. Nothing says
that your next trips will bring the average catch.

### Proved

**Charging and settling**

- A gutted weight converts to the nearest kilogram, and never counts for less than it weighed. Each
  year is charged exactly what its own trips convert to.
- Each account adds up, and starts as rule 4 says. Carry-over and borrowing keep their caps, and are
  used in full before anything expires or is left to lease.
- Swaps keep rule 2. None gives less value than it covers, or a kilogram more than it has to, and a
  species that kept within its allowance is never left owing. They're made in the order given above,
  each as large as the limits allow, until not one more kilogram could be swapped.

**Corrections and the book**

- Rule 3 holds, given the same changes in between to any trip, limit, year or species. That leaves
  out what you did because of the mistake, such as recording a lease or importing the trip again.
- The balances depend on nothing but the book, and not on the order of its trips, any lease lot, or
  a later year's limits.
- Logging or correcting a trip keeps rule 5, and takes any other date in the book's years. Only the
  made-up boat and a restored backup add trips without that check.
- The grid has one row for each of the year's trips, with that trip's figures. Saving a row or the
  trip's form changes just the cells that differ from what was shown.
- Setting a year's limits, starting a year, and adding or removing a species change only what the
  rules above say, and never a trip.
- A year or a species is removed only if it may go, and after a yes to some question. The proof
  leaves out Undo, a backup and a new book, which replace the whole book.
- Restoring a backup keeps all the trips and limits that were read from it. No restore, new book or
  Undo frees a trip's hidden number for another trip.
- The screens' list of species has every one with a landing, a quota, a lease or a typed From last
  year.

**Imports, once the sheet's trips have been read**

- Each trip is Already there, To check or New by just the rules above. It can replace only a trip
  that has its date or its weights, and that no line matches or replaces.
- An import saves its added and replaced trips and nothing else, or it saves nothing. It saves
  nothing if the book has changed since the preview, and is otherwise refused only for a date after
  today or outside the book's years.
- The preview's change in quota used is that of the book that would be saved.
- With no choices made, it adds no trip with the date and weights of another, and importing the same
  trips again, or the book's own, changes nothing.

**Forecasts and leases, if every further trip brings just the average catch**

- Each trip that has weights, up to the year that's shown, is in just one ground's mix, at its own
  year's factors. "As usual", a forecast's length, the pace and the trips that fit are as given
  above.
- A forecast settles the year after each trip, with the catch rounded up. It stops the boat on the
  first trip that leaves something uncovered, and names a species that's uncovered then. The cod
  left uncaught is what the allowance has before that trip, and a species' own allowance goes on the
  first trip that passes it.
- A suggested plan has at most 365 trips, keeps within the cod allowance, and leaves nothing
  uncovered after any trip.
- Rule 9 holds for a whole forecast, the trips that fit and what's been landed, and the search for a
  lease always ends. This proof and the plan's rest on a check of each trip, which is made on every
  call.
- With no lot, the lease is just what the last trip leaves uncovered, if that covers the earlier
  trips too. For what's been landed, it's the exact shortfall. With a lot, it's in whole lots, and
  is just that lease rounded up wherever that will do. It's never more than you'd need with no swaps
  at all, in whole lots.
- Recording a lease adds just its kilograms to Leased in. Its cost is its kilograms times their
  prices, and there's none if a price is missing.

### Only tested

- Rules 6, 7, 8, 10 and 12 are only tested. Each kind of entry is left by each kind of click, tap
  and key, and sheets and pastes are drawn at random from good and bad quotes. Touch has been tried
  only in Chromium's emulation.
- So is all else that the page reads, shows and saves, such as conversions, forms, warnings,
  questions, the statement, the chart, Undo, two tabs at once, CSV, backups and older books.
- Tests alone check which of two species runs out first within a trip, which spellings name the same
  ground, the grounds' order, and that the pace leaves out trips without weights.
- They check that each screen gives, prices and records the lease that's proved. That a larger lease
  is close to the least isn't proved. A suggested plan is tested to be a good one, but isn't always
  the best.
- They check how an import reads a sheet, which twin it matches, what it offers beside a line, and
  that the export reads back. That it reads a date as the grid does is tried on some 60 spellings,
  so a very odd one might be taken by just one of the two.

## For programmers

    stet test                  # runs the tests, some of them in Chromium
    stet prove                 # proves the claims
    stet prove --list-claims   # lists them
    stet release               # writes the site to site/dist

The code is in site/src. logbook.stet holds the saved book, and each screen has a folder, as the
import does. The folder rules has no vars or views, and has all the claims but the grid's, in
landings/rows.stet, and three about every screen, in app.stet. Six of its files are there only for
the proofs: swap_order, same_swaps, same_balances, lease_proofs, corrections and repeated_imports.
corrections.stet has a list of changes that's written by hand, so a new kind of change has to be
added there.

The page's tests share their books in fixture.tests and importing/samples.tests, and their steps in
steps.tests, landings/grid_steps.tests and importing/import_steps.tests. readme.tests runs the
example above.

The tables are extra/data_table, and the trips are its grid. That follows the pointer and its own
rows' places, so presses.stet and picks.stet in landings keep it to the cell that was meant. They
rely on its order of events, and grid_news.stet on its wording, so watch their tests when the
toolchain changes.

Dialogs, menus, toasts, tooltips, the combobox, shortcuts, Undo and the file button are Stet's too.
widgets/tabs was left out, since the screens are links so that Back works, and the forecast's row of
grounds has no panel of its own. The chart is drawn by hand, since this copy of Stet has no part for
charts. Nor does it offer the grid's reader of dates, so the import has its own, in
importing/written_dates.stet. The import shows its two layouts as plain CSV, which can be copied.
