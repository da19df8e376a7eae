# Landing Grid

A quota book for an Icelandic skipper who fishes for cod. It converts landed fish to quota used, and
finds which incidental catch will end the season early and how much he'd need to lease. It runs in
the browser with no server. It's written in Stet, whose pages are experimental, and has been tried
only in Chromium.

    stet run --watch    # serves it at http://127.0.0.1:8080 (needs Node 22.15 or later)
    stet test           # runs the tests, some of them in Chromium
    stet prove          # proves the claims
    stet release        # writes the site to site/dist

## Using it

It opens on a made-up boat. Press **Start my own book**, enter your quota, and log a trip.

- **Landings** is the grid of trips and species. Type in a cell or paste from a spreadsheet to
  correct it. Each gutted weight shows its conversion. Undo takes back any change to the book.
  **Import landings** adds the trips of a whole spreadsheet (see Importing, below).
- **Forecast** says which species runs out first on each ground, when, and what to lease. Under
  **My plan**, share your trips among the grounds, or ask for a plan that needs no lease.
- **Balances** is the year's statement, with each swap and the caps that it uses.
- **Limits** has each year's quota, From last year, leases, lease lot, factors, caps and allowed swap
  directions.
- **Book** starts the next year, saves and restores backups, and exports CSV.

The starting factors and caps are typical of the first four species, and aren't official.

Older books and backups are upgraded as they're read. An older copy of the page either can't read what
this one saves, or reads it without its lease lots.

The book is saved only in this browser. A field is saved at Enter or when you leave it, and the page
asks before Back or a reload drops what you're typing. Your plan and the Undo history last until a
reload. Undo stays on the year that's shown, and doesn't say if what it took back was in another.

## The rules that it keeps

1. **Each landed kilogram is charged once, with its conversion shown.** A trip belongs to the fishing
   year of its date (1 September to 31 August), and uses that year's factor. A factor below 1 divides,
   and any other multiplies. Each cell is rounded to the nearest kilogram. A date outside the book's
   years is refused.
2. **Swaps never exceed their caps or run in a forbidden direction.** There's a cap on what each
   species gives, on what any one receives, and on the total. Caps are shares of the issued quota,
   so leases and carry-over don't move them. Swaps go by cod equivalents, rounded against the giver.
3. **Correcting an old trip gives the same balances as typing it right at first,** in later years too.
   No balance is stored: all are worked out afresh from what was entered. A correction saves only the
   cells that were changed, so it never undoes another tab's correction of the trip's other cells. It
   doesn't bring back a species or a year that was removed while the mistake left it without trips.
4. **Quota is counted in whole fish.** If yours is issued in gutted weight, convert it as you enter it.
5. **The page makes the swaps,** in the order given below, and the skipper enters only their limits.
   That's what lets a correction undo a swap that's no longer needed. Fiskistofa's own settlement may
   differ.
6. **A species runs out when its allowance, swaps and borrowing are all used.** The forecast also
   shows when its own allowance goes. Set the caps to 0 to leave swaps or borrowing out.
7. **Species come from a fixed list of 12:** cod, haddock, ling, tusk, saithe, wolffish, spotted
   wolffish, redfish, blue ling, Greenland halibut, monkfish and plaice. **Add a species** asks for its
   gutting factor and cod equivalent, which start blank and are read as under Limits. Nothing is added
   until both are valid, and they then go into every year, as one step of Undo. A species that was
   removed is asked for again, and a trip's form that was open meanwhile can't bring it back. It does
   come back with the swap directions that it had.
8. **Years before a book's first can't be added later.** A new book can start up to five years back.
9. **A year starts with the From last year that's typed, and otherwise with what the year before left,**
   which is nothing in a book's first year. It can be typed in any year. A typed figure, 0 included,
   isn't held to the caps on carry-over and borrowing, and clearing it brings the worked-out one back.
   Limits and Balances mark it as typed, and give the worked-out one too. It changes no earlier year, and
   later ones follow from it. A new year has nothing typed, and removing a species or a year removes
   what was typed for it.
10. **No trip can be given a date after today, and none that's saved is lost.** The form, a cell and a
    paste turn such a date down with the reason, and the paste then changes nothing. Today is the
    device's own date. A book or a backup that already has future trips opens, and they count like any
    other. They can be corrected with the date left alone, or deleted, and Undo brings them back as they
    were. Landings warns of those in the year that's shown, with the earliest one's date.
11. **Remove asks first,** for a year as for a species. Only the last year can go, while it has no trips,
    and its quota and leases go with it. A year isn't removed if the book changes while that question is
    open. A species is, with any quota or lease that another tab has given it meanwhile.
12. **Leasing out more than the allowance is accepted, and counts as an overrun.** Swaps and borrowing
    cover it, as they would a catch.
13. **Swaps keep their order, and a lease may be a little more than the least.** The page doesn't look
    for the swaps that would cover most. A lease covers every trip that it's advised for.
14. **My plan isn't saved.** It's lost at a reload, follows you to another year, and doesn't count down
    as trips are logged.
15. **Only the digits 0 to 9 need be read** in a figure or a date.
16. **With no choices made, importing a sheet twice gives the same book as once,** and importing the
    book's own export changes nothing.
17. **An import saves all that its preview showed, or nothing,** and changes no trip that you didn't
    choose to replace. The balances are the same as if you'd typed those trips and corrections.
18. **With a lot set, each advised lease is in whole lots,** and is priced and recorded just as it's shown.
19. **Setting a lot changes no balance,** and with no lot, leases are advised to the kilogram.
20. **What you type in the grid changes only the trip and the cell that you picked.**
21. **A correction that you leave, other than by Escape, is saved or turned down with the reason in sight.**
22. **No row of a sheet is lost:** each is read, counted as left out, or listed as faulty.

A year settles by swapping first. What's still over is borrowed from next year up to its cap, and the
rest is to lease. What's still spare is carried over up to its cap, and the rest expires. An overrun
that's never leased stays in its own year.

Overruns are covered in the order that species are listed, by whichever has the most to spare, with
cod last. Spare quota is compared by its worth in cod, and a tie goes by the list. Even with no direction
forbidden, another order could sometimes cover more, or save a whole lease.

A ground's mix is its average trip, over this year and earlier ones. Capitals and extra spaces in its name
make no difference, but accents do. "As usual" is this year's average trip, or earlier years' until there
is one. A forecast runs for as many whole trips as the cod has room for, up to 365, even past the year's
end. So a ground that has brought no cod is forecast, with its lease, for all 365.

A trip fits if it would be over by 31 August, that day included. Each takes the average gap between the
year's landings, counted from today, or from the latest landing if that's later. When a forecast has more
trips than fit, its panel says how many do and what to lease for just those. So does the question that
**Record these leases** asks, and a ground's row says how many fit. A plan's trips are taken as evenly
mixed among its grounds, so the ones that fit have the plan's average catch. Fished in another order they
may need a larger lease, which the panel doesn't say. There's no pace until the year has landings on two
different days. Without one, a panel or a question that gives a lease for more trips says that it can't
yet tell whether they fit. **Once a year's 31 August has passed, no trips fit, pace or not,** and each
panel, row and question says so. The forecast's own figures are still shown until the book has the next
year.

A lease covers every trip that it's advised for. With no lot, it's nearly always what the last of them
leaves uncovered. Now and then an earlier trip is short of more, because the species with the most to spare
changes as they're caught, and the swaps with it. The lease is then larger, and on rare occasions a little
more than the least that would do. **Record these leases** adds the whole forecast's lease to the year
that it asked about.

**Lease lot (kg)** is one figure for each year, for all species, in whole kilograms up to 100,000. Blank
or 0 means no lot, as in a new book and an older one. A new year starts with the last one's lot, and
changing it is one step of Undo. With a lot, each species' lease is rounded up to whole lots in the panel,
the grounds' rows, the forecast's table, My plan and Record these leases, and costs are for those
kilograms. The panel says what the lot is when it advises a lease, and the table also gives a species'
lease with no lot wherever that differs. To lease in Balances, the badges on Landings and a closed year's
summary give the exact shortfall. Leased in and Leased out take any kilograms, and are never rounded.

What a lot leaves spare can be swapped, and that may use up a cap that another species needed. If the
rounded lease would then leave a trip short, the page adds lots until none is, and the table says so.
They can be of a species that needs no lease without a lot. It doesn't look for the cheapest set of lots.

**Log a trip** opens on today's date, or with none if today isn't in the year that's shown.
A date that's typed or pasted in the grid has its day first, whatever the browser's language: 6.1.2027
and 06/01/2027 are 6 January. 2027-01-06 and 6 Jan 2027 will do too. The trip's form
goes by the browser's language instead, so in US English it takes the month first.

A figure that's typed under Limits is either kept as the number that was written, or turned down with a
message that says what the field takes, and the old one stays. The browser's language makes no
difference. In a gutting factor, a cod equivalent or a percentage, a comma or a point is the decimal
mark. Kilograms and prices are whole, so there a comma, a point or a space groups thousands: 4,200,
4.200 and 4 200 are the same. From last year takes a minus sign too.

## Correcting in the grid

A click or a tap picks just the cell that you pressed, whatever moves, and a drag selects a block. The
cell that was open is saved as you let go. If that puts a redated trip inside the block, only the cell
where the drag ended stays picked. A swipe leaves a cell open, and Escape drops what's in it.

Tab stays in the same trip, and Enter goes to the one that was below. After a save, the page scrolls to
the picked cell if it has moved out of sight. If the picked trip leaves the grid, no cell is picked, and
typing, a paste and Delete change nothing until you pick one by a click, a tap or an arrow key. That goes
for a new date, a deletion, Undo, another tab's change and showing another year.

A correction that can't be read gives its reason in a toast, and the trip keeps its old figure. A click or
a tap on another cell then picks that one. After Enter, Tab or a click outside the grid, the cell stays
open.

**A paste is refused whole if one of its cells would run over a line's end,** as one between two ditto
marks would. A mark that the grid can't pair with another is pasted as text, and never means "as above".
What's pasted into an open cell or the trip's form is one entry, so 485 and 640 from two cells are read as
485,640.

## Importing

**Import landings** takes a CSV file or pasted rows, separated by commas, semicolons or tabs. A file that
isn't UTF-8 is read as Latin-1. The first row has headings, in any order, in one of two layouts.

- **A row per trip:** Landed, Ground, and columns such as Cod gutted and Tusk whole.
- **A row per species:** Landed, Ground, Species, Gutted kg, Whole kg and Trip. Rows with the same date,
  ground and Trip are one trip. **Landings as CSV** is in this layout, and its last column, Trip, numbers
  each day's trips from 1. A trip without weights has no rows there, and takes no number.

Only Landed, a weight column and, in the second layout, Species are required. Species go by their English
or Icelandic names, and capitals and extra spaces don't matter. Dates and weights are read as in the
grid, and the book's own factors apply. Other columns are left out. So is a row whose weights are all
blank or 0, whatever its date or species. A sheet that has the headings of both layouts is read as a row
per species.

Every faulty line is listed with its number and reason, and then nothing can be imported. Lines are
numbered as in the file, blank ones included. These are faults:

- a heading that's required and missing, given twice, or only a species' name. Columns that are left out
  may share a heading
- a row with the wrong number of cells or a quote that isn't closed, or a date or weight that can't be read
- text after a cell's closing quote, if what's between the quotes has a line break or a doubled quote
- a date after today or outside the book's years
- a weight for a species that isn't in the book
- a species twice in one trip.

**A quote counts as not closed if its cell would run over a line's end and hold enough separators for a
whole row,** which is as many as the headings have between them. So ditto marks are faults, and so is a
real note like that. The quote's line is faulty, and the next line starts a new row. Any other quoted cell
can have separators and line breaks. So that the export reads back, it writes a ground with eight commas
on one line.

Each of the sheet's trips is the first of these that fits:

1. **Already there:** a trip in the book has the same date and weights, whatever its ground. Each trip in
   the book matches only once, and if several would do, one to the same ground goes first. It's skipped.
   Of two lines that match one trip, the earlier takes it, even if the later has its ground.
2. **To check:** the book has a trip that day, or one on any day with the same weights that nothing in the
   sheet matches. Or an earlier trip in the sheet has the same date and weights. It's shown beside those
   trips, and skipped unless you choose Add or Replace.
3. **New:** it's added.

Replace corrects a trip in the book that's shown beside it, and that nothing else matches or replaces.
That trip takes the sheet's date and all its weights, and its ground unless that's blank. So it loses a
weight that the sheet doesn't give, even one that the sheet has no column for.

**A trip that you've deleted, or whose date and weights you've both changed, can come back as New,** since
the book doesn't remember where a trip came from. The preview doesn't warn of that, so make the same change
in the sheet. An export that has a future trip, from an older book, is faulty like any other sheet.

Nothing is saved until you accept the preview. It counts and lists the three kinds, names the columns and
counts the rows that are left out, and gives the change in quota used for each year and species. An
import is one step of Undo, or none if it changes nothing. If the book changes meanwhile, nothing is
saved, and the preview starts afresh, without your choices, and says why.

Each kind is listed 25 trips to a page. A line shows the five of the book's trips beside it that are
nearest in date, and the rest when you ask. Of the earlier lines that it repeats, it shows the first and
counts the others.

## What's proved

These hold for every input on which the code returns. The claims are in site/src/rules, the grid's are
in site/src/landings/rows.stet, and three about every screen are in site/src/app.stet.
`stet prove --list-claims` lists them.

The proofs start once your entries have been read, and end before an answer is drawn or stored. So it's
only tested that the page reads a cell, a sheet or a backup rightly, applies it to the trip, species and
year that you meant, and knows today's date.

**Charging**

- A gutted weight converts to the nearest kilogram, and never counts for less than it weighed.
- Each year is charged for just its own trips. Over all years, a species is charged exactly what its
  landings convert to.
- Each account adds up. Carry-over and borrowing keep their caps, and are used in full before anything
  expires or is left to lease.
- A year starts with the From last year that's typed for it, and otherwise with what the year before
  carried over or borrowed.

**Swaps**

- A year's swaps keep all three caps and the allowed directions. The caps on all swaps together and
  into any one species are shares of what all the issued quota is worth in cod.
- No swap gives less value than it covers, or a kilogram more than it has to. A species that kept
  within its allowance is never left owing.
- Swaps are made in the order given above, each as large as the limits allow, until not one more
  kilogram could be swapped. That leaves just one possible set of swaps. Another order might need a
  smaller lease, or none.

**Corrections and the book**

- Typing a trip wrong and correcting it later leaves the very same book as typing it right, given the
  same changes in between. Those can be to any trip, limit, year or species. The correction doesn't take
  back what you did because of the mistake, such as recording a lease, importing the trip again, or
  removing a year or a species that then had no trips.
- The balances depend on nothing but the book, and not on the order of its trips. So deleting a trip and
  typing it again changes none of them.
- A year's balances don't depend on any lease lot, or on what's entered under Limits for a later year.
- Logging or correcting a trip loses no trip, and gives none a new date after today. Any other date in
  the book's years is taken. Only the example and a restored backup add trips without that check.
- The grid has one row for each of the year's trips, with that trip's figures. Saving an edited row
  changes just the cells that differ from what was shown, and no other trip. The trip's form saves in
  the same way.
- Setting a year's limits changes no other year's. A new year has the last one's quota, limits and lot,
  with no leases and no typed From last year. A year with trips can't be removed.
- Adding a species gives it your factor and cod equivalent in every year, and changes no other limit.
  Removing one changes no other species' limits, and is refused for cod and for anything that's been
  landed.
- No change to a year or a species touches a trip, or changes which year the book starts in.
- A year or a species is removed only after a yes to some question. That it's the right question is only
  tested. Undo, a backup and a new book replace the whole book, and the proof leaves them out.
- Restoring a backup keeps all the trips and limits that were read from it. No restore, new book or Undo
  frees a trip's hidden number for another trip. That this keeps another tab's open edit from landing on
  the wrong trip is only tested.
- Every species that has a landing, a quota, a lease or a typed From last year is among those that the
  screens list.

**Imports**

These are about the trips that were read from the sheet. That every row is either read or reported
isn't proved.

- Each trip is Already there, To check or New by just the three rules above.
- A New trip is added, and one that's Already there is skipped. One that's To check is skipped until a
  choice is made. It can replace only a trip that has its date or its weights, and that no line matches
  or replaces. That Add and Replace are offered wherever they should be is only tested.
- An import leaves the book with the added trips at its end, each replaced trip with the sheet's date and
  weights and the right ground, and every other trip and all the limits as they were. The balances follow
  from that book, as they do for typed trips.
- It saves all of that or nothing. It saves nothing if the book has changed since the preview, and
  otherwise it's refused only for a date after today or outside the book's years.
- The change in quota used is the difference between the book's balances and those of the book that
  would be saved.
- With no choices made, it adds no trip with the date and weights of another, whether saved or added.
  Importing the same trips again then finds none New, and changes nothing.
- A sheet of the book's own trips is all Already there. That the export reads back as such a sheet is
  only tested.

**Forecasts**

Forecasts and leases suppose that every further trip brings just the average catch. For a plan, that's
the average over all its grounds. Nothing is proved about trips that bring more or less.

- Each trip that has weights, up to the year that's shown, is in just one ground's mix, at its own
  year's factors. "As usual" has just this year's trips, or the earlier years' until there is one.
  Which spellings name the same ground is only tested.
- A forecast of a ground, or as usual, runs for just as many whole trips as the cod allowance has room
  for, up to 365. After each trip it settles the year by the rules above, with the catch rounded up.
- The trip on which it stops the boat is the first that leaves something uncovered, and the species that
  it names is uncovered then. The cod left uncaught is what the allowance has left before that trip. A
  species' own allowance goes on the first trip that passes it.
- The pace is the average gap between landings, and there's none if they're all on one day. The trips
  that fit are just those that would be over by 31 August at that pace. After that day the year counts as
  over. Until then, how many fit is unknown just when there's no pace.
- A suggested plan has at most 365 trips, keeps within the cod allowance, and leaves nothing uncovered
  after any of its trips. That it finds any trips when there's room for them is only tested.

**Leases**

- Once the lease for some trips is entered, none of them leaves anything uncovered. That goes for a whole
  forecast, for the trips that fit and for what's been landed, with a lot or without. The search for it
  always ends.
- With no lot, the lease is what the last trip leaves uncovered, if that covers the earlier trips too.
  Each kilogram less would then leave one uncovered. So for what's been landed, it's the exact shortfall.
- With a lot, the lease is whole lots of each species. It's the lease with no lot, rounded up, if that
  covers every trip.
- If either would leave a trip short, the lease is larger. It's never more than you'd need with no swaps
  at all, rounded up to whole lots. That it's close to the least isn't proved.
- Recording a lease adds just its kilograms to Leased in, and leaves the lot and the limits as they were.
- A lease's cost is its kilograms times their prices, and there's none if a price is missing.

## What's checked as it runs

- A lease is found by trying it on each of its trips, on every call. A suggested plan is checked in the
  same way. The proofs above rest on those checks.
- A saved book or a backup is refused if a figure is out of range or a trip is outside its years.

## What's only tested

- Which of two species runs out first within a trip, and the grounds' names and order.
- That each panel, row, table and question gives the lease that's proved above, and prices and records
  that same one. That the table's figure "with no lot" is what's advised once the lot is cleared.
- That a suggested plan is a good one. It isn't always the best.
- That the pace leaves out trips without weights, and that each panel, row and question warns when
  trips don't fit, or may not.
- That Limits and Balances mark a typed From last year and give the worked-out one, and that an older
  book or backup keeps its balances, and has no lot.
- The warning about future trips, and that a species comes into the book only with typed figures.
- How an import reads a sheet and finds its faults, which twin it matches, which trips it shows beside a
  line, and that it's one step of Undo. That it reads a date as the grid does is tried on some 60
  spellings, so a very odd one might be taken by just one of the two.
- Rules 20 to 22. Each kind of entry is left by each kind of click, tap and key, and sheets and pastes are
  drawn at random from good and bad quotes. Touch has been tried only in Chromium's emulation.
- All that the page reads, shows and saves: the grid's cells and the conversions in them, dates, pastes,
  forms, the figures typed under Limits, the statement's lines, the chart, Undo, two tabs at once, the
  question before leaving, CSV and backups.

## The code

site/src/rules has the rules, with no vars or views. logbook.stet holds the saved book, and each screen
has a folder beside it, as the import does. Six files of the rules are there only for the proofs:
swap_order, same_swaps, same_balances, leases, corrections and repeated_imports. The proof about
corrections goes by a list of changes that's written by hand in corrections.stet, so a new kind of change
has to be added there.

The tables are extra/data_table, and the trips are its grid. That follows the pointer and its own rows'
places, so landings/presses.stet and picks.stet keep it to the cell that was meant. Dialogs, menus,
toasts, tooltips, the combobox, shortcuts, Undo and the file button are Stet's too. widgets/tabs was left
out: the screens are links so that Back works, and the forecast's row of grounds sets a premise and has no
panel of its own. The chart is drawn by hand, since this copy of Stet has no part for charts. Nor does it
offer the grid's reader of dates, so the import has its own, in importing/written_dates.stet. The import
shows its two layouts as plain CSV, which can be copied.
