# Reviews

## 9 January 2027, at dea9219

**Tried,** mostly on the built page in Chromium: 150 random two-year books against a model written
apart from the code, for balances, swaps, leases in lots, their costs and Record these leases. All
agreed. Also odd figures in the grid, the form and Limits, odd grounds, double clicks, Ctrl+Z behind a
dialog, two tabs, full storage, damaged backups, 3,000 imported trips twice over, and a plan among 200
grounds, which took 1.3 s. No bug was in a proved rule. All four are in how input is read.

### Bugs, worst first

**1. Two ditto marks in a sheet make an import lose trips, with no warning.** In the made-up boat, press
Import landings and paste these rows, with tabs between the cells. A file with commas does the same.

    Landed     Ground   Cod whole   Notes
    7.1.2027   Deep     1000        calm
    8.1.2027   Deep     2000        "
    9.1.2027   Bank     4000        "

- Right: three trips and 7,000 kg, or else lines 3 and 4 listed as faulty, for a quote that isn't closed.
  Each landed kilogram is to be charged, and the preview counts the rows that it leaves out.
- Seen: two New trips, +3,000 kg, and "No row is left out". Import saves those two, and the 4,000 kg of
  9 January is never charged. If the marks are further apart, the rows between them are lost too.
- With the marks under Ground, and no Notes, the preview has one trip for the two: 8 January, 4,000 kg,
  on a ground named "2000 9.1.2027". A block that's pasted in the grid runs its rows together
  in the same way.

The marks could also be read as one quoted cell of two lines, but nothing tells the skipper that they
were. The rows were written by hand, since there's no spreadsheet here to copy them from.

**2. After a trip's date is changed in the grid, the next correction can overwrite another trip.** In
the made-up boat, pick the date 6 Jan 2027 and type 20.12.2026. Without pressing Enter, click the 5,925
under Cod gutted, in the row of 25 Dec. Type 42, and press Enter.

- Right: the trip of 25 Dec has 42 kg, since that's the cell that was clicked.
- Seen: the rows change places under the pointer, and the redated trip's 4,685 kg becomes 42. The trip of
  25 Dec keeps its 5,925, and there's no warning.
- Or type 20.8.2026 as that date, press Tab to go on to its ground, and type Shelf and Enter. A toast says
  that the trip has moved to 2025/26, but it's the trip of 25 Dec whose ground becomes Shelf.

**3. A correction that can't be read is dropped out of sight if another cell is clicked.** In the made-up
boat, in a window of 1280 by 720, scroll until the first trip is in the middle. Pick its Cod gutted, type
`5685 kg` or `5685,5`, and click the cell below. The date 32.12.2026 does the same.

- Right: the reason is shown where it can be seen, as it is after Enter, Tab or a click outside the grid.
  Otherwise the skipper takes the trip for corrected.
- Seen: the cell goes back to 4,685, with no toast. "“5685 kg” wasn't kept." is under the grid, about 150
  pixels below the window's edge, and gives no reason.

**4. A quote that isn't closed gets a sound line listed as faulty.** Import these rows.

    Landed,Ground,Cod whole,Notes
    7.1.2027,Deep,1000,"rough
    8.1.2027,Deep,2000,calm
    9.1.2027,Bank,4000,"wind, rain"

- Right: just line 2 is faulty, for its unclosed quote.
- Seen: lines 2 and 4 both "can't be read, since there's text after a cell's closing quote". Neither has
  any, and line 4 has nothing to correct.

### For the owner to decide

- **Should removing a species stop if the book changes while it asks?** Rule 11 can be read so, and a
  year's removal does. With "Remove saithe?" open, another tab entered 5,000 kg of saithe under Leased in.
  Remove then took that lease too, without a word. Undo brought it back.
- **Should a sheet's line on the same ground be the one that's Already there?** The book had a trip to
  Deep, and the sheet had Bank and then Deep, all with one date and the same weights. Bank was Already
  there, and Deep was To check. Add then gave two trips to Deep and none to Bank. The quota used was right.
- **The order of swaps can cost a whole lease** (rule 13), even with no direction forbidden. Quotas are
  10,000 kg of cod, 2,000 of haddock at 0.8 and 1,000 of tusk at 0.4, with 9,000, 2,100 and 1,250 landed.
  All swaps together is 0.7%, Into any one species 100%, and Borrow 5%. The page spends nearly all the
  swaps on haddock, and advises leasing 190 kg of tusk. If haddock borrowed its 100 kg, none would be needed.
- **A ground that has brought no cod is forecast for 365 trips.** One trip of 100 kg of ling gave "Lease to
  fish it out: 36,000 kg ling", for 7,200,000 kr. The row did say that only 17 trips fit.
- **An imported trip whose date and weight were both corrected is charged twice** by the next import of
  that sheet, which lists it as New. README.md gives this limit, as its ticket asked, but the preview doesn't.
