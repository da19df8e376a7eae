# Reviews

All six bugs below have since been fixed. The owner has let all ten questions stand as the page has them,
and README.md gives each as a limit.

## 9 January 2027, at dea9219

**Tried,** mostly on the built page in Chromium: 150 random two-year books against a model written
apart from the code, for balances, swaps, leases in lots, their costs and Record these leases. All
agreed. Also odd figures in the grid, the form and Limits, odd grounds, double clicks, Ctrl+Z behind a
dialog, two tabs, full storage, damaged backups, 3,000 imported trips twice over, and a plan among 200
grounds, which took 1.3 s. No bug was in a proved rule. All four are in how input is read.

### Bugs, worst first

**1. Two ditto marks in a sheet make an import lose trips, with no warning.** In the made-up boat, press
Import landings and paste these rows, with tabs between the cells. A file with commas does the same.

    Landed     Ground   Cod whole   Notes
    7.1.2027   Deep     1000        calm
    8.1.2027   Deep     2000        "
    9.1.2027   Bank     4000        "

- Right: three trips and 7,000 kg, or else lines 3 and 4 listed as faulty, for a quote that isn't closed.
  Each landed kilogram is to be charged, and the preview counts the rows that it leaves out.
- Seen: two New trips, +3,000 kg, and "No row is left out". Import saves those two, and the 4,000 kg of
  9 January is never charged. If the marks are further apart, the rows between them are lost too.
- With the marks under Ground, and no Notes, the preview has one trip for the two: 8 January, 4,000 kg,
  on a ground named "2000 9.1.2027". A block that's pasted in the grid runs its rows together
  in the same way.

The marks could also be read as one quoted cell of two lines, but nothing tells the skipper that they
were. The rows were written by hand, since there's no spreadsheet here to copy them from.

**2. After a trip's date is changed in the grid, the next correction can overwrite another trip.** In
the made-up boat, pick the date 6 Jan 2027 and type 20.12.2026. Without pressing Enter, click the 5,925
under Cod gutted, in the row of 25 Dec. Type 42, and press Enter.

- Right: the trip of 25 Dec has 42 kg, since that's the cell that was clicked.
- Seen: the rows change places under the pointer, and the redated trip's 4,685 kg becomes 42. The trip of
  25 Dec keeps its 5,925, and there's no warning.
- Or type 20.8.2026 as that date, press Tab to go on to its ground, and type Shelf and Enter. A toast says
  that the trip has moved to 2025/26, but it's the trip of 25 Dec whose ground becomes Shelf.

**3. A correction that can't be read is dropped out of sight if another cell is clicked.** In the made-up
boat, in a window of 1280 by 720, scroll until the first trip is in the middle. Pick its Cod gutted, type
`5685 kg` or `5685,5`, and click the cell below. The date 32.12.2026 does the same.

- Right: the reason is shown where it can be seen, as it is after Enter, Tab or a click outside the grid.
  Otherwise the skipper takes the trip for corrected.
- Seen: the cell goes back to 4,685, with no toast. "“5685 kg” wasn't kept." is under the grid, about 150
  pixels below the window's edge, and gives no reason.

**4. A quote that isn't closed gets a sound line listed as faulty.** Import these rows.

    Landed,Ground,Cod whole,Notes
    7.1.2027,Deep,1000,"rough
    8.1.2027,Deep,2000,calm
    9.1.2027,Bank,4000,"wind, rain"

- Right: just line 2 is faulty, for its unclosed quote.
- Seen: lines 2 and 4 both "can't be read, since there's text after a cell's closing quote". Neither has
  any, and line 4 has nothing to correct.

### For the owner to decide

- **Should removing a species stop if the book changes while it asks?** Rule 11 can be read so, and a
  year's removal does. With "Remove saithe?" open, another tab entered 5,000 kg of saithe under Leased in.
  Remove then took that lease too, without a word. Undo brought it back.
- **Should a sheet's line on the same ground be the one that's Already there?** The book had a trip to
  Deep, and the sheet had Bank and then Deep, all with one date and the same weights. Bank was Already
  there, and Deep was To check. Add then gave two trips to Deep and none to Bank. The quota used was right.
- **The order of swaps can cost a whole lease** (rule 13), even with no direction forbidden. Quotas are
  10,000 kg of cod, 2,000 of haddock at 0.8 and 1,000 of tusk at 0.4, with 9,000, 2,100 and 1,250 landed.
  All swaps together is 0.7%, Into any one species 100%, and Borrow 5%. The page spends nearly all the
  swaps on haddock, and advises leasing 190 kg of tusk. If haddock borrowed its 100 kg, none would be needed.
- **A ground that has brought no cod is forecast for 365 trips.** One trip of 100 kg of ling gave "Lease to
  fish it out: 36,000 kg ling", for 7,200,000 kr. The row did say that only 17 trips fit.
- **An imported trip whose date and weight were both corrected is charged twice** by the next import of
  that sheet, which lists it as New. README.md gives this limit, as its ticket asked, but the preview doesn't.

## 9 January 2027, a second look, at 4fa5413

**Tried,** on the built page in Chromium, where the review above didn't look. 120 random books were held
against a model written apart from the code, in three time zones and just either side of midnight. All
agreed on the trip that ends the season, the cod left, the trips that fit, their date and 270 grounds'
rows. Also touch, two corrections in a row, copying and odd pastes in the grid, scrolling away from an
open cell, printing 250 trips, other encodings and line ends in a sheet, a killed browser, a tab that
was frozen or reached by Back, the night of 31 August, and replacing the book and getting it back. With
12 species and 910 trips, a plan took about 1 s among 150 grounds, and 13 s among 800. No bug was in a
proved rule. The four bugs above weren't tried again, and the code hasn't changed since.

### Bugs, worst first

**5. On a touch screen, a valid correction is thrown away when another trip is touched.** In the made-up
boat, on a screen of 390 by 800, double-tap the 4,685 under Cod gutted on 6 Jan, and change it to 4000.
Then tap the 5,925 below it.

- Right: the trip has 4,000 kg. README.md says that a field is saved when you leave it. It is saved
  after Enter, a click with a mouse, or a tap in the same row or outside the grid.
- Seen: the cell goes back to 4,685, with no toast. "“4000” wasn't kept." is under the grid, about 140
  pixels below the screen's edge.
- It's also lost by a tap on another trip's pencil, or by a swipe that starts on another row, just to
  scroll. The taps do the same at 1024 by 768.

Unlike bug 3, there's nothing wrong with what was typed. Touch was Chromium's emulation, not a real phone.

**6. After a weight is corrected, the next correction can overwrite another trip.** In the made-up boat,
use a mouse and a window of 1280 by 900, scrolled to the top. Pick the 4,685 under Cod gutted on 6 Jan,
and type 2685. Without pressing Enter, click the 6,195 of 13 Dec, holding the button for a tenth of a
second. Type 42, and press Enter.

- Right: 6 Jan has 2,685 kg and 13 Dec has 42, as they do if Enter is pressed before the click.
- Seen: the forecast's panel grows while the button is down, and the grid slides 71 pixels under the
  still pointer. Three cells are then selected. 6 Jan gets the 42, and 13 Dec keeps its 6,195. There's no
  warning. It's the same at 1920 by 950, and at 1280 by 720 scrolled down by 200 pixels.
- That input depends on the panel's words on 9 January 2027. This one also failed with the clock at
  1 March and 1 June: type 12550 under Tusk whole on 6 Jan, click the 1,080 of 13 Dec, and type 42 and
  Enter. The trip of 25 Dec gets the 42.

Unlike bug 2, no date is changed, and the rows keep their order.

### For the owner to decide

- **Should the trip's form take the day first, as the grid does?** With the browser in US English, typing
  01 09 2026 under Landed on shows 01/09/2026, and logs the trip on 9 January 2026, in the year before.
  The page then shows 2025/26, with no message. In the grid, that date is 1 September.
- **A plan's lease for the trips that fit holds only if they're evenly mixed.** In the made-up boat, plan
  15 trips to Látragrunn and 15 to Kolluáll. The panel says that 20 fit, and "For just those" advises
  9,173 kg of tusk, with some cod. If he makes the 15 to Kolluáll first, those 20 need 12,356 kg.
  README.md says that it supposes an even mix, but the panel doesn't.
- **Should two cells that are pasted in one field be refused?** Copy 485 and 640 from a column, double-click
  an empty weight, paste, and press Enter. The field shows "485 640", and 485,640 kg is saved. The trip's
  form reads it in the same way.
- **Should a species' swap directions go when it's removed?** Add saithe, tick that it may cover cod,
  remove it, and add it again. The tick is still there, though the question said that its "quota and
  limits go from every year", and a new species starts without it.
- **Should Undo say what it took back in another year?** Correct a trip in 2025/26, show 2026/27, and
  press Undo. The page stays on 2026/27 and says nothing, so he may press it again and lose more.
