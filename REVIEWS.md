# Reviews

## 2027-01-09, at 29b8eb4

Two bugs, both in the layout of narrow windows. I found no wrong answer, no panic, and no lost work
beyond what README.md owns up to.

### Bugs

**1. On a phone, the page scrolls sideways once a puzzle of each size is solved.**

- Input: on a touch screen 390 wide, with nothing saved, solve Spring 1, Hamlet 1, Village 1 and
  Valley 1. Hints will do. Then open Valley 8.
- Right: the page fits the width. The ticket has it work at 390 wide, and its case 6, which begins
  with nothing saved, says that "the page doesn't scroll sideways".
- Seen: the page is 421 wide. The row of sizes runs off the right edge, which cuts off the Valley
  button and hides its count. With ten of each solved, the page is 451 wide. At 375 and 360, one
  each of the first three sizes is enough. With a mouse, ten of each make it 403 wide at 390.

**2. With Fewer rows on, the grid can slide by a row between a turn's two clicks.**

- Input: in a window 800 by 1100, open Village 2 and turn Fewer rows on. Click Omar's cell at 12:00
  twice, which draws 8 × 1h and makes F spill. Scroll to the foot of the page, where his row still
  shows. Click his cell at 10:00, move the mouse straight right to 11:00, and click.
- Right: Omar has 4 × 2h from 10:00, as he does after the same moves with the switch off. The ticket
  and rule 9 say that folding changes no sheet.
- Seen: as the mouse gets to 11:00, F folds and the grid drops by a row. The click lands in Leila's
  row, and the remark says "One end of Leila's turn is the hour from 11:00". Omar keeps 8 × 1h.
- An open list moves too. At 390 wide, from the same spill, open Omar's list and tap its first drop.
  F folds, and the list jumps up 37 pixels under the finger.

### For the owner to decide

- A reach with no gauge gets its row back while it spills. The ticket doesn't ask for that, and
  README.md gives the reason. It's also what makes rows come and go in the middle of a stroke.
- A hint's mark hides one that you then pencil in the same cell. On Spring 1, press H twice, and
  mark Amina's 8:00 as Open. The cell still shows the hint's Shut, though Open is saved and her count
  falls from 2 to 1.
- When saved text is cut off, the page starts afresh and doesn't say why. Every tick goes, even
  those of whole sheets before the cut. If that text also fills over half of the storage (I tried
  2.8 MB), a new turn can't be saved, and the page does say that.
- Two tabs that saved in the same millisecond lost one change, 8 times of 8, though they had
  different puzzles open. It took a script to do that.
- Start over and then a reload loses the sheet for good, as its remark warns.

### What I tried

All of it was on the built page, in Chromium.

- About 5,000 random drags, clicks, keys, hints, list presses and flips of the switch, on puzzles of
  random size and number, from 360 to 1280 wide, with and without a touch screen's layout. After
  each, a separate model checked the shares, loads, spills, counts, amounts, folded rows, win and
  saved turns. They all agreed, and at 1280 by 800 everything fitted.
- Hints to the end of 44 puzzles, including Valley 184, Valley 9999 and Spring 216, which has no
  gauges. In Valleys 184, 3107 and 9999 no press took over 50 ms. Valley 184 opened in 1.4 s.
- Taps, a finger's drag, a double tap on a count, the shortcuts with the focus on the switch, and a
  row that folds under the focus.
- Two tabs, the browser's Back button after the switch was changed, full storage, damaged and
  cut-off progress, a damaged switch, and links that are malformed or out of range.

I didn't try another browser, a real phone or a screen reader, or look for stacked signs on the map.
