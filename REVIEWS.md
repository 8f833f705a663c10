# Reviews

## 2027-01-09, at ca30688

A second look at the same code, where the review below didn't go. Its two bugs haven't been mended.
I found four more, all small and all in the layout or the colors, and no wrong answer or panic.

### Bugs

**1. On a tablet, a tap in one farmer's row can clear the next farmer's turn.**

- Input: on a touch screen 1280 by 800, open Valley 7. Draw Amina's and Idris's turns from 10:00 to
  11:00. Tap 9 pixels below the middle of Amina's ✕, which is still inside her row.
- Right: Amina's turn is cleared, as it is by a mouse's click on the same point.
- Seen: Idris's turn is cleared, and Amina keeps hers. That happens from 8 pixels below the middle,
  and at 1366 by 768 too. Undo brings his turn back, if you notice.

**2. In a high-contrast theme, the grid has no cells, and a gauge doesn't show whether it's matched.**

- Input: turn on forced colors, as Windows' contrast themes do. I used Chromium's emulation. Open
  Village 3, and draw Amina at 12:00, Omar from 13:00 to 14:00 and Zahra from 10:00 to 11:00.
- Right: you can see the cells that you're to draw in, and tell a gauge's three states apart, as
  README.md and the ticket at 2d786d3 say. Neither mentions such themes.
- Seen: there are no lines or hatching, just numbers on white. B at 7:00, which is matched, and B at
  12:00, which is sent nothing, are the same bold 3. Only that boldness tells a reading from an amount
  sent. The key shows the same 3 three times. A spill does keep its "!".

**3. On a tablet, a Valley's tracing sentence doesn't fit 1280 by 800.**

- Input: the ticket's case 6 on a touch screen, with the switch off. That is, open Valley 7 at 1280 by
  800, open Amina's list, and tap A at 12:00.
- Right: the whole sentence can be read without scrolling, as that case and README.md say.
- Seen: it ends at 808, so the window's edge cuts through its second line. With a hundred of each size
  solved, the header wraps, and the sentence and most of J's row are below the edge.

**4. At a few widths, the grid slides between a turn's two clicks, even with Fewer rows off.**

- Input: in a window 528 by 900, open Valley 7, and scroll until the toolbar is at the top. Click Omar's
  cell at 14:00 twice, which makes four spills. Click his cell at 12:00, move the mouse straight right
  to 15:00, and click.
- Right: Omar has 3 × 4h from 12:00, as he does at 540 wide.
- Seen: the tally changes lines as the spills come and go, and the grid jumps 26 pixels. The second
  click misses his row, and he keeps 12 × 1h. For this tally, the grid jumps at 526 to 529 wide, and
  on a touch screen at 320, 594 to 597, 648 to 652 and 1096 to 1103.

### For the owner to decide

- A size's button opens its first unsolved puzzle, and not the one that you left. Make a mark in
  Valley 300, press Spring and then Valley, and you're at Valley 1. The sheet is kept, but only the
  address or 299 presses of Next will get you back, and nothing says which number it was.
- On a touch screen, you trace a farmer's cell by tapping it, which also begins a turn. So tracing
  Idris's 8:00 and then his 9:00 on Spring 1 replaces the turn that he had.
- To a screen reader, the hours before water can arrive are like any others, a mark under a turn
  isn't described, and the sizes' buttons leave out how many are solved.
- With the browser's text set to 24 pixels, a phone 390 wide scrolls sideways. At 20 it fits.

### What I tried

All but the survey was on the built page, in Chromium.

- For 200 random puzzles, 50 of each size, I read the shares, routes, capacities and gauges off the
  page, and searched every schedule with a separate program. Each had one answer, and hints got to it.
- At each hour of those answers, no sign or dial was cut off or covered a farmer's name, no dial touched
  another reach's sign, and no parcel hid a number. Eight parcels that set out together do cover each
  other. Valley 7's stacked signs, H and I, can be told apart by their posts.
- slow/survey.stet, which found no fault in the 39,996 puzzles.
- Whether a remark, a hint or the tally moves the grid, at 41 widths from 320 to 1920, and whether one
  control covers another, with a mouse and by touch. Also a phone on its side, and dark mode.
- A drag that's let go outside the grid, or ended by Escape or a scroll, the mouse's other buttons, a
  pencil or a hint between two clicks, keys behind the dialog, Enter held on Hint, and puzzle 9,999.
- Storage that's blocked, which the page reports, and 3,000 saved sheets of 4.4 MB in all, where a mark
  took 0.2 s.

I didn't try another browser or a real tablet. I read the accessibility tree, but ran no screen reader.

## 2027-01-09, at 29b8eb4

Two bugs, both in the layout of narrow windows. I found no wrong answer, no panic, and no lost work
beyond what README.md owns up to.

### Bugs

**1. On a phone, the page scrolls sideways once a puzzle of each size is solved.**

- Input: on a touch screen 390 wide, with nothing saved, solve Spring 1, Hamlet 1, Village 1 and
  Valley 1. Hints will do. Then open Valley 8.
- Right: the page fits the width. The ticket has it work at 390 wide, and its case 6, which begins
  with nothing saved, says that "the page doesn't scroll sideways".
- Seen: the page is 421 wide. The row of sizes runs off the right edge, which cuts off the Valley
  button and hides its count. With ten of each solved, the page is 451 wide. At 375 and 360, one
  each of the first three sizes is enough. With a mouse, ten of each make it 403 wide at 390.

**2. With Fewer rows on, the grid can slide by a row between a turn's two clicks.**

- Input: in a window 800 by 1100, open Village 2 and turn Fewer rows on. Click Omar's cell at 12:00
  twice, which draws 8 × 1h and makes F spill. Scroll to the foot of the page, where his row still
  shows. Click his cell at 10:00, move the mouse straight right to 11:00, and click.
- Right: Omar has 4 × 2h from 10:00, as he does after the same moves with the switch off. The ticket
  and rule 9 say that folding changes no sheet.
- Seen: as the mouse gets to 11:00, F folds and the grid drops by a row. The click lands in Leila's
  row, and the remark says "One end of Leila's turn is the hour from 11:00". Omar keeps 8 × 1h.
- An open list moves too. At 390 wide, from the same spill, open Omar's list and tap its first drop.
  F folds, and the list jumps up 37 pixels under the finger.

### For the owner to decide

- A reach with no gauge gets its row back while it spills. The ticket doesn't ask for that, and
  README.md gives the reason. It's also what makes rows come and go in the middle of a stroke.
- A hint's mark hides one that you then pencil in the same cell. On Spring 1, press H twice, and
  mark Amina's 8:00 as Open. The cell still shows the hint's Shut, though Open is saved and her count
  falls from 2 to 1.
- When saved text is cut off, the page starts afresh and doesn't say why. Every tick goes, even
  those of whole sheets before the cut. If that text also fills over half of the storage (I tried
  2.8 MB), a new turn can't be saved, and the page does say that.
- Two tabs that saved in the same millisecond lost one change, 8 times of 8, though they had
  different puzzles open. It took a script to do that.
- Start over and then a reload loses the sheet for good, as its remark warns.

### What I tried

All of it was on the built page, in Chromium.

- About 5,000 random drags, clicks, keys, hints, list presses and flips of the switch, on puzzles of
  random size and number, from 360 to 1280 wide, with and without a touch screen's layout. After
  each, a separate model checked the shares, loads, spills, counts, amounts, folded rows, win and
  saved turns. They all agreed, and at 1280 by 800 everything fitted.
- Hints to the end of 44 puzzles, including Valley 184, Valley 9999 and Spring 216, which has no
  gauges. In Valleys 184, 3107 and 9999 no press took over 50 ms. Valley 184 opened in 1.4 s.
- Taps, a finger's drag, a double tap on a count, the shortcuts with the focus on the switch, and a
  row that folds under the focus.
- Two tabs, the browser's Back button after the switch was changed, full storage, damaged and
  cut-off progress, a damaged switch, and links that are malformed or out of range.

I didn't try another browser, a real phone or a screen reader, or look for stacked signs on the map.
