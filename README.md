# Turns at the Sluice

This is a logic puzzle for the browser. A village has lost its watering schedule, and you rebuild it
from each farmer's share and a few gauge readings. Water comes from a sluice down a branching canal,
whose stretches are called *reaches*, and a map shows each parcel of it on its way.

The page is HTML and SVG, written in Stet. Stet's pages are experimental, and this one has only been
tried in Chromium.

## Your first puzzle

You need Stet, and Node 22.15 or later. Run this in the project's folder:

    stet run --watch

Then open <http://127.0.0.1:8080/?canal=spring-1>. That's Spring 1, whose canal is this:

    sluice ─ A (holds 4) ─┬─ B (holds 2) ─ Amina, share 10
                          └─ C (holds 2) ─┬─ Idris, share 4
                                          └─ D (holds 2) ─ Leila, share 4

1. B holds only 2, so Amina needs five hours. B's gauge read 0 at 7:00, so her gate is shut at 8:00.
   In her row, click 9:00 and then 13:00. She now has 2 × 5h.
2. D read 2 at 8:00, so Leila takes 2 an hour from 9:00. Click her 9:00 and 10:00.
3. C read 2 at 9:00, which can only be Idris's water for 10:00. If he began at 9:00, A would spill.
   Click his 10:00 and 11:00.

The page says "Every field has its share, and every gauge agrees. The schedule is rebuilt!"

## Playing

The grid has a row for each farmer's gate, and below those a row for each reach. What you enter for
one puzzle is its *sheet*.

- To draw a turn, drag along a farmer's row, or click its first and last hours. Drag a turn to slide
  it, or one of its ends to stretch it.
- Point at any cell to trace its water up or down the canal.
- The Shut and Open pencils mark hours, and the right button always marks Shut.
- Press a row's count of turns left to open that farmer's list. There you can draw a turn, or cross
  off or bring back a turn or a whole flow.
- Hint points out a mistake, or else talks you through one more turn. Back shows the page before, and
  Note it crosses off what the pages so far rule out.
- The ? button explains the keys.

## The rules

Comments in the code cite these by number.

1. **Shares.** Each gate opens once, for an unbroken stretch at a steady flow, and flow × hours is
   its share. Both are whole numbers. The sluice opens at 6:00 at the earliest, and every turn ends
   within the grid. Any other turn is refused.
2. **Reaches.** Water takes an hour to pass each reach, and no reach may carry more than it holds.
3. **Gauges.** You win when rules 1 and 2 hold for everyone and every reading is matched. Readings
   are taken until deduction, with no guessing, leaves one schedule. In 66 Springs and 2 Hamlets, such
   as Spring 216, that takes none, and the page says so.
4. **Spills.** You can draw a turn that spills, and the clash is shown at the reach and hour where it
   happens. Its cell is red, and the amount sent has a "!" and stands clear below any reading.
   Spilled water still counts in the reaches below.
5. **Lists.** A farmer's *possible* turns keep rule 1, with a flow that every reach on their route
   can hold. A turn is *left* when it's possible, isn't crossed off and agrees with its row's marks.
   Gauges and drawn turns never shorten a list. A turn that's both crossed off and against a mark
   shows as crossed off. One list is open at a time.
6. **Amounts.** Pointing at a reach shows the amounts that each farmer below it could have there,
   from their drawn turn or else from their turns left. A hint's trace doesn't show them.
7. **Notes.** Your marks and crossings are your *notes*, and are part of the sheet. They never stop
   you drawing a turn or winning, and drawing changes none of them.
8. **Hints.** A hint names a wrong turn first, then a wrong mark, then a farmer whose real turn is
   crossed off. Otherwise it argues from your notes as they were when you asked. You can add to them,
   but bringing back a turn that it started without puts it away. A hint never rules out a turn of
   the answer, and following hints solves the puzzle.
9. **Fewer rows.** This switch folds away each reach with no gauge, unless the puzzle has no gauges,
   the hint's current page names that reach, or it spills, even in the middle of a stroke. A line
   names the folded rows, the arrow keys pass over them, and nothing else changes. The switch starts
   off, and stays as you left it in every puzzle and tab, even through Undo and Start over.
10. **Presses.** A press in one farmer's row never changes another's turn, and a tap just above or
    below their hours does nothing. A row stays under the pointer from a turn's first press to its
    last, and a button that's pressed in a list stays where it was. That can leave blank space at
    the page's foot until you scroll up, or above the list until you close it.
11. **Puzzles.** There are four sizes, from three gates to eight, each numbered up to 9,999. The
    address names the puzzle. A size's button opens its first unsolved puzzle, unless you're already
    on that size.
12. **Saving.** Your sheets are kept in the browser, and tabs share them. A saved crossing that isn't
    a possible turn is dropped. A sheet that can't be read opens blank and unsolved, and the rest are
    kept. If the whole saved text can't be read, the page starts afresh. In both cases, the next save
    first copies that text to "progress.unread".
13. **Undo.** Start over doesn't ask first, but says that Undo brings the sheet back. It says so
    until the next stroke or hint, and only while that's true. Undo is forgotten when you reload or
    open another puzzle, or another tab changes the same sheet.
14. **Screens.** At 1280 by 800, by mouse or by touch, every puzzle shows its grid, tracing sentence
    and amounts without scrolling. From 360 wide up, the page doesn't scroll sideways, and on a phone
    the sizes' counts stand below their names. An open list stands above the map, or below the grid
    in a narrow window, and covers nothing.
15. **High contrast.** In such a theme, the grid takes the theme's colors. Early hours are hatched, a
    turn is a solid bar, and a spill is highlighted. A reading has one ring, two if it's sent too
    much, and is a solid square if it's matched. The reaches don't show whose water they carry.

## Limits

- A hard Valley pauses the page as it opens. Valley 184 takes about a second.
- By touch, tracing two hours of one row draws a turn between them.
- While a hint is up, its mark hides one that you then pencil in the same cell.
- With the browser's text at 24 pixels, a phone 390 wide scrolls sideways.
- A screen reader isn't told which hours are too early, of a mark under a turn, or how many puzzles
  are solved.
- In a tight fork, only their posts tell two signs apart, and a parcel can pass over a sign's corner.
- If two tabs save within milliseconds, one change can be lost.
- If damaged progress fills over half of the browser's storage, there's no room for its copy. The
  sheets that can be read are still saved.

## What's proved

`stet prove --thorough` proves these for every input.

- **Shares.** Every turn on a sheet keeps rule 1. No such turn is refused, and a refusal leaves the
  sheet as it was.
- **Drawing.** A turn that you draw or stretch runs between the hours that you pick, if water can get
  there by then, and one that you slide keeps its length. Drawing changes no note and nobody else's
  turn. A pencil changes no turn, and every mark is on the grid. Whether a drag slides or stretches,
  where a slid turn lands, and which cells a pencil marks are only tested.
- **The canal.** Its branches never rejoin, and each route runs unbroken from the sluice to a joint
  beside the farmer's field. What a gate takes has spent one hour in each reach of its route, in
  order, and has been in no other. A reach's *load* is the sum of that water.
- **Spills and gauges.** A reach is said to spill in exactly the hours when its load is more than it
  holds, and a reading is said to be matched exactly when the load equals it. The list of clashes has
  each spill once, earliest first, and the canal is dry outside the day.
- **Winning.** A schedule is solved exactly when rule 3 says, and only the puzzle's answer solves it.
- **Parcels.** Each is an hour of its own farmer's turn, and is in the reach or ditch that the delay
  calls for. Those in a reach add up to its load. How far along one is drawn is only tested.
- **Lists and amounts.** A farmer's possible turns, turns left and amounts are exactly those that
  rules 5 and 6 define, each once and in order. Only a possible turn can be crossed off, and crossing
  off or bringing back changes nothing else.
- **Hints.** A sheet gets a hint exactly when it isn't solved. Mistakes come in rule 8's order, and
  are real. Otherwise a hint reasons from exactly your drawn turns and the turns left, never rules
  out a turn of the answer, and fills in one of the answer's. Note it crosses off just what the pages
  so far rule out, and "Bring them back" clears just one farmer's crossings. That a hint uses only
  clues that you can see is only tested.
- **Folding.** The folded reaches are exactly those that rule 9 gives, so a full schedule that
  doesn't win has a fault in a row that shows. Finding a hint's reach is only tested.
- **Links and saving.** A puzzle's name reads back as the same puzzle. Saving a sheet changes no
  other, and never takes away its tick. Undamaged text loses no sheet, and a sheet opens with just
  its possible crossings. That a sheet comes back as you left it, and which sheets are rescued from
  damaged text, are only tested.

The proofs are about the values that site/src/rules works out, and say nothing of a call that panics
or never ends. That the page passes the right values to the rules, and shows what they return, is
only tested.

Three things are checked as the page runs. A puzzle is set again unless deduction finds an answer
that solves it. A hint's argument has to leave one turn before that's filled in. Hours and flows,
including saved ones, have to be in range.

## What's only tested

`stet test --thorough --scripts` runs the tests, and needs Chromium and Python 3.

- Setting a puzzle finishes, and a number always gives the same puzzle. Hints lead to the answer from
  a blank sheet or a scribbled one, and each of their sentences is true. The map's signs have room.
  The tests try these on samples, and the survey below tries all 39,996 puzzles.
- On samples, deduction needs every reading, no tile of the map is used twice, and no parcel is
  missing from a ditch. On six sheets, all the water that the grid and the map show is compared with
  a separate model at each hour.
- Saving, tabs, Undo, tracing, the clock, the pointer, the keys and the buttons are tested by playing
  the page. So is the example above.
- Rules 10 and 14 are tested in a range of windows, with the largest amounts and the longest lists
  and remarks. That's in one machine's fonts, and touch is Chromium's emulation. A row stays put only
  while the remark fits the room that's kept for it.
- Scripts in site/test read back the pixels of spills, gauges, counts and lists, in light, dark and
  emulated high contrast. Nothing checks other colors, or the scenery.

## The code

The page is in site/src, and starts at app.stet.

| Where | What it has |
|-|-|
| rules/ | The rules and their claims, with no vars or views. |
| game.stet, hand.stet, clock.stet | The saved sheet, what the player is in the middle of, and the map's time. |
| moves.stet, commands.stet | What the buttons and the shortcuts do. |
| grid/, list/, map/, tutor/ | The grid with its pointer and keys, a farmer's list, the map and the hints. |
| steady.stet, grid/taps.stet | Rule 10. |
| testing/ | The tests' helpers for playing, saved progress, windows and sample sheets. |
| checks/ | The models that the tests and the survey share. |

A test goes beside the file that it checks, and app.tests has those of the whole page. The spec
functions, the models and the tests do their own arithmetic on purpose, so don't merge them with the
code that they check.

A puzzle is made afresh from its size and number. So a change to the sizes, the random draws or the
deduction would change the puzzles behind people's links and saved sheets. The fingerprints in
checks/ and the survey are there to stop that, so don't update them to suit a change. After changing
the rules, the hints, the map's layout or Stet's version, run the survey. It takes about eight
minutes on four cores.

    stet build slow/survey.stet -o tmp/survey && tmp/survey

The page uses Stet's look, icons, dialog, tooltips, shortcuts and undo, and leaves out these parts:

- extra/data_table is for records to sort and type into, but this grid is drawn on.
- Tabs would set a new puzzle at each arrow key, so the sizes are buttons.
- Toasts go away by themselves, but a refusal or a hint should stay while it applies.
- A popover or a dialog would get in the way of the grid, so a list is a panel. Each of its turns has
  two plain buttons, so it has no use for widgets/list_keys.
- extra/zoomable isn't needed, since the map is always fitted whole.
