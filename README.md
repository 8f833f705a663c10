# Turns at the Sluice

A logic puzzle. A village has lost its watering schedule, and you rebuild it from each farmer's
share and a few gauge readings, allowing for the hours that water takes to come down a branching
canal. A map shows each parcel of water on its way, and any spill where and when it happens.

It's a web page of HTML and SVG, written in Stet. Stet's pages are experimental, and this one has
only been tried in Chromium.

    stet run --watch                  # serves the page, and needs Node 22.15 or later
    stet prove --thorough
    stet test --thorough --scripts    # needs Chromium and Python 3

## Playing

- Drag along a farmer's row, or click a turn's first and last hours. Drag a turn to slide it, or one
  of its ends to stretch it. The ? button explains the lists and the keys.
- Point at any cell to trace its water up or down the canal. The Shut and Open pencils make notes.
- Each row counts its farmer's turns left. Press the count for their list, where a turn can be
  crossed off, brought back or drawn, and a whole flow crossed off or brought back.
- Pointing at a reach also shows, in the row of each farmer below it, the amounts that they could
  have there.
- Fewer rows, the switch above the reaches, folds away the rows of those with no gauge, and a line
  says which are folded. The arrow keys pass over them. The switch starts off, and stays as you left
  it, in every puzzle and tab.
- Hint points out a mistake, or else talks you through the deduction of one more turn, starting from
  your notes. Back shows the page before, and Note it crosses off what the pages so far rule out.
- There are four sizes, from three gates to eight, each with puzzles numbered up to 9,999. The
  address names the puzzle, and your work is kept in the browser. A size's button opens its first
  unsolved puzzle.
- Tabs share that work. Undo is forgotten when another tab changes the same sheet.
- A saved sheet that can't be read opens blank and unsolved, and the rest are kept. If the saved text
  as a whole can't be read, as when it's cut off, the page starts afresh. Either way, the next save
  first copies that text to "progress.unread".
- Start over doesn't ask first. The remark then says that Undo brings the sheet back, until the next
  stroke or hint, and only while that's true.
- In a window 1280 by 800, every size shows its whole grid, the tracing sentence and the amounts
  without scrolling, by mouse or by touch and however many puzzles you've solved. A Valley's rows are
  closed up to do that. An open list stands above the map, or below the grid in a narrow window, and
  covers nothing.
- From 360 wide up, the page doesn't scroll sideways. On a phone, the sizes' counts stand below their
  names.
- In a high-contrast theme, the grid takes the theme's colors. Early hours are hatched, a turn is one
  solid bar, and a spill's cell is highlighted. A reading has a ring, a matched one is a solid square,
  and one that's sent too much has two rings. The reaches' cells don't show whose water they carry.

## The rules

1. Each gate opens once, for an unbroken stretch at a steady flow, and flow × hours is its share.
2. Water takes an hour to pass each reach, and no reach may carry more than it holds.
3. Readings are taken until deduction, with no guessing, leaves one schedule.
4. A clash is shown at the reach and hour where it happens. Its cell is red, and the amount sent has
   a "!". Under a gauge, that amount stands below the reading, and neither covers the other.
5. A farmer's *possible* turns give their share, fit the day, and have a flow that every reach on
   their route can hold. Your *notes* are your marks and what you cross off. A turn is *left* exactly
   when it's possible, isn't crossed off and agrees with its row's marks. Gauges and drawn turns
   never shorten a list.
6. A farmer's amounts come from their drawn turn if they have one, and else from their turns left.
7. Notes never stop you drawing a turn or winning, and drawing changes no note. What's crossed off is
   saved, shared, undone and cleared with the rest of the sheet. A saved crossing that isn't a
   possible turn is dropped, and costs the sheet nothing else.
8. Hints name a wrong turn first, then a wrong mark, then a farmer whose real turn is crossed off.
   Whatever your notes say, a hint never rules out or crosses off a turn of the answer, and following
   hints solves the puzzle.
9. With Fewer rows on, a reach with no gauge is folded, unless the puzzle has no gauges at all, the
   hint's page that's up is about that reach, or it spills. With it off, every row shows. Folding
   changes no sheet, count, amount, hint or win, and Undo and Start over leave the switch alone.
10. A press in one farmer's row never changes another's turn. A row stays under the pointer from a
    turn's first press to its last, and a button that's pressed in a list stays where it was.

Where the brief is silent, the page decides as follows. Flows and hours are whole numbers. The day
doesn't wrap round: the sluice opens at 6:00 at the earliest, and every turn ends within the grid.
A turn with the wrong amount is refused, but one that clashes can be drawn, so that you can see why
it's wrong. Spilled water is still counted in the reaches below. In 66 Springs and 2 Hamlets, such as
Spring 216, the narrow reaches settle everything, so there are no gauges, and the page says so.

One list is open at a time. A turn that's both crossed off and against a mark shows as crossed off.
A hint argues from the notes as they were when you asked. You can add to them and keep your place,
but if you bring back a turn that it had started without, it's put away. Amounts show only for the
reach that you point at, and not for one that a hint traces.

The ticket for Fewer rows doesn't mention spills. But a folded row would hide a clash's red cell,
against rule 4, so a reach has its row for as long as it spills, even in the middle of a stroke. A
hint's page is about the reach that it names, so its first page, which names none, unfolds nothing.

Rows fold at once too, so rule 10 is kept with blank space. The page never shrinks from under the
window, and any space that leaves at its foot goes as you scroll up. When a press in a list changes
what's above it, the page scrolls to match. If it's already at its top, it leaves a gap above the list
until that's closed, so a list stays put in a window of any size. A tap that's just above or below a
farmer's hours does nothing.

## Limits

- The page does nothing else while it sets a puzzle, so a hard Valley pauses as it opens. Valley 184
  takes about a second.
- In a tight fork, two signs can stand one above the other, with only their posts to say which reach
  each is for. A parcel can also pass over a sign's corner.
- By touch, tracing two hours of one row draws a turn between them.
- While a hint is up, its mark hides one that you then pencil in the same cell.
- With the browser's text at 24 pixels, a phone 390 wide scrolls sideways.
- A screen reader isn't told which hours are too early, of a mark under a turn, or how many puzzles
  are solved.
- If two tabs save within milliseconds, one change can be lost, since browser storage has no lock.
- If damaged progress fills over half of the browser's storage, which takes many thousands of sheets,
  there's no room for its copy. The sheets that can be read are saved all the same.

## What's proved

- **Shares.** Every turn on your sheet gives exactly that farmer's share, after water can arrive and
  before the day ends. No such turn is refused, and a refusal leaves the sheet as it was.
- **Drawing.** A turn that you draw or stretch runs between the two hours that you pick, if water can
  get there by then. One that you slide keeps its length. Drawing changes no note, and no other
  farmer's turn. A pencil changes no turn, and every mark is on the grid. Whether a drag slides or
  stretches, where a slid turn lands, and which cells a pencil marks are only tested.
- **The canal.** Its branches never run together again, and each farmer's route runs unbroken along
  the map's reaches, from the sluice to a joint beside their field.
- **The delay.** What a gate takes has spent one hour in each reach of its route, in order, and has
  been in no other. A reach's load is the sum of that water over all the gates.
- **Clashes.** The list of clashes has exactly the reaches and hours whose load is over capacity,
  each once and earliest first. The canal is dry before and after the day, so none is missed there.
- **Winning.** A schedule counts as solved exactly when everyone has their share, no reach is over
  its capacity, and every reading is matched.
- **One answer.** Deduction never strikes out a turn that belongs to a solution, so no schedule but a
  puzzle's answer keeps the rules.
- **Parcels.** Each parcel is an hour of its own farmer's turn. At every moment it's placed in the
  reach or ditch that the delay calls for, and the parcels in a reach add up to its load. How far
  along it's drawn is only tested.
- **Lists.** A farmer's list has exactly their possible turns, each once, by flow and then by start.
  The turns left are exactly those that aren't crossed off and agree with the row's marks. Only a
  possible turn can be crossed off, and crossing some off or bringing them back changes nothing else.
- **Amounts.** A farmer has amounts at just the reaches on their route. They're exactly what their
  drawn turn, or else their turns left, would put there, each once and smallest first.
- **Hints.** A sheet gets a hint exactly when it isn't solved. Mistakes come first, in rule 8's
  order, and whatever a hint calls wrong is wrong. With no mistake, a hint reasons from exactly your
  drawn turns and the turns left. It never rules out a turn of the answer, and the turn that it fills
  in is the answer's. That it uses only clues that you can see, and that hints get to the end, are
  only tested.
- **A hint's buttons.** "Note it" crosses off just what the pages so far rule out, and never a turn
  of the answer. "Bring them back" clears all of one farmer's crossings, and nobody else's.
- **Folding.** With Fewer rows on, the folded reaches are exactly those that rule 9 gives, each once
  and in order. None has a gauge or a spill, so a full schedule that doesn't win always has a fault
  in a row that shows. Finding the reach that a hint's page is about, and that the switch changes
  nothing else, are only tested.
- **Links.** The name that a puzzle gets in a link or a saved sheet reads back as the same size and
  number.
- **Saved work.** Saving a sheet changes no other, and never takes away its tick. If the saved text
  has no damage, no sheet in it is left out. A sheet opens with just those of its saved crossings
  that are possible turns. That your turns, marks and crossings come back as you left them is only
  tested, and so is picking the sound sheets out of damaged text.

These proofs are about the values that site/src/rules works out, and say nothing of a call that
panics or never ends. They stop short of the page: that it passes the right sheet and hour to the
rules, and draws and words what they return, is only tested.

## What's checked as it runs

- That a puzzle's answer does solve it, and that deduction gets there. A puzzle that fails is thrown
  away, and another is set in its place.
- That a hint's argument leaves just one turn, before it's filled in.
- That hours and flows are in range, including those in saved progress.

## What's only tested

The gate tests these on a sample of each size. slow/survey.stet tests them on all 39,996 puzzles, in
about eight minutes on four cores.

- Setting a puzzle finishes, and a number gives the puzzle that it always has.
- Hints lead to the answer from a blank sheet, and from one with random notes and turns, right or
  wrong. Each argument settles one turn, each step rules out a turn that was still left, and each
  sentence is true.
- There's room for the map's signs. No sign or dial covers another, and no sign lies across a reach.

These are tested only on samples.

- All that the grid and the map show of the water, including whose it is, where each parcel and spill
  is drawn, and when the sluice and the gates are open. Six sheets, of every size, are read back at
  each hour and compared with a model that carries water down the map.
- That deduction needs every reading, that no tile of the map is used twice, and that no parcel is
  missing from a ditch.
- Tracing, the marks that a hint shows, saving, Undo, the clock, the pointer and the keys. That
  includes two tabs at once, one that missed the other's save, damaged sheets, and the remark after
  Start over.
- The counts, lists and amounts as the page shows them, their buttons and keys, Back, and when a hint
  is put away.
- The Fewer rows switch, its line, how it's saved and shared, and the keys when rows are folded.
- That each reading and amount has room of its own, in windows from 360 to 1920 wide, that the grid
  fits a laptop or a tablet beside an open list, folded or not, and that a list, the switch and the
  sizes fit a phone. These are tried with the largest amounts, the longest list and up to 9,999 of each
  size solved, in one machine's fonts.
- Rule 10, by presses along a row's edges, and in windows from 360 to 1280 wide that are scrolled in
  several ways. Touch is Chromium's emulation. A row stays put only while the remark fits the room
  that's kept for it, which is tried with the longest, in the same fonts.

site/test/looks.py opens the built page in Chromium, and reads back the pixels of three sheets, at
1280 and 390 wide, in light and dark. It checks that a spill is red and readable in the grid and on
the map, with or without a gauge, and that a gauge's three states look as the key shows them. It
also checks that "0 left" is red, and that a list's three kinds of turn differ in their lettering.
site/test/forced_colors.py does the same in Chromium's emulation of a high-contrast theme, for the
cells, turns, gauges and spills. It also checks, in dark, that no state of a cell, a count or a list's
turn is lost there. Nothing checks other colors, or the scenery.

## The code

site/src/rules has the rules, with no vars or views. Beside it, game.stet, hand.stet and clock.stet
hold the state, and grid/, list/, map/ and tutor/ have the grid, a farmer's list, the map and the
hints. grid/folding.stet keeps the switch under "fewer_rows", apart from "progress", and steady.stet
keeps what's pressed from moving. checks/ has the models that the tests and the survey share. It's no
part of the page, and has to keep its own arithmetic, apart from the rules'.

A puzzle is made afresh from its size and number. So a change to the table of sizes, to how random
numbers are drawn, or to what deduction can work out changes the puzzles behind people's links and
saved sheets. The fingerprints in checks/ and in the survey are there to stop that, so don't update
them to suit a change. After changing the rules, the hints, the map's layout or Stet's version,
run:

    stet build slow/survey.stet -o tmp/survey && tmp/survey

The page uses Stet's look, icons, dialog, tooltips, shortcuts and undo. It leaves out these parts:

- extra/data_table and its grid are for records to sort and type into. This grid is drawn on, by
  strokes that span its cells.
- Tabs select as the arrow keys pass over them, which would set a new puzzle at each press, so the
  sizes are buttons.
- Toasts go away by themselves, and a refusal or a hint should stay beside the grid while it applies.
- A popover or a dialog would cover the page, and close or block it when you go to the grid. A list
  has to stay open while you mark and point, so it's a panel. Its turns are plain buttons, two to a
  turn, so it has no use for widgets/list_keys.
- extra/zoomable isn't needed, since the map is always fitted whole.
