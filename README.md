# Turns at the Sluice

A logic puzzle. A village has lost its watering schedule, and you rebuild it from each farmer's
share and a few gauge readings, allowing for the hours that water takes to come down a branching
canal. A map shows each parcel of water on its way, and any spill where and when it happens.

It's a web page of HTML and SVG, written in Stet. Stet's pages are experimental, and this one has
only been tried in Chromium.

    stet run --watch                  # serves the page, and needs Node 22.15 or later
    stet prove --thorough
    stet test --thorough --scripts

## Playing

- Drag along a farmer's row, or click a turn's first and last hours. Drag a turn to slide it, or one
  of its ends to stretch it. The ? button lists the keys.
- Point at any cell to trace its water up or down the canal. The Shut and Open pencils make notes.
- Hint points out a mistake, or else talks you through the deduction of one more turn.
- There are four sizes, from three gates to eight, each with puzzles numbered up to 9,999. The
  address names the puzzle, and your work is kept in the browser.

## The rules

1. Each gate opens once, for an unbroken stretch at a steady flow, and flow × hours is its share.
2. Water takes an hour to pass each reach, and no reach may carry more than it holds.
3. Readings are taken until deduction, with no guessing, leaves one schedule.
4. A clash is shown at the reach and hour where it happens.

Where the brief is silent, the page decides as follows. Flows and hours are whole numbers. The day
doesn't wrap round: the sluice opens at 6:00 at the earliest, and every turn ends within the grid.
A turn with the wrong amount is refused, but one that clashes can be drawn, so that you can see why
it's wrong. Spilled water is still counted in the reaches below.

## What's proved

- Every turn on the player's sheet gives exactly that farmer's share, after water can arrive and
  before the day ends. No such turn is refused, and a refusal leaves the sheet as it was.
- A schedule only counts as solved if everyone has their share, no reach is over its capacity, and
  every reading is matched.
- The list of clashes has exactly the reaches and hours whose load is over capacity, and no water is
  in the canal outside the hours that it covers.
- Deduction never strikes out a turn that belongs to a solution, so no schedule but a puzzle's answer
  solves it. That the answer does solve it is checked each time a puzzle is set.

## What's only tested

- The hour's delay for each reach, on which all the loads above depend, and that routes follow the
  map. Both are compared with hand-worked cases, and with a model that carries water down the map.
- That setting a puzzle finishes, and that deduction needs every reading, on a sample of puzzles.
- Hints, saving, Undo, the pointer and the keys, and all that the grid and the map show.

## The code

site/src/rules has the rules, with no vars or views. Beside it, game.stet, hand.stet and clock.stet
hold the state, and grid/, map/ and tutor/ have the grid, the map and the hints.

A puzzle is made afresh from its size and number. So a change to how lands.stet or puzzles.stet draws
its random numbers changes the puzzles behind people's links and saved sheets.

The page uses Stet's look, icons, dialog, tooltips, shortcuts and undo. It leaves out these parts:

- extra/data_table and its grid are for records to sort and type into. This grid is drawn on, by
  strokes that span its cells.
- Tabs select as the arrow keys pass over them, which would set a new puzzle at each press, so the
  sizes are buttons.
- Toasts go away by themselves, and a refusal or a hint should stay beside the grid while it applies.
- extra/zoomable isn't needed, since the map is always fitted whole.
