import icons { Icon }
import widgets/dialog
import widgets/shortcuts
import ./commands

pub view Rules() {
  <section class="rules" aria-label="The rules">
    <Rule title="One turn each">
      "A gate opens once, for an unbroken stretch at a steady, whole flow. Flow × hours must equal "
      "the share, so 6 can be 3 for two hours, or 2 for three."
    </Rule>
    <Rule title="An hour a reach">
      "The sluice can open from 6:00. Water that's in reach A at 8:00 is in the next reach at 9:00, "
      "and goes through a gate at the foot of that one at 10:00."
    </Rule>
    <Rule title="No spills">
      "Each reach holds only so much in an hour. Two gates that are never open together can still "
      "clash upstream, if their water sets out together."
    </Rule>
    <Rule title="Trust the gauges">
      "A gauge read all the water in its reach in one hour. Just one schedule matches every "
      "reading, and you can find it without guessing."
    </Rule>
  </section>
}

view Rule(title: Str, children: view()) {
  <div><h2>{title}</h2><p>children()</p></div>
}

pub view Controls() {
  var is_open = false

  <button class="ghost icon" aria-label="Controls" data-tip="Controls" on.click={@is_open = true}>
    <Icon name={icons.circle_question_mark}/>
  </button>
  if @is_open {
    <dialog.Dialog aria-label="How to fill the grid" on.close={@is_open = false}>
      <div class="stack">
        // With the focus on Close, a short window would open this scrolled to its end.
        <h2 tabindex="-1" autofocus>"How to fill the grid"</h2>
        <p>
          "Drag along a farmer's row, or click a turn's first hour and then its last. Drag a turn's "
          "middle to slide it, or an end to stretch it. The Shut and Open pencils only make notes, and "
          "a right-click always marks an hour as shut."
        </p>
        <p>
          "Each row counts the farmer's turns that your marks and crossings leave. Gauges and drawn "
          "turns never shorten that list. Press the count to open it, and then press a start to cross "
          "it off or bring it back, or its drop to draw it. Point at a reach to see the amounts that "
          "each farmer could have there."
        </p>
        <p>
          "Hints start from your notes, and Note it crosses off what a hint has ruled out so far."
        </p>
        <p>
          "Fewer rows folds away the reaches that have no gauge, and a short line names them. "
          "A folded row comes back while a hint is about it, or while it spills. In a puzzle with no "
          "gauges, nothing is folded."
        </p>
        <p>
          "In the grid, the arrow keys move and Enter picks an hour. X and O pencil it in, and Delete "
          "clears the row's turn. Tab goes to the counts and through a list, and Escape closes it."
        </p>
        <shortcuts.Sheet commands={commands.all}/>
        <button class="primary" on.click={@is_open = false}>"Close"</button>
      </div>
    </dialog.Dialog>
  }
}
