// Keeps what's being pressed where it is on the screen, as rule 10 asks.
//
// The styles keep everything above the farmers' rows from moving them:
// - status.css keeps room for the longest remark, and app.css does for a tall grid's.
// - toolbar.css fixes the tally's width.
// - style.css always shows the scroll bar.
// - app.css stops the browser from scrolling by itself when the desk's words change.
//
// Below those rows, reaches fold and the tracing sentence changes its lines. That changes the
// page's length and can move an open list, and this file makes up for both.
import page
import ./hand

// How far down the page the window ends. The page is kept that long, since the browser would
// otherwise scroll back as it shrank, and every row would drop.
pub var foot = 0.0

// Space above the open list, for as much of a jump as scrolling can't take up.
pub var list_gap = 0.0

task follow_window {
  loop {
    (width, _) = Window.size()
    await Window.wait_for(["scroll", "resize"])

    // At another width the page is laid out afresh, and may be far shorter.
    if Window.size().0 != width {
      (@foot, @list_gap) = (0.0, 0.0)
      await next_draw()
    }

    whole = page.rect(".page") else continue
    @foot = min(whole.height, F64(Window.size().1) - whole.y)
  }
}

task close_gap {
  restart on hand.list_gate

  @list_gap = 0.0
}

// Puts the list back if a press has moved it, before the browser paints. The list calls this for
// every press in it, so its buttons needn't. Their changes aren't drawn until all of the event's
// handlers have run, so it's still in time to see where the list was.
pub action hold_list() {
  skip if running

  before = page.rect(".list-panel") else return

  // This draw shows what the press changed.
  await next_draw()
  (some(after), some(whole)) = (page.rect(".list-panel"), page.rect(".page")) else return
  if after.y == before.y { return }

  // How far the page would have to be scrolled for the list, with no gap, to be back where it was.
  exact_scroll = after.y - before.y - whole.y - @list_gap

  // The page scrolls by whole pixels, and no higher than its top. The gap makes up the rest.
  scroll = max(0.0, exact_scroll.ceil())
  (@foot, @list_gap) = (scroll + F64(Window.size().1), scroll - exact_scroll)

  // This draw adds the gap, and makes the page long enough to scroll that far.
  await next_draw()
  Window.scroll("html", whole_pixels(-whole.x), whole_pixels(scroll))
}

fn whole_pixels(length: F64) -> Int {
  length.round().to_int() else panic("a box has a finite size")
}
