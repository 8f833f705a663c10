// Keeps what's being pressed where it is on the screen, while rows fold and sentences change.
import page
import ./hand

// How far down the page the window ends. The page is kept that long, since the browser would
// otherwise scroll back as it shrank, and every row would drop.
pub var foot = 0.0

// Space above the open list, for as much of a jump as scrolling can't take up.
pub var list_gap = 0.0

task follow_window {
  loop {
    (width, _) = Window.size()
    await Window.wait_for(["scroll", "resize"])

    // At another width the page is laid out afresh, and may be far shorter.
    if Window.size().0 != width {
      (@foot, @list_gap) = (0.0, 0.0)
      await next_draw()
    }

    whole = page.rect(".page") else continue
    @foot = min(whole.height, F64(Window.size().1) - whole.y)
  }
}

task close_gap {
  restart on hand.list_gate

  @list_gap = 0.0
}

// Call this before a change that may move the list. It's put back before the browser paints.
pub action hold_list() {
  skip if running

  before = page.rect(".list-panel") else return
  await next_draw()
  (some(after), some(whole)) = (page.rect(".list-panel"), page.rect(".page")) else return
  if after.y == before.y { return }

  // The page scrolls by whole pixels, and no higher than its top.
  wanted = after.y - before.y - whole.y - @list_gap
  top = max(0.0, wanted.ceil())
  (@foot, @list_gap) = (top + F64(Window.size().1), top - wanted)
  await next_draw()
  Window.scroll("html", whole_pixels(-whole.x), whole_pixels(top))
}

fn whole_pixels(length: F64) -> Int {
  length.round().to_int() else panic("a box has a finite size")
}
