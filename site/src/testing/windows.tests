// Windows of a given size, with a mouse or a touch screen, and presses at exact points in them.
import test_tabs { BoundingBox, BrowserTab, css, open_blank_tab }

pub type Pointer = mouse | finger

// A tab with no page in it yet.
pub fn open_window(pointer: Pointer, width: Int, height: Int) -> BrowserTab {
  tab = open_blank_tab()
  if pointer == :finger { tab.add_touch_screen() }
  tab.resize(width, height)
  tab
}

pub fn middle(box: BoundingBox) -> (F64, F64) {
  (box.x + box.width / 2.0, box.y + box.height / 2.0)
}

// Scrolls until the target is `y` pixels from the window's top, or the page can go no further.
pub fn scroll_to(tab: BrowserTab, target: Str, y: F64) {
  page = tab.bounding_box(css(".page"))
  tab.point_at(css(".page"), 1.0, 1.0 - page.y)
  tab.scroll_by(css(".page"), 0.0, tab.bounding_box(target).y - y)
}

pub fn press(tab: BrowserTab, pointer: Pointer, target: Str) {
  if pointer == :finger { tab.tap(target) } else { tab.click(target) }
}

// Presses a point of the window, whatever is there by now.
pub fn press_at(tab: BrowserTab, pointer: Pointer, x: F64, y: F64) {
  page = tab.bounding_box(css(".page"))
  if pointer == :finger {
    tab.finger_down(css(".page"), x - page.x, y - page.y)
    tab.finger_up()
  } else {
    tab.point_at(css(".page"), x - page.x, y - page.y)
    tab.pointer_down()
    tab.pointer_up()
  }
}
