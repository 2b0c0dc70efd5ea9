// Windows of many sizes, and what's in view in them.
import test_tabs { BoundingBox, BrowserTab, css, open_blank_tab, wait }

pub type Extent = (Int, Int)

// The page has to fit any window of at least 320 by 454, or at least 568 by 320. These are those
// two, and a very tall, a very wide and a middling one.
pub const extremes: List<Extent> = [(320, 454), (568, 320), (320, 900), (1600, 320), (1000, 560)]

// A layout is at its tightest just before it gives way to the next, so these are on both sides of
// each change.
pub const borderline: List<Extent> = [
  (320, 545), (567, 454), (568, 454), (639, 544), (640, 513), (655, 545), (656, 673), (991, 544),
  (992, 495), (992, 496),
]

// A first visit. It's usually on a touch screen, where the buttons are at their largest.
pub fn open_in(window: Extent, has_touch_screen: Bool = true) -> BrowserTab {
  tab = open_blank_tab(browser: "{window.0} by {window.1}")
  if has_touch_screen { tab.add_touch_screen() }
  tab.resize(window.0, window.1)
  tab.set_reduced_motion(true)
  tab.set_frame_rate(4)
  tab.visit("/")
  wait(1s)
  tab
}

// Whether an element is wholly on screen, and is neither cut off by a box that it's in nor covered.
pub fn is_in_view(tab: BrowserTab, window: Extent, selector: Str) -> Bool {
  box = tab.bounding_box(css(selector))
  screen = BoundingBox { x: 0.0, y: 0.0, width: F64(window.0), height: F64(window.1) }
  around = ":has(:is({selector}))"
  frames = tab.bounding_boxes(css("body :not(main){around}")) + [screen]
  cover = css(":is(dialog, .toast, body:not(:has(dialog)) .desk):not({around})")
  is_covered = tab.count(cover) > 0 and tab.bounding_boxes(cover).any(it => it.overlaps(box))
  frames.all(frame => holds(frame, box)) and not is_covered
}

// A browser scrolls by whole pixels, and lays out in fractions of one.
fn holds(outer: BoundingBox, inner: BoundingBox) -> Bool {
  outer.x - inner.x < 1.0
    and inner.x + inner.width - (outer.x + outer.width) < 1.0
    and outer.y - inner.y < 1.0
    and inner.y + inner.height - (outer.y + outer.height) < 1.0
}

pub fn out_of_view(tab: BrowserTab, window: Extent, selectors: [Text]) -> List<Text> {
  selectors.filter(selector => not is_in_view(tab, window, selector))
}

pub fn is_left_of(tab: BrowserTab, left: Str, right: Str) -> Bool {
  box = tab.bounding_box(css(left))
  box.x + box.width <= tab.bounding_box(css(right)).x
}

pub fn is_above(tab: BrowserTab, upper: Str, lower: Str) -> Bool {
  box = tab.bounding_box(css(upper))
  box.y + box.height <= tab.bounding_box(css(lower)).y
}
