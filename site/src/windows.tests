// Windows of many sizes, and what's in view in them.
import test_tabs { BoundingBox, BrowserTab, css, open_blank_tab, wait }

import ./rules/exchange { Move }
import ./rules/samples { record_of }
import ./steps { store_match }

pub type Extent = (Int, Int)

// The page has to fit any window of at least 320 by 454, or at least 568 by 320. These are those
// two, and a very tall, a very wide and a middling one.
pub const extremes: List<Extent> = [(320, 454), (568, 320), (320, 900), (1600, 320), (1000, 560)]

// A layout is at its tightest just before it gives way to the next, so these are on both sides of
// each change in layouts.css.
pub const borderline: List<Extent> = [
  (320, 545), (567, 454), (568, 454), (639, 544), (640, 513), (655, 545), (656, 673), (991, 544),
  (992, 495), (992, 496),
]

// These are phones held both ways, parts of a laptop's screen, a tablet and a laptop.
pub const usual: List<Extent> = [
  (320, 568), (375, 553), (412, 780), (667, 330), (844, 390), (640, 560), (700, 700), (960, 600),
  (768, 950), (1280, 720),
]

// Opens the page after these moves, or on a first visit if there are none. A touch screen has the
// largest buttons, and a page with no motion is the quickest to test.
pub fn open_in(
  window: Extent,
  moves: [Move] = [],
  has_touch_screen: Bool = true,
  has_motion: Bool = false,
) -> BrowserTab {
  tab = open_blank_tab(browser: "{window.0} by {window.1}")
  if has_touch_screen { tab.add_touch_screen() }
  tab.resize(window.0, window.1)
  if not has_motion {
    tab.set_reduced_motion(true)
    tab.set_frame_rate(4)
  }

  if not moves.is_empty() { store_match(tab, record_of(moves)) }
  tab.visit("/")
  wait(if has_motion { 2s } else { 1s })
  tab
}

// Whether an element is wholly on screen, and is neither cut off by a box that it's in nor covered.
pub fn is_in_view(tab: BrowserTab, window: Extent, selector: Str) -> Bool {
  box = tab.bounding_box(css(selector))
  screen = BoundingBox { x: 0.0, y: 0.0, width: F64(window.0), height: F64(window.1) }

  // An element around it might cut it off, unless there's a dialog in between, since a dialog is
  // drawn above the page. main is left out because it has no box when the desk is at the side.
  is_around = ":has(:is({selector}))"
  frames = tab.bounding_boxes(css("body {is_around}:not(main, :has(dialog :is({selector})))"))

  // Only a dialog, a toast and the desk lie over other things, and an open dialog is over the desk.
  // None of them covers itself, or what's in it.
  floating = ":is(dialog, .toast, body:not(:has(dialog)) .desk)"
  cover = css("{floating}:not({selector}, {is_around})")
  is_covered = tab.count(cover) > 0 and tab.bounding_boxes(cover).any(it => it.overlaps(box))

  // A box scrolls by whole pixels, and lays out in fractions of one.
  overhang(box, screen) <= 0.0
    and frames.all(frame => overhang(box, frame) < 1.0)
    and not is_covered
}

// How far a box sticks out of a frame, on its worst side.
fn overhang(box: BoundingBox, frame: BoundingBox) -> F64 {
  across = max(frame.x - box.x, box.x + box.width - (frame.x + frame.width))
  down = max(frame.y - box.y, box.y + box.height - (frame.y + frame.height))
  max(across, down)
}

pub fn out_of_view(tab: BrowserTab, window: Extent, selectors: [Text]) -> List<Text> {
  selectors.filter(selector => not is_in_view(tab, window, selector))
}

pub fn is_left_of(tab: BrowserTab, left: Str, right: Str) -> Bool {
  box = tab.bounding_box(css(left))
  box.x + box.width <= tab.bounding_box(css(right)).x
}

pub fn is_above(tab: BrowserTab, upper: Str, lower: Str) -> Bool {
  box = tab.bounding_box(css(upper))
  box.y + box.height <= tab.bounding_box(css(lower)).y
}
