// Measures what a window shows.
import random
import test_tabs { BoundingBox, BrowserTab }

pub data Screen { width: Int, height: Int }

pub fn Screen.new(width: Int, height: Int) -> Screen { Screen { width, height } }

// The extremes, both sides of each size at which the layout changes, and a few drawn at random.
// Each takes a second or two in Chromium, which is too slow for a test's generated inputs.
pub fn assorted_screens() -> List<Screen> {
  var rng = random.new(1)
  drawn = List.filled_by(6, _ => Screen(320 + rng.below(1100), 360 + rng.below(700)))
  edges = [
    (320, 360), (320, 544), (480, 640), (639, 360), (639, 543), (639, 544), (640, 360), (640, 640),
    (928, 360), (928, 927), (928, 928), (929, 360), (929, 1200), (1920, 360), (1920, 1080),
  ]
  edges.map(((width, height)) => Screen(width, height)) + drawn
}

// Layout is in fractions of a pixel, and scrolling is in whole ones.
pub fn is_inside(inner: BoundingBox, outer: BoundingBox) -> Bool {
  inner.x > outer.x - 1.0
    and inner.y > outer.y - 1.0
    and inner.x + inner.width < outer.x + outer.width + 1.0
    and inner.y + inner.height < outer.y + outer.height + 1.0
}

pub fn Screen.shows(self, tab: BrowserTab, target: Str) -> Bool {
  window = BoundingBox { x: 0.0, y: 0.0, width: F64(@width), height: F64(@height) }
  is_inside(tab.bounding_box(target), window)
}
