// Measures what a window shows.
import test_tabs { BoundingBox, BrowserTab }

pub data Screen { width: Int, height: Int }

pub fn Screen.new(width: Int, height: Int) -> Screen { Screen { width, height } }

// Layout is in fractions of a pixel, and scrolling is in whole ones.
pub fn is_inside(inner: BoundingBox, outer: BoundingBox) -> Bool {
  inner.x > outer.x - 1.0
    and inner.y > outer.y - 1.0
    and inner.x + inner.width < outer.x + outer.width + 1.0
    and inner.y + inner.height < outer.y + outer.height + 1.0
}

pub fn Screen.shows(self, tab: BrowserTab, target: Str) -> Bool {
  window = BoundingBox { x: 0.0, y: 0.0, width: F64(@width), height: F64(@height) }
  is_inside(tab.bounding_box(target), window)
}
