// Reads the page's pictures back. A point is in its picture's own units, at any size of window.
import test_tabs { BrowserTab, TestColor, css }

import ./draw/lattice { along }
import ./draw/point { Point, at }
import ./draw/scenery
import ./rules/anatomy { StrutId }

// These are written out again, so that a change to a picture's color is noticed.
pub const fur = opaque_color(255, 250, 240)
pub const ramp_red = opaque_color(194, 82, 60)
pub const bag_teal = opaque_color(47, 156, 154)
pub const pale = opaque_color(196, 220, 255)
pub const amber = opaque_color(255, 157, 46)
pub const violet = opaque_color(180, 92, 255)

fn opaque_color(r: u8, g: u8, b: u8) -> TestColor { TestColor { r, g, b, a: 255 } }

pub table Picture | selector: Str | width: F64 {
  nursery         | "#nursery"    | scenery.width
  earth           | "#earth"      | scenery.width
  xray            | "#xray"       | lattice.width
}

// Where a point is, in pixels from its canvas's top left corner.
pub fn in_pixels(tab: BrowserTab, picture: Picture, point: Point) -> Point {
  point * (tab.bounding_box(css(picture.selector)).width / picture.width)
}

pub fn color_in(tab: BrowserTab, picture: Picture, point: Point) -> TestColor {
  pixel = in_pixels(tab, picture, point)
  color = tab.color_at(css(picture.selector), pixel.x, pixel.y)

  // A canvas that's blank would differ from any color that a test rules out.
  expect color.a == 255
  color
}

// The X-ray's color this far to the right of a strut, `part` of the way up it.
pub fn beside(tab: BrowserTab, id: StrutId, distance: F64, part: F64 = 0.5) -> TestColor {
  color_in(tab, :xray, along(id, part) + at(distance, 0.0))
}
