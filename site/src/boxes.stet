// Whether a point of the screen is in a box. The two differ only on its right and bottom edges.
import page { Rect }

// This is how a browser aims a click: those edges belong to whatever is beyond them.
pub fn covers(box: Rect, x: F64, y: F64) -> Bool {
  touches(box, x, y) and x - box.x != box.width and y - box.y != box.height
}

// This counts every edge, for when it's safer to take in too much.
pub fn touches(box: Rect, x: F64, y: F64) -> Bool {
  0.0 <= x - box.x <= box.width and 0.0 <= y - box.y <= box.height
}

test "only the right and bottom edges are touched but not covered" {
  box = Rect { x: 10.0, y: 20.0, width: 30.0, height: 40.0 }
  (x, y, is_covered, is_touched) = each(
    (10.0, 20.0, true, true),
    (39.5, 59.5, true, true),
    (40.0, 30.0, false, true),
    (20.0, 60.0, false, true),
    (9.5, 30.0, false, false),
    (20.0, 19.5, false, false),
    (40.5, 30.0, false, false),
    (20.0, 60.5, false, false),
  )

  expect (covers(box, x, y), touches(box, x, y)) == (is_covered, is_touched)
}
