// Plays a short moving picture on a canvas.
import browser

import ./draw/pen { Pen, pen_for }

pub fn is_unwanted() -> Bool { Window.matches_media("(prefers-reduced-motion: reduce)") }

// Paints every frame, with the seconds since the first. Anyone who has asked for less motion sees
// only the frame at `still`.
pub fn play(canvas: HTMLCanvasElement, still: F64, paint: fn(Pen, F64)) {
  pen = pen_for(canvas) else return
  if is_unwanted() { return paint(pen, still) }
  start = await Window.next_frame()
  loop {
    now = await Window.next_frame()
    paint(pen, (now - start) / 1000.0)
  }
}
