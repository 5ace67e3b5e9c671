// Plays a short moving picture on a canvas.
import browser

import ./draw/pen { Pen, pen_for }

pub fn is_unwanted() -> Bool { Window.matches_media("(prefers-reduced-motion: reduce)") }

// Paints every frame, with the seconds since the first. Anyone who has asked for less motion sees
// only the frame at `still`, even if they ask while it's playing.
pub fn play(canvas: HTMLCanvasElement, still: F64, paint: fn(Pen, F64)) {
  pen = pen_for(canvas) else return
  start = await Window.next_frame()
  while not is_unwanted() {
    now = await Window.next_frame()
    paint(pen, (now - start) / 1000.0)
  }

  paint(pen, still)
}
