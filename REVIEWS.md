# Reviews

## 2027-01-09, of 6b3826f

I played the built page in Chromium, by mouse and by an emulated finger, from 320 to 1920 wide. I
tried dragging, repeated and late clicks, two tabs, a reload during a show, full storage, a damaged
save, starting over from the diary's second page, less motion, a ten-year save, and cases 1 and 8 of
the wrap's ticket. Forty random saves gave the same 48 struts and calcium on the page as in native
code. Each added up to 72,000 mg, and its checkup named the weakest strut. In native code, I also
followed the advice from thousands of goats, and tried 60,000 unchanging plans for 20 to 52 weeks.
None of those plans got her to Earth.

### Bugs, worst first

**1. A late tap on Skip or Stop tonight plays days, if the page is scrolled.**
- Input: on a 390 × 700 touch screen, tap "Play Monday" for newborn Pebble. Scroll down 230 px, which
  brings the X-ray into view and leaves Skip and Stop tonight at the top. Tap either one 0.4 s after
  the night has ended.
- Right answer: she waits after Monday. README.md says "A late click on either never plays a day."
- What it did: the page jumped 50 px as the show ended, and the tap landed on "Finish week 1".
  Tuesday was saved at once, and can't be taken back. It's the same at 260 px, but not at 190.
- A second tap does it too. Tap "Play week 1", scroll down 200 to 250 px, and tap Skip twice, 0.4 or
  0.6 s apart: week 2 begins, and the save has 8 days. At 0.3 s or less it has 7. With a mouse at
  1280 × 720 and three weeks in the diary, scroll until Skip is 8 to 15 px from the top, and click it
  twice, 0.6 s apart: week 5 begins.

**2. The vet says that a game can take a strut "all the way" when it can't.**
- Input: raise Cinder for nine weeks with only the skid ramp, on the middle pad, two rocks in each
  bag, hearty feed and rest on Sunday. The checkup names "Left foreleg, arm, front wall", at 15%.
- Right answer: no promise of where it will end up. README.md says "A press changes as her bones do,
  so the advice doesn't say where a strut will end up."
- What it did: it said "The boulder presses it hardest. If she's fresh when she plays, that can take
  it all the way." I swapped the ramp for the boulder, kept the bags and feed, and had her play on
  Thursdays only, so that she was always fresh. In 52 weeks the strut's best Sunday was 761 of
  1,000 mg, after six weeks, and it then thinned to 420. By that sixth week the advice had changed to
  diving. With two rests a week its best was 721, and with four rests and the wrap, 751.
- It's rare. In native code, over ten weeks of simple unchanging plans, 138 of 22,378 such promises
  about her weakest strut fell short, even with that game played fresh every day for 400 days.

**3. The tip says that a newborn is outgrowing games that load most of her struts.**
- Input: give newborn Pebble the plan as it's first set, but with rest from Monday to Saturday and
  play on Sunday. Play week 1.
- Right answer: a tip that's true of her. She played too little, and the games are hard enough:
  pointing at the trampoline then says that it "loads 40 struts".
- What it did: it said "Her struts are outgrowing these games. Add moon rocks to her saddlebags, or
  change the toys", beside "0 thicker, 48 thinner". Rest from Monday to Friday gets the same tip.

**4. A toy in the hand takes over the ending's X-ray, if another tab flies her.**
- Input: open a goat who's ready in two tabs, such as Cinder in case 8 of the wrap's ticket. Click
  the boulder in one. In the other, take her for her checkup and fly.
- Right answer: both say "X-ray at her trip: 36 thicker, 4 thinner", as README.md gives it.
- What it did: the first tab showed her on Earth, with no shelf, beside "When she's fresh, the
  boulder loads 0 struts". Moving the X-ray's slider changed nothing, until I pressed Escape.

### For the owner to decide

- **A wrapped strut can gain nothing, or thin, while the caption names it.** With empty pads and the
  wrap on, Pebble's first night says "Wrapped: Left hind leg, shin, forward brace", and that strut
  goes from 401 to 396 mg. The ticket gives it 18 mg. This is README.md's open question.
- **A save that can't be read is replaced without a question.** The page warns of that "if you play
  on", but "Earth checkup" alone does it, and so does choosing a new kid. The old text is kept in the
  browser's storage, but the page has no way to bring it back.
- **A slow double tap on a kid can agree to "Start over?"** At 390 × 700, the question's "Start over"
  button appears over the top right of Toffee's card. Two taps there, 0.45 s apart, gave up Cinder's
  30 days for good. At 0.25 s, or with a mouse's double click, the question stayed open.
- **At 980 wide, "Play Monday" hides the sun lamp,** which marks the pad that adds comfort. README.md
  names this gap.
