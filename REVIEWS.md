# Reviews

## 2027-01-09, of 6b3826f

I played the built page in Chromium, by mouse and by an emulated finger, from 320 to 1920 wide. I
tried dragging, repeated and late clicks, two tabs, a reload during a show, full storage, a damaged
save, starting over from the diary's second page, less motion, a ten-year save, and cases 1 and 8 of
the wrap's ticket. Forty random saves gave the same 48 struts and calcium on the page as in native
code. Each added up to 72,000 mg, and its checkup named the weakest strut. In native code, I also
followed the advice from thousands of goats, and tried 60,000 unchanging plans for 20 to 52 weeks.
None of those plans got her to Earth.

### Bugs, worst first

**1. A late tap on Skip or Stop tonight plays days, if the page is scrolled.**
- Input: on a 390 × 700 touch screen, tap "Play Monday" for newborn Pebble. Scroll down 230 px, which
  brings the X-ray into view and leaves Skip and Stop tonight at the top. Tap either one 0.4 s after
  the night has ended.
- Right answer: she waits after Monday. README.md says "A late click on either never plays a day."
- What it did: the page jumped 50 px as the show ended, and the tap landed on "Finish week 1".
  Tuesday was saved at once, and can't be taken back. It's the same at 260 px, but not at 190.
- A second tap does it too. Tap "Play week 1", scroll down 200 to 250 px, and tap Skip twice, 0.4 or
  0.6 s apart: week 2 begins, and the save has 8 days. At 0.3 s or less it has 7. With a mouse at
  1280 × 720 and three weeks in the diary, scroll until Skip is 8 to 15 px from the top, and click it
  twice, 0.6 s apart: week 5 begins.

**2. The vet says that a game can take a strut "all the way" when it can't.**
- Input: raise Cinder for nine weeks with only the skid ramp, on the middle pad, two rocks in each
  bag, hearty feed and rest on Sunday. The checkup names "Left foreleg, arm, front wall", at 15%.
- Right answer: no promise of where it will end up. README.md says "A press changes as her bones do,
  so the advice doesn't say where a strut will end up."
- What it did: it said "The boulder presses it hardest. If she's fresh when she plays, that can take
  it all the way." I swapped the ramp for the boulder, kept the bags and feed, and had her play on
  Thursdays only, so that she was always fresh. In 52 weeks the strut's best Sunday was 761 of
  1,000 mg, after six weeks, and it then thinned to 420. By that sixth week the advice had changed to
  diving. With two rests a week its best was 721, and with four rests and the wrap, 751.
- It's rare. In native code, over ten weeks of simple unchanging plans, 138 of 22,378 such promises
  about her weakest strut fell short, even with that game played fresh every day for 400 days.

**3. The tip says that a newborn is outgrowing games that load most of her struts.**
- Input: give newborn Pebble the plan as it's first set, but with rest from Monday to Saturday and
  play on Sunday. Play week 1.
- Right answer: a tip that's true of her. She played too little, and the games are hard enough:
  pointing at the trampoline then says that it "loads 40 struts".
- What it did: it said "Her struts are outgrowing these games. Add moon rocks to her saddlebags, or
  change the toys", beside "0 thicker, 48 thinner". Rest from Monday to Friday gets the same tip.

**4. A toy in the hand takes over the ending's X-ray, if another tab flies her.**
- Input: open a goat who's ready in two tabs, such as Cinder in case 8 of the wrap's ticket. Click
  the boulder in one. In the other, take her for her checkup and fly.
- Right answer: both say "X-ray at her trip: 36 thicker, 4 thinner", as README.md gives it.
- What it did: the first tab showed her on Earth, with no shelf, beside "When she's fresh, the
  boulder loads 0 struts". Moving the X-ray's slider changed nothing, until I pressed Escape.

### For the owner to decide

- **A wrapped strut can gain nothing, or thin, while the caption names it.** With empty pads and the
  wrap on, Pebble's first night says "Wrapped: Left hind leg, shin, forward brace", and that strut
  goes from 401 to 396 mg. The ticket gives it 18 mg. This is README.md's open question.
- **A save that can't be read is replaced without a question.** The page warns of that "if you play
  on", but "Earth checkup" alone does it, and so does choosing a new kid. The old text is kept in the
  browser's storage, but the page has no way to bring it back.
- **A slow double tap on a kid can agree to "Start over?"** At 390 × 700, the question's "Start over"
  button appears over the top right of Toffee's card. Two taps there, 0.45 s apart, gave up Cinder's
  30 days for good. At 0.25 s, or with a mouse's double click, the question stayed open.
- **At 980 wide, "Play Monday" hides the sun lamp,** which marks the pad that adds comfort. README.md
  names this gap.

## 2027-01-09, a second look, of 2321d40

The code hasn't changed since the review above, so its bugs still stand, and the numbers go on from
there. I looked where it didn't, on the built page in Chromium, by mouse, keyboard and an emulated
finger. Beyond what's listed below, these went as they should:

- Saves that I played in three earlier builds (462035c, 33d35f0 and a64e4e6) opened with the same 48
  struts, calcium, diary and plan, and with the wrap off.
- Storage that's blocked, cleared during a show, or full and then freed. Coming back by Back after
  another tab has played. Two tabs that press Play together lost a day at up to 15 ms apart, as
  README.md warns, and kept both from 35 ms.
- The keyboard's focus around the dialogs, sorting the diary, dragging on a scrolled page, a phone
  on its side, and forced colors.
- In native code, "Keep at it" was never said of a strut that the advised game didn't load, in about
  40,000 cases. I also checked the tips of about 550,000 weeks, and count none as a new bug. The
  nearest was "Richer feed would help": in 258 of 9,806 cases it gained her no more the next week.

### Bugs, worst first

**5. A slow tap or an unsteady click on "Put it here" doesn't put the toy there, if the pad has one.**
- Input: on a 390 × 844 touch screen, with newborn Pebble, tap the boulder. Then tap "Put it here"
  on the middle pad, which has the trampoline, and leave the finger down for 0.3 s. Or do it with a
  mouse that moves 6 px while its button is down.
- Right answer: the boulder takes the trampoline's place, as it does at 0.22 s or 4 px. README.md
  says to place a toy "by clicking a toy and then a pad", and the same slow tap works on an empty pad.
- What it did: the pads stayed as they were, and the toy in the hand was now the trampoline. The pads
  still said "Put it here", but a second tap only set the trampoline back down, so the boulder was
  never placed.

**6. After the browser restarts its graphics, the pictures stay broken until a reload.**
- Input: open the page at 1280 × 720, and have Chromium's GPU process restart, as it does after a
  crash or a reset of the graphics driver. I sent the DevTools command `Browser.crashGpuProcess`.
  Every canvas got `contextlost` and then `contextrestored`. Then play a week, and have a checkup.
- Right answer: the same pictures as before, at least from the next time that they're drawn.
- What it did: the nursery was drawn at half size in its top left corner, away from the pads'
  buttons, and the shelf's six pictures were blank. The X-ray was blank, and then half size too, so
  a click on the left hind cannon's front wall chose "Left hind leg, shin, back wall". The save was
  unharmed.

**7. Once a game's row has been tapped, dragging the X-ray's slider by finger does nothing.**
- Input: raise Cinder for five weeks by her plan in the wrap's ticket. On a 390 × 844 touch screen,
  choose "Left hind leg, shin, forward brace", and tap the Climbing row. Scroll down to the slider,
  and drag it to "Birth".
- Right answer: "X-ray at birth", and 500 mg. README.md says that a row is previewed "until you
  leave the row".
- What it did: the slider stood at "Birth", over today's 804 mg and today's bones. The caption was
  still the climbing ramp's preview. It came right only after a tap somewhere else.

### For the owner to decide

- **A slow double tap on a kid can play her first week.** At 390 × 700, "Play week 1" lies under
  Pebble's card. With a newborn in the nursery, so that nothing is asked, two taps there 0.45 or
  0.6 s apart began the week and saved Monday. At 0.35 s or less they didn't.
- **The warning that a save failed comes only once.** With full storage, I dismissed "Your changes
  couldn't be saved on this device" and played another week. That wasn't saved either, and nothing
  on the page said so.
- **A toy in the hand overrides the slider too.** That's README.md's order, but as in bug 7, the
  slider then says "Birth" over today's 804 mg.
- **The X-ray marks struts as "Thickening" that can't thicken.** After ten weeks of Cinder's plan,
  point at the boulder. Four of the six struts that it marks are at the ceiling of 1,300 mg.
- **A trip in another tab cuts this one's show short.** README.md says that this tab "finishes showing
  its day". The ending replaced the nursery at once, beside a "Live X-ray" that ran on until night.
