# Raising a Moon Goat

This is a game about how bone grows. Your goat was born on the moon and would rather float about,
but the 48 struts of her legs thicken only where they're used. You plan her play until she can stand
on Earth. The numbers are made up for play, and aren't veterinary science.

## Running it

It's a web page written in Stet, and needs Node 22.15 or later. The tests also need Chromium.

    stet run --watch    # serves the page at http://127.0.0.1:8080
    stet test           # runs the tests
    stet prove          # proves the rules
    stet release        # writes the site to site/dist

## Raising a goat

1. Put up to three toys on the pads, by dragging them or by clicking a toy and then a pad. Point at
   a toy, and the X-ray shows which struts it would load.
2. Pack her saddlebags with moon rocks, choose her feed, and mark her days of rest. The warm wrap,
   which starts off, gives her weakest strut a hand.
3. Play the week, or just the next day. Twice a day she picks a game or floats, and her bones change
   overnight. She tires of games, so keep changing the toys.
4. Take her for the Earth checkup, which names her weakest strut and the game that would help it.
   When she passes, she can fly.

You begin with Pebble, and there are two more kids with tastes of their own. "How to play" on the
page has more advice. This example gets Cinder to Earth in 73 days, starting from a new game:

1. Click "New kid" and then Cinder. The climbing ramp and trampoline are already out, her feed is
   hearty, and she rests on Sunday.
2. Click the skid ramp and then the right pad. Choose 3 rocks for each saddlebag, and click "Wed" to
   make it a day of rest.
3. Click "Play week 1", and watch it or click "Skip". The diary says that she gained 4,382 mg of
   bone, and that her weakest strut is at 45%.
4. Play on to the end of week 10. From left to right, set out the boulder, tug rope and seesaw for
   even weeks, and the climbing ramp, trampoline and skid ramp for odd ones.
5. Set out the toys for week 11, and play Monday, Tuesday and Wednesday.
6. Click "Earth checkup". Her weakest strut is "Right hind leg, thigh, front wall", at 103% of Earth
   strength, so click "Fly to Earth".

## The rules that are proved

These hold for every day of her life, whatever the kid and the plans. A game *loads* a strut if it
presses it harder than the strut is built for. The calcium that she can *spare* is all that her body
holds over 1,000 mg, after supper.

- **A strut thickens only when recent activity has loaded it.** That takes a game on the same day or
  one of the two before. Its presses go by the bones, vigor and saddlebags that she had then.
  Floating and napping press nothing.
- **Bone follows use.** A strut thins just when no game in those three days pressed it even half as
  hard as it's built for, down to a floor of 150 mg. A loaded strut asks for at most 18 mg a night,
  or 54 after a day of rest, and never grows past its press or the ceiling of 1,300 mg. If she can
  spare it all, each gets what it asked for. If not, they share what she can spare, and at most
  48 mg of that goes unused.
- **The wrap goes on her weakest strut,** on just the nights whose plan has it on. That's the one
  that a checkup would name at bedtime, even if it isn't loaded and so holds or thins as any other
  would. If it's loaded, it's served first and gains the full 18 or 54 mg. Only its press, the
  ceiling and what she can spare hold it back.
- **Calcium is counted exactly.** Food, body, bone and waste always add up to 72,000 mg, and none is
  ever negative. She eats the plan's feed while the store lasts. Each account changes by just what a
  day reports, and by just the ledger's totals for a week so far.
- **She picks by novelty and comfort.** On a day of rest she naps, and gets back at least 60 of her
  100 energy, or all that she lacks. On other days she takes the game on offer with the most novelty
  plus comfort, and floats just when none is over 90.
- **She tires of repeated games.** A game loses novelty each time that she plays it, and at no other
  time. One night never makes up for that.
- **The checkup comes before any trip.** It names a strut that no other is weaker than, and it's
  never out of date. She can fly just when she has had one since her last day, and every strut holds
  1,000 mg. No kid is born ready.
- **The advice names the game that presses a strut hardest,** by a forecast for a fresh goat with
  today's bones and saddlebags, whatever is on the pads. A dive is advised only if it beats every
  toy's own game. The saddlebag that's picked for more rocks has room if either does.
- **The week's tip** says that it went well only if she gained bone, and that the store ran out only
  if some day got less than its own feed.

These are proved of a save that can be read:

- **It's lived as it was planned.** Replaying it gives the chosen kid just the days that it lists,
  in order, up to her trip, each by its own plan. A week in an older save is seven days by one plan.
  Nothing but her playtimes and nights changes her. A replay always ends, and never crashes.
- **Stopping changes nothing by itself.** The same plans on the same days give a kid the same days,
  up to any trip, whether they're saved as weeks or days and whatever checkups come between.
- **Playing on keeps all that's in it.** The rest of a week is added only if the save still has the
  kid and the days that it was to follow.
- **Starting over loses days only if you've said yes to a question,** and only if the save hasn't
  changed from the one that was given up.
- **Only three functions write to the browser's storage,** and they're in keeper.stet.

It's also proved that nothing starts or skips a show without first checking for a stray tap.

## What the proofs assume

- The promises about your yes, the storage and stray taps rest on Stet's experimental model of
  pages.
- Stet's own libraries keep their claims, memory and time don't run out, and the ledger's sums don't
  overflow.
- The promises take some of the code's own sums on trust: each game's presses, what an unwrapped
  strut asks for, and her mood. Those are only tested.
- Only a replay is proved not to crash. The other promises are about code that finishes.

The proofs don't cover what the page draws, what it hands to these rules, or what those three
functions store.

## What's only tested

- Each bone is solved as a small truss, in floating point. Tests check that its forces balance,
  compare some presses with answers worked out by hand, and check the forecast against real play.
- Nights of generated plans are compared with a plain model. That checks how fast struts grow and
  thin, and that when calcium is short, each unwrapped one gets the same fraction of what it asked.
- Examples check what's passed and composted, which game each toy gives, and the sums for comfort,
  vigor, energy and the return of novelty. The wrap costs no comfort or energy.
- An old save, or any with the wrap off, gives the goat that it always has. One of 32 weeks is held
  to recorded figures for each kid, which show that nothing has changed, and not that it's right.
- Getting to Earth takes variety and rest. A simulated keeper who follows the vet gets each kid
  there within 16 weeks, but fails for 30 with no rest days or no saddlebags. No unchanging plan
  that was tried gets there, and the wrap rescues none of these. That doesn't cover every way to
  play: floating is a slow kind of rest, so Pebble can do it in 22 weeks with no rest days.
- The rest of the advice and the tips, all that the page shows and saves, and the fine print below
  are only tested. That includes which taps are stray, that one can't agree to start over, and that
  the question names the right kid and days. Page tests play in Chromium, by mouse, keyboard and an
  emulated finger, and read back figures and pixels. A pinched page was only tried by hand.

## The code

| In site/src | What it has |
|-|-|
| rules/ | The goat, with no page in it. Her life is in nursery.stet, and its save in story.stet |
| rules/promises.stet, rules/life.stet | What's proved of each day and night, and of her whole life |
| keeper.stet | The browser's storage |
| playback.stet, shown.stet, animation.stet | The days being played, what the panels may tell of them, and how she moves |
| hand.stet, gestures.stet, preview.stet | The toy that's held, the presses and drags that move it, and the X-ray's preview |
| taps.stet | Which taps are stray, and when |
| draw/, views/ | The pictures on 2D canvases, and the panels and dialogs |
| visits.tests, pixels.tests, rules/samples.tests | The tests' shared steps, colors and goats |

Only the keeper's deeds are saved, and the goat is replayed from them. So a change to the rules'
numbers changes goats that people have already raised, which rules/old_save.tests is there to
notice.

The page uses Stet's look, icons, dialogs, tooltips and data table, and the dragging helper of
extra/sortable. It leaves out that package's lists, because a toy that's dropped on a pad swaps with
the one that's there, where a sortable list would make room for it.

## The fine print

**Playing days.** "Play week 3" or "Finish week 3" plays up to Sunday night. "Stop tonight" lets the
present day and night finish, and Skip jumps to the end of the days that are still asked for. Days
go by the plan that stood when you pressed the button. Between days you can have a checkup, fly, or
change the plan, which carries on into the next week. Days that she has lived show what they were,
and are locked. Each night's caption names any wrapped strut.

**Reports.** Midweek, the caption, X-ray and ledger count from Monday morning. The diary and the
ending count only days that she has lived. The diary takes them in once their show is over, and
gives each change of rocks or feed. After a midweek trip, that week's X-ray is "X-ray at her trip".
The week's tip comes after Sunday and weighs all seven days, but judges full bags and rich feed by
Sunday's plan. A press changes as her bones do, so the advice doesn't say where a strut will end up.

**Previews.** Diving takes the trampoline just right of the climbing ramp. To see what it or any
game loads, point at its row under the pads, or reach the row by Tab or a tap. The preview lasts
until you leave the row. A day that's being shown comes first, then a toy in your hand, and then the
row or toy that you came to last. Moving the X-ray's slider ends any preview, lets go of any toy and
shows that week. After that, a row or toy that merely ends up under a resting mouse isn't previewed
until the mouse moves.

**Placing a toy.** With a toy in your hand, a press that begins and ends on one pad puts it there,
however slow or unsteady it is. A swipe that ends beyond where the pad stood only scrolls.

**Saving.** One goat is saved in the browser, and a save or plan from before the wrap has it off. A
day is saved as it's first shown or skipped, so reloading during Wednesday leaves her waiting after
Wednesday. Choosing a new kid resets the plan, and asks first if the old one has lived a day, even
if she's on Earth. A show waits for your answer.

**Two tabs.** If another tab plays a day or starts over, this one finishes showing its day and
stops. Your next press goes on from the newest save. If another tab flies her, the ending replaces
the nursery at once. A checkup or a change of plan there doesn't stop a show here.

**Stray taps.** For one second after a kid is chosen, no tap or click agrees to the question, plays
or skips. Nor does one where "Start over" stood, for a second after it's pressed. For a second after
a show ends, one where Skip's row stood plays no day. A press counts from when it begins. Other
places, declining and the keyboard all work at once.

**The keyboard.** Tab reaches every tooltip. A key that's late for Skip or "Stop tonight" plays no
day. But Skip hands the focus back to the Play button that was pressed, so a second Enter does play.

**Less motion.** If you've asked your browser for it, each playtime and night is one still picture.
She doesn't leap or drift, the X-ray doesn't pulse, nights don't darken, and the checkup and ending
are still. The captions, figures and pace are the same, and a change of setting takes effect at
once.

### Known limits

- Stet's pages are experimental, and this one has been tried only in Chromium.
- The tip can say that she's outgrowing her games when she only played too little, as after a
  newborn's week with five or six days of rest.
- The X-ray marks loaded struts as "Thickening" even when they're at the ceiling.
- If another tab flies her while you hold a toy, its preview takes over the ending's X-ray until you
  press Escape or move the slider.
- After the browser restarts its graphics, the pictures are blank or half size until a reload.
- A scrolled page can jump as a show ends, so a tap that's over a second late can land on Play.
- The buttons clear the sun lamp and the Earth at 1280 wide with a mouse, but can cover them in a
  narrower window or on a touch screen.
- The warning that a save failed comes only once, though later days may go unsaved too.
- The page warns of a save that it can't read, but then a day, a checkup or a new kid replaces it
  without a question. An earlier build can't be relied on to read a newer save.
- A browser that's killed can lose the last minute of play, and two tabs that save within a few
  milliseconds of each other can lose a day or a checkup.
- A long story is slow to replay.
