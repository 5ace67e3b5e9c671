# Raising a Moon Goat

Pebble was born on the moon, and would rather float about. Her bones thicken only where they're
used. You're her keeper: plan her play, a week or a day at a time, until she can stand on Earth.

    stet run --watch    # serves the page at http://127.0.0.1:8080
    stet test           # needs Node 22.15 or later, and Chromium
    stet prove
    stet release        # writes the site to site/dist

It's written in Stet. Stet's pages are experimental, and this one has been tried only in Chromium.

## How to play

1. Put up to three toys on the pads, by dragging them or by clicking a toy and then a pad. Point at
   a toy, and the X-ray shows which struts it would load.
2. Pack her saddlebags with moon rocks, choose her feed, and mark her days of rest. Turn on the warm
   wrap to give her weakest strut a hand.
3. Play the week, or just the next day. Twice a day she picks a game, or floats, and the X-ray
   follows along.
4. Take her for the Earth checkup. It names her weakest strut and the game that would help it. Once
   all 48 struts hold 1,000 mg of calcium, she can fly.

A careful keeper needs about ten weeks. "How to play" on the page has the details, and there are two
more kids with tastes of their own. The game's numbers are made up for play, and aren't veterinary
science.

She may reach Earth with no rest days, since floating is a slow kind of rest. Pebble can do it in 22
weeks, if she floats for nearly two thirds of her playtimes.

The advice, from the vet and under the X-ray, names whichever of the seven games presses a strut
hardest, whatever is on the pads. That can be diving, which takes the trampoline just right of the
climbing ramp. It's worked out for a fresh goat, with today's bones and saddlebags. A press changes
as her bones do, so the advice doesn't say where a strut will end up.

With a toy in your hand, a press that begins and ends on one pad puts it there, however slow or
unsteady the press is. A swipe that ends beyond where the pad stood only scrolls.

Pointing at a game's row under the pads, or reaching it by Tab or a tap, previews that game on the
X-ray until you leave the row. That's how to see what a dive loads. A day that's being shown comes
first, then a toy in your hand, and then whichever row or toy you came to last. Moving the X-ray's
slider ends any preview, lets go of any toy, and shows that week until you come to a row or toy
again. After the slider has moved, one that merely ends up under a resting mouse isn't previewed
until the mouse moves.

If you've asked your browser for less motion, each playtime and each night is one still picture: at
her toy, floating, or asleep. She doesn't leap between them, the X-ray's marks don't pulse, and the
nursery doesn't darken at night. The captions, figures and pace are the same, and changing the
setting during a week takes effect at once. It also stills her drifting, the checkup and the ending.

### The warm wrap

"Warm wrap" is a switch in the plan, beside the feed. It starts off, and it's off in any save or
plan from before there was one. While it's on, the wrap goes on her weakest strut each bedtime:
the one that a checkup would name then, ties included. The night's caption names it.

That night the strut grows at the full rate: 18 mg, or 54 after a day of rest. It gets its calcium
first, and the other struts share what's left, each getting the same fraction of what it asked for.
The wrap costs no comfort or energy.

The wrap speeds up growth, and doesn't take the place of play. As with any strut, a wrapped one
thickens only if a game of the last three days loaded it, and never past that game's press or the
ceiling of 1,300 mg. If it's unused, it still thins. The wrap stays on it even so, and doesn't move
to the next weakest.

### Stepping in between days

"Play Monday" plays only the next day, and "Play week 3" or "Finish week 3" plays up to Sunday
night. "Stop tonight" lets the present day and its night finish, and plays no more. Skip jumps to
the end of the days that are still asked for. For one second after the show ends, a tap or click
where their row last stood plays no day, even if the page has moved a Play button there. Anywhere
else, Play works at once. Skip hands the keyboard's focus back to the Play button that was pressed,
so a second Enter does play.

Between days you can change the toys, saddlebags, feed, wrap, and the rest days that are still to
come. Days that she has lived show what they were, and are locked. A day and its night go by the
plan that stood when you pressed the button, and the next week starts with the plan as you left it.
Stopping changes nothing by itself: the same plans on the same days give the same goat.

While she waits midweek, the caption, the X-ray and the ledger count from Monday morning. She can
have a checkup, and fly if she passes. The next day that she lives ends that checkup. The diary and
the ending count only days that she has lived, and the diary gives each change of rocks or feed
within a week. It takes in the days that you've asked for once their show is over. After a midweek
trip, that week's X-ray is called "X-ray at her trip".

The week's tip comes after Sunday, and weighs all seven days. The store ran out only if some day got
less than its own feed. Whether her bags are full or her feed is rich goes by Sunday's plan.

### Saving

One goat is saved in the browser. A day is saved as it's first shown or skipped, so reloading during
Wednesday leaves her waiting after Wednesday. If another tab plays a day or starts over, this one
finishes showing its day, and plays no more until you press a button again. That press goes on from
the newest save. If another tab flies her, the ending replaces the nursery at once. A checkup or a
change of plan in another tab doesn't stop a show.

Choosing a new kid resets the plan, and asks first if the old one has lived even one day, and even
if she's on Earth. Days that are being shown wait for your answer, so that the question stays true.
For one second after a kid is chosen, no tap or click agrees to the question, plays a day or skips.
Nor does one where "Start over" stood, for one second after it's pressed. A press counts from when
it begins. Declining and the keyboard work at once.

If the save can't be read, the page says so. A browser that's killed can lose the last minute of
play, which is an accepted limit. So are the time that a long story takes to replay, and that an
earlier build can't be relied on to read a newer save.

## The rules, and what's proved

These are proved for every day of every nursery, from her birth, whatever the kid and the plans.
That includes the days of a changed or unfinished week. A game *loads* a strut if it presses it
harder than the strut is built for. The calcium that she can *spare* is all that her body holds over
1,000 mg, after supper.

- **A save is lived as it was planned.** Replaying it gives the chosen kid just the days that it
  lists, in order, up to her trip, each with its own toys, saddlebags, feed, wrap and rest. A week
  in an older save is seven days by one plan. Every playtime begins with the goat as the last
  playtime or night left her, and nothing else changes her. A replay always ends, and never crashes.
- **Stopping changes nothing by itself.** Two saves of one kid with the same plans on the same days
  give the same days, up to any trip, whether they list weeks or days and whatever checkups come
  between.
- **A strut thickens only when recent activity has loaded it.** If one gains bone overnight, then a
  game that she played that day, or on one of the two days before, loaded it. The presses are those
  of the game that she picked, with the bones, vigor and saddlebags that she had then. Floating and
  napping press nothing.
- **Bone follows use.** A strut thins just when no game in those three days pressed it even half as
  hard as it's built for, down to a floor of 150 mg. Each loaded strut asks for calcium to grow: at
  most 18 mg a night, or 54 after a day of rest, up to a ceiling of 1,300 mg. If she can spare it
  all, each gets what it asked for. If not, they share what she can spare, and at most 48 mg of that
  goes unused.
- **The wrap goes on her weakest strut.** One strut is wrapped on a night whose plan has the wrap
  on, and none on any other. It's the one that a checkup would name, so no other is weaker. If it's
  loaded, it gains 18 mg, or 54 after a day of rest, whatever the others ask for. It gains less only
  if it reaches its press or the ceiling, or has had all that she can spare. If it isn't loaded,
  it gains nothing, and thins as any other would.
- **Calcium is counted exactly.** Food, body, bone and waste always add up to 72,000 mg, and none is
  ever negative. She eats the plan's feed while the store lasts. Each account changes by just the
  amounts that a day reports, and by just the ledger's totals for a week so far.
- **She picks by novelty and comfort.** On the plan's days of rest she naps, and gets back at least
  60 of her 100 energy, or all that she lacks. On the others she takes a game whose novelty plus
  comfort is the highest that the floor offers, and floats just when none is over 90.
- **She tires of repeated games.** A game loses novelty each time that she plays it, and at no other
  time. One night never makes up for that.
- **The checkup comes before any trip.** It names a strut that no other is weaker than, and it's
  never out of date. She can fly just when she has had one since her last day, and every strut holds
  1,000 mg. No kid is born ready.

Which game is advised is proved too. By the forecast for a fresh goat, with today's bones and
saddlebags, no game presses a strut harder than the one that's advised for it, and a dive is advised
only if it beats every toy's own game. What the advice goes on to say isn't proved.

These are proved of a save that can be read:

- **Playing on keeps all that's in the save.** The rest of a week is added only if the save still
  has the kid and the days that it was to follow.
- **Starting over loses days only if the keeper has said yes to a question,** and only if the save
  hasn't changed from the one that was given up. That the question is about that save, and names the
  right kid and days, is only tested.
- **Only three functions, in keeper.stet, write to the browser's storage.** This, and that the
  keeper has said yes, rest on Stet's experimental model of pages.

A save that can't be read has none of that protection. The page warns of it, and then a day, a
checkup or a new kid replaces it without a question. And two tabs that save within a few
milliseconds of each other can still lose a day or a checkup, since a browser has no lock.

It's also proved, by that model, that nothing starts or skips a show without first checking that the
click isn't a stray one, such as a late tap on Skip. Telling which are stray is only tested.

The proofs don't cover what the page draws, what it hands to these rules, or what those three
functions store. Only a replay is proved not to crash.

## What's only tested

- How hard a game presses each strut. Each bone is solved as a small truss, in floating point. Tests
  check that the forces balance, and compare some with answers that were worked out by hand.
- How fast unwrapped struts grow, how they split scarce calcium, and how fast any strut thins.
  Nights of generated plans, with and without the wrap, are compared with a plain model.
- How much is passed and composted, which game each toy gives, and the sums for comfort, vigor,
  energy and the return of novelty, including that the wrap costs none of them.
- That an old save, or any with the wrap off, gives the same goat as before. One of 32 weeks is held
  to exact figures for each kid, week by week, and its last ledger is read back in Chromium. Those
  figures were recorded from the program, so they show that nothing has changed, and not that it's
  right.
- That she can get to Earth, and that it takes variety and rest. A simulated keeper who follows the
  vet's advice gets each kid there within 16 weeks. With every kid and feed, it fails for 30 weeks
  if it gives no rest days or no saddlebags. None of the 120 ways to set out three toys gets any kid
  there in 16 weeks unchanged, with full bags, two rests and hearty or rich feed, and nor do
  generated plans in 30. The wrap rescues none of those. That's evidence, and doesn't cover every
  way to play.
- That the advice's forecast is the press that she gets when she really plays.
- The rest of the advice, and the weekly tips, but for three things that are proved: the saddlebag
  that's picked for more rocks has room if either does, a week is only said to have gone well if she
  gained bone, and the store is only said to have run out if some day got less than its feed.
- Which days the buttons ask for, when each is saved, and that a tab gives way to another. Tests
  play two tabs side by side, and also change the save behind a tab that doesn't hear of it.
- Which taps and clicks are stray, and that one can't agree to start over. Tests press each button
  within its second and after it, and tap where Skip and Stop tonight stood at four sizes, with the
  page scrolled. Another compares the buttons' places at six widths. A page that's pinched larger
  was only tried by hand.
- That a late key plays no day.
- That the buttons clear the sun lamp and the Earth at 1280 wide, with a mouse. In a narrower
  window, or with a touch screen's taller buttons, they can still lie over them.
- All that the page shows and saves. Page tests play it in Chromium, by mouse and by an emulated
  finger, and read back its figures and some pixels of its pictures. One checks that Tab reaches
  every tooltip.
- The reduced-motion setting. Tests read some pixels of both pictures in every frame of a fast week,
  and find no change within a playtime or a night.

## The code

| In site/src | |
|-|-|
| rules/ | The goat, with no page in it. Start at nursery.stet |
| rules/promises.stet, rules/life.stet | What's proved of each day, and of her whole life |
| draw/ | The pictures, on 2D canvases |
| views/ | The panels and dialogs |
| keeper.stet | What's saved |
| taps.stet | Which taps are too late or too soon to play a day or give up a goat |
| hand.stet, playback.stet | The toy that's held, the game that's previewed, and the days that are being played |

Only the keeper's deeds are saved, and the goat is replayed from them. So a save can't break a rule,
but a change to the rules' numbers changes the goats that people have already raised.
rules/old_save.tests is there to notice that.

The page uses Stet's look, icons, dialogs, tooltips and data table, and the dragging helper of
extra/sortable. It leaves out that package's lists, because a toy that's dropped on a pad swaps with
the one that's there, where a sortable list would make room for it.
