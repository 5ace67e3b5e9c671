# Raising a Moon Goat

Pebble was born on the moon, and would rather float about. Her bones thicken only where they're
used. You're her keeper: plan her play, a week at a time, until she can stand on Earth.

    stet run --watch    # serves the page at http://127.0.0.1:8080
    stet test           # needs Node 22.15 or later, and Chromium
    stet prove
    stet release        # writes the site to site/dist

It's written in Stet. Stet's pages are experimental, and this one has been tried only in Chromium.

## How to play

1. Put up to three toys on the pads, by dragging them or by clicking a toy and then a pad. Point at
   a toy, and the X-ray shows which struts it would load.
2. Pack her saddlebags with moon rocks, choose her feed, and mark her days of rest.
3. Play the week. Twice a day she picks a game, or floats, and the X-ray follows along.
4. Take her for the Earth checkup. It names her weakest strut and the toy that would help it. Once
   all 48 struts hold 1,000 mg of calcium, she can fly.

A careful keeper needs about ten weeks. "How to play" on the page has the details, and there are two
more kids with tastes of their own. The game is saved in the browser. Its numbers are made up for
play, and aren't veterinary science.

## The rules, and what's proved

These are proved for every plan and every history. The proofs cover calls that return, and don't
rule out a panic.

- **A strut thickens only when recent activity has loaded it.** If one gains bone overnight, then a
  game that she played that day, or on one of the two days before, pressed it harder than it was
  built for. Floating and napping press nothing. Only the days of a played week change her bones.
- **Bone follows use.** A strut that nothing has pressed for three days thins, down to a floor of
  150 mg. When there's calcium for all that her struts ask, every loaded one thickens, up to a
  ceiling of 1,300 mg.
- **Calcium is counted exactly.** Food, body, bone and waste always add up to 72,000 mg, and none is
  ever negative. Each night, each of them changes by just the amounts that the night reports.
- **She picks by novelty and comfort.** Except on a day of rest, she takes a game whose novelty plus
  comfort is the highest on offer. She floats just when none is over 90. A game loses novelty each
  time that she plays it, until it has none.
- **The checkup comes before any trip.** It names a strut that no other is weaker than, and it's
  never out of date. She can fly just when she has had one and every strut is strong enough.

## What's only tested

- How hard a game presses each strut. Each bone is solved as a small truss, in floating point. Tests
  check that the forces balance, and compare some with answers that were worked out by hand.
- How fast struts grow and thin, how scarce calcium is shared, which games a floor offers, and the
  sums for comfort, energy and the return of novelty.
- That it takes variety and rest. A simulated keeper who follows the vet's advice gets each kid to
  Earth within 16 weeks. With Pebble, it fails for 30 weeks if it gives no rest days or no
  saddlebags, and none of the 120 ways to set out three toys gets her there in 16 weeks unchanged,
  with full bags, hearty feed and two rests. That's evidence, and doesn't cover every way to play.
- The advice and the weekly tips. The advice is a forecast for a fresh goat with today's bones.
- All that the page shows and saves. Page tests play it in Chromium, and read back its figures and
  some pixels of the nursery and the X-ray. The checkup's picture and the meadow were only looked at.

## The code

| In site/src | |
|-|-|
| rules/ | The goat, with no page in it. All the claims are here. Start at nursery.stet |
| draw/ | The pictures, on 2D canvases |
| views/ | The panels and dialogs |
| keeper.stet | What's saved |
| hand.stet, playback.stet | The toy that's held, and the week that's being shown |

Only the keeper's deeds are saved, and the goat is replayed from them. So a save can't break a rule,
but a change to the rules' numbers changes the goats that people have already raised.

The page uses Stet's look, icons, dialogs, tooltips and data table, and the dragging helper of
extra/sortable. It leaves out that package's lists, because a toy that's dropped on a pad swaps with
the one that's there, where a sortable list would make room for it.
