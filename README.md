# Before the Rain

Rain is due tonight, and you have a stripped building site and four hours of digger time. This page
shows where muddy water would still escape as you lay berms, cut ditches and dig sediment traps.
The site is made up, and the flow model is a rough guide, not an engineer's design.

It's written in Stet, whose pages are experimental. It has no server, and has only been tried in
Chromium, with simulated touches. Nobody has yet tried it in real sun or a real glove.

    stet run --watch    # serves the page, and prints its address
    stet test           # runs the tests, most of the page's in Chromium
    stet prove          # proves the claims

## Using it

- **Read the big sentence.** It names the worst escape: the place that gets the most muddy water.
- **Read the ground.** It has the color of the sign that its runoff reaches. Green is held on site,
  and stripes are caught by something that then spills.
- **Raindrop** is the first tool. Touch any spot to trace a drop downhill.
- **Berm, Ditch and Trap.** Tap both ends of a line or drag it, and tap once for a trap. The water
  follows while your finger is down. Lift to build, or slide off the map to call it off.
- **Remove** and **Undo** take pieces back, and the **job list** is for the digger's driver.
- **Pick a storm,** and **Watch it rain** to see the traps fill and spill.

The layout and the storm are saved in the browser, but Undo's history isn't. Help lists the keys.

## The rules that it keeps

These are proved for every layout and storm. A proof says nothing of a call that panics.

- **All the rain is accounted for.** Soaked in, held and escaped add up to what fell, to the liter,
  and none is negative. No pond holds more than its capacity, or spills before it's full.
- **Nothing blocks the haul road.** No piece covers a patch of it, and its ground is never raised or
  dug. That the right patches count as the road's, or as a piece's, is only tested.
- **A refused placement leaves the layout as it was.** A piece is refused exactly when it touches the
  road, repeats a line, is a trap that overlaps a trap, or would take the digger past four hours.
  Spotting a repeat or an overlap, and timing a piece, are only tested.
- **Removing a piece gives exactly the forecast of a layout that never had it.**
- **No exit gets more water than the one that's picked as the worst.**

The rest is only tested.

- **Which way the water goes.** On generated layouts, the ponds' capacities and each exit's share
  match slow models, a raindrop ends where its tint says, and no pond covers the road.
- **All that the page shows and does.** Page tests read back the sentence, figures, bars, tints and
  pieces. They also try cut-off touches, a second finger, double taps, another tab's changes, and
  storage that's full or holds a layout that breaks a rule.

## Decisions that the brief left open

- The site is 100 m by 70 m, in 2 m patches. Soil soaks up 5 mm and sheds 60% of the rest, and the
  road soaks up 1 mm and sheds 90%. Each patch drains to its steepest neighbor.
- Pieces only reshape the ground. So a berm below a trap makes it hold more, and a ditch out of one
  makes it hold less. A cut goes through a berm, whichever came first.
- A hollow fills as one pond, from its lowest point, even if it has several dips. One that's under
  1.5 m³ holds nothing. Nothing washes out or silts up, and what spills still counts as muddy.
- A berm takes half a minute a meter, a ditch a minute, and a trap 35 minutes.
- Some of the road's runoff always leaves by the gate, so no layout catches 100%.
- Held and escaped volumes are shown rounded up to 0.1 m³, so that no leak reads as nothing. "Soaks
  in" takes up the difference, so the figures add up as shown.
- Pieces are numbered in the order of placing, so removing Trap 1 renames Trap 2.

## The code

It's all in site/src, and each list is in the order to read it.

| Part | Files |
|-|-|
| Rules, with no vars or views | geometry, grid, terrain, pieces, layout, earthworks, drainage, survey, runoff, forecast |
| Words, shapes and gestures, also pure | figures, report, frame, outlines, paths, streams, gesture |
| State | plan, weather, hand, keyboard |
| Views | app, site_map, scenery, tints, water, works, signs, toolbar, panels, job_list, help |

It uses Stet's look, icons, dialog, shortcuts and extra/undo. It leaves out these parts:

- **toasts,** since a refusal should stay in large type beside the map until the next touch.
- **extra/zoomable,** since a drag lays a piece here, and the whole site fits a tablet.
- **extra/data_table,** since the job list is a few sentences with no columns to sort.
