# Before the Rain

Rain is due tonight, and you have a stripped building site and four hours of digger time. This page
shows where muddy water would still escape as you lay berms, cut ditches and dig sediment traps.
The site is made up, and the flow model is a rough guide, not an engineer's design.

## Running it

The page has no server. It's written in Stet, whose pages are experimental.

    stet run --watch    # serves the page, and prints its address
    stet test           # runs the tests, most of the page's in Chromium
    stet prove          # proves the claims

## Planning an afternoon

Pick a storm, and read the big sentence, which names the worst escape. The ground has the color of
the sign that its runoff reaches. Green is held on site, and stripes are caught by something that
then spills. Dig traps low on the brown streams, and steer the rest of the water to them with berms
and ditches. "Watch it rain" shows them fill and spill, and the job list tells the driver what to
dig.

This example starts from a bare site in the Heavy storm. It uses the keys, which Help lists.

1. Open the page. It says "Worst escape: 39.5 m³ of muddy water runs straight into the creek."
2. Press Tab to reach the map, and Space to trace a raindrop. The strip under the map says "This
   raindrop runs straight into the creek."
3. Press 4 for the Trap tool, Shift+Right twice, Shift+Down twice, and Space. The strip says "Trap 1
   added: 6 × 6 m, 35 min." "Leaves site" falls from 131.3 m³ to 102.5 m³, and the storm drain is
   now the worst escape.
4. Click "As dug". Nothing is dug yet, so 131.3 m³ would leave if it rained now.
5. Open the job list, which gives "Center: 5 m from the east fence, 5 m from the south." Tick "Dug"
   and close the list, and 102.5 m³ leaves.

## What's proved

These rules are proved for every layout and storm. A proof says nothing of a call that panics or
never ends, and those about the page assume that it runs as Stet's experimental model says.

**The water**

- Soaked in, held and escaped add up to the rain that fell, to the liter, and none is negative. No
  pond holds more than its capacity, or spills before it's full.
- The rounded figures add up too, and none is negative. "Held" and "Leaves site" are never too low.
  "Soaks in" is never too high, and is low by at most 99 liters for each pond and each of the four
  exits. "Leaves site" is the sum of the exits' figures, and with up to 80 ponds, "Held" is the sum
  of theirs. The share caught is never 100% while anything escapes.
- No exit gets more water than the one that's picked as the worst.
- A forecast's water comes only from its own layout and storm. Removing a piece gives exactly the
  forecast of a layout that never had it. Moving a trap gives exactly the forecast and the jobs of
  one that had it there from the start. "As dug" has exactly the water of just the dug pieces.

**The pieces**

- No piece takes up a patch of the haul road, and the road is never raised or dug. The road is every
  patch whose middle is within 4 m of its center line. A trap takes up three patches by three. A
  line takes up an unbroken run of those that it crosses, and may take one whose corner it clips.
- A piece is refused exactly when it has a patch of the road, is a line under 4 m, repeats a line,
  is a trap that shares a patch with a trap, or would take the digger past four hours. No layout
  breaks those rules, so none has over 120 pieces. A saved one is checked at run time, as it's read.
- A move changes only that trap's place, and not its name, its turn, the ticks or the digger's time.
  It's refused exactly when the trap is gone or dug, or would have a patch of the road or of another
  trap.
- A refused piece or move leaves the layout as it was, and a preview follows the same rules.
- A touch anywhere in a trap picks that trap, to move or to remove. Outside a trap, a touch on a
  line's tag picks the piece of the top tag there.
- The job list has every piece exactly once.

**What's saved** (these leave Undo out)

- Each save makes one allowed change to the layout that its tab has just read. It adds a piece,
  moves a trap, takes pieces out or changes ticks.
- Placing, moving, removing and ticking each save the change that was asked for, unless it's
  refused, or is a move or a tick with nothing to change. A removal is refused exactly when the
  piece is gone or dug, and a tick exactly when it's gone.
- A save never moves, removes or clears a piece that its tab knows is dug.
- Clearing always asks first, and needs a yes. It takes exactly the pieces that were counted for the
  question, less any that have been ticked since.

## What's only tested

Everything else is only tested, including the rules in the next section and these gaps in the
proofs.

- **What the proved rules are given.** No proof covers a line's length, how long a piece takes, how
  much a patch sheds, or which pieces are counted for clearing. Nor does one show that the page
  finds the place and the tags that you touched, or uses the layout and storm that you see.
- **Which way the water goes.** On generated layouts, the ponds, the exits' shares and the jobs'
  order and figures match slow models. Those layouts also check the pieces' depths, that they change
  no ground but their own, which piece a pond is credited to, that no pond covers the road, and that
  a raindrop ends where its tint says.
- **All that's drawn or said,** including the reason for a refusal, and that lifting a finger gives
  just what was shown under it. Page tests read these back.
- **Storage and Undo.** No proof shows that a tab reads the latest layout, that the browser holds
  what was saved, or that a change saves nothing else as well. Long sessions are compared with a
  plain list while another tab changes the layout, and with a reload while storage comes and goes.

How the road's mask, the raindrop's marker and the undimmed map beside the job list look was only
checked by eye. A press during a slow reordering was only tried by hand, since the tests' clock
stands still while the page works. No test makes a double click that's slower than 0.4 seconds.

## The other rules

### The site and its water

- The site is 100 m by 70 m, in 2 m patches, and each drains to its steepest neighbor. Soil soaks up
  5 mm and sheds 60% of the rest, and the road soaks up 1 mm and sheds 90%. Some of the road's
  runoff always leaves by the gate, so no layout catches 100%.
- The road's clear lane is 5 m wide, with paler shoulders out to 8 m. A piece may reach onto a
  shoulder, but only its tag, or a refused preview, shows on the lane.
- A berm takes half a minute a meter, a ditch a minute, and a trap 35 minutes.
- Pieces only reshape the ground, so a berm or a ditch can change what a trap holds. A ditch or a
  trap cuts through a berm, whichever came first.
- A hollow under 1.5 m³ holds nothing. Nothing washes out or silts up, and a spill is still muddy.
- Held and escaped volumes are rounded up to 0.1 m³, so that no leak reads as nothing. "Soaks in"
  takes up the difference, and if it would go below zero, "Held" is rounded up by less.
- A trap's tag says how full it is. Where traps share a pond, the deepest names it and has the
  gauge, and the others read like "with T1".
- A stretch of berm that's cut away earns no credit anywhere, so a berm that's wholly cut away
  "Holds no water of its own." A spill doesn't count for a piece if it runs on into another of that
  piece's ponds, directly or through ponds that spill in their turn.

### The tools

- **Raindrop** is the first tool. It traces a drop downhill, and its marker shows above every tag.
- **Berm, Ditch and Trap** build as you lift, and the water follows until then. Tap both ends of a
  line or drag it, and tap once for a trap. Sliding off the map calls it off. Pieces are numbered in
  the order of placing, so removing Trap 1 renames Trap 2.
- **The Trap tool also moves a trap.** A touch that begins inside one picks it up after 4 m, and a
  drag from outside the fence places a new one. A moved trap is centered under the finger, as near
  as the fence allows, and whatever calls off a new piece calls off the move. While the move would
  be refused, as a dug trap's always is, the trap and its water stay put, with a red square under
  the finger. A drop on its old center says "Trap 1 stays where it was."
- **Remove** takes the nearest piece if you touch neither a trap nor a line's tag. But a trap comes
  first from just across the fence, and a ditch goes before a berm if it's drawn under the finger,
  or over the berm's middle beside the finger. A gauge or a tick is part of its tag, so a gauge that
  covers a line's tag takes the trap.
- **Undo** takes back one change to the pieces or their ticks, and the strip says which.
- **As dug** keeps the names that the pieces have in the whole plan. It picks Raindrop, and any
  other tool returns to "Whole plan", in which the page always opens. The job list and the digger's
  time read the same in both.

### The job list

- The list is a sheet, so a touch on the map closes it. It covers the map on a phone, and leaves the
  whole site in view on a tablet. No line of it ends between a number and its unit.
- Each job gives a trap's center or a line's ends, with a ditch's upper end first. They're measured
  from the nearer fence each way, and a tie goes to north, which the map marks. Heights and depths
  are centimeters from the bare ground, rounded up, as if the piece were alone.
- Starting from what's dug, the next job is the one that most cuts the liters leaving per minute,
  over the whole storm. Ties go to the earlier placed. With over 20 to dig, they're in the order of
  placing, and the list says so. Dug jobs come last, in the order of placing.
- Each job shows when it's finished, what would leave if work stopped there, and "Makes it worse" if
  that's more than before. That warning goes by exact liters, while the figure is rounded as "Leaves
  site" is, so it can show without the figure going up.
- "Dug" ticks a job off, in any order, or takes the tick back. A dug piece has a disabled bin, a
  tick on its tag and a solid edge, and a planned one has a broken edge.
- "Clear the site" says how many undug pieces would go. Closing the question keeps them, and it
  closes by itself if another tab changes them.

### Presses that are ignored

**A glove's bounce** does nothing, anywhere on the page. It's a touch that comes down within 0.4
seconds of a finger's lifting, and within 40 pixels of where it lifted, however long it stays down.
The distance is 4 m if both touches came down on the map and stayed there, with no sheet open. A
bounce doesn't start the time again unless it slides. It may then scroll a sheet, but not push it
shut, or become a new drag on the map after 4 m, and it has a bounce of its own when it lifts. The
mouse and the keys never bounce.

**A quick press** comes within 0.4 seconds of the last that counted, from a mouse or a finger. It's
ignored in these places.

- On the map, it's ignored within 4 m of where the last press ended, unless it becomes a drag. After
  a move, even one that was called off, that goes for outside the fence and on Undo too. A key's tap
  always counts.
- On Undo, it's ignored after a press anywhere on that button. The Undo key and Enter always count.
- In the job list, it's ignored on the ticks and bins after a press on either, and on "Clear the
  site" after a tick. The time starts once the list is redrawn. Enter on a tick always counts, and a
  bin never takes the second half of a double click.

### Saving, and other tabs

- The layout, its ticks and the storm are saved in the browser, and outlast a crash.
- If a save fails, you can keep working, and "Not saved on this device" shows under the map and at
  the top of an open sheet. It can't be dismissed, and goes only once both the layout and the storm
  are saved. Each is saved again when you next change it.
- A saved layout that breaks a rule isn't loaded at all. The strip says so while it has nothing else
  to say, and the next save keeps its text under the key "layout.unread".
- If another tab has moved or removed a piece, then moving, removing or ticking it here changes
  nothing, and the strip says so. A trap is known by its center, so another trap on that very center
  counts as the same one.
- If another tab has already made the same tick, the strip still says "Trap 1 is ticked as dug.",
  but nothing is saved, and there's no step for Undo.

## Limits

- The page has only been tried in Chromium, with simulated touches, and never in real sun or a real
  glove.
- A hollow with several dips fills as one pond, from its lowest point, so a raindrop can be drawn
  climbing between them.
- A berm is 45 cm high everywhere, so a trickle can cross it on steep ground. The ground falls that
  steeply near (93, 3), near (37, 13) and around the stockpile at (87, 28), in meters east and south
  of the north-west corner.
- A line's end jumps to another within 4 m, so a ditch can land on a berm and cut it away.
- The job list looks only one job ahead. So it can miss two jobs that only pay off together, and
  isn't always the best order for the whole afternoon.
- The page waits while the list is put in order, on opening it and after each change. With 20 jobs
  to dig, that took a second on a desktop, and four with the processor slowed to a quarter.
- There's no Redo, Undo's history isn't saved, and Undo waits until the job list is closed.
- The tags of crowded pieces may overlap.
- A pinch doesn't zoom, and its first finger drags. The keys can't move a trap.
- A bounce may stop a list that's still gliding after a flick, since the browser does that itself.
- A tab with unsaved work keeps it, and doesn't see what another tab saves. Its own next save
  replaces the other's work, even a piece that was ticked as dug there.
- A tab that slept through another's move counts that trap as gone when you clear the site, and
  leaves it in place.

## The code

It's all in site/src, and each list is in the order to read it.

| Part | Files |
|-|-|
| The site and its water, with no vars or views | geometry, grid, terrain, pieces, layout, earthworks, drainage, survey, runoff, forecast |
| The other rules, with none either | figures, credit, schedule, setting_out, outcome, gesture |
| Words and shapes | report, job_words, notices, frame, outlines, paths, streams |
| State | plan, weather, commands, glove, quick_press, hand, keyboard |
| Views | app, site_map, scenery, tints, water, works, signs, toolbar, unsaved, panels, job_list, help |

The claims about the whole page are at the top of app.stet, and proofs/ has the lemmas about lines.
A module's tests have its name, and the page's are named for their subject, as in bouncing.tests
and other_tabs.tests. They share the helpers in samples.tests, driving.tests and snapshots.tests.

The page uses Stet's look, icons, dialog, shortcuts and extra/undo. It leaves out these parts:

- **toasts,** since a refusal should stay in large type beside the map until the next touch.
- **extra/sortable,** since a trap is dragged to a place on a map, and not into a list.
- **extra/zoomable,** since a drag lays a piece here, and the whole site fits a tablet.
- **extra/data_table,** since the job list is a few sentences with no columns to sort.
- **extra/panes,** since the map and the job list need no divider for a glove to drag.
