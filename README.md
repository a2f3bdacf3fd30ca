# Before the Rain

Rain is due tonight, and you have a stripped building site and four hours of digger time. This page
shows where muddy water would still escape as you lay berms, cut ditches and dig sediment traps.
The site is made up, and the flow model is a rough guide, not an engineer's design.

It's written in Stet, whose pages are experimental. It has no server, and has only been tried in
Chromium, with simulated touches. Nobody has yet tried it in real sun or a real glove.

    stet run --watch    # serves the page, and prints its address
    stet test           # runs the tests, most of the page's in Chromium
    stet prove          # proves the claims

## Using it

- **Read the big sentence.** It names the worst escape: the place that gets the most muddy water.
- **Read the ground.** It has the color of the sign that its runoff reaches. Green is held on site,
  and stripes are caught by something that then spills.
- **Keep off the haul road.** Its clear lane is 5 m wide, with paler shoulders out to 8 m. A piece
  may reach onto a shoulder, but only its tag, or a refused preview, shows on the lane.
- **Raindrop** is the first tool. Touch any spot to trace a drop downhill. Its marker shows above
  every tag.
- **Berm, Ditch and Trap.** Tap both ends of a line or drag it, and tap once for a trap. The water
  follows while your finger is down. Lift to build, or slide off the map to call it off.
- **Drag a trap to move it,** with the Trap tool. A touch that begins inside a trap picks it up once
  the finger has gone 4 m. From then on it's centered under the finger, as near as the fence allows.
  - It keeps its name and its turn in the order of placing, and takes no more digger time. No other
    piece moves. It may overlap its own old ground, but not the road or another trap.
  - A move is saved, and is one step for Undo. Dropping it on its old center changes nothing, and
    whatever calls off a new piece calls off a move.
  - If another tab has meanwhile moved or removed the trap, nothing changes, and the strip says so.
- **Read a trap's tag** for how full it is. Where traps share a pond, the deepest names it and has
  the gauge, and the others read like "with T1".
- **Remove** and **Undo** take pieces back, and the strip under the map says what was undone.
  - A tap on a line's tag takes that line, unless the finger is inside a trap. Where tags overlap,
    the one on top counts. Anywhere else that a ditch lies over a berm, the ditch goes, whichever
    was placed first.
- The **job list** is for the digger's driver. On a tablet, the whole site stays in view beside it.
  - **Where and how deep.** Each job gives its pegs: a trap's center, or a line's ends, a ditch's
    upper end first. They're measured from the nearer fence each way, and a tie goes to north, which
    the map marks. Heights and depths are centimeters from the bare ground, rounded up, as if the
    piece were alone. No line ends between a number and its unit.
  - **What first.** Starting from what's dug, the next job is the one that most cuts the liters
    leaving the site per minute, over the whole storm. Ties go to the earlier placed. With over 20
    to dig, they're in the order of placing, and the list says so. Each shows when it's finished,
    what would leave if work stopped there, and "Makes it worse" if that's more than before it.
  - **What it holds.** A stretch of berm that a ditch or a trap has cut away earns it no credit,
    here, in the big sentence or in a raindrop's story. One that's wholly cut away "Holds no water
    of its own." A pond's spill doesn't count for its piece if it runs on into another of that
    piece's ponds, directly or through ponds that spill in their turn.
  - **Dug** ticks a job off, in any order, or takes the tick back. Each is a step for Undo, and is
    saved with the layout. Dug jobs come last, in the order of placing.
  - **Clear the site** asks first, saying how many undug pieces would go, and takes no others.
    Closing the question keeps them, and it closes if another tab changes them.
- **If another tab has meanwhile moved or removed a piece,** Remove, its bin and its tick change
  nothing, and the strip says that another tab has changed it.
- **Dug is dug.** A dug piece is never moved, removed or cleared until its tick is taken back.
- **As dug** shows the water of just the dug pieces, under the names that they have in the whole
  plan. It picks Raindrop, and any other tool returns to **Whole plan**, in which the page always
  opens. The job list and the digger's time read the same in both.
- **Pick a storm,** and **Watch it rain** to see the traps fill and spill.
- **A glove's bounce does nothing, anywhere on the page.** That's a touch which comes down within
  0.4 seconds of a finger's lifting, and within 40 pixels of where it lifted, however long it stays
  down. Between two touches on the map, with no sheet open, the distance is 4 m.
  - It doesn't start the 0.4 seconds again, unless it slides. One that slides may scroll a sheet,
    but not push it shut, or become a new drag on the map after 4 m.
  - The mouse and the keys are outside this rule.

The layout and the storm are saved in the browser, and outlast a crash. If a save fails, he can
keep working, and "Not saved on this device" shows under the map and at the top of an open sheet. It
can't be dismissed, and goes only once both are saved. Each is saved again when he next changes it.
Help lists the keys.

## The rules that it keeps

These are proved for every layout and storm. A proof says nothing of a call that panics or never
ends, and those about the page assume that it runs as Stet's experimental model says.

The rules share three gaps, which are only tested:

- **From the finger to the rule.** That the page asks about the piece and place that he touched, and
  uses the layout and storm that he sees.
- **From the rule to the screen.** All that's drawn or said, including the reason for a refusal, and
  whether the strip is right about what changed.
- **Storage and Undo.** That the layout which a tab reads is the latest, that the browser holds what
  was saved, and all that Undo does. The rules about saves leave Undo out.

### The water

- **All the rain is accounted for.** Soaked in, held and escaped add up to what fell, to the liter,
  and none is negative. No pond holds more than its capacity, or spills before it's full. A
  forecast's water always comes from its own layout and storm. Just how much a patch sheds is only
  tested.
- **The rounded figures add up too, and none is negative.** "Held" and "Leaves site" are never too
  low. "Soaks in" is never too high, and is low by at most 99 liters for each pond and each of the
  four exits. "Leaves site" is the sum of the exits' figures, and with up to 80 ponds, "Held" is the
  sum of theirs. The share caught is never 100% while anything escapes.
- **No exit gets more water than the one that's picked as the worst.**
- **Removing a piece gives exactly the forecast of a layout that never had it.**
- **Moving a trap gives exactly the forecast and the jobs of a layout that had it there from the
  start.**
- **"As dug" has exactly the water of a layout with just the dug pieces.**

### The pieces

- **Nothing blocks the haul road.** No piece takes up a patch of the road, and the road's ground is
  never raised or dug. The road is every patch whose middle is within 4 m of its center line. A trap
  takes up three patches by three. A line takes up an unbroken run of the patches that it crosses,
  and may take one whose corner it clips. That this leaves a clear lane 5 m wide, and that no pond
  covers the road, are only tested.
- **A refused placement leaves the layout as it was.** A piece is refused exactly when it has a patch
  of the road, is a line under 4 m, repeats a line, is a trap that shares a patch with a trap, or
  would take the digger past four hours. The preview under a finger follows the same rule. A line's
  length, and how long each piece takes, are only tested.
- **No layout breaks those rules,** so none has more than 120 pieces. For a saved layout, they're
  checked at run time, as it's read.
- **A move changes only that trap's place.** The other pieces, the ticks, the order of placing and
  the digger's time stay the same. It's refused exactly when the trap is gone or dug, or would have
  a patch of the road or of another trap, and the layout is then as it was. The preview follows the
  same rule.
- **A touch anywhere in a trap picks that trap,** to move or to remove. Outside a trap, a touch on a
  line's tag picks the piece of the top tag there. Finding the tags under a finger and their order,
  and which piece any other touch removes, are only tested.
- **The job list has every piece exactly once.**

### What's saved

- **Each save makes one allowed change** to the layout that the tab has just read. It adds a piece,
  moves a trap, takes pieces out or changes ticks. So a refused piece or move is never saved.
- **Placing, moving, removing and ticking each save the change that was asked for,** unless it's
  refused, or is a move or a tick with nothing to change. A removal is refused exactly when the
  piece is gone or dug. That they save nothing else as well, even after a refusal, is only tested.
- **A save never moves, removes or clears a piece that its tab knows is dug.** A tab with unsaved
  work doesn't know of another's ticks, so its save can lose a piece that was ticked there.
- **Clearing always asks first, and needs a yes.** It takes exactly the pieces that were counted for
  the question, less any that have been ticked since. Counting them, and that a bounce of the tap
  that asked never answers it, are only tested.

### Only tested

- **How high and deep the pieces are,** and that they change no ground but their own.
- **Which way the water goes.** On generated layouts, the ponds, their capacities and each exit's
  share match slow models, and a raindrop ends where its tint says.
- **Which piece is credited with a pond, and what it's said to spill.** On generated layouts, a berm
  is credited only where it still stands, and no piece spills more than reaches it.
- **The jobs' order, and each one's figure for stopping there.** On generated layouts, they match a
  slow model that builds a site with just those pieces.
- **All that the page draws and says.** Page tests read back the sentence, figures, bars, tints and
  pieces. They also try cut-off touches, a second finger, double taps, a simulated crash, and storage
  that's full or holds a layout that breaks a rule. Long sessions of building, moving, ticking,
  removing and undoing are compared with a plain list, while another tab changes the layout too. The
  tests can't read pixels, so they check how the lane is masked and what order the marker is drawn
  in. How those look, and that the job list doesn't dim the map, have only been checked by eye.
- **That a tap, a drag or a scroll does the same with a bounce as without one.** Sessions of them on
  four screens are each followed by a bounce that strays and lingers. The tests' clock stands still
  while the page works, so a bounce during a slow reordering was only tried by hand.
- **That work which wasn't saved is never shown without the warning.** Sessions in which storage
  comes and goes are compared with what a reload shows.
- **That lifting a finger gives just what was shown under it.**

## Limits

- A hollow with several dips fills as one pond, from its lowest point, so a raindrop can be drawn
  climbing between them.
- A berm is 45 cm high everywhere, so a trickle can cross it on steep ground. The ground falls that
  steeply near (93, 3), near (37, 13) and around the stockpile at (87, 28), in meters east and south
  of the north-west corner.
- The job list's order looks only one job ahead. So it can miss two jobs that only pay off together,
  and isn't always the best order for the whole afternoon.
- The page waits while the list is put in order, on opening it and after each change. With 20 jobs
  to dig, that took a second on a desktop, and four with the processor slowed to a quarter.
- There's no Redo, and Undo's history isn't saved.
- The tags of crowded pieces may overlap.
- A glove's bounce is taken to come within 0.4 seconds, which is untried with a real glove.
- A bounce stops a list that's still gliding after a flick, since the browser does that itself.
- A bounce that slides 4 m on the map is a new drag.
- A line's end jumps to another within 4 m, even onto a berm. A ditch that lands there cuts it away.
- A pinch doesn't zoom, and its first finger drags.
- Undo waits until the job list is closed.
- The next message replaces the warning about an unreadable layout.
- An unsaved tab's next save replaces another tab's work.

## Decisions that the brief left open

- The site is 100 m by 70 m, in 2 m patches. Soil soaks up 5 mm and sheds 60% of the rest, and the
  road soaks up 1 mm and sheds 90%. Each patch drains to its steepest neighbor.
- Pieces only reshape the ground. So a berm below a trap makes it hold more, and a ditch out of one
  makes it hold less. A cut goes through a berm, whichever came first.
- A hollow that's under 1.5 m³ holds nothing. Nothing washes out or silts up, and what spills still
  counts as muddy.
- A berm takes half a minute a meter, a ditch a minute, and a trap 35 minutes.
- Some of the road's runoff always leaves by the gate, so no layout catches 100%.
- Held and escaped volumes are shown rounded up to 0.1 m³, so that no leak reads as nothing. "Soaks
  in" takes up the difference, so the figures add up as shown. If there were ever so many ponds
  that it would go below zero, "Held" would be rounded up by less.
- A saved layout that breaks a rule isn't loaded at all, and the strip says so while it has nothing
  else to say. At the next save, its text is kept under the key "layout.unread".
- A tab with unsaved work keeps it when another tab saves, and its own next save replaces the other's.
  That goes for ticks too: such a tab doesn't see the other's, so its save can lose them, along with
  a piece that only the other had ticked.
- A touch is on the map only if it came down there, and hasn't slid off. A bounce that has become a
  drag, or that the browser has taken for a scroll, has a bounce of its own when it lifts.
- Some other quick presses are ignored, from a finger or a mouse. One is a second on the map within
  0.4 seconds and 4 m of the first. Another is one anywhere on Undo within 0.4 seconds of the last
  that counted. The Undo key never is, and nor is Enter on that button. After a press on a tick, the
  list's ticks, bins and "Clear the site" take none until 0.4 seconds after it's redrawn. Enter on a
  tick always counts.
- A dug piece has a tick on its tag and a solid edge, and a planned one has a broken edge. In the
  list, a dug job's bin is disabled.
- The job list is still a sheet, so a touch on the map closes it. On a phone it covers the map.
- The order and "Makes it worse" go by exact liters, but a job's figure is rounded as "Leaves site"
  is. So a job can make it worse without its figure going up.
- A dug trap can be dragged, but the move is refused, as removing it is: the hole is in the ground.
- While a move would be refused, the trap and its water show in their old place, with a red square
  under the finger. A drop on the old center says "Trap 1 stays where it was."
- A mouse's quick click after a move is ignored outside the fence and on Undo too, and even if the
  move was called off.
- A touch outside the fence is inside no trap, so a drag from there places a new one.
- A gauge or a tick is part of its tag, so a gauge that covers a line's tag takes the trap. With no
  line's tag under the finger, Remove goes by the nearest piece. A ditch lies over a berm where it's
  drawn under the finger, or over the berm's middle beside the finger.
- A trap is known by its center. So if another tab takes it away and puts a trap on that very
  center, a drag moves that one.
- If another tab has already made the same tick, the strip still says "Trap 1 is ticked as dug.",
  since it is. Nothing is saved, and there's no step for Undo.
- Pieces are numbered in the order of placing, so removing Trap 1 renames Trap 2.

## The code

It's all in site/src, and each list is in the order to read it.

| Part | Files |
|-|-|
| Rules, with no vars or views | geometry, grid, terrain, pieces, layout, earthworks, drainage, survey, runoff, forecast |
| Words, shapes and gestures, also pure | figures, schedule, report, frame, outlines, paths, streams, gesture |
| State | plan, weather, glove, hand, keyboard |
| Views | app, site_map, scenery, tints, water, works, signs, toolbar, unsaved, panels, job_list, help |

The claims about the whole page are at the top of app.stet, and proofs/ has the lemmas about lines.

It uses Stet's look, icons, dialog, shortcuts and extra/undo. It leaves out these parts:

- **toasts,** since a refusal should stay in large type beside the map until the next touch.
- **extra/sortable,** since a trap is dragged to a place on a map, and not into a list.
- **extra/zoomable,** since a drag lays a piece here, and the whole site fits a tablet.
- **extra/data_table,** since the job list is a few sentences with no columns to sort.
- **extra/panes,** since the map and the job list need no divider for a glove to drag.
