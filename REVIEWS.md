# Reviews

## 2027-01-08, at 1a1b3e0

I drove the built page in Chromium with simulated touches and a real clock, at tablet and phone
sizes. Places are meters east and south of the north-west corner, and the storm is Heavy. "The four
traps" are placed in this order: (93, 61), (27, 63), (5, 25) and (95, 11).

**Tried, with nothing wrong:** moves by finger and mouse, with two bounces, and with the tablet
turned midway; two real tabs, one of them frozen or with a trap in hand; a browser killed after a
move; full storage; 117 berms through the job list and 117 Undos; a tick's bounce while 20 jobs are
reordered on a slowed processor; and the list's line breaks at five sizes. On 600 generated layouts,
with 1,277 moves, the water was that of a layout built afresh, the figures added up, no pond covered
the road, and each raindrop was held or escaped as its tint says. I found no fault in a proved rule.

### Bugs, worst first

1. **The bounce of a tap that closes the job list or Help removes a piece, or digs a trap.**
   - **Input:** At 1024 by 768, place the four traps, pick Remove and open the job list. Tap the map
     beside it, at pixel (256, 487), and tap there again 0.15 s later.
   - **Right:** The list closes and nothing else happens, as with a single tap. README.md says that
     a touch on the map closes the list, and that a second tap within 0.4 seconds and 4 m is ignored.
   - **Seen:** Trap 2 goes, though it wasn't drawn under the finger when he tapped. The strip says
     "Trap removed, which frees 35 min.", and 52.2 m³ leaves in place of 28.8. That's saved, and
     after a reload Undo can't bring it back.
   - With the Trap tool still picked, as it is just after placing, the same taps at pixel (208, 413)
     give "Trap 5 added: 6 × 6 m, 35 min." That's at (19, 49), where the finger had touched (33, 45).
     Both also happen at 768 by 1024, and with 0.3 s between the taps. Closing Help in this way dug
     a trap too.

2. **A tab that missed a move says "Trap removed", and the trap is still there.**
   - **Input:** Place the four traps. Another tab moves Trap 2 from (27, 63) to (33, 45), and this
     one misses that, as in the ticket's case 7 (`store_pieces(…, is_heard: false)` in a test). Tap
     (27, 63) with Remove, or tap Trap 2's bin in a job list that was already open.
   - **Right:** The strip says that another tab has changed that trap and that nothing was changed,
     as it does for a drag. Nothing was removed, and no time was freed.
   - **Seen:** "Trap removed, which frees 35 min." All four traps remain, and the digger has 1 h
     40 min left, as before.
   - Ticking Trap 2 instead says "Another tab has removed that piece.", while it's still in the list.

3. **The bounce of a move that slides off the map can change the storm.**
   - **Input:** At 1024 by 768 or 768 by 1024, place the four traps. Drag Trap 1 off the map to call
     the move off, lift over "Shower", and tap there again 0.15 s later.
   - **Right:** Still Heavy, with 28.8 m³ leaving. README.md says that a move's bounce is ignored
     outside the fence, "even if the move was called off".
   - **Seen:** The storm becomes Shower and 3.7 m³ leaves, so the plan looks far safer than it is.
     The strip doesn't mention it, and it outlasts a reload. Lifting over "Steady", "As dug",
     "Remove" or "Job list" presses that button in the same way.

4. **A bounce on "Clear" that lingers or strays takes a dug job's tick back.**
   - **Input:** At 1024 by 768, place the four traps, tick Trap 1, and tap "Clear the site". Tap
     "Clear" at pixel (615, 180), near its middle. Come down there again 0.33 s later, and stay down
     for 0.28 s.
   - **Right:** Three pieces go, and Trap 1 stays dug. README.md says that one tap, with or without
     its bounce, changes the layout once at most.
   - **Seen:** Three pieces go, and then "Trap 1 is still to dig." The lost tick is saved, so a trap
     that's in the ground can now be moved or cleared.
   - A quick bounce that lands 35 pixels to the right of (590, 170) does the same. A quick one within
     25 pixels is ignored.

### Gaps for the owner to decide

I saw each of these. README.md gives the first two, and the third looks deliberate in the code.

- **The bounce of a new piece that's called off still counts.** Place the four traps, drag a berm
  from (99, 51) off the map to Undo, lift and bounce: "Undone: Trap 4 is taken out." There's no Redo.
  After Escape, a new trap's bounce digs the trap that he had called off.
- **An unsaved tab's next save can wipe out a dug piece.** With storage full, tab A places a trap.
  Storage comes back, and tab B places (5, 25) and ticks it. A places another, and B's dug trap is
  gone from both tabs with no warning. The last ticket chose to keep this.
- **A bounce that slides 4 m is a new drag,** which README.md doesn't say. So if a glove skips while
  it carries Trap 2 over the road, at (56, 55), and slides on 0.1 s later, Trap 2 stays and a fifth
  trap is dug. If a drop on Trap 3 is refused and the bounce skids 5 m, Trap 3 moves. Does that
  count as "one drag, with or without its bounce, changes no other piece"?
- **The warning about an unreadable layout is easy to lose.** README.md says that it shows until the
  next save, but the first touch with Raindrop puts the raindrop's story in its place.
