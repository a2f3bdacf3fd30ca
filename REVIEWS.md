# Reviews

The twelve bugs below have since been fixed. The owner kept the gaps that README.md gives as limits.

## 2027-01-08, at 1a1b3e0

I drove the built page in Chromium with simulated touches and a real clock, at tablet and phone
sizes. Places are meters east and south of the north-west corner, and the storm is Heavy. "The four
traps" are placed in this order: (93, 61), (27, 63), (5, 25) and (95, 11).

**Tried, with nothing wrong:** moves by finger and mouse, with two bounces, and with the tablet
turned midway; two real tabs, one of them frozen or with a trap in hand; a browser killed after a
move; full storage; 117 berms through the job list and 117 Undos; a tick's bounce while 20 jobs are
reordered on a slowed processor; and the list's line breaks at five sizes. On 600 generated layouts,
with 1,277 moves, the water was that of a layout built afresh, the figures added up, no pond covered
the road, and each raindrop was held or escaped as its tint says. I found no fault in a proved rule.

### Bugs, worst first

1. **The bounce of a tap that closes the job list or Help removes a piece, or digs a trap.**
   - **Input:** At 1024 by 768, place the four traps, pick Remove and open the job list. Tap the map
     beside it, at pixel (256, 487), and tap there again 0.15 s later.
   - **Right:** The list closes and nothing else happens, as with a single tap. README.md says that
     a touch on the map closes the list, and that a second tap within 0.4 seconds and 4 m is ignored.
   - **Seen:** Trap 2 goes, though it wasn't drawn under the finger when he tapped. The strip says
     "Trap removed, which frees 35 min.", and 52.2 m³ leaves in place of 28.8. That's saved, and
     after a reload Undo can't bring it back.
   - With the Trap tool still picked, as it is just after placing, the same taps at pixel (208, 413)
     give "Trap 5 added: 6 × 6 m, 35 min." That's at (19, 49), where the finger had touched (33, 45).
     Both also happen at 768 by 1024, and with 0.3 s between the taps. Closing Help in this way dug
     a trap too.

2. **A tab that missed a move says "Trap removed", and the trap is still there.**
   - **Input:** Place the four traps. Another tab moves Trap 2 from (27, 63) to (33, 45), and this
     one misses that, as in the ticket's case 7 (`store_pieces(…, is_heard: false)` in a test). Tap
     (27, 63) with Remove, or tap Trap 2's bin in a job list that was already open.
   - **Right:** The strip says that another tab has changed that trap and that nothing was changed,
     as it does for a drag. Nothing was removed, and no time was freed.
   - **Seen:** "Trap removed, which frees 35 min." All four traps remain, and the digger has 1 h
     40 min left, as before.
   - Ticking Trap 2 instead says "Another tab has removed that piece.", while it's still in the list.

3. **The bounce of a move that slides off the map can change the storm.**
   - **Input:** At 1024 by 768 or 768 by 1024, place the four traps. Drag Trap 1 off the map to call
     the move off, lift over "Shower", and tap there again 0.15 s later.
   - **Right:** Still Heavy, with 28.8 m³ leaving. README.md says that a move's bounce is ignored
     outside the fence, "even if the move was called off".
   - **Seen:** The storm becomes Shower and 3.7 m³ leaves, so the plan looks far safer than it is.
     The strip doesn't mention it, and it outlasts a reload. Lifting over "Steady", "As dug",
     "Remove" or "Job list" presses that button in the same way.

4. **A bounce on "Clear" that lingers or strays takes a dug job's tick back.**
   - **Input:** At 1024 by 768, place the four traps, tick Trap 1, and tap "Clear the site". Tap
     "Clear" at pixel (615, 180), near its middle. Come down there again 0.33 s later, and stay down
     for 0.28 s.
   - **Right:** Three pieces go, and Trap 1 stays dug. README.md says that one tap, with or without
     its bounce, changes the layout once at most.
   - **Seen:** Three pieces go, and then "Trap 1 is still to dig." The lost tick is saved, so a trap
     that's in the ground can now be moved or cleared.
   - A quick bounce that lands 35 pixels to the right of (590, 170) does the same. A quick one within
     25 pixels is ignored.

### Gaps for the owner to decide

I saw each of these. README.md gives the first two, and the third looks deliberate in the code.

- **The bounce of a new piece that's called off still counts.** Place the four traps, drag a berm
  from (99, 51) off the map to Undo, lift and bounce: "Undone: Trap 4 is taken out." There's no Redo.
  After Escape, a new trap's bounce digs the trap that he had called off.
- **An unsaved tab's next save can wipe out a dug piece.** With storage full, tab A places a trap.
  Storage comes back, and tab B places (5, 25) and ticks it. A places another, and B's dug trap is
  gone from both tabs with no warning. The last ticket chose to keep this.
- **A bounce that slides 4 m is a new drag,** which README.md doesn't say. So if a glove skips while
  it carries Trap 2 over the road, at (56, 55), and slides on 0.1 s later, Trap 2 stays and a fifth
  trap is dug. If a drop on Trap 3 is refused and the bounce skids 5 m, Trap 3 moves. Does that
  count as "one drag, with or without its bounce, changes no other piece"?
- **The warning about an unreadable layout is easy to lose.** README.md says that it shows until the
  next save, but the first touch with Raindrop puts the raindrop's story in its place.

## 2027-01-08, second review, at 61b035c

The code is as it was above, so those four bugs still stand. I looked elsewhere, again in Chromium
with simulated touches and a real clock. The screen is 1024 by 768 unless it's given. "The full
plan" is the four traps, and then berms from (99, 51) to (99, 69), (99, 69) to (65, 69), (5, 69) to
(49, 69), and (1, 9) to (1, 45).

**Tried, with nothing wrong:** the keys after focus is lost, and Enter held on a bin; Undo after a
second tab opens, reloads and changes the storm; going Back to a page that missed another tab's
changes; a browser that denies storage; quick bounces on the map and Undo with the processor 20
times slower; and the job list with 60 ditches, which opens in under a second. At 22 screen sizes,
nothing that changes the layout appears under "Job list", "Help", "Clear the site" or "Keep them".
Bug 6 came from a search of generated layouts, and I then placed it on the page.

### Bugs, worst first

1. **A bounce on Undo that lingers takes back two steps.**
   - **Input:** Place the four traps, and tap Undo. Come down there again 0.15 s later, and stay
     down for 0.3 s.
   - **Right:** Only Trap 4 goes. README.md says that a tap on Undo within 0.4 seconds of the last
     is ignored, and the map ignores a bounce that lingers.
   - **Seen:** Traps 4 and 3 both go, and the strip names only Trap 3. It's saved, and there's no
     Redo.

2. **The bounce of a finger that scrolls the job list removes a piece, or ticks it as dug.**
   - **Input:** Place the full plan, and open the job list. Put a finger on Berm 1's bin, slide up
     150 pixels to scroll, rest for 0.2 s and lift. Tap where it lifted, 0.15 s later.
   - **Right:** The list scrolls, and the layout stays the same. It has to work with a glove, and he
     never tapped anything.
   - **Seen:** "Berm removed, which frees 9 min.", and 21.5 m³ leaves in place of 11.1. Scrolling
     from its "Dug" gives "Berm 1 is ticked as dug.", so "As dug" counts a berm that isn't there.
     Both also happen at 768 by 1024. A flick that's still moving does no harm.

3. **On a smaller screen, the bounce of "Close" digs a trap, changes the storm or undoes a step.**
   - **Input:** At 600 by 960, pick Trap on a bare site and open Help. Tap "Close" at pixel
     (520, 70), and tap there again 0.15 s later.
   - **Right:** The sheet closes and nothing else happens, as with a single tap.
   - **Seen:** "Trap 1 added: 6 × 6 m, 35 min.", which outlasts a reload.
   - With the four traps at 1024 by 600, tap the middle of "Close" on either sheet, and bounce
     0.15 s later, 30 pixels left and 18 down. The storm becomes Steady and is saved, so 28.8 m³
     reads as 9.8, and the strip doesn't mention it. At 390 by 844, the same taps on Help's "Close"
     give "Undone: Trap 4 is taken out."

4. **Where a ditch lies on a berm, Remove takes the one that he didn't touch.**
   - **Input:** Place a trap at (27, 63). Drag a berm from (5, 69) to (49, 69), and then a ditch from
     (5, 66) to (49, 66), which jumps onto the berm and hides it. With Remove, tap the tag "D1".
   - **Right:** The ditch goes. It's all that's drawn there, and its tag is under his finger.
   - **Seen:** "Berm removed, which frees 22 min.", and the ditch stays. If the ditch was placed
     first, a tap on "B1" removes the ditch.

5. **The job list credits a ditch's water to a berm that has been cut away.**
   - **Input:** Place the three pieces of bug 4, and open the job list.
   - **Right:** The ditch holds 10.6 m³, and the berm holds nothing. README.md says that a cut goes
     through a berm whichever came first, and removing this berm changes none of the totals.
   - **Seen:** Berm 1 "Holds 10.6 m³.", and Ditch 1 only "Works with Berm 1." If the ditch was placed
     first, the same ground reads the other way round.

6. **The job list counts a berm's spill twice, and gives more than ever reaches it.**
   - **Input:** On a bare site, drag berms from (95, 45) to (83, 65), (75, 47) to (99, 69), and
     (95, 57) to (99, 69). Open the job list.
   - **Right:** Berm 2 spills no more than the 39.5 m³ that the creek's whole side sheds. Its water
     spills into Berm 1's pond, and from there into a second pond of Berm 2's.
   - **Seen:** Berm 2 "Holds 8.5 m³ and spills 47.2 m³.", while the creek's sign says 29.2 m³. The
     totals and the headline are right. It's rare: 16 of 600,000 random layouts of up to three pieces
     had over 5 m³ spill in this way.

7. **A bouncing glove can't start "Watch it rain", or skip it.**
   - **Input:** Place the four traps. Tap "Watch it rain", and again 0.15 s later. Then start it with
     one tap, and bounce on "Skip" in the same way.
   - **Right:** The first plays the storm, and the second shows the whole storm's 28.8 m³.
   - **Seen:** The first stops at once. The second starts the storm over, with 0.2 m³ leaving.

8. **The bounce of a line that ends beyond the fence says that it was refused.**
   - **Input:** Drag a berm from (85, 65) to (106, 65), lift, and tap there again 0.15 s later.
   - **Right:** "Berm 1 added: 14 m, 7 min." stays. README.md says that a second tap within
     0.4 seconds and 4 m is ignored.
   - **Seen:** The strip changes to the refusal "That’s outside the fence.", though the berm is built.

### Gaps for the owner to decide

I saw each of these, and README.md gives none of them.

- **A line's end jumps to any other within 4 m.** So a ditch drawn 3 m uphill of a berm, as in bug 4,
  lands on it and cuts all of it away. The berm still takes 22 min, and nothing says that it's wasted.
- **A pinch on the map changes the layout.** It doesn't zoom, and its first finger counts as a drag.
  With the four traps and the Trap tool, a pinch that began on Trap 2 moved it, and 47.3 m³ left in
  place of 28.8. With Berm, it built one.
- **Undo is out of reach while the job list is open.** After "Clear", the strip says "Undo brings it
  all back.", but the button is hidden and Ctrl+Z does nothing until the list is closed.
