// Page tests that the pieces' tags don't mislead, or hide the raindrop.
import random
import test_tabs { BrowserTab, css, open_tab, wait }
import ./credit
import ./driving {
  Held, dig, drag, open_tablet, open_with, prompt, store_pieces, tags, tap_middle_of, touch,
}
import ./forecast { Forecast }
import ./samples { berm, crowded_layout, layout_trying, trap }

with test_tabs

test "of two traps that share a pond, only the one with the water has a gauge" {
  set_time_limit(120s)
  tab = open_tablet(each(Held.wide, :tall))
  tab.click("Shower 10 mm")
  dig(tab, [trap(93, 61), trap(87, 55)])
  expect tags(tab) == ["T1 15%", "T2 with T1"] and tab.texts(css("#account dd"))[1] == "7.0 m³"
  tab.click("Deluge 60 mm")
  expect tags(tab) == ["T1 Spills", "T2 with T1"] and tab.texts(css(".spilling")) == ["Spills"]
  for _ in 0..2 { tab.press("ctrl+z") }
  tab.click("Shower 10 mm")
  dig(tab, [trap(87, 55), trap(93, 61)])
  expect tags(tab) == ["T1 with T2", "T2 15%"]
}

test "a pond's one gauge is on the trap that it's named after, and its other traps say so" (
  seed: u32,
) {
  set_time_limit(120s)
  var dice = random.new(seed)
  dams = [berm(99, 45, 99, 69), berm(99, 69, 75, 69)]
  traps = List.filled_by(6, _ => trap(75.0 + dice.float() * 24.0, 45.0 + dice.float() * 24.0))
  layout = layout_trying(dams[..dice.below(3)] + traps)
  tab = open_tab("/")
  store_pieces(tab, layout.pieces)
  shown = tags(tab)
  for pond in Forecast(layout, 35).drainage.ponds {
    named = credit.maker_of(layout, pond)
    for position, piece in layout.pieces {
      if not (piece is :trap(center) and pond.patches.has(center.patch())) { continue }
      if position == named {
        expect shown[position].ends_with("%") or shown[position].ends_with("Spills")
      } else {
        expect shown[position].cut(' ').1 == "with {shown[named].cut(' ').0}"
      }
    }
  }
}

// A test can't read the page's pixels, so this goes by the order in which things are drawn.
fn is_marker_over_every_sign(tab: BrowserTab) -> Bool {
  tab.count(css(".sign ~ * .drop")) == 1 and tab.count(css(".sign ~ :has(.drop) ~ .sign")) == 0
}

test "a raindrop's marker shows over the gauge of the trap beside it" {
  set_time_limit(120s)
  tab = open_tablet(each(Held.wide, :tall))
  dig(tab, [trap(93, 61)])
  tab.click("Raindrop")
  touch(tab, 93, 55)
  expect prompt(tab) == "This raindrop spills from Trap 1, and reaches the creek."
  expect is_marker_over_every_sign(tab)
}

test "a touch on any tag or gauge puts the marker there, and on top" {
  set_time_limit(120s)
  tab = open_tablet(each(Held.wide, :tall))
  store_pieces(tab, crowded_layout(each(1, 2)).pieces)
  for label in tab.bounding_boxes(css(".tag, .tag span")) {
    tap_middle_of(tab, label)
    expect is_marker_over_every_sign(tab)
    expect tab.bounding_box(css(".sign ~ * .drop")).overlaps(label)
    wait(500ms)
  }
}

test "a berm's tag makes way for a trap at its middle" {
  tab = open_with("Berm")
  drag(tab, 7, 69, 49, 69)
  tab.click("Trap")
  touch(tab, 27, 67)
  boxes = tab.bounding_boxes(css(".tag"))
  expect not boxes[0].overlaps(boxes[1])
}
