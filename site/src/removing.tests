// Page tests of the Remove tool, and that it takes the piece that he touched.
import random
import test_tabs { BoundingBox, BrowserTab, css, open_tab, wait }
import ./driving {
  drag, has_pixel, leaving, open_tablet, open_with, pick, pixel_in, point_under, prompt,
  saved_layout, store_pieces, tags, tap_middle_of, touch,
}
import ./geometry { Point }
import ./pieces { Piece }
import ./samples { berm, ditch, layout_trying, trap }
import ./snapshots { plan_and_water }

with test_tabs

test "removing a piece shows just what a site that never had it shows" {
  tab = open_with("Trap")
  touch(tab, 85, 55)
  touch(tab, 95, 63)
  other = open_tab("/", browser: "another tablet")
  other.click("Trap")
  touch(other, 95, 63)
  expect plan_and_water(tab) != plan_and_water(other)
  tab.click("Remove")
  touch(tab, 82, 51)
  expect prompt(tab) == "Trap removed, which frees 35 min."
    and plan_and_water(tab) == plan_and_water(other)
}

test "Remove takes the trap and not its ditch, and nothing from bare ground" {
  tab = open_with("Ditch")
  drag(tab, 49, 67, 27, 63)
  pick(tab, "Trap")
  touch(tab, 27, 63)
  pick(tab, "Remove")
  touch(tab, 81, 21)
  expect prompt(tab) == "There’s nothing there to remove." and tags(tab).size == 2
  touch(tab, 29, 63)
  expect tags(tab) == ["D1"]
}

test "Remove takes the trap when it's touched on the side where its ditch comes in" {
  tab = open_with("Trap")
  touch(tab, 27, 63)
  tab.click("Ditch")
  drag(tab, 49, 67, 27, 63)
  pick(tab, "Remove")
  touch(tab, 29.5, 63.5)
  expect tags(tab) == ["D1"]
}

fn open_to_remove(wanted: [Piece]) -> BrowserTab {
  tab = open_tablet(:wide)
  store_pieces(tab, wanted)
  tab.click("Remove")
  tab
}

test "where a ditch hides a berm, the ditch goes unless he taps the berm's tag" {
  set_time_limit(120s)
  lines = [berm(5, 69, 49, 69), ditch(5, 69, 49, 69)]
  tab = open_to_remove([trap(27, 63)] + if each(true, false) { lines } else { lines.reversed() })
  for (tag, said, left) in [
    (some("D1"), "Ditch removed, which frees 44 min.", "102.9 m³"),
    (none, "Ditch removed, which frees 44 min.", "102.9 m³"),
    (some("B1"), "Berm removed, which frees 22 min.", "97.4 m³"),
  ] {
    expect leaving(tab) == "97.4 m³"
    if tag is some(text) {
      tap_middle_of(tab, tab.bounding_box(css(".tag", text: text)))
    } else {
      touch(tab, 45, 69)
    }

    expect prompt(tab) == said and leaving(tab) == left
    tab.click("Undo")
    wait(500ms)
  }
}

// Each piece's tag and gauge, in the order of drawing. A tag with a gauge goes over the rest.
fn tags_from_the_bottom(tab: BrowserTab, placed: [Piece]) -> List<(Piece, BoundingBox)> {
  var lower = List<(Piece, BoundingBox)>(), upper = List<(Piece, BoundingBox)>()
  for position, piece in placed {
    tag = ":nth-child({position + 1} of .tag)"
    boxes = tab.bounding_boxes(css("{tag}, {tag} > *")).map(box => (piece, box))
    if tab.count(css("{tag} .gauge")) > 0 { upper.append(boxes) } else { lower.append(boxes) }
  }

  lower + upper
}

fn is_inside(piece: Piece, point: Point) -> Bool {
  :trap(spot) = piece else return false
  (point.x - spot.center().x).abs() < 3.0 and (point.y - spot.center().y).abs() < 3.0
}

test "a tap on a line's tag takes the trap that it's in, or else the piece whose tag is on top" {
  set_time_limit(240s)
  var dice = random.new(each(1, 2, 3)), wanted: List<Piece> = [trap(81, 47)]
  for _ in 0..8 {
    // They're short and close together, so their tags have nowhere clear to go.
    (x, y) = (76.0 + dice.float() * 10.0, 38.0 + dice.float() * 12.0)
    (east, south) = (2.0 + dice.float() * 3.0, dice.float() * 6.0 - 3.0)
    ends = (samples.spot(x - east, y - south), samples.spot(x + east, y + south))
    line: Piece = if dice.below(2) == 0 { :berm(ends.0, ends.1) } else { :ditch(ends.0, ends.1) }
    wanted.insert(dice.below(wanted.size + 1), line)
  }

  placed = layout_trying(wanted).pieces
  tab = open_to_remove(placed)
  drawn = tags_from_the_bottom(tab, placed)
  for (piece, box) in drawn {
    if piece is :trap(_) { continue }
    pixel = pixel_in(box, dice.float(), dice.float())
    point = point_under(tab, pixel)
    (on_top, _) =
      drawn.last_where(((_, other)) => has_pixel(other, pixel)) else panic("it's on a tag")
    touched = placed.first_where(other => is_inside(other, point)) else on_top
    touch(tab, point.x, point.y)
    expect saved_layout(tab)?.pieces == placed.filter(other => other != touched)
    store_pieces(tab, placed)
    wait(500ms)
  }
}
