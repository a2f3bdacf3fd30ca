// Page tests that Remove takes the piece that he touched.
import test_tabs { BrowserTab, css, wait }
import ./driving { leaving, open_tablet, prompt, store_pieces, tap_middle_of, touch }
import ./pieces { Piece }
import ./samples { berm, ditch, trap }

with test_tabs

fn open_to_remove(wanted: [Piece]) -> BrowserTab {
  tab = open_tablet(:wide)
  store_pieces(tab, wanted)
  tab.click("Remove")
  tab
}

test "where a ditch hides a berm, the ditch goes unless he taps the berm's tag" {
  set_time_limit(120s)
  lines = [berm(5, 69, 49, 69), ditch(5, 69, 49, 69)]
  tab = open_to_remove([trap(27, 63)] + if each(true, false) { lines } else { lines.reversed() })
  for (tag, said, left) in [
    (some("D1"), "Ditch removed, which frees 44 min.", "102.9 m³"),
    (none, "Ditch removed, which frees 44 min.", "102.9 m³"),
    (some("B1"), "Berm removed, which frees 22 min.", "97.4 m³"),
  ] {
    expect leaving(tab) == "97.4 m³"
    if tag is some(text) {
      tap_middle_of(tab, tab.bounding_box(css(".tag", text: text)))
    } else {
      touch(tab, 45, 69)
    }

    expect prompt(tab) == said and leaving(tab) == left
    tab.click("Undo")
    wait(500ms)
  }
}
