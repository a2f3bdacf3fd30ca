// Snapshots of the page, to compare with another time or another tab.
import test_tabs { BrowserTab, css }

// All that the page says and draws about the layout and its water. It leaves out the strip and the
// raindrop, which a refusal or a look may change.
pub fn plan_and_water(tab: BrowserTab) -> List<Text> {
  tab.texts(css("#headline, .sign, #account, #digger")) + water_shapes(tab)
}

// The water and the raindrop's trail, with nothing that names or counts the pieces.
pub fn water_alone(tab: BrowserTab) -> List<Text> {
  tab.texts(css(".exit, .gauge, #account")) + water_shapes(tab) + trail(tab)
}

// The signs, tags and storm, which a reload keeps if the work was saved.
pub fn what_a_reload_keeps(tab: BrowserTab) -> List<Text> {
  tab.texts(css(".sign, .storms [aria-pressed=true]"))
}

// What's saved, chosen, focused, half laid, said and traced.
pub fn all_that_a_touch_can_change(tab: BrowserTab) -> List<Text> {
  saved = ["layout", "storm"].map(key => "{key}: {tab.stored(:unsent, key) else "none"}")
  chosen = tab.texts(css("[aria-pressed=true], dialog h2, button:focus:not(.play)"))
  on_map = ["#peg", "#draft", "#map:focus"].filter(part => tab.count(css(part)) > 0)
  state = saved + chosen + on_map.map(part => Text(part))

  // While it rains, the words and the trail change by themselves.
  if tab.is_visible(css(".rainfall")) { return state }
  state + tab.texts(css("#prompt, .tag")) + trail(tab)
}

fn water_shapes(tab: BrowserTab) -> List<Text> {
  shapes = [
    ".tint.held",
    ".to-creek .tint.escapes",
    ".to-creek .tint.spills",
    ".to-drain .tint.escapes",
    ".size-trickle",
    ".ponds",
  ]
  shapes.filter_map(shape => tab.attribute(css(shape), "d"))
}

fn trail(tab: BrowserTab) -> List<Text> {
  if tab.count(css(".trail")) == 0 { return [] }
  [tab.attribute(css(".trail"), "d") else panic("a trail is a path")]
}
