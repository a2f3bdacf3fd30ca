// Page tests of what would happen if it rained now.
import random
import test_tabs { BrowserTab, becomes_true, css, open_tab }
import ./driving { Held, leaving, open_tablet, prompt, store_pieces, tags, tick, touch }
import ./samples { crowded_layout, full_plan, trap }
import ./snapshots { water_alone }

with test_tabs

fn chosen(tab: BrowserTab) -> List<Text> {
  tab.texts(css(":is(.tools, .scopes) [aria-pressed=true]"))
}

test "as dug, only the dug trap catches water, and it keeps its name" {
  set_time_limit(120s)
  tab = open_tablet(each(Held.wide, :tall))
  store_pieces(tab, full_plan)
  tick(tab, "Trap 3")
  for button in ["Ditch", "As dug"] { tab.click(button) }
  expect tab.texts(css("#headline"))
    == ["Worst escape as dug: 39.5 m³ of muddy water runs straight into the creek."]
  expect tab.texts(css("#account dd")) == ["113.7 m³", "28.8 m³", "102.5 m³"]
  expect tags(tab) == ["T1", "T2", "T3 Spills", "T4", "B1", "B2", "B3", "B4"]
  expect tab.count(css("#works .planned")) == 7
  touch(tab, 15, 21)
  expect prompt(tab) == "This raindrop spills from Trap 3, and reaches the gardens next door."
  tab.click("Undo")
  expect prompt(tab) == "Undone: Trap 3’s tick is taken back."
  expect tags(tab).size == 8 and leaving(tab) == "131.3 m³"
  expect chosen(tab) == ["Raindrop", "As dug"]
  tab.click("Berm")
  expect chosen(tab) == ["Berm", "Whole plan"] and leaving(tab) == "11.1 m³"
}

test "Raindrop keeps the view, but the switch, a tool's key or a reload ends it" {
  tab = open_tab("/")
  for button in ["As dug", "Raindrop"] { tab.click(button) }
  expect chosen(tab) == ["Raindrop", "As dug"]
  match each("switch", "key", "reload") {
    "switch" => tab.click("Whole plan")
    "key" => tab.press("5")
    else => tab.reload()
  }

  expect chosen(tab)[1] == "Whole plan"
}

test "a trap in another's pond names it as the plan does, and says nothing until it's dug" {
  tab = open_tablet(:wide)
  traps = [trap(5, 25), trap(93, 61), trap(87, 55)]
  dams = full_plan[4..6]
  tab.click("As dug")
  store_pieces(tab, traps + dams, dug: traps[1..])
  expect tags(tab)[2] == "T3 with T2"
  store_pieces(tab, [trap(97, 65)] + dams, dug: dams)
  expect driving.covers(tab, ".ponds", 97, 65) and tags(tab) == ["T1", "B1", "B2"]
}

test "the job list and the digger's time read the same in both views" {
  set_time_limit(120s)
  tab = open_tablet(:wide)
  store_pieces(tab, full_plan, dug: [full_plan[2]])
  said = ["Whole plan", "As dug"].map(scope => {
    tab.click(scope)
    time = tab.texts(css("#digger"))
    tab.click("Job list")
    jobs = tab.texts(css("#job-list"))
    tab.click("Close")
    time + jobs
  })

  expect said[0] == said[1]
}

test "watching it rain fills only what's dug" {
  set_time_limit(120s)
  tab = open_tablet(:wide)
  store_pieces(tab, [trap(27, 63), trap(95, 63)], dug: [trap(95, 63)])
  for button in ["As dug", "Watch it rain"] { tab.click(button) }
  expect becomes_true(6s, () => tab.texts(css(".play")) == ["20 of 35 mm Skip"])
  expect tags(tab) == ["T1", "T2 69%"]
}

test "as dug, a crowded site shows the water of one with just those pieces" {
  set_time_limit(120s)
  seed: u32 = each(1, 2, 3, 4)
  var dice = random.new(seed)
  placed = crowded_layout(seed).pieces
  dug = placed.filter(_ => dice.below(2) == 0)
  (tab, other) = (open_tab("/"), open_tab("/", browser: "another tablet"))
  store_pieces(tab, placed, dug: dug)
  store_pieces(other, dug)
  tab.click("As dug")
  for page in [tab, other] { touch(page, 75, 45) }
  expect water_alone(tab) == water_alone(other)
  tab.click("Whole plan")
  expect water_alone(tab) != water_alone(other)
}

test "the switch pushes no button off a tablet's screen" {
  (width, height) = each((1024, 700), (768, 1024))
  tab = open_tab("/")
  tab.resize(width, height)
  expect tab.bounding_boxes(css("button")).all(box => box.y + box.height <= F64(height))
}
