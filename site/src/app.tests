// Page tests of the storm, and of how its water is shown.
import test_tabs { BoundingBox, becomes_true, css, open_tab, wait }
import ./driving { middle_of, open_with, prompt, strokes, tags, tint_at, touch }
import ./geometry { Point }
import ./snapshots { plan_and_water }

with test_tabs

test "each corner of the bare site has the tint of its own exit" {
  tab = open_tab("/")
  expect [tint_at(tab, 1, 1), tint_at(tab, 99, 1)] == ["gardens", "wetland"]
  expect [tint_at(tab, 1, 69), tint_at(tab, 99, 69)] == ["drain", "creek"]
}

test "the page calls itself a rough guide, and names the worst escape" {
  tab = open_tab("/")
  expect tab.has_text(css("hgroup"), "A rough guide")
  expect tab.texts(css("#headline"))
    == ["Worst escape: 39.5 m³ of muddy water runs straight into the creek."]
  expect tab.texts(css(".exit.worst")) == ["Creek 39.5 m³"]
}

test "the chosen storm's rain is all accounted for, even after a reload" {
  tab = open_tab("/")
  tab.click("Steady 20 mm")
  if each(false, true) { tab.reload() }
  expect tab.texts(css(".storms [aria-pressed=true]")) == ["Steady 20 mm"]

  // 20 mm on 7,000 m² is 140 m³, and the four exits add up to 66.4.
  expect tab.texts(css("#account h2, #account dl div"))
    == ["Rain on site 140.0 m³", "Soaks in 73.6 m³", "Held 0.0 m³", "Leaves site 66.4 m³"]
  expect tab.texts(css(".exit"))
    == ["Creek 20.1 m³", "Wetland 11.7 m³", "Storm drain 18.1 m³", "Gardens 16.5 m³"]
}

test "a touch traces a raindrop downhill to the fence" {
  tab = open_tab("/")
  touch(tab, 75, 45)
  trail = strokes(tab, ".trail")[0]
  expect trail[0] == Point(75, 45) and trail[trail.size - 1].x == 101.0
  expect prompt(tab) == "This raindrop runs straight into the creek."
  touch(tab, 21, 11)
  expect prompt(tab) == "This raindrop runs straight into the gardens next door."
}

test "the streams swell with the storm" {
  tab = open_tab("/")
  tab.click("Shower 10 mm")
  expect strokes(tab, ".size-stream").is_empty()
  tab.click("Deluge 60 mm")
  expect strokes(tab, ".size-torrent").size >= 4
}

test "watching it rain fills a trap until it spills" {
  set_time_limit(120s)
  tab = open_with("Trap")
  touch(tab, 95, 63)
  at_the_end = plan_and_water(tab)
  tab.click("Watch it rain")
  expect tags(tab) == ["T1 0%"] and tab.texts(css("#headline")) == ["Nothing has escaped yet."]
  expect becomes_true(6s, () => tab.texts(css(".play")) == ["20 of 35 mm Skip"])
  expect tags(tab) == ["T1 69%"] and tab.texts(css("#account h2")) == ["Rain on site 140.0 m³"]
  if each(true, false) { wait(5s) } else { tab.click(css(".play")) }
  expect plan_and_water(tab) == at_the_end and tab.is_visible("Watch it rain")
}

test "picking another storm ends the one that's playing" {
  tab = open_tab("/")
  tab.click("Watch it rain")
  wait(4s)
  tab.click("Shower 10 mm")
  expect tab.texts(css("#account h2")) == ["Rain on site 70.0 m³"]
    and tab.is_visible("Watch it rain")
}

test "the bars, the banner's color and a trap's tag agree with the figures" {
  tab = open_with("Trap")
  touch(tab, 95, 63)
  expect tab.count(css(".headline.to-drain")) == 1
  rain = tab.bounding_boxes(css("#account .bar div")).map(box => box.width)
  for i, volume in [113.7, 28.8, 102.5] {
    expect (rain[i] / rain.sum() * 245.0).is_near(volume, 0.5)
  }

  time = tab.bounding_boxes(css("#digger .bar div")).map(box => box.width)
  expect (time[0] / time.sum() * 240.0).is_near(205.0, 0.5)
  expect tab.bounding_box(css(".tag")).overlaps(tab.bounding_box(css(".piece-trap")))
}

test "the arrows at the fence point off the site" {
  tab = open_tab("/")
  fence = tab.bounding_box(css(".fence"))
  for arrow in tab.bounding_boxes(css(".outfall")) {
    middle = middle_of(arrow)
    expect not BoundingBox { x: middle.x, y: middle.y, width: 0.1, height: 0.1 }.overlaps(fence)
  }
}
