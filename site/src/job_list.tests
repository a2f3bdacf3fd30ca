// Page tests of what the job list tells the driver.
import test_tabs { css }
import ./driving { Held, open_tablet, store_pieces }
import ./samples { ditch, full_plan }

with test_tabs

test "each job gives its pegs, and its height or depth" {
  set_time_limit(120s)
  tab = open_tablet(each(Held.wide, :tall))
  store_pieces(tab, full_plan + [ditch(77, 13, 77, 35)])
  tab.click("Job list")
  for (name, said) in [
    ("Trap 1", "Center: 7 m from the east fence, 9 m from the south. 104 cm deep"),
    ("Trap 2", "Center: 27 m from the west fence, 7 m from the south. 101 cm deep"),
    ("Berm 4", "One end: 1 m from the west fence, 9 m from the north. Other end:"),
    ("Berm 4", "Other end: 1 m from the west fence, 25 m from the south. 45 cm high."),
    ("Ditch 1", "Upper end: 23 m from the east fence, 35 m from the north. Lower end:"),
    ("Ditch 1", "Lower end: 23 m from the east fence, 13 m from the north. 40 to 113 cm deep."),
  ] {
    expect tab.texts(css("#jobs li")).any(job => job.starts_with(name) and job.contains(said))
  }

  expect tab.texts(css("#north")) == ["N"]
}
