// Page tests of how much Undo takes back, and what it says.
import ./driving { dig, drag, open_tablet, prompt }
import ./samples { four_traps }

with test_tabs

test "the strip says what each Undo took back" {
  set_time_limit(120s)
  tab = open_tablet(:wide)
  tab.click("Berm")
  drag(tab, 11, 41, 21, 41)
  dig(tab, four_traps[..2])
  for button in ["Job list", "Remove Trap 1", "Clear the site", "Clear", "Close"] {
    tab.click(button)
  }

  for said in [
    "the 2 cleared pieces are back",
    "Trap 1 is back",
    "Trap 2 is taken out",
    "Trap 1 is taken out",
    "Berm 1 is taken out",
  ] {
    tab.press("ctrl+z")
    expect prompt(tab) == "Undone: {said}."
  }
}
