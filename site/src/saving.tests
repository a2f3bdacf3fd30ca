// Page tests that the foreman's work is still there when he comes back.
import test_tabs { BrowserTab }
import ./driving { open_with, tags, touch }

with test_tabs

// A browser that's killed loses its last minute of saves, except for those in `:unsent`.
fn crash_and_reopen(tab: BrowserTab) {
  for key in tab.stored_keys(:local) { tab.store(:local, key, none, is_heard: false) }
  tab.reload()
}

test "a trap outlasts a browser that's killed" {
  tab = open_with("Trap")
  touch(tab, 95, 63)
  crash_and_reopen(tab)
  expect tags(tab) == ["T1 Spills"]
}
