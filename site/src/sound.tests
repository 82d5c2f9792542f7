import test_tabs
import ./player { open_page }

with test_tabs

test "a muted page stays muted" {
  set_time_limit(120s)
  tab = open_page()
  tab.click("Mute")
  tab.reload()
  tab.click("Unmute")
  expect tab.is_visible("Mute")
}
