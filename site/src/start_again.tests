import test_tabs { BrowserTab, css }
import ./helpers { ledger, open_studio, stroke }

with test_tabs

fn is_asking(tab: BrowserTab) -> Bool { tab.count(css("dialog")) == 1 }

test "one click on Start again leaves a building standing, and keeping it is the easy answer" {
  set_time_limit(2m)
  tab = open_studio()
  stroke(tab, 6, 2s)
  tab.click("Start again")
  expect ledger(tab) == ["5,350", "650", "0"]
  expect is_asking(tab) and tab.is_focused("Keep it")
  match each(0..3) {
    0 => tab.click("Keep it")
    1 => tab.press("escape")
    else => tab.press("enter")
  }

  expect not is_asking(tab) and ledger(tab) == ["5,350", "650", "0"]
  tab.reload()
  expect ledger(tab) == ["5,350", "650", "0"]
}
