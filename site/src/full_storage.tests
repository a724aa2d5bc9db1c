// Saving while the browser's storage is full, or nearly so, and afterward.
import test_tabs { BrowserTab, wait }
import ./helpers { after_one, after_two, caption, lying, open_studio, poured, stroke }

with test_tabs

const carillon_bowed = "411, 149, 245, 6, 143, 79, 231, 389"

fn has_notice(tab: BrowserTab) -> Bool {
  tab.is_visible("Your changes couldn't be saved on this device.")
}

// There's room again afterward.
fn fail_to_save_second_stroke(tab: BrowserTab) {
  stroke(tab, 6, 2s)
  tab.set_storage_full(true)
  stroke(tab, 40, 1s)
  expect has_notice(tab) and lying(tab) == after_two
  tab.set_storage_full(false)
}

test "a tab saves again once there's room, though another has saved another city meanwhile" {
  set_time_limit(3m)
  (first, second) = (open_studio(), open_studio())
  second.click("Carillon")
  fail_to_save_second_stroke(first)
  stroke(second, 30, 1s)
  stroke(first, 30, 1s)
  expect not has_notice(first)
  first.reload()
  expect lying(first) == carillon_bowed
  first.click("Aubade")
  expect lying(first) == "raised, 0, 0, 311"
  first.click("Undo")
  expect lying(first) == after_two
}

test "a tab whose save failed follows another that saves the same city" {
  set_time_limit(3m)
  (first, second) = (open_studio(), open_studio())
  fail_to_save_second_stroke(first)
  expect lying(second) == after_one
  second.click("Undo")
  wait(250ms)
  expect lying(first) == poured and lying(second) == poured and not has_notice(first)
  expect caption(first) == "This is the city as you left it in another tab."
  first.reload()
  expect lying(first) == poured
}
