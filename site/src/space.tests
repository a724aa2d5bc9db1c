// Whether Space bows or presses a button.
import test_tabs { BrowserTab, css, wait }
import ./helpers { after_one, after_two, bow_two_strokes, held, lying, open_studio, toggle_hold }

with test_tabs

fn hold_space(tab: BrowserTab, time: Duration) {
  tab.key_down("space")
  wait(time)
  tab.key_up("space")
}

fn tab_to(tab: BrowserTab, button: Str) {
  for _ in 0..40 {
    tab.press("tab")
    if tab.is_focused(button) { return }
  }

  panic("Tab never reaches {button}")
}

test "after a click on Undo, Space bows the stroke again" {
  set_time_limit(2m)
  tab = open_studio()
  bow_two_strokes(tab)
  tab.click("Undo")
  hold_space(tab, 1s)
  expect lying(tab) == after_two
}

test "Space presses Undo if Tab reached it" {
  set_time_limit(2m)
  tab = open_studio()
  bow_two_strokes(tab)
  tab_to(tab, "Undo")
  tab.press("space")
  expect lying(tab) == after_one
}

test "after a click on Hold, Space bows and the building stays held" {
  set_time_limit(2m)
  tab = open_studio()
  toggle_hold(tab, :colonnade)
  hold_space(tab, 2s)
  expect lying(tab) == "873, 0, 110, 0" and held(tab) == ["Colonnade"]
}

test "after a click on How to play, Space bows, however the help was closed" {
  set_time_limit(3m)
  tab = open_studio()
  tab.click("How to play")
  expect tab.count(css("dialog")) == 1
  match each(0..4) {
    0 => tab.press("escape")
    1 => tab.click("Close")
    2 => tab.press_in("Close", "space")
    else => {
      tab.point_at(css("dialog"), -40.0, 40.0)
      tab.pointer_down()
      tab.pointer_up()
    }
  }

  hold_space(tab, 2s)
  expect tab.count(css("dialog")) == 0 and lying(tab) == after_one
}
