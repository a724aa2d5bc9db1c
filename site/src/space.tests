// Whether Space bows or presses a button.
import test_tabs { BrowserTab, css, wait }
import ./helpers {
  after_one, after_two, bow_two_strokes, buttons, counts, finished, held, hold_button, load_save,
  lying, open_small_studio, open_studio, point_to, space_for, stroke, strokes_saved, toggle_hold,
}
import ./plate/rim

with test_tabs

fn tab_to(tab: BrowserTab, button: Str) {
  for _ in 0..40 {
    tab.press("tab")
    if tab.is_focused(button) { return }
  }

  panic("Tab never reaches {button}")
}

test "Space presses a button that has the focus, and doesn't bow" {
  tab = open_studio()
  tab.focus("From above")
  space_for(tab, 500ms)
  expect tab.attribute("From above", "aria-pressed") == "true" and tab.is_disabled("Undo")
}

test "after a click on Undo, Space bows the stroke again" {
  set_time_limit(2m)
  tab = open_studio()
  bow_two_strokes(tab)
  tab.click("Undo")
  space_for(tab, 1s)
  expect lying(tab) == after_two
}

test "Space presses Undo if Tab reached it" {
  set_time_limit(2m)
  tab = open_studio()
  bow_two_strokes(tab)
  tab_to(tab, "Undo")
  tab.press("space")
  expect lying(tab) == after_one
}

test "after a click on Hold, Space bows and the building stays held" {
  set_time_limit(2m)
  tab = open_studio()
  toggle_hold(tab, :colonnade)
  space_for(tab, 2s)
  expect lying(tab) == "873, 0, 110, 0" and held(tab) == ["Colonnade"]
}

test "after a click on How to play, Space bows, however the help was closed" {
  set_time_limit(3m)
  tab = open_studio()
  tab.click("How to play")
  expect tab.count(css("dialog")) == 1
  match each(0..4) {
    0 => tab.press("escape")
    1 => tab.click("Close")
    2 => tab.press_in("Close", "space")
    else => {
      tab.point_at(css("dialog"), -40.0, 40.0)
      tab.pointer_down()
      tab.pointer_up()
    }
  }

  space_for(tab, 2s)
  expect tab.count(css("dialog")) == 0 and lying(tab) == after_one
}

fn switched_on(tab: BrowserTab) -> List<Text> { tab.texts(css("button[aria-pressed=true]")) }

fn expect_space_to_bow(tab: BrowserTab) {
  (strokes, switches) = (strokes_saved(tab), switched_on(tab))
  point_to(tab, rim.place_of(40))
  space_for(tab, 250ms)
  expect strokes_saved(tab) == strokes + 1
  expect switched_on(tab) == switches and tab.count(css("dialog")) == 0
}

type Press = click | tap | click_after_keys

fn press_with_pointer(tab: BrowserTab, button: Str, press: Press) {
  if press == :click_after_keys { tab.focus(button) }
  if press == :tap { tab.tap(button) } else { tab.click(button) }
}

// The cities come first on the page, and change the rest, so this goes backward.
test "whichever button was last clicked or tapped, Space makes a stroke and presses nothing" {
  set_time_limit(5m)
  press = each(Press.all)
  tab = open_small_studio()
  stroke(tab, 40, 250ms)
  expect buttons(tab).size >= 18
  for button in reverse buttons(tab) {
    press_with_pointer(tab, button, press)
    if tab.count(css("dialog")) == 1 { tab.press("escape") }

    // Play for me shows as pressed until a stroke takes the bow back.
    if button == "Play for me" { press_with_pointer(tab, button, press) }
    expect_space_to_bow(tab)
  }
}

type Aside = keep_it | keep_it_by_key | clear_the_plate | dismiss | words | other_window

test "Space still bows once a dialog, a notice or another window has come between" {
  set_time_limit(5m)
  tab = open_small_studio()
  stroke(tab, 6, 2s)
  for aside in Aside.all {
    tab.click(if aside is :dismiss | :words | :other_window { "Sound" } else { "Start again" })
    match aside {
      :keep_it => tab.click("Keep it")
      :keep_it_by_key => tab.press("space")
      :clear_the_plate => tab.click("Clear the plate")
      :dismiss => {
        tab.set_storage_full(true)
        tab.click("Hold the Harbour")
        tab.set_storage_full(false)
        tab.click("Dismiss")
      }
      :words => tab.click(css(".aim"))
      :other_window => {
        tab.hide()
        tab.show()
      }
    }

    expect_space_to_bow(tab)
  }
}

test "Space doesn't press a finished city's button that was clicked, though it can't bow" {
  set_time_limit(2m)
  tab = open_small_studio()
  load_save(tab, finished(:aubade))
  tab.click("Fly over")
  tab.press("space")
  expect tab.is_visible("Land")
}

type Way = next_button | there_and_back | right_round | screen_reader | back_from_help

test "Space presses a button that the keyboard has reached, whatever was clicked before" {
  set_time_limit(3m)
  way = each(Way.all)
  tab = open_small_studio()
  tab.click(if way == :next_button { "From above" } else { "How to play" })
  tab.press("escape")
  match way {
    :next_button => tab.press("tab")
    :there_and_back => for key in ["shift+tab", "tab"] { tab.press(key) }
    :right_round => tab_to(tab, "How to play")
    :screen_reader => for button in ["Hint", "How to play"] { tab.focus(button) }
    :back_from_help => for key in ["shift+tab", "tab", "enter", "escape"] { tab.press(key) }
  }

  space_for(tab, 250ms)
  expect tab.count(css("dialog")) == 1 and tab.is_disabled("Undo")
}

test "Space presses a dialog's button after a stroke, even one that was let go in another window" {
  set_time_limit(2m)
  tab = open_small_studio()
  tab.key_down("space")
  wait(250ms)
  if each(false, true) {
    tab.hide()
    tab.show()
  } else {
    tab.key_up("space")
  }

  tab.click("How to play")
  tab.press("space")
  expect tab.count(css("dialog")) == 0
}

test "Space works a toggle that has the focus, and the game's keys outlast that toggle" {
  set_time_limit(2m)
  tab = open_studio()
  tab.press_in(hold_button(:colonnade), "space")
  expect held(tab) == ["Colonnade"] and tab.is_disabled("Undo")
  stroke(tab, 6, 2s)
  tab.press_in(hold_button(:colonnade), "space")
  expect counts(tab)[0] == "raised"
  tab.press("ctrl+z")
  expect held(tab) == ["Colonnade"]
}

test "Space that's held for the bow doesn't press a toggle that takes the focus meanwhile" {
  set_time_limit(2m)
  tab = open_studio()
  tab.key_down("space")
  wait(1s)
  toggle_hold(tab, :colonnade)
  for _ in 0..each(0, 3) { tab.key_repeat("space") }
  wait(1s)
  tab.key_up("space")
  expect held(tab) == ["Colonnade"] and counts(tab)[0] == "873 of 650"
}

test "Enter still presses a button that was clicked" {
  tab = open_studio()
  tab.click("From above")
  tab.press("enter")
  expect tab.attribute("From above", "aria-pressed") == "false"
}
