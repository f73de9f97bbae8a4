import test_tabs { css, open_tab, wait }
import ./page_helpers {
  clock, hold_key, line_of_guide, open_game, open_phone, position_of, text_of,
}
import ./vector { Vector }

with test_tabs

test "Space sends one tourist to the back, however long it's held" {
  tab = open_game()
  tab.key_down("space")
  tab.key_repeat("space")
  tab.key_up("space")
  expect line_of_guide(tab) == ["You", "Kofi", "Priya", "Mabel", "Walt", "Otto"]
}

test "the button names who will go, and Space after a click sends just one more" {
  tab = open_game()
  tab.click("Send Otto to the back")
  tab.press("space")
  expect line_of_guide(tab) == ["You", "Priya", "Mabel", "Walt", "Otto", "Kofi"]
  tab.press_in("Send Priya to the back", "space")
  expect line_of_guide(tab) == ["You", "Mabel", "Walt", "Otto", "Kofi", "Priya"]
}

test "reordering the line changes the forecast, and the trail leads to the right shop" {
  tab = open_game()
  hold_key(tab, "right", 1s)
  expect text_of(tab, ".cut.wanders .name") == "Mabel"
  expect (tab.attribute(css(".wanders polyline"), "points") else "").ends_with(" 220.0,106.0")
  tab.press("space")
  expect text_of(tab, ".cut .name") == "Walt" and tab.count(css(".wanders")) == 0
  expect text_of(tab, ".advice") == "This door will cut the line, but they'll all come through."
  trail = tab.attribute(css(".cut-mark polyline"), "points") else ""
  expect trail.ends_with(" 540.0,300.0 780.0,106.0")
}

test "there's no room to reorder the line inside a door" {
  tab = open_game()
  hold_key(tab, "right", 2200ms)
  wait(1s)
  expect tab.is_disabled("Send someone to the back")
  tab.press("space")
  expect line_of_guide(tab) == ["You", "Otto", "Kofi", "Priya"]
}

test "keys don't reach the game while the rules are open" {
  tab = open_game()
  start = position_of(tab, "guide")
  tab.click("How to play")
  hold_key(tab, "right", 500ms)
  tab.click("Got it")
  wait(1s)
  expect position_of(tab, "guide") == start and clock(tab) == "1:00"
}

test "muting is remembered, and M turns the sound back on" {
  tab = open_tab("/")
  tab.click("Mute")
  tab.reload()
  expect tab.attribute("Mute", "aria-pressed") == "true"
  tab.press("m")
  expect tab.attribute("Mute", "aria-pressed") == "false"
}

test "a tap sends one tourist to the back, and a finger that's on the map goes on steering" {
  is_steering = each(true, false)
  tab = open_phone()
  tab.set_frame_rate(15)
  if is_steering { tab.finger_down(css(".map"), 220.0, 490.0) }
  wait(300ms)
  tab.finger_down("Send Otto to the back", 100.0, 20.0, finger: 2)
  tab.finger_up(finger: 2)
  wait(2s)
  expect line_of_guide(tab) == ["You", "Kofi", "Priya", "Mabel", "Walt", "Otto"]
  goal = Vector { x: 220.0, y: if is_steering { 490.0 } else { 300.0 } }
  expect position_of(tab, "guide").distance_to(goal) < 11.0
}

test "a second finger pauses the game, which stays paused when both are lifted" {
  tab = open_phone()
  tab.set_frame_rate(15)
  tab.finger_down(css(".map"), 220.0, 490.0)
  wait(300ms)
  tab.finger_down("Pause", 15.0, 15.0, finger: 2)
  tab.finger_up(finger: 2)
  tab.finger_up()
  paused_at = position_of(tab, "guide")
  wait(3s)
  expect tab.is_visible("Paused") and clock(tab) == "1:00"
  tab.tap("Carry on")
  wait(1s)
  expect not tab.is_visible("Paused") and clock(tab) == "0:59"
  expect position_of(tab, "guide") == paused_at
  tab.finger_down(css(".map"), 220.0, 490.0)
  wait(300ms)
  expect position_of(tab, "guide").y > paused_at.y + 20.0
}
