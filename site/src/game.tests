// The clock, and what stops it or starts a tour over.
import test_tabs { wait }
import ./page_helpers { clock, hold_key, line_of_guide, open_game, position_of }

with test_tabs

test "the clock starts at the first move" {
  tab = open_game()
  wait(5s)
  expect clock(tab) == "1:00"
  hold_key(tab, "up", 2500ms)
  expect clock(tab) == "0:58"
}

test "a frame that stalls for a second costs only a quarter of one" {
  tab = open_game()
  tab.set_frame_rate(1)
  tab.press("space")
  wait(19s)
  expect clock(tab) == "0:56"
}

test "a pause stops the clock and the guide, and forgets a key that was let go meanwhile" {
  tab = open_game()
  tab.key_down("down")
  wait(500ms)
  tab.press("p")
  paused_at = position_of(tab, "guide")
  tab.key_up("down")
  wait(10s)
  expect tab.is_visible("Paused") and clock(tab) == "1:00"
  tab.press("p")
  wait(1s)
  expect not tab.is_visible("Paused") and clock(tab) == "0:59"
  expect position_of(tab, "guide") == paused_at
}

test "leaving the window pauses a tour, but not one that hasn't started" {
  tab = open_game()
  tab.hide()
  tab.show()
  expect not tab.is_visible("Paused")
  hold_key(tab, "down", 200ms)
  tab.hide()
  tab.show()
  expect tab.is_visible("Paused")
}

test "starting over in the middle of a door puts everything back" {
  tab = open_game()
  start = position_of(tab, "guide")
  hold_key(tab, "right", 2400ms)
  tab.press("r")
  wait(2s)
  expect position_of(tab, "guide") == start and clock(tab) == "1:00"
  expect line_of_guide(tab) == ["You", "Otto", "Kofi", "Priya", "Mabel", "Walt"]
}
