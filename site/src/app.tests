import test_tabs { becomes_true, css, wait }
import ./page_helpers { hold_key, open_game, position_of }

with test_tabs

test "the README's first tour wins Monday, whether the player is quick or slow" {
  set_time_limit(120s)
  (door_time, thinking_time) = each((4500ms, 0s), (6s, 2s), (10s, 5s))
  tab = open_game()
  tab.set_frame_rate(10)
  tab.press("space")
  tab.point_at(css(".map"), 540.0, 300.0)
  tab.pointer_down()
  wait(door_time)
  tab.pointer_up()
  expect tab.texts(css(".stranded .name")) == ["Walt", "Otto"]

  wait(thinking_time)
  tab.point_at(css(".map"), 780.0, 140.0)
  tab.pointer_down()
  expect becomes_true(10s, () => tab.is_visible("5 of 5"))
  tab.pointer_up()

  wait(thinking_time)
  tab.point_at(css(".map"), 960.0, 520.0)
  tab.pointer_down()
  expect becomes_true(10s, () => tab.is_visible("All aboard!"))
  expect tab.is_visible("5 of 5 counted at the bus")
}

test "the door turns while she pushes it, and she comes out with the line cut in two" {
  tab = open_game()
  hold_key(tab, "right", 2400ms)
  wait(100ms)
  stalled = tab.attribute(css(".wings"), "transform")
  wait(1s)
  expect tab.attribute(css(".wings"), "transform") == stalled
  hold_key(tab, "right", 2s)
  expect tab.attribute(css(".wings"), "transform") == "rotate(-180.0)"
  expect tab.count(css(".ribbon")) == 2
  expect position_of(tab, "priya").x > 600.0 and position_of(tab, "mabel").x < 480.0
}

test "a stranded leader thinks of their interest, until the guide comes back into view" {
  tab = open_game()
  expect tab.count(css(".thought")) == 0
  hold_key(tab, "right", 3500ms)
  expect tab.attribute(css(".thought .goods"), "data-interest") == "shoes"
  hold_key(tab, "left", 3500ms)
  tab.key_down("up")
  expect becomes_true(2s, () => tab.count(css(".noticing")) == 1)
  tab.key_up("up")
  wait(500ms)
  expect tab.count(css(".thought")) == 0 and tab.count(css(".ribbon")) == 1
}

test "random clicks and keys never break the page" {
  set_time_limit(120s)
  tab = open_game()
  tab.set_frame_rate(5)
  tab.run_random_steps(60)
  expect tab.count(css(".figure[data-name=guide]")) == 1
}
