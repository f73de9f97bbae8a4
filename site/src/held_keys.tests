import test_tabs { css, wait }
import ./page_helpers { clock, hold_key, open_game, position_of }
import ./vector { Vector }

with test_tabs

test "the guide walks while a key is held, and stops when it's let go" {
  (key, way) = each(
    ("right", Vector { x: 1.0 }),
    ("left", Vector { x: -1.0 }),
    ("up", Vector { y: -1.0 }),
    ("down", Vector { y: 1.0 }),
    ("d", Vector { x: 1.0 }),
    ("a", Vector { x: -1.0 }),
    ("w", Vector { y: -1.0 }),
    ("s", Vector { y: 1.0 }),
  )
  tab = open_game()
  start = position_of(tab, "guide")
  hold_key(tab, key, 400ms)
  wait(200ms)
  expect position_of(tab, "guide").distance_to(start + way * 60.0) < 6.0
}

test "opposite keys cancel out but start the clock, and two keys for one way count as one" {
  tab = open_game()
  tab.key_down("left")
  tab.key_down("right")
  wait(2500ms)
  expect tab.count(css(".briefing")) == 0 and clock(tab) == "0:58"
  expect position_of(tab, "guide") == Vector { x: 220.0, y: 300.0 }

  tab.key_up("left")
  hold_key(tab, "d", 500ms)
  expect position_of(tab, "guide") == Vector { x: 295.0, y: 300.0 }
  wait(500ms)
  expect position_of(tab, "guide") == Vector { x: 370.0, y: 300.0 }
}

test "neither a key with Ctrl or Alt nor a right click walks the guide or starts the clock" {
  tab = open_game()
  for (modifier, key) in [("ctrl", "d"), ("alt", "down")] {
    tab.key_down(modifier)
    hold_key(tab, key, 1s)
    tab.key_up(modifier)
  }

  tab.right_click(css(".map"))
  wait(2s)
  expect position_of(tab, "guide") == Vector { x: 220.0, y: 300.0 }
  expect tab.count(css(".briefing")) == 1 and clock(tab) == "1:00"
}
