import test_tabs { BrowserTab, becomes_true, css }
import ./page_helpers { hold_key, open_game, pick_day, position_of, text_of }

with test_tabs

fn corners_of(tab: BrowserTab, selector: Str) -> List<Vector> {
  drawn = tab.attribute(css(selector), "points") else panic("there's no such shape")
  drawn.words().list().filter_map(pair => {
    (x, y) = pair.cut(',')
    Vector { x: try x.to_float(), y: try (try y).to_float() }
  })
}

test "the pool of light moves with the guide, and is cut short by the shops" {
  tab = open_game()
  hold_key(tab, "up", 1s)
  umbrella = position_of(tab, "guide")
  outline = corners_of(tab, ".sight")
  expect outline[0].distance_to(umbrella).is_near(165.0, 0.2)
  expect outline.map(corner => corner.y).min() == 80.0
}

test "the ribbon joins the line in its present order" {
  tab = open_game()
  tab.press("space")
  hold_key(tab, "down", 1s)
  order = ["guide", "kofi", "priya", "mabel", "walt", "otto"]
  expect corners_of(tab, ".ribbon") == order.map(name => position_of(tab, name))
}

test "a leader comes out of a door seeing stars" {
  tab = open_game()
  tab.set_frame_rate(20)
  tab.press("space")
  hold_key(tab, "right", 3s)
  expect tab.count(css(".dizzy")) == 0
  tab.key_down("right")
  expect becomes_true(3s, () => tab.count(css(".dizzy")) == 3)
}

test "a door for two chops Friday's line into several pieces, and the advice counts them" {
  tab = open_game()
  tab.set_frame_rate(10)
  pick_day(tab, :friday)
  tab.press("space")
  hold_key(tab, "down", 400ms)
  tab.key_down("right")
  expect becomes_true(6s, () => tab.has_text(css(".advice"), "pieces"))
  expect tab.count(css(".line")) == 3
  expect text_of(tab, ".advice") == "The group is in 3 pieces. Show your umbrella to each leader."
}
