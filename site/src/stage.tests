import test_tabs { css, wait }
import ./page_helpers { hold_key, open_game, open_phone, position_of }
import ./vector { Vector }

with test_tabs

test "Monday is drawn with its shops, its door's number, the guide and five tourists" {
  tab = open_game()
  expect tab.texts(css(".shop-sign")) == ["SHOES", "CAKE", "SHOES"]
  expect tab.texts(css(".door-number")) == ["4"]
  expect tab.count(css(".figure")) == 6
  expect position_of(tab, "guide") == Vector { x: 220.0, y: 300.0 }
  expect position_of(tab, "otto") == Vector { x: 193.0, y: 300.0 }
}

test "a phone fits the page, follows the guide, and marks what's off the screen" {
  tab = open_phone()
  tab.set_frame_rate(15)
  expect not tab.overflows_horizontally(css("html"))
  expect tab.count(css(".edge-marker")) == 1 and tab.count(css(".edge-marker .goods")) == 0
  tab.key_down("right")
  wait(6s)
  expect position_of(tab, "guide").x == 789.0
  expect tab.attribute(css(".map"), "viewBox") == "519.0 0.0 540.0 640.0"
  expect tab.count(css(".edge-marker")) == 1
  expect tab.attribute(css(".edge-marker .goods"), "data-interest") == "shoes"
}

test "the map follows a window that's made narrow and then wide, and the guide stays put" {
  tab = open_game()
  tab.resize(1280, 800)
  hold_key(tab, "right", 1s)
  here = position_of(tab, "guide")
  expect here == Vector { x: 370.0, y: 300.0 }
  tab.resize(390, 800)
  expect tab.attribute(css(".map"), "viewBox") == "100.0 0.0 540.0 640.0"
  expect tab.count(css(".edge-marker")) == 1 and tab.count(css(".edge-marker .goods")) == 0
  expect tab.attribute(css(".edge-marker"), "transform") == "translate(616.0 520.0)"
  tab.resize(1280, 800)
  expect tab.attribute(css(".map"), "viewBox") == "0.0 0.0 1200.0 640.0"
  expect tab.count(css(".edge-marker")) == 0 and position_of(tab, "guide") == here
}
