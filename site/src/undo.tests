// Undoing a send, on the page. tour.tests has the rule itself.
import test_tabs { BrowserTab, becomes_true, css, wait }
import ./page_helpers {
  bring_monday_to_the_bus, clock, followers, hold_key, open_game, open_phone, pick_day, pick_tour,
  position_of, text_of,
}
import ./vector { Vector }

with test_tabs

const starting_line = "Otto, Kofi, Priya, Mabel, Walt"
const after_one_send = "Kofi, Priya, Mabel, Walt, Otto"

fn followers_after(tab: BrowserTab, key: Str) -> Text {
  tab.press(key)
  followers(tab)
}

test "Backspace undoes a send, and neither starts the clock nor stops it" {
  tab = open_game()
  expect tab.is_disabled("Undo")
  tab.press("backspace")
  wait(2s)
  expect tab.is_visible("Show me how") and clock(tab) == "1:00"
  expect followers_after(tab, "space") == after_one_send and tab.is_enabled("Undo")
  wait(1500ms)
  expect followers_after(tab, "backspace") == starting_line and tab.is_disabled("Undo")
  expect clock(tab) == "0:59"
  wait(1s)
  expect clock(tab) == "0:58"
}

test "seven sends take seven presses to undo, however long one is held" {
  tab = open_game()
  for _ in 0..7 { tab.press("space") }
  expect followers(tab) == "Priya, Mabel, Walt, Otto, Kofi"
  tab.key_down("backspace")
  for _ in 0..20 {
    wait(100ms)
    tab.key_repeat("backspace")
  }

  tab.key_up("backspace")
  expect followers(tab) == after_one_send
  expect followers_after(tab, "backspace") == starting_line
  expect followers_after(tab, "backspace") == "Walt, Otto, Kofi, Priya, Mabel"
  for _ in 0..4 { tab.press("backspace") }
  expect followers(tab) == starting_line and tab.is_disabled("Undo")
  expect followers_after(tab, "backspace") == starting_line
}

test "the advice and the scissors follow an undo at once" {
  warning = "This door will cut off Mabel, who will wander off to the shoe shop."
  tab = open_game()
  hold_key(tab, "right", 1200ms)
  expect text_of(tab, ".advice") == warning
  tab.press("space")
  expect text_of(tab, ".advice") == "This door will cut the line, but they'll all come through."
  tab.press("backspace")
  expect text_of(tab, ".advice") == warning and text_of(tab, ".cut.wanders .name") == "Mabel"
  expect tab.count(css(".cut-mark.wanders")) == 1
}

test "a send can't be undone in a door, but can after it, and after a splice" {
  tab = open_game()
  hold_key(tab, "right", 4500ms)
  expect followers_after(tab, "space") == "Kofi, Priya, Otto"
  tab.key_down("left")
  expect becomes_true(3s, () => tab.has_text(css(".advice"), "Keep holding"))
  expect tab.is_disabled("Undo") and followers_after(tab, "backspace") == "Kofi, Priya, Otto"
  expect becomes_true(5s, () => position_of(tab, "guide").x < 300.0)
  tab.key_up("left")
  hold_key(tab, "up", 1500ms)
  wait(1s)
  expect followers(tab) == "Kofi, Priya, Otto, Mabel, Walt"
  expect followers_after(tab, "backspace") == starting_line
}

test "an undo doesn't fetch a tourist who has been cut off, and works again once they rejoin" {
  tab = open_game()
  tab.press("space")
  hold_key(tab, "right", 4500ms)
  expect tab.is_enabled("Send Kofi to the back") and tab.is_disabled("Undo")
  expect followers_after(tab, "backspace") == "Kofi, Priya, Mabel"
  expect tab.texts(css(".stranded .name")) == ["Walt", "Otto"]
  hold_key(tab, "up", 1s)
  wait(6500ms)
  expect followers(tab) == after_one_send
  expect followers_after(tab, "backspace") == starting_line
}

test "Backspace in the week's field deletes a digit, and leaves the send to be undone later" {
  tab = open_game()
  tab.press("space")
  tab.click("Monday: pick a day")
  tab.type("Tour number", "42")
  tab.press("backspace")
  expect tab.value("Tour number") == "4" and followers(tab) == after_one_send
  tab.click("Close")
  expect followers_after(tab, "backspace") == starting_line
}

test "a pause keeps the sends, and Backspace waits until it's over" {
  tab = open_game()
  tab.press("space")
  tab.press("p")
  expect followers_after(tab, "backspace") == after_one_send and tab.is_visible("Paused")
  tab.press("p")
  expect followers_after(tab, "backspace") == starting_line
}

type FreshStart = start_over | same_day | sunday

test "starting over, or picking a day or a tour, forgets the sends" {
  tab = open_game()
  tab.press("space")
  tab.press("space")
  match each(FreshStart.all) {
    :start_over => tab.press("r")
    :same_day => pick_day(tab, :monday)
    :sunday => pick_tour(tab, 10)
  }

  line = followers(tab)
  expect tab.is_disabled("Undo") and followers_after(tab, "backspace") == line
}

test "there's no undo once the tour is over" {
  set_time_limit(120s)
  tab = open_game()
  bring_monday_to_the_bus(tab)
  expect text_of(tab, ".advice") == "It's time for the head count." and tab.is_disabled("Undo")
  expect followers_after(tab, "backspace") == after_one_send
}

test "a click on Undo undoes one send, and Space then sends and doesn't press it again" {
  tab = open_game()
  tab.press("space")
  tab.press("space")
  tab.click("Undo")
  expect followers(tab) == after_one_send
  expect followers_after(tab, "space") == "Priya, Mabel, Walt, Otto, Kofi"
}

test "the rules give the key for an undo" {
  tab = open_game()
  tab.click("How to play")
  expect tab.texts(css(".keys dt"))[1] == "Undo the latest send"
  expect tab.texts(css(".keys dd"))[1] == "Backspace"
}

// Each map's height was measured before there was an Undo button.
test "on a phone, Undo takes no room from the map, and leaves a steering finger in charge" {
  set_time_limit(120s)
  (width, height, map_height) =
    each((390, 800, 540.5), (800, 390, 264.2), (320, 568, 304.2), (568, 320, 194.2))
  tab = open_phone(width: width, height: height)
  tab.set_frame_rate(10)
  pick_tour(tab, 10)
  expect followers(tab) == "Yuki, Mabel, Zora, Amir, Ingrid, Bruno, Kofi, Walt"
  tab.tap("Send Yuki to the back")
  tab.tap("Send Mabel to the back")

  start = position_of(tab, "guide")
  tab.finger_down(css(".map"), start.x, start.y + 20.0)
  tab.finger_down("Undo", 15.0, 15.0, finger: 2)
  tab.finger_up(finger: 2)
  expect followers(tab) == "Mabel, Zora, Amir, Ingrid, Bruno, Kofi, Walt, Yuki"
  goal = start + Vector { y: -50.0 }
  tab.finger_move(css(".map"), goal.x, goal.y)
  expect becomes_true(1s, () => position_of(tab, "guide").distance_to(goal) < 11.0)

  map = tab.bounding_box(css(".map"))
  expect map.width == F64(width) and map.height.is_near(map_height, 0.1)
  (send, undo) = (tab.bounding_box(css(".send-back")), tab.bounding_box("Undo"))
  expect 0.0 <= send.x and send.x + send.width <= undo.x and undo.x + undo.width <= F64(width)
  expect [send, undo].all(box => map.y + map.height <= box.y and box.y + box.height <= F64(height))
}
