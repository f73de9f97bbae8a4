import test_tabs { becomes_true, css, open_tab, wait }
import ./days { Day }
import ./page_helpers {
  clock, followers, hold_key, line_of_guide, open_game, overlap, pick_day, pick_tour, position_of,
  text_of,
}
import ./planner { dead_end_doors }
import ./sundays

// A tour as its demonstration leaves it.
fn demonstrated(take tour: Tour) -> Tour {
  var demonstration = Demonstration()
  while tour.ending is none { _ = demonstration.play(edit tour, step) }
  tour
}

test "a demonstration earns three stars, and takes the very same time at any frame rate" {
  set_time_limit(120s)
  day = each(Day.all)
  usual = demonstrated(day.tour())
  expect usual.ending == :all_aboard and usual.seconds <= F64(day.par)
  for (short, long) in [(0.007, 0.007), (0.0166, 0.0168), (0.0, 0.25)] {
    var tour = day.tour(), demonstration = Demonstration(), watched = 0.0
    while tour.ending is none {
      expect tour.seconds.is_near(watched, step)
      for frame in [short, long] { _ = demonstration.play(edit tour, frame) }
      watched += short + long
    }

    expect tour.seconds == usual.seconds and tour.party == usual.party
  }
}

test "a demonstration brings everyone to the bus, earns no record, and hands the day back"
    with test_tabs {
  set_time_limit(120s)

  // The sound is left on here, so that a real browser plays a whole tour's notes.
  tab = open_tab("/")
  tab.set_frame_rate(10)
  tab.click("Show me how")
  expect becomes_true(20s, () => tab.count(css(".head-number")) == 5)
  wait(1s)
  expect tab.is_visible("Show me how") and tab.stored(:local, "records") is none
  expect clock(tab) == "1:00"
}

test "a Sunday demonstration visits the dead end, takes as long as it should, and saves nothing"
    with test_tabs {
  set_time_limit(240s)
  (number, frame_rate) = each((1, 60), (10, 10), (999, 10))
  tour = sundays.tour_of(number)
  door = tour.district.doors[dead_end_doors(sundays.plan_of(number).map, tour)[0]]
  tab = open_game()
  tab.set_frame_rate(frame_rate)
  pick_tour(tab, number)
  at_first = tab.screen()
  tab.click("Show me how")
  var tenths = 0, rides = 0, was_inside = false
  while text_of(tab, ".advice") != "It's time for the head count." {
    expect not tab.has_text(css(".advice"), "Keep holding")
    wait(100ms)
    tenths += 1
    is_inside = door.area.has(position_of(tab, "guide"))
    if is_inside and not was_inside { rides += 1 }
    was_inside = is_inside
  }

  expect rides == 2 and (F64(tenths) / 10.0).is_near(demonstrated(tour).seconds, 0.11)
  expect becomes_true(5s, () => tab.count(css(".head-number")) == tour.tourists.size)
  wait(1s)
  expect tab.screen() == at_first and tab.stored(:local, "records") is none
}

test "walking during a demonstration starts the player's own go from the beginning" with test_tabs {
  tab = open_game()
  tab.set_frame_rate(20)
  tab.click("Show me how")
  wait(4s)
  expect tab.count(css(".banner")) == 1 and text_of(tab, ".following strong") == "3 of 5"
  hold_key(tab, "down", 500ms)
  wait(200ms)
  expect tab.count(css(".banner")) == 0 and text_of(tab, ".following strong") == "5 of 5"
  expect position_of(tab, "guide").distance_to(Vector { x: 220.0, y: 375.0 }) < 10.0
  expect clock(tab) == "1:00"
}

test "a demonstration can be paused, and Space ends it with a send of the player's own"
    with test_tabs {
  tab = open_game()
  tab.set_frame_rate(20)
  tab.click("Show me how")
  wait(1s)
  tab.press("p")
  paused_at = position_of(tab, "guide")
  expect not becomes_true(5s, () => position_of(tab, "guide") != paused_at)
  tab.press("p")
  wait(3s)
  expect tab.count(css(".banner")) == 1 and position_of(tab, "guide").x > paused_at.x + 100.0

  tab.press("space")
  expect tab.count(css(".banner")) == 0 and tab.is_enabled("Undo")
  expect position_of(tab, "guide") == Vector { x: 220.0, y: 300.0 }
  expect line_of_guide(tab) == ["You", "Kofi", "Priya", "Mabel", "Walt", "Otto"]
  wait(1500ms)
  expect clock(tab) == "0:59"
}

test "a demonstration's own send can't be undone, during it or after it" with test_tabs {
  after_one_send = "Kofi, Priya, Mabel, Walt, Otto"
  tab = open_game()
  tab.set_frame_rate(10)
  tab.click("Show me how")
  expect becomes_true(5s, () => tab.is_disabled("Undo") and followers(tab) == after_one_send)
  tab.press("backspace")
  expect followers(tab) == after_one_send and tab.count(css(".banner")) == 1
  tab.press("up")
  expect tab.count(css(".banner")) == 0 and tab.is_disabled("Undo")
}

test "a demonstration never tells the player to keep holding" with test_tabs {
  tab = open_game()
  tab.set_frame_rate(10)
  tab.click("Show me how")
  expect not becomes_true(5s, () => tab.has_text(css(".advice"), "Keep holding"))
  expect position_of(tab, "guide").x > 600.0
}

test "a demonstration's banner is clear of the bus and its marker, on the six days and any screen"
    with test_tabs {
  set_time_limit(120s)
  (width, height) = each((1280, 800), (390, 800), (360, 560), (800, 390))
  tab = open_game()
  tab.resize(width, height)
  tab.set_frame_rate(4)
  for day in Day.all {
    pick_day(tab, day)
    tab.click("Show me how")
    banner = tab.bounding_box(css(".banner"))
    expect tab.bounding_boxes(css(".bus, .edge-marker")).all(it => banner.y + banner.height < it.y)

    // However the map scrolls, the bus never comes up this far.
    expect banner.y + banner.height < F64(height) / 3.0
  }
}

test "wherever a Sunday tour starts, a demonstration's banner is clear of the bus" with test_tabs {
  set_time_limit(120s)
  (width, height) = each((1280, 800), (390, 800), (800, 390))
  tab = open_game()
  tab.resize(width, height)
  tab.set_frame_rate(4)
  for number in [1, 2, 3, 4, 10, 999] {
    pick_tour(tab, number)
    tab.click("Show me how")
    expect tab.count(css(".banner")) == 1 and not overlap(tab, ".banner", ".bus")
  }
}
