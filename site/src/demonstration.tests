import test_tabs { becomes_true, css, wait }
import ./days { Day }
import ./page_helpers { clock, line_of_guide, open_game, position_of }

test "a demonstration earns three stars, and takes the very same time at any frame rate" {
  set_time_limit(120s)
  day = each(Day.all)
  usual = demonstrated(day.tour())
  expect usual.ending == :all_aboard and usual.seconds <= F64(day.par)
  for (short, long) in [(0.007, 0.007), (0.0166, 0.0168), (0.0, 0.25)] {
    var tour = day.tour(), demonstration = Demonstration(), watched = 0.0
    while tour.ending is none {
      expect tour.seconds.is_near(watched, step)
      for frame in [short, long] { _ = demonstration.play(edit tour, frame) }
      watched += short + long
    }

    expect tour.seconds == usual.seconds and tour.party == usual.party
  }
}

test "a demonstration can be paused, and Space ends it with a send of the player's own"
    with test_tabs {
  tab = open_game()
  tab.set_frame_rate(20)
  tab.click("Show me how")
  wait(1s)
  tab.press("p")
  paused_at = position_of(tab, "guide")
  expect not becomes_true(5s, () => position_of(tab, "guide") != paused_at)
  tab.press("p")
  wait(3s)
  expect tab.count(css(".banner")) == 1 and position_of(tab, "guide").x > paused_at.x + 100.0

  tab.press("space")
  expect tab.count(css(".banner")) == 0 and tab.is_enabled("Undo")
  expect position_of(tab, "guide") == Vector { x: 220.0, y: 300.0 }
  expect line_of_guide(tab) == ["You", "Kofi", "Priya", "Mabel", "Walt", "Otto"]
  wait(1500ms)
  expect clock(tab) == "0:59"
}
