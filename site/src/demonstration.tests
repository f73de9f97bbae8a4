import ./days { Day }

test "a demonstration earns three stars, and takes the very same time at any frame rate" {
  set_time_limit(120s)
  day = each(Day.all)
  usual = demonstrated(day.tour())
  expect usual.ending == :all_aboard and usual.seconds <= F64(day.par)
  for (short, long) in [(0.007, 0.007), (0.0166, 0.0168), (0.0, 0.25)] {
    var tour = day.tour(), demonstration = Demonstration(), watched = 0.0
    while tour.ending is none {
      expect tour.seconds.is_near(watched, step)
      for frame in [short, long] { _ = demonstration.play(edit tour, frame) }
      watched += short + long
    }

    expect tour.seconds == usual.seconds and tour.party == usual.party
  }
}
