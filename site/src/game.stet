// The tour that's on the screen, and the loop that plays it.
import ./days { Day }
import ./forecast { Cut }
import ./steering
import ./tour { longest_step }

// A frame that takes longer than this is counted as this long, so a stall can't lose the bus.
const longest_frame = 0.25

pub type Phase = ready | playing

pub var day = Day.monday
pub var tour = Day.monday.tour()
pub var phase = Phase.ready

pub live door_ahead = forecast.door_ahead(@tour)

pub live cuts: List<Cut> = if @door_ahead is some(door) {
  forecast.cuts_at(@tour, door)
} else {
  []
}

// The clock waits for the player's first move.
pub fn set_off() { @phase = :playing }

pub fn send_to_back() {
  set_off()
  _ = @tour.send_to_back()
}

task play {
  run while @phase == :playing

  var last_frame = await Window.next_frame()
  loop {
    now = await Window.next_frame()
    pass_time(((now - last_frame) / 1000.0).clamp(0.0, longest_frame))
    last_frame = now
  }
}

fn pass_time(seconds: F64) {
  var left = seconds
  while left > 0.0 {
    step = min(left, longest_step)
    _ = @tour.advance(steering.heading(), step)
    left -= step
  }
}

// A key that's let go in another window is never reported.
task notice_blur {
  loop {
    await Window.wait_for(["blur"])
    steering.let_go()
  }
}
