// How the autopilot plays "Show me how". It goes in steps of one length, whatever the screen's
// frame rate, so it takes the same course and the same time everywhere.
import ./autopilot
import ./tour { News, Tour }
import ./vector { Vector }

pub const step = 1.0 / 60.0

// She thinks about the order ten times a second, and stands for half a second to send someone back.
const steps_between_thoughts = 6
const steps_to_send_back = 30

pub type Demonstration {
  is_reordering: Bool = false,
  steps_until_thought: Int = 0,
  // How far the tour is behind the screen's clock, which is at most half a step either way.
  seconds_owed: F64 = 0.0,
}

pub fn Demonstration.new() -> Demonstration { Demonstration {} }

pub fn Demonstration.play(edit self, edit tour: Tour, seconds: F64) -> List<News> {
  var news = List<News>()
  @seconds_owed += seconds
  while @seconds_owed > step / 2.0 {
    if @steps_until_thought == 0 {
      if @is_reordering and tour.send_to_back() is some(sent) { news.push(sent) }
      @is_reordering = autopilot.wants_to_reorder(tour)
      @steps_until_thought = if @is_reordering {
        steps_to_send_back
      } else {
        steps_between_thoughts
      }
    }

    heading = if @is_reordering { Vector {} } else { autopilot.heading(tour) }
    news += tour.advance(heading, step)
    @steps_until_thought -= 1
    @seconds_owed -= step
  }

  news
}
