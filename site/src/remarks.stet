// What the tourists say when something happens to them.
import ./figures { translate }
import ./interest { Interest }
import ./tour { News, Tour }
import ./vector { Vector }

const seconds_shown = 1.5

// `until` is a time on the tour's own clock, so a remark outlasts a pause.
pub data Remark { key person: Int, text: Text, until: F64 }

table cry_of(interest: Interest) -> Str {
  :shoes => "Ooh, shoes!"
  :cake  => "Is that cake?"
  :hats  => "I need a hat!"
  :books => "Books! This way!"
}

const greetings: List<Text> = ["There she is!", "We weren't lost.", "Wait for us!", "Just looking!"]

pub fn remark_on(news: News, tour: Tour) -> Remark? {
  until = tour.seconds + seconds_shown
  match news {
    :cut_off(person) => Remark { person, text: cry_of(tour.tourist(person).interest), until }
    :rejoined(person) => Remark { person, text: greetings[person % greetings.size], until }
    :sent_back(_) => none
  }
}

// How far a bubble reaches from its middle, on the side that has its tail.
const tail_length = 21.0

// How far below its speaker the middle of a bubble goes. That's negative, and so over their head,
// unless it would hide the umbrella there. Then it goes below both the speaker and the guide.
fn drop_of_bubble(half_width: Int, speaker: Vector, guide: Vector) -> F64 {
  overhead = -54.0

  // This box holds the umbrella and its pole, however they sway.
  (middle, reach) = (guide + Vector { x: 12.0, y: -36.0 }, Vector { x: 28.0, y: 38.0 })
  gap = speaker + Vector { y: overhead } - middle
  is_clear = gap.x.abs() >= reach.x + F64(half_width) or gap.y.abs() >= reach.y + tail_length
  if is_clear { overhead } else { max(guide.y - speaker.y, 0.0) + 12.0 + tail_length }
}

pub view Speech(text: Str, speaker: Vector, guide: Vector) {
  live half_width = text.size * 4 + 10
  live drop = drop_of_bubble(@half_width, speaker, guide)

  <g class="speech" transform={translate(speaker + Vector { y: @drop })}>
    <path d={if @drop < 0.0 { "M-6 12l6 9l6-9z" } else { "M-6-12l6-9l6 9z" }} fill="#33264a"/>
    <rect x={-@half_width} y="-13" width={@half_width * 2} height="26" rx="13" fill="#33264a"/>
    <text y="5" font-size="14" fill="#fffaf0">{text}</text>
  </g>
}
