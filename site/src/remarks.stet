// What the tourists say when something happens to them.
import ./figures { translate }
import ./interest { Interest }
import ./tour { News, Tour }
import ./vector { Vector }

const seconds_shown = 1.5

// `until` is a time on the tour's own clock, so a remark outlasts a pause.
pub data Remark { key person: Int, text: Text, until: F64 }

table cry_of(interest: Interest) -> Str {
  :shoes => "Ooh, shoes!"
  :cake  => "Is that cake?"
  :hats  => "I need a hat!"
  :books => "Books! This way!"
}

const greetings: List<Text> = ["There she is!", "We weren't lost.", "Wait for us!", "Just looking!"]

pub fn remark_on(news: News, tour: Tour) -> Remark? {
  until = tour.seconds + seconds_shown
  match news {
    :cut_off(person) => Remark { person, text: cry_of(tour.tourist(person).interest), until }
    :rejoined(person) => Remark { person, text: greetings[person % greetings.size], until }
    :sent_back(_) => none
  }
}

pub view Speech(text: Str, speaker: Vector) {
  live half_width = text.size * 4 + 10

  <g class="speech" transform={translate(speaker + Vector { y: -54.0 })}>
    <path d="M-6 12l6 9l6-9z" fill="#33264a"/>
    <rect x={-@half_width} y="-13" width={@half_width * 2} height="26" rx="13" fill="#33264a"/>
    <text y="5" font-size="14" fill="#fffaf0">{text}</text>
  </g>
}
