// The tour that's on the screen, and the loop that plays it.
import storage
import ./camera { Camera }
import ./demonstration { Demonstration }
import ./forecast { Cut }
import ./head_count
import ./outing { Outing }
import ./records { Records, tenths_of }
import ./remarks { Remark, remark_on }
import ./sound
import ./steering
import ./tour { News, longest_step }

// A frame that takes longer than this is counted as this long, so a stall can't lose the bus.
const longest_frame = 0.25

pub type Phase = ready | playing | counting | over

// The game stands still while one of these is open.
pub type Dialog = week | pause | help

live saved = storage.slot("records", Records {})
pub live best_times = @saved.value

pub var outing = @saved.value.first_to_win()
pub var tour = @outing.tour()
pub var phase = Phase.ready
pub var dialog: Dialog? = none

var is_briefing_hidden = false
pub live shows_briefing = @phase == :ready and not @is_briefing_hidden

// The tourists who have been counted so far, in the order that they were.
pub var heads_counted = List<Int>()
pub var is_new_best = false

// What's being said just now, with at most one remark for each tourist.
pub var chatter = List<Remark>()

var demonstration: Demonstration? = none
pub live is_demonstration = @demonstration is not none

var window_size = Window.size()
pub live camera = Camera.following(@tour.umbrella(), @window_size)

live door_ahead = forecast.door_ahead(@tour)

pub live cuts: List<Cut> = if @door_ahead is some(door) {
  forecast.cuts_at(@tour, door)
} else {
  []
}

pub fn begin(chosen: Outing) {
  reset(chosen)
  steering.let_go()
  close_dialog()
}

fn reset(chosen: Outing) {
  @outing = chosen
  @tour = chosen.tour()
  @phase = :ready
  @is_briefing_hidden = false
  @heads_counted = []
  @chatter = []
  @demonstration = none
}

pub fn hide_briefing() {
  @is_briefing_hidden = true
  Window.focus("game")
}

pub fn open_dialog(chosen: Dialog) {
  steering.let_go()
  @dialog = chosen
}

pub fn close_dialog() {
  @dialog = none
  Window.focus("game")
}

pub fn pause() {
  if @phase == :playing and @dialog is none { open_dialog(:pause) }
}

pub fn demonstrate() {
  begin(@outing)
  @demonstration = Demonstration()
  @phase = :playing
}

// The clock waits for the player's first move, which also ends a demonstration.
pub fn set_off() {
  if @is_demonstration { reset(@outing) }
  if @phase == :ready { @phase = :playing }
}

// A press means what the player saw under it, though ending a demonstration moves the camera.
pub fn press_map(event: PointerEvent) {
  seen = copy @camera
  set_off()
  steering.press_pointer(event, @tour, seen)
}

pub fn send_to_back() {
  set_off()
  if @tour.send_to_back() is some(news) { report(news) }
}

// A demonstration's sends aren't the player's to undo.
pub live can_undo = not @is_demonstration and @tour.can_undo()

// This isn't a move, so it never starts the clock or ends a demonstration.
pub fn undo_send() {
  if @can_undo { @tour.undo_send() }
}

task play {
  run while @dialog is none and @phase is :playing | :counting

  var last_frame = await Window.next_frame()
  loop {
    now = await Window.next_frame()
    pass_time(((now - last_frame) / 1000.0).clamp(0.0, longest_frame))
    last_frame = now
  }
}

fn pass_time(seconds: F64) {
  if edit @demonstration is some(showing) {
    for news in showing.play(edit @tour, seconds) { report(news) }
  } else {
    follow_player(seconds)
  }

  now = @tour.seconds
  @chatter.retain(remark => remark.until > now)
  if @phase == :playing and @tour.ending is not none { finish() }
}

fn follow_player(seconds: F64) {
  var left = seconds
  while left > 0.0 {
    step = min(left, longest_step)
    for news in @tour.advance(steering.heading(@tour, @camera), step) { report(news) }
    left -= step
  }
}

fn report(news: News) {
  sound.announce(news)
  remark = remark_on(news, @tour) else return
  @chatter.retain(earlier => earlier.person != remark.person)
  @chatter.push(remark)
}

// The time is saved at once, so that starting over during the count doesn't lose it.
fn finish() {
  @phase = :counting
  @chatter = []
  if @tour.ending != :all_aboard or @is_demonstration { return }
  (won, time) = (@outing, tenths_of(@tour.seconds))
  @is_new_best = @saved.change(it => it.enter(won, time))
}

task count_heads {
  run while @phase == :counting

  ending = @tour.ending else return
  await sleep(700ms)
  for person in head_count.counted(@tour.party, ending) {
    await sleep(220ms)
    sound.count(@heads_counted.size)
    @heads_counted.push(person)
  }

  await sleep(800ms)
  sound.conclude(ending)
  if @is_demonstration { reset(@outing) } else { @phase = :over }
}

// The bus waits for a player who goes to another window, where a key that's let go isn't reported.
task notice_blur {
  loop {
    await Window.wait_for(["blur"])
    steering.let_go()
    pause()
  }
}

task notice_resize {
  loop {
    await Window.wait_for(["resize"])
    @window_size = Window.size()
  }
}
