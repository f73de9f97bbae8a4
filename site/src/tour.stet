// One day's tour as it stands, and the step that moves it on.
import ./cast { Tourist }
import ./district { District }
import ./errand { Errand, choose_errand, sells }
import ./head_count { Ending, ending_of, is_fair }
import ./party { Compartment, Line, Party, Ride, guide, whole_means_one_line }
import ./riding
import ./rotor { Rotor }
import ./routes { Crossing }
import ./sight { has_clear_view }
import ./step_rules
import ./vector { Vector }
import ./walker { Walker }
import ./walking

// In a longer step than this, someone in a hurry could pass through the edge of a wall.
pub const longest_step = 0.025

pub const dizzy_seconds = 2.2

// What a step can have to report. Each case holds the number of the person that it's about.
pub type News = cut_off(Int) | rejoined(Int) | sent_back(Int)

pub type Tour {
  pub readonly district: Frozen<District>,
  pub readonly tourists: List<Tourist>,
  pub readonly party: Party,
  // There's a walker for each person, by their number in the party.
  pub readonly walkers: List<Walker>,
  pub readonly rotors: List<Rotor>,
  pub readonly time_allowed: F64,
  pub readonly seconds: F64 = 0.0,
  pub readonly ending: Ending? = none,
  // Who was sent to the back, oldest first, leaving out the sends that have been undone.
  pub readonly sends: List<Int> = [],
}
  // The party's rules are about all of the day's tourists.
  claim @party.tourists == @tourists.size and @walkers.size == @tourists.size + 1
  // The numbers that the party keeps to are the ones on the map's doors.
  claim @party.capacities == @district.doors.map(door => door.capacity)
  // Each stranded leader is bound for a shop of their own interest. Nobody else has an errand, or
  // any time spent looking that could count later.
  claim every person, walker in @walkers {
    if @party.is_leader(person) {
      person >= 1
        and walker.errand is some(errand)
        and sells(@district, errand.shop, @tourists[person - 1].interest)
    } else {
      walker.errand is none and walker.gaze == 0.0
    }
  }
  // Only tourists are ever sent back, so an undo can't move the guide.
  claim not @sends.has(guide)
  // The bus never leaves as full while somebody is missing, or as short while nobody is.
  claim if @ending == :all_aboard { @party.is_whole() }
  claim if @ending == :came_up_short { not @party.is_whole() }
  // Nobody joins the guide's line unless their own line's leader had a clear view of the umbrella.
  claim every method {
    every person in @party.lines[0].people { may_be_with_guide(old self, person) }
  }
  // The day itself never changes, and once it's over, neither does its result.
  claim every method {
    identical(@district, old @district)
      and @tourists == old @tourists
      and identical(@time_allowed, old @time_allowed)
  }
  claim every pub method {
    if old @ending is not none {
      @ending == old @ending and @party == old @party and identical(@seconds, old @seconds)
    }
  }

// For each of `early_shops`, the last two tourists who are left begin as a piece at that shop.
pub fn Tour.new(
  map: Str,
  take tourists: List<Tourist>,
  time_allowed: F64,
  early_shops: [Int] = [],
) -> Tour {
  claim result.tourists == tourists and result.party.is_whole() == early_shops.is_empty()
  claim result.party.lines.size == 1 + early_shops.size
  claim every piece, shop in early_shops {
    waits_at(result.district, result.party.lines[1 + piece], result.walkers, shop)
  }

  claim result.ending is none
    and result.seconds == 0.0
    and result.sends.is_empty()
    and identical(result.time_allowed, time_allowed)

  district = District(map)
  var party = Party(tourists.size, district.doors.map(door => door.capacity))
  var walkers = walking.line_up(district.start, tourists.size + 1)
  for done, shop in early_shops {
    invariant party.lines.size == 1 + done
    invariant party.lines[0].people.size == tourists.size + 1 - 2 * done
    invariant every place, person in party.lines[0].people { person == place }
    invariant every piece in 0..done {
      party.lines[1 + piece].people[0] == tourists.size - 1 - 2 * piece
        and waits_at(district, party.lines[1 + piece], walkers, early_shops[piece])
    }

    leader = party.strand_pair()
    walkers[leader] = early_riser(district, shop, tourists[leader - 1])
    walkers[leader + 1].position = walkers[leader].position - Vector { x: walking.gap_in_line }
  }

  proof whole_means_one_line(party)
  Tour {
    party,
    walkers,
    rotors: List.filled(district.doors.size, Rotor()),
    district: Frozen.of(district),
    tourists,
    time_allowed,
  }
}

// A line of two is at a shop, which is all that its leader has tried. They have no door to go
// through, and haven't yet seen the umbrella.
spec fn waits_at(district: District, line: Line, walkers: [Walker], shop: Int) -> Bool {
  leader = walkers.get(line.people[0]) else return false
  errand = leader.errand else return false
  place = district.shops.get(shop) else return false
  line.people.size == 2
    and identical(leader.position, place.front())
    and errand.shop == shop
    and errand.crossings.is_empty()
    and leader.shops_tried == [shop]
    and leader.gaze == 0.0
}

fn early_riser(district: District, shop: Int, tourist: Tourist) -> Walker {
  require 0 <= shop < district.shops.size, district.shops[shop].interest == tourist.interest

  Walker {
    position: district.shops[shop].front(),
    errand: Errand { shop, crossings: [] },
    shops_tried: [shop],
    souvenir: tourist.interest,
  }
}

pub fn Tour.umbrella(self) -> Vector { @walkers[guide].position }

pub fn Tour.seconds_left(self) -> F64 { @time_allowed - @seconds }

pub fn Tour.tourist(self, person: Int) -> Tourist { @tourists[person - 1] }

// Whether the guide is in a door that has yet to bring her round. Stepping out takes no push.
pub fn Tour.has_door_to_push(self) -> Bool {
  ride = @party.guide_ride() else return false
  not riding.is_at_exit(@rotors[ride.compartment.door], @party.lines[0])
}

pub fn Tour.advance(edit self, heading: Vector, seconds: F64) -> List<News> {
  require 0.0 <= seconds <= longest_step

  // A line changes only by a splice or a cut, and each goes by its rule.
  claim if old @ending is none { step_rules.is_splice_and_cuts(old self, self) }

  // A leader has looked, or been dizzy, for as long as they seem to have.
  claim if old @ending is none { step_rules.counts_gazes(old self, self, seconds) }
  claim if old @ending is none { step_rules.counts_dizziness(old self, self, seconds) }

  // A send is remembered however long ago it was.
  claim @sends == old @sends

  // The clock runs until time is up, and the tour ends just when and how it should.
  claim if old @ending is none {
    identical(@seconds, min(old @seconds + seconds, @time_allowed)) and has_fair_ending(self)
  }

  if @ending is not none {
    @come_to_rest(seconds)
    return []
  }

  var news = List<News>()
  if @rejoin() is some(leader) { news.push(:rejoined(leader)) }
  spec joined = self
  for leader in @pass_doors(heading) { news.push(:cut_off(leader)) }
  spec passed = self

  for edit walker in @walkers { walker.dizziness = max(walker.dizziness - seconds, 0.0) }
  walking.walk(@district, @party, edit @walkers, heading, seconds)
  riding.ride(@district, @party, edit @rotors, edit @walkers, heading != Vector {}, seconds)
  sight.watch(@district, @party, edit @walkers, seconds)

  @seconds = min(@seconds + seconds, @time_allowed)
  @ending = ending_of(@party, @district.stop.has(@umbrella()), @seconds_left() == 0.0)
  proof step_rules.parts_make_a_step(old self, joined, passed, self, seconds)
  news
}

spec fn has_fair_ending(tour: Tour) -> Bool {
  is_at_stop = tour.district.stop.has(tour.walkers[guide].position)
  is_fair(tour.ending, tour.party, is_at_stop, tour.time_allowed - tour.seconds == 0.0)
}

spec fn may_be_with_guide(before: Tour, person: Int) -> Bool {
  before.party.is_with_guide(person) or any index in 1..before.party.lines.size {
    before.party.lines[index].people.has(person)
      and has_clear_view(before.district, before.party, before.walkers, index)
  }
}

pub fn Tour.send_to_back(edit self) -> News? {
  spec queue = old @party.lines[0].people
  claim every person in @party.lines[0].people { (old @party).is_with_guide(person) }
  claim (result is none)
    == (old @ending is not none or queue.size < 3 or old @party.lines[0].ride is not none)
  claim if result is none {
    identical(self, old self)
  } else {
    result == :sent_back(queue[1])
      and @party.lines[0].people == [guide] + queue[2..] + [queue[1]]
      and @sends == old @sends + [queue[1]]
  }

  // It takes no time, and changes nothing else.
  claim @party.lines[1..] == old @party.lines[1..]
    and identical(self, Tour { ..old self, party: @party, sends: @sends })

  if @ending is not none { return none }
  sent = try @party.send_to_back()
  @sends.push(sent)
  :sent_back(sent)
}

// A tourist who has since been cut off has to see the umbrella to rejoin, so their undo waits.
pub fn Tour.can_undo(self) -> Bool {
  sent = @sends.last() else return false
  @ending is none and not @party.is_guide_in_door() and @party.is_with_guide(sent)
}

pub fn Tour.undo_send(edit self) {
  spec queue = old @party.lines[0].people
  spec is_allowed = old @ending is none and old @party.lines[0].ride is none
  claim if is_allowed and old @sends.last() is some(sent) and queue.has(sent) {
    @party.lines[0].people == [guide, sent] + queue[1..].filter(person => person != sent)
      and @sends + [sent] == old @sends
  } else {
    identical(self, old self)
  }

  // The button is enabled just when there's something for it to do.
  claim (old self).can_undo() == not identical(self, old self)

  // Nobody is lost, and nobody is fetched without a walk.
  claim every person: Int {
    @party.is_with_guide(person) == (old @party).is_with_guide(person)
  }

  // It takes no time, gives none back, and changes nothing else.
  claim @party.lines[1..] == old @party.lines[1..]
    and @party.lines[0].ride == old @party.lines[0].ride
    and identical(self, Tour { ..old self, party: @party, sends: @sends })

  if not @can_undo() { return }
  @party.bring_to_front(@sends.remove(@sends.size - 1))
}

// An undo straight after a send leaves the whole tour exactly as it was before that send.
pub proof fn undo_takes_back_a_send(tour: Tour) { claim identical(sent_and_undone(tour), tour) }

spec fn sent_and_undone(before: Tour) -> Tour {
  var tour = before
  if tour.send_to_back() is not none { tour.undo_send() }
  tour
}

// Once the tour is over, those who made it to the bus form up beside it, and the rest stand still.
fn Tour.come_to_rest(edit self, seconds: F64) {
  for index, line in @party.lines {
    if index == 0 and @ending != :missed_the_bus {
      walking.form_up(@district, line, edit @walkers, seconds)
    } else {
      for person in line.people { @walkers[person].stand() }
    }
  }
}

// Splices on one stranded line, if one is ready. Returns the tourist who was leading it.
fn Tour.rejoin(edit self) -> Int? {
  proved require @ending is none
  claim step_rules.is_rejoining(old self, self)

  index = try sight.line_to_rejoin(@district, @party, @walkers)
  leader = @party.lines[index].leader()
  @party.splice(index)
  @walkers[leader].errand = none
  @walkers[leader].gaze = 0.0
  leader
}

// Lets lines out of the doors, and then lets others in. Returns the leaders that this makes.
fn Tour.pass_doors(edit self, heading: Vector) -> List<Int> {
  proved require @ending is none
  claim every person in @party.lines[0].people { (old @party).is_with_guide(person) }
  claim step_rules.is_cuts_up_to(old self, self, old @party.lines.size)

  var leaders = List<Int>()
  for index in 0..@party.lines.size {
    invariant step_rules.is_cuts_up_to(old self, self, 0)
      and @party.lines.size == old @party.lines.size

    @leave_door(index)
  }

  for index in 0..@party.lines.size {
    invariant step_rules.is_cuts_up_to(old self, self, index)

    spec so_far = self
    if @enter_door(index, heading) is some(leader) { leaders.push(leader) }
    proof step_rules.one_more_line(old self, so_far, self, index)
  }

  leaders
}

// The errand that someone would set off on, if they were left behind at this door.
pub fn Tour.errand_for(self, person: Int, crossing: Crossing) -> Errand {
  errand_from(@district, crossing, @tourist(person), @walkers[person])
}

fn errand_from(district: District, crossing: Crossing, tourist: Tourist, walker: Walker) -> Errand {
  choose_errand(district, crossing.entrance(district), tourist.interest, walker.shops_tried)
}

// Starts a line into a door, if it's at one and there's room. Returns the first one left behind.
fn Tour.enter_door(edit self, index: Int, heading: Vector) -> Int? {
  proved require @ending is none
  claim step_rules.is_one_entry(old self, self, index)

  if @party.lines[index].ride is not none { return none }
  crossing = try @crossing_wanted(@party.lines[index].leader(), heading)
  number = try @rotors[crossing.door].compartment_facing(crossing.exit.opposite())
  compartment = Compartment { door: crossing.door, number }
  if not @party.is_free(compartment) { return none }

  left_behind = try @party.board(index, Ride { compartment, exit: crossing.exit })
  edit leader = @walkers[left_behind]
  errand = errand_from(@district, crossing, @tourists[left_behind - 1], leader)
  if not leader.shops_tried.has(errand.shop) { leader.shops_tried.push(errand.shop) }
  leader.errand = errand
  left_behind
}

// The guide takes any door that she walks into, and a tourist only the next one on their errand,
// unless they've stopped to look at the umbrella.
pub fn Tour.crossing_wanted(self, leader: Int, heading: Vector) -> Crossing? {
  if @walkers[leader].gaze > 0.0 { return none }
  wanted = if leader == guide {
    routes.crossings_of(@district).filter(way => heading.unit().along(way.exit.unit()) > 0.5)
  } else {
    errand = try @walkers[leader].errand
    [try errand.crossings.first()]
  }

  wanted.first_where(way => routes.is_at_door(@district, way, @walkers[leader].position))
}

fn Tour.leave_door(edit self, index: Int) {
  proved require @ending is none

  line = copy @party.lines[index]
  ride = line.ride else return
  door = ride.compartment.door
  if not riding.is_through(@district.doors[door], @rotors[door], line, @walkers) { return }

  @party.alight(index)
  edit leader = @walkers[line.leader()]
  if edit leader.errand is some(errand) {
    _ = errand.crossings.remove(0)
    leader.dizziness = dizzy_seconds
  }
}
