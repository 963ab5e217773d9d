// Speeches. Each is heard for four seconds and then lands, and those whom it swayed drift.
import random
import ./council { Councilor, Seat }
import ./sheds { Direction, Shed }
import ./ticks { Tick }

// These are counted from when the speaker rises. Each drift is one square.
const drift_ticks = [80, 90, 100]
const speech_ticks = 110

// The player speaks for the Cycling Club, and so takes its shed as their own.
pub type Speaker = councilor(Seat) | player(Shed)

// A speaker urges a change along one axis, or rallies people to the speaker's own shed.
pub type Argument = urge(Direction) | rally

const arguments = [Argument.urge(:smaller), :urge(:bigger), :urge(:cheaper), :urge(:dearer), :rally]

table lines_for(argument: Argument) -> [Str; 4] {
  :urge(:smaller) => [
    "It will block the view of the bins.",
    "A large shed only encourages cyclists.",
    "Has nobody thought of the newts?",
    "In my day we leaned them on the hedge.",
  ]
  :urge(:bigger)  => [
    "And where is the vicar to put his tandem?",
    "Upper Snoring's shed holds forty.",
    "It could double as a polling station.",
    "I have seen the future, and it has panniers.",
  ]
  :urge(:cheaper) => [
    "My nephew could do it with pallets.",
    "We are still paying for the Jubilee bench.",
    "Is a roof strictly necessary?",
    "That is nine years of biscuits.",
  ]
  :urge(:dearer)  => [
    "Anything but thatch would be vandalism.",
    "We passed the reactor in two minutes. Why scrimp now?",
    "It must have a weathervane.",
    "Buy cheap, buy two sheds.",
  ]
  :rally          => [
    "I have brought a scale model.",
    "There is lemon cake at my end of the table.",
    "It was my late spaniel's dearest wish.",
    "May I remind you who judges the marrows?",
  ]
}

const player_lines = [
  "The Cycling Club has measured every handlebar.",
  "I have a petition, signed in chain oil.",
  "The hedge has eaten three bicycles since Easter.",
  "Our members vote, and they know the short cuts.",
]

pub data Speech {
  began: Tick,
  speaker: Speaker,
  argument: Argument,
  words: Text,
  swayed: List<Seat>,
}

// In a council of this size, the speech sways half of its listeners, once each.
pub spec fn Speech.is_heard_by(self, seats: Int) -> Bool {
  sways_half = match @speaker {
    :councilor(seat) => seat < seats and @swayed.size == (seats - 1) / 2 and not @swayed.has(seat)
    :player(_) => @swayed.size == seats / 2
  }

  sways_half and every i in 0..@swayed.size {
    @swayed[i] < seats and every j in 0..i { @swayed[j] != @swayed[i] }
  }
}

// Picks a speaker and an argument, which sways half of the other councilors.
pub fn Speech.new(now: Tick, seats: Size, edit rng: random.Rng) -> Speech {
  require seats > 0

  claim result.began == now and result.is_heard_by(seats) and result.speaker is :councilor(_)

  speaker = rng.below(seats)
  argument = arguments[rng.below(arguments.size)]
  lines = lines_for(argument)
  everyone = List.filled_by(seats, seat => Seat(seat))
  listeners = everyone.filter(seat => seat != speaker)
  proof all_but_one_listen(everyone, speaker)
  swayed = rng.sample(listeners, listeners.size / 2)
  words = lines[rng.below(lines.size)]
  Speech { began: now, speaker: :councilor(speaker), argument, words, swayed }
}

proof fn all_but_one_listen(seats: [Seat], speaker: Int) {
  require every i, seat in seats { seat == i }

  claim seats.filter(seat => seat != speaker).size
    == seats.size - if 0 <= speaker < seats.size { 1 } else { 0 }
}

// Everyone who's swayed is nearer the proposal than everyone who isn't, or as near and in an
// earlier seat. The seats are in the order of the alphabet.
pub spec fn Speech.sways_the_nearest(self, councilors: [Councilor], proposal: Shed) -> Bool {
  every seat in 0..councilors.size {
    every other in 0..councilors.size {
      if @swayed.has(seat) and not @swayed.has(other) {
        gap = council.squared_gap(councilors[seat].ideal, proposal)
        other_gap = council.squared_gap(councilors[other].ideal, proposal)
        gap < other_gap or (gap == other_gap and seat < other)
      }
    }
  }
}

// The player's speech, which rallies the half of the council that's nearest the proposal.
pub fn Speech.by_player(
  now: Tick,
  councilors: [Councilor],
  proposal: Shed,
  club_shed: Shed,
  edit rng: random.Rng,
) -> Speech {
  claim result.began == now and result.speaker == :player(club_shed) and result.argument is :rally
  claim result.is_heard_by(councilors.size) and result.sways_the_nearest(councilors, proposal)

  var swayed = List.filled_by(councilors.size, seat => Seat(seat))
  swayed.sort_by(seat => (councilors[seat].ideal.distance_squared(proposal), seat))
  swayed.truncate(councilors.size / 2)
  words = player_lines[rng.below(player_lines.size)]
  Speech { began: now, speaker: :player(club_shed), argument: :rally, words, swayed }
}

pub fn Speech.is_over(self, now: Tick) -> Bool { now - @began >= speech_ticks }

// When the speech that follows this one will first move its listeners.
pub fn Speech.next_landing(self) -> Int { @began + speech_ticks + drift_ticks[0] }

// The way that the speech is pulling this councilor, if it swayed them.
fn Speech.pull(self, councilors: [Councilor], seat: Seat) -> Direction? {
  if not @swayed.has(seat) { return none }
  match @argument {
    :urge(direction) => direction
    :rally => councilors[seat].ideal.direction_to(match @speaker {
      :councilor(speaker) => councilors[speaker].ideal
      :player(club_shed) => club_shed
    })
  }
}

// What one tick of a speech does to a councilor. If it swayed them, they drift a square after 4,
// 4.5 and 5 seconds, unless the edge or a colleague is in the way. Nobody moves otherwise.
pub spec fn Speech.accounts_for(
  self,
  seat: Seat,
  before: [Councilor],
  after: [Councilor],
  now: Int,
) -> Bool {
  (from, to) = (before[seat].ideal, after[seat].ideal)
  is_landing = now == @began + 80 or now == @began + 90 or now == @began + 100
  if not is_landing or not @swayed.has(seat) { return to == from }

  way: Direction? = match (@argument, @speaker) {
    (:urge(direction), _) => direction
    (:rally, :councilor(speaker)) => from.direction_to(before[speaker].ideal)
    (:rally, :player(club_shed)) => from.direction_to(club_shed)
  }

  direction = way else return to == from
  next = from.neighbor(direction) else return to == from
  is_contested = any other in 0..before.size {
    before[other].ideal == next or after[other].ideal == next
  }

  to == next or (to == from and is_contested)
}

// Moves those who were swayed, if this is one of the ticks on which the speech lands.
pub fn Speech.sway(self, edit councilors: [Councilor], now: Tick) {
  // Only a canvass changes sides, so that every change is recorded.
  claim every seat, councilor in councilors { councilor.side == (old councilors)[seat].side }

  claim if council.stand_apart(old councilors) { council.stand_apart(councilors) }
  claim if @is_heard_by(councilors.size) {
    every seat in 0..councilors.size { @accounts_for(seat, old councilors, councilors, now) }
  }

  if not drift_ticks.has(now - @began) { return }
  for done, seat in @swayed {
    invariant every other in 0..councilors.size {
      if not @swayed[..done].has(other) { councilors[other] == (old councilors)[other] }
    }

    invariant if @is_heard_by(councilors.size) {
      every other in 0..councilors.size {
        if @swayed[..done].has(other) { @accounts_for(other, old councilors, councilors, now) }
      }
    }

    direction = @pull(councilors, seat) else continue
    next = councilors[seat].ideal.neighbor(direction) else continue
    if council.is_vacant(councilors, next) { councilors[seat].ideal = next }
  }
}

// By seat, the way that the speech will next move each councilor after `now`, if it does so by
// `until`. It's rehearsed on a copy, since a colleague who is in the way may drift out of it.
pub fn Speech.drifts_to_come(
  self,
  councilors: [Councilor],
  now: Tick,
  until: Tick,
) -> List<Direction?> {
  var later = copy councilors
  for delay in drift_ticks {
    if now < @began + delay <= until { @sway(edit later, @began + delay) }
  }

  List.filled_by(councilors.size, seat => {
    if later[seat].ideal == councilors[seat].ideal { none } else { @pull(councilors, seat) }
  })
}
