// Speeches. Each is heard for four seconds and then lands, and those whom it swayed drift.
import random
import ./council { Councilor, Seat }
import ./sheds { Direction }
import ./ticks { Tick }

// These are counted from when the speaker rises. Each drift is one square.
const drift_ticks = [80, 90, 100]
const speech_ticks = 110

// A speaker urges a change along one axis, or rallies people to the speaker's own shed.
pub type Argument = urge(Direction) | rally

const arguments = [Argument.urge(:smaller), :urge(:bigger), :urge(:cheaper), :urge(:dearer), :rally]

table lines_for(argument: Argument) -> [Str; 4] {
  :urge(:smaller) => [
    "It will block the view of the bins.",
    "A large shed only encourages cyclists.",
    "Has nobody thought of the newts?",
    "In my day we leaned them on the hedge.",
  ]
  :urge(:bigger)  => [
    "And where is the vicar to put his tandem?",
    "Upper Snoring's shed holds forty.",
    "It could double as a polling station.",
    "I have seen the future, and it has panniers.",
  ]
  :urge(:cheaper) => [
    "My nephew could do it with pallets.",
    "We are still paying for the Jubilee bench.",
    "Is a roof strictly necessary?",
    "That is nine years of biscuits.",
  ]
  :urge(:dearer)  => [
    "Anything but thatch would be vandalism.",
    "We passed the reactor in two minutes. Why scrimp now?",
    "It must have a weathervane.",
    "Buy cheap, buy two sheds.",
  ]
  :rally          => [
    "I have brought a scale model.",
    "There is lemon cake at my end of the table.",
    "It was my late spaniel's dearest wish.",
    "May I remind you who judges the marrows?",
  ]
}

pub data Speech { began: Tick, speaker: Seat, argument: Argument, words: Text, swayed: List<Seat> }

// Picks a speaker and an argument, which sways half of the other councilors.
pub fn Speech.new(now: Tick, seats: Size, edit rng: random.Rng) -> Speech {
  require seats > 0

  speaker = rng.below(seats)
  argument = arguments[rng.below(arguments.size)]
  lines = lines_for(argument)
  listeners = List.filled_by(seats, seat => Seat(seat)).filter(seat => seat != speaker)
  swayed = rng.sample(listeners, listeners.size / 2)
  Speech { began: now, speaker, argument, words: lines[rng.below(lines.size)], swayed }
}

pub fn Speech.is_over(self, now: Tick) -> Bool { now - @began >= speech_ticks }

// The way that the speech is pulling this councilor, if it swayed them.
pub fn Speech.pull(self, councilors: [Councilor], seat: Seat) -> Direction? {
  if not @swayed.has(seat) { return none }
  match @argument {
    :urge(direction) => direction
    :rally => councilors[seat].ideal.direction_to(councilors[@speaker].ideal)
  }
}

// Moves those who were swayed, if this is one of the ticks on which the speech lands.
pub fn Speech.sway(self, edit councilors: [Councilor], now: Tick) {
  // Only a canvass changes sides, so that every change is recorded.
  claim every seat, councilor in councilors { councilor.side == (old councilors)[seat].side }

  if not drift_ticks.has(now - @began) { return }
  for seat in @swayed {
    direction = @pull(councilors, seat) else continue
    next = councilors[seat].ideal.neighbor(direction) else continue
    if council.is_vacant(councilors, next) { councilors[seat].ideal = next }
  }
}
