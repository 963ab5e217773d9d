// The councilors: where each one stands, whom they back, and what makes a majority.
import random
import ./sheds { Shed }
import ./ticks { Tick }

pub type Side = proposal | amendment | undecided

pub data Councilor { ideal: Shed, side: Side = :undecided }

// A position in the list of councilors.
pub type Seat = Size

// By seat. The map shows only initials, so no two are alike.
pub const names: List<Text> = [
  "Abbott", "Birch", "Cobb", "Desai", "Ellis", "Finch", "Gale", "Hobbs", "Iqbal", "Joyce", "Kemp",
  "Lowe", "Moss", "Nash", "Okoro",
]

// A change of sides.
pub data Crossing { tick: Tick, seat: Seat, from: Side, to: Side }

// The spec's rule for taking sides, written apart from the code that it checks.
pub spec fn backs_the_nearer(
  councilor: Councilor,
  previous: Side,
  proposal: Shed,
  amendment: Shed,
) -> Bool {
  to_proposal = squared_gap(councilor.ideal, proposal)
  to_amendment = squared_gap(councilor.ideal, amendment)
  if to_proposal == to_amendment { return councilor.side == previous }
  if to_proposal < to_amendment {
    councilor.side is :proposal
  } else {
    councilor.side is :amendment
  }
}

pub spec fn squared_gap(a: Shed, b: Shed) -> Int {
  (a.size - b.size) * (a.size - b.size) + (a.cost - b.cost) * (a.cost - b.cost)
}

// Whom the councilor would back if the two motions stood at these sheds.
pub fn Councilor.side_given(self, proposal: Shed, amendment: Shed) -> Side {
  claim backs_the_nearer(Councilor { ..self, side: result }, @side, proposal, amendment)

  // Nobody turns down the very shed that they want for a different one.
  claim if @ideal == proposal and proposal != amendment { result is :proposal }
  claim if @ideal == amendment and proposal != amendment { result is :amendment }

  lead = @ideal.distance_squared(amendment) - @ideal.distance_squared(proposal)
  if lead > 0 { :proposal } else if lead < 0 { :amendment } else { @side }
}

// The crossings name everyone whose side differs, once each, and nobody else.
pub spec fn is_true_record(
  crossings: [Crossing],
  before: [Councilor],
  after: [Councilor],
  now: Int,
) -> Bool {
  before.size == after.size
    and every seat in 0..after.size {
      before[seat].side == after[seat].side or any crossing in crossings { crossing.seat == seat }
    }
    and every crossing in crossings {
      crossing.tick == now
        and crossing.seat < after.size
        and crossing.from == before[crossing.seat].side
        and crossing.to == after[crossing.seat].side
        and crossing.from != crossing.to
    }
    and every i in 1..crossings.size { crossings[i - 1].seat < crossings[i].seat }
}

// Has every councilor choose a side again, and returns those who changed.
pub fn canvass(
  edit councilors: [Councilor],
  proposal: Shed,
  amendment: Shed,
  now: Tick,
) -> List<Crossing> {
  claim every seat, councilor in councilors {
    councilor.ideal == (old councilors)[seat].ideal
      and backs_the_nearer(councilor, (old councilors)[seat].side, proposal, amendment)
  }

  claim is_true_record(result, old councilors, councilors, now)

  var crossings = List<Crossing>()
  for seat in 0..councilors.size {
    from = councilors[seat].side
    to = councilors[seat].side_given(proposal, amendment)
    if to != from { crossings.push(Crossing { tick: now, seat, from, to }) }
    councilors[seat].side = to
  }

  crossings
}

pub fn votes_for(councilors: [Councilor], side: Side) -> Int {
  councilors.count(councilor => councilor.side == side)
}

pub fn votes_needed(seats: Size) -> Int {
  // That many are more than half of the seats, and one fewer aren't.
  claim 2 * result > seats and 2 * (result - 1) <= seats

  seats / 2 + 1
}

pub fn has_majority(councilors: [Councilor]) -> Bool {
  claim result == (2 * councilors.count(councilor => councilor.side is :proposal) > councilors.size)

  // The proposal never beats an amendment that has as many votes.
  claim if result {
    votes_for(councilors, :proposal) > votes_for(councilors, :amendment)
  }

  votes_for(councilors, :proposal) >= votes_needed(councilors.size)
}

// The map can show everyone, since no two councilors share a square.
pub spec fn stand_apart(councilors: [Councilor]) -> Bool {
  every seat in 0..councilors.size {
    every other in 0..seat { councilors[other].ideal != councilors[seat].ideal }
  }
}

pub fn is_vacant(councilors: [Councilor], shed: Shed) -> Bool {
  councilors.all(councilor => councilor.ideal != shed)
}

// Three factions stand in a triangle. Any two make a majority, so no shed is safe for long.
const faction_layouts = [
  [Shed { size: 4, cost: 3 }, Shed { size: 20, cost: 3 }, Shed { size: 12, cost: 14 }],
  [Shed { size: 4, cost: 13 }, Shed { size: 20, cost: 13 }, Shed { size: 12, cost: 2 }],
  [Shed { size: 5, cost: 3 }, Shed { size: 7, cost: 14 }, Shed { size: 20, cost: 8 }],
  [Shed { size: 19, cost: 13 }, Shed { size: 17, cost: 2 }, Shed { size: 4, cost: 8 }],
]

const faction_radius = 4

// Seats a new council, in which nobody has taken a side yet.
pub fn convene(seats: Size, edit rng: random.Rng) -> List<Councilor> {
  claim result.size == seats and stand_apart(result)
  claim every councilor in result { councilor.side is :undecided }

  var factions = copy faction_layouts[rng.below(faction_layouts.size)]
  rng.shuffle(edit factions)

  var councilors = List<Councilor>()
  for seat in 0..seats {
    center = factions[seat % factions.size]
    places = sheds.all.filter(shed => {
      center.distance_squared(shed) < faction_radius * faction_radius
        and is_vacant(councilors, shed)
    })

    councilors.push(Councilor {
      ideal: rng.choice(places) else panic("a faction has no room left"),
    })
  }

  councilors
}
