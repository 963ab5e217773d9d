import ./sheds { SizeStep }

// Seat 0 speaks and sways seat 1. Everyone stands on one row, at these sizes.
fn sizes_after(
  argument: Argument,
  sizes: [SizeStep],
  until: Tick = speech_ticks,
) -> List<SizeStep> {
  speech = Speech { began: 0, speaker: :councilor(0), argument, words: "", swayed: [1] }
  var councilors = sizes.map(size => Councilor { ideal: Shed { size, cost: 0 } })
  for now in 0..=until { speech.sway(edit councilors, now) }
  councilors.map(councilor => councilor.ideal.size)
}

test "a speech lands after four seconds, and moves only the swayed, by three squares" {
  expect sizes_after(:urge(:bigger), [0, 10, 20], until: 79) == [0, 10, 20]
  expect sizes_after(:urge(:bigger), [0, 10, 20], until: 80) == [0, 11, 20]
  expect sizes_after(:urge(:bigger), [0, 10, 20]) == [0, 13, 20]
}

test "a rally draws people toward the speaker" {
  expect sizes_after(:rally, [0, 10]) == [0, 7]
  expect sizes_after(:rally, [12, 10]) == [12, 11]
}

test "a drift stops at a colleague or the edge" {
  expect sizes_after(:urge(:bigger), [0, 10, 12]) == [0, 11, 12]
  expect sizes_after(:urge(:bigger), [0, 23]) == [0, 24]
}

test "a speech sways half of its listeners, and never the speaker" (seed: Int) {
  var rng = random.new(seed)
  speech = Speech(0, 9, edit rng)
  expect Set.of(speech.swayed).size == 4
    and speech.speaker is :councilor(seat)
    and not speech.swayed.has(seat)
}

test "anyone may speak or be swayed, and every argument is made, in words that suit it" {
  var rng = random.new(1)
  speeches = List.filled_by(200, _ => Speech(0, 15, edit rng))
  expect Set.of(speeches.map(speech => speech.speaker)).size == 15
  expect Set.of(speeches.flat_map(speech => speech.swayed)).size == 15
  expect Set.of(speeches.map(speech => speech.argument)).size == 5
  expect speeches.all(speech => lines_for(speech.argument).has(speech.words))
}

fn standing_at(places: [(SizeStep, sheds.CostStep)]) -> List<Councilor> {
  places.map(((size, cost)) => Councilor { ideal: Shed { size, cost } })
}

const corner = Shed { size: 0, cost: 0 }

fn speech_from_corner(councilors: [Councilor], club_shed: Shed) -> Speech {
  var rng = random.new(1)
  Speech.by_player(0, councilors, corner, club_shed, edit rng)
}

test "the player sways the nearest half in a straight line, and a tie goes to the earlier name" {
  councilors = standing_at([(9, 9), (0, 5), (5, 0), (3, 3), (4, 3), (8, 8)])
  expect speech_from_corner(councilors, corner).swayed == [3, 1, 2]
  expect speech_from_corner(councilors[..5], corner).swayed == [3, 1]
  expect speech_from_corner(councilors[..1], corner).swayed == []
}

test "the player's listeners go along the axis with farther to go, and stop at the club's shed" {
  ((size, cost), path) = each(
    ((8, 8), [(6, 5), (6, 6), (7, 6)]),
    ((6, 1), [(5, 4), (5, 3), (5, 2)]),
    ((4, 5), [(4, 5), (4, 5), (4, 5)]),
    ((5, 5), [(5, 5), (5, 5), (5, 5)]),
  )

  var councilors = standing_at([(5, 5), (20, 16)])
  speech = speech_from_corner(councilors, Shed { size, cost })
  for drift, now in [80, 90, 100] {
    speech.sway(edit councilors, now)
    expect councilors == standing_at([path[drift], (20, 16)])
  }
}

test "the player has several lines, and no councilor shares one" {
  var rng = random.new(1)
  lines = Set.of(List.filled_by(50, _ => Speech.by_player(0, [], corner, corner, edit rng).words))
  expect lines.size == 4
  expect arguments.all(argument => lines_for(argument).all(line => not lines.has(line)))
}
