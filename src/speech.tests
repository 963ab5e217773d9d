import ./sheds { Shed, SizeStep }

// Seat 0 speaks and sways seat 1. Everyone stands on one row, at these sizes.
fn sizes_after(
  argument: Argument,
  sizes: [SizeStep],
  until: Tick = speech_ticks,
) -> List<SizeStep> {
  speech = Speech { began: 0, speaker: 0, argument, words: "", swayed: [1] }
  var councilors = sizes.map(size => Councilor { ideal: Shed { size, cost: 0 } })
  for now in 0..=until { speech.sway(edit councilors, now) }
  councilors.map(councilor => councilor.ideal.size)
}

test "a speech lands after four seconds, and moves only the swayed, by three squares" {
  expect sizes_after(:urge(:bigger), [0, 10, 20], until: 79) == [0, 10, 20]
  expect sizes_after(:urge(:bigger), [0, 10, 20], until: 80) == [0, 11, 20]
  expect sizes_after(:urge(:bigger), [0, 10, 20]) == [0, 13, 20]
}

test "a rally draws people toward the speaker" {
  expect sizes_after(:rally, [0, 10]) == [0, 7]
  expect sizes_after(:rally, [12, 10]) == [12, 11]
}

test "a drift stops at a colleague or the edge" {
  expect sizes_after(:urge(:bigger), [0, 10, 12]) == [0, 11, 12]
  expect sizes_after(:urge(:bigger), [0, 23]) == [0, 24]
}

test "a speech sways half of its listeners, and never the speaker" (seed: Int) {
  var rng = random.new(seed)
  speech = Speech(0, 9, edit rng)
  expect Set.of(speech.swayed).size == 4 and not speech.swayed.has(speech.speaker)
}

test "anyone may speak or be swayed, and every argument is made, in words that suit it" {
  var rng = random.new(1)
  speeches = List.filled_by(200, _ => Speech(0, 15, edit rng))
  expect Set.of(speeches.map(speech => speech.speaker)).size == 15
  expect Set.of(speeches.flat_map(speech => speech.swayed)).size == 15
  expect Set.of(speeches.map(speech => speech.argument)).size == 5
  expect speeches.all(speech => lines_for(speech.argument).has(speech.words))
}
