import ./sheds { Direction }
import ./staging { three_in_a_row }

// Birch stands midway between the motions, and the rival never stirs. The player takes one step
// every half second.
fn meeting_after(steps: [Direction]) -> Meeting {
  var played = three_in_a_row([1, 10, 22])
  for step in steps {
    for _ in 0..9 { played.tick(none) }
    played.tick(step)
  }

  played
}

test "the minutes say who deserted and when, on either side of the call" {
  var played = meeting_after([:bigger, :smaller])
  played.call_vote()
  while played.verdict is none {
    played.tick(if played.now == 30 { :smaller } else { none })
  }

  expect of(played).map(minute => "{ticks.clock(minute.tick)} {minute.text}") == [
    "0:00.0 Abbott joins",
    "0:00.0 Cobb opposes",
    "0:00.5 Birch joins",
    "0:01.0 Vote called",
    "0:01.5 Birch deserts",
    "0:06.0 Motion lost",
  ]
  expect roll_call(played, 0) == "Aye Abbott never deserted"
  expect roll_call(played, 1) == "No  Birch  deserted at 0:01.5"
  expect roll_call(played, 2) == "No  Cobb   never persuaded"
}

test "the minutes end with the motion being carried, if it was" {
  var played = meeting_after([:bigger])
  played.call_vote()
  while played.verdict is none { played.tick(none) }
  expect of(played).last() == Minute { tick: 110, text: "Motion carried" }
}

test "the roll call remembers a deserter who came back" {
  there_and_back: List<Direction> = [:smaller, :smaller, :bigger, :bigger]
  played = meeting_after([Direction.bigger] + there_and_back + there_and_back)
  expect roll_call(played, 1) == "Aye Birch  deserted 2 times, last at 0:03.5"
}

test "an undecided councilor casts no vote" {
  expect roll_call(meeting_after([]), 1) == "-   Birch  could not decide"
}

test "the minutes say when the chair ran out of patience" {
  var played = meeting_after([])
  while played.call is none { played.tick(none) }
  expect of(played).last() == Minute { tick: 1200, text: "Time called" }
  expect ticks.clock(1200) == "1:00.0"
}

test "the minutes say when the player spoke" {
  var played = meeting_after([])
  played.ask_for_floor()
  while played.now < 110 { played.tick(none) }
  played.call_vote()
  expect of(played).last_items(2)
    == [Minute { tick: 110, text: "You speak" }, Minute { tick: 110, text: "Vote called" }]
}
