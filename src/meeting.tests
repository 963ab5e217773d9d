import ./staging { three_in_a_row }
import ./watching { club_shed }

// A shed on the row where everyone stands.
fn sized(size: sheds.SizeStep) -> Shed { Shed { size, cost: 8 } }

fn Meeting.wait(edit self, duration: Int) {
  for _ in 0..duration { @tick(none) }
}

fn Meeting.walk(edit self, direction: Direction, steps: Int) {
  for _ in 0..steps * motion.ticks_per_step { @tick(direction) }
}

test "councilors take sides as the meeting opens, unless they're tied" {
  sides = three_in_a_row().councilors.map(councilor => councilor.side)
  expect sides == [:proposal, :undecided, :amendment]
}

test "a supporter stays through a tie, and deserts one step later" {
  var meeting = three_in_a_row()
  meeting.walk(:bigger, 1)
  meeting.walk(:smaller, 1)
  expect meeting.councilors[1].side == :proposal

  meeting.walk(:smaller, 1)
  expect meeting.crossings[2..] == [
    Crossing { tick: 1, seat: 1, from: :undecided, to: :proposal },
    Crossing { tick: 9, seat: 1, from: :proposal, to: :amendment },
  ]
}

test "the count comes five seconds after the first call" {
  var meeting = three_in_a_row()
  meeting.walk(:bigger, 1)
  meeting.call_vote()
  meeting.wait(99)
  meeting.call_vote()
  expect meeting.verdict is none and meeting.ticks_left() == 1

  meeting.wait(1)
  expect meeting.verdict == :carried
}

test "a majority can be won on the last tick" {
  var meeting = three_in_a_row()
  meeting.call_vote()
  meeting.wait(99)
  meeting.tick(:bigger)
  expect meeting.verdict == :carried
}

test "a majority can be lost on the last tick" {
  var meeting = three_in_a_row()
  meeting.walk(:bigger, 1)
  meeting.walk(:smaller, 1)
  meeting.call_vote()
  meeting.wait(99)
  meeting.tick(:smaller)
  expect meeting.verdict == :lost
}

test "the chair calls the vote after a minute, and nothing moves after the count" {
  var meeting = three_in_a_row()
  meeting.wait(1300)
  expect meeting.call == Call { tick: 1200, caller: :chair } and meeting.verdict == :lost

  meeting.walk(:bigger, 3)
  expect meeting.now == 1300 and meeting.proposal.shed == sized(6) and meeting.verdict == :lost
}

test "a rival walks over at the speed limit, and peels everyone away from an idle player" {
  var meeting = three_in_a_row(tactics: Tactics { standoff: 1, redraft_ticks: 40 })
  meeting.walk(:cheaper, 8)
  meeting.wait(8)
  expect meeting.amendment.shed == sized(14)

  meeting.wait(9)
  expect meeting.amendment.shed == sized(11)

  meeting.wait(40)
  expect council.votes_for(meeting.councilors, :amendment) == 3
}

test "a councilor who drifts over the line changes sides, and then the next speaker rises" {
  var meeting = three_in_a_row([0, 1, 9])
  meeting.wait(110)
  expect meeting.crossings[3..] == [Crossing { tick: 90, seat: 2, from: :proposal, to: :amendment }]
  expect meeting.speech.began == 110
}

test "every speech of a meeting moves those whom it swayed, even during the countdown" {
  // From these squares, no drift is stopped by a colleague or an edge.
  var meeting = three_in_a_row([6, 12, 18])
  for number in 0..11 {
    expect meeting.speech.began == 110 * number
    before = meeting.councilors
    swayed = meeting.speech.swayed
    meeting.wait(79)
    if number == 10 { meeting.call_vote() }
    expect meeting.councilors == before

    meeting.wait(31)
    for seat in 0..3 {
      squares = before[seat].ideal.steps_to(meeting.councilors[seat].ideal)
      expect squares == if swayed.has(seat) { 3 } else { 0 }
    }
  }
}

test "a request makes the next speech the player's, and spends it as it begins" {
  var meeting = three_in_a_row()
  meeting.wait(each(0, 109))
  meeting.ask_for_floor()
  meeting.wait(109 - meeting.now)
  expect meeting.speech.speaker is :councilor(_) and meeting.floor.speeches_left == 2

  meeting.wait(1)
  expect meeting.speech.speaker == :player(club_shed) and meeting.floor.speeches_left == 1
  meeting.wait(110)
  expect meeting.speech.speaker is :councilor(_) and meeting.floor.speeches_left == 1
}

test "however often the player asks, they make only the speeches that they have left" {
  left = each(0, 1, 2)
  var meeting = three_in_a_row(speeches_left: left)
  while meeting.verdict is none {
    meeting.ask_for_floor()
    meeting.tick(none)
  }

  expect meeting.floor.taken_at == [110, 220][..left] and meeting.floor.speeches_left == 0
}

test "a request in the countdown is refused, unless the speech lands by the very tick of the count" {
  (call_at, speeches_left) = each((9, 2), (10, 2), (11, 2), (89, 2), (90, 1), (91, 1))
  var meeting = three_in_a_row()
  meeting.wait(call_at)
  meeting.call_vote()
  meeting.ask_for_floor()
  meeting.wait(100)
  meeting.ask_for_floor()
  expect meeting.floor.speeches_left == speeches_left and not meeting.floor.is_requested
}

test "a step on the tick when the player rises counts toward who is nearest" {
  var meeting = three_in_a_row()
  meeting.ask_for_floor()
  meeting.wait(109)
  (step, nearest) = each((Direction.cheaper, 0), (Direction.bigger, 1))
  meeting.tick(step)
  expect meeting.speech.swayed == [nearest]
}

// The calls fall on every tick of the first two speeches, and of the last before the chair calls.
test "whenever the vote is called, a speech is spent exactly when it moves someone by the count" {
  call_at = if each(false, true) { each(1090..=1200) } else { each(0..=220) }
  var meeting = three_in_a_row()
  meeting.wait(call_at)
  asks_first = each(false, true)
  if asks_first { meeting.ask_for_floor() }
  meeting.call_vote()
  if not asks_first { meeting.ask_for_floor() }

  due = (call_at / 110 + 1) * 110
  is_in_time = due + 80 <= call_at + 100
  expect meeting.floor.is_requested == is_in_time

  var has_landed = false
  while meeting.verdict is none {
    before = meeting.councilors.map(councilor => councilor.ideal)
    meeting.tick(none)
    has_moved = meeting.councilors.map(councilor => councilor.ideal) != before
    if has_moved and meeting.speech.speaker is :player(_) { has_landed = true }
  }

  expect has_landed == is_in_time and meeting.floor.speeches_left == if has_landed { 1 } else { 2 }
}
