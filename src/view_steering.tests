// How the two motions move: the player's keys, the speed limit, and the rival's first aim.
import ./playing {
  MixedKey, after_first_win, down, in_debate, left, mixed_keys, right, up, working_party_of_seed_7,
}
import ./sheds { Shed }
import ./ticks

// Where the proposal comes to rest after two seconds of these keys by turns, at 30 keys a second.
fn shed_after_alternating(keys: [Str; 2]) -> Shed {
  var game = in_debate(seed: 7)
  for turn in 0..60 {
    game.press(keys[turn % 2])
    game.session.advance(1s / 30)
  }

  game.wait(1s)
  game.app.meeting.proposal.shed
}

test "arrows, WASD and hjkl all steer" {
  [smaller, cheaper, bigger, dearer] =
    each([left, down, right, up], ["a", "s", "d", "w"], ["h", "j", "l", "k"])
  var game = in_debate()
  for (key, shed) in [
    (smaller, "46 bikes, £8,000"),
    (cheaper, "46 bikes, £7,500"),
    (bigger, "48 bikes, £7,500"),
    (dearer, "48 bikes, £8,000"),
  ] {
    game.press(key)
    game.wait(200ms)
    expect game.shows("@@ {shed}")
  }
}

test "WASD and hjkl steer as capitals too" {
  var game = in_debate(seed: 7)
  for (key, shed) in [
    ("A", "46 bikes, £8,000"),
    ("S", "46 bikes, £7,500"),
    ("H", "44 bikes, £7,500"),
    ("J", "44 bikes, £7,000"),
    ("D", "46 bikes, £7,000"),
    ("W", "46 bikes, £7,500"),
    ("L", "48 bikes, £7,500"),
    ("K", "48 bikes, £8,000"),
  ] {
    game.press(key)
    game.wait(500ms)
    expect game.shows("@@ {shed}")
  }
}

test "mixing a capital with its small letter gains no speed and no extra step" {
  small_only = shed_after_alternating(["a", "a"])
  expect shed_after_alternating(["a", "A"]) == small_only

  // That's ten steps in the two seconds, and then the one that was waiting.
  expect small_only == Shed { size: 23 - 11, cost: 15 }
}

test "a burst of keys makes one step along each axis" {
  var game = in_debate()
  game.press(left.repeat(20) + down.repeat(20))
  game.wait(1s)
  expect game.app.meeting.proposal.shed == Shed { size: 22, cost: 14 }
}

test "two keys that are tapped together, again and again, move the proposal both ways" {
  var game = in_debate()
  for _ in 0..10 {
    game.press(left + down)
    game.wait(200ms)
  }

  expect game.app.meeting.proposal.shed == Shed { size: 18, cost: 10 }
}

test "a held key moves five squares a second, and doesn't hurry or hold up the countdown" {
  var game = in_debate()
  game.press(" ")
  for _ in 0..499 {
    game.session.advance(10ms)
    game.press("{left} ")
    if game.app.meeting.now == 60 { expect game.app.meeting.proposal.shed.size == 23 - 15 }
  }

  expect game.app.meeting.verdict is none
  game.session.advance(10ms)
  expect game.shows(" of 5 seats.")
}

test "however keys are mixed, the proposal moves one square in a fifth of a second at most" (
  bursts: [[MixedKey?; 3]; 40],
) {
  set_time_limit(120s)
  var game = in_debate(), since_step = 200ms
  for burst in bursts {
    from = game.app.meeting.proposal.shed
    for key in burst {
      if key is some(place) { game.session.send_keys(mixed_keys[place]) }
    }

    game.session.advance(25ms)
    since_step += 25ms
    _ = game.screen()
    squares = from.steps_to(game.app.meeting.proposal.shed)
    if squares > 0 {
      expect squares == 1 and since_step >= 200ms
      since_step = 0s
    }
  }
}

test "the player can steer after the chair has called the vote" {
  var game = in_debate(seed: 7)
  game.wait(61s)
  expect game.app.meeting.call?.caller == :chair
  game.press(left)
  game.wait(3950ms)
  expect game.shows("@@ 46 bikes, £8,000") and game.shows("VOTE IN 1")
  game.wait(50ms)
  expect game.shows("1:05.0 Motion")
}

// Between them, the four delays try a key before every tick, from the first to the last.
test "the player can steer from the opening until the count, whoever calls the vote" {
  set_time_limit(120s)
  var game = in_debate()
  is_called_by_player = each(false, true)
  game.wait(each(0ms, 50ms, 100ms, 150ms))
  while game.app.screen is :playing {
    if is_called_by_player and game.app.meeting.now >= 20 { game.press(" ") }

    (key, size) = if game.app.meeting.proposal.shed.size == 23 { (left, 22) } else { ("D", 23) }
    game.press(key)
    game.wait(50ms)
    expect game.app.meeting.proposal.shed == Shed { size, cost: 15 }
    game.wait(150ms)
  }

  expect game.app.meeting.call?.caller == if is_called_by_player { :player } else { :chair }
}

test "Mr Dimmock and Miss Pargeter each first aim in their own time, and at their own distance" {
  (is_second, time, aim) =
    each((false, 3550ms, "42 bikes, £4,500"), (true, 2550ms, "26 bikes, £4,000"))
  var game = if is_second { after_first_win() } else { working_party_of_seed_7() }
  if is_second { game.open_next_meeting() }
  game.wait(time - ticks.length)
  expect game.shows("## 26 bikes, £4,500") and game.shows("redrafting")

  game.wait(ticks.length)
  expect game.app.meeting.rival.aim.description() == aim and not game.shows("## 26 bikes, £4,500")
}
