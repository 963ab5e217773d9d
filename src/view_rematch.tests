// Facing the same council again after a defeat.
import ./app { App, Screen }
import ./dodging { play_until }
import ./playing {
  Game, MixedKey, after_first_win, in_debate, mixed_keys, outcome, up, working_party_of_seed_7,
}
import ./sheds { Direction }
import ./watching { club_shed }

const first_council: List<Text> = [
  "46 bikes, £6,000",
  "22 bikes, £8,500",
  "18 bikes, £3,000",
  "42 bikes, £3,000",
  "20 bikes, £6,000",
]

// Plays a meeting with a key before each 70 ms, so that they fall between the ticks, and then
// calls the vote, late enough for a speech to land. Returns each screen up to the minutes, without
// the points or the speeches left.
fn Game.record(edit self, keys: [Text]) -> List<Text> {
  var screens = List<Text>()
  for key in keys {
    @press(key)
    @session.advance(70ms)
    screens.push(@screen())
  }

  @wait_until(4500ms)
  @press(" ")
  while @app.screen is :playing {
    @wait(250ms)
    screens.push(@screen())
  }

  @press("\r")
  screens.push(@screen())
  screens.map(screen => {
    lines = screen.lines().filter(line => not line.contains("Worth"))
    lines.join("\n").replace(" · f take the floor", "")
  })
}

test "r on the minutes of a defeat leads to the briefing, and then to the same meeting" {
  var game = working_party_of_seed_7()
  opening = game.screen()
  game.lose_at_once()
  expect game.shows("with 0 of 5 seats.")
  expect game.shows(" Up and Down scroll · Enter new council · r same council · q quit")

  game.press(each("r", "R"))
  game.expect_briefing(0)
  game.press("\r")
  expect game.ideals() == first_council
  expect game.shows("@@ 48 bikes, £8,000") and game.shows("## 26 bikes, £4,500")
  expect game.shows("Cllr Cobb: “It was my late spaniel's dearest wish.”")
  expect game.shows("The chair calls the vote in 60 s.")
  expect game.shows("Ayes 1 of 5") and game.shows("Worth 20 · Score 0")
  expect game.screen() == opening.replace("Worth 30", "Worth 20")
}

test "r does nothing, and isn't offered, on any other screen" {
  var start = App(7, club_shed)
  if each(false, true) {
    _ = play_until(edit start, each(Screen.all))
    expect start.meeting.verdict != :lost
  } else {
    var game = working_party_of_seed_7()
    game.press(" ")
    game.wait_for_the_count()
    expect game.shows("LOST")
    start = game.app
  }

  untouched = outcome(start, (80, 24), "")
  expect outcome(start, (80, 24), each("r", "R")) == untouched
  expect not untouched.0.contains("same council")
}

test "a rematch that's played the same way has the same minutes, and not both meetings'" {
  var game = working_party_of_seed_7()
  game.wait_for_the_count()
  game.press("\r")
  first_try = game.screen()
  for line in [
    "0:04.5 Abbott deserts",
    "0:10.0 Abbott joins",
    "0:12.4 Abbott deserts",
    "1:00.0 Time called",
    "Motion lost",
    "Abbott deserted 2 times",
  ] {
    expect first_try.contains(line)
  }

  game.open_rematch()
  game.wait_for_the_count()
  game.press("\r")
  expect game.screen() == first_try
}

// There's time for one speech of the player's at most, so the rematch has one left to repeat it.
test "the same keys at the same moments play a rematch the same way" (choices: [MixedKey; 20]) {
  set_time_limit(120s)
  keys = choices.map(place => "{mixed_keys[place]}")
  var game = working_party_of_seed_7()
  first_try = game.record(keys)
  if game.shows("CARRIED") { return }

  game.press("r")
  game.session.advance(35ms)
  game.press("\r")
  expect game.record(keys) == first_try
}

test "a rematch repeats the player's speech if they have one left, and gives none back" {
  var game = working_party_of_seed_7(), tries = List<Text>()
  for speeches in ["2 speeches left", "1 speech left", "0 speeches left"] {
    expect game.shows(speeches) and game.ideals() == first_council
    game.press("f")
    game.wait_until(11s)
    game.lose_at_once()
    tries.push(game.screen())
    game.open_rematch()
  }

  expect tries[0].contains("0:05.5 You speak") and tries[1] == tries[0]
  expect not tries[2].contains("You speak")
}

test "a rematch's minutes open at their end, wherever the last were scrolled to" {
  var game = in_debate(), tries = List<Text>()
  for _ in 0..2 {
    // Laps of the map fill the minutes, and the countdown is spent heading for its edge.
    while game.app.screen is :playing {
      lap = [Direction.smaller, :cheaper, :bigger, :dearer]
      game.app.steer(lap[min(game.app.meeting.now, 1200) / 50 % 4])
      game.app.tick()
    }

    game.press("\r")
    tries.push(game.screen())
    game.press(up.repeat(3))
    expect not game.shows("Motion lost")
    game.open_rematch()
  }

  expect tries[0].contains("1:05.0 Motion lost") and tries[1] == tries[0]
}

test "a rematch that's won earns 10 less, and leads to the council that a first win does" {
  var game = working_party_of_seed_7(), first_try = after_first_win()
  game.lose_at_once()
  game.open_rematch()
  game.win_the_working_party()
  expect game.shows("CARRIED, with 3 of 5 seats.") and game.shows("@@ 30 bikes, £6,500")
  expect game.shows("Worth 30 · Score 30")

  game.open_next_meeting()
  first_try.open_next_meeting()
  expect game.shows("Amenities Subcommittee") and game.shows("Worth 40 · Score 30")
  expect game.ideals() == first_try.ideals()
  [abbott, _, _, _, _, _, gale] = game.ideals() else panic("seven seats")
  expect abbott == "10 bikes, £3,500" and gale == "6 bikes, £1,000"
}

test "each defeat can be followed by a rematch, and takes 10 off it" {
  var game = working_party_of_seed_7()
  for worth in [20, 10, 0, 0] {
    game.lose_at_once()
    game.open_rematch()
    expect game.shows("Worth {worth} · Score 0") and game.ideals() == first_council
  }
}

test "Enter after a rematch brings the seed's second council, and r is then for that one" {
  var game = working_party_of_seed_7()
  game.lose_at_once()
  game.open_rematch()
  game.lose_at_once()
  game.press("\r\r")
  second_council = game.ideals()
  expect second_council[0] == "10 bikes, £3,500" and second_council[4] == "30 bikes, £6,500"
  expect game.shows("Worth 10 · Score 0")

  game.lose_at_once()
  game.open_rematch()
  expect game.ideals() == second_council and game.shows("Worth 0 · Score 0")
}

test "a rematch in a later committee opens at the shed that was carried" {
  var game = after_first_win()
  game.open_next_meeting()
  council = game.ideals()
  game.lose_at_once()
  expect game.shows("with 2 of 7 seats.")

  game.open_rematch()
  expect game.shows("Amenities Subcommittee") and game.ideals() == council
  expect game.shows("@@ 30 bikes, £6,500") and game.shows("Worth 30 · Score 40")
}

test "the ending counts a defeat that was followed by r with one that was followed by Enter" {
  var game = after_first_win()
  game.open_next_meeting()
  game.lose_at_once()
  game.open_rematch()
  game.lose_at_once()
  for _ in 0..4 {
    game.press("\r\r")
    game.dodge_until_the_count()
    game.press("\r")
    expect game.shows("CARRIED")
  }

  game.press("\r")
  expect game.shows("You got it through after 2 defeats.")
}
