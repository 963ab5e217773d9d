// The screens in their order, and what holds on all of them. Each view_*.tests file plays one part
// of the game, with the helpers in playing.tests.
import ./app { Screen }
import ./dodging { play_until }
import ./minutes
import ./playing { Game, down, in_debate, left, outcome, right, up, working_party_of_seed_7 }
import ./watching { club_shed }

const home = "\x1b[H"
const end = "\x1b[F"

// Checks the screen after a count, and returns whether the count was won.
fn Game.expect_minutes(edit self) -> Bool {
  screen = @screen()
  meeting = @app.meeting
  seats = meeting.councilors.size
  for seat in 0..seats { expect screen.contains(minutes.roll_call(meeting, seat)) }

  ayes = screen.count("Aye ")
  is_won = 2 * ayes > seats
  expect screen.contains("{if is_won { "CARRIED" } else { "LOST" }}, with {ayes} of {seats} seats.")
  expect screen.contains(if is_won { "Enter go on" } else { "Enter new council" })
  expect screen.contains(" points. Score ") == is_won
  expect not screen.contains("…")
  is_won
}

test "the game opens with a briefing, and the meeting waits for Enter" {
  var game = Game()
  game.wait(1s)
  screen = game.screen()
  expect screen.contains("Opposing you is Mr Dimmock") and screen.contains("until then.")
  expect game.app.meeting.now == 0
}

test "a larger terminal has the same page in its middle" {
  var game = Game(7, club_shed)
  indented = game.screen().lines().map(line => " ".repeat(10) + line)
  expected = List.filled(8, Text()) + indented + List.filled(9, Text())
  game.session.resize((101, 41))
  expect game.screen().split('\n').map(line => line.pad_end(101))
    == expected.map(line => line.pad_end(101))
}

test "the minutes follow the verdict, and scroll back to the opening" {
  var game = in_debate()
  while game.app.screen is :playing {
    lap = [Direction.smaller, :cheaper, :bigger, :dearer]
    game.app.steer(lap[game.app.meeting.now / 50 % 4])
    game.app.tick()
  }

  expect game.shows("1:05.0 Motion")
  game.press("\r")
  screen = game.screen()
  expect screen.contains("Roll call") and screen.contains("deserted")
  expect screen.contains("1:05.0 Motion") and not screen.contains("0:00.0")

  game.press(up.repeat(game.app.meeting.crossings.size))
  expect game.shows("0:00.0 Abbott")
}

test "Home and End go to the two ends of the minutes" {
  var game = working_party_of_seed_7()
  for _ in 0..2 {
    for (key, times) in [(left, 20), (down, 14), (right, 20), (up, 14)] { game.tap(key, times) }
  }

  game.wait_for_the_count()
  game.press("\r")
  at_the_end = game.screen()
  expect game.shows("1:05.0 Motion lost") and not game.shows("0:00.0")

  game.press(home)
  expect game.screen().lines()[2].contains("0:00.0 Abbott joins") and not game.shows("Motion lost")
  game.press(end)
  expect game.screen() == at_the_end
}

test "a whole game is played by its keys, and each screen tells what happened" {
  var game = in_debate(), wins = 0, defeats = 1
  game.press(" ")
  game.wait(5s)
  game.press("\r")
  expect not game.expect_minutes()

  while wins < 5 {
    game.press("\r")
    game.expect_briefing(wins)
    game.press("\r")
    game.dodge_until_the_count()
    game.press("\r")
    if game.expect_minutes() { wins += 1 } else { defeats += 1 }
  }

  shed = game.app.meeting.proposal.shed
  game.press("\r")
  screen = game.screen()
  expect screen.contains("RESOLVED: a shed for {shed.bicycles()} bicycles")
  expect screen.contains("at £{shed.pounds().with_commas()}.")
  expect screen.contains("after {defeats} defeat")

  game.press("\r")
  game.expect_briefing(0)
}

test "whatever keys are pressed, nothing on the page is cut short" (choices: [u8; 40]) {
  set_time_limit(120s)
  var game = in_debate()
  for choice in choices {
    events = game.session.active_events()
    game.session.send_event(events[choice % events.size])
    game.wait(250ms)
    expect not game.shows("…")
  }
}

// R and Y are keys only on the minutes of a defeat and at the question before quitting, so they do
// nothing here. view_rematch.tests and view_quitting.tests try them where they count.
test "on every screen, a capital does what its small letter does, and unused ones do nothing" {
  var start = App(7)
  _ = play_until(edit start, each(Screen.all))
  size = each((80, 24), (40, 10))
  untouched = outcome(start, size, "")
  for capital in "ABCDEFGHIJKLMNOPQRSTUVWXYZ".chars {
    key = "{capital}"
    after = outcome(start, size, key)
    expect after == outcome(start, size, key.lower_ascii())
    if not "WASDHJKLFPQ".contains(key) { expect after == untouched }
  }
}
