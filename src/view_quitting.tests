// Quitting, and the question that comes first while the map is showing.
import ./playing {
  Game, after_first_win, down, in_debate, left, right, up, working_party_of_seed_7,
}

const question = " Quit, and lose this game? y quit · Enter go back"

// The map, in a meeting that's running, counting down, paused, lost or carried.
fn at_the_map() -> Game {
  var game = working_party_of_seed_7()
  match each(0..5) {
    0 => {}
    1 => game.press(" ")
    2 => game.press("p")
    3 => {
      game.press(" ")
      game.wait_for_the_count()
    }
    else => game.win_the_working_party()
  }

  game
}

fn Game.shows_map(edit self) -> Bool { @shows("@@ ") and @shows("Ayes ") }

test "q in a meeting asks first, and the meeting stands still until Enter or y" {
  (quit, yes) = each(("q", "y"), ("Q", "Y"))
  var game = after_first_win()
  game.open_next_meeting()
  game.wait(1s)
  before = game.screen()
  game.press(quit)
  expect not game.session.has_quit() and game.help_line() == question
  asked = game.screen()
  expect asked.lines()[..23] == before.lines()[..23]

  game.wait(10s)
  for key in ["q", "Q", "w", " ", "f", "p"] {
    game.press(key)
    expect game.screen() == asked and not game.session.has_quit()
  }

  game.press("\r")
  expect game.screen() == before
  game.wait(1s)
  expect game.app.meeting.now == 40 and game.app.meeting.call is none
  expect game.shows("Score 40") and game.shows("@@ 30 bikes, £6,500")
  expect game.shows("You're not next to speak")

  before_yes = game.screen()
  game.press(yes)
  expect game.screen() == before_yes and not game.session.has_quit()
  game.press(quit + yes)
  expect game.session.has_quit()
}

test "while the map is showing, no one key ends the game, even if it's held down" {
  var start = at_the_map()
  start.session.resize(each((80, 24), (200, 60)))
  expect start.shows_map()
  for event in start.session.active_events() {
    var game = copy start
    for _ in 0..3 {
      if game.shows_map() { game.session.send_event(event) }
      _ = game.screen()
      expect not game.session.has_quit()
    }
  }
}

test "whatever was pressed before, the game only ends at the map by a y to the question" (
  choices: [u8; 12],
) {
  set_time_limit(120s)
  var game = working_party_of_seed_7()
  for choice in choices {
    (was_at_map, was_asked) = (game.shows_map(), game.help_line() == question)
    events = game.session.active_events()
    event = events[choice % events.size]
    game.session.send_event(event)
    _ = game.screen()
    if game.session.has_quit() {
      expect not was_at_map or (was_asked and event is :key(:char('y' | 'Y'), _))
      return
    }

    game.wait(50ms)
  }
}

test "Enter at the question goes back to the same map, whether it was paused or counted" {
  var game = at_the_map()
  before = game.screen()
  game.press("q")
  expect game.help_line() == question
  game.wait(6s)
  game.press("\r")
  expect game.screen() == before
}

test "at the question, no key but y, Y and Enter does anything, then or afterward" {
  var game = at_the_map(), untouched = copy game
  game.press("q")
  asked = game.screen()
  for key in [left, down, right, up] + List.filled_by(95, at => "{Char(u8(' ' + at))}") {
    if key is not "y" | "Y" { game.press(key) }
    expect game.screen() == asked and not game.session.has_quit()
  }

  game.press("\r")
  game.wait(1s)
  untouched.wait(1s)
  expect game.screen() == untouched.screen()
}

test "the question drops a step that was waiting, as a pause does" {
  var game = working_party_of_seed_7()
  game.press("wq\r")
  game.wait(1s)
  expect game.shows("@@ 48 bikes, £8,000")
}

test "while the terminal is too small, the question waits, and q quits at once" {
  var game = working_party_of_seed_7()
  game.press("q")
  game.session.resize((79, 24))
  key = each("y", "\r", "q")
  game.press(key)
  expect game.session.has_quit() == (key == "q")
  game.session.resize((80, 24))
  if key != "q" { expect game.help_line() == question }
}

test "a terminal of any size can be drawn on, and quit" (columns: u8, rows: u8) {
  var game = in_debate()
  game.session.resize((Int(columns), Int(rows)))
  game.press(each("q", "Q"))
  expect game.session.has_quit() == (columns < 80 or rows < 24)
  game.press("y")
  expect game.session.has_quit()
}
