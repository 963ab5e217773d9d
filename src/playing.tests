// How tests play the game by its keys, and read its screen. A Session runs the view with no
// terminal.
import extra/term_ui as ui
import ./agenda
import ./app { App }
import ./dodging { next_move }
import ./rendering { Scene }
import ./sheds { Shed }
import ./ticks
import ./watching { club_shed }

// The keys

pub const left = "\x1b[D"
pub const right = "\x1b[C"
pub const down = "\x1b[B"
pub const up = "\x1b[A"

pub const mixed_keys: List<Text> =
  [left, down, right, up, "p\r", "P\r", " "] + "wasdhjklfWASDHJKLF".char_list().map(key => "{key}")

pub type MixedKey = Int where 0 <= it < mixed_keys.size

// The game and its terminal

pub data Game { app: App, session: ui.Session }

pub fn Game.new(seed: Int = 1, club: Shed? = none) -> Game {
  Game { app: App(seed, club), session: ui.Session.new((80, 24)) }
}

pub fn Game.press(edit self, keys: Str) {
  _ = @screen()
  @session.send_keys(keys)
  _ = @screen()
}

// Presses a key several times, a quarter of a second apart.
pub fn Game.tap(edit self, key: Str, times: Int) {
  for _ in 0..times {
    @press(key)
    @wait(250ms)
  }
}

pub fn Game.wait(edit self, duration: Duration) {
  for _ in 0..duration.ms() / ticks.length.ms() {
    @session.advance(ticks.length)
    _ = @screen()
  }
}

pub fn Game.wait_until(edit self, time: Duration) { @wait(time - ticks.length * @app.meeting.now) }

pub fn Game.wait_for_the_count(edit self) {
  while @app.screen is :playing { @wait(ticks.length) }
}

// Reading the screen

pub fn Game.screen(edit self) -> Text {
  var scene = Scene.game(@app)
  frame = scene.render(edit @session)
  if scene is :game(app) { @app = app }
  frame.text()
}

pub fn Game.shows(edit self, text: Str) -> Bool { @screen().contains(text) }

pub fn Game.help_line(edit self) -> Text { "{@screen().lines()[23].trim_end()}" }

// Where Abbott, Birch and the rest stand.
pub fn Game.ideals(self) -> List<Text> {
  @app.meeting.councilors.map(councilor => councilor.ideal.description())
}

pub fn Game.expect_briefing(edit self, number: Int) {
  screen = @screen()
  stage = agenda.stages[number]
  expect screen.contains("{stage.body}, against {stage.rival}")
  expect screen.contains("Opposing you is {stage.rival},")
  expect screen.contains("() The Cycling Club wants {@app.meeting.club_shed.description()}.")
  for other, target in ["3 of 5", "4 of 7", "5 of 9", "7 of 12", "8 of 15"] {
    mark = if other < number { "✓" } else if other == number { ">" } else { " " }
    body = agenda.stages[other].body.pad_end(26)
    expect screen.contains("{mark}  {other + 1}. {body}{target} seats to win")
  }

  expect screen.contains("until then.") and not screen.contains("…")
}

// What's on the screen a moment after these keys, and whether the game has quit.
pub fn outcome(start: App, size: (Int, Int), keys: Str) -> (Text, Bool) {
  var game = Game { app: start, session: ui.Session.new(size) }
  game.press(keys)
  game.session.resize((80, 24))
  _ = game.screen()
  game.wait(50ms)
  (game.screen(), game.session.has_quit())
}

// Ways to play

// Steers to where the vote can be won, and calls it from there.
pub fn Game.dodge_until_the_count(edit self) {
  var waits = @app.meeting.now / 4
  while @app.screen is :playing {
    expect @app.meeting.now == 4 * waits  // The clock runs at one pace in every committee.
    waits += 1
    @press(next_move(@app.meeting).key())
    @wait(200ms)
  }
}

// Plays seed 7's first meeting until its count, at 30 bikes, £6,500.
pub fn Game.win_the_working_party(edit self) {
  @press(" ")
  @tap(left, 9)
  @tap(down, 3)
  @wait_for_the_count()
}

// Calls the vote as the meeting opens, doesn't steer, and goes on to the minutes.
pub fn Game.lose_at_once(edit self) {
  @press(" ")
  @wait_for_the_count()
  @press("\r")
  expect @shows("Roll call") and @shows("LOST")
}

// A vote that was called as the meeting opened would make the request lapse.
pub fn Game.ask_and_wait_to_speak(edit self) {
  @press("f")
  @wait_until(5600ms)
}

// Goes from a count, past the minutes and the briefing, to the opening of the next meeting.
pub fn Game.open_next_meeting(edit self) {
  for _ in 0..3 { @press("\r") }
}

// Goes from the minutes of a defeat, past the briefing, to the opening of the rematch.
pub fn Game.open_rematch(edit self) {
  @press("r")
  @press("\r")
}

// Places to start from

// A new game's first meeting, as it opens.
pub fn in_debate(seed: Int = 1, club: Shed? = none) -> Game {
  var game = Game(seed, club)
  game.press("\r")
  game
}

// The first meeting of `--seed 7 --club 40,3000`, as it opens.
pub fn working_party_of_seed_7() -> Game { in_debate(7, club_shed) }

// That meeting at its count, carried for 40 points.
pub fn after_first_win() -> Game {
  var game = working_party_of_seed_7()
  game.win_the_working_party()
  game
}
