import ./app { Screen }
import ./dodging { play_until }
import ./minutes
import ./playing {
  Game, MixedKey, after_first_win, down, for_the_club, in_debate, left, mixed_keys, outcome,
}
import ./sheds { Shed }
import ./watching { club_shed }

test "the game opens with a briefing, and the meeting waits for Enter" {
  var game = Game()
  game.wait(1s)
  screen = game.screen()
  expect screen.contains("Opposing you is Mr Dimmock") and screen.contains("until then.")
  expect game.app.meeting.now == 0
}

test "arrows, WASD and hjkl all steer" {
  [smaller, cheaper, bigger, dearer] =
    each([left, down, "\x1b[C", "\x1b[A"], ["a", "s", "d", "w"], ["h", "j", "l", "k"])
  var game = in_debate()
  for (key, shed) in [
    (smaller, "46 bikes, £8,000"),
    (cheaper, "46 bikes, £7,500"),
    (bigger, "48 bikes, £7,500"),
    (dearer, "48 bikes, £8,000"),
  ] {
    game.press(key)
    game.wait(200ms)
    expect game.screen().contains("@@ {shed}")
  }
}

test "WASD and hjkl steer as capitals too" {
  var game = in_debate(seed: 7)
  for (key, shed) in [
    ("A", "46 bikes, £8,000"),
    ("S", "46 bikes, £7,500"),
    ("H", "44 bikes, £7,500"),
    ("J", "44 bikes, £7,000"),
    ("D", "46 bikes, £7,000"),
    ("W", "46 bikes, £7,500"),
    ("L", "48 bikes, £7,500"),
    ("K", "48 bikes, £8,000"),
  ] {
    game.press(key)
    game.wait(500ms)
    expect game.screen().contains("@@ {shed}")
  }
}

// Where the proposal comes to rest after two seconds of these keys by turns, at 30 keys a second.
fn shed_after_alternating(keys: [Str; 2]) -> Shed {
  var game = in_debate(seed: 7)
  for turn in 0..60 {
    game.press(keys[turn % 2])
    game.session.advance(1s / 30)
  }

  game.wait(1s)
  game.app.meeting.proposal.shed
}

test "mixing a capital with its small letter gains no speed and no extra step" {
  small_only = shed_after_alternating(["a", "a"])
  expect shed_after_alternating(["a", "A"]) == small_only

  // That's ten steps in the two seconds, and then the one that was waiting.
  expect small_only == Shed { size: 23 - 11, cost: 15 }
}

test "a burst of keys makes one step along each axis" {
  var game = in_debate()
  game.press(left.repeat(20) + down.repeat(20))
  game.wait(1s)
  expect game.app.meeting.proposal.shed == Shed { size: 22, cost: 14 }
}

test "two keys that are tapped together, again and again, move the proposal both ways" {
  var game = in_debate()
  for _ in 0..10 {
    game.press(left + down)
    game.wait(200ms)
  }

  expect game.app.meeting.proposal.shed == Shed { size: 18, cost: 10 }
}

test "a held key moves five squares a second, and doesn't hurry or hold up the countdown" {
  var game = in_debate()
  game.press(" ")
  for _ in 0..499 {
    game.session.advance(10ms)
    game.press("{left} ")
    if game.app.meeting.now == 60 { expect game.app.meeting.proposal.shed.size == 23 - 15 }
  }

  expect game.app.meeting.verdict is none
  game.session.advance(10ms)
  expect game.screen().contains(" of 5 seats.")
}

test "Space starts the countdown, and more Spaces don't dismiss the verdict" {
  var game = in_debate()
  game.press(" ")
  expect game.screen().contains("VOTE IN 5")
  game.wait(4950ms)
  expect game.screen().contains("VOTE IN 1")
  game.wait(50ms)
  game.press("  ")
  expect game.screen().contains("LOST, with")
}

test "a pause stops the clock and ignores the controls" {
  var game = in_debate()
  game.press("p {left}")
  game.wait(1s)
  expect game.screen().contains("PAUSED")
  game.press("\r")
  game.wait(1s)
  expect game.app.meeting.now == 20 and game.app.meeting.call is none
  expect game.app.meeting.proposal.shed == Shed { size: 23, cost: 15 }
}

test "a capital P pauses, and other capitals neither steer nor resume" {
  var game = in_debate(seed: 7)
  game.wait(1s)
  before = game.screen()
  game.press("P")
  expect game.screen().contains("PAUSED")

  game.press("AX")
  game.wait(2s)
  expect game.screen().contains("PAUSED")
  game.press("\r")
  expect game.screen() == before
  game.wait(1s)
  expect game.app.meeting.now == 40 and game.screen().contains("@@ 48 bikes, £8,000")
}

test "the vote can be called at any time, and a pause during the countdown takes nothing from it" {
  var game = in_debate()
  game.wait(each(0s, 30s, 59950ms))
  game.press(" ")
  game.wait(2s)
  game.press("p")
  game.wait(10s)
  expect game.screen().contains("PAUSED") and game.screen().contains("VOTE IN 3")

  game.press("\r")
  game.wait(2950ms)
  expect game.screen().contains("VOTE IN 1")
  game.wait(50ms)
  expect game.screen().contains(" of 5 seats.")
}

test "the player can steer after the chair has called the vote" {
  var game = in_debate(seed: 7)
  game.wait(61s)
  expect game.app.meeting.call?.caller == :chair
  game.press(left)
  game.wait(3950ms)
  expect game.screen().contains("@@ 46 bikes, £8,000") and game.screen().contains("VOTE IN 1")
  game.wait(50ms)
  expect game.screen().contains("1:05.0 Motion")
}

// Between them, the four delays try a key before every tick, from the first to the last.
test "the player can steer from the opening until the count, whoever calls the vote" {
  set_time_limit(120s)
  var game = in_debate()
  is_called_by_player = each(false, true)
  game.wait(each(0ms, 50ms, 100ms, 150ms))
  while game.app.screen is :playing {
    if is_called_by_player and game.app.meeting.now >= 20 { game.press(" ") }

    (key, size) = if game.app.meeting.proposal.shed.size == 23 { (left, 22) } else { ("D", 23) }
    game.press(key)
    game.wait(50ms)
    expect game.app.meeting.proposal.shed == Shed { size, cost: 15 }
    game.wait(150ms)
  }

  expect game.app.meeting.call?.caller == if is_called_by_player { :player } else { :chair }
}

test "the meeting waits while the terminal is too small" {
  var game = in_debate()
  game.session.resize(each((79, 24), (80, 23)))
  expect game.screen().contains("Enlarge")
  game.wait(1s)
  game.session.resize((100, 40))
  expect game.screen().contains("vote in 60 s")
  game.wait(1s)
  expect game.app.meeting.now == 20
}

test "a terminal of any size can be drawn on, and quit" (columns: u8, rows: u8) {
  var game = in_debate()
  game.session.resize((Int(columns), Int(rows)))
  game.press(each("q", "Q"))
  expect game.session.has_quit() == (columns < 80 or rows < 24)
  game.press("y")
  expect game.session.has_quit()
}

test "the minutes follow the verdict, and scroll back to the opening" {
  var game = in_debate()
  while game.app.screen is :playing {
    lap = [Direction.smaller, :cheaper, :bigger, :dearer]
    game.app.steer(lap[game.app.meeting.now / 50 % 4])
    game.app.tick()
  }

  expect game.screen().contains("1:05.0 Motion")
  game.press("\r")
  screen = game.screen()
  expect screen.contains("Roll call") and screen.contains("deserted")
  expect screen.contains("1:05.0 Motion") and not screen.contains("0:00.0")

  game.press("\x1b[A".repeat(game.app.meeting.crossings.size))
  expect game.screen().contains("0:00.0 Abbott")
}

// Checks the screen after a count, and returns whether the count was won.
fn Game.expect_minutes(edit self) -> Bool {
  screen = @screen()
  meeting = @app.meeting
  seats = meeting.councilors.size
  for seat in 0..seats { expect screen.contains(minutes.roll_call(meeting, seat)) }

  ayes = screen.count("Aye ")
  is_won = 2 * ayes > seats
  expect screen.contains("{if is_won { "CARRIED" } else { "LOST" }}, with {ayes} of {seats} seats.")
  expect screen.contains(if is_won { "Enter go on" } else { "Enter new council" })
  expect screen.contains(" points. Score ") == is_won
  expect not screen.contains("…")
  is_won
}

// Checks a count's screen against the rule for points, and returns what it's worth.
fn Game.expect_worth(edit self, defeats: Int, score: Int) -> Int {
  (shed, wanted) = (@app.meeting.proposal.shed, @app.meeting.club_shed)
  steps =
    (shed.bicycles() - wanted.bicycles()).abs() / 2 + (shed.pounds() - wanted.pounds()).abs() / 500
  worth = max(100 - 5 * steps - 10 * defeats, 0)
  expect @shows("Worth {worth} · Score {if @shows("CARRIED") { score + worth } else { score }}")
  worth
}

test "a whole game is played by its keys, and each screen tells what happened" {
  var game = in_debate(), wins = 0, defeats = 1
  game.press(" ")
  game.wait(5s)
  game.press("\r")
  expect not game.expect_minutes()

  while wins < 5 {
    game.press("\r")
    game.expect_briefing(wins)
    game.press("\r")
    game.dodge_until_the_count()
    game.press("\r")
    if game.expect_minutes() { wins += 1 } else { defeats += 1 }
  }

  shed = game.app.meeting.proposal.shed
  game.press("\r")
  screen = game.screen()
  expect screen.contains("RESOLVED: a shed for {shed.bicycles()} bicycles")
  expect screen.contains("at £{shed.pounds().with_commas()}.")
  expect screen.contains("after {defeats} defeat")

  game.press("\r")
  game.expect_briefing(0)
}

test "the score is the sum of what each winning count was worth, and a new game starts over" {
  set_time_limit(120s)
  var game = in_debate(each(1, 7)), defeats = 0, score = 0, rows = List<Text>()
  while rows.size < 5 {
    if rows.size == 4 { game.ask_and_wait_to_speak() }

    // Two of the committees are given up at the first try, to bring some defeats.
    if defeats == 0 and rows.size % 2 == 1 {
      game.press(" ")
      game.wait_for_the_count()
    } else {
      game.dodge_until_the_count()
    }

    worth = game.expect_worth(defeats, score)
    if game.shows("CARRIED") {
      rows.push(game.app.meeting.proposal.shed.description() + "{worth} points".pad_start(12))
      (defeats, score) = (0, score + worth)
    } else {
      defeats += 1
    }

    if rows.size < 5 { game.open_next_meeting() }
  }

  game.press("\r\r")
  expect game.app.defeats > 0 and game.shows("Score {score} out of 500")
  for row in rows { expect game.shows(row) }

  game.press("\r\r")
  expect game.shows("@@ 48 bikes, £8,000") and game.shows("2 speeches left")
  _ = game.expect_worth(defeats: 0, score: 0)
}

test "whatever keys are pressed, nothing on the page is cut short" (choices: [u8; 40]) {
  set_time_limit(120s)
  var game = in_debate()
  for choice in choices {
    events = game.session.active_events()
    game.session.send_event(events[choice % events.size])
    game.wait(250ms)
    expect not game.screen().contains("…")
  }
}

// The minutes here are those of a win. On those of a defeat, R asks for a rematch.
test "on every screen, eleven capitals match their small letters, and the rest do nothing" {
  var start = App(7)
  _ = play_until(edit start, each(Screen.all))
  size = each((80, 24), (40, 10))
  untouched = outcome(start, size, "")
  for capital in "ABCDEFGHIJKLMNOPQRSTUVWXYZ".chars {
    key = "{capital}"
    after = outcome(start, size, key)
    expect after == outcome(start, size, key.lower_ascii())
    if not "WASDHJKLFPQ".contains(key) { expect after == untouched }
  }
}

test "however keys are mixed, the proposal moves one square in a fifth of a second at most" (
  bursts: [[MixedKey?; 3]; 40],
) {
  set_time_limit(120s)
  var game = in_debate(), since_step = 200ms
  for burst in bursts {
    from = game.app.meeting.proposal.shed
    for key in burst {
      if key is some(place) { game.session.send_keys(mixed_keys[place]) }
    }

    game.session.advance(25ms)
    since_step += 25ms
    _ = game.screen()
    squares = from.steps_to(game.app.meeting.proposal.shed)
    if squares > 0 {
      expect squares == 1 and since_step >= 200ms
      since_step = 0s
    }
  }
}

test "a meeting shows what carrying would earn now" {
  var game = for_the_club()
  expect game.shows("Worth 30 · Score 0")
  game.tap(left, 1)
  expect game.shows("Worth 35 · Score 0")

  game = in_debate(7, Shed { size: 0, cost: 0 })
  expect game.shows("Worth 0 · Score 0")
  game = in_debate(7, Shed { size: 23, cost: 15 })
  expect game.shows("Worth 100 · Score 0")
}

test "a win adds what it's worth to the score at the count" {
  var game = after_first_win()
  expect game.shows("CARRIED, with 3 of 5 seats.") and game.shows("@@ 30 bikes, £6,500")
  expect game.shows("Worth 40 · Score 40")

  game.press("\r")
  expect game.shows("100 - 5 × 12 steps - 10 × 0 defeats = 40 points. Score 40.")
  game.press("\r")
  expect game.shows("✓  1. Shed Working Party        3 of 5 seats to win    40 points")
  expect game.shows("A win earns 100 points") and game.shows("but never below 0.")
  expect game.shows("f  Take the floor, twice a committee.")
}

test "every meeting of the next committee opens at the shed that was just carried" {
  var game = after_first_win()
  game.open_next_meeting()
  expect game.shows("Amenities Subcommittee") and game.shows("Worth 40 · Score 40")
  expect game.shows("@@ 30 bikes, £6,500") and game.shows("## 26 bikes, £4,500")

  game.press(" ")
  game.tap("w", 4)
  game.wait_for_the_count()
  expect game.shows("LOST") and game.shows("@@ 30 bikes, £8,500")
  game.open_next_meeting()
  expect game.shows("Amenities Subcommittee") and game.shows("Worth 30 · Score 40")
  expect game.shows("@@ 30 bikes, £6,500") and game.shows("## 26 bikes, £4,500")
}

test "a defeat earns nothing, and takes 10 off the committee's next meeting" {
  var game = for_the_club()
  for worth in [30, 20, 10, 0, 0] {
    expect game.shows("Worth {worth} · Score 0")
    game.press(" ")
    game.wait_for_the_count()
    expect game.shows("LOST") and game.shows("Worth {worth} · Score 0")
    game.open_next_meeting()
  }
}

// The letters on the screen that have an arrow after them.
fn Game.arrows(edit self) -> Text {
  cells = @screen().char_list()
  var letters = ""
  for at, cell in cells {
    if cell is '←' | '→' | '↑' | '↓' { letters.push_char(cells[at - 1].lower_ascii()) }
  }

  letters
}

test "f makes the next speech the player's, once however often it's pressed" {
  var game = for_the_club()
  expect game.shows("You're not next to speak · 2 speeches left") and game.shows("f take the floor")
  game.tap("f", 3)
  expect game.shows("You're next to speak · 2 speeches left") and not game.shows("f take the floor")

  game.wait_until(5500ms)
  expect game.shows("0:05.5 You speak") and game.shows(" You: “") and game.arrows() == "ad"
  expect game.shows("You're not next to speak · 1 speech left") and game.shows("f take the floor")
  [abbott, birch, cobb, desai, ellis] = game.ideals() else panic("five seats")
  expect abbott == "40 bikes, £6,000" and desai == "42 bikes, £3,000"

  game.wait_until(10500ms)
  expect game.ideals() == ["40 bikes, £4,500", birch, cobb, "40 bikes, £3,000", ellis]
  game.wait_until(11s)
  expect game.shows(" Cllr ") and game.shows("1 speech left")
}

test "a second speech can follow the first, and a defeat gives neither back" {
  var game = for_the_club()
  game.tap("f", 3)
  game.wait_until(6s)
  game.press("F")
  game.wait_until(11s)
  expect game.shows("0:11.0 You speak") and game.shows("0 speeches left")
  expect game.app.meeting.speech.swayed.sorted() == [0, 3] and game.arrows() == "a"

  game.wait_until(12s)
  before = game.screen()
  game.press("f")
  expect game.screen() == before and not game.shows("f take the floor")
  game.wait_until(16500ms)
  expect game.ideals()[0] == "40 bikes, £3,500" and game.ideals()[3] == "40 bikes, £3,000"
  expect game.shows(" Cllr ")

  for _ in 0..2 {
    game.press("f ")
    game.wait_for_the_count()
    expect game.shows("LOST")
    game.open_next_meeting()
    expect game.shows("0 speeches left") and not game.shows("f take the floor")
  }
}

test "those who are nearest as the player begins are swayed, wherever they steer afterward" {
  var game = for_the_club()
  game.press("f")
  game.tap(left, 4)
  game.tap(down, 1)
  game.wait_until(5500ms)
  [_, birch, cobb, desai, ellis] = game.ideals() else panic("five seats")
  expect game.shows("@@ 40 bikes, £7,500") and birch == "22 bikes, £7,000"

  game.tap(each(left, down, "d"), 10)
  game.wait_until(10500ms)
  expect game.ideals() == ["40 bikes, £4,500", "26 bikes, £6,500", cobb, desai, ellis]
}

test "a request that has lapsed is unspent, and isn't carried over to the next try" {
  var game = for_the_club()
  game.press("f")
  expect game.shows("You're next to speak")
  game.press(" ")
  game.wait(5s)
  expect game.shows("LOST") and game.shows("You're not next to speak")
  game.press("\r")
  expect game.shows("0:00.0 Abbott") and not game.shows("You speak")

  game.press("\r\r")
  expect game.shows("Worth 20") and game.shows("You're not next to speak · 2 speeches left")
  game.wait(5500ms)
  expect game.shows(" Cllr ")
}

test "a speech that the count would cut off before it moves anybody is left to a councilor" {
  var game = for_the_club()
  game.wait(1s)
  game.press(" f")
  game.wait_until(5500ms)
  before = game.ideals()
  while game.app.screen is :playing {
    expect game.shows(" Cllr ") and not game.shows("You speak") and game.arrows() == ""
    game.wait(ticks.length)
  }

  expect game.ideals() == before
  game.open_next_meeting()
  expect game.shows("2 speeches left")
}

test "a request survives a pause, but can't be made during one" {
  (keys, speaker) = each(("fp", " You: "), ("pf", " Cllr "))
  var game = for_the_club()
  game.press(keys)
  expect not game.shows("f take the floor")
  game.wait(10s)
  game.press("\r")
  game.wait(5500ms)
  expect game.shows(speaker)
}

test "the next committee allows two more speeches" {
  var game = for_the_club()
  game.ask_and_wait_to_speak()
  game.dodge_until_the_count()
  expect game.shows("CARRIED") and game.shows("1 speech left")
  game.open_next_meeting()
  expect game.shows("2 speeches left")
}

const first_council: List<Text> = [
  "46 bikes, £6,000",
  "22 bikes, £8,500",
  "18 bikes, £3,000",
  "42 bikes, £3,000",
  "20 bikes, £6,000",
]

test "r on the minutes of a defeat leads to the briefing, and then to the same meeting" {
  var game = for_the_club()
  opening = game.screen()
  game.lose_at_once()
  expect game.shows("with 0 of 5 seats.")
  expect game.shows(" Up and Down scroll · Enter new council · r same council · q quit")

  game.press(each("r", "R"))
  game.expect_briefing(0)
  game.press("\r")
  expect game.ideals() == first_council
  expect game.shows("@@ 48 bikes, £8,000") and game.shows("## 26 bikes, £4,500")
  expect game.shows("Cllr Cobb: “It was my late spaniel's dearest wish.”")
  expect game.shows("The chair calls the vote in 60 s.")
  expect game.shows("Ayes 1 of 5") and game.shows("Worth 20 · Score 0")
  expect game.screen() == opening.replace("Worth 30", "Worth 20")
}

test "a rematch that's played the same way has the same minutes, and not both meetings'" {
  var game = for_the_club()
  game.wait_for_the_count()
  game.press("\r")
  first_try = game.screen()
  for line in [
    "0:04.5 Abbott deserts",
    "0:10.0 Abbott joins",
    "0:12.4 Abbott deserts",
    "1:00.0 Time called",
    "Motion lost",
    "Abbott deserted 2 times",
  ] {
    expect first_try.contains(line)
  }

  game.open_rematch()
  game.wait_for_the_count()
  game.press("\r")
  expect game.screen() == first_try
}

test "a rematch that's won earns 10 less, and leads to the council that a first win does" {
  var game = for_the_club(), first_try = after_first_win()
  game.lose_at_once()
  game.open_rematch()
  game.win_the_working_party()
  expect game.shows("CARRIED, with 3 of 5 seats.") and game.shows("@@ 30 bikes, £6,500")
  expect game.shows("Worth 30 · Score 30")

  game.open_next_meeting()
  first_try.open_next_meeting()
  expect game.shows("Amenities Subcommittee") and game.shows("Worth 40 · Score 30")
  expect game.ideals() == first_try.ideals()
  [abbott, _, _, _, _, _, gale] = game.ideals() else panic("seven seats")
  expect abbott == "10 bikes, £3,500" and gale == "6 bikes, £1,000"
}

test "each defeat can be followed by a rematch, and takes 10 off it" {
  var game = for_the_club()
  for worth in [20, 10, 0, 0] {
    game.lose_at_once()
    game.open_rematch()
    expect game.shows("Worth {worth} · Score 0") and game.ideals() == first_council
  }
}

test "Enter after a rematch brings the seed's second council, and r is then for that one" {
  var game = for_the_club()
  game.lose_at_once()
  game.open_rematch()
  game.lose_at_once()
  game.press("\r\r")
  second_council = game.ideals()
  expect second_council[0] == "10 bikes, £3,500" and second_council[4] == "30 bikes, £6,500"
  expect game.shows("Worth 10 · Score 0")

  game.lose_at_once()
  game.open_rematch()
  expect game.ideals() == second_council and game.shows("Worth 0 · Score 0")
}

test "a rematch in a later committee opens at the shed that was carried" {
  var game = after_first_win()
  game.open_next_meeting()
  council = game.ideals()
  game.lose_at_once()
  expect game.shows("with 2 of 7 seats.")

  game.open_rematch()
  expect game.shows("Amenities Subcommittee") and game.ideals() == council
  expect game.shows("@@ 30 bikes, £6,500") and game.shows("Worth 30 · Score 40")
}

test "the ending counts a defeat that was followed by r with one that was followed by Enter" {
  var game = after_first_win()
  game.open_next_meeting()
  game.lose_at_once()
  game.open_rematch()
  game.lose_at_once()
  for _ in 0..4 {
    game.press("\r\r")
    game.dodge_until_the_count()
    game.press("\r")
    expect game.shows("CARRIED")
  }

  game.press("\r")
  expect game.shows("You got it through after 2 defeats.")
}

test "r does nothing, and isn't offered, on any other screen" {
  var start = App(7, club_shed)
  if each(false, true) {
    _ = play_until(edit start, each(Screen.all))
    expect start.meeting.verdict != :lost
  } else {
    var game = for_the_club()
    game.press(" ")
    game.wait_for_the_count()
    expect game.shows("LOST")
    start = game.app
  }

  untouched = outcome(start, (80, 24), "")
  expect outcome(start, (80, 24), each("r", "R")) == untouched
  expect not untouched.0.contains("same council")
}

// Plays a meeting with a key before each 70 ms, so that they fall between the ticks, and then
// calls the vote, late enough for a speech to land. Returns each screen up to the minutes, without
// the points or the speeches left.
fn Game.record(edit self, keys: [Text]) -> List<Text> {
  var screens = List<Text>()
  for key in keys {
    @press(key)
    @session.advance(70ms)
    screens.push(@screen())
  }

  @wait_until(4500ms)
  @press(" ")
  while @app.screen is :playing {
    @wait(250ms)
    screens.push(@screen())
  }

  @press("\r")
  screens.push(@screen())
  screens.map(screen => {
    lines = screen.lines().filter(line => not line.contains("Worth"))
    lines.join("\n").replace(" · f take the floor", "")
  })
}

// There's time for one speech of the player's at most, so the rematch has one left to repeat it.
test "the same keys at the same moments play a rematch the same way" (choices: [MixedKey; 20]) {
  set_time_limit(120s)
  keys = choices.map(place => "{mixed_keys[place]}")
  var game = for_the_club()
  first_try = game.record(keys)
  if game.shows("CARRIED") { return }

  game.press("r")
  game.session.advance(35ms)
  game.press("\r")
  expect game.record(keys) == first_try
}

test "a rematch repeats the player's speech if they have one left, and gives none back" {
  var game = for_the_club(), tries = List<Text>()
  for speeches in ["2 speeches left", "1 speech left", "0 speeches left"] {
    expect game.shows(speeches) and game.ideals() == first_council
    game.press("f")
    game.wait_until(11s)
    game.lose_at_once()
    tries.push(game.screen())
    game.open_rematch()
  }

  expect tries[0].contains("0:05.5 You speak") and tries[1] == tries[0]
  expect not tries[2].contains("You speak")
}

test "a rematch's minutes open at their end, wherever the last were scrolled to" {
  var game = in_debate(), tries = List<Text>()
  for _ in 0..2 {
    // Laps of the map fill the minutes, and the countdown is spent heading for its edge.
    while game.app.screen is :playing {
      lap = [Direction.smaller, :cheaper, :bigger, :dearer]
      game.app.steer(lap[min(game.app.meeting.now, 1200) / 50 % 4])
      game.app.tick()
    }

    game.press("\r")
    tries.push(game.screen())
    game.press("\x1b[A".repeat(3))
    expect not game.shows("Motion lost")
    game.open_rematch()
  }

  expect tries[0].contains("1:05.0 Motion lost") and tries[1] == tries[0]
}

const question = " Quit, and lose this game? y quit · Enter go back"

test "q in a meeting asks first, and the meeting stands still until Enter or y" {
  (quit, yes) = each(("q", "y"), ("Q", "Y"))
  var game = after_first_win()
  game.open_next_meeting()
  game.wait(1s)
  before = game.screen()
  game.press(quit)
  expect not game.session.has_quit() and game.help_line() == question
  asked = game.screen()
  expect asked.lines()[..23] == before.lines()[..23]

  game.wait(10s)
  for key in ["q", "Q", "w", " ", "f", "p"] {
    game.press(key)
    expect game.screen() == asked and not game.session.has_quit()
  }

  game.press("\r")
  expect game.screen() == before
  game.wait(1s)
  expect game.app.meeting.now == 40 and game.app.meeting.call is none
  expect game.shows("Score 40") and game.shows("@@ 30 bikes, £6,500")
  expect game.shows("You're not next to speak")

  before_yes = game.screen()
  game.press(yes)
  expect game.screen() == before_yes and not game.session.has_quit()
  game.press(quit + yes)
  expect game.session.has_quit()
}

// The map, in a meeting that's running, counting down, paused, lost or carried.
fn at_the_map() -> Game {
  var game = for_the_club()
  match each(0..5) {
    0 => {}
    1 => game.press(" ")
    2 => game.press("p")
    3 => {
      game.press(" ")
      game.wait_for_the_count()
    }
    else => game.win_the_working_party()
  }

  game
}

fn Game.shows_map(edit self) -> Bool { @shows("@@ ") and @shows("Ayes ") }

test "while the map is showing, no one key ends the game, even if it's held down" {
  var start = at_the_map()
  start.session.resize(each((80, 24), (200, 60)))
  expect start.shows_map()
  for event in start.session.active_events() {
    var game = copy start
    for _ in 0..3 {
      if game.shows_map() { game.session.send_event(event) }
      _ = game.screen()
      expect not game.session.has_quit()
    }
  }
}

test "whatever was pressed before, the game only ends at the map by a y to the question" (
  choices: [u8; 12],
) {
  set_time_limit(120s)
  var game = for_the_club()
  for choice in choices {
    (was_at_map, was_asked) = (game.shows_map(), game.help_line() == question)
    events = game.session.active_events()
    event = events[choice % events.size]
    game.session.send_event(event)
    _ = game.screen()
    if game.session.has_quit() {
      expect not was_at_map or (was_asked and event is :key(:char('y' | 'Y'), _))
      return
    }

    game.wait(50ms)
  }
}

test "Enter at the question goes back to the same map, whether it was paused or counted" {
  var game = at_the_map()
  before = game.screen()
  game.press("q")
  expect game.help_line() == question
  game.wait(6s)
  game.press("\r")
  expect game.screen() == before
}

test "at the question, no key but y, Y and Enter does anything, then or afterward" {
  var game = at_the_map(), untouched = copy game
  game.press("q")
  asked = game.screen()
  for key in [left, down, "\x1b[C", "\x1b[A"] + List.filled_by(95, at => "{Char(u8(' ' + at))}") {
    if key is not "y" | "Y" { game.press(key) }
    expect game.screen() == asked and not game.session.has_quit()
  }

  game.press("\r")
  game.wait(1s)
  untouched.wait(1s)
  expect game.screen() == untouched.screen()
}

test "the question drops a step that was waiting, as a pause does" {
  var game = for_the_club()
  game.press("wq\r")
  game.wait(1s)
  expect game.shows("@@ 48 bikes, £8,000")
}

test "while the terminal is too small, the question waits, and q quits at once" {
  var game = for_the_club()
  game.press("q")
  game.session.resize((79, 24))
  key = each("y", "\r", "q")
  game.press(key)
  expect game.session.has_quit() == (key == "q")
  game.session.resize((80, 24))
  if key != "q" { expect game.help_line() == question }
}

test "a hold-up of half a second pauses the meeting just as p does, even before its last tick" {
  var held_up = for_the_club()
  held_up.press(" ")
  held_up.wait(each(0ms, 4950ms))
  held_up.press("w")
  var paused = copy held_up
  paused.press("p")
  held_up.session.advance(500ms)
  expect held_up.screen() == paused.screen()

  held_up.press("\r")
  held_up.wait_for_the_count()
  expect held_up.shows("0:05.0 Motion lost") and held_up.shows("@@ 48 bikes, £8,000")
}

test "f isn't offered, and does nothing, once the count would come before the speech lands" {
  var game = for_the_club()
  game.wait(2s)
  game.press(" ")
  before = game.screen()
  game.press("f")
  expect game.screen() == before and game.help_line() == " Arrows steer · p pause · q quit"

  game.wait_for_the_count()
  game.press("\r")
  expect game.shows("0:07.0 Motion lost") and not game.shows("You speak")
  game.press("\r\r")
  expect game.shows("2 speeches left")
}

test "a request lapses unspent as the vote is called, if the speech would land too late" {
  var game = for_the_club()
  game.press("f")
  game.wait_until(each(4400ms, 4450ms))
  expect game.shows("You're next to speak")
  game.press(" ")
  expect game.shows("You're not next to speak · 2 speeches left")

  game.wait_until(5500ms)
  expect game.shows(" Cllr ")
  game.wait_for_the_count()
  game.open_next_meeting()
  expect game.shows("Worth 20") and game.shows("2 speeches left")
}

test "a speech that lands on the very tick of the count is in time, and is spent" {
  (early, late) = each(("f", " "), ("", " f"))
  var game = for_the_club()
  game.press(early)
  game.wait_until(4500ms)
  game.press(late)
  game.wait_until(9450ms)
  expect game.ideals()[3] == "42 bikes, £3,000"

  game.wait(ticks.length)
  expect game.shows("LOST") and game.ideals()[3] == "40 bikes, £3,000"
  game.press("\r")
  expect game.shows("0:05.5 You speak")
  game.press("\r\r")
  expect game.shows("1 speech left")
}

test "the chair's call leaves time for one speech, and f isn't offered after it" {
  var game = for_the_club()
  game.wait_until(58s)
  game.press("f")
  game.wait_until(60s)
  expect game.shows("1:00.0 Time called") and game.shows("You're next to speak")

  game.wait_until(60500ms)
  expect game.shows("1:00.5 You speak")
  while game.app.screen is :playing {
    game.press("f")
    expect game.shows("You're not next to speak · 1 speech left")
    expect not game.shows("f take the floor")
    game.wait(ticks.length)
  }
}

test "Mr Dimmock and Miss Pargeter each first aim in their own time, and at their own distance" {
  (is_second, time, aim) =
    each((false, 3550ms, "42 bikes, £4,500"), (true, 2550ms, "26 bikes, £4,000"))
  var game = if is_second { after_first_win() } else { for_the_club() }
  if is_second { game.open_next_meeting() }
  game.wait(time - ticks.length)
  expect game.shows("## 26 bikes, £4,500") and game.shows("redrafting")

  game.wait(ticks.length)
  expect game.app.meeting.rival.aim.description() == aim and not game.shows("## 26 bikes, £4,500")
}
