// Taking the floor: asking for it, whom a speech sways, and speeches that would come too late.
import ./playing { Game, down, in_debate, left, working_party_of_seed_7 }
import ./sheds { Shed }
import ./ticks

// The letters on the screen that have an arrow after them.
fn Game.arrows(edit self) -> Text {
  cells = @screen().char_list()
  var letters = ""
  for at, cell in cells {
    if cell is '←' | '→' | '↑' | '↓' { letters.push_char(cells[at - 1].lower_ascii()) }
  }

  letters
}

test "f makes the next speech the player's, once however often it's pressed" {
  var game = working_party_of_seed_7()
  expect game.shows("You're not next to speak · 2 speeches left") and game.shows("f take the floor")
  game.tap("f", 3)
  expect game.shows("You're next to speak · 2 speeches left") and not game.shows("f take the floor")

  game.wait_until(5500ms)
  expect game.shows("0:05.5 You speak") and game.shows(" You: “") and game.arrows() == "ad"
  expect game.shows("You're not next to speak · 1 speech left") and game.shows("f take the floor")
  [abbott, birch, cobb, desai, ellis] = game.ideals() else panic("five seats")
  expect abbott == "40 bikes, £6,000" and desai == "42 bikes, £3,000"

  game.wait_until(10500ms)
  expect game.ideals() == ["40 bikes, £4,500", birch, cobb, "40 bikes, £3,000", ellis]
  game.wait_until(11s)
  expect game.shows(" Cllr ") and game.shows("1 speech left")
}

test "a second speech can follow the first, and a defeat gives neither back" {
  var game = working_party_of_seed_7()
  game.tap("f", 3)
  game.wait_until(6s)
  game.press("F")
  game.wait_until(11s)
  expect game.shows("0:11.0 You speak") and game.shows("0 speeches left")
  expect game.app.meeting.speech.swayed.sorted() == [0, 3] and game.arrows() == "a"

  game.wait_until(12s)
  before = game.screen()
  game.press("f")
  expect game.screen() == before and not game.shows("f take the floor")
  game.wait_until(16500ms)
  expect game.ideals()[0] == "40 bikes, £3,500" and game.ideals()[3] == "40 bikes, £3,000"
  expect game.shows(" Cllr ")

  for _ in 0..2 {
    game.press("f ")
    game.wait_for_the_count()
    expect game.shows("LOST")
    game.open_next_meeting()
    expect game.shows("0 speeches left") and not game.shows("f take the floor")
  }
}

test "those who are nearest as the player begins are swayed, wherever they steer afterward" {
  var game = working_party_of_seed_7()
  game.press("f")
  game.tap(left, 4)
  game.tap(down, 1)
  game.wait_until(5500ms)
  [_, birch, cobb, desai, ellis] = game.ideals() else panic("five seats")
  expect game.shows("@@ 40 bikes, £7,500") and birch == "22 bikes, £7,000"

  game.tap(each(left, down, "d"), 10)
  game.wait_until(10500ms)
  expect game.ideals() == ["40 bikes, £4,500", "26 bikes, £6,500", cobb, desai, ellis]
}

test "a speech is spent even if nobody whom it swayed is free to move" {
  var game = in_debate(7, Shed { size: 19, cost: 8 })
  expect game.shows("() 40 bikes, £4,500")
  game.press("f")
  game.wait_until(6s)
  game.press("f")
  game.wait_until(11s)
  before = game.ideals()
  expect game.shows("0:11.0 You speak") and game.arrows() == ""
  expect before[0] == "40 bikes, £4,500" and before[3] == "40 bikes, £4,000"

  game.wait_until(16500ms)
  expect game.ideals() == before and game.shows("0 speeches left")
}

test "a request survives a pause, but can't be made during one" {
  (keys, speaker) = each(("fp", " You: "), ("pf", " Cllr "))
  var game = working_party_of_seed_7()
  game.press(keys)
  expect not game.shows("f take the floor")
  game.wait(10s)
  game.press("\r")
  game.wait(5500ms)
  expect game.shows(speaker)
}

test "the next committee allows two more speeches" {
  var game = working_party_of_seed_7()
  game.ask_and_wait_to_speak()
  game.dodge_until_the_count()
  expect game.shows("CARRIED") and game.shows("1 speech left")
  game.open_next_meeting()
  expect game.shows("2 speeches left")
}

// Speeches near the count

test "f isn't offered, and does nothing, once the count would come before the speech lands" {
  var game = working_party_of_seed_7()
  game.wait(2s)
  game.press(" ")
  before = game.screen()
  game.press("f")
  expect game.screen() == before and game.help_line() == " Arrows steer · p pause · q quit"

  game.wait_for_the_count()
  game.press("\r")
  expect game.shows("0:07.0 Motion lost") and not game.shows("You speak")
  game.press("\r\r")
  expect game.shows("2 speeches left")
}

test "a speech that the count would cut off before it moves anybody is left to a councilor" {
  var game = working_party_of_seed_7()
  game.wait(1s)
  game.press(" f")
  game.wait_until(5500ms)
  before = game.ideals()
  while game.app.screen is :playing {
    expect game.shows(" Cllr ") and not game.shows("You speak") and game.arrows() == ""
    game.wait(ticks.length)
  }

  expect game.ideals() == before
  game.open_next_meeting()
  expect game.shows("2 speeches left")
}

test "a request lapses unspent as the vote is called, if the speech would land too late" {
  var game = working_party_of_seed_7()
  game.press("f")
  game.wait_until(each(4400ms, 4450ms))
  expect game.shows("You're next to speak")
  game.press(" ")
  expect game.shows("You're not next to speak · 2 speeches left")

  game.wait_until(5500ms)
  expect game.shows(" Cllr ")
  game.wait_for_the_count()
  game.open_next_meeting()
  expect game.shows("Worth 20") and game.shows("2 speeches left")
}

test "a request that has lapsed is unspent, and isn't carried over to the next try" {
  var game = working_party_of_seed_7()
  game.press("f")
  expect game.shows("You're next to speak")
  game.press(" ")
  game.wait(5s)
  expect game.shows("LOST") and game.shows("You're not next to speak")
  game.press("\r")
  expect game.shows("0:00.0 Abbott") and not game.shows("You speak")

  game.press("\r\r")
  expect game.shows("Worth 20") and game.shows("You're not next to speak · 2 speeches left")
  game.wait(5500ms)
  expect game.shows(" Cllr ")
}

test "a speech that lands on the very tick of the count is in time, and is spent" {
  (early, late) = each(("f", " "), ("", " f"))
  var game = working_party_of_seed_7()
  game.press(early)
  game.wait_until(4500ms)
  game.press(late)
  game.wait_until(9450ms)
  expect game.ideals()[3] == "42 bikes, £3,000"

  game.wait(ticks.length)
  expect game.shows("LOST") and game.ideals()[3] == "40 bikes, £3,000"
  game.press("\r")
  expect game.shows("0:05.5 You speak")
  game.press("\r\r")
  expect game.shows("1 speech left")
}

test "the chair's call leaves time for one speech, and f isn't offered after it" {
  var game = working_party_of_seed_7()
  game.wait_until(58s)
  game.press("f")
  game.wait_until(60s)
  expect game.shows("1:00.0 Time called") and game.shows("You're next to speak")

  game.wait_until(60500ms)
  expect game.shows("1:00.5 You speak")
  while game.app.screen is :playing {
    game.press("f")
    expect game.shows("You're not next to speak · 1 speech left")
    expect not game.shows("f take the floor")
    game.wait(ticks.length)
  }
}
