// The countdown, and what stops the clock: a pause, a small terminal and a hold-up. main.tests has
// the terminals that stall.
import ./playing { in_debate, left, working_party_of_seed_7 }
import ./sheds { Shed }

test "Space starts the countdown, and more Spaces don't dismiss the verdict" {
  var game = in_debate()
  game.press(" ")
  expect game.shows("VOTE IN 5")
  game.wait(4950ms)
  expect game.shows("VOTE IN 1")
  game.wait(50ms)
  game.press("  ")
  expect game.shows("LOST, with")
}

test "a pause stops the clock and ignores the controls" {
  var game = in_debate()
  game.press("p {left}")
  game.wait(1s)
  expect game.shows("PAUSED")
  game.press("\r")
  game.wait(1s)
  expect game.app.meeting.now == 20 and game.app.meeting.call is none
  expect game.app.meeting.proposal.shed == Shed { size: 23, cost: 15 }
}

test "a second p doesn't resume the meeting, and Enter does" {
  var game = working_party_of_seed_7()
  game.press("p")
  paused = game.screen()
  game.press("p")
  game.wait(2s)
  expect game.screen() == paused and game.shows("PAUSED")

  game.press("\r")
  game.wait(1s)
  expect game.shows("Arrows steer") and game.shows("vote in 59 s")
}

test "a capital P pauses, and other capitals neither steer nor resume" {
  var game = in_debate(seed: 7)
  game.wait(1s)
  before = game.screen()
  game.press("P")
  expect game.shows("PAUSED")

  game.press("AX")
  game.wait(2s)
  expect game.shows("PAUSED")
  game.press("\r")
  expect game.screen() == before
  game.wait(1s)
  expect game.app.meeting.now == 40 and game.shows("@@ 48 bikes, £8,000")
}

test "the vote can be called at any time, and a pause during the countdown takes nothing from it" {
  var game = in_debate()
  game.wait(each(0s, 30s, 59950ms))
  game.press(" ")
  game.wait(2s)
  game.press("p")
  game.wait(10s)
  expect game.shows("PAUSED") and game.shows("VOTE IN 3")

  game.press("\r")
  game.wait(2950ms)
  expect game.shows("VOTE IN 1")
  game.wait(50ms)
  expect game.shows(" of 5 seats.")
}

test "the meeting waits while the terminal is too small" {
  var game = in_debate()
  game.session.resize(each((79, 24), (80, 23)))
  expect game.shows("Enlarge")
  game.wait(1s)
  game.session.resize((100, 40))
  expect game.shows("vote in 60 s")
  game.wait(1s)
  expect game.app.meeting.now == 20
}

test "a hold-up of half a second pauses the meeting just as p does, even before its last tick" {
  var held_up = working_party_of_seed_7()
  held_up.press(" ")
  held_up.wait(each(0ms, 4950ms))
  held_up.press("w")
  var paused = copy held_up
  paused.press("p")
  held_up.session.advance(500ms)
  expect held_up.screen() == paused.screen()

  held_up.press("\r")
  held_up.wait_for_the_count()
  expect held_up.shows("0:05.0 Motion lost") and held_up.shows("@@ 48 bikes, £8,000")
}
