// What a meeting is worth, and what's carried from one committee to the next.
import ./playing { Game, after_first_win, down, in_debate, left, working_party_of_seed_7 }
import ./sheds { Shed }

// Checks a count's screen against the rule for points, and returns what it's worth.
fn Game.expect_worth(edit self, defeats: Int, score: Int) -> Int {
  (shed, wanted) = (@app.meeting.proposal.shed, @app.meeting.club_shed)
  steps =
    (shed.bicycles() - wanted.bicycles()).abs() / 2 + (shed.pounds() - wanted.pounds()).abs() / 500
  worth = max(100 - 5 * steps - 10 * defeats, 0)
  expect @shows("Worth {worth} · Score {if @shows("CARRIED") { score + worth } else { score }}")
  worth
}

test "a meeting shows what carrying would earn now" {
  var game = working_party_of_seed_7()
  expect game.shows("Worth 30 · Score 0")
  game.tap(left, 1)
  expect game.shows("Worth 35 · Score 0")

  game = in_debate(7, Shed { size: 0, cost: 0 })
  expect game.shows("Worth 0 · Score 0")
  game = in_debate(7, Shed { size: 23, cost: 15 })
  expect game.shows("Worth 100 · Score 0")
}

test "a win adds what it's worth to the score at the count" {
  var game = after_first_win()
  expect game.shows("CARRIED, with 3 of 5 seats.") and game.shows("@@ 30 bikes, £6,500")
  expect game.shows("Worth 40 · Score 40")

  game.press("\r")
  expect game.shows("100 - 5 × 12 steps - 10 × 0 defeats = 40 points. Score 40.")
  game.press("\r")
  expect game.shows("✓  1. Shed Working Party        3 of 5 seats to win    40 points")
  expect game.shows("A win earns 100 points") and game.shows("but never below 0.")
  expect game.shows("f  Take the floor, twice a committee.")
}

test "a second win adds to the score, and the briefing gives each committee's own points" {
  var game = after_first_win()
  game.open_next_meeting()
  game.press(" ")
  game.tap(left, 3)
  game.tap(down, 6)
  game.wait_for_the_count()
  expect game.shows("CARRIED, with 5 of 7 seats.") and game.shows("@@ 24 bikes, £3,500")
  expect game.shows("Score 95")

  game.press("\r\r")
  lines = game.screen().lines().map(line => "{line.trim()}")
  expect lines.filter(line => line.contains("seats to win"))[..3] == [
    "✓  1. Shed Working Party        3 of 5 seats to win    40 points",
    "✓  2. Amenities Subcommittee    4 of 7 seats to win    55 points",
    ">  3. Planning Committee        5 of 9 seats to win",
  ]
}

test "a defeat earns nothing, and takes 10 off the committee's next meeting" {
  var game = working_party_of_seed_7()
  for worth in [30, 20, 10, 0, 0] {
    expect game.shows("Worth {worth} · Score 0")
    game.press(" ")
    game.wait_for_the_count()
    expect game.shows("LOST") and game.shows("Worth {worth} · Score 0")
    game.open_next_meeting()
  }
}

test "every meeting of the next committee opens at the shed that was just carried" {
  var game = after_first_win()
  game.open_next_meeting()
  expect game.shows("Amenities Subcommittee") and game.shows("Worth 40 · Score 40")
  expect game.shows("@@ 30 bikes, £6,500") and game.shows("## 26 bikes, £4,500")

  game.press(" ")
  game.tap("w", 4)
  game.wait_for_the_count()
  expect game.shows("LOST") and game.shows("@@ 30 bikes, £8,500")
  game.open_next_meeting()
  expect game.shows("Amenities Subcommittee") and game.shows("Worth 30 · Score 40")
  expect game.shows("@@ 30 bikes, £6,500") and game.shows("## 26 bikes, £4,500")
}

test "the score is the sum of what each winning count was worth, and a new game starts over" {
  set_time_limit(120s)
  var game = in_debate(each(1, 7)), defeats = 0, score = 0, rows = List<Text>()
  while rows.size < 5 {
    if rows.size == 4 { game.ask_and_wait_to_speak() }

    // Two of the committees are given up at the first try, to bring some defeats.
    if defeats == 0 and rows.size % 2 == 1 {
      game.press(" ")
      game.wait_for_the_count()
    } else {
      game.dodge_until_the_count()
    }

    worth = game.expect_worth(defeats, score)
    if game.shows("CARRIED") {
      rows.push(game.app.meeting.proposal.shed.description() + "{worth} points".pad_start(12))
      (defeats, score) = (0, score + worth)
    } else {
      defeats += 1
    }

    if rows.size < 5 { game.open_next_meeting() }
  }

  game.press("\r\r")
  expect game.app.defeats > 0 and game.shows("Score {score} out of 500")
  for row in rows { expect game.shows(row) }

  game.press("\r\r")
  expect game.shows("@@ 48 bikes, £8,000") and game.shows("2 speeches left")
  _ = game.expect_worth(defeats: 0, score: 0)
}
