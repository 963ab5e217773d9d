// Simple players try each stage, to check that the game rewards dodging.
import ./dodging { refuge }
import ./watching { opened }

type Player =
  | hasty   // calls the vote at once, and never moves
  | camper  // walks to the middle of the map, calls the vote, and stays there
  | dodger  // answers the rival's aim at a person's pace, and calls the vote when ahead

const ticks_between_looks = 12
const ticks_between_keys = 6

fn play(stage: Stage, player: Player, seed: Int) -> Meeting {
  var played = opened(stage, seed)
  var goal = if player is :camper { opening_amendment } else { first_proposal }
  while played.verdict is none {
    here = played.proposal.shed
    if player is :dodger {
      if played.now % ticks_between_looks == 0 { goal = refuge(played) }
      if council.has_majority(played.councilors) { played.call_vote() }
    } else if here == goal {
      played.call_vote()
    }

    played.tick(if played.now % ticks_between_keys == 0 { here.direction_to(goal) } else { none })
  }

  played
}

fn percent_won(stage: Stage, player: Player) -> Int {
  seeds = List.filled_by(100, seed => seed)
  seeds.count(seed => play(stage, player, seed).verdict == :carried)
}

test "calling the vote without moving from the game's first proposal wins for none of 100 seeds" {
  expect percent_won(each(stages), :hasty) == 0
}

test "sitting in the middle seldom wins" { expect percent_won(each(stages), :camper) < 25 }

test "dodging wins more often than not, and least often at the last stage" {
  wins = stages.map(stage => percent_won(stage, :dodger))
  expect wins.all(percent => percent > 50)
  expect wins.min() == wins.last()
}
