// Three supporters stand in a triangle around the proposal.
const center = Shed { size: 12, cost: 7 }

const triangle = [
  Councilor { ideal: Shed { size: 4, cost: 3 }, side: :proposal },
  Councilor { ideal: Shed { size: 20, cost: 3 }, side: :proposal },
  Councilor { ideal: Shed { size: 12, cost: 15 }, side: :proposal },
]

const below = Shed { size: 12, cost: 0 }

test "from anywhere, it finds a shed that takes two of three supporters" (amendment: Shed) {
  aim = best_aim(triangle, center, amendment, 4)
  expect votes_left(triangle, center, aim) == 1
}

test "it knows that a tie takes no supporter away, and wins nobody for the proposal" {
  councilor = Councilor { ideal: Shed { size: 12, cost: 3 }, side: each(council.Side.all) }
  as_near = Shed { size: 8, cost: 3 }
  expect votes_left([councilor], center, as_near) == if councilor.side is :proposal { 1 } else { 0 }
}

test "it stays put if it can do no better" { expect best_aim(triangle, center, below, 4) == below }

test "it never aims inside its standoff" (
  councilors: [Councilor; 3],
  proposal: Shed,
  amendment: Shed,
  standoff: Standoff,
) {
  aim = best_aim(councilors, proposal, amendment, standoff)
  expect aim.distance_squared(proposal) >= standoff * standoff
}

test "it redrafts before it moves, and then keeps its aim although the proposal dodges" {
  var rival = Rival(Tactics { standoff: 4, redraft_ticks: 3 }, center)
  for _ in 0..3 { expect rival.choose_step(triangle, center, center) is none }
  expect rival.choose_step(triangle, center, center) == :cheaper

  aim = rival.aim
  for _ in 0..10 {
    expect rival.choose_step(triangle, below, center) == :cheaper
  }

  expect rival.aim == aim
}

test "it redrafts for the whole time at every stop, and then aims at the proposal's new place" {
  var rival = Rival(Tactics { standoff: 4, redraft_ticks: 3 }, center)
  for proposal in [center, below, center] {
    stop = rival.aim
    for _ in 0..3 { expect rival.choose_step(triangle, proposal, stop) is none }
    expect rival.choose_step(triangle, proposal, stop) is not none
    expect rival.aim == best_aim(triangle, proposal, stop, 4)
  }
}
