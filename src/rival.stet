// The opponent. It aims at the shed that would peel away the most supporters, walks the amendment
// there, stops to redraft, and then aims again.
//
// It's given only what the map shows, and never the player's keys or the meeting's random numbers.
import ./council { Councilor }
import ./sheds { Direction, Shed }

// How many squares from the proposal a rival aims, at the least. A closer amendment splits the
// council more finely, and leaves less time to dodge.
pub type Standoff = Int where 1 <= it <= 8

pub data Tactics { standoff: Standoff, redraft_ticks: Size }

pub type Rival {
  pub readonly tactics: Tactics,
  pub readonly aim: Shed,
  pub readonly redraft_ticks_left: Size,
}

pub fn Rival.new(tactics: Tactics, amendment: Shed) -> Rival {
  claim result.tactics == tactics and result.aim == amendment
  claim result.redraft_ticks_left == tactics.redraft_ticks

  Rival { tactics, aim: amendment, redraft_ticks_left: tactics.redraft_ticks }
}

// The rival can't change its aim until it has got there, and has finished redrafting.
pub spec fn is_committed(rival: Rival, amendment: Shed) -> Bool {
  amendment != rival.aim or rival.redraft_ticks_left > 0
}

// How many would back the proposal against an amendment at `aim`, by the spec's rule.
spec fn ayes_against(councilors: [Councilor], proposal: Shed, aim: Shed) -> Int {
  councilors.count(councilor => {
    council.backs_the_nearer(
      Councilor { ..councilor, side: :proposal },
      councilor.side,
      proposal,
      aim,
    )
  })
}

// Of the sheds that are outside the standoff, none would leave the proposal fewer votes than `aim`.
spec fn peels_the_most(
  aim: Shed,
  councilors: [Councilor],
  proposal: Shed,
  standoff: Standoff,
) -> Bool {
  aim.distance_squared(proposal) >= standoff * standoff and every other in sheds.all {
    if other.distance_squared(proposal) >= standoff * standoff {
      ayes_against(councilors, proposal, aim) <= ayes_against(councilors, proposal, other)
    }
  }
}

// What one tick does to the rival's plan. It walks, or redrafts, or picks the aim that hurts most.
pub spec fn plans_on(
  before: Rival,
  after: Rival,
  councilors: [Councilor],
  proposal: Shed,
  amendment: Shed,
) -> Bool {
  if after.tactics != before.tactics { return false }
  if amendment != before.aim { return after == before }
  if before.redraft_ticks_left > 0 {
    return after.aim == before.aim and after.redraft_ticks_left == before.redraft_ticks_left - 1
  }

  peels_the_most(after.aim, councilors, proposal, before.tactics.standoff)
    and after.redraft_ticks_left == before.tactics.redraft_ticks
}

// Thinks for one tick, and returns the step that it wants the amendment to take.
pub fn Rival.choose_step(
  edit self,
  councilors: [Councilor],
  proposal: Shed,
  amendment: Shed,
) -> Direction? uses nothing {
  claim plans_on(old self, self, councilors, proposal, amendment)

  if amendment == @aim {
    if @redraft_ticks_left > 0 {
      @redraft_ticks_left -= 1
    } else {
      @aim = best_aim(councilors, proposal, amendment, @tactics.standoff)
      @redraft_ticks_left = @tactics.redraft_ticks
    }
  }

  amendment.direction_to(@aim)
}

// Of the sheds that leave the proposal the fewest votes, returns the one with the shortest walk.
fn best_aim(councilors: [Councilor], proposal: Shed, amendment: Shed, standoff: Standoff) -> Shed {
  claim result.distance_squared(proposal) >= standoff * standoff
  claim every other in sheds.all {
    if other.distance_squared(proposal) >= standoff * standoff {
      (votes_left(councilors, proposal, result), amendment.steps_to(result))
        <= (votes_left(councilors, proposal, other), amendment.steps_to(other))
    }
  }

  aims = sheds.all.filter(aim => aim.distance_squared(proposal) >= standoff * standoff)
  best = aims.min_by(aim => (votes_left(councilors, proposal, aim), amendment.steps_to(aim)))
  best else panic("the map is wider than any standoff")
}

fn votes_left(councilors: [Councilor], proposal: Shed, aim: Shed) -> Int {
  claim result == ayes_against(councilors, proposal, aim)

  councilors.count(councilor => councilor.side_given(proposal, aim) is :proposal)
}
