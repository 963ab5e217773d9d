// The Cycling Club, which wants one shed for the whole game.
import random
import ./sheds { Shed }

const middle = Shed { size: 12, cost: 8 }

// Decides what the club wants in each game. It has random numbers of its own, so that it makes no
// difference to a seed's councils and speeches.
pub type Club { rng: random.Rng }

pub fn Club.new(seed: Int) -> Club { Club { rng: random.stream(seed, 1) } }

pub fn Club.choose_shed(edit self) -> Shed {
  // It's 8 to 12 steps from 26 bikes, £4,500.
  claim 8 <= (result.bicycles() - 26).abs() / 2 + (result.pounds() - 4500).abs() / 500 <= 12

  choices = sheds.all.filter(shed => 8 <= middle.steps_to(shed) <= 12)
  @rng.choice(choices) else panic("the map reaches 8 steps from its middle")
}
