// The Cycling Club, which wants one shed for the whole game.
import random
import ./sheds { Shed }

const middle = Shed { size: 12, cost: 8 }

// A shed that the player has named for the club, as in `--club 40,3000`.
pub data NamedShed { shed: Shed }

pub NamedShed is Shown {
  fn text(self) -> Text { "{@shed.bicycles()},{@shed.pounds()}" }
}

pub NamedShed is FromText {
  misfit =
    "must be BIKES,POUNDS: an even number from 2 to 50, and a multiple of 500 from 500 to 8500"

  fn read(text: Str) -> NamedShed? {
    NamedShed { shed: try sheds.all.first_where(shed => NamedShed { shed }.text() == text) }
  }
}

// Decides what the club wants in each game. It has random numbers of its own, so that it makes no
// difference to a seed's councils and speeches.
pub type Club { pub readonly named_shed: Shed?, rng: random.Rng }

pub fn Club.new(seed: Int, named_shed: Shed?) -> Club {
  Club { named_shed, rng: random.stream(seed, 1) }
}

pub fn Club.choose_shed(edit self) -> Shed {
  // Unless the player named one, it's 8 to 12 steps from 26 bikes, £4,500.
  claim @named_shed == old @named_shed
  claim if @named_shed is some(shed) {
    result == shed
  } else {
    8 <= (result.bicycles() - 26).abs() / 2 + (result.pounds() - 4500).abs() / 500 <= 12
  }

  if @named_shed is some(shed) { return shed }
  choices = sheds.all.filter(shed => 8 <= middle.steps_to(shed) <= 12)
  @rng.choice(choices) else panic("the map reaches 8 steps from its middle")
}
