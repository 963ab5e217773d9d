// The map of possible sheds. It's a grid of squares, with size across and cost upward.

pub const size_count = 25
pub const cost_count = 17

pub type SizeStep = Int where 0 <= it < size_count
pub type CostStep = Int where 0 <= it < cost_count

pub data Shed { size: SizeStep, cost: CostStep }

pub table Direction | size_change: Int | cost_change: Int {
  smaller           | -1               | 0
  bigger            | 1                | 0
  cheaper           | 0                | -1
  dearer            | 0                | 1
}

pub fn Direction.changes_size(self) -> Bool { @size_change != 0 }

pub const all: List<Shed> = List.filled_by(size_count * cost_count, square => {
  Shed { size: square % size_count, cost: square / size_count }
})

pub fn Shed.bicycles(self) -> Int { 2 * (@size + 1) }

pub fn Shed.pounds(self) -> Int { 500 * (@cost + 1) }

pub fn Shed.description(self) -> Text { "{@bicycles()} bikes, £{@pounds().with_commas()}" }

// The straight-line distance, left squared so that a tie is exact.
pub fn Shed.distance_squared(self, other: Shed) -> Int {
  (across, up) = (other.size - @size, other.cost - @cost)
  across * across + up * up
}

// How many steps the walk takes. There are no diagonal steps.
pub fn Shed.steps_to(self, other: Shed) -> Int {
  (other.size - @size).abs() + (other.cost - @cost).abs()
}

// Returns none at the edge of the map.
pub fn Shed.neighbor(self, direction: Direction) -> Shed? {
  claim if result is some(next) { @distance_squared(next) == 1 }
  claim match direction {
    :smaller => result?.size == SizeStep.of(@size - 1)
    :bigger => result?.size == SizeStep.of(@size + 1)
    :cheaper => result?.cost == CostStep.of(@cost - 1)
    :dearer => result?.cost == CostStep.of(@cost + 1)
  }

  Shed {
    size: try SizeStep.of(@size + direction.size_change),
    cost: try CostStep.of(@cost + direction.cost_change),
  }
}

// Returns the first step of the straightest walk to the goal, or none on arrival.
pub fn Shed.direction_to(self, goal: Shed) -> Direction? {
  claim (result is none) == (self == goal)
  claim if result is some(direction) {
    @neighbor(direction) is some(next) and next.steps_to(goal) == @steps_to(goal) - 1
  }

  // It's along the axis with farther to go, and along the size if they're equal.
  claim if result is some(direction) {
    (direction is :smaller | :bigger) == ((goal.size - @size).abs() >= (goal.cost - @cost).abs())
  }

  if self == goal { return none }
  (across, up) = (goal.size - @size, goal.cost - @cost)
  if across.abs() >= up.abs() {
    if across > 0 { :bigger } else { :smaller }
  } else {
    if up > 0 { :dearer } else { :cheaper }
  }
}
