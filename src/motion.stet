// A motion's place on the map, and the speed limit. The proposal and the amendment are both
// Motions, so one limit binds both sides.
import ./sheds { Direction, Shed }

pub const ticks_per_step = 4

type Cooldown = Int where 0 <= it < ticks_per_step

// `cooldown` is the number of ticks for which the motion still has to stand still.
pub type Motion { pub readonly shed: Shed, pub readonly cooldown: Cooldown = 0 }

pub fn Motion.new(shed: Shed) -> Motion { Motion { shed } }

pub fn Motion.can_step(self) -> Bool { @cooldown == 0 }

// What one tick may do to a motion: move it a single square, after which it waits three ticks.
pub spec fn obeys_speed_limit(before: Motion, after: Motion) -> Bool {
  squares = (after.shed.size - before.shed.size).abs() + (after.shed.cost - before.shed.cost).abs()
  if squares == 0 {
    after.cooldown == max(before.cooldown - 1, 0)
  } else {
    squares == 1 and before.cooldown == 0 and after.cooldown == 3
  }
}

// The motion takes the step if it's free to and the map has room, and otherwise stays put.
pub spec fn follows(before: Motion, after: Motion, step: Direction?) -> Bool {
  if before.cooldown == 0 and step is some(direction) {
    after.shed == (before.shed.neighbor(direction) else before.shed)
  } else {
    after.shed == before.shed
  }
}

// Spends one tick, and takes the step if the speed limit and the map allow it.
pub fn Motion.tick(edit self, step: Direction?) {
  claim obeys_speed_limit(old self, self)
  claim if step is none { @shed == old @shed }
  claim if old @cooldown == 0 and step is some(direction) {
    @shed == ((old @shed).neighbor(direction) else old @shed)
  }

  if not @can_step() {
    @cooldown -= 1
  } else if step is some(direction) and @shed.neighbor(direction) is some(next) {
    @shed = next
    @cooldown = ticks_per_step - 1
  }
}
