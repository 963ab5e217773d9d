// The player's keys can arrive faster than the speed limit, so their steps wait in line here.
import ./motion { Motion }
import ./sheds { Direction }

pub type StepQueue { pub readonly waiting: List<Direction> }
  // At most one step waits along each axis.
  claim every place in 0..@waiting.size {
    every ahead in 0..place {
      @waiting[ahead].changes_size() != @waiting[place].changes_size()
    }
  }

pub fn StepQueue.new() -> StepQueue { StepQueue { waiting: [] } }

// Keeps only the latest step along each axis, so that a held key doesn't build up a backlog.
pub fn StepQueue.add(edit self, direction: Direction) {
  // The key waits, and no axis that was already waiting loses its place in the line.
  claim @waiting.has(direction) and @waiting.size >= old @waiting.size
  claim every place, step in old @waiting {
    @waiting[place]
      == if step.changes_size() == direction.changes_size() { direction } else { step }
  }

  same_axis = @waiting.find_where(step => step.changes_size() == direction.changes_size())
  if same_axis is some(place) { @waiting[place] = direction } else { @waiting.push(direction) }
}

// Returns the step, if any, that the proposal is to take on this tick.
pub fn StepQueue.next_step(edit self, proposal: Motion) -> Direction? {
  // A step leaves the line when its turn comes, and at no other time.
  claim if proposal.cooldown == 0 and old @waiting.size > 0 {
    result == (old @waiting)[0] and @waiting == (old @waiting)[1..]
  } else {
    result is none and @waiting == old @waiting
  }

  if proposal.can_step() and not @waiting.is_empty() { @waiting.remove(0) } else { none }
}

pub fn StepQueue.clear(edit self) { @waiting.clear() }
