// The game around a meeting: which screen is up, and the steps that the player has asked for.
import random
import ./council
import ./meeting { Meeting }
import ./rival { Tactics }
import ./sheds { Direction, Shed }

pub type Screen = paused | playing | verdict | minutes

pub type App {
  pub readonly screen: Screen = :paused,
  pub readonly meeting: Meeting,
  // Keys can arrive faster than the speed limit, so they wait here.
  queued_steps: List<Direction> = [],
  rng: random.Rng,
}

pub fn App.new(seed: Int) -> App {
  var rng = random.new(seed)
  meeting = open_meeting(edit rng)
  App { meeting, rng }
}

// The proposal starts out as nearly the grandest shed, and the amendment holds the middle ground.
fn open_meeting(edit rng: random.Rng) -> Meeting {
  councilors = council.convene(7, edit rng)
  tactics = Tactics { standoff: 5, redraft_ticks: 40 }
  Meeting(councilors, Shed { size: 23, cost: 15 }, Shed { size: 12, cost: 8 }, tactics, rng.next())
}

// Keeps only the latest step along each axis, so that a held key doesn't build up a backlog.
pub fn App.steer(edit self, direction: Direction) {
  @queued_steps.retain(queued => queued.changes_size() != direction.changes_size())
  @queued_steps.push(direction)
}

pub fn App.call_vote(edit self) { @meeting.call_vote() }

pub fn App.tick(edit self) {
  has_step = @meeting.proposal.can_step() and not @queued_steps.is_empty()
  @meeting.tick(if has_step { @queued_steps.remove(0) } else { none })
  if @meeting.verdict is not none { @screen = :verdict }
}

pub fn App.pause(edit self) {
  if @screen is :playing { @screen = :paused }
}

// Goes on to the next screen.
pub fn App.proceed(edit self) {
  @queued_steps.clear()
  match @screen {
    :paused | :playing => @screen = :playing
    :verdict => @screen = :minutes
    :minutes => {
      @meeting = open_meeting(edit @rng)
      @screen = :paused
    }
  }
}
