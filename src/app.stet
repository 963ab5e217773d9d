// The game around a meeting: how far the shed has got, which screen is up, and the keys that wait.
import random
import ./agenda { StageNumber }
import ./meeting { Meeting }
import ./sheds { Direction }

pub type Screen = briefing | playing | paused | verdict | minutes | finale

pub type App {
  pub readonly screen: Screen = :briefing,
  pub readonly stage: StageNumber = 0,
  pub readonly defeats: Size = 0,
  pub readonly meeting: Meeting,
  // Keys can arrive faster than the speed limit, so they wait here.
  queued_steps: List<Direction> = [],
  rng: random.Rng,
}

pub fn App.new(seed: Int) -> App {
  var rng = random.new(seed)
  meeting = agenda.stages[0].open_meeting(edit rng)
  App { meeting, rng }
}

pub fn App.is_carried(self) -> Bool { @meeting.verdict == :carried }

// Keeps only the latest step along each axis, so that a held key doesn't build up a backlog.
pub fn App.steer(edit self, direction: Direction) {
  @queued_steps.retain(queued => queued.changes_size() != direction.changes_size())
  @queued_steps.push(direction)
}

pub fn App.call_vote(edit self) { @meeting.call_vote() }

pub fn App.tick(edit self) {
  has_step = @meeting.proposal.can_step() and not @queued_steps.is_empty()
  @meeting.tick(if has_step { @queued_steps.remove(0) } else { none })
  if @meeting.verdict is not none { @screen = :verdict }
}

pub fn App.pause(edit self) {
  if @screen is :playing { @screen = :paused }
}

// Goes on to the next screen.
pub fn App.proceed(edit self) {
  @queued_steps.clear()
  match @screen {
    :briefing | :playing | :paused => @screen = :playing
    :verdict => @screen = :minutes
    :minutes if not @is_carried() => {
      @defeats += 1
      @brief(@stage)
    }
    :minutes => if StageNumber.of(@stage + 1) is some(next) {
      @brief(next)
    } else {
      @screen = :finale
    }
    :finale => {
      @defeats = 0
      @brief(0)
    }
  }
}

fn App.brief(edit self, stage: StageNumber) {
  @stage = stage
  @meeting = agenda.stages[stage].open_meeting(edit @rng)
  @screen = :briefing
}
