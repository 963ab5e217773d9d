import ./dodging { refuge }
import ./sheds { Shed }

// Plays from a briefing until the screen after the minutes, and returns whether the shed passed.
fn App.attend(edit self, dodges: Bool) -> Bool {
  @proceed()
  while @screen is :playing {
    if dodges and @meeting.proposal.can_step() {
      if @meeting.proposal.shed.direction_to(refuge(@meeting)) is some(step) {
        @steer(step)
      } else {
        @call_vote()
      }
    }

    @tick()
  }

  is_carried = @is_carried()
  @proceed()
  @proceed()
  is_carried
}

test "a win moves on a stage, and a defeat repeats it with a new council" {
  var app = App(1)
  expect app.attend(dodges: true)
  expect app.stage == 1 and app.meeting.councilors.size == 7

  first_council = app.meeting.councilors
  expect not app.attend(dodges: false)
  expect app.stage == 1 and app.screen is :briefing
  expect app.meeting.now == 0 and app.meeting.councilors != first_council
}

test "a seed decides the council" {
  expect App(5).meeting.councilors == App(5).meeting.councilors
  expect App(5).meeting.councilors != App(6).meeting.councilors
}

test "five wins build the shed, and then the game starts over" {
  var app = App(1), wins = 0, defeats = 1
  expect not app.attend(dodges: false)
  while app.screen is not :finale {
    if app.attend(dodges: true) { wins += 1 } else { defeats += 1 }
  }

  expect wins == 5 and app.defeats == defeats
  app.proceed()
  expect app.screen is :briefing and app.stage == 0 and app.defeats == 0
}

// The squares that the proposal visits in the second after these keys, from 23 across and 15 up.
fn App.path_after(edit self, keys: [Direction]) -> List<(Int, Int)> {
  for key in keys { @steer(key) }
  var path = List<(Int, Int)>()
  for _ in 0..20 {
    @tick()
    path.push((@meeting.proposal.shed.size, @meeting.proposal.shed.cost))
  }

  path.dedup()
  path
}

test "keys wait their turn, and only the latest along each axis is kept" {
  var app = App(1)
  app.proceed()
  expect app.path_after([:smaller, :cheaper]) == [(22, 15), (22, 14)]
  expect app.path_after([:cheaper, :smaller]) == [(22, 13), (21, 13)]
  expect app.path_after([:smaller, :cheaper, :bigger]) == [(22, 13), (22, 12)]
}

// The latest key along an axis, and the tick since which that axis has gone without a step.
data Wish { direction: Direction, since: Int }

// There's room for two keys before each tick, and too few ticks to reach an edge from the middle.
test "however keys are mixed, each axis gets its latest step within two turns" (
  presses: [[Direction?; 2]; 32],
) {
  var app = App(1), wishes = Map<Bool, Wish>()
  app.proceed()
  while app.meeting.proposal.shed.direction_to(Shed { size: 12, cost: 8 }) is some(step) {
    _ = app.path_after([step])
  }

  for now, keys in presses {
    for key in keys {
      direction = key else continue
      app.steer(direction)
      since = wishes.get(direction.changes_size())?.since else now
      wishes[direction.changes_size()] = Wish { direction, since }
    }

    from = app.meeting.proposal.shed
    app.tick()
    if from.direction_to(app.meeting.proposal.shed) is some(step) {
      expect wishes.swap_remove(step.changes_size())?.direction == step
    }

    expect wishes.all((_, wish) => now - wish.since < 2 * motion.ticks_per_step)
  }
}

test "a key that was waiting is dropped by a pause" {
  var app = App(1)
  app.proceed()
  app.steer(:smaller)
  app.pause()
  app.proceed()
  expect app.path_after([]) == [(23, 15)]
}
