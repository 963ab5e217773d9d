import ./dodging { refuge }

// Plays from a briefing until the screen after the minutes, and returns whether the shed passed.
fn App.attend(edit self, dodges: Bool) -> Bool {
  @proceed()
  while @screen is :playing {
    if dodges and @meeting.proposal.can_step() {
      if @meeting.proposal.shed.direction_to(refuge(@meeting)) is some(step) {
        @steer(step)
      } else {
        @call_vote()
      }
    }

    @tick()
  }

  is_carried = @is_carried()
  @proceed()
  @proceed()
  is_carried
}

test "a win moves on a stage, and a defeat repeats it with a new council" {
  var app = App(1)
  expect app.attend(dodges: true)
  expect app.stage == 1 and app.meeting.councilors.size == 7

  first_council = app.meeting.councilors
  expect not app.attend(dodges: false)
  expect app.stage == 1 and app.screen is :briefing
  expect app.meeting.now == 0 and app.meeting.councilors != first_council
}

test "a seed decides the council" {
  expect App(5).meeting.councilors == App(5).meeting.councilors
  expect App(5).meeting.councilors != App(6).meeting.councilors
}

test "five wins build the shed, and then the game starts over" {
  var app = App(1), wins = 0, defeats = 1
  expect not app.attend(dodges: false)
  while app.screen is not :finale {
    if app.attend(dodges: true) { wins += 1 } else { defeats += 1 }
  }

  expect wins == 5 and app.defeats == defeats
  app.proceed()
  expect app.screen is :briefing and app.stage == 0 and app.defeats == 0
}

// The squares that the proposal visits in the second after these keys, from 23 across and 15 up.
fn App.path_after(edit self, keys: [Direction]) -> List<(Int, Int)> {
  for key in keys { @steer(key) }
  var path = List<(Int, Int)>()
  for _ in 0..20 {
    @tick()
    path.push((@meeting.proposal.shed.size, @meeting.proposal.shed.cost))
  }

  path.dedup()
  path
}

test "keys wait their turn, and only the latest along each axis is kept" {
  var app = App(1)
  app.proceed()
  expect app.path_after([:smaller, :cheaper]) == [(22, 15), (22, 14)]
  expect app.path_after([:cheaper, :smaller]) == [(22, 13), (21, 13)]
  expect app.path_after([:smaller, :cheaper, :bigger]) == [(21, 12), (22, 12)]
}

test "a key that was waiting is dropped by a pause" {
  var app = App(1)
  app.proceed()
  app.steer(:smaller)
  app.pause()
  app.proceed()
  expect app.path_after([]) == [(23, 15)]
}
