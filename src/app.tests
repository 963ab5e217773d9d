import ./dodging { refuge }

// Plays from a briefing until the screen after the minutes, and returns whether the shed passed.
fn App.attend(edit self, dodges: Bool) -> Bool {
  @proceed()
  while @screen is :playing {
    if dodges and @meeting.proposal.can_step() {
      if @meeting.proposal.shed.direction_to(refuge(@meeting)) is some(step) {
        @steer(step)
      } else {
        @call_vote()
      }
    }

    @tick()
  }

  is_carried = @is_carried()
  @proceed()
  @proceed()
  is_carried
}

test "a win moves on a stage, and a defeat repeats it with a new council" {
  var app = App(1)
  expect app.attend(dodges: true)
  expect app.stage == 1 and app.meeting.councilors.size == 7

  first_council = app.meeting.councilors
  expect not app.attend(dodges: false)
  expect app.stage == 1 and app.screen is :briefing
  expect app.meeting.now == 0 and app.meeting.councilors != first_council
}

test "a seed decides the council" {
  expect App(5).meeting.councilors == App(5).meeting.councilors
  expect App(5).meeting.councilors != App(6).meeting.councilors
}

test "five wins build the shed, and then the game starts over" {
  var app = App(1), wins = 0, defeats = 1
  expect not app.attend(dodges: false)
  while app.screen is not :finale {
    if app.attend(dodges: true) { wins += 1 } else { defeats += 1 }
  }

  expect wins == 5 and app.defeats == defeats
  app.proceed()
  expect app.screen is :briefing and app.stage == 0 and app.defeats == 0
}
