// How the players in tests dodge.
import ./app { App, Screen }
import ./meeting { Meeting }
import ./motion
import ./sheds { Direction, Shed }
import ./ticks

// The nearest shed that would carry the vote once the amendment reaches its aim.
pub fn refuge(played: Meeting) -> Shed {
  here = played.proposal.shed
  winners = sheds.all.filter(shed => {
    ayes = played.councilors.count(
      councilor => councilor.side_given(shed, played.rival.aim) is :proposal
    )
    2 * ayes > played.councilors.size
  })

  winners.min_by(shed => here.steps_to(shed)) else here
}

table letter_key(direction: Direction) -> Str {
  :smaller => "a"
  :bigger  => "d"
  :cheaper => "s"
  :dearer  => "w"
}

// `delay` is the time from this key to the next.
pub data Keystroke { key: Text, delay: Duration }

// Dodges, or pauses, until the game first comes to this screen, and returns the keys that it took.
pub fn play_until(edit app: App, screen: Screen) -> List<Keystroke> {
  var keystrokes = List<Keystroke>()
  while app.screen != screen {
    // After half a tick, a meeting's keys all fall between two ticks, so their order is certain.
    var keystroke = Keystroke { key: "\r", delay: ticks.length / 2 }
    if app.screen is not :playing {
      app.proceed()
    } else if screen is :paused {
      keystroke.key = "p"
      app.pause()
    } else {
      keystroke = Keystroke { key: dodge(edit app), delay: ticks.length * motion.ticks_per_step }
    }

    keystrokes.push(keystroke)
  }

  keystrokes
}

// Takes a step toward the refuge or calls the vote from it, waits a turn, and returns the key.
fn dodge(edit app: App) -> Text {
  step = app.meeting.proposal.shed.direction_to(refuge(app.meeting))
  if step is some(direction) { app.steer(direction) } else { app.call_vote() }
  for _ in 0..motion.ticks_per_step { app.tick() }
  if step is some(direction) { letter_key(direction) } else { " " }
}
