// How the players in tests dodge.
import ./app { App, Screen }
import ./meeting { Meeting }
import ./motion
import ./sheds { Direction, Shed }
import ./ticks

// The nearest shed that would carry the vote once the amendment reaches its aim.
pub fn refuge(played: Meeting) -> Shed {
  here = played.proposal.shed
  winners = sheds.all.filter(shed => {
    ayes = played.councilors.count(
      councilor => councilor.side_given(shed, played.rival.aim) is :proposal
    )
    2 * ayes > played.councilors.size
  })

  winners.min_by(shed => here.steps_to(shed)) else here
}

pub type Move = step(Direction) | call_vote

// A step toward the refuge or, once there, a call of the vote.
pub fn next_move(played: Meeting) -> Move {
  direction = played.proposal.shed.direction_to(refuge(played)) else return :call_vote
  :step(direction)
}

pub fn Move.key(self) -> Text {
  match self {
    :step(:smaller) => "a"
    :step(:bigger) => "d"
    :step(:cheaper) => "s"
    :step(:dearer) => "w"
    :call_vote => " "
  }
}

// Does what the move's key would, without the view.
pub fn Move.make(self, edit app: App) {
  match self {
    :step(direction) => app.steer(direction)
    :call_vote => app.call_vote()
  }
}

// `delay` is the time from this key to the next.
pub data Keystroke { key: Text, delay: Duration }

// Dodges, or pauses, until the game first comes to this screen, and returns the keys that it took.
pub fn play_until(edit app: App, screen: Screen) -> List<Keystroke> {
  var keystrokes = List<Keystroke>()
  while app.screen != screen {
    // After half a tick, a meeting's keys all fall between two ticks, so their order is certain.
    var keystroke = Keystroke { key: "\r", delay: ticks.length / 2 }
    if app.screen is not :playing {
      app.proceed()
    } else if screen is :paused {
      keystroke.key = "p"
      app.pause()
    } else {
      move = next_move(app.meeting)
      move.make(edit app)
      for _ in 0..motion.ticks_per_step { app.tick() }
      keystroke = Keystroke { key: move.key(), delay: ticks.length * motion.ticks_per_step }
    }

    keystrokes.push(keystroke)
  }

  keystrokes
}
