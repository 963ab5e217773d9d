// Puts a meeting's record into words.
import ./council { Crossing, Seat }
import ./meeting { Meeting }
import ./ticks { Tick }

pub data Minute { tick: Tick, text: Text, is_desertion: Bool = false }

fn is_desertion(crossing: Crossing) -> Bool { crossing.from is :proposal }

fn minute_for(crossing: Crossing) -> Minute {
  deed = if is_desertion(crossing) {
    "deserts"
  } else if crossing.to is :proposal {
    "joins"
  } else {
    "opposes"
  }

  Minute {
    tick: crossing.tick,
    text: "{council.names[crossing.seat]} {deed}",
    is_desertion: is_desertion(crossing),
  }
}

// Everything that has happened so far, in order.
pub fn of(meeting: Meeting) -> List<Minute> {
  var minutes = meeting.crossings.map(crossing => minute_for(crossing))
  if meeting.call is some(call) {
    text = match call.caller {
      :player => "Vote called"
      :chair => "Time called"
    }

    minutes.push(Minute { tick: call.tick, text })
  }

  if meeting.verdict is some(verdict) {
    minutes.push(Minute { tick: meeting.now, text: "Motion {verdict.name}" })
  }

  minutes.sort_by(minute => minute.tick)
  minutes
}

// A councilor's line in the roll call: how they voted, and how loyal they were.
pub fn roll_call(meeting: Meeting, seat: Seat) -> Text {
  side = meeting.councilors[seat].side
  vote = match side {
    :proposal => "Aye"
    :amendment => "No"
    :undecided => "-"
  }

  desertions =
    meeting.crossings.filter(crossing => crossing.seat == seat and is_desertion(crossing))
  conduct = if desertions.last() is some(last) {
    how_often = if desertions.size > 1 { " {desertions.size} times, last" } else { "" }
    "deserted{how_often} at {ticks.clock(last.tick)}"
  } else {
    match side {
      :proposal => "never deserted"
      :amendment => "never persuaded"
      :undecided => "could not decide"
    }
  }

  "{vote.pad_end(4)}{council.names[seat].pad_end(7)}{conduct}"
}
