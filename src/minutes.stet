// Puts a meeting's record into words.
import ./council { Crossing, Seat }
import ./meeting { Meeting }
import ./ticks { Tick }

pub data Minute { tick: Tick, text: Text, is_desertion: Bool = false }

fn is_desertion(crossing: Crossing) -> Bool { crossing.from is :proposal }

fn minute_for(crossing: Crossing) -> Minute {
  claim result.tick == crossing.tick and result.is_desertion == (crossing.from is :proposal)
  claim result.text.ends_with(" deserts") == result.is_desertion
  claim if result.is_desertion { result.text == "{council.names[crossing.seat]} deserts" }

  deed = if is_desertion(crossing) {
    "deserts"
  } else if crossing.to is :proposal {
    "joins"
  } else {
    "opposes"
  }

  Minute {
    tick: crossing.tick,
    text: "{council.names[crossing.seat]} {deed}",
    is_desertion: is_desertion(crossing),
  }
}

// What the minutes owe the player for a desertion: who it was, and when.
spec fn desertion_entry(crossing: Crossing) -> Minute {
  Minute { tick: crossing.tick, text: "{council.names[crossing.seat]} deserts", is_desertion: true }
}

// Everything that has happened so far, in order.
pub fn of(meeting: Meeting) -> List<Minute> {
  spec deserters = meeting.crossings.filter(crossing => crossing.from is :proposal)

  // Each desertion has one entry, and no other entry reads as a desertion.
  claim is_permutation(
    result.filter(minute => minute.is_desertion),
    deserters.map(crossing => desertion_entry(crossing)),
  )
  claim every minute in result { minute.text.ends_with(" deserts") == minute.is_desertion }

  claim every i in 1..result.size { result[i - 1].tick <= result[i].tick }

  var minutes = meeting.crossings.map(crossing => minute_for(crossing))
  prove minutes.filter(minute => minute.is_desertion)
    == deserters.map(crossing => desertion_entry(crossing))

  minutes.append(meeting.floor.taken_at.map(tick => Minute { tick, text: "You speak" }))
  if meeting.call is some(call) {
    text = match call.caller {
      :player => "Vote called"
      :chair => "Time called"
    }

    minutes.push(Minute { tick: call.tick, text })
  }

  if meeting.verdict is some(verdict) {
    minutes.push(Minute { tick: meeting.now, text: "Motion {verdict.name}" })
  }

  prove every minute in minutes { minute.text.ends_with(" deserts") == minute.is_desertion }
  minutes.sort_by(minute => minute.tick)
  minutes
}

// A councilor's line in the roll call: how they voted, and how loyal they were.
pub fn roll_call(meeting: Meeting, seat: Seat) -> Text {
  spec name = council.names[seat].pad_end(7)
  claim match meeting.councilors[seat].side {
    :proposal => result.starts_with("Aye {name}")
    :amendment => result.starts_with("No  {name}")
    :undecided => result.starts_with("-   {name}")
  }

  // A deserter's line says how often and when, even if they came back. Nobody else is called one.
  spec own =
    meeting.crossings.filter(crossing => crossing.seat == seat and crossing.from is :proposal)
  spec remark = result.bytes[4 + name.size..]
  claim match own {
    [] => match meeting.councilors[seat].side {
      :proposal => remark == "never deserted"
      :amendment => remark == "never persuaded"
      :undecided => remark == "could not decide"
    }
    [only] => remark == "deserted at {ticks.clock(only.tick)}"
    [.., last] => remark == "deserted {own.size} times, last at {ticks.clock(last.tick)}"
  }

  side = meeting.councilors[seat].side
  vote = match side {
    :proposal => "Aye"
    :amendment => "No"
    :undecided => "-"
  }

  desertions =
    meeting.crossings.filter(crossing => crossing.seat == seat and is_desertion(crossing))
  conduct = if desertions.last() is some(last) {
    how_often = if desertions.size > 1 { " {desertions.size} times, last" } else { "" }
    "deserted{how_often} at {ticks.clock(last.tick)}"
  } else {
    match side {
      :proposal => "never deserted"
      :amendment => "never persuaded"
      :undecided => "could not decide"
    }
  }

  "{vote.pad_end(4)}{council.names[seat].pad_end(7)}{conduct}"
}
