// The screen for a meeting: the map, the state of the vote beside it, and the clock below.
import extra/term_ui as ui
import extra/tui { Run, Style }
import ./chart
import ./council { Councilor, Side }
import ./legend { Marker }
import ./meeting { Meeting, countdown_ticks }
import ./minute_book
import ./palette
import ./score { Award }
import ./sheds { Shed }
import ./speech { Speech }
import ./ticks

const countdown_columns = 40

spec fn supporters(councilors: [Councilor]) -> Int {
  councilors.count(councilor => councilor.side is :proposal)
}

pub fn show(meeting: Meeting, worth: Award, awards: [Award]) {
  ui.row(height: :fixed(chart.rows), gap: 1, () => {
    ui.canvas(width: :fixed(chart.columns), (edit frame) => chart.draw(edit frame, meeting))
    ui.column(width: :fill, gap: 1, () => {
      ui.column(() => shed_lines(meeting))
      ui.column(() => tally(meeting.councilors))
      ui.column(() => minute_book.show_latest(meeting))
    })
  })

  ui.row(padding: (1, 0), () => {
    ui.label(stakes(worth, awards), style: palette.heading)
    ui.spacer()
    floor_label(meeting)
  })

  speech_line(meeting.speech)
  status_line(meeting)
}

fn shed_lines(meeting: Meeting) {
  shed_line(:proposal, meeting.proposal.shed)
  shed_line(:amendment, meeting.amendment.shed)
  if meeting.amendment.shed == meeting.rival.aim {
    fuse = "•".repeat(meeting.rival.redraft_ticks_left.ceil_div(ticks.per_second / 2))
    ui.label("   redrafting {fuse}", style: palette.muted)
  } else {
    shed_line(:aim, meeting.rival.aim)
  }

  shed_line(:club, meeting.club_shed)
}

fn shed_line(marker: Marker, shed: Shed) {
  ui.styled_text([marker.badge(), Run { text: " {shed.description()}" }])
}

fn tally_heading(councilors: [Councilor]) -> Text {
  spec majority = council.votes_needed(councilors.size)
  claim result == "Ayes {supporters(councilors)} of {councilors.size}, need {majority}"

  ayes = council.votes_for(councilors, :proposal)
  needed = council.votes_needed(councilors.size)
  "Ayes {ayes} of {councilors.size}, need {needed}"
}

fn tally(councilors: [Councilor]) {
  ui.label(tally_heading(councilors), style: palette.heading)

  needed = council.votes_needed(councilors.size)
  var benches = List<Run>()
  for side in [Side.proposal, :undecided, :amendment] {
    for seat, councilor in councilors {
      if councilor.side == side {
        benches.push(legend.initial(seat, side))
        if benches.size == needed { benches.push(Run { text: "│" }) }
      }
    }
  }

  ui.styled_text(benches)
}

fn stakes(worth: Award, awards: [Award]) -> Text {
  spec points = score.earned(worth.shed, worth.club_shed, worth.defeats)
  spec sum = awards.sum(award => score.earned(award.shed, award.club_shed, award.defeats))
  claim result == "Worth {points} · Score {sum}"

  "Worth {worth.points()} · Score {score.total(awards)}"
}

fn floor_label(meeting: Meeting) {
  left = "{meeting.floor.speeches_left.with_noun("speech", "speeches")} left"
  if meeting.floor.is_requested {
    ui.label("You're next to speak · {left}", style: palette.heading)
  } else {
    ui.label("You're not next to speak · {left}")
  }
}

fn speech_line(speech: Speech) {
  speaker = match speech.speaker {
    :councilor(seat) => "Cllr {council.names[seat]}"
    :player(_) => "You"
  }

  ui.styled_text([
    Run { text: " {speaker}: ", style: palette.heading },
    Run { text: "“{speech.words}”" },
  ])
}

pub fn status_line(meeting: Meeting) {
  style = status_style(meeting.councilors)
  ui.row(padding: (1, 0), style: style, () => ui.label(status(meeting), style: style))
}

// The line takes the color of whichever side would win now, to be seen from the corner of an eye.
fn status_style(councilors: [Councilor]) -> Style {
  spec would_win = 2 * supporters(councilors) > councilors.size
  claim (result == palette.badge(:proposal)) == would_win
  claim (result == palette.badge(:amendment)) == not would_win

  palette.badge(if council.has_majority(councilors) { :proposal } else { :amendment })
}

fn status(meeting: Meeting) -> Text {
  spec support = supporters(meeting.councilors)
  spec would_win = 2 * support > meeting.councilors.size
  spec missing = council.votes_needed(meeting.councilors.size) - support
  spec outcome = if would_win { "CARRIED" } else { "LOST" }

  // The player is told that they have a majority exactly when a count would bear it out.
  claim if meeting.verdict is not none {
    result == "{outcome}, with {support} of {meeting.councilors.size} seats."
  } else if would_win {
    result.starts_with("You have a majority.")
  } else {
    result.starts_with("You're {missing.with_noun("vote", "votes")} short.")
  }

  seats = meeting.councilors.size
  ayes = council.votes_for(meeting.councilors, :proposal)
  if meeting.verdict is some(verdict) {
    return "{verdict.name.upper_ascii()}, with {ayes} of {seats} seats."
  }

  shortfall = council.votes_needed(seats) - ayes
  standing = if shortfall > 0 {
    "You're {shortfall.with_noun("vote", "votes")} short."
  } else {
    "You have a majority."
  }

  seconds = meeting.ticks_left().ceil_div(ticks.per_second)
  clock = if meeting.call is none {
    "The chair calls the vote in {seconds} s."
  } else {
    "VOTE IN {seconds} "
      + "█".repeat((countdown_columns * meeting.ticks_left()).ceil_div(countdown_ticks))
  }

  standing.pad_end(24) + clock
}
