// The screen for a meeting: the map, the state of the vote beside it, and the clock below.
import extra/term_ui as ui
import extra/tui { Run, Style }
import ./chart
import ./council { Councilor, Side }
import ./meeting { Meeting, countdown_ticks }
import ./minute_book
import ./palette
import ./sheds { Shed }
import ./speech { Speech }
import ./ticks

const countdown_columns = 40

pub fn show(meeting: Meeting) {
  ui.row(height: :fixed(chart.rows), gap: 1, () => {
    ui.canvas(width: :fixed(chart.columns), (edit frame) => chart.draw(edit frame, meeting))
    ui.column(width: :fill, gap: 1, () => {
      ui.column(() => motions(meeting))
      ui.column(() => tally(meeting.councilors))
      ui.column(() => minute_book.show_latest(meeting))
    })
  })

  ui.spacer()
  speech_line(meeting.speech)
  status_line(meeting)
}

fn motions(meeting: Meeting) {
  motion_line("@@", palette.proposal, meeting.proposal.shed)
  motion_line("##", palette.amendment, meeting.amendment.shed)
  if meeting.amendment.shed == meeting.rival.aim {
    fuse = "•".repeat(meeting.rival.redraft_ticks_left.ceil_div(ticks.per_second / 2))
    ui.label("   redrafting {fuse}", style: palette.muted)
  } else {
    motion_line("><", palette.aim, meeting.rival.aim)
  }
}

fn motion_line(symbol: Str, style: Style, shed: Shed) {
  description = " {shed.bicycles()} bikes, £{shed.pounds().with_commas()}"
  ui.styled_text([Run { text: symbol, style }, Run { text: description }])
}

fn tally(councilors: [Councilor]) {
  ayes = council.votes_for(councilors, :proposal)
  needed = council.votes_needed(councilors.size)
  ui.label("Ayes {ayes} of {councilors.size}, need {needed}", style: palette.heading)

  var benches = List<Run>()
  for side in [Side.proposal, :undecided, :amendment] {
    for seat, councilor in councilors {
      if councilor.side == side {
        benches.push(Run { text: chart.initial(seat, side), style: palette.badge(side) })
        if benches.size == needed { benches.push(Run { text: "│" }) }
      }
    }
  }

  ui.styled_text(benches)
}

fn speech_line(speech: Speech) {
  ui.styled_text([
    Run { text: " Cllr {council.names[speech.speaker]}: ", style: palette.heading },
    Run { text: "“{speech.words}”" },
  ])
}

// The line takes the color of whichever side would win now, to be seen from the corner of an eye.
pub fn status_line(meeting: Meeting) {
  is_ahead = council.has_majority(meeting.councilors)
  style = palette.badge(if is_ahead { :proposal } else { :amendment })
  ui.row(padding: (1, 0), style: style, () => ui.label(status(meeting), style: style))
}

fn status(meeting: Meeting) -> Text {
  seats = meeting.councilors.size
  ayes = council.votes_for(meeting.councilors, :proposal)
  if meeting.verdict is some(verdict) {
    return "{verdict.name.upper_ascii()}, with {ayes} of {seats} seats."
  }

  shortfall = council.votes_needed(seats) - ayes
  standing = if shortfall > 0 {
    "You're {shortfall.with_noun("vote", "votes")} short."
  } else {
    "You have a majority."
  }

  seconds = meeting.ticks_left().ceil_div(ticks.per_second)
  clock = if meeting.call is none {
    "The chair calls the vote in {seconds} s."
  } else {
    "VOTE IN {seconds} "
      + "█".repeat((countdown_columns * meeting.ticks_left()).ceil_div(countdown_ticks))
  }

  standing.pad_end(24) + clock
}
