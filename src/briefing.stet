// The screen before a meeting: the agenda so far, the next rival, and how to play.
import extra/term_ui as ui
import extra/tui { Run }
import ./agenda { StageNumber }
import ./council
import ./legend { Marker }
import ./palette
import ./score { Award }
import ./sheds { Shed }

pub fn show(current: StageNumber, club_shed: Shed, awards: [Award]) {
  ui.column(height: :fill, gap: 1, padding: (2, 0), () => {
    ui.column(() => progress(current, awards))

    stage = agenda.stages[current]
    ui.label("Opposing you is {stage.rival}, {stage.reputation}.", style: palette.heading)
    ui.column(() => explain_map(club_shed))
    ui.text(
      "Councilors back whichever shed is nearer. Watch the {Marker.aim.symbol}, and go where most "
        + "of them will be nearer to you. Space calls the vote, which is counted five seconds "
        + "later. The amendment won't wait, so keep dodging until then."
    )
  })
}

fn progress(current: StageNumber, awards: [Award]) {
  for number, stage in agenda.stages {
    mark = if number < current { "✓" } else if number == current { ">" } else { " " }
    target = "{council.votes_needed(stage.seats)} of {stage.seats} seats to win"
    points = if number < current { "{awards[number].points()} points" } else { "" }
    style = if number == current { palette.heading } else { palette.muted }
    ui.label(
      "{mark}  {number + 1}. {stage.body.pad_end(26)}{target.pad_end(22)}{points.pad_start(10)}",
      style: style,
    )
  }
}

fn explain_map(club_shed: Shed) {
  explain(Marker.proposal.badge(), "Your proposal. Steer it with the arrows, WASD or hjkl.")
  explain(Marker.amendment.badge(), "The amendment, which is no faster than you are.")
  explain(Marker.aim.badge(), "Where the amendment is heading. It stops there to redraft.")
  explain(legend.councilor(0, :proposal), "A supporter. The dotted ground is nearer to you.")
  explain(legend.councilor(1, :amendment), "An opponent. In a tie, nobody changes sides.")
  explain(
    legend.councilor(2, :proposal, drift: :bigger),
    "Swayed by the speech, and about to drift that way.",
  )
  explain(
    Marker.club.badge(),
    "The Cycling Club wants {club_shed.description()}. A win earns 100 points, less 5",
  )
  ui.label("   a step from there and 10 a defeat in that committee, but never below 0.")
  explain(
    Run { text: "f ", style: palette.heading },
    "Take the floor, twice a committee. The next speech is yours, and draws",
  )
  ui.label("   the half of the councilors who are nearest to you toward the {Marker.club.symbol}.")
}

fn explain(take badge: Run, meaning: Str) { ui.styled_text([badge, Run { text: " {meaning}" }]) }
