// Shows the minutes: the latest few during a meeting, and all of them after it.
import extra/term_ui as ui
import extra/tui { Run }
import ./meeting { Meeting }
import ./minutes { Minute }
import ./palette
import ./score { Award }
import ./ticks

pub fn show_latest(meeting: Meeting) {
  ui.label("Minutes", style: palette.heading)
  ui.with_size((_, rows) => {
    for minute in minutes.of(meeting).last_items(rows) { show_minute(minute) }
  })
}

pub fn show_all(meeting: Meeting) {
  ui.row(height: :fill, () => {
    ui.panel("Roll call", width: :fill, padding: (1, 1), () => {
      for seat, councilor in meeting.councilors {
        style = if councilor.side is :proposal { palette.heading } else { palette.plain }
        ui.label(minutes.roll_call(meeting, seat), style: style)
      }
    })

    ui.panel("Minutes", width: :fixed(30), padding: (1, 0), () => {
      record = minutes.of(meeting)
      ui.scroll_list("minutes", record.size, follows_end: true, line => show_minute(record[line]))
    })
  })
}

// How a winning count's points were worked out.
pub fn show_points(award: Award, awards: [Award]) {
  steps = award.steps().with_noun("step", "steps")
  defeats = award.defeats.with_noun("defeat", "defeats")
  deductions = "{score.points_per_step} × {steps} - {score.points_per_defeat} × {defeats}"
  outcome = if award.balance() < 0 {
    "{award.balance()}, so {award.points()}"
  } else {
    "{award.points()}"
  }

  ui.label(
    " {award.shed.description()} is {steps} from the club's shed, {award.club_shed.description()}."
  )
  ui.label(
    " {score.full_points} - {deductions} = {outcome} points. Score {score.total(awards)}.",
    style: palette.heading,
  )
}

fn show_minute(minute: Minute) {
  ui.styled_text([
    Run { text: "{ticks.clock(minute.tick)} ", style: palette.muted },
    Run {
      text: minute.text,
      style: if minute.is_desertion { palette.desertion } else { palette.plain },
    },
  ])
}
