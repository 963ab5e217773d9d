// Which screen is shown, and what each key does.
import extra/term_ui as ui
import extra/tui { Key, Style }
import ./agenda
import ./app { App }
import ./briefing
import ./chamber
import ./finale
import ./minute_book
import ./palette
import ./sheds { Direction }
import ./ticks { Tick }

const page_columns = 80
const page_rows = 24

// A hold-up of half a second has to pause a meeting, and one of a fifth of a second mustn't.
const longest_hold_up = 350ms

table keys_for(direction: Direction) -> [Key; 3] {
  :smaller => [:left, :char('a'), :char('h')]
  :bigger  => [:right, :char('d'), :char('l')]
  :cheaper => [:down, :char('s'), :char('j')]
  :dearer  => [:up, :char('w'), :char('k')]
}

// A capital and its small letter are one key, so that Caps Lock makes no difference.
fn is_pressed(key: Key) -> Bool {
  ui.is_pressed(key) or (key is :char(letter) and ui.is_pressed(:char(letter.upper_ascii())))
}

fn fits_page(size: (Int, Int)) -> Bool { size.0 >= page_columns and size.1 >= page_rows }

// This runs several times for each key or tick, so the state only changes inside a handler.
// `terminal_size` is the size right now. The layout's lags behind it while the terminal is stalled.
pub fn show(edit app: App, terminal_size: (Int, Int)) {
  if is_pressed(:char('q')) {
    if app.shows_map() and fits_page(terminal_size) { app.ask_to_quit() } else { ui.quit() }
  }

  ui.with_size((columns, rows) => {
    if not fits_page((columns, rows)) {
      // The page holds the timer, so a meeting that can't be seen stands still.
      ui.text(
        "The council needs a room of {page_columns} by {page_rows}. Enlarge the terminal, or press q to quit."
      )
    } else {
      margins = ((columns - page_columns) / 2, (rows - page_rows) / 2)
      ui.column(padding: margins, () => {
        ui.column(width: :fixed(page_columns), height: :fixed(page_rows), () => page(edit app))
      })
    }
  })
}

fn page(edit app: App) {
  handle_events(edit app)

  title(agenda.stages[app.stage])
  match app.screen {
    :briefing => briefing.show(app.stage, app.meeting.club_shed, app.awards())
    :paused | :playing | :verdict => chamber.show(app.meeting, app.worth(), app.awards())
    :minutes => {
      minute_book.show_all(app.meeting)
      if app.is_carried() { minute_book.show_points(app.worth(), app.awards()) }
      chamber.status_line(app.meeting)
    }
    :finale => finale.show(app.meeting.proposal.shed, app.defeats, app.awards())
  }

  (help, style) = key_help(app)
  ui.label(help, style: style)
}

fn title(stage: agenda.Stage) {
  ui.row(padding: (1, 0), () => {
    ui.label("THE BICYCLE SHED VOTE", style: palette.heading)
    ui.spacer()
    ui.label("{stage.body}, against {stage.rival}")
  })
}

// q is read by `show`, since it works even when there's no room for the page.
fn handle_events(edit app: App) {
  if app.is_confirming_quit {
    read_answer_to_question(edit app)
  } else if app.screen is :playing {
    read_meeting_keys(edit app)
    run_clock(edit app)
  } else {
    read_keys_to_go_on(edit app)
  }
}

// Another q only asks again, since the player may still be holding it down.
fn read_answer_to_question(edit app: App) {
  if is_pressed(:char('y')) { ui.quit() }
  if is_pressed(:enter) { app.cancel_quit() }
}

fn read_keys_to_go_on(edit app: App) {
  if is_pressed(:enter) { app.proceed() }
  if app.offers_rematch() and is_pressed(:char('r')) { app.ask_for_rematch() }
}

fn read_meeting_keys(edit app: App) {
  for direction in Direction.all {
    for key in keys_for(direction) {
      if is_pressed(key) { app.steer(direction) }
    }
  }

  if is_pressed(:char(' ')) { app.call_vote() }
  if is_pressed(:char('f')) { app.ask_for_floor() }
  if is_pressed(:char('p')) { app.pause() }
}

fn run_clock(edit app: App) {
  if is_held_up(app.meeting.now) {
    app.pause()
  } else if ui.every("tick", ticks.length) {
    app.tick()
  }
}

// Each tick starts this timer again, under a new name, so it only runs out if the next is late.
// That's how a stalled terminal shows, since term_ui holds its timers for up to half a second while
// a frame waits to be drawn.
fn is_held_up(now: Tick) -> Bool { ui.after("held up at {now}", longest_hold_up) }

fn key_help(app: App) -> (Text, Style) {
  if app.is_confirming_quit {
    return (" Quit, and lose this game? y quit · Enter go back", palette.heading)
  }

  keys: Text = match app.screen {
    :briefing => "Enter open the meeting"
    :paused => "PAUSED · Enter resume"
    :playing => {
      call = if app.meeting.call is none { " · Space call the vote" } else { "" }
      floor = if app.meeting.can_ask_for_floor() { " · f take the floor" } else { "" }
      "Arrows steer{call}{floor} · p pause"
    }
    :verdict => "Enter read the minutes"
    :minutes if app.is_carried() => "Up and Down scroll · Enter go on"
    :minutes => "Up and Down scroll · Enter new council · r same council"
    :finale => "Enter play again"
  }

  (" {keys} · q quit", palette.muted)
}
