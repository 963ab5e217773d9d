// How tests draw the game, or a part of it, with no terminal.
import extra/term_ui as ui
import extra/tui { Frame }
import ./app { App }
import ./chamber
import ./finale
import ./meeting { Meeting }
import ./minute_book
import ./score { Award }
import ./sheds { Shed }
import ./view

// What to draw. A closure wouldn't do, since the `with` in `render` wouldn't apply to it.
pub type Scene =
  | game(App)
  | chamber(Meeting)
  | latest_minutes(Meeting)
  | all_minutes(Meeting)
  | points(Award, List<Award>)
  | finale(Shed, defeats: Size, List<Award>)

// The keys and the time that the session has been given take effect here.
pub fn Scene.render(edit self, edit session: ui.Session) -> Frame {
  session.render((edit provider) => with ui.View = edit provider {
    match edit self {
      :game(app) => ui.with_size((columns, rows) => view.show(edit app, (columns, rows)))
      :chamber(meeting) => chamber.show(meeting, Award.of(meeting, 0), [])
      :latest_minutes(meeting) => minute_book.show_latest(meeting)
      :all_minutes(meeting) => minute_book.show_all(meeting)
      :points(award, awards) => minute_book.show_points(award, awards)
      :finale(shed, defeats, awards) => finale.show(shed, defeats, awards)
    }
  })
}

pub fn render_once(take scene: Scene, size: (Int, Int)) -> Frame {
  var session = ui.Session.new(size)
  scene.render(edit session)
}
