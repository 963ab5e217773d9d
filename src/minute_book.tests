// These tests compare the screen with notes that are taken from the spec alone.
import extra/tui { Frame }
import ./agenda { Stage, stages }
import ./council { Side }
import ./rendering { Scene, render_once }
import ./sheds { Shed }
import ./watching { award_at, gap, opened, style_of, wander }

// A clerk sees where everyone stands, and works out the sides without the meeting's own record.
type Clerk { sides: List<Side>, desertions: List<List<Text>>, notes: List<Text> = [] }

fn Clerk.new(seats: Size) -> Clerk {
  Clerk { sides: List.filled(seats, Side.undecided), desertions: List.filled(seats, List<Text>()) }
}

fn Clerk.watch(edit self, played: Meeting) {
  time = ticks.clock(played.now)
  for seat, councilor in played.councilors {
    name = council.names[seat]
    lead = gap(councilor.ideal, played.amendment.shed) - gap(councilor.ideal, played.proposal.shed)
    if lead > 0 {
      if @sides[seat] != :proposal { @notes.push("{time} {name} joins") }
      @sides[seat] = :proposal
    } else if lead < 0 {
      if @sides[seat] == :undecided { @notes.push("{time} {name} opposes") }
      if @sides[seat] == :proposal {
        @notes.push("{time} {name} deserts")
        @desertions[seat].push(time)
      }

      @sides[seat] = :amendment
    }
  }

  if played.now == 1200 { @notes.push("1:00.0 Time called") }
  if played.now == 1300 {
    is_carried = 2 * @sides.count(side => side == :proposal) > @sides.size
    @notes.push(if is_carried { "1:05.0 Motion carried" } else { "1:05.0 Motion lost" })
  }
}

table vote_and_record(side: Side) -> (Str, Str) {
  :proposal  => ("Aye", "never deserted")
  :amendment => ("No ", "never persuaded")
  :undecided => ("-  ", "could not decide")
}

fn Clerk.roll(self) -> List<Text> {
  List.filled_by(@sides.size, seat => {
    (vote, clean_record) = vote_and_record(@sides[seat])
    conduct = match @desertions[seat] {
      [] => "{clean_record}"
      [time] => "deserted at {time}"
      [.., time] => "deserted {@desertions[seat].size} times, last at {time}"
    }

    "{vote} {council.names[seat].pad_end(6)} {conduct}"
  })
}

// Plays until the chair's vote is counted, and calls `look` after each tick.
fn attend(stage: Stage, seed: Int, look: fn(Meeting, Clerk)) {
  var played = opened(stage, seed), clerk = Clerk(stage.seats)
  clerk.watch(played)
  look(played, clerk)
  while played.verdict is none {
    wander(edit played)
    clerk.watch(played)
    look(played, clerk)
  }
}

// The room that the page leaves for the two panels.
const book_size = (80, 21)
const minutes_per_page = 19

fn book_after(edit session: ui.Session, keys: Str, played: Meeting) -> Frame {
  var book = Scene.all_minutes(played)
  _ = book.render(edit session)
  session.send_keys(keys)
  book.render(edit session)
}

type Panel = roll_call | minutes

fn lines_in(frame: Frame, panel: Panel) -> List<Text> {
  part = if panel is :roll_call { 1 } else { 3 }
  text = frame.text().replace("┃", "│")  // The scroll bar ends a line, as a border does.
  lines = text.lines().filter_map(line => line.split_text("│").get(part))
  lines.map(line => "{line.trim()}").filter(line => not line.is_empty())
}

test "the roll call has everyone's own vote and desertions" {
  attend(each(stages), each(0..4), (played, clerk) => if played.verdict is not none {
    var session = ui.Session.new(book_size)
    frame = book_after(edit session, "", played)
    expect lines_in(frame, :roll_call) == clerk.roll()
    for line in clerk.roll() {
      expect style_of(frame, line)?.bold == line.starts_with("Aye")
    }
  })
}

test "scrolling up through the minutes shows every entry, in order" {
  attend(each(stages), each(0..4), (played, clerk) => if played.verdict is not none {
    // Otherwise there would be nothing to scroll, or a seat whose desertion wasn't tried.
    expect clerk.notes.size > minutes_per_page
    expect clerk.desertions.all(times => not times.is_empty())

    var session = ui.Session.new(book_size)
    var lines = lines_in(book_after(edit session, "", played), :minutes)
    for _ in minutes_per_page..clerk.notes.size {
      lines.insert(0, lines_in(book_after(edit session, "\x1b[A", played), :minutes)[0])
    }

    expect lines == clerk.notes
  })
}

test "during a meeting the latest entries are shown, and only desertions stand out" {
  attend(each(stages), 1, (played, clerk) => if played.now % 20 == 0 {
    frame = render_once(:latest_minutes(played), (22, 10))
    latest = clerk.notes.last_items(9)
    expect frame.text().trim().lines().join("\n") == "Minutes\n" + latest.join("\n")
    for note in latest {
      words = note.cut(' ').1 else panic("a note starts with its time")
      expect (style_of(frame, words) == palette.desertion) == words.ends_with("deserts")
    }
  })
}

fn working_for(award: Award) -> List<Text> {
  frame = render_once(:points(award, [award_at(0), award]), (80, 2))
  frame.text().lines().map(line => "{line.trim()}")
}

test "the points are worked out in full" {
  expect working_for(award_at(7, defeats: 2)) == [
    "26 bikes, £3,000 is 7 steps from the club's shed, 40 bikes, £3,000.",
    "100 - 5 × 7 steps - 10 × 2 defeats = 45 points. Score 145.",
  ]

  expect working_for(award_at(21, defeats: 1))[1]
    == "100 - 5 × 21 steps - 10 × 1 defeat = -15, so 0 points. Score 100."
}

test "the working fits on the page" (shed: Shed, club_shed: Shed, defeats: u16) {
  expect not working_for(Award { shed, club_shed, defeats }).any(line => line.contains("…"))
}
