import ./agenda { stages }
import ./staging { asleep, eager, three_in_a_row }
import ./watching { club_shed, gap, opened, style_of, wander }

fn cheapest(size: sheds.SizeStep) -> Shed { Shed { size, cost: 0 } }

// Everyone stands on the bottom row, with councilors at sizes 0, 4 and 8.
fn meeting_with(
  proposal: sheds.SizeStep,
  amendment: sheds.SizeStep,
  club: Shed = club_shed,
) -> Meeting {
  three_in_a_row([0, 4, 8], proposal, amendment, cost: 0, club: club, tactics: eager)
}

fn frame_of(meeting: Meeting) -> Frame {
  var frame = Frame.new((columns, rows))
  draw(edit frame, meeting)
  frame
}

fn drawn(meeting: Meeting) -> List<Text> {
  frame_of(meeting).text().lines().map(line => "{line.trim()}")
}

test "sides, territory and a speech's pull can be read without color" {
  expect drawn(meeting_with(2, 6))[16] == "£500┤A+· @@· b?  ##  c→"
  expect drawn(meeting_with(6, 2))[16].starts_with("£500┤a-  ##  b?· @@· C→· ")
}

test "a shared square shows both of its occupants" {
  expect drawn(meeting_with(0, 8))[16] == "£500┤A@· · · b?      c#"
  expect drawn(meeting_with(2, 2))[16].starts_with("£500┤a?= #@= b?")
}

test "the rival's aim is marked" {
  var meeting = meeting_with(10, 20)
  meeting.tick(none)
  expect drawn(meeting)[16].contains("C→><@@")
  expect style_of(frame_of(meeting), "><") == palette.aim
}

test "the rival's aim stays marked when a councilor or the proposal is on it" {
  var meeting = meeting_with(9, 20)
  meeting.tick(none)
  expect meeting.rival.aim == cheapest(8) and drawn(meeting)[16].contains("C<@@")

  meeting = meeting_with(10, 20)
  meeting.tick(:smaller)
  expect meeting.rival.aim == cheapest(9) and drawn(meeting)[16].contains("C→>@")
}

test "the club's shed is marked, and is last in line for a shared square" {
  (proposal, amendment, club, row) = each(
    (2, 6, 1, "A+()@@· b?  ##  c→"),
    (2, 6, 2, "A+· (@· b?  ##  c→"),
    (2, 6, 6, "A+· @@· b?  (#  c→"),
    (2, 6, 8, "A+· @@· b?  ##  c)"),
    (0, 8, 0, "A@· · · b?      c#"),
    (0, 8, 8, "A@· · · b?      c#"),
    (2, 2, 2, "a?= #@= b?= = = c→"),
  )

  expect drawn(meeting_with(proposal, amendment, cheapest(club)))[16].starts_with("£500┤{row}")
}

test "the club's shed shares a square with the aim, unless the proposal is there too" {
  (step, squares) = each((Direction.bigger, "C→(<"), (Direction.smaller, "C→>@"))
  var meeting = meeting_with(10, 20, cheapest(9))
  meeting.tick(step)
  expect drawn(meeting)[16].contains(squares)
}

test "cost rises up the page, and size grows to the right" {
  lines = drawn(meeting_with(2, 6))
  for quarter, label in ["£8,500┤", "£6,500┤", "£4,500┤", "£2,500┤", "£500┤"] {
    expect lines[4 * quarter].starts_with(label)
  }

  expect lines[18] == "bicycles  10        20        30        40        50"
}

// The map's characters by row and column, without its axes.
fn cells(meeting: Meeting) -> List<List<Char>> {
  lines = frame_of(meeting).text().lines().first_items(17)
  lines.map(line => copy line.pad_end(57).char_list()[7..])
}

// The column and row of the first character on the map that's wanted.
fn find_cell(meeting: Meeting, is_wanted: fn(Char) -> Bool) -> (Int, Int) {
  for row, line in cells(meeting) {
    if line.find_where(is_wanted) is some(column) { return (column, row) }
  }

  panic("it isn't on the map")
}

test "a councilor drifts across the screen the way that their arrow points" {
  councilors =
    [(12, 8), (5, 8), (19, 8)].map(((size, cost)) => { Councilor { ideal: Shed { size, cost } } })

  var arrows = Set<Char>()
  for speech_seed in 0..30 {
    var meeting =
      Meeting(councilors, cheapest(0), cheapest(24), club_shed, asleep, u64(speech_seed))
    (arrow_column, row) = find_cell(meeting, char => char is '←' | '→' | '↑' | '↓')
    column = arrow_column - 1
    (letter, shown) = (cells(meeting)[row][column], cells(meeting)[row][arrow_column])
    for _ in 0..100 { meeting.tick(none) }
    (new_column, new_row) = find_cell(meeting, char => char.lower_ascii() == letter.lower_ascii())
    expect (new_column - column, new_row - row) == match shown {
      '←' => (-6, 0)
      '→' => (6, 0)
      '↑' => (0, -3)
      else => (0, 3)
    }

    arrows.add(shown)
  }

  expect arrows.size == 4
}

// Cobb is the one whom the first speech sways, toward a bigger shed.
fn cobb_after(ticks: Int, birch: sheds.SizeStep, cobb: sheds.SizeStep) -> Text {
  var meeting = three_in_a_row([0, birch, cobb], proposal: 2, amendment: 6, cost: 0)
  for _ in 0..ticks { meeting.tick(none) }
  "c{drawn(meeting)[16].cut('c').1?.char_list().first() else panic("Cobb isn't on the map")}"
}

test "a councilor with no room to drift has no arrow" {
  expect cobb_after(0, birch: 12, cobb: 10) == "c→"
  expect cobb_after(0, birch: 11, cobb: 10) == "c-"
  expect cobb_after(0, birch: 12, cobb: 24) == "c-"
}

test "an arrow goes with the last drift" {
  expect cobb_after(99, birch: 4, cobb: 10) == "c→"
  expect cobb_after(100, birch: 4, cobb: 10) == "c-"
}

test "a speech that the count will cut off puts no arrow on the map" {
  var meeting = meeting_with(2, 6)
  for _ in 0..20 { meeting.tick(none) }
  meeting.call_vote()
  while meeting.speech.began == 0 { meeting.tick(none) }
  expect not cells(meeting).any(line => line.any(char => char is '←' | '→' | '↑' | '↓'))
}

// Plays on until the next speaker or the count, and returns the way that each councilor first goes.
fn foreseen_arrows(meeting: Meeting) -> Map<council.Seat, Text> {
  var later = copy meeting, arrows = Map<council.Seat, Text>()
  while later.verdict is none and later.speech.began == meeting.speech.began {
    later.tick(none)
    for seat, councilor in meeting.councilors {
      (from, to) = (councilor.ideal, later.councilors[seat].ideal)
      if from == to or arrows.has(seat) { continue }
      arrows[seat] = match (to.size - from.size, to.cost - from.cost) {
        (-1, 0) => "←"
        (1, 0) => "→"
        (0, 1) => "↑"
        else => "↓"
      }
    }
  }

  arrows
}

// What README.md's legend puts on a square.
fn legend_for(shed: Shed, meeting: Meeting, arrows: Map<council.Seat, Text>) -> Text {
  (proposal, amendment) = (meeting.proposal.shed, meeting.amendment.shed)
  if meeting.councilors.find_where(councilor => councilor.ideal == shed) is some(seat) {
    side = meeting.councilors[seat].side
    letters = if side is :proposal { "ABCDEFGHIJKLMNO" } else { "abcdefghijklmno" }
    letter = letters[seat..seat + 1]
    if shed == proposal { return "{letter}@" }
    if shed == amendment { return "{letter}#" }
    if shed == meeting.rival.aim { return "{letter}<" }
    if shed == meeting.club_shed { return "{letter})" }
    if arrows.get(seat) is some(way) { return "{letter}{way}" }
    return match side {
      :proposal => "{letter}+"
      :amendment => "{letter}-"
      :undecided => "{letter}?"
    }
  }

  is_clubs = shed == meeting.club_shed
  if shed == proposal {
    if shed == amendment { return "#@" }
    return if shed == meeting.rival.aim { ">@" } else if is_clubs { "(@" } else { "@@" }
  }

  if shed == amendment {
    return if is_clubs { "(#" } else { "##" }
  }

  if shed == meeting.rival.aim {
    return if is_clubs { "(<" } else { "><" }
  }

  if is_clubs { return "()" }
  lead = gap(shed, amendment) - gap(shed, proposal)
  if lead > 0 { "· " } else if lead == 0 { "= " } else { "  " }
}

fn expect_legend(played: Meeting) {
  arrows = foreseen_arrows(played)
  for row, line in cells(played) {
    expected = List.filled_by(25, size => legend_for(Shed { size, cost: 16 - row }, played, arrows))
    expect line.map(char => "{char}").join("") == expected.join("")
  }
}

// The rival is proved to use only positions and sides, so the map has to show all of those.
test "all through a meeting, every square shows what the legend says" {
  var played = opened(each(stages), each(0..2))
  while played.verdict is none {
    expect_legend(played)
    for _ in 0..13 { wander(edit played) }
  }
}

test "whenever the vote is called, the arrows are exactly the drifts to come" (
  stage: agenda.StageNumber,
  council_seed: Int,
  call_at: u8,
  look_at: u8,
) {
  var played = opened(stages[stage], council_seed)
  for now in 0..look_at {
    if now == call_at { played.call_vote() }
    wander(edit played)
  }

  expect_legend(played)
}

test "in the player's speeches too, the arrows are exactly the drifts to come" {
  var played = opened(each(stages), each(0..2))
  call_at = each(95, 105, 230)
  while played.verdict is none {
    played.ask_for_floor()
    if played.now == call_at { played.call_vote() }
    if played.speech.speaker is :player(_) and played.now % 10 == 0 { expect_legend(played) }
    wander(edit played)
  }

  expect not played.floor.taken_at.is_empty()
}

// For each thing that's on this square, the characters by which a player would know it.
fn signs_on(shed: Shed, meeting: Meeting) -> List<Text> {
  var signs = List<Text>()
  if shed == meeting.proposal.shed { signs.push("@") }
  if shed == meeting.amendment.shed {
    signs.push("#")
  } else if shed == meeting.rival.aim {
    signs.push("><")
  }

  if shed == meeting.club_shed { signs.push("()") }
  for seat, councilor in meeting.councilors {
    if councilor.ideal == shed { signs.push(["Aa", "Bb", "Cc"][seat]) }
  }

  signs
}

type Nook = Int where 0 <= it < 4

test "in a crowded corner, nothing on a square is hidden while it has a half to spare" (
  proposal: (Nook, Nook),
  amendment: (Nook, Nook),
  club: (Nook, Nook),
  steps: [Direction?; 12],
) {
  councilors = [0, 1, 2].map(at => Councilor { ideal: Shed { size: at, cost: at } })
  var meeting = Meeting(
    councilors,
    Shed { size: proposal.0, cost: proposal.1 },
    Shed { size: amendment.0, cost: amendment.1 },
    Shed { size: club.0, cost: club.1 },
    eager,
    seed: 42,
  )

  for step in steps {
    meeting.tick(step)
    map = cells(meeting)
    for shed in sheds.all {
      square = map[16 - shed.cost][2 * shed.size..2 * shed.size + 2]
      signs = signs_on(shed, meeting)
      expect signs.count(sign => square.any(char => sign.char_list().has(char)))
        == min(signs.size, 2)
    }
  }
}

test "the ground and each councilor wear the color of their side" {
  frame = frame_of(meeting_with(2, 6))
  expect style_of(frame, "· ") == palette.ground(:proposal)
  expect style_of(frame, "= ") == palette.ground(:undecided)
  expect style_of(frame, "A+") == palette.badge(:proposal)
  expect style_of(frame, "b?") == palette.badge(:undecided)
  expect style_of(frame, "c→") == palette.badge(:amendment)
}

test "each marker wears its own color, in a whole square or in half of one" {
  (proposal, amendment, club) = each((2, 6, 1), (2, 6, 2), (2, 6, 6), (2, 2, 1), (0, 4, 8))
  frame = frame_of(meeting_with(proposal, amendment, cheapest(club)))
  expect style_of(frame, "@") == palette.proposal and style_of(frame, "#") == palette.amendment
  expect (style_of(frame, "(") else style_of(frame, ")")) == palette.club
}
