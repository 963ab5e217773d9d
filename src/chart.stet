// Draws the map. Each square is two columns wide, so that what looks nearer is nearer.
import extra/tui { Frame }
import ./council { Councilor, Seat, Side }
import ./meeting { Meeting }
import ./palette
import ./sheds { Direction, Shed }

// The cost axis and its labels take the columns before this one.
const map_left = 7

pub const columns = map_left + 2 * sheds.size_count
pub const rows = sheds.cost_count + 2

pub fn draw(edit frame: Frame, meeting: Meeting) {
  draw_axes(edit frame)
  draw_ground(edit frame, meeting)

  aim = meeting.rival.aim
  frame.put(column_of(aim), row_of(aim), "><", palette.aim)

  // Where two things share a square, each has a half. A councilor always keeps the left one.
  (proposal, amendment) = (meeting.proposal.shed, meeting.amendment.shed)
  frame.put(column_of(amendment), row_of(amendment), "##", palette.amendment)
  if proposal == amendment or proposal == aim {
    frame.put(column_of(proposal) + 1, row_of(proposal), "@", palette.proposal)
  } else {
    frame.put(column_of(proposal), row_of(proposal), "@@", palette.proposal)
  }

  draw_club(edit frame, meeting)
  for seat, drift in meeting.drifts_to_come() { draw_councilor(edit frame, meeting, seat, drift) }
}

// The club's shed is last in line. It leaves the right half to a motion or the aim, and gets
// nothing if two of those are there.
fn draw_club(edit frame: Frame, meeting: Meeting) {
  shed = meeting.club_shed
  has_proposal = shed == meeting.proposal.shed
  has_rival = shed == meeting.amendment.shed or shed == meeting.rival.aim
  if has_proposal and has_rival { return }

  symbol = if has_proposal or has_rival { "(" } else { "()" }
  frame.put(column_of(shed), row_of(shed), symbol, palette.club)
}

fn draw_councilor(edit frame: Frame, meeting: Meeting, seat: Seat, drift: Direction?) {
  Councilor { ideal, side } = meeting.councilors[seat]
  var badge = initial(seat, side)
  marked = [meeting.proposal.shed, meeting.amendment.shed, meeting.rival.aim, meeting.club_shed]
  if not marked.has(ideal) {
    badge.add(if drift is some(direction) { arrow(direction) } else { mark(side) })
  }

  frame.put(column_of(ideal), row_of(ideal), badge, palette.badge(side))
}

// A supporter's initial is a capital.
pub fn initial(seat: Seat, side: Side) -> Text {
  letter = council.names[seat].first_bytes(1)
  if side is :proposal { letter } else { letter.lower_ascii() }
}

table mark(side: Side) -> Str {
  :proposal  => "+"
  :amendment => "-"
  :undecided => "?"
}

table arrow(direction: Direction) -> Str {
  :smaller => "←"
  :bigger  => "→"
  :cheaper => "↓"
  :dearer  => "↑"
}

table texture(side: Side) -> Str {
  :proposal  => "· "
  :amendment => "  "
  :undecided => "= "
}

fn column_of(shed: Shed) -> Int { map_left + 2 * shed.size }

fn row_of(shed: Shed) -> Int { sheds.cost_count - 1 - shed.cost }

// A step in any direction goes across the screen the way that its arrow points.
pub proof fn arrows_point_the_way(shed: Shed, direction: Direction) {
  claim if shed.neighbor(direction) is some(next) {
    match (column_of(next) - column_of(shed), row_of(next) - row_of(shed)) {
      (-2, 0) => arrow(direction) == "←"
      (2, 0) => arrow(direction) == "→"
      (0, -1) => arrow(direction) == "↑"
      (0, 1) => arrow(direction) == "↓"
      else => false
    }
  }
}

// Shades each square by the side that a newcomer would take there.
fn draw_ground(edit frame: Frame, meeting: Meeting) {
  for shed in sheds.all {
    side = Councilor { ideal: shed }.side_given(meeting.proposal.shed, meeting.amendment.shed)
    frame.put(column_of(shed), row_of(shed), texture(side), palette.ground(side))
  }
}

fn draw_axes(edit frame: Frame) {
  for cost in 0..sheds.cost_count {
    shed = Shed { size: 0, cost }
    label = if cost % 4 == 0 { "£{shed.pounds().with_commas()}┤" } else { "│" }
    frame.put(map_left - label.char_count(), row_of(shed), label, palette.muted)
  }

  axis_row = sheds.cost_count
  frame.put(map_left - 1, axis_row, "└" + "──".repeat(sheds.size_count), palette.muted)
  for size in 4..sheds.size_count by 5 {
    shed = Shed { size, cost: 0 }
    frame.put(column_of(shed), axis_row, "┬", palette.muted)
    frame.put(column_of(shed), axis_row + 1, "{shed.bicycles()}", palette.muted)
  }

  frame.put(map_left - 2, axis_row + 1, "bicycles", palette.muted)
}
