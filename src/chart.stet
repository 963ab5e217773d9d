// Draws the map. Each square is two columns wide, so that what looks nearer is nearer.
import extra/tui { Frame }
import ./council { Councilor }
import ./legend { Marker, arrow }
import ./meeting { Meeting }
import ./palette
import ./sheds { Direction, Shed }

// The cost axis and its labels take the columns before this one.
const map_left = 7

pub const columns = map_left + 2 * sheds.size_count
pub const rows = sheds.cost_count + 2

pub fn draw(edit frame: Frame, meeting: Meeting) {
  draw_axes(edit frame)
  draw_ground(edit frame, meeting)

  marked = Marker.all.map(marker => square_of(marker, meeting))
  draw_markers(edit frame, marked, meeting.councilors)
  draw_councilors(edit frame, marked, meeting)
}

// An aim that the amendment has reached isn't marked.
fn square_of(marker: Marker, meeting: Meeting) -> Shed? {
  match marker {
    :proposal => meeting.proposal.shed
    :amendment => meeting.amendment.shed
    :aim if meeting.rival.aim == meeting.amendment.shed => none
    :aim => meeting.rival.aim
    :club => meeting.club_shed
  }
}

// `marked` has each marker's square, in the legend's order.
fn draw_markers(edit frame: Frame, marked: [Shed?], councilors: [Councilor]) {
  for rank, marker in Marker.all {
    shed = marked[rank] else continue
    share = legend.share_of(
      ahead: marked[..rank].count(square => square == shed),
      behind: marked[rank + 1..].count(square => square == shed),
      has_councilor: not council.is_vacant(councilors, shed),
    )

    symbol = marker.symbol[share.from..share.until]
    frame.put(column_of(shed) + share.from, row_of(shed), symbol, marker.style)
  }
}

fn draw_councilors(edit frame: Frame, marked: [Shed?], meeting: Meeting) {
  for seat, drift in meeting.drifts_to_come() {
    Councilor { ideal, side } = meeting.councilors[seat]
    is_alone = not marked.has(ideal)
    badge = if is_alone { legend.councilor(seat, side, drift) } else { legend.initial(seat, side) }
    frame.put(column_of(ideal), row_of(ideal), badge.text, badge.style)
  }
}

fn column_of(shed: Shed) -> Int { map_left + 2 * shed.size }

fn row_of(shed: Shed) -> Int { sheds.cost_count - 1 - shed.cost }

// A step in any direction goes across the screen the way that its arrow points.
pub proof fn arrows_point_the_way(shed: Shed, direction: Direction) {
  claim if shed.neighbor(direction) is some(next) {
    match (column_of(next) - column_of(shed), row_of(next) - row_of(shed)) {
      (-2, 0) => arrow(direction) == "←"
      (2, 0) => arrow(direction) == "→"
      (0, -1) => arrow(direction) == "↑"
      (0, 1) => arrow(direction) == "↓"
      else => false
    }
  }
}

// Shades each square by the side that a newcomer would take there.
fn draw_ground(edit frame: Frame, meeting: Meeting) {
  for shed in sheds.all {
    side = Councilor { ideal: shed }.side_given(meeting.proposal.shed, meeting.amendment.shed)
    frame.put(column_of(shed), row_of(shed), legend.texture(side), palette.ground(side))
  }
}

fn draw_axes(edit frame: Frame) {
  for cost in 0..sheds.cost_count {
    shed = Shed { size: 0, cost }
    label = if cost % 4 == 0 { "£{shed.pounds().with_commas()}┤" } else { "│" }
    frame.put(map_left - label.char_count(), row_of(shed), label, palette.muted)
  }

  axis_row = sheds.cost_count
  frame.put(map_left - 1, axis_row, "└" + "──".repeat(sheds.size_count), palette.muted)
  for size in 4..sheds.size_count by 5 {
    shed = Shed { size, cost: 0 }
    frame.put(column_of(shed), axis_row, "┬", palette.muted)
    frame.put(column_of(shed), axis_row + 1, "{shed.bicycles()}", palette.muted)
  }

  frame.put(map_left - 2, axis_row + 1, "bicycles", palette.muted)
}
