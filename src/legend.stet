// What each thing on the map looks like, and who gets which half of a square. The map, the side
// panel and the briefing all take their symbols from here.
import extra/tui { Run, Style }
import ./council { Seat, Side }
import ./palette
import ./sheds { Direction }

// The sheds that are marked, in the order of their right to a square.
pub table Marker | symbol: Str | style: Style {
  proposal       | "@@"        | palette.proposal
  amendment      | "##"        | palette.amendment
  aim            | "><"        | palette.aim
  club           | "()"        | palette.club
}

pub fn Marker.badge(self) -> Run { Run { text: @symbol, style: @style } }

// Which of a square's two columns a marker is drawn in.
pub table Share | from: Size | until: Size {
  whole         | 0          | 2
  left_half     | 0          | 1
  right_half    | 1          | 2
  nothing       | 0          | 0
}

// A marker's share, given how many others on its square are ahead of it and behind it. The first
// has the right half. The left goes to a councilor, or else to the second, or else to the first
// too.
pub table share_of(ahead: Int, behind: Int, has_councilor: Bool) -> Share {
  0 | 0 | false => :whole
  0 | _ | _     => :right_half
  1 | _ | false => :left_half
  _ | _ | _     => :nothing
}

// A councilor in half a square. A supporter's initial is a capital.
pub fn initial(seat: Seat, side: Side) -> Run {
  letter = council.names[seat].first_bytes(1)
  Run {
    text: if side is :proposal { letter } else { letter.lower_ascii() },
    style: palette.badge(side),
  }
}

// A councilor who has a square to themselves.
pub fn councilor(seat: Seat, side: Side, drift: Direction? = none) -> Run {
  var badge = initial(seat, side)
  badge.text.add(if drift is some(direction) { arrow(direction) } else { sign(side) })
  badge
}

table sign(side: Side) -> Str {
  :proposal  => "+"
  :amendment => "-"
  :undecided => "?"
}

pub table arrow(direction: Direction) -> Str {
  :smaller => "←"
  :bigger  => "→"
  :cheaper => "↓"
  :dearer  => "↑"
}

pub table texture(side: Side) -> Str {
  :proposal  => "· "
  :amendment => "  "
  :undecided => "= "
}
