// The proposal is blue and the amendment is orange, which most color-blind players can tell apart.
// Who supports the proposal is never shown by color alone.
import extra/tui { Style }
import ./council { Side }

pub const plain = Style {}
pub const muted = Style { dim: true }
pub const heading = Style { bold: true }
pub const desertion = Style { color: :numbered(202), bold: true }

// The part of the map that's nearer to a side's motion.
pub table ground(side: Side) -> Style {
  :proposal  => Style { color: :numbered(26), background: :numbered(17) }
  :amendment => Style { color: :numbered(208), background: :numbered(234) }
  :undecided => Style { color: :numbered(245), background: :numbered(237) }
}

// A councilor, or a banner.
pub table badge(side: Side) -> Style {
  :proposal  => Style { color: :numbered(16), background: :numbered(81), bold: true }
  :amendment => Style { color: :numbered(16), background: :numbered(214) }
  :undecided => Style { color: :numbered(16), background: :numbered(248) }
}

pub const proposal = Style { color: :numbered(21), background: :numbered(231), bold: true }
pub const amendment = Style { color: :numbered(231), background: :numbered(160), bold: true }
pub const aim = Style { color: :numbered(217), background: :numbered(52), bold: true }
pub const club = Style { color: :numbered(231), background: :numbered(28), bold: true }
