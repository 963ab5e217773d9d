// What each committee earns the player.
import ./meeting { Meeting }
import ./sheds { Shed }

pub const full_points = 100
pub const points_per_step = 5
pub const points_per_defeat = 10

pub type Points = Int where 0 <= it <= full_points

// A committee's vote for `shed`, after this many defeats in that committee.
pub data Award { shed: Shed, club_shed: Shed, defeats: Size }

// What this meeting would earn if it carried now.
pub fn Award.of(meeting: Meeting, defeats: Size) -> Award {
  Award { shed: meeting.proposal.shed, club_shed: meeting.club_shed, defeats }
}

// The rule for points, written apart from the code that it checks.
pub spec fn earned(shed: Shed, club_shed: Shed, defeats: Int) -> Int {
  steps = (shed.size - club_shed.size).abs() + (shed.cost - club_shed.cost).abs()
  max(100 - 5 * steps - 10 * defeats, 0)
}

pub fn Award.steps(self) -> Int { @shed.steps_to(@club_shed) }

// What's left of the full points, which may be less than nothing.
pub fn Award.balance(self) -> Int {
  full_points - points_per_step * @steps() - points_per_defeat * @defeats
}

pub fn Award.points(self) -> Points {
  claim result == earned(@shed, @club_shed, @defeats)

  // Only the club's own shed, at the first try, earns full points.
  claim (result == 100) == (@shed == @club_shed and @defeats == 0)

  max(@balance(), 0)
}

pub fn total(awards: [Award]) -> Int {
  claim result == awards.sum(award => earned(award.shed, award.club_shed, award.defeats))
  claim 0 <= result <= 100 * awards.size

  awards.sum(award => award.points())
}
