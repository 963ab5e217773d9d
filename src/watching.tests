// How tests play a busy meeting, and look at what's drawn.
import random
import extra/tui { Frame, Style }
import ./agenda { Stage }
import ./meeting { Meeting }
import ./score { Award }
import ./sheds { Shed }

// 40 bikes, £3,000.
pub const club_shed = Shed { size: 19, cost: 5 }

// A vote for a shed that's this many steps from the club's, toward the humblest one.
pub fn award_at(steps: Size, defeats: Size = 0) -> Award {
  var shed = club_shed
  for _ in 0..steps {
    shed = shed.neighbor(:smaller) else shed.neighbor(:cheaper) else panic("that's off the map")
  }

  Award { shed, club_shed, defeats }
}

pub fn opened(stage: Stage, seed: Int) -> Meeting {
  var rng = random.new(seed)
  stage.open_meeting(agenda.first_proposal, club_shed, meeting.speeches_per_committee, edit rng)
}

const corners = [
  Shed { size: 3, cost: 16 },
  Shed { size: 3, cost: 0 },
  Shed { size: 21, cost: 0 },
  Shed { size: 21, cost: 16 },
]

// Plays one tick as a player who tours the map, and so wins and loses councilors again and again.
pub fn wander(edit played: Meeting) {
  played.tick(played.proposal.shed.direction_to(corners[played.now / 80 % corners.size]))
}

// The style of the first run of cells that has this text in it.
pub fn style_of(frame: Frame, text: Str) -> Style? {
  frame.runs().flat_map(row => row).first_where(run => run.text.contains(text))?.style
}

// The square of the distance. It's the tests' own, so that a slip in the game's can't change both.
pub fn gap(a: Shed, b: Shed) -> Int { (a.size - b.size).pow(2) + (a.cost - b.cost).pow(2) }
