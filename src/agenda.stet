// The bodies that have to approve the shed, in order. Each has a sharper rival than the last.
import random
import ./council
import ./meeting { Meeting, SpeechCount }
import ./rival { Tactics }
import ./sheds { Shed }

pub data Stage { body: Text, seats: Size, rival: Text, reputation: Text, tactics: Tactics }

pub const stages: List<Stage> = [
  Stage {
    body: "Shed Working Party",
    seats: 5,
    rival: "Mr Dimmock",
    reputation: "who has mislaid his glasses",
    tactics: Tactics { standoff: 6, redraft_ticks: 70 },
  },
  Stage {
    body: "Amenities Subcommittee",
    seats: 7,
    rival: "Miss Pargeter",
    reputation: "who has just one small suggestion",
    tactics: Tactics { standoff: 5, redraft_ticks: 50 },
  },
  Stage {
    body: "Planning Committee",
    seats: 9,
    rival: "Major Thwaite",
    reputation: "who favors a flanking attack",
    tactics: Tactics { standoff: 4, redraft_ticks: 36 },
  },
  Stage {
    body: "Finance Committee",
    seats: 12,
    rival: "Dr Quibell",
    reputation: "who knows that six-all is a defeat",
    tactics: Tactics { standoff: 4, redraft_ticks: 28 },
  },
  Stage {
    body: "Full Council",
    seats: 15,
    rival: "Dame Hilda",
    reputation: "who wrote the standing orders",
    tactics: Tactics { standoff: 2, redraft_ticks: 18 },
  },
]

pub type StageNumber = Int where 0 <= it < stages.size

// The proposal starts a game as nearly the grandest shed. The amendment starts each meeting on the
// middle ground.
pub const first_proposal = Shed { size: 23, cost: 15 }
const opening_amendment = Shed { size: 12, cost: 8 }

pub fn Stage.open_meeting(
  self,
  proposal: Shed,
  club_shed: Shed,
  speeches_left: SpeechCount,
  edit rng: random.Rng,
) -> Meeting {
  claim result.councilors.size == @seats and result.rival.tactics == @tactics
  claim result.now == 0 and result.call is none and result.club_shed == club_shed
  claim result.proposal.shed == proposal and result.amendment.shed == Shed { size: 12, cost: 8 }
  claim result.floor.speeches_left == speeches_left and result.floor.taken_at.is_empty()
  claim not result.floor.is_requested

  // Nobody has a side beforehand, so nobody can be minuted as deserting at the opening.
  claim every crossing in result.crossings { crossing.from is :undecided }

  councilors = council.convene(@seats, edit rng)
  Meeting(councilors, proposal, opening_amendment, club_shed, @tactics, rng.next(), speeches_left)
}
