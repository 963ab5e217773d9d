// Small meetings that tests set up by hand.
import ./council { Councilor }
import ./meeting { Meeting, SpeechCount }
import ./rival { Tactics }
import ./sheds { CostStep, Shed, SizeStep }
import ./watching { club_shed }

// A rival that never stirs, and one that never stops to redraft.
pub const asleep = Tactics { standoff: 1, redraft_ticks: 10_000 }
pub const eager = Tactics { standoff: 1, redraft_ticks: 0 }

// Abbott, Birch, Cobb and the two motions stand on one row, at these sizes. Unless they're placed
// elsewhere, Abbott is in favor, Cobb is opposed, and Birch is undecided, midway between the
// motions. With seed 42, the first speech sways only Cobb, toward a bigger shed.
pub fn three_in_a_row(
  sizes: [SizeStep; 3] = [2, 10, 20],
  proposal: SizeStep = 6,
  amendment: SizeStep = 14,
  cost: CostStep = 8,
  club: Shed = club_shed,
  tactics: Tactics = asleep,
  seed: u64 = 42,
  speeches_left: SpeechCount = 2,
) -> Meeting {
  Meeting(
    sizes.map(size => Councilor { ideal: Shed { size, cost } }),
    Shed { size: proposal, cost },
    Shed { size: amendment, cost },
    club,
    tactics,
    seed,
    speeches_left,
  )
}
