// How the players in tests dodge.
import ./meeting { Meeting }
import ./sheds { Shed }

// The nearest shed that would carry the vote once the amendment reaches its aim.
pub fn refuge(played: Meeting) -> Shed {
  here = played.proposal.shed
  winners = sheds.all.filter(shed => {
    ayes = played.councilors.count(
      councilor => councilor.side_given(shed, played.rival.aim) is :proposal
    )
    2 * ayes > played.councilors.size
  })

  winners.min_by(shed => here.steps_to(shed)) else here
}
