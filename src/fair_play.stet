// The proof that the rival plays fair. It isn't part of the game, which never imports this module.
// It's written as an ordinary function because a claim can't make a call that changes a meeting.
import ./meeting { Meeting }
import ./sheds { Direction }

// Two meetings that look alike get the same move from the rival, whatever the player is pressing,
// and whichever shed the club wants.
pub fn rival_sees_only_the_map(
  take one: Meeting,
  take other: Meeting,
  one_step: Direction?,
  other_step: Direction?,
) -> Bool {
  // The fields are named, so that one that's added to a Councilor isn't taken to be visible.
  require one.verdict == other.verdict and one.councilors.size == other.councilors.size
  require every seat, councilor in one.councilors {
    councilor.ideal == other.councilors[seat].ideal
      and councilor.side == other.councilors[seat].side
  }

  require one.proposal.shed == other.proposal.shed
  require one.amendment == other.amendment and one.rival == other.rival

  claim result

  one.tick(one_step)
  other.tick(other_step)
  one.amendment == other.amendment and one.rival == other.rival
}
