# Notes

## Rules that must always hold
1. Every councilor backs whichever of my proposal and the amendment is nearer. In a tie, they stay
   on the side that they were on.
2. I win exactly when more than half of all the seats back me at the count.
3. The amendment never moves faster than I can, and neither of us leaves the map.
4. My opponent knows nothing that I can't see on the map.
5. Once the vote is called, the count comes after the whole countdown, no sooner and no later, and
   nothing changes after it.
6. The minutes name everyone who deserted me, with the time, and nobody who didn't.
7. Caps Lock makes no difference to the game.
8. However I mix my keys, my proposal moves five squares a second at most.
9. I can steer from the opening of a meeting until its count, unless it's paused or the terminal is
   too small to show it.

## Other rules
- Only the count decides. A majority may be lost during the countdown and won back, and the vote may
  be called without one.
- A councilor who starts in a tie is undecided until it breaks, and their seat counts toward the
  total.
- A meeting has one amendment.
- The chair calls the vote after a minute.
- Nearness is straight-line distance in squares. A square is 2 bicycles wide and £500 tall.
- The speed limit is five squares a second, with no diagonal steps. Keys that come faster wait their
  turn. A later key along the same axis takes the earlier one's place in the line, so neither axis
  can shut the other out. A pause drops those that are waiting.
- The two motions can share a square, which is a tie for everyone.
- A square shows two things at most: a councilor first, then the proposal, the amendment and the
  aim. A councilor who shares one has no arrow or sign. The side panel gives all three sheds.
- The rival aims at least 6, 5, 4, 4 and 2 squares from the proposal in the five committees, and
  redrafts for 3.5, 2.5, 1.8, 1.4 and 0.9 seconds. Of equally good aims, it takes the shortest walk.
- A vote that has been called can't be withdrawn. Speeches and the rival carry on until the count.
- A speech lands after four seconds, and moves half of its listeners, rounded down, by up to three
  squares. They stop at the edge of the map, and never share a square with a colleague.
- An arrow shows a councilor's next drift in the current speech. There's none if the edge, a
  colleague or the count will stop them first.
- The minutes round a time down to a tenth of a second.
- A defeat repeats the same committee with a new council, as often as it takes. Nothing is saved.
- A meeting stands still while the terminal is too small to show it, or the game is suspended
  by Ctrl-Z. If the game can't keep up, as under a flood of keys that nobody could type, its clock
  slows for both sides, and no tick is left out.
- Without color, an undecided councilor looks like an opponent in the tally, and on the map
  whenever their `?` is covered. Neither counts for the proposal.
