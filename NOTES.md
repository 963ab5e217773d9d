# Notes

## Open questions
None.

## Rules that must always hold
1. Every councilor backs whichever of my proposal and the amendment is nearer. In a tie, they stay
   on the side that they were on.
2. I win exactly when more than half of all the seats back me at the count.
3. The amendment never moves faster than I can, and neither of us leaves the map.
4. My opponent knows nothing that I can't see on the map.
5. Once the vote is called, the count comes after the whole countdown, no sooner and no later, and
   nothing changes after it.
6. The minutes name everyone who deserted me, with the time, and nobody who didn't.
7. Caps Lock makes no difference to the game.
8. However I mix my keys, my proposal moves five squares a second at most.
9. I can steer from the opening of a meeting until its count, unless it's paused, I'm being asked
   whether to quit, or the terminal is too small to show it.
10. My score is exactly the sum of what each committee earned at its winning count, and that is what
    "Worth" showed at the count.
11. I never make more than two speeches to one committee, however often it meets.
12. My speech moves only those whom it swayed, and each drift takes them one step nearer the club's
    shed.
13. A rematch opens with the councilors, my proposal and the amendment on the squares where the lost
    meeting opened, and with everyone on the same side as then.
14. A defeat costs the same 10 points, whether I go on by r or by Enter.
15. While the map is showing, no single key but Ctrl-C ends my game.
16. I never spend a speech that doesn't land by the count.
17. In every committee, the rival keeps the distance and the redrafting time that are given below.

## Other rules
- Only the count decides. A majority may be lost during the countdown and won back, and the vote may
  be called without one.
- A councilor who starts in a tie is undecided until it breaks, and their seat counts toward the
  total.
- A meeting has one amendment.
- The chair calls the vote after a minute.
- Nearness is straight-line distance in squares. A square is 2 bicycles wide and £500 tall.
- The speed limit is five squares a second, with no diagonal steps. Keys that come faster wait their
  turn. A later key along the same axis takes the earlier one's place in the line, so neither axis
  can shut the other out. A pause drops those that are waiting.
- The two motions can share a square, which is a tie for everyone.
- A square shows two things at most: a councilor first, then the proposal, the amendment, the aim
  and the club's shed. An aim that the amendment has reached takes no room. A councilor who shares a
  square has no arrow or sign. The side panel gives all four sheds.
- The rival aims at least 6, 5, 4, 4 and 2 squares from the proposal in the five committees, and
  redrafts for 3.5, 2.5, 1.8, 1.4 and 0.9 seconds. Of equally good aims, it takes the shortest walk.
- A vote that has been called can't be withdrawn. Speeches and the rival carry on until the count.
- A speech lands after four seconds, and moves those whom it swayed by up to three squares. They
  stop at the edge of the map, and never share a square with a colleague. A councilor's speech sways
  half of its listeners, rounded down.
- My speech sways half of all the councilors, rounded down: those nearest my proposal as I begin, on
  whichever side. A tie goes to the earlier name. They drift toward the club's shed, the nearest to
  me first, along the axis with farther to go (size, if equal), and stop on reaching it.
- A speech has landed at its first drift. Mine is spent even if the count cuts off its other two,
  or if nobody whom it swayed is free to move.
- A request for the floor survives a pause. During a pause, with a request waiting or with no speech
  left, f does nothing.
- The club's shed is drawn from the seed, 8 to 12 steps from 26 bikes, £4,500, and afresh on playing
  again, so it may come up twice running. The rival takes no account of it.
- `--club` takes any square, written in plain digits with one comma, as in `40,3000`.
- The club's shed makes no difference to a seed's councils or, until I speak, to its speeches.
- A committee that carries earns 100 points, less 5 for each step from the club's shed and 10 for
  each defeat in that committee, and never below 0. They join the score at the count. A defeat comes
  off "Worth" from the next meeting.
- The next committee opens with my proposal at the shed just carried. After a defeat, it opens where
  the lost meeting opened. Playing again starts everything over.
- The club makes me its life president from 400 points, and sends a card from 250.
- An arrow shows a councilor's next drift in the current speech. There's none if the edge, a
  colleague or the count will stop them first.
- The minutes round a time down to a tenth of a second.
- A defeat repeats the same committee, as often as it takes. On its minutes, Enter brings a new
  council and r a rematch. Both lead to the briefing, and the ending counts the defeat either way.
  On every other screen, r does nothing and isn't offered. Nothing is saved.
- A rematch is of the meeting that I've just lost, with fresh minutes. The same keys at the same
  moments play it the same way, so long as I have the speeches left, since it gives none back. It
  uses up no council of the seed: the next is the one that would have come had the first try ended
  as the rematch did.
- The question before quitting drops the steps that are waiting, as a pause does. If the terminal
  becomes too small, the question waits behind that message, where y and Enter do nothing.
- A meeting stands still while the terminal is too small to show it, or the game is suspended
  by Ctrl-Z, and then runs on by itself.
- Any other hold-up pauses a meeting, as by p, once 0.35 seconds go by without a tick. A shorter one
  slows its clock for both sides, and no tick is left out. Keys that I press while the terminal is
  stalled count once it takes output again, so an Enter among them resumes the meeting.
- Without color, an undecided councilor looks like an opponent in the tally, and on the map
  whenever their `?` is covered. Neither counts for the proposal.
