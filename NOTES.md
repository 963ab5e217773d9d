# Notes

## Rules that must always hold
1. Every councilor backs whichever of my proposal and the amendment is nearer. In a tie, they stay
   on the side that they were on.
2. I win exactly when more than half of all the seats back me at the count.
3. My proposal and the amendment have one speed limit, however I mix my keys: five squares a second,
   with no diagonal steps. Neither leaves the map.
4. I can steer from the opening of a meeting until its count, unless it's paused, I'm being asked
   whether to quit, or the terminal is too small to show it.
5. The rival knows nothing that I can't see on the map.
6. In the five committees, the rival aims at least 6, 5, 4, 4 and 2 squares from my proposal, and
   redrafts for 3.5, 2.5, 1.8, 1.4 and 0.9 seconds, at the opening and at every stop.
7. Once the vote is called, the count comes after the whole countdown, no sooner and no later, and
   nothing changes after it.
8. The minutes name everyone who deserted me, with the time, and nobody who didn't.
9. My score is exactly the sum of what each committee earned at its winning count, which is what
   "Worth" showed then: 100 points, less 5 for each step from the club's shed and 10 for each defeat
   in that committee, whether I went on by r or by Enter, and never below 0.
10. I never make more than two speeches to one committee, however often it meets, and I never spend
    one that doesn't land by the count.
11. My speech moves only those whom it swayed, and each drift takes them one step nearer the club's
    shed.
12. A rematch opens as the meeting that I've just lost did, with the councilors and both motions on
    the same squares, everyone on the same side, and fresh minutes. The same keys at the same
    moments play it the same way, so long as I have the speeches left. It uses up no council of the
    seed: the next is the one that would have come had the first try ended as the rematch did.
13. While the map is showing, no single key but Ctrl-C ends my game.
14. Caps Lock makes no difference to the game.

## Other rules
### The map
- A square is 2 bicycles wide and £500 tall. Nearness is straight-line distance in squares.
- A councilor who starts in a tie is undecided until it breaks, and their seat counts toward the
  total. The two motions can share a square, which is a tie for everyone.
- A square shows two things at most: a councilor first, then the proposal, the amendment, the aim
  and the club's shed. An aim that the amendment has reached takes no room. A councilor who shares a
  square has no arrow or sign. The side panel gives all four sheds.
- An arrow shows a councilor's next drift in the current speech. There's none if the edge, a
  colleague or the count will stop them first.
- Without color, an undecided councilor looks like an opponent in the tally, and on the map
  whenever their `?` is covered.

### Moving and voting
- Keys that come faster than the speed limit wait their turn. A later key along the same axis takes
  the earlier one's place in the line, so neither axis can shut the other out. A pause, or the
  question before quitting, drops those that are waiting.
- Of equally good aims, the rival takes the shortest walk. It takes no account of the club's shed.
- The vote may be called without a majority, and can't be withdrawn. Speeches and the rival carry on
  until the count.
- The minutes round a time down to a tenth of a second.

### Speeches
- A speech begins every 5.5 seconds. Those whom it swayed drift a square after 4, 4.5 and 5 seconds,
  unless the edge of the map or a colleague is in the way. It has landed at the first of those.
- A councilor's speech sways half of its listeners, rounded down.
- Mine sways half of all the councilors, rounded down, on whichever side. A tie for nearest goes to
  the earlier name. They drift in order, the nearest to me first, along the axis with farther to go
  (size, if equal), and stop on reaching the club's shed.
- Mine is spent as it begins, even if the count cuts off its later drifts, or nobody whom it swayed
  is free to move. Landing on the very tick of the count is in time.
- A request for the floor survives a pause. It lapses, unspent, if my call of the vote leaves too
  little time. During a pause, with a request waiting or with no speech left, f does nothing.

### The club's shed
- It's drawn from the seed, 8 to 12 steps from 26 bikes, £4,500. Playing again starts everything
  over and draws afresh, so the same shed may come up twice running.
- `--club` takes any square, written in plain digits with one comma: an even number of bikes from 2
  to 50, and a multiple of £500 up to £8,500.

### The terminal
- At the question before quitting, the game's keys do nothing but for y and Enter. If the terminal
  becomes too small, the question waits behind that message, where y and Enter do nothing and q
  quits at once.
- A meeting stands still while the terminal is too small to show it, or the game is suspended
  by Ctrl-Z, and then runs on by itself.
- Any other hold-up pauses a meeting, as by p, once 0.35 seconds go by without a tick. A shorter one
  slows its clock for both sides, and no tick is left out. Keys that I press while the terminal is
  stalled count once it takes output again, so an Enter among them resumes the meeting.
