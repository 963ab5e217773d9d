# The Bicycle Shed Vote
A terminal game. The village council is deciding the size and cost of a bicycle shed, and each
councilor backs whichever is nearer to their ideal: your proposal, or a rival's amendment. Steer
across the map, call the vote, and hold more than half of the seats when the countdown ends.

    stet build
    tmp/main
    tmp/main --seed 7    # the same councils and speeches each time

It needs a terminal of at least 80 by 24, and can be played without color.

## How to play
| Key | What it does |
|-|-|
| Arrows, WASD or hjkl | Move your proposal one square |
| Space | Call the vote, which is counted five seconds later |
| Enter | Go on to the next screen, or resume |
| p, q | Pause, quit |

Caps Lock makes no difference. W, A, S, D, H, J, K, L, P and Q do just what their small letters do,
and mixing the two gains no speed and no extra step. Other capitals do nothing.

| On the map | What it is |
|-|-|
| `@@` | Your proposal. The dotted ground is nearer to it, and `=` marks a tie. |
| `##` and `><` | The amendment, and where it's heading |
| `A+`, `b-`, `c?` | Councilors who are for you, against you and undecided. A capital is a supporter. |
| `D→` | A councilor who will drift that way when the speech lands |
| `A@`, `b<`, `#@` | Two things on one square, with a half each |

Hardly any shed is safe from every amendment, so sitting in the middle seldom works. The rival
commits to its `><`, and then stops there to redraft. Move to where you'll beat it, and time your
call so that the count comes before it strikes again. After a minute, the chair calls the vote for
you.

The shed has to pass five committees, each with more seats and a sharper rival. After each count,
the minutes show who deserted you, and when.

## What's proved
For every meeting, however it's played:
- Each councilor backs the nearer of the proposal and the amendment, and keeps their side in a tie.
- The proposal is carried exactly when more than half of all the seats back it at the count.
- Both motions stay on the map, and move at most one square in four ticks of the game's clock.
  Whenever that limit and the edge allow, the proposal takes the next step that's waiting, and the
  amendment steps toward its aim.
- The rival keeps its aim until it has arrived, and has redrafted for its whole time. It then picks
  the shed that would leave you the fewest votes, of those that aren't too close to yours. How
  close it may aim, and how long it redrafts, depend on the committee.
- You can call the vote at any time before the chair does. It's counted exactly 100 ticks later,
  and the meeting doesn't change after it.
- The rival's move depends only on where the motions and councilors stand, whose side each is on,
  and its own plan and timing. The key that you're pressing and the speeches to come make no
  difference to it.
- A speech begins every 110 ticks, and sways half of its listeners, rounded down. Each of them
  drifts a square its way after 80, 90 and 100 ticks, unless that square is off the map, or a
  colleague holds it just before or after. Nobody else moves, and no two councilors share a square.
- The meeting's record gains every change of side, once and with its tick, and nothing else. No
  entry is lost or altered.
- Going on from a count leads to the minutes. From there, a win moves the shed on by one committee,
  and a defeat repeats the same one. Only a win at the last builds the shed.
- A pause leaves the meeting as it is, and resuming goes back to it. The game changes a meeting only
  by playing its next tick, or by passing on your call of the vote.
- A steering key joins the line of waiting steps, or takes the place of the one along its axis. A
  step leaves the line only when its turn comes, or when you go on to another screen.

For what you read, the proofs go as far as the words and colors that are handed to the screen:
- The minutes are in order of time. They have one entry for each desertion, with the councilor's
  name and the tick, and no other entry says "deserts".
- A councilor's line in the roll call has their vote and name. It says how often and when they last
  deserted, if they ever did, and otherwise it doesn't call them a deserter.
- "Ayes" counts your supporters, and "need" is the smallest majority.
- The status line has your color exactly when a count would carry the proposal. Until the count it
  says "You have a majority." at just those times, and otherwise how many votes you're short. After
  the count it gives the true result.
- Each direction's arrow points the way that a step in that direction goes on the map.

## What's only tested
- **That all of this reaches the screen.** Whole meetings of all five committees are drawn. The
  minute book is compared with a clerk's own notes, each square of the map with its legend, and the
  figures with the meeting. One test plays a whole game by its keys.
- **Who has an arrow.** The arrows on the map are compared with the drifts that follow.
- **The rest of the wording:** the councilors' names, how a tick is written as a time, the other
  entries in the minutes, the seconds and the bar of the countdown, the briefing and the ending.
- **The keys and the clock:** what each key does, that a tick is a twentieth of a second, and that a
  pause or a small terminal stops it. Also that Caps Lock makes no difference, that no mix of keys
  beats five squares a second, that you can steer until the count whoever called the vote, and that
  q quits from every screen.
- **The seed:** that the same one brings the same meeting, and that each run without one brings a
  new council.
- **How hard the game is.** Simulated players check that dodging usually wins and that standing
  still usually loses. That the rival's list of sheds has every square on it is also only tested.

The proofs are about calls that return. Indexes and arithmetic that the compiler can't show to be
safe are checked at run time, as is that a new council has room to stand and the rival has a shed to
aim at.
