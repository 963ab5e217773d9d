# The Bicycle Shed Vote
A terminal game. The village council is deciding the size and cost of a bicycle shed, and each
councilor backs whichever is nearer to their ideal: your proposal, or a rival's amendment. Steer
across the map, call the vote, and hold more than half of the seats when the countdown ends.

    stet build
    tmp/main
    tmp/main --seed 7    # the same councils and speeches each time

It needs a terminal of at least 80 by 24, and can be played without color.

## How to play
| Key | What it does |
|-|-|
| Arrows, WASD or hjkl | Move your proposal one square |
| Space | Call the vote, which is counted five seconds later |
| Enter | Go on to the next screen, or resume |
| p, q | Pause, quit |

| On the map | What it is |
|-|-|
| `@@` | Your proposal. The dotted ground is nearer to it, and `=` marks a tie. |
| `##` and `><` | The amendment, and where it's heading |
| `A+`, `b-`, `c?` | Councilors who are for you, against you and undecided. A capital is a supporter. |
| `D→` | A councilor who will drift that way when the speech lands |

Hardly any shed is safe from every amendment, so sitting in the middle seldom works. The rival
commits to its `><`, and then stops there to redraft. Move to where you'll beat it, and time your
call so that the count comes before it strikes again. After a minute, the chair calls the vote for
you.

The shed has to pass five committees, each with more seats and a sharper rival. After each count,
the minutes show who deserted you, and when.

## What's proved
For every meeting, however it's played:
- Each councilor backs the nearer of the proposal and the amendment, and keeps their side in a tie.
- The proposal is carried exactly when more than half of all the seats back it at the count.
- Both motions stay on the map, and move at most one square in four ticks of the game's clock.
- Once called, the vote is counted exactly 100 ticks later, and the meeting doesn't change after it.
- The rival's move depends only on what the map shows, and on its own plan and timing. The key that
  you're pressing and the speeches to come make no difference to it.
- The record behind the minutes gains every change of side, once and with its tick, and nothing
  else. No entry is lost or altered.

## What's only tested
The wording of the minutes, the screens and keys, the drift after a speech, how well the rival aims,
the progress through the committees, and that a tick is a twentieth of a second. Simulated players
check that dodging usually wins and that standing still usually loses. Indexes and arithmetic that
the compiler can't show to be safe are checked at run time.
