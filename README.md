# The Bicycle Shed Vote
This is a game for the terminal. The village council is deciding the size and cost of a bicycle
shed, and each councilor backs whichever is nearer to their ideal: your proposal, or a rival's
amendment. You steer your proposal across a map of sheds, call the vote, and try to hold more than
half of the seats when it's counted. The shed has to pass five committees, each with more seats and
a sharper rival. The nearer it is to the shed that the Cycling Club asked for, the more you score.

## Build it, and win your first vote
The game needs a terminal of at least 80 by 24, and can be played without color.

    stet build
    tmp/main --seed 7 --club 40,3000

Press Enter to open the meeting, and at once press Space to call the vote. Then press Left nine
times and Down three times, about a quarter of a second apart. When the countdown ends, you have won
the Working Party. Your proposal is at `@@ 30 bikes, £6,500`, and the screen says:

    Worth 40 · Score 40
    CARRIED, with 3 of 5 seats.

`--seed 7` brings the same councils and speeches each time, and `--club 40,3000` has the club ask
for 40 bikes at £3,000. Run `tmp/main` by itself for a different game each time.

## How to play
| Key | What it does |
|-|-|
| Arrows, WASD or hjkl | Move your proposal one square. |
| Space | Call the vote, which is counted five seconds later. |
| f | Take the floor, so that the next speech is yours. |
| Enter | Go on to the next screen, or resume after a pause. |
| r | Face the same council again, from the minutes of a defeat. |
| p | Pause the meeting. |
| q | Quit. Nothing is saved, so at the map it asks first: y quits, and Enter goes back. |

Sheds get bigger toward the right of the map, and dearer toward the top.

| On the map | What it is |
|-|-|
| `@@` | This is your proposal. The dotted ground is nearer to it, and `=` marks a tie. |
| `##` and `><` | These are the amendment, and where it's heading. |
| `()` | This is the Cycling Club's shed. |
| `A+`, `b-`, `c?` | These councilors are for you, against you and undecided. A capital is a supporter. |
| `D→` | This councilor will drift that way when the current speech lands. |
| `A@`, `b<`, `#@`, `D)`, `(@` | Two things share a square, with a half each. |

Hardly any shed is safe from every amendment, so sitting in the middle seldom works. The rival
commits to its `><`, and then stops there to redraft. Move to where you'll beat it, and time your
call so that the count comes before it strikes again. After a minute, the chair calls the vote for
you.

### The score
The club wants one shed for the whole game. Any majority wins, but a committee that carries your
proposal earns 100 points, less 5 for each step from the club's shed and 10 for each defeat in that
committee, and never below 0. A step is one square across, up or down. "Worth" shows what carrying
would earn now. Out of 500, the club sends a card for 250, and makes you its life president for 400.

### Taking the floor
Your speech sways the half of the councilors who are nearest your proposal as you begin. Four
seconds later it lands, and they drift up to three squares toward the club's shed. Each committee
allows you two speeches, and a defeat doesn't give them back. Once the vote is called, f is only
offered if your speech would land by the count.

### After the count
The minutes show who deserted you, and when. If you won, the next committee opens with your proposal
at the shed just carried. If you lost, the same committee meets again, as often as it takes, with
your proposal back where it opened. Enter brings a new council, and r brings back the one that beat
you. The defeat counts either way.

### If the terminal stalls
When the terminal holds up the game's drawing for half a second, the meeting pauses until you press
Enter. The game can only notice a terminal that stops taking its output. If a network or a buffer
accepts the output and delivers it late, the meeting runs on meanwhile.

## What's proved
`stet prove` shows that these rules hold, by the game's own clock, however the game is played.
- Each councilor backs the nearer motion, and keeps their side in a tie. Your proposal is carried
  exactly when more than half of all the seats back it at the count.
- The count comes after the whole countdown, and the meeting doesn't change after it.
- Both motions stay on the map and obey one speed limit. Your waiting steps are taken in turn, as
  soon as that allows.
- The rival goes only by what's on the map and by its own plan. It keeps to its committee's distance
  and redrafting time, and picks the aim on its list that leaves you the fewest votes.
- Councilors move only when a speech has swayed them. Yours sways the nearest half, and draws them
  toward the club's shed.
- You make two speeches at most to a committee, and each one that you spend lands by the count.
- Only a winning count adds to the score, and it adds what the rule for points gives.
- A win moves on by one committee, and a defeat counts once and repeats the same one. A rematch
  opens just as the lost meeting did, except that your speeches stay spent.
- The minutes have one entry for each desertion, and call nobody else a deserter. The tally and the
  status line are worked out truly from the councilors' sides.

The proofs don't rule out a crash. What the compiler can't show to be safe, such as an index or that
a new council has room to stand, is checked as the game runs.

## What's only tested
`stet test --scripts` checks the rest, and plays whole games by their keys.
- The screens draw the right meeting, minutes and points, in the right words. The map follows its
  legend, and its arrows match the drifts that follow.
- Each key does its job, with or without Caps Lock, and no one key but Ctrl-C ends the game while
  the map is showing.
- The game's clock keeps real time, and stops for a pause, for the question before quitting, and for
  a terminal that's too small or has stalled.
- A seed repeats its councils and speeches, whichever shed the club wants, and `--club` names that
  shed.
- The same keys at the same moments play a rematch the same way, while you have the speeches left,
  and playing it uses up no council of the seed.
- The rival's list of aims has every square on it that's far enough from your proposal.
- From the game's first proposal, simulated players usually win by dodging, and usually lose by
  standing still.

NOTES.md has the finer rules, and AGENTS.md says where things are in the code.
