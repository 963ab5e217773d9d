# The Bicycle Shed Vote
A terminal game. The village council is deciding the size and cost of a bicycle shed, and each
councilor backs whichever is nearer to their ideal: your proposal, or a rival's amendment. Steer
across the map, call the vote, and hold more than half of the seats when the countdown ends. The
nearer you get to the shed that the Cycling Club asked for, the more you score.

    stet build
    tmp/main
    tmp/main --seed 7          # the same club's shed, councils and speeches each time
    tmp/main --club 40,3000    # the club wants 40 bikes, £3,000 in every game

`--club` takes any square: an even number of bikes from 2 to 50, and a multiple of £500 up to
£8,500.

It needs a terminal of at least 80 by 24, and can be played without color.

## How to play
| Key | What it does |
|-|-|
| Arrows, WASD or hjkl | Move your proposal one square |
| Space | Call the vote, which is counted five seconds later |
| f | Take the floor, so that the next speech is yours |
| Enter | Go on to the next screen, or resume |
| r | On the minutes of a defeat, face the same council again |
| p, q | Pause, quit |

Nothing is saved, so while the map is showing, q asks first and the meeting stands still. Then y
quits, Enter goes back to where you were, and the game's other keys do nothing, q included. On the
other screens, and in a terminal that's too small, q quits at once. Ctrl-C always does.

Caps Lock makes no difference. W, A, S, D, H, J, K, L, F, R, P, Q and Y do just what their small
letters do, and mixing the two gains no speed and no extra step. Other capitals do nothing.

| On the map | What it is |
|-|-|
| `@@` | Your proposal. The dotted ground is nearer to it, and `=` marks a tie. |
| `##` and `><` | The amendment, and where it's heading |
| `()` | The Cycling Club's shed |
| `A+`, `b-`, `c?` | Councilors who are for you, against you and undecided. A capital is a supporter. |
| `D→` | A councilor who will drift that way when the speech lands |
| `A@`, `b<`, `#@`, `D)`, `(@` | Two things on one square, with a half each |

Hardly any shed is safe from every amendment, so sitting in the middle seldom works. The rival
commits to its `><`, and then stops there to redraft. Move to where you'll beat it, and time your
call so that the count comes before it strikes again. After a minute, the chair calls the vote for
you.

The shed has to pass five committees, each with more seats and a sharper rival. After each count,
the minutes show who deserted you, and when. The next committee opens with your proposal at the shed
just carried. After a defeat, it opens where the lost meeting opened.

### If the terminal stalls
When the terminal holds up the game's drawing for half a second, the meeting pauses, as by p, until
you press Enter. A hold-up of a fifth of a second doesn't pause it.

The game can only notice a terminal that stops taking its output. If a network or a buffer accepts
the output and delivers it late, the meeting runs on meanwhile.

### A rematch
On the minutes of a lost meeting, Enter brings a new council, and r brings back the one that you've
just lost to. After the briefing, that meeting opens again with fresh minutes, and the same keys at
the same moments play it the same way. You can ask as often as you lose, and it uses up no council
of the seed.

The defeat counts either way. Any speeches that you made stay spent, so a rematch can only repeat
one of yours if you still have one left.

### The score
The Cycling Club wants one shed for the whole game, 8 to 12 steps from 26 bikes, £4,500 unless you
name it. Steps are squares across plus squares up or down. Any majority wins, but a committee that
carries earns 100 points, less 5 for each step from the club's shed and 10 for each defeat in that
committee, and never below 0. "Worth" shows what carrying would earn now. Out of 500, the club sends
a card for 250, and makes you its life president for 400.

### Taking the floor
Press f, and the next speech is yours. It sways the half of the
councilors who are nearest your proposal as you begin, and four seconds later they drift up to three
squares toward the club's shed. You can steer and call the vote meanwhile.

Each committee allows you two speeches, and a defeat doesn't give them back. One is spent when it
begins. Once the vote has been called, f is only offered if your speech would land by the count, and
the very tick of the count is in time. If the call leaves too little time for a request that's
waiting, it lapses there and then, unspent.

## What's proved
The game's clock runs in ticks, twenty to a second. The proofs cover what each tick and each of your
actions does to the game. That the keys and the clock set those off at the right times is only
tested.

For every meeting, however it's played:
- Each councilor backs the nearer of the proposal and the amendment, and keeps their side in a tie.
- The proposal is carried exactly when more than half of all the seats back it at the count.
- Both motions stay on the map, and move at most one square in four ticks of the game's clock.
  Whenever that limit and the edge allow, the proposal takes the next step that's waiting, and the
  amendment steps toward its aim.
- The rival keeps its aim until it has arrived, and has redrafted for its whole time. It then picks
  the shed that would leave you the fewest votes, of those that aren't too close to yours.
- In every meeting of the five committees, the rival aims at least 6, 5, 4, 4 and 2 squares from
  your proposal, and redrafts for 70, 50, 36, 28 and 18 ticks, at the opening and at every stop.
- You can call the vote at any time before the chair does. It's counted exactly 100 ticks later,
  and the meeting doesn't change after it.
- The rival's move depends only on where the motions and councilors stand, whose side each is on,
  and its own plan and timing. The key that you're pressing, the speeches to come and the club's
  shed make no difference to it.
- A speech begins every 110 ticks, and sways half of its listeners, rounded down. After 80, 90 and
  100 ticks, each of those drifts one square the way that the speaker urged, unless the edge or a
  colleague is in the way. Nobody else moves, and no two councilors share a square.
- A request for the floor is granted exactly when you have a speech left and, if the vote has been
  called, the next speech would land by the count. That speech is then yours, and is spent as it
  begins. The request only lapses, unspent, if your call of the vote leaves too little time for it.
- Every speech that you spend begins at least 80 ticks before the count, and so lands by it.
- Your speech sways the half of the council that's nearest your proposal as you begin, and a tie
  goes to the earlier seat. It moves nobody else. Each drift is one step nearer the club's shed,
  along the axis with farther to go, or the size if they're equal.
- You make two speeches at most to one committee, however often it meets, and each starts with two.
- The score changes only at a winning count, and when you play again. That count adds what the
  proposal is then worth: 100, less 5 a step and 10 a defeat in that committee, and never below 0.
- The club wants one shed for the whole game.
- Every meeting opens with your proposal at the shed that the previous committee carried. In the
  first committee, it opens where the game began.
- The meeting's record gains every change of side, once and with its tick, and nothing else. No
  entry is lost or altered.
- Going on from a count leads to the minutes. From there, a win moves the shed on by one committee,
  and a defeat repeats the same one. Only a win at the last builds the shed.
- A rematch is granted on the minutes of any defeat, and nowhere else. It opens just as the lost
  meeting did, with the councilors and both motions on the same squares and everyone on the same
  side, except that your speeches stay spent. Asking for one uses up no council of the seed. That
  playing it uses up none is only tested.
- A defeat counts once, against its committee and in the game's total, whether a rematch or a new
  council follows.
- Pausing and resuming change nothing in the meeting, and nor do being asked whether to quit and
  going back. That it stands still in between is only tested.
- A meeting changes only when a tick passes, you call the vote or you ask for the floor.
- Your steps wait in line for the speed limit, and a new one replaces any that's waiting along the
  same axis. Otherwise a step leaves the line only when its turn comes, when you go on to another
  screen, or when you're asked whether to quit.

For what you read, the proofs cover how the words and colors are worked out. That each screen is
given the right meeting and points, and draws them, is only tested.
- The minutes are in order of time. They have one entry for each desertion, with the councilor's
  name and the tick, and no other entry says "deserts".
- A councilor's line in the roll call has their vote and name. It says how often and when they last
  deserted, if they ever did, and otherwise it doesn't call them a deserter.
- "Ayes" counts your supporters, and "need" is the smallest majority.
- The status line has your color exactly when a count would carry the proposal. Until the count it
  says "You have a majority." at just those times, and otherwise how many votes you're short. After
  the count it gives the true result.
- "Worth" and "Score" are worked out by the rule for points.
- Each direction's arrow points the way that a step in that direction goes on the map.

## What's only tested
- **That all of this reaches the screen.** Whole meetings of all five committees are drawn. The
  minute book is compared with a clerk's own notes, each square of the map with its legend, and the
  figures with the meeting. Whole games are played by their keys, and the ending's score is
  compared with the "Worth" that was on the screen at each winning count.
- **Who has an arrow.** The arrows on the map are compared with the drifts that follow.
- **The rest of the wording:** the councilors' names and that their seats are in alphabetical order,
  how a tick is written as a time, the other entries in the minutes, the seconds and the bar of the
  countdown, the speeches left, the help line, the working of the points, the briefing and the
  ending.
- **The keys and the clock:** what each key does, that a tick is a twentieth of a second, and that a
  pause or a small terminal stops it. Also that Caps Lock makes no difference, that no mix of keys
  beats five squares a second, that you can steer until the count whoever called the vote, that q
  quits from every screen, and that no one key but Ctrl-C ends the game while the map is showing.
- **A stalled terminal.** The whole program is run on a simulated terminal that stops taking output,
  at any time and for up to eight seconds in the countdown, and for longer in the debate.
- **The seed:** that the same one brings the same meeting, and that each run without one brings a
  new council. Also that the club's shed makes no difference to a seed's councils and speeches.
- **How a rematch plays out:** that the same keys at the same moments bring the same screens and
  minutes while you have the speeches left, and that the next council is the one that would have
  followed the first try.
- **Which shed the club wants:** what `--club` accepts, that the game uses it, and that each game
  draws afresh without it. A shed that's drawn is proved to be 8 to 12 steps from 26 bikes, £4,500.
- **How hard the game is.** Simulated players check that dodging usually wins and that standing
  still usually loses, from the game's first proposal and with no speeches of their own. That the
  rival's list of sheds has every square on it is also only tested.

The proofs are about calls that return. Indexes and arithmetic that the compiler can't show to be
safe are checked at run time, as is that a new council has room to stand, the rival has a shed to
aim at and the club has one to choose.
