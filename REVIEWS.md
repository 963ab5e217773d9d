# Reviews

## 2027-01-08, after the rematch (1c9acda)
No bug found.

### What I tried
- Twelve whole games by their keys, mixing dodging with random keys, speeches, pauses and a terminal
  that shrinks. After each first defeat by a council I pressed r, and then the same keys at the same
  moments, with a speech left for any that I'd made. The screens and minutes matched, nothing was
  cut short, and the score and the ending's defeats agreed with my own count.
- The built program in a terminal: a rematch by r and by R; r, Enter and the first keys in one
  burst; r while the terminal is too small; Ctrl-Z and a resize during the countdown; Esc, Alt, Ctrl
  and Shift keys; a paste; no color; SIGTERM; and odd values for `--seed` and `--club`.
- The gap that NOTES.md names for a flood of keys. The countdown took 5.0 s at 1,000 keys a second,
  and hadn't ended after 20 s at about 18,000. Nobody can type that.

### For the owner to decide
- **A rematch can run differently with the same keys, once my speeches are spent.** This is the open
  question in NOTES.md, and README.md mentions it. With `--seed 7 --club 40,3000`, press f as the
  meeting opens, f at 6 s and Space at 17 s. The minutes have "You speak" at 0:05.5 and 0:11.0, and
  Abbott "deserted at 0:04.5". Press r, Enter and the same keys. Now f does nothing, councilors speak
  instead, and Abbott "deserted 2 times, last at 0:12.4". The ticket says that it "runs the same way,
  speeches and all", and rule 11 allows only two speeches to a committee. So a player who used both
  can't find out what they should have done with them. Either the ticket or rule 11 has to give.

### What the claims permit
In a scratch copy, all 146 claims were still proved with these three slips. The committed game has
none of them.
- Every committee's rival plays like the Working Party's. All 156 tests pass with this one too.
- The meeting keeps running during a pause.
- Playing a rematch draws from the seed, and so changes the next council.

## 2027-01-08, a second look (3c063d5)
No bug found.

### What I tried
- Eighty whole games, of 859 meetings, with the screen compared at every tick to a separate model of
  the rules: sides, steps, the rival's aims, my speeches, the points, the roll call and the ending.
  Councilors' squares came from the game, and drifts in their own speeches weren't modeled. Each
  committee's rival keeps the distance and the redrafting time that NOTES.md gives it.
- In those games: the club's shed in a corner, in the middle and under my first proposal; meetings
  that open on the amendment's square; even splits in the Finance Committee; playing again; and
  minutes of up to 1,282 lines, scrolled back line by line, and by Home and End.
- Staying on the amendment's square from the opening to the count. All seven "could not decide", and
  the motion is lost.
- The built program with 256 colors, 16 and none; on terminals of up to 1000 by 500, where the
  countdown still takes 5 s; with the keypad's Enter, the other form of the arrows, function keys and
  non-ASCII letters; under SIGSTOP; with its terminal closed; and with input or output piped.

### For the owner to decide
Each uses `--seed 7 --club 40,3000`, but for the last. None breaks a written rule.
- **One slip of a finger ends the game.** q is next to w and a, quits at once, and nothing is saved.
  Win the Working Party, open the next meeting and press q: the 40 points are gone, with no question
  asked. Should q ask first during a meeting?
- **f is offered when it can only waste a speech.** Press Space at 2 s and then f. "You speak" at
  0:05.5, the count comes at 0:07.0 before anyone drifts, and the next try has "1 speech left".
  README.md and NOTES.md say so, but the screen gives no warning. Once the vote is called, a speech
  can move someone only if it begins in the countdown's first second.
- **A meeting goes on while the terminal is stalled,** as over a bad connection. Press Space as it
  opens, and hold up the terminal's output from 1 s to 7 s. The next thing shown is "LOST". A meeting
  does stand still for a small terminal or Ctrl-Z.
- **A later committee can sometimes be won without steering.** It opens at the shed just carried,
  and the test that this "never wins" starts only from the game's first proposal. Over seeds 0 to 99,
  pressing only Space as each committee first met won 0, 6, 10, 1 and 2 times in the five committees.
  A simulated player dodged through the meetings that followed a defeat.
