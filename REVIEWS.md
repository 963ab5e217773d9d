# Reviews

## 2027-01-08, after the rematch (1c9acda)
No bug found.

### What I tried
- Twelve whole games by their keys, mixing dodging with random keys, speeches, pauses and a terminal
  that shrinks. After each first defeat by a council I pressed r, and then the same keys at the same
  moments, with a speech left for any that I'd made. The screens and minutes matched, nothing was
  cut short, and the score and the ending's defeats agreed with my own count.
- The built program in a terminal: a rematch by r and by R; r, Enter and the first keys in one
  burst; r while the terminal is too small; Ctrl-Z and a resize during the countdown; Esc, Alt, Ctrl
  and Shift keys; a paste; no color; SIGTERM; and odd values for `--seed` and `--club`.
- The gap that NOTES.md names for a flood of keys. The countdown took 5.0 s at 1,000 keys a second,
  and hadn't ended after 20 s at about 18,000. Nobody can type that.

### For the owner to decide
- **A rematch can run differently with the same keys, once my speeches are spent.** This is the open
  question in NOTES.md, and README.md mentions it. With `--seed 7 --club 40,3000`, press f as the
  meeting opens, f at 6 s and Space at 17 s. The minutes have "You speak" at 0:05.5 and 0:11.0, and
  Abbott "deserted at 0:04.5". Press r, Enter and the same keys. Now f does nothing, councilors speak
  instead, and Abbott "deserted 2 times, last at 0:12.4". The ticket says that it "runs the same way,
  speeches and all", and rule 11 allows only two speeches to a committee. So a player who used both
  can't find out what they should have done with them. Either the ticket or rule 11 has to give.

### What the claims permit
In a scratch copy, all 146 claims were still proved with these three slips. The committed game has
none of them.
- Every committee's rival plays like the Working Party's. All 156 tests pass with this one too.
- The meeting keeps running during a pause.
- Playing a rematch draws from the seed, and so changes the next council.
