# Reviews

## 2027-01-09, at 8ff9223

One small bug, in reading a line. No crash, no slow reply, and no lost step in ordinary use.

### Bug: "take the ball on the lawn" doesn't take it, and he says that he has it

In a new game:

    go to the High Street
    give Pickle a biscuit
    go to the green
    open the gate
    go to the garden
    give Duchess a biscuit
    take the ball on the lawn

- **Right answer:** he takes the ball, or else says that he can't make out the line. The scene has
  just said "A red ball lies on the lawn", and NOTES.md says that taking a thing is always a single
  step.
- **What it did:** `'I am with the ball on the lawn,' says Norris. 'This is it. This is what it's
  like.'` No time passes, `bag` shows no ball, and `again` now repeats this line.
- `pick up the ball on the lawn` does the same. So does `get the ball on the lawn`, even at the post
  office once he knows a route to the ball, which goes against rule 8.

### For the owner to decide

The first two are the open questions in NOTES.md, as they come out in play.

1. **Following the advice after a halted `retrace` spoils the experiment.** Type `go to the High
   Street`, `give Pickle a biscuit`, `go to the green`, `whistle`, `get to the green`, `whistle`, `go
   to the High Street`, `wait until 8:18`, `go to the green`, `wait 3`, `retrace`. He halts at 8:20
   with '"again" asks for it afresh'. `again` then runs the request from two mornings ago: he spends
   a biscuit and walks to the green.
2. **`wait 3` and then `retrace` can be refused, though every step could be done.** Type `go to the
   High Street`, `wait until 8:22`, `go to the butcher's`, `take the sausage`, `go to the High
   Street`, `wait 3`, `retrace`. He halts at 8:25, for a new sight. After `whistle`, the same `wait 3`
   and `retrace` get "Not from here". That advises a whistle, which drops the three minutes, and
   doesn't say which step is in the way. `wait 61`, `wait 3`, `retrace` is refused too.
3. **A running game doesn't notice what happens to its file.** While "anna" is being played:
   - After `mv bob.save anna.save`, the next step overwrites Bob's game without a word, though
     README.md says that saving never overwrites another game.
   - After `rm anna.save`, `quit` gives no warning and writes nothing, so the game is gone. A step
     or a `save` would have made the file again.
   - After `rm .anna.save.lock`, a second copy opens the game, and each overwrites the other's
     steps. README.md only allows removing it when nothing is running.

### What was tried, and held

- 60 random games of 220 to 281 lines through the built program. A saved copy that was often killed
  and reopened replied word for word as an unsaved one did. Typing `steps` repeated each shortcut,
  and each request that he repeated meant the same when typed back. A fresh `retrace` ended just
  before the dog, and a refused one changed no byte of the save. No reply was over 78 columns, and
  the slowest took 0.4 s.
- About 130 odd commands, times, spans, denials and gifts. Bytes that aren't text, a 100 MB line, a
  request of 100,000 parts (0.9 s), 400 s of idling, and the program piped into itself.
- Saves that were empty, cut short, a folder, a pipe or a link, and two from the build before
  `retrace`. Names such as "help", folders with odd names, and a folder renamed during play. Writes
  that fail, eight copies racing for one name, and 200 kills during a stream of saves.
- Not tried: a real power cut, or a folder that the player isn't allowed to write.

### What the claims permit

In a scratch copy, all 138 claims were still proved with these six slips made at once. None is in
the program, and the tests weren't run on that copy.

- `save` says "Saved", but the game never saves itself afterwards.
- A game that's carried on with never saves itself.
- A damaged file opens as a new game.
- `quit` sees nothing to lose whenever he stands as he did at the last save, whatever he has learned.
- A blank line counts as the warning, so the next `quit` loses the game without one.
- `notes` lists his lessons in another order than the one that he goes by.
