# Reviews

## 2027-01-09, at 8ff9223

One small bug, in reading a line. No crash, no slow reply, and no lost step in ordinary use.

### Bug: "take the ball on the lawn" doesn't take it, and he says that he has it

In a new game:

    go to the High Street
    give Pickle a biscuit
    go to the green
    open the gate
    go to the garden
    give Duchess a biscuit
    take the ball on the lawn

- **Right answer:** he takes the ball, or else says that he can't make out the line. The scene has
  just said "A red ball lies on the lawn", and NOTES.md says that taking a thing is always a single
  step.
- **What it did:** `'I am with the ball on the lawn,' says Norris. 'This is it. This is what it's
  like.'` No time passes, `bag` shows no ball, and `again` now repeats this line.
- `pick up the ball on the lawn` does the same. So does `get the ball on the lawn`, even at the post
  office once he knows a route to the ball, which goes against rule 8.

### For the owner to decide

The first two are the open questions in NOTES.md, as they come out in play.

1. **Following the advice after a halted `retrace` spoils the experiment.** Type `go to the High
   Street`, `give Pickle a biscuit`, `go to the green`, `whistle`, `get to the green`, `whistle`, `go
   to the High Street`, `wait until 8:18`, `go to the green`, `wait 3`, `retrace`. He halts at 8:20
   with '"again" asks for it afresh'. `again` then runs the request from two mornings ago: he spends
   a biscuit and walks to the green.
2. **`wait 3` and then `retrace` can be refused, though every step could be done.** Type `go to the
   High Street`, `wait until 8:22`, `go to the butcher's`, `take the sausage`, `go to the High
   Street`, `wait 3`, `retrace`. He halts at 8:25, for a new sight. After `whistle`, the same `wait 3`
   and `retrace` get "Not from here". That advises a whistle, which drops the three minutes, and
   doesn't say which step is in the way. `wait 61`, `wait 3`, `retrace` is refused too.
3. **A running game doesn't notice what happens to its file.** While "anna" is being played:
   - After `mv bob.save anna.save`, the next step overwrites Bob's game without a word, though
     README.md says that saving never overwrites another game.
   - After `rm anna.save`, `quit` gives no warning and writes nothing, so the game is gone. A step
     or a `save` would have made the file again.
   - After `rm .anna.save.lock`, a second copy opens the game, and each overwrites the other's
     steps. README.md only allows removing it when nothing is running.

### What was tried, and held

- 60 random games of 220 to 281 lines through the built program. A saved copy that was often killed
  and reopened replied word for word as an unsaved one did. Typing `steps` repeated each shortcut,
  and each request that he repeated meant the same when typed back. A fresh `retrace` ended just
  before the dog, and a refused one changed no byte of the save. No reply was over 78 columns, and
  the slowest took 0.4 s.
- About 130 odd commands, times, spans, denials and gifts. Bytes that aren't text, a 100 MB line, a
  request of 100,000 parts (0.9 s), 400 s of idling, and the program piped into itself.
- Saves that were empty, cut short, a folder, a pipe or a link, and two from the build before
  `retrace`. Names such as "help", folders with odd names, and a folder renamed during play. Writes
  that fail, eight copies racing for one name, and 200 kills during a stream of saves.
- Not tried: a real power cut, or a folder that the player isn't allowed to write.

### What the claims permit

In a scratch copy, all 138 claims were still proved with these six slips made at once. None is in
the program, and the tests weren't run on that copy.

- `save` says "Saved", but the game never saves itself afterwards.
- A game that's carried on with never saves itself.
- A damaged file opens as a new game.
- `quit` sees nothing to lose whenever he stands as he did at the last save, whatever he has learned.
- A blank line counts as the warning, so the next `quit` loses the game without one.
- `notes` lists his lessons in another order than the one that he goes by.

## 2027-01-09, at f918622

A second look at the same code, where the first didn't go. One small bug, in what a circumstance
means. No crash, no slow reply and no wrong route.

### Bug: "with Rocket about" is met when Rocket isn't there

In a new game:

    go to the High Street
    give Pickle a biscuit
    go to the green
    wait until 8:41
    whistle
    get to the green with Rocket about
    whistle
    get to the green at 8:45 with Rocket about
    get Rocket gone

- **Right answer:** the first request ends on the green at 8:28, and the second has no route. He has
  seen Rocket come at 8:28 and be led home at 8:40, and he knows how to wait there. "With Rocket
  about" is the game's own phrase, which `notes` prints for the times when Rocket can corner him or
  chase the ball. At the least, he shouldn't say that Rocket is about when the scene says otherwise.
- **What it did:** the first ends at 8:06, on a green with no Rocket, with `So here I am, on the
  green with Rocket about.` The second says `So here I am, on the green at 8:45 with Rocket about.`,
  and the same reply goes on `The greyhound has been led home in a blanket`.
- The last line, typed just under that sentence, gets `'I don't know how to end up with Rocket gone.
  You'll have to show me.'`

### More of the first review's bug

Naming the place also stops `take` from being a single step. After `go to the High Street`, `wait
until 8:20` and `go to the butcher's`, `take the sausage at the butcher's` gets `'I don't know how to
end up with the sausage. You'll have to show me.'`, with the sausage on the counter. So it goes for
`take the ball in the garden`, typed in the garden.

### For the owner to decide

1. **A `save NAME` that fails is never tried again, though README.md and NOTES.md say that it is.**
   They say that after "(That couldn't be saved.)" the next line tries again. That's only so for the
   name that the game already has. The program follows the saving ticket, where a failed `save`
   changes nothing, so the two pages may be what's wrong. But a player who trusts them loses work,
   since the notice stops just as it does when a retry has worked:
   - In a new game, type `go to the High Street`, and then `save anna` while the folder is read-only.
     Make it writable, and type `pat Major`, which gets no notice. End the input. Nothing was saved.
   - In the game "anna", type `save bob` while the folder is read-only, so as to keep "anna" as it
     stands. Make it writable, and type `whistle` and `quit`. There's no notice or warning, and no
     bob.save, and anna.save has lost the morning that was to be kept.
2. **A lock file that the player can't write stops all saving of that game, and nothing says why.**
   The file is made with mode 600 and is never removed, so this is what a second user of a shared
   folder would meet. With .anna.save.lock owned by someone else, and both anna.save and the folder
   writable, every step gets "(That couldn't be saved.)" until the lock file is removed. The game
   also opens while another copy is keeping it, where README.md promises a refusal.
3. **`?` gets no reply at all.** Nor does `...` or `please`. There's no prompt, so a player who's
   asking for help sees what looks like a hang. Such a line isn't blank, as it cancels the quit
   warning, but neither does it get the usual 'Try "help".'

### What was tried, and held

- 100 games with patchy memories, and about 8,300 random requests, through the built program. Each
  reply was compared with a separate model of the village and of his memory: whether he set off,
  when he arrived, where he halted, which excuse he gave and the time in it, whether he hinted at a
  wait when he should, and "never tried" against "only tried". All agreed.
- The largest memory, with every rule but the win and the whistles, and all of their witnesses and
  sights. That's 148,684 situations. The slowest reply took 0.9 s. `notes`, `dogs` and `map` read
  true with it. Memories with few waits or none were no slower.
- Steps at 8:59 and 9:00, and retracing a morning that was all waiting.
- Folders that are read-only or can't be listed, and saves that are read-only, unreadable or hard
  linked, with root's right to ignore file modes dropped. A lock file that's a pipe, a folder or a
  link. Closed input, full or closed output, and output appended to the game's own save.
- A real terminal, with Ctrl-C, Ctrl-D, half a line, an arrow key, a byte order mark and curly quotes.
- All the cases in examples.jsonl and ticket.jsonl.
- 6,000 saves with up to three bytes overwritten and the last checksum mended. None crashed it, but
  all save 155 were refused, so this says little about forged games that open.
- Not tried: a real power cut, or a real second user, for whom a changed file owner stood in.
