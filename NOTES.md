# Notes

## Rules that must always hold

1. A shortcut uses only steps that the postman has already experienced.
2. A shortcut leaves me exactly where typing its steps would have, with the same memories.
3. A shortcut halts at the first surprise and hands back control, and it halts for nothing else.
4. Being cornered, and nothing else, restarts the morning, and everything but his memory resets
   exactly. What he remembers never changes what an action does.
5. He never forgets, so the same thing never surprises him twice.
6. If his experience holds a way to what I asked for, he finds it. If it doesn't, asking costs
   nothing, unless it's a "get" that counts as a single step (see README.md).
7. The morning can be won, and each of the eleven dogs can corner him.
8. If he knows a way to get a thing, asking him to get it takes that way, wherever he's standing.
9. A hint takes no time and teaches him nothing.
10. Stopping and carrying on changes nothing. Wherever I break off, each later reply is word for
    word what it would have been.
11. However the program is stopped, the saved game still opens, with every step that I was shown,
    unless I was told that it couldn't be saved.
12. Saving never overwrites a game, or anything else, that this copy didn't open or write.
13. No file, however it was made, crashes the program.
14. Neither a reply nor starting up gets slower just because a game has gone on for many mornings.
15. From a fresh morning, "retrace" leaves him just as he stood before the step that got him
    cornered: the same place, minute, bag, gates and dogs.
16. When he doesn't set off on a "retrace", no time passes and nothing changes.
17. "Quit" never loses a step without warning me.
18. Norris only says that Rocket is about when I'd see him on the green.

## Other rules

These are the rules that neither SPEC.md nor README.md gives.

### The morning and his memory

- The game is won by handing over the sausage in the church porch by nine, which takes no time.
- Living through a step teaches him all of its circumstances at once, such as both ends of Major's
  breakfast. The clock, the bag and faraway gates only count once he has seen them matter.
- Waiting has to be experienced in each place, and a walk in each direction. Steps from earlier in
  the same morning count.

### Routes and retracing

- A shortcut starts from where he stands, and never gives up the morning on purpose.
- He spends a biscuit or the ball if that's quickest, unless he's asked to keep it. He even spends a
  biscuit just to pass a minute, if he knows no other way to be there at the time asked. Delivering
  the letter doesn't count as giving anything away.
- A route leaves out any step that he has seen no need for, such as shutting a gate behind him.
- If a request names a place, and he has no route from where he stands but would have one if he
  could wait in that place, in front of any dog, then that wait is his hint. It replaces any other,
  and it's the only one that follows "Not from here".
- "Retrace" counts a morning that Vesper ended. It repeats typed and skipped steps alike, even
  pointless ones.
- A morning can't be retraced if any of it was played before the game had "retrace".

### Reading a line

- "Go to" a place is a single step, and "get to" is a shortcut.
- "Take" and "get", and their synonyms, may say where the thing is kept. That's the ball in or from
  the garden, or on or from the lawn, and the sausage at, in or from the butcher's, or on or from
  the counter. Any name for the place will do, and so will both at once. A "take" that adds no more
  than that is a plain "take", wherever he stands. With anything more, or after "get", the line is a
  request, and a place in it is where he's to end up. Straight after either verb, "the ball on the
  lawn" just means "the ball". Anywhere else in a request, it means that the ball is lying there.
- What he gives goes to the one who's named, or is refused. A ball that he throws goes to whoever
  runs after it. With Salt and Pepper both there, "the dachshund" gets "Say which: Salt or Pepper."
- "Look at", "examine" or "x", followed by just "the map", "the notes", "the bag" or "the docket",
  answers as that word does alone. Anything else shows the scene.

### Reading a request

- A word that he doesn't know refuses the whole request.
- "By" and "from" include the minute named, "before" and "after" don't, and "at" is exact. "From
  8:20 to 8:24" is a span, with both ends in it. A time in words comes first, though, so "from eight
  to nine" is from 8:52. A number by itself is an hour from 1 to 12, and never minutes past.
- No name, number or time runs across a comma.
- "Two biscuits" means at least two. A count of biscuits that comes straight after a time needs a
  comma or a "with", or the request may be refused.
- "Or" is only understood after "without" or "no", and there it means "nor". "Without" also covers
  a list of things, until a "with", a "but" or anything that isn't a thing. "No" doesn't, so "no
  ball and a biscuit" asks for a biscuit.
- Rocket is "about" from 8:28 to 8:39, unless he has run off after the ball. He's "gone" once he has
  run off, and from 8:40. Before 8:28 he's neither. Denying one asks for the other. Neither asks
  Norris to be on the green.

### Replies

- The program prints only whole lines, of at most 78 characters, so there's no prompt. A blank line
  ends each reply.
- In a summary, a step that's repeated straight away and told in the same words takes one clause,
  with "twice running" or "13 times running". "By way of" names each place once, in the order first
  passed, even if the walk ends there.
- When he repeats a request, things that he's to be without, one after another, are joined by "or".
  What he repeats means the same if it's typed back, unless it has a time before 1:00 or after
  23:59. "After ten to one" is repeated as "from 0:51", which isn't understood.
- A request that halts advises "again". A "retrace" that halts doesn't, and ends with "(That was
  new, so he has stopped retracing.)"

### Saving and quitting

- All that follows "save" is the name, so "save my game" and "save anna." are refused, and "save
  please" makes a game called "please".
- A reply says "(That couldn't be saved.)" at most once. What couldn't be saved is tried again by
  every line, even one that's blank or isn't understood, and by "quit" before it decides whether to
  warn. The exception is a "save" under a new name that works. A blank line gets no reply either
  way. A win that couldn't be saved says so and ends the program, so the game reopens wherever it
  was last saved.
- A save that fails at its very last stage is undone. If the disk refuses that too, the file keeps
  the newer game, whole, though I was told that it couldn't be saved.
- A file is this copy's own only if it has just the bytes that this copy last left there, so an
  earlier backup of the same game counts as something else. The file is only looked at by a save, by
  "quit" and at the end of input. Once it has been found missing, unreadable or holding something
  else, the game counts as unsaved until a save works, even if it has no steps yet.
- A request that went nowhere is saved, since "again" repeats it, but "quit" doesn't warn of it.
- If the end of input is the first to find that the file can't be made or read or holds something
  else, it prints "(That couldn't be saved.)", asks nothing and exits with 0. It doesn't retry a
  failed save if the file is as it was left.
- A name is taken for as long as a copy is keeping that game, even if its file is removed. The next
  save then makes the file again.
- A game whose folder can't be written still opens, and so does one whose lock file has been removed
  while another copy keeps it. Of two copies with the same game, the first to save a change keeps
  it, and the other can only save under a new name.
- A game whose file is a folder, a pipe or the like is refused as "damaged". One whose file is a
  symbolic link is never saved through it, and only opens if it leads to another game in the same
  folder.
