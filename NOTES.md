# Notes

## Open questions about the spec

- **Should the end of input say anything if the game isn't in its file, and can't be put there?**
  The tickets only have "quit" warn. But rule 11 says that I'm told, so it prints "(That couldn't be
  saved.)" if I haven't been already. It still asks nothing, and exits with 0.

## Rules that must always hold

1. A shortcut uses only steps that the postman has already experienced.
2. A shortcut leaves me exactly where typing its steps would have, with the same memories.
3. A shortcut halts at the first surprise and hands back control, and it halts for nothing else.
4. Being cornered, and nothing else, restarts the morning, and everything but his memory resets
   exactly. What he remembers never changes what an action does.
5. He never forgets, so the same thing never surprises him twice.
6. If his experience holds a way to what I asked for, he finds it. If it doesn't, asking costs
   nothing, unless it's a "get" that counts as a single step (see below).
7. The morning can be won, and each of the eleven dogs can corner him.
8. If he knows a way to get a thing, asking him to get it takes that way, wherever he's standing.
9. A hint takes no time and teaches him nothing.
10. Stopping and carrying on changes nothing. Wherever I break off, each later reply is word for
    word what it would have been.
11. However the program is stopped, the saved game still opens, with every step that I was shown,
    unless I was told that it couldn't be saved.
12. Saving never overwrites a game, or anything else, that this copy didn't open or write.
13. No file, however it was made, crashes the program.
14. Neither a reply nor starting up gets slower just because a game has gone on for many mornings.
15. From a fresh morning, "retrace" leaves him just as he stood before the step that got him
    cornered: the same place, minute, bag, gates and dogs.
16. When he doesn't set off on a "retrace", no time passes and nothing changes.
17. "Quit" never loses a step without warning me.
18. Norris only says that Rocket is about when I'd see him on the green.

## Other rules

- He has "experienced" a step if he has taken the same action, in the same place, under the
  circumstances that he has seen matter to it, and in front of each dog that's there now. The clock,
  the bag and faraway gates count only once he has seen them matter.
- A "surprise" is a step that goes differently from how he remembers it, or a sight that he has
  never seen. A pleasant one halts a shortcut too.
- The loop ends, and so does the program, when the sausage is handed over in the church porch by
  nine. Handing it over takes no time.
- All that follows "save" is the name, so "save my game" and "save anna." are refused, and "save
  please" makes a game called "please".
- Whatever couldn't be saved under the game's own name is tried again by any line, even one that
  isn't understood. A blank line tries too, but still gets no reply. "Quit" tries before it decides
  whether to warn. "Save" under a new name doesn't, if that works.
- A first save that fails, or one under a new name, is only tried again if I type it again. The game
  keeps the name that it had, if any, and goes on saving itself there.
- A save that fails at its very last stage is undone. If the disk refuses that too, the file keeps
  the newer game, whole, though I was told that it couldn't be saved.
- A win that couldn't be saved says so and still ends the program, so the game reopens wherever it
  was last saved.
- A reply says "(That couldn't be saved.)" at most once.
- "Quit" warns only of unsaved steps, and of a file that can't be made or read or holds something
  else, even if the game has no steps yet. A request that went nowhere is saved, since "again"
  repeats it, but isn't worth a warning. Any line with more than spaces in it makes the warning come
  again.
- The file is only looked at by a save, by "quit" and at the end of input. Once it has been found
  wanting, every line tries to save, until one can.
- A file is this copy's own only if it has just the bytes that this copy last left there. An earlier
  backup of the same game counts as something else.
- The end of input says "(That couldn't be saved.)" if it's the first to find that the file can't be
  made or read or holds something else. It doesn't retry a failed save if the file is as it was
  left.
- Opening a game whose file is a folder, a pipe or the like is refused as "damaged".
- Keeping the game "anna" leaves an empty, hidden file, .anna.save.lock. The name is taken for as
  long as a copy is keeping it, even if anna.save is removed. The next save then makes that again.
  If the lock file is removed, a second copy can open the game, and the first to save a change keeps
  it. The other can only save under a new name.
- A game whose file is a symbolic link is never saved through it, and only opens if it leads to
  another game in the same folder.
- A game whose folder can't be written still opens. If another copy gets to save it first, this one
  can only save under a new name.
- A step may end at 9:00. If it ends later, Vesper corners him, wherever he is, but he remembers it
  as a step that worked, and a shortcut may use it.
- An action that can't be done, a question and a line that isn't understood take no time.
- Living through a step teaches him all of its circumstances at once, such as both ends of Major's
  breakfast.
- Waiting has to be experienced in each place, and a walk in each direction. Steps from earlier in
  the same morning count.
- A shortcut starts from where he stands, and never gives up the morning on purpose.
- "Retrace" repeats the latest morning on which he was cornered, by Vesper too, but not by
  whistling. It takes every step but the last, typed or skipped, even a pointless one.
- "Retrace" gets "Not from here" if any step couldn't be done when its turn came. So it does if,
  before anything had surprised him, he'd come to a step that he hasn't experienced, that he knows
  gets him cornered, or that would end after nine.
- A "retrace" that halts ends with "(That was new, so he has stopped retracing.)" Only a request
  advises "again".
- A game that was saved before there was a "retrace" has no morning to retrace. If it was saved
  partway through a morning, that one can't be retraced either.
- To a named situation, he takes the route that ends soonest, even if it spends a biscuit or the
  ball, unless he's asked to keep them. Of equally quick routes, he takes the one that gives least
  away, and then the one with the fewest steps other than waits. He puts off waiting. A biscuit and
  the ball each count as one thing given away, and delivering the letter doesn't count.
- He spends a biscuit just to pass a minute, if he knows no other way to be there at the time asked.
- A route leaves out any step that he has seen no need for, such as shutting a gate behind him.
- In a summary, a step that's repeated straight away and told in the same words takes one clause,
  with "twice running" or "13 times running". "By way of" names each place once, in the order first
  passed, even if the walk ends there. `steps` still lists every step.
- If a request names a place, and he has no route from where he stands but would have one if he
  could wait in that place, in front of any dog, then that wait is his hint. It replaces any other,
  and it's the only one that follows "Not from here".
- In a request, "by" and "from" include the minute named, "before" and "after" don't, and "at" is
  exact. "Two biscuits" means at least two. A word that he doesn't know refuses the whole request.
- In a request, Rocket is "about" from 8:28 to 8:39, unless he has run off after the ball. He's
  "gone" once he has run off, and from 8:40. Before 8:28 he's neither. Denying one asks for the
  other. Neither asks Norris to be on the green. That all goes for "again" in an older save too.
- "From 8:20 to 8:24" is a span, with both ends in it. A time in words comes first, though, so "from
  eight to nine" is from 8:52. A number by itself is an hour from 1 to 12, and never minutes past.
- No name, number or time runs across a comma. A count of biscuits that comes straight after a time
  needs a comma or a "with", or the request may be refused.
- "Or" is only understood after "without" or "no", and there it means "nor". "Without" also covers
  a list of things, until a "with", a "but" or anything that isn't a thing. "No" doesn't, so "no
  ball and a biscuit" asks for a biscuit.
- When he repeats a request, things that he's to be without, one after another, are joined by "or".
  What he repeats means the same if it's typed back, with one limit: a time before 1:00 or
  after 23:59. "After ten to one" is repeated as "from 0:51", which isn't understood.
- "Go to" a place is a single step, and "get to" is a shortcut. "Take" a thing is always a single
  step. "Get" a thing is one only where the sausage or the ball is kept, when he hasn't got it and
  knows no route to it from there.
- Straight after "take", "get" or their synonyms, "the ball on the lawn" just means "the ball".
  Anywhere else in a request, it means that the ball is lying there.
- A "take" that adds only where the thing is kept is a plain "take", wherever he stands. That's the
  ball in or from the garden, or on or from the lawn, and the sausage at, in or from the butcher's,
  or on or from the counter. Any name for the place will do, and so will both at once. With anything
  more, or after "get", a place is where he's to end up.
- What he gives goes to the one who's named, or is refused. A ball that he throws goes to whoever
  runs after it.
- With Salt and Pepper both there, "the dachshund" gets "Say which: Salt or Pepper."
- "Look at", "examine" or "x", followed by just "the map", "the notes", "the bag" or "the docket",
  answers as that word does alone. Anything else shows the scene, even "the dogs" or "the journal".
- A typed wait runs its full length, whatever he sees, unless he's cornered.
- The program prints only whole lines, of at most 78 characters, so there's no prompt. A blank line
  ends each reply. It exits with 0 on a win, on quitting and at the end of its input.
