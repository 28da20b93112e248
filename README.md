# Eleven Dogs, One Morning

A time-loop game for the terminal. Norris the postman has an hour to get a sausage to the church.
Whenever one of eleven dogs corners him, it's eight o'clock again, and only his memory has changed.

You experiment with gates, biscuits and timing. You never have to retype what you've mastered: name
a situation, and he splices a route to it out of things that have worked before.

    stet build
    tmp/main

## Playing

Type one command on each line. `help` lists them all.

| To | Type |
|-|-|
| take a step | `go to the green`, `open the gate`, `give Pickle a biscuit`, `pat Pepper`, `take the ball`, `throw the ball`, `deliver the letter` |
| pass time | `wait`, `wait 5`, `wait until 8:20` |
| give up this morning | `whistle` |
| skip ahead | `get to the church by nine with the sausage`, `get the ball`, `get to the street at twenty past`, `get to the lane with two biscuits and the garden gate shut` |
| ask for the same situation again | `again` |
| go back to just before the dog | `retrace` |
| see the last shortcut as typed commands | `steps` |
| see what he has and knows | `look`, `bag`, `map`, `dogs`, `notes` |

After `go to the High Street`, `give Pickle a biscuit`, `go to the green` and `whistle`, the command
`get to the green` prints:

    Norris sighs, and falls back on morning 1.

    'I trudged to the High Street, paid Pickle his toll, and plodded to the green.
    So here I am, on the green. I used to like dogs.'

`take the ball on the lawn` and `take the sausage from the butcher's` only say where the thing is
kept, so each is a single step. `take the sausage to the church` is a shortcut.

Two things that each worked may not work together. At the first thing that's new to him, the
shortcut stops and you have control again. He remembers that too, and plans around it next time. If
he knows no route, he says what's missing, and no time passes. He may hint at an experiment, but a
hint is only a guess: it may not work, and there may be a better one.

When a dog has cornered him, `retrace` takes every step of that morning again, except the one that
did it. A morning given up by whistling is passed over. He starts from where he stands, so `wait 3`
and then `retrace` plays the same morning three minutes later. It's a shortcut like any other: it
stops at anything new, and `steps` lists it, but it never changes what `again` asks for.

He says "Not from here", and no time passes, if a step couldn't be done when its turn came. He says
the same if a late start would bring him to a step that he has never taken in those circumstances,
or that he knows would end the morning. You have to type that experiment yourself.

test/walkthrough.txt is a whole game, and so a spoiler.

## Stopping for the night

`save anna` keeps the game in anna.save, in the current folder, and from then on it saves itself
before each reply. Plain `save` uses the name that the game already has, or else "norris". A name is
up to 20 letters, digits or hyphens, and starts with a letter. To carry on another day:

    tmp/main anna

If a reply begins "(That couldn't be saved.)", play goes on, and the next line tries again under the
name that the game already has. A first save, or one under a new name, isn't tried again if it
fails. It changes nothing, and the reply says so and tells you what to type. One that works leaves
the old file as it stands.

Saving never overwrites a game that this copy didn't open or write. If anything else turns up in
anna.save while you play, it's left alone and saves fail, so save under another name. There's one
limit: a change to the file at the very instant of saving may be missed, and overwritten.

`quit` and the end of input make a missing file again. If a step isn't saved, or the file can't be
made or holds something else, `quit` warns you, and has to be typed twice running. The end of input
never asks.

The program refuses to start, and exits with 2, if the name is bad or the game is missing,
unreadable, damaged or in use by another running copy. A game that has been won just shows its
ending. The empty, hidden file .anna.save.lock is how copies keep out of each other's way. It needn't
be copied with the game, and can be removed when nothing is running.

## Known limits

- A line with no real words in it, such as `?`, `...` or `please`, gets no reply.
- `retrace my steps` and `get the ball from the lawn` aren't understood, and `save, quit` saves a
  game called "quit".
- When `retrace` gets "Not from here", the reply doesn't say which step is the trouble.
- If the lock file can't be opened, the game opens even while it's in use. Until that file can be
  opened, the game only saves under a new name, and nothing says why.

## What's proved

The proofs cover what a command does, once the line has been read. They reach up to `Sitting.reply`,
which main calls for each line. Reading the line, wording the reply and starting the program are only
tested.

A *lesson* is what he remembers of a step: the action, the place, the circumstances that mattered
and what came of it. He *foresees* a step when a lesson tells him that it will work.

**Shortcuts**

- Each step of a shortcut is one that he has taken before, in that place and in front of each dog
  that's there, and the circumstances that mattered then hold now. Others, such as the time or
  what's in his bag, may differ.
- A shortcut leaves the game, memory included, just as taking its steps one by one would.
- It halts at the first surprise, and for nothing else. A surprise is a step that doesn't go as he
  foresaw, or a new sight. Each teaches him something, so the same thing never surprises him twice.
- If it doesn't halt, it ends where you asked.
- A request for "Rocket about" is only met when he could be seen on the green, and one for "Rocket
  gone" when he couldn't. That he's about whenever he could be seen, and isn't gone before he has
  come, are only tested.
- If he foresees any route to what you asked for, he sets off on the best: the one that ends
  soonest, then has the fewest feeds and throws, then has the fewest steps other than waits.
- That goes for `get the ball` in the garden and `get the sausage` in the butcher's too. They're a
  single step just when he hasn't got the thing and foresees no route to it.

**Retracing**

- `retrace` repeats the latest morning on which he was cornered, not counting whistles. He takes its
  steps in order, all but the last, unless a surprise halts him. A morning can't be retraced if any
  of it was played before the game had `retrace`.
- From a fresh morning, it leaves him just as he stood before the step that got him cornered.
- He never sets off if a step couldn't be done when its turn came. He always sets off if the steps
  can all be done and he foresees them all.
- When he doesn't set off, nothing changes.

**His memory**

- If several lessons fit a step, he goes by the one whose rule comes first in the village's list.
- He foresees the step just when that lesson is of a step that worked, it would end by nine, and each
  dog that he expects there has seen him do it. He expects it to work just as it did then. A step
  that only went wrong by running past nine counts as one that worked. He never foresees the win.
- A step adds to his memory the rule that decided it, the dogs in view when it began, the place that
  it took him to, the sights in view afterwards and any dog that cornered him. It adds no others.
- He never forgets any of those.

**The morning**

- What an action does depends on the situation, and never on his memory.
- Being cornered, and nothing else, starts a new morning, and it starts exactly as the first did. A
  step that would end after nine gets him cornered by Vesper.
- A question, a line that isn't understood and an action that can't be done change nothing.
- A request with no route takes no time and teaches him nothing, even if he gives a hint. It does
  become what `again` asks for.
- A typed wait runs its full length, unless he's cornered.
- A step, a wait or a `retrace` never changes what `again` asks for.

**Saving**

- Whatever is written for a game reads back as just the same game: the situation, his memory, what
  `again`, `steps` and `retrace` refer to, this morning's steps, his turns of phrase and whether he
  has won.
- While a game is saving itself, each reply comes after all of the game has been written, or else
  begins "(That couldn't be saved.)". That it starts saving itself, after `save` or on carrying on,
  and doesn't stop, is only tested.
- Once a game has its file, a save only writes on condition that the file is missing, or has bytes
  that this copy has on record as its own. Keeping that record is only tested.
- Saving and quitting change nothing in the game.
- The check on a saved game fails if any one byte has been changed, and no bytes make it crash. A
  game that passes has only rules and sights that are true of the village. That the program then
  refuses a file that fails is only tested.
- `quit` ends the program just when there's nothing to lose or you've just been warned. Any other
  line that isn't blank cancels the warning. Unless you were warned, every step has been saved, and
  `quit` has looked at the game's file, if it has one. That a file which is found wanting is made
  again or warned of, and that you were really shown the warning, are only tested.

The proofs take the village as it's written: its rules, its sights, how the morning starts and what
each circumstance means. A shortcut is proved never to meet a step that's unknown or refused, and
the search for a route is proved to end. But that the whole program never crashes is only tested.

## What's only tested

- Of routes that tie in all else, he takes one that puts off waiting.
- If he can't foresee all of a `retrace`, he still sets off when a surprise would halt him first.
- No first step but a whistle corners him, so a morning to retrace always has a step in it.
- The village itself: the morning can be won in two ways, each of the eleven dogs can corner him,
  every rule can come up in play, and just feeding and throwing cost a biscuit or the ball.
- What each circumstance means, and what he starts the morning with.
- Which morning taught him a lesson, and how many times he has done it.
- Reading commands. So a shortcut is only proved to end in the request as he read it, which he
  repeats when he gets there. Telling `get the ball` from `take the ball` and `take the ball on the
  lawn`, which are always a single step, is part of the reading.
- All of the telling, including his excuses and the width of a line. `notes` lists first the lesson
  that he goes by, and typing what `steps` prints repeats the shortcut.
- The program ends on a win, on quitting and at the end of its input.
- Every game that play can reach can be written, and is small enough to be read. After carrying on,
  each reply is word for word what it would have been.
- All that the disk does: which file is written, that no other game is overwritten, that a kill, a
  power cut or a failing disk loses no step that was shown as saved, that two copies can't keep one
  game, and that `quit` and the end of input make a missing file again.
- Names, and the refusal of a file that's cut short or isn't a game.
- A game that was saved before there was a `retrace` still opens.
- A forged file that opens can be played without a crash.
- A saved game doesn't grow with the mornings, beyond a few digits.

Foresight, routes, shortcuts, retracing and the hint to wait are also compared, over random play, with
a plain diary of his mornings that's kept apart from his memory (src/diary.tests).

## The code

src/village/ is the truth about the morning, as a list of rules and sights. src/memory.stet holds the
ones that he has met, and src/planner.stet searches those alone. src/game.stet takes every step,
whether it's typed or comes from src/shortcut.stet, and keeps those that `retrace` needs.
src/trail.stet checks such steps against the village. src/session.stet turns a command into a reply,
and src/sitting.stet is one run of the program, with its saving and quitting. src/save_format.stet
turns a session into bytes, and src/save_file.stet keeps them on the disk. saved/ records the format.
src/proofs/ has the lemmas for the planner, for shortcuts and for the steps that are kept.
