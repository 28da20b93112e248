# Eleven Dogs, One Morning

This is a time-loop game for the terminal. Norris the postman has an hour to get a sausage to the
church. Whenever one of eleven dogs corners him, it's eight o'clock again, and only his memory has
changed.

You experiment with gates, biscuits and timing, and you never have to retype what you've mastered.
If you name a situation, he splices a route to it out of things that have worked before.

## Building and starting it

The game is written in Stet, so you need the `stet` command. In this folder, these two commands
build the game and start it:

    stet build
    tmp/main

There's no prompt. Type one command on each line, and the game replies. It ends when you win, when
you quit or when its input ends, and it then exits with 0.

## An example

Here Norris bribes his way to the green, gives up that morning by whistling, and is then asked to
get to the green again:

    printf '%s\n' 'go to the High Street' 'give Pickle a biscuit' 'go to the green' \
      'whistle' 'get to the green' | tmp/main | tail -n 12

`tail` keeps just the reply to the last line, which is this:

    Norris sighs, and falls back on morning 1.

    'I trudged to the High Street, paid Pickle his toll, and plodded to the green.
    So here I am, on the green. I used to like dogs.'

    THE GREEN
    A bandstand, a duck pond and Rose Cottage. Mill Lane starts on the far side.
    Bishop the bloodhound is asleep by the alley. Only his nose is on duty. The
    garden gate is shut.
    He can head for the High Street, the alley, the garden or Mill Lane.
    [Morning 2, 8:06, the green, 2 biscuits]

test/walkthrough.txt has the commands for a whole game, so it's a spoiler.

## Playing

These are the main commands, and `help` lists them in the game.

| To | Type |
|-|-|
| take a step | `go to the green`, `open the gate`, `give Pickle a biscuit`, `pat Pepper`, `take the ball`, `throw the ball`, `deliver the letter` |
| pass time | `wait`, `wait 5`, `wait until 8:20` |
| give up this morning | `whistle` |
| skip ahead | `get to the church by nine with the sausage`, `get the ball`, `get to the street at twenty past`, `get to the lane with two biscuits and the garden gate shut` |
| ask for the same situation again | `again` |
| go back to just before the dog | `retrace` |
| see the last shortcut as typed commands | `steps` |
| see what he has and knows | `look`, `bag`, `map`, `dogs`, `notes` |
| stop for the night | `save`, `save anna`, `quit` |

A line that names a situation is a *request*, and what he does about it is a *shortcut*. Two things
that each worked may not work together, so a shortcut can halt early, and then you have control
again. If he knows no route, he says what's missing. He may hint at an experiment, but a hint is
only a guess: it may not work, and there may be a better one.

`retrace` is a shortcut too, for when a dog has cornered him. He starts from where he stands, so
`wait 3` and then `retrace` plays the same morning three minutes later. If he can't do that, he says
"Not from here", and you have to type the experiment yourself.

The two lists below have the exact rules, and NOTES.md has the finer points.

## Stopping for the night

`save anna` keeps the game in anna.save, in the current folder, and from then on the game saves
itself. Plain `save` uses the name that the game already has, or else "norris". A name is up to 20
letters, digits or hyphens, and starts with a letter. Saving under a new name leaves the old file as
it stands. To carry on another day, give the name when you start the program:

    tmp/main anna

If a reply begins "(That couldn't be saved.)", play goes on, and the next line tries again under the
name that the game already has. A first save, or one under a new name, isn't tried again. If it
fails, the game keeps any name that it had, and the reply says so and tells you what to type.

If anything else turns up in anna.save while you play, it's left alone and saves fail, so save under
another name. If the file goes missing, a save, `quit` or the end of input makes it again. `quit`
warns you if a step isn't saved, or if the file can't be made or read or holds something else. You
then have to type it a second time.

The program refuses to start, and exits with 2, if the name is bad or the game is missing,
unreadable, damaged or in use by another running copy. A game that has been won just shows its
ending. Saving leaves an empty, hidden lock file, .anna.save.lock, which is how copies keep out of
each other's way. It needn't be copied with the game, and can be removed when nothing is running.

## Known limits

- A line with no real words in it, such as `?`, `...` or `please`, gets no reply.
- `retrace my steps` and `get the ball from the lawn` aren't understood, and `save, quit` saves a
  game called "quit".
- When `retrace` gets "Not from here", the reply doesn't say which step is the trouble.
- If the lock file can't be opened, the game opens even while it's in use. Until that file can be
  opened, the game only saves under a new name, and nothing says why.
- If another program changes the game's file at the very instant of saving, that change may be
  missed, and overwritten.

## What's proved

`stet prove` proves the rules in this section. They cover what a command does once its line has been
read, as far out as `Sitting.reply`, which main calls for each line. They're about commands that
finish, and they take the village as it's written.

A *lesson* is what he remembers of a step: the action, the place, the circumstances that mattered
and what came of it. He *foresees* a step when a lesson tells him that it will work.

**The morning**

- What an action does depends on the situation, and never on his memory.
- Being cornered, and nothing else, starts a new morning, and it starts exactly as the first did. A
  step may end at nine, but one that would end later gets him cornered by Vesper, wherever he is.
- A question, a line that isn't understood and an action that can't be done change nothing in the
  game, and nor do saving and quitting.
- A typed wait runs its full length, unless he's cornered.
- A step, a wait or a `retrace` never changes what `again` asks for.

**His memory**

- A step adds to his memory the rule that decided it, the dogs in view when it began, the place that
  it took him to, the sights in view afterwards and any dog that cornered him. It adds no others,
  and he never forgets any of those.
- If several lessons fit a step, he goes by the one whose rule comes first in the village's list.
- He foresees the step just when that lesson is of a step that worked, it would end by nine, and
  each dog that he expects there has seen him do it. He expects it to work just as it did then. A
  step that only went wrong by running past nine counts as one that worked. He never foresees the
  win.

**Every shortcut**

- Each step is one that he has *experienced*. That is, he has taken it before, in that place and in
  front of each dog that's there, and the circumstances that mattered then hold now. Others, such as
  the time or what's in his bag, may differ. None of its steps is ever refused.
- A shortcut leaves the game, memory included, just as taking its steps one by one would.
- It halts at the first *surprise*, and for nothing else. A surprise is a step that doesn't go as he
  foresaw, even pleasantly, or a new sight. Each teaches him something, so the same thing never
  surprises him twice.

**Requests**

- The search for a route always ends. If he isn't there already, and foresees any route to what you
  asked for, he sets off on the best. That's the one that ends soonest, then has the fewest feeds
  and throws, and then has the fewest steps other than waits.
- If he doesn't halt, he ends where you asked.
- A request with no route takes no time and teaches him nothing, even if he gives a hint. It does
  become what `again` asks for.
- `get the ball` in the garden and `get the sausage` in the butcher's are a single step just when he
  hasn't got the thing and foresees no route to it. Otherwise they're requests like any other.
- A request for "Rocket about" is only met when he could be seen on the green, and one for "Rocket
  gone" when he couldn't.

**Retracing**

- `retrace` repeats the latest morning on which he was cornered, not counting whistles. He takes its
  steps in order, all but the last, unless a surprise halts him.
- From a fresh morning, it leaves him just as he stood before the step that got him cornered.
- He never sets off if a step couldn't be done when its turn came. He always sets off if the steps
  can all be done and he foresees them all.
- When he doesn't set off, nothing changes.

**Saving and quitting**

- The bytes that a save makes of a game read back as just the same game: the situation, his memory,
  what `again`, `steps` and `retrace` refer to, this morning's steps, his turns of phrase and
  whether he has won.
- While a game is saving itself, each reply comes after all of the game has been written, or else
  begins "(That couldn't be saved.)".
- A save to the game's own file only writes on condition that the file is missing, or has bytes that
  this copy has on record as its own or is trying to write.
- The check on a saved game fails if any one byte has been changed, and no bytes make it crash. A
  game that passes has only rules and sights that are true of the village.
- `quit` is accepted just when there's nothing to lose, or you're on record as having been warned.
  Any other line that isn't blank cancels that record. If you leave unwarned, every step has been
  saved, and `quit` has looked at the game's file, if it has one.

## What's only tested

`stet test --scripts` runs the tests. Nothing in this section is proved.

**The game**

- The morning can be won in two ways, each of the eleven dogs can corner him, and every rule of the
  village can come up in play. Only feeding and throwing cost a biscuit or the ball.
- Each circumstance means what it says, and he starts the morning with the letter and three
  biscuits. Rocket is "about" whenever he could be seen, and isn't "gone" before he has come.
- He remembers which morning taught him a lesson, and how many times he has done it.
- Of routes that tie in all else, he takes one that puts off waiting.
- A late `retrace` may bring him to a step that he hasn't experienced, or that he knows would end
  the morning. He then sets off only if a surprise would halt him first.
- No first step but a whistle corners him, so a morning to retrace always has a step in it.
- Over random play, his foresight, routes, shortcuts, retracing and hints to wait agree with a plain
  diary of his mornings, which is kept apart from his memory.

**Reading and replying**

- Each line is read as it was meant. The proofs only know a request as he read it, which he repeats
  when he gets there. Part of the reading is to tell `get the ball` from `take the ball`, which is
  always a single step.
- The replies, including his excuses, are worded rightly and fit the screen. `notes` lists first the
  lesson that he goes by, and typing what `steps` prints repeats the shortcut.
- The program ends when it should, and doesn't crash, even on nonsense or on a forged game that
  opens.

**Files**

- A game starts saving itself after `save` or on carrying on, and doesn't stop. After carrying on,
  each reply is word for word what it would have been.
- Every game that play can reach can be written, and is small enough to be read. Its file doesn't
  grow with the mornings, beyond a few digits.
- A save goes to the right file, and this copy keeps a true record of its own bytes, so nobody
  else's game is overwritten. Two copies can't keep one game.
- A kill, a power cut or a failing disk loses no step that was shown as saved. The last two are
  tried on a simulated disk.
- A missing file is made again.
- You go on record as having been warned just when `quit` shows its warning.
- A bad name is refused, and so is a file that fails its check, is cut short or isn't a game.
- A game that was saved before there was a `retrace` still opens.

## The code

All of the program is in src/.

| Where | What it does |
|-|-|
| main.stet, sitting.stet | They run the program. A sitting answers each line, and deals with saving and quitting. |
| command.stet, request.stet, words.stet | They read a line as a command. |
| session.stet | It obeys an order, which is a command that's part of the game, and returns the reply. |
| game.stet | It takes every step, typed or skipped, and keeps the steps that `retrace` needs. |
| village/ | It's the truth about the morning, as a list of rules and a list of sights. |
| names.stet, situation.stet, rule.stet | They name what's in the village, and define a situation, an action, a rule and a sight. |
| memory.stet, planner.stet | His memory holds the rules and sights that he has met, and the planner searches those alone. |
| shortcut.stet, trail.stet | The first follows a route or retraces a morning. The second checks steps against the village without taking them. |
| narration.stet, refusal.stet, summary.stet, excuse.stet | They tell of a step, a step that can't be done, a shortcut and a request with no route. |
| answers.stet, journal.stet | They answer questions. The journal has those about his memory. |
| page.stet | It lays a reply out in lines. |
| save_format.stet, save_file.stet | They turn a session into bytes, and keep those on the disk. |
| proofs/ | It has the spec functions that say what each order does, and the lemmas for the planner, shortcuts, kept steps and Rocket. |

A module's own tests are beside it, in a .tests file of the same name. The tests in src/orders/ type
orders into a session, and those in src/scenes/ run the whole program on a simulated machine. Both
have a file for each subject. src/playing.tests has the helpers that play the game for them, and
src/diary.tests is the diary. The scripts in test/ run the built program.

Stet writes the two other folders. saved/ records the format of a saved game, and proofs/found/
keeps proofs that took a long search.
