# Eleven Dogs, One Morning

A time-loop game for the terminal. Norris the postman has an hour to get a sausage to the church.
Whenever one of eleven dogs corners him, it's eight o'clock again, and only his memory has changed.

You experiment with gates, biscuits and timing. You never have to retype what you've mastered: name
a situation, and he splices a route to it out of things that have worked before.

    stet build
    tmp/main

## Playing

Type one command on each line. `help` lists them all.

| To | Type |
|-|-|
| take a step | `go to the green`, `open the gate`, `give Pickle a biscuit`, `pat Pepper`, `take the ball`, `throw the ball`, `deliver the letter` |
| pass time | `wait`, `wait 5`, `wait until 8:20` |
| give up this morning | `whistle` |
| skip ahead | `get to the church by nine with the sausage`, `get the ball`, `get to the street at twenty past`, `get to the lane with two biscuits and the garden gate shut` |
| ask for the same situation again | `again` |
| see the last shortcut as typed commands | `steps` |
| see what he has and knows | `look`, `bag`, `map`, `dogs`, `notes` |

After `go to the High Street`, `give Pickle a biscuit`, `go to the green` and `whistle`, the command
`get to the green` prints:

    Norris sighs, and falls back on morning 1.

    'I trudged to the High Street, paid Pickle his toll, and plodded to the green.
    So here I am, on the green. I used to like dogs.'

Two things that each worked may not work together. At the first thing that's new to him, the
shortcut stops and you have control again. He remembers that too, and plans around it next time. If
he knows no route, he says what's missing, and no time passes.

test/walkthrough.txt is a whole game, and so a spoiler.

## What's proved

- A shortcut leaves the game, memory included, just as taking its steps one by one would.
- A shortcut halts at the first step that goes otherwise than he foresaw or shows him a new sight,
  and at no other.
- He only foresees a step if he remembers doing that thing in that place, under circumstances that
  hold now, and no dog stopping him. The only step that he can come to remember is one that he has
  just taken. That each step of a shortcut is foreseen is checked just before he takes it.
- What an action does depends on the situation, and never on his memory.
- Being cornered, and nothing else, starts a new morning, and it starts exactly as the first did.
- He never forgets a step or a sight.

## What's only tested

- The planner finds the earliest route that his memory holds, and the route ends where you asked.
- A surprise is always something new to him, so the same thing never surprises him twice.
- The village itself: the morning can be won in two ways, each of the eleven dogs can corner him,
  and every rule can come up in play.
- Reading commands, and all of the telling, including that typing what `steps` prints repeats the
  shortcut.

## The code

src/village/ is the truth about the morning, as a list of rules and sights. src/memory.stet holds the
ones that he has met, and src/planner.stet searches those alone. src/game.stet takes every step,
whether it's typed or comes from src/shortcut.stet. src/session.stet turns a line into a reply.
