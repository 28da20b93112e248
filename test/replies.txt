===

Things to do, which take time:
  go to PLACE        open gate, shut gate     give DOG a biscuit, pat DOG
  take THING         deliver THING            throw the ball
  wait, wait 5, wait until 8:20               whistle (gives up this morning)
Shortcuts, which he splices together from things that he has done before:
  get to the green                            get the sausage
  get to the church by nine with the sausage  get to the street at 8:20
  get to the lane with two biscuits and the garden gate shut
  again (asks for the same situation)         steps (spells out the last one)
  retrace (repeats the morning that got him cornered, all but its last step)
Things to ask, which take no time:
  look, bag, map, dogs, notes (what he has learned), help, quit
To stop for the night:
  save, save NAME (from then on, the game saves itself after every line)
  To carry on another day, give that name when you start the program.
[Morning 1, 8:00, the post office, 3 biscuits]

He has learned nothing yet. It's early.
[Morning 1, 8:00, the post office, 3 biscuits]

He has 11 dogs still to meet.
[Morning 1, 8:00, the post office, 3 biscuits]

Where he has been, and where the ways lead. A star marks where he hasn't.
  The post office: the High Street*
[Morning 1, 8:00, the post office, 3 biscuits]

He hasn't taken a shortcut yet.
[Morning 1, 8:00, the post office, 3 biscuits]

He hasn't been asked to get anywhere yet.
[Morning 1, 8:00, the post office, 3 biscuits]

Norris goes back to bed. It will still be Tuesday.

===

Norris can make nothing of "dance" there. Try "help".

Norris waits for the rest of the sentence.

That was quick.

It is 8:00 already.

There's no gate here.

There's no dog here. He savours it.

Tiny isn't here, for once.

He can only be asked to end up in one place.

He is only issued with three biscuits.

Say whether the yard gate is to be open or shut.

Norris can make nothing of "steps" there. Try "help".

Norris can make nothing of "lawn" there. Try "help".

Norris goes back to bed. It will still be Tuesday.

===

THE HIGH STREET
A war memorial, a telephone box and Hogg's the butcher's. The curtains twitch.
Pickle the terrier is under a bench on the way to the green, simmering. Major,
the Colonel's Alsatian, is on sentry duty on the butcher's mat.
He can head for the post office, the butcher's or the green.
[Morning 1, 8:02, the High Street, 3 biscuits]

Pickle inspects the biscuit on both sides, like a customs officer, and waves
him on.
[Morning 1, 8:03, the High Street, 2 biscuits]

THE GREEN
A bandstand, a duck pond and Rose Cottage. Mill Lane starts on the far side.
Bishop the bloodhound is asleep by the alley. Only his nose is on duty. The
garden gate is shut.
He can head for the High Street, the alley, the garden or Mill Lane.
[Morning 1, 8:06, the green, 2 biscuits]

There's no way straight to the church from here. He can head for the High
Street, the alley, the garden or Mill Lane. To splice a longer route from
memory, say "get to the church".
[Morning 1, 8:06, the green, 2 biscuits]

The garden gate is shut.
[Morning 1, 8:06, the green, 2 biscuits]

There is a proverb about this.
[Morning 1, 8:06, the green, 2 biscuits]

He hasn't got a ball.
[Morning 1, 8:06, the green, 2 biscuits]

The gate swings open. A notice on it says PLEASE SHUT, twice.
[Morning 1, 8:07, the green, 2 biscuits]

THE GARDEN
A sundial, a lawn cut with scissors, and Miss Pym's brass letterbox. Duchess
the Pekingese is enthroned on the step, with one eye on the gate. A red ball
lies on the lawn. The garden gate is open.
He can head for the green.
[Morning 1, 8:08, the garden, 2 biscuits]

Miss Pym counts it. She'd have to offer.
[Morning 1, 8:08, the garden, 2 biscuits]

Miss Pym accepts nothing but her letters.

That would be tampering with the Royal Mail.

Duchess accepts the tribute and turns her back, so as not to be seen chewing.
[Morning 1, 8:09, the garden, 1 biscuit]

The ball goes into the mailbag. It is damp. He tries not to think of it as
theft.
[Morning 1, 8:10, the garden, 1 biscuit]

Duchess has no use for a ball.

Nobody here would run after it, and he only has the one.
[Morning 1, 8:10, the garden, 1 biscuit]

Nobody here would run after it, and he only has the one.
[Morning 1, 8:10, the garden, 1 biscuit]

