=== eleven-dogs
ELEVEN DOGS, ONE MORNING

It is eight o'clock on Norris's first Tuesday as postman of Nether Barking. He
has three dog biscuits, a letter for Miss Pym at Rose Cottage, and a docket
that has been in the tray for some time:

  COLLECT one sausage, Hogg's. DELIVER to V., the church porch, BY NINE.

It shouldn't take long. (Try "go to the High Street", or "help".)

THE POST OFFICE
The sorting room smells of string. The calendar says Tuesday.
He can head for the High Street.
[Morning 1, 8:00, the post office, 3 biscuits]

THE HIGH STREET
A war memorial, a telephone box and Hogg's the butcher's. The curtains twitch.
Pickle the terrier is under a bench on the way to the green, simmering. Major,
the Colonel's Alsatian, is on sentry duty on the butcher's mat.
He can head for the post office, the butcher's or the green.
[Morning 1, 8:02, the High Street, 3 biscuits]

Pickle inspects the biscuit on both sides, like a customs officer, and waves
him on.
[Morning 1, 8:03, the High Street, 2 biscuits]

Saved as "anna", and it will save itself from now on. To carry on another day,
give that name when you start the program.
[Morning 1, 8:03, the High Street, 2 biscuits]

THE GREEN
A bandstand, a duck pond and Rose Cottage. Mill Lane starts on the far side.
Bishop the bloodhound is asleep by the alley. Only his nose is on duty. The
garden gate is shut.
He can head for the High Street, the alley, the garden or Mill Lane.
[Morning 1, 8:06, the green, 2 biscuits]

What he took for the wall at this end of the alley is Tiny, who rolls over.
There's no reasoning with the back of a mastiff. The front end faces the
butcher's.

*** Cornered by Tiny the mastiff (1 of the 11 dogs so far) ***

The light goes odd. It is eight o'clock on Tuesday, and he has three biscuits.
Nobody else has noticed, but Norris remembers everything. (To skip what he has
done before, name a situation: "get to the High Street".)

THE POST OFFICE
The sorting room smells of string. The calendar says Tuesday.
He can head for the High Street.
[Morning 2, 8:00, the post office, 3 biscuits]

Norris sighs, and falls back on morning 1.

'I trudged to the High Street, paid Pickle his toll, and plodded to the green.
So here I am, on the green. I used to like dogs.'

THE GREEN
A bandstand, a duck pond and Rose Cottage. Mill Lane starts on the far side.
Bishop the bloodhound is asleep by the alley. Only his nose is on duty. The
garden gate is shut.
He can head for the High Street, the alley, the garden or Mill Lane.
[Morning 2, 8:06, the green, 2 biscuits]

The gate swings open. A notice on it says PLEASE SHUT, twice.
[Morning 2, 8:07, the green, 2 biscuits]

=== eleven-dogs anna
ELEVEN DOGS, ONE MORNING

Norris opens one eye. It is still Tuesday.

THE GREEN
A bandstand, a duck pond and Rose Cottage. Mill Lane starts on the far side.
Bishop the bloodhound is asleep by the alley. Only his nose is on duty. The
garden gate is open.
He can head for the High Street, the alley, the garden or Mill Lane.
[Morning 2, 8:07, the green, 2 biscuits]

His last shortcut was the same as typing:
  go to the High Street
  give Pickle a biscuit
  go to the green
[Morning 2, 8:07, the green, 2 biscuits]

THE GARDEN
A sundial, a lawn cut with scissors, and Miss Pym's brass letterbox. Duchess
the Pekingese is enthroned on the step, with one eye on the gate. A red ball
lies on the lawn. The garden gate is open.
He can head for the green.
[Morning 2, 8:08, the garden, 2 biscuits]

Duchess has never once played with the ball, but it is hers, and she has
nothing else to occupy her. Six pounds of Pekingese put thirteen stone of
postman on the sundial.

*** Cornered by Duchess the Pekingese (2 of the 11 dogs so far) ***

Eight o'clock. Tuesday. Three biscuits. He is beginning to see a pattern.

THE POST OFFICE
The sorting room smells of string. The calendar says Tuesday.
He can head for the High Street.
[Morning 3, 8:00, the post office, 3 biscuits]

Norris shuts his eyes, and falls back on morning 1.

'I trudged to the High Street, paid Pickle his toll (that's 3 times now), and
plodded to the green. So here I am, on the green. I could do it in my sleep,
if I ever got any.'

THE GREEN
A bandstand, a duck pond and Rose Cottage. Mill Lane starts on the far side.
Bishop the bloodhound is asleep by the alley. Only his nose is on duty. The
garden gate is shut.
He can head for the High Street, the alley, the garden or Mill Lane.
[Morning 3, 8:06, the green, 2 biscuits]

What he has learned. Where two lines about one action both fit, the first
applies.
At the post office:
  go to the High Street: 2 minutes (morning 1)
In the High Street:
  go to the green, with Pickle fed: 3 minutes (morning 1)
  give Pickle a biscuit, with Pickle unfed: paid Pickle his toll, 1 minute
    (morning 1)
On the green:
  go to the alley: CORNERED by Tiny (morning 1)
  open the garden gate, with the garden gate shut: opened the garden gate, 1
    minute (morning 2)
  go to the garden, with the garden gate open: 1 minute (morning 2)
In the garden:
  take the ball: CORNERED by Duchess (morning 2)
[Morning 3, 8:06, the green, 2 biscuits]

  Pickle the terrier, seen in the High Street.
  Major the Alsatian, seen in the High Street.
  Tiny the mastiff. Has cornered him.
  Bishop the bloodhound, seen on the green.
  Duchess the Pekingese, seen in the garden. Has cornered him.
He has 6 dogs still to meet.
[Morning 3, 8:06, the green, 2 biscuits]

Saved as "anna", and it will save itself from now on. To carry on another day,
give that name when you start the program.
[Morning 3, 8:06, the green, 2 biscuits]

Norris puts down the bag, puts two fingers in his mouth and gets it over with.
Pickle can hear a whistle anywhere in the parish, and regards it as cancelling
all agreements.

*** Cornered by Pickle the terrier (3 of the 11 dogs so far) ***

Eight o'clock. His trousers are whole again, which is something.

THE POST OFFICE
The sorting room smells of string. The calendar says Tuesday.
He can head for the High Street.
[Morning 4, 8:00, the post office, 3 biscuits]

Norris goes back to bed. It will still be Tuesday.

=== eleven-dogs
ELEVEN DOGS, ONE MORNING

It is eight o'clock on Norris's first Tuesday as postman of Nether Barking. He
has three dog biscuits, a letter for Miss Pym at Rose Cottage, and a docket
that has been in the tray for some time:

  COLLECT one sausage, Hogg's. DELIVER to V., the church porch, BY NINE.

It shouldn't take long. (Try "go to the High Street", or "help".)

THE POST OFFICE
The sorting room smells of string. The calendar says Tuesday.
He can head for the High Street.
[Morning 1, 8:00, the post office, 3 biscuits]

THE HIGH STREET
A war memorial, a telephone box and Hogg's the butcher's. The curtains twitch.
Pickle the terrier is under a bench on the way to the green, simmering. Major,
the Colonel's Alsatian, is on sentry duty on the butcher's mat.
He can head for the post office, the butcher's or the green.
[Morning 1, 8:02, the High Street, 3 biscuits]

There's already a game called "anna". Try another name.
[Morning 1, 8:02, the High Street, 3 biscuits]

A name is one word of up to 20 letters, digits or hyphens, and starts with a
letter.
[Morning 1, 8:02, the High Street, 3 biscuits]

A name is one word of up to 20 letters, digits or hyphens, and starts with a
letter.
[Morning 1, 8:02, the High Street, 3 biscuits]

This game isn't saved. Type "save", or "quit" again to lose it.
[Morning 1, 8:02, the High Street, 3 biscuits]

Major endures it, eyes front. His disc reads BREAKFAST 0820.
[Morning 1, 8:03, the High Street, 3 biscuits]

This game isn't saved. Type "save", or "quit" again to lose it.
[Morning 1, 8:03, the High Street, 3 biscuits]

Norris goes back to bed. It will still be Tuesday.

=== eleven-dogs ANNA
ELEVEN DOGS, ONE MORNING

Norris opens one eye. It is still Tuesday.

THE POST OFFICE
The sorting room smells of string. The calendar says Tuesday.
He can head for the High Street.
[Morning 4, 8:00, the post office, 3 biscuits]

Norris hitches up the bag, and splices mornings 1 and 2.

'I trudged to the High Street, paid Pickle his toll (that's 4 times now), and
plodded to the green. Then I opened the garden gate, and tramped to the
garden. So here I am, in the garden. No, don't thank me. Nobody does.'

THE GARDEN
A sundial, a lawn cut with scissors, and Miss Pym's brass letterbox. Duchess
the Pekingese is enthroned on the step, with one eye on the gate. A red ball
lies on the lawn. The garden gate is open.
He can head for the green.
[Morning 4, 8:08, the garden, 2 biscuits]

Miss Pym has the door open before the letter lands. She is just off to do the
church flowers, he looks peaky, and he must have some lavender. It makes his
eyes water. He could have a kipper in the bag now, and nobody would know.
[Morning 4, 8:11, the garden, 2 biscuits]

Duchess accepts the tribute and turns her back, so as not to be seen chewing.
[Morning 4, 8:12, the garden, 1 biscuit]

The ball goes into the mailbag. It is damp. He tries not to think of it as
theft.
[Morning 4, 8:13, the garden, 1 biscuit]

THE GREEN
A bandstand, a duck pond and Rose Cottage. Mill Lane starts on the far side.
Bishop the bloodhound is asleep by the alley. Only his nose is on duty. The
garden gate is open.
He can head for the High Street, the alley, the garden or Mill Lane.
[Morning 4, 8:14, the green, 1 biscuit]

The latch clicks. Behind it, someone small is disappointed.
[Morning 4, 8:15, the green, 1 biscuit]

THE HIGH STREET
A war memorial, a telephone box and Hogg's the butcher's. The curtains twitch.
Pickle is off the boil, and has crumbs in his beard. Major, the Colonel's
Alsatian, is on sentry duty on the butcher's mat.
He can head for the post office, the butcher's or the green.
[Morning 4, 8:18, the High Street, 1 biscuit]

Norris waits.
8:20. The butcher's mat is empty. From upstairs comes the sound of a
five-minute breakfast.
[Morning 4, 8:20, the High Street, 1 biscuit]

He steps over the empty mat. It is still warm.

THE BUTCHER'S
Sawdust, tiles and a plaster pig. The back door gives on to an alley. One
sausage lies on the counter, with a label on it.
He can head for the High Street or the alley.
[Morning 4, 8:21, the butcher's, 1 biscuit]

Mr Hogg wraps the sausage as if it were going abroad. It takes five minutes.
'Standing order,' he says. 'Old Wilf took one up every morning for eleven
years, till he passed. Nobody's come for it since.' The smell goes straight
through the paper.
[Morning 4, 8:26, the butcher's, 1 biscuit]

THE ALLEY
A brick slot between the butcher's and the green, with a coal yard on one
side. Tiny the mastiff is lying in the alley, and is the same shape as it. The
yard gate is shut.
He can head for the butcher's or the green.
[Morning 4, 8:27, the alley, 1 biscuit]

The yard gate groans open. Tiny takes an interest.
[Morning 4, 8:28, the alley, 1 biscuit]

Tiny takes the biscuit in his front teeth and tiptoes into the coal yard with
it.
[Morning 4, 8:29, the alley, 0 biscuits]

He drops the latch on Tiny. The crunching stops, and then, philosophically,
resumes.
[Morning 4, 8:30, the alley, 0 biscuits]

As the sausage reaches the green, Bishop's nose rises, with Bishop attached.
It gets a lungful of lavender. He sneezes eleven times, forgets what he was
doing and lies down.

THE GREEN
A bandstand, a duck pond and Rose Cottage. Mill Lane starts on the far side.
Bishop the bloodhound is asleep by the alley. Only his nose is on duty. Rocket
the greyhound is a streak between here and Mill Lane. 'Twelve minutes!' shouts
a boy with a stopwatch. 'Eight twenty-eight till twenty to, unless he sees a
ball!' The garden gate is shut.
He can head for the High Street, the alley, the garden or Mill Lane.
[Morning 4, 8:33, the green, 0 biscuits]

Norris waits.
8:40. The greyhound has been led home in a blanket, and the way to Mill Lane
is clear.
[Morning 4, 8:40, the green, 0 biscuits]

MILL LANE
The lane forks, for the farm or the bridge. The church shows over the river.
He can head for the green, the farmyard or the bridge.
[Morning 4, 8:44, Mill Lane, 0 biscuits]

THE FARMYARD
Mud, a tractor and a paddock. A track runs down to the river. Fly the sheepdog
lies across the track, gazing at forty sheep who don't need her. The paddock
gate is shut.
He can head for Mill Lane or the towpath.
[Morning 4, 8:47, the farmyard, 0 biscuits]

Forty sheep consider the gap, and then pour through it and off down the lane
to the bridge. Fly gives him one look of professional disgust and goes after
them.
[Morning 4, 8:48, the farmyard, 0 biscuits]

THE TOWPATH
Seven stepping stones cross the river to the back of the churchyard. Admiral
the Labrador stands on the middle stone, wet through and full of hope.
He can head for the farmyard or the churchyard.
[Morning 4, 8:51, the towpath, 0 biscuits]

The ball goes downstream. Admiral is launched after it, and displaces much of
the river.
[Morning 4, 8:52, the towpath, 0 biscuits]

He crosses by the stepping stones, and misses only one.

THE CHURCHYARD
Yews and Pyms. The newest stone says WILFRED OAKES, POSTMAN. RETURNED TO
SENDER.
He can head for the towpath, the bridge or the church.
[Morning 4, 8:56, the churchyard, 0 biscuits]

THE CHURCH
The porch of St Roch's, patron saint of dogs. The step is worn into two
hollows. In one hollow lies Vesper, an old black dog with a white muzzle. He
is watching the path, and now and then the clock.
He can head for the churchyard.
[Morning 4, 8:57, the church, 0 biscuits]

Norris sits down on the step and unwraps the paper. 'Sorry it's late,' he
says. 'Wilf can't come any more. It'll be me from now on.'

Vesper looks down the path once more. Then he eats the sausage, slowly, and
puts his chin on the mailbag.

The clock strikes nine. A little later, for the first time in a long while, it
is one minute past.

*** Delivered, on morning 4 ***
He was never cornered by Major, Bishop, Rocket, Fly, Admiral, Salt, Pepper or
Vesper. But there's always Wednesday.

=== eleven-dogs anna
*** Delivered, on morning 4 ***
He was never cornered by Major, Bishop, Rocket, Fly, Admiral, Salt, Pepper or
Vesper. But there's always Wednesday.

=== eleven-dogs
ELEVEN DOGS, ONE MORNING

It is eight o'clock on Norris's first Tuesday as postman of Nether Barking. He
has three dog biscuits, a letter for Miss Pym at Rose Cottage, and a docket
that has been in the tray for some time:

  COLLECT one sausage, Hogg's. DELIVER to V., the church porch, BY NINE.

It shouldn't take long. (Try "go to the High Street", or "help".)

THE POST OFFICE
The sorting room smells of string. The calendar says Tuesday.
He can head for the High Street.
[Morning 1, 8:00, the post office, 3 biscuits]

Norris waits.
[Morning 1, 8:01, the post office, 3 biscuits]

This game isn't saved. Type "save", or "quit" again to lose it.
[Morning 1, 8:01, the post office, 3 biscuits]

Saved as "norris", and it will save itself from now on. To carry on another
day, give that name when you start the program.
[Morning 1, 8:01, the post office, 3 biscuits]

THE HIGH STREET
A war memorial, a telephone box and Hogg's the butcher's. The curtains twitch.
Pickle the terrier is under a bench on the way to the green, simmering. Major,
the Colonel's Alsatian, is on sentry duty on the butcher's mat.
He can head for the post office, the butcher's or the green.
[Morning 1, 8:03, the High Street, 3 biscuits]

Saved as "take-2", and it will save itself from now on. To carry on another
day, give that name when you start the program.
[Morning 1, 8:03, the High Street, 3 biscuits]

There's already a game called "norris". Try another name.
[Morning 1, 8:03, the High Street, 3 biscuits]

Major endures it, eyes front. His disc reads BREAKFAST 0820.
[Morning 1, 8:04, the High Street, 3 biscuits]

Norris goes back to bed. It will still be Tuesday.

=== eleven-dogs
ELEVEN DOGS, ONE MORNING

It is eight o'clock on Norris's first Tuesday as postman of Nether Barking. He
has three dog biscuits, a letter for Miss Pym at Rose Cottage, and a docket
that has been in the tray for some time:

  COLLECT one sausage, Hogg's. DELIVER to V., the church porch, BY NINE.

It shouldn't take long. (Try "go to the High Street", or "help".)

THE POST OFFICE
The sorting room smells of string. The calendar says Tuesday.
He can head for the High Street.
[Morning 1, 8:00, the post office, 3 biscuits]

Norris waits.
[Morning 1, 8:01, the post office, 3 biscuits]

This game isn't saved. Type "save", or "quit" again to lose it.
[Morning 1, 8:01, the post office, 3 biscuits]

THE POST OFFICE
The sorting room smells of string. The calendar says Tuesday.
He can head for the High Street.
[Morning 1, 8:01, the post office, 3 biscuits]

This game isn't saved. Type "save", or "quit" again to lose it.
[Morning 1, 8:01, the post office, 3 biscuits]

Norris goes back to bed. It will still be Tuesday.

=== eleven-dogs
ELEVEN DOGS, ONE MORNING

It is eight o'clock on Norris's first Tuesday as postman of Nether Barking. He
has three dog biscuits, a letter for Miss Pym at Rose Cottage, and a docket
that has been in the tray for some time:

  COLLECT one sausage, Hogg's. DELIVER to V., the church porch, BY NINE.

It shouldn't take long. (Try "go to the High Street", or "help".)

THE POST OFFICE
The sorting room smells of string. The calendar says Tuesday.
He can head for the High Street.
[Morning 1, 8:00, the post office, 3 biscuits]

THE HIGH STREET
A war memorial, a telephone box and Hogg's the butcher's. The curtains twitch.
Pickle the terrier is under a bench on the way to the green, simmering. Major,
the Colonel's Alsatian, is on sentry duty on the butcher's mat.
He can head for the post office, the butcher's or the green.
[Morning 1, 8:02, the High Street, 3 biscuits]

Pickle inspects the biscuit on both sides, like a customs officer, and waves
him on.
[Morning 1, 8:03, the High Street, 2 biscuits]

THE GREEN
A bandstand, a duck pond and Rose Cottage. Mill Lane starts on the far side.
Bishop the bloodhound is asleep by the alley. Only his nose is on duty. The
garden gate is shut.
He can head for the High Street, the alley, the garden or Mill Lane.
[Morning 1, 8:06, the green, 2 biscuits]

Norris waits.
8:28. Rocket the greyhound is a streak between here and Mill Lane. 'Twelve
minutes!' shouts a boy with a stopwatch. 'Eight twenty-eight till twenty to,
unless he sees a ball!'
8:40. The greyhound has been led home in a blanket, and the way to Mill Lane
is clear.
[Morning 1, 8:41, the green, 2 biscuits]

There's already a game called "anna". Try another name.
[Morning 1, 8:41, the green, 2 biscuits]

This game isn't saved. Type "save", or "quit" again to lose it.
[Morning 1, 8:41, the green, 2 biscuits]

Saved as "bob", and it will save itself from now on. To carry on another day,
give that name when you start the program.
[Morning 1, 8:41, the green, 2 biscuits]

Norris puts down the bag, puts two fingers in his mouth and gets it over with.
Pickle can hear a whistle anywhere in the parish, and regards it as cancelling
all agreements.

*** Cornered by Pickle the terrier (1 of the 11 dogs so far) ***

The light goes odd. It is eight o'clock on Tuesday, and he has three biscuits.
Nobody else has noticed, but Norris remembers everything. (To skip what he has
done before, name a situation: "get to the High Street".)

THE POST OFFICE
The sorting room smells of string. The calendar says Tuesday.
He can head for the High Street.
[Morning 2, 8:00, the post office, 3 biscuits]

'I can be on the green with Rocket about at 8:28, but I don't know how to do
it by 8:20.'
[Morning 2, 8:00, the post office, 3 biscuits]

Norris sighs, and falls back on morning 1.

'I trudged to the High Street, paid Pickle his toll, and plodded to the green.
Then I stood about until 8:28. So here I am, on the green with Rocket about. I
used to like dogs.'

THE GREEN
A bandstand, a duck pond and Rose Cottage. Mill Lane starts on the far side.
Bishop the bloodhound is asleep by the alley. Only his nose is on duty. Rocket
the greyhound is a streak between here and Mill Lane. 'Twelve minutes!' shouts
a boy with a stopwatch. 'Eight twenty-eight till twenty to, unless he sees a
ball!' The garden gate is shut.
He can head for the High Street, the alley, the garden or Mill Lane.
[Morning 2, 8:28, the green, 2 biscuits]

Norris shuts his eyes, and falls back on morning 1.

'I stood about until 8:40. So here I am, on the green with Rocket gone. I
could do it in my sleep, if I ever got any.'

THE GREEN
A bandstand, a duck pond and Rose Cottage. Mill Lane starts on the far side.
Bishop the bloodhound is asleep by the alley. Only his nose is on duty. The
greyhound has been led home in a blanket, and the way to Mill Lane is clear.
The garden gate is shut.
He can head for the High Street, the alley, the garden or Mill Lane.
[Morning 2, 8:40, the green, 2 biscuits]

Norris goes back to bed. It will still be Tuesday.

