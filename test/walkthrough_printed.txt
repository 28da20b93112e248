ELEVEN DOGS, ONE MORNING

It is eight o'clock on Norris's first Tuesday as postman of Nether Barking. He
has three dog biscuits, a letter for Miss Pym at Rose Cottage, and a docket
that has been in the tray for some time:

  COLLECT one sausage, Hogg's. DELIVER to V., the church porch, BY NINE.

It shouldn't take long. (Try "go to the High Street", or "help".)

THE POST OFFICE
The sorting room smells of string. The calendar says Tuesday.
He can head for the High Street.
[Morning 1, 8:00, the post office, 3 biscuits]

THE HIGH STREET
A war memorial, a telephone box and Hogg's the butcher's. The curtains twitch.
Pickle the terrier is under a bench on the way to the green, simmering. Major,
the Colonel's Alsatian, is on sentry duty on the butcher's mat.
He can head for the post office, the butcher's or the green.
[Morning 1, 8:02, the High Street, 3 biscuits]

Pickle comes out from under the bench like a cork and runs him up the war
memorial. From the top, Norris can see that the dog isn't looking at his
ankles at all. He is looking at the biscuit pocket.

*** Cornered by Pickle the terrier (1 of the 11 dogs so far) ***

The light goes odd. It is eight o'clock on Tuesday, and he has three biscuits.
Nobody else has noticed, but Norris remembers everything. (To skip what he has
done before, name a situation: "get to the High Street".)

THE POST OFFICE
The sorting room smells of string. The calendar says Tuesday.
He can head for the High Street.
[Morning 2, 8:00, the post office, 3 biscuits]

Norris sighs, and falls back on morning 1.

'I trudged to the High Street. So here I am, in the High Street. I used to
like dogs.'

THE HIGH STREET
A war memorial, a telephone box and Hogg's the butcher's. The curtains twitch.
Pickle the terrier is under a bench on the way to the green, simmering. Major,
the Colonel's Alsatian, is on sentry duty on the butcher's mat.
He can head for the post office, the butcher's or the green.
[Morning 2, 8:02, the High Street, 3 biscuits]

Major rises, marches him backwards into the telephone box and sits against the
door. 'No use arguing,' calls the Colonel from upstairs. 'Dog's on duty.
Stands down for breakfast at twenty past eight, five minutes, not a second
more.'

*** Cornered by Major the Alsatian (2 of the 11 dogs so far) ***

Eight o'clock. Tuesday. Three biscuits. He is beginning to see a pattern.

THE POST OFFICE
The sorting room smells of string. The calendar says Tuesday.
He can head for the High Street.
[Morning 3, 8:00, the post office, 3 biscuits]

Norris shuts his eyes, and falls back on morning 1.

'I trudged to the High Street. So here I am, in the High Street. I could do it
in my sleep, if I ever got any.'

THE HIGH STREET
A war memorial, a telephone box and Hogg's the butcher's. The curtains twitch.
Pickle the terrier is under a bench on the way to the green, simmering. Major,
the Colonel's Alsatian, is on sentry duty on the butcher's mat.
He can head for the post office, the butcher's or the green.
[Morning 3, 8:02, the High Street, 3 biscuits]

Pickle inspects the biscuit on both sides, like a customs officer, and waves
him on.
[Morning 3, 8:03, the High Street, 2 biscuits]

THE GREEN
A bandstand, a duck pond and Rose Cottage. Mill Lane starts on the far side.
Bishop the bloodhound is asleep by the alley. Only his nose is on duty. The
garden gate is shut.
He can head for the High Street, the alley, the garden or Mill Lane.
[Morning 3, 8:06, the green, 2 biscuits]

What he took for the wall at this end of the alley is Tiny, who rolls over.
There's no reasoning with the back of a mastiff. The front end faces the
butcher's.

*** Cornered by Tiny the mastiff (3 of the 11 dogs so far) ***

Eight o'clock. His trousers are whole again, which is something.

THE POST OFFICE
The sorting room smells of string. The calendar says Tuesday.
He can head for the High Street.
[Morning 4, 8:00, the post office, 3 biscuits]

Norris hitches up the bag, and splices mornings 1 and 3.

'I trudged to the High Street, paid Pickle his toll, and plodded to the green.
So here I am, on the green. No, don't thank me. Nobody does.'

THE GREEN
A bandstand, a duck pond and Rose Cottage. Mill Lane starts on the far side.
Bishop the bloodhound is asleep by the alley. Only his nose is on duty. The
garden gate is shut.
He can head for the High Street, the alley, the garden or Mill Lane.
[Morning 4, 8:06, the green, 2 biscuits]

The gate swings open. A notice on it says PLEASE SHUT, twice.
[Morning 4, 8:07, the green, 2 biscuits]

THE GARDEN
A sundial, a lawn cut with scissors, and Miss Pym's brass letterbox. Duchess
the Pekingese is enthroned on the step, with one eye on the gate. A red ball
lies on the lawn. The garden gate is open.
He can head for the green.
[Morning 4, 8:08, the garden, 2 biscuits]

Duchess has never once played with the ball, but it is hers, and she has
nothing else to occupy her. Six pounds of Pekingese put thirteen stone of
postman on the sundial.

*** Cornered by Duchess the Pekingese (4 of the 11 dogs so far) ***

Eight o'clock. He says 'Tuesday' before he has looked at the calendar.

THE POST OFFICE
The sorting room smells of string. The calendar says Tuesday.
He can head for the High Street.
[Morning 5, 8:00, the post office, 3 biscuits]

Norris looks at his boots, and splices mornings 1, 3 and 4.

'I trudged to the High Street, paid Pickle his toll (that's 3 times now), and
plodded to the green. Then I opened the garden gate, and tramped to the
garden. So here I am, in the garden. These boots are an hour old, and I've had
them for weeks.'

THE GARDEN
A sundial, a lawn cut with scissors, and Miss Pym's brass letterbox. Duchess
the Pekingese is enthroned on the step, with one eye on the gate. A red ball
lies on the lawn. The garden gate is open.
He can head for the green.
[Morning 5, 8:08, the garden, 2 biscuits]

Duchess accepts the tribute and turns her back, so as not to be seen chewing.
[Morning 5, 8:09, the garden, 1 biscuit]

The ball goes into the mailbag. It is damp. He tries not to think of it as
theft.
[Morning 5, 8:10, the garden, 1 biscuit]

Miss Pym has the door open before the letter lands. She is just off to do the
church flowers, he looks peaky, and he must have some lavender. It makes his
eyes water. He could have a kipper in the bag now, and nobody would know.
[Morning 5, 8:13, the garden, 1 biscuit]

THE GREEN
A bandstand, a duck pond and Rose Cottage. Mill Lane starts on the far side.
Bishop the bloodhound is asleep by the alley. Only his nose is on duty. The
garden gate is open.
He can head for the High Street, the alley, the garden or Mill Lane.
[Morning 5, 8:14, the green, 1 biscuit]

The latch clicks. Behind it, someone small is disappointed.
[Morning 5, 8:15, the green, 1 biscuit]

THE HIGH STREET
A war memorial, a telephone box and Hogg's the butcher's. The curtains twitch.
Pickle is off the boil, and has crumbs in his beard. Major, the Colonel's
Alsatian, is on sentry duty on the butcher's mat.
He can head for the post office, the butcher's or the green.
[Morning 5, 8:18, the High Street, 1 biscuit]

Norris waits.
8:20. The butcher's mat is empty. From upstairs comes the sound of a
five-minute breakfast.
[Morning 5, 8:20, the High Street, 1 biscuit]

He steps over the empty mat. It is still warm.

THE BUTCHER'S
Sawdust, tiles and a plaster pig. The back door gives on to an alley. One
sausage lies on the counter, with a label on it.
He can head for the High Street or the alley.
[Morning 5, 8:21, the butcher's, 1 biscuit]

Mr Hogg wraps the sausage as if it were going abroad. It takes five minutes.
'Standing order,' he says. 'Old Wilf took one up every morning for eleven
years, till he passed. Nobody's come for it since.' The smell goes straight
through the paper.
[Morning 5, 8:26, the butcher's, 1 biscuit]

Norris waits.

But nine has struck, and the post hasn't come. An old black dog is standing in
front of him, and, whichever way he turns, in front of him still. It doesn't
growl. It is prepared to wait all morning, as many times as it takes.

*** Cornered by Vesper the black dog (5 of the 11 dogs so far) ***

Eight o'clock. He wonders whether any of this counts towards his pension.

THE POST OFFICE
The sorting room smells of string. The calendar says Tuesday.
He can head for the High Street.
[Morning 6, 8:00, the post office, 3 biscuits]

Norris sighs, and splices mornings 1 and 3.

'I trudged to the High Street, paid Pickle his toll (that's 4 times now), and
plodded to the green. So here I am, on the green. And all of it at the flat
rate.'

THE GREEN
A bandstand, a duck pond and Rose Cottage. Mill Lane starts on the far side.
Bishop the bloodhound is asleep by the alley. Only his nose is on duty. The
garden gate is shut.
He can head for the High Street, the alley, the garden or Mill Lane.
[Morning 6, 8:06, the green, 2 biscuits]

MILL LANE
The lane forks, for the farm or the bridge. The church shows over the river.
He can head for the green, the farmyard or the bridge.
[Morning 6, 8:10, Mill Lane, 2 biscuits]

THE BRIDGE
A packhorse bridge, one dachshund wide, with the churchyard on the other side.
Salt the dachshund holds the bridge, and looks hungry. His brother Pepper
stands behind him, and looks overlooked.
He can head for Mill Lane or the churchyard.
[Morning 6, 8:13, the bridge, 2 biscuits]

Salt turns sideways, which closes the bridge, and then advances. He hasn't
eaten since seven and he wants it known.

*** Cornered by Salt the dachshund (6 of the 11 dogs so far) ***

Eight o'clock. The same fly is on the same window. They nod to each other.

THE POST OFFICE
The sorting room smells of string. The calendar says Tuesday.
He can head for the High Street.
[Morning 7, 8:00, the post office, 3 biscuits]

Norris shuts his eyes, and splices mornings 1, 3 and 6.

'I trudged to the High Street, paid Pickle his toll (that's 5 times now), and
plodded to the bridge by way of the green and Mill Lane. So here I am, at the
bridge. Fresh air, they said. Meet people.'

THE BRIDGE
A packhorse bridge, one dachshund wide, with the churchyard on the other side.
Salt the dachshund holds the bridge, and looks hungry. His brother Pepper
stands behind him, and looks overlooked.
He can head for Mill Lane or the churchyard.
[Morning 7, 8:13, the bridge, 2 biscuits]

The biscuit begins its long journey through Salt. Pepper watches, trembling.
[Morning 7, 8:14, the bridge, 1 biscuit]

Salt has had a biscuit, and Pepper hasn't had so much as a pat. He explains
this to Norris's ankles, all the way up the lamp post.

*** Cornered by Pepper the dachshund (7 of the 11 dogs so far) ***

Eight o'clock. His mother wanted him to go into the bank.

THE POST OFFICE
The sorting room smells of string. The calendar says Tuesday.
He can head for the High Street.
[Morning 8, 8:00, the post office, 3 biscuits]

Norris hitches up the bag, and splices mornings 1, 3, 6 and 7.

'I trudged to the High Street, paid Pickle his toll (that's 6 times now), and
plodded to the bridge by way of the green and Mill Lane. Then I fed Salt. So
here I am, at the bridge with Salt fed. It's the variety that keeps me going.'

THE BRIDGE
A packhorse bridge, one dachshund wide, with the churchyard on the other side.
Salt is digesting. His brother Pepper stands behind him, and looks overlooked.
He can head for Mill Lane or the churchyard.
[Morning 8, 8:14, the bridge, 1 biscuit]

It takes three pats to cover all of Pepper. He rolls over, understood at last.
[Morning 8, 8:15, the bridge, 1 biscuit]

THE CHURCHYARD
Yews and Pyms. The newest stone says WILFRED OAKES, POSTMAN. RETURNED TO
SENDER.
He can head for the towpath, the bridge or the church.
[Morning 8, 8:18, the churchyard, 1 biscuit]

THE CHURCH
The porch of St Roch's, patron saint of dogs. The step is worn into two
hollows. In one hollow lies Vesper, an old black dog with a white muzzle. He
is watching the path, and now and then the clock.
He can head for the churchyard.
[Morning 8, 8:19, the church, 1 biscuit]

'Not from here. From a fresh morning I could do it by 8:10.' ("whistle" gives
this one up, and then "again" asks again.)
[Morning 8, 8:19, the church, 1 biscuit]

Norris puts down the bag, puts two fingers in his mouth and gets it over with.
Pickle can hear a whistle anywhere in the parish, and regards it as cancelling
all agreements.

*** Cornered by Pickle the terrier (7 of the 11 dogs so far) ***

Eight o'clock. Tuesday. Three biscuits. He is beginning to see a pattern.

THE POST OFFICE
The sorting room smells of string. The calendar says Tuesday.
He can head for the High Street.
[Morning 9, 8:00, the post office, 3 biscuits]

Norris looks at his boots, and splices mornings 1, 3 and 6.

'I trudged to the High Street, paid Pickle his toll (that's 7 times now), and
plodded to Mill Lane by way of the green. So here I am, in Mill Lane. I used
to like dogs.'

MILL LANE
The lane forks, for the farm or the bridge. The church shows over the river.
He can head for the green, the farmyard or the bridge.
[Morning 9, 8:10, Mill Lane, 2 biscuits]

THE FARMYARD
Mud, a tractor and a paddock. A track runs down to the river. Fly the sheepdog
lies across the track, gazing at forty sheep who don't need her. The paddock
gate is shut.
He can head for Mill Lane or the towpath.
[Morning 9, 8:13, the farmyard, 2 biscuits]

With all her sheep shut up, Fly has nothing to herd but him. She takes him
left of the trough, round the tractor and into the dip. It would have scored
well at a trial.

*** Cornered by Fly the sheepdog (8 of the 11 dogs so far) ***

Eight o'clock. His trousers are whole again, which is something.

THE POST OFFICE
The sorting room smells of string. The calendar says Tuesday.
He can head for the High Street.
[Morning 10, 8:00, the post office, 3 biscuits]

Norris sighs, and splices mornings 1, 3, 6 and 9.

'I trudged to the High Street, paid Pickle his toll (that's 8 times now), and
plodded to the farmyard by way of the green and Mill Lane. So here I am, in
the farmyard. I could do it in my sleep, if I ever got any.'

THE FARMYARD
Mud, a tractor and a paddock. A track runs down to the river. Fly the sheepdog
lies across the track, gazing at forty sheep who don't need her. The paddock
gate is shut.
He can head for Mill Lane or the towpath.
[Morning 10, 8:13, the farmyard, 2 biscuits]

Forty sheep consider the gap, and then pour through it and off down the lane
to the bridge. Fly gives him one look of professional disgust and goes after
them.
[Morning 10, 8:14, the farmyard, 2 biscuits]

THE TOWPATH
Seven stepping stones cross the river to the back of the churchyard. Admiral
the Labrador stands on the middle stone, wet through and full of hope.
He can head for the farmyard or the churchyard.
[Morning 10, 8:17, the towpath, 2 biscuits]

Admiral meets him on the middle stone and loves him. He loves him up against
the sluice. He'll go on loving him until somebody, anybody, throws a ball.

*** Cornered by Admiral the Labrador (9 of the 11 dogs so far) ***

Eight o'clock. He says 'Tuesday' before he has looked at the calendar.

THE POST OFFICE
The sorting room smells of string. The calendar says Tuesday.
He can head for the High Street.
[Morning 11, 8:00, the post office, 3 biscuits]

Norris shuts his eyes, and splices mornings 1, 3, 4, 5, 6, 9 and 10.

'I trudged to the High Street, paid Pickle his toll (that's 9 times now), and
plodded to the green. Then I opened the garden gate, tramped to the garden,
and paid tribute to Duchess. I stole Duchess's ball, traipsed to the farmyard
by way of the green and Mill Lane, and let the sheep out. After that I slogged
to the towpath. So here I am, on the towpath with the ball. No, don't thank
me. Nobody does.'

THE TOWPATH
Seven stepping stones cross the river to the back of the churchyard. Admiral
the Labrador stands on the middle stone, wet through and full of hope.
He can head for the farmyard or the churchyard.
[Morning 11, 8:22, the towpath, 1 biscuit]

The ball goes downstream. Admiral is launched after it, and displaces much of
the river.
[Morning 11, 8:23, the towpath, 1 biscuit]

He crosses by the stepping stones, and misses only one.

THE CHURCHYARD
Yews and Pyms. The newest stone says WILFRED OAKES, POSTMAN. RETURNED TO
SENDER. Duchess, who has found the garden gate open and followed Miss Pym, is
sitting in the church path.
He can head for the towpath, the bridge or the church.
[Morning 11, 8:27, the churchyard, 1 biscuit]

Norris puts down the bag, puts two fingers in his mouth and gets it over with.
Pickle can hear a whistle anywhere in the parish, and regards it as cancelling
all agreements.

*** Cornered by Pickle the terrier (9 of the 11 dogs so far) ***

Eight o'clock. He wonders whether any of this counts towards his pension.

THE POST OFFICE
The sorting room smells of string. The calendar says Tuesday.
He can head for the High Street.
[Morning 12, 8:00, the post office, 3 biscuits]

Norris hitches up the bag, and splices mornings 1 and 5.

'I trudged to the High Street, stood about until 8:20, and slipped into the
butcher's while Major was at breakfast. Then I watched Hogg wrap the sausage.
So here I am, with the sausage. These boots are an hour old, and I've had them
for weeks.'

THE BUTCHER'S
Sawdust, tiles and a plaster pig. The back door gives on to an alley.
He can head for the High Street or the alley.
[Morning 12, 8:26, the butcher's, 3 biscuits]

THE ALLEY
A brick slot between the butcher's and the green, with a coal yard on one
side. Tiny the mastiff is lying in the alley, and is the same shape as it. The
yard gate is shut.
He can head for the butcher's or the green.
[Morning 12, 8:27, the alley, 3 biscuits]

The yard gate groans open. Tiny takes an interest.
[Morning 12, 8:28, the alley, 3 biscuits]

Tiny takes the biscuit in his front teeth and tiptoes into the coal yard with
it.
[Morning 12, 8:29, the alley, 2 biscuits]

He drops the latch on Tiny. The crunching stops, and then, philosophically,
resumes.
[Morning 12, 8:30, the alley, 2 biscuits]

Bishop, who slept through two jubilees and a fire, smells sausage. He follows
Norris across the green at a walking pace and stands on him in the bandstand.
Only something that smelled much stronger could get a sausage past that nose.

*** Cornered by Bishop the bloodhound (10 of the 11 dogs so far) ***

Eight o'clock. The same fly is on the same window. They nod to each other.

THE POST OFFICE
The sorting room smells of string. The calendar says Tuesday.
He can head for the High Street.
[Morning 13, 8:00, the post office, 3 biscuits]

Norris looks at his boots, and splices mornings 1, 3, 4, 5 and 12.

'I trudged to the High Street, paid Pickle his toll (that's 10 times now), and
plodded to the green. Then I opened the garden gate, tramped to the garden,
and traded Miss Pym her letter for some lavender. I traipsed to the High
Street by way of the green, stood about until 8:20, and slipped into the
butcher's while Major was at breakfast. After that I watched Hogg wrap the
sausage, slogged to the alley, and opened the yard gate. I lured Tiny into the
coal yard, and shut Tiny in. So here I am, with the sausage and the lavender
and Tiny in the yard and the yard gate shut. And all of it at the flat rate.'

THE ALLEY
A brick slot between the butcher's and the green, with a coal yard on one
side. Tiny is in the coal yard, dining. The yard gate is shut.
He can head for the butcher's or the green.
[Morning 13, 8:30, the alley, 1 biscuit]

As the sausage reaches the green, Bishop's nose rises, with Bishop attached.
It gets a lungful of lavender. He sneezes eleven times, forgets what he was
doing and lies down.

THE GREEN
A bandstand, a duck pond and Rose Cottage. Mill Lane starts on the far side.
Bishop the bloodhound is asleep by the alley. Only his nose is on duty. Rocket
the greyhound is a streak between here and Mill Lane. 'Twelve minutes!' shouts
a boy with a stopwatch. 'Eight twenty-eight till twenty to, unless he sees a
ball!' The garden gate is open.
He can head for the High Street, the alley, the garden or Mill Lane.
[Morning 13, 8:33, the green, 1 biscuit]

To a greyhound, a man crossing open ground is a hare. Rocket laps him in
smaller and smaller circles until he is standing in the duck pond.

*** Cornered by Rocket the greyhound (11 of the 11 dogs so far) ***

Eight o'clock. His mother wanted him to go into the bank.

THE POST OFFICE
The sorting room smells of string. The calendar says Tuesday.
He can head for the High Street.
[Morning 14, 8:00, the post office, 3 biscuits]

Norris sighs, and splices mornings 1, 3, 4, 5, 12 and 13.

'I trudged to the High Street, paid Pickle his toll (that's 11 times now), and
plodded to the green. Then I opened the garden gate, tramped to the garden,
and traded Miss Pym her letter for some lavender. I traipsed to the High
Street by way of the green, stood about until 8:20, and slipped into the
butcher's while Major was at breakfast. After that I watched Hogg wrap the
sausage, slogged to the alley, and opened the yard gate. I lured Tiny into the
coal yard, shut Tiny in, and got the sausage past Bishop under cover of
lavender. So here I am, on the green with the sausage. Fresh air, they said.
Meet people.'

THE GREEN
A bandstand, a duck pond and Rose Cottage. Mill Lane starts on the far side.
Bishop the bloodhound is asleep by the alley. Only his nose is on duty. Rocket
the greyhound is a streak between here and Mill Lane. 'Twelve minutes!' shouts
a boy with a stopwatch. 'Eight twenty-eight till twenty to, unless he sees a
ball!' The garden gate is open.
He can head for the High Street, the alley, the garden or Mill Lane.
[Morning 14, 8:33, the green, 1 biscuit]

Norris waits.
8:40. The greyhound has been led home in a blanket, and the way to Mill Lane
is clear.
[Morning 14, 8:40, the green, 1 biscuit]

Norris puts down the bag, puts two fingers in his mouth and gets it over with.
Pickle can hear a whistle anywhere in the parish, and regards it as cancelling
all agreements.

*** Cornered by Pickle the terrier (11 of the 11 dogs so far) ***

Eight o'clock. Tuesday. Three biscuits. He is beginning to see a pattern.

THE POST OFFICE
The sorting room smells of string. The calendar says Tuesday.
He can head for the High Street.
[Morning 15, 8:00, the post office, 3 biscuits]

Norris shuts his eyes, and splices mornings 1, 3, 4, 5, 6, 7, 8, 12, 13 and
14.

'I trudged to the High Street, paid Pickle his toll (that's 12 times now), and
plodded to the green. Then I opened the garden gate, tramped to the garden,
and traded Miss Pym her letter for some lavender. I traipsed to the green,
shut the garden gate, and slogged to the High Street. After that I stood about
until 8:20, slipped into the butcher's while Major was at breakfast, and
watched Hogg wrap the sausage. I trudged to the alley, opened the yard gate,
and lured Tiny into the coal yard. Then I shut Tiny in, got the sausage past
Bishop under cover of lavender, and stood about until 8:40. I plodded to the
bridge by way of Mill Lane, fed Salt, and patted Pepper. All I did next was go
to the churchyard, same as ever, and...'

Pepper looks at the sausage. He looks at his brother. He takes it personally.
No biscuit or pat will mend this, Norris reflects, from the parapet. It would
take a crowd to hide in, or another way over the river.

*** Cornered by Pepper the dachshund (11 of the 11 dogs so far) ***

Eight o'clock. His trousers are whole again, which is something.

THE POST OFFICE
The sorting room smells of string. The calendar says Tuesday.
He can head for the High Street.

(That was new, so the shortcut has stopped. "again" asks for it afresh.)
[Morning 16, 8:00, the post office, 3 biscuits]

Norris hitches up the bag, and splices mornings 1, 3, 4, 5, 6, 8, 9, 10, 11,
12, 13 and 14.

'I trudged to the High Street, paid Pickle his toll (that's 13 times now), and
plodded to the green. Then I opened the garden gate, tramped to the garden,
and paid tribute to Duchess. I stole Duchess's ball, traded Miss Pym her
letter for some lavender, and traipsed to the green. After that I shut the
garden gate, slogged to the High Street, and stood about until 8:20. I slipped
into the butcher's while Major was at breakfast, watched Hogg wrap the
sausage, and trudged to the alley. Then I opened the yard gate, lured Tiny
into the coal yard, and shut Tiny in. I got the sausage past Bishop under
cover of lavender, stood about until 8:40, and plodded to the farmyard by way
of Mill Lane. After that I let the sheep out, tramped to the towpath, and
launched Admiral after the ball. I took the stepping stones to the churchyard,
and traipsed to the church. So here I am, at the church by 9:00 with the
sausage. I used to like dogs.'

THE CHURCH
The porch of St Roch's, patron saint of dogs. The step is worn into two
hollows. In one hollow lies Vesper, an old black dog with a white muzzle. He
is watching the path, and now and then the clock.
He can head for the churchyard.
[Morning 16, 8:57, the church, 0 biscuits]

  Pickle the terrier, seen in the High Street. Has cornered him.
  Major the Alsatian, seen in the High Street. Has cornered him.
  Tiny the mastiff, seen in the alley. Has cornered him.
  Bishop the bloodhound, seen on the green. Has cornered him.
  Duchess the Pekingese, seen in the garden and in the churchyard. Has
    cornered him.
  Rocket the greyhound, seen on the green. Has cornered him.
  Fly the sheepdog, seen in the farmyard. Has cornered him.
  Admiral the Labrador, seen on the towpath. Has cornered him.
  Salt the dachshund, seen at the bridge. Has cornered him.
  Pepper the dachshund, seen at the bridge. Has cornered him.
  Vesper the black dog, seen at the church. Has cornered him.
That's all eleven.
[Morning 16, 8:57, the church, 0 biscuits]

Norris sits down on the step and unwraps the paper. 'Sorry it's late,' he
says. 'Wilf can't come any more. It'll be me from now on.'

Vesper looks down the path once more. Then he eats the sausage, slowly, and
puts his chin on the mailbag.

The clock strikes nine. A little later, for the first time in a long while, it
is one minute past.

*** Delivered, on morning 16 ***
All eleven dogs have cornered him. Tomorrow is Wednesday, and none of them
will know it.

