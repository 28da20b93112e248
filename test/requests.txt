===

THE HIGH STREET
A war memorial, a telephone box and Hogg's the butcher's. The curtains twitch.
Pickle the terrier is under a bench on the way to the green, simmering. Major,
the Colonel's Alsatian, is on sentry duty on the butcher's mat.
He can head for the post office, the butcher's or the green.
[Morning 1, 8:02, the High Street, 3 biscuits]

Pickle inspects the biscuit on both sides, like a customs officer, and waves
him on.
[Morning 1, 8:03, the High Street, 2 biscuits]

THE GREEN
A bandstand, a duck pond and Rose Cottage. Mill Lane starts on the far side.
Bishop the bloodhound is asleep by the alley. Only his nose is on duty. The
garden gate is shut.
He can head for the High Street, the alley, the garden or Mill Lane.
[Morning 1, 8:06, the green, 2 biscuits]

The gate swings open. A notice on it says PLEASE SHUT, twice.
[Morning 1, 8:07, the green, 2 biscuits]

THE GARDEN
A sundial, a lawn cut with scissors, and Miss Pym's brass letterbox. Duchess
the Pekingese is enthroned on the step, with one eye on the gate. A red ball
lies on the lawn. The garden gate is open.
He can head for the green.
[Morning 1, 8:08, the garden, 2 biscuits]

Duchess accepts the tribute and turns her back, so as not to be seen chewing.
[Morning 1, 8:09, the garden, 1 biscuit]

The ball goes into the mailbag. It is damp. He tries not to think of it as
theft.
[Morning 1, 8:10, the garden, 1 biscuit]

He has the letter, the ball and 1 biscuit. The docket says:
  COLLECT one sausage, Hogg's. DELIVER to V., the church porch, BY NINE.
[Morning 1, 8:10, the garden, 1 biscuit]

He hasn't been asked to get anywhere yet.
[Morning 1, 8:10, the garden, 1 biscuit]

He has the ball already.
[Morning 1, 8:10, the garden, 1 biscuit]

Norris puts down the bag, puts two fingers in his mouth and gets it over with.
Pickle can hear a whistle anywhere in the parish, and regards it as cancelling
all agreements.

*** Cornered by Pickle the terrier (1 of the 11 dogs so far) ***

The light goes odd. It is eight o'clock on Tuesday, and he has three biscuits.
Nobody else has noticed, but Norris remembers everything. (To skip what he has
done before, name a situation: "get to the High Street".)

THE POST OFFICE
The sorting room smells of string. The calendar says Tuesday.
He can head for the High Street.
[Morning 2, 8:00, the post office, 3 biscuits]

The ball isn't here.
[Morning 2, 8:00, the post office, 3 biscuits]

===

THE HIGH STREET
A war memorial, a telephone box and Hogg's the butcher's. The curtains twitch.
Pickle the terrier is under a bench on the way to the green, simmering. Major,
the Colonel's Alsatian, is on sentry duty on the butcher's mat.
He can head for the post office, the butcher's or the green.
[Morning 1, 8:02, the High Street, 3 biscuits]

Pickle inspects the biscuit on both sides, like a customs officer, and waves
him on.
[Morning 1, 8:03, the High Street, 2 biscuits]

THE GREEN
A bandstand, a duck pond and Rose Cottage. Mill Lane starts on the far side.
Bishop the bloodhound is asleep by the alley. Only his nose is on duty. The
garden gate is shut.
He can head for the High Street, the alley, the garden or Mill Lane.
[Morning 1, 8:06, the green, 2 biscuits]

The gate swings open. A notice on it says PLEASE SHUT, twice.
[Morning 1, 8:07, the green, 2 biscuits]

THE GARDEN
A sundial, a lawn cut with scissors, and Miss Pym's brass letterbox. Duchess
the Pekingese is enthroned on the step, with one eye on the gate. A red ball
lies on the lawn. The garden gate is open.
He can head for the green.
[Morning 1, 8:08, the garden, 2 biscuits]

Duchess accepts the tribute and turns her back, so as not to be seen chewing.
[Morning 1, 8:09, the garden, 1 biscuit]

The ball goes into the mailbag. It is damp. He tries not to think of it as
theft.
[Morning 1, 8:10, the garden, 1 biscuit]

THE GREEN
A bandstand, a duck pond and Rose Cottage. Mill Lane starts on the far side.
Bishop the bloodhound is asleep by the alley. Only his nose is on duty. The
garden gate is open.
He can head for the High Street, the alley, the garden or Mill Lane.
[Morning 1, 8:11, the green, 1 biscuit]

Norris puts down the bag, puts two fingers in his mouth and gets it over with.
Pickle can hear a whistle anywhere in the parish, and regards it as cancelling
all agreements.

*** Cornered by Pickle the terrier (1 of the 11 dogs so far) ***

The light goes odd. It is eight o'clock on Tuesday, and he has three biscuits.
Nobody else has noticed, but Norris remembers everything. (To skip what he has
done before, name a situation: "get to the High Street".)

THE POST OFFICE
The sorting room smells of string. The calendar says Tuesday.
He can head for the High Street.
[Morning 2, 8:00, the post office, 3 biscuits]

Norris sighs, and falls back on morning 1.

'I trudged to the High Street, paid Pickle his toll, and plodded to the green.
Then I opened the garden gate, tramped to the garden, and paid tribute to
Duchess. I stole Duchess's ball. So here I am, with the ball. I used to like
dogs.'

THE GARDEN
A sundial, a lawn cut with scissors, and Miss Pym's brass letterbox. Duchess
has her back to him, and is not eating a biscuit. The garden gate is open.
He can head for the green.
[Morning 2, 8:10, the garden, 1 biscuit]

Norris puts down the bag, puts two fingers in his mouth and gets it over with.
Pickle can hear a whistle anywhere in the parish, and regards it as cancelling
all agreements.

*** Cornered by Pickle the terrier (1 of the 11 dogs so far) ***

Eight o'clock. Tuesday. Three biscuits. He is beginning to see a pattern.

THE POST OFFICE
The sorting room smells of string. The calendar says Tuesday.
He can head for the High Street.
[Morning 3, 8:00, the post office, 3 biscuits]

Norris shuts his eyes, and falls back on morning 1.

'I trudged to the High Street, paid Pickle his toll (that's 3 times now), and
plodded to the green. Then I opened the garden gate, and tramped to the
garden. So here I am, in the garden with the ball on the lawn. I could do it
in my sleep, if I ever got any.'

THE GARDEN
A sundial, a lawn cut with scissors, and Miss Pym's brass letterbox. Duchess
the Pekingese is enthroned on the step, with one eye on the gate. A red ball
lies on the lawn. The garden gate is open.
He can head for the green.
[Morning 3, 8:08, the garden, 2 biscuits]

Norris hitches up the bag, and falls back on morning 1.

'I paid tribute to Duchess (that's 3 times now), stole Duchess's ball, and
trudged to the green. So here I am, with the ball on the green. No, don't
thank me. Nobody does.'

THE GREEN
A bandstand, a duck pond and Rose Cottage. Mill Lane starts on the far side.
Bishop the bloodhound is asleep by the alley. Only his nose is on duty. The
garden gate is open.
He can head for the High Street, the alley, the garden or Mill Lane.
[Morning 3, 8:11, the green, 1 biscuit]

===

THE HIGH STREET
A war memorial, a telephone box and Hogg's the butcher's. The curtains twitch.
Pickle the terrier is under a bench on the way to the green, simmering. Major,
the Colonel's Alsatian, is on sentry duty on the butcher's mat.
He can head for the post office, the butcher's or the green.
[Morning 1, 8:02, the High Street, 3 biscuits]

Norris waits.
8:20. The butcher's mat is empty. From upstairs comes the sound of a
five-minute breakfast.
[Morning 1, 8:20, the High Street, 3 biscuits]

The sausage isn't here.
[Morning 1, 8:20, the High Street, 3 biscuits]

He steps over the empty mat. It is still warm.

THE BUTCHER'S
Sawdust, tiles and a plaster pig. The back door gives on to an alley. One
sausage lies on the counter, with a label on it.
He can head for the High Street or the alley.
[Morning 1, 8:21, the butcher's, 3 biscuits]

Mr Hogg wraps the sausage as if it were going abroad. It takes five minutes.
'Standing order,' he says. 'Old Wilf took one up every morning for eleven
years, till he passed. Nobody's come for it since.' The smell goes straight
through the paper.
[Morning 1, 8:26, the butcher's, 3 biscuits]

He has the sausage already.
[Morning 1, 8:26, the butcher's, 3 biscuits]

THE ALLEY
A brick slot between the butcher's and the green, with a coal yard on one
side. Tiny the mastiff is lying in the alley, and is the same shape as it. The
yard gate is shut.
He can head for the butcher's or the green.
[Morning 1, 8:27, the alley, 3 biscuits]

Norris puts down the bag, puts two fingers in his mouth and gets it over with.
Pickle can hear a whistle anywhere in the parish, and regards it as cancelling
all agreements.

*** Cornered by Pickle the terrier (1 of the 11 dogs so far) ***

The light goes odd. It is eight o'clock on Tuesday, and he has three biscuits.
Nobody else has noticed, but Norris remembers everything. (To skip what he has
done before, name a situation: "get to the High Street".)

THE POST OFFICE
The sorting room smells of string. The calendar says Tuesday.
He can head for the High Street.
[Morning 2, 8:00, the post office, 3 biscuits]

Norris sighs, and falls back on morning 1.

'I trudged to the High Street, stood about until 8:20, and slipped into the
butcher's while Major was at breakfast. Then I watched Hogg wrap the sausage,
and plodded to the alley. So here I am, with the sausage in the alley. I used
to like dogs.'

THE ALLEY
A brick slot between the butcher's and the green, with a coal yard on one
side. Tiny the mastiff is lying in the alley, and is the same shape as it. The
yard gate is shut.
He can head for the butcher's or the green.
[Morning 2, 8:27, the alley, 3 biscuits]

===

THE HIGH STREET
A war memorial, a telephone box and Hogg's the butcher's. The curtains twitch.
Pickle the terrier is under a bench on the way to the green, simmering. Major,
the Colonel's Alsatian, is on sentry duty on the butcher's mat.
He can head for the post office, the butcher's or the green.
[Morning 1, 8:02, the High Street, 3 biscuits]

Pickle inspects the biscuit on both sides, like a customs officer, and waves
him on.
[Morning 1, 8:03, the High Street, 2 biscuits]

THE GREEN
A bandstand, a duck pond and Rose Cottage. Mill Lane starts on the far side.
Bishop the bloodhound is asleep by the alley. Only his nose is on duty. The
garden gate is shut.
He can head for the High Street, the alley, the garden or Mill Lane.
[Morning 1, 8:06, the green, 2 biscuits]

Norris waits.
8:28. Rocket the greyhound is a streak between here and Mill Lane. 'Twelve
minutes!' shouts a boy with a stopwatch. 'Eight twenty-eight till twenty to,
unless he sees a ball!'
8:40. The greyhound has been led home in a blanket, and the way to Mill Lane
is clear.
[Morning 1, 8:41, the green, 2 biscuits]

Norris puts down the bag, puts two fingers in his mouth and gets it over with.
Pickle can hear a whistle anywhere in the parish, and regards it as cancelling
all agreements.

*** Cornered by Pickle the terrier (1 of the 11 dogs so far) ***

The light goes odd. It is eight o'clock on Tuesday, and he has three biscuits.
Nobody else has noticed, but Norris remembers everything. (To skip what he has
done before, name a situation: "get to the High Street".)

THE POST OFFICE
The sorting room smells of string. The calendar says Tuesday.
He can head for the High Street.
[Morning 2, 8:00, the post office, 3 biscuits]

'I can be on the green with Rocket about at 8:28, but I don't know how to do
it at 8:45.'
[Morning 2, 8:00, the post office, 3 biscuits]

Norris sighs, and falls back on morning 1.

'I trudged to the High Street, paid Pickle his toll, and plodded to the green.
Then I stood about until 8:28. So here I am, on the green with Rocket about. I
used to like dogs.'

THE GREEN
A bandstand, a duck pond and Rose Cottage. Mill Lane starts on the far side.
Bishop the bloodhound is asleep by the alley. Only his nose is on duty. Rocket
the greyhound is a streak between here and Mill Lane. 'Twelve minutes!' shouts
a boy with a stopwatch. 'Eight twenty-eight till twenty to, unless he sees a
ball!' The garden gate is shut.
He can head for the High Street, the alley, the garden or Mill Lane.
[Morning 2, 8:28, the green, 2 biscuits]

Norris shuts his eyes, and falls back on morning 1.

'I stood about until 8:40. So here I am, on the green with Rocket gone. I
could do it in my sleep, if I ever got any.'

THE GREEN
A bandstand, a duck pond and Rose Cottage. Mill Lane starts on the far side.
Bishop the bloodhound is asleep by the alley. Only his nose is on duty. The
greyhound has been led home in a blanket, and the way to Mill Lane is clear.
The garden gate is shut.
He can head for the High Street, the alley, the garden or Mill Lane.
[Morning 2, 8:40, the green, 2 biscuits]

'I am with Rocket gone,' says Norris. 'This is it. This is what it's like.'
[Morning 2, 8:40, the green, 2 biscuits]

===

THE HIGH STREET
A war memorial, a telephone box and Hogg's the butcher's. The curtains twitch.
Pickle the terrier is under a bench on the way to the green, simmering. Major,
the Colonel's Alsatian, is on sentry duty on the butcher's mat.
He can head for the post office, the butcher's or the green.
[Morning 1, 8:02, the High Street, 3 biscuits]

Pickle inspects the biscuit on both sides, like a customs officer, and waves
him on.
[Morning 1, 8:03, the High Street, 2 biscuits]

THE GREEN
A bandstand, a duck pond and Rose Cottage. Mill Lane starts on the far side.
Bishop the bloodhound is asleep by the alley. Only his nose is on duty. The
garden gate is shut.
He can head for the High Street, the alley, the garden or Mill Lane.
[Morning 1, 8:06, the green, 2 biscuits]

The gate swings open. A notice on it says PLEASE SHUT, twice.
[Morning 1, 8:07, the green, 2 biscuits]

THE GARDEN
A sundial, a lawn cut with scissors, and Miss Pym's brass letterbox. Duchess
the Pekingese is enthroned on the step, with one eye on the gate. A red ball
lies on the lawn. The garden gate is open.
He can head for the green.
[Morning 1, 8:08, the garden, 2 biscuits]

Duchess accepts the tribute and turns her back, so as not to be seen chewing.
[Morning 1, 8:09, the garden, 1 biscuit]

The ball goes into the mailbag. It is damp. He tries not to think of it as
theft.
[Morning 1, 8:10, the garden, 1 biscuit]

THE GREEN
A bandstand, a duck pond and Rose Cottage. Mill Lane starts on the far side.
Bishop the bloodhound is asleep by the alley. Only his nose is on duty. The
garden gate is open.
He can head for the High Street, the alley, the garden or Mill Lane.
[Morning 1, 8:11, the green, 1 biscuit]

Norris waits.
8:28. Rocket the greyhound is a streak between here and Mill Lane. 'Twelve
minutes!' shouts a boy with a stopwatch. 'Eight twenty-eight till twenty to,
unless he sees a ball!'
[Morning 1, 8:30, the green, 1 biscuit]

Rocket catches the ball without slowing down and, having no way to stop,
leaves the parish.
[Morning 1, 8:31, the green, 1 biscuit]

Norris puts down the bag, puts two fingers in his mouth and gets it over with.
Pickle can hear a whistle anywhere in the parish, and regards it as cancelling
all agreements.

*** Cornered by Pickle the terrier (1 of the 11 dogs so far) ***

The light goes odd. It is eight o'clock on Tuesday, and he has three biscuits.
Nobody else has noticed, but Norris remembers everything. (To skip what he has
done before, name a situation: "get to the High Street".)

THE POST OFFICE
The sorting room smells of string. The calendar says Tuesday.
He can head for the High Street.
[Morning 2, 8:00, the post office, 3 biscuits]

Norris sighs, and falls back on morning 1.

'I trudged to the High Street, paid Pickle his toll, and plodded to the green.
Then I opened the garden gate, tramped to the garden, and paid tribute to
Duchess. I stole Duchess's ball, traipsed to the green, and stood about until
8:28. After that I threw the ball for Rocket. So here I am, on the green with
Rocket gone. I used to like dogs.'

THE GREEN
A bandstand, a duck pond and Rose Cottage. Mill Lane starts on the far side.
Bishop the bloodhound is asleep by the alley. Only his nose is on duty. The
garden gate is open.
He can head for the High Street, the alley, the garden or Mill Lane.
[Morning 2, 8:29, the green, 1 biscuit]

'Not from here. From a fresh morning I could do it by 8:28.' ("whistle" gives
this one up, and then "again" asks again.)
[Morning 2, 8:29, the green, 1 biscuit]

Norris puts down the bag, puts two fingers in his mouth and gets it over with.
Pickle can hear a whistle anywhere in the parish, and regards it as cancelling
all agreements.

*** Cornered by Pickle the terrier (1 of the 11 dogs so far) ***

Eight o'clock. Tuesday. Three biscuits. He is beginning to see a pattern.

THE POST OFFICE
The sorting room smells of string. The calendar says Tuesday.
He can head for the High Street.
[Morning 3, 8:00, the post office, 3 biscuits]

Norris shuts his eyes, and falls back on morning 1.

'I trudged to the High Street, paid Pickle his toll (that's 3 times now), and
plodded to the green. Then I opened the garden gate, tramped to the garden,
and paid tribute to Duchess. I stole Duchess's ball, traipsed to the green,
and stood about until 8:40. Same as ever. Only... hang on.'

The greyhound has been led home in a blanket, and the way to Mill Lane is
clear.
He can head for the High Street, the alley, the garden or Mill Lane.

(That was new, so the shortcut has stopped. "again" asks for it afresh.)
[Morning 3, 8:40, the green, 1 biscuit]

===

THE HIGH STREET
A war memorial, a telephone box and Hogg's the butcher's. The curtains twitch.
Pickle the terrier is under a bench on the way to the green, simmering. Major,
the Colonel's Alsatian, is on sentry duty on the butcher's mat.
He can head for the post office, the butcher's or the green.
[Morning 1, 8:02, the High Street, 3 biscuits]

Pickle inspects the biscuit on both sides, like a customs officer, and waves
him on.
[Morning 1, 8:03, the High Street, 2 biscuits]

THE GREEN
A bandstand, a duck pond and Rose Cottage. Mill Lane starts on the far side.
Bishop the bloodhound is asleep by the alley. Only his nose is on duty. The
garden gate is shut.
He can head for the High Street, the alley, the garden or Mill Lane.
[Morning 1, 8:06, the green, 2 biscuits]

THE HIGH STREET
A war memorial, a telephone box and Hogg's the butcher's. The curtains twitch.
Pickle is off the boil, and has crumbs in his beard. Major, the Colonel's
Alsatian, is on sentry duty on the butcher's mat.
He can head for the post office, the butcher's or the green.
[Morning 1, 8:09, the High Street, 2 biscuits]

Norris puts down the bag, puts two fingers in his mouth and gets it over with.
Pickle can hear a whistle anywhere in the parish, and regards it as cancelling
all agreements.

*** Cornered by Pickle the terrier (1 of the 11 dogs so far) ***

The light goes odd. It is eight o'clock on Tuesday, and he has three biscuits.
Nobody else has noticed, but Norris remembers everything. (To skip what he has
done before, name a situation: "get to the High Street".)

THE POST OFFICE
The sorting room smells of string. The calendar says Tuesday.
He can head for the High Street.
[Morning 2, 8:00, the post office, 3 biscuits]

'I don't know how to be anywhere at 7:30.'
[Morning 2, 8:00, the post office, 3 biscuits]

'I don't know how to end up in the farmyard, or with the ball. You'll have to
show me.'
[Morning 2, 8:00, the post office, 3 biscuits]

'I know how to end up on the green, and I know how to end up with 3 biscuits.
But nothing that's worked so far adds up to both. Mind you, I've only tried
"go to the green" in the High Street in other circumstances.'
[Morning 2, 8:00, the post office, 3 biscuits]

'I can be on the green at 8:06, but I don't know how to do it by 8:05. Mind
you, I've only tried "go to the green" in the High Street in other
circumstances.'
[Morning 2, 8:00, the post office, 3 biscuits]

'I don't know how to end up with the sausage, or at the butcher's. You'll have
to show me.'
[Morning 2, 8:00, the post office, 3 biscuits]

===

Norris waits.
[Morning 1, 8:59, the post office, 3 biscuits]

He gets as far as the High Street.

But nine has struck, and the post hasn't come. An old black dog is standing in
front of him, and, whichever way he turns, in front of him still. It doesn't
growl. It is prepared to wait all morning, as many times as it takes.

*** Cornered by Vesper the black dog (1 of the 11 dogs so far) ***

The light goes odd. It is eight o'clock on Tuesday, and he has three biscuits.
Nobody else has noticed, but Norris remembers everything. (To skip what he has
done before, name a situation: "get to the High Street".)

THE POST OFFICE
The sorting room smells of string. The calendar says Tuesday.
He can head for the High Street.
[Morning 2, 8:00, the post office, 3 biscuits]

What he has learned. Where two lines about one action both fit, the first
applies.
At the post office:
  go to the High Street: 2 minutes (morning 1)
  wait: 1 minute (morning 1)
[Morning 2, 8:00, the post office, 3 biscuits]

Norris sighs, and falls back on morning 1.

'I trudged to the High Street. Same as ever. Only... hang on.'

Pickle the terrier is under a bench on the way to the green, simmering. Major,
the Colonel's Alsatian, is on sentry duty on the butcher's mat.
He can head for the post office, the butcher's or the green.

(That was new, so the shortcut has stopped. "again" asks for it afresh.)
[Morning 2, 8:02, the High Street, 3 biscuits]

'I am in the High Street,' says Norris. 'This is it. This is what it's like.'
[Morning 2, 8:02, the High Street, 3 biscuits]

===

THE HIGH STREET
A war memorial, a telephone box and Hogg's the butcher's. The curtains twitch.
Pickle the terrier is under a bench on the way to the green, simmering. Major,
the Colonel's Alsatian, is on sentry duty on the butcher's mat.
He can head for the post office, the butcher's or the green.
[Morning 1, 8:02, the High Street, 3 biscuits]

Norris waits.
8:20. The butcher's mat is empty. From upstairs comes the sound of a
five-minute breakfast.
[Morning 1, 8:20, the High Street, 3 biscuits]

He steps over the empty mat. It is still warm.

THE BUTCHER'S
Sawdust, tiles and a plaster pig. The back door gives on to an alley. One
sausage lies on the counter, with a label on it.
He can head for the High Street or the alley.
[Morning 1, 8:21, the butcher's, 3 biscuits]

Mr Hogg wraps the sausage as if it were going abroad. It takes five minutes.
'Standing order,' he says. 'Old Wilf took one up every morning for eleven
years, till he passed. Nobody's come for it since.' The smell goes straight
through the paper.
[Morning 1, 8:26, the butcher's, 3 biscuits]

Norris puts down the bag, puts two fingers in his mouth and gets it over with.
Pickle can hear a whistle anywhere in the parish, and regards it as cancelling
all agreements.

*** Cornered by Pickle the terrier (1 of the 11 dogs so far) ***

The light goes odd. It is eight o'clock on Tuesday, and he has three biscuits.
Nobody else has noticed, but Norris remembers everything. (To skip what he has
done before, name a situation: "get to the High Street".)

THE POST OFFICE
The sorting room smells of string. The calendar says Tuesday.
He can head for the High Street.
[Morning 2, 8:00, the post office, 3 biscuits]

Norris sighs, and falls back on morning 1.

'I trudged to the High Street, stood about until 8:20, and slipped into the
butcher's while Major was at breakfast. So here I am, at the butcher's. I used
to like dogs.'

THE BUTCHER'S
Sawdust, tiles and a plaster pig. The back door gives on to an alley. One
sausage lies on the counter, with a label on it.
He can head for the High Street or the alley.
[Morning 2, 8:21, the butcher's, 3 biscuits]

THE ALLEY
A brick slot between the butcher's and the green, with a coal yard on one
side. Tiny the mastiff is lying in the alley, and is the same shape as it. The
yard gate is shut.
He can head for the butcher's or the green.
[Morning 2, 8:22, the alley, 3 biscuits]

The yard gate groans open. Tiny takes an interest.
[Morning 2, 8:23, the alley, 3 biscuits]

Tiny takes the biscuit in his front teeth and tiptoes into the coal yard with
it.
[Morning 2, 8:24, the alley, 2 biscuits]

He drops the latch on Tiny. The crunching stops, and then, philosophically,
resumes.
[Morning 2, 8:25, the alley, 2 biscuits]

THE GREEN
A bandstand, a duck pond and Rose Cottage. Mill Lane starts on the far side.
Bishop the bloodhound is asleep by the alley. Only his nose is on duty. Rocket
the greyhound is a streak between here and Mill Lane. 'Twelve minutes!' shouts
a boy with a stopwatch. 'Eight twenty-eight till twenty to, unless he sees a
ball!' The garden gate is shut.
He can head for the High Street, the alley, the garden or Mill Lane.
[Morning 2, 8:28, the green, 2 biscuits]

Norris puts down the bag, puts two fingers in his mouth and gets it over with.
Pickle can hear a whistle anywhere in the parish, and regards it as cancelling
all agreements.

*** Cornered by Pickle the terrier (1 of the 11 dogs so far) ***

Eight o'clock. Tuesday. Three biscuits. He is beginning to see a pattern.

THE POST OFFICE
The sorting room smells of string. The calendar says Tuesday.
He can head for the High Street.
[Morning 3, 8:00, the post office, 3 biscuits]

Norris shuts his eyes, and splices mornings 1 and 2.

'I trudged to the High Street, stood about until 8:20, and slipped into the
butcher's while Major was at breakfast (that's 3 times now). Then I watched
Hogg wrap the sausage, plodded to the alley, and opened the yard gate. I lured
Tiny into the coal yard, and shut Tiny in. All I did next was go to the green,
same as ever, and...'

Bishop, who slept through two jubilees and a fire, smells sausage. He follows
Norris across the green at a walking pace and stands on him in the bandstand.
Only something that smelled much stronger could get a sausage past that nose.

*** Cornered by Bishop the bloodhound (2 of the 11 dogs so far) ***

Eight o'clock. His trousers are whole again, which is something.

THE POST OFFICE
The sorting room smells of string. The calendar says Tuesday.
He can head for the High Street.

(That was new, so the shortcut has stopped. "again" asks for it afresh.)
[Morning 4, 8:00, the post office, 3 biscuits]

'I know how to end up on the green, and I know how to end up with the sausage.
But nothing that's worked so far adds up to both.'
[Morning 4, 8:00, the post office, 3 biscuits]

Norris hitches up the bag, and splices mornings 1 and 2.

'I trudged to the High Street, stood about until 8:20, and slipped into the
butcher's while Major was at breakfast (that's 4 times now). Then I watched
Hogg wrap the sausage, plodded to the alley, and opened the yard gate. I lured
Tiny into the coal yard, and shut Tiny in. So here I am, in the alley. No,
don't thank me. Nobody does.'

THE ALLEY
A brick slot between the butcher's and the green, with a coal yard on one
side. Tiny is in the coal yard, dining. The yard gate is shut.
He can head for the butcher's or the green.
[Morning 4, 8:30, the alley, 2 biscuits]

