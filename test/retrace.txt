===

There's no morning to retrace yet.
[Morning 1, 8:00, the post office, 3 biscuits]

THE HIGH STREET
A war memorial, a telephone box and Hogg's the butcher's. The curtains twitch.
Pickle the terrier is under a bench on the way to the green, simmering. Major,
the Colonel's Alsatian, is on sentry duty on the butcher's mat.
He can head for the post office, the butcher's or the green.
[Morning 1, 8:02, the High Street, 3 biscuits]

Norris puts down the bag, puts two fingers in his mouth and gets it over with.
Pickle can hear a whistle anywhere in the parish, and regards it as cancelling
all agreements.

*** Cornered by Pickle the terrier (1 of the 11 dogs so far) ***

The light goes odd. It is eight o'clock on Tuesday, and he has three biscuits.
Nobody else has noticed, but Norris remembers everything. (To skip what he has
done before, name a situation: "get to the High Street".)

THE POST OFFICE
The sorting room smells of string. The calendar says Tuesday.
He can head for the High Street.
[Morning 2, 8:00, the post office, 3 biscuits]

There's no morning to retrace yet.
[Morning 2, 8:00, the post office, 3 biscuits]

===

THE HIGH STREET
A war memorial, a telephone box and Hogg's the butcher's. The curtains twitch.
Pickle the terrier is under a bench on the way to the green, simmering. Major,
the Colonel's Alsatian, is on sentry duty on the butcher's mat.
He can head for the post office, the butcher's or the green.
[Morning 1, 8:02, the High Street, 3 biscuits]

Pickle inspects the biscuit on both sides, like a customs officer, and waves
him on.
[Morning 1, 8:03, the High Street, 2 biscuits]

THE GREEN
A bandstand, a duck pond and Rose Cottage. Mill Lane starts on the far side.
Bishop the bloodhound is asleep by the alley. Only his nose is on duty. The
garden gate is shut.
He can head for the High Street, the alley, the garden or Mill Lane.
[Morning 1, 8:06, the green, 2 biscuits]

What he took for the wall at this end of the alley is Tiny, who rolls over.
There's no reasoning with the back of a mastiff. The front end faces the
butcher's.

*** Cornered by Tiny the mastiff (1 of the 11 dogs so far) ***

The light goes odd. It is eight o'clock on Tuesday, and he has three biscuits.
Nobody else has noticed, but Norris remembers everything. (To skip what he has
done before, name a situation: "get to the High Street".)

THE POST OFFICE
The sorting room smells of string. The calendar says Tuesday.
He can head for the High Street.
[Morning 2, 8:00, the post office, 3 biscuits]

Norris sighs, and falls back on morning 1.

'I trudged to the High Street, paid Pickle his toll, and plodded to the green.
So here I am, on the green. I used to like dogs.'

THE GREEN
A bandstand, a duck pond and Rose Cottage. Mill Lane starts on the far side.
Bishop the bloodhound is asleep by the alley. Only his nose is on duty. The
garden gate is shut.
He can head for the High Street, the alley, the garden or Mill Lane.
[Morning 2, 8:06, the green, 2 biscuits]

His last shortcut was the same as typing:
  go to the High Street
  give Pickle a biscuit
  go to the green
[Morning 2, 8:06, the green, 2 biscuits]

The gate swings open. A notice on it says PLEASE SHUT, twice.
[Morning 2, 8:07, the green, 2 biscuits]

===

THE HIGH STREET
A war memorial, a telephone box and Hogg's the butcher's. The curtains twitch.
Pickle the terrier is under a bench on the way to the green, simmering. Major,
the Colonel's Alsatian, is on sentry duty on the butcher's mat.
He can head for the post office, the butcher's or the green.
[Morning 1, 8:02, the High Street, 3 biscuits]

Pickle inspects the biscuit on both sides, like a customs officer, and waves
him on.
[Morning 1, 8:03, the High Street, 2 biscuits]

Norris waits.
[Morning 1, 8:07, the High Street, 2 biscuits]

The ball isn't here.
[Morning 1, 8:07, the High Street, 2 biscuits]

THE GREEN
A bandstand, a duck pond and Rose Cottage. Mill Lane starts on the far side.
Bishop the bloodhound is asleep by the alley. Only his nose is on duty. The
garden gate is shut.
He can head for the High Street, the alley, the garden or Mill Lane.
[Morning 1, 8:10, the green, 2 biscuits]

The gate swings open. A notice on it says PLEASE SHUT, twice.
[Morning 1, 8:11, the green, 2 biscuits]

What he took for the wall at this end of the alley is Tiny, who rolls over.
There's no reasoning with the back of a mastiff. The front end faces the
butcher's.

*** Cornered by Tiny the mastiff (1 of the 11 dogs so far) ***

The light goes odd. It is eight o'clock on Tuesday, and he has three biscuits.
Nobody else has noticed, but Norris remembers everything. (To skip what he has
done before, name a situation: "get to the High Street".)

THE POST OFFICE
The sorting room smells of string. The calendar says Tuesday.
He can head for the High Street.
[Morning 2, 8:00, the post office, 3 biscuits]

Norris sighs, and falls back on morning 1.

'I trudged to the High Street, paid Pickle his toll, and stood about until
8:07. Then I plodded to the green, and opened the garden gate. So here I am,
on the green. I used to like dogs.'

THE GREEN
A bandstand, a duck pond and Rose Cottage. Mill Lane starts on the far side.
Bishop the bloodhound is asleep by the alley. Only his nose is on duty. The
garden gate is open.
He can head for the High Street, the alley, the garden or Mill Lane.
[Morning 2, 8:11, the green, 2 biscuits]

His last shortcut was the same as typing:
  go to the High Street
  give Pickle a biscuit
  wait 4
  go to the green
  open the garden gate
[Morning 2, 8:11, the green, 2 biscuits]

===

THE HIGH STREET
A war memorial, a telephone box and Hogg's the butcher's. The curtains twitch.
Pickle the terrier is under a bench on the way to the green, simmering. Major,
the Colonel's Alsatian, is on sentry duty on the butcher's mat.
He can head for the post office, the butcher's or the green.
[Morning 1, 8:02, the High Street, 3 biscuits]

Pickle inspects the biscuit on both sides, like a customs officer, and waves
him on.
[Morning 1, 8:03, the High Street, 2 biscuits]

THE GREEN
A bandstand, a duck pond and Rose Cottage. Mill Lane starts on the far side.
Bishop the bloodhound is asleep by the alley. Only his nose is on duty. The
garden gate is shut.
He can head for the High Street, the alley, the garden or Mill Lane.
[Morning 1, 8:06, the green, 2 biscuits]

What he took for the wall at this end of the alley is Tiny, who rolls over.
There's no reasoning with the back of a mastiff. The front end faces the
butcher's.

*** Cornered by Tiny the mastiff (1 of the 11 dogs so far) ***

The light goes odd. It is eight o'clock on Tuesday, and he has three biscuits.
Nobody else has noticed, but Norris remembers everything. (To skip what he has
done before, name a situation: "get to the High Street".)

THE POST OFFICE
The sorting room smells of string. The calendar says Tuesday.
He can head for the High Street.
[Morning 2, 8:00, the post office, 3 biscuits]

Norris waits.
[Morning 2, 8:03, the post office, 3 biscuits]

Norris sighs, and falls back on morning 1.

'I trudged to the High Street, paid Pickle his toll, and plodded to the green.
So here I am, on the green. I used to like dogs.'

THE GREEN
A bandstand, a duck pond and Rose Cottage. Mill Lane starts on the far side.
Bishop the bloodhound is asleep by the alley. Only his nose is on duty. The
garden gate is shut.
He can head for the High Street, the alley, the garden or Mill Lane.
[Morning 2, 8:09, the green, 2 biscuits]

===

THE HIGH STREET
A war memorial, a telephone box and Hogg's the butcher's. The curtains twitch.
Pickle the terrier is under a bench on the way to the green, simmering. Major,
the Colonel's Alsatian, is on sentry duty on the butcher's mat.
He can head for the post office, the butcher's or the green.
[Morning 1, 8:02, the High Street, 3 biscuits]

Pickle inspects the biscuit on both sides, like a customs officer, and waves
him on.
[Morning 1, 8:03, the High Street, 2 biscuits]

THE GREEN
A bandstand, a duck pond and Rose Cottage. Mill Lane starts on the far side.
Bishop the bloodhound is asleep by the alley. Only his nose is on duty. The
garden gate is shut.
He can head for the High Street, the alley, the garden or Mill Lane.
[Morning 1, 8:06, the green, 2 biscuits]

What he took for the wall at this end of the alley is Tiny, who rolls over.
There's no reasoning with the back of a mastiff. The front end faces the
butcher's.

*** Cornered by Tiny the mastiff (1 of the 11 dogs so far) ***

The light goes odd. It is eight o'clock on Tuesday, and he has three biscuits.
Nobody else has noticed, but Norris remembers everything. (To skip what he has
done before, name a situation: "get to the High Street".)

THE POST OFFICE
The sorting room smells of string. The calendar says Tuesday.
He can head for the High Street.
[Morning 2, 8:00, the post office, 3 biscuits]

THE HIGH STREET
A war memorial, a telephone box and Hogg's the butcher's. The curtains twitch.
Pickle the terrier is under a bench on the way to the green, simmering. Major,
the Colonel's Alsatian, is on sentry duty on the butcher's mat.
He can head for the post office, the butcher's or the green.
[Morning 2, 8:02, the High Street, 3 biscuits]

'Not from here. Try "whistle", and then "retrace".'
[Morning 2, 8:02, the High Street, 3 biscuits]

He hasn't taken a shortcut yet.
[Morning 2, 8:02, the High Street, 3 biscuits]

Norris puts down the bag, puts two fingers in his mouth and gets it over with.
Pickle can hear a whistle anywhere in the parish, and regards it as cancelling
all agreements.

*** Cornered by Pickle the terrier (2 of the 11 dogs so far) ***

Eight o'clock. Tuesday. Three biscuits. He is beginning to see a pattern.

THE POST OFFICE
The sorting room smells of string. The calendar says Tuesday.
He can head for the High Street.
[Morning 3, 8:00, the post office, 3 biscuits]

Norris sighs, and falls back on morning 1.

'I trudged to the High Street, paid Pickle his toll, and plodded to the green.
So here I am, on the green. I used to like dogs.'

THE GREEN
A bandstand, a duck pond and Rose Cottage. Mill Lane starts on the far side.
Bishop the bloodhound is asleep by the alley. Only his nose is on duty. The
garden gate is shut.
He can head for the High Street, the alley, the garden or Mill Lane.
[Morning 3, 8:06, the green, 2 biscuits]

===

THE HIGH STREET
A war memorial, a telephone box and Hogg's the butcher's. The curtains twitch.
Pickle the terrier is under a bench on the way to the green, simmering. Major,
the Colonel's Alsatian, is on sentry duty on the butcher's mat.
He can head for the post office, the butcher's or the green.
[Morning 1, 8:02, the High Street, 3 biscuits]

Pickle inspects the biscuit on both sides, like a customs officer, and waves
him on.
[Morning 1, 8:03, the High Street, 2 biscuits]

THE GREEN
A bandstand, a duck pond and Rose Cottage. Mill Lane starts on the far side.
Bishop the bloodhound is asleep by the alley. Only his nose is on duty. The
garden gate is shut.
He can head for the High Street, the alley, the garden or Mill Lane.
[Morning 1, 8:06, the green, 2 biscuits]

What he took for the wall at this end of the alley is Tiny, who rolls over.
There's no reasoning with the back of a mastiff. The front end faces the
butcher's.

*** Cornered by Tiny the mastiff (1 of the 11 dogs so far) ***

The light goes odd. It is eight o'clock on Tuesday, and he has three biscuits.
Nobody else has noticed, but Norris remembers everything. (To skip what he has
done before, name a situation: "get to the High Street".)

THE POST OFFICE
The sorting room smells of string. The calendar says Tuesday.
He can head for the High Street.
[Morning 2, 8:00, the post office, 3 biscuits]

Norris sighs, and falls back on morning 1.

'I trudged to the High Street, paid Pickle his toll, and plodded to the green.
So here I am, on the green. I used to like dogs.'

THE GREEN
A bandstand, a duck pond and Rose Cottage. Mill Lane starts on the far side.
Bishop the bloodhound is asleep by the alley. Only his nose is on duty. The
garden gate is shut.
He can head for the High Street, the alley, the garden or Mill Lane.
[Morning 2, 8:06, the green, 2 biscuits]

The gate swings open. A notice on it says PLEASE SHUT, twice.
[Morning 2, 8:07, the green, 2 biscuits]

THE GARDEN
A sundial, a lawn cut with scissors, and Miss Pym's brass letterbox. Duchess
the Pekingese is enthroned on the step, with one eye on the gate. A red ball
lies on the lawn. The garden gate is open.
He can head for the green.
[Morning 2, 8:08, the garden, 2 biscuits]

Duchess has never once played with the ball, but it is hers, and she has
nothing else to occupy her. Six pounds of Pekingese put thirteen stone of
postman on the sundial.

*** Cornered by Duchess the Pekingese (2 of the 11 dogs so far) ***

Eight o'clock. Tuesday. Three biscuits. He is beginning to see a pattern.

THE POST OFFICE
The sorting room smells of string. The calendar says Tuesday.
He can head for the High Street.
[Morning 3, 8:00, the post office, 3 biscuits]

Norris shuts his eyes, and splices mornings 1 and 2.

'I trudged to the High Street, paid Pickle his toll (that's 3 times now), and
plodded to the green. Then I opened the garden gate, and tramped to the
garden. So here I am, in the garden. I could do it in my sleep, if I ever got
any.'

THE GARDEN
A sundial, a lawn cut with scissors, and Miss Pym's brass letterbox. Duchess
the Pekingese is enthroned on the step, with one eye on the gate. A red ball
lies on the lawn. The garden gate is open.
He can head for the green.
[Morning 3, 8:08, the garden, 2 biscuits]

THE GREEN
A bandstand, a duck pond and Rose Cottage. Mill Lane starts on the far side.
Bishop the bloodhound is asleep by the alley. Only his nose is on duty. The
garden gate is open.
He can head for the High Street, the alley, the garden or Mill Lane.
[Morning 3, 8:09, the green, 2 biscuits]

'I am on the green,' says Norris. 'This is it. This is what it's like.'
[Morning 3, 8:09, the green, 2 biscuits]

===

THE HIGH STREET
A war memorial, a telephone box and Hogg's the butcher's. The curtains twitch.
Pickle the terrier is under a bench on the way to the green, simmering. Major,
the Colonel's Alsatian, is on sentry duty on the butcher's mat.
He can head for the post office, the butcher's or the green.
[Morning 1, 8:02, the High Street, 3 biscuits]

Major endures it, eyes front. His disc reads BREAKFAST 0820.
[Morning 1, 8:03, the High Street, 3 biscuits]

Pickle comes out from under the bench like a cork and runs him up the war
memorial. From the top, Norris can see that the dog isn't looking at his
ankles at all. He is looking at the biscuit pocket.

*** Cornered by Pickle the terrier (1 of the 11 dogs so far) ***

The light goes odd. It is eight o'clock on Tuesday, and he has three biscuits.
Nobody else has noticed, but Norris remembers everything. (To skip what he has
done before, name a situation: "get to the High Street".)

THE POST OFFICE
The sorting room smells of string. The calendar says Tuesday.
He can head for the High Street.
[Morning 2, 8:00, the post office, 3 biscuits]

Norris sighs, and falls back on morning 1.

'I trudged to the High Street, and read Major's disc. So here I am, in the
High Street. I used to like dogs.'

THE HIGH STREET
A war memorial, a telephone box and Hogg's the butcher's. The curtains twitch.
Pickle the terrier is under a bench on the way to the green, simmering. Major,
the Colonel's Alsatian, is on sentry duty on the butcher's mat.
He can head for the post office, the butcher's or the green.
[Morning 2, 8:03, the High Street, 3 biscuits]

Pickle inspects the biscuit on both sides, like a customs officer, and waves
him on.
[Morning 2, 8:04, the High Street, 2 biscuits]

THE GREEN
A bandstand, a duck pond and Rose Cottage. Mill Lane starts on the far side.
Bishop the bloodhound is asleep by the alley. Only his nose is on duty. The
garden gate is shut.
He can head for the High Street, the alley, the garden or Mill Lane.
[Morning 2, 8:07, the green, 2 biscuits]

What he took for the wall at this end of the alley is Tiny, who rolls over.
There's no reasoning with the back of a mastiff. The front end faces the
butcher's.

*** Cornered by Tiny the mastiff (2 of the 11 dogs so far) ***

Eight o'clock. Tuesday. Three biscuits. He is beginning to see a pattern.

THE POST OFFICE
The sorting room smells of string. The calendar says Tuesday.
He can head for the High Street.
[Morning 3, 8:00, the post office, 3 biscuits]

Norris shuts his eyes, and splices mornings 1 and 2.

'I trudged to the High Street, read Major's disc (that's 3 times now), and
paid Pickle his toll. Then I plodded to the green. So here I am, on the green.
I could do it in my sleep, if I ever got any.'

THE GREEN
A bandstand, a duck pond and Rose Cottage. Mill Lane starts on the far side.
Bishop the bloodhound is asleep by the alley. Only his nose is on duty. The
garden gate is shut.
He can head for the High Street, the alley, the garden or Mill Lane.
[Morning 3, 8:07, the green, 2 biscuits]

His last shortcut was the same as typing:
  go to the High Street
  pat Major
  give Pickle a biscuit
  go to the green
[Morning 3, 8:07, the green, 2 biscuits]

===

Norris waits.

But nine has struck, and the post hasn't come. An old black dog is standing in
front of him, and, whichever way he turns, in front of him still. It doesn't
growl. It is prepared to wait all morning, as many times as it takes.

*** Cornered by Vesper the black dog (1 of the 11 dogs so far) ***

The light goes odd. It is eight o'clock on Tuesday, and he has three biscuits.
Nobody else has noticed, but Norris remembers everything. (To skip what he has
done before, name a situation: "get to the High Street".)

THE POST OFFICE
The sorting room smells of string. The calendar says Tuesday.
He can head for the High Street.
[Morning 2, 8:00, the post office, 3 biscuits]

Norris sighs, and falls back on morning 1.

'I stood about until 9:00. So here I am, at the post office. I used to like
dogs.'

THE POST OFFICE
The sorting room smells of string. The calendar says Tuesday.
He can head for the High Street.
[Morning 2, 9:00, the post office, 3 biscuits]

His last shortcut was the same as typing:
  wait 60
[Morning 2, 9:00, the post office, 3 biscuits]

===

THE HIGH STREET
A war memorial, a telephone box and Hogg's the butcher's. The curtains twitch.
Pickle the terrier is under a bench on the way to the green, simmering. Major,
the Colonel's Alsatian, is on sentry duty on the butcher's mat.
He can head for the post office, the butcher's or the green.
[Morning 1, 8:02, the High Street, 3 biscuits]

Norris waits.
[Morning 1, 8:17, the High Street, 3 biscuits]

Pickle comes out from under the bench like a cork and runs him up the war
memorial. From the top, Norris can see that the dog isn't looking at his
ankles at all. He is looking at the biscuit pocket.

*** Cornered by Pickle the terrier (1 of the 11 dogs so far) ***

The light goes odd. It is eight o'clock on Tuesday, and he has three biscuits.
Nobody else has noticed, but Norris remembers everything. (To skip what he has
done before, name a situation: "get to the High Street".)

THE POST OFFICE
The sorting room smells of string. The calendar says Tuesday.
He can head for the High Street.
[Morning 2, 8:00, the post office, 3 biscuits]

Norris waits.
[Morning 2, 8:05, the post office, 3 biscuits]

Norris sighs, and falls back on morning 1.

'I trudged to the High Street, and stood about until 8:20. Same as ever.
Only... hang on.'

The butcher's mat is empty. From upstairs comes the sound of a five-minute
breakfast.
He can head for the post office, the butcher's or the green.

(That was new, so he has stopped retracing.)
[Morning 2, 8:20, the High Street, 3 biscuits]

He hasn't been asked to get anywhere yet.
[Morning 2, 8:20, the High Street, 3 biscuits]

His last shortcut was the same as typing:
  go to the High Street
  wait 13
[Morning 2, 8:20, the High Street, 3 biscuits]

===

THE HIGH STREET
A war memorial, a telephone box and Hogg's the butcher's. The curtains twitch.
Pickle the terrier is under a bench on the way to the green, simmering. Major,
the Colonel's Alsatian, is on sentry duty on the butcher's mat.
He can head for the post office, the butcher's or the green.
[Morning 1, 8:02, the High Street, 3 biscuits]

Pickle inspects the biscuit on both sides, like a customs officer, and waves
him on.
[Morning 1, 8:03, the High Street, 2 biscuits]

THE GREEN
A bandstand, a duck pond and Rose Cottage. Mill Lane starts on the far side.
Bishop the bloodhound is asleep by the alley. Only his nose is on duty. The
garden gate is shut.
He can head for the High Street, the alley, the garden or Mill Lane.
[Morning 1, 8:06, the green, 2 biscuits]

Norris puts down the bag, puts two fingers in his mouth and gets it over with.
Pickle can hear a whistle anywhere in the parish, and regards it as cancelling
all agreements.

*** Cornered by Pickle the terrier (1 of the 11 dogs so far) ***

The light goes odd. It is eight o'clock on Tuesday, and he has three biscuits.
Nobody else has noticed, but Norris remembers everything. (To skip what he has
done before, name a situation: "get to the High Street".)

THE POST OFFICE
The sorting room smells of string. The calendar says Tuesday.
He can head for the High Street.
[Morning 2, 8:00, the post office, 3 biscuits]

Norris sighs, and falls back on morning 1.

'I trudged to the High Street, paid Pickle his toll, and plodded to the green.
So here I am, on the green. I used to like dogs.'

THE GREEN
A bandstand, a duck pond and Rose Cottage. Mill Lane starts on the far side.
Bishop the bloodhound is asleep by the alley. Only his nose is on duty. The
garden gate is shut.
He can head for the High Street, the alley, the garden or Mill Lane.
[Morning 2, 8:06, the green, 2 biscuits]

Norris puts down the bag, puts two fingers in his mouth and gets it over with.
Pickle can hear a whistle anywhere in the parish, and regards it as cancelling
all agreements.

*** Cornered by Pickle the terrier (1 of the 11 dogs so far) ***

Eight o'clock. Tuesday. Three biscuits. He is beginning to see a pattern.

THE POST OFFICE
The sorting room smells of string. The calendar says Tuesday.
He can head for the High Street.
[Morning 3, 8:00, the post office, 3 biscuits]

THE HIGH STREET
A war memorial, a telephone box and Hogg's the butcher's. The curtains twitch.
Pickle the terrier is under a bench on the way to the green, simmering. Major,
the Colonel's Alsatian, is on sentry duty on the butcher's mat.
He can head for the post office, the butcher's or the green.
[Morning 3, 8:02, the High Street, 3 biscuits]

Norris waits.
[Morning 3, 8:18, the High Street, 3 biscuits]

Pickle comes out from under the bench like a cork and runs him up the war
memorial. From the top, Norris can see that the dog isn't looking at his
ankles at all. He is looking at the biscuit pocket.

*** Cornered by Pickle the terrier (1 of the 11 dogs so far) ***

Eight o'clock. His trousers are whole again, which is something.

THE POST OFFICE
The sorting room smells of string. The calendar says Tuesday.
He can head for the High Street.
[Morning 4, 8:00, the post office, 3 biscuits]

Norris waits.
[Morning 4, 8:03, the post office, 3 biscuits]

Norris shuts his eyes, and splices mornings 1 and 3.

'I trudged to the High Street, and stood about until 8:20. Same as ever.
Only... hang on.'

The butcher's mat is empty. From upstairs comes the sound of a five-minute
breakfast.
He can head for the post office, the butcher's or the green.

(That was new, so he has stopped retracing.)
[Morning 4, 8:20, the High Street, 3 biscuits]

Norris hitches up the bag, and falls back on morning 1.

'I paid Pickle his toll (that's 3 times now), and trudged to the green. So
here I am, on the green. No, don't thank me. Nobody does.'

THE GREEN
A bandstand, a duck pond and Rose Cottage. Mill Lane starts on the far side.
Bishop the bloodhound is asleep by the alley. Only his nose is on duty. The
garden gate is shut.
He can head for the High Street, the alley, the garden or Mill Lane.
[Morning 4, 8:24, the green, 2 biscuits]

