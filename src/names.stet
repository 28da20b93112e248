// Everything in Nether Barking that has a name. An `aliases` column lists what a player may call
// it, separated by commas.

pub table Place | title: Str        | preposition: Str | aliases: Str {
  office        | "the post office" | "at"             | "post office, office"
  street        | "the High Street" | "in"             | "high street, street"
  butchers      | "the butcher's"   | "at"             | "butchers, butchers shop, butcher, hoggs, shop"
  alley         | "the alley"       | "in"             | "alley, back alley"
  green         | "the green"       | "on"             | "green, village green"
  garden        | "the garden"      | "in"             | "garden, rose cottage, rose cottage garden, cottage"
  lane          | "Mill Lane"       | "in"             | "mill lane, lane"
  farm          | "the farmyard"    | "in"             | "farmyard, farm"
  towpath       | "the towpath"     | "on"             | "towpath, river"
  bridge        | "the bridge"      | "at"             | "bridge"
  churchyard    | "the churchyard"  | "in"             | "churchyard, church yard"
  church        | "the church"      | "at"             | "church, church porch, porch, st rochs"
}

pub table Dog | title: Str | breed: Str {
  pickle      | "Pickle"   | "terrier"
  major       | "Major"    | "Alsatian"
  tiny        | "Tiny"     | "mastiff"
  bishop      | "Bishop"   | "bloodhound"
  duchess     | "Duchess"  | "Pekingese"
  rocket      | "Rocket"   | "greyhound"
  fly         | "Fly"      | "sheepdog"
  admiral     | "Admiral"  | "Labrador"
  salt        | "Salt"     | "dachshund"
  pepper      | "Pepper"   | "dachshund"
  vesper      | "Vesper"   | "black dog"
}

// Something that is either so or not so, and that the postman can change. `so` and `not_so` can
// each stand in a list of circumstances.
//
// `rocket_gone` says less than its words do. The fact is only that he has run off after the ball,
// while a request for "Rocket gone" or "Rocket about" goes by the clock too: see
// `Situation.is_as_requested`. Saved games have the fact under this name.
pub table Fact      | so: Str                      | not_so: Str {
  has_letter        | "with the letter"            | "without the letter"
  has_sausage       | "with the sausage"           | "without the sausage"
  has_lavender      | "with the lavender"          | "without the lavender"
  has_ball          | "with the ball"              | "without the ball"
  ball_taken        | "with the ball taken"        | "with the ball on the lawn"
  garden_gate_open  | "with the garden gate open"  | "with the garden gate shut"
  yard_gate_open    | "with the yard gate open"    | "with the yard gate shut"
  paddock_gate_open | "with the paddock gate open" | "with the paddock gate shut"
  pickle_fed        | "with Pickle fed"            | "with Pickle unfed"
  duchess_fed       | "with Duchess fed"           | "with Duchess unfed"
  salt_fed          | "with Salt fed"              | "with Salt unfed"
  pepper_patted     | "with Pepper patted"         | "with Pepper unpatted"
  tiny_in_yard      | "with Tiny in the yard"      | "with Tiny in the alley"
  rocket_gone       | "with Rocket gone"           | "with Rocket about"
  admiral_swimming  | "with Admiral swimming"      | "with Admiral ashore"
  sheep_loose       | "with the sheep loose"       | "with the sheep in"
}

pub table Gate | title: Str         | is_open: Fact      | aliases: Str {
  garden       | "the garden gate"  | :garden_gate_open  | "garden gate, cottage gate"
  yard         | "the yard gate"    | :yard_gate_open    | "yard gate, coal yard gate, alley gate"
  paddock      | "the paddock gate" | :paddock_gate_open | "paddock gate, farm gate"
}

// Biscuits are counted, so they aren't here.
pub table Thing | title: Str     | is_carried: Fact | aliases: Str {
  letter        | "the letter"   | :has_letter      | "letter, post, mail"
  sausage       | "the sausage"  | :has_sausage     | "sausage, parcel"
  lavender      | "the lavender" | :has_lavender    | "lavender"
  ball          | "the ball"     | :has_ball        | "ball, red ball"
}

// Where a thing that he can take is kept. It lies "on" its `spot`, and `prepositions` lists what a
// player may put before its `place` to say so.
pub table Home | thing: Thing | place: Place | spot: Str | prepositions: Str {
  ball         | :ball        | :garden      | "lawn"    | "in, from"
  sausage      | :sausage     | :butchers    | "counter" | "at, in, from"
}
