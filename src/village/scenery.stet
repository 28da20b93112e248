// What there is to see.
import /src/names { Dog, Place }
import /src/rule { Sight }
import /src/situation { Condition, Situation, eight, rocket_goes_home }
import ./country { rockets_run }
import ./town { majors_breakfast }

pub table description(place: Place) -> Str {
  :office     => "The sorting room smells of string. The calendar says Tuesday."
  :street     => "A war memorial, a telephone box and Hogg's the butcher's. The curtains twitch."
  :butchers   => "Sawdust, tiles and a plaster pig. The back door gives on to an alley."
  :alley      => "A brick slot between the butcher's and the green, with a coal yard on one side."
  :green      => "A bandstand, a duck pond and Rose Cottage. Mill Lane starts on the far side."
  :garden     => "A sundial, a lawn cut with scissors, and Miss Pym's brass letterbox."
  :lane       => "The lane forks, for the farm or the bridge. The church shows over the river."
  :farm       => "Mud, a tractor and a paddock. A track runs down to the river."
  :towpath    => "Seven stepping stones cross the river to the back of the churchyard."
  :bridge     => "A packhorse bridge, one dachshund wide, with the churchyard on the other side."
  :churchyard => "Yews and Pyms. The newest stone says WILFRED OAKES, POSTMAN. RETURNED TO SENDER."
  :church     => "The porch of St Roch's, patron saint of dogs. The step is worn into two hollows."
}

pub const sights: List<Sight> = town() + country()

// What's in view, said without the helpers that the code uses to find it.
pub spec fn can_see(now: Situation, sight: Sight) -> Bool {
  sights.has(sight)
    and sight.place == now.place
    and every condition in sight.when { now.meets(condition) }
}

pub spec fn can_see_dog(now: Situation, dog: Dog) -> Bool {
  any sight in sights { sight.dog == dog and can_see(now, sight) }
}

pub fn in_view(now: Situation) -> List<Sight> {
  claim every sight: Sight { result.has(sight) == can_see(now, sight) }

  sights.filter(sight => sight.is_in_view(now))
}

pub fn dogs_in_view(now: Situation) -> List<Dog> {
  claim every dog: Dog { result.has(dog) == can_see_dog(now, dog) }

  rule.dogs_in_view(sights, now)
}

fn dog(place: Place, dog: Dog, take when: List<Condition>, text: Str) -> Sight {
  Sight { place, dog, when, text }
}

fn view(place: Place, take when: List<Condition>, text: Str) -> Sight {
  Sight { place, when, text }
}

fn town() -> List<Sight> {
  [
    dog(:street, :pickle, [:not_so(:pickle_fed)], """
      Pickle the terrier is under a bench on the way to the green, simmering.
      """),
    dog(:street, :pickle, [:so(:pickle_fed)], """
      Pickle is off the boil, and has crumbs in his beard.
      """),
    dog(:street, :major, [:by(eight + 19)], """
      Major, the Colonel's Alsatian, is on sentry duty on the butcher's mat.
      """),
    view(:street, majors_breakfast, """
      The butcher's mat is empty. From upstairs comes the sound of a five-minute breakfast.
      """),
    dog(:street, :major, [:from(eight + 25)], """
      Major the Alsatian has had his breakfast, and holds the butcher's mat.
      """),
    view(:butchers, [:not_so(:has_sausage)], """
      One sausage lies on the counter, with a label on it.
      """),
    dog(:alley, :tiny, [:not_so(:tiny_in_yard)], """
      Tiny the mastiff is lying in the alley, and is the same shape as it.
      """),
    dog(:alley, :tiny, [:so(:tiny_in_yard)], "Tiny is in the coal yard, dining."),
    dog(:green, :bishop, [], """
      Bishop the bloodhound is asleep by the alley. Only his nose is on duty.
      """),
    dog(:green, :rocket, rockets_run, """
      Rocket the greyhound is a streak between here and Mill Lane. 'Twelve minutes!' shouts a boy
      with a stopwatch. 'Eight twenty-eight till twenty to, unless he sees a ball!'
      """),
    view(:green, [:from(rocket_goes_home), :not_so(:rocket_gone)], """
      The greyhound has been led home in a blanket, and the way to Mill Lane is clear.
      """),
  ]
}

fn country() -> List<Sight> {
  [
    dog(:garden, :duchess, [:not_so(:duchess_fed)], """
      Duchess the Pekingese is enthroned on the step, with one eye on the gate.
      """),
    dog(:garden, :duchess, [:so(:duchess_fed)], """
      Duchess has her back to him, and is not eating a biscuit.
      """),
    view(:garden, [:not_so(:ball_taken)], "A red ball lies on the lawn."),
    view(:lane, [:so(:sheep_loose)], "The lane is full of sheep, all going to the bridge."),
    dog(:farm, :fly, [:not_so(:sheep_loose)], """
      Fly the sheepdog lies across the track, gazing at forty sheep who don't need her.
      """),
    view(:farm, [:so(:sheep_loose)], "There are no sheep, and there is no sheepdog."),
    dog(:towpath, :admiral, [:not_so(:admiral_swimming)], """
      Admiral the Labrador stands on the middle stone, wet through and full of hope.
      """),
    view(:towpath, [:so(:admiral_swimming)], "Far downstream, a wake is gaining on a red ball."),
    dog(:bridge, :salt, [:not_so(:salt_fed), :not_so(:sheep_loose)], """
      Salt the dachshund holds the bridge, and looks hungry.
      """),
    dog(:bridge, :salt, [:so(:salt_fed), :not_so(:sheep_loose)], "Salt is digesting."),
    dog(:bridge, :pepper, [:not_so(:pepper_patted), :not_so(:sheep_loose)], """
      His brother Pepper stands behind him, and looks overlooked.
      """),
    dog(:bridge, :pepper, [:so(:pepper_patted), :not_so(:sheep_loose)], "Pepper is upside down."),
    view(:bridge, [:so(:sheep_loose)], """
      The bridge is solid sheep. Somewhere underneath, two dachshunds are protesting.
      """),
    dog(:churchyard, :duchess, [:so(:garden_gate_open)], """
      Duchess, who has found the garden gate open and followed Miss Pym, is sitting in the church
      path.
      """),
    dog(:church, :vesper, [], """
      In one hollow lies Vesper, an old black dog with a white muzzle. He is watching the path,
      and now and then the clock.
      """),
  ]
}
