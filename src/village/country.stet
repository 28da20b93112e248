// The rules from the green to the church. Where several fit, the earliest decides.
import /src/rule { Rule }
import /src/situation { Change, Condition, rocket_comes, rocket_goes_home }
import ./building { opening, shutting, walk }

internal const rockets_run: List<Condition> = [
  :from(rocket_comes),
  :by(rocket_goes_home - 1),
  :not_so(:rocket_gone),
]

internal fn rules() -> List<Rule> { garden() + lane() + farm() + bridge() + church() }

fn garden() -> List<Rule> {
  [
    opening(:green, :garden, "The gate swings open. A notice on it says PLEASE SHUT, twice."),
    opening(:garden, :garden, "The gate swings open. Duchess pretends not to have noticed."),
    shutting(:green, :garden, "The latch clicks. Behind it, someone small is disappointed."),
    shutting(:garden, :garden, "He shuts himself in with a Pekingese."),
    walk(:green, :garden, 1, [:so(:garden_gate_open)]),
    walk(:garden, :green, 1, [:so(:garden_gate_open)]),
    Rule {
      place: :garden,
      action: :deliver(:letter),
      when: [:so(:has_letter)],
      outcome: :goes_on(Change { minutes: 3, sets: [:has_lavender], clears: [:has_letter] }),
      story: """
        Miss Pym has the door open before the letter lands. She is just off to do the church
        flowers, he looks peaky, and he must have some lavender. It makes his eyes water. He
        could have a kipper in the bag now, and nobody would know.
        """,
      recap: "traded Miss Pym her letter for some lavender",
    },
    Rule {
      place: :garden,
      action: :feed(:duchess),
      when: [:not_so(:duchess_fed)],
      outcome: :goes_on(Change { sets: [:duchess_fed], costs_biscuit: true }),
      story: "Duchess accepts the tribute and turns her back, so as not to be seen chewing.",
      recap: "paid tribute to Duchess",
    },
    Rule {
      place: :garden,
      action: :pick_up(:ball),
      when: [:not_so(:ball_taken), :so(:duchess_fed)],
      outcome: :goes_on(Change { sets: [:ball_taken, :has_ball] }),
      story: "The ball goes into the mailbag. It is damp. He tries not to think of it as theft.",
      recap: "stole Duchess's ball",
    },
    Rule {
      place: :garden,
      action: :pick_up(:ball),
      when: [:not_so(:ball_taken)],
      outcome: :cornered(:duchess),
      story: """
        Duchess has never once played with the ball, but it is hers, and she has nothing else to
        occupy her. Six pounds of Pekingese put thirteen stone of postman on the sundial.
        """,
    },
  ]
}

fn lane() -> List<Rule> {
  [
    Rule {
      place: :green,
      action: :throw_ball,
      when: rockets_run + [:so(:has_ball)],
      outcome: :goes_on(Change { sets: [:rocket_gone], clears: [:has_ball] }),
      story: """
        Rocket catches the ball without slowing down and, having no way to stop, leaves the
        parish.
        """,
      recap: "threw the ball for Rocket",
    },
    Rule {
      place: :green,
      action: :go(:lane),
      when: rockets_run,
      outcome: :cornered(:rocket),
      story: """
        To a greyhound, a man crossing open ground is a hare. Rocket laps him in smaller and
        smaller circles until he is standing in the duck pond.
        """,
    },
    walk(:green, :lane, 4),
    walk(:lane, :green, 4),
    walk(:lane, :farm, 3),
    walk(:farm, :lane, 3),
    Rule {
      place: :lane,
      action: :go(:bridge),
      when: [:so(:sheep_loose)],
      outcome: :goes_on(Change { minutes: 4, to: :bridge }),
      story: "He goes down the lane at the speed of the slowest sheep.",
      recap: "queued behind the sheep",
    },
    walk(:lane, :bridge, 3),
    walk(:bridge, :lane, 3),
  ]
}

fn farm() -> List<Rule> {
  [
    Rule {
      place: :farm,
      action: :open(:paddock),
      when: [:not_so(:sheep_loose)],
      outcome: :goes_on(Change { sets: [:paddock_gate_open, :sheep_loose] }),
      story: """
        Forty sheep consider the gap, and then pour through it and off down the lane to the
        bridge. Fly gives him one look of professional disgust and goes after them.
        """,
      recap: "let the sheep out",
    },
    opening(:farm, :paddock, "He opens the gate of an empty field."),
    shutting(:farm, :paddock, "He shuts the gate after the sheep have bolted."),
    walk(:farm, :towpath, 3, [:so(:sheep_loose)]),
    walk(:towpath, :farm, 3),
    Rule {
      place: :farm,
      action: :go(:towpath),
      outcome: :cornered(:fly),
      story: """
        With all her sheep shut up, Fly has nothing to herd but him. She takes him left of the
        trough, round the tractor and into the dip. It would have scored well at a trial.
        """,
    },
    Rule {
      place: :towpath,
      action: :throw_ball,
      when: [:so(:has_ball)],
      outcome: :goes_on(Change { sets: [:admiral_swimming], clears: [:has_ball] }),
      story: "The ball goes downstream. Admiral is launched after it, and displaces much of the river.",
      recap: "launched Admiral after the ball",
    },
    Rule {
      place: :towpath,
      action: :go(:churchyard),
      when: [:so(:admiral_swimming)],
      outcome: :goes_on(Change { minutes: 4, to: :churchyard }),
      story: "He crosses by the stepping stones, and misses only one.",
      recap: "took the stepping stones to the churchyard",
    },
    Rule {
      place: :towpath,
      action: :go(:churchyard),
      outcome: :cornered(:admiral),
      story: """
        Admiral meets him on the middle stone and loves him. He loves him up against the sluice.
        He'll go on loving him until somebody, anybody, throws a ball.
        """,
    },
    walk(:churchyard, :towpath, 4, [:so(:admiral_swimming)]),
    Rule {
      place: :churchyard,
      action: :go(:towpath),
      outcome: :cornered(:admiral),
      story: """
        Admiral sees a friend coming over the stepping stones, and can't wait. If Norris had only
        been on the other bank, with a ball.
        """,
    },
  ]
}

fn bridge() -> List<Rule> {
  both_appeased: List<Condition> = [:so(:salt_fed), :so(:pepper_patted)]
  [
    Rule {
      place: :bridge,
      action: :go(:churchyard),
      when: [:so(:sheep_loose)],
      outcome: :goes_on(Change { minutes: 5, to: :churchyard }),
      story: """
        He crosses bent double in the middle of the flock, like Odysseus. At dachshund height
        there is nothing to see but legs.
        """,
      recap: "crossed the bridge disguised as a sheep",
    },
    Rule {
      place: :bridge,
      action: :go(:churchyard),
      when: [:so(:has_sausage)],
      outcome: :cornered(:pepper),
      story: """
        Pepper looks at the sausage. He looks at his brother. He takes it personally. No biscuit
        or pat will mend this, Norris reflects, from the parapet. It would take a crowd to hide in,
        or another way over the river.
        """,
    },
    walk(:bridge, :churchyard, 3, both_appeased),
    walk(:churchyard, :bridge, 3),
    Rule {
      place: :bridge,
      action: :go(:churchyard),
      when: [:so(:salt_fed)],
      outcome: :cornered(:pepper),
      story: """
        Salt has had a biscuit, and Pepper hasn't had so much as a pat. He explains this to
        Norris's ankles, all the way up the lamp post.
        """,
    },
    Rule {
      place: :bridge,
      action: :go(:churchyard),
      outcome: :cornered(:salt),
      story: """
        Salt turns sideways, which closes the bridge, and then advances. He hasn't eaten since
        seven and he wants it known.
        """,
    },
    Rule {
      place: :bridge,
      action: :feed(:salt),
      when: [:not_so(:salt_fed), :not_so(:sheep_loose)],
      outcome: :goes_on(Change { sets: [:salt_fed], costs_biscuit: true }),
      story: "The biscuit begins its long journey through Salt. Pepper watches, trembling.",
      recap: "fed Salt",
    },
    Rule {
      place: :bridge,
      action: :pat(:pepper),
      when: [:not_so(:pepper_patted), :not_so(:sheep_loose)],
      outcome: :goes_on(Change { sets: [:pepper_patted] }),
      story: "It takes three pats to cover all of Pepper. He rolls over, understood at last.",
      recap: "patted Pepper",
    },
  ]
}

fn church() -> List<Rule> {
  [
    Rule {
      place: :churchyard,
      action: :go(:church),
      when: [:so(:garden_gate_open)],
      outcome: :cornered(:duchess),
      story: """
        Duchess has walked a mile on four-inch legs, because somebody left her gate open, and she
        knows who. He spends what remains of the morning on top of the Pym family vault.
        """,
    },
    walk(:churchyard, :church, 1),
    walk(:church, :churchyard, 1),
    Rule {
      place: :church,
      action: :pat(:vesper),
      outcome: :goes_on(Change {}),
      story: """
        Vesper sniffs the sleeve of the uniform for a long time, and then looks past him, down
        the path, for the man who ought to be wearing it.
        """,
      recap: "sat a minute with Vesper",
    },
    Rule {
      place: :church,
      action: :deliver(:sausage),
      when: [:so(:has_sausage)],
      outcome: :won,
      story: """
        Norris sits down on the step and unwraps the paper. 'Sorry it's late,' he says. 'Wilf
        can't come any more. It'll be me from now on.'

        Vesper looks down the path once more. Then he eats the sausage, slowly, and puts his chin
        on the mailbag.

        The clock strikes nine. A little later, for the first time in a long while, it is one
        minute past.
        """,
    },
  ]
}
