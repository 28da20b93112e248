// The rules from the post office to the green. Where several fit, the earliest decides.
import /src/rule { Rule }
import /src/situation { Change, Condition, eight }
import ./building { opening, shutting, walk }

internal const majors_breakfast: List<Condition> = [:from(eight + 20), :by(eight + 24)]

internal fn rules() -> List<Rule> { high_street() + butchers() + alley() }

fn high_street() -> List<Rule> {
  [
    walk(:office, :street, 2),
    walk(:street, :office, 2),
    walk(:street, :green, 3, [:so(:pickle_fed)]),
    walk(:green, :street, 3),
    Rule {
      place: :street,
      action: :go(:green),
      outcome: :cornered(:pickle),
      story: """
        Pickle comes out from under the bench like a cork and runs him up the war memorial.
        From the top, Norris can see that the dog isn't looking at his ankles at all. He is
        looking at the biscuit pocket.
        """,
    },
    Rule {
      place: :street,
      action: :feed(:pickle),
      when: [:not_so(:pickle_fed)],
      outcome: :goes_on(Change { sets: [:pickle_fed], costs_biscuit: true }),
      story: "Pickle inspects the biscuit on both sides, like a customs officer, and waves him on.",
      recap: "paid Pickle his toll",
    },
    Rule {
      place: :street,
      action: :go(:butchers),
      when: majors_breakfast,
      outcome: :goes_on(Change { to: :butchers }),
      story: "He steps over the empty mat. It is still warm.",
      recap: "slipped into the butcher's while Major was at breakfast",
    },
    Rule {
      place: :street,
      action: :go(:butchers),
      outcome: :cornered(:major),
      story: """
        Major rises, marches him backwards into the telephone box and sits against the door.
        'No use arguing,' calls the Colonel from upstairs. 'Dog's on duty. Stands down for
        breakfast at twenty past eight, five minutes, not a second more.'
        """,
    },
    Rule {
      place: :street,
      action: :pat(:major),
      when: [:by(eight + 19)],
      outcome: :goes_on(Change {}),
      story: "Major endures it, eyes front. His disc reads BREAKFAST 0820.",
      recap: "read Major's disc",
    },
  ]
}

fn butchers() -> List<Rule> {
  [
    Rule {
      place: :butchers,
      action: :pick_up(:sausage),
      when: [:not_so(:has_sausage)],
      outcome: :goes_on(Change { minutes: 5, sets: [:has_sausage] }),
      story: """
        Mr Hogg wraps the sausage as if it were going abroad. It takes five minutes. 'Standing
        order,' he says. 'Old Wilf took one up every morning for eleven years, till he passed.
        Nobody's come for it since.' The smell goes straight through the paper.
        """,
      recap: "watched Hogg wrap the sausage",
    },
    walk(:butchers, :street, 1, majors_breakfast),
    Rule {
      place: :butchers,
      action: :go(:street),
      outcome: :cornered(:major),
      story: """
        Major has had his five minutes and is back on the mat, refreshed. Norris ends up in the
        window display. 'Should've used the back door,' says Mr Hogg.
        """,
    },
    walk(:butchers, :alley, 1),
    walk(:alley, :butchers, 1),
  ]
}

fn alley() -> List<Rule> {
  penned: List<Condition> = [:so(:tiny_in_yard), :not_so(:yard_gate_open)]
  [
    Rule {
      place: :alley,
      action: :feed(:tiny),
      when: [:not_so(:tiny_in_yard), :so(:yard_gate_open)],
      outcome: :goes_on(Change { sets: [:tiny_in_yard], costs_biscuit: true }),
      story: "Tiny takes the biscuit in his front teeth and tiptoes into the coal yard with it.",
      recap: "lured Tiny into the coal yard",
    },
    Rule {
      place: :alley,
      action: :feed(:tiny),
      when: [:not_so(:tiny_in_yard), :not_so(:yard_gate_open)],
      outcome: :goes_on(Change { costs_biscuit: true }),
      story: """
        Tiny carries the biscuit to the yard gate, for he likes to eat in private. Finding it
        shut, he swallows the thing like a pill and lies down again.
        """,
      recap: "wasted a biscuit on Tiny",
    },
    Rule {
      place: :alley,
      action: :open(:yard),
      when: penned,
      outcome: :goes_on(Change { sets: [:yard_gate_open], clears: [:tiny_in_yard] }),
      story: "Tiny strolls out, blacker than he went in, and refills the alley.",
      recap: "let Tiny out again",
    },
    Rule {
      place: :alley,
      action: :shut(:yard),
      when: [:so(:tiny_in_yard), :so(:yard_gate_open)],
      outcome: :goes_on(Change { clears: [:yard_gate_open] }),
      story: "He drops the latch on Tiny. The crunching stops, and then, philosophically, resumes.",
      recap: "shut Tiny in",
    },
    opening(:alley, :yard, "The yard gate groans open. Tiny takes an interest."),
    shutting(:alley, :yard, "He shuts the gate on half a ton of coal and no dog."),
    Rule {
      place: :alley,
      action: :go(:green),
      when: penned + [:so(:has_sausage), :so(:has_lavender)],
      outcome: :goes_on(Change { minutes: 3, to: :green }),
      story: """
        As the sausage reaches the green, Bishop's nose rises, with Bishop attached. It gets a
        lungful of lavender. He sneezes eleven times, forgets what he was doing and lies down.
        """,
      recap: "got the sausage past Bishop under cover of lavender",
    },
    Rule {
      place: :alley,
      action: :go(:green),
      when: penned + [:so(:has_sausage)],
      outcome: :cornered(:bishop),
      story: """
        Bishop, who slept through two jubilees and a fire, smells sausage. He follows Norris
        across the green at a walking pace and stands on him in the bandstand. Only something
        that smelled much stronger could get a sausage past that nose.
        """,
    },
    walk(:alley, :green, 3, penned),
    walk(:green, :alley, 3, penned),
    Rule {
      place: :alley,
      action: :go(:green),
      when: [:so(:tiny_in_yard), :so(:yard_gate_open)],
      outcome: :cornered(:tiny),
      story: """
        A biscuit doesn't last Tiny long, and the yard gate is standing open. He overtakes Norris
        by the dustbins and leans on him.
        """,
    },
    Rule {
      place: :alley,
      action: :go(:green),
      outcome: :cornered(:tiny),
      story: """
        He has one leg over Tiny when Tiny stands up. He is carried some way and wedged behind a
        drainpipe. If only the brute were in the coal yard, on the other side of a gate.
        """,
    },
    Rule {
      place: :green,
      action: :go(:alley),
      outcome: :cornered(:tiny),
      story: """
        What he took for the wall at this end of the alley is Tiny, who rolls over. There's no
        reasoning with the back of a mastiff. The front end faces the butcher's.
        """,
    },
  ]
}
