// Shorthand for the kinds of rule that come up again and again.
import /src/names { Gate, Place }
import /src/rule { Rule }
import /src/situation { Change, Condition, Minutes }

internal fn walk(
  from: Place,
  to: Place,
  minutes: Minutes,
  take when: List<Condition> = [],
) -> Rule {
  Rule { place: from, action: :go(to), when, outcome: :goes_on(Change { minutes, to }) }
}

internal fn opening(place: Place, gate: Gate, story: Str) -> Rule {
  Rule {
    place,
    action: :open(gate),
    when: [:not_so(gate.is_open)],
    outcome: :goes_on(Change { sets: [gate.is_open] }),
    story,
    recap: "opened {gate.title}",
  }
}

internal fn shutting(place: Place, gate: Gate, story: Str) -> Rule {
  Rule {
    place,
    action: :shut(gate),
    when: [:so(gate.is_open)],
    outcome: :goes_on(Change { clears: [gate.is_open] }),
    story,
    recap: "shut {gate.title}",
  }
}
