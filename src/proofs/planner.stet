// What the planner's search keeps true, and why that makes its routes the best.
part of planner

// Each way is the start, or else a step that he foresees from another, with that step's effort
// added.
spec fn is_sound(ways: Map<Situation, Way>, memory: Memory, start: Situation) -> Bool {
  ways.get(start) == Way { effort: 0, last: none } and every situation, way in ways {
    situation.minute >= start.minute and match way.last {
      none => situation == start
      some(link) => ways.get(link.from) is some(before)
        and memory.expectation(link.from, link.action)?.next == situation
        and way.effort == before.effort + effort_of(link.action)
    }
  }
}

// If he foresees this step, there's a way to where it leads that's no more tiring.
spec fn is_tried(
  ways: Map<Situation, Way>,
  memory: Memory,
  from: Situation,
  action: Action,
) -> Bool {
  ways.get(from) is some(before)
    and if memory.expectation(from, action) is some(step) {
      ways.get(step.next) is some(way) and way.effort <= before.effort + effort_of(action)
    }
}

spec fn is_explored(ways: Map<Situation, Way>, memory: Memory, from: Situation) -> Bool {
  every action: Action { is_tried(ways, memory, from, action) }
}

// Nothing has been explored at this minute or later, and `due` lists just what has been found
// there.
spec fn Search.is_at(self, minute: Int) -> Bool {
  @due.size == nine - eight + 1
    and every at, batch in @due {
      every situation in batch { @ways.has(situation) and situation.minute == eight + at }
    }
    and every situation, way in @ways {
      (situation.minute < minute or @due[situation.minute - eight].has(situation))
        and if way.last is some(link) { link.from.minute < minute }
    }
}

// The ways up to this minute are the same, and no later one has been lost or made more tiring.
spec fn improves(was: Map<Situation, Way>, now: Map<Situation, Way>, minute: Int) -> Bool {
  (every situation, way in was {
    now.get(situation) is some(later) and later.effort <= way.effort
  }) and every situation, way in now { situation.minute > minute or was.get(situation) == way }
}

spec fn total_effort(route: [Action]) -> Int { route.sum(action => effort_of(action)) }

// If he foresees this route, there's a way to its end that's no more tiring.
spec fn is_covered(
  ways: Map<Situation, Way>,
  memory: Memory,
  from: Situation,
  route: [Action],
) -> Bool {
  if memory.end_of_route(from, route) is some(end) {
    ways.has(from)
      and ways.has(end)
      and ways[end].effort <= ways[from].effort + total_effort(route)
      and route.size <= end.minute - from.minute
  } else {
    true
  }
}

proof fn covers_every_route(
  ways: Map<Situation, Way>,
  memory: Memory,
  from: Situation,
  route: [Action],
) {
  require ways.has(from), every situation, _ in ways { is_explored(ways, memory, situation) }
  claim is_covered(ways, memory, from, route)

  if route.first() is some(first) and memory.expectation(from, first) is some(step) {
    covers_every_route(ways, memory, step.next, route[1..])
  }
}

// A morning has at most sixty steps, so one gift outweighs them all.
proof fn effort_adds_up(route: [Action]) {
  claim total_effort(route) == 99 * gifts(route) + exertions(route)
}
