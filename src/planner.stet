// Splices remembered steps into routes. It has only the postman's memory to go on.
import ./memory { Memory }
import ./names { Place }
import ./rule { Action }
import ./situation { Condition, Situation, eight, nine }

// The least tiring way that has been found to a situation. `last` is none for the start.
data Way { effort: Int, last: Link? }
data Link { from: Situation, action: Action }

// Every situation that he believes he can reach from a start.
pub type Reach {
  ways: Map<Situation, Way>,
  pub readonly memory: ProofOnly<Memory>,
  pub readonly start: ProofOnly<Situation>,
}
  claim is_sound(@ways, @memory, @start)

// Each way is the start, or else a step that he foresees from another.
spec fn is_sound(ways: Map<Situation, Way>, memory: Memory, start: Situation) -> Bool {
  every situation, way in ways {
    match way.last {
      none => situation == start
      some(link) =>
        ways.has(link.from) and memory.expectation(link.from, link.action)?.next == situation
    }
  }
}

pub fn Reach.new(memory: Memory, start: Situation) -> Reach {
  claim result.memory == memory and result.start == start

  actions = Place.all.map(place => memory.actions_at(place))
  var ways = Map.of_pairs([(start, Way { effort: 0, last: none })])
  var due = List.filled(nine - eight + 1, List<Situation>())
  due[start.minute - eight].push(start)

  // Every step takes time, so all of the ways into a minute are known before any leads out of it.
  for minute in start.minute..=nine {
    invariant is_sound(ways, memory, start)

    for now in replace(edit due[minute - eight], []) {
      invariant is_sound(ways, memory, start)

      so_far = ways[now].effort
      for action in actions[Int(now.place)] {
        invariant is_sound(ways, memory, start) and ways.has(now)

        next = memory.foresee(now, action)?.next else continue
        effort = so_far + effort_of(action)
        match ways.get(next)?.effort {
          none => due[next.minute - eight].push(next)
          // He puts off waiting, so that a surprise finds him with time in hand.
          some(other) => if other < effort or (other == effort and action != :wait) { continue }
        }

        ways[next] = Way { effort, last: Link { from: now, action } }
      }
    }
  }

  Reach { ways, memory: proof_only(memory), start: proof_only(start) }
}

// With time to kill he'd rather stand than pace, and rather pace than give things away.
fn effort_of(action: Action) -> Int {
  match action {
    :wait => 0
    :feed(_) | :throw_ball => 100
    else => 1
  }
}

// Returns the earliest situation that meets the goal, and of those the least tiring.
pub fn Reach.best(self, goal: [Condition]) -> Situation? {
  claim if result is some(end) { @ways.has(end) and end.meets_all(goal) }

  var best: Situation? = none, least = (0, 0)
  for situation, way in @ways {
    cost = (Int(situation.minute), way.effort)
    if situation.meets_all(goal) and (best is none or cost < least) {
      best = situation
      least = cost
    }
  }

  best
}

pub fn Reach.route(self, goal: [Condition]) -> List<Action>? {
  // He foresees each step of it, and expects it to end in the goal.
  claim if result is some(route) {
    @memory.end_of_route(@start, route) is some(end) and end.meets_all(goal)
  }

  var at = try @best(goal), route = List<Action>()
  spec end = at
  while @ways[at].last is some(link) {
    invariant @ways.has(at) and @memory.end_of_route(at, route.reversed()) == end

    spec later = route.reversed()
    route.push(link.action)
    at = link.from
    prove route.reversed()[1..] == later
  }

  route.reversed()
}
