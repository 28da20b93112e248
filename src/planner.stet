// Splices remembered steps into routes. It has only the postman's memory to go on.
part proofs/planner

import ./memory { Memory }
import ./names { Place }
import ./rule { Action }
import ./situation { Condition, Situation, eight, nine }

// The least tiring way that has been found to a situation. `last` is none for the start.
data Way { effort: Int, last: Link? }
data Link { from: Situation, action: Action }

// Every situation that he believes he can reach from a start.
pub type Reach {
  ways: Map<Situation, Way>,
  pub readonly memory: ProofOnly<Memory>,
  pub readonly start: ProofOnly<Situation>,
}
  claim is_sound(@ways, @memory, @start)

  // Nothing that he foresees is left out, or has been passed over for a more tiring way.
  claim every situation, _ in @ways { is_explored(@ways, @memory, situation) }

pub fn Reach.new(memory: Memory, start: Situation) -> Reach {
  claim result.memory == memory and result.start == start
  claim terminates

  actions = Place.all.map(place => memory.actions_at(place))
  var search = Search(start)

  // Every step takes time, so all of the ways into a minute are known before any leads out of it.
  for minute in start.minute..nine + 1 {
    invariant is_sound(search.ways, memory, start) and search.is_at(minute)
    invariant every situation, _ in search.ways {
      if situation.minute < minute { is_explored(search.ways, memory, situation) }
    }

    batch = replace(edit search.due[minute - eight], [])
    for done, now in batch {
      invariant is_sound(search.ways, memory, start) and search.is_at(minute + 1)
      invariant every situation in batch {
        search.ways.has(situation) and situation.minute == minute
      }

      invariant every situation, _ in search.ways {
        if situation.minute == minute { batch.has(situation) }
      }

      invariant every situation, _ in search.ways {
        if situation.minute < minute or batch[..done].has(situation) {
          is_explored(search.ways, memory, situation)
        }
      }

      search.explore(memory, now, actions[Int(now.place)], proof_only(start))
    }
  }

  Reach { ways: search.ways, memory: proof_only(memory), start: proof_only(start) }
}

// `due` lists, for each minute, the situations that have been found but not yet explored.
data Search { ways: Map<Situation, Way>, due: List<List<Situation>> }

fn Search.new(start: Situation) -> Search {
  var due = List.filled(nine - eight + 1, List<Situation>())
  due[start.minute - eight].push(start)
  Search { ways: Map.of_pairs([(start, Way { effort: 0, last: none })]), due }
}

// Tries each of these actions from a situation whose own way is final.
fn Search.explore(
  edit self,
  memory: Memory,
  now: Situation,
  actions: [Action],
  start: ProofOnly<Situation>,
) {
  proved require is_sound(@ways, memory, start) and @is_at(now.minute + 1) and @ways.has(now)
  claim is_sound(@ways, memory, start) and @is_at(now.minute + 1)
  claim improves(old @ways, @ways, now.minute)
  claim every action in actions { is_tried(@ways, memory, now, action) }

  so_far = @ways[now].effort
  for done, action in actions {
    invariant is_sound(@ways, memory, start) and @is_at(now.minute + 1)
    invariant improves(old @ways, @ways, now.minute)
    invariant every tried in actions[..done] { is_tried(@ways, memory, now, tried) }

    next = memory.foresee(now, action)?.next else continue
    effort = so_far + effort_of(action)
    match @ways.get(next)?.effort {
      none => @due[next.minute - eight].push(next)
      // He puts off waiting, so that a surprise finds him with time in hand.
      some(other) => if other < effort or (other == effort and action != :wait) { continue }
    }

    @ways[next] = Way { effort, last: Link { from: now, action } }
  }
}

// With time to kill he'd rather stand than pace, and rather pace than give things away.
fn effort_of(action: Action) -> Int {
  match action {
    :wait => 0
    :feed(_) | :throw_ball => 100
    else => 1
  }
}

// Returns the earliest situation that's as requested, and of those the least tiring.
pub fn Reach.best(self, goal: [Condition]) -> Situation? {
  claim if result is some(end) { @ways.has(end) and end.is_as_requested(goal) }
  claim every other, way in @ways {
    if other.is_as_requested(goal) {
      result is some(end) and (end.minute, @ways[end].effort) <= (other.minute, way.effort)
    }
  }

  var best: Situation? = none, least = (0, 0)
  for situation, way in @ways {
    invariant if best is some(end) {
      @ways.has(end) and end.is_as_requested(goal) and least == (Int(end.minute), @ways[end].effort)
    }

    cost = (Int(situation.minute), way.effort)
    if situation.is_as_requested(goal) and (best is none or cost < least) {
      best = situation
      least = cost
    }
  }

  best
}

pub fn Reach.route(self, goal: [Condition]) -> List<Action>? {
  // If he foresees any route to the goal, he finds one, and none is better.
  claim (result is not none) == has_route(@memory, @start, goal)
  claim if result is some(route) {
    is_best(@memory, @start, goal, route) and route.is_empty() == @start.is_as_requested(goal)
  }

  claim never panics
  claim terminates

  prove every other: List<Action> { is_covered(@ways, @memory, @start, other) } by {
    covers_every_route(@ways, @memory, @start, other)
  }

  var at = try @best(goal), route = List<Action>()
  spec end = at
  while @ways[at].last is some(link) {
    invariant @ways.has(at) and @memory.end_of_route(at, route.reversed()) == end
    invariant @ways[at].effort + total_effort(route.reversed()) == @ways[end].effort
    decreases at.minute

    spec later = route.reversed()
    route.push(link.action)
    at = link.from
    prove route.reversed()[1..] == later
  }

  prove every other: List<Action> {
    total_effort(other) == 99 * gifts(other) + exertions(other)
  } by {
    effort_adds_up(other)
  }

  proof effort_adds_up(route.reversed())
  proof covers_every_route(@ways, @memory, @start, route.reversed())
  route.reversed()
}

pub spec fn has_route(memory: Memory, start: Situation, goal: [Condition]) -> Bool {
  any route: List<Action> {
    memory.end_of_route(start, route) is some(end) and end.is_as_requested(goal)
  }
}

// He foresees each step of it and expects it to end in the goal, and no other such route is better.
pub spec fn is_best(memory: Memory, start: Situation, goal: [Condition], route: [Action]) -> Bool {
  memory.end_of_route(start, route) is some(end)
    and end.is_as_requested(goal)
    and every other: List<Action> {
      if memory.end_of_route(start, other) is some(other_end) and other_end.is_as_requested(goal) {
        drawbacks(route, end) <= drawbacks(other, other_end)
      }
    }
}

// What counts against a route, with what matters most first.
spec fn drawbacks(route: [Action], end: Situation) -> (Int, Int, Int) {
  (end.minute, gifts(route), exertions(route))
}

spec fn gifts(route: [Action]) -> Int { route.count(action => action is :feed(_) | :throw_ball) }

spec fn exertions(route: [Action]) -> Int { route.count(action => action != :wait) }
