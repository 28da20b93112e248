// Why steps that he knows by heart stay so, and can be taken again.
part of trail

pub proof fn stays_known(was: Memory, now: Memory, start: Situation, steps: [Action]) {
  require keeps_all(was, now)
  claim if known_end(was, start, steps) is some(end) { known_end(now, start, steps) == end }

  if steps.first() is some(first) and known_step(was, start, first) is some(next) {
    prove known_step(now, start, first) == next
    stays_known(was, now, next, steps[1..])
  }
}

pub proof fn grows_by_a_step(memory: Memory, start: Situation, steps: [Action], action: Action) {
  claim if known_end(memory, start, steps) is some(end) {
    known_end(memory, start, steps + [action]) == known_step(memory, end, action)
  }

  if steps.first() is some(first) and known_step(memory, start, first) is some(next) {
    grows_by_a_step(memory, next, steps[1..], action)
  }
}
