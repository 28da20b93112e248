// Lemmas for the claims on `follow` and `retrace`.
part of shortcut

proof fn foreseen_is_old_hat(game: Game, action: Action) {
  claim if is_known(game, action) { is_old_hat(game, action) }
}

proof fn only_news_surprises(game: Game, action: Action) {
  claim if is_known(game, action) and tried(game, action) returns _ {
    goes_as_remembered(game, action) == not is_news(game, action)
  }

  memory_is_reliable(game, action)
  if tried(game, action) returns (after, some(turn)) {
    prove if turn.new_sights.first() is some(sight) {
      can_see(after.now, sight) and not game.memory.sights.has(sight)
    }
  }
}

// A step that he foresees is never refused. He's right about it if he has lived through the rule
// that really decides it, and only then.
proof fn memory_is_reliable(game: Game, action: Action) {
  claim if game.memory.expectation(game.now, action) is some(step) {
    village.rule_for(game.now, action) is some(rule)
      and has_lived(game.memory.lessons, rule) == (rule.rank == step.rank)
      and if rule.rank == step.rank {
        rule.outcome is :goes_on(change) and game.now.after(change) == step.next
      }
  }

  if village.rule_for(game.now, action) is some(rule) {
    prove every lesson in game.memory.lessons {
      lesson.rule.rank != rule.rank or lesson.rule == rule
    } by {
      village.rank_names_one_rule(lesson.rule, rule)
    }
  }
}

// He has forgotten nothing, and met no new rule or sight.
spec fn knows_the_same(was: Memory, now: Memory) -> Bool {
  keeps_all(was, now)
    and every lesson in now.lessons { has_lived(was.lessons, lesson.rule) }
    and every sight in now.sights { was.sights.has(sight) }
}

// So a plan stays good for as long as nothing surprises him.
proof fn expects_the_same(was: Memory, now: Memory, situation: Situation, action: Action) {
  require knows_the_same(was, now)
  claim if was.expectation(situation, action) is some(step) {
    now.expectation(situation, action) == step
  }
}

proof fn one_more_step(game: Game, route: [Action], done: Size, is_new: Bool) {
  require done < route.size and is_familiar(game, route[..done], ends_in_news: false)
  require is_old_hat(typed(game, route[..done]), route[done])
  require is_news(typed(game, route[..done]), route[done]) == is_new
  claim is_familiar(game, route[..done + 1], ends_in_news: is_new)

  prove every i in 0..=done {
    route[..done + 1][..i] == route[..i] and route[..done][..i] == route[..i]
  }
}

proof fn known_is_no_news(was: Memory, game: Game, action: Action) {
  require keeps_all(was, game.memory)
  claim if known_step(was, game.now, action) is some(next)
      and tried(game, action) returns (after, _) {
    after.now == next and not is_news(game, action)
  }
}

// Steps that he knows by heart can all be done, and he foresees just where they lead.
proof fn known_is_foreseen(game: Game, start: Situation, route: [Action]) {
  claim if known_end(game.memory, start, route) is some(end) {
    is_possible(start, route) and game.memory.end_of_route(start, route) == end
  }

  if route.first() is some(first) and known_step(game.memory, start, first) is some(next) {
    known_step_is_foreseen(game, start, first)
    known_is_foreseen(game, next, route[1..])
  }
}

proof fn known_step_is_foreseen(game: Game, now: Situation, action: Action) {
  claim if known_step(game.memory, now, action) is some(next) {
    game.memory.expectation(now, action)?.next == next
  }

  if known_step(game.memory, now, action) is not none
      and village.rule_for(now, action) is some(rule) {
    memory = game.memory
    prove has_lived(memory.lessons, rule)
    prove every lesson in memory.lessons {
      memory.goes_by(lesson, now, action) == (lesson.rule == rule)
    } by {
      village.rank_names_one_rule(lesson.rule, rule)
    }

    prove every lesson in memory.lessons {
      if lesson.rule == rule {
        every dog: Dog {
          has_witness(memory.lessons, rule, dog) == lesson.witnesses.has(dog)
        }
      }
    }

    prove every lesson in memory.lessons {
      lesson.rule != rule or memory.knows_the_dogs(lesson, now)
    }
  }
}
