// The time loop. `Game.act` is the only way that anything happens, whether it's typed or skipped.
import ./memory { Lesson, Memory, keeps_all }
import ./names { Dog }
import ./rule { Action, Rule, Sight, dogs_in_view }
import ./situation { Situation, dawn }
import ./village/scenery
import ./village/village

pub type Game { pub readonly now: Situation, pub readonly memory: Memory }

pub type End = standing(Situation) | cornered(Dog) | won

// One step, and what came of it.
pub data Turn { before: Situation, lesson: Lesson, end: End, new_sights: List<Sight> }

pub fn Game.new() -> Game {
  claim result.now == dawn() and result.memory.lessons.is_empty()

  var game = Game { now: dawn(), memory: Memory.new() }
  _ = game.look_around()
  game
}

// Returns none if the action can't be done.
pub fn Game.act(edit self, action: Action) -> Turn? {
  // What happens depends on the situation and the action, and not on what he remembers.
  claim match village.rule_for(old @now, action) {
    none => result is none and self == old self
    some(rule) => result is some(turn) and turn.end == end_of(rule, old @now)
  }

  // Being cornered, and nothing else, starts a new morning, which is exactly like the first.
  claim if result is some(turn) {
    match turn.end {
      :cornered(_) => @now == dawn() and @memory.morning == old @memory.morning + 1
      :standing(next) =>
        @now == next and next.minute > old @now.minute and @memory.morning == old @memory.morning
      :won => @now == old @now and @memory.morning == old @memory.morning
    }
  }

  // He forgets nothing, and the only lesson that he can gain is the one that he has just lived.
  claim keeps_all(old @memory, @memory)
  claim every i in (old @memory.lessons.size)..@memory.lessons.size {
    village.rule_for(old @now, action) is some(rule) and @memory.lessons[i].rule == rule
  }

  before = @now
  rule = try village.rule_for(before, action)
  lesson = @memory.learn(rule, dogs_in_view(scenery.sights, before))
  end = end_of(rule, before)
  match end {
    :standing(next) => @now = next
    :cornered(dog) => {
      if rule.destination() is some(place) { _ = @memory.notice(place, []) }
      @memory.wake_again(dog)
      @now = dawn()
    }
    :won => {}
  }

  Turn { before, lesson, end, new_sights: @look_around() }
}

// A step that runs past nine is finished, and so remembered, and then Vesper comes for his post.
fn end_of(rule: Rule, now: Situation) -> End {
  match rule.outcome {
    :goes_on(change) => if now.after(change) is some(next) {
      :standing(next)
    } else {
      :cornered(:vesper)
    }
    :cornered(dog) => :cornered(dog)
    :won => :won
  }
}

fn Game.look_around(edit self) -> List<Sight> { @memory.notice(@now.place, scenery.in_view(@now)) }
