// A hunt, in which the viewer has to steal six loads before the hornet's strength runs out.
import shading { Vec2, vec2 }
import ./hornet { Steering }
import ./instinct { offstage }
import ./mark { Mark }
import ./tally { Events, Tally }
import ./world { World }

// The hornet starts here, where no bee can see it and a window of any shape shows it.
pub const perch = vec2(44, 53)

const colony_seed = 1

// Every hunt begins in this world.
pub fn fresh_world() -> World { World.new(colony_seed, hornet_at: perch) }

pub type Hunt { pub readonly tally: Tally = Tally.new(), pub readonly marks: List<Mark> = [] }

pub fn Hunt.new() -> Hunt { Hunt {} }

pub fn Hunt.is_over(self) -> Bool { @tally.outcome() is not none }

pub fn Hunt.step(edit self, edit world: World, steering: Steering) {
  spec was_over = old @tally.loads == 6 or old @tally.strength == 0

  // The hornet is never left to its own raids. Once the hunt is over, it's just sent away.
  claim World.step.calls.size == 1
  claim before World.step(_, asked, may_rob) {
    may_rob == not was_over
      and identical(asked, some(if was_over { Steering { target: offstage } } else { steering }))
  }

  claim if was_over {
    identical(@tally, old @tally) and world.loads_stolen == old world.loads_stolen
  }

  // The tally is told just what happened in the world.
  claim @tally.loads - old @tally.loads == world.loads_stolen - old world.loads_stolen
  claim if @tally.strength > old @tally.strength { world.loads_stolen > old world.loads_stolen }
  claim if not was_over and @tally.strength > 0 and @tally.loads == old @tally.loads {
    @tally.flying == old @tally.flying + 1
      and @tally.diving == old @tally.diving + (if steering.is_diving { 5 } else { 0 })
      and @tally.waves == old @tally.waves + (world.knocks - old world.knocks) * 2 * 60
  }

  (before, knocks, stolen) = (copy @tally, world.knocks, world.loads_stolen)
  if @is_over() {
    world.step(Steering { target: offstage }, may_rob: false)
  } else {
    world.step(steering)
    @tally.count(Events {
      is_diving: steering.is_diving,
      is_knocked: world.knocks > knocks,
      has_stolen: world.loads_stolen > stolen,
    })
  }

  mark.follow(edit @marks, before, @tally)
}
