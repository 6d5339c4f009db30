// What a knock cost or a load gave, which shows for a moment beside the hornet.
import ./tally { Tally, point }
import ./world { steps_per_second }

const lasting_steps = steps_per_second * 5 / 4

pub data Mark { is_gain: Bool, points: Int, age: Int = 0 }

// How much of its time it has had, from 0 to 1.
pub fn Mark.life(self) -> F32 { F32(@age) / lasting_steps }

// Ages the marks by one step, and adds those for what the step did to the tally. A part of a point
// is rounded the way that moves the gauge's number by as much.
pub fn follow(edit marks: List<Mark>, before: Tally, after: Tally) {
  for edit mark in marks { mark.age += 1 }
  marks.retain(mark => mark.age < lasting_steps)
  if after.waves > before.waves {
    marks.push(Mark { is_gain: false, points: (after.waves - before.waves).ceil_div(point) })
  }

  if after.loads > before.loads {
    marks.push(Mark { is_gain: true, points: (after.gained - before.gained) / point })
  }
}
