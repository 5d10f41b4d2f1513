// What it means to reach a square on the endless board. The claims of other modules use these
// terms.
import ./piece { Vector }

// A square, however far away it is.
pub spec data Point { x: Int, y: Int }

// How often each jump is made. A negative count makes it in reverse.
spec data Plan { counts: List<Int> }

pub spec fn point(x: Int, y: Int) -> Point { Point { x, y } }

pub spec fn Point.after(self, jump: Vector, count: Int) -> Point {
  point(@x + count * jump.x, @y + count * jump.y)
}

spec fn end_of(jumps: [Vector], counts: [Int]) -> Point {
  jump = jumps.last() else return point(0, 0)
  count = counts.last() else return point(0, 0)
  end_of(jumps[..jumps.size - 1], counts[..counts.size - 1]).after(jump, count)
}

// Some plan takes the piece from 0,0 to the target.
pub spec fn can_reach(jumps: [Vector], target: Point) -> Bool {
  opaque

  any plan: Plan {
    plan.counts.size == jumps.size and end_of(jumps, plan.counts) == target
  }
}

proof fn plan_reaches(jumps: [Vector], plan: Plan) {
  require plan.counts.size == jumps.size
  claim can_reach(jumps, end_of(jumps, plan.counts))
}

// Whatever is reached can be left by a new jump, any number of times.
pub proof fn reach_extends(jumps: [Vector], jump: Vector, from: Point, count: Int) {
  require can_reach(jumps, from)
  claim can_reach(jumps + [jump], from.after(jump, count))

  prove every plan: Plan {
    if plan.counts.size == jumps.size and end_of(jumps, plan.counts) == from {
      can_reach(jumps + [jump], from.after(jump, count))
    }
  } by {
    plan_reaches(jumps + [jump], Plan { counts: plan.counts + [count] })
  }
}

// A count of one jump, and the square that the other jumps lead to.
pub spec data Leg { from: Point, count: Int }

// The new jump reaches nothing else.
pub proof fn reach_splits(jumps: [Vector], jump: Vector, target: Point) {
  require can_reach(jumps + [jump], target)
  claim any leg: Leg {
    can_reach(jumps, leg.from) and leg.from.after(jump, leg.count) == target
  }
}

pub proof fn start_is_reached(jumps: [Vector]) {
  claim can_reach(jumps, point(0, 0))

  if jumps.last() is some(last) {
    spec earlier = jumps[..jumps.size - 1]
    start_is_reached(earlier)
    reach_extends(earlier, last, point(0, 0), 0)
  }
}

pub proof fn jump_is_reached(jumps: [Vector], at: Int) {
  require 0 <= at < jumps.size
  claim can_reach(jumps, point(jumps[at].x, jumps[at].y))

  spec (earlier, last) = (jumps[..jumps.size - 1], jumps[jumps.size - 1])
  if at == earlier.size {
    start_is_reached(earlier)
    reach_extends(earlier, last, point(0, 0), 1)
  } else {
    jump_is_reached(earlier, at)
    reach_extends(earlier, last, point(jumps[at].x, jumps[at].y), 0)
  }
}
