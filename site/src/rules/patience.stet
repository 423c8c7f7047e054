// How long the coach insists on a mark that a learner keeps overshooting. A slur may have room only
// from a place that's too small to hit, so in the end the coach lets her begin where she is.
import ./bellows { Motion }
import ./plan { Plan }
import ./tuning { Direction }

const most_tries = 3

// `tries` has the way of each breath that has lit, or turned round, since the last chord.
pub type Patience = insisting(tries: List<Direction>) | given_up

// Each chord starts afresh, and a breath that's planned before it is the first try.
pub fn Patience.new(plan: Plan) -> Patience {
  :insisting(if first_breath(plan) is some(way) { [way] } else { [] })
}

// The plan from where the motion has left the bellows. In place of one try too many, the coach
// gives up, and then lights a breath only if the chord has no room.
pub fn Patience.plan_again(edit self, plan: Plan, motion: Motion) -> Plan {
  claim result.resumes(plan, motion.to)

  if edit self is :insisting(tries) {
    resumed = plan.resumed_at(motion.to)
    if first_breath(resumed) is some(way) and way != first_breath(plan) {
      // Someone who's using up the air of her last breath hasn't missed its mark.
      is_used_up = tries.last() == way and motion.direction() == way.opposite()
      if not is_used_up { tries.push(way) }
    }

    if tries.size <= most_tries { return resumed }
  }

  self = :given_up
  plan.begun_at(motion.to)
}

fn first_breath(plan: Plan) -> Direction? { plan.moves.first()?.breath()?.direction() }
