// How far along its trail the tortoise has got, and how fast it goes.
import ./geometry { Bounds }
import ./trail { Leg, waypoints }

const steps_a_second = 55.0
const degrees_a_second = 240.0

// Even a card that does nothing takes this many seconds, so that it can be seen to light up.
const shortest_leg = 0.15

// `share` is how much of that leg has been done.
pub data Progress { leg: Size = 0, share: F64 = 0.0 }

// Returns none once the trail has ended.
pub fn Progress.after(self, seconds: F64, legs: [Leg], zoom: F64) -> Progress? {
  var progress = self, left = seconds
  loop {
    duration = seconds_for(try legs.get(progress.leg), zoom)
    needed = (1.0 - progress.share) * duration
    if left < needed {
      return Progress { ..progress, share: progress.share + left / duration }
    }

    left -= needed
    progress = Progress { leg: progress.leg + 1 }
  }
}

// The tortoise looks as fast from far away as from close up. It takes its time over the first
// rounds, and picks up speed as it learns the cards.
fn seconds_for(leg: Leg, zoom: F64) -> F64 {
  walking = leg.arc.length.abs() / (steps_a_second * zoom)
  turning = leg.arc.bend.abs() / degrees_a_second
  rounds = (leg.move.visit.outer?.index else 0) + (leg.move.visit.inner?.index else 0)
  max(max(walking, turning), shortest_leg) / (1.0 + F64(rounds) / 10.0)
}

// For each leg, the bounds of the trail from its start to the end of that leg.
pub fn reach_by_leg(legs: [Leg]) -> List<Bounds> {
  var reaches = List<Bounds>()
  for leg in legs {
    var reach = reaches.last() else Bounds.around([leg.arc.start])
    for point in waypoints([leg]) { reach = reach.including(point) }
    reaches.push(reach)
  }

  reaches
}
