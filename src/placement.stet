// Finds the first point of a survey that's out of place. Profile's own `where` refuses the same
// surveys, but can't say for which point.
import ./profile { Distance, Point }

pub type Rule = increasing | between_towers

// A point's position in the order sent, from 0, and the rule that it breaks.
pub data Misplaced { at: Size, broken: Rule }

pub spec fn are_in_place(points: [Point], length: Distance) -> Bool {
  every i in 1..points.size { points[i - 1].distance_m < points[i].distance_m }
    and every point in points { point.distance_m < length }
}

// Whether this point breaks the rule that's named, and all those before it are in place.
pub spec fn Misplaced.is_first_of(self, points: [Point], length: Distance) -> Bool {
  @at < points.size and are_in_place(points[..@at], length) and match @broken {
    :increasing => @at > 0 and points[@at].distance_m <= points[@at - 1].distance_m
    :between_towers => points[@at].distance_m >= length
  }
}

pub fn check(points: [Point], length: Distance) {
  claim never panics
  claim succeeds == are_in_place(points, length)
  claim if fails misplaced { misplaced.is_first_of(points, length) }

  for at, point in points {
    if at > 0 and point.distance_m <= points[at - 1].distance_m {
      fail Misplaced { at, broken: :increasing }
    }

    if point.distance_m >= length { fail Misplaced { at, broken: :between_towers } }
  }
}
