// Reads a body whose profile may be in meters or in feet.
import error
import server/http { Input, Later }

// Meters are tried first, so that they cost nothing extra. If neither unit fits, the refusal is for
// the one that the body seems to use more.
pub fn read_either<M: Input, F: Input, R: Owned>(
  meters: Later<M>,
  feet: Later<F>,
  from_meters: fn(M) -> R,
  from_feet: fn(F) -> R,
) -> R {
  in_meters = meters.read() catch as_meters {
    feet_count = count_lengths(as_meters, "_ft")
    if feet_count == 0 { fail as_meters }

    in_feet = feet.read() catch as_feet {
      fail if count_lengths(as_feet, "_m") < feet_count { as_feet } else { as_meters }
    }

    return from_feet(in_feet)
  }

  from_meters(in_meters)
}

const length_names: List<Text> = ["length", "ground", "antenna", "distance"]

// Counts the lengths with this suffix that a refusal lists as unknown. It lists only the first
// hundred of a body's problems.
fn count_lengths(refusal: error.Error, suffix: Str) -> Int {
  refusal.problems().count(problem => {
    name = problem.field.split('.').last()?.strip_suffix(suffix) else return false
    problem.kind is :unknown and length_names.has(name)
  })
}
