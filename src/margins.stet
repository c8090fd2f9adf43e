// How much room a link leaves at a factor, beyond 60% of the first Fresnel zone.
import ./bisect
import ./clearance { Factor, Margin, first_short_of, highest_margin, lowest_margin }
import ./profile { Meters, Point, Profile }

// The least of the points' margins, rounded down, and the nearest point to tower A that has it.
pub data Tightest { margin: Margin, point: Point }

pub fn tightest(profile: Profile, k: Factor) -> Tightest {
  too_much = Meters.units(bisect.first_true(lowest_margin.units, highest_margin.units, cm => {
    first_short_of(profile, k, Meters.units(cm)) is not none
  }))

  point = first_short_of(profile, k, too_much) else panic("no point has the highest margin")
  Tightest { margin: too_much - 0.01, point }
}
