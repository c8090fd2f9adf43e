// How much room a link leaves at a factor, beyond 60% of the first Fresnel zone.
import ./bisect
import ./clearance { Factor, Margin, has_margin, highest_margin, lowest_margin }
import ./critical_k
import ./profile { Meters, Point, Profile }
import ./textbook { is_first_short, keeps_margin, link_keeps_margin }

// Of the points that don't have this margin, returns the nearest to tower A.
pub fn first_short_of(profile: Profile, k: Factor, margin: Margin) -> Point? {
  claim never panics except ["deep recursion"]
  claim (result is none) == link_keeps_margin(profile, k.units, margin.units)
  claim if result is some(short) { is_first_short(profile, short, k.units, margin.units) }

  for point in profile.points {
    if not has_margin(profile, point, k, margin) { return point }
  }

  none
}

// The least of the points' margins, rounded down, and the nearest point to tower A that has it.
pub data Tightest { margin: Margin, point: Point }

// Every point has the margin, and `point` is the nearest that doesn't have a centimeter more.
pub spec fn Tightest.is_right_for(self, profile: Profile, k: Factor) -> Bool {
  link_keeps_margin(profile, k.units, @margin.units)
    and is_first_short(profile, @point, k.units, @margin.units + 1)
}

pub fn tightest(profile: Profile, k: Factor) -> Tightest {
  claim never panics except ["deep recursion"]
  claim result.is_right_for(profile, k)

  prove every point in profile.points {
    keeps_margin(profile, point, k.units, lowest_margin.units)
      and not keeps_margin(profile, point, k.units, highest_margin.units)
  } by {
    clearance.margin_is_in_range(profile, point, k)
  }

  too_much = Meters.units(bisect.first_true(lowest_margin.units, highest_margin.units, cm => {
    first_short_of(profile, k, Meters.units(cm)) is not none
  }))

  // The search stopped a centimeter above a margin that every point has.
  prove link_keeps_margin(profile, k.units, too_much.units - 1)
  point = first_short_of(profile, k, too_much) else panic("no point has the highest margin")
  Tightest { margin: too_much - 0.01, point }
}

// A margin is negative just when the register says that the link fades at that factor.
pub proof fn negative_just_when_fading(profile: Profile, k: Factor) {
  claim (tightest(profile, k).margin < 0) == critical_k.of(profile).fades_at(k)

  found = tightest(profile, k)
  critical_k.fades_just_when_blocked(profile, critical_k.of(profile), k)
  if found.margin < 0 {
    clearance.keeps_less_margin(profile, found.point, k.units, 0, found.margin.units + 1)
  } else {
    // Every point has the margin that was found, so every point is clear.
    prove every point in profile.points { keeps_margin(profile, point, k.units, 0) } by {
      clearance.keeps_less_margin(profile, point, k.units, found.margin.units, 0)
    }
  }
}
