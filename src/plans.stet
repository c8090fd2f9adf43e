// How high a link's antennas have to be for it to clear at a factor.
import ./bisect
import ./clearance { Factor }
import ./profile { Antennas, Meters, Profile }

// Raises both antennas by the same, fewest centimeters that clear the link, except that each stops
// at its limit. An antenna whose limit is its present height therefore stays where it is.
fn lowest_within(profile: Profile, k: Factor, limits: Antennas) -> Antennas? {
  require profile.antennas().are_within(limits)

  present = profile.antennas()
  if clears_with(profile, k, present) { return present }
  if not clears_with(profile, k, limits) { return none }

  to_limits =
    max(limits.antenna_a_m - present.antenna_a_m, limits.antenna_b_m - present.antenna_b_m)
  rise = bisect.first_true(0, to_limits.units, cm => {
    clears_with(profile, k, raised(present, cm, limits))
  })

  raised(present, rise, limits)
}

fn clears_with(profile: Profile, k: Factor, antennas: Antennas) -> Bool {
  clearance.first_short_of(profile.with_antennas(antennas), k, margin: 0) is none
}

fn raised(antennas: Antennas, centimeters: Int, limits: Antennas) -> Antennas {
  rise = Meters.units(centimeters)
  Antennas {
    antenna_a_m: min(antennas.antenna_a_m + rise, limits.antenna_a_m),
    antenna_b_m: min(antennas.antenna_b_m + rise, limits.antenna_b_m),
  }
}

// A plan is none if it can't clear the link within the limits.
pub data Plans { raise_a: Antennas?, raise_b: Antennas?, raise_both: Antennas? }

pub fn of(profile: Profile, k: Factor, limits: Antennas) -> Plans {
  require profile.antennas().are_within(limits)

  Plans {
    raise_a: lowest_within(profile, k, Antennas {
      ..limits,
      antenna_b_m: profile.tower_b.antenna_m,
    }),
    raise_b: lowest_within(profile, k, Antennas {
      ..limits,
      antenna_a_m: profile.tower_a.antenna_m,
    }),
    raise_both: lowest_within(profile, k, limits),
  }
}
