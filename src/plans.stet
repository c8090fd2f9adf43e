// How high a link's antennas have to be for it to clear at a factor.
import ./bisect
import ./clearance { Factor }
import ./critical_k
import ./margins
import ./profile { Antennas, Meters, Profile }
import ./textbook { keeps_clearance, link_clears }

spec fn would_clear(profile: Profile, k: Factor, antennas: Antennas) -> Bool {
  opaque
  link_clears(profile.with_antennas(antennas), k.units)
}

// Whether the link fails at `k` with all antennas that are no higher than these.
spec fn fails_up_to(profile: Profile, k: Factor, top_a_cm: Int, top_b_cm: Int) -> Bool {
  opaque
  every tried: Antennas {
    if tried.antenna_a_m.units <= top_a_cm and tried.antenna_b_m.units <= top_b_cm {
      not would_clear(profile, k, tried)
    }
  }
}

// The plan raises both antennas alike, each as far as its limit. It clears the link, and no smaller
// rise does. There's no plan only if no heights within the limits would do.
spec fn is_lowest(
  plan: Antennas?,
  profile: Profile,
  k: Factor,
  max_a_cm: Int,
  max_b_cm: Int,
) -> Bool {
  found = plan else return fails_up_to(profile, k, max_a_cm, max_b_cm)
  (a, b) = (profile.tower_a.antenna_m.units, profile.tower_b.antenna_m.units)
  (new_a, new_b) = (found.antenna_a_m.units, found.antenna_b_m.units)
  rise = max(new_a - a, new_b - b)
  a <= new_a <= max_a_cm
    and b <= new_b <= max_b_cm
    and (new_a == a + rise or new_a == max_a_cm)
    and (new_b == b + rise or new_b == max_b_cm)
    and would_clear(profile, k, found)
    and (rise == 0
      or fails_up_to(profile, k, min(a + rise - 1, max_a_cm), min(b + rise - 1, max_b_cm)))
}

// Raises both antennas by the same, fewest centimeters that clear the link, except that each stops
// at its limit. An antenna whose limit is its present height therefore stays where it is.
fn lowest_within(profile: Profile, k: Factor, limits: Antennas) -> Antennas? {
  proved require profile.antennas().are_within(limits)
  claim is_lowest(result, profile, k, limits.antenna_a_m.units, limits.antenna_b_m.units)

  present = profile.antennas()
  if clears_with(profile, k, present) { return present }
  proof lower_antennas_fail(profile, k, limits)
  if not clears_with(profile, k, limits) { return none }

  to_limits =
    max(limits.antenna_a_m - present.antenna_a_m, limits.antenna_b_m - present.antenna_b_m)
  rise = bisect.first_true(0, to_limits.units, cm => {
    clears_with(profile, k, raised(present, cm, limits))
  })

  proof first_rise_is_lowest(profile, k, limits, rise)
  raised(present, rise, limits)
}

fn clears_with(profile: Profile, k: Factor, antennas: Antennas) -> Bool {
  claim result == would_clear(profile, k, antennas)

  margins.first_short_of(profile.with_antennas(antennas), k, margin: 0) is none
}

fn raised(antennas: Antennas, centimeters: Int, limits: Antennas) -> Antennas {
  rise = Meters.units(centimeters)
  Antennas {
    antenna_a_m: min(antennas.antenna_a_m + rise, limits.antenna_a_m),
    antenna_b_m: min(antennas.antenna_b_m + rise, limits.antenna_b_m),
  }
}

// A plan is none if it can't clear the link within the limits.
pub data Plans { raise_a: Antennas?, raise_b: Antennas?, raise_both: Antennas? }

// A plan for one antenna is one in which the other can't rise at all.
pub spec fn Plans.are_right_for(
  self,
  profile: Profile,
  k: Factor,
  max_a_cm: Int,
  max_b_cm: Int,
) -> Bool {
  is_lowest(@raise_a, profile, k, max_a_cm, profile.tower_b.antenna_m.units)
    and is_lowest(@raise_b, profile, k, profile.tower_a.antenna_m.units, max_b_cm)
    and is_lowest(@raise_both, profile, k, max_a_cm, max_b_cm)
}

pub fn of(profile: Profile, k: Factor, limits: Antennas) -> Plans {
  proved require profile.antennas().are_within(limits)
  claim result.are_right_for(profile, k, limits.antenna_a_m.units, limits.antenna_b_m.units)

  Plans {
    raise_a: lowest_within(profile, k, Antennas {
      ..limits,
      antenna_b_m: profile.tower_b.antenna_m,
    }),
    raise_b: lowest_within(profile, k, Antennas {
      ..limits,
      antenna_a_m: profile.tower_a.antenna_m,
    }),
    raise_both: lowest_within(profile, k, limits),
  }
}

// If a rise clears the link and a centimeter less doesn't, no smaller one does.
proof fn first_rise_is_lowest(profile: Profile, k: Factor, limits: Antennas, rise: Int) {
  spec (a, b) = (profile.tower_a.antenna_m.units, profile.tower_b.antenna_m.units)
  spec (max_a_cm, max_b_cm) = (limits.antenna_a_m.units, limits.antenna_b_m.units)

  require a <= max_a_cm, b <= max_b_cm, 0 < rise <= max(max_a_cm - a, max_b_cm - b)
  require would_clear(profile, k, raised(profile.antennas(), rise, limits))
  require not would_clear(profile, k, raised(profile.antennas(), rise - 1, limits))

  claim is_lowest(raised(profile.antennas(), rise, limits), profile, k, max_a_cm, max_b_cm)

  less = raised(profile.antennas(), rise - 1, limits)
  lower_antennas_fail(profile, k, less)
}

// Lowering an antenna never clears a link.
proof fn lower_antennas_fail(profile: Profile, k: Factor, top: Antennas) {
  claim if not would_clear(profile, k, top) {
    fails_up_to(profile, k, top.antenna_a_m.units, top.antenna_b_m.units)
  }

  high = profile.with_antennas(top)
  prove every tried: Antennas {
    if tried.are_within(top) and would_clear(profile, k, tried) { would_clear(profile, k, top) }
  } by {
    prove every point in profile.points { keeps_clearance(high, point, k.units) } by {
      clearance.higher_antennas_never_hurt(profile.with_antennas(tried), high, point, k.units, 0)
    }
  }
}

// A planner who sets a plan is never told afterward that the link still fades at that factor.
pub proof fn no_fading_once_set(profile: Profile, k: Factor, limits: Antennas, plan: Antennas) {
  require profile.antennas().are_within(limits)

  spec found = of(profile, k, limits)
  claim if found.raise_a == plan or found.raise_b == plan or found.raise_both == plan {
    not critical_k.of(profile.with_antennas(plan)).fades_at(k)
  }

  edited = profile.with_antennas(plan)
  critical_k.fades_just_when_blocked(edited, critical_k.of(edited), k)
}
