// The steps behind the search in critical_k.stet.
part of critical_k

// Distances increase, so the points that are nearer than the one at `at` come before it in the
// list.
proof fn clear_so_far(profile: Profile, at: Int, hundredths: Int) {
  require 0 <= at < profile.points.size
  require every i in 0..at { keeps_clearance(profile, profile.points[i], hundredths) }
  claim if not keeps_clearance(profile, profile.points[at], hundredths) {
    is_first_to_fail(profile, profile.points[at], hundredths)
  }
}

// The first `done` points are clear at `k`, and `obstacle` rules out anything lower.
spec fn is_best_for(profile: Profile, done: Int, k: Trial, obstacle: Point) -> Bool {
  0 <= done <= profile.points.size
    and every i in 0..done { keeps_clearance(profile, profile.points[i], k.units) }
    and is_first_to_fail(profile, obstacle, k.units - 1)
}
