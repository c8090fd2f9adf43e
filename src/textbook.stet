// What "60% of the first Fresnel zone is clear" means, in meters and exact fractions. Every claim
// about a factor, a margin, a plan or a report is made against this, so it must share no code or
// constant with the modules that work those out.
import ./fraction { Fraction, ratio, whole }
import ./profile { Point, Profile, Tower }

spec fn meters(centimeters: Int) -> Fraction { ratio(centimeters, 100) }

spec fn top(tower: Tower) -> Fraction { meters(tower.ground_m.units + tower.antenna_m.units) }

// The product of the point's distances to the two towers.
spec fn spread(profile: Profile, point: Point) -> Fraction {
  meters(point.distance_m.units).times(meters(profile.length_m.units - point.distance_m.units))
}

// How far the beam is above the ground at this point, once the earth's bulge is added.
pub spec fn headroom(profile: Profile, point: Point, hundredths: Int) -> Fraction {
  (top_a, top_b) = (top(profile.tower_a), top(profile.tower_b))
  beam = top_a.plus(top_b.minus(top_a).times(ratio(point.distance_m.units, profile.length_m.units)))
  effective_radius = ratio(hundredths, 100).times(whole(6_371_000))
  bulge = spread(profile, point).over(whole(2).times(effective_radius))
  beam.minus(meters(point.ground_m.units)).minus(bulge)
}

// The square of the first Fresnel zone's radius at this point.
pub spec fn radius_squared(profile: Profile, point: Point) -> Fraction {
  hertz = ratio(profile.frequency_mhz.units, 1_000).times(whole(1_000_000))
  wavelength = whole(299_792_458).over(hertz)
  wavelength.times(spread(profile, point)).over(meters(profile.length_m.units))
}

// Whether the point leaves 60% of the zone clear, with these centimeters to spare. At a factor of 0
// the bulge has no bound, so nothing is clear.
pub spec fn keeps_margin(profile: Profile, point: Point, hundredths: Int, spare: Int) -> Bool {
  opaque
  if hundredths <= 0 { return false }
  (room, share) = (headroom(profile, point, hundredths).minus(meters(spare)), ratio(60, 100))
  room.is_at_least(whole(0))
    and room.times(room).is_at_least(share.times(share).times(radius_squared(profile, point)))
}

pub spec fn link_keeps_margin(profile: Profile, hundredths: Int, spare: Int) -> Bool {
  every point in profile.points { keeps_margin(profile, point, hundredths, spare) }
}

// Of the points that don't have these centimeters to spare, `short` is the nearest to tower A.
pub spec fn is_first_short(profile: Profile, short: Point, hundredths: Int, spare: Int) -> Bool {
  profile.points.has(short)
    and not keeps_margin(profile, short, hundredths, spare)
    and every point in profile.points {
      if point.distance_m < short.distance_m { keeps_margin(profile, point, hundredths, spare) }
    }
}

// To be clear is to keep a margin of nothing.
pub spec fn keeps_clearance(profile: Profile, point: Point, hundredths: Int) -> Bool {
  keeps_margin(profile, point, hundredths, 0)
}

pub spec fn link_clears(profile: Profile, hundredths: Int) -> Bool {
  link_keeps_margin(profile, hundredths, 0)
}

pub spec fn is_first_to_fail(profile: Profile, obstacle: Point, hundredths: Int) -> Bool {
  is_first_short(profile, obstacle, hundredths, 0)
}
