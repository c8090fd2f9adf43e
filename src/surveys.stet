// Reads the survey in a request's body, and turns it into a profile or refuses it:
//
// 1. units.stet reads the body in whichever unit fits it, which checks each field.
// 2. `to_profile`, in meters.stet or feet.stet, converts that to the profile that's stored.
// 3. On the way, placement.stet finds any point that's out of place, and this module words that.
import error { Sentence }
import json { Json }
import server/http { Body, Later }
import ./feet { ProfileInFeet }
import ./meters { ProfileInMeters }
import ./placement { Misplaced }
import ./profile { NewProfile }
import ./state { Name }
import ./units { Sent }

// Reads a body that's just a profile.
pub fn read_profile(
  body: Body,
  as_feet: Later<ProfileInFeet>,
  as_meters: Later<ProfileInMeters>,
) -> NewProfile {
  claim if succeeds {
    (any Later<ProfileInMeters>.read(_) returned sent { sent.is_kept_as(result) })
      or any Later<ProfileInFeet>.read(_) returned sent { sent.is_kept_as(result) }
  }

  accept(units.read_either(body, [], as_feet, as_meters), [])
}

pub data NewLinkInFeet is Json { name: Name, profile: ProfileInFeet }
pub data NewLinkInMeters is Json { name: Name, profile: ProfileInMeters }
pub data NewLink { name: Name, profile: NewProfile }

// Reads a body that has a name and a profile.
pub fn read_new_link(
  body: Body,
  as_feet: Later<NewLinkInFeet>,
  as_meters: Later<NewLinkInMeters>,
) -> NewLink {
  claim if succeeds {
    (any Later<NewLinkInMeters>.read(_) returned sent {
      result.name == sent.name and sent.profile.is_kept_as(result.profile)
    })
      or any Later<NewLinkInFeet>.read(_) returned sent {
        result.name == sent.name and sent.profile.is_kept_as(result.profile)
      }
  }

  path = ["profile"]
  match take units.read_either(body, path, as_feet, as_meters) {
    :feet(sent) => NewLink { name: sent.name, profile: accept(:feet(sent.profile), path) }
    :meters(sent) => NewLink { name: sent.name, profile: accept(:meters(sent.profile), path) }
  }
}

// `path` has the names that lead from the top of the body to the profile.
fn accept(survey: Sent<ProfileInFeet, ProfileInMeters>, path: [Str]) -> NewProfile {
  match survey {
    :feet(sent) => sent.to_profile() catch misplaced {
      fail refusal(misplaced, path, "distance_ft", ", once they're rounded to the centimeter")
    }
    :meters(sent) => sent.to_profile() catch misplaced {
      fail refusal(misplaced, path, "distance_m")
    }
  }
}

fn refusal(misplaced: Misplaced, path: [Str], name: Str, caveat: Literal = "") -> error.Error {
  reason: Sentence = match misplaced.broken {
    :increasing => "must be beyond the point before it, so that distances strictly increase{caveat}"
    :between_towers => "must be short of tower B, so that points are between the two towers{caveat}"
  }

  profile = path.map(step => "{step}.").join("")
  error.with_field(error.bad_request(reason), "{profile}points[{misplaced.at}].{name}")
}
