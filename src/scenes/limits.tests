// Each measurement's limits, at their edges, in meters and in feet.
import server/scenarios { anonymous }
import ../main { with_server }
import ../samples { mesa, ridge }
import ./api { add_link, expect_bad_survey, listed_ids, report, resurvey }
import ./drafts { Draft, draft }

with scenarios

// A field's lowest and highest values, each as it's sent and as it's then shown, and values that it
// refuses: one step past each end, and one that has a decimal place too many.
data Limit { fields: List<Text>, ends: List<(Text, Text)>, refused: List<Text> }

// The shortest link is the one that just has room for a point.
const limits_in_meters: List<Limit> = [
  Limit {
    fields: ["length_m"],
    ends: [("0.02", "0.02"), ("1000000.00", "1000000.00")],
    refused: ["0", "1000000.01", "5.001"],
  },
  Limit {
    fields: ["frequency_mhz"],
    ends: [("1.000", "1.000"), ("1000000.000", "1000000.000")],
    refused: ["0.999", "1000000.001", "5.0001"],
  },
  Limit {
    fields: ["tower_a.ground_m", "tower_b.ground_m", "points[0].ground_m"],
    ends: [("-500.00", "-500.00"), ("10000.00", "10000.00")],
    refused: ["-500.01", "10000.01", "5.001"],
  },
  Limit {
    fields: ["tower_a.antenna_m", "tower_b.antenna_m"],
    ends: [("0.00", "0.00"), ("10000.00", "10000.00")],
    refused: ["-0.01", "10000.01", "5.001"],
  },
]

const limits_in_feet: List<Limit> = [
  Limit {
    fields: ["length_ft"],
    ends: [("0.05", "0.02"), ("3280839.91", "1000000.00")],
    refused: ["0.01", "3280839.92", "5.001"],
  },
  Limit {
    fields: ["tower_a.ground_ft", "tower_b.ground_ft", "points[0].ground_ft"],
    ends: [("-1640.43", "-500.00"), ("32808.41", "10000.00")],
    refused: ["-1640.44", "32808.42", "5.001"],
  },
  Limit {
    fields: ["tower_a.antenna_ft", "tower_b.antenna_ft"],
    ends: [("-0.01", "0.00"), ("32808.41", "10000.00")],
    refused: ["-0.02", "32808.42", "5.001"],
  },
]

test "each measurement is accepted at its bounds, and refused just past them" {
  with_server(() => {
    for limit in limits_in_meters { expect_limit(draft(ridge()).at(["0.01"]), limit) }
    expect listed_ids("").size == 14 and report(1).int_at("revision") == 2
  })
}

test "the limits apply to the rounded meters, and a refusal names the field in feet" {
  with_server(() => {
    for limit in limits_in_feet { expect_limit(draft(mesa()).at(["0.02"]), limit) }
    expect listed_ids("").size == 12 and report(1).int_at("revision") == 2
  })
}

const never_accepted: List<Text> = ["null", "92233720368547758.07", "-92233720368547758.08", "1e30"]

// Tries each of the limit's values in each of its fields, on a new link and in a new survey.
fn expect_limit(survey: Draft, limit: Limit) {
  for field in limit.fields {
    shown_at = "profile." + field.replace("[0]", ".0").replace("_ft", "_m")
    for (sent, shown) in limit.ends {
      id = add_link(survey.set(field, sent)).int_at("id")
      expect resurvey(id, survey.set(field, sent)).status() == 200
      expect anonymous().get("/links/{id}").json_at(shown_at) == shown
      expect report(id).status() == 200
    }

    for value in limit.refused + never_accepted {
      expect_bad_survey(survey.set(field, value), field, saying: field)
    }
  }
}
