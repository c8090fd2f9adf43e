// Fills, edits, lists and downloads ordinary registers, each in the memory that README.md advises.
import ./helpers/load { Load }

fn main() {
  loads = [
    Load { point_count: 50 },
    Load { point_count: 160, name: "é".repeat(200) },
    Load { point_count: 100 },
    Load { point_count: 640, has_keys: true },
  ]

  for load in loads { load.check(caller_count: 2, round_count: 15) }
}
