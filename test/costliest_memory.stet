// Runs the registers in which one thing costs the most that it can, and the rest almost nothing,
// each in the memory that README.md advises. So advice that leaves out any of them fails here.
import ./helpers/load { Load, costliest_name }

fn main() {
  loads = [
    Load { link_count: 1, point_count: 10_000 },
    Load { point_count: 1, name: costliest_name },
    Load { point_count: 1, name: "📡".repeat(200) },

    // Past 10,000 keys, the store takes another only while half of its memory is free.
    Load { link_count: 1_000, point_count: 8_193, flag_count: 10_000 },
    Load { link_count: 1, point_count: 1, name: costliest_name, flag_count: 40_000 },
  ]

  for load in loads { load.check(caller_count: 4, round_count: 2) }
}
