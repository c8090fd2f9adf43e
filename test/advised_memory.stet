// Fills, edits, lists and downloads ordinary registers, each in the memory that README.md advises.
import ./memory_advice { Register }

fn main() {
  registers = [
    Register { point_count: 50 },
    Register { point_count: 160, name: "é".repeat(200) },
    Register { point_count: 100 },
    Register { point_count: 640, has_keys: true },
  ]

  for register in registers { register.check(caller_count: 2, round_count: 15) }
}
