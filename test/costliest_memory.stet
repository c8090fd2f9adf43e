// Runs the registers in which one thing costs the most that it can, and the rest almost nothing,
// each in the memory that README.md advises. So advice that leaves out any of them fails here.
import ./memory_advice { Register }

fn main() {
  // JSON writes each of these characters in six bytes, in a list and in a key's stored reply.
  escaped = "\u{1}".repeat(200)
  registers = [
    Register { link_count: 1, point_count: 10_000 },
    Register { point_count: 1, name: escaped },
    Register { point_count: 1, name: "📡".repeat(200) },

    // Past 10,000 keys, the store takes another only while half of its memory is free.
    Register { link_count: 1_000, point_count: 8_193, flag_count: 10_000 },
    Register { link_count: 1, point_count: 1, name: escaped, flag_count: 40_000 },
  ]

  for register in registers { register.check(caller_count: 4, round_count: 2) }
}
