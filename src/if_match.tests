fn is_met(header: [u8], revision: Int) -> Bool {
  parse(header).check(revision) catch _ { return false }
  true
}

test "a revision in quotes, a list that has it and a star all match" {
  header = each(`"2"`, `"1", "2"`, `"2","1"`, "\"1\"\t,, \"2\" ,", `W/"1", "2"`, `1, "2"`, "*")
  expect is_met(header, 2)
}

test "anything else matches nothing" {
  header = each([
    "",
    ",",
    "2",
    `W/"2"`,
    `"1", W/"2"`,
    `"2`,
    `2"`,
    `""2""`,
    `'2'`,
    `""`,
    `"`,
    `"02"`,
    `"+2"`,
    `" 2"`,
    `"2.0"`,
    `"-2"`,
    `"12"`,
    `"21"`,
    `"1,2"`,
    `"1" "2"`,
    `"2"x`,
    `"*"`,
    "**",
    `"1", *`,
    `"18446744073709551618"`,
  ])

  expect not is_met(header, 2)
}

test "a list matches just the revisions in it" (named: List<u8>, revision: u8) {
  header = named.map(each_named => "\"{each_named}\"").join(", ")
  expect is_met(header, revision) == named.has(revision)
  expect named.all(each_named => is_met(header, each_named))
}
