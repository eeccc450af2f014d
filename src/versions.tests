expect Version.read("17") == Version { major: 17 }
expect Version.read("17.4.1") == Version { major: 17, minor: 4, patch: 1 }
expect Version.read("17.0.0") == Version.read("17")
expect Version { major: 9, minor: 9 } < Version { major: 10 }
expect Version { major: 17, minor: 9, patch: 5 } < Version { major: 17, minor: 10 }

test "other text isn't a version" {
  text = each("", ".", "17.", ".4", "1.2.3.4", "-1", "+1", " 17", "17b", "10000", "9".repeat(30))
  expect Version.read(text) is none
}

test "a version reads back as it's written" (version: Version) {
  expect Version.read("{version}") == version
}

test "a ceiling reads back as it's written" (ceiling: Ceiling) {
  expect Ceiling.read("{ceiling}") == ceiling
}
