// System versions, such as 17.4.1. They're compared part by part, so 9 is older than 10.

const max_part = 9999

pub type Part = Int where 0 <= it <= max_part

pub data Version { major: Part, minor: Part = 0, patch: Part = 0 }
pub Version is Ordered

pub Version is Shown {
  fn text(self) -> Text { write(self, omitted: 0) }
}

pub Version is FromText {
  misfit = "must be a version, such as 17 or 17.4.1"
  fn read(text: Str) -> Version? { parse(text, omitted: 0) }
}

// The upper end of a range. "17" takes in every 17.x.y, and "17.4" every 17.4.y.
pub data Ceiling { newest: Version }

pub Ceiling is Shown {
  fn text(self) -> Text { write(@newest, omitted: max_part) }
}

pub Ceiling is FromText {
  misfit = "must be a version, such as 17 or 17.4.1"
  fn read(text: Str) -> Ceiling? { Ceiling { newest: try parse(text, omitted: max_part) } }
}

// Reads one to three numbers with dots between them. Parts that are left out become `omitted`.
fn parse(text: Str, omitted: Part) -> Version? {
  var parts = List<Part>()
  for digits in text.split('.') {
    if not digits.bytes.all(byte => byte.is_digit()) { return none }
    parts.push(try Part.of(try digits.to_int()))
  }

  match parts {
    [major] => Version { major, minor: omitted, patch: omitted }
    [major, minor] => Version { major, minor, patch: omitted }
    [major, minor, patch] => Version { major, minor, patch }
    else => none
  }
}

fn write(version: Version, omitted: Part) -> Text {
  Version { major, minor, patch } = version
  if patch != omitted { return "{major}.{minor}.{patch}" }
  if minor != omitted { "{major}.{minor}" } else { "{major}" }
}
