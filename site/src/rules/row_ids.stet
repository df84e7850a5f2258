// A row's id names its list and the line that it was pasted on, as in "P12" or "S7".

pub table Source | letter: Str | title: Str {
  plan           | "P"         | "The county plan"
  survey         | "S"         | "The site survey"
}

pub fn row_id(source: Source, line: Int) -> Text {
  claim result == id_of(source, line)

  "{source.letter}{line}"
}

pub spec fn id_of(source: Source, line: Int) -> [u8] { source.letter + signed_decimal(line) }

pub fn is_id_in(id: Str, source: Source) -> Bool { id.starts_with(source.letter) }

pub fn line_of(id: Str) -> Int { id[1..].to_int() else panic("an id is a letter and a line") }

test "an id gives back its list and its line" (source: Source, other: Source, line: u32) {
  id = row_id(source, line)
  expect line_of(id) == line and is_id_in(id, other) == (other == source)
}
