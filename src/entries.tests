// The words that loggers print for a float that isn't a number, wherever they fall in a batch.
import ./scenes { body_of }

table Sign | text: Str {
  unsigned | ""
  plus     | "+"
  minus    | "-"
}

type Spelling = nan | inf | infinity

// Each bit of `capitals` is for one letter.
data Word { sign: Sign, spelling: Spelling, capitals: u8 }

fn Word.text(self) -> Text {
  var text = Text(@sign.text)
  for i, letter in @spelling.name.bytes {
    text.push_char(Char(if (@capitals >> i) & 1 == 1 { letter.upper_ascii() } else { letter }))
  }

  text
}

table Gap | text: Str {
  nothing | ""
  space   | " "
  tab     | "\t"
  newline | "\r\n"
}

// An entry, in which each @ is a value.
table Place | text: Str {
  entry     | "@"
  seq       | `{"seq":@,"taken_at":"2027-01-07T08:00:00Z","width_mm":0.4}`
  taken_at  | `{"seq":1,"taken_at":@,"width_mm":0.4}`
  width     | `{"seq":1,"taken_at":"2027-01-07T08:00:00Z","width_mm":@}`
  nested    | `{"seq":1,"taken_at":"2027-01-07T08:00:00Z","width_mm":[@,{"mm":@},@]}`
  nowhere   | `{"seq":1,"taken_at":"2027-01-07T08:00:00Z","width_mm":0.4}`
}

// A part of a quoted name. These could make a reader lose track of where it ends.
type Piece = word(Word) | quote | backslash | comma | space

fn Piece.text(self) -> Text {
  match self {
    :word(word) => word.text()
    :quote => "\""
    :backslash => "\\"
    :comma => ","
    :space => " "
  }
}

test "a bare word is read as null wherever a value may stand, and a quoted one is left alone" (
  drawn: List<(List<Piece>, Place, Gap, Word, Gap)>,
) {
  var sent = List<Text>(), wanted = List<Entry>()
  for (pieces, place, before, word, after) in drawn {
    name = pieces.map(piece => piece.text()).join("")
    sent.push(Place.width.text.replace("@", "0.4,{json.quote(name)}:4"))
    wanted.push(:bad(name))

    sent.push(place.text.replace("@", "{before.text}{word.text()}{after.text}"))
    wanted.extend(read_batch(body_of([place.text.replace("@", "null")])))
  }

  expect read_batch(body_of(sent)) == wanted
}

test "a bare word is read as null however deep it's nested" {
  deep = "[".repeat(1000) + "nan" + "]".repeat(1000)
  expect read_batch(body_of([Place.width.text.replace("@", deep)])) == [:bad("width_mm")]
}

test "a word that's part of something else, or isn't where a value may stand, is refused" (
  word: Word,
) {
  for value in [
    "+-@",
    "- @",
    "1@",
    "1e@",
    ".@",
    "@1",
    "@.0",
    "@i",
    "@@",
    "@ @",
    "@(ind)",
    `"a"@`,
    `@"a"`,
    "\{@:1}",
    "[@,]",
    "@/**/",
    "\u{feff}@",
    "\u{c}@",
  ] {
    body = body_of([Place.width.text.replace("@", value.replace("@", word.text()))])
    expect read_batch(body) fails error.Error { status: 400, .. }
  }

  for body in ["@", `{"readings":@}`, `{"readings":[]}@`, `{"readings":[@`, `{"readings":[@,"\`] {
    expect read_batch(body.replace("@", word.text())) fails error.Error { status: 400, .. }
  }
}
