// A logger whose sensor has failed may print `nan` or `inf` where JSON needs a number.

const punctuation = ascii_set(" \t\r\n,:[]\{}")
const word_ends = ascii_set(" \t\r\n,:[]\{}\"")
const quote_or_escape = ascii_set("\"\\")

// Returns `body` with `null` for each such word that's outside quotes. Whatever else is wrong with
// it stays wrong. `json.make_strict` would also let in comments and trailing commas.
pub fn replace_with_null(body: [u8]) -> List<u8> {
  var replaced = List<u8>(), copied = 0, at = body.skip(0, punctuation)
  while at < body.size {
    end = at + token_size(body[at..])
    if is_non_finite(body[at..end]) {
      replaced.extend(body[copied..at])
      replaced.extend("null")
      copied = end
    }

    at = body.skip(end, punctuation)
  }

  replaced.extend(body[copied..])
  replaced
}

// The size of the quoted text or the bare word that `rest` begins with.
fn token_size(rest: [u8]) -> Int {
  if not rest.starts_with("\"") { return rest.find_in(word_ends) else rest.size }

  var at = 1
  while at < rest.size and rest[at..].find_in(quote_or_escape) is some(offset) {
    if rest[at + offset] == '"' { return at + offset + 1 }
    at += offset + 2
  }

  rest.size
}

fn is_non_finite(token: [u8]) -> Bool {
  word = if token.first() is some('+' | '-') { token[1..] } else { token }
  ["nan", "inf", "infinity"].any(name => word.equals_no_case_ascii(name))
}
