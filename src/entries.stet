// Reads the entries of a batch, each by itself, so that a bad one can't hold up the others.
import decimal
import error
import json { Json }
import time
import ./non_finite
import ./series { Millimeters, Sent, Seq }

// A bad entry has the name of the field that's at fault, unless it isn't an object.
pub type Entry = good(Sent) | bad(Text?)

// A batch is one change, which other loggers wait for.
const max_entries = 5000

pub type Batch = List<Entry> where it.size <= max_entries

// Fails with 400 if the body as a whole is wrong. It isn't read as a declared type, since that
// would also refuse it for what's inside one entry.
pub fn read_batch(body: [u8]) -> Batch {
  {
    // Few bodies have a bare NaN, so only one that fails is searched for them.
    doc = parse(body) catch _ { parse(non_finite.replace_with_null(body)) }
    if unknown_name(doc.root().entries(), ["readings"]) is some(name) {
      fail error.with_field(error.bad_request("isn't a known field", code: "unknown_name"), name)
    }

    doc.at("readings").list(max_items: max_entries, node => entry_of(node))
  } catch json.Error(e) {
    fail e.copy_path_to(error.bad_request(e.reason_as_sentence()))
  }
}

fn parse(body: [u8]) -> json.Doc {
  json.parse_with(body, json.Options { from_request: true, keep_deeper_raw: true })
}

fn unknown_name(fields: json.Members, known: [Str]) -> Str? {
  fields.first_where(field => not known.has(field.name))?.name
}

fn entry_of(node: json.Node) -> Entry {
  fields = node.as_object() else return :bad(none)
  seq = seq_of(node.at("seq")) else return :bad("seq")
  taken_at = time_of(node.at("taken_at")) else return :bad("taken_at")
  width_mm = width_of(node.at("width_mm")) else return :bad("width_mm")

  // To skip a field would be to acknowledge something that wasn't kept.
  if unknown_name(fields, ["seq", "taken_at", "width_mm"]) is some(name) { return :bad(name) }

  :good(Sent { seq, taken_at, width_mm })
}

// As for any integer in a request, 3.0 will do, unless it's too long to be exact as a float.
fn seq_of(node: json.Node) -> Seq? {
  :number(text) = node.value() else return none
  whole = if text.strip_suffix(".0") is some(digits) and digits.size <= 15 { digits } else { text }
  Seq.of(try whole.to_int())
}

fn time_of(node: json.Node) -> time.Timestamp? { time.Timestamp.read(try node.as_text()) }

// As for any Decimal in a request, it may be in quotes if it has no exponent.
pub fn width_of(node: json.Node) -> Millimeters? {
  number = match node.value() {
    :number(text) => text
    :text(text) if json.Number.of(text) is not none and not text.lower_ascii().has('e') => text
    else => return none
  }

  Millimeters.read(number) else rounded(number)  // Most need no rounding, which is slower.
}

// Rounds from the digits themselves, since a float could move a number to the other side of a half.
// Returns none if the result doesn't fit.
fn rounded(text: Str) -> Millimeters? {
  written = try decimal.split(text)
  (digits, scale) = written.significant()

  // Halves go away from zero, so only the first digit that's dropped matters.
  dropped_count = max(-scale - Millimeters.places, 0)
  kept_count = digits.size - dropped_count
  var size: i128 = if kept_count > 0 { i128(try digits[..kept_count].to_u64()) } else { 0 }
  if digits.get(kept_count) is some('5'..='9') { size += 1 }

  signed = if written.is_negative { -size } else { size }
  Millimeters.units(try decimal.from_digits(signed, scale + dropped_count, Millimeters.places))
}

// `index` is the entry's position in its batch.
pub data Rejection { index: Int, field: Text? }
pub Rejection is Json { writes_null = true }

pub fn good_readings(batch: [Entry]) -> List<Sent> {
  // `accept` and its claims both call this, so they wouldn't notice a mistake in it.
  claim result.map(sent => Entry.good(sent)) == batch.filter(entry => entry is :good(_))
  claim result.size == batch.count(entry => entry is :good(_))

  batch.filter_map(entry => if entry is :good(sent) { sent } else { none })
}

pub fn rejections(batch: [Entry]) -> List<Rejection> {
  claim lists_bad_entries(result, batch)
  claim result.size == batch.size - batch.count(entry => entry is :good(_))

  var rejected = List<Rejection>()
  for index, entry in batch {
    if entry is :bad(field) { rejected.push(Rejection { index, field }) }
  }

  rejected
}

// Whether `rejected` has just the bad entries, once each and in the batch's order.
pub spec fn lists_bad_entries(rejected: [Rejection], batch: [Entry]) -> Bool {
  are_all_bad = every it in rejected {
    0 <= it.index < batch.size and batch[it.index] is :bad(field) and it.field == field
  }

  misses_none = every index in 0..batch.size {
    if batch[index] is :bad(_) {
      any it in rejected { it.index == index }
    }
  }

  are_in_order = every i in 1..rejected.size { rejected[i - 1].index < rejected[i].index }
  are_all_bad and misses_none and are_in_order
}
