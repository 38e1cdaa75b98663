// What makes an id, and when two are the same. They're compared by their keys, in two strengths:
//
// - `reading_key` only ignores what a reader couldn't tell apart. It's for agreements and minimums,
//   whose ids staff choose, so `A-1`, `A1` and `a1` are three of them.
// - `ticket_key` goes on to ignore the ways that one ticket number may be typed or saved.

import unicode

// The name of a ticket, an agreement or a minimum, which is printed as it is.
pub type Id = Text where is_id(it), "must be printable text, and not blank"

fn is_id(text: Str) -> Bool {
  not reading_key(text).is_empty() and not text.char_list().any(c => c.is_unsafe_to_print())
}

// Ids with the same key read alike. One that's pasted into a spreadsheet can bring a space
// that can't be seen, another kind of dash, or another form of a letter or a digit.
pub fn reading_key(id: Str) -> Text {
  var key = ""
  for c in unicode.nfkd(id).chars {
    if is_blank(c) { continue }
    key.push_char(if reads_as_hyphen(c) { '-' } else { c })
  }

  key
}

// Two tickets are the same if their keys are. A ticket's number may be typed with or without its
// dashes and leading zeros, and with A to Z in either case.
pub fn ticket_key(id: Str) -> Text {
  var key = ""
  for c in reading_key(id).chars {
    if ticket_dashes.has(c) { continue }
    if key == "0" { key.clear() }  // A leading zero is only kept if nothing follows it.
    key.push_char(c.upper_ascii())
  }

  unicode.nfkd(key)  // Accents that a dash kept apart have to be put in order.
}

// There are two sets of dashes. In any id, these are all the same as '-'.
fn reads_as_hyphen(c: Char) -> Bool { unicode.category(c) == :dash_punctuation or c == minus_sign }

// A ticket's key drops those, which are '-' by then, and four more that Unicode doesn't class as
// dash punctuation: the swung dash, the hyphen bullet, and the modifier and heavy minus signs. In
// an agreement's or a minimum's id, each of the four is a character of its own.
const ticket_dashes: [Char; 5] = ['-', '\u{2053}', '\u{2043}', '\u{2d7}', '\u{2796}']

const minus_sign: Char = '\u{2212}'
const braille_blank: Char = '\u{2800}'

fn is_blank(c: Char) -> Bool {
  c.is_space()
    or unicode.is_default_ignorable(c)
    or unicode.category(c) == :format
    or c == braille_blank
}

// A spreadsheet may save 1252412345678 as 1.25241E+12, which could be any of many tickets.
pub fn has_lost_its_number(id: Str) -> Bool {
  visible = reading_key(id)
  (before, some(exponent)) = visible.cut_last('+') else return false
  (before.ends_with("E") or before.ends_with("e"))
    and not exponent.is_empty()
    and exponent.bytes.all(byte => byte.is_digit())
}
