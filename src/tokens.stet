// The words and numbers of a job file.
import scan { Scanner }

const digits = ascii_set("0123456789")
const word_characters = ascii_set_where(c => c is 'a'..='z' | 'A'..='Z' | '0'..='9' | '_')

// The text without the byte-order mark or the CRs that an editor may have saved. The scanner ends
// comments and counts lines only at LF.
pub fn plain_text(saved: Str) -> Text {
  saved.trim_prefix("\u{feff}").replace("\r\n", "\n").replace("\r", "\n")
}

pub fn scanner(text: Str) -> Scanner { scan.new(text, scan.Comments { line: "#" }) }

// Where the next token begins, for an error that's found once it has been read.
pub fn next_offset(edit input: Scanner) -> Size {
  _ = input.skip_to_token()
  input.offset()
}

pub fn eat_keyword(edit input: Scanner, keyword: Str) -> Bool {
  input.eat_keyword(keyword, word_characters)
}

pub fn is_at_number(edit input: Scanner) -> Bool {
  input.skip_to_token() is some(byte) and digits.has(byte)
}

pub fn parse_name(edit input: Scanner) -> Text {
  if is_at_number(edit input) { fail input.error("expected a name") }
  name: Text = input.eat_word(word_characters)
  if name.is_empty() { fail input.error("expected a name") }
  name
}

pub fn parse_number(edit input: Scanner, least: Size = 0, most: Size = 1 << 56) -> Size {
  at = next_offset(edit input)
  if input.eat_word(word_characters).to_int() is some(number) and least <= number <= most {
    return number
  }

  fail input.error_at(at, "expected a number from {least} to {most}")
}

// Reads `{ item, item }`. The commas are optional.
pub fn parse_block<E>(edit input: Scanner, parse_item: fn(edit Scanner) fails E) {
  input.expect_token("\{")
  while not input.eat_token("}") {
    parse_item(edit input)
    _ = input.eat_token(",")
  }
}
