// The words and numbers that stage files and scan files are made of. Line breaks count as spaces.
import scan { Scanner }
import ./grid { Count }
import ./units { Billionths, Number }

// What's wrong with a stage file or a scan file.
pub data Mistake { line: Int, message: Text }

const name_bytes = ascii_set_where(c => c is 'a'..='z' | 'A'..='Z' | '0'..='9' | '_')
const number_start = ascii_set("0123456789.")

// This takes in letters too, so that "5mm" is refused as a whole.
const number_bytes = ascii_set_where(c => c is 'a'..='z' | 'A'..='Z' | '0'..='9' | '_' | '.')

pub type Words { scanner: Scanner, lines: scan.LineIndex, last_word_at: Size = 0 }

pub fn Words.new(text: Str) -> Words {
  source = text.trim_prefix("\u{feff}")
  Words {
    scanner: scan.new(source, scan.Comments { line: "#" }),
    lines: scan.LineIndex.new(source),
  }
}

fn Words.peek(edit self) -> u8? {
  next = try @scanner.skip_to_token()
  @last_word_at = @scanner.offset()
  next
}

pub fn Words.is_done(edit self) -> Bool { @peek() is none }

// The line of the last word that was read or looked at.
pub fn Words.line(self) -> Int { @lines.line_at(@last_word_at) }

pub fn Words.mistake(self, message: Str) -> Mistake { Mistake { line: @line(), message } }

pub fn Words.expected(edit self, wanted: Str) -> Mistake {
  if @is_done() { return @mistake("expected {wanted}, but the file ends") }
  found = @scanner.rest.words().first() else ""
  @mistake("expected {wanted}, but found '{found}'")
}

pub fn Words.eat(edit self, keyword: Str) -> Bool {
  not @is_done() and @scanner.eat_keyword(keyword, name_bytes)
}

pub fn Words.eat_sign(edit self, sign: Str) -> Bool { not @is_done() and @scanner.eat(sign) }

pub fn Words.keyword(edit self, keyword: Str) {
  if not @eat(keyword) { fail @expected("'{keyword}'") }
}

pub fn Words.sign(edit self, sign: Str) {
  if not @eat_sign(sign) { fail @expected("'{sign}'") }
}

pub fn Words.name(edit self) -> Text {
  if not (@peek() is some(first) and first.is_letter()) { fail @expected("a name") }
  @scanner.eat_while(name_bytes)
}

pub fn Words.is_at_number(edit self) -> Bool { @peek() is some(first) and number_start.has(first) }

fn Words.digits(edit self) -> Text {
  if not @is_at_number() { fail @expected("a number") }
  start = @scanner.offset()
  mantissa = @scanner.eat_while(number_bytes)
  has_exponent = mantissa.ends_with("e") or mantissa.ends_with("E")
  if has_exponent and (@scanner.eat("-") or @scanner.eat("+")) { @scanner.skip_while(number_bytes) }
  @scanner.text_since(start)
}

fn read_number(digits: Str) -> Number? { Number.of(try Billionths.read(digits)) }

pub fn Words.number(edit self) -> Number {
  is_negative = @eat_sign("-")
  digits = @digits()
  number = read_number(digits)
    else fail @mistake("'{digits}' isn't a number up to 1000000 with at most 9 decimal places")
  if is_negative { -number } else { number }
}

pub fn Words.count(edit self) -> Count {
  digits = @digits()
  if digits.to_int() is some(count) and count >= 1 { return count }
  fail @mistake("'{digits}' isn't a count of 1 or more")
}
