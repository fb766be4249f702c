// Turns the bytes of an XML file into text, in the encoding that its declaration names.
import scan { ParseError, Scanner }

pub const whitespace = ascii_set(" \t\n\r")

type Encoding = utf8 | latin1 | ascii

table encoding_named(name: Str) -> Encoding? {
  "utf-8"      => :utf8
  "iso-8859-1" => :latin1
  "us-ascii"   => :ascii
  else         => none
}

// Returns the file's text without a byte-order mark, and with LF for every line ending.
pub fn decode(file: [u8]) -> Text {
  if file is [0xff, 0xfe, ..] | [0xfe, 0xff, ..] | ['<', 0, ..] | [0, '<', ..] {
    fail error_after("", "UTF-16 isn't supported: save the file as UTF-8")
  }

  unmarked = file.strip_prefix("\u{feff}")
  bytes = (unmarked else file).replace("\r\n", "\n").replace("\r", "\n")

  // The declaration is ASCII in every supported encoding, and ends at the first `>`.
  head = Text.from_latin1(bytes.first_items(bytes.find_or_end('>') + 1))
  var input = scan.new(head)
  encoding = read_declaration(edit input)
  if unmarked is not none and encoding != :utf8 {
    fail error_after("", "the file has a UTF-8 byte-order mark, but declares another encoding")
  }

  text = decode_as(encoding, bytes)
  check_characters(text)
  text
}

fn decode_as(encoding: Encoding, take bytes: List<u8>) -> Text {
  match encoding {
    :latin1 => return Text.from_latin1(bytes)
    :ascii => if bytes.find_where(byte => byte > 0x7f) is some(at) {
      fail error_after(bytes[..at].utf8_lossy(), "byte 0x{bytes[at].hex(2)} isn't valid US-ASCII")
    }
    :utf8 => if bytes.find_invalid_utf8() is some(at) {
      fail error_after(bytes[..at].utf8_lossy(), "byte 0x{bytes[at].hex(2)} isn't valid UTF-8")
    }
  }

  bytes.into_text() else panic("the bytes were just checked")
}

pub fn is_xml_char(c: Char) -> Bool {
  c is '\t' | '\n' | '\r' | ' '..='\u{d7ff}' | '\u{e000}'..='\u{fffd}' | '\u{10000}'..='\u{10ffff}'
}

fn check_characters(text: Str) {
  var input = scan.new(text)
  _ = input.eat_chars_while(is_xml_char)
  if input.peek() is some(c) {
    fail input.error("character U+{Int(c).hex(4).upper_ascii()} isn't allowed in XML")
  }
}

fn error_after(prefix: Str, message: Str) -> ParseError {
  scan.new(prefix).error_at(prefix.size, message)
}

// Consumes the XML declaration, if there is one.
pub fn skip_declaration(edit input: Scanner) { _ = read_declaration(edit input) }

fn read_declaration(edit input: Scanner) -> Encoding {
  // A name such as `xml-stylesheet` begins a processing instruction instead.
  if input.rest.strip_prefix("<?xml")?.get(0) is not some(' ' | '\t' | '\n' | '?') { return :utf8 }
  _ = input.eat("<?xml")

  (version, version_at) = read_field(edit input, "version")
    else fail input.error("the XML declaration has to begin with version=\"1.0\"")
  minor = version.strip_prefix("1.")
  if minor is not some(digits) or digits.is_empty() or not digits.bytes.all(b => b.is_digit()) {
    fail input.error_at(version_at, "the XML version has to be 1.0")
  }

  var encoding = Encoding.utf8
  if read_field(edit input, "encoding") is some((name, at)) {
    // The encoding isn't known yet, so there's no telling which characters other bytes stand for.
    if not name.is_ascii() {
      fail input.error_at(at, "the name of an encoding has to be ASCII")
    }

    encoding = encoding_named(name.lower_ascii())
      else fail input.error_at(at, "encoding \"{name}\" isn't supported: save the file as UTF-8")
  }

  if read_field(edit input, "standalone") is some((answer, at)) and answer is not "yes" | "no" {
    fail input.error_at(at, "standalone has to be \"yes\" or \"no\"")
  }

  input.skip_while(whitespace)
  if not input.eat("?>") { fail input.error("expected ?> to end the XML declaration") }

  encoding
}

// Consumes ` name="value"` if it comes next, and returns the value and its offset.
fn read_field(edit input: Scanner, name: Str) -> (Text, Size)? {
  var ahead = input
  if ahead.eat_while(whitespace).is_empty() or not ahead.eat(name) { return none }
  input = ahead

  quote = read_opening_quote(edit input, name)
  at = input.offset()
  value = input.eat_until(quote)
  if input.next() is none {
    fail input.error_at(at, "the value of {name} has no closing quote")
  }

  (value, at)
}

// Consumes the `="` or `='` that follows an attribute's name, and returns the quote.
pub fn read_opening_quote(edit input: Scanner, name: Str) -> Ascii {
  input.skip_while(whitespace)
  if not input.eat("=") { fail input.error("expected = after {name}") }
  input.skip_while(whitespace)
  if input.eat("\"") { return '"' }
  if input.eat("'") { return '\'' }

  fail input.error("the value of {name} has to be in quotes")
}
