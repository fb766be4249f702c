// Splits XML 1.0 into tags and text. How the tags nest is left to the xml module.
import scan { Scanner }
import ./xml_text { whitespace }

pub data Attribute { name: Str, name_at: Size, value: Text, value_at: Size }
pub data StartTag { name: Str, attributes: List<Attribute>, is_self_closing: Bool }
pub type Token = start(StartTag) | end(name: Str) | text(Text) | comment_or_instruction

const text_ends = ascii_set("<&")
const value_ends = ascii_set("<&\"'\t\n")
const hex_digits = ascii_set("0123456789abcdefABCDEF")

// Returns none at the end of the text.
pub fn next_token(edit input: Scanner) -> Token? {
  if input.is_at_end() { return none }
  if not input.rest.starts_with("<") { return :text(read_text(edit input)) }
  if skip_comment_or_instruction(edit input) { return :comment_or_instruction }

  start = input.offset()
  if input.eat("<![CDATA[") {
    text = input.eat_until_text("]]>")
    if not input.eat("]]>") {
      fail input.error_at(start, "this CDATA section is never closed")
    }

    return :text(text)
  }

  // A DOCTYPE could define entities and default attributes, so skipping it could misread the file.
  if input.rest.starts_with("<!DOCTYPE") { fail input.error("a DOCTYPE isn't supported") }

  if input.eat("</") {
    name = read_name(edit input, "an element's name after </")
    input.skip_while(whitespace)
    if not input.eat(">") { fail input.error("expected > to end </{name}") }
    return :end(name)
  }

  :start(read_start_tag(edit input))
}

// Returns whether there was one to skip.
pub fn skip_comment_or_instruction(edit input: Scanner) -> Bool {
  start = input.offset()
  if input.eat("<!--") {
    _ = input.eat_until_text("--")
    if input.is_at_end() { fail input.error_at(start, "this comment is never closed") }
    if not input.eat("-->") { fail input.error("-- isn't allowed inside a comment") }
    return true
  }

  if not input.eat("<?") { return false }

  target = read_name(edit input, "a name after <?")
  if target.has(':') {
    fail input.error_at(start, "the name after <? can't have a colon")
  }

  if target.equals_no_case_ascii("xml") {
    fail input.error_at(start, "<?xml has to be in lower case, and at the very start of the file")
  }

  if not input.eat_while(whitespace).is_empty() { _ = input.eat_until_text("?>") }
  if not input.eat("?>") { fail input.error_at(start, "expected ?> to end <?{target}") }

  true
}

fn read_start_tag(edit input: Scanner) -> StartTag {
  start = input.offset()
  _ = input.eat("<")
  name = read_name(edit input, "an element's name after < (write &lt; for the sign itself)")
  var attributes = List<Attribute>()
  loop {
    is_spaced = not input.eat_while(whitespace).is_empty()
    if input.eat(">") { return StartTag { name, attributes, is_self_closing: false } }
    if input.eat("/>") { return StartTag { name, attributes, is_self_closing: true } }
    if input.is_at_end() {
      fail input.error_at(start, "the file ends inside the tag <{name}")
    }

    if not is_spaced {
      fail input.error("expected a space, > or /> in the tag <{name}")
    }

    attributes.push(read_attribute(edit input))
  }
}

fn read_attribute(edit input: Scanner) -> Attribute {
  name_at = input.offset()
  name = read_name(edit input, "an attribute's name, > or />")
  quote = xml_text.read_opening_quote(edit input, name)
  value_at = input.offset()
  var value = ""
  loop {
    value.add(input.eat_until_one_of(value_ends))
    if input.rest.starts_with("&") {
      value.push_char(read_reference(edit input))
      continue
    }

    match input.next() {
      none => fail input.error_at(value_at, "the value of {name} has no closing quote")
      some('<') => fail input.error_at(value_at, "the value of {name} has a <, or no closing quote")
      some('\t' | '\n') => value.push(' ')
      some(c) if c == Char(quote) => return Attribute { name, name_at, value, value_at }
      some(other_quote) => value.push_char(other_quote)
    }
  }
}

fn read_text(edit input: Scanner) -> Text {
  var text = ""
  loop {
    start = input.offset()
    plain = input.eat_until_one_of(text_ends)
    if plain.find_bytes("]]>") is some(at) {
      fail input.error_at(start + at, "]]> isn't allowed in text: write ]]&gt;")
    }

    text.add(plain)
    if not input.rest.starts_with("&") { return text }
    text.push_char(read_reference(edit input))
  }
}

table entity(name: Str) -> Char? {
  "amp"  => '&'
  "lt"   => '<'
  "gt"   => '>'
  "quot" => '"'
  "apos" => '\''
  else   => none
}

// Reads a reference such as `&amp;`, `&#233;` or `&#xE9;`.
fn read_reference(edit input: Scanner) -> Char {
  start = input.offset()
  found = if input.eat("&#x") {
    numbered_char(input.eat_while(hex_digits).parse_digits(16))
  } else if input.eat("&#") {
    numbered_char(input.eat_while(hex_digits).parse_digits(10))
  } else {
    _ = input.eat("&")
    entity(input.eat_chars_while(is_name_char))
  }

  if not input.eat(";") {
    fail input.error_at(start, "expected a reference that ends in ; (write &amp; for & itself)")
  }

  found else fail input.error_at(start, "{input.text_since(start)} isn't a character in XML")
}

fn numbered_char(number: Int?) -> Char? {
  c = try Char.of(try u32.of(try number))
  if xml_text.is_xml_char(c) { c } else { none }
}

fn read_name(edit input: Scanner, expected: Str) -> Str {
  from input

  if input.peek() is not some(c) or not is_name_start(c) { fail input.error("expected {expected}") }
  input.eat_chars_while(is_name_char)
}

pub fn is_name_start(c: Char) -> Bool {
  c is 'a'..='z' | 'A'..='Z' | '_' | ':'
    or c is '\u{c0}'..='\u{d6}' | '\u{d8}'..='\u{f6}' | '\u{f8}'..='\u{2ff}' | '\u{370}'..='\u{37d}'
    or c is '\u{37f}'..='\u{1fff}' | '\u{200c}'..='\u{200d}' | '\u{2070}'..='\u{218f}'
    or c is '\u{2c00}'..='\u{2fef}' | '\u{3001}'..='\u{d7ff}' | '\u{f900}'..='\u{fdcf}'
    or c is '\u{fdf0}'..='\u{fffd}' | '\u{10000}'..='\u{effff}'
}

fn is_name_char(c: Char) -> Bool {
  is_name_start(c)
    or c is '0'..='9' | '-' | '.' | '\u{b7}' | '\u{300}'..='\u{36f}' | '\u{203f}'..='\u{2040}'
}
