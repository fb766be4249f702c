fn error_in(file: [u8]) -> Text {
  _ = decode(file) catch e { return "{e.line}:{e.column}: {e.message}" }
  "no error"
}

fn declared(encoding: Str, rest: [u8]) -> List<u8> {
  concat(["<?xml version='1.0' encoding='{encoding}'?>\n", rest])
}

expect decode("") == ""
expect decode("\u{feff}<a>\r\né\r\r\n</a>") == "<a>\né\n\n</a>"
expect decode("<?xml-stylesheet x?>") == "<?xml-stylesheet x?>"
expect error_in(`<?xml version = "1.0" encoding="UTF-8" standalone='no' ?>`) == "no error"
expect decode(declared("ISO-8859-1", ['a', 0xe9])).ends_with("\naé")
expect decode(declared("us-ascii", "a\u{7f}")).ends_with("\na\u{7f}")

test "bytes that aren't text are located" {
  expect error_in(concat(["<a>\ré", [0xe9]])) == "2:2: byte 0xe9 isn't valid UTF-8"
  expect error_in(declared("US-ASCII", "aé")) == "2:2: byte 0xc3 isn't valid US-ASCII"
  expect error_in("<a>\u{1b}") == "1:4: character U+001B isn't allowed in XML"
  expect error_in("<a>\u{ffff}") == "1:4: character U+FFFF isn't allowed in XML"
}

test "other encodings are refused, and not misread" {
  utf16: [u8; 4] =
    each([0xff, 0xfe, '<', 0], [0xfe, 0xff, 0, '<'], ['<', 0, 'a', 0], [0, '<', 0, 'a'])
  expect error_in(utf16) == "1:1: UTF-16 isn't supported: save the file as UTF-8"
  expect error_in(declared("Shift_JIS", ""))
    == `1:31: encoding "Shift_JIS" isn't supported: save the file as UTF-8`
  expect error_in(concat(["\u{feff}", declared("ISO-8859-1", "")]))
    == "1:1: the file has a UTF-8 byte-order mark, but declares another encoding"
}

test "an unknown encoding's name is quoted just if it's ASCII" (bytes: List<u8>) {
  // These would end the name, or be changed to LF.
  name = concat(["x", bytes.filter(byte => byte is not '\'' | '>' | '\r')])
  expected = if name.is_ascii() {
    "encoding \"{name.utf8_lossy()}\" isn't supported: save the file as UTF-8"
  } else {
    "the name of an encoding has to be ASCII"
  }

  expect error_in(concat(["<?xml version='1.0' encoding='", name, "'?>"])) == "1:31: {expected}"
}

test "faults in the declaration are located" {
  expect error_in("<?xml?>") == `1:6: the XML declaration has to begin with version="1.0"`
  expect error_in("<?xml version='{each("2.0", "1.", "1.x")}'?>")
    == "1:16: the XML version has to be 1.0"
  expect error_in("<?xml version '1.0'?>") == "1:15: expected = after version"
  expect error_in("<?xml version=1.0?>") == "1:15: the value of version has to be in quotes"
  expect error_in("<?xml version='1.0?>") == "1:16: the value of version has no closing quote"
  expect error_in("<?xml version='1.0' standalone='1'?>")
    == `1:33: standalone has to be "yes" or "no"`
  expect error_in("<?xml version='1.0'>") == "1:20: expected ?> to end the XML declaration"
}
