// Lists the tokens, or gives the column and message of the error.
fn tokens(text: Str) -> Text {
  var input = scan.new(text), shown = List<Text>()
  loop {
    token = next_token(edit input) catch e { return "{e.column}: {e.message}" }
    match token {
      none => return shown.join("|")
      some(:start(tag)) => {
        attributes = tag.attributes.map(a => " {a.name}=({a.value})").join("")
        shown.push("{tag.name}{attributes}{if tag.is_self_closing { "/" } else { "" }}")
      }
      some(:end(name)) => shown.push("/{name}")
      some(:text(content)) => shown.push("({content})")
      some(:comment_or_instruction) => shown.push("-")
    }
  }
}

test "tags, attributes and text" {
  expect tokens(`<a x="1" y = 'it"s'>hi<é-1/></a >`) == `a x=(1) y=(it"s)|(hi)|é-1/|/a`
  expect tokens("<a x='1\n2\t&#10;&lt;>'/>") == "a x=(1 2 \n<>)/"
  expect tokens("&amp;&lt;&gt;&quot;&apos;&#233;&#x1F97E;]]&gt;") == `(&<>"'é🥾]]>)`
  expect tokens("<![CDATA[<&]]]><!-- <a> - --><!----><?go <a>?><?go?>") == "(<&])|-|-|-|-"
}

test "a name can be in any script" {
  name = each("é", "гора", "山", "\u{10400}", "a\u{b7}\u{301}")
  expect tokens("<{name}/>") == "{name}/"
}

test "faults in tags are located" {
  expect tokens("a < b") == "4: expected an element's name after < (write &lt; for the sign itself)"
  expect tokens("<a x='1'y='2'>") == "9: expected a space, > or /> in the tag <a"
  expect tokens("<a 1='x'>") == "4: expected an attribute's name, > or />"
  expect tokens("<a x>") == "5: expected = after x"
  expect tokens("<a x=1>") == "6: the value of x has to be in quotes"
  expect tokens("<a x='1") == "7: the value of x has no closing quote"
  expect tokens("<a x='1><b>") == "7: the value of x has a <, or no closing quote"
  expect tokens("é<a x='1' ") == "2: the file ends inside the tag <a"
  expect tokens("</>") == "3: expected an element's name after </"
  expect tokens("</a x>") == "5: expected > to end </a"
}

test "faults in text are located" {
  expect tokens("B & B") == "3: expected a reference that ends in ; (write &amp; for & itself)"
  expect tokens("&amp;a]]>") == "7: ]]> isn't allowed in text: write ]]&gt;"

  bad = each("&nbsp;", "&#0;", "&#xD800;", "&#x110000;", "&#1a;", "&#;", "&#99999999999999999999;")
  expect tokens("a{bad}") == "2: {bad} isn't a character in XML"
}

test "faults in other markup are located" {
  expect tokens("a<!-- b") == "2: this comment is never closed"
  expect tokens("<!-- b --->") == "8: -- isn't allowed inside a comment"
  expect tokens("a<![CDATA[b]]") == "2: this CDATA section is never closed"
  expect tokens("<?a:b?>") == "1: the name after <? can't have a colon"
  expect tokens("<?go b") == "1: expected ?> to end <?go"
  expect tokens(" <?xml version='1.0'?>")
    == "2: <?xml has to be in lower case, and at the very start of the file"
  expect tokens("<!DOCTYPE gpx>") == "1: a DOCTYPE isn't supported"
}
