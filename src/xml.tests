fn Reader.full_name(self, element: Element) -> Text {
  names = @namespaces.keys().filter(name => @is_named(element.namespace, name))
  "{names.join(" or ")}:{element.local_name}"
}

// Shows each element as `namespace:name(content)`, or gives the error.
fn outline(text: Str) -> Text {
  {
    var reader = Reader(text)
    root = reader.read_root()
    var shown = "{reader.full_name(root)}("
    while not reader.open.is_empty() {
      match reader.next() {
        :start(element) => shown.add("{reader.full_name(element)}(")
        :text(content, _) => shown.add(content)
        :end => shown.add(")")
      }
    }

    reader.finish()
    shown
  } catch e {
    "{e.line}:{e.column}: {e.message}"
  }
}

test "elements nest, and comments can go anywhere" {
  expect outline("<?xml version='1.0'?>\n<!--a--><a>x<!--b-->y<b/><c>z</c></a><?d?>\n")
    == ":a(xy:b():c(z))"
}

test "a namespace lasts until its element ends" {
  expect outline("<a xmlns='N' xmlns:p='P'><p:b xmlns:p='Q' xmlns=''><c/></p:b><p:d/><e/></a>")
    == "N:a(Q:b(:c())P:d()N:e())"
  expect outline("<a><b xmlns:p='P'/><p:c/></a>")
    == "1:20: the prefix p isn't declared by an xmlns:p"
  expect outline("<a xml:lang='en' p:x='1' x='2' xmlns:p='P'/>") == ":a()"
}

test "faults in nesting are located" {
  expect outline(each("", "text", "</a>", "<![CDATA[]]>")) == "1:1: expected an XML element"
  expect outline("<a>\n<b>\n </a>") == "3:2: </a> doesn't match the <b> on line 2"
  expect outline("<a>\n<b></b>") == "2:8: the file ends before the <a> on line 1 is closed"
  expect outline("<a/>\n{each("<b/>", "b", "</a>")}")
    == "2:1: only comments can follow the root element"
}

test "faults in names and attributes are located" {
  expect outline("<a x='1' x='2'/>") == "1:10: the attribute x is given twice"
  expect outline("<a xmlns:p='N' xmlns:q='N' p:x='' q:x=''/>")
    == "1:35: the attribute q:x is given twice"
  expect outline("<a p:x=''/>") == "1:4: the prefix p isn't declared by an xmlns:p"
  expect outline("<a xmlns:p=''/>") == "1:13: xmlns:p can't be empty"
  expect outline("<a xmlns:xml='N'/>") == "1:4: xmlns:xml redefines a reserved name"
  expect outline("<a xmlns:p='http://www.w3.org/2000/xmlns/'/>")
    == "1:4: xmlns:p redefines a reserved name"

  name = each(":a", "a:", "a:1", "a:b:c")
  expect outline("<{name}/>") == "1:1: {name} isn't a valid prefix:name"
}

// The list is from section 3 of Namespaces in XML 1.0.
test "a declaration is accepted just if XML allows that prefix with that namespace" {
  xml = "http://www.w3.org/XML/1998/namespace"
  allowed: [(Str, Str)] = [("xmlns", ""), ("xmlns", "N"), ("xmlns:p", "N"), ("xmlns:xml", xml)]

  attribute = each("xmlns", "xmlns:p", "xmlns:xml", "xmlns:xmlns")
  namespace = each("", "N", xml, "http://www.w3.org/2000/xmlns/")
  is_accepted = outline("<a {attribute}='{namespace}'/>").ends_with(":a()")
  expect is_accepted == allowed.has((attribute, namespace))
}

test "an element of any depth can be skipped" {
  text = "<a><b>{"<c>".repeat(20_000)}{"</c>".repeat(20_000)}</b><d/></a>"
  var reader = Reader(text)
  _ = reader.read_root()
  _ = reader.next()
  reader.skip_element()
  expect reader.next() is :start(element) and element.name == "d"
}
