// Reads an XML document an element at a time, and checks its nesting and its namespaces.
// Every failure is a `scan.ParseError`.
import scan { ParseError, Scanner }
import ./xml_text { whitespace }
import ./xml_tokens { Attribute, StartTag }

const xml_namespace = "http://www.w3.org/XML/1998/namespace"
const xmlns_namespace = "http://www.w3.org/2000/xmlns/"

// Stands for a namespace's name, which may be far too long to copy for each element that's in it.
pub type Namespace = distinct Int

pub data Element {
  name: Str,  // as it's written, with any prefix
  local_name: Str,
  namespace: Namespace,  // Its name is empty if the element has none.
  attributes: List<Attribute>,
  at: Size,
}

pub fn Element.attribute(self, name: Str) -> read Attribute? {
  from self

  @attributes.first_where(attribute => attribute.name == name)
}

pub type Event = start(Element) | text(content: Text, at: Size) | end

type OpenElement { name: Str, at: Size, declared_prefixes: List<Text>, is_self_closing: Bool }

pub type Reader {
  input: Scanner,
  open: List<OpenElement> = [],
  namespaces: Map<Text, Namespace> = Map(),  // by their names

  // The namespaces of each prefix, innermost last. The default namespace has the prefix "".
  bindings: Map<Text, List<Namespace>> = Map(),
}

// `text` comes from `xml_text.decode`. Call `read_root`, read up to its end, and call `finish`.
pub fn Reader.new(text: Str) -> Reader {
  claim result.depth() == 0

  var reader = Reader { input: scan.new(text) }
  reader.bind("", "")
  reader.bind("xml", xml_namespace)
  reader
}

pub fn Reader.is_named(self, namespace: Namespace, name: Str) -> Bool {
  @namespaces.get(name) == namespace
}

// How many elements are open.
pub spec fn Reader.depth(self) -> Int { @open.size }

pub fn Reader.error_at(self, at: Size, message: Str) -> ParseError { @input.error_at(at, message) }

pub fn Reader.read_root(edit self) -> Element {
  claim if succeeds { @depth() == (old self).depth() + 1 }

  xml_text.skip_declaration(edit @input)
  @skip_padding()
  at = @input.offset()
  if not @input.rest.starts_with("<")
      or xml_tokens.next_token(edit @input) is not some(:start(tag)) {
    fail @error_at(at, "expected an XML element")
  }

  @enter(tag, at)
}

pub fn Reader.finish(edit self) {
  proved require @depth() == 0

  @skip_padding()
  if not @input.is_at_end() {
    fail @input.error("only comments can follow the root element")
  }
}

// Skips what's allowed before and after the root element.
fn Reader.skip_padding(edit self) {
  loop {
    @input.skip_while(whitespace)
    if not xml_tokens.skip_comment_or_instruction(edit @input) { return }
  }
}

// Returns the next part of the innermost open element.
pub fn Reader.next(edit self) -> Event {
  proved require @depth() > 0
  claim if succeeds {
    @depth() - (old self).depth() == match result {
      :start(_) => 1
      :text(_, _) => 0
      :end => -1
    }
  }

  OpenElement { name, at: opened_at, is_self_closing, .. } = @open[@open.size - 1]
  if is_self_closing { return @leave() }

  loop {
    at = @input.offset()
    match take xml_tokens.next_token(edit @input) {
      none => fail @error_at(at, "the file ends before {@describe(name, opened_at)} is closed")
      some(:comment_or_instruction) => {}
      some(:text(content)) => return :text(content, at)
      some(:start(tag)) => return :start(@enter(tag, at))
      some(:end(closed)) if closed == name => return @leave()
      some(:end(closed)) =>
        fail @error_at(at, "</{closed}> doesn't match {@describe(name, opened_at)}")
    }
  }
}

// Reads past the end of the innermost open element.
pub fn Reader.skip_element(edit self) {
  proved require @depth() > 0
  claim if succeeds { @depth() == (old self).depth() - 1 }

  depth = @open.size
  while @open.size >= depth { _ = @next() }
}

fn Reader.describe(self, name: Str, at: Size) -> Text {
  "the <{name}> on line {scan.position(@input.text, at).line}"
}

fn Reader.enter(edit self, take tag: StartTag, at: Size) -> Element {
  StartTag { name, attributes, is_self_closing } = take tag
  declared_prefixes = @declare_namespaces(attributes)
  (prefix, local_name) = @split_name(name, at)
  namespace = @namespace_of(prefix, at)
  @check_distinct(attributes)
  @open.push(OpenElement { name, at, declared_prefixes, is_self_closing })
  Element { name, local_name, namespace, attributes, at }
}

fn Reader.leave(edit self) -> Event {
  closed = @open.pop() else panic("an element is open")
  for prefix in closed.declared_prefixes { _ = @bindings.get_or_insert(prefix, []).pop() }
  :end
}

// Returns the prefixes that the attributes declare.
fn Reader.declare_namespaces(edit self, attributes: [Attribute]) -> List<Text> {
  var declared = List<Text>()
  for attribute in attributes {
    prefix = match @split_name(attribute.name, attribute.name_at) {
      ("", "xmlns") => ""
      ("xmlns", named) => named
      else => continue
    }

    if prefix == "xmlns"
        or attribute.value == xmlns_namespace
        or (prefix == "xml") != (attribute.value == xml_namespace) {
      fail @error_at(attribute.name_at, "{attribute.name} redefines a reserved name")
    }

    if prefix != "" and attribute.value == "" {
      fail @error_at(attribute.value_at, "{attribute.name} can't be empty")
    }

    @bind(prefix, attribute.value)
    declared.push(prefix)
  }

  declared
}

fn Reader.bind(edit self, prefix: Str, name: Str) {
  unused = Namespace(@namespaces.size)
  namespace = @namespaces.get_or_insert(name, unused)
  @bindings.get_or_insert(prefix, []).push(namespace)
}

// Returns a name's prefix, which may be empty, and its local part.
fn Reader.split_name(self, name: Str, at: Size) -> (Str, Str) {
  from name

  (prefix, some(local)) = name.cut(':') else return ("", name)
  starts_well = local.bytes.decode_char(0) is some((first, _)) and xml_tokens.is_name_start(first)
  if prefix.is_empty() or local.has(':') or not starts_well {
    fail @error_at(at, "{name} isn't a valid prefix:name")
  }

  (prefix, local)
}

// What the prefix stands for in the innermost open element.
pub fn Reader.namespace_of(self, prefix: Str, at: Size) -> Namespace {
  @bindings.get(prefix)?.last()
    else fail @error_at(at, "the prefix {prefix} isn't declared by an xmlns:{prefix}")
}

// Two prefixes can stand for one namespace, so it isn't enough to compare names as they're written.
fn Reader.check_distinct(self, attributes: [Attribute]) {
  var seen = Set<(Namespace?, Text)>()
  for attribute in attributes {
    (prefix, local) = @split_name(attribute.name, attribute.name_at)
    key: (Namespace?, Text) = if prefix is "" | "xmlns" {
      (none, attribute.name)
    } else {
      (@namespace_of(prefix, attribute.name_at), local)
    }

    if seen.has(key) {
      fail @error_at(attribute.name_at, "the attribute {attribute.name} is given twice")
    }

    seen.add(key)
  }
}
