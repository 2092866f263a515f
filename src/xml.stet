// Reads and writes XML as a tree. It doesn't read DTDs, and it drops comments.
import scan

pub data Attribute { name: Text, value: Text }

pub type Node =
  | element(Element)
  | text(Text)
  | markup(Text)  // This is written as it is. A processing instruction is read as one.

pub data Element {
  name: Text,
  attributes: List<Attribute> = [],
  children: List<Node> = [],
  line: Int = 0,  // This is 0 if the element wasn't read from a file.
}

pub data Malformed { line: Int, message: Text }

type Parser { input: scan.Scanner, lines: scan.LineIndex }

const spaces = ascii_set(" \t\n")
const text_ends = ascii_set("<&")
const value_ends = ascii_set("<&\"'\t\n")
const doctype_marks = ascii_set("<>\"'")

// Returns the root element of a document in UTF-8.
pub fn parse(bytes: [u8]) -> Element {
  text = decode(bytes)
  var parser = Parser { input: scan.new(text), lines: scan.LineIndex.new(text) }
  parser.document()
}

fn decode(bytes: [u8]) -> Text {
  raw = bytes.utf8() else fail Malformed { line: 1, message: "the file isn't in UTF-8" }
  text = raw.trim_prefix("\u{feff}").replace("\r\n", "\n").replace("\r", "\n")
  var line = 1
  for char in text.chars {
    if char == '\n' { line += 1 }
    if not is_allowed(char) {
      fail Malformed { line, message: "XML doesn't allow the character U+{Int(char).hex(4)}" }
    }
  }

  text
}

fn is_allowed(char: Char) -> Bool {
  Int(char) is 0x9 | 0xa | 0xd | 0x20..=0xfffd | 0x10000..=0x10ffff
}

fn starts_name(char: Char) -> Bool {
  char is 'a'..='z' | 'A'..='Z' | '_' | ':'
    or Int(char) is 0xc0..=0xd6 | 0xd8..=0xf6 | 0xf8..=0x2ff | 0x370..=0x37d | 0x37f..=0x1fff
    or Int(char) is 0x200c | 0x200d | 0x2070..=0x218f | 0x2c00..=0x2fef | 0x3001..=0xd7ff
    or Int(char) is 0xf900..=0xfdcf | 0xfdf0..=0xfffd | 0x10000..=0xeffff
}

fn continues_name(char: Char) -> Bool {
  starts_name(char)
    or char is '0'..='9' | '-' | '.'
    or Int(char) is 0xb7 | 0x300..=0x36f | 0x203f | 0x2040
}

fn Parser.line(self) -> Int { @lines.line_at(@input.offset()) }

fn Parser.error(self, message: Str) -> Malformed { Malformed { line: @line(), message } }

fn Parser.require_next(edit self, mark: Str) {
  if not @input.eat(mark) { fail @error("expected {mark}") }
}

fn Parser.read_through(edit self, end: Str) -> Text {
  line = @line()
  text: Text = @input.eat_until_text(end)
  if not @input.eat(end) {
    fail Malformed { line, message: "the closing {end} is missing" }
  }

  text
}

fn Parser.document(edit self) -> Element {
  @skip_filler()
  if @input.eat("<!DOCTYPE") { @skip_doctype() }
  @skip_filler()
  if not @input.eat("<") { fail @error("expected the root element") }
  root = @element() catch TooDeep(_) { fail @error("elements are nested too deeply") }
  @skip_filler()
  if not @input.is_at_end() { fail @error("there's more after the root element") }
  root
}

// Skips what may stand around the root element, including the XML declaration.
fn Parser.skip_filler(edit self) {
  loop {
    @input.skip_while(spaces)
    if @input.eat("<!--") {
      _ = @read_through("-->")
    } else if @input.eat("<?") {
      _ = @read_through("?>")
    } else {
      return
    }
  }
}

fn Parser.skip_doctype(edit self) {
  var open_declarations = 1
  while open_declarations > 0 {
    _ = @input.eat_until_one_of(doctype_marks)
    @skip_filler()
    if @input.is_at_end() { fail @error("the DOCTYPE isn't closed") }
    if @input.eat("<") {
      open_declarations += 1
    } else if @input.eat(">") {
      open_declarations -= 1
    } else if @input.eat("\"") {
      _ = @read_through("\"")
    } else if @input.eat("'") {
      _ = @read_through("'")
    }
  }
}

fn Parser.name(edit self) -> Text {
  if not (@input.peek() is some(first) and starts_name(first)) { fail @error("expected a name") }
  @input.eat_chars_while(continues_name)
}

// Reads an element whose < has been consumed.
fn Parser.element(edit self) -> Element {
  max_depth 1000

  line = @line()
  var element = Element { name: @name(), line }
  element.attributes = @attributes()
  if @input.eat("/>") { return element }
  @require_next(">")

  while not @input.eat("</") {
    if @input.is_at_end() {
      fail Malformed { line, message: "<{element.name}> isn't closed" }
    }

    if @input.eat("<!--") {
      _ = @read_through("-->")
    } else if @input.eat("<![CDATA[") {
      element.add_text(@read_through("]]>"))
    } else if @input.eat("<?") {
      element.children.push(:markup(@instruction()))
    } else if @input.eat("<") {
      element.children.push(:element(@element()))
    } else if @input.eat("&") {
      element.add_text("{@entity()}")
    } else {
      element.add_text(@input.eat_until_one_of(text_ends))
    }
  }

  closing = @name()
  if closing != element.name {
    fail @error("</{closing}> doesn't close the <{element.name}> of line {line}")
  }

  @input.skip_while(spaces)
  @require_next(">")
  element
}

// Reads a processing instruction whose <? has been consumed, and returns all of it.
fn Parser.instruction(edit self) -> Text {
  name = @name()
  if name.lower_ascii() == "xml" { fail @error("an XML declaration has to start its file") }
  if @input.peek() is some(' ' | '\t' | '\n') { return "<?{name}{@read_through("?>")}?>" }
  @require_next("?>")
  "<?{name}?>"
}

fn Element.add_text(edit self, text: Str) {
  if edit @children.last() is some(:text(earlier)) {
    earlier.add(text)
  } else if not text.is_empty() {
    @children.push(:text(text))
  }
}

fn Parser.attributes(edit self) -> List<Attribute> {
  var attributes = List<Attribute>()
  while not @input.eat_while(spaces).is_empty() and @input.peek() is not some('>' | '/') {
    name = @name()
    if value_of(attributes, name) is not none { fail @error("the attribute {name} is repeated") }
    @input.skip_while(spaces)
    @require_next("=")
    @input.skip_while(spaces)
    attributes.push(Attribute { name, value: @quoted_value() })
  }

  attributes
}

fn Parser.quoted_value(edit self) -> Text {
  quote = @input.next()
  if quote is not some('"' | '\'') { fail @error("expected a value in quotes") }
  var value = ""
  loop {
    value.add(@input.eat_until_one_of(value_ends))
    match @input.next() {
      none | some('<') => fail @error("an attribute's value has a <, or no closing quote")
      some('&') => value.push_char(@entity())
      some('\t' | '\n') => value.push(' ')
      some(char) if quote == char => return value
      some(char) => value.push_char(char)
    }
  }
}

// Reads an entity or a character reference whose & has been consumed.
fn Parser.entity(edit self) -> Char {
  name: Text = @input.eat_chars_while(char => char == '#' or continues_name(char))
  if not @input.eat(";") { fail @error("a plain & has to be written as &amp;") }
  char_named(name) else fail @error("&{name}; isn't a known entity or character")
}

fn char_named(name: Str) -> Char? {
  code = match name {
    "lt" => return '<'
    "gt" => return '>'
    "amp" => return '&'
    "quot" => return '"'
    "apos" => return '\''
    "nbsp" => return '\u{a0}'  // DITA's own DTDs declare this one.
    else => if name.strip_prefix("#x") is some(digits) {
      try digits.parse_digits(16)
    } else {
      try (try name.strip_prefix("#")).parse_digits(10)
    }
  }

  char = try Char.of(try u32.of(code))
  if is_allowed(char) { char } else { none }
}

pub fn value_of(attributes: [Attribute], name: Str) -> Str? {
  from attributes

  (try attributes.first_where(attribute => attribute.name == name)).value
}

pub fn Node.is_blank(self) -> Bool {
  match self {
    :element(_) => false
    :text(text) => text.trim().is_empty()
    :markup(_) => true
  }
}

// Returns true if there's text that isn't blank, at any depth.
pub fn Element.has_text(self) -> Bool {
  @children.any(node => if node is :element(inner) {
    inner.has_text()
  } else {
    not node.is_blank()
  })
}

pub fn declares_namespace(attribute_name: Str) -> Bool { attribute_name.cut(':').0 == "xmlns" }

// Returns true if these nodes use the namespace that an attribute such as xmlns:m declares.
pub fn uses_namespace(nodes: [Node], declaration: Str) -> Bool {
  prefix = declaration.cut(':').1
  nodes.any(node => {
    :element(element) = node else return false
    prefix_of(element.name) == prefix
      or (prefix is not none and element.attributes.any(each => prefix_of(each.name) == prefix))
      or uses_namespace(element.children, declaration)
  })
}

fn prefix_of(name: Str) -> Str? {
  if name.has(':') { name.cut(':').0 } else { none }
}

// Returns a whole document. It adds no indentation, since that would change mixed content.
pub fn write(root: Element) -> Text {
  var output = "<?xml version=\"1.0\" encoding=\"UTF-8\"?>\n"
  write_element(edit output, root)
  output + "\n"
}

fn write_element(edit output: Text, element: Element) {
  output.add("<{element.name}")
  for attribute in element.attributes {
    output.add(" {attribute.name}=\"{escape_value(attribute.value)}\"")
  }

  if element.children.is_empty() { return output.add("/>") }
  output.add(">")
  write_nodes(edit output, element.children)
  output.add("</{element.name}>")
}

fn write_nodes(edit output: Text, nodes: [Node]) {
  for node in nodes {
    match node {
      :element(element) => write_element(edit output, element)
      :text(text) => output.add(escape_text(text))
      :markup(markup) => output.add(markup)
    }
  }
}

// Returns a node that's written just as these would be, and takes far less memory.
pub fn pack(nodes: [Node]) -> Node {
  var markup = ""
  write_nodes(edit markup, nodes)
  markup.shrink_to_fit()
  :markup(markup)
}

fn escape_text(text: Str) -> Text {
  text.replace("&", "&amp;").replace("<", "&lt;").replace(">", "&gt;").replace("\r", "&#13;")
}

fn escape_value(value: Str) -> Text {
  escape_text(value).replace("\"", "&quot;").replace("\n", "&#10;").replace("\t", "&#9;")
}
