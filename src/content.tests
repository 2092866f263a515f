// Generated topics with no references, which have to come through the resolver as they went in.
import ./manuals

table Tag    | text: Str {
  p          | "p"
  keyword    | "keyword"
  xref       | "xref"
  image      | "image"
  title      | "title"
  topic      | "topic"
  topicref   | "topicref"
  namespaced | "m:math"
}

// Attributes that the resolver reads in maps, or changes while it borrows, are included.
table AttributeName | text: Str {
  id                | "id"
  class             | "class"
  keys              | "keys"
  keyscope          | "keyscope"
  format            | "format"
  role              | "processing-role"
  language          | "xml:lang"
  namespace         | "xmlns:m"
}

type Words = any(List<Char>) | blank | markup_like | line_ends | magic_value

fn Words.text(self) -> Text {
  match self {
    :any(chars) =>
      Text.from_chars(chars.filter(char => Int(char) is 0x20..=0xfffd | 0x10000..=0x10ffff))
    :blank => " \n\t "
    :markup_like => "<b a='1' c=\"2\">&amp;]]><!-- --><?x?>"
    :line_ends => "\r\n\r\n"
    :magic_value => "-dita-use-conref-target"
  }
}

type Spelling = plain | numeric | cdata

type Content =
  | words(Words, Spelling)
  | instruction
  | comment
  | element(Tag, Map<AttributeName, Words>, List<Content>)

// Writes text in a way that shares nothing with the program's writer.
fn spelled(text: Str, spelling: Spelling) -> Text {
  if spelling == :cdata and not text.contains("]]>") and not text.has('\r') {
    return "<![CDATA[{text}]]>"
  }

  text.chars
    .map(char => if spelling == :numeric or char is '<' | '>' | '&' | '\r' {
      "&#{Int(char)};"
    } else {
      "{char}"
    })
    .join("")
}

fn source(contents: [Content]) -> Text {
  contents
    .map(content => match content {
      :words(words, spelling) => spelled(words.text(), spelling)
      :instruction => "<?page break  here?>"
      :comment => "<!-- <p conref='gone.dita'/> -->"
      :element(tag, attributes, inside) => {
        written =
          attributes.map((name, value) => " {name.text}='{spelled(value.text(), :numeric)}'")
        "<{tag.text}{written.join("")}>{source(inside)}</{tag.text}>"
      }
    })
    .join("")
}

// Both sides are compared in this form, in which braces mark what isn't text.
fn expected_form(contents: [Content]) -> Text {
  contents
    .map(content => match content {
      :words(words, _) => words.text()
      :instruction => "\{<?page break  here?>}"
      :comment => ""
      :element(tag, attributes, inside) => {
        written = attributes.map((name, value) => "\{{name.text}={value.text()}}")
        "\{{tag.text}{written.join("")}:{expected_form(inside)}}"
      }
    })
    .join("")
}

fn actual_form(nodes: [xml.Node]) -> Text {
  nodes
    .map(node => match node {
      :text(text) => copy text
      :markup(markup) => "\{{markup}}"
      :element(element) => {
        written = element.attributes.map(attribute => "\{{attribute.name}={attribute.value}}")
        "\{{element.name}{written.join("")}:{actual_form(element.children)}}"
      }
    })
    .join("")
}

fn sections(element: xml.Element) -> List<Text> {
  if element.name == "section" { return [actual_form(element.children)] }
  element.children.flat_map(node => if node is :element(child) { sections(child) } else { [] })
}

test "text with no references comes out as it was written, in place or borrowed" (
  contents: List<Content>,
) {
  written = source(contents)
  map = """
    <title><section>{written}</section></title>
    <keydef keys='lender' href='lib/l.dita'/>
    <keydef keys='text'><topicmeta><linktext><section>{written}</section></linktext></topicmeta></keydef>
    <topicref href='lib/l.dita'/><topicref keyscope='a' href='borrower.dita'/>
    """
  borrowed = """
    <section conref='lib/l.dita#t/s'/><section conkeyref='lender/s'/><ph keyref='text'/>
    <section conref='lib/l.dita#t/s' conrefend='lib/l.dita#t/s'/>
    """
  outcome = manuals.flatten(map, [
    ("lib/l.dita", manuals.topic("<section id='s'>{written}</section>")),
    ("borrower.dita", manuals.topic(borrowed)),
  ])

  expect outcome.messages == []
  printed = xml.write(outcome.document else panic("there was no error"))
  expect sections(xml.parse(printed)) == List.filled(7, expected_form(contents))
}
