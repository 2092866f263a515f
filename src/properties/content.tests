// Generated topics with no references, which have to come through the resolver as they went in.
import /src/manuals
import /src/uri
import /src/xml

table Tag    | text: Str {
  p          | "p"
  keyword    | "keyword"
  xref       | "xref"
  image      | "image"
  title      | "title"
  topic      | "topic"
  topicref   | "topicref"
  namespaced | "m:math"
}

// Attributes that the resolver reads in maps, or changes while it borrows, are included.
table AttributeName | text: Str {
  id                | "id"
  class             | "class"
  keys              | "keys"
  keyscope          | "keyscope"
  format            | "format"
  role              | "processing-role"
  language          | "xml:lang"
  namespace         | "xmlns:m"
}

type Words = any(List<Char>) | blank | markup_like | line_ends | magic_value

fn Words.text(self) -> Text {
  match self {
    :any(chars) =>
      Text.from_chars(chars.filter(char => Int(char) is 0x20..=0xfffd | 0x10000..=0x10ffff))
    :blank => " \n\t "
    :markup_like => "<b a='1' c=\"2\">&amp;]]><!-- --><?x?>"
    :line_ends => "\r\n\r\n"
    :magic_value => "-dita-use-conref-target"
  }
}

type Spelling = plain | numeric | cdata

type Content =
  | words(Words, Spelling)
  | instruction
  | comment
  | element(Tag, Map<AttributeName, Words>, List<Content>)

// Writes text in a way that shares nothing with the program's writer.
fn spelled(text: Str, spelling: Spelling) -> Text {
  if spelling == :cdata and not text.contains("]]>") and not text.has('\r') {
    return "<![CDATA[{text}]]>"
  }

  text.chars
    .map(char => if spelling == :numeric or char is '<' | '>' | '&' | '\r' {
      "&#{Int(char)};"
    } else {
      "{char}"
    })
    .join("")
}

fn source(contents: [Content]) -> Text {
  contents
    .map(content => match content {
      :words(words, spelling) => spelled(words.text(), spelling)
      :instruction => "<?page break  here?>"
      :comment => "<!-- <p conref='gone.dita'/> -->"
      :element(tag, attributes, inside) => {
        written =
          attributes.map((name, value) => " {name.text}='{spelled(value.text(), :numeric)}'")
        "<{tag.text}{written.join("")}>{source(inside)}</{tag.text}>"
      }
    })
    .join("")
}

// Both sides are compared in this form, in which braces mark what isn't text.
fn expected_form(contents: [Content]) -> Text {
  contents
    .map(content => match content {
      :words(words, _) => words.text()
      :instruction => "\{<?page break  here?>}"
      :comment => ""
      :element(tag, attributes, inside) => {
        written = attributes.map((name, value) => "\{{name.text}={value.text()}}")
        "\{{tag.text}{written.join("")}:{expected_form(inside)}}"
      }
    })
    .join("")
}

fn actual_form(nodes: [xml.Node]) -> Text {
  nodes
    .map(node => match node {
      :text(text) => copy text
      :markup(markup) => "\{{markup}}"
      :element(element) => {
        written = element.attributes.map(attribute => "\{{attribute.name}={attribute.value}}")
        "\{{element.name}{written.join("")}:{actual_form(element.children)}}"
      }
    })
    .join("")
}

fn sections(element: xml.Element) -> List<Text> {
  if element.name == "section" { return [actual_form(element.children)] }
  element.children.flat_map(node => if node is :element(child) { sections(child) } else { [] })
}

test "text with no references comes out as it was written, in place or borrowed" (
  contents: List<Content>,
) {
  written = source(contents)
  map = """
    <title><section>{written}</section></title>
    <keydef keys='lender' href='lib/l.dita'/>
    <keydef keys='text'><topicmeta><linktext><section>{written}</section></linktext></topicmeta></keydef>
    <topicref href='lib/l.dita'/><topicref keyscope='a' href='borrower.dita'/>
    """
  borrowed = """
    <section conref='lib/l.dita#t/s'/><section conkeyref='lender/s'/><ph keyref='text'/>
    <section conref='lib/l.dita#t/s' conrefend='lib/l.dita#t/s'/>
    """
  outcome = manuals.flatten(map, [
    ("lib/l.dita", manuals.topic("<section id='s'>{written}</section>")),
    ("borrower.dita", manuals.topic(borrowed)),
  ])

  expect outcome.messages == []
  printed = xml.write(outcome.document else panic("there was no error"))
  expect sections(xml.parse(printed)) == List.filled(7, expected_form(contents))
}

// The ways to bring in the element with the id x, which is two levels down in its file.
table Way         | map: Str                            | body: Str {
  topic_href      | "<topicref href='l.dita#x'/>"       | ""
  topic_keyref    | "<topicref keyref='topic'/>"        | ""
  topic_conref    | ""                                  | "<topic conref='l.dita#x'/>"
  topic_conkeyref | ""                                  | "<topic conkeyref='topic'/>"
  branch_href     | "<mapref href='l.ditamap#x'/>"      | ""
  branch_keyref   | "<mapref keyref='branch'/>"         | ""
  branch_conref   | "<part conref='l.ditamap#x'/>"      | ""
  branch_range    | "<part conref='l.ditamap#w' conrefend='l.ditamap#x'/>" | ""
  borrowing_part  | "<mapref href='l.ditamap#by-key'/>" | ""
}

type Declaration = absent | first | second

// Returns the language and the namespace of the prefix m that are in force at each probe.
fn in_force(element: xml.Element, outer: (Text, Text)) -> List<(Text, Text)> {
  own: (Text, Text) = (
    xml.value_of(element.attributes, "xml:lang") else outer.0,
    xml.value_of(element.attributes, "xmlns:m") else outer.1,
  )
  if element.name == "m:probe" { return [own] }
  element.children.flat_map(node => if node is :element(child) { in_force(child, own) } else { [] })
}

test "an element has the language and namespaces that it was written in, however it's brought in" (
  way: Way,
  languages: [Declaration; 4],
  namespaces: [Declaration; 4],
) {
  declarations = List.filled_by(4, level => {
    language = if languages[level] == :absent { "" } else { " xml:lang='{languages[level]}'" }
    "{language}{if namespaces[level] == :absent { "" } else { " xmlns:m='{namespaces[level]}'" }}"
  })

  [root, middle, own, user] = declarations else panic("there are four")
  topics = "<dita{root}><topic{middle}><topic id='x'{own}><m:probe/></topic></topic></dita>"
  parts = "<part id='w'/><part id='x'{own}><m:probe/></part><part id='by-key' conkeyref='branch'/>"
  branch_key = "<keydef keys='branch' href='l.ditamap#x'/>"  // This includes the branch too.
  map = """
    <keydef keys='topic' href='l.dita#x'/><part{user}>{way.map}<topicref href='a.dita'/>
    {if way is :branch_keyref | :borrowing_part { branch_key } else { "" }}</part>
    """
  outcome = manuals.flatten(map, [
    ("a.dita", "<topic{user}>{way.body}</topic>"),
    ("l.dita", topics),
    ("l.ditamap", "<map{root}><part{middle}>{parts}</part></map>"),
  ])

  // What its own file doesn't declare is left to the place that it's put in.
  written = in_force(xml.parse("<_{user}>{topics}</_>"), ("", ""))
  printed = xml.write(outcome.document else panic("{outcome.messages}"))
  expect Set.of(in_force(xml.parse(printed), ("", ""))) == Set.of(written)
}

test "a link leads to the file that it was written for, whatever its scope and wherever it's moved" {
  folder = each("", "a/", "a/b/")
  href = each("x.pdf", "../x.pdf", "c/x.pdf#page=2", "/x.pdf")
  link = "href='{href}'{each("", " scope='local'", " scope='peer'", " scope='external'")}"
  outcome = manuals.flatten("<mapref href='{folder}m.ditamap'/><topicref href='user.dita'/>", [
    ("{folder}m.ditamap", "<map><keydef keys='k' {link}/><topicref href='l.dita'/></map>"),
    ("{folder}l.dita", manuals.topic("<xref id='x' {link}/>")),
    ("user.dita", manuals.topic("<xref keyref='k'/><xref conref='{folder}l.dita#t/x'/>")),
  ])

  printed = manuals.show(outcome).split_text("href='").list()[1..].map(rest => rest.cut('\'').0)
  expect printed.map(each => uri.file_path(each, "/manual"))
    == List.filled(3, uri.file_path(href, "/manual/{folder}"))
}
