fn rewritten(source: Str) -> Text { write(parse(source)).cut('\n').1?.trim_end() else "" }

fn complaint(source: [u8]) -> Text {
  _ = parse(source) catch e { return "{e.line}: {e.message}" }
  "accepted"
}

test "every part of a document is read" {
  source = """
    \u{feff}<?xml version="1.0"?>
    <!DOCTYPE p PUBLIC "-//A>B//EN" 'p.dtd' [ <!-- it's --> <!ENTITY e "]>"> ]>
    <p a='"1"' m:b = "x\ty&#10;">A &lt;&#x42;&#67;&nbsp;<!-- c --><![CDATA[<&]]><?br now?><é
    ></é ></p> <!-- end -->
    """
  expect rewritten(source)
    == "<p a=\"&quot;1&quot;\" m:b=\"x y&#10;\">A &lt;BC\u{a0}&lt;&amp;<?br now?><é/></p>"
}

test "lines are counted whichever way they end" {
  expect parse("<a>\r\n\r<b/></a>").children
    == [:text("\n\n"), :element(Element { name: "b", line: 3 })]
}

test "malformed XML is refused with its line" {
  expect complaint("") == "1: expected the root element"
  expect complaint("<a>\n<b></a>") == "2: </a> doesn't close the <b> of line 2"
  expect complaint("\n<a>\n") == "2: <a> isn't closed"
  expect complaint("<a/><b/>") == "1: there's more after the root element"
  expect complaint("<a b='1' b='2'/>") == "1: the attribute b is repeated"
  expect complaint("<a b='1'c='2'/>") == "1: expected >"
  expect complaint("<a b=1/>") == "1: expected a value in quotes"
  expect complaint("<a b='<'/>") == "1: an attribute's value has a <, or no closing quote"
  expect complaint("<a>R & D</a>") == "1: a plain & has to be written as &amp;"
  expect complaint("<a>&mine;</a>") == "1: &mine; isn't a known entity or character"
  expect complaint("<a>&#0;</a>") == "1: &#0; isn't a known entity or character"
  expect complaint("<a>\n\u{1}</a>") == "2: XML doesn't allow the character U+0001"
  expect complaint("<a><!-- </a>") == "1: the closing --> is missing"
  expect complaint("<!DOCTYPE a [") == "1: the DOCTYPE isn't closed"
  expect complaint([0xff, 0xfe]) == "1: the file isn't in UTF-8"
  expect complaint("<a>".repeat(1001)) == "1: elements are nested too deeply"
}

test "any text and any value that XML allows survive being written" (chars: List<Char>) {
  text = Text.from_chars(chars.filter(is_allowed)) + each("x", "]]>", "\r\n\t", "&amp;'\"")
  attributes: List<Attribute> = [Attribute { name: "a", value: text }]
  element = Element { name: "p", attributes, children: [:text(text)], line: 2 }
  expect parse(write(element)) == element
}

test "what would make the output malformed is refused" {
  expect complaint("<a>\n<?xml version='1.0'?></a>")
    == "2: an XML declaration has to start its file"
  expect complaint("<a><?br'now'?></a>") == "1: expected ?>"
  expect complaint("<a×b/>") == "1: expected >"
}
