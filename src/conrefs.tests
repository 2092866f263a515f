import ./manuals { show, topic }
import ./samples/lender { borrow }

test "borrowed content replaces the element's own, through any number of references" {
  expect borrow(
    "<p conref='lib/l.dita#t/a'>unused <ph conref='gone.dita'/></p>",
    "<p id='a' conref='#t/b'/><p id='b'>Hi <b conref='l.dita#t/c'/></p><b id='c'>you</b>",
  ) == "<p>Hi <b>you</b></p>"
}

test "the borrower's attributes win, and the lender keeps its id" {
  expect borrow(
    "<note id='n' type='tip' props='-dita-use-conref-target' conref='lib/l.dita#t/a'/>",
    "<note id='a' type='danger' props='x' audience='y'>!</note>",
  ) == "<note id='n' type='tip' props='x' audience='y'>!</note>"
}

test "borrowed links, languages and namespaces keep their meaning" {
  expect borrow(
    "<p conref='lib/l.dita#t/a'/>",
    "<div xml:lang='de' xmlns:m='urn:m'><p id='a'><m:x/><xref href='#t/b'/><xref href='#./c'/></p></div>",
  ) == "<p xml:lang='de' xmlns:m='urn:m'><m:x/><xref href='lib/l.dita#t/b'/><xref href='#./c'/></p>"
}

test "a same-topic reference means the borrowing topic, or else the one it was written in" {
  lent = "<p id='a'><ph conref='#./name'/></p><ph id='name'>lender</ph>"
  expect borrow("<p conref='lib/l.dita#t/a'/>", lent) == "<p><ph>lender</ph></p>"
  expect borrow("<p conref='lib/l.dita#t/a'/><ph id='name'>me</ph>", lent)
    == "<p><ph>me</ph></p><ph id='name'>me</ph>"
}

test "a whole topic, or a branch of a map, can be borrowed" {
  outcome = manuals.flatten("<topicref conref='lib/m.ditamap#b'/>", [
    ("lib/m.ditamap", "<map><topicref id='b' href='a.dita'/></map>"),
    ("lib/a.dita", "<topic id='mine' conref='all.dita'/>"),
    ("lib/all.dita", "<dita><concept id='c'><title>C</title></concept><topic id='d'/></dita>"),
  ])
  expect show(outcome, "map")
    == "<topicref href='lib/a.dita'><topic id='mine'><title>C</title></topic></topicref>"
}

test "borrowing another type of element warns, unless its class allows it" {
  lent = "<step id='a' class='- topic/li task/step '>A</step><note id='b'>B</note>"
  expect borrow("<li conref='lib/l.dita#t/a'/><p conref='lib/l.dita#t/b'/>", lent) == """
    a.dita:1: warning: <p> borrows from another type of element, lib/l.dita:1 <note id='b'>
    <li>A</li><p>B</p>
    """
}

test "a broken reference is an error, even if the element has content of its own" {
  expect borrow("<p conref='lib/l.dita#t/x'>old</p>")
    == "a.dita:1: error: <p conref='lib/l.dita#t/x'>: the <topic> at lib/l.dita:1 has no element with the id 'x'"
}

test "a cycle is reported with every file and element, and the way into it" {
  expect borrow(
    "<div conref='lib/l.dita#t/a'/>\n<div id='c'>\n<div conref='lib/l.dita#t/a'/></div>",
    "<div id='a' conref='#t/b'/>\n<div id='b'>\n<div conref='../a.dita#t/c'/></div>",
  ) == """
    a.dita:3: error: circular inclusion
      a.dita:3 <div conref='lib/l.dita#t/a'> leads to lib/l.dita:1 <div id='a'>
      lib/l.dita:1 <div id='a' conref='#t/b'> leads to lib/l.dita:2 <div id='b'>
      lib/l.dita:3 <div conref='../a.dita#t/c'> leads to a.dita:2 <div id='c'>
      reached from a.dita:1 <div conref='lib/l.dita#t/a'>
      reached from root.ditamap:1 <topicref href='a.dita'>
    """
}

test "an element can't borrow itself, or an element that it's inside" {
  body = each("<div id='a' conref='#t/a'/>", "<div id='a'><div conref='#./a'/></div>")
  expect borrow(body).starts_with("a.dita:1: error: circular inclusion")
}

test "repeated reuse passes, and so do files that borrow from each other" {
  expect borrow(
    "<p conref='lib/l.dita#t/a'/><p conref='lib/l.dita#t/a'/><b id='c'>!</b>",
    "<p id='a'><b conref='../a.dita#t/c'/><b conref='../a.dita#t/c'/></p>",
  ) == "<p><b>!</b><b>!</b></p><p><b>!</b><b>!</b></p><b id='c'>!</b>"
}

test "a tangle in which everything borrows everything is reported quickly" {
  var references = "", body = ""
  for n in 0..20 { references.add("<div conref='#t/d{n}'/>") }
  for n in 0..20 { body.add("<div id='d{n}'>{references}</div>\n") }
  expect borrow(body).contains("circular inclusion")
}

const steps = "<ol id='a'>1</ol> <p id='b'>2</p><ol id='c'>3</ol><ol id='d'>4</ol><ol id='e'>5</ol>"

test "a range brings every sibling from its start to its end" {
  expect borrow("<ol id='n' x='1' conref='lib/l.dita#t/a' conrefend='lib/l.dita#t/d'/>", steps)
    == "<ol id='n' x='1'>1</ol> <p id='b'>2</p><ol x='1' id='c'>3</ol><ol x='1'>4</ol>"
  expect borrow("<ol conref='lib/l.dita#t/a' conrefend='lib/l.dita#t/a'/>", steps) == "<ol>1</ol>"
}

test "a range can be borrowed through a key" {
  outcome = manuals.flatten("<topicref href='a.dita'/><keydef keys='k' href='l.dita'/>", [
    ("a.dita", topic("<ol conkeyref='k/c' conrefend='default.dita#default/d'/>")),
    ("l.dita", topic(steps)),
  ])
  expect show(outcome) == "<ol>3</ol><ol>4</ol>"
}

test "a range can't run backward or leave its parent" {
  end = each("a", "f")
  body = "<ol conref='lib/l.dita#t/c' conrefend='lib/l.dita#t/{end}'/>"
  expect borrow(body, "{steps}<div><ol id='f'/></div>")
    == "a.dita:1: error: <ol conref='lib/l.dita#t/c'>: its conrefend isn't a later sibling of lib/l.dita:1 <ol id='c'>"
}

test "a range with no start is an error" {
  expect borrow("<ol conrefend='lib/l.dita#t/d'/>", steps)
    == "a.dita:1: error: <ol>: it has a conrefend, but no conref or conkeyref"
}

test "a range may reuse its own start, but not itself" {
  range = "conref='#t/a' conrefend='#t/c'"
  expect borrow("<p id='a'>1</p><p conref='#t/a'/><p id='c'>2</p><div><p {range}/></div>")
    == "<p id='a'>1</p><p>1</p><p id='c'>2</p><div><p>1</p><p>1</p><p>2</p></div>"
  expect borrow("<p id='a'/>\n<p {range}/>\n<p id='c'/>") == """
    a.dita:2: error: circular inclusion
      a.dita:2 <p conref='#t/a'> leads to a.dita:1 <p id='a'>
        up to a.dita:3 <p id='c'>
      reached from root.ditamap:1 <topicref href='a.dita'>
    """
}

test "the language of a range's first element doesn't spread to the rest" {
  expect borrow(
    "<p conref='lib/l.dita#t/a' conrefend='lib/l.dita#t/b'/>",
    "<div xml:lang='de'><p id='a' xml:lang='fr'/><p id='b'/></div>",
  ) == "<p xml:lang='fr'/><p xml:lang='de'/>"
}

test "an href can be left to the lender, from any folder" {
  outcome = manuals.flatten("<topicref href='t/a.dita'/>", [
    ("t/a.dita", topic("<xref href='-dita-use-conref-target' conref='../l.dita#t/x'/>")),
    ("l.dita", topic("<xref id='x' href='b.dita'/>")),
  ])
  expect show(outcome) == "<xref href='b.dita'/>"
}
