import ./manuals { show, topic }

// Flattens the topic a.dita, which can borrow from lib/l.dita.
fn borrow(body: Str, lent: Str = "") -> Text {
  show(manuals.flatten("<topicref href='a.dita'/>", [
    ("a.dita", topic(body)),
    ("lib/l.dita", topic(lent)),
  ]))
}

test "borrowed content replaces the element's own, through any number of references" {
  expect borrow(
    "<p conref='lib/l.dita#t/a'>unused <ph conref='gone.dita'/></p>",
    "<p id='a' conref='#t/b'/><p id='b'>Hi <b conref='l.dita#t/c'/></p><b id='c'>you</b>",
  ) == "<p>Hi <b>you</b></p>"
}

test "the borrower's attributes win, and the lender keeps its id" {
  expect borrow(
    "<note id='n' type='tip' props='-dita-use-conref-target' conref='lib/l.dita#t/a'/>",
    "<note id='a' type='danger' props='x' audience='y'>!</note>",
  ) == "<note id='n' type='tip' props='x' audience='y'>!</note>"
}

test "borrowed links, languages and namespaces keep their meaning" {
  expect borrow(
    "<p conref='lib/l.dita#t/a'/>",
    "<div xml:lang='de' xmlns:m='urn:m'><p id='a'><m:x/><xref href='#t/b'/><xref href='#./c'/></p></div>",
  ) == "<p xml:lang='de' xmlns:m='urn:m'><m:x/><xref href='lib/l.dita#t/b'/><xref href='#./c'/></p>"
}

test "a same-topic reference means the borrowing topic, or else the one it was written in" {
  lent = "<p id='a'><ph conref='#./name'/></p><ph id='name'>lender</ph>"
  expect borrow("<p conref='lib/l.dita#t/a'/>", lent) == "<p><ph>lender</ph></p>"
  expect borrow("<p conref='lib/l.dita#t/a'/><ph id='name'>me</ph>", lent)
    == "<p><ph>me</ph></p><ph id='name'>me</ph>"
}

test "a whole topic, or a branch of a map, can be borrowed" {
  outcome = manuals.flatten("<topicref conref='lib/m.ditamap#b'/>", [
    ("lib/m.ditamap", "<map><topicref id='b' href='a.dita'/></map>"),
    ("lib/a.dita", "<topic id='mine' conref='all.dita'/>"),
    ("lib/all.dita", "<dita><concept id='c'><title>C</title></concept><topic id='d'/></dita>"),
  ])
  expect show(outcome, "map")
    == "<topicref href='lib/a.dita'><topic id='mine'><title>C</title></topic></topicref>"
}

test "borrowing another type of element warns, unless its class allows it" {
  lent = "<step id='a' class='- topic/li task/step '>A</step><note id='b'>B</note>"
  expect borrow("<li conref='lib/l.dita#t/a'/><p conref='lib/l.dita#t/b'/>", lent) == """
    a.dita:1: warning: <p> borrows from another type of element, lib/l.dita:1 <note id='b'>
    <li>A</li><p>B</p>
    """
}

test "a broken reference is an error, even if the element has content of its own" {
  expect borrow("<p conref='lib/l.dita#t/x'>old</p>")
    == "a.dita:1: error: <p conref='lib/l.dita#t/x'>: the <topic> at lib/l.dita:1 has no element with the id 'x'"
}

test "a push is left as it is, with a warning" {
  push = "<p conaction='pushreplace' conref='lib/l.dita#t/a'>new</p>"
  expect borrow(push) == """
    a.dita:1: warning: <p conaction='pushreplace'>: pushing content isn't supported, so this is left as it is
    {push}
    """
}

test "a cycle is reported with every file and element, and the way into it" {
  expect borrow(
    "<div conref='lib/l.dita#t/a'/>\n<div id='c'>\n<div conref='lib/l.dita#t/a'/></div>",
    "<div id='a' conref='#t/b'/>\n<div id='b'>\n<div conref='../a.dita#t/c'/></div>",
  ) == """
    a.dita:3: error: circular inclusion
      a.dita:3 <div conref='lib/l.dita#t/a'> leads to lib/l.dita:1 <div id='a'>
      lib/l.dita:1 <div id='a' conref='#t/b'> leads to lib/l.dita:2 <div id='b'>
      lib/l.dita:3 <div conref='../a.dita#t/c'> leads to a.dita:2 <div id='c'>
      reached from a.dita:1 <div conref='lib/l.dita#t/a'>
      reached from root.ditamap:1 <topicref href='a.dita'>
    """
}

test "an element can't borrow itself, or an element that it's inside" {
  body = each("<div id='a' conref='#t/a'/>", "<div id='a'><div conref='#./a'/></div>")
  expect borrow(body).starts_with("a.dita:1: error: circular inclusion")
}

test "repeated reuse passes, and so do files that borrow from each other" {
  expect borrow(
    "<p conref='lib/l.dita#t/a'/><p conref='lib/l.dita#t/a'/><b id='c'>!</b>",
    "<p id='a'><b conref='../a.dita#t/c'/><b conref='../a.dita#t/c'/></p>",
  ) == "<p><b>!</b><b>!</b></p><p><b>!</b><b>!</b></p><b id='c'>!</b>"
}

test "a tangle in which everything borrows everything is reported quickly" {
  var references = "", body = ""
  for n in 0..20 { references.add("<div conref='#t/d{n}'/>") }
  for n in 0..20 { body.add("<div id='d{n}'>{references}</div>\n") }
  expect borrow(body).contains("circular inclusion")
}
