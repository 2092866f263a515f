import ./manuals { show, topic }

test "a reference holds its submap or its topic, and links work from the root map's folder" {
  outcome = manuals.flatten("<mapref href='sub/s.ditamap'/>", [
    ("sub/s.ditamap", "<map><chapter href='../t/a.dita'><topichead/></chapter></map>"),
    ("t/a.dita", topic("Hi <image href='a.png'/>")),
  ])
  expect show(outcome, "mapref")
    == "<map><chapter href='t/a.dita'>{topic("Hi <image href='t/a.png'/>")}<topichead/></chapter></map>"
}

test "a fragment picks one topic of a file, or one branch of a map" {
  outcome = manuals.flatten("<topicref href='s.ditamap#b'/>", [
    ("s.ditamap", "<map><topicref href='gone.dita'/><topicref id='b' href='a.xml#t'/></map>"),
    ("a.xml", "<dita><topic id='u'><body>no</body></topic>{topic("yes")}</dita>"),
  ])
  expect show(outcome) == "yes"
}

test "what isn't part of the manual isn't read" {
  map = each(
    "<keydef href='gone.dita'/>",
    "<topicgroup processing-role='resource-only'><topicref href='gone.dita'/></topicgroup>",
    "<reltable><relrow><relcell><topicref href='gone.dita'/></relcell></relrow></reltable>",
    "<topicgroup format='html'><topicref href='gone'/></topicgroup>",
    "<topicref href='gone.pdf'/><topicref href='https://example.com/a.dita'/>",
    "<mapref href='gone.ditamap' scope='peer'/>",
    "<topicmeta><author href='gone.dita'/></topicmeta>",
    "<mapref href='s.ditamap' processing-role='resource-only'/>",
  )
  expect show(manuals.flatten(map, [("s.ditamap", "<map><topicref href='gone.dita'/></map>")]))
    == ""
}

test "every missing or mistaken file is reported, and there's no output" {
  outcome = manuals.flatten(
    "<topicref href='gone.dita'/>\n<topicref href='m.xml'/>\n<topicref href='a.dita'/>",
    [("m.xml", "<map/>"), ("a.dita", topic("fine"))],
  )
  expect show(outcome) == """
    root.ditamap:1: error: <topicref href='gone.dita'>: can't read gone.dita: no such file or folder
    root.ditamap:2: error: <topicref href='m.xml'>: m.xml:1 <map> is a map, and needs format='ditamap'
    """
  expect show(manuals.flatten("<mapref href='a.dita'/>", [("a.dita", topic(""))]))
    == "root.ditamap:1: error: <mapref href='a.dita'>: a.dita:1 <topic id='t'> isn't a map"
}

test "maps that include each other are reported with the chain" {
  outcome = manuals.flatten("<mapref href='a.ditamap'/>", [
    ("a.ditamap", "<map>\n<mapref href='./x/../root.ditamap'/></map>"),
  ])
  expect show(outcome) == """
    root.ditamap:1: error: circular inclusion
      root.ditamap:1 <mapref href='a.ditamap'> leads to a.ditamap:1 <map>
      a.ditamap:2 <mapref href='root.ditamap'> leads to root.ditamap:1 <map>
    """
}

test "a map may be included twice" {
  outcome = manuals.flatten("<mapref href='s.ditamap'/>".repeat(2), [
    ("s.ditamap", "<map><topicref href='a.dita'><topicref href='a.dita'/></topicref></map>"),
    ("a.dita", topic("a")),
  ])
  expect show(outcome) == "a\na\na\na"
}

test "a map that includes itself is circular, though each lap would open a new scope" {
  expect show(manuals.flatten("<mapref keyscope='again' href='root.ditamap'/>")) == """
    root.ditamap:1: error: circular inclusion
      root.ditamap:1 <mapref href='root.ditamap'> leads to root.ditamap:1 <map>
    """
}

test "each copy of a topic says which scope it's for" {
  outcome = manuals.flatten(
    "<mapref keyscope='a' href='s.ditamap'/><topicgroup keyscope='b c'><mapref href='s.ditamap'/></topicgroup>",
    [
      ("s.ditamap", "<map keyscope='s'><part><topicref href='t.dita'/></part></map>"),
      ("t.dita", "<topic/>"),
    ],
  )
  expect show(outcome, "part") == """
    <topicref href='t.dita' resolved-keyscope='a'><topic/></topicref>
    <topicref href='t.dita' resolved-keyscope='b.s'><topic/></topicref>
    """
}
