import ./manuals { show, topic }

test "a reference holds its submap or its topic, and links work from the root map's folder" {
  outcome = manuals.flatten("<mapref href='sub/s.ditamap'/>", [
    ("sub/s.ditamap", "<map><chapter href='../t/a.dita'><topichead/></chapter></map>"),
    ("t/a.dita", topic("Hi <image href='a.png'/>")),
  ])
  expect show(outcome, "mapref")
    == "<map><chapter href='t/a.dita'>{topic("Hi <image href='t/a.png'/>")}<topichead/></chapter></map>"
}

test "a fragment picks one topic of a file, or one branch of a map" {
  outcome = manuals.flatten("<topicref href='s.ditamap#b'/>", [
    ("s.ditamap", "<map><topicref href='gone.dita'/><topicref id='b' href='a.xml#t'/></map>"),
    ("a.xml", "<dita><topic id='u'><body>no</body></topic>{topic("yes")}</dita>"),
  ])
  expect show(outcome) == "yes"
}

test "what isn't part of the manual isn't read" {
  map = each(
    "<keydef href='gone.dita'/>",
    "<topicgroup processing-role='resource-only'><topicref href='gone.dita'/></topicgroup>",
    "<reltable><relrow><relcell><topicref href='gone.dita'/></relcell></relrow></reltable>",
    "<topicgroup format='html'><topicref href='gone'/></topicgroup>",
    "<topicref href='gone.pdf'/><topicref href='https://example.com/a.dita'/>",
    "<mapref href='gone.ditamap' scope='peer'/>",
    "<topicmeta><author href='gone.dita'/></topicmeta>",
    "<mapref href='s.ditamap' processing-role='resource-only'/>",
  )
  expect show(manuals.flatten(map, [("s.ditamap", "<map><topicref href='gone.dita'/></map>")]))
    == ""
}

test "every missing or mistaken file is reported, and there's no output" {
  outcome = manuals.flatten(
    "<topicref href='gone.dita'/>\n<topicref href='m.xml'/>\n<topicref href='a.dita'/>",
    [("m.xml", "<map/>"), ("a.dita", topic("fine"))],
  )
  expect show(outcome) == """
    root.ditamap:1: error: <topicref href='gone.dita'>: can't read gone.dita: no such file or folder
    root.ditamap:2: error: <topicref href='m.xml'>: m.xml:1 <map> is a map, and needs format='ditamap'
    """
  expect show(manuals.flatten("<mapref href='a.dita'/>", [("a.dita", topic(""))]))
    == "root.ditamap:1: error: <mapref href='a.dita'>: a.dita:1 <topic id='t'> isn't a map"
}

test "maps that include each other are reported with the chain" {
  outcome = manuals.flatten("<mapref href='a.ditamap'/>", [
    ("a.ditamap", "<map>\n<mapref href='./x/../root.ditamap'/></map>"),
  ])
  expect show(outcome) == """
    root.ditamap:1: error: circular inclusion
      root.ditamap:1 <mapref href='a.ditamap'> leads to a.ditamap:1 <map>
      a.ditamap:2 <mapref href='root.ditamap'> leads to root.ditamap:1 <map>
    """
}

test "a map may be included twice" {
  outcome = manuals.flatten("<mapref href='s.ditamap'/>".repeat(2), [
    ("s.ditamap", "<map><topicref href='a.dita'><topicref href='a.dita'/></topicref></map>"),
    ("a.dita", topic("a")),
  ])
  expect show(outcome) == "a\na\na\na"
}

test "a map that includes itself is circular, though each lap would open a new scope" {
  expect show(manuals.flatten("<mapref keyscope='again' href='root.ditamap'/>")) == """
    root.ditamap:1: error: circular inclusion
      root.ditamap:1 <mapref href='root.ditamap'> leads to root.ditamap:1 <map>
    """
}

test "each copy of a topic says which scope it's for" {
  outcome = manuals.flatten(
    "<mapref keyscope='a' href='s.ditamap'/><topicgroup keyscope='b c'><mapref href='s.ditamap'/></topicgroup>",
    [
      ("s.ditamap", "<map keyscope='s'><part><topicref href='t.dita'/></part></map>"),
      ("t.dita", "<topic/>"),
    ],
  )
  expect show(outcome, "part") == """
    <topicref href='t.dita' resolved-keyscope='a'><topic/></topicref>
    <topicref href='t.dita' resolved-keyscope='b.s'><topic/></topicref>
    """
}

// Flattens a map that can use sub.ditamap, and a.dita, which borrows a paragraph from the key k.
fn with_submap(map: Str, submap: Str = "") -> Text {
  show(manuals.flatten(map, [
    ("a.dita", topic("<p conkeyref='k/p'/>")),
    ("one.dita", topic("<p id='p'>one</p>")),
    ("two.dita", topic("<p id='p'>two</p>")),
    ("sub.ditamap", "<map>{submap}</map>"),
  ]))
}

const key_one = "<keydef keys='k' href='one.dita'/>"
const key_two = "<keydef keys='k' href='two.dita'/>"

test "a topic that's named by a key is resolved for the scope that uses it" {
  map = """
    <part keyscope='a'>{key_one}<keydef keys='t' href='a.dita'/><topicref keyref='t'/></part>
    <part keyscope='b'>{key_two}<topicref keyref='a.t' href='gone.dita'/></part>
    """
  expect with_submap(map) == "<p>one</p>\n<p>two</p>"
}

test "a topicref falls back on its href if its key isn't defined" {
  expect with_submap("<topicref keyref='x' href='one.dita'/>") == """
    root.ditamap:1: warning: <topicref keyref='x'>: the key isn't defined in the root scope
    <p id='p'>one</p>
    """
}

test "a conref in a map can bring in keys" {
  map = "<part conref='sub.ditamap#b'/><topicref href='a.dita'/>"
  expect with_submap(map, "<part id='b'>{key_one}</part>") == "<p>one</p>"
}

test "a submap or a branch can be reached through a key, and used in several scopes" {
  use = each("<mapref keyref='m'/>", "<part conkeyref='m/b'/>")
  map = """
    <keydef keys='m' href='sub.ditamap'/>
    <part keyscope='a'>{key_one}{use}</part><part keyscope='b'>{key_two}{use}</part>
    """
  expect with_submap(map, "<part id='b'><topicref keys='t' href='a.dita'/></part>")
    == "<p>one</p>\n<p>two</p>"
}

test "an element that borrows through a key keeps its own scope" {
  map = "<keydef keys='m' href='sub.ditamap'/><part keyscope='a' conkeyref='m/b'/>"
  expect with_submap(map, "<part id='b'><topicref href='a.dita'/></part>")
    == "a.dita:1: error: <p conkeyref='k/p'>: the key isn't defined in the scope a"
}

test "what's reached through a key can't define keys or scopes" {
  map = "<keydef keys='m' href='sub.ditamap' scope='peer'/><part conkeyref='m/b'/>"
  expect with_submap(map, "<part id='b'>{key_one}\n<part keyscope='s'/></part>") == """
    sub.ditamap:1: warning: <keydef keys='k'>: this is reached through a key, so it can't define keys
    sub.ditamap:2: error: <part keyscope='s'>: this is reached through a key, so it can't start a scope
    """
}

test "a map that includes itself through a key is circular" {
  use = each("<mapref keyref='m'/>", "<part conkeyref='m/b'/>")
  report = with_submap("<keydef keys='m' href='sub.ditamap'/>", "<part id='b'>{use}</part>")
  expect report.starts_with("sub.ditamap:1: error: circular inclusion")
  expect report.contains("\n    through root.ditamap:1 <keydef keys='m'>")
}

test "a relationship table only links to a map, so it can name its own" {
  map = "<reltable><relrow><relcell><topicref href='root.ditamap'/></relcell></relrow></reltable>"
  expect show(manuals.flatten(map), "map") == map
}

test "the output may nest more deeply than any one file can" {
  var files: List<(Text, Text)> = [("a.dita", topic("end"))]
  for n in 0..500 {
    files.push(("{n}.ditamap", "<map><mapref href='{n + 1}.ditamap'/></map>"))
  }

  files.push(("500.ditamap", "<map><topicref href='a.dita'/></map>"))
  outcome = manuals.flatten("<mapref href='0.ditamap'/>", files)
  expect show(outcome) == "end"
}

test "a reference may be borrowed again inside its own target, if it's sent elsewhere" {
  templates = "<mapref id='m' conref='#n'/><mapref id='n' href='outer.ditamap'/>"
  (href, is_circular) = each(("inner.ditamap", false), ("-dita-use-conref-target", true))
  report = show(manuals.flatten("<mapref conref='lib.ditamap#m'/>", [
    ("lib.ditamap", "<map>{templates}</map>"),
    ("outer.ditamap", "<map><mapref conref='lib.ditamap#m' href='{href}'/></map>"),
    ("inner.ditamap", "<map><topicref href='a.dita'/></map>"),
    ("a.dita", topic("end")),
  ]))
  expect if is_circular { report.contains("error: circular inclusion") } else { report == "end" }
}

test "a specialized element is known by its class" {
  outcome = manuals.flatten(
    """
      <guide class='- map/topicref mapgroup-d/mapref ' href='guide.xml'/>
      <name class='- map/topicref mapgroup-d/keydef ' keys='k' href='one.dita'/>
      """,
    [
      ("guide.xml", "<book class='- map/map '><topicref href='a.dita'/></book>"),
      ("a.dita", topic("<p conkeyref='k/p'/>")),
      ("one.dita", topic("<p id='p'>one</p>")),
    ],
  )
  expect show(outcome) == "<p>one</p>"
}

test "a range in a map keeps the text between its elements" {
  outcome = manuals.flatten("<part conref='s.ditamap#a' conrefend='s.ditamap#b'/>", [
    ("s.ditamap", "<map><part id='a'/> and <part id='b'/></map>"),
  ])
  expect show(outcome, "map") == "<part/> and <part/>"
}

test "a map that includes itself through a linked folder is circular, though its path keeps growing" {
  expect show(manuals.flatten("<mapref href='again/root.ditamap'/>")) == """
    root.ditamap:1: error: circular inclusion
      root.ditamap:1 <mapref href='again/root.ditamap'> leads to root.ditamap:1 <map>
    """
}

test "a map may borrow the reference that led to it, as a link to itself" {
  link = each(
    "<mapref conref='lib.ditamap#m' scope='peer'/>",
    "<reltable><relrow><relcell><mapref conref='lib.ditamap#m'/></relcell></relrow></reltable>",
  )
  outcome = manuals.flatten("<mapref conref='lib.ditamap#m'/>", [
    ("lib.ditamap", "<map><mapref id='m' href='guide.ditamap'/></map>"),
    ("guide.ditamap", "<map><topicref href='a.dita'/>{link}</map>"),
    ("a.dita", topic("end")),
  ])
  expect show(outcome) == "end"
}

test "a topic or a branch that's picked from its file keeps its language and namespaces" {
  outcome = manuals.flatten(
    "<part><topicref href='a.dita#t'/><mapref href='s.ditamap#b'/></part>",
    [
      ("a.dita", "<dita xml:lang='de' xmlns:m='urn:m'><topic id='t'><m:x/></topic></dita>"),
      ("s.ditamap", "<map xml:lang='fr' xmlns:n='urn:n'><topichead id='b' n:y='1'/></map>"),
    ],
  )
  expect show(outcome, "part")
    == "<topicref href='a.dita#t'><topic id='t' xml:lang='de' xmlns:m='urn:m'><m:x/></topic></topicref>"
      + "<mapref href='s.ditamap#b'><topichead id='b' n:y='1' xml:lang='fr' xmlns:n='urn:n'/></mapref>"
}

test "a chapter whose address can't be read isn't just left out" {
  expect with_submap("<topicref href='file:///one.dita'/>")
    == "root.ditamap:1: error: <topicref href='file:///one.dita'>: file:///one.dita isn't a path, and no other kind of address is read"
  expect with_submap("<topicref href='one.dita '/>").contains("error:")
  expect with_submap("<topicref href='one.dita' format=''/>") == "<p id='p'>one</p>"
}

test "a reference to DITA that's meant to be local is published, or else is an error" {
  (name, extension, format) = each(
    ("topicref", "dita", "dita"),
    ("topicref", "ditamap", "ditamap"),
    ("mapref", "ditamap", "ditamap"),
  )
  (start, is_web) = each(
    ("", false),
    (" ", false),
    ("/", false),
    ("file:/", false),
    ("FILE://localhost/", false),
    ("C:\\docs\\", false),
    ("https://a.example/", true),
    ("HTTP://a.example/", true),
    ("//a.example/", true),
  )
  href = "{start}one.{extension}{each("", " ", "#t")}"
  stated = each("", " format=''", " format='{format}'", " format=' {format.upper_ascii()} '")
  scope = each("", " scope='local'")
  outcome = manuals.flatten("<{name} href='{href}'{stated}{scope}/>", [
    ("one.dita", topic("one")),
    ("one.ditamap", "<map id='t'><topicref href='one.dita'/></map>"),
  ])

  if is_web and scope == "" {
    expect outcome.document is not none and show(outcome) == ""
  } else if start is "" | "/" and not href.ends_with(" ") {
    expect show(outcome) == "one"
  } else {
    expect outcome.document is none and show(outcome).starts_with("root.ditamap:1: error:")
  }
}

test "a link to something that isn't DITA is passed on, whatever its scheme" {
  href =
    each("tel:123", "urn:isbn:1", "mailto:a@b.example", "file:///a.pdf", "https://a.example/docs")
  expect with_submap("<topicref href='{href}'{each("", " scope='local'")}/>") == ""
}

test "a keyscope that's left to the lender isn't taken for a scope's name" {
  map = "<keydef keys='m' href='sub.ditamap' scope='peer'/><part conkeyref='m/b' keyscope='-dita-use-conref-target'/>"
  expect with_submap(map, "<part id='b' keyscope='s'><topicref href='one.dita'/></part>")
    == "sub.ditamap:1: error: <part keyscope='s'>: this is reached through a key, so it can't start a scope"
}

test "a topic is known by its class, even if its name ends in map" {
  roadmap = "<roadmap class='- topic/topic roadmap/roadmap '><body>soon</body></roadmap>"
  expect show(manuals.flatten("<topicref href='a.dita'/>", [("a.dita", roadmap)])) == "soon"
}

test "an anchor or a filter isn't copied into the element that names it" {
  map = each("<anchor id='x'/><anchorref href='root.ditamap#x'/>", "<ditavalref href='pro.xml'/>")
  expect show(manuals.flatten(map, [("pro.xml", "<val/>")]), "map").lines().last() == map
}

test "a topic under a reference to a PDF is left out, with a warning" {
  map = "<topicref href='quick.pdf' format='pdf'><topicref href='one.dita'/><topicref href='two.dita' format='dita'/></topicref>"
  expect with_submap(map) == """
    root.ditamap:1: warning: <topicref href='one.dita'>: one.dita is left out, since it inherits format='pdf'. To publish it, write format='dita' on this reference
    <p id='p'>two</p>
    """
}

test "a map under a reference to a web page is left out, with a warning" {
  map =
    "<topicref href='https://example.com/' scope='external'><mapref href='sub.ditamap'/></topicref>"
  expect with_submap(map, "<topicref href='one.dita'/>")
    == "root.ditamap:1: warning: <mapref href='sub.ditamap'>: sub.ditamap is left out, since it inherits scope='external'. To publish it, write scope='local' on this reference"
}

test "a warning names both attributes if both are needed, and the address that a key gives" {
  map = "{key_one}<topicref href='https://example.com/' scope='external' format='html'><topicref keyref='k'/></topicref>"
  expect with_submap(map)
    == "root.ditamap:1: warning: <topicref keyref='k'>: one.dita is left out, since it inherits format='html' and scope='external'. "
      + "To publish it, write format='dita' scope='local' on this reference"
}

test "what wouldn't be published anyway, or isn't plainly local DITA, is left out quietly" {
  inside = each(
    "<topicref href='one.dita' format='pdf'/>",
    "<topicref href='one.dita' scope='external'/>",
    "<topicref href='one.dita' scope='peer'/>",
    "<topicref href='sub.ditamap' processing-role='resource-only'/>",
    "<keydef keys='m' href='sub.ditamap'/>{key_one}",
    "<keydef keys='k' href='one.dita' format='pdf'/><topicref keyref='k'/>",
    "<reltable><relrow><relcell><topicref href='one.dita'/></relcell></relrow></reltable>",
    "<anchorref href='sub.ditamap#a'/>",
    "<topicref href='https://example.com/one.dita'/>",
    "<topicref href='one.xml'/><topicref href='one'/><topicref href='a.pdf#one.dita'/>",
  )
  expect with_submap("<part {each("format='pdf'", "scope='external'")}>{inside}</part>") == ""
}
