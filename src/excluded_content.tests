import ./manuals { show, topic }
import ./resolver { Outcome }

// Flattens the blender's manual.
fn filtered(map: Str, files: [(Text, Text)] = []) -> Outcome {
  manuals.flatten(map, files, filters: ["blender.ditaval"])
}

// Flattens the blender's topic a.dita, which can borrow from w.dita, also by the key w.
fn chapter(body: Str, lent: Str = "") -> Text {
  show(filtered("<keydef keys='w' href='w.dita'/><topicref href='a.dita'/>", [
    ("a.dita", topic(body)),
    ("w.dita", topic(lent)),
  ]))
}

test "an element goes with all that's inside it, and the text around it stays" {
  expect chapter("<p product='blender'>Wipe <ph product='kettle'><b product='blender'/></ph>it</p>")
    == "<p product='blender'>Wipe it</p>"
  expect chapter("<p><ph product='kettle'/></p>") == "<p/>"
}

test "each filter judges alone, and one is enough" {
  body = "<p product='kettle'/><p product='kettle blender'/><p product='blender'/>"
  filters: List<Str> = ["kettle.ditaval", "blender.ditaval"]
  expect show(manuals.flatten("<topicref href='a.dita'/>", [("a.dita", topic(body))], filters))
    == "<p product='kettle blender'/>"
}

test "an excluded element defines no key and no scope" {
  key = each("name", "s.name")
  definitions = ["kettle", "blender"].map(product => {
    scope = if key == "name" { "" } else { "s" }
    "<part keyscope='{scope}' product='{product}'><keydef keys='name' href='{product}.pdf'/></part>"
  })

  map = "{definitions.join("")}<topicref href='a.dita'/>"
  expect show(filtered(map, [("a.dita", topic("<xref keyref='{key}'/>"))]))
    == "<xref href='blender.pdf'/>"
}

test "an excluded element causes no error, warning or cycle" {
  in_topic = each("conref='#t/a'", "conref='gone.dita'", "conkeyref='gone'", "keyref='gone'")
  expect chapter("<p id='a' product='kettle' {in_topic}/>ok") == "ok"

  in_map = each("href='root.ditamap'", "href='gone.ditamap'", "conkeyref='gone' keyscope='s'")
  expect show(filtered("<mapref product='kettle' {in_map}/>ok"), "map") == "ok"
}

test "a grouped value is an error only if a filter has to judge it" {
  grouped = "<p product='small(kettle)'><b/></p>"
  expect chapter(grouped)
    == "a.dita:1: error: <p product='small(kettle)'>: a grouped value can't be filtered"
  expect chapter("<div product='kettle'>{grouped}</div>") == ""
  expect chapter("<p conkeyref='w/a'>{grouped}</p>", "<p id='a'/>{grouped}") == "<p/>"
  expect show(manuals.flatten("<title>{grouped}</title>"), "title") == grouped
}

test "an address finds the first kept element with its id" {
  lent =
    "<p id='a' product='kettle'>1</p><div product='kettle'><p id='a'>2</p></div><p id='a'>3</p>"
  expect chapter("<p {each("conref='w.dita#t/a'", "conkeyref='w/a'")}/>", lent) == "<p>3</p>"
}

// Flattens a topic whose key w leads to a file in which the kettle's topic is before the blender's.
fn with_two_topics(body: Str, href: Str, blender_id: Str) -> Text {
  kettle = "<topic id='t' product='kettle'><p id='a'>hot</p><p id='b'>scale</p></topic>"
  show(filtered("<keydef keys='w' href='{href}'/><topicref href='a.dita'/>", [
    ("a.dita", topic(body)),
    ("w.dita", "<dita>{kettle}<topic id='{blender_id}'><p id='a'>sharp</p></topic></dita>"),
  ]))
}

test "an address finds the first kept topic, and an id that's only in an earlier one is excluded" {
  (href, id) = each(("w.dita", "u"), ("w.dita#t", "t"))
  expect with_two_topics("<p conkeyref='w/a'/><p conkeyref='w/b'/>", href, id) == "<p>sharp</p>"
  expect with_two_topics("<p conref='w.dita#t/b'/>", href, id) == ""
  expect with_two_topics("<xref keyref='w/a'/><xref keyref='w/b'/>", href, id)
    == "<xref href='w.dita#{id}/a'/><xref href='w.dita#t/b'/>"
}

test "a same-topic reference passes over an excluded id, if the lender's topic has it too" {
  body = "<p conkeyref='w/a'/><ph id='name' product='kettle'>me</ph>"
  lent = "<p id='a'><ph conref='#./name'/></p>"
  expect chapter(body, "{lent}<ph id='name'>lender</ph>") == "<p><ph>lender</ph></p>"
  expect chapter(body, lent) == "<p/>"
}

const descale =
  "<div product='kettle'><p id='a'>Descale</p></div>\n<p id='b' conref='#t/a'/><p id='c'/>"

test "a borrower of excluded content is left out, through any depth, and takes no fallback" {
  own = each("", "product=''", "product='-dita-use-conref-target'", "rev='2'")
  expect chapter("<p conkeyref='w/{each("a", "b")}' conref='w.dita#t/c' {own}>x</p>", descale) == ""
  expect chapter("<note conkeyref='w/a'/>", descale) == ""
}

test "a borrower that's left out warns if it has its own value for a filtering attribute" {
  warning = "a.dita:1: warning: <p audience='home'>: "
    + "this is left out, since a filter excludes w.dita:1 <p id='a'>, which it borrows"
  expect chapter("<p conkeyref='w/a' audience='home'/>", descale) == "{warning}\n"
  expect chapter("<p conkeyref='w/b' audience='home'/>", descale)
    == "{warning} through w.dita:2 <p id='b'>\n"
}

test "an address that finds nothing is still an error" {
  expect with_two_topics("<p conref='w.dita#t/x'/>", "w.dita", "u")
    .contains("no element with the id")
}

test "a grouped value around borrowed content is an error, but not around a link's target" {
  lent = "<div props='a(b)'><p id='a'/></div>"
  expect chapter("<p conkeyref='w/a'/>", lent).starts_with("w.dita:1: error: <div props='a(b)'>")
  expect chapter("<xref keyref='w/a'/>", lent) == "<xref href='w.dita#t/a'/>"
}

// Borrows the range from a to c in each of the two ways.
fn range(lent: Str, own: Str = "") -> Text {
  start = each("conref='w.dita#t/a'", "conkeyref='w/a'")
  chapter("<li {own} {start} conrefend='w.dita#t/c'/>", lent)
}

test "a range loses just its excluded elements, and the rest come out as they would unfiltered" {
  is_kept = [each(true, false), each(true, false), each(true, false)]
  unfiltered = ["<li id='n' x='1'>a</li>", "<li x='1' id='b'>b</li>", "<li x='1'>c</li>"]
  exclusion = each("product='kettle'", "conref='#t/gone'")
  var lent = List<Text>(), expected = List<Text>()
  for at, id in ["a", "b", "c"] {
    lent.push(
      "<step class='topic/li' id='{id}' {if is_kept[at] { "" } else { exclusion }}>{id}</step>"
    )
    expected.push(if is_kept[at] { unfiltered[at] } else { "" })
  }

  expect range("{lent.join(",")}<step id='gone' product='kettle'/>", own: "id='n' x='1'")
    == expected.join(",")
}

test "a range's text goes with its parent, and its borrower warns only if nothing is left" {
  own = "product='blender'"
  expect range("<ol product='kettle'><li id='a'/>hot<li id='c'/></ol>") == ""
  expect range("<li id='a' product='kettle'/><li id='c'/>", own) == "<li {own}/>"
  expect range("<li id='a' product='kettle'/> <li id='c' product='kettle'/>", own)
    .starts_with("a.dita:1: warning: <li {own}>: this is left out")
}

test "a range ends at the first kept element with its id" {
  expect range("<li id='a'>1</li><li id='c' product='kettle'>2</li><li id='c'>3</li><li id='c'/>")
    == "<li>1</li><li>3</li>"
}

test "a range with an excluded end stays in one list, if another has the same ids" {
  kettle = "<ol product='kettle'><li id='a'/><li id='c'/></ol>"
  expect range("{kettle}<ol><li id='a' product='kettle'/><li id='c'>c</li></ol>") == "<li>c</li>"
  expect range("{kettle}<ol><li id='a'>a</li><li id='c' product='kettle'/></ol>") == "<li>a</li>"
  expect range("{kettle}<ol><li id='c'>c</li></ol>") == ""
}

test "a reference stays without its excluded topic, and warns" {
  kettle = "<topic id='t' product='kettle'/>"
  file = each(kettle, "<dita>{kettle}</dita>", "<topic id='t' conref='kettle.dita'/>")
  href = each("a.dita", "a.dita#t")
  source = if file.contains("conref") { "kettle.dita" } else { "a.dita" }
  reference = "<topicref href='{href}'"
  expect show(filtered("{reference}/>", [("a.dita", file), ("kettle.dita", kettle)]), "map") == """
    root.ditamap:1: warning: {reference}>: nothing is published for this, since a filter excludes {source}:1 <topic id='t'>
    {reference}/>
    """
}

test "a reference stays without its excluded map or branch, and keeps its own children" {
  href = each("k.ditamap", "k.ditamap#b", "late.ditamap")
  lender = "<keydef keys='k' href='k.ditamap' scope='peer'/>"
  outcome = filtered("{lender}<mapref href='{href}'><data/></mapref>", [
    ("k.ditamap", "<map product='kettle'><topicref id='b' href='gone.dita'/></map>"),
    ("late.ditamap", "<map conkeyref='k'/>"),
  ])
  [warning, inside] = show(outcome, "mapref").lines() else panic("there's one warning")
  expect warning.contains("warning: <mapref href='{href}'>: nothing is published for this")
  expect inside == "<data/>"
}

// Flattens a topic that can use the key k, whose definition has this content.
fn with_key(body: Str, definition: Str) -> Text {
  show(filtered("<keydef keys='k'>{definition}</keydef><topicref href='a.dita'/>", [
    ("a.dita", topic(body)),
    ("w.dita", topic("<keyword id='a' product='kettle'>K</keyword><keyword id='b'>B</keyword>")),
  ]))
}

test "a key's text comes from its first element that isn't left out" {
  blender = "<keyword>B<ph product='kettle'>K</ph></keyword>"
  keywords = each(
    "<keywords><keyword product='kettle'>K</keyword>{blender}</keywords>",
    "<keywords><keyword conref='w.dita#t/a'/>{blender}</keywords>",
    "<keywords><keyword conref='w.dita#t/a' conrefend='w.dita#t/b'/></keywords>",
    "<keywords product='kettle'><keyword>K</keyword></keywords><navtitle>B</navtitle>",
  )
  kettle = "<topicmeta product='kettle'><keywords><keyword>K</keyword></keywords></topicmeta>"
  expect with_key("<ph keyref='k'/>", "{kettle}<topicmeta>{keywords}</topicmeta>") == "<ph>B</ph>"
}

test "a range that loses its first keyword gives its next, of whatever kind" {
  lent = "<keyword id='a' product='kettle'>K</keyword><term>T</term><cmdname id='b'>B</cmdname>"
  keywords = "<keywords><keyword conref='w.dita#t/a' conrefend='w.dita#t/b'/></keywords>"
  map = "<keydef keys='k'><topicmeta>{keywords}</topicmeta></keydef><topicref href='a.dita'/>"
  expect show(filtered(map, [("a.dita", topic("<ph keyref='k'/>")), ("w.dita", topic(lent))]))
    == "<ph>B</ph>"
}

test "a key whose text is all left out has none" {
  keywords = "<keywords><keyword {each("product='kettle'", "conref='w.dita#t/a'")}/></keywords>"
  expect with_key("<ph keyref='k'/>", "<topicmeta>{keywords}</topicmeta>")
    == with_key("<ph keyref='k'/>", "")
}

test "an element whose content is all left out takes its key's text" {
  gone = "<keyword {each("product='kettle'", "conref='w.dita#t/a'")}>K</keyword>"
  definition = "<topicmeta><linktext>B</linktext></topicmeta>"
  expect with_key("<ph keyref='k'> {gone}</ph>", definition) == "<ph>B</ph>"
  expect with_key("<ph keyref='k'>{gone}<b/></ph>", definition) == "<ph><b/></ph>"
}
