import ./manuals { for_blender, for_kettle, show, topic, use_a }
import ./samples/branches { texts, with_usual_files }

// Flattens a map that ends with the blender's chapter.
fn with_blender_chapter(map: Str, body: Str) -> Text {
  chapter = "<topicref href='c.dita'>{for_blender}</topicref>"
  show(with_usual_files(map + chapter, [("c.dita", topic(body)), ("common.ditamap", common)]))
}

// Its slogan is made from its company's name, which its maker stands for too.
const common =
  "<map><part id='all'><keydef keys='company'>{keywords("<keyword>Acme</keyword>")}</keydef>"
    + "<keydef keys='slogan'>{keywords("<keyword>Go <ph keyref='company'/></keyword>")}</keydef>"
    + "<keydef keys='maker' keyref='company'/></part></map>"

fn common_for(product: Str) -> Text { "<mapref href='common.ditamap' product='{product}'/>" }

test "using an outside definition that the branch's filter excludes is an error" {
  (definitions, cause) = each(
    ("<keydef keys='k' href='w.dita' product='kettle'/>", ""),
    (
      "<part product='kettle'><keydef keys='k' href='w.dita'/></part>",
      ", since it excludes root.ditamap:1 <part>",
    ),
    ("<keydef keys='k' conref='#d' product='kettle'/><keydef id='d' href='w.dita'/>", ""),
    (
      "<keydef keys='k' conref='#d'/><keydef id='d' href='w.dita' product='kettle'/>",
      ", since it excludes root.ditamap:1 <keydef id='d' href='w.dita'>",
    ),
  )
  use = "p {each("keyref", "conkeyref")}='{each("k", "alias")}/{each("p", "p.1")}'"
  map = "{definitions}<keydef keys='k' href='a.dita'/><keydef keys='alias' keyref='k'/>"
  expect with_blender_chapter(map, "<{use}/>")
    == "c.dita:1: error: <{use}>: this branch's filter excludes the definition that wins, root.ditamap:1 <keydef keys='k'>{cause}"
  expect with_blender_chapter(map, "<{use} product='kettle'/>") == ""
}

test "a branch's own keyref is held to its filter, which has to judge the definition" {
  use = "<topicref keyref='k'>{for_blender}</topicref>"
  expect texts("<keydef keys='k' href='a.dita' product='kettle'/>{use}").contains("filter excludes")
  expect texts("<keydef keys='k' href='a.dita' product='a(b)'/>{use}").contains("a grouped value")
}

// The keys k.w, k.inner and alias all lead to the kettle's definition of w.
const kettle_scope =
  "<part keyscope='k'>{for_kettle}<keydef keys='w' href='w.dita' product='kettle'/>"
    + "<keydef keys='inner' keyref='w'/></part><keydef keys='alias' keyref='k.w'/>"

test "in a topic, only a link's keyref may lead by a dot to an excluded definition" {
  key = each("k.w", "k.inner", "alias")
  for link in ["xref", "link"] {
    expect with_blender_chapter(kettle_scope, "<{link} keyref='{key}/p'/>")
      == "<{link} href='w.dita#t/p' resolved-keyscope='k'/>"
  }

  for use in ["p conkeyref", "xref conkeyref", "ph keyref", "image keyref", "coderef keyref"] {
    expect with_blender_chapter(kettle_scope, "<{use}='{key}/p'/>")
      == "c.dita:1: error: <{use}='{key}/p'>: this branch's filter excludes the definition that wins, root.ditamap:1 <keydef keys='w'>"
  }
}

test "in a map, only a reference that publishes nothing may lead by a dot to an excluded definition" {
  keyref = "keyref='{each("k.w", "k.inner", "alias")}'"
  for pointer in [
    "<keydef keys='own' {keyref}/>",
    "<part processing-role='resource-only'><topicref {keyref}/></part>",
    "<reltable><relrow><relcell><topicref {keyref}/></relcell></relrow></reltable>",
  ] {
    expect show(with_usual_files("{kettle_scope}<branch>{pointer}{for_blender}</branch>"), "branch")
      == pointer.replace(keyref, "href='w.dita'") + for_blender
  }

  for use in [
    "<topicref {keyref}/>",
    "<keydef keys='own' {keyref} processing-role='normal'/>",
    "<keydef keys='own' con{keyref}/>",
    "<keydef keys='own' {keyref}/><topicref keyref='own'/>",
  ] {
    expect texts("{kettle_scope}<branch>{use}{for_blender}</branch>").contains("filter excludes")
  }
}

test "a link with no dot on its way can't lead to an excluded definition" {
  map = "<keydef keys='k' href='w.dita' product='kettle'/>"
  expect with_blender_chapter(map, "<{each("xref", "link")} keyref='k'/>")
    .contains("filter excludes")
  expect texts("{map}<part>{for_blender}<keydef keys='own' keyref='k'/></part>")
    .contains("filter excludes")
}

fn keywords(inside: Str) -> Text { "<topicmeta><keywords>{inside}</keywords></topicmeta>" }

const product_keywords =
  "<keyword product='kettle'>K</keyword><keyword product='blender'>B</keyword>"
    + "<keyword>both</keyword>"

test "a key's text passes the filters of its user, its definition and any between them" {
  name = "<keydef keys='name'>{keywords(product_keywords)}</keydef>"
  expect with_blender_chapter(name, "<ph keyref='name'/>") == "<ph>B</ph>"

  own = each(name, "<keydef keys='name' keyref='name'/>")
  map = "{name}<part keyscope='k'>{for_kettle}{own}</part>"
  expect with_blender_chapter(map, "<ph keyref='k.name'/>") == """
    c.dita:1: warning: <ph keyref='k.name'>: a filter leaves out some of the text that's kept for root.ditamap:1 <keydef keys='name'>
    <ph>both</ph>
    """
}

test "an excluded definition gives a link no text, not even another key's" {
  definition = each(
    "<keydef keys='k.name' product='kettle'>{keywords(product_keywords)}</keydef>",
    "<keydef keys='k.name' product='kettle' conref='#d'/><keydef id='d'>{keywords(product_keywords)}</keydef>",
    "<keydef keys='k.name' product='kettle' keyref='d'/><keydef keys='d'>{keywords(product_keywords)}</keydef>",
  )
  expect with_blender_chapter(definition, "<xref keyref='k.name'/>")
    == "c.dita:1: warning: <xref keyref='k.name'>: the key has no text and no href\n<xref/>"
  expect with_blender_chapter(definition, "<ph keyref='k.name'/>").contains("filter excludes")
}

test "a definition in a branch isn't judged by what's around that branch" {
  inside =
    "<keydef keys='name'>{keywords(product_keywords)}</keydef><data><ph keyref='name'/></data>"
  expect show(
    with_usual_files("<part product='kettle'><part>{for_blender}{inside}</part></part>"),
    "data",
  ) == "<ph>B</ph>"
}

test "the error names the excluded reference that brought a definition, if that's used" {
  (reference, marked) = each(
    (common_for("kettle"), "<mapref href='common.ditamap'>"),
    (
      "<keydef keys='m' href='common.ditamap' product='kettle'/>",
      "<keydef keys='m' href='common.ditamap'>",
    ),
    ("<part product='kettle'><mapref href='common.ditamap#all'/></part>", "<part>"),
    ("<part conref='common.ditamap#all' product='kettle'/>", "<part>"),
  )
  expect with_blender_chapter(reference, "<ph keyref='company'/>")
    == "c.dita:1: error: <ph keyref='company'>: this branch's filter excludes the definition that wins, "
      + "common.ditamap:1 <keydef keys='company'>, since it excludes root.ditamap:1 {marked}"
  expect with_blender_chapter(reference, "unused") == "unused"
}

const common_keys = "<ph keyref='company'/>, <ph keyref='maker'/>, <ph keyref='slogan'/>"

test "a definition in a branch isn't judged by the references that brought that branch" {
  inside = "{for_blender}<mapref href='common.ditamap'/><topicref href='c.dita'/>"
  files: List<(Text, Text)> = [
    ("s.ditamap", "<map>{inside}</map>"),
    ("common.ditamap", common),
    ("c.dita", topic(common_keys)),
  ]
  expect texts("<mapref href='s.ditamap' product='kettle'/>", files) == "Acme, Acme, Go Acme"
}

test "a common map's keys pass, and so do the keys that they're made from" {
  first = each(common_for("kettle"), "<part>{for_kettle}{common_for("kettle")}</part>")
  chapter = "{common_for("blender")}{for_blender}<topicref href='c.dita'/>"
  map = "{first}<part{each("", " keyscope='b'")}>{chapter}</part>"
  expect texts(map, [("common.ditamap", common), ("c.dita", topic(common_keys))])
    == "Acme, Acme, Go Acme"
}

test "products may borrow one common definition, unless a borrower changes what it gives" {
  definitions = "<keydef id='a' keys='k' href='w.dita'/><keydef id='z' keys='z'/>"
  files: List<(Text, Text)> = [("l.ditamap", "<map>{definitions}</map>")]
  start = "<keydef conref='l.ditamap#a'{each("", " conrefend='l.ditamap#z'")}"
  rest = "{start} product='blender'/><topicref keyref='k'>{for_blender}</topicref>"
  expect texts("{start} product='kettle'/>{rest}", files) == "b"

  own = each("keys='k'", "href='a.dita'", "keyref='other'", "scope='peer'", "format='pdf'")
  expect texts("{start} product='kettle' {own}/>{rest}", files).contains("filter excludes")
}

test "a copy of a common map counts only if all of a branch's filters keep it" {
  home = "<val><prop att='audience' val='service' action='exclude'/></val>"
  service = "<mapref href='common.ditamap' audience='service'/>"
  chapter = "<topicref href='c.dita'>{for_blender}</topicref>"
  map = "{service}<part><ditavalref href='home.ditaval'/>{common_for("kettle")}{chapter}</part>"
  files: List<(Text, Text)> = [
    ("home.ditaval", home),
    ("common.ditamap", common),
    ("c.dita", topic("<ph keyref='company'/>")),
  ]
  expect texts(map, files).contains("filter excludes")
  expect texts(map + common_for("blender"), files) == "Acme"
}

test "a grouped value on a reference is refused only if it decides what the branch may have" {
  use = "<ph keyref='company'/>"
  expect with_blender_chapter(each("", common_for("kettle")) + common_for("a(b)"), use)
    == "root.ditamap:1: error: <mapref product='a(b)'>: a grouped value can't be filtered"
  expect with_blender_chapter(
    common_for("kettle") + common_for("blender") + common_for("a(b)"),
    use,
  ) == "<ph>Acme</ph>"
  expect with_blender_chapter(
    "<part product='kettle'>{common_for("a(b)")}</part>{common_for("blender")}",
    use,
  ) == "<ph>Acme</ph>"
}

const map_keys =
  "<keydef keys='k.map' href='m.ditamap' product='kettle'/><keydef keys='alias' keyref='k.map'/>"
    + "<keydef keys='n' href='n.ditamap'/>"

test "a resource-only reference can't bring an excluded definition's map, whatever is in it" {
  pointer = each("keydef keys='own'", "mapref processing-role='resource-only'")
  key = each("k.map", "alias")
  chapter = "<topicref href='a.dita' processing-role='normal'/>"
  content = each(
    "",
    "<title>Kettle</title>",
    use_a,
    chapter,
    "<mapref href='s.ditamap' processing-role='normal'/>",
    "<mapref keyref='n'/>",
  )
  files: List<(Text, Text)> = [
    ("m.ditamap", "<map>{content}</map>"),
    ("n.ditamap", "<map>{chapter}</map>"),
  ]
  reference = "<{pointer} keyref='{key}'/>"
  expect show(with_usual_files("{map_keys}<branch>{for_blender}{reference}</branch>", files))
    == "root.ditamap:1: error: <{pointer.cut(' ').0} keyref='{key}'>: "
      + "this branch's filter excludes the definition that wins, root.ditamap:1 <keydef keys='k.map'>"
  expect with_usual_files("{map_keys}<branch>{for_kettle}{reference}</branch>", files).document
    is not none
}

test "a reference that brings no map may still point to an excluded definition's" {
  pointer = each(
    "<reltable><relrow><relcell><mapref keyref='k.map'/></relcell></relrow></reltable>",
    "<keydef keys='own' keyref='k.map' scope='peer'/>",
  )
  outcome = with_usual_files("{map_keys}<branch>{for_blender}{pointer}</branch>", [
    ("m.ditamap", "<map><title>Kettle</title></map>"),
    ("n.ditamap", "<map/>"),
  ])
  shown = show(outcome, "branch")
  expect outcome.messages == []
    and shown.contains("href='m.ditamap'")
    and not shown.contains("Kettle")
}
