// Filters that a ditavalref adds for one branch of a map.
import ./manuals { for_blender, for_kettle, show, topic, use_a }
import ./resolver { Outcome }

// Unfiltered, a.dita says KBkb, and it borrows the second half.
fn with_usual_files(map: Str, files: [(Text, Text)] = [], filters: [Str] = []) -> Outcome {
  a = topic("<ph product='kettle'>K</ph><ph product='blender'>B</ph><p conref='w.dita#t/p'/>")
  w = topic("<p id='p'><ph product='kettle'>k</ph><ph product='blender'>b</ph></p>")
  submap = "<map><part id='all'>{use_a}</part></map>"
  usual: List<(Text, Text)> = [("a.dita", a), ("w.dita", w), ("s.ditamap", submap)]
  manuals.flatten(map, usual + files, filters)
}

// Returns the messages, and then the text of each topic.
fn texts(map: Str, files: [(Text, Text)] = [], filters: [Str] = []) -> Text {
  manuals.without_tags(show(with_usual_files(map, files, filters)))
}

test "a branch's filter applies to all that it publishes, and to no other copy" {
  start = each(
    "<part href='a.dita'>",
    "<part keyref='a'>",
    "<part>{use_a}",
    "<part href='s.ditamap'>",
    "<part href='s.ditamap#all'>",
    "<part keyref='s'>",
    "<part><part conref='s.ditamap#all'/>",
    "<part><part conkeyref='s/all'/>",
  )
  keys = "<keydef keys='a' href='a.dita'/><keydef keys='s' href='s.ditamap'/>"
  expect texts("{keys}{start}{for_kettle}</part>{start}{for_blender}</part>{start}</part>")
    == "Kk\nBb\nKBkb"
}

test "a branch's filter adds to those around it" {
  branch = "<part>{for_blender}{use_a}</part>"
  expect texts("{for_kettle}{branch}{use_a}") == "\nKk"
  expect texts("{branch}{use_a}", filters: ["kettle.ditaval"]) == "\nKk"
}

test "a branch's filter judges its parent, but not the elements around that" {
  expect show(
    with_usual_files("<part product='kettle' href='gone.dita'>{for_blender}</part>"),
    "map",
  ) == ""
  expect texts("<part product='kettle'><part>{for_blender}{use_a}</part></part>") == "Bb"
  expect texts("<part props='a(b)'><part>{for_blender}{use_a}</part></part>") == "Bb"
  expect texts("<part props='a(b)'>{for_blender}</part>").contains("a grouped value")

  own_map = "<map product='kettle'>{for_blender}</map>"
  expect texts("<mapref href='s.ditamap'/>", [("s.ditamap", own_map)])
    .contains("nothing is published")
  expect texts("", [("root.ditamap", own_map)]).contains("error: the root map is excluded")
}

test "a ditavalref stays in the output, and isn't judged by its own filter" {
  start = "<ditavalref href='blender.ditaval' product='kettle'"
  expect show(with_usual_files("{start}><data product='kettle'/></ditavalref>"), "map")
    == "{start}/>"
}

test "a ditavalref is known by its class too, and names its file from its own map" {
  own = "<filter class='+ map/topicref ditavalref-d/ditavalref ' href='../blender.ditaval'/>"
  submap = "<map>{own}<topicref href='../a.dita'/></map>"
  expect texts("<mapref href='m/s.ditamap'/>", [("m/s.ditamap", submap)]) == "Bb"
}

test "a ditavalref with no href adds no filter, and warns if it has a keyref" {
  expect texts("<ditavalref/>{use_a}") == "KBkb"
  expect show(with_usual_files("<keydef keys='f' href='blender.ditaval'/><ditavalref keyref='f'/>"))
    == "root.ditamap:1: warning: <ditavalref keyref='f'>: only an href can name a filter"
}

test "a bad filter is an error that names its file, and nothing in its branch is checked" {
  expect show(with_usual_files("<mapref href='gone.ditamap'><ditavalref href='a.dita'/></mapref>"))
    == "root.ditamap:1: error: <ditavalref href='a.dita'>: a.dita:1: a filter has to be a <val>, not a <topic>"
  file = each("gone.ditaval", "https://example.com/blender.ditaval")
  outcome = with_usual_files("<ditavalref href='{file}'/>")
  expect outcome.document is none and manuals.without_tags(show(outcome)).contains(file)
}

test "two ditavalrefs in one element are an error, if both are kept" {
  expect texts(each(for_kettle, for_blender, "<ditavalref/>") + for_blender)
    .ends_with("an element can have only one ditavalref, and there's another at root.ditamap:1")

  excluded = each(
    "<ditavalref href='gone.ditaval' product='kettle'/>",
    "<part product='kettle'>{for_kettle}{for_blender}</part>",
  )
  expect texts("{excluded}{for_blender}{use_a}", filters: ["blender.ditaval"]) == "Bb"
}

fn prefixed(attributes: Str = "", on_prefix: Str = "") -> Text {
  prefix = "<dvrKeyscopePrefix{on_prefix}>b</dvrKeyscopePrefix>"
  "<ditavalref href='blender.ditaval'{attributes}><ditavalmeta>{prefix}</ditavalmeta></ditavalref>"
}

const prefix_error =
  "error: <ditavalref href='blender.ditaval'>: its dvrKeyscopePrefix starts no scope. "
    + "Add a keyscope to the element that it filters"

test "a prefix with no keyscope is an error that names its place, and no topic is checked" {
  start = each("<part>", "<part keyscope=' '>")
  expect show(with_usual_files("{start}\n{prefixed()}<topicref href='gone.dita'/></part>"))
    == "root.ditamap:2: {prefix_error}"
}

test "a prefix needs a keyscope in a map that's reached through a key too" {
  files: List<(Text, Text)> = [("s.ditamap", "<map><part id='all'>{prefixed()}</part></map>")]
  key = "<keydef keys='s' href='s.ditamap' scope='peer'/>"
  expect show(with_usual_files("{key}<part conkeyref='s/all'/>", files))
    == "s.ditamap:1: {prefix_error}"
  expect show(with_usual_files("{key}<part conkeyref='s/all' keyscope='b'/>", files)) == ""
}

test "a prefix needs no keyscope for the whole manual, or if it's excluded" {
  expect texts(prefixed() + use_a) == "Bb"
  excluded = each(prefixed(" product='kettle'"), prefixed(on_prefix: " product='kettle'"))
  expect texts("<part>{excluded}{use_a}</part>", filters: ["blender.ditaval"]) == "Bb"
}

test "a prefix for files' names needs no keyscope" {
  expect texts("<part>{prefixed().replace("Keyscope", "Resource")}{use_a}</part>") == "Bb"
}

// Flattens a map that can borrow a filtered branch, or its children, from l.ditamap.
fn borrowing(map: Str) -> Text {
  inside = "<part id='a'/><ditavalref id='f' href='blender.ditaval'/><part id='z'>{use_a}</part>"
  texts("<keydef keys='l' href='l.ditamap' scope='peer'/>{map}", [
    ("l.ditamap", "<map><part id='all'>{inside}</part></map>"),
  ])
}

test "a ditavalref can be borrowed, alone or with its parent" {
  expect borrowing("<ditavalref conref='l.ditamap#f'/>{use_a}") == "Bb"
  reference = each("conref='l.ditamap#all'", "conkeyref='l/all'")
  expect borrowing("<part {reference} href='a.dita'/>{use_a}") == "Bb\nBb\nKBkb"
  expect borrowing("<part {reference} product='kettle'/>") == ""
}

test "a ditavalref that can't filter is never passed over in silence" {
  late =
    each("<ditavalref conkeyref='l/f'/>", "<part conref='l.ditamap#a' conrefend='l.ditamap#z'/>")
  expect borrowing(late) == "l.ditamap:1: error: : this is borrowed too late to filter its branch"
  expect borrowing("<part conref='s.ditamap#all'>{for_blender}</part>")
    .ends_with("warning: : its parent borrows, so this is dropped and filters nothing\nKBkb")
}

test "a push warns only if some use of it is kept" {
  push = "<data product='kettle' conaction='mark'/>"
  reference = each(use_a, "<keydef keys='k' href='a.dita'/>")
  branch = "<part>{for_blender}{push}{reference}</part>"
  expect with_usual_files(branch, [("a.dita", topic(push))]).messages.is_empty()
  expect with_usual_files(branch + reference, [("a.dita", topic(push))]).messages.size == 1
}

test "a cycle through a filtered branch is reported, unless the filter breaks it" {
  again = "<mapref href='root.ditamap'>{for_blender}</mapref>"
  expect show(with_usual_files(again)) == show(with_usual_files("<mapref href='root.ditamap'/>"))
  expect texts("{use_a}<part product='kettle'>{again}</part>") == "KBkb\nBb"
}

test "a tangle of maps, each with a filter of its own, is reported quickly" {
  references = List.filled_by(12, n => "<mapref href='{n}.ditamap'/>").join("")
  map = "<map>{for_blender}{references}</map>"
  names = List.filled_by(12, n => "{n}.ditamap")
  expect texts(references, names.map(name => (copy name, copy map))).contains("circular inclusion")
}

// Flattens a map that ends with the blender's chapter.
fn with_blender_chapter(map: Str, body: Str) -> Text {
  chapter = "<topicref href='c.dita'>{for_blender}</topicref>"
  show(with_usual_files(map + chapter, [("c.dita", topic(body)), ("common.ditamap", common)]))
}

// Its slogan is made from its company's name, which its maker stands for too.
const common =
  "<map><part id='all'><keydef keys='company'>{keywords("<keyword>Acme</keyword>")}</keydef>"
    + "<keydef keys='slogan'>{keywords("<keyword>Go <ph keyref='company'/></keyword>")}</keydef>"
    + "<keydef keys='maker' keyref='company'/></part></map>"

fn common_for(product: Str) -> Text { "<mapref href='common.ditamap' product='{product}'/>" }

test "using an outside definition that the branch's filter excludes is an error" {
  (definitions, cause) = each(
    ("<keydef keys='k' href='w.dita' product='kettle'/>", ""),
    (
      "<part product='kettle'><keydef keys='k' href='w.dita'/></part>",
      ", since it excludes root.ditamap:1 <part>",
    ),
    ("<keydef keys='k' conref='#d' product='kettle'/><keydef id='d' href='w.dita'/>", ""),
    (
      "<keydef keys='k' conref='#d'/><keydef id='d' href='w.dita' product='kettle'/>",
      ", since it excludes root.ditamap:1 <keydef id='d' href='w.dita'>",
    ),
  )
  use = "p {each("keyref", "conkeyref")}='{each("k", "alias")}/{each("p", "p.1")}'"
  map = "{definitions}<keydef keys='k' href='a.dita'/><keydef keys='alias' keyref='k'/>"
  expect with_blender_chapter(map, "<{use}/>")
    == "c.dita:1: error: <{use}>: this branch's filter excludes the definition that wins, root.ditamap:1 <keydef keys='k'>{cause}"
  expect with_blender_chapter(map, "<{use} product='kettle'/>") == ""
}

test "a branch's own keyref is held to its filter, which has to judge the definition" {
  use = "<topicref keyref='k'>{for_blender}</topicref>"
  expect texts("<keydef keys='k' href='a.dita' product='kettle'/>{use}").contains("filter excludes")
  expect texts("<keydef keys='k' href='a.dita' product='a(b)'/>{use}").contains("a grouped value")
}

// The keys k.w, k.inner and alias all lead to the kettle's definition of w.
const kettle_scope =
  "<part keyscope='k'>{for_kettle}<keydef keys='w' href='w.dita' product='kettle'/>"
    + "<keydef keys='inner' keyref='w'/></part><keydef keys='alias' keyref='k.w'/>"

test "in a topic, only a link's keyref may lead by a dot to an excluded definition" {
  key = each("k.w", "k.inner", "alias")
  for link in ["xref", "link"] {
    expect with_blender_chapter(kettle_scope, "<{link} keyref='{key}/p'/>")
      == "<{link} href='w.dita#t/p' resolved-keyscope='k'/>"
  }

  for use in ["p conkeyref", "xref conkeyref", "ph keyref", "image keyref", "coderef keyref"] {
    expect with_blender_chapter(kettle_scope, "<{use}='{key}/p'/>")
      == "c.dita:1: error: <{use}='{key}/p'>: this branch's filter excludes the definition that wins, root.ditamap:1 <keydef keys='w'>"
  }
}

test "in a map, only a reference that publishes nothing may lead by a dot to an excluded definition" {
  keyref = "keyref='{each("k.w", "k.inner", "alias")}'"
  for pointer in [
    "<keydef keys='own' {keyref}/>",
    "<part processing-role='resource-only'><topicref {keyref}/></part>",
    "<reltable><relrow><relcell><topicref {keyref}/></relcell></relrow></reltable>",
  ] {
    expect show(with_usual_files("{kettle_scope}<branch>{pointer}{for_blender}</branch>"), "branch")
      == pointer.replace(keyref, "href='w.dita'") + for_blender
  }

  for use in [
    "<topicref {keyref}/>",
    "<keydef keys='own' {keyref} processing-role='normal'/>",
    "<keydef keys='own' con{keyref}/>",
    "<keydef keys='own' {keyref}/><topicref keyref='own'/>",
  ] {
    expect texts("{kettle_scope}<branch>{use}{for_blender}</branch>").contains("filter excludes")
  }
}

test "a link with no dot on its way can't lead to an excluded definition" {
  map = "<keydef keys='k' href='w.dita' product='kettle'/>"
  expect with_blender_chapter(map, "<{each("xref", "link")} keyref='k'/>")
    .contains("filter excludes")
  expect texts("{map}<part>{for_blender}<keydef keys='own' keyref='k'/></part>")
    .contains("filter excludes")
}

fn keywords(inside: Str) -> Text { "<topicmeta><keywords>{inside}</keywords></topicmeta>" }

const product_keywords =
  "<keyword product='kettle'>K</keyword><keyword product='blender'>B</keyword>"
    + "<keyword>both</keyword>"

test "a key's text passes the filters of its user, its definition and any between them" {
  name = "<keydef keys='name'>{keywords(product_keywords)}</keydef>"
  expect with_blender_chapter(name, "<ph keyref='name'/>") == "<ph>B</ph>"

  own = each(name, "<keydef keys='name' keyref='name'/>")
  map = "{name}<part keyscope='k'>{for_kettle}{own}</part>"
  expect with_blender_chapter(map, "<ph keyref='k.name'/>") == """
    c.dita:1: warning: <ph keyref='k.name'>: a filter leaves out some of the text that's kept for root.ditamap:1 <keydef keys='name'>
    <ph>both</ph>
    """
}

test "an excluded definition gives a link no text, not even another key's" {
  definition = each(
    "<keydef keys='k.name' product='kettle'>{keywords(product_keywords)}</keydef>",
    "<keydef keys='k.name' product='kettle' conref='#d'/><keydef id='d'>{keywords(product_keywords)}</keydef>",
    "<keydef keys='k.name' product='kettle' keyref='d'/><keydef keys='d'>{keywords(product_keywords)}</keydef>",
  )
  expect with_blender_chapter(definition, "<xref keyref='k.name'/>")
    == "c.dita:1: warning: <xref keyref='k.name'>: the key has no text and no href\n<xref/>"
  expect with_blender_chapter(definition, "<ph keyref='k.name'/>").contains("filter excludes")
}

test "a definition in a branch isn't judged by what's around that branch" {
  inside =
    "<keydef keys='name'>{keywords(product_keywords)}</keydef><data><ph keyref='name'/></data>"
  expect show(
    with_usual_files("<part product='kettle'><part>{for_blender}{inside}</part></part>"),
    "data",
  ) == "<ph>B</ph>"
}

test "the error names the excluded reference that brought a definition, if that's used" {
  (reference, marked) = each(
    (common_for("kettle"), "<mapref href='common.ditamap'>"),
    (
      "<keydef keys='m' href='common.ditamap' product='kettle'/>",
      "<keydef keys='m' href='common.ditamap'>",
    ),
    ("<part product='kettle'><mapref href='common.ditamap#all'/></part>", "<part>"),
    ("<part conref='common.ditamap#all' product='kettle'/>", "<part>"),
  )
  expect with_blender_chapter(reference, "<ph keyref='company'/>")
    == "c.dita:1: error: <ph keyref='company'>: this branch's filter excludes the definition that wins, "
      + "common.ditamap:1 <keydef keys='company'>, since it excludes root.ditamap:1 {marked}"
  expect with_blender_chapter(reference, "unused") == "unused"
}

const common_keys = "<ph keyref='company'/>, <ph keyref='maker'/>, <ph keyref='slogan'/>"

test "a definition in a branch isn't judged by the references that brought that branch" {
  inside = "{for_blender}<mapref href='common.ditamap'/><topicref href='c.dita'/>"
  files: List<(Text, Text)> = [
    ("s.ditamap", "<map>{inside}</map>"),
    ("common.ditamap", common),
    ("c.dita", topic(common_keys)),
  ]
  expect texts("<mapref href='s.ditamap' product='kettle'/>", files) == "Acme, Acme, Go Acme"
}

test "a common map's keys pass, and so do the keys that they're made from" {
  first = each(common_for("kettle"), "<part>{for_kettle}{common_for("kettle")}</part>")
  chapter = "{common_for("blender")}{for_blender}<topicref href='c.dita'/>"
  map = "{first}<part{each("", " keyscope='b'")}>{chapter}</part>"
  expect texts(map, [("common.ditamap", common), ("c.dita", topic(common_keys))])
    == "Acme, Acme, Go Acme"
}

test "products may borrow one common definition, unless a borrower changes what it gives" {
  definitions = "<keydef id='a' keys='k' href='w.dita'/><keydef id='z' keys='z'/>"
  files: List<(Text, Text)> = [("l.ditamap", "<map>{definitions}</map>")]
  start = "<keydef conref='l.ditamap#a'{each("", " conrefend='l.ditamap#z'")}"
  rest = "{start} product='blender'/><topicref keyref='k'>{for_blender}</topicref>"
  expect texts("{start} product='kettle'/>{rest}", files) == "b"

  own = each("keys='k'", "href='a.dita'", "keyref='other'", "scope='peer'", "format='pdf'")
  expect texts("{start} product='kettle' {own}/>{rest}", files).contains("filter excludes")
}

test "a copy of a common map counts only if all of a branch's filters keep it" {
  home = "<val><prop att='audience' val='service' action='exclude'/></val>"
  service = "<mapref href='common.ditamap' audience='service'/>"
  chapter = "<topicref href='c.dita'>{for_blender}</topicref>"
  map = "{service}<part><ditavalref href='home.ditaval'/>{common_for("kettle")}{chapter}</part>"
  files: List<(Text, Text)> = [
    ("home.ditaval", home),
    ("common.ditamap", common),
    ("c.dita", topic("<ph keyref='company'/>")),
  ]
  expect texts(map, files).contains("filter excludes")
  expect texts(map + common_for("blender"), files) == "Acme"
}

test "a grouped value on a reference is refused only if it decides what the branch may have" {
  use = "<ph keyref='company'/>"
  expect with_blender_chapter(each("", common_for("kettle")) + common_for("a(b)"), use)
    == "root.ditamap:1: error: <mapref product='a(b)'>: a grouped value can't be filtered"
  expect with_blender_chapter(
    common_for("kettle") + common_for("blender") + common_for("a(b)"),
    use,
  ) == "<ph>Acme</ph>"
  expect with_blender_chapter(
    "<part product='kettle'>{common_for("a(b)")}</part>{common_for("blender")}",
    use,
  ) == "<ph>Acme</ph>"
}

const map_keys =
  "<keydef keys='k.map' href='m.ditamap' product='kettle'/><keydef keys='alias' keyref='k.map'/>"
    + "<keydef keys='n' href='n.ditamap'/>"

test "a resource-only reference can't bring an excluded definition's map, whatever is in it" {
  pointer = each("keydef keys='own'", "mapref processing-role='resource-only'")
  key = each("k.map", "alias")
  chapter = "<topicref href='a.dita' processing-role='normal'/>"
  content = each(
    "",
    "<title>Kettle</title>",
    use_a,
    chapter,
    "<mapref href='s.ditamap' processing-role='normal'/>",
    "<mapref keyref='n'/>",
  )
  files: List<(Text, Text)> = [
    ("m.ditamap", "<map>{content}</map>"),
    ("n.ditamap", "<map>{chapter}</map>"),
  ]
  reference = "<{pointer} keyref='{key}'/>"
  expect show(with_usual_files("{map_keys}<branch>{for_blender}{reference}</branch>", files))
    == "root.ditamap:1: error: <{pointer.cut(' ').0} keyref='{key}'>: "
      + "this branch's filter excludes the definition that wins, root.ditamap:1 <keydef keys='k.map'>"
  expect with_usual_files("{map_keys}<branch>{for_kettle}{reference}</branch>", files).document
    is not none
}

test "a reference that brings no map may still point to an excluded definition's" {
  pointer = each(
    "<reltable><relrow><relcell><mapref keyref='k.map'/></relcell></relrow></reltable>",
    "<keydef keys='own' keyref='k.map' scope='peer'/>",
  )
  outcome = with_usual_files("{map_keys}<branch>{for_blender}{pointer}</branch>", [
    ("m.ditamap", "<map><title>Kettle</title></map>"),
    ("n.ditamap", "<map/>"),
  ])
  shown = show(outcome, "branch")
  expect outcome.messages == []
    and shown.contains("href='m.ditamap'")
    and not shown.contains("Kettle")
}
