// Generated manuals in which any element may be for the kettle or the blender alone.
import /src/manuals { ProductMark, show, show_document }
import /src/resolver { Outcome }

// An element's product goes in place of the @, and its content in place of the *. If there's other
// markup around it, it's in brackets.
table InTopic | markup: Str {
  a           | "<div id='a'@>*</div>"
  b           | "<div id='b'@>*</div>"
  conref      | "<div conref='w.dita#t/a'@/>"
  conkeyref   | "<div conkeyref='w/b'@/>"
  same_topic  | "<div conref='#./b'@/>"
  relay       | "<div id='a' conref='w.dita#t/b'@/>"
  range       | "<div conref='w.dita#t/a' conrefend='w.dita#t/b'@/>"
  key_text    | "<ph keyref='name'@>*</ph>"
  link        | "<xref keyref='w/a'@/>"
  title       | "<term keyref='w'@>*</term>"
  push        | "<p conaction='mark'@/>"
}

table InTitle | markup: Str {
  phrase      | "<title>[<ph@>TEXT</ph>]</title>"
  whole       | "<title@>TEXT</title>"
  key_text    | "<title>[<ph keyref='name'@/>]</title>"
}

table InMap     | markup: Str {
  group         | "<part@>*</part>"
  scope         | "<part keyscope='s'@>*</part>"
  chapter       | "<topicref href='t.dita'@>*</topicref>"
  keyed_chapter | "<topicref keyref='w'@/>"
  warnings      | "<keydef keys='w' href='t.dita'@/>"
  name          | "<keydef keys='name'@><topicmeta><linktext>TEXT</linktext></topicmeta></keydef>"
  name_text     | "<keydef keys='name'><topicmeta>[<linktext@>TEXT</linktext>]</topicmeta></keydef>"
}

// An element that's open holds those after it, up to the next one that closes.
type Nesting = stays | opens | closes
type Elements<T> = List<(T, ProductMark, Nesting)> where it.size <= 8

type Manual {
  map: Elements<InMap>,
  chapter: Elements<InTopic>,
  warnings: Elements<InTopic>,
  titles: Elements<InTitle>,
}

// Text says "scalding" if it's inside an element for the kettle, and is a number otherwise.
fn write(
  elements: [(Text, ProductMark, Nesting)],
  edit at: Int,
  unwritten: ProductMark?,
  is_in_kettle: Bool = false,
) -> Text {
  var written = ""
  while elements.get(at) is some((markup, product, nesting)) {
    at += 1
    is_for_kettle = is_in_kettle or product == :kettle
    text: Text = if is_for_kettle { "scalding" } else { "{at}" }
    var inside: Text = if markup.starts_with("<div") { copy text } else { "" }
    if nesting == :opens and markup.has('*') {
      inside.add(write(elements, edit at, unwritten, is_for_kettle))
    }

    var pieces = markup.split_in(ascii_set("[]")).list()
    if product == unwritten { pieces.retain(piece => not piece.has('@')) }
    written.add(
      pieces.join("").replace("@", product.attribute).replace("TEXT", text).replace("*", inside)
    )

    if nesting == :closes { break }
  }

  written
}

fn write_all(elements: [(Text, ProductMark, Nesting)], unwritten: ProductMark?) -> Text {
  var written = "", at = 0
  while at < elements.size { written.add(write(elements, edit at, unwritten)) }
  written
}

// `spares` ends each topic.
fn Manual.flatten(
  self,
  root: Str,
  filters: [Str],
  unwritten: ProductMark? = none,
  spares: Str = "",
) -> Outcome {
  map = write_all(@map.map(each => (copy each.0.markup, each.1, each.2)), unwritten)
  titles = write_all(@titles.map(each => (copy each.0.markup, each.1, each.2)), unwritten)
  [chapter, warnings] = [@chapter, @warnings].map(elements => {
    body = write_all(elements.map(each => (copy each.0.markup, each.1, each.2)), unwritten)
    "<topic id='t'>{titles}<body>{body}{spares}</body></topic>"
  }) else panic("there are two topics")

  submap = "<map>{map}<keydef keys='w' href='w.dita'/><topicref href='t.dita'/></map>"
  files: List<(Text, Text)> = [
    ("s.ditamap", submap),
    ("t.dita", chapter),
    ("w.dita", warnings),
    ("all.ditaval", "<val><prop att='product' val='toaster' action='exclude'/></val>"),
  ]
  manuals.flatten(root, files, filters)
}

const whole = "<mapref href='s.ditamap'/>"
const kept_ids = "<div id='a'/><div id='b'/>"
const kettle_ids = "<div product='kettle'><div id='a'/>scalding<div id='b'/></div>"

test "if every id is kept somewhere, it's as if excluded elements had never been written" (
  manual: Manual,
) {
  expect show(manual.flatten(whole, ["blender.ditaval"], spares: kept_ids), "map")
    == show(manual.flatten(whole, [], unwritten: :kettle, spares: kept_ids), "map")
}

test "excluded text never appears" (manual: Manual) {
  branch = "<mapref href='s.ditamap'><ditavalref href='blender.ditaval'/></mapref>"
  spares = each(kept_ids, kettle_ids)
  expect not show(manual.flatten(whole, ["blender.ditaval"], spares: spares), "map")
    .contains("scalding")
  expect not show(manual.flatten(branch, [], spares: spares), "map").contains("scalding")
}

test "a filter that excludes nothing changes nothing" (manual: Manual) {
  unfiltered = show(manual.flatten(whole, [], spares: kept_ids), "mapref")
  expect show(manual.flatten(whole, ["all.ditaval"], spares: kept_ids), "mapref") == unfiltered
  branch = "<ditavalref href='all.ditaval'/>{whole}"
  expect show(manual.flatten(branch, [], spares: kept_ids), "mapref") == unfiltered
}

test "each branch's copy is what its own filter would make of it alone" (manual: Manual) {
  var root = "", alone = List<Text?>()
  for name in ["kettle", "all", "blender"] {
    root.add("<part keyscope='{name}'><ditavalref href='{name}.ditaval'/>{whole}</part>")
    filter = "{name}.ditaval"
    outcome = manual.flatten("<part keyscope='{name}'>{whole}</part>", [filter], spares: kettle_ids)
    alone.push(show_document(outcome, "mapref"))
  }

  expected: Text? = if alone.has(none) { none } else { alone.filter_map(each => each).join("\n") }
  expect show_document(manual.flatten(root, [], spares: kettle_ids), "mapref") == expected
}
