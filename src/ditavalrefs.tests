import ./manuals { for_blender, for_kettle, show, use_a }
import ./samples/branches { texts, with_usual_files }

test "a branch's filter applies to all that it publishes, and to no other copy" {
  start = each(
    "<part href='a.dita'>",
    "<part keyref='a'>",
    "<part>{use_a}",
    "<part href='s.ditamap'>",
    "<part href='s.ditamap#all'>",
    "<part keyref='s'>",
    "<part><part conref='s.ditamap#all'/>",
    "<part><part conkeyref='s/all'/>",
  )
  keys = "<keydef keys='a' href='a.dita'/><keydef keys='s' href='s.ditamap'/>"
  expect texts("{keys}{start}{for_kettle}</part>{start}{for_blender}</part>{start}</part>")
    == "Kk\nBb\nKBkb"
}

test "a branch's filter adds to those around it" {
  branch = "<part>{for_blender}{use_a}</part>"
  expect texts("{for_kettle}{branch}{use_a}") == "\nKk"
  expect texts("{branch}{use_a}", filters: ["kettle.ditaval"]) == "\nKk"
}

test "a branch's filter judges its parent, but not the elements around that" {
  expect show(
    with_usual_files("<part product='kettle' href='gone.dita'>{for_blender}</part>"),
    "map",
  ) == ""
  expect texts("<part product='kettle'><part>{for_blender}{use_a}</part></part>") == "Bb"
  expect texts("<part props='a(b)'><part>{for_blender}{use_a}</part></part>") == "Bb"
  expect texts("<part props='a(b)'>{for_blender}</part>").contains("a grouped value")

  own_map = "<map product='kettle'>{for_blender}</map>"
  expect texts("<mapref href='s.ditamap'/>", [("s.ditamap", own_map)])
    .contains("nothing is published")
  expect texts("", [("root.ditamap", own_map)]).contains("error: the root map is excluded")
}

test "a ditavalref stays in the output, and isn't judged by its own filter" {
  start = "<ditavalref href='blender.ditaval' product='kettle'"
  expect show(with_usual_files("{start}><data product='kettle'/></ditavalref>"), "map")
    == "{start}/>"
}

test "a ditavalref is known by its class too, and names its file from its own map" {
  own = "<filter class='+ map/topicref ditavalref-d/ditavalref ' href='../blender.ditaval'/>"
  submap = "<map>{own}<topicref href='../a.dita'/></map>"
  expect texts("<mapref href='m/s.ditamap'/>", [("m/s.ditamap", submap)]) == "Bb"
}

test "a ditavalref with no href adds no filter, and warns if it has a keyref" {
  expect texts("<ditavalref/>{use_a}") == "KBkb"
  expect show(with_usual_files("<keydef keys='f' href='blender.ditaval'/><ditavalref keyref='f'/>"))
    == "root.ditamap:1: warning: <ditavalref keyref='f'>: only an href can name a filter"
}

test "a bad filter is an error that names its file, and nothing in its branch is checked" {
  expect show(with_usual_files("<mapref href='gone.ditamap'><ditavalref href='a.dita'/></mapref>"))
    == "root.ditamap:1: error: <ditavalref href='a.dita'>: a.dita:1: a filter has to be a <val>, not a <topic>"
  file = each("gone.ditaval", "https://example.com/blender.ditaval")
  outcome = with_usual_files("<ditavalref href='{file}'/>")
  expect outcome.document is none and manuals.without_tags(show(outcome)).contains(file)
}

test "two ditavalrefs in one element are an error, if both are kept" {
  expect texts(each(for_kettle, for_blender, "<ditavalref/>") + for_blender)
    .ends_with("an element can have only one ditavalref, and there's another at root.ditamap:1")

  excluded = each(
    "<ditavalref href='gone.ditaval' product='kettle'/>",
    "<part product='kettle'>{for_kettle}{for_blender}</part>",
  )
  expect texts("{excluded}{for_blender}{use_a}", filters: ["blender.ditaval"]) == "Bb"
}

fn prefixed(attributes: Str = "", on_prefix: Str = "") -> Text {
  prefix = "<dvrKeyscopePrefix{on_prefix}>b</dvrKeyscopePrefix>"
  "<ditavalref href='blender.ditaval'{attributes}><ditavalmeta>{prefix}</ditavalmeta></ditavalref>"
}

const prefix_error =
  "error: <ditavalref href='blender.ditaval'>: its dvrKeyscopePrefix starts no scope. "
    + "Add a keyscope to the element that it filters"

test "a prefix with no keyscope is an error that names its place, and no topic is checked" {
  start = each("<part>", "<part keyscope=' '>")
  expect show(with_usual_files("{start}\n{prefixed()}<topicref href='gone.dita'/></part>"))
    == "root.ditamap:2: {prefix_error}"
}

test "a prefix needs a keyscope in a map that's reached through a key too" {
  files: List<(Text, Text)> = [("s.ditamap", "<map><part id='all'>{prefixed()}</part></map>")]
  key = "<keydef keys='s' href='s.ditamap' scope='peer'/>"
  expect show(with_usual_files("{key}<part conkeyref='s/all'/>", files))
    == "s.ditamap:1: {prefix_error}"
  expect show(with_usual_files("{key}<part conkeyref='s/all' keyscope='b'/>", files)) == ""
}

test "a prefix needs no keyscope for the whole manual, or if it's excluded" {
  expect texts(prefixed() + use_a) == "Bb"
  excluded = each(prefixed(" product='kettle'"), prefixed(on_prefix: " product='kettle'"))
  expect texts("<part>{excluded}{use_a}</part>", filters: ["blender.ditaval"]) == "Bb"
}

test "a prefix for files' names needs no keyscope" {
  expect texts("<part>{prefixed().replace("Keyscope", "Resource")}{use_a}</part>") == "Bb"
}

// Flattens a map that can borrow a filtered branch, or its children, from l.ditamap.
fn borrowing(map: Str) -> Text {
  inside = "<part id='a'/><ditavalref id='f' href='blender.ditaval'/><part id='z'>{use_a}</part>"
  texts("<keydef keys='l' href='l.ditamap' scope='peer'/>{map}", [
    ("l.ditamap", "<map><part id='all'>{inside}</part></map>"),
  ])
}

test "a ditavalref can be borrowed, alone or with its parent" {
  expect borrowing("<ditavalref conref='l.ditamap#f'/>{use_a}") == "Bb"
  reference = each("conref='l.ditamap#all'", "conkeyref='l/all'")
  expect borrowing("<part {reference} href='a.dita'/>{use_a}") == "Bb\nBb\nKBkb"
  expect borrowing("<part {reference} product='kettle'/>") == ""
}

test "a ditavalref that can't filter is never passed over in silence" {
  late =
    each("<ditavalref conkeyref='l/f'/>", "<part conref='l.ditamap#a' conrefend='l.ditamap#z'/>")
  expect borrowing(late) == "l.ditamap:1: error: : this is borrowed too late to filter its branch"
  expect borrowing("<part conref='s.ditamap#all'>{for_blender}</part>")
    .ends_with("warning: : its parent borrows, so this is dropped and filters nothing\nKBkb")
}

test "a cycle through a filtered branch is reported, unless the filter breaks it" {
  again = "<mapref href='root.ditamap'>{for_blender}</mapref>"
  expect show(with_usual_files(again)) == show(with_usual_files("<mapref href='root.ditamap'/>"))
  expect texts("{use_a}<part product='kettle'>{again}</part>") == "KBkb\nBb"
}

test "a tangle of maps, each with a filter of its own, is reported quickly" {
  references = List.filled_by(12, n => "<mapref href='{n}.ditamap'/>").join("")
  map = "<map>{for_blender}{references}</map>"
  names = List.filled_by(12, n => "{n}.ditamap")
  expect texts(references, names.map(name => (copy name, copy map))).contains("circular inclusion")
}
