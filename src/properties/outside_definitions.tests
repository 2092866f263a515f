// Generated manuals whose maps include one another, each time for any product, and which define a
// key many times outside the blender's branch. A `--filter` never meets an excluded definition, so
// it shows which ones the blender may have.
import /src/manuals { SimpleMark, for_blender, for_kettle, show_document, topic }

// The product goes in place of the @. REF is a mapref or a keydef, and N is the entry's number.
table Reference | markup: Str {
  plain         | "<REF href='MAP'@/>"
  in_group      | "<part@><part><REF href='MAP'/></part></part>"
  to_branch     | "<REF href='MAP#all'@/>"
  borrowing     | "<part conref='MAP#all'@/>"
  borrowed      | "<REF href='MAP' conref='#rN'/><REF id='rN'@/>"
  scoped        | "<REF href='MAP' keyscope='s'@/>"
  filtered      | "<REF href='MAP'@>FILTER</REF>"
}

// How the key k gets what it gives. Each definition of k that needs a base brings one too.
type Source = itself | base_key | base_text | title | base_title

// A map refers to later ones, and the last has only a definition.
type MapLink { reference: Reference, product: SimpleMark, skips_a_map: Bool }
type Submap { key: SimpleMark?, base: SimpleMark?, links: [MapLink; 2] }

type Manual {
  root: [MapLink; 2],
  beside: MapLink?,  // This is in the blender's scope, if it has one.
  submaps: [Submap; 3],
  has_scope: Bool,
  has_keydefs: Bool,
  source: Source,
  has_dotted_base: Bool,
}

// Whatever a definition gives has its number, and there are no other digits in a chapter.
fn definition(
  keys: Str,
  number: Int,
  product: SimpleMark,
  keyref: Str = "",
  more: Str = "",
) -> Text {
  text = "<linktext>{number}</linktext><keywords><keyword>{number}{more}</keyword></keywords>"
  "<keydef keys='{keys}' href='d.dita#t{number}'{keyref}{product.attribute}>"
    + "<topicmeta>{text}</topicmeta></keydef>"
}

// This one has no text, so its topic's title is used.
fn bare_definition(href: Str, product: SimpleMark) -> Text {
  "<keydef keys='k a.k' href='{href}'{product.attribute}/>"
}

fn Manual.base_name(self) -> Text {
  if @has_dotted_base { "a.base" } else { "base" }
}

fn Manual.definitions(self, map: Int) -> Text {
  submap = @submaps[map]
  name = @base_name()
  base = definition(name, map + 3, submap.base else :any_product)
  product = submap.key else return if submap.base is none { "" } else { base }
  match @source {
    :itself => definition("k a.k", map, product)
    :base_key => definition("k a.k", map, product, keyref: " keyref='{name}'") + base
    :base_text => definition("k a.k", map, product, more: "<ph keyref='{name}'/>") + base
    :title => bare_definition("d.dita#t{map}", product)
    :base_title => bare_definition("d.dita#t{map}", product) + base
  }
}

fn Manual.references(self, links: [MapLink], next: Int) -> Text {
  if next >= @submaps.size { return "" }
  var written = ""
  for at, link in links {
    // A definition that needs a base is a use of it, so the kettle's branch might be refused.
    filter = if @source == :itself { for_kettle } else { "" }
    map = if link.skips_a_map { min(next + 1, @submaps.size - 1) } else { next }
    written.add(
      link.reference.markup
        .replace("<REF", if @has_keydefs { "<keydef keys='map'" } else { "<mapref" })
        .replace("REF>", if @has_keydefs { "keydef>" } else { "mapref>" })
        .replace("FILTER", filter)
        .replace("MAP", "{map}.ditamap")
        .replace("N", "{links.size}{at}")
        .replace("@", link.product.attribute)
    )
  }

  written
}

// The key goes in place of KEY.
table Use | in_topic: Str                     | in_map: Str {
  text    | "<ph keyref='KEY'/>"              | ""
  content | "<p conkeyref='KEY/p'/>"          | ""
  picture | "<image keyref='KEY'>own</image>" | ""
  chapter | ""                                | "<topicref keyref='KEY'/>"
}

// Returns the topics in the blender's branch, or none if the manual is refused.
fn Manual.flatten(self, body: Str, branch: Str, filters: [Str] = []) -> Text? {
  more: Text = if @source == :base_title { "<ph keyref='{@base_name()}'/>" } else { "" }
  targets = List.filled_by(
    6,
    n => "<topic id='t{n}'><title>{n}{more}</title><body><p id='p'>{n}</p></body></topic>",
  )
  var files: List<(Text, Text)> = [
    ("c.dita", topic(body)),
    ("d.dita", "<dita>{targets.join("")}</dita>"),
  ]
  for at, submap in @submaps {
    content = @definitions(at) + @references(submap.links, next: at + 1)
    files.push(("{at}.ditamap", "<map><part id='all'>{content}</part></map>"))
  }

  keyscope = if @has_scope { " keyscope='b'" } else { "" }
  beside = if @beside is some(link) { @references([link], next: 1) } else { "" }
  blender = "<part{keyscope}>{beside}<topicref href='c.dita'>{branch}</topicref></part>"
  map = @references(@root, next: 0) + blender
  show_document(manuals.flatten(map, files, filters))
}

// Returns the numbers of all the definitions that a use goes through, with no ditavalref.
fn Manual.definitions_for(self, body: Str, branch: Str, key: Str, filters: [Str]) -> List<u8>? {
  // The link shows which definition won, and the keys in its title only if a chapter has that
  // title.
  own = if @source == :base_title and branch.is_empty() { "own" } else { "" }
  (try @flatten("{body}<xref keyref='{key}'>{own}</xref>", branch, filters)).bytes.filter(
    byte => byte.is_digit()
  )
}

fn Manual.check(self, use: Use, key: Str) {
  body = use.in_topic.replace("KEY", key)
  branch = use.in_map.replace("KEY", key)
  is_rightful = @definitions_for(body, branch, key, [])
    == @definitions_for(body, branch, key, ["blender.ditaval"])
  expected: Text? = if is_rightful { @flatten(body, branch) } else { none }
  expect @flatten(body, for_blender + branch) == expected
}

test "a branch is refused exactly if filtering the whole manual would change its definitions" (
  manual: Manual,
  use: Use,
) {
  manual.check(use, each("k", "a.k"))
}

// Two scopes named s may have different bases that are both kept, so this key needs none.
test "a key that's named by its scope is held to the same rule" (manual: Manual, use: Use) {
  Manual { ..manual, source: :itself }.check(use, "s.k")
}

test "a link with a dot always gets its address, and no text but the blender's own" (
  drawn: Manual,
) {
  // An excluded key inside a title is an error, as it is inside a link's text. That's tested above.
  manual = if drawn.source == :base_title { Manual { ..drawn, source: :title } } else { drawn }
  link = "<xref keyref='{each("a.k", "s.k")}'/>"
  unfiltered = manual.flatten(link, "") else panic("nothing is excluded")
  filtered = manual.flatten(link, "", ["blender.ditaval"]) else panic("a link needs no key")
  is_text_rightful = manuals.without_tags(unfiltered) == manuals.without_tags(filtered)
  without_text = "{unfiltered.cut('>').0.trim_suffix("/")}/>"
  expect manual.flatten(link, for_blender)
    == if is_text_rightful { unfiltered } else { without_text }
}
