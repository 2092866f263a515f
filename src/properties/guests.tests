// Generated manuals in which keydefs name two products' maps, whether or not each has a keyscope.
import /src/manuals { for_blender, linktext_key, show, show_document, topic }
import /src/resolver { Outcome }

// How a product's chapter is included. The last two leave its definitions to the keydef.
table Inclusion    | markup: Str                         | needs_keydef: Bool {
  href             | "<mapref href='PATH'/>"             | false
  conref           | "<part conref='PATH#all'/>"         | false
  keyref           | "<mapref keyref='NAME'/>"           | true
  branch_href      | "<mapref href='PATH#chapters'/>"    | true
  branch_conkeyref | "<part conkeyref='NAME/chapters'/>" | true
}

// Where a product's map has its warning.
type Keeping = nowhere | in_map | in_submap | behind_keydef

// How a chapter asks for the warning.
table Asking | key: Str {
  plain      | "warning"
  by_alias   | "alias"
  qualified  | "safety.warning"
}

// How the kettle's part of the manual is marked as the kettle's. START and USE are the start of
// that part and the reference in it. The root map can use the second column's map, hot.ditamap.
table Marking  | in_root: Str                     | in_hot: Str {
  unmarked     | "START>USE/></part>"             | ""
  on_reference | "START>USE@/></part>"            | ""
  around       | "START@>USE/></part>"            | ""
  on_outer_map | "<mapref href='hot.ditamap'@/>"  | "START>USE/></part>"
  on_both      | "<mapref href='hot.ditamap'@/>"  | "START>USE@/></part>"
  on_lender    | "<part conref='hot.ditamap#a'/>" | "<part id='a'@>START>USE/></part></part>"
  in_range     | "<part conref='hot.ditamap#a' conrefend='hot.ditamap#b'/>" | "<part id='a'/>START id='b'@>USE/></part>"
  own_filter   | "START@><ditavalref href='blender.ditaval'/>USE/></part>" | ""
  with_own_key | "START@><mapref keyref='own'/><keydef keys='own' href='PATH'/></part>" | ""
  on_own_key   | "START><mapref keyref='own'/><keydef keys='own' href='PATH'@/></part>" | ""
  on_first_key | "<keydef keys='own' href='PATH'@/><keydef keys='own' href='hot.ditamap'/>START@><mapref keyref='own'/></part>" | ""
  on_rival_key | "<keydef keys='own' href='hot.ditamap'@/><keydef keys='own' href='PATH'/>START@><mapref keyref='own'/></part>" | ""
}

// The paths that lead to a product's map. All but the first go through symbolic links.
table Spelling  | path: Str {
  direct        | "NAME/NAME.ditamap"
  linked_file   | "NAME/current.ditamap"
  linked_folder | "NAME-now/NAME.ditamap"
  linked_twice  | "NAME-now/latest.ditamap"
}

type Spellings { on_keydefs: Spelling = :direct, on_references: Spelling = :direct }

type Filtering = unfiltered | by_option | by_ditavalref

type PairedProduct { has_keyscope: Bool, has_keydef: Bool, inclusion: Inclusion, keeping: Keeping }
type Pair { kettle: PairedProduct, blender: PairedProduct, asking: Asking }

fn Pair.products(self) -> List<(Text, PairedProduct)> {
  [("kettle", @kettle), ("blender", @blender)]
}

fn Pair.flatten(
  self,
  are_keydefs_moved: Bool = false,
  marking: Marking = :unmarked,
  filtering: Filtering = :unfiltered,
  spellings: Spellings = Spellings {},
) -> Outcome {
  var map = "<keydef keys='alias' keyref='warning'/>", files = List<(Text, Text)>()
  if filtering == :by_ditavalref { map.add(for_blender) }
  for (name, product) in @products() {
    var definition = linktext_key("warning", name)
    if @asking == :qualified { definition = "<part keyscope='safety'>{definition}</part>" }
    keys = match product.keeping {
      :nowhere => ""
      :in_map => definition
      :in_submap => "<mapref href='{name}-keys.ditamap'/>"
      :behind_keydef => "<keydef keys='{name}-keys' href='{name}-keys.ditamap'/>"
    }

    chapters = "<part id='chapters'><topicref href='../t.dita'/></part>"
    files.push(("{name}/{name}.ditamap", "<map><part id='all'>{keys}{chapters}</part></map>"))
    files.push(("{name}/{name}-keys.ditamap", "<map>{definition}</map>"))

    // A map that's reached through a key can't have an inner scope.
    is_too_late = product.inclusion == :keyref and @asking == :qualified
    use = (if is_too_late { Inclusion.href } else { product.inclusion }).markup
    path = spellings.on_keydefs.path.replace("NAME", name)
    has_keydef = product.has_keydef or product.inclusion.needs_keydef
    keydef = if has_keydef { "<keydef keys='{name}' href='{path}'/>" } else { "" }
    start = if product.has_keyscope { "<part keyscope='{name}'" } else { "<part" }
    marks = if name == "kettle" { marking } else { Marking.unmarked }
    [in_root, in_hot] = [marks.in_root, marks.in_hot].map(markup => {
      markup
        .replace("START", start)
        .replace("USE", (if are_keydefs_moved { copy keydef } else { "" }) + use.trim_suffix("/>"))
        .replace("PATH", spellings.on_references.path)
        .replace("NAME", name)
        .replace("@", " product='kettle'")
    }) else panic("there are two maps")

    map.add(if are_keydefs_moved { in_root } else { keydef + in_root })
    if name == "kettle" { files.push(("hot.ditamap", "<map>{in_hot}</map>")) }
  }

  files.push(("t.dita", topic("<ph keyref='{@asking.key}'/>")))
  filters: List<Str> = if filtering == :by_option { ["blender.ditaval"] } else { [] }
  manuals.flatten(map, files, filters, [
    ("/kettle/current.ditamap", "kettle.ditamap"),
    ("/kettle/latest.ditamap", "current.ditamap"),
    ("/kettle-now", "kettle"),
    ("/blender/current.ditamap", "blender.ditamap"),
    ("/blender/latest.ditamap", "current.ditamap"),
    ("/blender-now", "blender"),
  ])
}

// Returns the warning in the kettle's chapter and in the blender's, or none for a refusal.
fn warnings(outcome: Outcome) -> List<Text>? {
  shown = show_document(outcome) else {
    errors = outcome.messages.filter(message => message.contains(": error: "))
    expect errors.all(error => error.contains("would get another map's"))
    return none
  }

  shown.lines().map(manuals.without_tags)
}

test "the warning of a product with a keyscope never takes the place of another's own" (
  pair: Pair,
) {
  chapters = warnings(pair.flatten()) else return
  [in_kettle, in_blender] = chapters else panic("each product has one chapter")
  if pair.kettle.has_keyscope and pair.blender.keeping != :nowhere { expect in_blender != "kettle" }
  if pair.blender.has_keyscope and pair.kettle.keeping != :nowhere { expect in_kettle != "blender" }
}

test "a product with no keyscope and no warning may use the other's" (drawn: Pair) {
  var pair = drawn
  pair.blender.has_keyscope = false
  pair.blender.keeping = :nowhere
  expect warnings(pair.flatten()) is not none
}

test "following a refusal's advice gives each product its own warning" (drawn: Pair) {
  // The root map's alias can't see into a product's scope.
  var pair = drawn
  if pair.asking == :by_alias { pair.asking = :plain }
  refusal = pair.flatten()
  if refusal.document is not none { return }

  // The map that a message names gets a scope for its keydef, and the other only if that's advised.
  message = show(refusal)
  is_advised = message.contains("give the other product a keyscope")
  if is_advised or message.contains("another map's kettle") { pair.kettle.has_keyscope = true }
  if is_advised or message.contains("another map's blender") { pair.blender.has_keyscope = true }

  own: List<Text> =
    pair.products().map(((name, product)) => if product.keeping == :nowhere { "" } else { name })
  expect warnings(pair.flatten(are_keydefs_moved: true)) == own
}

// Returns the blender's edition, in which the kettle's part is left out.
fn Pair.for_blender(self, marking: Marking) -> Outcome {
  @flatten(marking: marking, filtering: each(:by_option, :by_ditavalref))
}

test "however the kettle is filtered out, its warning never takes the place of the blender's" (
  pair: Pair,
  marking: Marking,
) {
  if marking == :unmarked or pair.blender.keeping == :nowhere { return }
  chapters = warnings(pair.for_blender(marking)) else return
  expect not chapters.has("kettle")
}

// Some markings include all of the kettle's map by a key, and then that can't have an inner scope.
fn Pair.fit_for(self, marking: Marking) -> Pair {
  var pair = self
  if marking.in_root.contains("keyref") {
    pair.kettle.inclusion = :keyref
    if pair.asking == :qualified { pair.asking = :plain }
  }

  pair
}

// Leaves out any refusal of the kettle's own chapter, which isn't in the blender's edition.
fn kettle_refusals(outcome: Outcome) -> List<Text> {
  outcome.messages.filter(message => {
    message.contains("would get another map's kettle") and not message.contains("the scope kettle")
  })
}

test "filtering out a kettle that has a keyscope neither lifts a refusal nor adds one" (
  drawn: Pair,
  marking: Marking,
) {
  var pair = drawn.fit_for(marking)
  pair.kettle.has_keyscope = true
  expect kettle_refusals(pair.for_blender(marking)) == kettle_refusals(pair.flatten())
}

test "symbolic links on the way to the maps change no warning, and no refusal" (
  drawn: Pair,
  marking: Marking,
  filtering: Filtering,
  spellings: Spellings,
) {
  pair = drawn.fit_for(marking)
  expect warnings(pair.flatten(marking: marking, filtering: filtering, spellings: spellings))
    == warnings(pair.flatten(marking: marking, filtering: filtering))
}
