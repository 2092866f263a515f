// Generated manuals in which several products share a topic, and each has its own text for it.
import /src/manuals { linktext_key, show_document, topic }

// `full` has `name` in its text, and `alias` is defined by `warning`.
type KeyName = name | full | warning | alias

// How the root map reaches a product's content, which is in a scope of its own.
table Reach           | is_named_in_root: Bool {
  written_in_root     | false
  href                | false
  conref              | false
  key_in_own_scope    | false
  keyref              | true
  conkeyref           | true
  href_and_unused_key | true
}

// How a product reaches the shared topic.
table Sharing      | markup: Str {
  topic_href       | "<topicref href='shared.dita'/>"
  topic_keyref     | "<topicref keyref='topic'/>"
  submap_href      | "<mapref href='shared.ditamap'/>"
  submap_keyref    | "<mapref keyref='submap'/>"
  branch_conref    | "<part conref='shared.ditamap#all'/>"
  branch_conkeyref | "<part conkeyref='submap/all'/>"
}

// What every key's name starts with. A qualified one is defined in an inner scope.
table Naming | prefix: Str {
  plain      | ""
  dotted     | "safety."
  qualified  | "safety."
}

type Product { defines: Set<KeyName>, reach: Reach, sharing: Sharing }
type Products = List<Product> where 2 <= it.size <= 4
type Lineup { root_defines: Set<KeyName>, products: Products, naming: Naming }

// The keys in the last paragraph are reached only after it has been borrowed.
const shared_body = "<ph keyref='name'/>|<ph keyref='full'/>|"
  + "<p conkeyref='warning/w' conref='nobody.dita#t/w'/>|"
  + "<p conkeyref='alias/w' conref='nobody.dita#t/w'/>|<div conref='nobody.dita#t/d'/>"

const nobody_body = "<p id='w'>nobody</p><div id='d'><p conkeyref='warning/w' conref='#t/w'/></div>"

fn Naming.spell_references(self, markup: Str) -> Text {
  markup.replace("keyref='", "keyref='{@prefix}")
}

fn Naming.spell_definitions(self, markup: Str) -> Text {
  spelled = @spell_references(markup)
  if self == :qualified { return "<part keyscope='safety'>{spelled}</part>" }
  spelled.replace("keys='", "keys='{@prefix}")
}

// A map that's reached through a key can't have an inner scope.
fn Lineup.reach(self, product: Product) -> Reach {
  match product.reach {
    :key_in_own_scope if @naming == :qualified => :href
    :keyref | :conkeyref if @naming == :qualified => :href_and_unused_key
    else => product.reach
  }
}

// Each owner's text has its name in it, which is root, or product0 and so on.
fn definitions(owner: Str, keys: Set<KeyName>) -> Text {
  keys
    .map(key => match key {
      :name => linktext_key("name", owner)
      :full => linktext_key("full", "{owner}+<ph keyref='name'/>")
      :warning => "<keydef keys='warning' href='{owner}.dita'/>"
      :alias => "<keydef keys='alias' keyref='warning' href='nobody.dita'/>"
    })
    .join("")
}

// Returns the text of each product's chapter, or none if the manual is refused.
fn Lineup.chapters(self) -> List<Text>? {
  var map = @naming.spell_definitions(definitions("root", @root_defines))
    + "<keydef keys='topic' href='shared.dita'/><keydef keys='submap' href='shared.ditamap'/>"
  var files: List<(Text, Text)> = [
    ("shared.dita", topic(@naming.spell_references(shared_body))),
    ("shared.ditamap", "<map><part id='all'><topicref keys='s' href='shared.dita'/></part></map>"),
    ("nobody.dita", topic(@naming.spell_references(nobody_body))),
    ("root.dita", topic("<p id='w'>root</p>")),
  ]

  for at, product in @products {
    name = "product{at}"
    content = product.sharing.markup + @naming.spell_definitions(definitions(name, product.defines))
    files.push(("{name}.ditamap", "<map><part id='all'>{content}</part></map>"))
    files.push(("{name}.dita", topic("<p id='w'>{name}</p>")))

    keydef = "<keydef keys='{name}' href='{name}.ditamap'/>"
    by_href = "<mapref keyscope='{name}' href='{name}.ditamap'/>"
    map.add(match @reach(product) {
      :written_in_root => "<part keyscope='{name}'>{content}</part>"
      :href => by_href
      :conref => "<part keyscope='{name}' conref='{name}.ditamap#all'/>"
      :key_in_own_scope => "<part keyscope='{name}'>{keydef}<mapref keyref='{name}'/></part>"
      :keyref => "{keydef}<mapref keyscope='{name}' keyref='{name}'/>"
      :conkeyref => "{keydef}<part keyscope='{name}' conkeyref='{name}/all'/>"
      :href_and_unused_key => keydef + by_href
    })
  }

  outcome = manuals.flatten(map, files)
  shown = show_document(outcome) else {
    errors = outcome.messages.filter(message => message.contains(": error: "))
    expect not errors.is_empty() and errors.all(error => error.contains("would get another map's"))
    return none
  }

  shown.lines().map(manuals.without_tags)
}

// Whose definition wins, and the product in whose scope it stands, if any.
type Source { owner: Text, scope: Int? }

fn Lineup.model_winner(self, key: KeyName, scope: Int?) -> Source? {
  if @root_defines.has(key) { return Source { owner: "root", scope: none } }
  if @products.find_where(each => each.reach.is_named_in_root and each.defines.has(key))
      is some(at) {
    return Source { owner: "product{at}", scope: none }
  }

  own = try scope
  if @products[own].defines.has(key) { Source { owner: "product{own}", scope } } else { none }
}

fn Lineup.model_text(self, key: KeyName, scope: Int?) -> Text {
  source = @model_winner(key, scope) else return if key is :name | :full { "" } else { "nobody" }
  match key {
    :name | :warning => source.owner
    :full => "{source.owner}+{@model_text(:name, source.scope)}"
    :alias => @model_text(:warning, source.scope)
  }
}

fn Lineup.model_chapters(self) -> List<Text>? {
  var chapters = List<Text>()
  for at in 0..@products.size {
    owners = KeyName.all.filter_map(key => @model_winner(key, at)?.owner)
    if owners.any(owner => owner != "root" and owner != "product{at}") { return none }
    chapters.push(
      (KeyName.all.map(key => @model_text(key, at)) + [@model_text(:warning, at)]).join("|")
    )
  }

  chapters
}

test "no chapter has another product's text, however the products are put together" (
  lineup: Lineup,
) {
  for at, chapter in lineup.chapters() else [] {
    expect not chapter.replace("product{at}", "").contains("product")
  }
}

test "each chapter has the text that the model gives it, and is refused only if it must be" (
  drawn: Lineup,
  may_name_in_root: Bool,
) {
  // Most drawn manuals would be refused otherwise.
  var lineup = drawn
  for edit product in lineup.products {
    if product.reach.is_named_in_root and not may_name_in_root { product.reach = :href }
  }

  expect lineup.chapters() == lineup.model_chapters()
}
