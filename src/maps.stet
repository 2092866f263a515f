// Maps take two passes, since a key can be used before it's defined. The first makes an outline of
// all the maps, and collects their scopes and keys. The second publishes it, with its topics.
part of resolver

type Entry = branch(Branch) | metadata(Site) | leaf(xml.Node)

type Branch { piece: Piece, place: Place, entries: List<Entry> }

// Where an element of a map stands.
type Place {
  scope: ScopeId = keys.root_scope,
  map_depth: Int = 0,
  cascade: Cascade = Cascade {},

  // If a mapref and its map both have a keyscope, those name one scope and not two.
  joins_scope: Bool = false,
}

// An element that has a keys attribute.
type Definition { id: Id, piece: Piece, place: Place }

fn Resolver.outline(edit self, site: Site, place: Place) -> List<Entry> {
  element = @library.element(site.id)
  if dita.is_metadata(element.name, element.attributes) { return [:metadata(site)] }
  @expand(site).map(part => match part {
    :piece(piece) => :branch(@outline_branch(piece, place))
    :leaf(node) => :leaf(node)
  })
}

fn Resolver.outline_branch(edit self, piece: Piece, outer: Place) -> Branch {
  scope = @enter_scope(piece.attribute("keyscope")?.value else "", outer)
  cascade = outer.cascade.enter(piece.name, piece.plain_attributes())
  place = Place { ..outer, scope, cascade, joins_scope: false }
  @define_keys(piece, place)

  var entries = List<Entry>()
  if piece.attribute("href") is some(href) and cascade.role(href.value) == :submap {
    entries = @outline_submap(href, Place { ..place, joins_scope: scope != outer.scope })
  }

  element = @library.element(piece.content.id)
  for child in element.children {
    match child {
      :element(id) => entries.append(@outline(piece.content.child(id), place))
      :leaf(node) => entries.push(:leaf(node))
    }
  }

  Branch { piece, place, entries }
}

fn Resolver.outline_submap(edit self, href: Attribute, reference: Place) -> List<Entry> {
  submap = @open(href, Context {}, wants_map: true) else return []
  @outline(submap, Place {
    ..reference,
    map_depth: reference.map_depth + 1,
    cascade: Cascade { ..reference.cascade, format: none },
    joins_scope: reference.joins_scope and @library.element(submap.id).kind == :map,
  })
}

// Returns the scope of an element with this keyscope, which may be blank.
fn Resolver.enter_scope(edit self, keyscope: Str, outer: Place) -> ScopeId {
  first_name = keyscope.words().first() else return outer.scope
  scope = if outer.joins_scope {
    outer.scope
  } else {
    position = @next_position(outer)
    @keys.open_scope(outer.scope, first_name, position)
  }

  for name in keyscope.words() { @keys.add_name(scope, name) }
  scope
}

fn Resolver.define_keys(edit self, piece: Piece, place: Place) {
  names = piece.attribute("keys") else return
  binding = keys.Binding { position: @next_position(place), definition: @definitions.size }
  @definitions.push(Frozen.of(Definition { id: names.site.id, piece, place }))
  for name in names.value.words() { @keys.define(place.scope, name, binding) }
}

fn Resolver.next_position(edit self, place: Place) -> keys.Position {
  @last_order += 1
  keys.Position { map_depth: place.map_depth, order: @last_order }
}

fn Resolver.publish(edit self, take entries: List<Entry>, scope: ScopeId) -> List<xml.Node> {
  var nodes = List<xml.Node>()
  for entry in take entries {
    match take entry {
      :branch(branch) => nodes.push(:element(@publish_branch(branch)))
      :metadata(site) => nodes.append(@flatten_content(site.in_scope(scope)))
      :leaf(node) => nodes.push(node)
    }
  }

  nodes
}

fn Resolver.publish_branch(edit self, take branch: Branch) -> xml.Element {
  Branch { piece: found, place, entries } = take branch
  var piece = found, children = List<xml.Node>()
  if piece.attribute("href") is some(href) and place.cascade.role(href.value) == :topic {
    if @open(href, Context { scope: place.scope }, wants_map: false) is some(topic) {
      children = @flatten_content(topic)
    }

    @mark_scope(edit piece, place.scope)
  }

  children.append(@publish(entries, place.scope))
  piece.to_element(children)
}

// A topic can be in the output several times, and this attribute tells the copies apart.
fn Resolver.mark_scope(self, edit piece: Piece, scope: ScopeId) {
  if scope != keys.root_scope { piece.set("resolved-keyscope", @keys.label(scope)) }
}

// Follows an href to the map or the topic that it names.
fn Resolver.open(edit self, href: Attribute, context: Context, wants_map: Bool) -> Site? {
  source = href.site.id
  element = @library.find(href.value) catch e {
    @reject(source, "href", e.reason)
    return none
  }

  if @library.is_in_map(element) != wants_map {
    found = if wants_map { "isn't a map" } else { "is a map, and needs format=\"ditamap\"" }
    @reject(source, "href", "{@library.describe(element)} {found}")
    return none
  }

  @follow(href.site, Step { source, attribute: "href", target: Target { element, context } })
}
