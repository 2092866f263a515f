// Maps take two passes, since a key can be used before it's defined. The first makes an outline of
// all the maps, and collects their scopes and keys. The second publishes it, with its topics. A
// part of a map that's itself reached through a key is outlined in the second, too late to define
// keys.
part of resolver

type Entry = branch(Branch) | metadata(Site) | awaits_keys(Site, Place) | leaf(xml.Node)

// `outer` is the place that an element is put in, and `place` has its own attributes applied too.
type Branch { piece: Piece, outer: Place, place: Place, submap: List<Entry>, children: List<Entry> }
  // Only a keyscope changes the scope, and only a submap changes the depth, which it does by one.
  claim @place.scope == @outer.scope or @piece.attribute("keyscope") is not none
  claim @place.map_depth == @outer.map_depth
  claim are_put_in(@children, @place.scope, @place.map_depth)
  claim are_put_in(@submap, @place.scope, @place.map_depth + 1)

  // So a child's keyscope is never taken for another name of its parent's.
  claim every child in @children {
    if child is :branch(branch) { not branch.outer.joins_scope }
  }

spec fn are_put_in(entries: [Entry], scope: ScopeId, map_depth: Int) -> Bool {
  every entry in entries {
    if entry is :branch(branch) {
      branch.outer.scope == scope and branch.outer.map_depth == map_depth
    }
  }
}

// Where an element of a map stands.
type Place {
  scope: ScopeId = keys.root_scope,
  map_depth: Int = 0,
  cascade: Cascade = Cascade {},
  arrival: Arrival = Arrival {},

  // A keyscope that's put here is another name for `scope`, and starts no new one. That's so for a
  // map whose mapref has a keyscope, and for a borrower whose scope began while it awaited its key.
  joins_scope: Bool = false,
  // A ditavalref that's put here may have a keyscope prefix or suffix.
  allows_prefix: Bool = false,
}

// How a part of a map came to be in the manual.
type Arrival {
  is_behind_key: Bool = false,
  brought_by: ReferrerId? = none,  // The last reference on the way here, to a map or to content.
  host: ScopeId? = none,  // If its map is here only because a keydef names it, that keydef's scope.
  named_maps: List<NamedMap> = [],  // What that keydef names, and then each keydef on the way here.
}

fn Place.behind_key(self) -> Place {
  Place { ..self, arrival: Arrival { ..@arrival, is_behind_key: true } }
}

fn Place.has_keydef(self, piece: Piece) -> Bool {
  @cascade.is_resource_only and piece.attribute("keys") is not none
}

fn Place.purpose(self) -> Purpose {
  if @cascade.is_resource_only or @cascade.is_in_reltable { :pointing } else { :content }
}

// Returns the place from which the element that stands here refers to a submap.
fn Place.for_submap_of(self, piece: Piece) -> Place {
  var place = self
  if @has_keydef(piece) and @arrival.host is none { place.arrival.host = @scope }
  place
}

fn Piece.has_keyscope(self) -> Bool {
  @attribute("keyscope") is some(names) and not names.value.is_blank()
}

// The address of a topic or a submap, and the href or keyref that gave it.
type Link { reference: Attribute, address: Text, key: Key? = none }

fn Link.direct(href: Attribute) -> Link { Link { reference: href, address: href.value } }

// An element that has a keys attribute.
type Definition {
  id: Id,
  piece: Piece,
  place: Place,
  inherited: Cascade,  // What holds around it, before its own attributes or its key's.
  order: Int,
  originals: Originals,
}

fn Definition.filters(self) -> Filters { @piece.content.context.filters }

fn Resolver.outline(edit self, site: Site, place: Place) -> List<Entry> {
  claim every entry in result {
    if entry is :branch(branch) { branch.outer == place }
  }

  claim @problems.has_error or is_anything_excluded() or not result.is_empty()

  element = @library.element(site.id)
  if dita.is_metadata(element.name, element.attributes) { return [:metadata(site)] }
  expanded = @expand_in_outline(site) catch NeedsKeys(_) {
    keyscope = element.attribute("keyscope") else ""
    scope =
      @enter_scope(site.id, if keyscope == dita.use_conref_target { "" } else { keyscope }, place)
    joins_scope = place.joins_scope or scope != place.scope
    later = Place { ..place, scope, joins_scope }.behind_key()
    return [:awaits_keys(site.in_scope(scope), later)]
  }

  parts = if @job is :surveying(_) { expanded } else { @apply_ditavalrefs(expanded) }
  @job.note_parts(site, place, parts, @library)
  @warn_if_unpublished(site, parts)
  var entries = List<Entry>()
  for at, part in parts {
    invariant @problems.has_error or is_anything_excluded() or parts.first() is some(:piece(_))
    invariant if at > 0 and parts.first() is some(:piece(_)) { not entries.is_empty() }
    invariant @problems.has_error or is_nothing_lost()

    match part {
      :piece(piece) => entries.push(:branch(@outline_branch(piece, place)))
      :leaf(node) => entries.push(:leaf(node))
      :excluded(_) => {}
    }
  }

  entries
}

fn Resolver.outline_branch(edit self, piece: Piece, outer: Place) -> Branch {
  claim result.outer == outer
  claim any Resolver.define_keys(_, _, place) returned _ { place == result.place }

  // An element with a keyscope stands in the scope that those names give it.
  claim if piece.attribute("keyscope") is some(names) {
    any Resolver.enter_scope(_, _, keyscope, around) returned scope {
      keyscope == names.value and around == outer and scope == result.place.scope
    }
  }

  var scope = outer.scope
  if piece.attribute("keyscope") is some(names) {
    scope = @enter_scope(names.site.id, names.value, outer)
  }

  cascade = outer.cascade.enter(piece.name, piece.plain_attributes())
  place = Place { ..outer, scope, cascade, joins_scope: false }
  @define_keys(piece, place, outer.cascade)
  @note_branch(piece, outer, place)

  var submap = List<Entry>()
  if @direct_submap(piece, place) is some((link, referrer)) {
    submap = @outline_submap(piece, link, referrer)
  }

  inside = @place_for_children(piece, outer, place, submap)
  element = @library.element(piece.content.id)
  var children = List<Entry>()
  for child in element.children {
    match child {
      :element(id) => children.append(@outline(piece.content.child(id), inside))
      :leaf(node) => children.push(:leaf(node))
    }
  }

  Branch { piece, outer, place, submap, children }
}

// Tells the checks that aren't part of the outline about one of its elements.
fn Resolver.note_branch(edit self, piece: Piece, outer: Place, place: Place) {
  @guests.note_inclusion(piece, place, @library)
  if piece.is_ditavalref() { @check_ditavalref(piece, outer) }
}

// Returns the link to a submap that's to be outlined now, and the place from which to do that. An
// href beside a keyref is only a fallback, so it has to wait for the keys too.
fn Resolver.direct_submap(edit self, piece: Piece, place: Place) -> (Link, Place)? {
  href = try piece.attribute("href")
  if piece.attribute("keyref") is not none { return none }
  if place.cascade.role(href.value) != :submap { return none }
  referrer = place.for_submap_of(piece)
  if @job.needs_outline(href.value, referrer) { (Link.direct(href), referrer) } else { none }
}

fn Resolver.place_for_children(
  edit self,
  piece: Piece,
  outer: Place,
  place: Place,
  submap: [Entry],
) -> Place {
  var inside = Place { ..place, allows_prefix: @allows_prefix(piece, outer, place.scope, submap) }
  if not piece.borrowed_through.is_empty() {
    inside.arrival.brought_by = @outside.add_referrer(piece, place)
  }

  inside
}

fn Resolver.outline_submap(edit self, referrer: Piece, link: Link, place: Place) -> List<Entry> {
  claim are_put_in(result, place.scope, place.map_depth + 1)
  claim @problems.has_error or is_anything_excluded() or not result.is_empty()

  scope: ScopeId? = if place.arrival.is_behind_key { place.scope } else { none }
  submap = @open(link, scope, wants_map: true) else return []
  var arrival = Arrival { ..place.arrival, brought_by: @outside.add_referrer(referrer, place) }
  if place.has_keydef(referrer) {
    arrival.named_maps.push(NamedMap.of(submap.id, link.reference.site.id, @library))
  }

  @outline(submap, Place {
    ..place,
    arrival,
    map_depth: place.map_depth + 1,
    cascade: Cascade { ..place.cascade, format: none },
    joins_scope: referrer.has_keyscope() and @library.element(submap.id).kind == :map,
  })
}

// Returns the scope of an element with this keyscope, which may be blank.
fn Resolver.enter_scope(edit self, id: Id, keyscope: Str, outer: Place) -> ScopeId {
  // A keyscope starts a new scope inside the one that it stands in, or else there's an error.
  claim keyscope.words().first() is none
    or outer.joins_scope
    or @problems.has_error
    or any KeySpace.open_scope(_, parent, _, position) returned scope {
      scope == result
        and parent == outer.scope
        and position.map_depth == outer.map_depth
        and position.order > old @last_order
    }

  first_name = keyscope.words().first() else return outer.scope
  if outer.arrival.is_behind_key {
    if not outer.joins_scope {
      @reject(id, "keyscope", "this is reached through a key, so it can't start a scope")
    }

    return outer.scope
  }

  scope = if outer.joins_scope {
    outer.scope
  } else {
    position = @next_position(outer)
    @keys.open_scope(outer.scope, first_name, position)
  }

  for name in keyscope.words() { @keys.add_name(scope, name) }
  scope
}

fn Resolver.define_keys(edit self, piece: Piece, place: Place, inherited: Cascade) {
  // Unless it comes too late, an element defines each of its keys, at its own place.
  claim if piece.attribute("keys") is some(names) and not place.arrival.is_behind_key {
    @definitions.size == (old @definitions).size + 1
      and @definitions[@definitions.size - 1].place == place
      and every name in names.value.words().list() {
        any KeySpace.define(_, _, key, binding) returned _ {
          key == name and binding.definition == @definitions.size - 1
        }
      }
  }

  names = piece.attribute("keys") else return
  originals = piece.route().map(id => @library.original(id))
  @guests.note_definition(originals, place)
  if place.arrival.is_behind_key { return @check_late_keys(names, piece, place) }
  binding = keys.Binding { position: @next_position(place), definition: @definitions.size }
  @definitions.push(Frozen.of(Definition {
    id: names.site.id,
    piece,
    place,
    inherited,
    order: binding.position.order,
    originals,
  }))

  @outside.origins.push(@definitions[binding.definition].origin())
  for name in names.value.words() { @keys.define(place.scope, name, binding) }
}

fn Resolver.check_late_keys(edit self, names: Attribute, piece: Piece, place: Place) {
  for name in names.value.words() {
    if @keys.look_up(place.scope, name) is some(winner) {
      definition = @definitions[winner.binding.definition]
      if definition.piece.route() == piece.route() { continue }
      if @job is :flattening(_) { @guests.note_late_rival(definition, place) }
    }

    @warn(names.site.id, "keys", "this is reached through a key, so it can't define keys")
  }
}

fn Resolver.next_position(edit self, place: Place) -> keys.Position {
  @last_order += 1
  keys.Position { map_depth: place.map_depth, order: @last_order }
}

fn Resolver.publish(edit self, take entries: List<Entry>, parent: Place) -> List<xml.Node> {
  claim @problems.has_error or is_anything_excluded() or result.size >= entries.size

  var nodes = List<xml.Node>()
  for entry in take entries {
    match take entry {
      :branch(branch) => nodes.push(:element(@publish_branch(branch)))
      :metadata(site) => {
        @guests.enter(parent)
        nodes.append(@flatten_content(site.in_scope(parent.scope)))
      }
      :awaits_keys(site, place) => {
        @guests.enter(place)
        @job.note_borrower(site, place)
        nodes.append(@publish(@outline(site, place), place))
      }
      :leaf(node) => nodes.push(node)
    }
  }

  nodes
}

fn Resolver.publish_branch(edit self, take branch: Branch) -> xml.Element {
  // What it refers to is published for its own place, with its own keyscope applied.
  claim any Resolver.publish_target(_, _, place, _) returned _ { place == (old branch).place }

  Branch { piece: written, outer, place, submap, children } = take branch
  var piece = written
  @guests.enter(place)
  @job.note_reference(piece, place, outer.cascade)
  var nodes = @publish_target(edit piece, place, outer.cascade)
  nodes.append(@publish(submap, place))
  nodes.append(@publish(children, place))
  piece.to_element(nodes)
}

// Returns the topic that an element refers to, or the submap if that isn't in the outline yet.
fn Resolver.publish_target(
  edit self,
  edit piece: Piece,
  place: Place,
  inherited: Cascade,
) -> List<xml.Node> {
  // Its own topic is resolved for its own scope.
  claim before Resolver.publish_topic(_, _, scope) {
    scope == place.scope or Resolver.outline_submap returned _
  }

  written = copy piece
  match @resolve_referent(edit piece, place, inherited) {
    :topic(link) => {
      // The topic is resolved for the scope that uses it, wherever its key was defined.
      @mark_scope(edit piece, place.scope)
      @publish_topic(link, place.scope)
    }
    :keyed_submap(link, later) => {
      @guests.enter(later)
      @publish(@outline_submap(piece, link, later), later)
    }
    :link_only(link, cascade) if cascade.is_topic(link.address) => {
      source = link.reference.site
      @library.note_unpublished(link.address, source.id, source.context.filters)
      []
    }
    :link_only(link, cascade) => {
      @warn_if_hindered(written, link, cascade, inherited)
      []
    }
    :nothing => []
  }
}

// What an element of a map brings in, once the keys are known. A submap that's named by its href is
// in the outline already, so it counts as nothing.
type Referent =
  | topic(Link)
  | keyed_submap(Link, Place)  // The place is the one from which to outline it.
  | link_only(Link, Cascade)
  | nothing

// Replaces an element's keyref, if it has one, with its key's address.
fn Resolver.resolve_referent(
  edit self,
  edit piece: Piece,
  place: Place,
  inherited: Cascade,
) -> Referent {
  has_keyref = piece.attribute("keyref") is not none
  link = @resolve_link(edit piece, place) else return :nothing
  cascade = inherited.enter(piece.name, piece.plain_attributes())
  match cascade.role(link.address) {
    :topic => :topic(link)
    :link_only => :link_only(link, cascade)
    :submap => {
      if not has_keyref or not @may_bring_map(link, place.scope) { return :nothing }
      :keyed_submap(link, Place { ..place, cascade }.behind_key().for_submap_of(piece))
    }
  }
}

fn Resolver.resolve_link(edit self, edit piece: Piece, place: Place) -> Link? {
  keyref: Attribute? = copy piece.attribute("keyref")
  if keyref is some(reference)
      and @apply_key(edit piece, reference, place.scope, place.purpose()) is some(key) {
    address = (try piece.attribute("href")).value
    return Link { reference, address, key }
  }

  Link.direct(try piece.attribute("href"))
}

// Warns of a reference that's left out only for a format or a scope that it or its key inherits.
fn Resolver.warn_if_hindered(
  edit self,
  written: Piece,
  link: Link,
  cascade: Cascade,
  inherited: Cascade,
) {
  hindrances = cascade.hindrances(link.address, unhindered_cascade(written, link, inherited))
  if hindrances.is_empty() { return }

  // A key's attributes replace the reference's, and those beside an href are only for that
  // fallback.
  var place: Text = "this reference"
  if link.key?.last() is some(definition) {
    is_from_key = hindrances.any(each => each.is_in(definition.place.cascade))
    if is_from_key or written.attribute("href") is not none {
      place = @library.describe(definition.id)
    }
  }

  causes = hindrances.map(each => "{each.name}=\"{each.inherited}\"").join(" and ")
  remedy = hindrances.map(each => "{each.name}=\"{each.needed}\"").join(" ")
  @warn(
    link.reference.site.id,
    link.reference.name,
    "{link.address} is left out, since it inherits {causes}. To publish it, write {remedy} on {place}",
  )
}

// Returns what would hold for a reference if neither it nor its key inherited a hindrance.
fn unhindered_cascade(take written: Piece, link: Link, inherited: Cascade) -> Cascade {
  if link.key?.last() is some(definition) {
    stated = definition.piece.plain_attributes()
    given = definition.place.cascade.unhindered().enter(definition.piece.name, stated)
    written.link_to(link.address, given)
  }

  inherited.unhindered().enter(written.name, written.plain_attributes())
}

fn Resolver.publish_topic(edit self, link: Link, scope: ScopeId) -> List<xml.Node> {
  // One product's text never lands in another's chapter, through any depth of reuse.
  claim uses_only_own_keys(@keys, scope)

  topic = @open(link, scope, wants_map: false) else return []
  nodes = @flatten_content(topic)
  if nodes.is_empty() { [] } else { [xml.pack(nodes)] }
}

fn Resolver.open(edit self, link: Link, scope: ScopeId?, wants_map: Bool) -> Site? {
  claim if result is none { @problems.has_error }

  source = link.reference.site.id
  attribute = link.reference.name
  filters = link.reference.site.context.filters
  element = @library.find(link.address, filters) catch e {
    @reject(source, attribute, e.reason)
    return none
  }

  if @library.is_in_map(element) != wants_map {
    found = if wants_map { "isn't a map" } else { "is a map, and needs format=\"ditamap\"" }
    @reject(source, attribute, "{@library.describe(element)} {found}")
    return none
  }

  target = Target.of_link(element, scope, filters)
  through = if link.key is some(key) { route_through(key.definitions) } else { [] }
  step = Step { source, attribute, target, through }
  @follow(link.reference.site, step)
}
