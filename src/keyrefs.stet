// References to keys.
part of resolver

// What a key reference such as "warnings/hot" leads to.
type Key {
  // The winning definition, and then each that the one before it passes on to by its own keyref.
  definitions: List<Frozen<Definition>>,
  member: Text?,  // The id after the slash.
}

// True if all of a key's definitions are in this scope or in those around it.
spec fn is_own_key(space: KeySpace, key: Key, scope: ScopeId) -> Bool {
  every definition in key.definitions { keys.encloses(space, definition.place.scope, scope) }
}

// True if a key with a dot in its name was asked for, which is how a writer names another scope.
spec fn is_scope_named() -> Bool {
  any KeySpace.look_up(_, _, name) returned _ { name.has('.') }
}

// True if no key so far has come from another product's scope, unless the writer named a scope.
spec fn uses_only_own_keys(space: KeySpace, scope: ScopeId?) -> Bool {
  is_scope_named()
    or every Resolver.look_up(_, _, _, _) returned found {
      if found is some(key) { scope is some(own) and is_own_key(space, key, own) }
    }
}

// Returns the definition that has the key's address, if any has.
fn Key.last(self) -> Frozen<Definition> { @definitions[@definitions.size - 1] }

// Returns the name by which one of the definitions was asked for.
fn Key.name_of(self, at: Int, reference: Attribute) -> Str {
  if at == 0 { return split_keyref(reference.value).0 }
  keyref = @definitions[at - 1].piece.attribute("keyref") else panic("this led to the next")
  split_keyref(keyref.value).0
}

fn route_through(definitions: [Frozen<Definition>]) -> List<Id> {
  definitions.flat_map(definition => definition.piece.route())
}

// Returns the key's name, and the id after the slash.
fn split_keyref(keyref: Str) -> (Str, Str?) { keyref.trim().cut('/') }

// Returns none if the key isn't defined.
fn Resolver.look_up(edit self, reference: Attribute, scope: ScopeId, purpose: Purpose) -> Key? {
  claim if succeeds { is_nothing_lost() }
  claim if succeeds and result is some(key) { is_scope_named() or is_own_key(@keys, key, scope) }

  found = @chase_key(reference, scope, :start) catch TooDeep(_) {
    fail Unresolved { reason: "more than {max_nesting} keys are defined by one another" }
  }

  key = try found
  @check_definitions(key, reference, scope, purpose)
  @guests.note_uses(key, reference, scope, @keys)
  key
}

fn Resolver.chase_key(self, reference: Attribute, scope: ScopeId, trail: Trail) -> Key? {
  max_depth max_nesting
  claim if succeeds { Trail.follow never failed }
  claim if succeeds and result is some(key) { is_scope_named() or is_own_key(@keys, key, scope) }

  (name, member) = split_keyref(reference.value)
  definition = @definitions[(try @keys.look_up(scope, name)).binding.definition]
  home = definition.place.scope
  proof keys.encloses_through(@keys, home)
  target = Target { element: definition.id, context: Context { scope: home } }
  through = definition.piece.route().filter(id => id != definition.id)
  step = Step { source: reference.site.id, attribute: reference.name, target, through }
  longer = trail.follow(step)

  if definition.piece.attribute("keyref") is some(next)
      and @chase_key(next, home, longer) is some(key) {
    return Key { definitions: [definition] + key.definitions, member: member else key.member }
  }

  Key { definitions: [definition], member }
}

fn Resolver.undefined_key(self, scope: ScopeId) -> Text {
  "the key isn't defined in {@describe_scope(scope)}"
}

fn Resolver.describe_scope(self, scope: ScopeId) -> Text {
  if scope == keys.root_scope { "the root scope" } else { "the scope {@keys.label(scope)}" }
}

fn Resolver.find_key_content(edit self, key: Key, filters: Filters) -> Id {
  claim if succeeds { is_nothing_lost() }

  definition = key.last()
  href = definition.piece.attribute("href") else fail Unresolved {
    reason: "the key's definition, {@library.describe(definition.id)}, has no href",
  }

  name = key.member else return @library.first_topic(@library.find(href.value, filters), filters)
  @library.member(@find_container(href.value, name, filters), name, filters)
}

// Returns the topic or the map that a key's href gives for the id after its slash.
fn Resolver.find_container(edit self, href: Str, member: Str, filters: Filters) -> Id {
  claim if succeeds { is_nothing_lost() }

  found = @library.find(href, filters)
  topic = @library.first_topic(found, filters)
  if filters is none { return @library.container(topic) }
  @library.container_for(member, topic, @library.first_topic(found, none))
}

// Replaces an element's keyref with the key's address, and returns the key. If that isn't defined,
// the element keeps its own href and text.
fn Resolver.apply_key(
  edit self,
  edit piece: Piece,
  reference: Attribute,
  scope: ScopeId,
  purpose: Purpose,
) -> Key? {
  {
    key = @look_up(reference, scope, purpose) else {
      @warn(reference.site.id, "keyref", @undefined_key(scope))
      return none
    }

    piece.link_to(@key_address(key, reference), key.last().place.cascade)
    key
  } catch e {
    match e {
      Unresolved(failure) => @reject(reference.site.id, "keyref", failure.reason)
      Cycle(cycle) => @problems.cycle(cycle, @library)
    }

    none
  }
}

fn Resolver.key_address(edit self, key: Key, reference: Attribute) -> Text? {
  claim if succeeds { is_nothing_lost() }

  // A link into another manual never stops this one.
  claim if key.last().piece.attribute("href") is some(href)
      and key.last().place.cascade.is_elsewhere(href.value) {
    succeeds and Problems.error never called
  }

  href = (try key.last().piece.attribute("href")).value
  member = key.member else return href
  cascade = key.last().place.cascade
  filters = reference.site.context.filters
  if not cascade.is_elsewhere(href) {
    container = @find_container(href, member, filters)
    return @member_address(href, container, member)
  }

  if cascade.topic_id(href) is some(topic_id) { return "{href.cut('#').0}#{topic_id}/{member}" }
  {
    container = @library.find_optional_container(href, member, filters)
    @member_address(href, container, member)
  } catch e {
    @warn(reference.site.id, "keyref", "the link won't reach the element: {e.reason}")
    href
  }
}

// Returns the address of an element in the topic or the map that an href led to.
fn Resolver.member_address(self, href: Str, container: Id, member: Str) -> Text {
  element = @library.element(container)
  file = href.cut('#').0
  if element.kind == :map { return "{file}#{member}" }
  topic_id = element.attribute("id") else fail Unresolved { reason: "{file}'s topic has no id" }
  "{file}#{topic_id}/{member}"
}

fn Piece.link_to(edit self, address: Text?, definition: Cascade) {
  @remove("keyref")
  if @attribute("href") is not none {
    // These describe the fallback, which isn't needed.
    for name in ["href", "scope", "format"] { @remove(name) }
  }

  @set("href", address else return)
  if definition.scope is some(scope) { @set("scope", scope) }
  if definition.format is some(format) { @set("format", format) }
}

// A local topic that a key leads to, or into. The copy that's meant belongs to the definition at
// `home` among the key's.
type LinkedTopic { address: Text, is_whole: Bool, home: Int }

// The home is the first definition that publishes the topic, or else the one with the address.
fn Resolver.linked_topic(edit self, key: Key) -> LinkedTopic? {
  last = key.last()
  address = (try last.piece.attribute("href")).value
  is_whole = key.member is none and not uri.names_member(address)
  last_at = key.definitions.size - 1
  for home, alias in key.definitions[..last_at] {
    if @publishes(alias, address, last.place.cascade) {
      return LinkedTopic { address, is_whole, home }
    }
  }

  if not last.place.cascade.is_topic(address) { return none }
  LinkedTopic { address, is_whole, home: last_at }
}

// Returns true if a definition publishes the topic that its keyref gives it, with this cascade.
fn Resolver.publishes(edit self, alias: Definition, address: Str, given: Cascade) -> Bool {
  if alias.place.purpose() == :pointing { return false }
  var piece = alias.piece
  piece.link_to(address, given)
  cascade = alias.inherited.enter(piece.name, piece.plain_attributes())
  if cascade.role(address) != :topic { return false }

  // If the topic can't be found, publishing it reports that.
  topic = @library.find_optional_topic(address, alias.filters()) catch _ { return true }
  not @library.excludes(topic, alias.filters())
}

// Resolves a keyref in a topic or in metadata. Returns the key's text, or else its topic's title,
// if the element needs it.
fn Resolver.use_key(edit self, edit piece: Piece, reference: Attribute) -> List<xml.Node>? {
  claim uses_only_own_keys(@keys, (old piece).content.context.scope)
  claim piece.content.context == (old piece).content.context

  // Neither takes the place of the element's own content.
  claim if result is not none {
    any Resolver.is_blank(_, site) returned true { site.id == (old piece).content.id }
  }

  scope = piece.content.context.scope else panic("content is resolved after keys are collected")
  usage = dita.key_text_usage(piece.name)
  purpose: Purpose = if usage is :xref | :link { :pointing } else { :content }
  key = try @apply_key(edit piece, reference, scope, purpose)
  topic = @linked_topic(key)
  if topic is some(linked) {
    @mark_scope(edit piece, key.definitions[linked.home].place.scope)
  }

  if usage == :no_text or not @is_blank(piece.content) { return none }

  titled = if usage.takes_title() and topic?.is_whole == true { topic } else { none }
  use = TextUse { key, usage, titled, reference, scope }
  shown = @text_for(edit piece, use) catch e {
    @warn(reference.site.id, "keyref", "this is left empty, since {e.reason}")
    return none
  }

  @note_excerpt(use, shown)
  if shown is some(text) { return usage.wrap(text.nodes) }
  if titled is not none or @problems.has_runaway { return none }
  if piece.attribute("href") is none {
    @warn(reference.site.id, "keyref", "the key has no text and no href")
  } else if usage == :phrase {
    @warn(reference.site.id, "keyref", "the key has no text, so this is left empty")
  }

  none
}

// An empty element's use of a key. `titled` is the topic whose title it may fall back on.
type TextUse {
  key: Key,
  usage: KeyTextUsage,
  titled: LinkedTopic?,
  reference: Attribute,
  scope: ScopeId,
}

// `source` is the position among the key's definitions of the one that gave this.
type KeyText { nodes: List<xml.Node>, source: Int, is_title: Bool = false }

// Returns a key's text, or else its topic's title. Fails if it's the topic's fault that there's
// none.
fn Resolver.text_for(edit self, edit user: Piece, use: TextUse) -> KeyText? {
  claim if is_own_key(@keys, use.key, use.scope) { uses_only_own_keys(@keys, use.scope) }
  claim user.content.context == (old user).content.context

  TextUse { key, usage, titled, reference, scope } = use

  // An element that turns out to borrow only excluded content gives way to the next. So does a
  // blank one, if there's a title to fall back on.
  var left_out = Set<Id>()
  loop {
    invariant if is_own_key(@keys, key, scope) { uses_only_own_keys(@keys, scope) }
    invariant @problems.has_error or is_nothing_lost()
    invariant if old @problems.has_error or Problems.error called { @problems.has_error }

    (step, viewpoints, source) = @find_key_text(key, usage, reference, scope, left_out) else break
    proof keys.encloses_through(@keys, step.target.context.scope else scope)
    var site = try @follow(reference.site, step)
    site.set_text_viewpoints(viewpoints)
    if @flatten_key_text(site, edit user, skips_blank: titled is not none) is some(nodes) {
      return KeyText { nodes, source }
    }

    left_out.add(site.id)
  }

  // After a runaway, the search for the text may have been cut short.
  if @problems.has_runaway and @has_metadata(key) { return none }
  linked = try titled
  nodes = try @take_title(edit user, key, linked, reference, scope)
  KeyText { nodes, source: linked.home, is_title: true }
}

fn Resolver.has_metadata(self, key: Key) -> Bool {
  key.definitions.any(definition => {
    @library.child_ids(definition.piece.content.id)
      .any(id => @library.element(id).name == "topicmeta")
  })
}

// Returns none if the filters leave this element out, or it's skipped for being blank.
fn Resolver.flatten_key_text(
  edit self,
  site: Site,
  edit user: Piece,
  skips_blank: Bool,
) -> List<xml.Node>? {
  claim uses_only_own_keys(@keys, site.context.scope)
  claim user.content.context == (old user).content.context

  // If it borrows a range, only the first element counts, as it would if they were written out.
  parts = @expand(site)
  element = @library.element(site.id)
  var gives_way = parts.first() is some(:excluded(_))
  for part in take parts {
    :piece(holder) = take part else continue
    if not holder.is_like(element, @library) { continue }
    namespaces = holder.attributes.filter(attribute => xml.declares_namespace(attribute.name))
    text = @flatten_piece(holder).children

    // After an error, it may be blank only for want of what it borrows.
    if skips_blank and not @problems.has_error and text.all(node => node.is_blank()) {
      gives_way = true
      continue
    }

    user.add_missing(@not_in_force(namespaces, at: user.content.id))
    return text
  }

  if gives_way { none } else { [] }
}

// Returns true if a piece of a range is the same kind of text as the element that borrows it.
fn Piece.is_like(self, borrower: Element, library: Library) -> Bool {
  if @name == borrower.name { return true }
  borrower.parent is some(parent)
    and library.element(parent).name == "keywords"
    and dita.keyword_kind(@name, @plain_attributes())
      == dita.keyword_kind(borrower.name, borrower.attributes)
}

// Who a key's text is for. It has to pass its user's filters, and those of each definition on the
// way to it.
type Audience { filters: Filters, viewpoints: List<Viewpoint> }

fn Resolver.audience(self, user: Site, scope: ScopeId) -> Audience {
  Audience { filters: user.context.filters, viewpoints: @viewpoints(user, scope) }
}

// Adds a definition's filters to an audience. Returns false if that audience excludes it.
fn Resolver.pass_through(
  edit self,
  definition: Definition,
  name: Str,
  edit audience: Audience,
) -> Bool {
  if @exclusion(definition, name, edit audience.viewpoints) is not none { return false }
  extended = @library.extended(audience.filters, copy @library.listed(definition.filters()))
  if extended != audience.filters {
    audience.viewpoints.push(Viewpoint {
      filters: definition.filters(),
      scope: definition.place.scope,
    })
  }

  audience.filters = extended
  true
}

// Returns the step to the element that holds a key's text, the branches that it's for, and which
// definition has it. Keys in that text are looked up where it's defined, so that another product's
// name never takes on this product's details.
fn Resolver.find_key_text(
  edit self,
  key: Key,
  usage: KeyTextUsage,
  reference: Attribute,
  scope: ScopeId,
  left_out: Set<Id>,
) -> (Step, List<Viewpoint>, Int)? {
  claim every user: ScopeId {
    if is_own_key(@keys, key, user) { uses_only_own_keys(@keys, user) }
  }

  claim if result is some((step, _, _)) {
    any definition in key.definitions { step.target.context.scope == definition.place.scope }
  }

  var audience = @audience(reference.site, scope)
  for at, definition in key.definitions {
    proof keys.encloses_through(@keys, definition.place.scope)
    if not @pass_through(definition, key.name_of(at, reference), edit audience) { break }
    context = Context { scope: definition.place.scope, filters: audience.filters }
    var start = Site { id: definition.piece.content.id, context }
    start.set_text_viewpoints(audience.viewpoints)
    for path in usage.sources.words() {
      (element, lenders) = @descendant(start, "topicmeta/{path}", left_out) else continue
      step = Step {
        source: reference.site.id,
        attribute: "keyref",
        target: Target.of_link(element, definition.place.scope, audience.filters),
        through: route_through(key.definitions[..at + 1]) + lenders,
      }

      return (step, audience.viewpoints, at)
    }
  }

  none
}

// Returns the first kept element at a path such as a/b/c, and the route of any borrowing on the
// way.
fn Resolver.descendant(edit self, parent: Site, path: Str, left_out: Set<Id>) -> (Id, List<Id>)? {
  claim uses_only_own_keys(@keys, parent.context.scope)

  (name, rest) = path.cut('/')
  for id in @library.child_ids(parent.id) {
    if name is not "keyword" | "term" and @library.element(id).name != name { continue }
    if left_out.has(id) or @library.excludes(id, parent.context.filters) { continue }
    if name is "keyword" | "term" and @keyword_kind(parent.child(id)) != name { continue }
    below = rest else return (id, [])
    for part in @expand(parent.child(id)) {
      :piece(piece) = part else continue
      (found, lenders) = @descendant(piece.content, below, left_out) else continue
      return (
        found,
        if piece.borrowed_through.is_empty() { lenders } else { piece.route() + lenders },
      )
    }
  }

  none
}

// Returns what an element of keywords counts as. If only a class could tell, it may borrow one.
fn Resolver.keyword_kind(edit self, site: Site) -> Text {
  claim uses_only_own_keys(@keys, site.context.scope)

  element = @library.element(site.id)
  written = dita.keyword_kind(element.name, element.attributes)
  is_known =
    written != "keyword" or element.name == "keyword" or element.attribute("class") is not none
  if is_known { return written }
  parts = @expand(site)
  some(:piece(piece)) = parts.first() else return written
  dita.keyword_kind(piece.name, piece.plain_attributes())
}
