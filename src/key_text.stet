// An empty element with a keyref shows its key's text, or else the title of the topic that it leads
// to.
part of resolver

// An empty element's use of a key. `titled` is the topic whose title it may fall back on.
type TextUse {
  key: Key,
  usage: KeyTextUsage,
  titled: LinkedTopic?,
  reference: Attribute,
  scope: ScopeId,
}

// What an element shows, and the declarations of the namespaces that this needs.
type KeyText {
  nodes: List<xml.Node>,
  namespaces: List<Attribute>,
  definition_at: Int,  // The position among the key's definitions of the one that gave this.
  is_title: Bool = false,
}

// Resolves a keyref in a topic or in metadata. Returns the key's text, or else its topic's title,
// if the element needs it.
fn Resolver.use_key(edit self, edit piece: Piece, reference: Attribute) -> List<xml.Node>? {
  claim uses_only_own_keys(@keys, (old piece).content.context.scope)
  claim piece.content.context == (old piece).content.context

  // Neither takes the place of the element's own content.
  claim if result is not none {
    any Resolver.is_blank(_, site) returned true { site.id == (old piece).content.id }
  }

  scope = piece.content.context.scope else panic("content is resolved after keys are collected")
  usage = dita.key_text_usage(piece.name)
  purpose: Purpose = if usage is :xref | :link { :pointing } else { :content }
  key = try @apply_key(edit piece, reference, scope, purpose)
  topic = @linked_topic(key)
  if topic is some(linked) {
    @mark_scope(edit piece, key.definitions[linked.owner_at].place.scope)
  }

  if usage == :no_text or not @is_blank(piece.content) { return none }

  titled = if usage.takes_title() and topic?.is_whole == true { topic } else { none }
  use = TextUse { key, usage, titled, reference, scope }
  shown = @text_for(use) catch e {
    @warn(reference.site.id, "keyref", "this is left empty, since {e.reason}")
    return none
  }

  @note_possible_cut(use, shown)
  if shown is some(text) {
    piece.add_missing(@not_in_force(text.namespaces, at: piece.content.id))
    return usage.wrap(text.nodes)
  }

  if titled is not none or @problems.has_runaway { return none }
  if piece.attribute("href") is none {
    @warn(reference.site.id, "keyref", "the key has no text and no href")
  } else if usage == :phrase {
    @warn(reference.site.id, "keyref", "the key has no text, so this is left empty")
  }

  none
}

// Returns a key's text, or else its topic's title. Fails if it's the topic's fault that there's
// none.
fn Resolver.text_for(edit self, use: TextUse) -> KeyText? {
  claim if is_own_key(@keys, use.key, use.scope) { uses_only_own_keys(@keys, use.scope) }

  // An element that turns out to borrow only excluded content gives way to the next. So does a
  // blank one, if there's a title to fall back on.
  var left_out = Set<Id>()
  loop {
    invariant if is_own_key(@keys, use.key, use.scope) { uses_only_own_keys(@keys, use.scope) }
    invariant @problems.has_error or is_nothing_lost()
    invariant if old @problems.has_error or Problems.error called { @problems.has_error }

    source = @find_key_text(use, left_out) else break
    proof keys.encloses_through(@keys, source.step.target.context.scope else use.scope)
    var site = try @follow(use.reference.site, source.step)
    site.set_text_viewpoints(source.viewpoints)
    text = @flatten_holder(site, source.definition_at, skips_blank: use.titled is not none)
    if text is not none { return text }
    left_out.add(site.id)
  }

  // After a runaway, the search for the text may have been cut short.
  if @problems.has_runaway and @has_metadata(use.key) { return none }
  @take_title(use, try use.titled)
}

fn Resolver.has_metadata(self, key: Key) -> Bool {
  key.definitions.any(definition => {
    @library.child_ids(definition.piece.content.id)
      .any(id => @library.element(id).name == "topicmeta")
  })
}

// Returns the content of an element that holds a key's text or a title. Returns none if the filters
// leave that element out, or it's skipped for being blank.
fn Resolver.flatten_holder(
  edit self,
  site: Site,
  definition_at: Int,
  skips_blank: Bool,
) -> KeyText? {
  claim uses_only_own_keys(@keys, site.context.scope)

  // If it borrows a range, only the first element counts, as it would if they were written out.
  parts = @expand(site)
  element = @library.element(site.id)
  var gives_way = parts.first() is some(:excluded(_))
  for part in take parts {
    :piece(holder) = take part else continue
    if not holder.is_like(element, @library) { continue }
    namespaces = holder.attributes.filter(attribute => xml.declares_namespace(attribute.name))
    nodes = @flatten_piece(holder).children

    // After an error, it may be blank only for want of what it borrows.
    if skips_blank and not @problems.has_error and nodes.all(node => node.is_blank()) {
      gives_way = true
      continue
    }

    return KeyText { nodes, namespaces, definition_at }
  }

  if gives_way { none } else { KeyText { nodes: [], namespaces: [], definition_at } }
}

// Returns true if a piece of a range is the same kind of text as the element that borrows it.
fn Piece.is_like(self, borrower: Element, library: Library) -> Bool {
  if @name == borrower.name { return true }
  borrower.parent is some(parent)
    and library.element(parent).name == "keywords"
    and dita.keyword_kind(@name, @plain_attributes())
      == dita.keyword_kind(borrower.name, borrower.attributes)
}

// Who a key's text is for. It has to pass its user's filters, and those of each definition on the
// way to it.
type Audience { filters: Filters, viewpoints: List<Viewpoint> }

fn Resolver.first_audience(self, use: TextUse) -> Audience {
  user = use.reference.site
  Audience { filters: user.context.filters, viewpoints: @viewpoints(user, use.scope) }
}

// Adds the filters of one of a key's definitions to an audience. Returns false if that audience
// excludes it.
fn Resolver.pass_through(edit self, use: TextUse, at: Int, edit audience: Audience) -> Bool {
  definition = use.key.definitions[at]
  name = use.key.name_of(at, use.reference)
  if @excluding_mark(definition, name, edit audience.viewpoints) is not none { return false }
  extended = @library.extended(audience.filters, copy @library.listed(definition.filters()))
  if extended != audience.filters {
    audience.viewpoints.push(Viewpoint {
      filters: definition.filters(),
      scope: definition.place.scope,
    })
  }

  audience.filters = extended
  true
}

fn Resolver.has_excluded_definition(edit self, use: TextUse) -> Bool {
  var audience = @first_audience(use)
  for at in 0..use.key.definitions.size {
    if not @pass_through(use, at, edit audience) { return true }
  }

  false
}

// The step to the element that holds a key's text, the branches that it's for, and the position of
// the definition that has it.
type TextSource { step: Step, viewpoints: List<Viewpoint>, definition_at: Int }

// Keys in a key's text are looked up where it's defined, so that another product's name never takes
// on this product's details.
fn Resolver.find_key_text(edit self, use: TextUse, left_out: Set<Id>) -> TextSource? {
  claim every user: ScopeId {
    if is_own_key(@keys, use.key, user) { uses_only_own_keys(@keys, user) }
  }

  claim if result is some(source) {
    any definition in use.key.definitions {
      source.step.target.context.scope == definition.place.scope
    }
  }

  var audience = @first_audience(use)
  for at, definition in use.key.definitions {
    proof keys.encloses_through(@keys, definition.place.scope)
    if not @pass_through(use, at, edit audience) { break }
    context = Context { scope: definition.place.scope, filters: audience.filters }
    var start = Site { id: definition.piece.content.id, context }
    start.set_text_viewpoints(audience.viewpoints)
    for holder in use.usage.holders {
      found = @find_holder(start, holder.parent_path, holder, left_out) else continue
      step = Step {
        source: use.reference.site.id,
        attribute: "keyref",
        target: Target.of_link(found.element, definition.place.scope, audience.filters),
        through: route_through(use.key.definitions[..at + 1]) + found.lenders,
      }

      return TextSource { step, viewpoints: audience.viewpoints, definition_at: at }
    }
  }

  none
}

// `lenders` is the route of any borrowing on the way to the element.
type FoundHolder { element: Id, lenders: List<Id> = [] }

// Walks down a path such as a/b, and returns the first holder of this kind in an element at its
// end.
fn Resolver.find_holder(
  edit self,
  parent: Site,
  path: Str,
  holder: TextHolder,
  left_out: Set<Id>,
) -> FoundHolder? {
  claim uses_only_own_keys(@keys, parent.context.scope)

  if path.is_empty() {
    return FoundHolder { element: try @child_holder(parent, holder, left_out) }
  }

  (name, rest) = path.cut('/')
  for id in @library.child_ids(parent.id) {
    if @library.element(id).name != name { continue }
    if left_out.has(id) or @library.excludes(id, parent.context.filters) { continue }
    for part in @expand(parent.child(id)) {
      :piece(piece) = part else continue
      found = @find_holder(piece.content, rest else "", holder, left_out) else continue
      return FoundHolder { ..found, lenders: piece.borrowed_route() + found.lenders }
    }
  }

  none
}

// Returns an element's first kept child that's this kind of holder.
fn Resolver.child_holder(edit self, parent: Site, holder: TextHolder, left_out: Set<Id>) -> Id? {
  claim uses_only_own_keys(@keys, parent.context.scope)

  for id in @library.child_ids(parent.id) {
    if holder.keyword_kind is none and @library.element(id).name != holder.name { continue }
    if left_out.has(id) or @library.excludes(id, parent.context.filters) { continue }
    kind = holder.keyword_kind else return id
    if @keyword_kind(parent.child(id)) == kind { return id }
  }

  none
}

// Returns what an element of keywords counts as. If only a class could tell, it may borrow one.
fn Resolver.keyword_kind(edit self, site: Site) -> KeywordKind {
  claim uses_only_own_keys(@keys, site.context.scope)

  element = @library.element(site.id)
  written = dita.keyword_kind(element.name, element.attributes)
  is_known =
    written != :keyword or element.name == "keyword" or element.attribute("class") is not none
  if is_known { return written }
  parts = @expand(site)
  some(:piece(piece)) = parts.first() else return written
  dita.keyword_kind(piece.name, piece.plain_attributes())
}

// Returns none if there's no title for the element to show. Fails if that's the topic's fault.
fn Resolver.take_title(edit self, use: TextUse, linked: LinkedTopic) -> KeyText? {
  claim if is_own_key(@keys, use.key, use.scope) { uses_only_own_keys(@keys, use.scope) }

  user = use.reference.site
  owner = use.key.definitions[linked.owner_at]
  audience = try @title_audience(use, linked)
  id = @locate_titled_topic(linked.address, owner.filters(), user.context.filters)
  scope = title_scope(@keys, use.scope, owner.place.scope)
  var start = Site { id, context: Context { scope, filters: audience.filters } }
  start.set_text_viewpoints(audience.viewpoints)

  // If it borrows a range of topics, only the first has its address.
  parts = @expand(start)
  :piece(topic) = (try parts.first())
    else fail Unresolved { reason: "a filter excludes {@library.describe(id)}" }

  element = @library.element(topic.content.id)
  for child in element.children {
    :element(title) = child else continue
    if not dita.is_title(@library.element(title).name, @library.element(title).attributes) {
      continue
    }

    var target = Target.of_link(title, scope, audience.filters)
    target.context.topic = topic.content.id
    through = route_through(use.key.definitions) + topic.borrowed_route()
    step = Step { source: user.id, attribute: "keyref", target, through }
    var site = try @follow(user, step)
    site.set_text_viewpoints(audience.viewpoints)
    var text = @flatten_holder(site, linked.owner_at, skips_blank: true) else continue
    text.is_title = true

    // A topic often declares namespaces that its title has no use for.
    text.namespaces.retain(each => xml.uses_namespace(text.nodes, each.name))
    return text
  }

  fail Unresolved { reason: "{@library.describe(id)} has no title" }
}

// Returns who a title is for, or none if it would come through an excluded definition. Those past
// the topic's owner only supply the address, and their filters are for other copies.
fn Resolver.title_audience(edit self, use: TextUse, linked: LinkedTopic) -> Audience? {
  first = @first_audience(use)
  var passed = copy first, audience = copy first
  for at in 0..use.key.definitions.size {
    if not @pass_through(use, at, edit passed) { return none }
    if at == linked.owner_at { audience = passed }
  }

  for at, edit viewpoint in audience.viewpoints {
    user_scope = first.viewpoints.get(at)?.scope else use.scope
    viewpoint.scope = title_scope(@keys, user_scope, viewpoint.scope)
  }

  audience
}

// Returns the scope for the keys in a title.
fn title_scope(space: KeySpace, user_scope: ScopeId, owner_scope: ScopeId) -> ScopeId {
  claim result
    == if keys.encloses(space, owner_scope, user_scope) { user_scope } else { owner_scope }

  if space.is_within(user_scope, owner_scope) { user_scope } else { owner_scope }
}

// A key from another branch leads to that branch's copy of the file, whose first kept topic may not
// be the user's.
fn Resolver.locate_titled_topic(
  edit self,
  address: Str,
  owner_filters: Filters,
  user_filters: Filters,
) -> Id {
  is_in_branch = @library.has_all(user_filters, owner_filters)
  @library.locate_topic(address, if is_in_branch { user_filters } else { owner_filters })
}
