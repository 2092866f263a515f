// An empty element whose key gives no text shows the title of the topic that it leads to.
part of resolver

// Returns the scope for the keys in a title, given its user's and its definition's.
fn title_scope(space: KeySpace, user: ScopeId, home: ScopeId) -> ScopeId {
  claim result == if keys.encloses(space, home, user) { user } else { home }

  if space.is_within(user, home) { user } else { home }
}

// Returns who a title is for, or none if it would come through an excluded definition. Those past
// its home only supply the address, and their filters are for other copies.
fn Resolver.title_audience(
  edit self,
  key: Key,
  home: Int,
  reference: Attribute,
  scope: ScopeId,
) -> Audience? {
  start = @audience(reference.site, scope)
  var passed = copy start, audience = copy start
  for at, definition in key.definitions {
    if not @pass_through(definition, key.name_of(at, reference), edit passed) { return none }
    if at == home { audience = passed }
  }

  for at, edit viewpoint in audience.viewpoints {
    viewpoint.scope =
      title_scope(@keys, start.viewpoints.get(at)?.scope else scope, viewpoint.scope)
  }

  audience
}

// Returns the topic that a key leads to. A key from another branch leads to that branch's copy of
// the file, whose first kept topic may not be the user's.
fn Resolver.find_key_topic(edit self, address: Str, home: Filters, user: Filters) -> Id {
  @library.find_optional_topic(address, if @library.has_all(user, home) { user } else { home })
}

// Returns none if there's no title for the element to show. Fails if that's the topic's fault.
fn Resolver.take_title(
  edit self,
  edit user: Piece,
  key: Key,
  linked: LinkedTopic,
  reference: Attribute,
  scope: ScopeId,
) -> List<xml.Node>? {
  claim if is_own_key(@keys, key, scope) { uses_only_own_keys(@keys, scope) }
  claim user.content.context == (old user).content.context

  home = key.definitions[linked.home]
  audience = try @title_audience(key, linked.home, reference, scope)
  id = @find_key_topic(linked.address, home.filters(), reference.site.context.filters)
  inner_scope = title_scope(@keys, scope, home.place.scope)
  var start = Site { id, context: Context { scope: inner_scope, filters: audience.filters } }
  start.set_text_viewpoints(audience.viewpoints)

  // If it borrows a range of topics, only the first has its address.
  parts = @expand(start)
  :piece(topic) = (try parts.first())
    else fail Unresolved { reason: "a filter excludes {@library.describe(id)}" }

  lenders = if topic.borrowed_through.is_empty() { [] } else { topic.route() }
  element = @library.element(topic.content.id)
  for child in element.children {
    :element(title) = child else continue
    if not dita.is_title(@library.element(title).name, @library.element(title).attributes) {
      continue
    }

    var target = Target.of_link(title, inner_scope, audience.filters)
    target.context.topic = topic.content.id
    through = route_through(key.definitions) + lenders
    step = Step { source: reference.site.id, attribute: "keyref", target, through }
    var site = try @follow(reference.site, step)
    site.set_text_viewpoints(audience.viewpoints)

    // A topic often declares namespaces that its title has no use for.
    var declared = copy user
    text = @flatten_key_text(site, edit declared, skips_blank: true) else continue
    user.add_missing(declared.attributes.filter(each => xml.uses_namespace(text, each.name)))
    return text
  }

  fail Unresolved { reason: "{@library.describe(id)} has no title" }
}
