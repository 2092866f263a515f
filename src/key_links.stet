// The address that a key gives a link, and which published copy of a topic that link means.
part of resolver

// Replaces an element's keyref with the key's address, and returns the key. If that isn't defined,
// the element keeps its own href and text.
fn Resolver.apply_key(
  edit self,
  edit piece: Piece,
  reference: Attribute,
  scope: ScopeId,
  purpose: Purpose,
) -> Key? {
  {
    key = @look_up(reference, scope, purpose) else {
      @warn(reference.site.id, "keyref", @undefined_key(scope))
      return none
    }

    piece.link_to(@key_address(key, reference), key.last().place.cascade)
    key
  } catch e {
    match e {
      Unresolved(failure) => @reject(reference.site.id, "keyref", failure.reason)
      Cycle(cycle) => @problems.cycle(cycle, @library)
    }

    none
  }
}

fn Resolver.key_address(edit self, key: Key, reference: Attribute) -> Text? {
  claim if succeeds { is_nothing_lost() }

  // A link into another manual never stops this one.
  claim if key.last().piece.attribute("href") is some(href)
      and key.last().place.cascade.is_elsewhere(href.value) {
    succeeds and Problems.error never called
  }

  href = (try key.last().piece.attribute("href")).value
  member = key.member else return href
  cascade = key.last().place.cascade
  filters = reference.site.context.filters
  if not cascade.is_elsewhere(href) {
    container = @library.find_container(href, member, filters)
    return @member_address(href, container, member)
  }

  if cascade.topic_id(href) is some(topic_id) { return "{href.cut('#').0}#{topic_id}/{member}" }
  {
    container = @library.locate_container(href, member, filters)
    @member_address(href, container, member)
  } catch e {
    @warn(reference.site.id, "keyref", "the link won't reach the element: {e.reason}")
    href
  }
}

// Returns the address of an element in the topic or the map that an href led to.
fn Resolver.member_address(self, href: Str, container: Id, member: Str) -> Text {
  element = @library.element(container)
  file = href.cut('#').0
  if element.kind == :map { return "{file}#{member}" }
  topic_id = element.attribute("id") else fail Unresolved { reason: "{file}'s topic has no id" }
  "{file}#{topic_id}/{member}"
}

fn Piece.link_to(edit self, address: Text?, definition: Cascade) {
  @remove("keyref")
  if @attribute("href") is not none {
    // These describe the fallback, which isn't needed.
    for name in ["href", "scope", "format"] { @remove(name) }
  }

  @set("href", address else return)
  if definition.scope is some(scope) { @set("scope", scope) }
  if definition.format is some(format) { @set("format", format) }
}

// A local topic that a key leads to, or into. The copy that's meant belongs to one of the key's
// definitions, its owner, which is at `owner_at` among them.
type LinkedTopic { address: Text, is_whole: Bool, owner_at: Int }

// The owner is the first definition that publishes the topic, or else the one with the address.
fn Resolver.linked_topic(edit self, key: Key) -> LinkedTopic? {
  last = key.last()
  address = (try last.piece.attribute("href")).value
  is_whole = key.member is none and not uri.names_member(address)
  last_at = key.definitions.size - 1
  for at, alias in key.definitions[..last_at] {
    if @publishes(alias, address, last.place.cascade) {
      return LinkedTopic { address, is_whole, owner_at: at }
    }
  }

  if not last.place.cascade.is_topic(address) { return none }
  LinkedTopic { address, is_whole, owner_at: last_at }
}

// Returns true if a definition publishes the topic that its keyref gives it, with this cascade.
fn Resolver.publishes(edit self, alias: Definition, address: Str, given: Cascade) -> Bool {
  if alias.place.purpose() == :pointing { return false }
  var piece = alias.piece
  piece.link_to(address, given)
  cascade = alias.inherited.enter(piece.name, piece.plain_attributes())
  if cascade.role(address) != :topic { return false }

  // If the topic can't be found, publishing it reports that.
  topic = @library.locate_topic(address, alias.filters()) catch _ { return true }
  not @library.excludes(topic, alias.filters())
}

// A topic can be in the output several times, and this attribute tells the copies apart.
fn Resolver.mark_scope(self, edit piece: Piece, scope: ScopeId) {
  if scope != keys.root_scope { piece.set("resolved-keyscope", @keys.label(scope)) }
}
