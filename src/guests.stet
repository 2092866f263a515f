// A keydef whose href is a map brings that map's definitions into its own scope. We call those
// guests. They reach every scope inside that one, and beat its definitions. So if the map is one
// product's, DITA's rules would put that product's text in the others' chapters. We refuse that.
part of resolver

// A definition is known here by its route, which is the same in each copy of its map, whichever
// path names that.
type Originals = List<Original>

type Guests {
  chapter: ScopeId? = none,  // The scope that's being published. A guest's own map has none.
  // Where each definition stands other than as a guest.
  homes: Map<Originals, Set<ScopeId>> = Map(),
  // Where each beat one that's reached through a key.
  ousted: Map<Originals, Set<ScopeId>> = Map(),
  // Where the manual includes each map, or each branch that has an id, and where any part of a map.
  wholes: Map<Original, Set<ScopeId>> = Map(),
  parts: Map<Original, Set<ScopeId>> = Map(),
  first_uses: Map<GuestUse, Mention> = Map(),
}

// A map or a branch that a keydef names, the whole of that map, and the map that has the keydef.
type NamedMap { id: Original, whole: Original, named_in: Original }

fn NamedMap.of(id: Id, keydef: Id, library: Library) -> NamedMap {
  NamedMap {
    id: library.original(id),
    whole: map_of(id, library),
    named_in: map_of(keydef, library),
  }
}

// A definition has a host exactly if it's a guest.
fn Definition.host(self) -> ScopeId? { @place.arrival.host }

fn Definition.named_maps(self) -> [NamedMap] { @place.arrival.named_maps }

fn map_of(id: Id, library: Library) -> Original { library.original(library.container(id)) }

// A chapter needed a key, which was looked up from `scope`, and a guest won.
type GuestUse { name: Text, scope: ScopeId, chapter: ScopeId }
type Mention { source: Id, attribute: Text, guest: Frozen<Definition> }

fn Guests.enter(edit self, place: Place) {
  @chapter = if place.arrival.host is none { place.scope } else { none }
}

fn Guests.note_definition(edit self, definition: Originals, place: Place) {
  if place.arrival.host is none { @homes.get_or_insert(definition, Set()).add(place.scope) }
}

fn Guests.note_inclusion(edit self, piece: Piece, place: Place, library: Library) {
  if place.arrival.host is not none { return }
  id = piece.content.id
  element = library.element(id)
  if element.kind == :map or element.attribute("id") is not none {
    @wholes.get_or_insert(library.original(id), Set()).add(place.scope)
  }

  // Any other element is inside one of these, and so adds no scope that's outside theirs.
  if piece.is_addressed() {
    @parts.get_or_insert(map_of(id, library), Set()).add(place.scope)
  }
}

fn Guests.note_late_rival(edit self, winner: Definition, rival: Place) {
  if winner.host() is not none and rival.arrival.host is none {
    @ousted.get_or_insert(winner.originals, Set()).add(rival.scope)
  }
}

fn Guests.note_uses(edit self, key: Key, reference: Attribute, scope: ScopeId, space: KeySpace) {
  chapter = @chapter else return
  for at, guest in key.definitions {
    if guest.host() is none { continue }
    asked_in = if at == 0 { scope } else { key.definitions[at - 1].place.scope }

    // From inside that scope the chapter sees the same winner, and its own definitions too.
    seen_from = if space.is_within(chapter, asked_in) { chapter } else { asked_in }
    use = GuestUse { name: key.name_of(at, reference), scope: seen_from, chapter }
    mention = Mention { source: reference.site.id, attribute: reference.name, guest }
    _ = @first_uses.get_or_insert(use, mention)
  }
}

// The manual puts a map this many levels out from each of these scopes.
type Inclusion { scopes: read Set<ScopeId>, levels: Int = 0 }

fn Inclusion.any(self, space: KeySpace, test: fn(ScopeId) -> Bool) -> Bool {
  @scopes.any(scope => test(space.ancestor(scope, @levels)))
}

fn Inclusion.is_around(self, chapter: ScopeId, space: KeySpace) -> Bool {
  // Thousands of scopes may share a map, so the usual case isn't searched for.
  @scopes.has(chapter) or @any(space, home => space.is_within(chapter, home))
}

// Returns where the manual puts a guest's map, going by where else the definition stands.
fn Guests.homes_of(self, guest: Definition, space: KeySpace) -> Inclusion? {
  from self

  // A key in one of its map's own scopes is known, by a qualified name, wherever that map is put.
  levels = space.depth(guest.place.scope) - space.depth(try guest.host())
  Inclusion { scopes: try @homes.get(guest.originals), levels }
}

// Returns where the manual includes the maps that brought a guest. That's nowhere if they're named
// only for their keys, or if the definition isn't a guest.
fn Guests.inclusions(self, guest: Definition, space: KeySpace) -> List<Inclusion> {
  from self

  var found = List<Inclusion>()
  homes = @homes_of(guest, space)
  if homes is some(inclusion) { found.push(inclusion) }
  for map in guest.named_maps() {
    if @wholes.get(map.id) is some(scopes) {
      found.push(Inclusion { scopes })
    } else if homes is none and @parts.get(map.id) is some(scopes) {
      // The manual may take just a product's chapters from its map, and leave the keys to the
      // keydef.
      found.push(Inclusion { scopes })
    }
  }

  found
}

// Returns true if a guest came from a map that the manual includes, but not around this chapter.
fn Guests.is_foreign(self, guest: Definition, chapter: ScopeId, space: KeySpace) -> Bool {
  @inclusions(guest, space).any(inclusion => not inclusion.is_around(chapter, space))
}

// Returns true if a definition that a guest beats is the chapter's own.
fn Guests.is_own(
  self,
  rival: Definition,
  guest: Definition,
  chapter: ScopeId,
  space: KeySpace,
) -> Bool {
  if rival.host() is none { return true }
  inclusions = @inclusions(rival, space)
  if not inclusions.is_empty() {
    return inclusions.all(each => each.is_around(chapter, space))
  }

  // A map that's named only for its keys is a product's own, unless it's named beside the guest's.
  rival.host() != guest.host() or rival.named_maps()[0].named_in != guest.named_maps()[0].named_in
}

// Returns true if a guest is out of place in a chapter, whatever else could have won there.
fn Guests.is_intruder(self, guest: Definition, chapter: ScopeId, space: KeySpace) -> Bool {
  host = guest.host() else return false

  // From outside its host, a guest is reached only by naming that scope.
  if not space.is_within(chapter, host) { return false }
  homes = @homes_of(guest, space)
  if homes?.is_around(chapter, space) == true { return false }

  ousted = @ousted.get(guest.originals)?.keys() else []
  ousted.any(scope => space.is_within(chapter, scope))
    or (chapter != host and homes?.any(space, home => space.is_within(home, host)) == true)
}

// Returns the chapter's own definition that would win, if this guest didn't.
fn Resolver.displaced(
  self,
  use: GuestUse,
  guest: Definition,
  edit space: KeySpace,
) -> keys.Winner? {
  winner = try space.look_up_among(use.scope, use.name, binding => {
    @guests.is_own(@definitions[binding.definition], guest, use.chapter, @keys)
  })

  rival = @definitions[winner.binding.definition]
  if rival.originals == guest.originals { none } else { winner }
}

// Returns true if moving a guest's keydef isn't enough. Either the chapter's product has no scope
// that sets it apart from that keydef, or its own definition would go on to win in the guest's.
fn Resolver.needs_keyscope(self, guest: Definition, chapter: ScopeId, own: keys.Winner?) -> Bool {
  if guest.host() == chapter { return true }
  winner = own else return false
  definition = @definitions[winner.binding.definition]
  @guests.inclusions(guest, @keys).any(inclusion => inclusion.any(@keys, home => {
    @keys.is_within(home, winner.scope) and not @guests.is_foreign(definition, home, @keys)
  }))
}

// Returns true if a guest came from a map with chapters, which only excluded references include.
// That's another product's, even if they're around this one.
fn Resolver.is_left_out(self, guest: Definition, survey: Survey) -> Bool {
  @guests.inclusions(guest, @keys).is_empty()
    and guest.named_maps().any(map => survey.maps_with_chapters.has(map.whole))
}

// Returns why a use of a guest is refused, if it is.
fn Resolver.intrusion(
  self,
  use: GuestUse,
  guest: Definition,
  edit space: KeySpace,
  is_left_out: Bool = false,
) -> Text? {
  is_foreign = is_left_out or @guests.is_foreign(guest, use.chapter, @keys)
  own = if is_foreign { @displaced(use, guest, edit space) } else { none }
  if own is none and not @guests.is_intruder(guest, use.chapter, @keys) { return none }

  var reason =
    "{@describe_scope(use.chapter)} would get another map's {@library.describe(guest.id)}. "
      + "Move the keydef that names that map into its own scope, or use the map only by href"
  if @needs_keyscope(guest, use.chapter, own) {
    reason.add(", and also give the other product a keyscope")
  }

  reason
}

// A use has to pass both with and without the excluded references, so that they never lift a
// refusal.
fn Resolver.refusal(
  self,
  use: GuestUse,
  guest: Definition,
  survey: Survey?,
  edit space: KeySpace,
) -> Text? {
  surveyed = survey else return @intrusion(use, guest, edit space)
  with_excluded = surveyed.resolver.intrusion(use, guest, edit space)
  if with_excluded is not none { return with_excluded }
  @intrusion(use, guest, edit space, is_left_out: @is_left_out(guest, surveyed))
}

// This has to come last, since a definition's home may be later in the manual than its use.
fn Resolver.reject_intruders(edit self, survey: Survey?) {
  if @guests.first_uses.is_empty() { return }
  var space = copy @keys
  for use, mention in copy @guests.first_uses {
    reason = @refusal(use, mention.guest, survey, edit space) else continue
    @reject(mention.source, mention.attribute, reason)
  }
}
