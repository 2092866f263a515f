// A keydef whose href is a map brings that map's definitions into its own scope. We call those
// guests. They reach every scope inside that one, and beat its definitions. So if the map is one
// product's, DITA's rules would put that product's text in the others' chapters. We refuse that.
part of resolver

// A definition is known here by its route, which is the same in each copy of its map.
type Guests {
  chapter: ScopeId? = none,  // The scope that's being published. A guest's own map has none.
  // Where each definition stands other than as a guest.
  homes: Map<List<Id>, Set<ScopeId>> = Map(),
  ousted: Map<List<Id>, Set<ScopeId>> = Map(),  // Where each beat one that's reached through a key.
  first_uses: Map<GuestUse, Mention> = Map(),
}

// `scope` is the definition's own, which is inside its host if its map has scopes.
type GuestUse { route: List<Id>, scope: ScopeId, host: ScopeId, chapter: ScopeId }
type Mention { source: Id, attribute: Text, definition: Id }

fn Guests.enter(edit self, place: Place) {
  @chapter = if place.host is none { place.scope } else { none }
}

fn Guests.note_definition(edit self, piece: Piece, place: Place) {
  if place.host is none { @homes.get_or_insert(piece.route(), Set()).add(place.scope) }
}

fn Guests.note_late_rival(edit self, winner: Definition, rival: Place) {
  if winner.place.host is not none and rival.host is none {
    @ousted.get_or_insert(winner.piece.route(), Set()).add(rival.scope)
  }
}

fn Guests.note_use(edit self, definition: Definition, reference: Attribute) {
  host = definition.place.host else return
  chapter = @chapter else return
  use = GuestUse { route: definition.piece.route(), scope: definition.place.scope, host, chapter }
  mention = Mention {
    source: reference.site.id,
    attribute: reference.name,
    definition: definition.id,
  }

  _ = @first_uses.get_or_insert(use, mention)
}

// Returns true if a chapter got a definition that was meant for another.
fn Guests.is_intruder(self, use: GuestUse, space: KeySpace) -> Bool {
  // From outside its host, a guest is reached only by naming that scope.
  if not space.is_within(use.chapter, use.host) { return false }

  // A key in one of its map's own scopes is known, by a qualified name, wherever that map is put.
  levels = space.depth(use.scope) - space.depth(use.host)
  homes = (@homes.get(use.route)?.keys() else []).map(home => space.ancestor(home, levels))
  if homes.any(home => space.is_within(use.chapter, home)) { return false }

  ousted = @ousted.get(use.route)?.keys() else []
  ousted.any(scope => space.is_within(use.chapter, scope))
    or (use.chapter != use.host and homes.any(home => space.is_within(home, use.host)))
}

// This has to come last, since a definition's home may be later in the manual than its use.
fn Resolver.reject_intruders(edit self) {
  for use, mention in copy @guests.first_uses {
    if not @guests.is_intruder(use, @keys) { continue }
    @reject(
      mention.source,
      mention.attribute,
      "{@describe_scope(use.chapter)} would get another map's {@library.describe(mention.definition)}. "
        + "Move the keydef that names that map into its own scope, or use the map only by href",
    )
  }
}
