// A definition outside a branch wins whatever the branch's filter makes of it, so the branch could
// get another product's warning. We refuse that.
part of resolver

// A link only points to what its key names, as does a map's reference that brings in nothing.
type Purpose = pointing | content

type ReferrerId = index of OutsideDefinitions.referrers

// A reference that brought a map or a part of one, and the reference that brought that.
type Referrer { route: List<Id>, brought_by: ReferrerId? }

// A branch's filters, and the scope in which it would look for a key if only the definitions that
// they keep had been made. One key's text can be for several branches, which each judge alone.
type Viewpoint { filters: Filters, scope: ScopeId }

// How a definition came to be where it is, and the filters that it passed there.
type Origin { brought_by: ReferrerId?, passed: Filters }

fn Definition.origin(self) -> Origin {
  Origin { brought_by: @place.arrival.brought_by, passed: @filters() }
}

fn Origin.untried(self, filters: Filters, library: Library) -> List<Filter> {
  passed = library.listed(@passed)
  library.listed(filters).filter(filter => not passed.has(filter))
}

// Each product may have its own copy of a common map, and each product's branch has to go through
// them all for every key. So that's kept cheap.
type OutsideDefinitions {
  referrers: List<Referrer> = [],
  origins: List<Origin> = [],  // Each definition's, which are much quicker to read side by side.
  latest_filters: Filters = none,
  latest_fates: Map<Origin, Fate> = Map(),  // What those filters have made of each origin.
  kept_winners: Map<(Viewpoint, Text), keys.Winner?> = Map(),
}

fn OutsideDefinitions.add_referrer(edit self, piece: Piece, place: Place) -> ReferrerId {
  @referrers.push(Referrer { route: piece.route(), brought_by: place.arrival.brought_by })
  ReferrerId.at(@referrers, @referrers.size - 1)
}

// Judges a definition, and each reference that brought it, by the filters that it's outside of.
fn OutsideDefinitions.fate(
  edit self,
  definition: Definition,
  origin: Origin,
  filters: Filters,
  library: Library,
) -> Fate {
  if origin.passed == filters { return :kept }
  if @latest_filters != filters {
    @latest_filters = filters
    @latest_fates = Map()
  }

  fate = @latest_fates.get_or_insert_by(
    origin,
    () => fate_of_origin(origin, @referrers, filters, library),
  )
  if fate is :excluded(_) { return fate }
  fate.and_also(fate_of_route(definition.piece.route(), origin.untried(filters, library), library))
}

fn fate_of_origin(
  origin: Origin,
  referrers: [Referrer],
  filters: Filters,
  library: Library,
) -> Fate {
  untried = origin.untried(filters, library)
  var fate = Fate.kept, next = origin.brought_by
  while next is some(id) {
    referrer = referrers[Int(id)]
    fate = fate.and_also(fate_of_route(referrer.route, untried, library))
    next = referrer.brought_by
  }

  fate
}

fn fate_of_route(route: [Id], filters: [Filter], library: Library) -> Fate {
  var fate = Fate.kept
  for id in route { fate = fate.and_also(library.fate(id, filters)) }
  fate
}

// Returns the branches that a key is for, if it's used at this site.
fn Resolver.viewpoints(self, site: Site, scope: ScopeId) -> List<Viewpoint> {
  if site.text_viewpoints is some(viewpoints) { return viewpoints }
  filters = site.context.filters
  if @library.is_branch(filters) { [Viewpoint { filters, scope }] } else { [] }
}

fn Site.set_text_viewpoints(edit self, viewpoints: List<Viewpoint>) {
  if not viewpoints.is_empty() { @text_viewpoints = Frozen.of(viewpoints) }
}

// Fails if a key needs a definition that's excluded where it's used. A name with a dot may still
// point to another product's chapter.
fn Resolver.check_definitions(
  edit self,
  key: Key,
  reference: Attribute,
  scope: ScopeId,
  purpose: Purpose,
) {
  var viewpoints = @viewpoints(reference.site, scope)
  if viewpoints.is_empty() { return }
  for at, definition in key.definitions {
    name = key.name_of(at, reference)
    if purpose == :pointing and name.has('.') { return }
    marked = @excluding_mark(definition, name, edit viewpoints) else continue

    var reason =
      "this branch's filter excludes the definition that wins, {@library.describe(definition.id)}"
    if marked != definition.id {
      reason.add(", since it excludes {@library.describe(marked, "href")}")
    }

    fail Unresolved { reason }
  }
}

// A map is written inside even a resource-only reference, so that's held to the rule for content.
fn Resolver.may_bring_map(edit self, link: Link, scope: ScopeId) -> Bool {
  claim result or @problems.has_error

  key = link.key else return true
  @check_definitions(key, link.reference, scope, :content) catch e {
    @reject(link.reference.site.id, link.reference.name, e.reason)
    return false
  }

  true
}

// Returns the element whose mark keeps a name's winning definition from one of these branches. If
// there's none, it moves them on to where that definition's own keys are looked up.
fn Resolver.excluding_mark(
  edit self,
  winner: Definition,
  name: Str,
  edit viewpoints: List<Viewpoint>,
) -> Id? {
  for edit viewpoint in viewpoints {
    fate = @outside.fate(winner, winner.origin(), viewpoint.filters, @library)
    if @is_excluded(fate) and fate is :excluded(marked) {
      // A map that several products share may have a copy that wins anyway.
      rival = @kept_winner(viewpoint, name) else return marked

      // That one isn't excluded, but it may have a grouped value, which this refuses.
      _ = @is_excluded(@outside.fate(rival, rival.origin(), viewpoint.filters, @library))
      if not rival.is_written_like(winner) { return marked }
      viewpoint.scope = rival.place.scope
    } else {
      viewpoint.scope = winner.place.scope
    }
  }

  none
}

// Returns true if all that two definitions give is written in the same place, whoever borrows it.
fn Definition.is_written_like(self, other: Definition) -> Bool {
  @piece.content.id == other.piece.content.id
    and ["keys", "href", "keyref", "scope", "format"].all(name => {
      @piece.attribute(name)?.site.id == other.piece.attribute(name)?.site.id
    })
}

// Returns what would win if the definitions that a branch excludes had never been made. One with a
// grouped value counts, so that only a group that matters is refused.
fn Resolver.kept_winner(edit self, viewpoint: Viewpoint, name: Str) -> Frozen<Definition>? {
  if not @outside.kept_winners.has((viewpoint, name)) {
    winner = @keys.look_up_among(viewpoint.scope, name, binding => {
      origin = @outside.origins[binding.definition]
      @outside.fate(@definitions[binding.definition], origin, viewpoint.filters, @library)
        is not :excluded(_)
    })

    @outside.kept_winners[(viewpoint, name)] = winner
  }

  @definitions[(try @outside.kept_winners[(viewpoint, name)]).binding.definition]
}
