// A ditavalref adds a filter for one branch of a map. The filter then travels in the context of
// each site in that branch, through every reference.
part of resolver

fn Resolver.apply_ditavalrefs(edit self, take parts: List<Part>) -> List<Part> {
  claim if (old parts).first() is some(:piece(_)) {
    @problems.has_error or is_anything_excluded() or result.first() is some(:piece(_))
  }

  var filtered = List<Part>()
  for at, part in take parts {
    invariant if at == 0 { filtered.is_empty() }
    invariant if at > 0 and (old parts).first() is some(:piece(_)) {
      @problems.has_error or is_anything_excluded() or filtered.first() is some(:piece(_))
    }

    match take part {
      :piece(piece) => filtered.push(@apply_ditavalref(piece) else continue)
      other => filtered.push(other)
    }
  }

  filtered
}

// Puts an element of a map under its own filter, if it has one. Returns none after an error, since
// the branch's other problems may be in what that filter was meant to exclude.
fn Resolver.apply_ditavalref(edit self, take piece: Piece) -> Part? {
  claim @problems.has_error or is_anything_excluded() or result is some(:piece(_))

  if piece.borrowed_through.first() is some(borrower) {
    @warn_of_dropped_ditavalrefs(borrower, piece.content.context.filters)
  }

  ditavalrefs = @kept_ditavalrefs(piece.content)
  (id, first) = ditavalrefs.first() else return :piece(piece)
  if ditavalrefs.get(1) is some((second, _)) {
    reason =
      "an element can have only one ditavalref, and there's another at {@library.location(id)}"
    @reject(second, "href", reason)
    return none
  }

  href = first.attribute("href") else return :piece(piece)
  filter = @library.branch_filter(href.value, piece.content.id, ditavalref: id) catch e {
    @reject(href.site.id, "href", e.reason)
    return none
  }

  // If it borrows, it's made of several elements, and each has to pass.
  for source in piece.attributes.map(attribute => attribute.site.id) + [piece.content.id] {
    if @is_excluded(@library.own_fate(source, filter)) { return :excluded(source) }
  }

  filters = @library.extended(piece.content.context.filters, [filter])
  piece.content.context.filters = filters
  for edit attribute in piece.attributes { attribute.site.context.filters = filters }
  :piece(piece)
}

// This is asked of every element of a map, and the only attribute that matters is the class.
fn Piece.is_ditavalref(self) -> Bool {
  dita.is_ditavalref(@name, if @attribute("class") is none { [] } else { @plain_attributes() })
}

fn Resolver.written_ditavalrefs(self, parent: Id) -> List<Id> {
  @library.child_ids(parent).filter(id => {
    element = @library.element(id)
    dita.is_ditavalref(element.name, element.attributes)
  })
}

// Returns each one as it's written, and as it is once it has borrowed.
fn Resolver.kept_ditavalrefs(edit self, parent: Site) -> List<(Id, Piece)> {
  var found = List<(Id, Piece)>()
  for id in @written_ditavalrefs(parent.id) {
    parts = @expand_in_outline(parent.child(id)) catch NeedsKeys(_) { continue }
    for part in parts {
      if part is :piece(piece) and piece.is_ditavalref() { found.push((id, piece)) }
    }
  }

  found
}

fn Resolver.warn_of_dropped_ditavalrefs(edit self, borrower: Id, filters: Filters) {
  for id in @written_ditavalrefs(borrower) {
    if not @library.excludes(id, filters) {
      @warn(id, "href", "its parent borrows, so this is dropped and filters nothing")
    }
  }
}

// Makes sure that a ditavalref in the output doesn't just seem to have been honored.
fn Resolver.check_ditavalref(edit self, piece: Piece, place: Place) {
  if not place.allows_prefix { @unscoped_ditavalrefs.push((piece, place)) }
  if piece.attribute("keyref") is some(keyref) {
    @warn(keyref.site.id, "keyref", "only an href can name a filter")
  }

  href = piece.attribute("href") else return
  if not @library.is_in_force(href.value, piece.content.context.filters) {
    @reject(href.site.id, "href", "this is borrowed too late to filter its branch")
  }
}

// Returns true if a ditavalref in this element may have a keyscope prefix or suffix, which takes a
// branch that shares its scope with no other. That's one with a keyscope, a map whose reference has
// one, the root map, or a bare reference to a map that has one.
fn Resolver.allows_prefix(
  self,
  piece: Piece,
  outer: Place,
  scope: ScopeId,
  submap: [Entry],
) -> Bool {
  if piece.has_keyscope() or outer.joins_scope { return true }
  if outer.map_depth == 0 and @library.element(piece.written_at()).parent is none { return true }
  is_submap_scoped = submap.any(entry => match entry {
    :branch(branch) => branch.piece.has_keyscope()
    :awaits_keys(_, place) => place.scope != scope
    :metadata(_) | :leaf(_) => false
  })

  is_submap_scoped and @library.child_ids(piece.content.id).all(id => {
    child = @library.element(id)
    dita.is_ditavalref(child.name, child.attributes)
      or dita.is_metadata(child.name, child.attributes)
      or @library.excludes(id, piece.content.context.filters)
  })
}

// In DITA a prefix or a suffix gives a branch a scope if it has none. Here it doesn't, so the
// branch could get another's keys. This waits for the keys, since a ditavalmeta may be borrowed by
// one.
fn Resolver.reject_implied_scopes(edit self) {
  if @problems.has_error { return }
  for (piece, place) in replace(edit @unscoped_ditavalrefs, []) {
    @guests.enter(place)
    affix = @find_keyscope_affix(piece.content.in_scope(place.scope)) else continue
    reason = "its {affix} starts no scope. Add a keyscope to the element that it filters"
    @reject(piece.written_at(), "href", reason)
  }
}

// Returns the name of the first prefix or suffix inside an element that isn't blank.
fn Resolver.find_keyscope_affix(edit self, parent: Site) -> Text? {
  for id in @library.child_ids(parent.id) {
    for part in @expand(parent.child(id)) {
      :piece(piece) = part else continue
      if dita.is_keyscope_affix(piece.name, piece.plain_attributes()) {
        if @flatten_piece(piece).has_text() { return piece.name }
      } else if @find_keyscope_affix(piece.content) is some(name) {
        return name
      }
    }
  }

  none
}
