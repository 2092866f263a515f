// A map is one product's even in an edition that leaves that product out, so a filter mustn't lift
// the refusal of its guests. A scratch resolver surveys the maps that the filters kept out.
part of resolver

// An element of a map, which may include more when there's no filter.
type Omission { site: Site, place: Place }

// An element of a map that has a keyref, and the cascade around it.
type KeyedReference { piece: Piece, place: Place, inherited: Cascade }

type Omissions {
  excluded: List<Omission> = [],

  // These are kept, but an excluded definition may give their keys other maps.
  borrowers: List<Omission> = [],
  references: List<KeyedReference> = [],
  surveyed: Set<(Text, ScopeId, ScopeId?, Cascade)> = Set(),
}

fn Omission.of(site: Site, place: Place) -> Omission {
  Omission { site: site.unfiltered(), place: Place { ..place, is_surveyed: true } }
}

fn Site.unfiltered(self) -> Site {
  Site { id: @id, context: Context { ..@context, filters: none } }
}

fn Omissions.note_parts(edit self, site: Site, place: Place, parts: [Part], library: Library) {
  if parts.any(part => part is :excluded(_)) { @excluded.push(Omission.of(site, place)) }

  // An address passes over the excluded elements that have its id.
  some(:piece(piece)) = parts.first() else return
  if site.context.filters is none or not piece.is_addressed() { return }
  for id in library.namesakes(piece.content.id) {
    if not library.excludes(id, site.context.filters) { break }
    @excluded.push(Omission.of(Site { id, context: Context { link_target: id } }, place))
  }
}

fn Omissions.note_borrower(edit self, site: Site, place: Place) {
  if not @excluded.is_empty() { @borrowers.push(Omission.of(site, place)) }
}

fn Omissions.note_reference(edit self, piece: Piece, place: Place, inherited: Cascade) {
  if @excluded.is_empty() or piece.attribute("keyref") is none { return }
  var reference = KeyedReference { piece, place: Place { ..place, is_surveyed: true }, inherited }
  for edit attribute in reference.piece.attributes { attribute.site = attribute.site.unfiltered() }
  @references.push(reference)
}

// Returns false if the survey has already been through this map, from such a place.
fn Omissions.needs_outline(edit self, address: Str, place: Place) -> Bool {
  if not place.is_surveyed { return true }
  visit: (Text, ScopeId, ScopeId?, Cascade) = (address, place.scope, place.host, place.cascade)
  if @surveyed.has(visit) { return false }
  @surveyed.add(visit)
  true
}

// Returns a resolver with the same keys, in which the excluded references include their maps too.
// Returns none if that can't matter.
fn survey_omissions(resolver: Resolver) -> Resolver? {
  omissions = resolver.omissions
  if omissions.excluded.is_empty() or resolver.guests.first_uses.is_empty() { return none }
  var survey = resolver.scratch(), outlines = List<List<Entry>>()
  for omission in omissions.excluded {
    // The keys aren't all there yet. At this depth, an excluded one beats those kept in its scope.
    var site = copy omission.site, place = copy omission.place
    site.context.scope = none
    place.map_depth -= max_nesting
    forget_problems(edit survey)
    outlines.push(survey.outline(site, place))
  }

  // A key may name one map in another edition, and a different one in this.
  if survey.definitions.size > resolver.definitions.size {
    survey_keyed_maps(edit survey, outlines)
    survey_kept_references(edit survey, omissions)
    survey.keys.forget_from(resolver.definitions.size)
  }

  survey_keyed_maps(edit survey, outlines)
  survey
}

fn survey_kept_references(edit survey: Resolver, omissions: Omissions) {
  for borrower in omissions.borrowers {
    forget_problems(edit survey)
    borrowed = survey.outline(borrower.site, borrower.place)
    _ = survey_entries(edit survey, borrowed)
  }

  for reference in omissions.references {
    forget_problems(edit survey)
    _ = survey_target(edit survey, reference.piece, reference.place, reference.inherited)
  }
}

fn survey_keyed_maps(edit survey: Resolver, outlines: [List<Entry>]) {
  survey.omissions.surveyed.clear()
  for outline in outlines {
    forget_problems(edit survey)
    _ = survey_entries(edit survey, outline)
  }
}

// This is the second pass over the maps, with no topic read. Returns true if it met a chapter.
fn survey_entries(edit survey: Resolver, entries: [Entry]) -> Bool {
  var has_chapter = false
  for entry in entries {
    if entry is :branch(branch) and survey_branch(edit survey, branch) { has_chapter = true }
    if entry is :awaits_keys(site, place) {
      borrowed = survey.outline(site, place)
      if survey_entries(edit survey, borrowed) { has_chapter = true }
    }
  }

  has_chapter
}

fn survey_branch(edit survey: Resolver, branch: Branch) -> Bool {
  has_chapter = [
    survey_target(edit survey, branch.piece, branch.place, branch.outer.cascade),
    survey_entries(edit survey, branch.submap),
    survey_entries(edit survey, branch.children),
  ].has(true)
  if has_chapter {
    survey.guests.maps_with_chapters.add(map_of(branch.piece.content.id, survey.library))
  }

  has_chapter
}

fn survey_target(edit survey: Resolver, written: Piece, place: Place, inherited: Cascade) -> Bool {
  var piece = written
  match survey.resolve_referent(edit piece, place, inherited) {
    :topic(_) => true
    :keyed_submap(link, later) => {
      if not survey.omissions.needs_outline(link.address, later) { return false }
      submap = survey.outline_submap(piece, link, later)
      survey_entries(edit survey, submap)
    }
    :link_only(_, _) | :nothing => false
  }
}
