// A map is one product's even in an edition that leaves that product out, so a filter mustn't lift
// the refusal of its guests. While the manual is flattened, we note what the filters omit from its
// maps. Then a scratch resolver surveys that with no filter, to see which maps it would include.
part of resolver

// What a resolver goes through the maps for. A survey applies no filter, and reads no topic.
type Job = flattening(Omissions) | surveying(Set<MapVisit>)

type Omissions {
  excluded: List<Omission> = [],

  // These are kept, but an excluded definition may give their keys other maps.
  borrowers: List<Lead> = [],
  references: List<Lead> = [],
}

// An element of a map, which may include more when there's no filter.
type Omission { site: Site, place: Place }

// A part of a map whose keys may lead to more maps.
type Lead = outline(List<Entry>) | reference(Piece, Place, inherited: Cascade)

// A survey learns nothing new by going through a map again from the same sort of place.
type MapVisit { address: Text, scope: ScopeId, host: ScopeId?, cascade: Cascade }

fn Site.unfiltered(self) -> Site {
  Site { id: @id, context: Context { ..@context, filters: none } }
}

fn Job.note_parts(edit self, site: Site, place: Place, parts: [Part], library: Library) {
  :flattening(omissions) = edit self else return
  if parts.any(part => part is :excluded(_)) {
    omissions.excluded.push(Omission { site: site.unfiltered(), place })
  }

  // An address passes over the excluded elements that have its id.
  some(:piece(piece)) = parts.first() else return
  if site.context.filters is none or not piece.is_addressed() { return }
  for id in library.namesakes(piece.content.id) {
    if not library.excludes(id, site.context.filters) { break }
    passed_over = Site { id, context: Context { link_target: id } }
    omissions.excluded.push(Omission { site: passed_over, place })
  }
}

fn Job.note_borrower(edit self, site: Site, place: Place) {
  :flattening(omissions) = edit self else return
  if omissions.excluded.is_empty() { return }
  omissions.borrowers.push(:outline([:awaits_keys(site.unfiltered(), place)]))
}

fn Job.note_reference(edit self, piece: Piece, place: Place, inherited: Cascade) {
  :flattening(omissions) = edit self else return
  if omissions.excluded.is_empty() or piece.attribute("keyref") is none { return }
  var unfiltered = piece
  for edit attribute in unfiltered.attributes { attribute.site = attribute.site.unfiltered() }
  omissions.references.push(:reference(unfiltered, place, inherited))
}

// Returns false if a survey has already been through this map, from such a place.
fn Job.needs_outline(edit self, address: Str, place: Place) -> Bool {
  :surveying(visits) = edit self else return true
  visits.add(MapVisit {
    address,
    scope: place.scope,
    host: place.arrival.host,
    cascade: place.cascade,
  })
}

// `resolver` has the manual's own keys, but in it the excluded references include their maps too.
type Survey { resolver: Resolver, maps_with_chapters: Set<Original> = Set() }

// Returns none if what the filters omit can't matter.
fn survey_omissions(resolver: Resolver) -> Survey? {
  :flattening(omissions) = resolver.job else panic("a survey isn't itself surveyed")
  if omissions.excluded.is_empty() or resolver.guests.first_uses.is_empty() { return none }
  var survey = Survey { resolver: resolver.scratch(:surveying(Set())) }
  excluded = omissions.excluded.map(omission => survey.outline(omission))

  // A key may name one map in another edition, and a different one in this. Both count. In the
  // other edition the excluded definitions win, even for the references that this one keeps.
  kept_count = resolver.definitions.size
  if survey.resolver.definitions.size > kept_count {
    survey.follow_keys([excluded, omissions.borrowers, omissions.references])
    survey.resolver.keys.forget_from(kept_count)
  }

  // In this edition, the kept references have been followed already.
  survey.follow_keys([excluded])
  survey
}

// This is the first pass over an excluded element, which adds its definitions to the kept ones.
fn Survey.outline(edit self, omission: Omission) -> Lead {
  forget_problems(edit @resolver)
  var site = omission.site
  site.context.scope = none  // The keys aren't all there yet.
  :outline(@resolver.outline(site, omission.place.above_root_map()))
}

// Each submap takes at least one level of nesting.
const max_map_depth = max_nesting

// Returns a place whose definitions beat all that the manual keeps in its scope, and still rank as
// usual among themselves. The shallowest map wins, so this needs no exception to that rule or to
// its proofs.
fn Place.above_root_map(self) -> Place { Place { ..self, map_depth: @map_depth - max_map_depth } }

// This is the second pass, by the keys as they now stand.
fn Survey.follow_keys(edit self, groups: [[Lead]]) {
  @resolver.job = :surveying(Set())
  for leads in groups {
    for lead in leads {
      forget_problems(edit @resolver)
      _ = match lead {
        :outline(entries) => @visit_entries(entries)
        :reference(piece, place, inherited) => @visit_referent(piece, place, inherited)
      }
    }
  }
}

// This and the next two return true if they met a chapter.
fn Survey.visit_entries(edit self, entries: [Entry]) -> Bool {
  var has_chapter = false
  for entry in entries {
    if entry is :branch(branch) and @visit_branch(branch) { has_chapter = true }
    if entry is :awaits_keys(site, place) {
      borrowed = @resolver.outline(site, place)
      if @visit_entries(borrowed) { has_chapter = true }
    }
  }

  has_chapter
}

fn Survey.visit_branch(edit self, branch: Branch) -> Bool {
  has_chapter = [
    @visit_referent(branch.piece, branch.place, branch.outer.cascade),
    @visit_entries(branch.submap),
    @visit_entries(branch.children),
  ].has(true)
  if has_chapter {
    @maps_with_chapters.add(map_of(branch.piece.content.id, @resolver.library))
  }

  has_chapter
}

fn Survey.visit_referent(edit self, take piece: Piece, place: Place, inherited: Cascade) -> Bool {
  match @resolver.resolve_referent(edit piece, place, inherited) {
    :topic(_) => true
    :keyed_submap(link, later) => {
      if not @resolver.job.needs_outline(link.address, later) { return false }
      submap = @resolver.outline_submap(piece, link, later)
      @visit_entries(submap)
    }
    :link_only(_, _) | :nothing => false
  }
}
