// A map is one product's even in an edition that leaves that product out, so a filter mustn't lift
// the refusal of its guests. A scratch resolver surveys the maps that the filters kept out.
part of resolver

// An element of a map, which may include more when there's no filter.
type Omission { id: Id, link_target: Id?, place: Place }

type Omissions {
  elements: List<Omission> = [],
  has_exclusion: Bool = false,
  surveyed: Set<(Text, ScopeId, ScopeId?, Cascade)> = Set(),
}

// A kept reference counts too if it has a key, whose definition may be excluded.
fn Omissions.note(edit self, site: Site, place: Place, parts: [Part], library: Library) {
  is_cut = parts.any(part => part is :excluded(_))
  has_key = library.element(site.id).attribute("conkeyref") is not none
    or parts.any(part => part is :piece(piece) and piece.attribute("keyref") is not none)
  if is_cut { @has_exclusion = true }
  if is_cut or has_key {
    @elements.push(Omission { id: site.id, link_target: site.context.link_target, place })
  }
}

// Returns false if the survey has already been through this map, from such a place.
fn Omissions.needs_outline(edit self, address: Str, place: Place) -> Bool {
  if not place.is_surveyed { return true }
  visit: (Text, ScopeId, ScopeId?, Cascade) = (address, place.scope, place.host, place.cascade)
  if @surveyed.has(visit) { return false }
  @surveyed.add(visit)
  true
}

// Returns a resolver with the same keys, in which the excluded references include their maps too.
// Returns none if that can't matter.
fn survey_omissions(resolver: Resolver) -> Resolver? {
  if not resolver.omissions.has_exclusion or resolver.guests.first_uses.is_empty() { return none }
  var survey = resolver.scratch(), outlines = List<List<Entry>>()
  for omission in resolver.omissions.elements {
    site = Site { id: omission.id, context: Context { link_target: omission.link_target } }

    // At this depth, an excluded definition beats the kept ones in its scope.
    var place = copy omission.place
    place.map_depth -= max_nesting
    place.is_surveyed = true
    forget_problems(edit survey)
    outlines.push(survey.outline(site, place))
  }

  // A key may name one map in another edition, and a different one in this.
  survey_keyed_maps(edit survey, outlines)
  survey.keys.forget_from(resolver.definitions.size)
  survey_keyed_maps(edit survey, outlines)
  survey
}

fn survey_keyed_maps(edit survey: Resolver, outlines: [List<Entry>]) {
  survey.omissions.surveyed.clear()
  for outline in outlines {
    forget_problems(edit survey)
    _ = survey_entries(edit survey, outline)
  }
}

// This is the second pass over the maps, with no topic read. Returns true if it met a chapter.
fn survey_entries(edit survey: Resolver, entries: [Entry]) -> Bool {
  var has_chapter = false
  for entry in entries {
    if entry is :branch(branch) and survey_branch(edit survey, branch) { has_chapter = true }
    if entry is :awaits_keys(site, place) {
      borrowed = survey.outline(site, place)
      if survey_entries(edit survey, borrowed) { has_chapter = true }
    }
  }

  has_chapter
}

fn survey_branch(edit survey: Resolver, branch: Branch) -> Bool {
  has_chapter = [
    survey_target(edit survey, branch),
    survey_entries(edit survey, branch.submap),
    survey_entries(edit survey, branch.children),
  ].has(true)
  if has_chapter {
    survey.guests.maps_with_chapters.add(map_of(branch.piece.content.id, survey.library))
  }

  has_chapter
}

fn survey_target(edit survey: Resolver, branch: Branch) -> Bool {
  var piece = branch.piece
  link = survey.resolve_link(edit piece, branch.place) else return false
  cascade = branch.outer.cascade.enter(piece.name, piece.plain_attributes())
  role = cascade.role(link.address)
  if role != :submap or branch.piece.attribute("keyref") is none { return role == :topic }

  later = branch.place.for_keyed_submap_of(piece, cascade)
  if not survey.omissions.needs_outline(link.address, later) { return false }
  submap = survey.outline_submap(piece, link, later)
  survey_entries(edit survey, submap)
}
