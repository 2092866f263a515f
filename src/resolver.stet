// Flattens a root map into one document, in which each reference to a map or a topic holds what
// it refers to. This is the place to start reading, and `flatten` has the whole of a run:
// 1. Outline the maps, to collect their scopes and keys.
// 2. Publish that outline, filling in each topic for the scope and the filters of its reference.
// 3. Make the checks that need the whole manual, for guests, cut text and pushes.
//
// The resolver's own work is in the parts that are listed below. It stands on these modules:
// - library reads each file once, finds what an address names, and says what the filters exclude.
// - keys has the scopes, and decides which definition wins.
// - trail finds cycles, and problems collects the messages.
// - dita, ditaval, uri and xml know the formats, and nothing of a whole manual.
import ./dita { Cascade, KeyTextUsage, KeywordKind, TextHolder }
import ./keys { KeySpace, ScopeId }
import ./library { Element, Fate, Filter, Filters, Id, Library, Original, Unresolved }
import ./problems { Problems }
import ./trail { Context, Cycle, Step, Target, Trail, history }
import ./uri
import ./xml

// Maps, topics and borrowing
part maps     // Outlines the maps, and publishes them.
part content  // Fills in a topic's text.
part conrefs  // Works out what an element borrows.

// Keys
part keyrefs        // Looks a key up.
part key_links      // Gives a link its address, and chooses the copy that it means.
part key_text       // Gives an empty element its key's text, or its topic's title.
part key_text_cuts  // Warns if a filter cuts another product's text.

// A keydef that names a map
part guests         // Refuses it if it gives one product's keys to another.
part guests_survey  // Looks through excluded maps, so that a filter doesn't lift that refusal.

// Filters
part excluded_content     // Leaves out what's excluded, and tells the writer where that matters.
part ditavalrefs          // Gives a branch its own filter.
part outside_definitions  // Refuses a branch's use of a definition that its filter excludes.

// Each level takes a few stack frames, so this is what stands between deep input and a crash.
const max_nesting = 2000

// There's no document if there was an error.
pub data Outcome { document: xml.Element?, messages: List<Text> }

type Resolver {
  library: Library,
  job: Job = :flattening(Omissions {}),
  keys: KeySpace = KeySpace(),
  definitions: List<Frozen<Definition>> = [],
  last_order: Int = 0,  // The place in document order of the latest key or scope.
  guests: Guests = Guests {},
  outside: OutsideDefinitions = OutsideDefinitions {},
  possible_cuts: List<PossibleCut> = [],
  unscoped_ditavalrefs: List<(Piece, Place)> = [],  // These haven't been checked for a prefix yet.
  problems: Problems = Problems(),
  // The targets that were entered after a runaway was found.
  explored: Set<(Target, Filter?)> = Set(),
}
  // A definition competes in the scope and at the depth of its place.
  claim every scope: ScopeId, binding: keys.Binding {
    if keys.is_made_in(@keys, scope, binding) {
      0 <= binding.definition < @definitions.size
        and @definitions[binding.definition].place.scope == scope
        and @definitions[binding.definition].place.map_depth == binding.position.map_depth
        and @definitions[binding.definition].order == binding.position.order
    }
  }

  // One that's met later has a later order.
  claim every at, definition in @definitions {
    definition.order <= @last_order
      and every earlier in 0..at { @definitions[earlier].order < definition.order }
  }

  // Resolving content changes no key and no scope.
  claim every method except [
    outline,
    outline_branch,
    outline_submap,
    enter_scope,
    define_keys,
    publish,
    publish_branch,
    publish_target,
  ] { identical(@keys, old @keys) }

  // An error stays on record, and content is never lost without one.
  claim every method {
    if old @problems.has_error or Problems.error called { @problems.has_error }
  }
  claim every method except [
    content_reference,
    find_content,
    find_key_content,
    key_address,
    look_up,
  ] { @problems.has_error or is_nothing_lost() }

// True if each address and each key so far has led to its content, and each step there was taken.
// What the manual can do without is searched for by a `Library.locate`, which isn't listed here.
spec fn is_nothing_lost() -> Bool {
  Library.find never failed
    and Library.find_first_topic never failed
    and Library.find_container never failed
    and Library.find_member never failed
    and Resolver.look_up never failed
    and Resolver.content_reference never failed Unresolved
    and Trail.follow never failed
    and Resolver.follow never returned none
    and Resolver.open never returned none
}

// One use of a source element, which may have many.
type Site {
  id: Id,
  context: Context = Context {},
  trail: Trail = :start,
  nesting: Int = 0,

  // If it's in a key's text, the filtered branches that this text is for.
  text_viewpoints: Frozen<List<Viewpoint>>? = none,
}

fn Site.child(self, id: Id) -> Site { Site { ..self, id, nesting: @nesting + 1 } }

fn Site.in_scope(self, scope: ScopeId) -> Site {
  Site { ..self, context: Context { ..@context, scope } }
}

// Fails if the root map itself can't be read, or one of these filters is bad.
pub fn flatten(take library: Library, root_address: Str, filter_paths: [Str]) -> Outcome {
  // What a scratch resolver can't find is no loss, so the claims about that are on these two.
  claim if succeeds and result.document is not none {
    resolve called
      and Draft.finish called
      and every resolve returned draft { not draft.resolver.problems.has_error }
      and every Draft.finish returned outcome { outcome.document is not none }
  }

  claim if succeeds and result.document is none { not result.messages.is_empty() }

  draft = resolve(library, root_address, filter_paths)
  survey = survey_omissions(draft.resolver)
  cuts = find_cuts(draft.resolver)
  draft.finish(survey, cuts)
}

// A manual that still has to pass the checks that need all of it.
type Draft { resolver: Resolver, root: Id, nodes: List<xml.Node> }

fn resolve(take library: Library, root_address: Str, filter_paths: [Str]) -> Draft {
  claim if succeeds and not result.resolver.problems.has_error {
    is_nothing_lost() and Problems.error never called
  }

  given = filter_paths.map(path => library.manual_filter(path))
  filters = library.extended(none, given)
  root = library.find(root_address, filters)
  if library.element(root).kind != :map {
    fail Unresolved { reason: "{library.describe(root)} isn't a map" }
  }

  var resolver = Resolver { library }
  outline = resolver.outline(Site { id: root, context: Context { filters } }, Place {})
  resolver.reject_implied_scopes()

  // If a map is broken, its keys are missing, and the errors from that would bury the real one.
  nodes = if resolver.problems.has_error { [] } else { resolver.publish(outline, Place {}) }
  resolver.reject_implied_scopes()  // This is for the maps that were reached through keys.
  Draft { resolver, root, nodes }
}

fn Draft.finish(take self, survey: Survey?, cuts: [Cut]) -> Outcome {
  claim if result.document is not none {
    not (old self).resolver.problems.has_error and is_nothing_lost() and Problems.error never called
  }

  claim if result.document is none { not result.messages.is_empty() }

  var resolver = take @resolver
  resolver.reject_intruders(survey)
  resolver.warn_of_cuts(cuts)
  for warning in resolver.library.push_warnings() {
    resolver.problems.warn(resolver.library.location(warning.element), warning.message)
  }

  document = resolver.document(take @nodes, @root)
  Outcome { document, messages: resolver.problems.messages.keys() }
}

// Returns a copy in which to try things out. Its problems are never reported.
fn Resolver.scratch(self, take job: Job = :flattening(Omissions {})) -> Resolver {
  Resolver { ..self, job, possible_cuts: [], problems: Problems(), explored: Set() }
}

// One runaway mustn't cut the next search short.
fn forget_problems(edit scratch: Resolver) {
  scratch.problems = Problems()
  scratch.explored = Set()
}

fn Resolver.document(edit self, take nodes: List<xml.Node>, root: Id) -> xml.Element? {
  claim (result is none) == @problems.has_error

  if @problems.has_error { return none }
  fault = if nodes.is_empty() { "is excluded by a filter" } else { "has to resolve to one element" }
  if nodes.size == 1 and nodes.pop() is some(:element(document)) { return document }
  @problems.error(@library.location(root), "the root map {fault}")
  none
}

// Takes a step from a site. Returns none, with an error on record, if that can't be done.
fn Resolver.follow(edit self, site: Site, step: Step) -> Site? {
  claim if result is none { @problems.has_error }

  // A step is never taken into something that it's already inside, and the trail keeps each one.
  spec is_circular = history(site.trail).any(earlier => earlier.target == step.target)
  claim if is_circular { result is none and Problems.cycle called }
  claim if result is some(next) {
    history(next.trail) == history(site.trail) + [step]
      and next.id == step.target.element
      and next.context == step.target.context
  }

  // Any other step is taken, however often its target has been used before.
  claim is_circular
    or site.nesting >= max_nesting
    or old @problems.has_runaway
    or result is not none

  trail = site.trail.follow(step) catch cycle {
    @problems.cycle(cycle, @library)
    return none
  }

  if site.nesting >= max_nesting {
    reason = "reuse is nested more than {max_nesting} levels deep"
    @problems.runaway(
      @library.location(site.id),
      "{@library.quote(site.id, step.attribute)}: {reason}",
    )
    return none
  }

  // After a runaway there'll be no output, and only other problems are left to find. One visit to
  // each target finds them, where trying every path through a tangle could take years. Each path
  // may gather a different list of filters, so only the newest tells two visits apart.
  if @problems.has_runaway {
    unfiltered = Target { ..step.target, context: Context { ..step.target.context, filters: none } }
    visit: (Target, Filter?) = (unfiltered, @library.listed(step.target.context.filters).last())
    if @explored.has(visit) { return none }
    @explored.add(visit)
  }

  Site {
    id: step.target.element,
    context: step.target.context,
    trail,
    nesting: site.nesting + 1,
    text_viewpoints: site.text_viewpoints,
  }
}

fn Resolver.reject(edit self, id: Id, attribute: Str, reason: Str) {
  @problems.error(@library.location(id), "{@library.quote(id, attribute)}: {reason}")
}

fn Resolver.warn(edit self, id: Id, attribute: Str, reason: Str) {
  @problems.warn(@library.location(id), "{@library.quote(id, attribute)}: {reason}")
}
