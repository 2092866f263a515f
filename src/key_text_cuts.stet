// A key's text or title has to pass its user's filters too, which may cut another product's words
// out of it. We warn of that, by comparing it with what its definition's filters alone would give.
part of resolver

// What an element shows for a key that's defined in a scope or a branch that the element isn't in.
type Excerpt { use: TextUse, shown: KeyText? }

fn Resolver.is_in_branch_of(self, use: TextUse, definition: Definition) -> Bool {
  @library.has_all(use.reference.site.context.filters, definition.filters())
}

// Returns true if a definition is somewhere else, and its text meets more filters on its way here.
fn Resolver.may_cut(self, use: TextUse, at: Int) -> Bool {
  definition = use.key.definitions[at]
  if @keys.is_within(use.scope, definition.place.scope) and @is_in_branch_of(use, definition) {
    return false
  }

  not @library.has_all(definition.filters(), use.reference.site.context.filters)
    or use.key.definitions[..at].any(
      each => not @library.has_all(definition.filters(), each.filters())
    )
}

fn Resolver.note_excerpt(edit self, use: TextUse, shown: KeyText?) {
  for at in 0..use.key.definitions.size {
    if @may_cut(use, at) { return @excerpts.push(Excerpt { use, shown }) }
  }
}

// An element that has lost some of its text, and the definition whose filters keep that.
type Cut { element: Id, definition: Id }

fn Resolver.warn_of_cuts(edit self, cuts: [Cut]) {
  for cut in cuts {
    reason =
      "a filter leaves out some of the text that's kept for {@library.describe(cut.definition)}"
    @warn(cut.element, "keyref", reason)
  }
}

fn find_cuts(resolver: Resolver) -> List<Cut> {
  if resolver.excerpts.is_empty() or resolver.problems.has_error { return [] }
  var scratch = resolver.scratch(), cuts = List<Cut>()
  for excerpt in resolver.excerpts {
    if find_cut(edit scratch, excerpt) is some(definition) {
      cuts.push(Cut { element: excerpt.use.reference.site.id, definition })
    }
  }

  cuts
}

fn find_cut(edit scratch: Resolver, excerpt: Excerpt) -> Id? {
  use = excerpt.use

  // A link through an excluded definition is meant to get only an address.
  if excerpt.shown is none
      and scratch.title_audience(use.key, 0, use.reference, use.scope) is none {
    return none
  }

  for at, definition in use.key.definitions {
    if excerpt.shown is some(shown) and not shown.is_title and shown.source < at { break }
    if not scratch.may_cut(use, at) { continue }
    whole = uncut_text(edit scratch, use, at) else continue

    // A definition that only passes the text on has a say in it if it has a filter of its own.
    has_say =
      whole.source == at or (whole.source > at and not scratch.is_in_branch_of(use, definition))
    if has_say and whole.nodes != (excerpt.shown?.nodes else []) { return definition.id }
  }

  none
}

// Returns what a key would give from this definition on, to an element under just its filters. From
// past the topic's home, a title still counts as that home's.
fn uncut_text(edit scratch: Resolver, use: TextUse, at: Int) -> KeyText? {
  context = Context { scope: use.scope, filters: use.key.definitions[at].filters() }
  site = Site { id: use.reference.site.id, context }
  rest = TextUse {
    ..use,
    key: Key { ..use.key, definitions: use.key.definitions[at..] },
    reference: Attribute { name: "keyref", value: use.key.name_of(at, use.reference), site },
    titled: use.titled.map(linked => LinkedTopic { ..linked, home: max(linked.home - at, 0) }),
  }

  forget_problems(edit scratch)
  var element = Piece { name: "", attributes: [], content: site }
  text = try (scratch.text_for(edit element, rest) catch _ { none })
  KeyText { ..text, source: if text.is_title { (try use.titled).home } else { at + text.source } }
}
