// A key's text or title has to pass its user's filters too, which may cut another product's words
// out of it. We warn of that, by comparing it with what its definition's filters alone would give.
part of resolver

// What an element shows for a key that's defined in a scope or a branch that the element isn't in.
type PossibleCut { use: TextUse, shown: KeyText? }

fn Resolver.is_in_branch_of(self, use: TextUse, definition: Definition) -> Bool {
  @library.has_all(use.reference.site.context.filters, definition.filters())
}

// Returns true if a definition is somewhere else, and its text meets more filters on its way here.
fn Resolver.may_cut(self, use: TextUse, at: Int) -> Bool {
  definition = use.key.definitions[at]
  if @keys.is_within(use.scope, definition.place.scope) and @is_in_branch_of(use, definition) {
    return false
  }

  not @library.has_all(definition.filters(), use.reference.site.context.filters)
    or use.key.definitions[..at].any(
      each => not @library.has_all(definition.filters(), each.filters())
    )
}

fn Resolver.note_possible_cut(edit self, use: TextUse, shown: KeyText?) {
  for at in 0..use.key.definitions.size {
    if @may_cut(use, at) { return @possible_cuts.push(PossibleCut { use, shown }) }
  }
}

// An element that has lost some of its text, and the definition whose filters keep that.
type Cut { element: Id, definition: Id }

fn Resolver.warn_of_cuts(edit self, cuts: [Cut]) {
  for cut in cuts {
    reason =
      "a filter leaves out some of the text that's kept for {@library.describe(cut.definition)}"
    @warn(cut.element, "keyref", reason)
  }
}

fn find_cuts(resolver: Resolver) -> List<Cut> {
  if resolver.possible_cuts.is_empty() or resolver.problems.has_error { return [] }
  var scratch = resolver.scratch(), cuts = List<Cut>()
  for possible in resolver.possible_cuts {
    if find_cut(edit scratch, possible.use, possible.shown) is some(definition) {
      cuts.push(Cut { element: possible.use.reference.site.id, definition })
    }
  }

  cuts
}

// Returns the definition whose filters keep more than is shown, if any does.
fn find_cut(edit scratch: Resolver, use: TextUse, shown: KeyText?) -> Id? {
  // A link through an excluded definition is meant to get only an address.
  if shown is none and scratch.has_excluded_definition(use) { return none }

  for at, definition in use.key.definitions {
    if shown is some(text) and not text.is_title and text.definition_at < at { break }
    if not scratch.may_cut(use, at) { continue }
    whole = uncut_text(edit scratch, use, at) else continue

    // A definition that only passes the text on has a say in it if it has a filter of its own.
    has_say = whole.definition_at == at
      or (whole.definition_at > at and not scratch.is_in_branch_of(use, definition))
    if has_say and whole.nodes != (shown?.nodes else []) { return definition.id }
  }

  none
}

// Returns what a key would give from this definition on, to an element under just its filters. From
// past the topic's owner, a title still counts as that owner's.
fn uncut_text(edit scratch: Resolver, use: TextUse, at: Int) -> KeyText? {
  forget_problems(edit scratch)
  text = try (scratch.text_for(use.starting_at(at)) catch _ { none })
  definition_at = if text.is_title { (try use.titled).owner_at } else { at + text.definition_at }
  KeyText { ..text, definition_at }
}

// Returns this use as if it named one of its key's definitions, and had only that one's filters.
fn TextUse.starting_at(self, at: Int) -> TextUse {
  context = Context { scope: @scope, filters: @key.definitions[at].filters() }
  site = Site { id: @reference.site.id, context }
  TextUse {
    ..self,
    key: Key { ..@key, definitions: @key.definitions[at..] },
    reference: Attribute { name: "keyref", value: @key.name_of(at, @reference), site },
    titled: @titled.map(linked => LinkedTopic { ..linked, owner_at: max(linked.owner_at - at, 0) }),
  }
}
