// Looks up a key, through all the keys that it's defined by, and finds the content that it names.
part of resolver

// What a key reference such as "warnings/hot" leads to.
type Key {
  // The winning definition, and then each that the one before it passes on to by its own keyref.
  definitions: List<Frozen<Definition>>,
  member: Text?,  // The id after the slash.
}

// True if all of a key's definitions are in this scope or in those around it.
spec fn is_own_key(space: KeySpace, key: Key, scope: ScopeId) -> Bool {
  every definition in key.definitions { keys.encloses(space, definition.place.scope, scope) }
}

// True if a key with a dot in its name was asked for, which is how a writer names another scope.
spec fn is_scope_named() -> Bool {
  any KeySpace.look_up(_, _, name) returned _ { name.has('.') }
}

// True if no key so far has come from another product's scope, unless the writer named a scope.
spec fn uses_only_own_keys(space: KeySpace, scope: ScopeId?) -> Bool {
  is_scope_named()
    or every Resolver.look_up(_, _, _, _) returned found {
      if found is some(key) { scope is some(own) and is_own_key(space, key, own) }
    }
}

// Returns the definition that has the key's address, if any has.
fn Key.last(self) -> Frozen<Definition> { @definitions[@definitions.size - 1] }

// Returns the name by which one of the definitions was asked for.
fn Key.name_of(self, at: Int, reference: Attribute) -> Str {
  if at == 0 { return split_keyref(reference.value).0 }
  keyref = @definitions[at - 1].piece.attribute("keyref") else panic("this led to the next")
  split_keyref(keyref.value).0
}

fn route_through(definitions: [Frozen<Definition>]) -> List<Id> {
  definitions.flat_map(definition => definition.piece.route())
}

// Returns the key's name, and the id after the slash.
fn split_keyref(keyref: Str) -> (Str, Str?) { keyref.trim().cut('/') }

// Returns none if the key isn't defined.
fn Resolver.look_up(edit self, reference: Attribute, scope: ScopeId, purpose: Purpose) -> Key? {
  claim if succeeds { is_nothing_lost() }
  claim if succeeds and result is some(key) { is_scope_named() or is_own_key(@keys, key, scope) }

  found = @chase_key(reference, scope, :start) catch TooDeep(_) {
    fail Unresolved { reason: "more than {max_nesting} keys are defined by one another" }
  }

  key = try found
  @check_definitions(key, reference, scope, purpose)
  @guests.note_uses(key, reference, scope, @keys)
  key
}

fn Resolver.chase_key(self, reference: Attribute, scope: ScopeId, trail: Trail) -> Key? {
  max_depth max_nesting
  claim if succeeds { Trail.follow never failed }
  claim if succeeds and result is some(key) { is_scope_named() or is_own_key(@keys, key, scope) }

  (name, member) = split_keyref(reference.value)
  definition = @definitions[(try @keys.look_up(scope, name)).binding.definition]
  home = definition.place.scope
  proof keys.encloses_through(@keys, home)
  target = Target { element: definition.id, context: Context { scope: home } }
  through = definition.piece.route().filter(id => id != definition.id)
  step = Step { source: reference.site.id, attribute: reference.name, target, through }
  longer = trail.follow(step)

  if definition.piece.attribute("keyref") is some(next)
      and @chase_key(next, home, longer) is some(key) {
    return Key { definitions: [definition] + key.definitions, member: member else key.member }
  }

  Key { definitions: [definition], member }
}

fn Resolver.undefined_key(self, scope: ScopeId) -> Text {
  "the key isn't defined in {@describe_scope(scope)}"
}

fn Resolver.describe_scope(self, scope: ScopeId) -> Text {
  if scope == keys.root_scope { "the root scope" } else { "the scope {@keys.label(scope)}" }
}

fn Resolver.find_key_content(edit self, key: Key, filters: Filters) -> Id {
  claim if succeeds { is_nothing_lost() }

  definition = key.last()
  href = definition.piece.attribute("href") else fail Unresolved {
    reason: "the key's definition, {@library.describe(definition.id)}, has no href",
  }

  name =
    key.member else return @library.find_first_topic(@library.find(href.value, filters), filters)

  container = @library.find_container(href.value, name, filters)
  @library.find_member(container, name, filters)
}
