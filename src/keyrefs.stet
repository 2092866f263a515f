// References to keys.
part of resolver

// What a key reference such as "warnings/hot" leads to.
type Key {
  // The winning definition, and then each that the one before it passes on to by its own keyref.
  definitions: List<Frozen<Definition>>,
  member: Text?,  // The id after the slash.
}

// Returns the definition that has the key's address, if any has.
fn Key.last(self) -> Frozen<Definition> { @definitions[@definitions.size - 1] }

// Returns none if the key isn't defined.
fn Resolver.look_up(self, reference: Attribute, scope: ScopeId) -> Key? {
  @chase_key(reference, scope, :start) catch TooDeep(_) {
    fail Unresolved { reason: "more than {max_nesting} keys are defined by one another" }
  }
}

fn Resolver.chase_key(self, reference: Attribute, scope: ScopeId, trail: Trail) -> Key? {
  max_depth max_nesting

  (name, member) = reference.value.trim().cut('/')
  definition = @definitions[(try @keys.look_up(scope, name)).binding.definition]
  home = definition.place.scope
  target = Target { element: definition.id, context: Context { scope: home } }
  longer = trail.follow(Step { source: reference.site.id, attribute: reference.name, target })

  if definition.piece.attribute("keyref") is some(next)
      and @chase_key(next, home, longer) is some(key) {
    return Key { definitions: [definition] + key.definitions, member: member else key.member }
  }

  Key { definitions: [definition], member }
}

fn Resolver.undefined_key(self, scope: ScopeId) -> Text {
  if scope == keys.root_scope { return "the key isn't defined in the root scope" }
  "the key isn't defined in the scope {@keys.label(scope)}"
}

fn Resolver.find_key_content(edit self, key: Key) -> Id {
  definition = key.last()
  href = definition.piece.attribute("href") else fail Unresolved {
    reason: "the key's definition, {@library.describe(definition.id)}, has no href",
  }

  found = @library.first_topic(@library.find(href.value))
  if key.member is some(name) { @library.member(@library.container(found), name) } else { found }
}
