// Key scopes, and which definition of a key wins in each.
part proofs/keys

pub type ScopeId = Size

pub const root_scope: ScopeId = 0

// Where an element stands: how many maps below the root map it is, and its place in document order
// once every submap is counted as standing where it's referenced.
pub data Position { map_depth: Int, order: Int }

// `definition` is the caller's number for the element that defines the key.
pub data Binding { position: Position, definition: Int }

type Scope { parent: ScopeId?, position: Position, label: Text }
type Bindings = Map<(ScopeId, Text), List<Binding>>

pub type KeySpace {
  scopes: List<Scope>,
  bindings: Bindings = Map(),
  named_children: Map<(ScopeId, Text), List<ScopeId>> = Map(),
}
  claim every id, scope in @scopes {
    if scope.parent is some(parent) { parent < id }
  }

  // A name only ever leads from a scope to its own child.
  claim every name, children in @named_children {
    every child in children { child < @scopes.size and @scopes[child].parent == name.0 }
  }

pub fn KeySpace.new() -> KeySpace {
  root = Scope { parent: none, position: Position { map_depth: 0, order: 0 }, label: "" }
  KeySpace { scopes: [root] }
}

// A scope can have several names, and two scopes can share one.
pub fn KeySpace.open_scope(edit self, parent: ScopeId, name: Str, position: Position) -> ScopeId {
  require parent < @scopes.size

  claim result == (old @scopes).size and @parent(result) == parent
  claim @scopes[..result] == old @scopes and identical(@bindings, old @bindings)

  label: Text = if parent == root_scope { name } else { "{@label(parent)}.{name}" }
  @scopes.push(Scope { parent, position, label })
  scope = @scopes.size - 1
  @add_name(scope, name)
  scope
}

pub fn KeySpace.add_name(edit self, scope: ScopeId, name: Str) {
  claim @scopes[scope].parent is some(parent) and @children_named(parent, name).has(scope)

  parent = @parent(scope) else panic("the root scope has no name")
  @named_children.get_or_insert((parent, name), []).push_unique(scope)
}

// Returns the scope's first name after those of the scopes around it, such as "guide.pro".
pub fn KeySpace.label(self, scope: ScopeId) -> Str { @scopes[scope].label }

fn KeySpace.parent(self, scope: ScopeId) -> ScopeId? { @scopes[scope].parent }

// Returns how many scopes are around this one.
pub fn KeySpace.depth(self, scope: ScopeId) -> Int {
  if @parent(scope) is some(parent) { @depth(parent) + 1 } else { 0 }
}

// Returns the scope that's this many levels out, or the root scope if there are fewer.
pub fn KeySpace.ancestor(self, scope: ScopeId, levels: Int) -> ScopeId {
  if levels > 0 and @parent(scope) is some(parent) { @ancestor(parent, levels - 1) } else { scope }
}

pub fn KeySpace.is_within(self, inner: ScopeId, outer: ScopeId) -> Bool {
  claim result == encloses(self, outer, inner)

  inner == outer or (@parent(inner) is some(parent) and @is_within(parent, outer))
}

pub fn KeySpace.define(edit self, scope: ScopeId, key: Str, binding: Binding) {
  // A definition joins its own scope and no other, and none is lost.
  claim @own_bindings(scope, key) == (old self).own_bindings(scope, key) + [binding]
  claim every other: (ScopeId, Text) {
    (other.0 == scope and other.1 == key) or @bindings.get(other) == (old @bindings).get(other)
  }

  claim every other: ScopeId, made: Binding {
    if is_made_in(self, other, made) {
      is_made_in(old self, other, made) or (other == scope and made == binding)
    }
  }

  @bindings.get_or_insert((scope, key), []).push(binding)
}

// Takes back the definition with this number, and all the later ones. Their scopes stay.
pub fn KeySpace.forget_from(edit self, first: Int) {
  claim every scope: ScopeId, made: Binding {
    if is_made_in(self, scope, made) { is_made_in(old self, scope, made) }
  }

  for _, edit bindings in @bindings { bindings.retain(binding => binding.definition < first) }
}

fn KeySpace.own_bindings(self, scope: ScopeId, key: Str) -> [Binding] {
  from self

  @bindings.get((scope, key)) else []
}

fn KeySpace.children_named(self, scope: ScopeId, name: Str) -> [ScopeId] {
  from self

  @named_children.get((scope, name)) else []
}

// True if `outer` is `inner`, or is around it.
pub spec fn encloses(space: KeySpace, outer: ScopeId, inner: ScopeId) -> Bool {
  decreases inner

  if outer == inner { return true }
  if inner >= space.scopes.size { return false }
  space.scopes[inner].parent is some(parent) and parent < inner and encloses(space, outer, parent)
}

// Whatever is around `middle` is around all that's inside it.
pub proof fn encloses_through(space: KeySpace, middle: ScopeId) {
  claim every outer: ScopeId, inner: ScopeId {
    if encloses(space, outer, middle) and encloses(space, middle, inner) {
      encloses(space, outer, inner)
    }
  } by {
    encloses_is_transitive(space, outer, middle, inner)
  }
}

// True if a definition was made in this very scope, under any name.
pub spec fn is_made_in(space: KeySpace, scope: ScopeId, binding: Binding) -> Bool {
  any name, bindings in space.bindings { name.0 == scope and bindings.has(binding) }
}

// A key's definition, the scope in which it won, and the position that it counted as having there.
pub data Winner { scope: ScopeId, rank: Position, binding: Binding }

pub fn KeySpace.look_up(self, scope: ScopeId, key: Str) -> Winner? {
  // An enclosing scope beats an inner one: the key is found if any scope around the reference
  // defines it, and no scope around the winning one does.
  claim if result is none {
    every outer: ScopeId {
      if encloses(self, outer, scope) { @own_bindings(outer, key).is_empty() }
    }
  }

  claim if result is some(winner) {
    every outer: ScopeId {
      if outer != winner.scope and encloses(self, outer, winner.scope) {
        @own_bindings(outer, key).is_empty()
      }
    }
  }

  // Within that scope the shallowest map wins, and then document order.
  claim if result is some(winner) {
    every rival in @own_bindings(winner.scope, key) { not outranks(rival.position, winner.rank) }
  }

  claim if result is some(winner) and not key.has('.') { winner.rank == winner.binding.position }

  // Another product's definition never comes in, unless the key names its scope with a dot.
  claim if result is some(winner) {
    encloses(self, winner.scope, scope)
      and (key.has('.') or @own_bindings(winner.scope, key).has(winner.binding))
  }

  claim if result is some(winner) and not key.has('.') {
    is_made_in(self, winner.scope, winner.binding)
  }

  // The same rules hold for a qualified name, in each scope along its way.
  claim if result is some(winner) { wins(self, winner.scope, key, winner.binding) }
  claim every outer: ScopeId {
    if encloses(self, outer, scope) and knows(self, outer, key) {
      result is some(winner) and encloses(self, winner.scope, outer)
    }
  }

  if @parent(scope) is some(parent) and @look_up(parent, key) is some(winner) { return winner }
  var answers = Answers()
  best = try @best_candidate(scope, key, edit answers)
  Winner { scope, rank: best.rank, binding: best.binding }
}

// Returns what would win if only the definitions that pass a test had been made.
pub fn KeySpace.look_up_among(
  edit self,
  scope: ScopeId,
  key: Str,
  counts: fn(Binding) -> Bool,
) -> Winner? {
  var counted = Bindings()
  for levels in 0..=@depth(scope) { @gather(@ancestor(scope, levels), key, edit counted) }
  for _, edit bindings in counted { bindings.retain(counts) }

  // These stand in for a moment, since a copy of all the scopes would be slow.
  all = replace(edit @bindings, counted)
  winner = @look_up(scope, key)
  @bindings = all
  winner
}

// Adds every definition that could give a scope this key, by a plain or a qualified name.
fn KeySpace.gather(self, scope: ScopeId, key: Str, edit found: Bindings) {
  if found.has((scope, key)) { return }
  found[(scope, key)] = @own_bindings(scope, key)
  for dot, byte in key.bytes {
    if byte != '.' { continue }
    for child in @children_named(scope, key[..dot]) { @gather(child, key[dot + 1..], edit found) }
  }
}

spec fn outranks(a: Position, b: Position) -> Bool {
  a.map_depth < b.map_depth or (a.map_depth == b.map_depth and a.order < b.order)
}

// True if a scope defines a key, or the key starts with the name of a child that knows the rest.
spec fn knows(space: KeySpace, scope: ScopeId, key: Str) -> Bool {
  decreases key.size

  not space.own_bindings(scope, key).is_empty() or any dot in 0..key.size {
    key[dot] == '.' and any child in space.children_named(scope, key[..dot]) {
      knows(space, child, key[dot + 1..])
    }
  }
}

// True if nothing that gives this scope the key comes before this position.
spec fn is_unbeaten(space: KeySpace, scope: ScopeId, key: Str, rank: Position) -> Bool {
  every rival in space.own_bindings(scope, key) { not outranks(rival.position, rank) }
    and every dot in 0..key.size {
      if key[dot] == '.' {
        every child in space.children_named(scope, key[..dot]) {
          if knows(space, child, key[dot + 1..]) {
            not outranks(space.scopes[child].position, rank)
          }
        }
      }
    }
}

// True if a definition is this scope's own and unbeaten, or it wins in a child that's unbeaten.
spec fn wins(space: KeySpace, scope: ScopeId, key: Str, binding: Binding) -> Bool {
  decreases key.size

  (space.own_bindings(scope, key).has(binding) and is_unbeaten(space, scope, key, binding.position))
    or any dot in 0..key.size {
      key[dot] == '.' and any child in space.children_named(scope, key[..dot]) {
        wins(space, child, key[dot + 1..], binding)
          and is_unbeaten(space, scope, key, space.scopes[child].position)
      }
    }
}

type Candidate { rank: Position, binding: Binding }

// What inner scopes have answered during one lookup, by what was left of the key. Scope names with
// dots can split a key in exponentially many ways, which share a few questions.
type Answers = Map<(ScopeId, Text), Candidate?>

fn KeySpace.best_candidate(self, scope: ScopeId, key: Str, edit answers: Answers) -> Candidate? {
  proved require are_right(self, answers)
  claim are_right(self, answers) and is_right(self, scope, key, result)
  claim if result is none { @own_bindings(scope, key).is_empty() }
  claim if result is some(best) {
    every rival in @own_bindings(scope, key) { not outranks(rival.position, best.rank) }
  }

  claim if result is some(best) and not key.has('.') {
    best.rank == best.binding.position and @own_bindings(scope, key).has(best.binding)
  }

  var candidates =
    @own_bindings(scope, key).map(binding => Candidate { rank: binding.position, binding })
  if key.has('.') {
    candidates.append(@qualified_candidates(scope, key, edit answers))
  }

  // Ranks tie if one child scope gives the key under two names, as a + b.k and as a.b + k.
  best = try candidates.min_by(
    each => (
      each.rank.map_depth,
      each.rank.order,
      each.binding.position.map_depth,
      each.binding.position.order,
    )
  )

  prove every each in candidates { not outranks(each.rank, best.rank) }
  prove is_unbeaten(self, scope, key, best.rank)
  prove is_qualified(self, scope, key, best)
    or (@own_bindings(scope, key).has(best.binding) and best.rank == best.binding.position)
  prove wins(self, scope, key, best.binding)
  best
}

// A child scope's key is known to its parent as "child.key", and ranks as if it were defined where
// the child scope begins. Both names can have dots, so any dot may be the one between them.
fn KeySpace.qualified_candidates(
  self,
  scope: ScopeId,
  key: Str,
  edit answers: Answers,
) -> List<Candidate> {
  proved require are_right(self, answers)
  claim are_right(self, answers)
  claim every candidate in result { is_qualified(self, scope, key, candidate) }
  claim every dot in 0..key.size {
    if key[dot] == '.' {
      are_heard(self, @children_named(scope, key[..dot]), key[dot + 1..], result)
    }
  }

  var found = List<Candidate>()
  for dot, byte in key.bytes {
    invariant are_right(self, answers)

    // Every way to split the key at an earlier dot has been tried.
    invariant every done in 0..dot {
      if key[done] == '.' {
        are_heard(self, @children_named(scope, key[..done]), key[done + 1..], found)
      }
    }

    if byte != '.' { continue }
    children = @children_named(scope, key[..dot])
    rest = key[dot + 1..]
    spec before = found
    for at, child in children {
      invariant every candidate in found { is_qualified(self, scope, key, candidate) }
      invariant every candidate in before { found.has(candidate) }
      invariant are_heard(self, children[..at], rest, found)

      if not answers.has((child, rest)) {
        answer = @best_candidate(child, rest, edit answers)
        answers[(child, rest)] = answer
      }

      if answers[(child, rest)] is some(inner) {
        found.push(Candidate { ..inner, rank: @scopes[child].position })
      }
    }
  }

  found
}
