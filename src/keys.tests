fn at(map_depth: Int, order: Int) -> Position { Position { map_depth, order } }

// In these tests, a definition's number is its place in document order.
fn KeySpace.add(edit self, scope: ScopeId, key: Str, position: Position) {
  @define(scope, key, Binding { position, definition: position.order })
}

fn KeySpace.winner(self, scope: ScopeId, key: Str) -> Int? {
  @look_up(scope, key)?.binding.definition
}

test "the outermost scope wins, then the shallowest map, then document order" {
  var space = KeySpace()
  inner = space.open_scope(root_scope, "a", at(0, 1))
  space.add(inner, "k", at(0, 2))
  expect space.winner(inner, "k") == 2 and space.winner(root_scope, "k") is none

  space.add(root_scope, "k", at(2, 3))
  expect space.winner(inner, "k") == 3

  space.add(root_scope, "k", at(1, 4))
  space.add(root_scope, "k", at(1, 5))
  expect space.winner(inner, "k") == 4
}

test "another scope's key is reached only through one of that scope's names" {
  var space = KeySpace()
  a = space.open_scope(root_scope, "a", at(0, 1))
  b = space.open_scope(root_scope, "b", at(0, 2))
  space.add_name(b, "v1.0")
  c = space.open_scope(b, "c", at(0, 3))
  space.add(c, "x.y", at(0, 4))
  expect space.winner(a, each("b.c.x.y", "v1.0.c.x.y")) == 4
  expect space.winner(a, each("x.y", "c.x.y", "b.x.y")) is none
  expect space.winner(c, "c.x.y") == 4 and space.label(c) == "b.c"
}

test "a qualified key counts as defined where its scope begins" {
  var space = KeySpace()
  a = space.open_scope(root_scope, "a", at(0, 1))
  space.add(a, "k", at(3, 2))
  space.add(root_scope, "a.k", at(0, 3))
  expect space.winner(root_scope, "a.k") == 2
}

test "a key that can be split among scopes in very many ways is found quickly" {
  var space = KeySpace(), scope = root_scope
  for order in 0..40 {
    scope = space.open_scope(scope, "a", at(0, order))
    space.add_name(scope, "a.a")
  }

  space.add(scope, "k", at(0, 40))
  expect space.winner(root_scope, "a.".repeat(60) + "k") == 40
}

test "if one scope gives a qualified name twice, the shallower definition wins" {
  var space = KeySpace()
  inner = space.open_scope(root_scope, "a", at(0, 1))
  space.add_name(inner, "a.b")
  (deep, shallow) = each(("b.k", "k"), ("k", "b.k"))
  space.add(inner, deep, at(1, 2))
  space.add(inner, shallow, at(0, 3))
  expect space.winner(root_scope, "a.b.k") == 3
}

table Name | text: Str {
  k        | "k"
  a        | "a"
  a_k      | "a.k"
  a_a      | "a.a"
  a_a_k    | "a.a.k"
}

type Move = open(Name) | close | define(Name, counts: Bool)

test "a lookup among some definitions is as if the others had never been made" (moves: List<Move>) {
  var all = KeySpace(), some_only = KeySpace(), scope = root_scope
  for order, move in moves {
    match move {
      :open(name) => {
        _ = some_only.open_scope(scope, name.text, at(0, order))
        scope = all.open_scope(scope, name.text, at(0, order))
      }
      :close => scope = all.ancestor(scope, 1)
      :define(name, counts) => {
        all.add(scope, name.text, at(0, order))
        if counts { some_only.add(scope, name.text, at(0, order)) }
      }
    }
  }

  for key in Name.all.map(name => name.text) {
    before = all.look_up(scope, key)
    expect all.look_up_among(scope, key, binding => moves[binding.definition] is :define(_, true))
      == some_only.look_up(scope, key)
    expect all.look_up(scope, key) == before
  }
}
