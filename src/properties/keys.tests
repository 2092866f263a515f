// Compares the definitions that win in generated manuals with a slow model that's written from
// DITA's rules.
import /src/manuals { linktext_key, show_document, topic }

table KeyName | text: Str {
  k           | "k"
  a_k         | "a.k"
  b_k         | "b.k"
  a_b_k       | "a.b.k"
}

table ScopeNames | text: Str {
  unscoped       | ""
  a              | "a"
  b              | "b"
  both           | "b a"
  dotted         | "a.b"
}

// A manual is generated as its moves in document order. What's still open at the end is closed.
type Move =
  | define(KeyName)
  | use_topic
  | open_group(ScopeNames)
  | open_submap(on_reference: ScopeNames, on_map: ScopeNames)
  | close

// Returns the XML of the moves up to the matching close. Each definition's text is its move's
// number.
fn write_moves(moves: [Move], edit at: Int, edit files: List<(Text, Text)>) -> Text {
  var map = ""
  while at < moves.size {
    number = at
    at += 1
    match moves[number] {
      :define(key) => map.add(linktext_key(key.text, "{number}"))
      :use_topic => map.add("<topicref href='t.dita'/>")
      :open_group(names) => {
        map.add("<part keyscope='{names.text}'>{write_moves(moves, edit at, edit files)}</part>")
      }
      :open_submap(on_reference, on_map) => {
        map.add("<mapref keyscope='{on_reference.text}' href='{number}.ditamap'/>")
        inside = write_moves(moves, edit at, edit files)
        files.push(("{number}.ditamap", "<map keyscope='{on_map.text}'>{inside}</map>"))
      }
      :close => break
    }
  }

  map
}

type ModelKey { name: Text, map_depth: Int, order: Int, own_depth: Int, number: Int }
type ModelScope { parent: Int?, names: Text, map_depth: Int, order: Int, keys: List<ModelKey> = [] }

// Returns the number of the winning definition of each key, for each use of the topic.
fn model_winners(moves: [Move]) -> List<List<Int?>> {
  var scopes: List<ModelScope> = [ModelScope { parent: none, names: "", map_depth: 0, order: 0 }]
  var open: List<(Int, Int)> = [(0, 0)], used_in = List<Int>()
  for order, move in moves {
    (scope, depth) = open.last() else break
    match move {
      :define(key) => {
        scopes[scope].keys.push(ModelKey {
          name: key.text,
          map_depth: depth,
          order,
          own_depth: depth,
          number: order,
        })
      }
      :use_topic => used_in.push(scope)
      :open_group(:unscoped) => open.push((scope, depth))
      :open_submap(:unscoped, :unscoped) => open.push((scope, depth + 1))
      :open_group(names) => {
        open.push((scopes.size, depth))
        scopes.push(ModelScope { parent: scope, names: names.text, map_depth: depth, order })
      }
      :open_submap(on_reference, on_map) => {
        open.push((scopes.size, depth + 1))
        names = "{on_reference.text} {on_map.text}"
        map_depth = if on_reference == :unscoped { depth + 1 } else { depth }
        scopes.push(ModelScope { parent: scope, names, map_depth, order })
      }
      :close => { _ = open.pop() }
    }
  }

  // Each scope hands its winners up under qualified names. Longer names than we ask for are
  // dropped.
  for at in reverse 0..scopes.size {
    scopes[at].keys.sort_by(key => (key.map_depth, key.order, key.own_depth, key.number))
    var seen = Set<Text>()
    scopes[at].keys.retain(key => seen.add(key.name))
    child = copy scopes[at]
    parent = child.parent else continue
    for name in child.names.words() {
      for key in child.keys.filter(key => key.name.size < 5) {
        scopes[parent].keys.push(ModelKey {
          name: "{name}.{key.name}",
          map_depth: child.map_depth,
          order: child.order,
          own_depth: key.own_depth,
          number: key.number,
        })
      }
    }
  }

  // Then each scope puts all of its parent's keys ahead of its own, and the first one wins.
  for at in 0..scopes.size {
    if scopes[at].parent is some(parent) { scopes[at].keys = scopes[parent].keys + scopes[at].keys }
  }

  used_in.map(scope => KeyName.all.map(wanted => {
    scopes[scope].keys.first_where(key => key.name == wanted.text)?.number
  }))
}

test "every use of a topic gets the keys that the model gives it" (
  first: List<Move>,
  rest: List<Move>,
) {
  // The two lists start out in sibling scopes, which a random list seldom has.
  moves: List<Move> = [Move.open_group(:a), :use_topic]
    + first.filter(move => move != :close)
    + List.filled(1 + first.count(move => move is :open_group(_) | :open_submap(_, _)), Move.close)
    + [:use_topic, :open_group(:b), :use_topic]
    + rest.flat_map(move => [move, :use_topic])

  body = KeyName.all.map(key => "<ph keyref='{key.text}'/>").join("")
  var files: List<(Text, Text)> = [("t.dita", topic(body))], at = 0
  map = write_moves(moves, edit at, edit files)
  outcome = manuals.flatten(map, files)

  expected = model_winners(moves).map(
    winners => KeyName.all
      .map(key => match winners[Int(key)] {
        some(number) => "<ph>{number}</ph>"
        none => "<ph keyref='{key.text}'/>"
      })
      .join("")
  )
  expect show_document(outcome) == expected.join("\n")
}
