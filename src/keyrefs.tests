import ./manuals { show, topic }

// Flattens a map that can use a.dita, with this body, and one.dita and two.dita. Each of those has
// a paragraph p that gives its name, and a paragraph outer that borrows from the key inner.
fn with_keys(map: Str, body: Str, submap: Str = "") -> Text {
  outer = "<p id='outer'><p conkeyref='inner/p'/></p>"
  show(manuals.flatten(map, [
    ("a.dita", topic(body)),
    ("one.dita", topic("<p id='p'>one</p>{outer}")),
    ("two.dita", topic("<p id='p'>two</p>{outer}")),
    ("sub.ditamap", "<map>{submap}</map>"),
  ]))
}

const use_a = "<topicref href='a.dita'/>"
const k_one = "<keydef keys='j k' href='one.dita'/>"
const k_two = "<keydef keys='k' href='two.dita#t'/>"
const borrow_k = "<p conkeyref='k/p'/>"

test "a topic is resolved separately for each scope" {
  map = "<part keyscope='a'>{k_one}{use_a}</part><part keyscope='b'>{use_a}{k_two}</part>"
  expect with_keys(map, borrow_k) == "<p>one</p>\n<p>two</p>"
}

test "an enclosing scope beats an inner one, even from a deeper map" {
  map = "<part keyscope='a'>{k_two}{use_a}</part><mapref href='sub.ditamap'/>"
  expect with_keys(map, borrow_k, submap: k_one) == "<p>one</p>"
}

test "the shallowest map wins, and nesting within a map doesn't count" {
  map = "<mapref href='sub.ditamap'/><part><part>{k_one}</part></part>{k_two}{use_a}"
  expect with_keys(map, borrow_k, submap: k_two) == "<p>one</p>"
}

test "a sibling scope's key is out of reach unless its scope is named" {
  map = "<part keyscope='a'>{k_one}</part><part keyscope='b'>{use_a}</part>"
  expect with_keys(map, borrow_k)
    == "a.dita:1: error: <p conkeyref='k/p'>: the key isn't defined in the scope b"
  expect with_keys(map, "<p conkeyref='a.k/p'/>") == "<p>one</p>"
}

test "keys in borrowed content are the borrower's" {
  map = """
    <part keyscope='a'>{k_one}<keydef keys='inner' href='one.dita'/></part>
    <part keyscope='b'>{use_a}<keydef keys='inner' href='two.dita'/></part>
    """
  expect with_keys(map, "<p conkeyref='a.k/outer'/>") == "<p><p>two</p></p>"
}

test "a key that's defined by another key looks for it in its own scope" {
  map = """
    <part keyscope='a'>{k_one}<keydef keys='alias' keyref='k'/></part>
    <part keyscope='b'>{k_two}{use_a}</part>
    """
  expect with_keys(map, "<p conkeyref='a.alias/p'/>") == "<p>one</p>"
}

test "a conref is used only if the key isn't defined" {
  body = "<p conkeyref='k/p' conref='two.dita#t/p'/>"
  expect with_keys(use_a, body) == "<p>two</p>"
  expect with_keys(use_a + k_one, body) == "<p>one</p>"
  expect with_keys("{use_a}<keydef keys='k'/>", body)
    == "a.dita:1: error: <p conkeyref='k/p'>: the key's definition, root.ditamap:1 <keydef keys='k'>, has no href"
}

test "a cycle through a key names the key's definition" {
  map = "{use_a}\n<keydef keys='self' href='a.dita'/>"
  expect with_keys(map, "<div id='d'>\n<div conkeyref='self/d'/></div>") == """
    a.dita:2: error: circular inclusion
      a.dita:2 <div conkeyref='self/d'> leads to a.dita:1 <div id='d'>
        through root.ditamap:2 <keydef keys='self'>
      reached from root.ditamap:1 <topicref href='a.dita'>
    """
}

test "keys that are defined by each other are a cycle" {
  map = "{use_a}\n<keydef keys='k' keyref='j'/>\n<keydef keys='j' keyref='k'/>"
  expect with_keys(map, borrow_k) == """
    root.ditamap:3: error: circular inclusion
      root.ditamap:3 <keydef keys='j' keyref='k'> leads to root.ditamap:2 <keydef keys='k'>
      root.ditamap:2 <keydef keys='k' keyref='j'> leads to root.ditamap:3 <keydef keys='j'>
      reached from a.dita:1 <p conkeyref='k/p'>
    """
}
