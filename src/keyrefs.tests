import ./manuals { show, topic, use_a }
import ./samples/keyed { borrow_k, k_one, k_two, with_keys }

test "a topic is resolved separately for each scope" {
  map = "<part keyscope='a'>{k_one}{use_a}</part><part keyscope='b'>{use_a}{k_two}</part>"
  expect with_keys(map, borrow_k) == "<p>one</p>\n<p>two</p>"
}

test "an enclosing scope beats an inner one, even from a deeper map" {
  map = "<part keyscope='a'>{k_two}{use_a}</part><mapref href='sub.ditamap'/>"
  expect with_keys(map, borrow_k, submap: k_one) == "<p>one</p>"
}

test "the shallowest map wins, and nesting within a map doesn't count" {
  map = "<mapref href='sub.ditamap'/><part><part>{k_one}</part></part>{k_two}{use_a}"
  expect with_keys(map, borrow_k, submap: k_two) == "<p>one</p>"
}

test "a sibling scope's key is out of reach unless its scope is named" {
  map = "<part keyscope='a'>{k_one}</part><part keyscope='b'>{use_a}</part>"
  expect with_keys(map, borrow_k)
    == "a.dita:1: error: <p conkeyref='k/p'>: the key isn't defined in the scope b"
  expect with_keys(map, "<p conkeyref='a.k/p'/>") == "<p>one</p>"
}

test "keys in borrowed content are the borrower's" {
  map = """
    <part keyscope='a'>{k_one}<keydef keys='inner' href='one.dita'/></part>
    <part keyscope='b'>{use_a}<keydef keys='inner' href='two.dita'/></part>
    """
  expect with_keys(map, "<p conkeyref='a.k/outer'/>") == "<p><p>two</p></p>"
}

test "a key that's defined by another key looks for it in its own scope" {
  map = """
    <part keyscope='a'>{k_one}<keydef keys='alias' keyref='k'/></part>
    <part keyscope='b'>{k_two}{use_a}</part>
    """
  expect with_keys(map, "<p conkeyref='a.alias/p'/>") == "<p>one</p>"
}

test "a conref is used only if the key isn't defined" {
  body = "<p conkeyref='k/p' conref='two.dita#t/p'/>"
  expect with_keys(use_a, body) == "<p>two</p>"
  expect with_keys(use_a + k_one, body) == "<p>one</p>"
  expect with_keys("{use_a}<keydef keys='k'/>", body)
    == "a.dita:1: error: <p conkeyref='k/p'>: the key's definition, root.ditamap:1 <keydef keys='k'>, has no href"
}

test "a cycle through a key names the key's definition" {
  map = "{use_a}\n<keydef keys='self' href='a.dita'/>"
  expect with_keys(map, "<div id='d'>\n<div conkeyref='self/d'/></div>") == """
    a.dita:2: error: circular inclusion
      a.dita:2 <div conkeyref='self/d'> leads to a.dita:1 <div id='d'>
        through root.ditamap:2 <keydef keys='self'>
      reached from root.ditamap:1 <topicref href='a.dita'>
    """
}

test "keys that are defined by each other are a cycle" {
  map = "{use_a}\n<keydef keys='k' keyref='j'/>\n<keydef keys='j' keyref='k'/>"
  expect with_keys(map, borrow_k) == """
    root.ditamap:3: error: circular inclusion
      root.ditamap:3 <keydef keys='j' keyref='k'> leads to root.ditamap:2 <keydef keys='k'>
      root.ditamap:2 <keydef keys='k' keyref='j'> leads to root.ditamap:3 <keydef keys='j'>
      reached from a.dita:1 <p conkeyref='k/p'>
    """
}

test "a cycle through a borrowed definition names every lender" {
  (lent, body) = each(
    ("<keydef id='d' href='a.dita'/>", "<p id='p' conkeyref='k/p'/>"),
    ("<keydef id='d' keyref='k'/>", "<ph keyref='k'/>"),
    ("<keydef id='d'><topicmeta><linktext><ph keyref='k'/></linktext></topicmeta></keydef>", ""),
  )
  report = show(manuals.flatten("{use_a}<keydef keys='k' conref='m.ditamap#d'/>", [
    ("a.dita", topic(body)),
    ("m.ditamap", "<map><keydef id='d' conref='n.ditamap#d'/></map>"),
    ("n.ditamap", "<map>{lent}</map>"),
  ]))
  chain = report.cut_text("\n  reached from").0
  expect chain.contains("error: circular inclusion")
  expect chain.contains("root.ditamap:1 <keydef keys='k'")
  expect chain.contains("through m.ditamap:1 <keydef id='d' conref='n.ditamap#d'>")
  expect chain.contains("through n.ditamap:1 <keydef id='d'>")
}

test "borrowing from a peer topic needs its file" {
  map = "<keydef keys='service' href='service/s.dita#s' scope='peer'/>{use_a}"
  expect with_keys(map, "<p conkeyref='service/fuse'/>")
    == "a.dita:1: error: <p conkeyref='service/fuse'>: can't read service/s.dita: no such file or folder"
}
