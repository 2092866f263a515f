import ./manuals { keyword_key, show, topic, use_a }

// Flattens a map that can use a.dita, with this body, and one.dita and two.dita. Each of those has
// a paragraph p that gives its name, and a paragraph outer that borrows from the key inner.
fn with_keys(map: Str, body: Str, submap: Str = "") -> Text {
  outer = "<p id='outer'><p conkeyref='inner/p'/></p>"
  show(manuals.flatten(map, [
    ("a.dita", topic(body)),
    ("one.dita", topic("<p id='p'>one</p>{outer}")),
    ("two.dita", topic("<p id='p'>two</p>{outer}")),
    ("sub.ditamap", "<map>{submap}</map>"),
  ]))
}

const k_one = "<keydef keys='j k' href='one.dita'/>"
const k_two = "<keydef keys='k' href='two.dita#t'/>"
const borrow_k = "<p conkeyref='k/p'/>"

test "a topic is resolved separately for each scope" {
  map = "<part keyscope='a'>{k_one}{use_a}</part><part keyscope='b'>{use_a}{k_two}</part>"
  expect with_keys(map, borrow_k) == "<p>one</p>\n<p>two</p>"
}

test "an enclosing scope beats an inner one, even from a deeper map" {
  map = "<part keyscope='a'>{k_two}{use_a}</part><mapref href='sub.ditamap'/>"
  expect with_keys(map, borrow_k, submap: k_one) == "<p>one</p>"
}

test "the shallowest map wins, and nesting within a map doesn't count" {
  map = "<mapref href='sub.ditamap'/><part><part>{k_one}</part></part>{k_two}{use_a}"
  expect with_keys(map, borrow_k, submap: k_two) == "<p>one</p>"
}

test "a sibling scope's key is out of reach unless its scope is named" {
  map = "<part keyscope='a'>{k_one}</part><part keyscope='b'>{use_a}</part>"
  expect with_keys(map, borrow_k)
    == "a.dita:1: error: <p conkeyref='k/p'>: the key isn't defined in the scope b"
  expect with_keys(map, "<p conkeyref='a.k/p'/>") == "<p>one</p>"
}

test "keys in borrowed content are the borrower's" {
  map = """
    <part keyscope='a'>{k_one}<keydef keys='inner' href='one.dita'/></part>
    <part keyscope='b'>{use_a}<keydef keys='inner' href='two.dita'/></part>
    """
  expect with_keys(map, "<p conkeyref='a.k/outer'/>") == "<p><p>two</p></p>"
}

test "a key that's defined by another key looks for it in its own scope" {
  map = """
    <part keyscope='a'>{k_one}<keydef keys='alias' keyref='k'/></part>
    <part keyscope='b'>{k_two}{use_a}</part>
    """
  expect with_keys(map, "<p conkeyref='a.alias/p'/>") == "<p>one</p>"
}

test "a conref is used only if the key isn't defined" {
  body = "<p conkeyref='k/p' conref='two.dita#t/p'/>"
  expect with_keys(use_a, body) == "<p>two</p>"
  expect with_keys(use_a + k_one, body) == "<p>one</p>"
  expect with_keys("{use_a}<keydef keys='k'/>", body)
    == "a.dita:1: error: <p conkeyref='k/p'>: the key's definition, root.ditamap:1 <keydef keys='k'>, has no href"
}

test "a cycle through a key names the key's definition" {
  map = "{use_a}\n<keydef keys='self' href='a.dita'/>"
  expect with_keys(map, "<div id='d'>\n<div conkeyref='self/d'/></div>") == """
    a.dita:2: error: circular inclusion
      a.dita:2 <div conkeyref='self/d'> leads to a.dita:1 <div id='d'>
        through root.ditamap:2 <keydef keys='self'>
      reached from root.ditamap:1 <topicref href='a.dita'>
    """
}

test "keys that are defined by each other are a cycle" {
  map = "{use_a}\n<keydef keys='k' keyref='j'/>\n<keydef keys='j' keyref='k'/>"
  expect with_keys(map, borrow_k) == """
    root.ditamap:3: error: circular inclusion
      root.ditamap:3 <keydef keys='j' keyref='k'> leads to root.ditamap:2 <keydef keys='k'>
      root.ditamap:2 <keydef keys='k' keyref='j'> leads to root.ditamap:3 <keydef keys='j'>
      reached from a.dita:1 <p conkeyref='k/p'>
    """
}

test "an empty element takes its key's text, for each scope" {
  map = """
    <part keyscope='a'>{keyword_key("name", "Pro<tm>X</tm>")}{use_a}</part>
    <part keyscope='b'>{keyword_key("name", "Lite")}{use_a}</part>
    """
  expect with_keys(map, "<ph keyref='name'> </ph><ph keyref='name'>own</ph>")
    == "<ph>Pro<tm>X</tm></ph><ph>own</ph>\n<ph>Lite</ph><ph>own</ph>"
}

test "keys in a key's text belong to the scope that defines it" {
  full = keyword_key("full", "Acme <keyword keyref='model'/>")
  map = """
    <part keyscope='a'>{full}{keyword_key("model", "100")}</part>
    <part keyscope='b'>{full}{keyword_key("model", "200")}{use_a}</part>
    """
  expect with_keys(map, "<ph keyref='a.full'/><ph keyref='full'/>")
    == "<ph>Acme <keyword>100</keyword></ph><ph>Acme <keyword>200</keyword></ph>"
}

test "a key's text can be borrowed, or come from another key" {
  map = """
    {use_a}<keydef keys='alias' keyref='name'/>
    <keydef keys='name'><topicmeta conref='#m'/></keydef>
    <topicmeta id='m'><keywords><keyword conref='#w'/><keyword id='w'>Pro</keyword></keywords></topicmeta>
    """
  expect with_keys(map, "<ph keyref='alias'/>") == "<ph>Pro</ph>"
}

test "a link takes its key's address, and the text that suits it" {
  text = "<topicmeta><linktext>Site</linktext><keywords><keyword>K</keyword></keywords></topicmeta>"
  map = "{use_a}<keydef keys='k' href='https://a.example/' scope='external'>{text}</keydef>"
  link = "href='https://a.example/' scope='external'"
  expect with_keys(map, "<xref keyref='k' href='old.pdf' format='pdf'/>")
    == "<xref {link}>Site</xref>"
  expect with_keys(map, "<link keyref='k'/>") == "<link {link}><linktext>Site</linktext></link>"
  expect with_keys(map, "<image keyref='k'/>") == "<image {link}><alt>Site</alt></image>"
  expect with_keys(map, "<term keyref='k'/>") == "<term {link}>K</term>"
  expect with_keys(map, "<coderef keyref='k'/>") == "<coderef {link}/>"
}

test "a link can name an element, and says which scope's copy it means" {
  expect with_keys("{use_a}<part keyscope='a'>{k_one}</part>", "<xref keyref='a.k/p'/>")
    == "<xref href='one.dita#t/p' resolved-keyscope='a'/>"
}

test "a keyref that gives nothing warns, and the element keeps what it has" {
  expect with_keys("{use_a}<keydef keys='k'/>", "<xref keyref='x' href='b.dita'/><ph keyref='k'/>")
    == """
      a.dita:1: warning: <xref keyref='x'>: the key isn't defined in the root scope
      a.dita:1: warning: <ph keyref='k'>: the key has no text and no href
      <xref keyref='x' href='b.dita'/><ph/>
      """
}

test "a key whose text needs itself is a cycle" {
  map = "{keyword_key("k", "<ph conref='a.dita#t/p'/>")}\n{use_a}"
  expect with_keys(map, "\n<ph id='p' keyref='k'/>") == """
    a.dita:2: error: circular inclusion
      a.dita:2 <ph id='p' keyref='k'> leads to root.ditamap:1 <keyword>
        through root.ditamap:1 <keydef keys='k'>
      root.ditamap:1 <ph conref='a.dita#t/p'> leads to a.dita:2 <ph id='p'>
    """
}

test "an element may be inside its own copy from another scope" {
  map = """
    <part keyscope='a'>{keyword_key("k", "<ph conref='a.dita#t/p'/>")}{keyword_key("j", "end")}</part>
    <part keyscope='b'>{keyword_key("k", "<ph conref='a.dita#t/p'/>")}
    <keydef keys='j' keyref='a.k'/></part>
    <part keyscope='c'><keydef keys='j' keyref='b.k'/>{use_a}</part>
    """
  expect with_keys(map, "<ph id='p' keyref='j'/>") == "<ph id='p'><ph><ph>end</ph></ph></ph>"
}

test "a key's text brings the namespaces that it needs" {
  map = "{use_a}<part xmlns:m='urn:m'>{keyword_key("k", "<m:x/>")}</part>"
  expect with_keys(map, "<ph keyref='k'/>") == "<ph xmlns:m='urn:m'><m:x/></ph>"
}

test "a cycle through a key's borrowed metadata names every lender, whichever comes first" {
  definition = "<keydef keys='p'><topicmeta conref='m.ditamap#tm'/></keydef>"
  report = show(manuals.flatten(each(use_a + definition, definition + use_a), [
    ("a.dita", topic("<ph keyref='p'/>")),
    ("m.ditamap", "<map><topicmeta id='tm'><keywords conref='u.dita#t/ks'/></topicmeta></map>"),
    ("u.dita", topic("<keywords id='ks'><keyword><keyword keyref='p'/></keyword></keywords>")),
  ]))
  expect report.cut_text("\n  reached from").0 == """
    u.dita:1: error: circular inclusion
      u.dita:1 <keyword keyref='p'> leads to u.dita:1 <keyword>
        through root.ditamap:1 <keydef keys='p'>
        through root.ditamap:1 <topicmeta conref='m.ditamap#tm'>
        through m.ditamap:1 <topicmeta id='tm'>
        through m.ditamap:1 <keywords conref='u.dita#t/ks'>
        through u.dita:1 <keywords id='ks'>
    """
}

test "a cycle through a borrowed definition names every lender" {
  (lent, body) = each(
    ("<keydef id='d' href='a.dita'/>", "<p id='p' conkeyref='k/p'/>"),
    ("<keydef id='d' keyref='k'/>", "<ph keyref='k'/>"),
    ("<keydef id='d'><topicmeta><linktext><ph keyref='k'/></linktext></topicmeta></keydef>", ""),
  )
  report = show(manuals.flatten("{use_a}<keydef keys='k' conref='m.ditamap#d'/>", [
    ("a.dita", topic(body)),
    ("m.ditamap", "<map><keydef id='d' conref='n.ditamap#d'/></map>"),
    ("n.ditamap", "<map>{lent}</map>"),
  ]))
  chain = report.cut_text("\n  reached from").0
  expect chain.contains("error: circular inclusion")
  expect chain.contains("root.ditamap:1 <keydef keys='k'")
  expect chain.contains("through m.ditamap:1 <keydef id='d' conref='n.ditamap#d'>")
  expect chain.contains("through n.ditamap:1 <keydef id='d'>")
}

test "a key's link text may use its keyword, even if both are borrowed" {
  map = """
    {use_a}<keydef keys='k'><topicmeta conref='#m'/></keydef>
    <topicmeta id='m'><linktext>About <ph keyref='k'/></linktext>
    <keywords><keyword>Pro</keyword></keywords></topicmeta>
    """
  expect with_keys(map, "<xref keyref='k'/>") == "<xref>About <ph>Pro</ph></xref>"
}

test "a key takes the first keyword of a borrowed range, as it does of those written out" {
  words = "<keyword id='a'>Pro</keyword> <keyword id='b'>Max</keyword>"
  inside = each(words, "<keyword conref='a.dita#t/a' conrefend='a.dita#t/b'/>")
  map = "{use_a}<keydef keys='k'><topicmeta><keywords>{inside}</keywords></topicmeta></keydef>"
  expect with_keys(map, "<ph keyref='k'/>{words}") == "<ph>Pro</ph>{words}"
}

test "a key's text may borrow the element that uses it, if that's given another key" {
  definitions = keyword_key("full", "<ph conref='l.dita#t/p'/>")
    + keyword_key("model", "<ph conref='l.dita#t/p' keyref='brand'/> Pro")
    + keyword_key("brand", "Acme")
  outcome = manuals.flatten(use_a + definitions, [
    ("a.dita", topic("<ph keyref='full'/>")),
    ("l.dita", topic("<ph id='p' keyref='model'/>")),
  ])
  expect show(outcome) == "<ph><ph><ph>Acme</ph> Pro</ph></ph>"
}

test "an element keeps its own content, even if that's only another element" {
  expect with_keys(use_a + keyword_key("k", "Pro"), "<ph keyref='k'><image href='a.png'/></ph>")
    == "<ph><image href='a.png'/></ph>"
}

test "a link to an element is an error if its key's file can't be read" {
  expect with_keys("{use_a}<keydef keys='k' href='gone.dita'/>", "<xref keyref='k/p'/>")
    == "a.dita:1: error: <xref keyref='k/p'>: can't read gone.dita: no such file or folder"
}

test "a key's text that can't be borrowed is an error" {
  meta =
    each("<topicmeta conref='gone.dita'/>", "<topicmeta><linktext conref='gone.dita'/></topicmeta>")
  outcome = manuals.flatten("{use_a}<keydef keys='k'>{meta}</keydef>", [
    ("a.dita", topic("<ph keyref='k'/>")),
  ])
  expect outcome.document is none and show(outcome).contains("can't read gone.dita")
}

test "a link takes its key's format, and can name a branch of a map" {
  map = "{use_a}<keydef keys='m' href='sub.ditamap' format='ditamap'/>"
  expect with_keys(map, "<xref keyref='m/b'/>", submap: "<part id='b'/>")
    == "<xref href='sub.ditamap#b' format='ditamap'/>"
}

test "a name that's left empty warns, even if its key has an href" {
  (href, reason) = each(
    ("one.pdf", "the key has no text, so this is left empty"),
    ("one.dita", "this is left empty, since one.dita:1 <topic id='t'> has no title"),
  )
  map = "{use_a}<keydef keys='k' href='{href}'/>"
  expect with_keys(map, "Unplug the <keyword keyref='k'/>.") == """
    a.dita:1: warning: <keyword keyref='k'>: {reason}
    Unplug the <keyword href='{href}'/>.
    """
}

test "an empty element gets text or a warning, unless it's a link that can take no title" {
  name = each("ph", "keyword", "term", "cite", "author", "uicontrol", "xref", "link", "image")
  href = each("", " href='one.dita'", " href='one.pdf'", " href='https://a.example/'")
  metadata = each(
    "",
    "<linktext>Text</linktext>",
    "<navtitle>Text</navtitle>",
    "<keywords><indexterm>other</indexterm></keywords>",
  )
  map = "{use_a}<keydef keys='alias' keyref='k'/><keydef keys='k'{href}><topicmeta>{metadata}</topicmeta></keydef>"
  shown = with_keys(map, "<{name} keyref='{each("k", "alias")}'/>")

  is_link = name is "xref" | "link" | "image" and href != ""
  misses_title = href == " href='one.dita'" and name != "image"
  expect shown.contains("a.dita:1: warning:")
    == not (shown.contains("Text") or (is_link and not misses_title))
}

test "a space that XML doesn't ignore is an element's own content" {
  space = each("\u{a0}", "\u{2009}", "\u{200b}", "\u{3000}")
  expect with_keys(use_a + keyword_key("k", "Pro"), "<ph keyref='k'>{space}</ph>")
    == "<ph>{space}</ph>"
}

test "an external key leads to the file beside its own map, and not to the root's of that name" {
  outcome = manuals.flatten("{use_a}<mapref href='kettle/k.ditamap'/>", [
    ("kettle/k.ditamap", "<map><keydef keys='k' href='warnings.dita' scope='external'/></map>"),
    ("kettle/warnings.dita", topic("<p id='p'>hot</p>")),
    ("warnings.dita", topic("<p id='p'>sharp</p>")),
    ("a.dita", topic("{borrow_k}<xref keyref='k'/>")),
  ])
  expect show(outcome) == "<p>hot</p><xref href='kettle/warnings.dita' scope='external'/>"
}

const link_to_fuse = "<xref keyref='service/fuse'>the fuse</xref>"

test "a link to an element of a peer topic trusts the topic's id, and needs no file" {
  map = "<keydef keys='service' href='service/s.dita#s' scope='peer'/>{use_a}"
  expect with_keys(map, link_to_fuse)
    == "<xref href='service/s.dita#s/fuse' scope='peer'>the fuse</xref>"
}

test "without the topic's id or its file, a link goes to the peer topic, and warns" {
  map = "<keydef keys='service' href='service/s.dita' scope='peer'/>{use_a}"
  expect with_keys(map, link_to_fuse) == """
    a.dita:1: warning: <xref keyref='service/fuse'>: the link won't reach the element: can't read service/s.dita: no such file or folder
    <xref href='service/s.dita' scope='peer'>the fuse</xref>
    """
}

test "a peer's file still gives its topic's id, and a web page's link warns" {
  site = "href='https://example.com/help.html#top' scope='external' format='html'"
  map = "<keydef keys='service' href='one.dita' scope='peer'/><keydef keys='site' {site}/>{use_a}"
  expect with_keys(map, "{link_to_fuse}<xref keyref='site/returns'>returns</xref>") == """
    a.dita:1: warning: <xref keyref='site/returns'>: the link won't reach the element: https://example.com/help.html#top isn't a path, and no other kind of address is read
    <xref href='one.dita#t/fuse' scope='peer'>the fuse</xref><xref {site}>returns</xref>
    """
}

test "borrowing from a peer topic needs its file" {
  map = "<keydef keys='service' href='service/s.dita#s' scope='peer'/>{use_a}"
  expect with_keys(map, "<p conkeyref='service/fuse'/>")
    == "a.dita:1: error: <p conkeyref='service/fuse'>: can't read service/s.dita: no such file or folder"
}

test "no link into another manual needs its files, and one that misses its element warns" {
  (start, around, own) = each(
    ("other/", "", " scope='peer'"),
    ("other/", "", " scope='external'"),
    ("other/", " scope='peer'", ""),
    ("https://a.example/", "", ""),
  )

  // The last two say what the link becomes without the file, and with a sound one.
  (name, trusted, checked) = each(
    ("s.dita#s", "s.dita#s/fuse", "s.dita#s/fuse"),
    ("s.dita#s/p", "s.dita#s/fuse", "s.dita#s/fuse"),
    ("s.dita#newer", "s.dita#newer/fuse", "s.dita#newer/fuse"),
    ("s.dita", "", "s.dita#s/fuse"),
    ("s.dita#", "", "s.dita#s/fuse"),
    ("s.ditamap#s", "", "s.ditamap#fuse"),
    ("s.pdf#s", "", ""),
  )
  content = each("missing", "sound", "<topic", "<dita/>", "<topic/>")
  use = each(
    "<xref keyref='k/fuse'>it</xref>",
    "<ph keyref='alias'>it</ph>",
    "<topicref keyref='k/fuse'/>",
  )

  is_in_map = use.starts_with("<topicref")
  var files: List<(Text, Text)> = []
  if content == "sound" {
    files = [("other/s.dita", "<topic id='s'/>"), ("other/s.ditamap", "<map><part id='s'/></map>")]
  } else if content != "missing" {
    files = [("other/s.dita", content), ("other/s.ditamap", content)]
  }

  chapter = topic(if is_in_map { "" } else { use })
  outcome = manuals.flatten(
    "<part{around}><keydef keys='k' href='{start}{name}'{own}/></part><keydef keys='alias' keyref='k/fuse'/>"
      + "{use_a}<chapter>{if is_in_map { use } else { "" }}</chapter>",
    files + [("a.dita", chapter)],
  )

  reached = if content == "sound" and start == "other/" { checked } else { trusted }
  expect outcome.document is not none
  link = show(outcome, if is_in_map { "chapter" } else { "body" }).lines().last() else ""
  expect link.contains(" href='{start}{if reached == "" { name } else { reached }}'")
  expect outcome.messages.is_empty() == (reached != "")
  expect outcome.messages.all(message => message.contains("won't reach the element"))
}
