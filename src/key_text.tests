import ./manuals { for_blender, for_kettle, keyword_key, linktext_key, show, titled, topic, use_a }
import ./samples/keyed { with_keys }
import ./samples/titles { key_c, link_k, link_texts, with_files, with_target }

// A key's own text

test "an empty element takes its key's text, for each scope" {
  map = """
    <part keyscope='a'>{keyword_key("name", "Pro<tm>X</tm>")}{use_a}</part>
    <part keyscope='b'>{keyword_key("name", "Lite")}{use_a}</part>
    """
  expect with_keys(map, "<ph keyref='name'> </ph><ph keyref='name'>own</ph>")
    == "<ph>Pro<tm>X</tm></ph><ph>own</ph>\n<ph>Lite</ph><ph>own</ph>"
}

test "keys in a key's text belong to the scope that defines it" {
  full = keyword_key("full", "Acme <keyword keyref='model'/>")
  map = """
    <part keyscope='a'>{full}{keyword_key("model", "100")}</part>
    <part keyscope='b'>{full}{keyword_key("model", "200")}{use_a}</part>
    """
  expect with_keys(map, "<ph keyref='a.full'/><ph keyref='full'/>")
    == "<ph>Acme <keyword>100</keyword></ph><ph>Acme <keyword>200</keyword></ph>"
}

test "a key's text can be borrowed, or come from another key" {
  map = """
    {use_a}<keydef keys='alias' keyref='name'/>
    <keydef keys='name'><topicmeta conref='#m'/></keydef>
    <topicmeta id='m'><keywords><keyword conref='#w'/><keyword id='w'>Pro</keyword></keywords></topicmeta>
    """
  expect with_keys(map, "<ph keyref='alias'/>") == "<ph>Pro</ph>"
}

test "a key whose text needs itself is a cycle" {
  map = "{keyword_key("k", "<ph conref='a.dita#t/p'/>")}\n{use_a}"
  expect with_keys(map, "\n<ph id='p' keyref='k'/>") == """
    a.dita:2: error: circular inclusion
      a.dita:2 <ph id='p' keyref='k'> leads to root.ditamap:1 <keyword>
        through root.ditamap:1 <keydef keys='k'>
      root.ditamap:1 <ph conref='a.dita#t/p'> leads to a.dita:2 <ph id='p'>
    """
}

test "an element may be inside its own copy from another scope" {
  map = """
    <part keyscope='a'>{keyword_key("k", "<ph conref='a.dita#t/p'/>")}{keyword_key("j", "end")}</part>
    <part keyscope='b'>{keyword_key("k", "<ph conref='a.dita#t/p'/>")}
    <keydef keys='j' keyref='a.k'/></part>
    <part keyscope='c'><keydef keys='j' keyref='b.k'/>{use_a}</part>
    """
  expect with_keys(map, "<ph id='p' keyref='j'/>") == "<ph id='p'><ph><ph>end</ph></ph></ph>"
}

test "a key's text brings the namespaces that it needs" {
  map = "{use_a}<part xmlns:m='urn:m'>{keyword_key("k", "<m:x/>")}</part>"
  expect with_keys(map, "<ph keyref='k'/>") == "<ph xmlns:m='urn:m'><m:x/></ph>"
}

test "a cycle through a key's borrowed metadata names every lender, whichever comes first" {
  definition = "<keydef keys='p'><topicmeta conref='m.ditamap#tm'/></keydef>"
  report = show(manuals.flatten(each(use_a + definition, definition + use_a), [
    ("a.dita", topic("<ph keyref='p'/>")),
    ("m.ditamap", "<map><topicmeta id='tm'><keywords conref='u.dita#t/ks'/></topicmeta></map>"),
    ("u.dita", topic("<keywords id='ks'><keyword><keyword keyref='p'/></keyword></keywords>")),
  ]))
  expect report.cut_text("\n  reached from").0 == """
    u.dita:1: error: circular inclusion
      u.dita:1 <keyword keyref='p'> leads to u.dita:1 <keyword>
        through root.ditamap:1 <keydef keys='p'>
        through root.ditamap:1 <topicmeta conref='m.ditamap#tm'>
        through m.ditamap:1 <topicmeta id='tm'>
        through m.ditamap:1 <keywords conref='u.dita#t/ks'>
        through u.dita:1 <keywords id='ks'>
    """
}

test "a key's link text may use its keyword, even if both are borrowed" {
  map = """
    {use_a}<keydef keys='k'><topicmeta conref='#m'/></keydef>
    <topicmeta id='m'><linktext>About <ph keyref='k'/></linktext>
    <keywords><keyword>Pro</keyword></keywords></topicmeta>
    """
  expect with_keys(map, "<xref keyref='k'/>") == "<xref>About <ph>Pro</ph></xref>"
}

test "a key takes the first keyword of a borrowed range, as it does of those written out" {
  words = "<keyword id='a'>Pro</keyword> <keyword id='b'>Max</keyword>"
  inside = each(words, "<keyword conref='a.dita#t/a' conrefend='a.dita#t/b'/>")
  map = "{use_a}<keydef keys='k'><topicmeta><keywords>{inside}</keywords></topicmeta></keydef>"
  expect with_keys(map, "<ph keyref='k'/>{words}") == "<ph>Pro</ph>{words}"
}

test "a key's text may borrow the element that uses it, if that's given another key" {
  definitions = keyword_key("full", "<ph conref='l.dita#t/p'/>")
    + keyword_key("model", "<ph conref='l.dita#t/p' keyref='brand'/> Pro")
    + keyword_key("brand", "Acme")
  outcome = manuals.flatten(use_a + definitions, [
    ("a.dita", topic("<ph keyref='full'/>")),
    ("l.dita", topic("<ph id='p' keyref='model'/>")),
  ])
  expect show(outcome) == "<ph><ph><ph>Acme</ph> Pro</ph></ph>"
}

test "an element keeps its own content, even if that's only another element" {
  expect with_keys(use_a + keyword_key("k", "Pro"), "<ph keyref='k'><image href='a.png'/></ph>")
    == "<ph><image href='a.png'/></ph>"
}

test "a key's text that can't be borrowed is an error" {
  meta =
    each("<topicmeta conref='gone.dita'/>", "<topicmeta><linktext conref='gone.dita'/></topicmeta>")
  outcome = manuals.flatten("{use_a}<keydef keys='k'>{meta}</keydef>", [
    ("a.dita", topic("<ph keyref='k'/>")),
  ])
  expect outcome.document is none and show(outcome).contains("can't read gone.dita")
}

test "a name that's left empty warns, even if its key has an href" {
  (href, reason) = each(
    ("one.pdf", "the key has no text, so this is left empty"),
    ("one.dita", "this is left empty, since one.dita:1 <topic id='t'> has no title"),
  )
  map = "{use_a}<keydef keys='k' href='{href}'/>"
  expect with_keys(map, "Unplug the <keyword keyref='k'/>.") == """
    a.dita:1: warning: <keyword keyref='k'>: {reason}
    Unplug the <keyword href='{href}'/>.
    """
}

test "an empty element gets text or a warning, unless it's a link that can take no title" {
  name = each("ph", "keyword", "term", "cite", "author", "uicontrol", "xref", "link", "image")
  href = each("", " href='one.dita'", " href='one.pdf'", " href='https://a.example/'")
  metadata = each(
    "",
    "<linktext>Text</linktext>",
    "<navtitle>Text</navtitle>",
    "<keywords><indexterm>other</indexterm></keywords>",
  )
  map = "{use_a}<keydef keys='alias' keyref='k'/><keydef keys='k'{href}><topicmeta>{metadata}</topicmeta></keydef>"
  shown = with_keys(map, "<{name} keyref='{each("k", "alias")}'/>")

  is_link = name is "xref" | "link" | "image" and href != ""
  misses_title = href == " href='one.dita'" and name != "image"
  expect shown.contains("a.dita:1: warning:")
    == not (shown.contains("Text") or (is_link and not misses_title))
}

test "a space that XML doesn't ignore is an element's own content" {
  space = each("\u{a0}", "\u{2009}", "\u{200b}", "\u{3000}")
  expect with_keys(use_a + keyword_key("k", "Pro"), "<ph keyref='k'>{space}</ph>")
    == "<ph>{space}</ph>"
}

// A topic's title

fn link(text: Str) -> Text { "<xref href='c.dita'>{text}</xref>" }

fn left_empty(reason: Str, href: Str = "c.dita") -> Text {
  "a.dita:1: warning: <xref keyref='k'>: this is left empty, since {reason}\n<xref href='{href}'/>"
}

test "every element that takes a key's text takes a title, apart from images" {
  for name in ["xref", "ph", "keyword", "term", "cite", "dt", "data"] {
    expect with_target("<{name} keyref='k'> </{name}>", titled("Care"))
      == "<{name} href='c.dita'>Care</{name}>"
  }

  for name in ["image", "hazardsymbol", "glossSymbol", "abbreviated-form", "coderef"] {
    expect with_target("<{name} keyref='k'/>", titled("Care")) == "<{name} href='c.dita'/>"
  }
}

test "a map's text takes a title, and its references don't" {
  map = "<title><ph keyref='k'/></title>{key_c}<part><keydef keyref='k'/></part>"
  outcome = with_files(map, "", titled("Care"))
  expect show(outcome, "title") == "<ph href='c.dita'>Care</ph>"
  expect show(outcome, "part") == "<keydef href='c.dita'/>"
}

test "a title is known by its class too" {
  c = "<api id='c'><apiName class='- topic/title api/apiName '>Boil</apiName></api>"
  expect with_target(link_k, c) == link("Boil")
}

test "only a whole local topic gives a title, and no other address warns for want of one" {
  (definition, keyref) = each(
    ("href='c.dita' scope='peer'", "k"),
    ("href='c.dita' scope='external'", "k"),
    ("href='c.dita' format='html'", "k"),
    ("href='https://a.example/c.dita'", "k"),
    ("href='c.dita#c/f'", "k"),
    ("href='c.dita#c%2Ff'", "k"),
    ("href='c.dita'", "k/f"),
    ("href='c.dita'", "member"),
  )
  alias = if keyref == "member" { "<keydef keys='member' keyref='k/f'/>" } else { "" }
  map = "{use_a}<keydef keys='k' {definition}/>{alias}"
  c = "<topic id='c'><title>Care</title><fig id='f'><title>Jug</title></fig></topic>"
  expect manuals.without_tags(show(with_files(map, "<xref keyref='{keyref}'/>", c))) == ""
}

fn with_metadata(metadata: Str) -> Text {
  map = "{use_a}<keydef keys='k' href='c.dita'><topicmeta>{metadata}</topicmeta></keydef>"
  show(
    with_files(map, link_k, titled("Care"), topic("<keyword id='a'/><keyword id='b'>Own</keyword>"))
  )
}

test "a key's blank text gives way to its next, and only then to the title" {
  blank = each(
    "<linktext/>",
    "<linktext> </linktext>",
    "<keywords><keyword conref='l.dita#t/a'/></keywords>",
  )
  expect with_metadata(blank) == link("Care")
  expect with_metadata("{blank}<navtitle>Own</navtitle>") == link("Own")
  expect with_metadata(
    "{blank}<keywords><keyword conref='l.dita#t/a' conrefend='l.dita#t/b'/></keywords>"
  ) == link("Own")
}

test "a title brings no attribute but the namespaces that its markup uses" {
  attributes =
    " xml:lang='de' audience='home' xmlns:m='urn:m' xmlns:arch='urn:a' arch:version='1.3'"
  expect with_target(link_k, titled("<b>Care</b>", attributes: attributes)) == link("<b>Care</b>")

  markup = each("<m:x/>", "<b><m:x/></b>", "<b m:y='1'/>")
  expect with_target(link_k, titled(markup, attributes: attributes))
    == "<xref href='c.dita' xmlns:m='urn:m'>{markup}</xref>"
}

test "a topic with no title gives none of the others in its file" {
  inside = each(
    titled("Inner", id: "i"),
    "<body><section><title>Part</title></section></body>",
    "<title/>{titled("Inner", id: "i")}",
    "<title> </title>",
  )
  c = "<dita><topic id='c'>{inside}</topic>{titled("Next", id: "n")}</dita>"
  expect with_target(link_k, c) == left_empty("c.dita:1 <topic id='c'> has no title")
  expect with_target("<link keyref='k'/>", c).ends_with("has no title\n<link href='c.dita'/>")
}

test "a topic that can't be read or found leaves the element empty, and warns" {
  (href, c, reason) = each(
    ("gone.dita", "", "can't read gone.dita: no such file or folder"),
    ("c.dita", "<topic>", "c.dita:1: <topic> isn't closed"),
    ("c.dita", "<dita/>", "c.dita:1 <dita> has no topic"),
    ("c.dita", "<map><title>Map</title></map>", "c.dita:1 <map> isn't a topic"),
    ("c.dita#x", titled("Care"), "c.dita has no topic with the id 'x'"),
  )
  expect show(with_files("{use_a}<keydef keys='k' href='{href}'/>", link_k, c))
    == left_empty(reason, href)
}

test "a topic that borrows another has the title that it borrows" {
  l = "<dita>{titled("Lent", id: "l")}<topic id='m'/>{titled("Last", id: "n")}</dita>"
  expect with_target(link_k, titled("Dropped", attributes: " conref='l.dita#l'"), l) == link("Lent")
  expect with_target(link_k, "<topic id='c' conref='l.dita#m' conrefend='l.dita#n'/>", l)
    == left_empty("c.dita:1 <topic id='c'> has no title")
}

test "a same-topic reference in a title means the title's topic, even if the title is borrowed" {
  title = "<title id='h'><ph conref='#./name'/></title>"
  l = "<topic id='l'>{title}<ph id='name'>lender</ph></topic>"
  c = "<topic id='c'>{each(title, "<title conref='l.dita#l/h'/>")}<ph id='name'>Care</ph></topic>"
  expect with_target("{link_k}<ph id='name'/>", c, l) == "{link("<ph>Care</ph>")}<ph id='name'/>"
}

test "what a title can't borrow is an error, and the rest of its topic isn't checked" {
  broken = "conref='gone.dita'"
  c = each(
    "<topic {broken}/>",
    "<topic><title {broken}/></topic>",
    titled("<ph {broken}/>"),
    titled("Care of <ph {broken}/>"),
  )
  outcome = with_files(use_a + key_c, link_k, c)
  expect outcome.document is none and outcome.messages.size == 1
  expect show(outcome).starts_with("c.dita:1: error:")
  expect with_target(link_k, "<topic><title>Care</title><p {broken}/></topic>") == link("Care")
}

test "a topic may show its own title, but a title that needs itself is a cycle" {
  expect with_target(link_k + link_k, titled("Care")) == link("Care") + link("Care")
  own = "<topic><title>Care</title><body>{link_k}</body></topic>"
  expect show(with_files("<topicref keys='k' href='c.dita'/>", "", own)) == link("Care")

  l = titled("<ph keyref='k'/>", id: "l")
  expect with_target(link_k, "<topic id='c' conref='l.dita#l'/>", l) == """
    l.dita:1: error: circular inclusion
      l.dita:1 <ph keyref='k'> leads to l.dita:1 <title>
        through root.ditamap:1 <keydef keys='k'>
        through c.dita:1 <topic id='c' conref='l.dita#l'>
        through l.dita:1 <topic id='l'>
      reached from a.dita:1 <xref keyref='k'>
      reached from root.ditamap:1 <topicref href='a.dita'>
    """
}

test "each circular title is reported, and one that gets its key's text isn't" {
  c = "<dita>{["x", "y", "z"].map(id => titled("<ph keyref='{id}'/>", id)).join("")}</dita>"
  keys = "<keydef keys='x' href='c.dita#x'/><keydef keys='y' href='c.dita#y'/>"
    + "<keydef keys='z' href='c.dita#z'><topicmeta conref='l.dita#t/m'/></keydef>"
  l = topic("<topicmeta id='m'><linktext>Z</linktext></topicmeta>")
  outcome = with_files(
    use_a + keys,
    "<ph keyref='x'/><ph keyref='y'/><ph keyref='z'/><ph keyref='z'/>",
    c,
    l,
  )
  expect outcome.messages.map(message => copy message.lines()[1].trim()) == [
    "c.dita:1 <ph keyref=\"x\"> leads to c.dita:1 <title>",
    "c.dita:1 <ph keyref=\"y\"> leads to c.dita:1 <title>",
  ]
}

const about_name = titled("<ph keyref='name'/>")

test "a title's scope depends on the definition with the address, and not on those on the way" {
  kettle = "<part keyscope='kettle'>{linktext_key("name", "K")}<keydef keys='back' keyref='k'/>"
    + "<keydef keys='own' href='c.dita'/></part>"
  blender = "<part keyscope='blender'>{linktext_key("name", "B")}{use_a}</part>"
  map = "{key_c}<keydef keys='away' keyref='kettle.own'/>{kettle}{blender}"
  expect link_texts(map, "<ph keyref='kettle.back'/>,<ph keyref='away'/>", about_name) == "B,K"
}

test "an excluded topic or title gives no text, and warns" {
  (c, reason) = each(
    (titled("K", attributes: " product='kettle'"), "a filter excludes c.dita:1 <topic id='c'>"),
    ("<topic><title product='kettle'>K</title></topic>", "c.dita:1 <topic> has no title"),
    (titled("<ph product='kettle'>K</ph>"), "c.dita:1 <topic id='c'> has no title"),
  )
  expect show(with_files("{key_c}<part>{for_blender}{use_a}</part>", link_k, c))
    == left_empty(reason)
}

test "an excluded title or key's text gives way to the next title" {
  c = "<topic><title product='kettle'>K</title><title>B</title></topic>"
  key = "<keydef keys='k' href='c.dita'><topicmeta product='kettle'><navtitle>K</navtitle></topicmeta></keydef>"
  expect link_texts(key + use_a, link_k, c, ["blender.ditaval"]) == "B"
}

test "a link to another branch never shows the title of the topic that its own would keep" {
  c = "<dita>{titled("K", attributes: " product='kettle'")}{titled("Common", id: "d")}</dita>"
  blender = "<part>{for_blender}{use_a}</part>"
  expect link_texts(key_c + blender, link_k, c) == "Common"
  expect show(with_files("<part>{for_kettle}{key_c}</part>{blender}", link_k, c))
    == left_empty("a filter excludes c.dita:1 <topic id='c'>")
}

test "an excluded definition gives no title, directly or on the way" {
  definition = "<keydef keys='a.k' product='kettle' {each("href='c.dita'", "keyref='k'")}/>"
  map = "{key_c}{definition}<part>{for_blender}{use_a}</part>"
  expect show(with_files(map, "<xref keyref='a.k'/>", titled("K"))) == "<xref href='c.dita'/>"
}

test "a key in a title is held to its user's filter, and a common map passes" {
  common = "<map>{linktext_key("name", "Acme")}</map>"
  start = "{key_c}<mapref href='l.dita' format='ditamap' product='kettle'/>"
    + "<part keyscope='blender'>{for_blender}{use_a}"
  expect show(with_files("{start}</part>", link_k, about_name, common))
    .starts_with("c.dita:1: error: <ph keyref='name'>: this branch's filter excludes")
  expect show(with_files("{start}<mapref href='l.dita'/></part>", link_k, about_name, common))
    == link("<ph>Acme</ph>")
}

test "an excluded definition gives no title, even if it's past the one that publishes the topic" {
  kettle =
    "<keydef keys='k' href='c.dita' product='kettle'/><topicref keyscope='a' keys='c' keyref='k'/>"
  expect show(
    with_files("{kettle}<part>{for_blender}{use_a}</part>", "<xref keyref='a.c'/>", titled("K"))
  ) == "<xref href='c.dita' resolved-keyscope='a'/>"
}

test "a lost title warns even if only a key's text in the map shows it" {
  map = "<keydef keys='k' href='gone.dita'/>{linktext_key("unused", "<p conref='l.dita#t/p'/>")}"
  expect show(with_files(map, "", "", topic("<p id='p'>{link_k}</p>")))
    .starts_with("l.dita:1: warning: <xref keyref='k'>: this is left empty")
}
