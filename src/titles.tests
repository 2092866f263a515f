import ./manuals { for_blender, for_kettle, linktext_key, show, titled, topic, use_a }
import ./resolver { Outcome }

const key_c = "<keydef keys='k' href='c.dita'/>"
const link_k = "<xref keyref='k'/>"

// Flattens a map that can use a.dita, with this body, and the files c.dita and l.dita.
fn with_files(map: Str, body: Str, c: Str, l: Str = "", filters: [Str] = []) -> Outcome {
  manuals.flatten(map, [("a.dita", topic(body)), ("c.dita", c), ("l.dita", l)], filters)
}

// Returns the messages, and then the body of a.dita, whose key k leads to c.dita.
fn with_target(body: Str, c: Str, l: Str = "") -> Text {
  show(with_files(use_a + key_c, body, c, l))
}

fn link(text: Str) -> Text { "<xref href='c.dita'>{text}</xref>" }

fn left_empty(reason: Str, href: Str = "c.dita") -> Text {
  "a.dita:1: warning: <xref keyref='k'>: this is left empty, since {reason}\n<xref href='{href}'/>"
}

test "every element that takes a key's text takes a title, apart from images" {
  for name in ["xref", "ph", "keyword", "term", "cite", "dt", "data"] {
    expect with_target("<{name} keyref='k'> </{name}>", titled("Care"))
      == "<{name} href='c.dita'>Care</{name}>"
  }

  for name in ["image", "hazardsymbol", "glossSymbol", "abbreviated-form", "coderef"] {
    expect with_target("<{name} keyref='k'/>", titled("Care")) == "<{name} href='c.dita'/>"
  }
}

test "a map's text takes a title, and its references don't" {
  map = "<title><ph keyref='k'/></title>{key_c}<part><keydef keyref='k'/></part>"
  outcome = with_files(map, "", titled("Care"))
  expect show(outcome, "title") == "<ph href='c.dita'>Care</ph>"
  expect show(outcome, "part") == "<keydef href='c.dita'/>"
}

test "a title is known by its class too" {
  c = "<api id='c'><apiName class='- topic/title api/apiName '>Boil</apiName></api>"
  expect with_target(link_k, c) == link("Boil")
}

test "only a whole local topic gives a title, and no other address warns for want of one" {
  (definition, keyref) = each(
    ("href='c.dita' scope='peer'", "k"),
    ("href='c.dita' scope='external'", "k"),
    ("href='c.dita' format='html'", "k"),
    ("href='https://a.example/c.dita'", "k"),
    ("href='c.dita#c/f'", "k"),
    ("href='c.dita#c%2Ff'", "k"),
    ("href='c.dita'", "k/f"),
    ("href='c.dita'", "member"),
  )
  alias = if keyref == "member" { "<keydef keys='member' keyref='k/f'/>" } else { "" }
  map = "{use_a}<keydef keys='k' {definition}/>{alias}"
  c = "<topic id='c'><title>Care</title><fig id='f'><title>Jug</title></fig></topic>"
  expect manuals.without_tags(show(with_files(map, "<xref keyref='{keyref}'/>", c))) == ""
}

fn with_metadata(metadata: Str) -> Text {
  map = "{use_a}<keydef keys='k' href='c.dita'><topicmeta>{metadata}</topicmeta></keydef>"
  show(
    with_files(map, link_k, titled("Care"), topic("<keyword id='a'/><keyword id='b'>Own</keyword>"))
  )
}

test "a key's blank text gives way to its next, and only then to the title" {
  blank = each(
    "<linktext/>",
    "<linktext> </linktext>",
    "<keywords><keyword conref='l.dita#t/a'/></keywords>",
  )
  expect with_metadata(blank) == link("Care")
  expect with_metadata("{blank}<navtitle>Own</navtitle>") == link("Own")
  expect with_metadata(
    "{blank}<keywords><keyword conref='l.dita#t/a' conrefend='l.dita#t/b'/></keywords>"
  ) == link("Own")
}

test "a title brings no attribute but the namespaces that its markup uses" {
  attributes =
    " xml:lang='de' audience='home' xmlns:m='urn:m' xmlns:arch='urn:a' arch:version='1.3'"
  expect with_target(link_k, titled("<b>Care</b>", attributes: attributes)) == link("<b>Care</b>")

  markup = each("<m:x/>", "<b><m:x/></b>", "<b m:y='1'/>")
  expect with_target(link_k, titled(markup, attributes: attributes))
    == "<xref href='c.dita' xmlns:m='urn:m'>{markup}</xref>"
}

test "a topic with no title gives none of the others in its file" {
  inside = each(
    titled("Inner", id: "i"),
    "<body><section><title>Part</title></section></body>",
    "<title/>{titled("Inner", id: "i")}",
    "<title> </title>",
  )
  c = "<dita><topic id='c'>{inside}</topic>{titled("Next", id: "n")}</dita>"
  expect with_target(link_k, c) == left_empty("c.dita:1 <topic id='c'> has no title")
  expect with_target("<link keyref='k'/>", c).ends_with("has no title\n<link href='c.dita'/>")
}

test "a topic that can't be read or found leaves the element empty, and warns" {
  (href, c, reason) = each(
    ("gone.dita", "", "can't read gone.dita: no such file or folder"),
    ("c.dita", "<topic>", "c.dita:1: <topic> isn't closed"),
    ("c.dita", "<dita/>", "c.dita:1 <dita> has no topic"),
    ("c.dita", "<map><title>Map</title></map>", "c.dita:1 <map> isn't a topic"),
    ("c.dita#x", titled("Care"), "c.dita has no topic with the id 'x'"),
  )
  expect show(with_files("{use_a}<keydef keys='k' href='{href}'/>", link_k, c))
    == left_empty(reason, href)
}

test "a malformed topic still warns of a missed push, after its title has been looked for" {
  expect with_target(link_k, "<topic><p conaction='mark'>")
    .lines()
    .has("root.ditamap:1: warning: any push in this topic is missed: c.dita:1: <p> isn't closed")
}

test "a topic that borrows another has the title that it borrows" {
  l = "<dita>{titled("Lent", id: "l")}<topic id='m'/>{titled("Last", id: "n")}</dita>"
  expect with_target(link_k, titled("Dropped", attributes: " conref='l.dita#l'"), l) == link("Lent")
  expect with_target(link_k, "<topic id='c' conref='l.dita#m' conrefend='l.dita#n'/>", l)
    == left_empty("c.dita:1 <topic id='c'> has no title")
}

test "a same-topic reference in a title means the title's topic, even if the title is borrowed" {
  title = "<title id='h'><ph conref='#./name'/></title>"
  l = "<topic id='l'>{title}<ph id='name'>lender</ph></topic>"
  c = "<topic id='c'>{each(title, "<title conref='l.dita#l/h'/>")}<ph id='name'>Care</ph></topic>"
  expect with_target("{link_k}<ph id='name'/>", c, l) == "{link("<ph>Care</ph>")}<ph id='name'/>"
}

test "what a title can't borrow is an error, and the rest of its topic isn't checked" {
  broken = "conref='gone.dita'"
  c = each(
    "<topic {broken}/>",
    "<topic><title {broken}/></topic>",
    titled("<ph {broken}/>"),
    titled("Care of <ph {broken}/>"),
  )
  outcome = with_files(use_a + key_c, link_k, c)
  expect outcome.document is none and outcome.messages.size == 1
  expect show(outcome).starts_with("c.dita:1: error:")
  expect with_target(link_k, "<topic><title>Care</title><p {broken}/></topic>") == link("Care")
}

test "a topic may show its own title, but a title that needs itself is a cycle" {
  expect with_target(link_k + link_k, titled("Care")) == link("Care") + link("Care")
  own = "<topic><title>Care</title><body>{link_k}</body></topic>"
  expect show(with_files("<topicref keys='k' href='c.dita'/>", "", own)) == link("Care")

  l = titled("<ph keyref='k'/>", id: "l")
  expect with_target(link_k, "<topic id='c' conref='l.dita#l'/>", l) == """
    l.dita:1: error: circular inclusion
      l.dita:1 <ph keyref='k'> leads to l.dita:1 <title>
        through root.ditamap:1 <keydef keys='k'>
        through c.dita:1 <topic id='c' conref='l.dita#l'>
        through l.dita:1 <topic id='l'>
      reached from a.dita:1 <xref keyref='k'>
      reached from root.ditamap:1 <topicref href='a.dita'>
    """
}

test "each circular title is reported, and one that gets its key's text isn't" {
  c = "<dita>{["x", "y", "z"].map(id => titled("<ph keyref='{id}'/>", id)).join("")}</dita>"
  keys = "<keydef keys='x' href='c.dita#x'/><keydef keys='y' href='c.dita#y'/>"
    + "<keydef keys='z' href='c.dita#z'><topicmeta conref='l.dita#t/m'/></keydef>"
  l = topic("<topicmeta id='m'><linktext>Z</linktext></topicmeta>")
  outcome = with_files(
    use_a + keys,
    "<ph keyref='x'/><ph keyref='y'/><ph keyref='z'/><ph keyref='z'/>",
    c,
    l,
  )
  expect outcome.messages.map(message => copy message.lines()[1].trim()) == [
    "c.dita:1 <ph keyref=\"x\"> leads to c.dita:1 <title>",
    "c.dita:1 <ph keyref=\"y\"> leads to c.dita:1 <title>",
  ]
}

const about_name = titled("<ph keyref='name'/>")

// Returns the messages, and then the text of each copy of a.dita.
fn shown_texts(map: Str, body: Str, c: Str, filters: [Str] = []) -> Text {
  manuals.without_tags(show(with_files(map, body, c, filters: filters)))
}

test "a title's scope depends on the definition with the address, and not on those on the way" {
  kettle = "<part keyscope='kettle'>{linktext_key("name", "K")}<keydef keys='back' keyref='k'/>"
    + "<keydef keys='own' href='c.dita'/></part>"
  blender = "<part keyscope='blender'>{linktext_key("name", "B")}{use_a}</part>"
  map = "{key_c}<keydef keys='away' keyref='kettle.own'/>{kettle}{blender}"
  expect shown_texts(map, "<ph keyref='kettle.back'/>,<ph keyref='away'/>", about_name) == "B,K"
}

const cut_warning =
  "a.dita:1: warning: : a filter leaves out some of the text that's kept for root.ditamap:1 "

const by_product = titled("<ph product='kettle'>K</ph><ph product='blender'>B</ph>!")

test "a title passes the filters of its user, its definition and any between them" {
  expect shown_texts(key_c + use_a, link_k, by_product, ["blender.ditaval"]) == "B!"
  blender = "<part>{for_blender}{use_a}</part>"
  expect shown_texts("{key_c}<part>{for_kettle}{use_a}</part>{blender}", link_k, by_product)
    == "K!\nB!"

  own = each("<keydef keys='own' href='c.dita'/>", "<keydef keys='own' keyref='k'/>")
  map = "{key_c}<part keyscope='kettle'>{for_kettle}{own}</part>{use_a}{blender}"
  expect shown_texts(map, "<xref keyref='kettle.own'/>", by_product) == "{cut_warning}\nK!\n!"
}

test "a title that's cut warns only if its definition is somewhere else" {
  own = "<keydef keys='own' {each("href='c.dita'", "keyref='k'")}/>"
  map = "{key_c}<part keyscope='kettle'>{own}</part>{use_a}"
  use = "<xref keyref='kettle.own'/>"
  expect shown_texts(map, use, by_product, ["blender.ditaval"]) == "B!"
  expect shown_texts(map.replace(use_a, "<part>{for_blender}{use_a}</part>"), use, by_product)
    == if own.contains("href") { "{cut_warning}\nB!" } else { "B!" }
}

test "a link to the blender's own copy has its whole title, though its key is the kettle's" {
  kettle = "<part keyscope='kettle'>{for_kettle}<topicref keys='c' href='c.dita'/></part>"
  blender =
    "<part keyscope='blender'>{for_blender}<topicref keys='k' keyref='kettle.c'/>{use_a}</part>"
  expect shown_texts(kettle + blender, link_k, by_product) == "B!"
}

test "a link warns if it loses all of another product's text, unless that definition is excluded" {
  mark = each("", " product='kettle'")
  key = "<keydef keys='k' href='c.pdf'{mark}><topicmeta><linktext product='kettle'>K</linktext></topicmeta></keydef>"
  map = "<part keyscope='kettle'>{key}</part><part>{for_blender}{use_a}</part>"
  expect shown_texts(map, "<xref keyref='kettle.k'/>", "")
    == if mark == "" { "{cut_warning}\n" } else { "" }
}

test "what only the other product's title can't borrow is no error" {
  c = titled("Care <ph product='kettle'>K<ph conref='gone.dita'/><ph keyref='kettle.k'/></ph>")
  map = "<part keyscope='kettle'>{key_c}</part><part>{for_blender}{use_a}</part>"
  expect shown_texts(map, "<xref keyref='kettle.k'/>", c) == "{cut_warning}\nCare "
}

test "an excluded topic or title gives no text, and warns" {
  (c, reason) = each(
    (titled("K", attributes: " product='kettle'"), "a filter excludes c.dita:1 <topic id='c'>"),
    ("<topic><title product='kettle'>K</title></topic>", "c.dita:1 <topic> has no title"),
    (titled("<ph product='kettle'>K</ph>"), "c.dita:1 <topic id='c'> has no title"),
  )
  expect show(with_files("{key_c}<part>{for_blender}{use_a}</part>", link_k, c))
    == left_empty(reason)
}

test "an excluded title or key's text gives way to the next title" {
  c = "<topic><title product='kettle'>K</title><title>B</title></topic>"
  key = "<keydef keys='k' href='c.dita'><topicmeta product='kettle'><navtitle>K</navtitle></topicmeta></keydef>"
  expect shown_texts(key + use_a, link_k, c, ["blender.ditaval"]) == "B"
}

test "a link to another branch never shows the title of the topic that its own would keep" {
  c = "<dita>{titled("K", attributes: " product='kettle'")}{titled("Common", id: "d")}</dita>"
  blender = "<part>{for_blender}{use_a}</part>"
  expect shown_texts(key_c + blender, link_k, c) == "Common"
  expect show(with_files("<part>{for_kettle}{key_c}</part>{blender}", link_k, c))
    == left_empty("a filter excludes c.dita:1 <topic id='c'>")
}

test "an excluded definition gives no title, directly or on the way" {
  definition = "<keydef keys='a.k' product='kettle' {each("href='c.dita'", "keyref='k'")}/>"
  map = "{key_c}{definition}<part>{for_blender}{use_a}</part>"
  expect show(with_files(map, "<xref keyref='a.k'/>", titled("K"))) == "<xref href='c.dita'/>"
}

test "a key in a title is held to its user's filter, and a common map passes" {
  common = "<map>{linktext_key("name", "Acme")}</map>"
  start = "{key_c}<mapref href='l.dita' format='ditamap' product='kettle'/>"
    + "<part keyscope='blender'>{for_blender}{use_a}"
  expect show(with_files("{start}</part>", link_k, about_name, common))
    .starts_with("c.dita:1: error: <ph keyref='name'>: this branch's filter excludes")
  expect show(with_files("{start}<mapref href='l.dita'/></part>", link_k, about_name, common))
    == link("<ph>Acme</ph>")
}

test "a link leads past a definition whose filter leaves the topic out" {
  kettle = "<part keyscope='kettle'>{for_kettle}<topicref keys='c' href='c.dita'/></part>"
  blender = "<part keyscope='blender'>{for_blender}<topicref keys='c' keyref='kettle.c'/></part>"
  c = titled("K", attributes: " product='kettle'")
  shown = show(with_files(kettle + blender + use_a, "<xref keyref='blender.c'>own</xref>", c))
  expect shown.lines().last() == "<xref href='c.dita' resolved-keyscope='kettle'>own</xref>"
}

test "an excluded definition gives no title, even if it's past the one that publishes the topic" {
  kettle =
    "<keydef keys='k' href='c.dita' product='kettle'/><topicref keyscope='a' keys='c' keyref='k'/>"
  expect show(
    with_files("{kettle}<part>{for_blender}{use_a}</part>", "<xref keyref='a.c'/>", titled("K"))
  ) == "<xref href='c.dita' resolved-keyscope='a'/>"
}

test "a link to an element names the copy that's published too" {
  map = "{key_c}<topicref keyscope='a' keys='c' keyref='k'/>{use_a}"
  expect show(with_files(map, "<xref keyref='a.c/f'/>", "<topic id='c'><fig id='f'/></topic>"))
    == "<xref href='c.dita#c/f' resolved-keyscope='a'/>"
}

test "a lost title warns even if only a key's text in the map shows it" {
  map = "<keydef keys='k' href='gone.dita'/>{linktext_key("unused", "<p conref='l.dita#t/p'/>")}"
  expect show(with_files(map, "", "", topic("<p id='p'>{link_k}</p>")))
    .starts_with("l.dita:1: warning: <xref keyref='k'>: this is left empty")
}
