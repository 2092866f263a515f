import ./manuals { for_blender, for_kettle, show, titled, topic, use_a }
import ./samples/keyed { borrow_k, k_one, with_keys }
import ./samples/titles { key_c, with_files }

test "a link takes its key's address, and the text that suits it" {
  text = "<topicmeta><linktext>Site</linktext><keywords><keyword>K</keyword></keywords></topicmeta>"
  map = "{use_a}<keydef keys='k' href='https://a.example/' scope='external'>{text}</keydef>"
  link = "href='https://a.example/' scope='external'"
  expect with_keys(map, "<xref keyref='k' href='old.pdf' format='pdf'/>")
    == "<xref {link}>Site</xref>"
  expect with_keys(map, "<link keyref='k'/>") == "<link {link}><linktext>Site</linktext></link>"
  expect with_keys(map, "<image keyref='k'/>") == "<image {link}><alt>Site</alt></image>"
  expect with_keys(map, "<term keyref='k'/>") == "<term {link}>K</term>"
  expect with_keys(map, "<coderef keyref='k'/>") == "<coderef {link}/>"
}

test "a link can name an element, and says which scope's copy it means" {
  expect with_keys("{use_a}<part keyscope='a'>{k_one}</part>", "<xref keyref='a.k/p'/>")
    == "<xref href='one.dita#t/p' resolved-keyscope='a'/>"
}

test "a keyref that gives nothing warns, and the element keeps what it has" {
  expect with_keys("{use_a}<keydef keys='k'/>", "<xref keyref='x' href='b.dita'/><ph keyref='k'/>")
    == """
      a.dita:1: warning: <xref keyref='x'>: the key isn't defined in the root scope
      a.dita:1: warning: <ph keyref='k'>: the key has no text and no href
      <xref keyref='x' href='b.dita'/><ph/>
      """
}

test "a link to an element is an error if its key's file can't be read" {
  expect with_keys("{use_a}<keydef keys='k' href='gone.dita'/>", "<xref keyref='k/p'/>")
    == "a.dita:1: error: <xref keyref='k/p'>: can't read gone.dita: no such file or folder"
}

test "a link takes its key's format, and can name a branch of a map" {
  map = "{use_a}<keydef keys='m' href='sub.ditamap' format='ditamap'/>"
  expect with_keys(map, "<xref keyref='m/b'/>", submap: "<part id='b'/>")
    == "<xref href='sub.ditamap#b' format='ditamap'/>"
}

test "an external key leads to the file beside its own map, and not to the root's of that name" {
  outcome = manuals.flatten("{use_a}<mapref href='kettle/k.ditamap'/>", [
    ("kettle/k.ditamap", "<map><keydef keys='k' href='warnings.dita' scope='external'/></map>"),
    ("kettle/warnings.dita", topic("<p id='p'>hot</p>")),
    ("warnings.dita", topic("<p id='p'>sharp</p>")),
    ("a.dita", topic("{borrow_k}<xref keyref='k'/>")),
  ])
  expect show(outcome) == "<p>hot</p><xref href='kettle/warnings.dita' scope='external'/>"
}

const link_to_fuse = "<xref keyref='service/fuse'>the fuse</xref>"

test "a link to an element of a peer topic trusts the topic's id, and needs no file" {
  map = "<keydef keys='service' href='service/s.dita#s' scope='peer'/>{use_a}"
  expect with_keys(map, link_to_fuse)
    == "<xref href='service/s.dita#s/fuse' scope='peer'>the fuse</xref>"
}

test "without the topic's id or its file, a link goes to the peer topic, and warns" {
  map = "<keydef keys='service' href='service/s.dita' scope='peer'/>{use_a}"
  expect with_keys(map, link_to_fuse) == """
    a.dita:1: warning: <xref keyref='service/fuse'>: the link won't reach the element: can't read service/s.dita: no such file or folder
    <xref href='service/s.dita' scope='peer'>the fuse</xref>
    """
}

test "a peer's file still gives its topic's id, and a web page's link warns" {
  site = "href='https://example.com/help.html#top' scope='external' format='html'"
  map = "<keydef keys='service' href='one.dita' scope='peer'/><keydef keys='site' {site}/>{use_a}"
  expect with_keys(map, "{link_to_fuse}<xref keyref='site/returns'>returns</xref>") == """
    a.dita:1: warning: <xref keyref='site/returns'>: the link won't reach the element: https://example.com/help.html#top isn't a path, and no other kind of address is read
    <xref href='one.dita#t/fuse' scope='peer'>the fuse</xref><xref {site}>returns</xref>
    """
}

test "no link into another manual needs its files, and one that misses its element warns" {
  (start, around, own) = each(
    ("other/", "", " scope='peer'"),
    ("other/", "", " scope='external'"),
    ("other/", " scope='peer'", ""),
    ("https://a.example/", "", ""),
  )

  // The last two say what the link becomes without the file, and with a sound one.
  (name, trusted, checked) = each(
    ("s.dita#s", "s.dita#s/fuse", "s.dita#s/fuse"),
    ("s.dita#s/p", "s.dita#s/fuse", "s.dita#s/fuse"),
    ("s.dita#newer", "s.dita#newer/fuse", "s.dita#newer/fuse"),
    ("s.dita", "", "s.dita#s/fuse"),
    ("s.dita#", "", "s.dita#s/fuse"),
    ("s.ditamap#s", "", "s.ditamap#fuse"),
    ("s.pdf#s", "", ""),
  )
  content = each("missing", "sound", "<topic", "<dita/>", "<topic/>")
  use = each(
    "<xref keyref='k/fuse'>it</xref>",
    "<ph keyref='alias'>it</ph>",
    "<topicref keyref='k/fuse'/>",
  )

  is_in_map = use.starts_with("<topicref")
  var files: List<(Text, Text)> = []
  if content == "sound" {
    files = [("other/s.dita", "<topic id='s'/>"), ("other/s.ditamap", "<map><part id='s'/></map>")]
  } else if content != "missing" {
    files = [("other/s.dita", content), ("other/s.ditamap", content)]
  }

  chapter = topic(if is_in_map { "" } else { use })
  outcome = manuals.flatten(
    "<part{around}><keydef keys='k' href='{start}{name}'{own}/></part><keydef keys='alias' keyref='k/fuse'/>"
      + "{use_a}<chapter>{if is_in_map { use } else { "" }}</chapter>",
    files + [("a.dita", chapter)],
  )

  reached = if content == "sound" and start == "other/" { checked } else { trusted }
  expect outcome.document is not none
  link = show(outcome, if is_in_map { "chapter" } else { "body" }).lines().last() else ""
  expect link.contains(" href='{start}{if reached == "" { name } else { reached }}'")
  expect outcome.messages.is_empty() == (reached != "")
  expect outcome.messages.all(message => message.contains("won't reach the element"))
}

test "a link leads past a definition whose filter leaves the topic out" {
  kettle = "<part keyscope='kettle'>{for_kettle}<topicref keys='c' href='c.dita'/></part>"
  blender = "<part keyscope='blender'>{for_blender}<topicref keys='c' keyref='kettle.c'/></part>"
  c = titled("K", attributes: " product='kettle'")
  shown = show(with_files(kettle + blender + use_a, "<xref keyref='blender.c'>own</xref>", c))
  expect shown.lines().last() == "<xref href='c.dita' resolved-keyscope='kettle'>own</xref>"
}

test "a link to an element names the copy that's published too" {
  map = "{key_c}<topicref keyscope='a' keys='c' keyref='k'/>{use_a}"
  expect show(with_files(map, "<xref keyref='a.c/f'/>", "<topic id='c'><fig id='f'/></topic>"))
    == "<xref href='c.dita#c/f' resolved-keyscope='a'/>"
}
