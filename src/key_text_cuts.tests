import ./manuals { for_blender, for_kettle, titled, use_a }
import ./samples/titles { by_product, key_c, link_k, link_texts }

const cut_warning =
  "a.dita:1: warning: : a filter leaves out some of the text that's kept for root.ditamap:1 "

test "a title passes the filters of its user, its definition and any between them" {
  expect link_texts(key_c + use_a, link_k, by_product, ["blender.ditaval"]) == "B!"
  blender = "<part>{for_blender}{use_a}</part>"
  expect link_texts("{key_c}<part>{for_kettle}{use_a}</part>{blender}", link_k, by_product)
    == "K!\nB!"

  own = each("<keydef keys='own' href='c.dita'/>", "<keydef keys='own' keyref='k'/>")
  map = "{key_c}<part keyscope='kettle'>{for_kettle}{own}</part>{use_a}{blender}"
  expect link_texts(map, "<xref keyref='kettle.own'/>", by_product) == "{cut_warning}\nK!\n!"
}

test "a title that's cut warns only if its definition is somewhere else" {
  own = "<keydef keys='own' {each("href='c.dita'", "keyref='k'")}/>"
  map = "{key_c}<part keyscope='kettle'>{own}</part>{use_a}"
  use = "<xref keyref='kettle.own'/>"
  expect link_texts(map, use, by_product, ["blender.ditaval"]) == "B!"
  expect link_texts(map.replace(use_a, "<part>{for_blender}{use_a}</part>"), use, by_product)
    == if own.contains("href") { "{cut_warning}\nB!" } else { "B!" }
}

test "a link to the blender's own copy has its whole title, though its key is the kettle's" {
  kettle = "<part keyscope='kettle'>{for_kettle}<topicref keys='c' href='c.dita'/></part>"
  blender =
    "<part keyscope='blender'>{for_blender}<topicref keys='k' keyref='kettle.c'/>{use_a}</part>"
  expect link_texts(kettle + blender, link_k, by_product) == "B!"
}

test "a link warns if it loses all of another product's text, unless that definition is excluded" {
  mark = each("", " product='kettle'")
  key = "<keydef keys='k' href='c.pdf'{mark}><topicmeta><linktext product='kettle'>K</linktext></topicmeta></keydef>"
  map = "<part keyscope='kettle'>{key}</part><part>{for_blender}{use_a}</part>"
  expect link_texts(map, "<xref keyref='kettle.k'/>", "")
    == if mark == "" { "{cut_warning}\n" } else { "" }
}

test "what only the other product's title can't borrow is no error" {
  c = titled("Care <ph product='kettle'>K<ph conref='gone.dita'/><ph keyref='kettle.k'/></ph>")
  map = "<part keyscope='kettle'>{key_c}</part><part>{for_blender}{use_a}</part>"
  expect link_texts(map, "<xref keyref='kettle.k'/>", c) == "{cut_warning}\nCare "
}
