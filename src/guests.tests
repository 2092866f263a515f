import ./manuals { linktext_key, show, topic }
import ./samples/named_maps { blender_name, kettle_key, kettle_name, refusal, use_kettle }

// Flattens a map that can use two products' maps. Each has these definitions, and a chapter that
// shows the key product.
fn with_products(map: Str, kettle: Str, blender: Str) -> Text {
  chapter = "<topicref href='t.dita'/>"
  show(manuals.flatten(map, [
    ("t.dita", topic("<ph keyref='product'/>")),
    ("kettle.ditamap", "<map>{kettle}{chapter}</map>"),
    ("blender.ditamap", "<map>{blender}{chapter}</map>"),
  ]))
}

const blender_key = "<keydef keys='b' href='blender.ditamap'/>"
const use_blender = "<mapref keyref='b' keyscope='blender'/>"

const late_warning = "blender.ditamap:1: warning: <keydef keys='product'>: this is reached through a key, so it can't define keys"

const keyscope_advice = ", and also give the other product a keyscope"

test "a product that's reached by a key doesn't get the name of the one before it" {
  uses = each(use_kettle + use_blender, use_blender + use_kettle, use_blender)
  expect with_products(kettle_key + blender_key + uses, kettle_name, blender_name)
    == "{late_warning}\n{refusal()}"
}

test "nor does a product in the root scope" {
  map = "{kettle_key}{blender_key}{use_kettle}<mapref keyref='b'/>"
  expect with_products(map, kettle_name, blender_name)
    == "{late_warning}\n{refusal("the root scope")}{keyscope_advice}"
}

test "nor does a product that's reached by its href, or that has no name of its own" {
  use = each(use_kettle, "<mapref href='kettle.ditamap' keyscope='kettle'/>")
  map = "{kettle_key}<mapref href='blender.ditamap' keyscope='blender'/>{use}"
  expect with_products(map, kettle_name, each("", blender_name)) == refusal()
}

test "another product's name can't come in through the root map's own key" {
  product = each(
    "<keydef keys='product' keyref='model'/>",
    linktext_key("product", "Acme <ph keyref='model'/>"),
  )
  map = product + kettle_key + blender_key + use_kettle + use_blender
  expect with_products(map, linktext_key("model", "K1"), "")
    .contains("the scope blender would get another map's kettle.ditamap:1 <keydef keys='model'>")
}

test "products that borrow one definition, each with its own text, are told apart" {
  template = "<keydef id='d' keys='product'/>"
  outcome = manuals.flatten(kettle_key + blender_key + use_kettle + use_blender, [
    ("t.dita", topic("<xref keyref='product'/>")),
    ("template.ditamap", "<map>{template}</map>"),
    ("kettle.ditamap", "<map><keydef conref='template.ditamap#d' href='k.pdf'/></map>"),
    (
      "blender.ditamap",
      "<map><keydef conref='template.ditamap#d' href='b.pdf'/><topicref href='t.dita'/></map>",
    ),
  ])
  expect show(outcome).contains("the scope blender would get another map's")
}

test "both remedies in the message work" {
  map = each(
    "<part keyscope='k'>{kettle_key}<mapref keyref='k'/></part><part keyscope='b'>{blender_key}<mapref keyref='b'/></part>",
    "<mapref href='kettle.ditamap' keyscope='k'/><mapref href='blender.ditamap' keyscope='b'/>",
  )
  expect with_products(map, kettle_name, blender_name) == "<ph>Kettle</ph>\n<ph>Blender</ph>"
}

test "a map that's named only for its keys serves every product" {
  map = "{kettle_key}<mapref href='blender.ditamap' keyscope='blender'/>"
  expect with_products(map, kettle_name, blender_name) == "<ph>Kettle</ph>"
}

test "the root scope may use a product's key, and so may a scope inside that product" {
  map = """
    {kettle_key}<topicref href='t.dita'/>
    <mapref keyref='k' keyscope='kettle'><topicref keyscope='mini' href='t.dita'/></mapref>
    """
  expect with_products(map, kettle_name, "") == "<ph>Kettle</ph>\n<ph>Kettle</ph>\n<ph>Kettle</ph>"
}

test "the root map's own definition beats a product's, however that's reached" {
  map = linktext_key("product", "Acme") + blender_key + use_blender
  expect with_products(map, "", blender_name) == "{late_warning}\n<ph>Acme</ph>"
}

test "a product's key can be asked for by the name of the scope that has its keydef" {
  map = """
    <part keyscope='x'>{kettle_key}{use_kettle}</part>
    <part keyscope='y'><keydef keys='product' keyref='x.product'/><topicref href='t.dita'/></part>
    """
  expect with_products(map, kettle_name, "") == "<ph>Kettle</ph>\n<ph>Kettle</ph>"
}

// Flattens a map that can use two products' maps, whose chapters show the key safety.warning.
fn with_safety_scopes(map: Str) -> Text {
  chapter = "<topicref href='t.dita'/>"
  kettle = "<part keyscope='safety'>{linktext_key("warning", "Hot")}</part>"
  blender = "<part keyscope='safety'>{linktext_key("warning", "Sharp")}</part>"
  show(manuals.flatten(map, [
    ("t.dita", topic("<ph keyref='safety.warning'/>")),
    ("kettle.ditamap", "<map>{kettle}{chapter}</map>"),
    ("blender.ditamap", "<map>{blender}{chapter}</map>"),
  ]))
}

test "a product doesn't get another's warning from a scope that both have inside them" {
  kettle = "<mapref href='kettle.ditamap' keyscope='kettle'/>"
  blender = "<mapref href='blender.ditamap' keyscope='blender'/>"
  expect with_safety_scopes(kettle + blender) == "<ph>Hot</ph>\n<ph>Sharp</ph>"
  expect with_safety_scopes(kettle_key + kettle) == "<ph>Hot</ph>"
  expect with_safety_scopes(kettle_key + kettle + blender)
    .contains("the scope blender would get another map's kettle.ditamap:1 <keydef keys='warning'>")
}

test "a product's key can be asked for by the name that its own map gives its scope" {
  use = each("<mapref href='kettle.ditamap'/>", "<mapref keyref='k' keyscope='kettle'/>")
  outcome = manuals.flatten("{kettle_key}{use}<topicref keyscope='blender' href='t.dita'/>", [
    ("t.dita", topic("<ph keyref='kettle.product'/>")),
    ("kettle.ditamap", "<map keyscope='kettle'>{kettle_name}</map>"),
  ])
  expect show(outcome).lines().last() == "<ph>Kettle</ph>"
}

// Flattens a map that can use two products' maps, whose chapters borrow the warning hot.
fn with_warnings(map: Str) -> Text {
  chapter = "<topicref href='care.dita'/>"
  show(manuals.flatten("<keydef keys='km' href='kettle.ditamap' format='ditamap'/>{map}", [
    ("kettle.ditamap", "<map><keydef keys='warnings' href='hot.dita'/>{chapter}</map>"),
    ("blender.ditamap", "<map><keydef keys='warnings' href='sharp.dita'/>{chapter}</map>"),
    ("hot.dita", topic("<note id='hot'>Hot water</note>")),
    ("sharp.dita", topic("<note id='hot'>Sharp blades</note>")),
    ("care.dita", topic("<note conkeyref='warnings/hot'/>")),
  ]))
}

test "a product with no keyscope doesn't get another's warning in place of its own" {
  expect with_warnings("<mapref keyref='km' keyscope='kettle'/><mapref href='blender.ditamap'/>")
    == "care.dita:1: error: <note conkeyref='warnings/hot'>: the root scope would get another map's kettle.ditamap:1 <keydef keys='warnings'>. "
      + "Move the keydef that names that map into its own scope, or use the map only by href{keyscope_advice}"
}

test "a chapter in the root scope with no warning of its own may use a product's" {
  map = "<mapref href='kettle.ditamap' keyscope='kettle'/><topicref href='care.dita'/>"
  expect with_warnings(map) == "<note>Hot water</note>\n<note>Hot water</note>"
}

test "the advice for a product with no keyscope works, but only with the keyscope" {
  kettle = "<mapref href='kettle.ditamap' keyscope='kettle'/>"
  unscoped = "<mapref href='blender.ditamap'/>"
  expect with_products(kettle_key + kettle + unscoped, kettle_name, blender_name)
    == refusal("the root scope") + keyscope_advice
  expect with_products(kettle + unscoped, kettle_name, blender_name)
    == "<ph>Blender</ph>\n<ph>Blender</ph>"

  scoped = "<mapref href='blender.ditamap' keyscope='blender'/>"
  expect with_products(kettle + scoped, kettle_name, blender_name)
    == "<ph>Kettle</ph>\n<ph>Blender</ph>"
}

test "a chapter with a scope of its own is told if its product needs one" {
  map = "{kettle_key}<mapref href='blender.ditamap'/>{use_kettle}"
  blender = "{blender_name}<topicref keyscope='mini' href='t.dita'/>"
  expect with_products(map, kettle_name, blender)
    .lines()
    .has(refusal("the scope mini") + keyscope_advice)
}

test "a product's own key is kept from a keydef even if the other product is outside that scope" {
  map = """
    <part keyscope='x'>{kettle_key}<mapref href='blender.ditamap' keyscope='blender'/></part>
    <mapref href='kettle.ditamap' keyscope='kettle'/>
    """
  expect with_products(map, kettle_name, blender_name) == refusal("the scope x.blender")
}

test "naming the keydef's scope doesn't let its guest take the place of that scope's own key" {
  map = """
    <keydef keys='product' keyref='x.name'/><topicref href='t.dita'/>
    <part keyscope='x'>{kettle_key}<mapref href='blender.ditamap'/>{use_kettle}</part>
    """
  expect with_products(map, linktext_key("name", "Kettle"), linktext_key("name", "Blender"))
    .contains("the root scope would get another map's kettle.ditamap:1 <keydef keys='name'>")
}

test "a scope's name that two products' maps share doesn't bring in the other's key" {
  chapter = "<topicref href='t.dita'/>"
  outcome = manuals.flatten(
    "{kettle_key}<mapref href='blender.ditamap'/><mapref href='kettle.ditamap'/>",
    [
      ("t.dita", topic("<ph keyref='own.product'/>")),
      ("kettle.ditamap", "<map keyscope='own'>{kettle_name}</map>"),
      ("blender.ditamap", "<map keyscope='own'>{blender_name}{chapter}</map>"),
    ],
  )
  expect show(outcome)
    .starts_with("t.dita:1: error: <ph keyref='own.product'>: the scope own would")
}

test "what another keydef beside it brings isn't a root chapter's own" {
  blender = each("", "<mapref href='blender.ditamap#none' keyscope='blender'/>")
  map = "{kettle_key}{blender_key}{use_kettle}{blender}<topicref href='t.dita'/>"
  expect with_products(map, kettle_name, "{blender_name}<part id='none'/>")
    == "<ph>Kettle</ph>\n<ph>Kettle</ph>"
}

test "a definition that two products share takes the place of nothing" {
  chapter = "<topicref href='t.dita'/>"
  outcome = manuals.flatten("{kettle_key}{use_kettle}<mapref href='blender.ditamap'/>", [
    ("t.dita", topic("<ph keyref='product'/>")),
    ("common.ditamap", "<map>{linktext_key("product", "Acme")}</map>"),
    ("kettle.ditamap", "<map><mapref href='common.ditamap'/>{chapter}</map>"),
    ("blender.ditamap", "<map><mapref href='common.ditamap'/>{chapter}</map>"),
  ])
  expect show(outcome) == "<ph>Acme</ph>\n<ph>Acme</ph>"
}

// Flattens a map whose keydef names this path. The products' maps are in the folder maps.
fn with_links(path: Str) -> Text {
  chapter = "<topicref href='../t.dita'/>"
  uses = ["kettle", "blender"].map(name => "<mapref href='maps/{name}.ditamap' keyscope='{name}'/>")
  files: List<(Text, Text)> = [
    ("t.dita", topic("<ph keyref='product'/>")),
    ("maps/kettle.ditamap", "<map>{kettle_name}{chapter}</map>"),
    ("maps/blender.ditamap", "<map>{blender_name}{chapter}</map>"),
    ("other/copy.ditamap", "<map>{kettle_name}{chapter}</map>"),
  ]
  show(manuals.flatten("<keydef keys='k' href='{path}'/>{uses.join("")}", files, links: [
    ("/maps/current.ditamap", "kettle.ditamap"),
    ("/current", "maps"),
    ("/other/kettle.ditamap", "../maps/kettle.ditamap"),
  ]))
}

test "a keydef is refused if it names a product's map through a symbolic link" {
  path = each("maps/current.ditamap", "current/kettle.ditamap", "current/current.ditamap")
  expect with_links(path) == refusal().replace("kettle.ditamap", path)
}

test "a link from another folder is another map, like a copy, since its addresses start there" {
  expect with_links(each("other/kettle.ditamap", "other/copy.ditamap"))
    == "<ph>Kettle</ph>\n<ph>Kettle</ph>"
}
