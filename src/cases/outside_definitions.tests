// The owner's cases for a filtered branch's use of a definition outside it.
import server/scenarios
import /src/main { check_case }
import /src/manuals { blender_ditaval, kettle_ditaval, keyword_key, whole_topic }

const key_maps = "<mapref href='kettle-keys.ditamap' product='kettle'/>"
  + "<mapref href='blender-keys.ditamap' product='blender'/>"

const blender_chapter =
  "<topicref href='t.dita' keyscope='blender'><ditavalref href='blender.ditaval'/></topicref>"

test "a branch can't use the other product's definition" with scenarios {
  check_case(
    "root.ditamap",
    [
      ("blender.ditaval", blender_ditaval),
      (
        "root.ditamap",
        "<map><keydef keys='w' href='hot.dita' product='kettle'/>"
          + "<keydef keys='w' href='sharp.dita' product='blender'/><topicref href='t.dita'>"
          + "<ditavalref href='blender.ditaval'/></topicref></map>",
      ),
      (
        "hot.dita",
        "<topic id='w'><title>T</title><body><note id='care'>Hot water</note></body></topic>",
      ),
      (
        "sharp.dita",
        "<topic id='w'><title>T</title><body><note id='care'>Sharp blades</note></body>"
          + "</topic>",
      ),
      ("t.dita", "<topic id='t'><title>T</title><body><note conkeyref='w/care'/></body></topic>"),
    ],
    exit_code: 1,
    error_has: "w/care",
  )
}

test "a branch can't use the other product's map of keys" with scenarios {
  check_case(
    "root.ditamap",
    [
      ("blender.ditaval", blender_ditaval),
      ("root.ditamap", "<map>{key_maps}{blender_chapter}</map>"),
      ("kettle-keys.ditamap", "<map>{keyword_key("warning", "Hot water")}</map>"),
      ("blender-keys.ditamap", "<map>{keyword_key("warning", "Sharp blades")}</map>"),
      ("t.dita", whole_topic("t", "<p><ph keyref='warning'/></p>")),
    ],
    exit_code: 1,
    error_has: "kettle-keys.ditamap",
  )
}

test "a branch can't use the map of keys that another branch keeps" with scenarios {
  check_case(
    "root.ditamap",
    [
      ("kettle.ditaval", kettle_ditaval),
      ("blender.ditaval", blender_ditaval),
      (
        "root.ditamap",
        "<map><mapref href='body.ditamap'><ditavalref href='kettle.ditaval'/></mapref>"
          + "<mapref href='body.ditamap'><ditavalref href='blender.ditaval'/></mapref></map>",
      ),
      ("body.ditamap", "<map>{key_maps}<topicref href='t.dita'/></map>"),
      ("kettle-keys.ditamap", "<map>{keyword_key("warning", "Hot water")}</map>"),
      ("blender-keys.ditamap", "<map>{keyword_key("warning", "Sharp blades")}</map>"),
      ("t.dita", whole_topic("t", "<p><ph keyref='warning'/></p>")),
    ],
    exit_code: 1,
    error_has: "kettle-keys.ditamap",
  )
}

test "a mark around a reference excludes the definitions at any depth" with scenarios {
  check_case(
    "root.ditamap",
    [
      ("blender.ditaval", blender_ditaval),
      (
        "root.ditamap",
        "<map><topicgroup product='kettle'><mapref href='kettle.ditamap'/></topicgroup>"
          + "{blender_chapter}</map>",
      ),
      ("kettle.ditamap", "<map><mapref href='safety.ditamap'/></map>"),
      ("safety.ditamap", "<map><keydef keys='w' href='hot.dita'/></map>"),
      ("hot.dita", whole_topic("w", "<note id='care'>Hot water</note>")),
      ("t.dita", whole_topic("t", "<note conkeyref='w/care'/>")),
    ],
    exit_code: 1,
    error_has: "topicgroup",
  )
}

test "both products' maps may include a common one" with scenarios {
  warning = keyword_key("warning", "Hot water")
  common = "<map>{keyword_key("company", "Acme")}</map>"
  included = "<mapref href='common.ditamap'>{common}</mapref>"
  check_case(
    "root.ditamap",
    [
      ("blender.ditaval", blender_ditaval),
      ("root.ditamap", "<map>{key_maps}{blender_chapter}</map>"),
      ("kettle-keys.ditamap", "<map>{warning}<mapref href='common.ditamap'/></map>"),
      ("blender-keys.ditamap", "<map><mapref href='common.ditamap'/></map>"),
      ("common.ditamap", common),
      ("t.dita", whole_topic("t", "<p><ph keyref='company'/></p>")),
    ],
    output: "<map><mapref href='kettle-keys.ditamap' product='kettle'><map>{warning}{included}</map>"
      + "</mapref><mapref href='blender-keys.ditamap' product='blender'><map>{included}</map>"
      + "</mapref><topicref href='t.dita' keyscope='blender' resolved-keyscope='blender'>"
      + "{whole_topic("t", "<p><ph>Acme</ph></p>")}<ditavalref href='blender.ditaval'/></topicref></map>",
  )
}

test "a common map's key is refused if the branch's own would otherwise win" with scenarios {
  check_case(
    "root.ditamap",
    [
      ("blender.ditaval", blender_ditaval),
      (
        "root.ditamap",
        "<map><mapref href='common.ditamap' product='kettle'/>"
          + "<mapref href='blender-keys.ditamap' product='blender'/>{blender_chapter}</map>",
      ),
      ("common.ditamap", "<map>{keyword_key("warning", "Hot water")}</map>"),
      (
        "blender-keys.ditamap",
        "<map>{keyword_key("warning", "Sharp blades")}<mapref href='common.ditamap'/></map>",
      ),
      ("t.dita", whole_topic("t", "<p><ph keyref='warning'/></p>")),
    ],
    exit_code: 1,
    error_has: "common.ditamap",
  )
}

test "a dot in a key's name doesn't let a branch borrow the other product's warning"
    with scenarios {
  check_case(
    "root.ditamap",
    [
      ("blender.ditaval", blender_ditaval),
      (
        "root.ditamap",
        "<map><keydef keys='safety.notes' href='hot.dita' product='kettle'/>"
          + "<keydef keys='safety.notes' href='sharp.dita' product='blender'/>{blender_chapter}</map>",
      ),
      ("hot.dita", whole_topic("w", "<note id='care'>Hot water</note>")),
      ("sharp.dita", whole_topic("w", "<note id='care'>Sharp blades</note>")),
      ("t.dita", whole_topic("t", "<note conkeyref='safety.notes/care'/>")),
    ],
    exit_code: 1,
    error_has: "safety.notes/care",
  )
}

test "a scope's name doesn't let a branch show the other product's picture" with scenarios {
  check_case(
    "root.ditamap",
    [
      ("blender.ditaval", blender_ditaval),
      (
        "root.ditamap",
        "<map><topicgroup keyscope='shared'>"
          + "<keydef keys='front' href='kettle.png' format='png' product='kettle'/>"
          + "<keydef keys='front' href='blender.png' format='png' product='blender'/>"
          + "</topicgroup>{blender_chapter}</map>",
      ),
      ("t.dita", whole_topic("t", "<image keyref='shared.front'/>")),
    ],
    exit_code: 1,
    error_has: "shared.front",
  )
}

test "a branch may point to the other product's chapter" with scenarios {
  reference = "<mapref href='kettle.ditamap' keyscope='kettle' product='kettle'"
  descale = whole_topic("d", "<p>Use vinegar.</p>")
  link = "<xref href='descale.dita' resolved-keyscope='kettle'>Descaling</xref>"
  check_case(
    "root.ditamap",
    [
      ("blender.ditaval", blender_ditaval),
      ("root.ditamap", "<map>{reference}/>{blender_chapter}</map>"),
      ("kettle.ditamap", "<map><topicref keys='descale' href='descale.dita'/></map>"),
      ("descale.dita", descale),
      ("t.dita", whole_topic("t", "<p><xref keyref='kettle.descale'>Descaling</xref></p>")),
    ],
    output: "<map>{reference}><map><topicref keys='descale' href='descale.dita' "
      + "resolved-keyscope='kettle'>{descale}</topicref></map></mapref>"
      + "<topicref href='t.dita' keyscope='blender' resolved-keyscope='blender'>"
      + "{whole_topic("t", "<p>{link}</p>")}<ditavalref href='blender.ditaval'/></topicref></map>",
  )
}

test "a resource-only reference may not bring the other product's map" with scenarios {
  check_case(
    "root.ditamap",
    [
      ("blender.ditaval", blender_ditaval),
      (
        "root.ditamap",
        "<map><keydef keys='kettle.manual' href='kettle.ditamap' product='kettle'/>"
          + "<topicgroup><ditavalref href='blender.ditaval'/>"
          + "<mapref keyref='kettle.manual' processing-role='resource-only'/></topicgroup></map>",
      ),
      ("kettle.ditamap", "<map><title>Kettle</title></map>"),
    ],
    exit_code: 1,
    error_has: "excludes",
  )
}

test "an empty link through an excluded definition gets only its address, and no message"
    with scenarios {
  check_case(
    "root.ditamap",
    [
      ("blender.ditaval", blender_ditaval),
      (
        "root.ditamap",
        "<map><topicgroup keyscope='kettle' product='kettle'>"
          + "<topicref keys='d' href='d.dita'/></topicgroup><topicgroup keyscope='blender'>"
          + "<ditavalref href='blender.ditaval'/><topicref href='t.dita'/></topicgroup></map>",
      ),
      ("d.dita", "<topic id='d'><title>Descaling</title><body><p>Boil.</p></body></topic>"),
      (
        "t.dita",
        "<topic id='t'><title>T</title><body><p><xref keyref='kettle.d'/></p></body></topic>",
      ),
    ],
    output: "<map><topicgroup keyscope='kettle' product='kettle'>"
      + "<topicref keys='d' href='d.dita' resolved-keyscope='kettle'><topic id='d'>"
      + "<title>Descaling</title><body><p>Boil.</p></body></topic></topicref></topicgroup>"
      + "<topicgroup keyscope='blender'><ditavalref href='blender.ditaval'/>"
      + "<topicref href='t.dita' resolved-keyscope='blender'><topic id='t'><title>T</title>"
      + "<body><p><xref href='d.dita' resolved-keyscope='kettle'/></p></body></topic>"
      + "</topicref></topicgroup></map>",
  )
}
