// The owner's cases for a branch's own filter.
import server/scenarios
import /src/main { check_case }
import /src/manuals { blender_ditaval, kettle_ditaval, whole_topic }
import /src/samples/products { with_product_files }

test "two branches share a map, each under its own filter" with scenarios {
  check_case(
    "--filter home.ditaval root.ditamap",
    [
      ("blender.ditaval", blender_ditaval),
      ("kettle.ditaval", kettle_ditaval),
      ("home.ditaval", "<val><prop att='audience' val='service' action='exclude'/></val>"),
      (
        "root.ditamap",
        "<map><keydef keys='name'><topicmeta><keywords><keyword product='kettle'>"
          + "Kettle</keyword><keyword product='blender'>Blender</keyword></keywords></topicmeta>"
          + "</keydef><mapref href='body.ditamap' keyscope='kettle'>"
          + "<ditavalref href='kettle.ditaval'/></mapref>"
          + "<mapref href='body.ditamap' keyscope='blender'><ditavalref href='blender.ditaval'/>"
          + "</mapref></map>",
      ),
      (
        "body.ditamap",
        "<map><keydef keys='w' href='hot.dita' product='kettle'/>"
          + "<keydef keys='w' href='sharp.dita' product='blender'/><topicref href='t.dita'/>"
          + "</map>",
      ),
      (
        "hot.dita",
        "<topic id='w'><title>T</title><body><note id='care'>Hot water</note></body></topic>",
      ),
      (
        "sharp.dita",
        "<topic id='w'><title>T</title><body><note id='care'>Sharp blades</note></body>"
          + "</topic>",
      ),
      (
        "t.dita",
        "<topic id='t'><title>T</title><body><p><keyword keyref='name'/></p>"
          + "<note conkeyref='w/care'/><p product='kettle'>Descale it.</p><p audience='service'>"
          + "Open the base.</p></body></topic>",
      ),
    ],
    output: "<map><keydef keys='name'><topicmeta><keywords><keyword product='kettle'>"
      + "Kettle</keyword><keyword product='blender'>Blender</keyword></keywords></topicmeta>"
      + "</keydef><mapref href='body.ditamap' keyscope='kettle'><map>"
      + "<keydef keys='w' href='hot.dita' product='kettle'/>"
      + "<topicref href='t.dita' resolved-keyscope='kettle'><topic id='t'><title>T</title>"
      + "<body><p><keyword>Kettle</keyword></p><note>Hot water</note><p product='kettle'>"
      + "Descale it.</p></body></topic></topicref></map><ditavalref href='kettle.ditaval'/>"
      + "</mapref><mapref href='body.ditamap' keyscope='blender'><map>"
      + "<keydef keys='w' href='sharp.dita' product='blender'/>"
      + "<topicref href='t.dita' resolved-keyscope='blender'><topic id='t'><title>T</title>"
      + "<body><p><keyword>Blender</keyword></p><note>Sharp blades</note></body></topic>"
      + "</topicref></map><ditavalref href='blender.ditaval'/></mapref></map>",
  )
}

test "two ditavalrefs in one element are refused" with scenarios {
  check_case(
    "root.ditamap",
    [
      ("blender.ditaval", blender_ditaval),
      ("kettle.ditaval", kettle_ditaval),
      (
        "root.ditamap",
        "<map><topicref href='t.dita'><ditavalref href='kettle.ditaval'/>"
          + "<ditavalref href='blender.ditaval'/></topicref></map>",
      ),
      (
        "t.dita",
        "<topic id='t'><title>T</title><body><p product='kettle'>Descale it.</p></body>"
          + "</topic>",
      ),
    ],
    exit_code: 1,
    error_has: "ditavalref",
  )
}

fn renaming(product: Str, affix: Str = "dvrKeyscopePrefix") -> Text {
  "<ditavalref href='{product}.ditaval'><ditavalmeta><{affix}>{product}</{affix}></ditavalmeta>"
    + "</ditavalref>"
}

test "branches that rely on dvrKeyscopePrefix are refused" with scenarios {
  root = "<map><mapref href='kettle.ditamap'>{renaming("kettle")}</mapref>"
    + "<mapref href='blender.ditamap'>{renaming("blender")}</mapref></map>"
  check_case(
    "root.ditamap",
    with_product_files([("root.ditamap", root)]),
    exit_code: 1,
    error_has: "keyscope",
  )
}

test "a branch with a keyscope may have a prefix or a suffix, and keeps its name" with scenarios {
  kettle = "<mapref href='kettle.ditamap' keyscope='k'>"
  blender = "<mapref href='blender.ditamap'>"
  prefix = renaming("kettle")
  suffix = renaming("blender", "dvrKeyscopeSuffix")
  blender_start = "<map keyscope='b'><keydef keys='warn' href='bw.dita'/><topicref href='t.dita'"
  check_case(
    "root.ditamap",
    with_product_files([
      ("root.ditamap", "<map>{kettle}{prefix}</mapref>{blender}{suffix}</mapref></map>"),
      ("blender.ditamap", "{blender_start}/></map>"),
    ]),
    output: "<map>{kettle}<map><keydef keys='warn' href='kw.dita'/><topicref href='t.dita' "
      + "resolved-keyscope='k'>{whole_topic("t", "<note>HOT KETTLE</note>")}</topicref></map>{prefix}"
      + "</mapref>{blender}{blender_start} resolved-keyscope='b'>"
      + "{whole_topic("t", "<note>SHARP BLENDER</note>")}</topicref></map>{suffix}</mapref></map>",
  )
}
