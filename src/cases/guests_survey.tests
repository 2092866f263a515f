// The owner's cases for a keydef that names a map, in a filtered manual.
import server/scenarios
import /src/main { check_case }
import /src/manuals { whole_topic }
import /src/samples/products { with_product_files }

const kettle_mapref = "<mapref href='kettle.ditamap' keyscope='kettle' product='kettle'/>"

const blender_mapref_start = "<mapref href='blender.ditamap' keyscope='blender' product='blender'"

test "filtering for the blender doesn't lift the refusal of the kettle's keydef" with scenarios {
  kettle = each(
    kettle_mapref,
    "<mapref keyref='km' keyscope='kettle' product='kettle'/>",
    "<mapref href='hot.ditamap' product='kettle'/>",
  )
  (option, ditavalref) =
    each(("--filter blender.ditaval ", ""), ("", "<ditavalref href='blender.ditaval'/>"))
  root = "<map>{ditavalref}<keydef keys='km' href='kettle.ditamap'/>{kettle}{blender_mapref_start}/></map>"
  check_case(
    "{option}root.ditamap",
    with_product_files([
      ("root.ditamap", root),
      ("hot.ditamap", "<map><mapref href='kettle.ditamap' keyscope='kettle'/></map>"),
    ]),
    exit_code: 1,
    error_has: "the scope blender would get another map's kettle.ditamap:1",
  )
}

test "an excluded keydef defines nothing, and an excluded map may be missing" with scenarios {
  root = "<map><keydef keys='km' href='kettle.ditamap' product='kettle'/>"
    + "<keydef keys='lm' href='legal.ditamap'/>{kettle_mapref}"
    + "<mapref href='gone.ditamap' product='kettle'/>{blender_mapref_start}/></map>"
  legal = "<map><keydef keys='warn' href='lw.dita'/></map>"
  check_case(
    "--filter blender.ditaval root.ditamap",
    with_product_files([
      ("root.ditamap", root),
      ("legal.ditamap", legal),
      ("lw.dita", whole_topic("t", "<note id='w'>UNPLUG FIRST</note>")),
    ]),
    output: "<map><keydef keys='lm' href='legal.ditamap'>{legal}</keydef>{blender_mapref_start}><map>"
      + "<keydef keys='warn' href='bw.dita'/><topicref href='t.dita' resolved-keyscope='blender'>"
      + "{whole_topic("t", "<note>UNPLUG FIRST</note>")}</topicref></map></mapref></map>",
  )
}

test "an excluded map with chapters is another product's, even with no keyscope" with scenarios {
  root = "<map><keydef keys='km' href='kettle.ditamap'/>"
    + "<mapref href='kettle.ditamap' product='kettle'/>"
    + "<mapref href='blender.ditamap' keyscope='blender' product='blender'/></map>"
  check_case(
    "--filter blender.ditaval root.ditamap",
    with_product_files([("root.ditamap", root)]),
    exit_code: 1,
    error_has: "would get",
  )
}

test "an excluded keydef may say which map an excluded reference includes" with scenarios {
  root = "<map><keydef keys='km' href='kettle.ditamap'/>"
    + "<topicgroup keyscope='kettle' product='kettle'>"
    + "<keydef keys='own' href='kettle.ditamap'/><mapref keyref='own'/></topicgroup>"
    + "<mapref href='blender.ditamap' keyscope='blender' product='blender'/></map>"
  check_case(
    "--filter blender.ditaval root.ditamap",
    with_product_files([("root.ditamap", root)]),
    exit_code: 1,
    error_has: "would get",
  )
}
