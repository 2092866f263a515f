// The owner's cases for text that a filter cuts.
import server/scenarios
import /src/main { check_case }
import /src/manuals { whole_topic }
import /src/samples/products { with_product_files }

test "a link that shows half of another product's title warns" with scenarios {
  kettle = "<topicgroup keyscope='kettle'><ditavalref href='kettle.ditaval'/><topicref keys='c' href='c.dita'"
  blender =
    "<topicgroup keyscope='blender'><ditavalref href='blender.ditaval'/><topicref href='t.dita'"
  cleaning = "<topic id='c'><title>Cleaning the <ph product='kettle'>kettle</ph>@</title>"
    + "<body><p>Rinse.</p></body></topic>"
  link = "<xref href='c.dita' resolved-keyscope='kettle'>Cleaning the </xref>"
  check_case(
    "root.ditamap",
    with_product_files([
      ("root.ditamap", "<map>{kettle}/></topicgroup>{blender}/></topicgroup></map>"),
      ("c.dita", cleaning.replace("@", "<ph product='blender'>blender</ph>")),
      ("t.dita", whole_topic("t", "<p>See <xref keyref='kettle.c'/>.</p>")),
    ]),
    output: "<map>{kettle} resolved-keyscope='kettle'>{cleaning.replace("@", "")}</topicref>"
      + "</topicgroup>{blender} resolved-keyscope='blender'>{whole_topic("t", "<p>See {link}.</p>")}"
      + "</topicref></topicgroup></map>",
    error_has: "kettle.c",
  )
}
