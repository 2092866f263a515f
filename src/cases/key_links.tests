// The owner's cases for the address that a key gives a link.
import server/scenarios
import /src/main { check_case }
import /src/manuals { keyword_key, whole_topic }

test "a link leads to the copy of the first definition that publishes its topic" with scenarios {
  source = "<keydef keys='src' href='c.dita'/>"
  kettle = "<topicgroup keyscope='kettle'>{keyword_key("name", "Kettle")}<topicref keys='c'"
  blender = "<topicgroup keyscope='blender'>{keyword_key("name", "Blender")}<topicref keys='c'"
  cleaning = "<topic id='c'><title>Cleaning @</title><body><p>Rinse.</p></body></topic>"
  uses = ["kettle.c", "c", "theirs", "src"].map(key => "<xref keyref='{key}'/>")
  links = [
    "<xref href='c.dita' resolved-keyscope='kettle'>Cleaning <ph>Kettle</ph></xref>",
    "<xref href='c.dita' resolved-keyscope='blender'>Cleaning <ph>Blender</ph></xref>",
    "<xref href='c.dita' resolved-keyscope='kettle'>Cleaning <ph>Kettle</ph></xref>",
    "<xref href='c.dita'>Cleaning <ph>Blender</ph></xref>",
  ]
  check_case(
    "root.ditamap",
    [
      (
        "root.ditamap",
        "<map>{source}{kettle} keyref='src'/></topicgroup>{blender} keyref='kettle.c'/>"
          + "<keydef keys='theirs' keyref='kettle.c'/><topicref href='t.dita'/></topicgroup></map>",
      ),
      ("c.dita", cleaning.replace("@", "<ph keyref='name'/>")),
      ("t.dita", whole_topic("t", "<p>{uses.join(", ")}</p>")),
    ],
    output: "<map>{source}{kettle} href='c.dita' resolved-keyscope='kettle'>"
      + "{cleaning.replace("@", "<ph>Kettle</ph>")}</topicref></topicgroup>"
      + "{blender} href='c.dita' resolved-keyscope='blender'>"
      + "{cleaning.replace("@", "<ph>Blender</ph>")}</topicref><keydef keys='theirs' href='c.dita'/>"
      + "<topicref href='t.dita' resolved-keyscope='blender'>"
      + "{whole_topic("t", "<p>{links.join(", ")}</p>")}</topicref></topicgroup></map>",
  )
}
