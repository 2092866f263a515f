// The owner's cases for which definition a key finds.
import server/scenarios
import /src/main { check_case }

test "an enclosing scope wins, then the shallowest map, then the earliest definition"
    with scenarios {
  check_case(
    "root.ditamap",
    [
      (
        "root.ditamap",
        "<map><mapref href='deep.ditamap'/><keydef keys='front' href='first.png'/>"
          + "<keydef keys='front' href='second.png'/><topicref href='t.dita' keyscope='kettle'>"
          + "<keydef keys='front back' href='inner.png'/></topicref></map>",
      ),
      ("deep.ditamap", "<map><keydef keys='front' href='deep.png'/></map>"),
      (
        "t.dita",
        "<topic id='t'><title>T</title><body><image keyref='front'/><image keyref='back'/>"
          + "</body></topic>",
      ),
    ],
    output: "<map><mapref href='deep.ditamap'><map><keydef keys='front' href='deep.png'/></map>"
      + "</mapref><keydef keys='front' href='first.png'/>"
      + "<keydef keys='front' href='second.png'/>"
      + "<topicref href='t.dita' keyscope='kettle' resolved-keyscope='kettle'><topic id='t'>"
      + "<title>T</title><body><image href='first.png'/><image href='inner.png'/></body>"
      + "</topic><keydef keys='front back' href='inner.png'/></topicref></map>",
  )
}

test "an undefined key falls back on the element's own address" with scenarios {
  check_case(
    "root.ditamap",
    [
      ("root.ditamap", "<map><topicref href='t.dita'/></map>"),
      (
        "t.dita",
        "<topic id='t'><title>T</title><body><p><xref keyref='help' href='w.dita'>Help</xref>"
          + "</p><note conkeyref='own/care' conref='w.dita#w/care'/></body></topic>",
      ),
      (
        "w.dita",
        "<topic id='w'><title>T</title><body><note id='care'>Unplug it.</note></body></topic>",
      ),
    ],
    output: "<map><topicref href='t.dita'><topic id='t'><title>T</title><body><p>"
      + "<xref keyref='help' href='w.dita'>Help</xref></p><note>Unplug it.</note></body>"
      + "</topic></topicref></map>",
    error_has: "help",
  )
}
