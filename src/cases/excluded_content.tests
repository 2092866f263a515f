// The owner's cases for a filter of the whole manual.
import server/scenarios
import /src/main { check_case }
import /src/manuals { blender_ditaval }

test "a filter chooses among definitions, and hides a missing map and a cycle" with scenarios {
  check_case(
    "--filter blender.ditaval root.ditamap",
    [
      ("blender.ditaval", blender_ditaval),
      (
        "root.ditamap",
        "<map><keydef keys='name' product='kettle'><topicmeta><keywords><keyword>"
          + "Kettle</keyword></keywords></topicmeta></keydef>"
          + "<keydef keys='name' product='blender'><topicmeta><keywords><keyword>"
          + "Blender</keyword></keywords></topicmeta></keydef>"
          + "<mapref href='missing.ditamap' product='kettle'/><topicref href='t.dita'/></map>",
      ),
      (
        "t.dita",
        "<topic id='t'><title>T</title><body><p>Wipe <ph product='kettle'>and descale </ph>"
          + "the <keyword keyref='name'/>.</p><div id='loop' product='kettle'>"
          + "<div conref='#t/loop'/></div></body></topic>",
      ),
    ],
    output: "<map><keydef keys='name' product='blender'><topicmeta><keywords><keyword>"
      + "Blender</keyword></keywords></topicmeta></keydef><topicref href='t.dita'>"
      + "<topic id='t'><title>T</title><body><p>Wipe the <keyword>Blender</keyword>.</p>"
      + "</body></topic></topicref></map>",
  )
}

test "two filters have their own defaults and attributes" with scenarios {
  check_case(
    "--filter a.ditaval --filter b.ditaval root.ditamap",
    [
      (
        "a.ditaval",
        "<val><prop action='exclude'/><prop att='audience' action='include'/>"
          + "<prop att='audience' val='service' action='exclude'/>"
          + "<prop att='product' val='blender' action='flag' color='red'/>"
          + "<revprop val='2' action='flag'/></val>",
      ),
      (
        "b.ditaval",
        "<val><prop att='market' val='us' action='exclude'/>"
          + "<prop att='product' val='kettle' action='include'/></val>",
      ),
      ("root.ditamap", "<map><topicref href='t.dita'/></map>"),
      (
        "t.dita",
        "<topic id='t'><title>T</title><body><p product='kettle blender'>1</p>"
          + "<p product='kettle'>2</p><p product='blender' audience='service'>3</p>"
          + "<p audience='home'>4</p><p platform='ios'>5</p><p product='' rev='2'>6</p>"
          + "<p market='us'>7</p><p market='us eu'>8</p><div product='kettle'>"
          + "<p product='blender'>9</p></div></body></topic>",
      ),
    ],
    output: "<map><topicref href='t.dita'><topic id='t'><title>T</title><body>"
      + "<p product='kettle blender'>1</p><p audience='home'>4</p><p product='' rev='2'>6</p>"
      + "<p market='us eu'>8</p></body></topic></topicref></map>",
  )
}

test "borrowers and ranges lose what's excluded" with scenarios {
  check_case(
    "--filter blender.ditaval root.ditamap",
    [
      ("blender.ditaval", blender_ditaval),
      ("root.ditamap", "<map><keydef keys='w' href='w.dita'/><topicref href='t.dita'/></map>"),
      (
        "w.dita",
        "<topic id='w'><title>T</title><body><note id='care' product='kettle'>"
          + "Hot water</note><note id='care' product='blender'>Sharp blades</note>"
          + "<div product='kettle'><p id='scale'>Descale it.</p></div>"
          + "<p id='again' conref='#w/scale'/><ol><li id='a' product='kettle'>Cool</li>"
          + "<li id='b'>Unplug</li><li product='kettle'>Empty</li><li id='c'>Wipe</li></ol>"
          + "</body></topic>",
      ),
      (
        "t.dita",
        "<topic id='t'><title>T</title><body><note conkeyref='w/care'/>"
          + "<p conkeyref='w/again'>dropped</p><p conkeyref='w/scale' product='blender'/><ol>"
          + "<li conref='w.dita#w/a' conrefend='w.dita#w/c'/></ol></body></topic>",
      ),
    ],
    output: "<map><keydef keys='w' href='w.dita'/><topicref href='t.dita'><topic id='t'><title>"
      + "T</title><body><note product='blender'>Sharp blades</note><ol><li id='b'>Unplug</li>"
      + "<li>Wipe</li></ol></body></topic></topicref></map>",
    error_has: "w.dita",
  )
}

test "an excluded topic's reference and links stay" with scenarios {
  check_case(
    "--filter blender.ditaval root.ditamap",
    [
      ("blender.ditaval", blender_ditaval),
      (
        "root.ditamap",
        "<map><topicref keys='d' href='descale.dita'><topicref href='t.dita'/></topicref>"
          + "</map>",
      ),
      (
        "descale.dita",
        "<topic id='d' product='kettle'><title>T</title><body><p id='how'>Use vinegar.</p>"
          + "</body></topic>",
      ),
      (
        "t.dita",
        "<topic id='t'><title>T</title><body><p><xref keyref='d/how'>Descaling</xref></p>"
          + "</body></topic>",
      ),
    ],
    output: "<map><topicref keys='d' href='descale.dita'><topicref href='t.dita'><topic id='t'>"
      + "<title>T</title><body><p><xref href='descale.dita#d/how'>Descaling</xref></p></body>"
      + "</topic></topicref></topicref></map>",
    error_has: "descale.dita",
  )
}

test "a misspelled action is refused" with scenarios {
  check_case(
    "--filter blender.ditaval root.ditamap",
    [
      ("blender.ditaval", "<val><prop att='product' val='kettle' action='exlude'/></val>"),
      ("root.ditamap", "<map><topicref href='t.dita'/></map>"),
      (
        "t.dita",
        "<topic id='t'><title>T</title><body><p product='kettle'>Descale it.</p></body>"
          + "</topic>",
      ),
    ],
    exit_code: 2,
    error_has: "blender.ditaval",
  )
}
