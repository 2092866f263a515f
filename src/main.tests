// These tests run the real main on a simulated machine.
import server/scenarios { CommandResult, run_command }
import ./manuals { blender_ditaval, kettle_ditaval, keyword_key, whole_topic }

const declaration = "<?xml version=\"1.0\" encoding=\"UTF-8\"?>\n"

fn with_manuals(scene: fn()) {
  scenarios.run(
    main,
    autostart: false,
    files: [
      ("maps/good.ditamap", "<map><topicref href='../a.dita'/></map>"),
      ("maps/broken.ditamap", "<map><topicref href='b.dita'/></map>"),
      ("maps/cut.ditamap", "<map>"),
      ("a.dita", "<topic id='a'/>"),
      ("maps/mixed.ditamap", "<map><data props='a'/><data props='b'/><data props='c'/></map>"),
      ("maps/a.ditamap", "<map props='a'/>"),
      ("no-a.ditaval", "<val><prop att='props' val='a' action='exclude'/></val>"),
      ("no-b.ditaval", "<val><prop att='props' val='b' action='exclude'/></val>"),
    ],
    scene,
  )
}

test "a manual is printed" with scenarios {
  with_manuals(() => {
    expect run_command("maps/good.ditamap") == CommandResult {
      stdout: "{declaration}<map><topicref href=\"../a.dita\"><topic id=\"a\"/></topicref></map>\n",
    }
  })
}

test "a manual with an error isn't printed, and exits with 1" with scenarios {
  with_manuals(() => {
    expect run_command("maps/broken.ditamap") == CommandResult {
      exit_code: 1,
      stderr: "maps/broken.ditamap:1: error: <topicref href=\"b.dita\">: "
        + "can't read maps/b.dita: no such file or folder\n",
    }
  })
}

test "a root that isn't a readable map exits with 2" with scenarios {
  with_manuals(() => {
    expect run_command("x")
      == CommandResult { exit_code: 2, stderr: "ditaflat: x: no such file or folder\n" }
    expect run_command("a.dita")
      == CommandResult { exit_code: 2, stderr: "ditaflat: a.dita:1 <topic id=\"a\"> isn't a map\n" }
    expect run_command("maps/cut.ditamap") == CommandResult {
      exit_code: 2,
      stderr: "ditaflat: maps/cut.ditamap:1: <map> isn't closed\n",
    }

    expect run_command("--help").stdout.contains("usage")
  })
}

test "filters are named from the working folder, and there may be several" with scenarios {
  with_manuals(() => {
    expect run_command("--filter no-a.ditaval --filter no-b.ditaval maps/mixed.ditamap")
      == CommandResult { stdout: "{declaration}<map><data props=\"c\"/></map>\n" }
  })
}

test "a bad --filter exits with 2" with scenarios {
  with_manuals(() => {
    expect run_command("--filter x maps/good.ditamap")
      == CommandResult { exit_code: 2, stderr: "ditaflat: can't read x: no such file or folder\n" }
    expect run_command("--filter a.dita maps/good.ditamap") == CommandResult {
      exit_code: 2,
      stderr: "ditaflat: a.dita:1: a filter has to be a <val>, not a <topic>\n",
    }
  })
}

test "an excluded root map is an error" with scenarios {
  with_manuals(() => {
    expect run_command("--filter no-a.ditaval maps/a.ditamap") == CommandResult {
      exit_code: 1,
      stderr: "maps/a.ditamap:1: error: the root map is excluded by a filter\n",
    }
  })
}

const example = embed "../example/"

// A thorough run also damages these files, which between them have every kind of reference.
test "the example gives each product its own warning, and its cycle is refused" with scenarios {
  scenarios.run(main, autostart: false, () => {
    for (name, bytes) in example { scenarios.write_file(name, bytes) }
    manual = run_command("manual.ditamap")
    expect manual.exit_code == 0 and manual.stderr == ""
    (kettle, some(blender)) = manual.stdout.cut_text("<mapref keyscope=\"blender\"")
      else panic("the blender's chapter is missing")
    expect kettle.contains("water cool") and not kettle.contains("blades")
    expect blender.contains("blades") and not blender.contains("Kettle")

    expect run_command("circular.ditamap") == CommandResult {
      exit_code: 1,
      stderr: """
        circular.dita:5: error: circular inclusion
          circular.dita:5 <div conref="#t/power"> leads to circular.dita:7 <div id="power">
          circular.dita:8 <div conkeyref="safety/heat"> leads to circular.dita:4 <div id="heat">
            through circular.ditamap:2 <keydef keys="safety">
          reached from circular.ditamap:3 <topicref href="circular.dita">

        """,
    }
  })
}

test "the example's filter leaves only the blender's manual" with scenarios {
  scenarios.run(main, autostart: false, () => {
    for (name, bytes) in example { scenarios.write_file(name, bytes) }
    manual = run_command("--filter blender.ditaval manual.ditamap")
    expect manual.exit_code == 0 and manual.stderr == ""
    expect manual.stdout.contains("blades") and not manual.stdout.lower_ascii().contains("kettle")
  })
}

// Runs one of the owner's cases. Its output is written with single quotes. With no `error_has`,
// there must be no message at all.
fn check_case(
  command: Str,
  files: [(Text, Text)],
  output: Str = "",
  exit_code: Int = 0,
  error_has: Str? = none,
) {
  scenarios.run(main, autostart: false, () => {
    for (name, text) in files { scenarios.write_file(name, text) }
    ran = run_command(command)
    expect ran.exit_code == exit_code
    document = "<?xml version='1.0' encoding='UTF-8'?>\n{output}\n".replace("'", "\"")
    expect ran.stdout == if exit_code == 0 { document } else { "" }
    expect if error_has is some(words) { ran.stderr.contains(words) } else { ran.stderr == "" }
  })
}

test "a filter chooses among definitions, and hides a missing map and a cycle" with scenarios {
  check_case(
    "--filter blender.ditaval root.ditamap",
    [
      ("blender.ditaval", blender_ditaval),
      (
        "root.ditamap",
        "<map><keydef keys='name' product='kettle'><topicmeta><keywords><keyword>"
          + "Kettle</keyword></keywords></topicmeta></keydef>"
          + "<keydef keys='name' product='blender'><topicmeta><keywords><keyword>"
          + "Blender</keyword></keywords></topicmeta></keydef>"
          + "<mapref href='missing.ditamap' product='kettle'/><topicref href='t.dita'/></map>",
      ),
      (
        "t.dita",
        "<topic id='t'><title>T</title><body><p>Wipe <ph product='kettle'>and descale </ph>"
          + "the <keyword keyref='name'/>.</p><div id='loop' product='kettle'>"
          + "<div conref='#t/loop'/></div></body></topic>",
      ),
    ],
    output: "<map><keydef keys='name' product='blender'><topicmeta><keywords><keyword>"
      + "Blender</keyword></keywords></topicmeta></keydef><topicref href='t.dita'>"
      + "<topic id='t'><title>T</title><body><p>Wipe the <keyword>Blender</keyword>.</p>"
      + "</body></topic></topicref></map>",
  )
}

test "two filters have their own defaults and attributes" with scenarios {
  check_case(
    "--filter a.ditaval --filter b.ditaval root.ditamap",
    [
      (
        "a.ditaval",
        "<val><prop action='exclude'/><prop att='audience' action='include'/>"
          + "<prop att='audience' val='service' action='exclude'/>"
          + "<prop att='product' val='blender' action='flag' color='red'/>"
          + "<revprop val='2' action='flag'/></val>",
      ),
      (
        "b.ditaval",
        "<val><prop att='market' val='us' action='exclude'/>"
          + "<prop att='product' val='kettle' action='include'/></val>",
      ),
      ("root.ditamap", "<map><topicref href='t.dita'/></map>"),
      (
        "t.dita",
        "<topic id='t'><title>T</title><body><p product='kettle blender'>1</p>"
          + "<p product='kettle'>2</p><p product='blender' audience='service'>3</p>"
          + "<p audience='home'>4</p><p platform='ios'>5</p><p product='' rev='2'>6</p>"
          + "<p market='us'>7</p><p market='us eu'>8</p><div product='kettle'>"
          + "<p product='blender'>9</p></div></body></topic>",
      ),
    ],
    output: "<map><topicref href='t.dita'><topic id='t'><title>T</title><body>"
      + "<p product='kettle blender'>1</p><p audience='home'>4</p><p product='' rev='2'>6</p>"
      + "<p market='us eu'>8</p></body></topic></topicref></map>",
  )
}

test "borrowers and ranges lose what's excluded" with scenarios {
  check_case(
    "--filter blender.ditaval root.ditamap",
    [
      ("blender.ditaval", blender_ditaval),
      ("root.ditamap", "<map><keydef keys='w' href='w.dita'/><topicref href='t.dita'/></map>"),
      (
        "w.dita",
        "<topic id='w'><title>T</title><body><note id='care' product='kettle'>"
          + "Hot water</note><note id='care' product='blender'>Sharp blades</note>"
          + "<div product='kettle'><p id='scale'>Descale it.</p></div>"
          + "<p id='again' conref='#w/scale'/><ol><li id='a' product='kettle'>Cool</li>"
          + "<li id='b'>Unplug</li><li product='kettle'>Empty</li><li id='c'>Wipe</li></ol>"
          + "</body></topic>",
      ),
      (
        "t.dita",
        "<topic id='t'><title>T</title><body><note conkeyref='w/care'/>"
          + "<p conkeyref='w/again'>dropped</p><p conkeyref='w/scale' product='blender'/><ol>"
          + "<li conref='w.dita#w/a' conrefend='w.dita#w/c'/></ol></body></topic>",
      ),
    ],
    output: "<map><keydef keys='w' href='w.dita'/><topicref href='t.dita'><topic id='t'><title>"
      + "T</title><body><note product='blender'>Sharp blades</note><ol><li id='b'>Unplug</li>"
      + "<li>Wipe</li></ol></body></topic></topicref></map>",
    error_has: "w.dita",
  )
}

test "an excluded topic's reference and links stay" with scenarios {
  check_case(
    "--filter blender.ditaval root.ditamap",
    [
      ("blender.ditaval", blender_ditaval),
      (
        "root.ditamap",
        "<map><topicref keys='d' href='descale.dita'><topicref href='t.dita'/></topicref>"
          + "</map>",
      ),
      (
        "descale.dita",
        "<topic id='d' product='kettle'><title>T</title><body><p id='how'>Use vinegar.</p>"
          + "</body></topic>",
      ),
      (
        "t.dita",
        "<topic id='t'><title>T</title><body><p><xref keyref='d/how'>Descaling</xref></p>"
          + "</body></topic>",
      ),
    ],
    output: "<map><topicref keys='d' href='descale.dita'><topicref href='t.dita'><topic id='t'>"
      + "<title>T</title><body><p><xref href='descale.dita#d/how'>Descaling</xref></p></body>"
      + "</topic></topicref></topicref></map>",
    error_has: "descale.dita",
  )
}

test "two branches share a map, each under its own filter" with scenarios {
  check_case(
    "--filter home.ditaval root.ditamap",
    [
      ("blender.ditaval", blender_ditaval),
      ("kettle.ditaval", kettle_ditaval),
      ("home.ditaval", "<val><prop att='audience' val='service' action='exclude'/></val>"),
      (
        "root.ditamap",
        "<map><keydef keys='name'><topicmeta><keywords><keyword product='kettle'>"
          + "Kettle</keyword><keyword product='blender'>Blender</keyword></keywords></topicmeta>"
          + "</keydef><mapref href='body.ditamap' keyscope='kettle'>"
          + "<ditavalref href='kettle.ditaval'/></mapref>"
          + "<mapref href='body.ditamap' keyscope='blender'><ditavalref href='blender.ditaval'/>"
          + "</mapref></map>",
      ),
      (
        "body.ditamap",
        "<map><keydef keys='w' href='hot.dita' product='kettle'/>"
          + "<keydef keys='w' href='sharp.dita' product='blender'/><topicref href='t.dita'/>"
          + "</map>",
      ),
      (
        "hot.dita",
        "<topic id='w'><title>T</title><body><note id='care'>Hot water</note></body></topic>",
      ),
      (
        "sharp.dita",
        "<topic id='w'><title>T</title><body><note id='care'>Sharp blades</note></body>"
          + "</topic>",
      ),
      (
        "t.dita",
        "<topic id='t'><title>T</title><body><p><keyword keyref='name'/></p>"
          + "<note conkeyref='w/care'/><p product='kettle'>Descale it.</p><p audience='service'>"
          + "Open the base.</p></body></topic>",
      ),
    ],
    output: "<map><keydef keys='name'><topicmeta><keywords><keyword product='kettle'>"
      + "Kettle</keyword><keyword product='blender'>Blender</keyword></keywords></topicmeta>"
      + "</keydef><mapref href='body.ditamap' keyscope='kettle'><map>"
      + "<keydef keys='w' href='hot.dita' product='kettle'/>"
      + "<topicref href='t.dita' resolved-keyscope='kettle'><topic id='t'><title>T</title>"
      + "<body><p><keyword>Kettle</keyword></p><note>Hot water</note><p product='kettle'>"
      + "Descale it.</p></body></topic></topicref></map><ditavalref href='kettle.ditaval'/>"
      + "</mapref><mapref href='body.ditamap' keyscope='blender'><map>"
      + "<keydef keys='w' href='sharp.dita' product='blender'/>"
      + "<topicref href='t.dita' resolved-keyscope='blender'><topic id='t'><title>T</title>"
      + "<body><p><keyword>Blender</keyword></p><note>Sharp blades</note></body></topic>"
      + "</topicref></map><ditavalref href='blender.ditaval'/></mapref></map>",
  )
}

test "a branch can't use the other product's definition" with scenarios {
  check_case(
    "root.ditamap",
    [
      ("blender.ditaval", blender_ditaval),
      (
        "root.ditamap",
        "<map><keydef keys='w' href='hot.dita' product='kettle'/>"
          + "<keydef keys='w' href='sharp.dita' product='blender'/><topicref href='t.dita'>"
          + "<ditavalref href='blender.ditaval'/></topicref></map>",
      ),
      (
        "hot.dita",
        "<topic id='w'><title>T</title><body><note id='care'>Hot water</note></body></topic>",
      ),
      (
        "sharp.dita",
        "<topic id='w'><title>T</title><body><note id='care'>Sharp blades</note></body>"
          + "</topic>",
      ),
      ("t.dita", "<topic id='t'><title>T</title><body><note conkeyref='w/care'/></body></topic>"),
    ],
    exit_code: 1,
    error_has: "w/care",
  )
}

test "a misspelled action is refused" with scenarios {
  check_case(
    "--filter blender.ditaval root.ditamap",
    [
      ("blender.ditaval", "<val><prop att='product' val='kettle' action='exlude'/></val>"),
      ("root.ditamap", "<map><topicref href='t.dita'/></map>"),
      (
        "t.dita",
        "<topic id='t'><title>T</title><body><p product='kettle'>Descale it.</p></body>"
          + "</topic>",
      ),
    ],
    exit_code: 2,
    error_has: "blender.ditaval",
  )
}

test "two ditavalrefs in one element are refused" with scenarios {
  check_case(
    "root.ditamap",
    [
      ("blender.ditaval", blender_ditaval),
      ("kettle.ditaval", kettle_ditaval),
      (
        "root.ditamap",
        "<map><topicref href='t.dita'><ditavalref href='kettle.ditaval'/>"
          + "<ditavalref href='blender.ditaval'/></topicref></map>",
      ),
      (
        "t.dita",
        "<topic id='t'><title>T</title><body><p product='kettle'>Descale it.</p></body>"
          + "</topic>",
      ),
    ],
    exit_code: 1,
    error_has: "ditavalref",
  )
}

const key_maps = "<mapref href='kettle-keys.ditamap' product='kettle'/>"
  + "<mapref href='blender-keys.ditamap' product='blender'/>"

const blender_chapter =
  "<topicref href='t.dita' keyscope='blender'><ditavalref href='blender.ditaval'/></topicref>"

test "a branch can't use the other product's map of keys" with scenarios {
  check_case(
    "root.ditamap",
    [
      ("blender.ditaval", blender_ditaval),
      ("root.ditamap", "<map>{key_maps}{blender_chapter}</map>"),
      ("kettle-keys.ditamap", "<map>{keyword_key("warning", "Hot water")}</map>"),
      ("blender-keys.ditamap", "<map>{keyword_key("warning", "Sharp blades")}</map>"),
      ("t.dita", whole_topic("t", "<p><ph keyref='warning'/></p>")),
    ],
    exit_code: 1,
    error_has: "kettle-keys.ditamap",
  )
}

test "a branch can't use the map of keys that another branch keeps" with scenarios {
  check_case(
    "root.ditamap",
    [
      ("kettle.ditaval", kettle_ditaval),
      ("blender.ditaval", blender_ditaval),
      (
        "root.ditamap",
        "<map><mapref href='body.ditamap'><ditavalref href='kettle.ditaval'/></mapref>"
          + "<mapref href='body.ditamap'><ditavalref href='blender.ditaval'/></mapref></map>",
      ),
      ("body.ditamap", "<map>{key_maps}<topicref href='t.dita'/></map>"),
      ("kettle-keys.ditamap", "<map>{keyword_key("warning", "Hot water")}</map>"),
      ("blender-keys.ditamap", "<map>{keyword_key("warning", "Sharp blades")}</map>"),
      ("t.dita", whole_topic("t", "<p><ph keyref='warning'/></p>")),
    ],
    exit_code: 1,
    error_has: "kettle-keys.ditamap",
  )
}

test "a mark around a reference excludes the definitions at any depth" with scenarios {
  check_case(
    "root.ditamap",
    [
      ("blender.ditaval", blender_ditaval),
      (
        "root.ditamap",
        "<map><topicgroup product='kettle'><mapref href='kettle.ditamap'/></topicgroup>"
          + "{blender_chapter}</map>",
      ),
      ("kettle.ditamap", "<map><mapref href='safety.ditamap'/></map>"),
      ("safety.ditamap", "<map><keydef keys='w' href='hot.dita'/></map>"),
      ("hot.dita", whole_topic("w", "<note id='care'>Hot water</note>")),
      ("t.dita", whole_topic("t", "<note conkeyref='w/care'/>")),
    ],
    exit_code: 1,
    error_has: "topicgroup",
  )
}

test "both products' maps may include a common one" with scenarios {
  warning = keyword_key("warning", "Hot water")
  common = "<map>{keyword_key("company", "Acme")}</map>"
  included = "<mapref href='common.ditamap'>{common}</mapref>"
  check_case(
    "root.ditamap",
    [
      ("blender.ditaval", blender_ditaval),
      ("root.ditamap", "<map>{key_maps}{blender_chapter}</map>"),
      ("kettle-keys.ditamap", "<map>{warning}<mapref href='common.ditamap'/></map>"),
      ("blender-keys.ditamap", "<map><mapref href='common.ditamap'/></map>"),
      ("common.ditamap", common),
      ("t.dita", whole_topic("t", "<p><ph keyref='company'/></p>")),
    ],
    output: "<map><mapref href='kettle-keys.ditamap' product='kettle'><map>{warning}{included}</map>"
      + "</mapref><mapref href='blender-keys.ditamap' product='blender'><map>{included}</map>"
      + "</mapref><topicref href='t.dita' keyscope='blender' resolved-keyscope='blender'>"
      + "{whole_topic("t", "<p><ph>Acme</ph></p>")}<ditavalref href='blender.ditaval'/></topicref></map>",
  )
}

test "a common map's key is refused if the branch's own would otherwise win" with scenarios {
  check_case(
    "root.ditamap",
    [
      ("blender.ditaval", blender_ditaval),
      (
        "root.ditamap",
        "<map><mapref href='common.ditamap' product='kettle'/>"
          + "<mapref href='blender-keys.ditamap' product='blender'/>{blender_chapter}</map>",
      ),
      ("common.ditamap", "<map>{keyword_key("warning", "Hot water")}</map>"),
      (
        "blender-keys.ditamap",
        "<map>{keyword_key("warning", "Sharp blades")}<mapref href='common.ditamap'/></map>",
      ),
      ("t.dita", whole_topic("t", "<p><ph keyref='warning'/></p>")),
    ],
    exit_code: 1,
    error_has: "common.ditamap",
  )
}

test "a dot in a key's name doesn't let a branch borrow the other product's warning"
    with scenarios {
  check_case(
    "root.ditamap",
    [
      ("blender.ditaval", blender_ditaval),
      (
        "root.ditamap",
        "<map><keydef keys='safety.notes' href='hot.dita' product='kettle'/>"
          + "<keydef keys='safety.notes' href='sharp.dita' product='blender'/>{blender_chapter}</map>",
      ),
      ("hot.dita", whole_topic("w", "<note id='care'>Hot water</note>")),
      ("sharp.dita", whole_topic("w", "<note id='care'>Sharp blades</note>")),
      ("t.dita", whole_topic("t", "<note conkeyref='safety.notes/care'/>")),
    ],
    exit_code: 1,
    error_has: "safety.notes/care",
  )
}

test "a scope's name doesn't let a branch show the other product's picture" with scenarios {
  check_case(
    "root.ditamap",
    [
      ("blender.ditaval", blender_ditaval),
      (
        "root.ditamap",
        "<map><topicgroup keyscope='shared'>"
          + "<keydef keys='front' href='kettle.png' format='png' product='kettle'/>"
          + "<keydef keys='front' href='blender.png' format='png' product='blender'/>"
          + "</topicgroup>{blender_chapter}</map>",
      ),
      ("t.dita", whole_topic("t", "<image keyref='shared.front'/>")),
    ],
    exit_code: 1,
    error_has: "shared.front",
  )
}

test "a branch may point to the other product's chapter" with scenarios {
  reference = "<mapref href='kettle.ditamap' keyscope='kettle' product='kettle'"
  descale = whole_topic("d", "<p>Use vinegar.</p>")
  link = "<xref href='descale.dita' resolved-keyscope='kettle'>Descaling</xref>"
  check_case(
    "root.ditamap",
    [
      ("blender.ditaval", blender_ditaval),
      ("root.ditamap", "<map>{reference}/>{blender_chapter}</map>"),
      ("kettle.ditamap", "<map><topicref keys='descale' href='descale.dita'/></map>"),
      ("descale.dita", descale),
      ("t.dita", whole_topic("t", "<p><xref keyref='kettle.descale'>Descaling</xref></p>")),
    ],
    output: "<map>{reference}><map><topicref keys='descale' href='descale.dita' "
      + "resolved-keyscope='kettle'>{descale}</topicref></map></mapref>"
      + "<topicref href='t.dita' keyscope='blender' resolved-keyscope='blender'>"
      + "{whole_topic("t", "<p>{link}</p>")}<ditavalref href='blender.ditaval'/></topicref></map>",
  )
}

test "a resource-only reference may not bring the other product's map" with scenarios {
  check_case(
    "root.ditamap",
    [
      ("blender.ditaval", blender_ditaval),
      (
        "root.ditamap",
        "<map><keydef keys='kettle.manual' href='kettle.ditamap' product='kettle'/>"
          + "<topicgroup><ditavalref href='blender.ditaval'/>"
          + "<mapref keyref='kettle.manual' processing-role='resource-only'/></topicgroup></map>",
      ),
      ("kettle.ditamap", "<map><title>Kettle</title></map>"),
    ],
    exit_code: 1,
    error_has: "excludes",
  )
}

test "an empty link takes its topic's title, markup included" with scenarios {
  check_case(
    "root.ditamap",
    [
      (
        "root.ditamap",
        "<map><keydef keys='cleaning' href='care/cleaning.dita'/><topicref href='t.dita'/>"
          + "</map>",
      ),
      (
        "t.dita",
        "<topic id='t'><title>T</title><body><p>See <xref keyref='cleaning'/>.</p></body>"
          + "<related-links><link keyref='cleaning'/></related-links></topic>",
      ),
      (
        "care/cleaning.dita",
        "<topic id='c'><title>Cleaning the <b>jug</b> &amp; lid</title><body><p>Rinse it.</p>"
          + "</body></topic>",
      ),
    ],
    output: "<map><keydef keys='cleaning' href='care/cleaning.dita'/><topicref href='t.dita'>"
      + "<topic id='t'><title>T</title><body><p>See <xref href='care/cleaning.dita'>"
      + "Cleaning the <b>jug</b> &amp; lid</xref>.</p></body><related-links>"
      + "<link href='care/cleaning.dita'><linktext>Cleaning the <b>jug</b> &amp; lid"
      + "</linktext></link></related-links></topic></topicref></map>",
  )
}

test "a term takes its glossary entry's title, or that of the topic that its address names"
    with scenarios {
  check_case(
    "root.ditamap",
    [
      (
        "root.ditamap",
        "<map><keydef keys='descaler' href='terms.dita'/>"
          + "<keydef keys='scale' href='terms.dita#scale'/>"
          + "<keydef keys='lid' href='parts.dita#lid'/><topicref href='t.dita'/></map>",
      ),
      (
        "t.dita",
        "<topic id='t'><title>T</title><body><p>Use <term keyref='descaler'/> on "
          + "<term keyref='scale'/>. Read <cite keyref='lid'/>.</p></body></topic>",
      ),
      (
        "terms.dita",
        "<dita><glossentry id='descaler'><glossterm>descaler</glossterm><glossdef>An acid."
          + "</glossdef></glossentry><glossentry id='scale'><glossterm>limescale</glossterm>"
          + "</glossentry></dita>",
      ),
      (
        "parts.dita",
        "<topic id='parts'><title>Parts</title><body><p>x</p></body><topic id='lid'><title>"
          + "The lid</title><body><p>y</p></body></topic></topic>",
      ),
    ],
    output: "<map><keydef keys='descaler' href='terms.dita'/>"
      + "<keydef keys='scale' href='terms.dita#scale'/>"
      + "<keydef keys='lid' href='parts.dita#lid'/><topicref href='t.dita'><topic id='t'>"
      + "<title>T</title><body><p>Use <term href='terms.dita'>descaler</term> on "
      + "<term href='terms.dita#scale'>limescale</term>. Read <cite href='parts.dita#lid'>"
      + "The lid</cite>.</p></body></topic></topicref></map>",
  )
}

test "the element's own text comes before a title, and so does its key's" with scenarios {
  check_case(
    "root.ditamap",
    [
      (
        "root.ditamap",
        "<map><keydef keys='cleaning' href='cleaning.dita'/>"
          + "<keydef keys='alias' keyref='cleaning'/><keydef keys='named' href='cleaning.dita'>"
          + "<topicmeta><navtitle>Care</navtitle></topicmeta></keydef>"
          + "<keydef keys='short' keyref='named'/><topicref href='t.dita'/></map>",
      ),
      (
        "t.dita",
        "<topic id='t'><title>T</title><body><p><xref keyref='cleaning'>here</xref>, "
          + "<xref keyref='named'/>, <xref keyref='short'/>, <xref keyref='alias'/></p></body>"
          + "</topic>",
      ),
      ("cleaning.dita", "<topic id='c'><title>Cleaning</title><body><p>x</p></body></topic>"),
    ],
    output: "<map><keydef keys='cleaning' href='cleaning.dita'/>"
      + "<keydef keys='alias' href='cleaning.dita'/><keydef keys='named' href='cleaning.dita'>"
      + "<topicmeta><navtitle>Care</navtitle></topicmeta></keydef>"
      + "<keydef keys='short' href='cleaning.dita'/><topicref href='t.dita'><topic id='t'>"
      + "<title>T</title><body><p><xref href='cleaning.dita'>here</xref>, "
      + "<xref href='cleaning.dita'>Care</xref>, <xref href='cleaning.dita'>Care</xref>, "
      + "<xref href='cleaning.dita'>Cleaning</xref></p></body></topic></topicref></map>",
  )
}

test "a title is filled in for the scope of each element that shows it" with scenarios {
  check_case(
    "root.ditamap",
    [
      (
        "root.ditamap",
        "<map><keydef keys='cleaning' href='cleaning.dita'/><topicgroup keyscope='kettle'>"
          + "<keydef keys='product'><topicmeta><keywords><keyword>Kettle</keyword></keywords>"
          + "</topicmeta></keydef><topicref href='t.dita'/></topicgroup>"
          + "<topicgroup keyscope='blender'><keydef keys='product'><topicmeta><keywords><keyword>"
          + "Blender</keyword></keywords></topicmeta></keydef><topicref href='t.dita'/>"
          + "</topicgroup></map>",
      ),
      (
        "t.dita",
        "<topic id='t'><title>T</title><body><p>See <xref keyref='cleaning'/>.</p></body>"
          + "</topic>",
      ),
      (
        "cleaning.dita",
        "<topic id='c'><title><ph conref='words.dita#w/verb'/> your "
          + "<keyword keyref='product'/></title><body><p>x</p></body></topic>",
      ),
      (
        "words.dita",
        "<topic id='w'><title>Words</title><body><p><ph id='verb'>Cleaning</ph></p></body>"
          + "</topic>",
      ),
    ],
    output: "<map><keydef keys='cleaning' href='cleaning.dita'/><topicgroup keyscope='kettle'>"
      + "<keydef keys='product'><topicmeta><keywords><keyword>Kettle</keyword></keywords>"
      + "</topicmeta></keydef><topicref href='t.dita' resolved-keyscope='kettle'>"
      + "<topic id='t'><title>T</title><body><p>See <xref href='cleaning.dita'><ph>Cleaning"
      + "</ph> your <keyword>Kettle</keyword></xref>.</p></body></topic></topicref>"
      + "</topicgroup><topicgroup keyscope='blender'><keydef keys='product'><topicmeta>"
      + "<keywords><keyword>Blender</keyword></keywords></topicmeta></keydef>"
      + "<topicref href='t.dita' resolved-keyscope='blender'><topic id='t'><title>T</title>"
      + "<body><p>See <xref href='cleaning.dita'><ph>Cleaning</ph> your <keyword>Blender"
      + "</keyword></xref>.</p></body></topic></topicref></topicgroup></map>",
  )
}

test "a title from another product's definition is filled in for that product" with scenarios {
  check_case(
    "root.ditamap",
    [
      (
        "root.ditamap",
        "<map><topicgroup keyscope='kettle'><keydef keys='product'><topicmeta><keywords>"
          + "<keyword>Kettle</keyword></keywords></topicmeta></keydef>"
          + "<keydef keys='cleaning' href='cleaning.dita'/></topicgroup>"
          + "<topicgroup keyscope='blender'><keydef keys='product'><topicmeta><keywords><keyword>"
          + "Blender</keyword></keywords></topicmeta></keydef>"
          + "<keydef keys='cleaning' href='cleaning.dita'/><topicref href='t.dita'/></topicgroup>"
          + "</map>",
      ),
      (
        "t.dita",
        "<topic id='t'><title>T</title><body><p><xref keyref='cleaning'/> or "
          + "<xref keyref='kettle.cleaning'/></p></body></topic>",
      ),
      (
        "cleaning.dita",
        "<topic id='c'><title>Cleaning your <keyword keyref='product'/></title><body><p>x</p>"
          + "</body></topic>",
      ),
    ],
    output: "<map><topicgroup keyscope='kettle'><keydef keys='product'><topicmeta><keywords>"
      + "<keyword>Kettle</keyword></keywords></topicmeta></keydef>"
      + "<keydef keys='cleaning' href='cleaning.dita'/></topicgroup>"
      + "<topicgroup keyscope='blender'><keydef keys='product'><topicmeta><keywords><keyword>"
      + "Blender</keyword></keywords></topicmeta></keydef>"
      + "<keydef keys='cleaning' href='cleaning.dita'/>"
      + "<topicref href='t.dita' resolved-keyscope='blender'><topic id='t'><title>T</title>"
      + "<body><p><xref href='cleaning.dita' resolved-keyscope='blender'>Cleaning your "
      + "<keyword>Blender</keyword></xref> or "
      + "<xref href='cleaning.dita' resolved-keyscope='kettle'>Cleaning your <keyword>Kettle"
      + "</keyword></xref></p></body></topic></topicref></topicgroup></map>",
  )
}

test "a link inside a topic, a link by href and an image take no title" with scenarios {
  check_case(
    "root.ditamap",
    [
      (
        "root.ditamap",
        "<map><keydef keys='cleaning' href='cleaning.dita'/>"
          + "<keydef keys='jug' href='cleaning.dita#c/jug'/><topicref href='t.dita'/></map>",
      ),
      (
        "t.dita",
        "<topic id='t'><title>T</title><body><p><xref keyref='cleaning/jug'/>"
          + "<xref keyref='jug'/><xref href='cleaning.dita'/><image keyref='cleaning'/>"
          + "<ph keyref='cleaning'/></p></body></topic>",
      ),
      (
        "cleaning.dita",
        "<topic id='c'><title>Cleaning</title><body><fig id='jug'><title>The jug</title></fig>"
          + "</body></topic>",
      ),
    ],
    output: "<map><keydef keys='cleaning' href='cleaning.dita'/>"
      + "<keydef keys='jug' href='cleaning.dita#c/jug'/><topicref href='t.dita'><topic id='t'>"
      + "<title>T</title><body><p><xref href='cleaning.dita#c/jug'/>"
      + "<xref href='cleaning.dita#c/jug'/><xref href='cleaning.dita'/>"
      + "<image href='cleaning.dita'/><ph href='cleaning.dita'>Cleaning</ph></p></body>"
      + "</topic></topicref></map>",
  )
}

test "a link to a missing topic stays empty, and warns" with scenarios {
  check_case(
    "root.ditamap",
    [
      ("root.ditamap", "<map><keydef keys='old' href='gone.dita'/><topicref href='t.dita'/></map>"),
      (
        "t.dita",
        "<topic id='t'><title>T</title><body><p>See <xref keyref='old'/>.</p></body></topic>",
      ),
    ],
    output: "<map><keydef keys='old' href='gone.dita'/><topicref href='t.dita'><topic id='t'>"
      + "<title>T</title><body><p>See <xref href='gone.dita'/>.</p></body></topic></topicref>"
      + "</map>",
    error_has: "gone.dita",
  )
}

// Each product's map has its own warning, which its chapter borrows.
const product_files: List<(Text, Text)> = [
  ("kettle.ditamap", "<map><keydef keys='warn' href='kw.dita'/><topicref href='t.dita'/></map>"),
  ("blender.ditamap", "<map><keydef keys='warn' href='bw.dita'/><topicref href='t.dita'/></map>"),
  ("kw.dita", whole_topic("t", "<note id='w'>HOT KETTLE</note>")),
  ("bw.dita", whole_topic("t", "<note id='w'>SHARP BLENDER</note>")),
  ("t.dita", whole_topic("t", "<note conkeyref='warn/w'/>")),
  ("blender.ditaval", blender_ditaval),
  ("kettle.ditaval", kettle_ditaval),
]

fn with_product_files(files: [(Text, Text)]) -> List<(Text, Text)> { product_files + files }

const kettle_mapref = "<mapref href='kettle.ditamap' keyscope='kettle' product='kettle'/>"
const blender_mapref_start = "<mapref href='blender.ditamap' keyscope='blender' product='blender'"

test "filtering for the blender doesn't lift the refusal of the kettle's keydef" with scenarios {
  kettle = each(
    kettle_mapref,
    "<mapref keyref='km' keyscope='kettle' product='kettle'/>",
    "<mapref href='hot.ditamap' product='kettle'/>",
  )
  (option, ditavalref) =
    each(("--filter blender.ditaval ", ""), ("", "<ditavalref href='blender.ditaval'/>"))
  root = "<map>{ditavalref}<keydef keys='km' href='kettle.ditamap'/>{kettle}{blender_mapref_start}/></map>"
  check_case(
    "{option}root.ditamap",
    with_product_files([
      ("root.ditamap", root),
      ("hot.ditamap", "<map><mapref href='kettle.ditamap' keyscope='kettle'/></map>"),
    ]),
    exit_code: 1,
    error_has: "the scope blender would get another map's kettle.ditamap:1",
  )
}

test "an excluded keydef defines nothing, and an excluded map may be missing" with scenarios {
  root = "<map><keydef keys='km' href='kettle.ditamap' product='kettle'/>"
    + "<keydef keys='lm' href='legal.ditamap'/>{kettle_mapref}"
    + "<mapref href='gone.ditamap' product='kettle'/>{blender_mapref_start}/></map>"
  legal = "<map><keydef keys='warn' href='lw.dita'/></map>"
  check_case(
    "--filter blender.ditaval root.ditamap",
    with_product_files([
      ("root.ditamap", root),
      ("legal.ditamap", legal),
      ("lw.dita", whole_topic("t", "<note id='w'>UNPLUG FIRST</note>")),
    ]),
    output: "<map><keydef keys='lm' href='legal.ditamap'>{legal}</keydef>{blender_mapref_start}><map>"
      + "<keydef keys='warn' href='bw.dita'/><topicref href='t.dita' resolved-keyscope='blender'>"
      + "{whole_topic("t", "<note>UNPLUG FIRST</note>")}</topicref></map></mapref></map>",
  )
}

fn renaming(product: Str, affix: Str = "dvrKeyscopePrefix") -> Text {
  "<ditavalref href='{product}.ditaval'><ditavalmeta><{affix}>{product}</{affix}></ditavalmeta>"
    + "</ditavalref>"
}

test "branches that rely on dvrKeyscopePrefix are refused" with scenarios {
  root = "<map><mapref href='kettle.ditamap'>{renaming("kettle")}</mapref>"
    + "<mapref href='blender.ditamap'>{renaming("blender")}</mapref></map>"
  check_case(
    "root.ditamap",
    with_product_files([("root.ditamap", root)]),
    exit_code: 1,
    error_has: "keyscope",
  )
}

test "a branch with a keyscope may have a prefix or a suffix, and keeps its name" with scenarios {
  kettle = "<mapref href='kettle.ditamap' keyscope='k'>"
  blender = "<mapref href='blender.ditamap'>"
  prefix = renaming("kettle")
  suffix = renaming("blender", "dvrKeyscopeSuffix")
  blender_start = "<map keyscope='b'><keydef keys='warn' href='bw.dita'/><topicref href='t.dita'"
  check_case(
    "root.ditamap",
    with_product_files([
      ("root.ditamap", "<map>{kettle}{prefix}</mapref>{blender}{suffix}</mapref></map>"),
      ("blender.ditamap", "{blender_start}/></map>"),
    ]),
    output: "<map>{kettle}<map><keydef keys='warn' href='kw.dita'/><topicref href='t.dita' "
      + "resolved-keyscope='k'>{whole_topic("t", "<note>HOT KETTLE</note>")}</topicref></map>{prefix}"
      + "</mapref>{blender}{blender_start} resolved-keyscope='b'>"
      + "{whole_topic("t", "<note>SHARP BLENDER</note>")}</topicref></map>{suffix}</mapref></map>",
  )
}

test "a link leads to the copy of the first definition that publishes its topic" with scenarios {
  source = "<keydef keys='src' href='c.dita'/>"
  kettle = "<topicgroup keyscope='kettle'>{keyword_key("name", "Kettle")}<topicref keys='c'"
  blender = "<topicgroup keyscope='blender'>{keyword_key("name", "Blender")}<topicref keys='c'"
  cleaning = "<topic id='c'><title>Cleaning @</title><body><p>Rinse.</p></body></topic>"
  uses = ["kettle.c", "c", "theirs", "src"].map(key => "<xref keyref='{key}'/>")
  links = [
    "<xref href='c.dita' resolved-keyscope='kettle'>Cleaning <ph>Kettle</ph></xref>",
    "<xref href='c.dita' resolved-keyscope='blender'>Cleaning <ph>Blender</ph></xref>",
    "<xref href='c.dita' resolved-keyscope='kettle'>Cleaning <ph>Kettle</ph></xref>",
    "<xref href='c.dita'>Cleaning <ph>Blender</ph></xref>",
  ]
  check_case(
    "root.ditamap",
    [
      (
        "root.ditamap",
        "<map>{source}{kettle} keyref='src'/></topicgroup>{blender} keyref='kettle.c'/>"
          + "<keydef keys='theirs' keyref='kettle.c'/><topicref href='t.dita'/></topicgroup></map>",
      ),
      ("c.dita", cleaning.replace("@", "<ph keyref='name'/>")),
      ("t.dita", whole_topic("t", "<p>{uses.join(", ")}</p>")),
    ],
    output: "<map>{source}{kettle} href='c.dita' resolved-keyscope='kettle'>"
      + "{cleaning.replace("@", "<ph>Kettle</ph>")}</topicref></topicgroup>"
      + "{blender} href='c.dita' resolved-keyscope='blender'>"
      + "{cleaning.replace("@", "<ph>Blender</ph>")}</topicref><keydef keys='theirs' href='c.dita'/>"
      + "<topicref href='t.dita' resolved-keyscope='blender'>"
      + "{whole_topic("t", "<p>{links.join(", ")}</p>")}</topicref></topicgroup></map>",
  )
}

test "a command's name in keywords is a key's text, and an index term isn't" with scenarios {
  keys = [
    ("cmd' href='c.dita", "<indexterm>scale</indexterm><cmdname>descale</cmdname>"),
    ("part", "<partno class='+ topic/keyword my-d/partno '>K-12</partno>"),
    (
      "idx' href='c.dita",
      "<entry-word class='+ topic/indexterm my-d/entry-word '>scale</entry-word>",
    ),
  ].map(((start, words)) => {
    "<keydef keys='{start}'><topicmeta><keywords>{words}</keywords></topicmeta></keydef>"
  })

  written =
    "<p>Type <cmdname keyref='cmd'/>. Order <keyword keyref='part'/>. See <ph keyref='idx'/>.</p>"
  resolved = "<p>Type <cmdname href='c.dita'>descale</cmdname>. Order <keyword>K-12</keyword>. "
    + "See <ph href='c.dita'>Removing limescale</ph>.</p>"
  check_case(
    "root.ditamap",
    [
      ("root.ditamap", "<map>{keys.join("")}<topicref href='t.dita'/></map>"),
      (
        "c.dita",
        "<topic id='c'><title>Removing limescale</title><body><p>Boil.</p></body></topic>",
      ),
      ("t.dita", whole_topic("t", written)),
    ],
    output: "<map>{keys.join("")}<topicref href='t.dita'>{whole_topic("t", resolved)}</topicref></map>",
  )
}

test "a link that shows half of another product's title warns" with scenarios {
  kettle = "<topicgroup keyscope='kettle'><ditavalref href='kettle.ditaval'/><topicref keys='c' href='c.dita'"
  blender =
    "<topicgroup keyscope='blender'><ditavalref href='blender.ditaval'/><topicref href='t.dita'"
  cleaning = "<topic id='c'><title>Cleaning the <ph product='kettle'>kettle</ph>@</title>"
    + "<body><p>Rinse.</p></body></topic>"
  link = "<xref href='c.dita' resolved-keyscope='kettle'>Cleaning the </xref>"
  check_case(
    "root.ditamap",
    with_product_files([
      ("root.ditamap", "<map>{kettle}/></topicgroup>{blender}/></topicgroup></map>"),
      ("c.dita", cleaning.replace("@", "<ph product='blender'>blender</ph>")),
      ("t.dita", whole_topic("t", "<p>See <xref keyref='kettle.c'/>.</p>")),
    ]),
    output: "<map>{kettle} resolved-keyscope='kettle'>{cleaning.replace("@", "")}</topicref>"
      + "</topicgroup>{blender} resolved-keyscope='blender'>{whole_topic("t", "<p>See {link}.</p>")}"
      + "</topicref></topicgroup></map>",
    error_has: "kettle.c",
  )
}
