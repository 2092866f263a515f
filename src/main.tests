// The command line and the example manual. These tests run the real main on a simulated machine.
import server/scenarios { CommandResult, run_command }

const declaration = "<?xml version=\"1.0\" encoding=\"UTF-8\"?>\n"
const example = embed "../example/"

// Runs one of the owner's cases, which are in cases/. It's here because only this file can name
// main. The output is written with single quotes. With no `error_has`, there must be no message.
pub fn check_case(
  command: Str,
  files: [(Text, Text)],
  output: Str = "",
  exit_code: Int = 0,
  error_has: Str? = none,
) {
  scenarios.run(main, autostart: false, () => {
    for (name, text) in files { scenarios.write_file(name, text) }
    ran = run_command(command)
    expect ran.exit_code == exit_code
    document = "<?xml version='1.0' encoding='UTF-8'?>\n{output}\n".replace("'", "\"")
    expect ran.stdout == if exit_code == 0 { document } else { "" }
    expect if error_has is some(words) { ran.stderr.contains(words) } else { ran.stderr == "" }
  })
}

fn with_manuals(scene: fn()) {
  scenarios.run(
    main,
    autostart: false,
    files: [
      ("maps/good.ditamap", "<map><topicref href='../a.dita'/></map>"),
      ("maps/broken.ditamap", "<map><topicref href='b.dita'/></map>"),
      ("maps/cut.ditamap", "<map>"),
      ("a.dita", "<topic id='a'/>"),
      ("maps/mixed.ditamap", "<map><data props='a'/><data props='b'/><data props='c'/></map>"),
      ("maps/a.ditamap", "<map props='a'/>"),
      ("no-a.ditaval", "<val><prop att='props' val='a' action='exclude'/></val>"),
      ("no-b.ditaval", "<val><prop att='props' val='b' action='exclude'/></val>"),
    ],
    scene,
  )
}

test "a manual is printed" with scenarios {
  with_manuals(() => {
    expect run_command("maps/good.ditamap") == CommandResult {
      stdout: "{declaration}<map><topicref href=\"../a.dita\"><topic id=\"a\"/></topicref></map>\n",
    }
  })
}

test "a manual with an error isn't printed, and exits with 1" with scenarios {
  with_manuals(() => {
    expect run_command("maps/broken.ditamap") == CommandResult {
      exit_code: 1,
      stderr: "maps/broken.ditamap:1: error: <topicref href=\"b.dita\">: "
        + "can't read maps/b.dita: no such file or folder\n",
    }
  })
}

test "a root that isn't a readable map exits with 2" with scenarios {
  with_manuals(() => {
    expect run_command("x")
      == CommandResult { exit_code: 2, stderr: "ditaflat: x: no such file or folder\n" }
    expect run_command("a.dita")
      == CommandResult { exit_code: 2, stderr: "ditaflat: a.dita:1 <topic id=\"a\"> isn't a map\n" }
    expect run_command("maps/cut.ditamap") == CommandResult {
      exit_code: 2,
      stderr: "ditaflat: maps/cut.ditamap:1: <map> isn't closed\n",
    }

    expect run_command("--help").stdout.contains("usage")
  })
}

test "filters are named from the working folder, and there may be several" with scenarios {
  with_manuals(() => {
    expect run_command("--filter no-a.ditaval --filter no-b.ditaval maps/mixed.ditamap")
      == CommandResult { stdout: "{declaration}<map><data props=\"c\"/></map>\n" }
  })
}

test "a bad --filter exits with 2" with scenarios {
  with_manuals(() => {
    expect run_command("--filter x maps/good.ditamap")
      == CommandResult { exit_code: 2, stderr: "ditaflat: can't read x: no such file or folder\n" }
    expect run_command("--filter a.dita maps/good.ditamap") == CommandResult {
      exit_code: 2,
      stderr: "ditaflat: a.dita:1: a filter has to be a <val>, not a <topic>\n",
    }
  })
}

test "an excluded root map is an error" with scenarios {
  with_manuals(() => {
    expect run_command("--filter no-a.ditaval maps/a.ditamap") == CommandResult {
      exit_code: 1,
      stderr: "maps/a.ditamap:1: error: the root map is excluded by a filter\n",
    }
  })
}

// A thorough run also damages these files, which between them have every kind of reference.
test "the example gives each product its own warning, and its cycle is refused" with scenarios {
  scenarios.run(main, autostart: false, () => {
    for (name, bytes) in example { scenarios.write_file(name, bytes) }
    manual = run_command("manual.ditamap")
    expect manual.exit_code == 0 and manual.stderr == ""
    (kettle, some(blender)) = manual.stdout.cut_text("<mapref keyscope=\"blender\"")
      else panic("the blender's chapter is missing")
    expect kettle.contains("water cool") and not kettle.contains("blades")
    expect blender.contains("blades") and not blender.contains("Kettle")

    expect run_command("circular.ditamap") == CommandResult {
      exit_code: 1,
      stderr: """
        circular.dita:5: error: circular inclusion
          circular.dita:5 <div conref="#t/power"> leads to circular.dita:7 <div id="power">
          circular.dita:8 <div conkeyref="safety/heat"> leads to circular.dita:4 <div id="heat">
            through circular.ditamap:2 <keydef keys="safety">
          reached from circular.ditamap:3 <topicref href="circular.dita">

        """,
    }
  })
}

test "the example's filter leaves only the blender's manual" with scenarios {
  scenarios.run(main, autostart: false, () => {
    for (name, bytes) in example { scenarios.write_file(name, bytes) }
    manual = run_command("--filter blender.ditaval manual.ditamap")
    expect manual.exit_code == 0 and manual.stderr == ""
    expect manual.stdout.contains("blades") and not manual.stdout.lower_ascii().contains("kettle")
  })
}
