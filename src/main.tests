// These tests run the real main on a simulated machine.
import server/scenarios { CommandResult, run_command }

const declaration = "<?xml version=\"1.0\" encoding=\"UTF-8\"?>\n"

test "a map is printed, and a missing one exits with 2" with scenarios {
  scenarios.run(main, autostart: false, files: [("a.ditamap", "<map></map>")], () => {
    expect run_command("a.ditamap") == CommandResult { stdout: "{declaration}<map/>\n" }
    expect run_command("x")
      == CommandResult { exit_code: 2, stderr: "ditaflat: \"x\": no such file or folder\n" }
    expect run_command("--help").stdout.contains("usage")
  })
}
