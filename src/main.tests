// These tests run the real main on a simulated machine.
import server/scenarios { CommandResult, run_command, write_file }

fn with_tool(scene: fn()) {
  scenarios.run(main, autostart: false, files: [("panels.csv", "panel,port\nA,1\nA,2\n")], scene)
}

fn failure(message: Str) -> CommandResult {
  CommandResult { exit_code: 2, stderr: "cagewalk: {message}\n" }
}

test "a file that can't be used is named" with scenarios {
  with_tool(() => {
    expect run_command("panels.csv") == CommandResult { stdout: "2 ports.\n" }
    expect run_command("x") == failure("\"x\": no such file or folder")
    write_file("panels.csv", "panel,port\nA,\n")
    expect run_command("panels.csv") == failure("panels.csv, line 2: port is blank")
  })
}
