// These tests run the real main on a simulated machine.
import server/scenarios { CommandResult, run_command, write_file }
import ./samples { inventory_csv, panels_csv }

const arguments = "panels.csv inventory.csv"

fn with_tool(scene: fn()) {
  scenarios.run(main, autostart: false, () => {
    write_file("panels.csv", panels_csv)
    write_file("inventory.csv", inventory_csv)
    scene()
  })
}

fn failure(message: Str) -> CommandResult {
  CommandResult { exit_code: 2, stderr: "cagewalk: {message}\n" }
}

test "a file that can't be used is named" with scenarios {
  with_tool(() => {
    expect run_command(arguments) == CommandResult { stdout: "8 ports, 2 ordered.\n" }
    expect run_command("x inventory.csv") == failure("\"x\": no such file or folder")
    write_file("inventory.csv", inventory_csv + "WO-3,X3,A,3,C,3\n")
    expect run_command(arguments) == failure("inventory.csv, line 4: the room has no port C:3")
    write_file("panels.csv", "panel,port\nA,\n")
    expect run_command(arguments) == failure("panels.csv, line 2: port is blank")
  })
}
