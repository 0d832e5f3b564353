// What happens if steps.txt or findings.csv is a link.
import file_details
import io
import system
import server/scenarios { read_file, remove_file, run_command, start_command, write_file }
import ../main { Leaving, answers, arguments, leave, press, start_typing, with_tool }

const same_file =
  "cagewalk: walk/findings.csv and walk/steps.txt are one file, so the findings weren't saved\n"

test "the findings aren't saved over the steps through a link" with scenarios {
  with_tool(() => {
    _ = answers(["X1 A:1 B:1"], exit_code: 3)
    file_details.make_symlink("steps.txt", "walk/findings.csv")
    result = run_command(arguments, input: "done\n")
    expect read_file("walk/steps.txt") == "X1 A:1 B:1\n"
    expect result.exit_code == 2 and result.stderr == same_file
    expect not result.stdout.contains("The findings are saved")

    io.remove("walk/findings.csv")
    expect answers(["done"]).contains("1 matched")
  })
}

// Follows the links from this name. Returns none if they go round in a circle.
fn end_of(name: Str, links: Map<Text, Text>) -> Text? {
  var at: Text = name
  for _ in 0..=links.size { at = links.get(at) else return at }
  none
}

test "however the files are linked, done keeps the steps, and saves unless they're one"
    with scenarios {
  with_tool(() => {
    names: List<Text> = ["steps.txt", "findings.csv", "other"]
    var links = Map<Text, Text>()
    for name in names {
      target = each(names)
      if target != name { links[name] = target }
    }

    steps_at = end_of("steps.txt", links) else return
    findings_at = end_of("findings.csv", links) else return

    // With no steps yet, the links lead to a file that isn't there.
    has_steps = each(true, false)
    _ = answers(if has_steps { ["X1 A:1 B:1"] } else { ["quit"] }, exit_code: 3)
    steps = read_file("walk/steps.txt")
    process = start_command(arguments, has_terminal: true)
    press(process, "list\r", "in conflict.")

    remove_file("walk/steps.txt")
    if steps is some(text) { write_file("walk/{steps_at}", text) }
    detour = each("", "../walk/")
    for name, target in links {
      file_details.make_symlink(system.any_path("{detour}{target}"), "walk/{name}")
    }

    // The links are met by a run that was already open, and then by a new one.
    exit_code = if steps_at == findings_at { 2 } else { 0 }
    process.type_text("done\r")
    expect process.wait_for_exit(1s) == exit_code
    result = run_command(arguments, input: "done\n")
    expect result.exit_code == exit_code and read_file("walk/{steps_at}") == steps
    if exit_code == 2 {
      expect result.stderr == same_file
    } else {
      expect read_file("walk/{findings_at}") is some(sheet) and sheet.contains("missing,,,,,WO-2")
    }
  })
}

test "a hard link is no danger to the steps, since a save replaces it" with scenarios {
  with_tool(() => {
    _ = answers(["X1 A:1 B:1"], exit_code: 3)
    file_details.make_hard_link("walk/steps.txt", "walk/findings.csv")
    _ = answers(["done"])
    expect read_file("walk/steps.txt") == "X1 A:1 B:1\n"
    expect read_file("walk/findings.csv") is some(sheet) and sheet.contains("matched,1,X1")
  })
}

test "on a disk that ignores case, a link to STEPS.TXT leads to the steps" with scenarios {
  with_tool(() => {
    scenarios.main_host().edit_disk(disk => { disk.ignores_case = true })
    _ = answers(["X1 A:1 B:1"], exit_code: 3)
    file_details.make_symlink("STEPS.TXT", "walk/findings.csv")
    expect run_command(arguments, input: "done\n").stderr == same_file
    expect read_file("walk/steps.txt") == "X1 A:1 B:1\n"
  })
}

test "steps that were deleted behind a link are saved again through it" with scenarios {
  with_tool(() => {
    write_file("walk/other", "X1 A:1 B:1\n")
    file_details.make_symlink("other", "walk/steps.txt")
    process = start_typing(:pipe, "")
    remove_file("walk/other")
    leaving = each(Leaving.all)
    expect leave(process, :pipe, leaving) == if leaving is :done { 0 } else { 3 }
    expect read_file("walk/other") == "X1 A:1 B:1\n"
  })
}

test "done puts deleted steps back, even if the findings are linked to them" with scenarios {
  with_tool(() => {
    process = start_typing(:pipe, "X1 A:1 B:1\n")
    remove_file("walk/steps.txt")
    file_details.make_symlink("steps.txt", "walk/findings.csv")
    expect leave(process, :pipe, :done) == 2 and process.stderr() == same_file
    expect read_file("walk/steps.txt") == "X1 A:1 B:1\n"
  })
}
