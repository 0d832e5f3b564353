// The folder in which a walk's files are kept.
import file_details
import io

// Holds the folder's lock, so that two runs can't save over each other. `steps` is the text of
// steps.txt, which has a line for each step of the walk.
pub type WalkFolder { path: Path, lock: io.Lock, pub readonly steps: Text = "" }
  claim every method { @steps.starts_with(old @steps) and @path == old @path }

// Why the program can't go on with the files that it was given.
pub data Unusable { message: Text }

// Creates the folder if it's missing. `inputs` are the files that mustn't be saved over.
pub fn WalkFolder.open(take path: Path, inputs: [Path]) -> WalkFolder {
  // A walk starts empty only if it has no steps.txt, since the next save replaces that file.
  claim if succeeds {
    (any io.read_text(from, _) returned text {
      from == steps_file(result) and text == result.steps
    }) or (result.steps == "" and io.read_text failed io.Error { reason: :missing, .. })
  }

  io.make_folders(path)
  lock = io.lock("{path}/", 0s) catch io.Error { reason: :busy, .. } {
    fail Unusable { message: "the walk in {path} is open in another run" }
  }

  var folder = WalkFolder { path, lock }
  for input in inputs {
    if io.is_same_file(input, folder.findings_path()) {
      fail Unusable { message: "{input} is an input, and the walk would be saved over it" }
    }
  }

  folder.steps = io.read_text(folder.steps_path()) catch io.Error { reason: :missing, .. } { "" }
  folder
}

pub fn WalkFolder.steps_path(self) -> Path { "{@path}/steps.txt" }

// The claims spell out the files' names, so that they don't rest on the code that makes the paths.
fn steps_file(folder: WalkFolder) -> Path { "{folder.path}/steps.txt" }

fn findings_file(folder: WalkFolder) -> Path { "{folder.path}/findings.csv" }

// `after` is all of `before`, and then this as a line of its own.
pub spec fn adds_line(before: [u8], after: [u8], line: [u8]) -> Bool {
  if before.size == 0 or before.last() == '\n' {
    after == before + line + ['\n']
  } else {
    after == before + ['\n'] + line + ['\n']
  }
}

// steps.txt has been looked at, and holds no steps but the ones that this run knows of.
spec fn found_no_other_steps(folder: WalkFolder) -> Bool {
  (any io.read_text(from, _) returned text { from == steps_file(folder) and text == folder.steps })
    or io.read_text failed io.Error { reason: :missing, .. }
}

// The lock doesn't keep out an editor, or a walk in a new folder that has taken this one's name. A
// file that's missing is no loss, since each save has all of the steps.
fn WalkFolder.check_for_other_steps(self) {
  claim if succeeds { found_no_other_steps(self) }

  saved = io.read_text(@steps_path()) catch io.Error { reason: :missing, .. } { return }
  if saved != @steps {
    fail Unusable {
      message: "{@steps_path()} has changed since this run read it, so the last line wasn't taken",
    }
  }
}

// The file is replaced and not appended to, because a crash could cut an appended line short, and
// turn port 12 into port 1.
pub fn WalkFolder.save_step(edit self, line: Str) {
  claim if succeeds { adds_line(old @steps, @steps, line) and io.save returned _ }
  claim before io.save(path, saved, durable) {
    path == steps_file(old self) and adds_line(old @steps, saved, line) and durable
  }

  claim before io.save(_, _, _) { found_no_other_steps(old self) }
  claim never uses files except [files.read, io.save]

  @check_for_other_steps()
  if not @steps.is_empty() and not @steps.ends_with("\n") { @steps.add("\n") }
  @steps.add("{line}\n")
  io.save(@steps_path(), @steps)
}

// Saves the steps again if there are any and their file has been deleted. A file that's there is
// left alone, whatever it holds.
pub fn WalkFolder.restore_steps(self) {
  claim if succeeds and not @steps.is_blank() {
    io.save returned _
      or any io.stat(path) returned found { path == steps_file(self) and found is not none }
  }

  claim before io.save(path, saved, durable) {
    path == steps_file(self) and saved == @steps and durable and io.stat(path) returned none
  }

  claim never uses files except [files.read, io.save]

  // Unlike `io.exists`, this follows a link, whose file may be what was deleted.
  if not @steps.is_blank() and io.stat(@steps_path()) is none { io.save(@steps_path(), @steps) }
}

pub fn WalkFolder.findings_path(self) -> Path { "{@path}/findings.csv" }

// Both names have been followed through any links, and the findings' doesn't lead to the steps.
spec fn found_files_apart(folder: WalkFolder) -> Bool {
  any file_details.resolve_link(findings_name) returned findings {
    any file_details.resolve_link(steps_name) returned steps {
      findings_name == findings_file(folder)
        and steps_name == steps_file(folder)
        and io.is_within(findings, steps) returned false
    }
  }
}

// A save follows a link, even to a file that isn't there yet, which `io.is_same_file` would miss.
// The paths that the links give are only compared, and never opened.
fn WalkFolder.check_files_are_apart(self) {
  findings = file_details.resolve_link(@findings_path())
  steps = file_details.resolve_link(@steps_path())
  if io.is_within(findings, steps) {
    fail Unusable {
      message: "{@findings_path()} and {@steps_path()} are one file, so the findings weren't saved",
    }
  }
}

pub fn WalkFolder.save_findings(self, sheet: Str) {
  claim if succeeds { io.save returned _ }
  claim before io.save(path, saved, durable) {
    path == findings_file(self) and saved == sheet and durable
  }

  claim before io.save(_, _, _) { found_no_other_steps(self) and found_files_apart(self) }
  claim never uses files except [files.read, io.save]

  @check_for_other_steps()
  @check_files_are_apart()
  io.save(@findings_path(), sheet)
}
