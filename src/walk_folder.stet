// The folder in which a walk's files are kept.
import io

// Holds the folder's lock, so that two runs can't save over each other. `steps` is the text of
// steps.txt, which has a line for each step of the walk.
pub type WalkFolder { path: Path, lock: io.Lock, pub readonly steps: Text = "" }

// Why the program can't go on with the files that it was given.
pub data Unusable { message: Text }

// Creates the folder if it's missing. `inputs` are the files that mustn't be saved over.
pub fn WalkFolder.open(take path: Path, inputs: [Path]) -> WalkFolder {
  io.make_folders(path)
  lock = io.lock("{path}/", 0s) catch io.Error { reason: :busy, .. } {
    fail Unusable { message: "the walk in {path} is open in another run" }
  }

  var folder = WalkFolder { path, lock }
  for input in inputs {
    if io.is_same_file(input, folder.findings_path()) {
      fail Unusable { message: "{input} is an input, and the walk would be saved over it" }
    }
  }

  folder.steps = io.read_text(folder.steps_path()) catch io.Error { reason: :missing, .. } { "" }
  folder
}

pub fn WalkFolder.steps_path(self) -> Path { "{@path}/steps.txt" }

// The file is replaced and not appended to, because a crash could cut an appended line short, and
// turn port 12 into port 1.
pub fn WalkFolder.save_step(edit self, line: Str) {
  claim if succeeds { io.save returned _ }

  if not @steps.is_empty() and not @steps.ends_with("\n") { @steps.add("\n") }
  @steps.add("{line}\n")
  io.save(@steps_path(), @steps)
}

pub fn WalkFolder.findings_path(self) -> Path { "{@path}/findings.csv" }

pub fn WalkFolder.save_findings(self, sheet: Str) { io.save(@findings_path(), sheet) }
