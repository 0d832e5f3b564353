// The folder in which a walk's files are kept.
import io

// Holds the folder's lock, so that two runs can't save over each other.
pub type WalkFolder { path: Path, lock: io.Lock }

// Why the program can't go on with the files that it was given.
pub data Unusable { message: Text }

// Creates the folder if it's missing. `inputs` are the files that mustn't be saved over.
pub fn WalkFolder.open(take path: Path, inputs: [Path]) -> WalkFolder {
  io.make_folders(path)
  lock = io.lock("{path}/", 0s) catch io.Error { reason: :busy, .. } {
    fail Unusable { message: "the walk in {path} is open in another run" }
  }

  folder = WalkFolder { path, lock }
  for input in inputs {
    if io.is_same_file(input, folder.findings_path()) {
      fail Unusable { message: "{input} is an input, and the walk would be saved over it" }
    }
  }

  folder
}

pub fn WalkFolder.findings_path(self) -> Path { "{@path}/findings.csv" }

pub fn WalkFolder.save_findings(self, sheet: Str) { io.save(@findings_path(), sheet) }
