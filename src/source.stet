// The file that a study was read from. Saving over it mustn't undo what others have done since.
import file_changes { Snapshot }
import io

pub type Source {
  path: Path,
  pub readonly text: Text,
  was_target: Bool,  // When it was read, it was also the file to save to.
}

// The study's file no longer holds what was read.
pub data Changed {}

// `target` is the file that will be saved to, if any.
pub fn Source.read(path: Path, target: Path?) -> Source {
  // This is asked first, since a study that has been removed is the same as no other file.
  was_target = target is some(saved) and is_same_file(path, saved)
  Source { path, text: io.read_text(path), was_target }
}

// A target that's the study, or was when it was read, is only replaced if it holds what was read.
pub fn Source.save(self, target: Path, contents: [u8]) {
  claim never uses files except [files.read, io.save, Snapshot.replace_if_unchanged]
  claim before io.save(path, saved, _) { path == target and saved == contents and not @was_target }
  claim before Snapshot.replace_if_unchanged(seen, path, saved, _) {
    path == target and saved == contents and seen.bytes == @text.bytes
  }

  if not @was_target and not is_same_file(@path, target) { return io.save(target, contents) }

  Snapshot { bytes: copy @text.bytes }.replace_if_unchanged(target, contents) catch e {
    if e.reason is :changed | :missing | :is_folder | :not_folder { fail Changed {} }
    fail e
  }
}

// A path that can't be followed leads to no study. Reading or saving there reports the reason.
fn is_same_file(one: Path, other: Path) -> Bool {
  // `io.is_same_file` looks at each in turn, so it says no if another run saves in between.
  (io.is_same_file(one, other) or io.real_path(one) == io.real_path(other)) catch _ { false }
}
