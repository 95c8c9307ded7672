import file_details
import system { FakeDisk }

with Fs, Disk, FileInfo, FileControl = FakeDisk.new()

fn read_study(target: Path) -> Source {
  io.make_folders("work")
  io.save("work/study", "old")
  Source.read("work/study", target)
}

test "a study that has its old bytes again is saved over" {
  origin = read_study("work/study")
  io.save("work/study", "edited")
  io.save("work/study", "old")
  origin.save("work/study", "tuned")
  expect io.read_text("work/study") == "tuned"
}

test "any other bytes are a change, even if they aren't text" {
  origin = read_study("work/study")
  edited: List<u8> = each(copy "old\n".bytes, copy "odd".bytes, [], [0xff])
  io.save("work/study", edited)
  expect origin.save("work/study", "tuned") fails Changed {}
  expect io.read("work/study") == edited
}

test "a study whose folder is gone, or that's now a folder, has changed" {
  origin = read_study("work/study")
  io.remove_tree("work")
  if each(false, true) { io.make_folders("work/study") }
  expect origin.save("work/study", "tuned") fails Changed {}
}

test "a target that has become a link to the study is the study" {
  origin = read_study("link")
  io.save("work/study", "edited")
  if each(false, true) {
    file_details.make_symlink("work/study", "link")
  } else {
    file_details.make_hard_link("work/study", "link")
  }

  expect origin.save("link", "tuned") fails Changed {}
  expect io.read_text("link") == "edited"
}

test "another file is saved to, whatever has happened to it or to the study" {
  io.save("copy", "old")
  origin = read_study("copy")
  io.save("copy", "edited")
  if each(false, true) { io.save("work/study", "edited") } else { io.remove_tree("work") }
  origin.save("copy", "tuned")
  expect io.read_text("copy") == "tuned"
}
