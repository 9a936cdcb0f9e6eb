import file_details
import system { FakeDisk }

fn disk_with_parts() -> FakeDisk {
  var disk = FakeDisk.new()
  disk.files["parts/wedge.txt"] = "0 0\n4 0\n0 3".bytes
  disk.files["parts/wedge.csv"] = concat(["0,0\n4,0\n4,1\n0,3 # in Latin-1: ", [0xd8]])
  disk.files["parts/empty"] = []
  disk.files["parts/photo.png"] = [0x89, 0x50]
  disk.files["parts/.gitkeep"] = []
  disk.files["parts/retired/plate.txt"] = "0 0\n4 0\n0 3".bytes
  disk
}

with Fs, Disk, FileInfo, FileControl = disk_with_parts()

fn describe(part: Part) -> Text {
  match part.content {
    :usable(shape) => "{part.name}: {shape.edges.size} edges"
    :unusable(reason) => "{part.name}: {reason}"
  }
}

test "each file is a part, even if it's unusable, but hidden clutter and subfolders aren't" {
  expect load("parts").map(describe) == [
    "empty: an outline needs at least three corners",
    "photo.png: line 1: expected two numbers, x and y",
    "wedge.csv: 4 edges",
    "wedge.txt: 3 edges",
  ]
}

test "an outline is a part even if its name starts with a dot" {
  io.save("parts/.25in-spacer.txt", "0 0\n4 0\n0 3")
  expect load("parts").map(describe).first() == ".25in-spacer.txt: 3 edges"
}

test "a missing folder is a failure, and not an empty table" {
  expect load("elsewhere") fails io.Error { reason: :missing, .. }
}

test "a broken link is an unusable part, even if it leads back to itself" {
  file_details.make_symlink(each("gone", "wedge.txt/below", "link"), "parts/link")
  expect load("parts").map(describe).has("link: no such file or folder")
}

test "a forbidden file is an unusable part" {
  Fs.denied = ["parts/wedge.txt"]
  expect load("parts").map(describe).last() == "wedge.txt: access is denied"
}

test "any other trouble with a file is a failure, and isn't blamed on the part" {
  reason: system.FsError = each(:other, :invalid, :too_many)
  Fs.read.answer_next(:failed(reason))
  expect load("parts") fails io.Error { .. }
}
