// Reads a folder of outlines.
import cores
import io
import ./outline { Outline }

pub data Part { name: Text, content: Content }

// An unusable file holds the reason, for the user.
pub type Content = usable(Outline) | unusable(Text)

// Returns a part for each file in the folder, sorted by name. A file that can't be used is still a
// part, unless it's hidden. But a failing disk says nothing about the part, so then this fails.
pub fn load(folder: Path) -> List<Part> {
  // No name in the folder is passed over, unless `load_part` finds no part there.
  claim if succeeds {
    any io.list_names(listed) returned names {
      listed == folder and every name in names {
        result.any(part => part.name == name) or load_part(folder, name) returned none
      }
    }
  }

  all_names = io.list_names(folder)
  loaded = cores.map(all_names, name => load_part(folder, name))
  prove every index, name in all_names {
    loaded[index] is not none or load_part(folder, name) returned none
  }

  all_parts = loaded.filter_map(part => part)
  prove every index, name in all_names {
    loaded[index] is none or all_parts.any(part => part.name == name)
  }

  all_parts
}

// Returns none for a subfolder, or a hidden file that can't be used.
fn load_part(folder: Path, name: Str) -> Part? {
  claim if succeeds and result is some(part) { part.name == name }
  claim if succeeds and result is none {
    any io.stat(file) returned some(stat) { file == path_of(folder, name) and stat.kind is :folder }
      or (name.starts_with(".")
        and any read_content(file) failed _ { file == path_of(folder, name) })
  }

  content = read_content(path_of(folder, name)) catch e {
    reason: Text = match e {
      io.Error(failure) if failure.reason is :missing | :denied | :not_file => "{failure.reason}"
      io.Error(failure) => fail failure
      outline.Defect(defect) => defect.message()
    }

    // Other programs leave files such as .gitkeep about, but .25in-spacer.txt can be a part.
    if name.starts_with(".") { return none }
    Content.unusable(reason)
  }

  Part { name, content: try content }
}

fn path_of(folder: Path, name: Str) -> Path { "{folder}/{name}" }

fn read_content(file: Path) -> Content? {
  stat = follow(file) else fail io.error(file, :missing)
  if stat.kind is :folder { return none }

  // Reading a named pipe could wait forever.
  if stat.kind is not :file { fail io.error(file, :not_file) }

  // Only a comment can hold anything but ASCII, and its encoding doesn't matter.
  :usable(outline.parse(io.read(file).utf8_lossy()))
}

// Returns none if there's nothing there, as when a link leads nowhere or back to itself.
fn follow(file: Path) -> io.Stat? {
  io.stat(file) catch e {
    if e.reason is :invalid and io.stat_no_follow(file)?.kind is some(:link) { return none }
    fail e
  }
}
