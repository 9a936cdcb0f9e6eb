// Reads a folder of outlines.
import cores
import io
import ./outline { Outline }

pub data Part { name: Text, content: Content }

// An unusable file holds the reason, for the user.
pub type Content = usable(Outline) | unusable(Text)

// Returns a part for each file in the folder that isn't hidden, sorted by name. A file that can't
// be used is still a part. But this fails if the disk does, since that says nothing about the part.
pub fn load(folder: Path) -> List<Part> {
  // No name in the folder is passed over until it has been tried, and never one with an outline.
  claim if succeeds {
    any io.list_names(listed) returned names {
      listed == folder and every name in names {
        result.any(part => part.name == name)
          or load_part(folder, name) returned none
          or any load_part(within, tried) returned some(part) {
            within == folder
              and tried == name
              and name.starts_with(".")
              and part.content is :unusable(_)
          }
      }
    }
  }

  all_names = io.list_names(folder)
  visible = all_names.filter(name => not name.starts_with("."))
  loaded = cores.map(visible, name => load_part(folder, name))
  prove every index, name in visible {
    loaded[index] is not none or load_part(folder, name) returned none
  }

  all_parts = loaded.filter_map(part => part)
  prove every index, name in visible {
    loaded[index] is none or all_parts.any(part => part.name == name)
  }

  all_parts
}

// Returns none for a subfolder.
fn load_part(folder: Path, name: Str) -> Part? {
  claim if succeeds and result is some(part) { part.name == name }
  claim if succeeds and result is none {
    any io.stat(file) returned some(stat) { file == path_of(folder, name) and stat.kind is :folder }
  }

  content = read_content(path_of(folder, name)) catch e {
    match e {
      io.Error(failure) if failure.reason is :missing | :denied | :not_file => {
        Content.unusable("{failure.reason}")
      }
      io.Error(failure) => fail failure
      outline.Defect(defect) => Content.unusable(defect.message())
    }
  }

  Part { name, content: try content }
}

fn path_of(folder: Path, name: Str) -> Path { "{folder}/{name}" }

fn read_content(file: Path) -> Content? {
  stat = follow(file) else fail io.error(file, :missing)
  if stat.kind is :folder { return none }

  // Reading a named pipe could wait forever.
  if stat.kind is not :file { fail io.error(file, :not_file) }

  // Only a comment can hold anything but ASCII, and its encoding doesn't matter.
  :usable(outline.parse(io.read(file).utf8_lossy()))
}

// Returns none if there's nothing there, as when a link leads nowhere or back to itself.
fn follow(file: Path) -> io.Stat? {
  io.stat(file) catch e {
    if e.reason is :invalid and io.stat_no_follow(file)?.kind is some(:link) { return none }
    fail e
  }
}
