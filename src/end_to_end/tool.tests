// Helpers that run the real main on a simulated machine. A file that uses them says
// `with scenarios`, which gives each of its tests a new machine.
import server/scenarios { CommandResult, run_command }
import ../main
import ../samples { plate }

pub const usual = "--min-opening 5 --max-opening 30 --friction 0.4"
pub const sized_fingers = "--finger-diameter 8 --clearance 2 --corner-margin 3"

pub const usual_heading = `{"gripper":{"min_opening":5,"max_opening":30,"friction":0.4},"parts":[`

// A file's name, and its text.
pub type File = (Text, Text)

// A part that has a grip, and one that has none.
pub const two_parts: List<File> = [
  ("plate.txt", plate(80.0, 20.0)),
  ("triangle.txt", "0 0\n20 0\n10 17\n"),
]

// Their table, with the usual options.
pub const two_rows: List<Text> = [
  usual_heading,
  `{"status":"grasp","part":"plate.txt","score":1,"edges":[1,3],"contacts":[[40,0],[40,20]],`
    + `"width":20,"offset":0,"tilt_degrees":0},`,
  `{"status":"ungraspable","part":"triangle.txt",`
    + `"reason":"no contact pair fits the friction cone and the opening range"}`,
]

// Runs a scene with these files in the folder "parts", and an old table.json beside it.
pub fn with_parts(files: [File], scene: fn()) {
  var on_disk: List<File> = [("parts/.gitkeep", ""), ("table.json", "the old table")]
  for (name, text) in files { on_disk.push(("parts/{name}", text)) }
  scenarios.run(
    main.main,
    autostart: false,
    files: on_disk.map(file => (file.0[..], file.1.bytes)),
    scene,
  )
}

// Runs the tool once, on a folder of these files.
pub fn run_on(options: Str, files: [File]) -> CommandResult {
  var outcome = CommandResult {}
  with_parts(files, () => { outcome = run_command("parts {options}") })
  outcome
}

// Returns a table, from all of its lines but the last.
pub fn table_of(lines: [Text]) -> Text { lines.join("\n") + "\n]}\n" }

// Expects the tool to succeed on these files, and to print a table with these lines.
pub fn check_table(options: Str, files: [File], lines: [Text]) {
  expect run_on(options, files) == CommandResult { stdout: table_of(lines) }
}
