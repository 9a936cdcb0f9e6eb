// The command line, saving the table and the exit codes. end_to_end/ tests what's in the table.
import server/scenarios {
  CommandResult, check_all_or_nothing, check_concurrent, read_file, run_command, start_command,
}
import ./end_to_end/tool { run_on, table_of, two_parts, two_rows, usual, usual_heading, with_parts }
import ./samples { plate }

with scenarios

test "the table is printed or saved" {
  with_parts(two_parts, () => {
    expect run_command("parts {usual}") == CommandResult { stdout: table_of(two_rows) }
    expect run_command("parts {usual} --out table.json") == CommandResult {}
    expect read_file("table.json") == table_of(two_rows)
  })
}

test "an empty folder's table replaces a saved one, with no message" {
  with_parts([], () => {
    expect run_command("parts {usual} --out table.json") == CommandResult {}
    expect read_file("table.json") == table_of([usual_heading])
  })
}

test "a wrong command line is refused, and changes nothing" {
  (wrong, message) = each(
    ("parts --min-opening 5 --max-opening 30 --friction -0.4", "--friction: must be 0 or more"),
    ("parts --min-opening 5 --max-opening 30 --friction nan", "--friction"),
    ("parts --min-opening 5 --max-opening inf --friction 0.4", "--max-opening"),
    ("parts --min-opening -5 --max-opening 30 --friction 0.4", "--min-opening: must be 0 or more"),
    (
      "parts --min-opening 31 --max-opening 30 --friction 0.4",
      "--min-opening is above --max-opening",
    ),
    ("parts {usual} --clearance -1", "--clearance: must be 0 or more"),
    ("parts {usual} --finger-diameter -1", "--finger-diameter: must be 0 or more"),
    ("parts {usual} --corner-margin -1", "--corner-margin: must be 0 or more"),
    ("parts {usual} --clearance nan", "--clearance"),
    ("parts {usual} --finger-diameter inf", "--finger-diameter"),
    ("parts {usual} --corner-margin wide", "--corner-margin"),
    ("parts {usual} --opening-step -0.5", "--opening-step: must be 0 or more"),
    ("parts {usual} --opening-step nan", "--opening-step"),
    ("parts {usual} --opening-step inf", "--opening-step"),
    ("nowhere {usual}", "no such file or folder"),
    ("parts --min-opening 5 --max-opening 30", "--friction"),
  )

  with_parts(two_parts, () => {
    outcome = run_command("{wrong} --out table.json")
    expect outcome.exit_code == 2 and outcome.stdout == ""
    expect outcome.stderr.lines()[0].contains(message)
    expect read_file("table.json") == "the old table"
  })
}

test "the table can't replace an outline, or be saved beside one" {
  with_parts(two_parts, () => {
    outcome = run_command("parts {usual} --out parts/{each("plate.txt", "table.json")}")
    expect outcome.exit_code == 2 and outcome.stdout == ""
    expect outcome.stderr.contains("--out is inside FOLDER")
    expect read_file("parts/plate.txt") == plate(80.0, 20.0)
    expect read_file("parts/table.json") is none
  })
}

test "a table that can't be saved is a failure" {
  outcome = run_on("{usual} --out nowhere/table.json", two_parts)
  expect outcome.exit_code == 3 and outcome.stderr.contains("couldn't write the table")
}

test "whatever fails, the saved table is the old one or the new one" {
  with_parts(two_parts, () => check_all_or_nothing("parts {usual} --out table.json"))
}

test "two runs at once act as if one ran after the other" {
  saving = "parts --min-opening 5 --max-opening 30 --out table.json"
  with_parts(
    two_parts,
    () => check_concurrent("{saving} --friction 0.4", "{saving} --friction 0.9"),
  )
}

test "a reader that goes away ends the tool with 141" {
  with_parts(two_parts, () => {
    process = start_command("parts {usual}")
    process.close_output()
    expect process.wait_for_exit(1m) == 141
  })
}
