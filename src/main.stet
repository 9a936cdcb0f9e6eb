// grasp-finder FOLDER --min-opening W --max-opening W --friction MU [--out FILE]
import cli
import io
import system
import ./grasp { Friction, Gripper, Width }
import ./parts { Part }
import ./survey
import ./table_json

const program: Literal = "grasp-finder"

// Finds the best two-finger grasp for each part outline in a folder, and writes a table as JSON.
data Options {
  folder: cli.File,    // has a file for each part, with a corner's x and y on each line
  min_opening: Width,  // the narrowest grip, in the outlines' unit
  max_opening: Width,  // the widest grip
  friction: Friction,  // the pads' coefficient of friction
  out: cli.File?,      // save the table here, instead of printing it
} where min_opening <= max_opening, "--min-opening is above --max-opening"

Options is cli.Cli {
  folder as "FOLDER"
  min_opening as "--min-opening WIDTH"
  max_opening as "--max-opening WIDTH"
  friction as "--friction MU"
  out as "-o --out FILE"
}

fn main() -> u8 {
  options = cli.read<Options>(program) catch e { return cli.report(e) }
  (folder, out) = (options.folder.path(), options.out?.path())
  gripper = Gripper {
    min_width: options.min_opening,
    max_width: options.max_opening,
    friction: options.friction,
  }

  // The table could replace an outline there, or be taken for one by the next run.
  is_out_among_outlines = (out is some(file) and io.is_within(file, folder)) catch e {
    return io.report(2, "{program}: {e}")
  }

  if is_out_among_outlines {
    return cli.report(cli.invalid(program, "--out is inside FOLDER"))
  }

  all_parts = parts.load(folder) catch e { return io.report(2, "{program}: {e}") }
  entries = survey.best_grasps(gripper, all_parts) catch e {
    return io.report(3, "{program}: the search was interrupted: {e}")
  }

  io.save_or_print(out, add => add(table_json.render(gripper, all_parts, entries))) catch e {
    return io.report(3, "{program}: couldn't write the table: {e}")
  }

  report_unusable(all_parts)
}

// Names each unusable file on standard error, and returns the exit code.
fn report_unusable(all_parts: [Part]) -> u8 {
  var exit_code: u8 = 0
  for part in all_parts {
    :unusable(reason) = part.content else continue
    exit_code = io.report(1, "{program}: {part.name}: {system.unquoted_line(reason)}")
  }

  exit_code
}
