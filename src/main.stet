// grasp-finder FOLDER --min-opening W --max-opening W --friction MU [--out FILE]
//   [--finger-diameter D] [--clearance C] [--corner-margin M] [--opening-step S]
import cli
import file_details
import io
import system
import ./grasp { Friction, Gripper, Width }
import ./parts { Part }
import ./reasons
import ./survey
import ./table_json

const program: Literal = "grasp-finder"

// Finds the best two-finger grasp for each part outline in a folder, and writes a table as JSON.
data Options {
  folder: cli.File,              // has a file for each part, with a corner's x and y on each line
  min_opening: Width,            // the narrowest grip, in the outlines' unit
  max_opening: Width,            // the widest grip
  friction: Friction,            // the pads' coefficient of friction
  finger_diameter: Width = 0.0,  // how wide each round finger is
  clearance: Width = 0.0,        // how far from the part each finger comes down
  corner_margin: Width = 0.0,    // how far each contact stays from a corner
  opening_step: Width = 0.0,     // round each opening up to a multiple of this
  out: cli.File?,                // save the table here, instead of printing it
} where min_opening <= max_opening, "--min-opening is above --max-opening"

Options is cli.Cli {
  folder as "FOLDER"
  min_opening as "--min-opening WIDTH"
  max_opening as "--max-opening WIDTH"
  friction as "--friction MU"
  finger_diameter as "--finger-diameter D"
  clearance as "--clearance C"
  corner_margin as "--corner-margin M"
  opening_step as "--opening-step S"
  out as "-o --out FILE"
}

// The table is what the search gave for all of the loaded parts, with the command line's gripper.
claim before table_json.render(gripper, all_parts, entries, all_reasons) {
  is_asked_for(gripper)
    and any parts.load(_) returned loaded { identical(loaded, all_parts) }
    and any survey.best_grasps(used, searched) returned found {
      identical(used, gripper) and identical(searched, all_parts) and identical(found, entries)
    }
    and any reasons.explain(used, explained, table) returned given {
      identical((used, table), (gripper, entries))
        and identical(explained, all_parts)
        and identical(given, all_reasons)
    }
}

spec fn is_asked_for(gripper: Gripper) -> Bool {
  any cli.read<Options>(_, _, _, _, _) returned options {
    gripper.min_width == options.min_opening
      and gripper.max_width == options.max_opening
      and gripper.friction == options.friction
      and gripper.finger_diameter == options.finger_diameter
      and gripper.clearance == options.clearance
      and gripper.corner_margin == options.corner_margin
      and gripper.opening_step == options.opening_step
  }
}

// A file is only written by one call that replaces it whole, once the search has finished.
claim never uses files except [files.read, io.save_or_print]

claim before io.save_or_print(_, _) {
  survey.best_grasps returned _ and io.save_or_print never called
}

fn main() -> u8 {
  options = cli.read<Options>(program) catch e { return cli.report(e) }
  (folder, out) = (options.folder.path(), options.out?.path())
  gripper = Gripper {
    min_width: options.min_opening,
    max_width: options.max_opening,
    friction: options.friction,
    finger_diameter: options.finger_diameter,
    clearance: options.clearance,
    corner_margin: options.corner_margin,
    opening_step: options.opening_step,
  }

  // The table could replace an outline there, or be taken for one by the next run.
  is_out_among_outlines = (out is some(file) and would_save_within(file, folder)) catch e {
    return io.report(2, "{program}: {e}")
  }

  if is_out_among_outlines {
    return cli.report(cli.invalid(program, "--out is inside FOLDER"))
  }

  all_parts = parts.load(folder) catch e { return io.report(2, "{program}: {e}") }
  entries = survey.best_grasps(gripper, all_parts) catch e {
    return io.report(3, "{program}: the search was interrupted: {e}")
  }

  all_reasons = reasons.explain(gripper, all_parts, entries)
  text = table_json.render(gripper, all_parts, entries, all_reasons)
  io.save_or_print(out, add => add(text)) catch e {
    return io.report(3, "{program}: couldn't write the table: {e}")
  }

  report_unusable(all_parts)
}

// Saving follows a link even to a file that isn't there yet, which `io.is_within` doesn't.
fn would_save_within(out: Path, folder: Path) -> Bool {
  io.is_within(out, folder) or io.is_within(file_details.resolve_link(out), folder)
}

// Names each unusable file on standard error, and returns the exit code.
fn report_unusable(all_parts: [Part]) -> u8 {
  var exit_code: u8 = 0
  for part in all_parts {
    :unusable(reason) = part.content else continue
    exit_code = io.report(1, "{program}: {part.name}: {system.unquoted_line(reason)}")
  }

  exit_code
}
