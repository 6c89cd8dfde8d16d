// heatorder TABLE OUT
//
// Clusters a heat map's rows with the old Python module, flips the tree's branches to put similar
// rows side by side, and saves the table, the tree's coordinates and both scores.
import cli
import io
import system
import ./old_module
import ./ordering
import ./results
import ./sheet { Sheet }

// Orders a heat map's rows so that similar ones are side by side.
data Options {
  input: cli.File,  // a CSV or TSV file with a header, and a label and numbers in each row
  out: cli.File,    // a new folder for the results
}

Options is cli.Cli { input as "TABLE", out as "OUT" }

data Failure { message: Text }

fn read_sheet(file: cli.File) -> Sheet {
  text = io.read_text(file.path()) catch e { fail Failure { message: "{e.unquoted()}" } }
  Sheet.parse(text) catch problem { fail Failure { message: "{file.text()}: {problem}" } }
}

// Saving refuses this too, but only after what may be minutes of work.
fn refuse_if_taken(out: cli.File) {
  is_taken = io.exists(out.path()) catch e { fail Failure { message: "{e.unquoted()}" } }
  if is_taken {
    fail Failure { message: "{out.text()} already exists, so name a new folder" }
  }
}

fn run(options: Options) {
  refuse_if_taken(options.out)
  input = read_sheet(options.input)
  old_tree = old_module.tree_of(input.values) catch e { fail Failure { message: "{e}" } }
  best = ordering.improve(old_tree, input.values)
  results.save(options.out.path(), input, best) catch e {
    fail Failure { message: "couldn't save {options.out.text()}: {e}" }
  }

  io.write_stdout(results.summary(best)) catch e {
    fail Failure { message: "the results were saved, but the scores couldn't be printed: {e}" }
  }
}

fn main() -> u8 {
  options = cli.read<Options>("heatorder") catch e { return cli.report(e) }
  run(options) catch failure {
    return io.report(1, "heatorder: {system.unquoted_line(failure.message)}")
  }

  0
}
