// heatorder TABLE OUT
//
// Reads a heat map's table, and saves it in the old module's order, along with its tree.
import cli
import io
import system
import ./drawing
import ./old_module
import ./results
import ./sheet { Sheet }

// Orders a heat map's rows so that similar ones are side by side.
data Options {
  input: cli.File,  // a CSV or TSV file with a header, and a label and numbers in each row
  out: cli.File,    // a new folder for the results
}

Options is cli.Cli { input as "TABLE", out as "OUT" }

data Failure { message: Text }

fn read_sheet(file: cli.File) -> Sheet {
  text = io.read_text(file.path()) catch e { fail Failure { message: "{e.unquoted()}" } }
  Sheet.parse(text) catch problem { fail Failure { message: "{file.text()}: {problem}" } }
}

// Saving refuses this too, but only after what may be minutes of work.
fn refuse_if_taken(out: cli.File) {
  is_taken = io.exists(out.path()) catch e { fail Failure { message: "{e.unquoted()}" } }
  if is_taken {
    fail Failure { message: "{out.text()} already exists, so name a new folder" }
  }
}

fn run(options: Options) {
  refuse_if_taken(options.out)
  input = read_sheet(options.input)
  old_tree = old_module.tree_of(input.values) catch e { fail Failure { message: "{e}" } }
  files = [
    results.File {
      name: "table.{input.extension()}",
      contents: input.text_in_order(old_tree.order()),
    },
    results.File { name: "tree.csv", contents: drawing.as_csv(old_tree) },
  ]

  results.save(options.out.path(), files) catch e {
    fail Failure { message: "couldn't save {options.out.text()}: {e}" }
  }
}

fn main() -> u8 {
  options = cli.read<Options>("heatorder") catch e { return cli.report(e) }
  run(options) catch failure {
    return io.report(1, "heatorder: {system.unquoted_line(failure.message)}")
  }

  0
}
