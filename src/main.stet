// heatorder TABLE
//
// Reads a heat map's table, and prints it in the old module's order.
import cli
import io
import system
import ./old_module
import ./sheet { Sheet }

// Orders a heat map's rows so that similar ones are side by side.
data Options {
  input: cli.File,  // a CSV or TSV file with a header, and a label and numbers in each row
}

Options is cli.Cli { input as "TABLE" }

data Failure { message: Text }

fn read_sheet(file: cli.File) -> Sheet {
  text = io.read_text(file.path()) catch e { fail Failure { message: "{e.unquoted()}" } }
  Sheet.parse(text) catch problem { fail Failure { message: "{file.text()}: {problem}" } }
}

fn run(options: Options) {
  input = read_sheet(options.input)
  old_tree = old_module.tree_of(input.values) catch e { fail Failure { message: "{e}" } }
  io.write_stdout(input.text_in_order(old_tree.order())) catch e { fail Failure { message: "{e}" } }
}

fn main() -> u8 {
  options = cli.read<Options>("heatorder") catch e { return cli.report(e) }
  run(options) catch failure {
    return io.report(1, "heatorder: {system.unquoted_line(failure.message)}")
  }

  0
}
