// heatorder TABLE OUT [--log2] [--scale] [--top LABEL]
//
// Clusters a heat map's rows with the old Python module, flips the tree's branches to put similar
// rows side by side, and saves the table, the tree's coordinates and both scores.
import cli
import error
import file_trees
import io
import system
import ./comparison { Comparison }
import ./method { Method }
import ./old_module
import ./ordering { Ordering }
import ./results
import ./sheet { Sheet }
import ./top_row { is_only_row_labeled }
import ./tree { Tree }

// Orders a heat map's rows so that similar ones are side by side.
data Options {
  input: cli.File,  // a CSV or TSV file with a header, and a label and numbers in each row
  out: cli.File,    // a new folder for the results
  log2: Bool,       // compare each value x as log2(x + 1), and refuse a negative one
  scale: Bool,      // compare each row's z-scores, after any logarithm
  // put the row with this label first, unless that scores worse than the old order
  top: cli.AnyText?,
}

Options is cli.Cli { input as "TABLE", out as "OUT", top as "--top LABEL" }

// No file is overwritten: all that's ever written is a folder whose name must be free.
claim never uses files except [
  files.read,
  file_trees.save_tree_with,
  file_trees.TreeWriter.add_file,
]

claim before file_trees.save_tree_with(_, options, _) {
  not options.replace_target and not options.allow_empty_target
}

data Failure { message: Text }

fn read_sheet(file: cli.File, method: Method) -> Sheet {
  text = io.read_text(file.path()) catch e { fail Failure { message: "{e.unquoted()}" } }
  Sheet.parse(text, method) catch mistake { fail Failure { message: "{file.text()}: {mistake}" } }
}

// The row that --top names, if it was given.
fn find_top(input: Sheet, options: Options) -> Int? {
  label = (try options.top).text()
  top_row.find(input, system.raw_name_bytes(label)) catch problem {
    fail Failure { message: "{options.input.text()}: {top_row.label_refusal(label, problem)}" }
  }
}

fn order_rows(old_tree: Tree, comparison: Comparison, top: Int?) -> Ordering {
  row = top else return ordering.improve(old_tree, comparison.values())
  ordering.improve_with_top(old_tree, comparison.values(), row) catch worse {
    fail Failure { message: top_row.score_refusal(comparison.input.label(row), worse) }
  }
}

fn save_failure(out: cli.File, cause: error.Error) -> Failure {
  Failure { message: "can't make the new folder {out.text()}: {cause}" }
}

fn run(options: Options) {
  // What's saved is the file that was read, compared as the options ask, with Python's tree of the
  // compared values, improved.
  claim before results.save(folder, comparison, best) {
    folder == options.out.path()
      and comparison.method == Method { log2: options.log2, scale: options.scale }
      and (any io.read_text(path, _) returned text {
        path == options.input.path() and comparison.input.is_read_from(text)
      })
      and any old_module.tree_of(rows, unscaled) returned old_tree {
        identical(rows, comparison.values())
          and identical(unscaled, comparison.unscaled)
          and if best.top is some(top) {
            identical(best, ordering.improve_with_top(old_tree, comparison.values(), top))
          } else {
            identical(best, ordering.improve(old_tree, comparison.values()))
          }
      }
  }

  // The first row that's saved is the one that --top names, and no option lets the score rise.
  claim before results.save(_, comparison, best) {
    best.new_score <= best.old_score
      and if options.top is some(label) {
        first = best.tree.order()[0]
        best.top == first
          and is_only_row_labeled(comparison.input, first, system.raw_name_bytes(label.text()))
      } else {
        best.top is none
      }
  }

  claim if succeeds {
    any results.save(_, comparison, best) returned _ {
      io.printed() == results.summary(comparison, best)
    }
  }

  method = Method { log2: options.log2, scale: options.scale }
  input = read_sheet(options.input, method)
  top = find_top(input, options)
  results.check_can_save(options.out.path()) catch e { fail save_failure(options.out, e) }

  comparison = Comparison.of(input, method)
  old_tree = old_module.tree_of(comparison.values(), comparison.unscaled) catch e {
    fail Failure { message: "{e}" }
  }

  best = order_rows(old_tree, comparison, top)
  results.save(options.out.path(), comparison, best) catch e { fail save_failure(options.out, e) }

  io.write_stdout(results.summary(comparison, best)) catch e {
    fail Failure { message: "the results were saved, but the scores couldn't be printed: {e}" }
  }
}

fn main() -> u8 {
  options = cli.read<Options>("heatorder") catch e { return cli.report(e) }
  run(options) catch failure {
    return io.report(1, "heatorder: {system.unquoted_line(failure.message)}")
  }

  0
}
