// What a run produces, and how it's saved.
import file_trees
import printf
import system
import ./comparison { Comparison }
import ./drawing
import ./ordering { Ordering }
import ./writing { extension, is_saved_as, text_in_order }

// Both scores, with what a methods section has to say about them.
pub fn summary(comparison: Comparison, ordering: Ordering) -> Text {
  "Rows: {ordering.tree.row_count()}\n" + method_lines(comparison, ordering.top) + """
    Clustering: average linkage of Euclidean distances
    Score: sum of the Euclidean distances between neighboring rows
    Old score, with branches ordered by average value: {rounded(ordering.old_score)}
    New score, with optimal leaf ordering: {rounded(ordering.new_score)}

    """
}

fn method_lines(comparison: Comparison, top: Int?) -> Text {
  var lines = ""
  if values_wording(comparison.method.log2, comparison.method.scale) is some(wording) {
    lines.add("Values: {wording}\n")
  }

  if comparison.flat_row_count() is some(count) { lines.add("Flat rows: {count}\n") }
  if top is some(row) {
    lines.add("Top row: {on_one_line(comparison.input.label(row))}\n")
  }

  lines
}

fn on_one_line(label: Str) -> Text { label.replace("\n", `\n`).replace("\r", `\r`) }

table values_wording(log2: Bool, scale: Bool) -> Str? {
  false | false => none
  true  | false => "log2(x + 1)"
  false | true  => "z-scores within each row"
  true  | true  => "log2(x + 1), then z-scores within each row"
}

pub fn rounded(score: F64) -> Text { printf.format_double(score, 'g', 8) }

// Makes a new folder. It appears whole or not at all, so a tree is never left beside a table from
// another run.
pub fn save(folder: Path, comparison: Comparison, ordering: Ordering) {
  proved require ordering.tree.row_count() == comparison.input.values.size

  // The files all describe this table in this order.
  claim before add_text(_, name, text) {
    match name {
      "tree.csv" => text == drawing.as_csv(ordering.tree)
      "scores.txt" => text == summary(comparison, ordering)
      "compared.csv" | "compared.tsv" =>
        comparison.compared is some(table) and is_saved_as(table, text, ordering.tree.order())
      else => is_saved_as(comparison.input, text, ordering.tree.order())
    }
  }

  // None of them is left out.
  claim if succeeds {
    (add_text(name: "tree.csv") returned _)
      and (add_text(name: "scores.txt") returned _)
      and any add_text(_, name, _) returned _ { name == "table.csv" or name == "table.tsv" }
  }

  claim if succeeds and (comparison.method.log2 or comparison.method.scale) {
    any add_text(_, name, _) returned _ { name == "compared.csv" or name == "compared.tsv" }
  }

  claim never uses file_trees.TreeWriter.add_file except [add_text]

  input = comparison.input
  order = ordering.tree.order()
  file_trees.save_tree_with(folder, folder_options(), (edit writer) => {
    add_text(edit writer, "table.{extension(input)}", text_in_order(input, order))
    if comparison.compared is some(table) {
      add_text(edit writer, "compared.{extension(table)}", text_in_order(table, order))
    }

    add_text(edit writer, "tree.csv", drawing.as_csv(ordering.tree))
    add_text(edit writer, "scores.txt", summary(comparison, ordering))
  })
}

fn add_text(edit writer: file_trees.TreeWriter, name: Str, text: Str) {
  writer.add_file(name, add => add(text))
}

data Rehearsal {}

// Starts a save and abandons it, to find a mistyped or forbidden folder before minutes of work.
pub fn check_can_save(folder: Path) {
  file_trees.save_tree_with(folder, folder_options(), (edit _writer) => {
    fail Rehearsal {}
  }) catch Rehearsal {} {}
}

fn folder_options() -> system.TreeOptions {
  system.TreeOptions { max_total_bytes: Size.largest(), mode: 0o666 }
}
