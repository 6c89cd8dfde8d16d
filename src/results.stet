// Saves the results in a new folder. It appears whole or not at all, so a tree is never left beside
// a table from another run.
import file_trees
import system

pub data File { name: Text, contents: Text }

pub fn save(folder: Path, files: [File]) {
  options = system.TreeOptions { max_total_bytes: Size.largest(), mode: 0o666 }
  file_trees.save_tree_with(folder, options, (edit writer) => {
    for file in files { writer.add_file(file.name, add => add(file.contents)) }
  })
}
