// Saves a complete set of outputs, so that the folder never mixes old fares with new ones.
import file_trees
import io
import system

pub data Document { name: Text, contents: Text }

// The folder holds something that replacing it would lose.
pub data ForeignFile { name: Text }

// Replaces the whole folder in one step, or creates it. `source` is the file that they came from.
pub fn save(folder: Path, documents: [Document], source: Path) {
  // Every file is written in one replacement of the whole folder.
  claim never uses files except [
    files.read,
    file_trees.save_tree_with,
    file_trees.TreeWriter.add_file,
  ]
  claim file_trees.save_tree_with.calls.size <= 1
  claim if succeeds { file_trees.save_tree_with returned _ }

  entries = io.list(folder) catch io.Error { reason: :missing, .. } { [] }
  for entry in entries {
    is_ours = entry.stat.kind == :file and documents.any(document => document.name == entry.name)
    if not is_ours or io.is_same_file("{folder}/{entry.name}", source) {
      fail ForeignFile { name: entry.name }
    }
  }

  options = system.TreeOptions {
    max_total_bytes: Size.largest(),
    mode: 0o666,
    replace_target: true,
  }

  file_trees.save_tree_with(folder, options, (edit tree) => {
    for document in documents {
      tree.add_file(document.name, fill: add => add(document.contents))
    }
  })
}

// This only picks a message, so it's false for a path that can't be looked at.
pub fn is_folder(path: Path) -> Bool {
  found = io.stat_no_follow(path) catch _ { none }
  found?.kind == :folder
}
