// Saves a complete set of outputs, so that the folder never mixes old fares with new ones.
import file_trees
import io
import system

pub data Document { name: Text, contents: Text }

// The folder holds something that replacing it would lose.
pub data ForeignFile { name: Text }

// The folder is the one that the program is run from.
pub data CurrentFolder {}

// Replaces the whole folder, or creates it. `source` is the file that the documents came from.
pub fn save(folder: Path, documents: [Document], source: Path) {
  // Every file is written in one replacement of the whole folder.
  claim never uses files except [
    files.read,
    file_trees.save_tree_with,
    file_trees.TreeWriter.add_file,
  ]
  claim file_trees.save_tree_with.calls.size <= 1
  claim if succeeds { file_trees.save_tree_with returned _ }

  // A folder that's refused for what it holds, or for being the current one, is only read.
  claim if fails ForeignFile(_) or fails CurrentFolder(_) { file_trees.save_tree_with never called }

  entries = io.list(folder) catch io.Error { reason: :missing, .. } { [] }
  for entry in entries {
    is_ours = entry.stat.kind == :file and documents.any(document => document.name == entry.name)
    if not is_ours or io.is_same_file("{folder}/{entry.name}", source) {
      fail ForeignFile { name: entry.name }
    }
  }

  if is_current_folder(folder) { fail CurrentFolder {} }

  options = system.TreeOptions {
    max_total_bytes: Size.largest(),
    mode: 0o666,
    replace_target: true,
  }

  file_trees.save_tree_with(folder, options, (edit tree) => {
    for document in documents {
      tree.add_file(document.name, fill: add => add(document.contents))
    }
  })
}

// This only picks a message, so it's false for a path that can't be looked at.
pub fn is_folder(path: Path) -> Bool {
  found = io.stat_no_follow(path) catch _ { none }
  found?.kind == :folder
}

// The library would refuse it anyway, but with a baffling message. So a failure to look at the
// current folder doesn't stop a build, which may be for somewhere else.
fn is_current_folder(path: Path) -> Bool {
  is_folder(path) and (io.is_same_file(path, ".") catch _ { false })
}
