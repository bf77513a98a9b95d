// Saves a complete set of outputs, so that the folder never mixes old fares with new ones, or says
// why it can't.
import file_trees
import io
import system

pub data Document { name: Text, contents: Text }

// Why the folder wasn't written.
pub type Refusal =
  // It holds something that replacing it would lose.
  | foreign_file(name: Text)
  // It's the one that the program is run from.
  | current_folder
  // It exists, and was denied. That's all that Stet's library says of a folder that's shared with
  // another group, so that can't be told from other causes.
  | perhaps_shared(problem: Text)
  // Anything else that went wrong.
  | unwritable(problem: Text)

const shared_folder_advice = "One possible cause: a folder shared with another group can't be replaced. Build into a new folder"

pub fn Refusal.message(self) -> Text {
  match self {
    :foreign_file(name) => "the folder would be replaced, but it also holds {name}"
    :current_folder => "the current folder can't be replaced. Run the command from outside it"
    :perhaps_shared(problem) => "can't write the folder: {problem}. {shared_folder_advice}"
    :unwritable(problem) => "can't write the folder: {problem}"
  }
}

// Replaces the whole folder, or creates it. `source` is the file that the documents came from.
pub fn save(folder: Path, documents: [Document], source: Path) {
  // Every file is written in one replacement of the whole folder.
  claim never uses files except [
    files.read,
    file_trees.save_tree_with,
    file_trees.TreeWriter.add_file,
  ]
  claim file_trees.save_tree_with.calls.size <= 1
  claim if succeeds { file_trees.save_tree_with returned _ }

  // A folder that's refused for what it holds, or for being the current one, is only read.
  claim if fails :foreign_file(_) or fails :current_folder {
    file_trees.save_tree_with never called
  }

  // A folder can be denied while it's listed, or while it's replaced. The libraries that do those
  // have different types of error, so each says it in its own way.
  foreign = find_foreign_file(folder, documents, source) catch e {
    fail refusal_for(folder, "{e}", is_denied: e.reason is :denied)
  }

  if foreign is some(name) { fail Refusal.foreign_file(name) }
  if is_current_folder(folder) { fail Refusal.current_folder }
  replace_folder(folder, documents) catch e {
    fail refusal_for(folder, "{e}", is_denied: e.cause is :denied)
  }
}

// Returns the name of the first thing there that an earlier build didn't write, going by its name.
// The line's own file never counts as a build's, whatever it's called.
fn find_foreign_file(folder: Path, documents: [Document], source: Path) -> Text? {
  entries = io.list(folder) catch io.Error { reason: :missing, .. } { [] }
  for entry in entries {
    is_ours = entry.stat.kind == :file and documents.any(document => document.name == entry.name)
    if not is_ours or io.is_same_file("{folder}/{entry.name}", source) { return entry.name }
  }

  none
}

// The library would refuse it anyway, but with a baffling message. So a failure to look at the
// current folder doesn't stop a build, which may be for somewhere else.
fn is_current_folder(path: Path) -> Bool {
  is_folder(path) and (io.is_same_file(path, ".") catch _ { false })
}

fn replace_folder(folder: Path, documents: [Document]) {
  options = system.TreeOptions {
    max_total_bytes: Size.largest(),
    mode: 0o666,
    replace_target: true,
  }

  file_trees.save_tree_with(folder, options, (edit tree) => {
    for document in documents {
      tree.add_file(document.name, fill: add => add(document.contents))
    }
  })
}

// A folder that doesn't exist yet can't be shared, so its denial isn't blamed on a group.
fn refusal_for(folder: Path, take problem: Text, is_denied: Bool) -> Refusal {
  if is_denied and is_folder(folder) { :perhaps_shared(problem) } else { :unwritable(problem) }
}

// This only picks a message, so it's false for a path that can't be looked at.
fn is_folder(path: Path) -> Bool {
  found = io.stat_no_follow(path) catch _ { none }
  found?.kind == :folder
}
