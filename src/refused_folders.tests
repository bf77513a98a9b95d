// Runs the real main on folders that may not be replaced, on a simulated machine.
import file_details
import io
import server/scenarios { CommandResult, main_host, read_file, run_command, write_file }
import ./main

const example: Str = embed "../examples/yamabuki.json"

// The program's own user and group are both 0.
const staff = 50

const advice = "One possible cause: a folder shared with another group can't be replaced. Build into a new folder"

fn with_tool(scene: fn()) {
  scenarios.run(main.main, autostart: false, files: [("/lines/line.json", example)], scene)
}

fn build(folder: Str) -> CommandResult { run_command("build /lines/line.json {folder}") }

fn make_old_folder(folder: Path, is_empty: Bool) {
  main_host().run_function(() => {
    io.make_folders(folder)
    if not is_empty { io.save("{folder}/report.txt", "old fares") }
  })
}

fn set_access(folder: Path, user: Int, group: Int, mode: Int) {
  main_host().run_function(() => {
    file_details.chown(folder, user, group)
    file_details.chmod(folder, mode)
  })
}

// Everything below `parent`, with its identity, permissions and contents.
fn snapshot(parent: Path) -> List<Text> {
  main_host().run_function(() => {
    io.walk(parent, _ => true).map(entry => {
      found = file_details.metadata(entry.path, follow: false) else panic("it was just listed")
      contents = if found.kind == :file { io.read_text(entry.path) } else { "" }
      "{entry.path.display()} {found.inode} {found.user} {found.group} {found.mode} {contents}"
    })
  })
}

test "a folder that's shared with another group is refused, with a reason" with scenarios {
  with_tool(() => {
    make_old_folder("/office/fares", is_empty: each(false, true))
    set_access("/office/fares", user: 0, group: staff, mode: each(0o775, 0o750, 0o770, 0o2775))
    before = snapshot("/office")
    stderr = "fareboard: can't write the folder: access is denied. {advice}\n"
    expect build("/office/fares") == CommandResult { exit_code: 3, stderr }
    expect snapshot("/office") == before
  })
}
