// Runs the real main on folders that may not be replaced, on a simulated machine.
import file_details
import io
import server/scenarios { CommandResult, main_host, read_file, run_command, write_file }
import ./example_line { example, with_tool }

// The program's own user and group are both 0.
const staff = 50
const colleague = 1001

type Mode = Int where 0 <= it <= 0o7777

const advice = "One possible cause: a folder shared with another group can't be replaced. Build into a new folder"

fn build(folder: Str) -> CommandResult { run_command("build line.json {folder}") }

fn make_old_folder(folder: Path, is_empty: Bool) {
  main_host().run_function(() => {
    io.make_folders(folder)
    if not is_empty { io.save("{folder}/report.txt", "old fares") }
  })
}

fn set_access(folder: Path, user: Int, group: Int, mode: Int) {
  main_host().run_function(() => {
    file_details.chown(folder, user, group)
    file_details.chmod(folder, mode)
  })
}

// Root ignores modes, so it can look at any folder.
fn set_root_rights(is_root: Bool) {
  main_host().edit_disk((edit disk) => { disk.ignores_modes = is_root })
}

// Everything below `parent`, with its identity, permissions and contents.
fn snapshot(parent: Path) -> List<Text> {
  main_host().run_function(() => {
    io.walk(parent, _ => true).map(entry => {
      found = file_details.metadata(entry.path, follow: false) else panic("it was just listed")
      contents = if found.kind == :file { io.read_text(entry.path) } else { "" }
      "{entry.path.display()} {found.inode} {found.user} {found.group} {found.mode} {contents}"
    })
  })
}

// The program runs in /here, and /link leads there. The line's file is moved out of the way.
fn with_old_current_folder(is_empty: Bool, scene: fn()) {
  with_tool(() => {
    make_old_folder("/here", is_empty)
    main_host().run_function(() => {
      io.remove("/here/data")  // Every simulated machine starts with this.
      io.make_folders("/lines")
      io.rename("/here/line.json", "/lines/line.json")
      file_details.make_symlink("/here", "/link")
    })

    scene()
  })
}

fn build_from_here(folder: Str) -> CommandResult { run_command("build /lines/line.json {folder}") }

test "a folder that holds anything else is left alone" with scenarios {
  with_tool(() => {
    name = each("posters.pdf", ".hidden", "board.csv/notes")
    write_file("out/{name}", "mine")
    expect run_command("build line.json out") == CommandResult {
      exit_code: 3,
      stderr: "fareboard: the folder would be replaced, but it also holds {name.cut('/').0}\n",
    }

    expect read_file("out/{name}") == "mine"
  })
}

test "old fares stay exactly as they were if there are notes beside them" with scenarios {
  with_tool(() => {
    make_old_folder("/office/fares", is_empty: false)
    write_file("/office/fares/notes.txt", "mine\n")
    before = snapshot("/office")
    stderr = "fareboard: the folder would be replaced, but it also holds notes.txt\n"
    expect build("/office/fares") == CommandResult { exit_code: 3, stderr }
    expect snapshot("/office") == before
  })
}

test "the line's own file is never replaced" with scenarios {
  with_tool(() => {
    write_file("out/report.txt", example)
    expect run_command("build out/report.txt out").exit_code == 3
    expect read_file("out/report.txt") == example
    expect run_command("build line.json line.json").exit_code == 3
    expect read_file("line.json") == example
  })
}

test "a folder that's shared with another group is refused, with a reason" with scenarios {
  with_tool(() => {
    make_old_folder("/office/fares", is_empty: each(false, true))
    set_access("/office/fares", user: 0, group: staff, mode: each(0o775, 0o750, 0o770, 0o2775))
    before = snapshot("/office")
    stderr = "fareboard: can't write the folder: access is denied. {advice}\n"
    expect build("/office/fares") == CommandResult { exit_code: 3, stderr }
    expect snapshot("/office") == before
  })
}

test "whoever may use a folder, it's either rebuilt, or left as it was with advice" (
  is_ours: Bool,
  is_shared: Bool,
  mode: Mode,
  is_empty: Bool,
  is_root: Bool,
  can_swap: Bool,
) with scenarios {
  with_tool(() => {
    main_host().edit_disk((edit disk) => { disk.supports_swaps = can_swap })
    make_old_folder("/office/fares", is_empty)
    set_access(
      "/office/fares",
      if is_ours { 0 } else { colleague },
      if is_shared { staff } else { 0 },
      mode,
    )
    set_root_rights(true)
    before = snapshot("/office")
    set_root_rights(is_root)
    result = build("/office/fares")
    set_root_rights(true)
    if result.exit_code == 0 {
      expect is_ours and read_file("/office/fares/report.txt") == result.stdout
    } else {
      expect result.exit_code == 3 and result.stderr.ends_with(". {advice}\n")
      expect snapshot("/office") == before
    }
  })
}

test "the owner can rebuild a shared folder under a setgid parent of that group" with scenarios {
  with_tool(() => {
    make_old_folder("/office/fares", is_empty: false)
    set_access("/office", user: 0, group: staff, mode: 0o2775)
    set_access("/office/fares", user: 0, group: staff, mode: each(0o775, 0o750, 0o770, 0o2775))
    result = build("/office/fares")
    expect result.exit_code == 0 and read_file("/office/fares/report.txt") == result.stdout
  })
}

test "a new folder that's denied isn't blamed on a group" with scenarios {
  with_tool(() => {
    make_old_folder("/office", is_empty: true)
    set_access("/office", user: 0, group: 0, mode: 0o555)
    set_root_rights(false)
    stderr = "fareboard: can't write the folder: access is denied\n"
    expect build("/office/fares") == CommandResult { exit_code: 3, stderr }
  })
}

test "however the current folder is named, it's left as it was, with one reason" with scenarios {
  with_old_current_folder(is_empty: each(false, true), scene: () => {
    route = each(".", "../here", "/here", "/lines/../here", "../link/../here")
    before = snapshot("/here")
    stderr = "fareboard: the current folder can't be replaced. Run the command from outside it\n"
    expect build_from_here(route + each("", "/", "/.", "//./"))
      == CommandResult { exit_code: 3, stderr }
    expect build_from_here(each("/link/.", "/link/./.")) == CommandResult { exit_code: 3, stderr }
    expect snapshot("/here") == before
  })
}

test "other files in the current folder, or a link to it, keep their own messages" with scenarios {
  with_old_current_folder(is_empty: false, scene: () => {
    link = each("/link", "/link/", "/link/./", "/link/.//./")
    expect build_from_here(link).stderr
      .ends_with("it's a link, and only a folder can be replaced\n")
    write_file("/here/notes.txt", "mine")
    stderr = "fareboard: the folder would be replaced, but it also holds notes.txt\n"
    expect build_from_here(each(".", "../here")) == CommandResult { exit_code: 3, stderr }
  })
}

test "another folder is rebuilt even if the current one can't be looked at" with scenarios {
  with_old_current_folder(is_empty: true, scene: () => {
    make_old_folder("/office/fares", is_empty: false)
    set_access("/here", user: 0, group: 0, mode: 0)
    set_root_rights(false)
    expect build_from_here("/office/fares").exit_code == 0
  })
}
