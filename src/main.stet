// fareboard check LINE
// fareboard build LINE FOLDER
// fareboard fit LINE
//
// Only this module and ./output touch files. The others take values and return text.
import cli
import io
import system
import ./agreement  // It has no code, but is proved as part of the program.
import ./board { board_csv }
import ./cards { cards_html }
import ./fit { propose_groups }
import ./line { Line }
import ./line_file
import ./output { Document }
import ./plan { Plan, is_plan_for, make_plan }
import ./posters { posters_html }
import ./report { groups_field, journey_count, report }

// The folder is only ever changed by `output.save`, which replaces it whole, and only through
// `save`, which requires a complete plan.
claim never uses files except [files.read, output.save]
claim never uses output.save except [save]

// Makes the fare boards, posters and driver's cards for a numbered-ticket railway.
data Options { command: Command }

type Command =
  | check(line: cli.File)  // print the slip numbers, and any fares that need attention
  | build(line: cli.File, folder: cli.File)  // also write the board, posters and cards to FOLDER
  | fit(line: cli.File)  // propose fare groups with which every service fits the board

Options is cli.Cli { command as "COMMAND" }

table Trouble   | exit_code: u8 {
  unusable_line | 1
  read_failed   | 2
  write_failed  | 3
}

data Failure { trouble: Trouble, message: Text }

fn read_line(file: cli.File) -> Line {
  source = io.read(file.path()) catch e { fail Failure { trouble: :read_failed, message: "{e}" } }
  line_file.parse(source) catch e { fail Failure { trouble: :unusable_line, message: e.message } }
}

fn print(text: Str) {
  io.with_stdout(add => add(text)) catch e {
    fail Failure { trouble: :write_failed, message: "the report is incomplete: {e}" }
  }
}

fn save(source: Path, folder: Path, line: Line, plan: Plan) {
  // Nothing is saved unless every service has a board, worked out from this line.
  proved require plan.boards.map(board => board.service) == line.services
  proved require is_plan_for(plan, line)

  documents = [
    Document { name: "board.csv", contents: board_csv(line, plan.boards) },
    Document { name: "posters.html", contents: posters_html(line, plan.boards) },
    Document { name: "driver-cards.html", contents: cards_html(line, plan.boards) },
    Document { name: "report.txt", contents: report(line, plan) },
  ]
  output.save(folder, documents, source) catch refusal {
    fail Failure { trouble: :write_failed, message: refusal.message() }
  }
}

fn run(file: cli.File, folder: Path?) {
  claim if folder is none { output.save never called }

  // A run that succeeds has printed the report, and saved the files if it was asked to.
  claim if succeeds {
    print returned _ and (folder is none or output.save returned _)
  }

  line = read_line(file)
  plan = make_plan(line)

  // Saving comes first, since a reader that closes the pipe ends the program.
  if folder is some(path) and plan.misfits.is_empty() { save(file.path(), path, line, plan) }
  print(report(line, plan))
  if not plan.misfits.is_empty() {
    names = plan.misfits.map(misfit => misfit.service.name).join(", ")
    message = "the board has too few windows for {names}. Try `fareboard fit` for fare groups"
    fail Failure { trouble: :unusable_line, message }
  }
}

fn run_fit(file: cli.File) {
  claim never uses files except [files.read]
  claim if succeeds { print returned _ }

  line = read_line(file)
  proposal = propose_groups(line)
  is_unchanged = proposal.joins == line.joins
  advice = if is_unchanged { "Every service already fits." } else { groups_field(proposal) }
  print("{advice}\n\n{report(proposal, make_plan(proposal))}")
}

fn main() -> u8 {
  // No file, however damaged, makes it crash.
  claim never panics except [journey_count]
  claim output.save.calls.size <= 1

  options = cli.read<Options>("fareboard") catch e { return cli.report(e) }
  match options.command {
    :check(file) => run(file, none)
    :build(file, folder) => run(file, folder.path())
    :fit(file) => run_fit(file)
  } catch e {
    return io.report(e.trouble.exit_code, "fareboard: {system.unquoted_line(e.message)}")
  }

  0
}
