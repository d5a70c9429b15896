// unspill: lifts an accidentally unpacked bundle out of the folder that it spilled into.
import cli
import io
import system
import zone { Zone }
import ./paths
import ./report
import ./scanning
import ./survey { Question, Refusal, Survey }

// Lifts an accidentally unpacked or copied bundle out of the folder that it spilled into.
type Command =
  | show(stray: cli.File, Search)  // list what came with this stray file, and change nothing

Command is cli.Cli

type Gap = Duration where it >= 0s, "can't be negative"

data Search {
  folder: cli.File?,  // the folder that it spilled into
  gap: Gap = 1s,      // the longest pause within the spill
  all: Bool,          // list every file
}

Search is cli.Cli { folder as "--in FOLDER" }

// The command can't go on, for the reason given.
data Stopped { message: Text }

fn investigate(stray: cli.File, search: Search) -> Survey {
  // Only the stray's folder is resolved, so that a link isn't taken for the file that it leads to.
  folder = scanning.resolve("{stray.setting().parent_folder()}")
  question = Question {
    stray: "{folder}/{paths.name(stray.text())}",
    folder: if search.folder is some(given) { scanning.resolve(given.path()) } else { none },
    gap: search.gap,
  }

  found = survey.survey(question) catch Refusal(refusal) {
    fail Stopped { message: "{stray.text()} {refusal.message}" }
  }

  local = zone.local(system.time_zone()) catch _ { Zone.new_utc() }
  io.write_stdout(report.describe(found, local, search.all))
  found
}

fn run(command: Command) -> u8 {
  match command {
    :show(stray, search) => _ = investigate(stray, search)
  }

  0
}

fn main() -> u8 {
  command = cli.read<Command>("unspill") catch e { return cli.report(e) }
  run(command) catch e {
    message = match e {
      Stopped(stopped) => stopped.message
      io.Error(failure) => failure.unquoted()
    }

    io.report(2, "unspill: {system.unquoted_line(message)}")
  }
}
