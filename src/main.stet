// dewater FOLDER [--history FILE]
//
// Reads the project in the folder, plans its pumps and prints the forecast.
import cli
import io
import system
import ./balance { Unbalanced }
import ./forecast { Forecast }
import ./history { history }
import ./loading
import ./project { Project }
import ./project_file { Mistake }
import ./report { report }
import ./simulation { Stalled }

// Plans the pumps that keep an open pit dry, and forecasts the fall at neighbors' wells. FOLDER
// holds project.json and the grid files that it names. Exits with 1 if a stage is wet.
data Options {
  folder: cli.File,
  history: cli.File?,  // also save each date's well levels and pump rates, as CSV
}

Options is cli.Cli { folder as "FOLDER", history as "--history FILE" }

table Exit    | code: u8 {
  dry         | 0
  wet         | 1
  bad_input   | 2
  output_lost | 3
  unsolved    | 4
}

data Failure { exit: Exit, message: Text }

fn read_input(path: Path, options: Options) -> Text {
  if options.history is some(output) and io.is_same_file(path, output.path()) {
    fail Failure { exit: :bad_input, message: "--history names one of the project's own files" }
  }

  io.read_text(path)
}

fn read_project(options: Options) -> Project {
  folder = options.folder.path()
  file = project_file.parse(read_input("{folder}/project.json", options))
  loading.load(file, name => {
    path = folder.resolve_inside(name) catch _ {
      fail Mistake { message: "{name} isn't a file in the project's folder" }
    }

    read_input(path, options)
  })
}

fn run(options: Options) -> Exit {
  // The exit code is 0 just if every stage is dry.
  claim if succeeds {
    any report(project, forecast) returned _ {
      (result.code == 0) == every stage in project.stages { forecast.dries(project, stage) }
    }
  }

  // A run that's cut short can't pass for a verdict.
  claim if fails failure { failure.exit.code >= 2 }

  project = read_project(options) catch e {
    message = match e {
      Mistake(mistake) => "project.json: {mistake.message}"
      io.Error(error) => "{error}"
      Failure(failure) => fail failure
    }

    fail Failure { exit: :bad_input, message }
  }

  forecast = Forecast(project) catch e {
    message = match e {
      Stalled(stall) =>
        "no levels were found for the step from {stall.date}; try a smaller step_days"
      Unbalanced(gap) =>
        "the water balance is out by {gap.mismatch} m3, and may be by {gap.tolerance}"
    }

    fail Failure { exit: :unsolved, message }
  }

  io.with_stdout(print => print(report(project, forecast))) catch e {
    fail Failure { exit: :output_lost, message: "the report is incomplete: {e}" }
  }

  if options.history is some(file) {
    io.save_or_print(file.path(), add => add(history(project, forecast))) catch e {
      fail Failure { exit: :output_lost, message: "the history wasn't saved: {e}" }
    }
  }

  if forecast.wet_stages() == 0 { :dry } else { :wet }
}

fn main() -> u8 {
  claim every run(_) returned exit { result == exit.code }
  claim every run(_) failed _ { result >= 2 }

  options = cli.read<Options>("dewater") catch e { return cli.report(e) }
  exit = run(options) catch failure {
    return io.report(failure.exit.code, "dewater: {system.unquoted_line(failure.message)}")
  }

  exit.code
}
