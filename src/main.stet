// The quakecard command, which reads a folder of records and prints what the library makes of them.
import cli
import io
import json
import system
import ./assessment { Assessment }
import ./criteria { Criteria, Intensity }
import ./records { Records, city_key }
import ./reports
import ./review { Review }
import ./sheets { Sheet }

// Judges past earthquake warnings, city by city.
type Command =
  | report(folder: cli.File)  // grade every city for every earthquake
  | explain(folder: cli.File, city: Text)  // compare each revision with one city's shaking
  | what_if(folder: cli.File, thresholds: Thresholds)  // try other alert thresholds
  | verdict(folder: cli.File, thresholds: List<Intensity>)  // judge the network against its targets

type Thresholds = List<Intensity> where it.size > 0

Command is cli.Cli

data BadInput { message: Text }

fn read_text(path: Path) -> Text {
  io.read_text(path) catch e { fail BadInput { message: "{e.unquoted()}" } }
}

fn load(folder: Path) -> Review {
  settings = read_text("{folder}/criteria.json")
  criteria = json.decode_strict<Criteria>(settings) catch e {
    fail BadInput { message: "criteria.json: {e}" }
  }

  var records = Records.new()
  for sheet in Sheet.all {
    text = read_text("{folder}/{sheet.name}.csv")
    sheets.add(edit records, sheet, text) catch e {
      fail BadInput { message: "{sheet.name}.csv: {e}" }
    }
  }

  Review(records, criteria)
}

fn run(command: Command) -> Text {
  match command {
    :report(folder) => reports.report(load(folder.path()))
    :explain(folder, name) => {
      review = load(folder.path())
      city = city_key(name)
      if not review.cities.has(city) { fail BadInput { message: "{name} isn't in cities.csv" } }
      reports.explain(review, city)
    }
    :what_if(folder, thresholds) => {
      review = load(folder.path())
      thresholds.map(threshold => reports.what_if(review, threshold)).join("\n")
    }
    :verdict(folder, thresholds) => {
      review = load(folder.path())
      targets = review.criteria.targets() catch e {
        fail BadInput { message: "criteria.json: verdict needs {e.names.join(" and ")}" }
      }

      assessment = Assessment(review, targets, thresholds) catch _ {
        fail BadInput {
          message: "nothing to judge: no city has an earthquake or an unmatched warning",
        }
      }

      reports.verdict(assessment)
    }
  }
}

fn main() -> u8 {
  command = cli.read<Command>("quakecard") catch e { return cli.report(e) }
  output = run(command) catch e {
    return io.report(2, "quakecard: {system.unquoted_line(e.message)}")
  }

  io.with_stdout(print => print(output)) catch e {
    return io.report(3, "quakecard: the output is incomplete: {e}")
  }

  0
}
