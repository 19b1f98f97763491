// The command that drives the library. It's the only module that reads or prints.
import cli
import io
import json
import system
import ./docket { Docket }
import ./report
import ./worksheet

// Prints the worksheet of credit for days served, from a docket in JSON.
data Options {
  docket: cli.FileOrDash,
  json: Bool,  // print the worksheet as JSON, with an entry for each date
}

Options is cli.Cli { docket as "DOCKET" }

const refused_docket: u8 = 1
const unreadable_input: u8 = 2
const lost_output: u8 = 3

fn main() -> u8 {
  options = cli.read<Options>("credit") catch e { return cli.report(e) }
  source = io.reader_or_stdin(options.docket.path()).read_all() catch e {
    return complain(unreadable_input, "{e}")
  }

  output = worksheet_for(source, options.json) catch e { return complain(refused_docket, "{e}") }
  io.write_stdout(output) catch e {
    return complain(lost_output, "the output is incomplete: {e}")
  }

  0
}

fn worksheet_for(source: [u8], as_json: Bool) -> Text {
  entered = Docket.read(source)
  sheet = worksheet.prepare(entered)
  if as_json { json.encode(sheet) + "\n" } else { report.text(entered, sheet) }
}

fn complain(exit_code: u8, message: Str) -> u8 {
  io.report(exit_code, "credit: {system.unquoted_line(message)}")
}
