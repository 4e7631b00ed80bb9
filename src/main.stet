// explain-ids --strip [FILE]
import cli
import io
import system
import ./notes

// Adds readable names beside the IDs in a text.
data Options {
  file: cli.FileOrDash?,  // the text to read, or standard input if there's none
  strip: Bool,            // remove the annotations, and print the original text
} where strip, "give --strip"

Options is cli.Cli { file as "FILE" }

// The ways that a run can fail. Each one holds the message for the user.
type Failure = bad_input(Text) | write_failed(Text) | output_closed

fn write(output: [u8]) {
  io.write_stdout(output) catch e {
    if e.reason is :closed { fail Failure.output_closed }
    fail Failure.write_failed("the output is incomplete: {e.unquoted()}")
  }
}

// Prints each line as `convert` changes it. Lines keep their endings, and all that have arrived are
// written before the next read, so that a live log isn't held back.
fn filter_lines(file: Path?, convert: fn([u8]) -> List<u8>) {
  var input = io.reader_or_stdin(file), pending = List<u8>()
  while input.next() is some(chunk) {
    last_newline = chunk.find_last('\n') else {
      pending.extend(chunk)
      continue
    }

    pending.extend(chunk[..last_newline + 1])
    write(pending.split_inclusive('\n').flat_map(line => convert(line)))
    pending = copy chunk[last_newline + 1..]
  }

  write(convert(pending))
}

fn run(options: Options) {
  file = options.file?.path()
  filter_lines(file, notes.strip) catch io.Error(e) { fail Failure.bad_input(e.unquoted()) }
}

fn report_error(exit_code: u8, message: Str) -> u8 {
  io.report(exit_code, "explain-ids: {system.unquoted_line(message)}")
}

fn main() -> u8 {
  options = cli.read<Options>("explain-ids") catch e { return cli.report(e) }
  run(options) catch failure {
    return match failure {
      :bad_input(message) => report_error(2, message)
      :write_failed(message) => report_error(3, message)
      :output_closed => 141  // As if by SIGPIPE, and as quietly.
    }
  }

  0
}
