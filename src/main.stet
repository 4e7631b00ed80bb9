// explain-ids --tables DIR [--only TABLES] [FILE]
// explain-ids --strip [FILE]
import cli
import io
import system
import ./chains
import ./explain
import ./notes
import ./tables

// Adds readable names beside the IDs in a text.
data Options {
  file: cli.FileOrDash?,    // the text to read, or standard input if there's none
  tables: cli.File?,        // the folder of .csv and .tsv tables, labels.txt and columns.txt
  depth: chains.Depth = 4,  // how many links in a row to show
  only: Text?,              // give notes only to the IDs of these tables, as in accounts,jobs
  no_guesses: Bool,         // leave a number alone if nothing on its line says what it is
  strip: Bool,              // remove the annotations, and print the original text
} where strip or tables is not none, "give --tables DIR, or --strip"

Options is cli.Cli {
  file as "FILE", tables as "-t --tables DIR", depth as "-d --depth N", only as "--only TABLES"
}

// The ways that a run can fail. Each one holds the message for the user.
type Failure = bad_tables(Text) | bad_choice(Text) | write_failed(Text) | output_closed

fn write(output: [u8]) {
  io.write_stdout(output) catch e {
    if e.reason is :closed { fail Failure.output_closed }
    fail Failure.write_failed("the output is incomplete: {e.unquoted()}")
  }
}

// Prints each line as `convert` changes it. Lines keep their endings, and all that have arrived are
// written before the next read, so that a live log isn't held back.
fn filter_lines(file: Path?, convert: fn([u8]) -> List<u8>) {
  var input = io.reader_or_stdin(file), pending = List<u8>()
  while input.next() is some(chunk) {
    last_newline = chunk.find_last('\n') else {
      pending.extend(chunk)
      continue
    }

    pending.extend(chunk[..last_newline + 1])
    write(pending.split_inclusive('\n').flat_map(line => convert(line)))
    pending = copy chunk[last_newline + 1..]
  }

  write(convert(pending))
}

fn load_tables(folder: Path) -> tables.Tables {
  var files = List<tables.SourceFile>()
  for name in io.list_names(folder) {
    if tables.is_table_file(name) or name == tables.labels_file or name == tables.columns_file {
      files.push(tables.SourceFile { name, text: io.read_text("{folder}/{name}") })
    }
  }

  if not files.any(file => tables.is_table_file(file.name)) {
    fail Failure.bad_tables("the folder of tables has no .csv or .tsv file")
  }

  tables.load(files) catch e { fail Failure.bad_tables(e.text()) }
}

// Reads the value of --only, such as "accounts, jobs".
fn chosen_tables(loaded: tables.Tables, names: Str) -> Set<Size> {
  var chosen = Set<Size>()
  for name in names.split(',') {
    if name.is_blank() { fail Failure.bad_choice("a table's name is missing") }
    position = loaded.labels.table_named(name)
      else fail Failure.bad_choice("there's no table called '{name.trim()}'")
    chosen.add(position)
  }

  chosen
}

fn run(options: Options) {
  file = options.file?.path()
  if options.tables is some(folder) and not options.strip {
    loaded = load_tables(folder.path())
    only = options.only.map(names => chosen_tables(loaded, names))
    style = explain.Style { depth: options.depth, shows_guesses: not options.no_guesses, only }
    filter_lines(file, line => explain.annotate(loaded, style, line))
  } else {
    filter_lines(file, notes.strip)
  }
}

fn report_error(exit_code: u8, message: Str) -> u8 {
  io.report(exit_code, "explain-ids: {system.unquoted_line(message)}")
}

fn main() -> u8 {
  options = cli.read<Options>("explain-ids") catch e { return cli.report(e) }
  run(options) catch e {
    return match e {
      io.Error(unreadable) => report_error(2, unreadable.unquoted())
      Failure(:bad_tables(message)) => report_error(2, message)
      Failure(:bad_choice(message)) => report_error(2, "--only: {message}")
      Failure(:write_failed(message)) => report_error(3, message)
      Failure(:output_closed) => 141  // As if by SIGPIPE, and as quietly.
    }
  }

  0
}
