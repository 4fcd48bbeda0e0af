// The command: reads the two tables, and prints or saves the result.
import cli
import io
import system
import ./command_line { Options }
import ./listing
import ./panels { References, Settings }
import ./plot
import ./survey { Survey }
import ./tables
import ./totals

const standard_output: Path = "/dev/stdout"
const standard_error: Path = "/dev/stderr"

// An input is never overwritten: nothing is saved until it's known not to be a file that was read.
claim before io.save_or_print(out, _) {
  if out is some(saved) {
    every io.read_text(input, _) returned _ { io.is_same_file(saved, input) returned false }
  }
}

claim before io.save(saved, _, _) {
  every io.read_text(input, _) returned _ { io.is_same_file(saved, input) returned false }
}

// Nor is anything printed into one. If the system says that standard output is a file, it has to
// say that it's no input too.
claim before io.save_or_print(out, _) {
  if out is none { io.stat(standard_output) called }
}

claim before io.save_or_print(out, _) {
  if out is none and last io.stat(standard_output) returned some(io.Stat { kind: :file, .. }) {
    every io.read_text(input, _) returned _ {
      io.is_same_file(standard_output, input) returned false
    }
  }
}

// Whether the system has said that standard error is no regular file, or isn't this one, or it has
// been asked and won't say.
spec fn is_clear_of_messages(input: Path) -> Bool {
  (any io.stat(stream) returned found {
    stream == standard_error and found is not some(io.Stat { kind: :file, .. })
  })
    or io.is_same_file(standard_error, input) returned false
    or io.stat(standard_error) failed
    or io.is_same_file(standard_error, input) failed
}

spec fn are_inputs_clear_of_messages() -> Bool {
  any cli.read<Options>(_, _, _, _, _) returned options {
    is_clear_of_messages(options.model.path()) and is_clear_of_messages(options.references.path())
  }
}

// No message is added to an input, apart from one about a wrong option.
claim before io.print_error(_) { are_inputs_clear_of_messages() }
claim before io.report(_, _) { are_inputs_clear_of_messages() }
claim never uses Stderr except [io.print_error, io.report, cli.report]
claim never uses Log except [io.print_error, io.report, cli.report]

// Nor is anything printed or saved in a run whose messages would be.
claim before io.save_or_print(_, _) { are_inputs_clear_of_messages() }

// The table is only saved where the system has just said that there's no regular file, or over one
// that was then read and found to be an earlier result.
claim before io.save(saved, _, _) {
  last io.stat(saved) returned found
    and (found is not some(io.Stat { kind: :file, .. })
      or last is_earlier_result(saved) returned true)
}

claim never uses files except [
  io.read_text,
  io.stat,
  io.is_same_file,
  is_earlier_result,
  io.save_or_print,
  io.save,
]

// Each case holds the message for the user.
type Failure = bad_table(Text) | bad_file(Text) | write_failed(Text)

fn read_table<T: Owned>(path: Path, name: Str, parse: fn(Str) -> T fails tables.BadTable) -> T {
  text = io.read_text(path) catch e { fail Failure.bad_file(e.unquoted()) }
  parse(text) catch e { fail Failure.bad_table("{name}:{e.line}: {e.problem}") }
}

// A terminal may well be an input too, so only a regular file counts. If the system won't say, the
// stream is still printed to.
fn is_sent_to_a_file(stream: Path) -> Bool {
  found = io.stat(stream) catch _ { return false }
  found is some(io.Stat { kind: :file, .. })
}

// An input that can't be looked at is left to be reported when it's read.
fn gets_messages(input: cli.File) -> Bool {
  io.is_same_file(standard_error, input.path()) catch _ { false }
}

fn would_overwrite(out: Path, other: Path) -> Bool {
  io.is_same_file(out, other) catch e { fail Failure.write_failed(e.unquoted()) }
}

fn refuse_to_overwrite(out: Path, name: Str, options: Options) {
  if would_overwrite(out, options.model.path()) or would_overwrite(out, options.references.path()) {
    fail Failure.bad_file("{name} is one of the input files")
  }
}

// An empty file counts as an earlier result, and one that can't be read doesn't.
fn is_earlier_result(path: Path) -> Bool {
  claim never uses files except [files.read]
  claim every contents: List<u8> {
    if result and io.holds(path.display(), contents) {
      contents.is_empty() or listing.starts_with_header(contents)
    }
  }

  var start = List.filled(listing.max_header_bytes, u8(0))
  size = io.open(path).read_at(0, edit start) catch _ { return false }
  size == 0 or listing.starts_with_header(start[..size])
}

// A file that isn't a known input may still be the user's only copy of a model, since a pipe
// doesn't say where it came from. A folder or a pipe is left for io.save to refuse, as a read could
// wait.
fn may_replace(table: Path) -> Bool {
  found = io.stat(table) catch e {
    if e.reason is :denied { return false }
    fail Failure.write_failed(e.unquoted())
  }

  found is not some(io.Stat { kind: :file, .. }) or is_earlier_result(table)
}

fn refuse_to_replace(table: Path) {
  if not may_replace(table) {
    fail Failure.bad_file("{table.display()} isn't an earlier result, so it won't be replaced")
  }
}

// Changes a final .svg, in any letter case, to .csv, and adds .csv to any other name.
fn table_beside(picture: cli.File) -> Path {
  given = picture.setting()
  lowered = given.path_text().lower_ascii()
  if not lowered.ends_with(".svg") { return "{given}.csv" }

  // To with_extension, a dot that begins a name doesn't begin an extension.
  if lowered == ".svg" or lowered.ends_with("/.svg") { return "{given.parent_folder()}/.csv" }
  renamed = given.with_extension("csv") else panic("a path that ends in .svg ends in a name")
  "{renamed}"
}

// The picture has to be saved by now, since a link to a missing file isn't the same file as it.
fn save_table(table: Path, text: Str, picture: Path, options: Options) {
  refuse_to_overwrite(table, table.display(), options)
  if would_overwrite(table, picture) {
    fail Failure.write_failed("{table.display()} is the same file as the picture")
  }

  refuse_to_replace(table)  // A file may have appeared while the picture was being made.
  io.save(table, text) catch e { fail Failure.write_failed(e.unquoted()) }
}

fn run(options: Options) {
  // Both inputs are read before anything is saved, so the rule above covers them.
  claim before io.save_or_print(_, _) {
    io.read_text(options.model.path(), _) returned _
      and io.read_text(options.references.path(), _) returned _
  }

  // Each table is parsed from the whole of its own file.
  claim before tables.read_model(text) { io.read_text(options.model.path(), _) returned text }
  claim before tables.read_references(text) {
    io.read_text(options.references.path(), _) returned text
  }

  claim before tables.read_class_references(text) {
    io.read_text(options.references.path(), _) returned text
  }

  // The survey gets the tables as they were read, and the settings that were asked for.
  claim before Survey.new(residues, given, chosen) {
    (any tables.read_model(_) returned found { identical(found, residues) })
      and match given {
        :pooled(pairs) => not options.classes and tables.read_references(_) returned pairs
        :by_class(rows) => options.classes and tables.read_class_references(_) returned rows
      }
      and chosen.shares == options.shares.list
      and chosen.bins == options.bins
      and identical(chosen.smoothing, options.smoothing)
  }

  // The picture or the table is made from that survey, and there's no success without a write to
  // the chosen output.
  claim before plot.to_svg(drawn, _) {
    any Survey.new returned made { identical(made, drawn) }
  }

  claim before listing.to_csv(listed) {
    any Survey.new returned made { identical(made, listed) }
  }

  claim if succeeds { io.save_or_print(options.out?.path(), _) returned _ }
  claim if succeeds and options.with_csv { io.save returned _ }

  // Nothing is written but that output and, only if it's asked for, one table from the same survey.
  claim before io.save_or_print(out, _) { identical(out, options.out?.path()) }
  claim if not options.with_csv { io.save never called }
  claim io.save.calls.size <= 1 and Survey.new.calls.size <= 1
  claim before io.save(_, contents, _) {
    any listing.to_csv returned listed { listed.bytes == contents }
  }

  // That table goes beside a picture that's been saved, and never on top of it.
  claim before io.save(saved, _, _) {
    options.out is some(picture)
      and table_beside(picture) returned saved
      and io.save_or_print returned _
      and after io.save_or_print returned _ {
        io.is_same_file(saved, picture.path()) returned false
      }
  }

  // A file is only blamed if it's an input that couldn't be read or would be overwritten, or if
  // it's one that the table mustn't replace.
  claim if fails :bad_file(_) {
    io.read_text failed
      or io.is_same_file returned true
      or (options.with_csv and may_replace returned false)
  }

  model = read_table(options.model.path(), options.model.text(), tables.read_model)
  references = read_table(options.references.path(), options.references.text(), text => {
    if options.classes {
      References.by_class(tables.read_class_references(text))
    } else {
      References.pooled(tables.read_references(text))
    }
  })

  if options.out is some(out) {
    refuse_to_overwrite(out.path(), "--out", options)
    if options.with_csv {
      // A table that can't be looked at doesn't cost the picture. save_table will report it.
      table = table_beside(out)
      refuse_to_overwrite(table, table.display(), options) catch :write_failed(_) {}
      refuse_to_replace(table) catch :write_failed(_) {}
    }
  } else if is_sent_to_a_file(standard_output) {
    refuse_to_overwrite(standard_output, "standard output", options)
  }

  settings = Settings {
    shares: options.shares.list,
    bins: options.bins,
    smoothing: options.smoothing,
  }

  result = Survey(model, references, settings)
  title = options.title else "Ramachandran plot"
  output = if options.csv { listing.to_csv(result) } else { plot.to_svg(result, title) }
  io.save_or_print(options.out?.path(), add => add(output)) catch e {
    fail Failure.write_failed(e.unquoted())
  }

  if options.with_csv and options.out is some(out) {
    save_table(table_beside(out), listing.to_csv(result), out.path(), options)
  }

  io.print_error(result.summary())
  for line in totals.lines(result) + result.warning_lines() { io.print_error(line) }
}

// Prints the message on standard error, with any control characters escaped, and returns the code.
fn report_error(exit_code: u8, message: Str) -> u8 {
  io.report(exit_code, "rama: {system.unquoted_line(message)}")
}

fn main() -> u8 {
  options = cli.read<Options>("rama") catch e { return cli.report(e) }
  if is_sent_to_a_file(standard_error)
      and (gets_messages(options.model) or gets_messages(options.references)) {
    return 2  // Even the reason would damage the input.
  }

  run(options) catch failure {
    return match failure {
      :bad_table(message) => report_error(1, message)
      :bad_file(message) => report_error(2, message)
      :write_failed(message) => report_error(3, message)
    }
  }

  0
}
