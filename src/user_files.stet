// Reads the inputs and saves the results, without harm to any file that the user would miss. A
// table is one of the two inputs, and the listing is the result that's written as CSV.
import cli
import io
import ./command_line { Options }
import ./listing
import ./tables

pub const standard_output: Path = "/dev/stdout"
pub const standard_error: Path = "/dev/stderr"

// Each case holds the message for the user.
pub type Failure = bad_table(Text) | bad_file(Text) | write_failed(Text)

pub fn read_table<T: Owned>(file: cli.File, parse: fn(Str) -> T fails tables.BadTable) -> T {
  text = io.read_text(file.path()) catch e { fail Failure.bad_file(e.unquoted()) }
  parse(text) catch e {
    fail Failure.bad_table("{file.text()}:{e.line}: {e.problem}")
  }
}

// A terminal may well be an input too, so only a regular file counts. If the system won't say, the
// stream is still printed to.
fn is_sent_to_a_file(stream: Path) -> Bool {
  found = io.stat(stream) catch _ { return false }
  found is some(io.Stat { kind: :file, .. })
}

// An input that can't be looked at is left to be reported when it's read.
fn is_standard_error(input: cli.File) -> Bool {
  io.is_same_file(standard_error, input.path()) catch _ { false }
}

pub fn would_messages_reach_an_input(options: Options) -> Bool {
  is_sent_to_a_file(standard_error)
    and (is_standard_error(options.model) or is_standard_error(options.references))
}

// An output that can't be looked at counts as one that can't be written.
fn are_one_file(out: Path, other: Path) -> Bool {
  io.is_same_file(out, other) catch e { fail Failure.write_failed(e.unquoted()) }
}

fn refuse_if_input(out: Path, name: Str, options: Options) {
  if are_one_file(out, options.model.path()) or are_one_file(out, options.references.path()) {
    fail Failure.bad_file("{name} is one of the input files")
  }
}

// An empty file counts as an earlier result, and one that can't be read doesn't.
fn is_earlier_result(path: Path) -> Bool {
  claim never uses files except [files.read]
  claim every contents: List<u8> {
    if result and io.holds(path.display(), contents) {
      contents.is_empty() or listing.starts_with_header(contents)
    }
  }

  var start = List.filled(listing.max_header_bytes, u8(0))
  size = io.open(path).read_at(0, edit start) catch _ { return false }
  size == 0 or listing.starts_with_header(start[..size])
}

// A file that isn't a known input may still be the user's only copy of a model, since a pipe
// doesn't say where it came from. A folder or a pipe is left for io.save to refuse, as a read could
// wait.
fn may_hold_other_work(path: Path) -> Bool {
  found = io.stat(path) catch e {
    if e.reason is :denied { return true }
    fail Failure.write_failed(e.unquoted())
  }

  found is some(io.Stat { kind: :file, .. }) and not is_earlier_result(path)
}

// Changes a final .svg, in any letter case, to .csv, and adds .csv to any other name.
fn listing_beside(picture: cli.File) -> Path {
  given = picture.setting()
  lowered = given.path_text().lower_ascii()
  if not lowered.ends_with(".svg") { return "{given}.csv" }

  // To with_extension, a dot that begins a name doesn't begin an extension.
  if lowered == ".svg" or lowered.ends_with("/.svg") { return "{given.parent_folder()}/.csv" }
  renamed = given.with_extension("csv") else panic("a path that ends in .svg ends in a name")
  "{renamed}"
}

// This is asked before the picture is saved, so that a refusal saves neither file. It's asked again
// afterward, since a file may have appeared, and a link only leads to the picture once that exists.
fn check_listing_path(path: Path, options: Options, saved_picture: Path?) {
  refuse_if_input(path, path.display(), options) catch :write_failed(message) {
    // The first look goes on, since a file that can't be read has to be refused below.
    if saved_picture is not none { fail Failure.write_failed(message) }
  }

  if saved_picture is some(picture) and are_one_file(path, picture) {
    fail Failure.write_failed("{path.display()} is the same file as the picture")
  }

  if may_hold_other_work(path) {
    fail Failure.bad_file("{path.display()} isn't an earlier result, so it won't be replaced")
  }
}

// Fails if a result would land on a file that has to be kept. Call it before anything is saved.
pub fn check_outputs(options: Options) {
  if options.out is some(out) {
    refuse_if_input(out.path(), "--out", options)
    if options.with_csv {
      // A path that can't be looked at doesn't cost the picture. save_listing will report it.
      path = listing_beside(out)
      check_listing_path(path, options, saved_picture: none) catch :write_failed(_) {}
    }
  } else if is_sent_to_a_file(standard_output) {
    refuse_if_input(standard_output, "standard output", options)
  }
}

pub fn save_or_print(text: Str, options: Options) {
  io.save_or_print(options.out?.path(), add => add(text)) catch e {
    fail Failure.write_failed(e.unquoted())
  }
}

// The picture has to be saved by now.
pub fn save_listing(text: Str, picture: cli.File, options: Options) {
  path = listing_beside(picture)
  check_listing_path(path, options, saved_picture: picture.path())
  io.save(path, text) catch e { fail Failure.write_failed(e.unquoted()) }
}
