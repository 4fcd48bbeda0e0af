// The command: reads the two tables, and prints or saves the result.
import cli
import io
import system
import ./command_line { Options }
import ./listing
import ./panels { References, Settings }
import ./plot
import ./survey { Survey }
import ./tables
import ./totals
import ./user_files { standard_error, standard_output }

fn main() -> u8 {
  options = cli.read<Options>("rama") catch e { return cli.report(e) }
  if user_files.would_messages_reach_an_input(options) {
    return 2  // Even the reason would damage the input.
  }

  run(options) catch failure {
    return match failure {
      :bad_table(message) => report_error(1, message)
      :bad_file(message) => report_error(2, message)
      :write_failed(message) => report_error(3, message)
    }
  }

  0
}

// Prints the message on standard error, with any control characters escaped, and returns the code.
fn report_error(exit_code: u8, message: Str) -> u8 {
  io.report(exit_code, "rama: {system.unquoted_line(message)}")
}

fn run(options: Options) {
  // Both inputs are read before anything is saved, since it's the files that have been read that
  // are proved never to be overwritten.
  claim before io.save_or_print(_, _) {
    io.read_text(options.model.path(), _) returned _
      and io.read_text(options.references.path(), _) returned _
  }

  // Each table is parsed from the whole of its own file.
  claim before tables.read_model(text) { io.read_text(options.model.path(), _) returned text }
  claim before tables.read_references(text) {
    io.read_text(options.references.path(), _) returned text
  }

  claim before tables.read_class_references(text) {
    io.read_text(options.references.path(), _) returned text
  }

  // The survey gets the tables as they were read, and the settings that were asked for.
  claim before Survey.new(residues, given, chosen) {
    (any tables.read_model(_) returned found { identical(found, residues) })
      and match given {
        :pooled(pairs) => not options.classes and tables.read_references(_) returned pairs
        :by_class(rows) => options.classes and tables.read_class_references(_) returned rows
      }
      and chosen.shares == options.shares.list
      and chosen.bins == options.bins
      and identical(chosen.smoothing, options.smoothing)
  }

  // The picture or the listing is made from that survey, and there's no success without a write to
  // the chosen output.
  claim before plot.to_svg(drawn, _) {
    any Survey.new returned made { identical(made, drawn) }
  }

  claim before listing.to_csv(listed) {
    any Survey.new returned made { identical(made, listed) }
  }

  claim if succeeds { io.save_or_print(options.out?.path(), _) returned _ }
  claim if succeeds and options.with_csv { io.save returned _ }

  // Nothing is written but that output and, only if it's asked for, one listing of the same survey.
  claim before io.save_or_print(out, _) { identical(out, options.out?.path()) }
  claim if not options.with_csv { io.save never called }
  claim io.save.calls.size <= 1 and Survey.new.calls.size <= 1
  claim before io.save(_, contents, _) {
    any listing.to_csv returned listed { listed.bytes == contents }
  }

  // That listing goes beside a picture that's been saved, and never on top of it.
  claim before io.save(saved, _, _) {
    options.out is some(picture)
      and user_files.listing_beside(picture) returned saved
      and io.save_or_print returned _
      and after io.save_or_print returned _ {
        io.is_same_file(saved, picture.path()) returned false
      }
  }

  // A file is only blamed if it's an input that couldn't be read or would be overwritten, or if
  // it's one that the listing mustn't replace.
  claim if fails :bad_file(_) {
    io.read_text failed
      or io.is_same_file returned true
      or (options.with_csv and user_files.may_hold_other_work returned true)
  }

  model = user_files.read_table(options.model, tables.read_model)
  references = user_files.read_table(options.references, text => {
    if options.classes {
      References.by_class(tables.read_class_references(text))
    } else {
      References.pooled(tables.read_references(text))
    }
  })

  user_files.check_outputs(options)

  settings = Settings {
    shares: options.shares.list,
    bins: options.bins,
    smoothing: options.smoothing,
  }

  result = Survey(model, references, settings)
  title = options.title else "Ramachandran plot"
  output = if options.csv { listing.to_csv(result) } else { plot.to_svg(result, title) }
  user_files.save_or_print(output, options)
  if options.with_csv and options.out is some(out) {
    user_files.save_listing(listing.to_csv(result), out, options)
  }

  io.print_error(result.summary())
  for line in totals.lines(result) + result.warning_lines() { io.print_error(line) }
}

// The claims from here on are about the whole program, so they have to be in this file. The code
// that keeps them is in user_files.stet.

// An input is never overwritten: nothing is saved until it's known not to be a file that was read.
claim before io.save_or_print(out, _) {
  if out is some(saved) {
    every io.read_text(input, _) returned _ { io.is_same_file(saved, input) returned false }
  }
}

claim before io.save(saved, _, _) {
  every io.read_text(input, _) returned _ { io.is_same_file(saved, input) returned false }
}

// Nor is anything printed into one. If the system says that standard output is a file, it has to
// say that it's no input too.
claim before io.save_or_print(out, _) {
  if out is none { io.stat(standard_output) called }
}

claim before io.save_or_print(out, _) {
  if out is none and last io.stat(standard_output) returned some(io.Stat { kind: :file, .. }) {
    every io.read_text(input, _) returned _ {
      io.is_same_file(standard_output, input) returned false
    }
  }
}

// Whether the system has said that standard error is no regular file, or isn't this one, or it has
// been asked and won't say.
spec fn is_clear_of_messages(input: Path) -> Bool {
  (any io.stat(stream) returned found {
    stream == standard_error and found is not some(io.Stat { kind: :file, .. })
  })
    or io.is_same_file(standard_error, input) returned false
    or io.stat(standard_error) failed
    or io.is_same_file(standard_error, input) failed
}

spec fn are_inputs_clear_of_messages() -> Bool {
  any cli.read<Options>(_, _, _, _, _) returned options {
    is_clear_of_messages(options.model.path()) and is_clear_of_messages(options.references.path())
  }
}

// No message is added to an input, apart from one about a wrong option.
claim before io.print_error(_) { are_inputs_clear_of_messages() }
claim before io.report(_, _) { are_inputs_clear_of_messages() }
claim never uses Stderr except [io.print_error, io.report, cli.report]
claim never uses Log except [io.print_error, io.report, cli.report]

// Nor is anything printed or saved in a run whose messages would be.
claim before io.save_or_print(_, _) { are_inputs_clear_of_messages() }

// The listing is only saved where the system has just said that there's no regular file, or over
// one that was then read and found to be an earlier result.
claim before io.save(saved, _, _) {
  last io.stat(saved) returned found
    and (found is not some(io.Stat { kind: :file, .. })
      or last user_files.is_earlier_result(saved) returned true)
}

claim never uses files except [
  io.read_text,
  io.stat,
  io.is_same_file,
  user_files.is_earlier_result,
  io.save_or_print,
  io.save,
]
