// Helpers that run the real main on a simulated machine.
import server/scenarios { CommandResult, run_command }
import ../main
import ../picture { Picture }
import ./fixtures { crambin, crambin_references }

// Runs the scene on a machine that has just these files.
pub fn with_files(files: [(Str, [u8])], scene: fn()) {
  scenarios.run(main.main, autostart: false, files: files, scene)
}

// The inputs are the files "model" and "refs".
pub fn with_inputs(model: Str, references: Str, scene: fn()) {
  with_files([("model", model), ("refs", references)], scene)
}

pub fn with_crambin(scene: fn()) { with_inputs(crambin, crambin_references, scene) }

// With these options, each reference counts only in its own cell, so verdicts can be found by hand.
pub fn unsmoothed(bins: Int, shares: Str) -> Text {
  "--smoothing 0 --bins {bins} --shares {shares}"
}

// Makes the listing and then the picture, and returns the first run. Both have to succeed with the
// same messages, and the picture has to show them all in order, with the warnings below the plot.
pub fn list_and_draw(options: Str) -> CommandResult {
  listed = run_command("model refs --csv {options}")
  drawn = run_command("model refs {options}")
  expect listed.exit_code == 0 and drawn.exit_code == 0 and drawn.stderr == listed.stderr

  seen = Picture(drawn.stdout)
  notes = seen.tags.filter(tag => tag.get("class") == "note" and tag.group is "" | "lists")
  expect notes.map(note => "{note.text}\n").join("") == listed.stderr
  expect seen.warnings() == notes.filter(note => note.text.starts_with("Warning"))
  listed
}
