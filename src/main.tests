// The command's main job, its options and its exit codes. Its other tests are in command/.
import server/scenarios { CommandResult, read_file, run_command, write_file }
import ./command/fixtures { crambin_listing, crambin_messages }
import ./command/scenes { with_crambin, with_inputs }

// This made-up model has every fault that a single chain can. Its picture was checked by eye in
// a browser, which covers what the other tests can't see, such as styles and the size of the page.
// If you mean to change the picture, make it again with the same options, and look at it.
const golden_model: Str = embed "golden/model.csv"
const golden_references: Str = embed "golden/references.csv"
const golden_plot: Str = embed "golden/plot.svg"
const golden_listing: Str = embed "golden/listing.csv"

test "a real protein's angles are printed or saved" with scenarios {
  with_crambin(() => {
    expect run_command("model refs --bins 36 --csv")
      == CommandResult { stdout: crambin_listing, stderr: crambin_messages }
    expect run_command("model refs --bins 36 --csv -o out")
      == CommandResult { stderr: crambin_messages }
    expect read_file("out") == crambin_listing
  })
}

test "the result is a picture unless a listing is asked for" with scenarios {
  with_crambin(() => {
    result = run_command("model refs --bins 36 --title 'Crambin & co'")
    expect result.exit_code == 0 and result.stderr == crambin_messages
    expect result.stdout.starts_with("<svg ") and result.stdout.ends_with("</svg>\n")
    expect result.stdout.contains(">Crambin &amp; co<")
    expect result.stdout.contains(">Warning: the 90% region")
  })
}

test "a model with every kind of fault gives the known picture and listing" with scenarios {
  with_inputs(golden_model, golden_references, () => {
    command = "model refs --bins 10 --smoothing 25 --shares 40,65,90"
    expect run_command(command).stdout == golden_plot
    expect run_command("{command} --csv").stdout == golden_listing
  })
}

test "the shares and the smoothing decide who's an outlier" with scenarios {
  with_crambin(() => {
    expect run_command("model refs --bins 36 --shares 60").stderr.contains("2 outliers")
    expect run_command("model refs --bins 36 --shares 99.95,1 --csv").stdout.contains(",99.95%,")
    expect run_command("model refs --bins 36 --smoothing 0").stderr.contains("1 outlier")
  })
}

test "an option that's out of range is refused" with scenarios {
  option = each(
    "--shares 0",
    "--shares 100.01",
    "--shares 99.999",
    "--shares 90,",
    "--bins 0",
    "--bins 1441",
    "--smoothing -1",
    "--smoothing 181",
    "--smoothing nan",
  )
  with_crambin(() => {
    result = run_command("model refs {option}")
    expect result.exit_code == 2 and result.stdout == ""
    expect result.stderr.contains(option.cut(' ').0)
  })
}

test "each kind of failure has its own exit code" with scenarios {
  with_crambin(() => {
    write_file("bad", "phi,psi\n1,2\n3,x\n")
    expect run_command("model bad")
      == CommandResult { exit_code: 1, stderr: "rama: bad:3: psi isn't a number\n" }
    expect run_command("x refs")
      == CommandResult { exit_code: 2, stderr: "rama: x: no such file or folder\n" }
    expect run_command("model refs --bins 36 -o nowhere/out").exit_code == 3
  })
}
