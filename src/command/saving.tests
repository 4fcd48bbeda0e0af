// What -o and --with-csv save, under which names, and what is left when a run fails.
import server/scenarios { CommandResult, check_all_or_nothing, read_file, run_command, write_file }
import ./fixtures { crambin_listing, earlier_results, with_glycines }
import ./scenes { unsmoothed, with_crambin, with_inputs }

// Two rounds of one model's refinement.
const first_round = """
  chain,number,name,n_x,n_y,n_z,ca_x,ca_y,ca_z,c_x,c_y,c_z
  A,1,MET,2.087,-0.913,0.766,3.538,-1.021,0.856,4.145,-1.431,-0.481
  A,2,ALA,3.535,-2.423,-1.123,4.013,-2.911,-2.410,3.887,-1.839,-3.488
  A,3,LEU,2.739,-1.170,-3.518,2.490,-0.120,-4.499,3.430,1.062,-4.292
  A,4,GLY,3.588,1.474,-3.038,4.459,2.594,-2.703,3.729,3.924,-2.852
  A,5,SER,2.435,3.853,-3.148,1.621,5.051,-3.318,0.403,5.024,-2.402
  A,6,LYS,0.135,6.150,-1.748,-1.001,6.258,-0.841,-2.322,6.118,-1.592
  """

const next_round = """
  chain,number,name,n_x,n_y,n_z,ca_x,ca_y,ca_z,c_x,c_y,c_z
  A,1,MET,2.087,-0.913,0.766,3.538,-1.021,0.856,4.145,-1.431,-0.481
  A,2,ALA,3.535,-2.423,-1.123,4.013,-2.911,-2.410,3.887,-1.839,-3.488
  A,3,LEU,2.739,-1.170,-3.518,2.490,-0.120,-4.499,2.697,-0.633,-5.920
  A,4,GLY,3.697,-0.085,-6.602,4.002,-0.486,-7.970,3.145,0.280,-8.973
  A,5,SER,2.363,1.230,-8.471,1.494,2.036,-9.321,1.757,3.525,-9.125
  A,6,LYS,1.842,4.256,-10.231,2.091,5.692,-10.183,0.934,6.430,-9.518
  """

const starting_references: Text = "phi,psi\n" + "-65.00,-45.00\n".repeat(3) + "-125.00,135.00\n"

test "--with-csv saves what two runs would have made, and reports once" with scenarios {
  options = each(unsmoothed(bins: 4, shares: "50,90"), "--bins 12 --title Refined")
  command = "model refs {each("", "--classes")} {options}"
  with_inputs(with_glycines, earlier_results, () => {
    drawn = run_command("{command} -o alone.svg")
    expect drawn.exit_code == 0 and read_file("alone.csv") is none

    expect run_command("{command} -o both.svg --with-csv") == CommandResult { stderr: drawn.stderr }
    expect read_file("both.svg") == read_file("alone.svg")
    expect read_file("both.csv") == run_command("{command} --csv").stdout
  })
}

test "only a final .svg is changed in the listing's name" with scenarios {
  (out, beside) = each(
    ("plot.sVg", "plot.csv"),
    ("a.svg.svg", "a.svg.csv"),
    ("a.svg.bak", "a.svg.bak.csv"),
    ("plot.csv", "plot.csv.csv"),
    ("plot.", "plot..csv"),
    ("svg", "svg.csv"),
    (".svg", ".csv"),
    ("..svg", "..csv"),
    (".plot.svg", ".plot.csv"),
    ("All.svg/plot", "All.svg/plot.csv"),
    ("All.svg/.SVG", "All.svg/.csv"),
    ("All.svg/1.8 Å.svg", "All.svg/1.8 Å.csv"),
  )
  with_crambin(() => {
    write_file(beside, earlier_results)
    expect run_command("model refs --bins 36 -o '{out}' --with-csv").exit_code == 0
    expect read_file(out) is some(saved) and saved.starts_with("<svg ")
    expect read_file(beside) == crambin_listing
  })
}

test "the listing that's saved beside a picture serves as references" with scenarios {
  first_listed = """
    chain,number,name,phi,psi,status,region,reason
    A,1,MET,,,not plotted,,"first in its chain, so it has no phi"
    A,2,ALA,-64.98,-45.01,inside,50%,
    A,3,LEU,-65.00,-45.00,inside,50%,
    A,4,GLY,85.01,5.01,inside,100%,
    A,5,SER,-125.00,134.98,inside,100%,
    A,6,LYS,,,not plotted,,"last in its chain, so it has no psi"

    """
  next_listed = """
    chain,number,name,phi,psi,status,region,reason
    A,1,MET,,,not plotted,,"first in its chain, so it has no phi"
    A,2,ALA,-64.98,-45.01,inside,50%,
    A,3,LEU,54.98,-115.04,outlier,,
    A,4,GLY,85.07,4.99,inside,100%,
    A,5,SER,-125.01,134.99,inside,100%,
    A,6,LYS,,,not plotted,,"last in its chain, so it has no psi"

    """
  (out, beside, judged, listed) = each(
    ("plot.svg", "plot.csv", "next", next_listed),
    ("round3.2", "round3.2.csv", "model", first_listed),
  )
  options = unsmoothed(bins: 36, shares: "50,100")
  with_inputs(first_round, starting_references, () => {
    write_file("next", next_round)
    both = run_command("model refs {options} -o {out} --with-csv")
    expect both.exit_code == 0 and both.stdout == ""
    expect both.stderr.contains("6 residues: 4 plotted, including 1 outlier, and 2 not plotted")

    again = run_command("{judged} {beside} {options} --csv")
    expect again.exit_code == 0 and again.stdout == listed
  })
}

test "a wrong option or a mistake in an input saves neither file" with scenarios {
  (arguments, exit_code, message) = each(
    ("model refs", 2, "--with-csv needs --out"),
    ("model refs --csv", 2, "--with-csv can't be used with --csv"),
    ("model refs --csv -o plot.svg", 2, "--with-csv can't be used with --csv"),
    ("model refs --bins 0 -o plot.svg", 2, "--bins"),
    ("model refs --classes -o plot.svg", 1, "refs:1: the header lacks class"),
  )
  with_crambin(() => {
    result = run_command("{arguments} --with-csv")
    expect result.exit_code == exit_code and result.stdout == ""
    expect result.stderr.starts_with("rama: {message}")
    expect read_file("plot.svg") is none and read_file("plot.csv") is none
  })
}

test "a file that can't be written stops the run, and a saved picture stays" with scenarios {
  with_crambin(() => {
    write_file("first.svg/file", "")
    expect run_command("model refs --bins 36 -o first.svg --with-csv")
      == CommandResult { exit_code: 3, stderr: "rama: first.svg: it's a folder\n" }
    expect read_file("first.csv") is none

    write_file("second.csv/file", "")
    expect run_command("model refs --bins 36 -o second.svg --with-csv")
      == CommandResult { exit_code: 3, stderr: "rama: second.csv: it's a folder\n" }
    expect read_file("second.svg") == run_command("model refs --bins 36").stdout
  })
}

test "whatever fails, the saved file is the old one or the new one" with scenarios {
  with_crambin(() => {
    write_file("out", "an earlier result")
    check_all_or_nothing("model refs --bins 12 -o out")
  })
}

test "whatever fails, each file is whole, and the listing is never the newer" with scenarios {
  with_crambin(() => {
    command = "model refs --bins 36"
    drawn = run_command(command).stdout
    write_file("plot.svg", "earlier")
    write_file("plot.csv", earlier_results)
    result = simulate(() => run_command("{command} -o plot.svg --with-csv"))

    is_picture_new = read_file("plot.svg") == drawn
    is_listing_new = read_file("plot.csv") == crambin_listing
    expect is_picture_new or read_file("plot.svg") == "earlier"
    expect is_listing_new or read_file("plot.csv") == earlier_results
    if is_listing_new { expect is_picture_new }
    if result.exit_code == 0 { expect is_listing_new }
  })
}
