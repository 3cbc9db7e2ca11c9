// Tests of what all the commands share: the history, the command line and the exit codes.
import server/scenarios { CommandResult, run_command, start_command, write_file }
import ./commands { failure, farm_csv, new_pen_csv, printed, raise_march, with_farm, with_no_plan }

test "the history has a line for each change" with scenarios {
  with_farm(() => {
    expect printed("import rows.csv") == "Nothing to change. The plan stays at revision 1."
    expect printed("import pen.csv --new-names") == "Committed as revision 2."
    expect printed("remove pen=P5") == "Committed as revision 3."
    expect printed("history") == "1: import 15 rows\n2: import 1 row\n3: remove pen=P5"
  })
}

test "an option that takes one value can't be given twice, even with the same one" with scenarios {
  (command, option, first, other) = each(
    ("rename pen P1 P9", "--site", "Nordvik", "Sandvik"),
    ("rename pen P2 P9", "--site", "Våg", "Nordvik"),
    ("show", "--by", "pen", "site"),
    ("set all 25000 --commit", "--by", "kg", "biomass"),
    ("set all 25000 --commit", "--revision", "0", "1"),
    ("import fish.csv", "--revision", "0", "1"),
    ("limit x all", "--min", "1", "2"),
    ("limit x all", "--max", "30000", "40000"),
  )
  with_farm(() => {
    for again in [" {other}", " {first}", "={other}"] {
      expect failure("{command} {option} {first} {option}{again}", 2)
        == "{option} was given twice (see --help)"
    }
  })
}

test "a flag has no value to lose, so it can be given twice" with scenarios {
  with_farm(() => {
    expect printed("{raise_march} --commit --commit").ends_with("Committed as revision 2.")
  })
}

test "a plan whose folder ends in /. can be changed" with scenarios {
  with_no_plan(() => {
    write_file("rows.csv", farm_csv)
    expect run_command("farm/. init").exit_code == 0
    expect run_command("farm/. import rows.csv")
      == CommandResult { exit_code: 0, stdout: "Committed as revision 1.\n" }
    expect printed("show") == "all: 24900 kg"
  })
}

test "each kind of failure has its exit code" with scenarios {
  with_farm(() => {
    expect run_command("--help").stdout.contains("usage")
    expect failure("remove pen=P2", 1) == "pen=P2 still has 4500 kg, so set it to 0 first"
    expect failure("show site=Nordvk", 1) == "no row matches site=Nordvk"
    expect failure("show month=3", 2) == "'3' isn't a month, such as 2027-03"
    expect failure("import x.csv", 2) == "x.csv: no such file or folder"
    write_file("x.csv", "{new_pen_csv}Nordvik,P6,2027-W09,Starter,1.5\n")
    expect failure("import x.csv", 2) == "x.csv: line 3: kg '1.5' isn't a whole number, 0 or more"
    expect failure("init", 3) == "farm already has a plan"
    write_file("farm/plan", "junk")
    expect failure("import rows.csv", 3) == "farm has a plan file that is damaged"
  })
}

test "a reader that goes away ends the tool with 141" with scenarios {
  with_farm(() => {
    process = start_command("farm export")
    process.close_output()
    expect process.wait_for_exit(1m) == 141
  })
}
