// Helpers for tests that run the real main on a simulated machine. The plan's folder is `farm`.
import server/scenarios { read_file_bytes, run_command, write_file }
import ./main

pub const farm_csv: Str = embed "../demo/farm.csv"
pub const new_pen_csv = "site,pen,week,feed,kg\nNordvik,P5,2027-W09,Starter,0\n"
const fish_csv = "site,pen,week,feed,kg,fish\nNordvik,P2,2027-W09,Grower,1500,9000\n"

pub const raise_march = "set site=Nordvik,month=2027-03 17001 --hold pen=P1 --hold pen=P2"

// Runs a test's commands where there's no plan yet.
pub fn with_no_plan(scene: fn()) { scenarios.run(main.main, autostart: false, scene) }

// The plan is at revision 1, with these rows, which it imported from rows.csv.
pub fn with_plan(rows_csv: Str, scene: fn()) {
  with_no_plan(() => {
    write_file("rows.csv", rows_csv)
    expect printed("init") == "Made an empty plan."
    expect printed("import rows.csv") == "Committed as revision 1."
    scene()
  })
}

// The plan has the demo's rows. pen.csv would add a pen to them, and fish.csv a measure.
pub fn with_farm(scene: fn()) {
  with_plan(farm_csv, () => {
    write_file("pen.csv", new_pen_csv)
    write_file("fish.csv", fish_csv)
    scene()
  })
}

// Runs a command that should succeed.
pub fn printed(arguments: Str) -> Text {
  ran = run_command("farm {arguments}")
  expect ran.stderr == "" and ran.exit_code == 0
  ran.stdout.trim_suffix("\n")
}

// Runs a command that should fail and leave the file as it was, and returns its message.
pub fn failure(arguments: Str, exit_code: Int) -> Text {
  before = read_file_bytes("farm/plan")
  ran = run_command("farm {arguments}")
  expect ran.stdout == "" and ran.exit_code == exit_code and read_file_bytes("farm/plan") == before
  ran.stderr.trim_prefix("feedplan: ").trim_prefix("refused, and nothing was written: ").trim_end()
}
