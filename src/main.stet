// The feedplan command. Each subcommand returns the text to print.
import cli
import io
import system
import ./figure { BadFigure, Dimension, Figure, Name, read_name }
import ./guards
import ./importing { brings_no_names, has_same_kilograms, is_imported }
import ./invisible
import ./plan { Limit, Plan, is_removed, kg_of }
import ./planner { Edit }
import ./refusal { Refusal, View }
import ./renaming { Named, Rename, are_guards_renamed, is_renamed }
import ./report
import ./request { Basis, Request }
import ./rules
import ./sharing { Kg }
import ./sheet
import ./store

// No command writes a file except through the store, which checks the rules before it saves.
claim never uses files except [files.read, store.create, store.change]
claim never uses io.save except [store.save]

// Keeps a feed plan in FOLDER. A FIGURE is `all`, or conditions on site, pen, feed, week, month and
// year, such as site=Nordvik,month=2027-03 or pen=P1,pen=P2,week=2027-W09.
data Options { folder: cli.File, command: Command }

Options is cli.Cli { folder as "FOLDER", command as "COMMAND" }

type Command =
  | init  // make an empty plan
  | import_rows(file: cli.File, ImportOptions)  // add or replace rows from a CSV file
  | export  // print every row as CSV
  | remove(figure: Text)  // remove rows that have no feed
  | rename(dimension: Named, old: Text, new: Text, RenameOptions)  // rename a site, pen or feed
  | show(figure: Text?, ShowOptions)  // print a total
  | set(figure: Text, kg: Kg, SetOptions)  // preview or commit a new value for a total
  | lock(name: Text, figure: Text, LockOptions)  // keep a figure as it is
  | unlock(name: Text)  // remove a lock
  | limit(name: Text, figure: Text, LimitOptions)  // keep a figure within bounds
  | unlimit(name: Text)  // remove a limit
  | locks(ListOptions)  // list the locks and limits
  | history  // list the changes so far

Command is cli.Cli { import_rows as "import" }

data ImportOptions {
  revision: Int?,       // refuse unless the plan is still at this revision
  measures_only: Bool,  // import just the measures, and change no kilograms
  new_names: Bool,      // allow a new site, a new feed, or a pen that's new at its site
}

data RenameOptions {
  site: Text?,  // rename a pen at just this site
}

RenameOptions is cli.Cli { site as "--site SITE" }

data ShowOptions {
  by: Text?,  // print subtotals too, as in --by pen,month
}

ShowOptions is cli.Cli { by as "--by DIMENSIONS" }

data SetOptions {
  hold: List<Text>,  // keep this figure as it is, for this edit
  by: Text?,         // share in proportion to this column, and not to kg
  evenly: Bool,      // give every free row the same share
  rebalance: Bool,   // inside a locked subtotal, move its other rows the opposite way
  commit: Bool,      // write the change, and don't just preview it
  revision: Int?,    // refuse unless the plan is still at this revision
} where by is none or not evenly, "--by and --evenly can't be used together"

SetOptions is cli.Cli { hold as "--hold FIGURE", by as "--by MEASURE" }

data LockOptions {
  each: List<Text>,  // lock each part of the figure, as in --each month
}

LockOptions is cli.Cli { each as "--each DIMENSIONS" }

data LimitOptions {
  min: Kg?,          // the least that the figure may be
  max: Kg?,          // the most that the figure may be
  each: List<Text>,  // limit each part of the figure, as in --each pen,week
} where min is not none or max is not none, "--min or --max is needed"

LimitOptions is cli.Cli {
  min as "--min KG", max as "--max KG", each as "--each DIMENSIONS"
}

data ListOptions {
  reached: Bool,  // list just the limits and parts that have no room left
}

fn run(folder: Path, command: Command) -> Text {
  claim io.save.calls.size <= 1

  // A plan is saved only as the next revision of the one that was read after taking the lock.
  claim before store.save(to, saved) {
    to == folder
      and after io.lock returned _ { store.load returned _ }
      and io.lock returned _
      and last store.load(from) returned loaded
      and from == folder
      and saved.history.size == loaded.history.size + 1
      and loaded.history.is_prefix_of(saved.history)
  }

  // What's saved is the plan as the command's own change left it, and no other command saves.
  claim before store.save(_, saved) {
    match command {
      :import_rows(_, options) => if options.measures_only {
        any importing.put_measures(edited) returned _ { edited == saved.plan }
      } else {
        any importing.put_rows(edited) returned _ { edited == saved.plan }
      }
      :remove(_) => any Plan.remove_rows(edited) returned _ { edited == saved.plan }
      :rename(_, _, _, _) => any renaming.apply(edited) returned _ { edited == saved.plan }
      :set(_, _, _) => any planner.set_total(edited) returned _ { edited == saved.plan }
      :lock(_, _, _) => any guards.lock(edited) returned _ { edited == saved.plan }
      :unlock(_) => any guards.unlock(edited) returned _ { edited == saved.plan }
      :limit(_, _, _) => any guards.limit(edited) returned _ { edited == saved.plan }
      :unlimit(_) => any guards.unlimit(edited) returned _ { edited == saved.plan }
      :init | :export | :show(_, _) | :locks(_) | :history => false
    }
  }

  // A rename changes just the name that was typed, and every lock and limit keeps its rows and
  // pens.
  claim before store.save(_, saved) {
    if command is :rename(dimension, from, to, options) {
      wanted = parse_rename(dimension, from, to, options)
      last store.load returned loaded
        and is_renamed(loaded.plan.rows, wanted, saved.plan.rows)
        and are_guards_renamed(loaded.plan, wanted, saved.plan)
        and rules.keeps_locks(saved.plan)
    }
  }

  // No other command changes a locked figure or drops its lock, except to unlock it by name.
  claim before store.save(_, saved) {
    last store.load returned loaded and every lock in loaded.plan.locks {
      command is :rename(_, _, _, _)
        or (command is :unlock(name) and parse_name(name) == lock.name)
        or (saved.plan.locks.has(lock) and kg_of(saved.plan.rows, lock.figure) == lock.kg)
    }
  }

  // Nor does one drop or alter a limit that it doesn't name.
  claim before store.save(_, saved) {
    last store.load returned loaded and every limit in loaded.plan.limits {
      command is :rename(_, _, _, _)
        or (command is :unlimit(name) | :limit(name, _, _) and parse_name(name) == limit.name)
        or saved.plan.limits.has(limit)
    }
  }

  // `set` saves only with --commit, and what it saves has the total and the holds that were typed.
  claim before store.save(_, saved) {
    if command is :set(figure, kg, options) {
      options.commit
        and last store.load returned loaded
        and (options.revision is none or options.revision == loaded.revision())
        and kg_of(saved.plan.rows, Figure.parse(figure)) == kg
        and saved.plan.locks == loaded.plan.locks
        and every hold in options.hold {
          kg_of(saved.plan.rows, Figure.parse(hold)) == kg_of(loaded.plan.rows, Figure.parse(hold))
        }
    }
  }

  // An import with --revision never saves over another revision, and one with --measures-only never
  // changes a kilogram, or adds or loses a row.
  claim before store.save(_, saved) {
    if command is :import_rows(_, options) {
      last store.load returned loaded
        and (options.revision is none or options.revision == loaded.revision())
        and (not options.measures_only or has_same_kilograms(loaded.plan.rows, saved.plan.rows))
    }
  }

  // Feed would count twice under a second name, so a plan that has rows gains one only on request.
  claim before store.save(_, saved) {
    last store.load returned loaded
      and (command is :rename(_, _, _, _)
        or (command is :import_rows(_, options) and options.new_names)
        or brings_no_names(loaded.plan.rows, saved.plan.rows))
  }

  // A preview or a commit plans the edit that was typed, so it rebalances only if it's told to.
  claim before planner.set_total(_, request) {
    command is :set(figure, kg, options)
      and request.figure == Figure.parse(figure)
      and request.kg == kg
      and request.basis == options.basis()
      and request.rebalance == options.rebalance
      and request.holds.size == options.hold.size
      and every at, hold in options.hold { request.holds[at] == Figure.parse(hold) }
  }

  match command {
    :init => {
      store.create(folder)
      "Made an empty plan.\n"
    }
    :import_rows(file, options) => import_rows(folder, file, options)
    :export => sheet.format(store.load(folder).plan.rows)
    :remove(figure) => remove(folder, Figure.parse(figure))
    :rename(dimension, from, to, options) =>
      rename(folder, parse_rename(dimension, from, to, options))
    :show(figure, options) => show(folder, Figure.parse(figure else "all"), options)
    :set(figure, kg, options) => set(folder, Figure.parse(figure), kg, options)
    :lock(name, figure, options) => lock(folder, parse_name(name), Figure.parse(figure), options)
    :unlock(name) => unlock(folder, parse_name(name))
    :limit(name, figure, options) => limit(folder, parse_name(name), Figure.parse(figure), options)
    :unlimit(name) => unlimit(folder, parse_name(name))
    :locks(options) => if options.reached {
      report.reached_limits(store.load(folder).plan)
    } else {
      report.locks_and_limits(store.load(folder).plan)
    }
    :history => report.history(store.load(folder).history)
  }
}

// `make` gets the latest plan and its revision.
fn commit<E>(folder: Path, summary: Str, make: fn(edit Plan, Size) fails E) -> Text {
  report.outcome(store.change(folder, (edit plan, revision) => {
    make(edit plan, revision)
    summary
  }))
}

data BadInput { message: Text }

fn import_rows(folder: Path, file: cli.File, options: ImportOptions) -> Text {
  claim before store.save(_, saved) {
    if not options.measures_only {
      last sheet.parse returned parsed
        and last store.load returned loaded
        and is_imported(loaded.plan.rows, parsed.rows, saved.plan.rows)
    }
  }

  // It succeeds without saving only if the plan has those rows already.
  claim if succeeds and not options.measures_only {
    last sheet.parse returned parsed
      and last store.load returned loaded
      and (store.save returned _ or is_imported(loaded.plan.rows, parsed.rows, loaded.plan.rows))
  }

  text = io.read_text(file.path()) catch e { fail BadInput { message: "{e.unquoted()}" } }
  imported = sheet.parse(text, reads_kg: not options.measures_only) catch sheet.BadSheet(e) {
    fail BadInput { message: "{file.text()}: {e}" }
  }

  summary = "import {imported.rows.size.with_noun("row", "rows")}"
  commit(folder, summary, (edit plan, revision) => {
    verify_revision(options.revision, revision, :export)
    if options.measures_only {
      importing.put_measures(edit plan, imported.rows, imported.measure_names)
    } else {
      importing.put_rows(edit plan, imported.rows, imported.measure_names, options.new_names)
    }
  })
}

fn remove(folder: Path, figure: Figure) -> Text {
  claim before store.save(_, saved) {
    last store.load returned loaded and is_removed(loaded.plan.rows, figure, saved.plan.rows)
  }

  commit(folder, "remove {figure}", (edit plan, _) => plan.remove_rows(figure))
}

fn parse_rename(dimension: Named, from: Str, to: Str, options: RenameOptions) -> Rename {
  if options.site is not none and dimension is not :pen {
    fail BadInput { message: "--site is only for renaming a pen" }
  }

  Rename {
    dimension,
    from: parse_row_name(from),
    to: parse_row_name(to),
    site: options.site.map(site => parse_row_name(site)),
  }
}

// Reads a site, a pen or a feed as an import does.
fn parse_row_name(typed: Str) -> Name {
  text = sheet.cell_text(typed)
  invisible.read_name(text, () => :name(text)) else fail not_a_name(text)
}

fn rename(folder: Path, wanted: Rename) -> Text {
  commit(folder, "rename {wanted}", (edit plan, _) => renaming.apply(edit plan, wanted))
}

fn show(folder: Path, figure: Figure, options: ShowOptions) -> Text {
  dimensions = if options.by is some(words) { parse_dimensions(words) } else { [] }
  report.totals(store.load(folder).plan, figure, dimensions)
}

fn parse_dimensions(words: Str) -> List<Dimension> {
  words.split(',').map(word => Dimension.parse(word))
}

// If --each is given again, it adds to the dimensions.
fn parse_each(typed: [Text]) -> List<Dimension> {
  each = typed.flat_map(words => parse_dimensions(words))
  for at, dimension in each {
    if each[..at].has(dimension) {
      fail BadInput { message: "--each has {dimension.name} twice" }
    }
  }

  each
}

fn set(folder: Path, figure: Figure, kg: Kg, options: SetOptions) -> Text {
  holds = options.hold.map(hold => Figure.parse(hold))
  request = Request { figure, kg, basis: options.basis(), holds, rebalance: options.rebalance }
  if options.commit {
    commit_edit(folder, request, options.revision)
  } else {
    preview_edit(folder, request, options.revision)
  }
}

fn SetOptions.basis(self) -> Basis {
  if @evenly { return :even }
  column = sheet.column_name(@by else "kg")
  if column == "kg" { :amounts } else { :measure(column) }
}

// What a preview and a commit both print first.
fn shown_writes(take plan: Plan, request: Request) -> Text {
  edited = Edit(plan, request)
  report.writes(edited.plan, request, edited.writes)
}

fn preview_edit(folder: Path, request: Request, expected_revision: Int?) -> Text {
  claim never uses files except [files.read]
  claim if succeeds {
    last store.load returned loaded
      and result == shown_writes(loaded.plan, request) + report.previewed(loaded.revision())
  }

  snapshot = store.load(folder)
  revision = snapshot.revision()
  verify_revision(expected_revision, revision, :preview)
  shown_writes(snapshot.plan, request) + report.previewed(revision)
}

// The writes depend only on the plan and the request, so at the same revision they're the ones that
// were previewed.
fn commit_edit(folder: Path, request: Request, expected_revision: Int?) -> Text {
  // An edit that's refused writes nothing.
  claim before io.save(_, _, _) { planner.set_total returned _ }

  // It saves the plan that it read, with just the writes that a preview of that plan shows.
  claim before store.save(_, saved) {
    last store.load returned loaded
      and saved.plan == Edit(loaded.plan, request).plan
      and planner.is_written(loaded.plan, Edit(loaded.plan, request).writes, saved.plan)
  }

  // It prints those writes too, and doesn't succeed without saving them.
  claim if succeeds {
    last store.load returned loaded
      and result.starts_with(shown_writes(loaded.plan, request))
      and (store.save returned _ or Edit(loaded.plan, request).writes.is_empty())
  }

  var written = ""
  outcome = store.change(folder, (edit plan, revision) => {
    verify_revision(expected_revision, revision, :preview)
    writes = planner.set_total(edit plan, request)
    written = report.writes(plan, request, writes)
    "set {report.edit_summary(plan, request, writes)}"
  })

  written + report.outcome(outcome)
}

fn verify_revision(expected_revision: Int?, revision: Size, view: View) {
  if expected_revision is some(expected) and expected != revision {
    fail Refusal.stale(view, expected, revision)
  }
}

fn parse_name(typed: Str) -> Name { read_name(typed) else fail not_a_name(typed) }

fn not_a_name(typed: Str) -> BadInput { BadInput { message: "'{typed}' isn't a name" } }

fn lock(folder: Path, name: Name, figure: Figure, options: LockOptions) -> Text {
  each = parse_each(options.each)
  summary = "lock '{name}' on {figure}{report.for_each(each)}"
  commit(folder, summary, (edit plan, _) => guards.lock(edit plan, name, figure, each))
}

fn unlock(folder: Path, name: Name) -> Text {
  commit(folder, "unlock '{name}'", (edit plan, _) => guards.unlock(edit plan, name))
}

fn limit(folder: Path, name: Name, figure: Figure, options: LimitOptions) -> Text {
  each = parse_each(options.each)
  wanted = Limit { name, figure, min: options.min else 0, max: options.max, each }
  if wanted.max is some(max) and wanted.min > max {
    fail BadInput { message: "--min is above --max" }
  }

  rule = report.bounds(wanted.min, wanted.max) + report.for_each(each)
  commit(
    folder,
    "limit '{name}' on {figure}, {rule}",
    (edit plan, _) => guards.limit(edit plan, wanted),
  )
}

fn unlimit(folder: Path, name: Name) -> Text {
  commit(folder, "unlimit '{name}'", (edit plan, _) => guards.unlimit(edit plan, name))
}

table Exit       | code: u8 {
  refused        | 1
  bad_input      | 2
  storage_failed | 3
  output_lost    | 4
}

fn stop(exit: Exit, message: Str) -> u8 {
  io.report(exit.code, "feedplan: {system.unquoted_line(message)}")
}

// A Path gives /./ a special meaning: the name after it came from data, and has to stay inside the
// folder before it. The store adds a slash to the folder, which would turn `farm/.` into `farm/./`,
// and with no name after it, that's invalid. But when a Setting becomes a Path, a /./ that it has
// already is read as a plain slash. So adding the slash to the Setting first makes it `farm/`.
fn folder_path(folder: cli.File) -> Path {
  if not folder.text().ends_with("/.") { return folder.path() }
  with_slash: system.Setting = "{folder.setting()}/"
  "{with_slash}"
}

pub fn main() -> u8 {
  options = cli.read<Options>("feedplan", reject_repeats: true) catch e { return cli.report(e) }
  output = run(folder_path(options.folder), options.command) catch failure {
    return match failure {
      Refusal(refusal) => stop(:refused, "refused, and nothing was written: {refusal}")
      BadFigure(e) => stop(:bad_input, e.text())
      BadInput(e) => stop(:bad_input, e.message)
      store.Problem(problem) => stop(:storage_failed, "{options.folder.text()} {problem.message}")
      io.Error(e) => stop(:storage_failed, "{e.unquoted()}")
    }
  }

  io.with_stdout(print => print(output)) catch e {
    return stop(:output_lost, "the command finished, but its output was lost: {e.unquoted()}")
  }

  0
}
