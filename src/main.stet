// The command that drives the storage engine.
import cli
import io
import system
import ./advice
import ./assignments { Assignments }
import ./audit { Audit }
import ./correction
import ./csv_rows
import ./definition { Definition, Grouping, PageCount, PageSize, Percent }
import ./deletion
import ./filters { Filter }
import ./problems { Damage, Refusal, Unconfirmed, Unreadable, refusal }
import ./queries { Tally }
import ./regrouping { StepSize }
import ./reports
import ./store { Store, Writer }

// The claims about what may be written over are on these functions, so there's no other way.
claim never uses io.File.write_at except [Store.append, Store.save_step]
claim never uses io.File.resize except [Store.trim]

claim never uses files except [
  Store.append,
  Store.save_step,
  Store.save_checkpoint,
  Store.trim,
  store.create,
  store.take_turn,
  files.read,
  io.open_to_write,
  io.sync,
  io.File.sync,
  io.File.unlock,
]

// Nothing else takes rows out of the table.
claim never uses Writer.drop_block except [deletion.delete]

claim never uses Writer.take_block except [
  deletion.delete,
  correction.correct,
  regrouping.take_step,
]

// Nothing else says that a regrouping is done.
claim never uses Writer.finish_regrouping except [regrouping.carry_on]

// Keeps a table whose rows are stored in blocks, by their combination of chosen attributes.
data Options { folder: cli.File, command: Command }

Options is cli.Cli { folder as "TABLE", command as "COMMAND" }

type Command =
  | create(columns: Words, Create)  // make a table of NAME:number, NAME:date, NAME:text:BYTES
  | insert(file: cli.File?)  // add all the rows of a CSV file or standard input, or none
  | query(terms: List<Text>, Query)  // print the rows where NAME=VALUE or NAME=LOW..HIGH
  | delete(terms: Words)  // remove the rows where NAME=VALUE or NAME=LOW..HIGH
  | correct(terms: Words, Correct)  // give new values to the rows that these terms name
  | status  // describe the table, and measure its waste
  | blocks  // list the blocks in use
  | families(FamiliesOptions)  // replace a text attribute's families, from CSV of value,family
  | offer(grains: Text)  // replace the grains that an attribute offers, as NAME:GRAIN,...
  | advise(Advise)  // recommend the finest offered grouping that meets the waste limit
  | regroup(Regroup)  // carry on a regrouping, or else start the recommended one
  | check  // read every block, and report those that are damaged or unreadable

type Words = List<Text> where it.size > 0

data Create {
  attributes: Words,           // group by this column, and offer these grains, finest first
  page_size: PageSize = 4096,  // the bytes in a page
  block_pages: PageCount = 8,  // the pages in a block
  waste_limit: Percent = 25,   // how much of the blocks' room may be empty
}

Create is cli.Cli {
  attributes as "--by NAME[:GRAIN,...]"
  page_size as "--page-size BYTES"
  waste_limit as "--waste-limit PERCENT"
}

data Query {
  count: Bool,    // print only how many rows match
  explain: Bool,  // say on standard error how many blocks were read
}

data Correct {
  settings: Words,  // give this value to each matching row
}

Correct is cli.Cli { settings as "--set NAME=VALUE" }

data FamiliesOptions {
  name: Text,
  file: cli.File?,
  show: Bool,  // only print the list
} where file is none or not show, "--show reads no file"

FamiliesOptions is cli.Cli { name as "NAME", file as "FILE" }

data Advise {
  waste_limit: Percent?,  // use this limit in place of the table's
}

Advise is cli.Cli { waste_limit as "--waste-limit PERCENT" }

data Regroup {
  to: List<Text>,            // change this attribute's grain, whatever is recommended
  waste_limit: Percent?,     // follow the recommendation for this limit
  step_size: StepSize = 64,  // the most blocks that one step empties
  steps: Size?,              // pause after this many steps
} where to.is_empty() or waste_limit is none, "--to and --waste-limit can't be used together"

Regroup is cli.Cli {
  to as "--to NAME:GRAIN", waste_limit as "--waste-limit PERCENT", step_size as "--step-size BLOCKS"
}

fn create(folder: Path, columns: [Text], options: Create) {
  Create { attributes, page_size, block_pages, waste_limit } = options
  store.create(folder, Definition.parse(columns, attributes, page_size, block_pages, waste_limit))
}

fn insert(folder: Path, edit input: csv_rows.Input) -> Text {
  claim if succeeds { Writer.commit returned _ }

  var writer = Writer.open(folder)
  columns = writer.store.catalog.definition.columns
  count = input.each_row(columns, stored => writer.add_row(stored))
  writer.commit(rows_gained: count)
  "inserted {count.with_noun("row", "rows")}"
}

fn query(folder: Path, terms: [Text], options: Query) {
  claim if succeeds { Store.read_block never failed }

  var answer = "", explanation = ""
  io.with_stdout(print => {
    explanation = add_answer(edit answer, folder, terms, options) catch failure {
      print(answer)  // It has the rows of the sound blocks.
      fail failure
    }

    print(answer)
  })

  if options.explain { io.print_error(explanation) }
}

// Returns what --explain says.
fn add_answer(edit answer: Text, folder: Path, terms: [Text], options: Query) -> Text {
  store.read(folder, opened => {
    filter = Filter.parse(terms, opened.catalog.definition)
    tally = if options.count {
      add_count(edit answer, opened, filter)
    } else {
      add_rows(edit answer, opened, filter)
    }

    "read {tally.blocks_read} of {opened.catalog.map.blocks.size} blocks"
  })
}

fn add_count(edit answer: Text, opened: Store, filter: Filter) -> Tally {
  tally = queries.count(opened, filter)
  answer.add("{tally.rows}\n")
  tally
}

fn add_rows(edit answer: Text, opened: Store, filter: Filter) -> Tally {
  columns = opened.catalog.definition.columns
  answer.add(csv_rows.header_line(columns))
  queries.each_match(opened, filter, row => answer.add(csv_rows.row_line(row, columns)))
}

fn delete(folder: Path, terms: [Text]) -> Text {
  // A deletion that's refused removes nothing.
  claim if fails Refusal(_) { deletion.delete never called }

  var writer = Writer.open(folder)
  filter = Filter.parse(terms, writer.store.catalog.definition)
  reports.deletion(deletion.delete(edit writer, filter))
}

fn correct(folder: Path, terms: [Text], options: Correct) -> Text {
  claim if succeeds { Writer.commit returned _ }

  // A correction that's refused changes nothing.
  claim if fails Refusal(_) { correction.correct never called }

  var writer = Writer.open(folder)
  filter = Filter.parse(terms, writer.store.catalog.definition)
  assignments = Assignments.parse(options.settings, writer.store.catalog.definition)
  count = correction.correct(edit writer, filter, assignments)
  "corrected {count.with_noun("row", "rows")}"
}

fn replace_families(folder: Path, name: Str, edit input: csv_rows.Input) -> Text {
  claim if succeeds { Writer.replace_families returned _ }
  claim if fails Refusal(_) { Writer.replace_families never called }

  var writer = Writer.open(folder)
  column = writer.store.catalog.definition.text_attribute(name)
  list = input.family_list(writer.store.catalog.definition.columns[column])
  writer.replace_families(column, list)
  count = writer.store.catalog.definition.columns[column].families.ids.size
  "{name} has {count.with_noun("family", "families")}"
}

fn show_families(folder: Path, name: Str) {
  answer = store.read(folder, opened => {
    definition = opened.catalog.definition
    families = definition.columns[definition.text_attribute(name)].families
    if not families.has_list() { fail refusal("{name} has no list of families") }
    csv_rows.list_lines(families.list)
  })

  io.with_stdout(print => print(answer))
}

fn offer(folder: Path, grains: Str) {
  claim if succeeds { Writer.offer returned _ }

  var writer = Writer.open(folder)
  writer.offer(grains)
}

fn advise(folder: Path, options: Advise) {
  (answer, limit, best) = store.read(folder, opened => {
    limit = options.waste_limit else opened.catalog.definition.waste_limit
    forecasts = advice.forecasts(opened)
    best = advice.recommend(forecasts, limit)
    (reports.advice(opened.catalog, forecasts, best), limit, best)
  })

  print_line(answer)
  if best is none { fail advice.nothing_meets(limit) }
}

fn regroup(folder: Path, options: Regroup) -> Text {
  var writer = Writer.open(folder)
  if new_grouping(writer.store, options) is some(grouping) { writer.start_regrouping(grouping) }
  steps = regrouping.carry_on(edit writer, options.step_size, options.steps)
  reports.regrouped(writer.store.catalog, steps)
}

// Returns none if the regrouping that's under way should go on.
fn new_grouping(opened: Store, options: Regroup) -> Grouping? {
  catalog = opened.catalog
  if not options.to.is_empty() {
    return catalog.definition.change_grouping(catalog.grouping, options.to)
  }

  if catalog.is_regrouping and options.waste_limit is none { return none }

  limit = options.waste_limit else catalog.definition.waste_limit
  best = advice.recommend(advice.forecasts(opened), limit) else fail advice.nothing_meets(limit)
  best.grouping
}

fn check(folder: Path) {
  claim if succeeds { Store.read_block never failed }

  audit = store.read(folder, Audit.of)
  for line in audit.lines { print_line(line) }
  audit.summary().require_none()
  print_line("ok")
}

fn change<E>(folder: Path, make_change: fn() -> Text fails E) {
  summary = make_change() catch failure {
    store.give_back_room(folder)
    fail failure
  }

  // The change is saved, so this mustn't make it look as if it failed.
  io.write_stdout("{summary}\n") catch e {
    io.print_error("blocktable: {summary}, but couldn't print that: {e.unquoted()}")
  }
}

fn print_line(line: Str) { io.with_stdout(print => print("{line}\n")) }

fn run(folder: Path, command: Command) {
  // These two fail if output is lost, where another print would choose the exit code itself.
  claim never uses Console except [io.with_stdout, io.write_stdout]

  match command {
    :create(columns, options) => create(folder, columns, options)
    :insert(file) => {
      var input = csv_rows.Input.open(file?.path())
      change(folder, () => insert(folder, edit input))
    }
    :query(terms, options) => query(folder, terms, options)
    :delete(terms) => change(folder, () => delete(folder, terms))
    :correct(terms, options) => change(folder, () => correct(folder, terms, options))
    :blocks => print_line(store.read(folder, opened => reports.blocks(opened.catalog)))
    :families(options) if options.show => show_families(folder, options.name)
    :families(options) => {
      var input = csv_rows.Input.open(options.file?.path())
      change(folder, () => replace_families(folder, options.name, edit input))
    }
    :offer(grains) => offer(folder, grains)
    :advise(options) => advise(folder, options)
    :regroup(options) => change(folder, () => regroup(folder, options))
    :check => check(folder)
    :status => print_line(store.read(folder, opened => reports.status(opened.catalog)))
  }
}

fn report(exit_code: u8, message: Str) -> u8 {
  io.report(exit_code, "blocktable: {system.unquoted_line(message)}")
}

pub fn main() -> u8 {
  // With the claims on those two, an answer that lacks a block's rows never exits with 0.
  claim if result == 0 { query never failed and check never failed }

  options = cli.read<Options>("blocktable") catch e { return cli.report(e) }
  run(options.folder.path(), options.command) catch failure {
    return match failure {
      Refusal(reason) => report(1, reason.message)
      io.Error(error) => report(3, error.unquoted())
      Unreadable(blocks) => report(3, blocks.message)
      Unconfirmed(change) => report(3, "the change may not be saved: {change.cause.unquoted()}")
      Damage(found) => report(4, "the table is damaged: {found.message}")
    }
  }

  0
}
