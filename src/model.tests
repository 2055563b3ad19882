// Runs generated commands on the real program and on a plain list of records, and compares them.
// The model calls none of the engine's code.
import time
import server/scenarios { CommandResult, run_command }
import ./helpers {
  failure, give_families, lines_of, open_ranges_refusal, output, status_of, with_table,
}

// With few values, records often share a combination.
table Line  | number: Int {
  minus_one | -1
  one       | 1
  two       | 2
  three     | 3
  nine      | 9
  ten       | 10
}

// One of the weeks straddles two quarters, and one two years.
table Day       | text: Str {
  sunday        | "2027-03-28"
  monday        | "2027-03-29"
  wednesday     | "2027-03-31"
  thursday      | "2027-04-01"
  next_monday   | "2027-04-05"
  may_day       | "2027-05-01"
  new_years_eve | "2027-12-31"
  new_years_day | "2028-01-01"
}

type Defect = dent | chip | crack | mura
type Family = edge | surface | other

// Each defect's family, if it's listed.
type Listing = [Family?; 4]

// Stands for all the texts that are in no record and no list.
const unheard_of = 4

fn Family.defects(self, listing: Listing) -> List<Int> {
  List.filled_by(unheard_of + 1, at => Int(at)).filter(defect => family_of(defect, listing) == self)
}

fn family_of(defect: Int, listing: Listing) -> Family {
  if defect == unheard_of { :other } else { listing[defect] else :other }
}

type Panel = Int where 0 <= it <= 2
data Record { line: Line, day: Day, defect: Defect, panel: Panel }

const header = "line,day,defect,panel\n"

fn Record.text(self) -> Text { "{@line.number},{@day.text},{@defect},{@panel}" }

// The model holds every value as a number.
type Field = line | day | defect | panel

fn Field.number(self, text: Str) -> Int {
  number = match self {
    :line | :panel => text.to_int()
    :day => time.Date.parse(text)?.day_number()
    :defect => Defect.from_name(text).map(defect => Int(defect))
  }

  number else panic("it's a value of this field")
}

fn Day.number(self) -> Int { Field.day.number(@text) }

fn Record.value(self, field: Field) -> Int {
  match field {
    :line => @line.number
    :day => @day.number()
    :defect => Int(@defect)
    :panel => @panel
  }
}

// The last two name a run of values one by one, so they can only cover a bucket together.
type Term =
  | line(Line)
  | lines_from(Line)
  | lines_up_to(Line)
  | day(Day)
  | days_from(Day)
  | days_up_to(Day)
  | defect(Defect)
  | family(Family)
  | panel(Panel)
  | panels_from(Panel)
  | panels_up_to(Panel)
  | lines_around(Line)
  | week_of(Day)

type Terms = List<Term> where it.size <= 2

fn monday_of(day: Int) -> Int { time.Date.from_day_number(day).monday().day_number() }

fn Term.text(self) -> Text {
  match self {
    :line(line) => "line={line.number}"
    :lines_from(line) => "line={line.number}.."
    :lines_up_to(line) => "line=..{line.number}"
    :day(day) => "day={day.text}"
    :days_from(day) => "day={day.text}.."
    :days_up_to(day) => "day=..{day.text}"
    :defect(defect) => "defect={defect}"
    :family(family) => "defect.family={family}"
    :panel(panel) => "panel={panel}"
    :panels_from(panel) => "panel={panel}.."
    :panels_up_to(panel) => "panel=..{panel}"
    :lines_around(line) => [1, -1, 0].map(offset => "line={line.number + offset}").join(" ")
    :week_of(day) => List
      .filled_by(7, at => "day={time.Date.from_day_number(monday_of(day.number()) + at)}")
      .join(" ")
  }
}

// Values that a term names.
data Values { field: Field, low: Int, high: Int }

fn Term.values(self, listing: Listing) -> List<Values> {
  (field, low, high): (Field, Int, Int) = match self {
    :line(line) => (:line, line.number, line.number)
    :lines_from(line) => (:line, line.number, Int.max_value())
    :lines_up_to(line) => (:line, Int.min_value(), line.number)
    :day(day) => (:day, day.number(), day.number())
    :days_from(day) => (:day, day.number(), Int.max_value())
    :days_up_to(day) => (:day, Int.min_value(), day.number())
    :defect(defect) => (:defect, Int(defect), Int(defect))
    :family(family) => return family.defects(listing)
      .map(defect => Values { field: :defect, low: defect, high: defect })
    :panel(panel) => (:panel, panel, panel)
    :panels_from(panel) => (:panel, panel, Int.max_value())
    :panels_up_to(panel) => (:panel, Int.min_value(), panel)
    :lines_around(line) => (:line, line.number - 1, line.number + 1)
    :week_of(day) => (:day, monday_of(day.number()), monday_of(day.number()) + 6)
  }

  [Values { field, low, high }]
}

fn Model.named(self, terms: [Term]) -> List<Values> {
  terms.flat_map(term => term.values(@listing))
}

fn is_named(named: [Values], field: Field, value: Int) -> Bool {
  named.any(values => values.field == field and values.low <= value <= values.high)
}

fn matches(named: [Values], record: Record) -> Bool {
  named.all(values => is_named(named, values.field, record.value(values.field)))
}

// The column that has both NAME=A.. and NAME=..B with A at most B + 1. A command has too few terms
// for there to be two.
fn refused_field(named: [Values]) -> Field? {
  starts = named.filter(values => values.high == Int.max_value())
  ends = named.filter(values => values.low == Int.min_value())
  starts.first_where(a => ends.any(b => a.field == b.field and a.low <= b.high + 1))?.field
}

fn Model.refusal(self, terms: [Term]) -> CommandResult? {
  for term in terms {
    if term is :family(family) and (not @has_list or family.defects(@listing).is_empty()) {
      return failure(1, "defect has no family named {family}")
    }
  }

  refused_field(@named(terms)).map(field => open_ranges_refusal(field.name))
}

fn words(terms: [Term]) -> Text { terms.map(term => term.text()).join(" ") }

// A block as the `blocks` command lists it.
data Listed { rows: Int, terms: Text, buckets: List<Bucket> }
data Bucket { field: Field, values: List<Int> }

fn Model.listed_blocks(edit self) -> List<Listed> {
  output("t blocks").lines()[1..].map(line => {
    cells = line.words().list()
    Listed {
      rows: cells[1].to_int() else panic("it's a count"),
      terms: cells[2..].join(" "),
      buckets: cells[2..].map(cell => @parse_bucket(cell)),
    }
  })
}

fn Model.parse_bucket(edit self, text: Str) -> Bucket {
  (name, some(range)) = text.cut('=') else panic("it's NAME=VALUES")
  if name == "defect.bucket" {
    // The blocks are listed after each action, so a label that's new is of the latest list.
    family = Family.from_name(range.cut('@').0) else panic("it's a family")
    return Bucket { field: :defect, values: @labels.get_or_insert(range, family.defects(@listing)) }
  }

  field = Field.from_name(name) else panic("it's a column")
  (low, high) = range.cut_text("..")
  first = field.number(low)
  Bucket {
    field,
    values: List.filled_by(field.number(high else low) - first + 1, at => first + at),
  }
}

type Share = nothing | part | everything

// How much of what the block may hold is named, which it finds by trying each value.
fn Listed.share_named(self, named: [Values]) -> Share {
  shares: List<Share> = named.map(values => {
    bucket = @buckets.first_where(bucket => bucket.field == values.field) else return Share.part
    hits = bucket.values.map(value => is_named(named, bucket.field, value))
    if not hits.has(true) { :nothing } else if hits.has(false) { :part } else { :everything }
  })

  shares.min_by(share => Int(share)) else :everything
}

// A row takes 28 bytes. A page has room for `page_rows` of them, and 5 bytes to spare.
data Layout { offers: List<Offer>, page_rows: Int, block_pages: Int }
data Offer { field: Field, grains: List<Text> }

// For each attribute, the position of a grain among those that it offers.
type Places = List<Int>

fn Layout.create_command(self) -> Text {
  attributes = @offers.map(offer => "--by {offer.field}:{offer.grains.join(",")}").join(" ")
  sizes = "--page-size {@page_rows * 28 + 5} --block-pages {@block_pages}"
  "t create line:number day:date defect:text:6 panel:number {attributes} {sizes}"
}

fn Layout.block_rows(self) -> Int { @page_rows * @block_pages }

fn Layout.offered(self) -> List<Places> {
  var count = 1
  for offer in @offers { count *= offer.grains.size }
  List.filled_by(count, number => {
    var places = List<Int>(), rest = number
    for offer in reverse @offers {
      places.insert(0, rest % offer.grains.size)
      rest /= offer.grains.size
    }

    places
  })
}

fn Layout.grains(self, places: Places) -> List<Text> {
  List.filled_by(places.size, at => "{@offers[at].field}:{@offers[at].grains[places[at]]}")
}

// Returns a number that two values share just when they're in the same bucket.
fn bucket_number(grain: Str, value: Int, listing: Listing) -> Int {
  if grain == "family" { return Int(family_of(value, listing)) }
  if grain.to_int() is some(width) { return value.floor_div(width) }
  date = time.Date.from_day_number(value)
  match grain {
    "week" => monday_of(value)
    "month" => date.year * 12 + date.month
    "quarter" => date.year * 4 + (date.month - 1) / 3
    "year" => date.year
    else => value
  }
}

// The table as it should be under a grouping.
data Outcome { places: Places, combinations: Int, block_rows: List<Int>, empty: Int, slots: Int }

fn Layout.outcome(self, places: Places, records: [Record], listing: Listing) -> Outcome {
  var sizes = Map<List<Int>, Int>()
  for record in records {
    sizes.increment(List.filled_by(places.size, at => {
      bucket_number(@offers[at].grains[places[at]], record.value(@offers[at].field), listing)
    }))
  }

  var block_rows = List<Int>()
  for _, size in sizes {
    for first in 0..size by @block_rows() { block_rows.push(min(size - first, @block_rows())) }
  }

  slots = block_rows.size * @block_rows()
  Outcome {
    places,
    combinations: sizes.size,
    block_rows: block_rows.sorted(),
    empty: slots - records.size,
    slots,
  }
}

fn Outcome.waste(self) -> Text {
  tenths = if @slots == 0 { 0 } else { (1000 * @empty).ceil_div(@slots) }
  "{tenths / 10}.{tenths % 10}%"
}

type Copies = Int where 1 <= it <= 9
type Few = Int where 1 <= it <= 3
type Limit = Int where 0 <= it <= 100
type Batch = List<(Record, Copies)> where it.size <= 6

// The columns that a correction sets.
data Settings { line: Line?, day: Day?, defect: Defect?, panel: Panel? }

fn Settings.options(self) -> List<Text> {
  [
    @line.map(line => "--set line={line.number}"),
    @day.map(day => "--set day={day.text}"),
    @defect.map(defect => "--set defect={defect}"),
    @panel.map(panel => "--set panel={panel}"),
  ].filter_map(option => option)
}

fn Settings.applied_to(self, record: Record) -> Record {
  Record {
    line: @line else record.line,
    day: @day else record.day,
    defect: @defect else record.defect,
    panel: @panel else record.panel,
  }
}

// A grouping is chosen by its position among those that are offered.
type Action =
  | insert(Batch)
  | delete(Term, Terms)
  | start_regrouping(u8, Few)
  | regroup(u8, Few)
  | follow_advice(Limit)
  | offer(u8, u8)
  | reclassify(Listing)
  | carry_on
  | drop_combination(u8)
  | correct(Term, Terms, Settings)

type Actions = List<(Action, Terms)> where it.size <= 8

// `grouping` has the grains that were last chosen, as in "day:week". `labels` has the defects of
// each family's bucket that has been seen.
data Model {
  layout: Layout,
  grouping: List<Text>,
  records: List<Record> = [],
  has_list: Bool = false,
  listing: Listing = [none; 4],
  labels: Map<Text, List<Int>> = Map(),
}

fn Model.new(layout: Layout) -> Model {
  Model { layout, grouping: layout.grains(layout.offered()[0]) }
}

fn Model.act(edit self, action: Action) {
  match action {
    :insert(batch) => {
      added = batch.flat_map(((record, copies)) => List.filled(copies, record))
      _ = output("t insert", header + added.map(record => record.text()).join("\n"))
      @records.extend(added)
    }
    :delete(first, rest) => @delete(rest + [first])
    :start_regrouping(choice, size) => _ = @regroup(choice, "--step-size {size} --steps 2")
    :regroup(choice, size) => {
      places = @regroup(choice, "--step-size {size}")
      @expect_grouped(@layout.outcome(places, @records, @listing))
    }
    :follow_advice(limit) => @expect_advice_followed(limit)
    :offer(attribute, picks) => @offer(Int(attribute) % @layout.offers.size, picks)
    :reclassify(listing) => @reclassify(listing)
    :carry_on => @carry_on()
    :drop_combination(choice) => @drop_combination(choice)
    :correct(first, rest, settings) => @correct(rest + [first], settings)
  }

  _ = @listed_blocks()
}

fn is_regrouping() -> Bool { status_of("grouping").contains("regrouping") }

fn Model.reclassify(edit self, listing: Listing) {
  at = @layout.offers.find_where(offer => offer.field is :defect) else return
  blocks = @listed_blocks()
  was_regrouping = is_regrouping()

  families =
    Family.all.map(family => family.defects(listing)).filter(defects => not defects.is_empty())
  lines = Defect.all.filter_map(defect => listing[Int(defect)].map(family => "{defect},{family}"))
  expect give_families(lines.join(" "))
    == "defect has {families.size.with_noun("family", "families")}\n"
  if not @has_list { @layout.offers[at].grains = ["exact", "family"] }
  @has_list = true
  @listing = listing

  is_behind = @grouping[at] == "defect:family"
    and blocks.any(block => not families.has(block.buckets[at].values))
  expect is_regrouping() == (was_regrouping or is_behind)
  expect @listed_blocks() == blocks
}

// Whether or not there's a regrouping to carry on, the table then has just its grouping's blocks.
fn Model.carry_on(edit self) {
  places = @layout.offered().first_where(places => @layout.grains(places) == @grouping)
    else panic("the grouping is offered")
  outcome = @layout.outcome(places, @records, @listing)
  if is_regrouping() {
    _ = output("t regroup --step-size 2")
    @expect_grouped(outcome)
  } else {
    expect @listed_blocks().map(block => block.rows).sorted() == outcome.block_rows
  }
}

// Deletes by the terms that are printed for a block.
fn Model.drop_combination(edit self, choice: u8) {
  blocks = @listed_blocks()
  if blocks.is_empty() { return }
  block = blocks[Int(choice) % blocks.size]
  named = block.buckets.flat_map(bucket => bucket.values.map(value => Values {
    field: bucket.field,
    low: value,
    high: value,
  }))

  @expect_deleted(block.terms, named)
}

// Each bit of `picks` says whether to offer one of the grains that the field could.
fn Model.offer(edit self, at: Int, picks: u8) {
  field = @layout.offers[at].field
  possible: List<Text> = match field {
    :line | :panel => ["1", "2", "3", "10"]
    :day => ["day", "week", "month", "quarter", "year"]
    :defect => if @has_list { ["exact", "family"] } else { ["exact"] }
  }

  var grains = List<Text>()
  for bit, grain in possible {
    if ((picks >> bit) & 1) == 1 { grains.push(grain) }
  }

  before = output("t status") + output("t blocks")
  is_accepted = grains.any(grain => "{field}:{grain}" == @grouping[at])
  expect run_command("t offer {field}:{grains.join(",")}").exit_code == Int(not is_accepted)
  expect output("t status") + output("t blocks") == before
  if is_accepted { @layout.offers[at].grains = grains }
}

fn Model.delete(edit self, terms: [Term]) {
  if @refusal(terms) is some(refusal) {
    expect run_command("t delete {words(terms)}") == refusal
    return
  }

  @expect_deleted(words(terms), @named(terms))
}

fn Model.expect_deleted(edit self, terms: Str, named: [Values]) {
  shares = @listed_blocks().map(block => block.share_named(named))
  rows = @records.count(record => matches(named, record)).with_noun("row", "rows")
  unread = shares.count(share => share is :everything).with_noun("block", "blocks")
  expect output("t delete {terms}")
    == "deleted {rows}: {unread} freed unread, {shares.count(share => share is :part)} read\n"
  @records.retain(record => not matches(named, record))
}

fn Model.correct(edit self, terms: [Term], settings: Settings) {
  blocks = @stored_blocks()
  waste = status_of("waste")
  result = run_command("t correct {words(terms)} {settings.options().join(" ")}")
  if settings.options().is_empty() {
    expect result.exit_code == 2
    return
  }

  if @refusal(terms) is some(refusal) {
    expect result == refusal
    return
  }

  named = @named(terms)
  rows = @records.count(record => matches(named, record)).with_noun("row", "rows")
  expect result == CommandResult { stdout: "corrected {rows}\n" }
  @records = corrected(@records, named, settings)

  is_within_buckets = blocks.all(((block, records)) => {
    corrected(records, named, settings).all(record => block.may_hold(record))
  })

  if is_within_buckets and not is_regrouping() {
    expected = blocks.map(((block, records)) => summary(block, corrected(records, named, settings)))
    expect @stored_blocks().map(((block, records)) => summary(block, records)).sorted()
      == expected.sorted()
    expect status_of("waste") == waste
  }
}

fn corrected(records: [Record], named: [Values], settings: Settings) -> List<Record> {
  records.map(record => if matches(named, record) { settings.applied_to(record) } else { record })
}

fn Listed.may_hold(self, record: Record) -> Bool {
  @buckets.all(bucket => bucket.values.has(record.value(bucket.field)))
}

fn summary(block: Listed, records: [Record]) -> Text {
  "{block.terms}: {records.map(record => record.text()).join(" ")}"
}

// Each block and its records, which a query prints block after block.
fn Model.stored_blocks(edit self) -> List<(Listed, List<Record>)> {
  by_text = Map.of(@records, record => (record.text(), record))
  var left = output("t query").lines()[1..].map(line => by_text[line])
  var blocks = List<(Listed, List<Record>)>()
  for block in @listed_blocks() {
    rest = left.split_off(block.rows)
    blocks.push((block, replace(edit left, rest)))
  }

  blocks
}

fn Model.regroup(edit self, choice: u8, options: Str) -> Places {
  offered = @layout.offered()
  places = offered[Int(choice) % offered.size]
  @grouping = @layout.grains(places)
  _ = output("t regroup --to {@grouping.join(" --to ")} {options}")
  places
}

fn Model.expect_grouped(edit self, outcome: Outcome) {
  expect status_of("grouping") == @layout.grains(outcome.places).join(" ")
  expect @listed_blocks().map(block => block.rows).sorted() == outcome.block_rows
  expect status_of("free blocks") == "0" and status_of("waste").cut(',').0 == outcome.waste()
}

fn Model.expect_advice_followed(edit self, limit: Limit) {
  outcomes = @layout.offered().map(places => @layout.outcome(places, @records, @listing))
  finest = outcomes
    .filter(outcome => 100 * outcome.empty <= limit * outcome.slots)
    .sorted_by(outcome => (outcome.places.sum(), -outcome.combinations))
    .first()

  advice = run_command("t advise --waste-limit {limit}")
  forecasts = advice.stdout.lines()[1..]
  expect forecasts.size == outcomes.size
  for at, outcome in outcomes {
    figures = ["{outcome.combinations}", "{outcome.block_rows.size}", outcome.waste()]
    expect forecasts[at].words()
      .list()
      .join(" ")
      .starts_with((@layout.grains(outcome.places) + figures).join(" "))
    expect forecasts[at].ends_with("recommended") == (finest == outcome)
  }

  regrouping = run_command("t regroup --waste-limit {limit} --step-size 2")
  exit_code = if finest is none { 1 } else { 0 }
  expect advice.exit_code == exit_code and regrouping.exit_code == exit_code
  if finest is some(best) {
    @grouping = @layout.grains(best.places)
    @expect_grouped(best)
  }
}

fn Model.expect_answers(self, terms: [Term]) {
  if @refusal(terms) is some(refusal) {
    for options in ["", "--count"] {
      expect run_command("t query {words(terms)} {options}") == refusal
    }

    return
  }

  named = @named(terms)
  expected = @records.filter(record => matches(named, record)).map(record => record.text())
  printed =
    output("t query {words(terms)}").strip_prefix(header) else panic("a query prints the header")
  expect lines_of(printed) == expected.sorted()
  expect output("t query {words(terms)} --count") == "{expected.size}\n"
}

fn expect_agreement(layout: Layout, start: Batch, actions: Actions) {
  with_table(layout.create_command(), () => {
    var model = Model(layout)
    model.act(:insert(start))
    for (action, terms) in actions {
      model.act(action)
      model.expect_answers(terms)
      model.expect_answers([])
      expect output("t check") == "ok\n"
    }
  })
}

fn offer(field: Field, grains: Str) -> Offer {
  Offer { field, grains: grains.words().map(grain => "{grain}") }
}

test "a table by line, day and defect agrees with a plain list" (start: Batch, actions: Actions)
    with scenarios {
  set_time_limit(120s)
  offers = [offer(:line, "1 10"), offer(:day, "day week month"), offer(:defect, "exact")]
  expect_agreement(Layout { offers, page_rows: 2, block_pages: 2 }, start, actions)
}

test "a table whose grains don't nest agrees with a plain list" (start: Batch, actions: Actions)
    with scenarios {
  set_time_limit(120s)
  offers = [offer(:line, "2 3"), offer(:day, "week month quarter year")]
  expect_agreement(Layout { offers, page_rows: 1, block_pages: 3 }, start, actions)
}

test "a table whose attributes are out of order agrees with a plain list" (
  start: Batch,
  actions: Actions,
) with scenarios {
  set_time_limit(120s)
  offers = [
    offer(:defect, "exact"),
    offer(:panel, "1 2"),
    offer(:day, "day week month quarter year"),
  ]
  expect_agreement(Layout { offers, page_rows: 5, block_pages: 1 }, start, actions)
}

test "a table by one attribute agrees with a plain list" (start: Batch, actions: Actions)
    with scenarios {
  set_time_limit(120s)
  expect_agreement(
    Layout { offers: [offer(:line, "2 3 5 20")], page_rows: 2, block_pages: 1 },
    start,
    actions,
  )
}

type DefectTerm = one(Defect) | family(Family)
type DefectTerms = List<DefectTerm> where 1 <= it.size <= 4
type Rounds = List<(Listing, Batch, Action, DefectTerms, Bool)> where it.size <= 4

// Each round brings a new list, so the blocks come from several.
test "a table by family agrees with a plain list, whichever lists made its blocks" (
  first: Listing,
  start: Batch,
  rounds: Rounds,
) with scenarios {
  set_time_limit(120s)
  offers = [offer(:line, "10"), offer(:defect, "exact"), offer(:day, "quarter year")]
  layout = Layout { offers, page_rows: 3, block_pages: 1 }
  with_table(layout.create_command(), () => {
    var model = Model(layout)
    model.act(:reclassify(first))
    _ = model.regroup(2, "")
    expect model.grouping[1] == "defect:family"
    model.act(:insert(start))

    for (listing, batch, action, defects, is_deleted) in rounds {
      model.act(:reclassify(listing))
      model.act(:insert(batch))
      model.act(action)
      terms: List<Term> = defects.map(term => match term {
        :one(defect) => Term.defect(defect)
        :family(family) => Term.family(family)
      })

      model.expect_answers(terms)
      if is_deleted { model.delete(terms) }
      _ = model.listed_blocks()
      model.expect_answers([])
      expect output("t check") == "ok\n"
    }

    model.carry_on()
    model.act(:follow_advice(100))
  })
}

type Corrections = List<(Batch, Term, Settings)> where it.size <= 4

// With buckets this wide, most corrections move no row, and a combination has many blocks.
test "corrections of a table with wide buckets agree with a plain list" (rounds: Corrections)
    with scenarios {
  set_time_limit(120s)
  offers = [offer(:line, "10"), offer(:day, "year")]
  layout = Layout { offers, page_rows: 2, block_pages: 2 }
  with_table(layout.create_command(), () => {
    var model = Model(layout)
    for (batch, term, settings) in rounds {
      model.act(:insert(batch))
      model.correct([term], settings)
      model.expect_answers([term])
      model.expect_answers([])
      model.carry_on()
      expect output("t check") == "ok\n"
    }
  })
}
