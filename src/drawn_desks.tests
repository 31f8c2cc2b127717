// Draws a desk's lists and calls, and compares all that the page is sent about them with a slow
// model of NOTES.md. The model reads its own plain lists, and calls none of the code that it
// checks.
import calls { CallError }
import csv
import random
import extra/data_table { Query }
import server/backend { Now, fake_user }
import ../share/catalog { Choice, EntryName, Trait }
import ../share/contrast { Condition, Contrast, Half, Pair, Tally }
import ../share/period { Period }
import ./call_search
import ./call_sheet
import ./crossing { Cell }
import ./evidence { Evidence, most_modeled_calls, slow_rating }
import ./findings { ComplaintCount, Finding, Pattern, Report, SetAside }
import ./issues
import ./lists
import ./state { Call, Conditions, Fix, Issue, ListId, Setup, State }
import ./tracking { Figures }

const now: Now = Moment.epoch() + 24h * 365

data Desk {
  complaints: List<Choice>,
  traits: List<Trait>,
  calls: List<Call>,
  issues: List<Issue> = [],
}

// ## Drawing a desk

fn draw_entry(edit rng: random.Rng, edit db: State, list: ListId) -> Choice {
  name = EntryName.of("Entry {db.entries.size()}") else panic("it's short")
  (id, is_retired) = (lists.add_entry(edit db, list, name), rng.chance(0.15))
  _ = db.entries.update(id, entry => { entry.is_retired = is_retired })
  Choice { id, name, is_retired }
}

fn draw_traits(edit rng: random.Rng, edit db: State) -> List<Trait> {
  entries = List.filled_by(1 + rng.below(5), _ => draw_entry(edit rng, edit db, :traits))
  var traits =
    entries.map(it => Trait { id: it.id, name: it.name, is_retired: it.is_retired, values: [] })

  // The values are added in no order. Most traits have two, so that a pair has calls enough.
  var owners = List<Int>()
  for at in 0..traits.size {
    owners.grow_by(if rng.chance(0.7) { 2 } else { rng.below(5) }, at)
  }

  rng.shuffle(edit owners)
  for at in owners {
    edit listed = traits[at]
    listed.values.push(draw_entry(edit rng, edit db, :values_of(listed.id)))
  }

  traits
}

fn draw_setup(edit rng: random.Rng, traits: [Trait], known: F64) -> Setup {
  var setup = Setup()
  for listed in traits {
    value = rng.choice(listed.values) else continue
    if rng.chance(known) { setup[listed.id] = value.id }
  }

  setup
}

// Most calls are recent, and the others are at the very edge of a period. A call is in the future
// if the server's clock has been set back.
fn draw_time(edit rng: random.Rng) -> Moment {
  if rng.chance(0.7) { return now - 1h * rng.below(100) }
  now - 24h * [0, 7, 30, 90][rng.below(4)] + 1ms * (rng.below(3) - 1)
}

// The first complaint is given a cause, of one value or two, so that some findings are strong.
fn draw_desk(seed: u32, edit db: State) -> Desk {
  var rng = random.new(seed)
  complaints = List.filled_by(2 + rng.below(2), _ => draw_entry(edit rng, edit db, :complaints))
  traits = draw_traits(edit rng, edit db)
  cause = draw_setup(edit rng, rng.sample(traits, min(2, traits.size)), 0.9)
  (known, strength) = ([0.7, 0.9, 1.0][rng.below(3)], 0.4 + rng.float() * 0.6)
  calls = List.filled_by(min(rng.below(250), most_modeled_calls), _ => {
    setup = draw_setup(edit rng, traits, known)
    is_caused = cause.all((id, value_id) => setup.get(id) == value_id) and rng.chance(strength)
    at = if is_caused or rng.chance(0.1) { 0 } else { 1 + rng.below(complaints.size - 1) }
    agent_id: Text? = if rng.chance(0.2) { none } else { "agent {rng.below(2)}" }
    Call { agent_id, logged_at: draw_time(edit rng), complaint_id: complaints[at].id, setup }
  })

  for call in calls { _ = db.add_call(call) }
  unheard_of = draw_entry(edit rng, edit db, :complaints)
  Desk { complaints: complaints + [unheard_of], traits, calls }
}

// Adds up to three issues, which may overlap. A fixed one was marked at any point among the calls.
fn Desk.draw_issues(edit self, seed: u32, edit db: State) {
  var rng = random.new(seed ^ 1)
  for at in 0..rng.below(4) {
    setup = draw_setup(edit rng, rng.sample(@traits, min(2, @traits.size)), 0.8)
    values = setup.map((trait_id, value_id) => Condition { trait_id, value_id })
    issue = Issue {
      complaint_id: @complaints[rng.below(2)].id,
      conditions: Conditions.of(values.sorted_by(it => it.trait_id)) else continue,
      name: EntryName.of("Issue {at}") else panic("it's short"),
      advice: "",
      fix: if rng.chance(0.4) {
        Fix { at: now, last_call: rng.below(@calls.size + 1) }
      } else {
        none
      },
    }

    db.issues.insert("{at}", issue)
    @issues.push(issue)
  }
}

// ## The model

table days_in(period: Period) -> Int {
  :week    => 7
  :month   => 30
  :quarter => 90
  :ever    => 10_000
}

fn Desk.is_paused(self, issue: Issue) -> Bool {
  @traits.any(listed => listed.is_retired and issue.conditions.any(it => it.trait_id == listed.id))
}

// `at` is the call's place in `calls`.
fn Desk.sets_aside(self, issue: Issue, at: Int) -> Bool {
  call = @calls[at]
  is_clear = issue.conditions.any(it => knows(call, [it]) and not meets(call, [it]))
  calls_by_then = issue.fix?.last_call else @calls.size
  not @is_paused(issue) and not is_clear and at < calls_by_then
}

// The calls of one period, as they bear on one complaint.
data Study {
  calls: List<Call>,
  set_aside: SetAside,
  complaint_id: Int,
  conditions: List<Condition>,
}

fn Desk.study(self, complaint_id: Int, period: Period, include_issues: Bool) -> Study {
  var aside = List<Call>(), clear = List<Call>()
  for at, call in @calls {
    if call.logged_at < now - 24h * days_in(period) { continue }
    if @issues.any(it => @sets_aside(it, at)) { aside.push(call) } else { clear.push(call) }
  }

  Study {
    calls: if include_issues { clear + aside } else { clear },
    set_aside: SetAside {
      calls: aside.size,
      hits: aside.count(it => it.complaint_id == complaint_id),
      hits_left: clear.count(it => it.complaint_id == complaint_id),
      is_included: include_issues,
    },
    complaint_id,
    conditions: @traits.filter(it => not it.is_retired).flat_map(conditions_of),
  }
}

fn conditions_of(listed: Trait) -> List<Condition> {
  listed.values.map(it => Condition { trait_id: listed.id, value_id: it.id })
}

fn meets(call: Call, conditions: [Condition]) -> Bool {
  conditions.all(it => call.setup.get(it.trait_id) == it.value_id)
}

fn Study.tally(self, is_counted: fn(Call) -> Bool) -> Tally {
  Tally {
    calls: @calls.count(it => is_counted(it)),
    hits: @calls.count(it => is_counted(it) and it.complaint_id == @complaint_id),
  }
}

fn Study.contrast(self, known: [Condition], wanted: [Condition]) -> Contrast {
  Contrast {
    inside: @tally(call => knows(call, known) and meets(call, wanted)),
    outside: @tally(call => knows(call, known) and not meets(call, wanted)),
  }
}

fn knows(call: Call, conditions: [Condition]) -> Bool {
  conditions.all(it => call.setup.has(it.trait_id))
}

fn Study.all_pairs(self) -> List<(Condition, Condition)> {
  @conditions.flat_map(first => {
    @conditions.filter(it => it.trait_id > first.trait_id).map(second => (first, second))
  })
}

fn Study.comparison_count(self) -> Int { @conditions.size + @all_pairs().size }

fn Study.cell(self, first: Condition, second: Condition) -> Cell {
  both = [first, second]
  halves = both.map(it => Half {
    condition: it,
    alone: @contrast([it], [it]),
    on_same_calls: @contrast(both, [it]),
  })

  // A pair is as sure as the weakest of its leads: over the rest, and over each value without the
  // other.
  together = @contrast(both, both)
  var rivals =
    both.map(half => @tally(it => knows(it, both) and meets(it, [half]) and not meets(it, both)))
  rivals.push(together.outside)
  count = @comparison_count()
  ratings = rivals.map(outside => slow_rating(Contrast { inside: together.inside, outside }, count))
  Cell {
    pair: Pair { first: halves[0], second: halves[1], together },
    evidence: ratings.max_by(rank) else panic("there are three"),
  }
}

table rank(rating: Evidence) -> Int {
  :strong   => 0
  :possible => 1
  :weak     => 2
}

// Shares and gaps are in whole parts of 10^15. That's fine enough to tell any two apart, and
// each is rounded only once, so two that are equal stay equal.
const whole = 1_000_000_000_000_000

fn share(tally: Tally) -> i128 { i128(tally.hits) * whole / i128(max(1, tally.calls)) }

fn gap(contrast: Contrast) -> i128 {
  Contrast { inside, outside } = contrast
  if inside.calls == 0 or outside.calls == 0 { return 0 }
  i128(inside.hits * outside.calls - outside.hits * inside.calls) * whole
    / i128(inside.calls * outside.calls)
}

fn stands_out(contrast: Contrast) -> Bool {
  min(contrast.inside.calls, contrast.outside.calls) >= 5 and gap(contrast) > 0
}

fn Study.singles(self) -> List<Finding> {
  in_order(@conditions.filter_map(condition => {
    contrast = @contrast([condition], [condition])
    if not stands_out(contrast) { return none }
    Finding {
      conditions: [condition],
      contrast,
      evidence: slow_rating(contrast, @comparison_count()),
    }
  }))
}

fn Study.pairs(self) -> List<Finding> {
  in_order(@all_pairs().filter_map(((one, other)) => {
    cell = @cell(one, other)
    Pair { first, second, together } = cell.pair
    beats_each = [first.alone, first.on_same_calls, second.alone, second.on_same_calls].all(
      it => share(together.inside) > share(it.inside) and gap(together) > gap(it)
    )
    if not (stands_out(together) and beats_each) { return none }
    Finding {
      conditions: [one, other],
      contrast: together,
      evidence: cell.evidence,
      halves: [first, second],
    }
  }))
}

fn in_order(found: [Finding]) -> List<Finding> {
  found.sorted_by(
    it => (rank(it.evidence), -gap(it.contrast), it.conditions.map(part => part.value_id))
  )
}

fn Desk.report(self, chosen: Choice, period: Period, include_issues: Bool = false) -> Report {
  study = @study(chosen.id, period, include_issues)
  (pairs, singles) = (study.pairs(), study.singles())
  complaints = @complaints.map(complaint => ComplaintCount {
    complaint,
    calls: study.calls.count(it => it.complaint_id == complaint.id),
  })

  Report {
    complaints: complaints.filter(it => not (it.complaint.is_retired and it.calls == 0)),
    chosen,
    overall: study.tally(_ => true),
    sample_count: study.calls.count(it => it.agent_id is none),
    set_aside: study.set_aside,
    comparison_count: study.comparison_count(),
    headline: in_order((pairs + singles).filter(it => it.evidence is :strong))
      .first_where(_ => true),
    pairs,
    singles,
  }
}

fn Desk.figures(self, issue: Issue) -> Figures {
  cut = issue.fix?.last_call else @calls.size
  whole_desk = @study(issue.complaint_id, :ever, true)
  (before, since) =
    (Study { ..whole_desk, calls: @calls[..cut] }, Study { ..whole_desk, calls: @calls[cut..] })
  fitting =
    @calls.filter(it => it.complaint_id == issue.complaint_id and meets(it, issue.conditions))
  Figures {
    set_aside: List.filled_by(@calls.size, at => at).count(at => @sets_aside(issue, at)),
    before: before.contrast(issue.conditions, issue.conditions),
    since: since.contrast(issue.conditions, issue.conditions),
    weeks: [56, 49, 42, 35, 28, 21, 14, 7].map(days => {
      start = now - 24h * days
      fitting.count(it => it.logged_at >= start and (days == 7 or it.logged_at < start + 24h * 7))
    }),
  }
}

// ## The tests

test "a report is what the model makes of the same calls" (seed: u32) {
  var db = state.empty()
  desk = draw_desk(seed, edit db)
  for period in Period.all {
    for complaint in desk.complaints {
      expect findings.report(fake_user("agent 0"), db, now, complaint.id, period)
        == desk.report(complaint, period)
    }
  }

  expect findings.report(fake_user("agent 0"), db, now, none, :ever)?.chosen
    == desk.complaints.first_where(it => not it.is_retired)
  expect findings.report(fake_user("agent 0"), db, now, desk.traits[0].id, :ever) fails CallError(e)
    and e.kind is :not_found
}

test "a report looks past the issues as the model does, unless it includes them" (
  seed: u32,
  period: Period,
) {
  var db = state.empty()
  var desk = draw_desk(seed, edit db)
  (user, complaint) = (fake_user("agent 0"), copy desk.complaints[0])
  before = findings.report(user, db, now, complaint.id, period) else panic("it's listed")
  desk.draw_issues(seed, edit db)
  expect findings.report(user, db, now, complaint.id, period) == desk.report(complaint, period)
  set_aside = desk.study(complaint.id, period, true).set_aside
  expect findings.report(user, db, now, complaint.id, period, include_issues: true)
    == Report { ..before, set_aside }
}

test "a call fits the pattern that the model finds for it" (seed: u32) {
  var db = state.empty()
  var desk = draw_desk(seed, edit db)
  expect_patterns(desk, db)
  desk.draw_issues(seed, edit db)
  expect_patterns(desk, db)
}

fn expect_patterns(desk: Desk, db: State) {
  for complaint in desk.complaints {
    report = desk.report(complaint, :ever)
    strong = in_order(report.pairs + report.singles).filter(it => it.evidence == :strong)
    known = strong.filter(found => {
      found.conditions.size == 2
        or not strong.any(it => it.conditions.size == 2 and it.conditions.has(found.conditions[0]))
    })

    for at, call in desk.calls[..min(20, desk.calls.size)] {
      if call.complaint_id != complaint.id { continue }
      fitting = known.first_where(it => meets(call, it.conditions))
      expect findings.pattern_of(fake_user("agent 0"), db, now, at + 1)
        == fitting.map(finding => Pattern {
          complaint_id: complaint.id,
          finding,
          sample_count: report.sample_count,
        })
    }
  }
}

fn expect_grids(
  desk: Desk,
  db: State,
  complaint: Choice,
  period: Period,
  include_issues: Bool = false,
) {
  (study, active) =
    (desk.study(complaint.id, period, include_issues), desk.traits.filter(it => not it.is_retired))
  for asked_rows in desk.traits {
    for asked_columns in desk.traits {
      found = crossing.grid(
        fake_user("agent 0"),
        db,
        now,
        complaint.id,
        asked_rows.id,
        asked_columns.id,
        period,
        include_issues: include_issues,
      )
      expect (found is none) == (active.size < 2)
      grid = found else continue
      rows = if asked_rows.is_retired { active[0] } else { asked_rows }
      free = active.filter(it => it != rows)
      columns = if free.has(asked_columns) { asked_columns } else { free[0] }
      expect (grid.complaint, grid.rows, grid.columns) == (complaint, rows, columns)

      cells =
        conditions_of(rows).flat_map(row => conditions_of(columns).map(it => study.cell(row, it)))
      expect grid.cells.sorted_by(
        it => (it.pair.first.condition.value_id, it.pair.second.condition.value_id)
      ) == cells.filter(it => it.pair.together.inside.calls > 0)
      expect grid.set_aside == study.set_aside
      expect grid.sample_count == study.calls.count(it => it.agent_id is none)
      expect grid.left_out
        == study.calls.count(it => not (it.setup.has(rows.id) and it.setup.has(columns.id)))
    }
  }
}

test "a grid has the model's square for each pair that some call has" (seed: u32, period: Period) {
  var db = state.empty()
  desk = draw_desk(seed, edit db)
  expect_grids(desk, db, desk.complaints[0], :ever)
  expect_grids(desk, db, desk.complaints[1], period)
}

test "a grid looks past the issues as the model does, unless it includes them" (
  seed: u32,
  period: Period,
  include_issues: Bool,
) {
  var db = state.empty()
  var desk = draw_desk(seed, edit db)
  desk.draw_issues(seed, edit db)
  expect_grids(desk, db, desk.complaints[0], period, include_issues: include_issues)
}

test "the issues' order and figures are the model's" (seed: u32) {
  var db = state.empty()
  var desk = draw_desk(seed, edit db)
  desk.draw_issues(seed, edit db)
  newest_first = desk.issues.reversed()
  listed = newest_first.filter(it => it.fix is none) + newest_first.filter(it => it.fix is not none)
  expect tracking.overview(fake_user("agent 0"), db, now)
      .map(it => (it.issue.description.name, it.is_paused, it.figures))
    == listed.map(it => (it.name, desk.is_paused(it), desk.figures(it)))
}

test "a call is given the advice that the model finds for it" (seed: u32) {
  var db = state.empty()
  var desk = draw_desk(seed, edit db)
  desk.draw_issues(seed, edit db)
  open = desk.issues.filter(it => it.fix is none and not desk.is_paused(it))
  for at, call in desk.calls {
    fitted = open.filter(it => it.complaint_id == call.complaint_id and meets(call, it.conditions))
    expect issues.advising(fake_user("agent 0"), db, at + 1).map(it => it.description.name)
      == fitted.map(it => it.name)
  }
}

// The tests above would show little if the desks had nothing to find.
test "the drawn desks have pairs and singles of every rating" {
  var pairs = List<Finding>(), singles = List<Finding>()
  for seed in 0..500 {
    var db = state.empty()
    desk = draw_desk(u32(seed), edit db)
    report = desk.report(desk.complaints[0], :ever)
    pairs.extend(report.pairs)
    singles.extend(report.singles)
  }

  for rating in Evidence.all {
    expect pairs.count(it => it.evidence == rating) >= 5
    expect singles.count(it => it.evidence == rating) >= 5
  }
}

test "the table has just the calls that a finding counts" (seed: u32, period: Period) {
  var db = state.empty()
  var desk = draw_desk(seed, edit db)
  desk.draw_issues(seed, edit db)
  for include_issues in [false, true] { expect_tables(desk, db, period, include_issues) }
}

fn expect_tables(desk: Desk, db: State, period: Period, include_issues: Bool) {
  report = desk.report(desk.complaints[0], period, include_issues: include_issues)
  everything = desk.study(report.chosen.id, period, true)
  hiding = if include_issues { "" } else { ",set_aside:hide" }
  for found in report.pairs + report.singles {
    filters = found.conditions.map(it => "{catalog.trait_filter(it.trait_id)}:{it.value_id}")
    query = Query {
      filter: "{filters.join(",")},complaint:{report.chosen.id},period:{period.name}{hiding}",
    }

    page = call_search.list(fake_user("agent 0"), db, now, query)
    expect page.total == found.contrast.inside.hits and not page.rows.is_empty()
    expect page.total + page.set_aside == everything.tally(it => meets(it, found.conditions)).hits
    for row in page.rows {
      expect include_issues or not desk.issues.any(it => desk.sets_aside(it, row.number - 1))
      call = desk.calls[row.number - 1]
      expect call.complaint_id == report.chosen.id and meets(call, found.conditions)
      expect call.logged_at >= now - 24h * days_in(period)
    }
  }
}

test "a download has the model's calls, in the order of the table's pages" (
  seed: u32,
  period: Period,
) {
  var db = state.empty()
  var desk = draw_desk(seed, edit db)
  desk.draw_issues(seed, edit db)
  (user, complaint) = (fake_user("agent 0"), desk.complaints[0])
  for sort in ["", "number", "complaint", "-agent", "logged_at"] {
    for is_narrowed in [false, true] {
      narrowing = if is_narrowed { ",set_aside:hide,complaint:{complaint.id}" } else { "" }
      query = Query { filter: "period:{period.name}{narrowing}", sort, page: 2 }
      total = call_search.list(user, db, now, query).total
      numbers = List
        .filled_by(total.ceil_div(query.page_size), i => query.with_page(i + 1))
        .flat_map(page => call_search.list(user, db, now, page).rows.map(it => it.number))

      expect numbers.sorted() == List.filled_by(desk.calls.size, at => at + 1).filter(number => {
        call = desk.calls[number - 1]
        is_kept = call.complaint_id == complaint.id
          and not desk.issues.any(it => desk.sets_aside(it, number - 1))
        call.logged_at >= now - 24h * days_in(period) and (is_kept or not is_narrowed)
      })

      expect csv.rows(call_sheet.download(user, db, now, query), ',')[1..]
        == numbers.map(number => desk.sheet_row(number))
    }
  }
}

// Nobody on a drawn desk has a name, and no call has a note.
fn Desk.sheet_row(self, number: Int) -> List<Text> {
  call = @calls[number - 1]
  var row: List<Text> = ["{number}", "{call.logged_at}"[..16].replace("T", " ")]
  row.push(if call.agent_id is none { "Sample" } else { "Someone" })
  row.push(name_among(@complaints, call.complaint_id))
  for listed in @traits.filter(it => not it.is_retired) {
    row.push(name_among(listed.values, call.setup.get(listed.id)))
  }

  row.push("")
  row
}

fn name_among(choices: [Choice], id: Int?) -> Text {
  (choices.first_where(it => it.id == id) else return "").name
}
