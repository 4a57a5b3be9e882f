// Reads a script: the crew and the survey, and then what happens. README.md lists its lines.
import time { Date }
import ./crew { Faults, Percent }
import ./edits { Choice, Edit }
import ./estate { Estate, ProperName, TabletName }
import ./grid { Cell, Grid, Rectangle }
import ./log { TabletId, Treatment }
import ./records { Period }

pub type Step =
  | make(TabletId, Edit)
  | crash(TabletId, during: Edit?)
  | show(TabletId)
  | ledger(TabletId, Period?)
  | faults(Faults)
  | sync(group: List<TabletId>, max_ticks: Size?)
  | improvise(steps: Size)

pub data Script { estate: Estate, steps: List<(Int, Step)> }  // Each step has its line's number.

pub data BadLine { number: Int, reason: Text }

data Unreadable { reason: Text }

data Line { number: Int, words: List<Text> }

pub fn parse(text: Str) -> Script {
  lines = meaningful_lines(text)
  first = lines.first() else fail BadLine { number: 1, reason: "the script is empty" }
  tablets = parse_tablets(first.words) catch e {
    fail BadLine { number: first.number, reason: e.reason }
  }

  rows_end = 1 + (lines[1..].find_where(line => line.words[0] != "row") else lines.size - 1)
  if rows_end == 1 {
    fail BadLine { number: first.number, reason: "the survey has to follow, as in \"row A A B\"" }
  }

  estate = parse_survey(tablets, lines[1..rows_end])
  var steps = List<(Int, Step)>()
  for line in lines[rows_end..] {
    step = parse_step(estate, line.words) catch e {
      fail BadLine { number: line.number, reason: e.reason }
    }

    steps.push((line.number, step))
  }

  Script { estate, steps }
}

// Leaves out comments and blank lines.
fn meaningful_lines(text: Str) -> List<Line> {
  var lines = List<Line>()
  for index, line in text.trim_prefix("\u{feff}").lines() {
    words = line.cut('#').0.words().map(word => copy word)
    if not words.is_empty() { lines.push(Line { number: index + 1, words }) }
  }

  lines
}

fn unreadable(take reason: Text) -> Unreadable { Unreadable { reason } }

fn parse_tablets(words: [Text]) -> List<TabletName> {
  ["tablets", _, ..] =
    words else fail unreadable("a script begins with its crew, as in \"tablets ann bo\"")
  var tablets = List<TabletName>()
  for word in words[1..] {
    name = TabletName.of(word)
      else fail unreadable("a tablet's name is letters from a to z, and {word} isn't")
    if tablets.has(name) { fail unreadable("there are two tablets called {name}") }
    tablets.push(name)
  }

  tablets
}

const name_rule = "a stand's name is a capital letter, and then any letters and digits"

fn parse_survey(take tablets: List<TabletName>, rows: [Line]) -> Estate {
  width = rows[0].words.size - 1
  var stand_at = List<ProperName>()
  for row in rows {
    if width == 0 or row.words.size - 1 != width {
      fail BadLine {
        number: row.number,
        reason: "rows need the same number of cells, and at least one",
      }
    }

    for word in row.words[1..] {
      stand_at.push(ProperName.of(word) else fail BadLine { number: row.number, reason: name_rule })
    }
  }

  Estate(tablets, Grid { width, height: rows.size }, stand_at) catch e {
    fail BadLine {
      number: rows[e.stray / width].number,
      reason: "the stand {stand_at[e.stray]} isn't connected",
    }
  }
}

fn parse_step(estate: Estate, words: [Text]) -> Step {
  if words[0].strip_suffix(":") is some(name) {
    id = parse_tablet(estate, name)
    return match words[1..] {
      ["show"] => :show(id)
      ["ledger", ..] => :ledger(id, parse_period(words[2..]))
      ["crash"] => :crash(id, none)
      ["crash", "during", ..] => :crash(id, parse_edit(estate.grid(), words[3..]))
      else => :make(id, parse_edit(estate.grid(), words[1..]))
    }
  }

  match words {
    ["faults", ..] => :faults(parse_faults(words[1..]))
    ["sync", ..] => parse_sync(estate, words[1..])
    ["improvise", count] => :improvise(parse_count(count))
    ["tablets" | "row", ..] => fail unreadable("the crew and the survey belong at the top")
    else =>
      fail unreadable("expected faults, sync, improvise COUNT, or a tablet's name and a colon")
  }
}

fn parse_tablet(estate: Estate, name: Str) -> TabletId {
  estate.tablets.find_where(tablet => tablet == name)
    else fail unreadable("there's no tablet called {name}")
}

fn parse_edit(grid: Grid, words: [Text]) -> Edit {
  if words is [verb, stand, ..]
      and Treatment.all.first_where(kind => kind.verb == verb) is some(kind) {
    return parse_work(grid, kind, parse_choice(grid, stand), words[2..])
  }

  match words {
    ["split", stand, _, ..] =>
      :split(parse_choice(grid, stand), words[2..].map(word => parse_area(grid, word)))
    ["combine", _, _, ..] => :combine(words[1..].map(word => parse_choice(grid, word)))
    ["name", stand, name] =>
      :name(parse_choice(grid, stand), ProperName.of(name) else fail unreadable(name_rule))
    ["strike", record] => :correct(:strike, record)
    ["restore", record] => :correct(:restore, record)
    else => fail unreadable(
      "expected split STAND CELLS..., combine STAND STAND..., plant STAND, thin STAND,"
        + " name STAND NAME, strike RECORD or restore RECORD"
    )
  }
}

// `words` follow the stand: any marks, and then perhaps a date.
fn parse_work(grid: Grid, treatment: Treatment, take stand: Choice, words: [Text]) -> Edit {
  marks_end = words.find("on") else words.size
  marked = words[..marks_end].map(word => parse_area(grid, word))
  match words[marks_end..] {
    [] => :treat(treatment, stand, marked, none)
    [_, date] => :treat(treatment, stand, marked, parse_date(date))
    else => fail unreadable("a date ends the line, as in \"on 2026-04-12\"")
  }
}

fn parse_date(word: Str) -> Date {
  Date.parse(word) else fail unreadable("{word} isn't a real day, written as YYYY-MM-DD")
}

fn parse_period(words: [Text]) -> Period? {
  match words {
    [] => none
    [year] if Date.parse("{year}-01-01") is some(first) => Period {
      first,
      last: parse_date("{year}-12-31"),
    }
    [from, to] => {
      (first, last) = (parse_date(from), parse_date(to))
      if last < first { fail unreadable("the period ends before it starts") }
      Period { first, last }
    }
    else => fail unreadable("a ledger's period is a year of four digits, or two dates")
  }
}

fn parse_choice(grid: Grid, word: Str) -> Choice {
  if word.strip_prefix("@") is some(cell) { :at(parse_cell(grid, cell)) } else { :named(word) }
}

// One cell, such as b2, or a rectangle, such as a1:c4.
fn parse_area(grid: Grid, word: Str) -> Rectangle {
  (corner, opposite) = word.cut(':')
  Rectangle { corner: parse_cell(grid, corner), opposite: parse_cell(grid, opposite else corner) }
}

fn parse_cell(grid: Grid, name: Str) -> Cell {
  grid.cell_named(name)
    else fail unreadable("\"{name}\" isn't a cell from a1 to {grid.cell_name(grid.size() - 1)}")
}

fn parse_faults(words: [Text]) -> Faults {
  var faults = Faults {}
  for pair in words.chunks(2) {
    chance = parse_percent(pair) else fail unreadable("{pair[0]} needs a percentage from 0 to 99")
    match pair[0] {
      "loss" => faults.loss = chance
      "delay" => faults.delay = chance
      "repeat" => faults.repeat = chance
      "crash" => faults.crash = chance
      else => fail unreadable("the faults are loss, delay, repeat and crash")
    }
  }

  faults
}

fn parse_percent(pair: [Text]) -> Percent? {
  [_, number] = pair else return none
  Percent.of(try number.trim_suffix("%").to_int())
}

fn parse_sync(estate: Estate, words: [Text]) -> Step {
  var names = words, max_ticks: Size? = none
  if words is [.., "for", count] and not estate.tablets.any(tablet => tablet == count) {
    max_ticks = parse_count(count)
    names = words[..words.size - 2]
  }

  if names.is_empty() {
    return :sync(List.filled_by(estate.tablets.size, id => Size(id)), max_ticks)
  }

  group = names.map(name => parse_tablet(estate, name))
  if group.size < 2 or Set.of(group).size < group.size {
    fail unreadable("a sync needs two or more tablets, each named once")
  }

  :sync(group, max_ticks)
}

fn parse_count(word: Str) -> Size {
  number = word.to_int() else fail unreadable("{word} isn't a count")
  Size.of(number) else fail unreadable("{word} isn't a count")
}
