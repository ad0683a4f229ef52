import ./steps { StepNumber }

// Reads steps such as "a b > c", which reads a and b and writes c.
fn parse(lines: [Str]) -> List<Entry> {
  List.filled_by(lines.size, at => {
    (reads, some(writes)) = lines[at].cut('>') else panic("a step has a >")
    entry_at(at, names(reads), names(writes))
  })
}

fn entry_at(at: Int, reads: List<Text>, writes: List<Text>) -> Entry {
  Entry {
    number: StepNumber(at + 1),
    step: Step { code: "", folder: "/", reads, writes },
    sources: [],
  }
}

fn names(text: Str) -> List<Text> { text.words().map(word => "{word}") }

fn needed(lines: [Str], goals: Str) -> List<Bool> {
  needed_steps(parse(lines), Set.of(names(goals)))
}

test "a result that's overwritten without being used is skipped" {
  expect needed(["> a", "> a"], "a") == [false, true]
}

test "a result that's used before it's overwritten is needed" {
  expect needed(["> a", "a > b", "> a"], "a b") == [true, true, true]
  expect needed(["> a", "a > a"], "a") == [true, true]
}

test "a use counts only if the step that used it is needed" {
  expect needed(["> a", "a > b", "> a", "> b"], "a b") == [false, false, true, true]
  expect needed(["> a", "a >", "> a"], "a") == [false, false, true]
}

test "a step is needed if any one of its results is" {
  expect needed(["> a b", "> a"], "a b") == [true, true]
  expect needed(["> a b", "> a", "> b"], "a b") == [false, true, true]
}

expect needed([], "").is_empty()

const first_blocked: Blocked = Map.of_pairs([(0, "failed")])

test "a blocked step loses the tables that depend on it, and no others" {
  result = plan(parse(["> a", "a > b", "> c", "b c > d"]), first_blocked)
  expect result.replay == [2]
  expect result.lost == Map.of_pairs([("a", 0), ("b", 0), ("d", 0)])
}

test "a blocked step that isn't needed loses nothing" {
  expect plan(parse(["> a", "> a"]), first_blocked) == Plan { replay: [1], lost: Map() }
}

test "a step that only feeds a lost table is skipped" {
  result = plan(parse(["> a", "> b", "a b > a b"]), first_blocked)
  expect result.replay.is_empty() and result.lost.size == 2
}

type Name = a | b | c  // With only three, steps often share a table.
data Drawn { reads: List<Name>, writes: List<Name>, is_blocked: Bool }

// Runs steps on tables whose contents say which step made them, and from which contents.
fn contents_after(entries: [Entry], order: [Int], edit numbers: Map<Text, Int>) -> Map<Text, Int> {
  var tables = Map<Text, Int>()
  for at in order {
    inputs = entries[at].step.reads.map(table => tables.get(table) else -1)
    for table in entries[at].step.writes {
      count = numbers.size
      tables[table] = numbers.get_or_insert("{at} {table} {inputs}", count)
    }
  }

  tables
}

test "a replay gives each table that isn't lost the contents that it had" (drawn: List<Drawn>) {
  var entries = List<Entry>(), everything = List<Int>(), blocked: Blocked = Map()
  for at, each in drawn {
    (reads, writes) = (each.reads.map(n => "{n.name}"), each.writes.map(n => "{n.name}"))
    entries.push(entry_at(at, reads, writes))
    everything.push(at)
    if each.is_blocked { blocked[at] = "failed" }
  }

  result = plan(entries, blocked)
  var numbers = Map<Text, Int>()
  original = contents_after(entries, everything, edit numbers)
  rebuilt = contents_after(entries, result.replay, edit numbers)
  for table, contents in original {
    expect result.lost.has(table) or rebuilt.get(table) == contents
  }

  if blocked.is_empty() { expect result.lost.is_empty() }
}
