// Reads steps such as "a b > c", which reads a and b and writes c.
fn parse(lines: [Str]) -> List<Step> {
  lines.map(line => {
    (reads, some(writes)) = line.cut('>') else panic("a step has a >")
    Step { code: line, folder: "/", reads: names(reads), writes: names(writes) }
  })
}

fn names(text: Str) -> List<Text> { text.words().map(word => "{word}") }

fn needed(lines: [Str], goals: Str) -> List<Bool> {
  needed_steps(parse(lines), Set.of(names(goals)))
}

test "a result that's overwritten without being used is skipped" {
  expect needed(["> a", "> a"], "a") == [false, true]
}

test "a result that's used before it's overwritten is needed" {
  expect needed(["> a", "a > b", "> a"], "a b") == [true, true, true]
  expect needed(["> a", "a > a"], "a") == [true, true]
}

test "a use counts only if the step that used it is needed" {
  expect needed(["> a", "a > b", "> a", "> b"], "a b") == [false, false, true, true]
  expect needed(["> a", "a >", "> a"], "a") == [false, false, true]
}

test "a step is needed if any one of its results is" {
  expect needed(["> a b", "> a"], "a b") == [true, true]
  expect needed(["> a b", "> a", "> b"], "a b") == [false, true, true]
}

expect needed([], "").is_empty()
