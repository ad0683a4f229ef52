// Drawn sessions, compared with a model that keeps every version of every table. It shares no code
// with the daemon.
import server/scenarios { CommandResult, run_command, write_file }
import ../main { Scratch, set_scratch, with_daemon }
import ../toy { Bench, Toy, contents, crash_helper, restart_after_power_loss, run_all, session }

with Toy = Bench {}

type Name = a | b | c
type Names = List<Name> where it.size <= 3

type Fault = fail_midway | crash
type File = x | y

data DrawnRefresh { named: File?, is_forced: Bool, retries: Bool, is_dry: Bool = false }

type Deed =
  | transform(reads: Names, writes: Names, is_in_scratch: Bool)
  | load(Name, File)
  | export(Name)
  | fail_midway(Name)
  | edit_source(File)
  | set_scratch(Scratch)
  | crash
  | undo(is_forced: Bool)
  | undo_step(which: u8, is_forced: Bool)
  | rebuild(is_forced: Bool, retries: Bool)
  | refresh(DrawnRefresh)
  | restart
  | break_step(which: u8, Fault)  // A recorded step goes wrong if it's replayed.
  | mend_steps

type Deeds = List<Deed> where it.size <= 14

// The model keeps a copy of every table after every step, so it needs no plan. `needs` has the
// positions of all the steps that went into a table.
data ModelTable { text: Text, needs: Set<Int> }

data ModelStep {
  code: Text,
  reads: List<Name> = [],
  writes: List<Name>,
  source: (File, Int)? = none,  // the version that it loaded
  tables: Map<Text, ModelTable> = Map(),
  is_in_scratch: Bool = false,
  fault: Fault? = none,
  has_crashed: Bool = false,
  is_stranded: Bool = false,  // Since an undo, running it again would give other tables.
}

data Model {
  steps: List<ModelStep> = [],
  versions: [Int; 2] = [0, 0],  // what each File holds
  exported: List<Name> = [],
  scratch: Scratch = :folder,
  lost: Set<Text> = Set(),
}

fn Model.tables(self) -> Map<Text, ModelTable> { copy @steps.last()?.tables else Map() }

fn Model.can_read(self, name: Str) -> Bool { @tables().has(name) and not @lost.has(name) }

// Adds a step, and works out its `tables`.
fn Model.write(edit self, take step: ModelStep) {
  if step.writes.is_empty() { return }
  step.tables = @tables()
  inputs = step.reads.filter_map(name => copy step.tables.get(name.name))  // An undo may take one.
  var texts = inputs.map(input => input.text)
  if step.source is some((_, version)) { texts.push("{version}") }
  needs = Set.of(inputs.flat_map(input => input.needs.keys()) + [@steps.size])
  for name in step.writes {
    step.tables[name.name] = ModelTable { text: "{step.code}({texts.join(",")})", needs }
    @lost.swap_remove(name.name)
  }

  @steps.push(step)
}

// Takes back one step. No other may come out differently, so those that would can't run again.
fn Model.without(self, undone: Int) -> Model {
  var after = Model { ..self, steps: [] }
  for at, step in @steps {
    if at == undone { continue }
    after.write(step)
    edit again = after.steps[after.steps.size - 1]
    name = step.writes[0].name
    if again.tables[name].text != step.tables[name].text { again.is_stranded = true }
  }

  after
}

fn Model.changed_source(self, step: ModelStep) -> File? {
  (file, version) = try step.source
  if version == @versions[Int(file)] { none } else { file }
}

// The steps that are known to be unusable before a replay begins.
fn Model.unusable(self) -> Set<Int> {
  var found = Set<Int>()
  for at, step in @steps {
    if step.has_crashed or step.is_stranded or @changed_source(step) is not none { found.add(at) }
    if step.is_in_scratch and @scratch is not :folder { found.add(at) }
  }

  found
}

fn Model.tables_needing(self, steps: Set<Int>) -> Set<Text> {
  Set.of(@tables()
    .filter_map((name, table) => if table.needs.has_any(steps) { name } else { none }))
}

// Returns what the helpers should run, as `Toy.take_runs` shows it. They stop if one of the
// tables in `kept` is lost.
fn Model.restart_helper(edit self, kept: Set<Text> = Set()) -> Text {
  tables = @tables()
  var unusable = @unusable(), runs = "|", next = 0
  while next < @steps.size {
    at = next
    next += 1
    if not tables.any((_, each) => each.needs.has(at) and not each.needs.has_any(unusable)) {
      continue
    }

    edit step = @steps[at]
    runs.add(" {step.code}")
    if step.fault is not none { unusable.add(at) }
    crashes = step.fault is some(:crash)
    if crashes { step.has_crashed = true }
    if @tables_needing(unusable).has_any(kept) { break }
    if crashes {
      runs.add(" |")
      next = 0
    }
  }

  @lost = @tables_needing(unusable)
  runs
}

// Expects an undo or a rebuild to turn the model into `after`, or else to name the ready tables
// that it would lose and do nothing.
fn Model.ask(edit self, command: Str, is_forced: Bool, take after: Model) -> Text {
  result = session("{command}{if is_forced { " --force" } else { "" }}")
  doomed = after.tables_needing(after.unusable()).filter(name => @can_read(name))
  if not is_forced and not doomed.is_empty() {
    expect result.exit_code == 1 and named(result, " can't be rebuilt") == doomed
    return ""
  }

  self = after
  runs = @restart_helper()
  expect result.exit_code == if @lost.is_empty() { 0 } else { 3 }
  expect named(result, " is lost") == @lost
  runs
}

// Expects a refresh to do what the model does, and returns what the helpers should have run.
fn Model.refresh(edit self, asked: DrawnRefresh) -> Text {
  var command = "refresh"
  if asked.named is some(file) { command.add(" {file.name}.csv") }
  if asked.is_forced { command.add(" --force") }
  if asked.retries { command.add(" --retry") }
  if asked.is_dry { command.add(" --dry-run") }
  result = session(command)

  // Run all the steps again, with the new contents for those that take them in.
  var after = Model { ..self, steps: [] }, taking = Set<Int>(), taken = Set<File>()
  var is_loaded = asked.named is none
  for at, step in @steps {
    var source = step.source
    if step.source is some((file, _))
        and (asked.named else file) == file
        and @tables().any((_, table) => table.needs.has(at)) {
      is_loaded = true
      source = (file, @versions[Int(file)])
      if source != step.source {
        taking.add(at)
        taken.add(file)
      }
    }

    after.write(ModelStep { ..step, source, has_crashed: step.has_crashed and not asked.retries })
  }

  if taking.is_empty() {
    expect result.exit_code == (if is_loaded { 0 } else { 1 }) and result.stdout == ""
    return ""
  }

  kept = Set.of(@tables().keys().filter(name => @can_read(name) and not asked.is_forced))
  doomed = after.tables_needing(after.unusable()).intersection(kept)
  if not doomed.is_empty() {
    expect result.exit_code == 1 and named(result, " can't be rebuilt") == doomed
    return ""
  }

  if asked.is_dry {
    expect result.exit_code == 0
    @expect_summary(result, taken, taking)
    return ""
  }

  runs = after.restart_helper(kept)
  if after.lost.has_any(kept) {
    expect result.exit_code == 1 and result.stdout == ""
    expect named(result, " can't be rebuilt") == after.lost.intersection(kept)
    for at, edit step in @steps {
      step.has_crashed = step.has_crashed or after.steps[at].has_crashed
    }
  } else {
    expect result.exit_code == if after.lost.is_empty() { 0 } else { 3 }
    expect named(result, " is lost") == after.lost
    @expect_summary(result, taken, taking)
    self = after
  }

  runs
}

// The model doesn't number the exports, so it only counts them.
fn Model.expect_summary(self, result: CommandResult, files: Set<File>, steps: Set<Int>) {
  tables = @tables_needing(steps)
  expected = files.map(file => "source /here/{file.name}.csv\n").sorted()
    + tables.map(name => "table {name}\n").sorted()
  expect result.stdout.cut_text("stale export").0 == expected.join("")
  expect result.stdout.count("stale export") == @exported.count(name => tables.has(name.name))
}

// The tables that a client's report says this of.
fn named(result: CommandResult, words: Str) -> Set<Text> {
  Set.of(
    Name.all.map(name => "{name.name}").filter(name => result.stderr.contains("\n{name}{words}"))
  )
}

fn flags(flag: Str, names: [Name]) -> Text { names.map(name => " {flag} {name.name}").join("") }

fn number_of(code: Str) -> Text {
  history = session("history").stdout
  line = history.lines().first_where(each => each.ends_with(" {code}")) else panic("it's recorded")
  line.trim().cut(' ').0
}

// Does the deed to the daemon and the model, and returns what the helpers should have run.
fn act(deed: Deed, code: Str, edit model: Model) -> Text {
  match deed {
    :transform(reads, writes, prefers_scratch) => {
      is_allowed = reads.all(name => model.can_read(name.name))
      is_in_scratch = prefers_scratch and model.scratch is :folder
      command = "s run {code}{flags("-r", reads)}{flags("-w", writes)}"
      result = run_command(command, program: if is_in_scratch { "in_scratch" } else { "main" })
      expect (result.exit_code == 0) == is_allowed
      if not is_allowed { return "" }
      model.write(ModelStep { code, reads, writes, is_in_scratch })
      code
    }
    :load(name, file) => {
      run_all(["{code} -s {file.name}.csv -w {name.name}"])
      model.write(ModelStep { code, writes: [name], source: (file, model.versions[Int(file)]) })
      code
    }
    :export(name) => {
      is_allowed = model.can_read(name.name)
      expect (session("run save --export -r {name.name}").exit_code == 0) == is_allowed
      if is_allowed { model.exported.push(name) }
      if is_allowed { "save" } else { "" }
    }
    :fail_midway(name) => {
      expect session("run mess -w {name.name}").exit_code == 1
      if model.can_read(name.name) { "mess {model.restart_helper()}" } else { "mess" }
    }
    :edit_source(file) => {
      edit version = model.versions[Int(file)]
      version = 1 - version
      write_file("{file.name}.csv", "{version}")
      ""
    }
    :set_scratch(state) => {
      model.scratch = state
      set_scratch(state)
      ""
    }
    :crash => {
      (result, runs) = (crash_helper(), model.restart_helper())
      expect result.exit_code == 1 and named(result, " is lost") == model.lost
      "boom {runs}"
    }
    :undo(is_forced) => {
      var after = model
      if after.steps.pop() is not none { return model.ask("undo", is_forced, after) }
      expect session("undo").stderr == "there's no step to undo\n"
      ""
    }
    :undo_step(which, is_forced) => {
      if model.steps.is_empty() { return "" }
      at = Int(which) % model.steps.size
      model.ask("undo {number_of(model.steps[at].code)}", is_forced, model.without(at))
    }
    :rebuild(is_forced, retries) => {
      var after = model
      if retries {
        for edit step in after.steps { step.has_crashed = false }
      }

      model.ask(if retries { "rebuild --retry" } else { "rebuild" }, is_forced, after)
    }
    :refresh(asked) => model.refresh(asked)
    :restart => {
      restart_after_power_loss()
      model.restart_helper()
    }
    :break_step(which, fault) => {
      if model.steps.is_empty() { return "" }
      edit step = model.steps[Int(which) % model.steps.size]
      step.fault = fault
      Toy.set(step.code, if fault is :crash { :crash } else { :messy_failure })
      ""
    }
    :mend_steps => {
      for edit step in model.steps {
        step.fault = none
        Toy.mend(step.code)
      }

      ""
    }
  }
}

fn compare_with_model(deeds: [Deed]) {
  with_daemon(() => {
    var model = Model {}
    for file in File.all { write_file("{file.name}.csv", "0") }
    set_scratch(model.scratch)
    Toy.set("mess", :messy_failure)
    for at, deed in deeds {
      runs = act(deed, "step{at}", edit model)
      expect Toy.take_runs() == runs
      for name in Name.all {
        expect contents(name.name)
          == if model.can_read(name.name) { model.tables()[name.name].text } else { "" }
      }

      _ = Toy.take_runs()
    }
  })
}

type Mishaps = List<Deed> where it.size <= 6

data Upset { which: u8, fault: Fault?, is_met_early: Bool }

test "the tables agree with a model that keeps every version" (deeds: Deeds) with scenarios {
  set_time_limit(120s)
  compare_with_model(deeds)
}

// A drawn session seldom gets this far by itself.
test "they agree too when a step goes wrong among others that depend on it" (
  which: u8,
  fault: Fault,
  deeds: Mishaps,
) with scenarios {
  set_time_limit(120s)
  opening: List<Deed> = [
    :load(:a, :x),
    :transform([], [:b, :c], false),
    :transform([:a], [:b], false),
    :transform([:c], [:c], false),
    :transform([:a, :c], [:a], false),
    :break_step(which, fault),
  ]

  compare_with_model(opening + deeds + [:crash, :mend_steps, :restart, :rebuild(false, true)])
}

test "they agree too when the folder of some steps goes, and is put back" (
  is_in_scratch: [Bool; 4],
  is_replaced: Bool,
  deeds: Mishaps,
) with scenarios {
  set_time_limit(120s)
  opening: List<Deed> = [
    :transform([], [:a, :b], is_in_scratch[0]),
    :transform([:a], [:c], is_in_scratch[1]),
    :transform([], [:a], is_in_scratch[2]),
    :transform([], [:b], is_in_scratch[3]),
    :set_scratch(if is_replaced { :file } else { :missing }),
  ]

  ending: List<Deed> = [:undo(false), :crash, :set_scratch(:folder), :rebuild(false, false)]
  compare_with_model(opening + deeds + ending)
}

test "they agree too when changed sources are taken in, and steps go wrong on them" (
  changes_both: Bool,
  upset: Upset,
  refreshes: [DrawnRefresh; 2],
  deeds: Mishaps,
) with scenarios {
  set_time_limit(120s)
  var opening: List<Deed> = [
    :load(:c, :x),
    :load(:a, :x),
    :load(:b, :y),
    :transform([:a, :b], [:c], false),
    :export(:c),
    :transform([:a], [:a], false),
  ]

  if upset.fault is some(fault) { opening.push(:break_step(upset.which, fault)) }
  if upset.is_met_early { opening.push(:crash) }
  opening.push(:edit_source(:x))
  if changes_both { opening.push(:edit_source(:y)) }

  ending: List<Deed> = [:refresh(refreshes[1]), :restart, :undo(true), :undo(true), :undo(true)]
  compare_with_model(opening + [:refresh(refreshes[0])] + deeds + ending)
}

test "they agree too when earlier steps are taken back, whether or not later ones read from them" (
  undos: [(u8, Bool); 2],
  refresh: DrawnRefresh,
  deeds: Mishaps,
) with scenarios {
  set_time_limit(120s)
  opening: List<Deed> = [
    :load(:a, :x),
    :transform([:a], [:a, :b], false),
    :transform([:a], [:c], false),
    :export(:c),
    :load(:c, :y),
    :transform([:b, :c], [:b], false),
    :transform([], [:b], false),
    :undo_step(undos[0].0, undos[0].1),
  ]

  ending: List<Deed> = [
    :edit_source(:x),
    :refresh(refresh),
    :undo_step(undos[1].0, undos[1].1),
    :restart,
    :undo(false),
    :undo(true),
    :undo(true),
  ]

  compare_with_model(opening + deeds + ending)
}
