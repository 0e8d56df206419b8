// A slow, plain model of both stores, which shares no code with them. It has no transaction ids and
// no version chains: a snapshot is a copy of the whole table. It makes up a script a line at a
// time, and works out what that should print. Its times are whole seconds.
import random

// In the order of their bytes, which is neither a dictionary's nor UTF-16's. They take 1 to 4 each.
const key_choices = "Z a é ～ 😀"

// Where a range may start or end. If a reader lacks any key of a range, it lacks one of these.
const bound_choices = "Z a b é ～ 😀 😁"

data Range { from: Text, to: Text? }

fn Range.has(self, key: Text) -> Bool {
  @from.bytes <= key.bytes and (@to.map(to => key.bytes < to.bytes) else true)
}

fn Range.text(self) -> Text {
  if @to is some(to) { "{@from} {to}" } else { @from }
}

// `serial` tells one version from every other.
data Cell { value: Text, serial: Int }
data OldCell { key: Text, cell: Cell, replaced_at: Int }

// A release, or an extension that was granted.
data Change { range: Range, is_added: Bool }

data Session {
  is_on_standby: Bool = false,
  view: Map<Text, Cell>,
  writes: Map<Text, Text?> = Map(),
  ending: Text? = none,
  only: List<Range> = [],
  changes: List<Change> = [],
}

fn Session.has(self, key: Text) -> Bool {
  if @changes.last_where(change => change.range.has(key)) is some(last) { return last.is_added }
  @only.is_empty() or @only.any(range => range.has(key))
}

fn Session.needs(self, serial: Int) -> Bool {
  @ending is none and @view.any((key, cell) => cell.serial == serial and @has(key))
}

data LogItem {
  logged_at: Int,
  received_at: Int? = none,
  table_after: Map<Text, Cell>,
  removed: List<OldCell> = [],
  is_list: Bool = false,
  is_under_request: Bool = false,
}

data Request { readers: List<Session>, replayed: Int }

fn Request.keeps(self, it: OldCell) -> Bool {
  it.replaced_at >= @replayed or @readers.any(reader => reader.needs(it.cell.serial))
}

pub type Model {
  pub readonly script: Text = "",
  pub readonly printed: Text = "",
  now: Int = 0,
  latest: Map<Text, Cell> = Map(),
  old_cells: List<OldCell> = [],
  serial: Int = 0,
  sessions: Map<Text, Session> = Map(),
  log: List<LogItem> = [],
  replayed: Int = 0,
  is_ready: Bool = true,
  is_connected: Bool = true,
  delay: Int? = 30,
  sends_feedback: Bool = false,
  request: Request? = none,
  paused_since: Int? = none,
  peak_lag: Int = 0,
  cancellations: Int = 0,
  extra: List<OldCell> = [],
  peak_extra: List<OldCell> = [],
}

pub fn Model.new() -> Model { Model {}.next_run() }

// Only the data outlasts a run.
pub fn Model.next_run(self) -> Model {
  var next = Model { latest: @latest, old_cells: @old_cells, serial: @serial, log: @log }
  next.append(is_list: true)
  next.replayed = next.log.size
  next
}

pub fn Model.play(edit self, edit rng: random.Rng, steps: Size) {
  for _ in 0..steps {
    @step(edit rng)
    @settle()
  }

  @say("summary", "peak lag {@peak_lag}s, {@canceled()}, peak extra space {space(@peak_extra)}")
}

fn pick(edit rng: random.Rng, words: Str) -> Text {
  rng.choice(words.words().list()) else panic("there's nothing to pick")
}

fn pick_range(edit rng: random.Rng, may_be_endless: Bool) -> Range {
  bounds = bound_choices.words().list()
  from = rng.below(bounds.size - 1)
  to = from + 1 + rng.below(min(3, bounds.size - 1 - from))
  Range {
    from: bounds[from],
    to: if may_be_endless and rng.below(3) == 0 { none } else { bounds[to] },
  }
}

fn Model.step(edit self, edit rng: random.Rng) {
  match rng.below(106) {
    0..=11 => @quick_transaction(edit rng)
    12..=39 => @writer_step(edit rng, pick(edit rng, "w1 w1 w1 w2 w3"))
    40..=69 => @reader_step(edit rng, pick(edit rng, "r1 r2 r3 r4 r5 r6"))
    70..=79 => @vacuum()
    80..=86 => @wait(rng.choice([0, 1, 2, 5, 14, 40]) else 0)
    87..=88 => {
      @delay = rng.choice([some(0), some(2), some(5), some(30), none]) else none
      @run(if @delay is some(seconds) { "delay {seconds}s" } else { "delay forever" })
    }
    89..=90 => @set_feedback(rng.below(2) == 0)
    91..=93 => @set_link(rng.below(3) > 0)
    94 => {
      @run("announce")
      @append(is_list: true)
    }
    95..=96 => @kill(pick(edit rng, "primary standby"))
    97..=102 => @late_extension(edit rng)
    else => {
      @run("status")
      lag = "{@lag()}s ({(@log.size - @replayed).with_noun("record", "records")})"
      @say("status", "lag {lag}, {@canceled()}, extra space {space(@extra)}")
    }
  }
}

fn Model.set_feedback(edit self, is_on: Bool) {
  @sends_feedback = is_on
  @run(if is_on { "feedback on" } else { "feedback off" })
}

fn Model.set_link(edit self, is_up: Bool) {
  @is_connected = is_up
  @run(if is_up { "connect" } else { "disconnect" })
}

// A reader asks for keys whose rows have since been replaced, with the link and feedback in any
// state. Single steps seldom line that up.
fn Model.late_extension(edit self, edit rng: random.Rng) {
  if @sessions.swap_remove("late") is not none { @run("close late") }
  @settle()
  @open(edit rng, "late", rng.below(4) > 0)
  @release("late", pick_range(edit rng, may_be_endless: true))
  @settle()
  @quick_transaction(edit rng)
  @settle()
  @set_feedback(rng.below(2) == 0)
  @settle()
  was_connected = @is_connected
  @set_link(rng.below(2) == 0)
  @settle()
  if rng.below(2) == 0 { @vacuum() }
  @settle()
  @extend("late", Range { from: pick(edit rng, "Z Z a é"), to: none })
  @query(edit rng, "late")
  @settle()
  @set_link(was_connected)
}

fn Model.run(edit self, line: Str) { @script.add("{line}\n") }

fn Model.say(edit self, who: Str, what: Str) { @printed.add("[{@now}s] {who}: {what}\n") }

fn Model.stop(edit self, name: Text, why: Text) {
  @sessions[name].ending = why
  @say(name, why)
}

fn Model.append(edit self, removed: [OldCell] = [], is_list: Bool = false) {
  @log.push(LogItem {
    logged_at: @now,
    table_after: @latest,
    removed,
    is_list,
    is_under_request: @request is not none,
  })
}

// Old versions have to be common, and to share lifespans, for a reader's keys to matter.
fn Model.quick_transaction(edit self, edit rng: random.Rng) {
  @begin("quick")
  for _ in 0..=rng.below(3) {
    @write("quick", pick(edit rng, key_choices), "q{rng.below(200)}")
  }

  @commit("quick")
  @settle()
  if rng.below(2) == 0 { @vacuum() }
}

fn Model.begin(edit self, name: Text) {
  @run("begin {name}")
  @sessions[name] = Session { view: @latest }
  @append()
}

fn Model.writer_step(edit self, edit rng: random.Rng, name: Text) {
  session = @sessions.get(name) else return @begin(name)
  key = pick(edit rng, key_choices)
  match rng.below(12) {
    0..=4 => @write(name, key, "{pick(edit rng, "v ü €")}{rng.below(200)}")
    5 => @write(name, key, none)
    6 => @query(edit rng, name)
    7 => {
      @run("abort {name}")
      if session.ending is none { @append() }
      _ = @sessions.swap_remove(name)
    }
    else => @commit(name)
  }
}

fn Model.write(edit self, name: Text, key: Text, value: Text?) {
  @run(if value is some(text) { "put {name} {key} {text}" } else { "delete {name} {key}" })
  if @sessions[name].ending is some(why) { return @say(name, why) }

  is_taken =
    @sessions.any((other, it) => other != name and it.ending is none and it.writes.has(key))
  if is_taken or @sessions[name].view.get(key) != @latest.get(key) {
    @stop(name, "aborted by a write conflict")
    @append()
  } else {
    @sessions[name].writes[key] = value
  }
}

fn Model.commit(edit self, name: Text) {
  @run("commit {name}")
  session = @sessions.swap_remove(name) else panic("it's open")
  if session.ending is some(why) { return @say(name, why) }

  for key, written in session.writes {
    if @latest.swap_remove(key) is some(cell) {
      @old_cells.push(OldCell { key, cell, replaced_at: @log.size })
    }

    @serial += 1
    if written is some(value) { @latest[key] = Cell { value, serial: @serial } }
  }

  @append()
  @say(name, "committed")
}

fn Model.reader_step(edit self, edit rng: random.Rng, name: Text) {
  session = @sessions.get(name) else return @open(edit rng, name, rng.below(5) > 0)
  if session.ending is not none and rng.below(2) == 0 { return @open(edit rng, name, true) }
  if rng.below(4) == 0 {
    return @release(name, pick_range(edit rng, may_be_endless: true))
  }

  if rng.below(3) == 0 {
    @extend(name, pick_range(edit rng, may_be_endless: true))
    return @query(edit rng, name)
  }

  if rng.below(4) > 0 { return @query(edit rng, name) }
  @run("close {name}")
  _ = @sessions.swap_remove(name)
}

fn Model.open(edit self, edit rng: random.Rng, name: Text, is_on_standby: Bool) {
  count = if rng.below(2) == 0 { 0 } else { 1 + rng.below(3) }
  only = List.filled_by(count, at => pick_range(edit rng, may_be_endless: at == count - 1))
  keys = if only.is_empty() { "" } else { " only {only.map(range => range.text()).join(" ")}" }
  @run("open {name} {if is_on_standby { "standby" } else { "primary" }}{keys}")
  view = if is_on_standby { @log[@replayed - 1].table_after } else { @latest }
  @sessions[name] = Session { is_on_standby, view, only }
  if is_on_standby and not @is_ready {
    @stop(name, "refused: the standby doesn't know yet which transactions are open")
  }
}

fn Model.release(edit self, name: Text, range: Range) {
  @run("release {name} {range.text()}")
  @sessions[name].changes.push(Change { range, is_added: false })
}

fn Model.extend(edit self, name: Text, range: Range) {
  @run("extend {name} {range.text()}")
  if @sessions[name].ending is some(why) { return @say(name, why) }

  var extended = copy @sessions[name]
  extended.changes.push(Change { range, is_added: true })
  if @objection_to(extended) is some(why) { return @say(name, "can't extend: {why}") }
  @sessions[name] = extended
  @say(name, "extended")
}

// Why the session couldn't be promised its rows, or be spared by a request, if it had these keys.
fn Model.objection_to(self, session: Session) -> Text? {
  done = if session.is_on_standby { @replayed } else { @log.size }
  still_there = @old_cells + @log[done..].flat_map(item => item.removed)
  if session.is_on_standby
      and not @is_connected
      and @request is some(request)
      and still_there.any(it => session.needs(it.cell.serial) and not request.keeps(it)) {
    return "the link is down, and the primary wasn't asked to keep those rows"
  }

  for at, item in @log {
    if (at < done or item.is_under_request)
        and item.removed.any(it => session.needs(it.cell.serial)) {
      return "a vacuum has removed rows of its snapshot in that range"
    }
  }

  none
}

fn Model.query(edit self, edit rng: random.Rng, name: Text) {
  session = copy @sessions[name]
  var rows = Map.of(session.view.entry_list(), entry => (entry.key, some(entry.value.value)))
  for key, written in session.writes { rows[key] = written }

  (from, to) = (pick(edit rng, key_choices), pick(edit rng, "Z é 😀 😁"))
  (line, asked): (Text, Range?) = match rng.below(5) {
    0 => ("get {name} {from}", Range { from, to: "{from}!" })
    1 => ("scan {name} {from} {to}", Range { from, to })
    2 => ("scan {name} {from}", Range { from, to: none })
    else => ("scan {name}", none)
  }

  @run(line)
  if session.ending is some(why) { return @say(name, why) }
  if asked is some(range)
      and bound_choices.words().any(key => range.has(key) and not session.has(key)) {
    return @say(name, "can't read outside its keys")
  }

  keys = rows.keys().filter(key => asked.map(range => range.has(key)) else session.has(key))
  found = keys
    .sorted_by(key => copy key.bytes)
    .filter_map(key => rows[key].map(value => "{key} = {value}"))
  for row in found { @say(name, row) }
  if line.starts_with("scan") {
    @say(name, found.size.with_noun("row", "rows"))
  } else if found.is_empty() {
    @say(name, "no row for {from}")
  }
}

fn bytes_in(cells: [OldCell]) -> Int {
  cells.sum(it => it.key.bytes.size + it.cell.value.bytes.size)
}

fn space(cells: [OldCell]) -> Text {
  "{cells.size.with_noun("version", "versions")} ({bytes_in(cells).with_noun("byte", "bytes")})"
}

fn Model.canceled(self) -> Text { @cancellations.with_noun("cancellation", "cancellations") }

fn Model.lag(self) -> Int {
  if @log.get(@replayed) is some(next) { @now - next.logged_at } else { 0 }
}

fn Model.vacuum(edit self) {
  @run("vacuum")
  var own = List<OldCell>(), asked = List<OldCell>(), removed = List<OldCell>()
  for it in @old_cells {
    if @sessions.any((_, session) => not session.is_on_standby and session.needs(it.cell.serial)) {
      own.push(it)
    } else if @request is some(request) and request.keeps(it) {
      asked.push(it)
    } else {
      removed.push(it)
    }
  }

  var message = "vacuum removed {space(removed)}"
  if not own.is_empty() { message.add(", kept {space(own)} for its own sessions") }
  if not asked.is_empty() { message.add(", kept {space(asked)} for the standby") }
  @say("primary", message)
  if not removed.is_empty() { @append(removed) }
  if bytes_in(asked) > bytes_in(@peak_extra) { @peak_extra = asked }
  @old_cells = own + asked
  @extra = asked
}

fn Model.wait(edit self, seconds: Int) {
  @run("wait {seconds}s")
  var has_listed = false
  for _ in 0..seconds {
    @now += 1
    @peak_lag = max(@peak_lag, @lag())
    @settle()
    if @now % 15 == 0 and not has_listed {
      has_listed = true
      @append(is_list: true)
      @settle()
    }
  }
}

fn Model.kill(edit self, store: Str) {
  @run("kill {store}")
  @say(store, "killed, and restarted from its files")
  for name in @sessions.keys().sorted() {
    if @sessions[name].is_on_standby == (store == "standby") and @sessions[name].ending is none {
      @stop(name, "lost when its store was killed")
    }
  }

  if store == "standby" {
    (@is_ready, @paused_since) = (false, none)
    for edit item in @log { item.received_at = none }
  } else {
    @request = none
    @append(is_list: true)
  }
}

// Everything that the link and the standby do of their own accord.
fn Model.settle(edit self) {
  if @is_connected {
    for edit item in @log[@replayed..] { item.received_at = item.received_at else @now }
  }

  while @replay_one() {}
  if @is_connected {
    readers = @sessions.values().filter(session => session.is_on_standby)
    @request = if @sends_feedback and @is_ready {
      Request { readers, replayed: @replayed }
    } else {
      none
    }
  }
}

fn Model.replay_one(edit self) -> Bool {
  item = @log.get(@replayed) else return false
  received_at = item.received_at else return false
  readers = @sessions.keys().sorted().filter(name => {
    @sessions[name].is_on_standby and item.removed.any(it => @sessions[name].needs(it.cell.serial))
  })

  expect readers.is_empty() or not item.is_under_request  // Rule 5 in NOTES.md.

  if not readers.is_empty() and not (@delay is some(delay) and @now - received_at >= delay) {
    if @paused_since is none {
      @paused_since = @now
      limit = @delay.map(delay => "until {received_at + delay}s at most") else "with no limit"
      @say("standby", "replay paused for {readers.join(", ")}, {limit}")
    }

    return false
  }

  for name in readers {
    @stop(name, "canceled: replay had to remove rows of its snapshot")
  }

  @cancellations += readers.size
  @replayed += 1
  if @paused_since.take() is some(start) { @say("standby", "replay resumed after {@now - start}s") }
  if item.is_list and not @is_ready {
    @is_ready = true
    @say("standby", "knows which transactions are open, and accepts queries")
  }

  true
}
