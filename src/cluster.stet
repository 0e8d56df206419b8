// Runs a script's commands against the stores, and writes the transcript. It uses no files.
part cluster_request, cluster_rules

import error
import ./cleanups { Cleanup }
import ./clock { Millis }
import ./figures { Figures, Lag, vacuum_text }
import ./key_sets { KeyRange, KeySet }
import ./log { History, Log, Position, Record, Stage }
import ./pause { Pause }
import ./primary { Primary, Recovered }
import ./reader_search { ReaderSearch }
import ./requests { Request }
import ./rows { Write }
import ./script { Command, Mistake, Store }
import ./snapshots { SessionId, View }
import ./standby { Allowance, Progress, Standby }

const default_allowance: Allowance = :limited(30_000)

// How often the primary lists its open transactions without being asked.
const announce_interval = 15_000

const outside_its_keys = "can't read outside its keys"

// What a reader that's still open is told when it asks for more keys.
table Extension | message: Str {
  extended      | "extended"
  rows_removed  | "can't extend: a vacuum has removed rows of its snapshot in that range"
  link_down     | "can't extend: the link is down, and the primary wasn't asked to keep those rows"
}

// Why a session stopped before the script ended it.
table Ending     | message: Str {
  write_conflict | "aborted by a write conflict"
  refused        | "refused: the standby doesn't know yet which transactions are open"
  canceled       | "canceled: replay had to remove rows of its snapshot"
  killed         | "lost when its store was killed"
}

type Role = writer | reader(Store)

fn Role.store(self) -> Store {
  match self {
    :writer => :primary
    :reader(store) => store
  }
}

// A script can't branch, so it may go on using a session that has stopped. Each use is then
// answered with the ending.
type Session { role: Role, ending: Ending? = none }

pub type Cluster {
  pub readonly primary: Primary,
  pub readonly standby: Standby,
  pub readonly transcript: Text = "",
  now: Millis = 0,
  is_connected: Bool = true,
  feedback: Feedback = Feedback {},
  allowance: Allowance = default_allowance,
  pause: Pause? = none,
  figures: Figures = Figures.new(),
  sessions: Map<Text, Session> = Map(),
  last_session: SessionId = 0,
}
  // Each record that waits on the standby tells what the primary did at that position.
  claim @primary.log.start <= @standby.replayed <= @primary.log.end() - @standby.inbox.size
  claim @primary.log.history_start <= @standby.replayed
  claim every at, received in @standby.inbox {
    received.record.fits(@primary.log.history, @standby.replayed + at)
  }

  // It has the rows and the transactions that the primary had at the position that it has reached.
  claim @primary.log.history.get(@standby.replayed) is some(had) and @standby.agrees_with(had)

  // The request that the primary holds covers every reader, however long the link has been down.
  // Each cleanup that it logged under a request spares them all until it has been replayed.
  claim covers_all_readers(@primary.request, @standby, @primary.log.history)
  claim every position: Position {
    if @standby.replayed < position <= @primary.log.end()
        and @primary.log.history.get(position) is some(stage) {
      spares_all_readers(stage, @standby, @primary.log.history)
    }
  }

  // While the link is down, only a kill takes that request from the primary.
  claim every method except [restart_primary] {
    if not old @is_connected { identical(@primary.request, old @primary.request) }
  }

  // No allowance starts in the future, and only a wait moves the clock.
  claim every received in @standby.inbox { received.at <= @now }
  claim every method except [run, wait, advance_clock, set_clock] { @now == old @now }

  // These two are broken while replay is under way, so they can't be claimed of every Cluster.
  claim every pub method {
    if (old self).is_on_time() { @is_on_time() }
  }
  claim every method except [set_clock, replay_next] {
    if (old self).is_pause_justified() { @is_pause_justified() }
  }

// The standby catches up, and the primary then logs that nothing is open, so it's ready for
// readers. Returns none if the standby turns out to have other rows than the primary.
pub fn Cluster.new(take primary: Primary, take standby: Standby) -> Cluster? {
  proved require standby.is_just_started() and primary.request is none
  claim if result is some(cluster) { cluster.is_on_time() }

  caught_up = try standby.caught_up_with(primary.log)
  if not caught_up.rows.matches(primary.rows) { return none }

  var cluster = Cluster { primary, standby: caught_up }
  cluster.primary.announce(cluster.now)
  cluster.replicate()
  cluster.transcript.clear()
  cluster
}

pub fn Cluster.take_standby_changes(edit self) -> List<Record> { @standby.take_unsaved_changes() }

// Call this once the standby's files hold all that it has replayed.
pub fn Cluster.forget_replayed_log(edit self) { @primary.forget_log_before(@standby.replayed) }

pub fn Cluster.take_transcript(edit self) -> Text { replace(edit @transcript, "") }

fn Cluster.say(edit self, speaker: Str, message: Str) {
  @transcript.add("[{clock.text(@now)}] {speaker}: {message}\n")
}

// A command that fails with a Mistake has changed nothing.
pub fn Cluster.run(edit self, take command: Command) {
  proved require @is_on_time()

  // A vacuum, or the link going down, leaves the primary with a request if the standby makes one.
  claim if old command is :vacuum | :disconnect and old @is_connected {
    (@primary.request is not none) == (@feedback.is_on and old @standby.transactions is not none)
  }

  match command {
    :begin(name) => @begin(name)
    :write(name, write) => @write(name, write)
    :commit(name) => @commit(name)
    :abort(name) => @abort(name)
    :open(name, store, only) => @open(name, store, only)
    :get(name, key) => @get(name, key)
    :scan(name, range) => @scan(name, range)
    :scan_all(name) => @scan_all(name)
    :release(name, range) => @release(name, range)
    :extend(name, range) => @extend(name, range)
    :close(name) => @close(name)
    :vacuum => @vacuum()
    :wait(time) => @wait(time)
    :delay(allowance) => @set_allowance(allowance)
    :feedback(is_on) => @feedback.is_on = is_on
    :disconnect => @disconnect()
    :connect => @is_connected = true
    :status => @say("status", @figures.status(@lag()))
    :announce => @primary.announce(@now)
  }

  @replicate()
}

// Sends the standby the log's new records, and has it replay them. That takes no time.
fn Cluster.replicate(edit self) {
  claim if (old self).is_pause_justified() { @is_on_time() }
  claim before Standby.receive_from(_, _, received_at) { received_at == old @now }

  if @is_connected { @standby.receive_from(@primary.log, @now) }

  // A pause can end only when its last reader closes or releases keys, or the deadline comes, and
  // those call `replay`.
  if @pause is none { @replay() }
}

// Replays until the standby has caught up, or has to wait for readers.
fn Cluster.replay(edit self) {
  claim @tells_of_cancellations(old self)
  claim if (old self).is_pause_accurate() { @has_replayed_all_it_may() }
  claim @standby.replayed + @standby.inbox.size == old @standby.replayed + (old @standby.inbox).size

  loop {
    invariant @tells_of_cancellations(old self)
    invariant if (old self).is_pause_accurate() { @is_pause_accurate() }
    invariant @standby.replayed + @standby.inbox.size
      == old @standby.replayed + (old @standby.inbox).size

    was_refusing = @standby.transactions is none
    match @replay_next() {
      :caught_up => return
      :waiting(readers) => {
        prove @standby.is_in_the_way(readers[0])

        // The standby has the last word on who's in the way, so no slip in a pause can end it
        // early.
        if @pause is some(pause) {
          if pause.is_empty() { @pause = Pause.new(pause.since, readers) }
        } else {
          @start_pause(readers)
        }

        return
      }
      :replayed(canceled) => {
        @cancel(canceled)
        if @pause.take() is some(pause) {
          @say("standby", "replay resumed after {clock.text(@now - pause.since)}")
        }

        if was_refusing and @standby.transactions is not none {
          @say("standby", "knows which transactions are open, and accepts queries")
        }
      }
    }
  }
}

fn Cluster.replay_next(edit self) -> Progress {
  // A reader is only canceled by the script's own clock and allowance.
  claim every name, _ in old @standby.readers {
    @standby.readers.has(name)
      or ((old @standby).is_in_the_way(name) and (old @standby).is_overdue(@now, @allowance))
  }

  spec before = @standby
  spec history = @primary.log.history
  prove every request: Request {
    if covers_all_readers(request, before, history) {
      before.is_covered_by(request)
        and if before.transactions is some(known) { known.follows(request.replayed) }
    }
  }

  progress = @standby.replay_next(@now, @allowance)
  prove history.get(before.replayed) is some(was)
    and history.get(@standby.replayed) is some(now)
    and now.transactions.follows(was.transactions)

  prove every request: Request? {
    if covers_all_readers(request, before, history) {
      covers_all_readers(request, @standby, history)
    }
  }

  prove every stage: Stage {
    if spares_all_readers(stage, before, history) { spares_all_readers(stage, @standby, history) }
  }

  progress
}

fn Cluster.cancel(edit self, readers: [Text]) {
  claim every name: Text {
    if readers.has(name) {
      @sessions.get(name) is some(session) and session.ending == :canceled
    } else {
      @sessions.get(name) == (old @sessions).get(name)
    }
  }

  @figures.note_cancellations(readers.size)
  for name in readers { @stop_session(name, :canceled) }
}

fn Cluster.start_pause(edit self, readers: [Text]) {
  proved require not readers.is_empty() and not @standby.is_overdue(@now, @allowance)
  proved require every name: Text { readers.has(name) == @standby.is_in_the_way(name) }
  claim @pause is not none and @is_pause_justified()

  @pause = Pause.new(@now, readers)
  limit = match @standby.deadline(@allowance) {
    some(deadline) => "until {clock.text(deadline)} at most"
    none => "with no limit"
  }

  @say("standby", "replay paused for {readers.join(", ")}, {limit}")
}

fn Cluster.set_allowance(edit self, allowance: Allowance) {
  @allowance = allowance
  @replay()
}

fn Cluster.add_session(edit self, name: Text, role: Role) -> SessionId {
  if @sessions.get(name) is some(session) and session.ending is none {
    fail Mistake { message: "{name} is already open" }
  }

  @sessions[name] = Session { role }
  @last_session += 1
  @last_session
}

fn Cluster.role(self, name: Text) -> Role {
  session = @sessions.get(name) else fail Mistake { message: "{name} isn't open" }
  session.role
}

fn Cluster.check_is_writer(self, name: Text) {
  if @role(name) is not :writer {
    fail Mistake { message: "{name} is a reader, and can't write" }
  }
}

fn Cluster.stop_session(edit self, name: Text, ending: Ending) {
  @sessions[name].ending = ending
  @say(name, ending.message)
}

// If the session has stopped, says why and returns true.
fn Cluster.report_if_stopped(edit self, name: Text) -> Bool {
  ending = @sessions[name].ending else return false
  @say(name, ending.message)
  true
}

// Frees the name, and returns whether its session was still running.
fn Cluster.remove_session(edit self, name: Text) -> Bool {
  session = @sessions.swap_remove(name) else panic("the caller has checked the name")
  session.ending is none
}

fn Cluster.begin(edit self, name: Text) {
  id = @add_session(name, :writer)
  @primary.begin(name, id, @now)
}

fn Cluster.write(edit self, name: Text, write: Write) {
  @check_is_writer(name)
  if @report_if_stopped(name) { return }
  if not @primary.write(name, write) {
    @primary.abort(name, @now)
    @stop_session(name, :write_conflict)
  }
}

fn Cluster.commit(edit self, name: Text) {
  @check_is_writer(name)
  if not @report_if_stopped(name) {
    @primary.commit(name, @now)
    @say(name, "committed")
  }

  _ = @remove_session(name)
}

fn Cluster.abort(edit self, name: Text) {
  @check_is_writer(name)
  if @remove_session(name) { @primary.abort(name, @now) }
}

fn Cluster.open(edit self, name: Text, store: Store, only: List<KeyRange>?) {
  // One that opens during a pause sees nothing that the waiting cleanup removes, of any key.
  claim if succeeds and store is :standby and @standby.readers.get(name) is some(view) {
    if @standby.inbox.first() is some(next) and next.record is :cleanup(cleanup) {
      not cleanup.removes_any_seen_by(view.snapshot)
    }
  }

  id = @add_session(name, :reader(store))
  keys = only.map(ranges => Frozen.of(KeySet.of(ranges)))
  match store {
    :primary => @primary.open_reader(name, id, keys)
    :standby => if not @standby.open_reader(name, id, keys) { @stop_session(name, :refused) }
  }
}

fn Cluster.close(edit self, name: Text) {
  :reader(store) = @role(name)
    else fail Mistake { message: "{name} is a writer, so commit or abort it" }
  if not @remove_session(name) { return }
  match store {
    :primary => @primary.close_reader(name)
    :standby => {
      @standby.close_reader(name)
      edit pause = @pause else return
      pause.remove(name)
      if pause.is_empty() { @replay() }
    }
  }
}

// For a line that changes a reader's keys.
fn Cluster.store_of_reader(self, name: Text) -> Store {
  :reader(store) = @role(name)
    else fail Mistake { message: "{name} is a writer, and has every key" }
  store
}

fn Cluster.release(edit self, name: Text, range: KeyRange) {
  store = @store_of_reader(name)
  if @sessions[name].ending is not none { return }
  match store {
    :primary => @primary.release(name, range)
    :standby => @release_on_standby(name, range)
  }
}

fn Cluster.release_on_standby(edit self, name: Text, range: KeyRange) {
  @discard_stale_request()
  @standby.release(name, range)
  @feedback.note_release(@standby.readers[name].id, range)

  edit pause = @pause else return
  pause.note_release(@standby, name)
  if pause.is_empty() { @replay() }
}

fn Cluster.extend(edit self, name: Text, range: KeyRange) {
  store = @store_of_reader(name)
  if @report_if_stopped(name) { return }
  answer = @extend_on(store, name, range)
  @say(name, answer.message)
}

fn Cluster.extend_on(edit self, store: Store, name: Text, range: KeyRange) -> Extension {
  // The reader gains the whole range or nothing, and no other session's keys change.
  claim if result is :extended {
    (old self).views(store).get(name) is some(before)
      and @views(store).get(name) is some(after)
      and after.is_extension_of(before, range)
  }

  claim every place: Store {
    every other: Text {
      (result is :extended and place == store and other == name)
        or identical(@views(place).get(other), (old self).views(place).get(other))
    }
  }

  match store {
    :primary => if @primary.extend(name, range) { :extended } else { :rows_removed }
    :standby => @extend_on_standby(name, range)
  }
}

fn Cluster.extend_on_standby(edit self, name: Text, range: KeyRange) -> Extension {
  @discard_stale_request()

  // With the link down, the primary's request can't be replaced, and still has to spare this
  // reader.
  if not @is_connected
      and @primary.request is some(request)
      and not @standby.can_extend_under(request, name, range, edit @feedback.search) {
    return :link_down
  }

  gaps = @standby.readers[name].gaps_in(range)
  if not @standby.extend(name, range) { return :rows_removed }
  if edit @pause is some(pause) {
    for gap in gaps { pause.note_extension(@standby, name, gap) }
  }

  :extended
}

fn Cluster.view(self, name: Text, store: Store) -> read View {
  match store {
    :primary => @primary.views[name]
    :standby => @standby.readers[name]
  }
}

fn Cluster.get(edit self, name: Text, key: Text) {
  store = @role(name).store()
  if @report_if_stopped(name) { return }
  if not @view(name, store).has(key) { return @say(name, outside_its_keys) }
  found = match store {
    :primary => @primary.get(name, key)
    :standby => @standby.get(name, key)
  }

  @say(name, if found is some(value) { "{key} = {value}" } else { "no row for {key}" })
}

fn Cluster.scan(edit self, name: Text, range: KeyRange) {
  store = @role(name).store()
  if @report_if_stopped(name) { return }
  if not @view(name, store).has_all(range) { return @say(name, outside_its_keys) }
  found = match store {
    :primary => @primary.scan(name, range)
    :standby => @standby.scan(name, range)
  }

  @list_rows(name, found)
}

fn Cluster.scan_all(edit self, name: Text) {
  store = @role(name).store()
  if @report_if_stopped(name) { return }
  found = match store {
    :primary => @primary.scan_all(name)
    :standby => @standby.scan_all(name)
  }

  @list_rows(name, found)
}

fn Cluster.list_rows(edit self, name: Text, found: [(Text, Text)]) {
  for (key, value) in found { @say(name, "{key} = {value}") }
  @say(name, found.size.with_noun("row", "rows"))
}

fn Cluster.disconnect(edit self) {
  @send_request()
  @is_connected = false
}

fn Cluster.vacuum(edit self) {
  claim before Primary.vacuum(primary, _) {
    if old @is_connected and old @feedback.is_on and old @standby.transactions is not none {
      primary.request is not none
    }
  }

  @send_request()
  spec before = self
  position = @primary.log.end()
  report = @primary.vacuum(@now)

  // A cleanup that's logged under a request mustn't find a reader in its way, however late it
  // comes.
  if @primary.request is not none and @primary.log.cleanup_at(position) is some(cleanup) {
    @standby.give_way_to(cleanup)
  }

  proof vacuum_spares_readers(before, @primary.log, @standby)
  @figures.note_extra_space(report.kept_for_standby)
  @say("primary", vacuum_text(report))
}

fn Cluster.wait(edit self, time: Millis) {
  proved require @is_on_time()
  claim @is_on_time() and if succeeds { @now == old @now + time }

  until = @now.checked_add(time) else fail Mistake { message: "the clock can't go that far" }

  // Nothing begins or ends during a wait, so one list is enough, however long it is.
  to_next_list = announce_interval - @now % announce_interval
  if to_next_list <= time {
    @advance_clock(@now + to_next_list)
    @primary.announce(@now)
    @replicate()
  }

  @advance_clock(until)
}

// Stops at each deadline on the way.
fn Cluster.advance_clock(edit self, until: Millis) {
  proved require @is_on_time() and until >= @now
  claim @is_on_time() and @now == until

  while @standby.deadline(@allowance) is some(deadline) and deadline <= until {
    invariant @is_on_time() and until >= @now

    @set_clock(deadline)
    @replay()
  }

  @set_clock(until)
}

// Lag grows only as the clock moves, so this sees each of its peaks.
fn Cluster.set_clock(edit self, time: Millis) {
  // The clock neither goes back, nor passes the deadline of a record that's still waiting.
  proved require time >= @now and not @standby.is_overdue(time - 1, @allowance)

  @now = time
  @figures.note_lag(@lag())
}

fn Cluster.lag(self) -> Lag {
  records = @primary.log.end() - @standby.replayed
  if records == 0 { return Lag {} }
  Lag { records, age: @now - @primary.log.entry_at(@standby.replayed).logged_at }
}

pub fn Cluster.summarize(edit self) { @say("summary", @figures.summary()) }

pub fn Cluster.restart_primary(edit self, take recovered: Recovered) {
  @say("primary", "killed, and restarted from its files")
  @lose_sessions(:primary)
  @primary.restart(recovered, @now)
  @replicate()
}

pub fn Cluster.restart_standby(edit self, take restarted: Standby) {
  proved require restarted.is_just_started()

  if restarted.replayed != @standby.replayed or not restarted.rows.matches(@standby.rows) {
    fail error.other("the standby's files are damaged: they don't hold the rows that it saved")
  }

  @say("standby", "killed, and restarted from its files")
  @lose_sessions(:standby)
  @standby = restarted
  @pause = none
  @replicate()
}

fn Cluster.lose_sessions(edit self, store: Store) {
  lost = @sessions.filter((_, session) => session.role.store() == store and session.ending is none)
  for name in lost.keys().sorted() { @stop_session(name, :killed) }
}
