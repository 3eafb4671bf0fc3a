// The state that one service's tasks share. Each service has its own.
import addr { Addr }
import bytes
import tasks
import ./history { History, Outcome }
import ./policy { Policy }
import ./progress { Progress }
import ./rules { has_something_to_lose, has_started_over }
import ./watch { Check }

pub shared port Station = State {
  changes,
  arrive,
  leave,
  pass_time,
  end_watch,
  progress,
  add_outcome,
  request_save,
  revision,
  needs_save,
  snapshot,
  confirm_saved,
  is_saved,
  disk,
  report_disk,
}

// A caller's open connection. Until `revision` is saved, a crash could forget something that
// matters.
pub unique type Visit { id: Int, pub readonly revision: Int } cleanup Station.leave(id)

pub type DiskHealth = working | slow | failing

pub data Snapshot { revision: Int, encoded: List<u8> }

pub type State {
  policy: Policy,
  history: History,
  changes: tasks.Notify,
  connections: Map<Int, Addr> = Map(),
  next_id: Int = 0,
  wanted_revision: Int = 0,
  saved_revision: Int = 0,
  disk: DiskHealth = :working,
  has_retried_a_port: Bool = false,  // since the last stop
}
  claim every id, _ in @connections { id <= @next_id }
  claim every method except [arrive, leave] { identical(@connections, old @connections) }
  claim every method except [arrive, leave, pass_time, end_watch, add_outcome] {
    identical(@history, old @history)
  }

  claim every method except [pass_time] {
    every address, _ in old @history.callers { @history.callers.has(address) }
  }

  // A new phase is always due to be saved, and only a finished save counts as one.
  claim every method {
    @wanted_revision >= old @wanted_revision
      and (@history.progress.phase == old @history.progress.phase
        or @wanted_revision > old @wanted_revision)
  }

  claim every method except [confirm_saved] { @saved_revision == old @saved_revision }

pub fn State.new(policy: Policy, take history: History) -> State {
  State { policy, history, changes: tasks.Notify.new() }
}

// This is woken whenever the phase changes, there's something to save, or a save has ended.
fn State.changes(self) -> tasks.Notify { @changes }

// A user ends the quiet, which has to be saved, and the rest of that check's time won't count. A
// health checker changes nothing.
spec fn has_noted(before: State, after: State, address: Addr) -> Bool {
  if before.policy.is_health_checker(address) {
    after.history.progress == before.history.progress
  } else {
    has_started_over(before.history.progress, after.history.progress)
      and after.history.progress.is_disturbed
      and if has_something_to_lose(before.history.progress) {
        after.wanted_revision > before.wanted_revision
      }
  }
}

fn State.arrive(edit self, address: Addr) -> Visit {
  claim has_noted(old self, self, address)
  claim @connections.get(result.id) == address and result.revision == @wanted_revision
  claim every id, open in old @connections { @connections.get(id) == open }

  if @history.add_call(address, Clock.now(), @policy) { @request_save() }
  @next_id += 1
  @connections[@next_id] = address
  Visit { id: @next_id, revision: @wanted_revision }
}

// A connection was use until its very end.
fn State.leave(edit self, id: Int) {
  claim if (old @connections).get(id) is some(address) { has_noted(old self, self, address) }
  claim not @connections.has(id)
  claim every other, open in old @connections { other == id or @connections.get(other) == open }

  address = @connections.swap_remove(id) else return
  if @history.see(address, Clock.now(), @policy) { @request_save() }
}

fn State.pass_time(edit self, check: Check) {
  claim every _, address in @connections {
    @policy.is_health_checker(address) or has_started_over(old @history.progress, @history.progress)
  }

  // A user that's connected, or was seen within `forget_after`, keeps all of its calls.
  claim every _, address in @connections { @history.callers.has(address) }
  claim every address, was in old @history.callers {
    if @history.callers.get(address) is some(known) {
      known.calls >= was.calls and known.first_seen == was.first_seen
    } else {
      @policy.forget_after is some(length) and check.now - was.last_seen > length
    }
  }

  phase = @history.progress.phase
  @history.pass_time(check, @connections.values(), @policy)
  @history.forget(@policy)
  if @history.progress.phase != phase { @request_save() }
}

fn State.end_watch(edit self, check: Check) {
  claim @history.progress == old @history.progress
    and @history.last_check == old @history.last_check
  claim identical(@history.callers, old @history.callers)
  claim identical(@history.watched, old @history.watched)

  @history.end_watch(check)
}

fn State.progress(self) -> Progress { @history.progress }

fn State.add_outcome(edit self, outcome: Outcome) {
  // The history hears of each outcome just as it was reported.
  claim before History.add_outcome(_, passed) { passed == outcome }
  claim if outcome is not :found_partly_down { History.add_outcome(_, _) called }

  // Every start holds up the other ports' callers, so a port that stays shut only gets one.
  if outcome is :found_partly_down and @has_retried_a_port { return }
  if outcome is :stopped | :not_stopped { @has_retried_a_port = false }

  before = @history.progress
  @history.add_outcome(outcome)
  if outcome is :found_partly_down { @has_retried_a_port = @history.progress != before }
  if @history.progress != before { @request_save() }
}

fn State.request_save(edit self) {
  @wanted_revision += 1
  @changes.wake_all()
}

// The revision that has every change that has to be saved so far.
fn State.revision(self) -> Int { @wanted_revision }

fn State.is_saved(self, revision: Int) -> Bool {
  claim result == (revision <= @saved_revision)

  @saved_revision >= revision
}

fn State.needs_save(self) -> Bool { not @is_saved(@wanted_revision) }

fn State.snapshot(self) -> Snapshot {
  claim result.revision == @wanted_revision and result.encoded == bytes.encode(@history)

  Snapshot { revision: @wanted_revision, encoded: bytes.encode(@history) }
}

fn State.confirm_saved(edit self, revision: Int) {
  claim @saved_revision == revision

  @saved_revision = revision
  @report_disk(:working)
}

fn State.disk(self) -> DiskHealth { @disk }

fn State.report_disk(edit self, health: DiskHealth) {
  @disk = health
  @changes.wake_all()
}
