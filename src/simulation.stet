// Plays a scenario on simulated servers, and keeps going until they have nothing more to do.
import ./cluster { Cluster, Input, have_their_writes, is_district, lists_commits }
import ./district { ServerId, server_ids }
import ./groups { has_own_view }
import ./history { is_serializable }
import ./ledger { Ledger, Result, commits_each_once, matches_commits }
import ./messages { Event, Packet }
import ./network { Faults, Group, Network }
import ./onlooker { Onlooker, Snapshot }
import ./operations { Commit, TryId }
import ./scenario { Scenario, Timed }
import ./server { Server }
import ./transaction { Steps }
import ./tries { Try }

// A tick is longer than a round trip, so a question is repeated only if it's lost or has to wait.
const tick_ms = 10

// If nothing has happened for this long and nothing is being lost, there are only heartbeats left.
// It's time enough for the slowest message to arrive, and for a view change to follow.
const quiet_ms = network.max_delay_ms + 30 * tick_ms

// A lossy network may keep the servers from ever settling, so a wait in which no try runs
// is played for no longer than this.
const longest_wait_ms = 30_000

// A reliable network settles within a few ticks, so this is reached only through a bug.
const settling_limit_ms = 100 * quiet_ms

pub type Happening =
  | began(TryId, Frozen<Steps>)
  | gave_up(number: Int)
  | split(List<Group>)
  | seen(ServerId, Event)
  | wait_cut_short
  | faults_stopped

pub data Entry { at_ms: Int, happening: Happening }

pub data Run {
  timeline: List<Entry>,
  snapshots: List<Snapshot>,  // one for each group at each show
  commits: List<Commit>,      // in the order that they happened
  results: Map<Int, Result>,  // by the transaction's number
  groups: List<Group>,        // these and the servers are as they were at the end
  servers: List<Server>,
}

type Simulation {
  cluster: Cluster,
  network: Network,
  onlooker: Onlooker,
  ledger: Ledger = Ledger(),
  now: Int = 0,         // the scenario's time, which counts skipped waits, unlike the network's
  idle_since: Int = 0,  // the last time with a try, a deadline or an `at` line that isn't a show
  timeline: List<Entry> = [],
}
  claim @cluster.sent.has_all(@network.sent)
  claim @ledger.commits == @cluster.commits
  claim @onlooker.district == @cluster.district and @onlooker.seen.is_prefix_of(@cluster.commits)
  claim every id: TryId {
    if @cluster.runs(id) { @ledger.runs(id) }
  }
  claim every method {
    every number, _ in old @ledger.transactions { @ledger.transactions.has(number) }
  }
  claim every method { @cluster.district == old @cluster.district }

pub fn play(scenario: Scenario, seed: u64) -> Run {
  claim is_district(result.servers, scenario.district)
  claim is_serializable(scenario.district, result.commits)
  claim lists_commits(result.commits, result.servers)
  claim have_their_writes(result.servers, scenario.district, result.commits)

  // Rules 7 and 9 of NOTES.md: each transaction has a result, and takes effect once or not at all,
  // as that says.
  claim commits_each_once(result.commits), matches_commits(result.results, result.commits)
  claim every timed in scenario.schedule {
    if timed.order is :begin(transaction) { result.results.has(transaction.number) }
  }

  district = Frozen.of(scenario.district)
  var simulation = Simulation {
    cluster: Cluster(district),
    network: Network(district.servers.size, scenario.faults, seed),
    onlooker: Onlooker(district),
  }

  for at, timed in scenario.schedule {
    invariant every done in scenario.schedule[..at] {
      if done.order is :begin(transaction) {
        simulation.ledger.transactions.has(transaction.number)
      }
    }

    // Waiting for a show would change what's skipped. It's answered as its time goes by.
    if timed.order is not :show { simulation.run_until(timed.at_ms) }
    simulation.carry_out(timed)
  }

  simulation.settle()
  simulation.look_through(Int.max_value())
  Simulation { cluster, network, onlooker, ledger, timeline, .. } = take simulation
  Run {
    timeline,
    snapshots: onlooker.snapshots,
    commits: cluster.commits,
    results: ledger.results(),
    groups: network.groups,
    servers: cluster.servers,
  }
}

// Gets to an `at` line's turn, which comes after the shows that are before it in the schedule.
fn Simulation.run_until(edit self, at_ms: Int) {
  while @now < at_ms { @move_toward(min(at_ms, @ledger.next_due() else at_ms)) }
  @look_through(at_ms)
  @idle_since = @now
}

// Nothing happens between the two times, so the shows in that stretch see things as they stand.
fn Simulation.move_clock(edit self, by_ms: Int) {
  @look_through(@now + by_ms - 1)
  @now += by_ms
}

fn Simulation.look_through(edit self, last_ms: Int) {
  // Rule 10 of NOTES.md: a show only looks.
  claim identical(self, Simulation { ..old self, onlooker: @onlooker })

  @onlooker.look_through(last_ms, @cluster, @network.groups)
}

// Lets a millisecond pass, or else skips the whole ticks of a quiet stretch, so that a time far in
// the future costs little. No try or deadline is due before that time.
fn Simulation.move_toward(edit self, at_ms: Int) {
  if @has_running_tries() { @idle_since = @now }
  has_settled = @is_quiet() and @has_agreed_on_views()
  if at_ms - @now >= tick_ms and (has_settled or @now - @idle_since >= longest_wait_ms) {
    if not has_settled { @note(:wait_cut_short) }
    @move_clock((at_ms - @now) / tick_ms * tick_ms)
  } else {
    @step()
  }

  while @ledger.decide_next(@now) is some(decision) {
    @idle_since = @now
    match decision {
      :try_again(number) => @begin_try(number)
      :give_up(number) => @note(:gave_up(number))
    }
  }
}

// The last split stays, but the other faults stop once every transaction has ended. Otherwise a
// lossy network could go on changing views forever.
fn Simulation.settle(edit self) {
  while @has_running_tries() or @ledger.next_due() is not none {
    @move_toward(@ledger.next_due() else (@now + 1))
  }

  if @network.faults != Faults {} {
    @network.faults = Faults {}
    @note(:faults_stopped)
  }

  deadline = @now + settling_limit_ms
  while not @is_quiet() {
    if @now > deadline { panic("the servers never settled on a reliable network") }
    @step()
  }
}

fn Simulation.has_running_tries(self) -> Bool {
  @cluster.servers.any(server => not server.running.is_empty())
}

fn Simulation.is_quiet(self) -> Bool {
  last_change = @timeline.last()?.at_ms else 0
  @now - last_change >= quiet_ms and not @has_running_tries()
}

// On a lossy network, a view can take longer to form than it takes for the timeline to go quiet.
fn Simulation.has_agreed_on_views(self) -> Bool {
  @network.groups.all(group => has_own_view(group, @cluster.servers))
}

fn Simulation.note(edit self, take happening: Happening) {
  @timeline.push(Entry { at_ms: @now, happening })
}

fn Simulation.carry_out(edit self, timed: Timed) {
  claim if timed.order is :begin(transaction) { @ledger.transactions.has(transaction.number) }
  claim if timed.order is :show {
    identical(self, Simulation { ..old self, onlooker: @onlooker })
  }

  // A transaction is given just the steps on its own line of the scenario.
  claim before Try.new(id, given, _, _) {
    timed.order is :begin(transaction)
      and id.transaction_number == transaction.number
      and given == transaction.steps
  }

  match timed.order {
    :begin(transaction) => {
      @ledger.open(transaction)
      @begin_try(transaction.number)
    }
    :split(groups) => {
      @note(:split(groups))
      @network.split(groups)
    }
    :show => @onlooker.add_show(timed.at_ms)
  }
}

// Begins the try that the ledger has just counted.
fn Simulation.begin_try(edit self, number: Int) {
  proved require @ledger.transactions.get(number)?.stage == :running

  // Every try starts from the first step.
  claim before Try.new(id, given, _, _) {
    id.transaction_number == number
      and (old @ledger.transactions).get(number)?.transaction.steps == given
  }

  progress = @ledger.transactions[number]
  @note(:began(progress.id(), progress.transaction.steps))
  @act(progress.transaction.home, :begin(number, progress.try_number, progress.transaction.steps))
}

// Lets a millisecond pass.
fn Simulation.step(edit self) {
  @move_clock(1)
  for packet in @network.advance() { @act(packet.to, :receive(packet.from, packet.message)) }

  if @now % tick_ms == 0 {
    for id in server_ids(@cluster.servers.size) { @act(id, :tick) }
  }
}

// Has a server do something, and passes on what it sends and tells.
fn Simulation.act(edit self, id: ServerId, input: Input) {
  proved require if input is :receive(from, message) {
    @cluster.sent.has(Packet { from, to: id, message })
  }

  proved require if input is :begin(transaction_number, try_number, _) {
    @ledger.runs(TryId { transaction_number, home: id, try_number })
  }

  claim @cluster.sent.has_all(old @cluster.sent)

  out = @cluster.step(id, input)
  if not out.events.is_empty() { @ledger.observe(id, out.events, @now) }
  for envelope in take out.envelopes { @network.send(id, envelope) }
  for event in take out.events { @note(:seen(id, event)) }
}
