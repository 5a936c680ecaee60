// Runs servers under an adversary that's harsher than the simulated network. It ticks each at its
// own pace, cuts links in one direction, and holds, loses or repeats any message.
import random
import runtime
import sim
import tasks
import ./cluster { Cluster, Input }
import ./district { Holder, Names, Roster, RosterId, server_ids }
import ./history
import ./membership { View }
import ./messages { Envelope }
import ./transaction { Change, Step }

const server_count = 4

data InFlight { from: ServerId, envelope: Envelope }

type World {
  cluster: Cluster,
  in_flight: List<InFlight> = [],
  held: List<InFlight> = [],
  cut_links: Set<(ServerId, ServerId)> = Set(),
  views: Map<Int, View> = Map(),
  begun: Int = 0,
  ended: Int = 0,
}

fn roster(holders: [(Int, u32)]) -> Roster {
  placed = holders.map(((server, votes)) => Holder { server: ServerId(server), votes })
  Roster { name: "roster", holders: placed, initial: [] }
}

fn World.new() -> World {
  rosters = [roster([(0, 1), (1, 1), (2, 1)]), roster([(1, 1), (2, 1), (3, 2)])]
  district = District { servers: ["a", "b", "c", "d"], rosters }
  World { cluster: Cluster(Frozen.of(district)) }
}

fn World.act(edit self, at: Int, input: Input) {
  out = @cluster.step(ServerId(at), input)
  for envelope in out.envelopes { @in_flight.push(InFlight { from: ServerId(at), envelope }) }
  for event in out.events {
    if event is :entered(view) { expect @views.get_or_insert(view.number, view) == view }
    if event is :ended(_, _) { @ended += 1 }
  }
}

fn World.deliver(edit self, sent: InFlight) {
  Envelope { to, message } = sent.envelope
  if @cut_links.has((sent.from, to)) { return }
  @act(Int(to), :receive(sent.from, message))
}

fn World.begin(edit self, home: Int, steps: [Step]) {
  @begun += 1
  @act(home, :begin(@begun, 1, steps))
}

fn World.run_fairly(edit self, ticks: Int) {
  for _ in 0..ticks {
    for at in 0..server_count { @act(at, :tick) }
    while not @in_flight.is_empty() {
      for sent in replace(edit @in_flight, []) { @deliver(sent) }
    }
  }
}

fn World.rewire(edit self, edit rng: random.Rng) {
  sides = List.filled_by(server_count, _ => rng.below(3) / 2)
  @cut_links.clear()
  for from in server_ids(server_count) {
    for to in server_ids(server_count) {
      is_cut = sides[Int(from)] != sides[Int(to)] or (from != to and rng.below(30) == 0)
      if is_cut { @cut_links.add((from, to)) }
    }
  }
}

fn World.take_random_step(edit self, edit rng: random.Rng) {
  if rng.below(400) == 0 { @rewire(edit rng) }
  if rng.below(60) == 0 {
    steps = List.filled_by(rng.between(1, 3), at => {
      name = "{@begun}.{at}"
      change = rng.choice([Change.read, :add(name), :write([name])]) else panic("it has choices")
      Step { roster: RosterId(rng.below(2)), change }
    })

    @begin(rng.below(server_count), steps)
  }

  if rng.below(20) == 0 and not @held.is_empty() {
    @deliver(@held.swap_remove(rng.below(@held.size)))
  }

  if rng.below(@in_flight.size + 1) == 0 { return @act(rng.below(server_count), :tick) }

  sent = @in_flight.swap_remove(rng.below(@in_flight.size))
  if rng.below(10) == 0 { @held.push(sent) }
  if rng.below(10) > 0 { @deliver(sent) }
}

// Heals the network, and expects that every copy ends up usable, unlocked and as the history says.
fn World.expect_recovery(edit self) {
  @cut_links.clear()
  @in_flight.append(replace(edit @held, []))
  @run_fairly(30)
  expect @ended == @begun

  initial = Map.of_pairs([(RosterId(0), Names()), (RosterId(1), Names())])
  serial = history.serial_history(initial, @cluster.commits) else panic("there's no serial history")
  for server in @cluster.servers {
    expect server.membership.view.members == server_ids(server_count)
    for id, replica in server.store.replicas {
      expect replica.status == :usable and replica.lock_holders() == []
      expect replica.content.names == serial.rosters[id]
    }
  }
}

test "transactions that add to one roster at the same time lose nobody's name" {
  var world = World()
  for home in 0..server_count {
    world.begin(home, [Step { roster: RosterId(0), change: :add("{home}") }])
  }

  world.expect_recovery()
  added = world.cluster.commits.map(commit => "{Int(commit.try_id.home)}")
  expect added.has("0")
    and world.cluster.servers[0].store.replicas[RosterId(0)].content.names == added
}

test "two tries that lock in opposite orders don't wait for each other" {
  var world = World()
  world.run_fairly(1)
  for home, order in [[0, 1], [1, 0]] {
    world.begin(home, order.map(id => Step { roster: RosterId(id), change: :write(["{home}"]) }))
  }

  world.expect_recovery()
  expect world.cluster.commits.map(commit => commit.try_id.transaction_number) == [1]
}

test "a server refuses a try that it has been given, while that runs or afterward" {
  var world = World()
  steps = [Step { roster: RosterId(0), change: :read }]
  world.begin(0, steps)
  if each(false, true) { world.expect_recovery() }

  sim.allow_panics(1)
  used = world.cluster
  _ = tasks.isolated(() => {
    var again = copy used
    again.step(ServerId(0), :begin(1, 1, steps)).envelopes.size
  }) catch _ {
    0
  }

  expect runtime.last_stop()?.message == "a server was given the same try twice"
}

test "whatever the network does, the history is serial and the district recovers" (seed: u64) {
  var world = World(), rng = random.new(seed)
  for _ in 0..4_000 { world.take_random_step(edit rng) }
  world.expect_recovery()
}

test "the adversary lets enough happen for that to mean something" {
  var world = World(), rng = random.new(1)
  for _ in 0..20_000 { world.take_random_step(edit rng) }
  world.expect_recovery()
  expect Set.of(world.cluster.commits.map(commit => commit.view_number)).size >= 15
  expect world.cluster.commits.count(commit => commit.operations.any(done => done.kind == :write))
    >= 30
}
