import ./fixtures { servers }

// Sends a hundred messages from server 0.
fn Network.send_many(edit self, to: Int) {
  for number in 0..100 {
    @send(ServerId(0), Envelope { to: ServerId(to), message: :membership(:accept(number)) })
  }
}

fn Network.arrivals_within(edit self, ms: Int) -> List<Packet> {
  var arrived = List<Packet>()
  for _ in 0..ms { arrived.append(@advance()) }
  arrived
}

fn arrival_count(faults: Faults, to: Int, ms: Int) -> Int {
  var network = Network(2, faults, 1)
  network.send_many(to)
  network.arrivals_within(ms).size
}

test "with no faults, every message arrives once, and soon" {
  expect arrival_count(Faults {}, 1, max_latency_ms) == 100
  expect arrival_count(Faults {}, 1, 1_000) == 100
}

test "each fault does what it says" {
  expect arrival_count(Faults { lose: 100 }, 1, 1_000) == 0
  expect 30 < arrival_count(Faults { lose: 50 }, 1, 1_000) < 70
  expect arrival_count(Faults { repeat: 100 }, 1, 1_000) == 200
  expect arrival_count(Faults { delay: 100 }, 1, max_latency_ms) < 10
  expect arrival_count(Faults { delay: 100 }, 1, max_latency_ms + max_delay_ms) == 100
}

test "a server's messages to itself always arrive" {
  expect arrival_count(Faults { lose: 100, repeat: 100, delay: 100 }, 0, 1) == 100
}

test "a split loses what's on its way, and what's sent before it heals" {
  var network = Network(2, Faults {}, 1)
  network.send_many(1)
  network.split([servers([0]), servers([1])])
  expect network.arrivals_within(max_latency_ms) == []

  network.send_many(1)
  network.split([servers([0, 1])])
  expect network.arrivals_within(max_latency_ms) == []
}

test "a split loses what's on its way, even if it heals before that would have arrived" {
  var network = Network(2, Faults { delay: 100 }, 1)
  network.send_many(1)
  network.split([servers([0]), servers([1])])
  expect network.arrivals_within(20) == []

  network.split([servers([0, 1])])
  expect network.arrivals_within(max_latency_ms + max_delay_ms).size == 0
}
