// A simulated network, which moves a millisecond at a time. The same seed gives the same run.
import random
import ./district { ServerId, server_ids }
import ./messages { Envelope, Packet }

const max_latency_ms = 4
pub const max_delay_ms = 200

pub type Percent = Int where 0 <= it <= 100

// How many of the messages between servers are lost, sent twice, or held up on the way.
pub data Faults { lose: Percent = 0, repeat: Percent = 0, delay: Percent = 0 }

pub type Group = List<ServerId>

pub type Network {
  pub faults: Faults,
  pub readonly groups: List<Group> = [],
  group_of: Map<ServerId, Int> = Map(),
  rng: random.Rng,

  // This isn't the scenario's time. It stands still through a skipped wait, so that what was on its
  // way still arrives afterward.
  played_ms: Int = 0,
  arrivals: Map<Int, List<Packet>> = Map(),  // by the `played_ms` at which they're due
  pub readonly sent: ProofOnly<SpecSet<Packet>> = proof_only(SpecSet()),
}
  claim every _, packets in @arrivals {
    every packet in packets { @sent.has(packet) }
  }

  // Nothing is ever on its way across a split, so nothing is left to arrive when that heals.
  claim every _, packets in @arrivals {
    every packet in packets { @group_of.get(packet.from) == @group_of.get(packet.to) }
  }
  claim every method except [send] { @sent == old @sent }

pub fn Network.new(server_count: Size, faults: Faults, seed: u64) -> Network {
  claim result.sent.is_empty()

  var network = Network { faults, rng: random.new(seed) }
  network.split([server_ids(server_count)])
  network
}

// From now on, a server reaches just those in its own group. Each has to be in exactly one.
// What was on its way between two groups is lost.
pub fn Network.split(edit self, groups: [Group]) {
  claim every group in groups {
    every server in group {
      @group_of.get(server) is some(index) and groups.get(index)?.has(server) == true
    }
  }

  @groups = copy groups
  for index, group in groups {
    for server in group { @group_of[server] = index }
  }

  for _, edit packets in @arrivals {
    packets.retain(packet => @group_of[packet.from] == @group_of[packet.to])
  }
}

fn Network.connects(self, one: ServerId, other: ServerId) -> Bool {
  @group_of[one] == @group_of[other]
}

fn Network.happens(edit self, chance: Percent) -> Bool { @rng.below(100) < chance }

pub fn Network.send(edit self, from: ServerId, take envelope: Envelope) {
  claim @sent == (old @sent).with_key(envelope.sent_by(from))

  packet = Packet { from, to: envelope.to, message: take envelope.message }
  @sent = proof_only(@sent.with_key(packet))
  if from == packet.to { return @schedule(packet, 1) }
  if not @connects(from, packet.to) or @happens(@faults.lose) { return }

  copies = if @happens(@faults.repeat) { 2 } else { 1 }
  for _ in 0..copies {
    delay = if @happens(@faults.delay) { @rng.between(1, max_delay_ms) } else { 0 }
    latency = @rng.between(1, max_latency_ms)
    @schedule(packet, latency + delay)
  }
}

fn Network.schedule(edit self, take packet: Packet, after_ms: Int) {
  proved require @sent.has(packet), @group_of.get(packet.from) == @group_of.get(packet.to)

  @arrivals.get_or_insert(@played_ms + after_ms, []).push(packet)
}

// Lets a millisecond pass, and returns what arrives.
pub fn Network.advance(edit self) -> List<Packet> {
  // It never makes up a message, or changes one's sender or receiver.
  claim every packet in result { @sent.has(packet) }
  claim every packet in result { @group_of.get(packet.from) == @group_of.get(packet.to) }

  @played_ms += 1
  @arrivals.swap_remove(@played_ms) else []
}
