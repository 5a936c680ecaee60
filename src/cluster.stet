// All of a district's servers together. Whoever drives them chooses when each ticks and what
// arrives, and may lose, repeat or reorder any message, but can't make one up.
import ./district { District, ServerId, server_ids }
import ./messages { Message, Outbox, Packet }
import ./operations { Commit }
import ./server { Server }
import ./transaction { Step }

pub type Input = begin(number: Int, List<Step>) | tick | receive(from: ServerId, Message)

pub type Cluster {
  pub readonly servers: List<Server>,
  pub readonly commits: List<Commit> = [],  // in the order that they happened
  pub readonly sent: ProofOnly<SpecSet<Packet>> = proof_only(SpecSet()),
}

pub fn Cluster.new(district: Frozen<District>) -> Cluster {
  Cluster { servers: server_ids(district.servers.size).map(me => Server(me, district)) }
}

// Has a server take one step, and returns what it sends and tells.
pub fn Cluster.step(edit self, id: ServerId, input: Input) -> Outbox {
  proved require if input is :receive(from, message) { @sent.has(Packet { from, to: id, message }) }
  claim @sent
    == (old @sent).union(SpecSet.of(result.envelopes.map(envelope => envelope.sent_by(id))))

  var out = Outbox {}
  edit server = @servers[Int(id)]
  match input {
    :begin(number, steps) => server.begin(number, steps, edit out)
    :tick => server.tick(edit out)
    :receive(from, message) => server.receive(from, message, edit out)
  }

  @sent = proof_only(@sent.union(SpecSet.of(out.envelopes.map(envelope => envelope.sent_by(id)))))
  for event in out.events {
    if event is :ended(_, :committed(commit)) { @commits.push(commit) }
  }

  out
}
