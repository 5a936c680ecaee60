// All of a district's servers together. Whoever drives them chooses when each ticks and what
// arrives, and may lose, repeat or reorder any message, but can't make one up.
part proofs/steps, proofs/views, proofs/outcomes, proofs/writes, proofs/answers, proofs/reads

import ./district {
  District, RosterId, ServerId, majorities_share_a_copy, outvotes_the_rest, server_ids,
}
import ./facts { Fact, states }
import ./history { as_of, fits_among, is_serializable }
import ./membership { View }
import ./messages { Message, Outbox, Packet, commits_in, ended_in, ends_each_once }
import ./operations { Commit, Operation, Request, TryId, last_written }
import ./replica { Content, Read, Replica, Write }
import ./server { Server }
import ./transaction { Steps }
import ./tries { CopyId, Try }

pub type Input =
  | begin(transaction_number: Int, try_number: Int, Steps)
  | tick
  | receive(from: ServerId, Message)

pub type Cluster {
  pub readonly servers: List<Server>,
  pub readonly commits: List<Commit> = [],  // in the order that they happened
  pub readonly sent: ProofOnly<SpecSet<Packet>> = proof_only(SpecSet()),
  pub readonly district: ProofOnly<District>,
  entered: ProofOnly<List<View>>,  // every view that a server has ever been in
}
  // Rule 4 of NOTES.md: the commits have a serial history. No committed write is lost, and no copy
  // ever holds any other.
  claim is_serializable(@district, @commits)
  claim have_their_writes(@servers, @district, @commits)
  claim every method { (old @commits).is_prefix_of(@commits) }

  // The commits are just those that homes have made, each once. A copy applies a try's write only
  // if it's one of them, and drops the write only if it isn't.
  claim lists_commits(@commits, @servers)
  claim has_right_outcomes(@servers, @commits)

  // Rule 5 of NOTES.md: servers that are, or ever were, in the same numbered view agree on who is
  // in it.
  claim every server in @servers { @entered.has(server.membership.view) }
  claim every one in @entered {
    every other in @entered { one.number != other.number or one.members == other.members }
  }
  claim every method { (old @entered).is_prefix_of(@entered) }

  // The rest is what carries those rules from one step to the next. The lemmas are in proofs/.
  claim is_district(@servers, @district)
  claim every method { @district == old @district }
  claim every server in @servers { server.has_announced_all() }
  claim numbers_writes(@servers, @commits), has_fair_reads(@servers), relies_on_truth(@servers)
  claim every view in @entered { is_true(:proposed(view), @servers) }
  claim every packet in @sent.keys() {
    every fact: Fact {
      if states(packet.from, packet.to, packet.message, fact) { is_true(fact, @servers) }
    }
  }

spec fn writers(commits: [Commit], roster: RosterId) -> [Commit] {
  commits.filter(commit => commit.written(roster) is not none)
}

// Version n of a roster is what the nth commit that wrote it left there.
spec fn is_committed(
  content: Content,
  roster: RosterId,
  district: District,
  commits: [Commit],
) -> Bool {
  if content.version == 0 {
    district.rosters.get(Int(roster))?.initial == content.names
  } else {
    writers(commits, roster).get(content.version - 1)?.written(roster) == content.names
  }
}

// The copy holds a committed version. If it's usable, that's no older than any write that was
// committed in an earlier view.
spec fn has_its_writes(
  replica: Replica,
  roster: RosterId,
  district: District,
  commits: [Commit],
) -> Bool {
  is_committed(replica.content, roster, district, commits)
    and every index, commit in writers(commits, roster) {
      if replica.status == :usable and commit.view_number < replica.view.number {
        index < replica.content.version
      }
    }
}

pub spec fn have_their_writes(servers: [Server], district: District, commits: [Commit]) -> Bool {
  every at: CopyId {
    if replica_at(servers, at) is some(replica) {
      has_its_writes(replica, at.roster, district, commits)
    }
  }
}

pub spec fn replica_at(servers: [Server], at: CopyId) -> Replica? {
  server = try servers.get(Int(at.server))
  server.store.replicas.get(at.roster)
}

pub spec fn lists_commits(commits: [Commit], servers: [Server]) -> Bool {
  (every commit: Commit { commits.has(commit) == is_true(:committed(commit), servers) })
    and every at in 0..commits.size {
      every earlier in 0..at { commits[earlier].try_id != commits[at].try_id }
    }
}

spec fn has_right_outcomes(servers: [Server], commits: [Commit]) -> Bool {
  every at: CopyId {
    every id: TryId {
      if replica_at(servers, at)?.diary.outcomes.get(id) is some(outcome) {
        (outcome == :committed) == commits.any(commit => commit.try_id == id)
      }
    }
  }
}

pub fn Cluster.new(district: Frozen<District>) -> Cluster {
  claim result.district == district and result.commits.is_empty()
  claim every id: TryId { not result.runs(id) }

  servers = server_ids(district.servers.size).map(me => Server(me, district))
  proof outcomes_agree(servers, district, [])
  proof copies_have_their_writes(servers, district, [])
  Cluster {
    servers,
    district: proof_only(district),
    entered: proof_only(servers.map(server => server.membership.view)),
  }
}

pub spec fn Cluster.runs(self, id: TryId) -> Bool {
  @servers.get(Int(id.home)) is some(home) and home.runs(id)
}

pub spec fn Input.begins(self, home: ServerId, id: TryId) -> Bool {
  self is :begin(transaction_number, try_number, _)
    and id == TryId { transaction_number, home, try_number }
}

// Has a server take one step, and returns what it sends and tells.
pub fn Cluster.step(edit self, id: ServerId, input: Input) -> Outbox {
  proved require if input is :receive(from, message) { @sent.has(Packet { from, to: id, message }) }
  claim @sent
    == (old @sent).union(SpecSet.of(result.envelopes.map(envelope => envelope.sent_by(id))))

  // A try runs from when it's begun until its ending is told of, and only that ending commits it.
  claim @commits == old @commits + commits_in(result.events), ends_each_once(result.events)
  claim every one: TryId {
    has_ended = ended_in(result.events).has(one)
    (@runs(one) or has_ended) == ((old self).runs(one) or input.begins(id, one))
      and not (@runs(one) and has_ended)
  }

  spec before = @servers
  var out = Outbox {}
  edit server = @servers[Int(id)]
  match input {
    :begin(transaction_number, try_number, steps) =>
      server.begin(transaction_number, try_number, steps, edit out)
    :tick => server.tick(edit out)
    :receive(from, message) => server.receive(from, message, edit out)
  }

  @sent = proof_only(@sent.union(SpecSet.of(out.envelopes.map(envelope => envelope.sent_by(id)))))
  @entered = proof_only(@entered + [@servers[Int(id)].membership.view])
  for event in out.events {
    if event is :ended(_, :committed(commit)) { @commits.push(commit) }
  }

  prove @commits == old @commits + commits_in(out.events)
  proof step_keeps_truth(before, @servers, id, input, out)
  proof step_keeps_rule_4(before, @servers, @district, old @commits, id, input, out)
  proof entered_views_agree(@servers, @district, @entered)
  out
}
