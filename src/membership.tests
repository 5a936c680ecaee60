import ./fixtures { view_of }

data InFlight { from: ServerId, outgoing: Outgoing }

fn new_district(size: Size) -> List<Membership> { server_ids(size).map(me => Membership(me, size)) }

// Ticks every server, and delivers all that follows between servers that are on the same side.
fn run(edit district: List<Membership>, sides: [u8], ticks: Int) {
  for _ in 0..ticks {
    var queue = Deque<InFlight>()
    for edit server in district {
      for outgoing in server.tick() { queue.push_back(InFlight { from: server.me, outgoing }) }
    }

    while queue.pop_front() is some(sent) {
      to = sent.outgoing.to
      if sides[Int(sent.from)] != sides[Int(to)] { continue }
      for outgoing in district[Int(to)].receive(sent.from, sent.outgoing.message) {
        queue.push_back(InFlight { from: to, outgoing })
      }
    }
  }
}

test "a connected district stays in its first view" {
  var district = new_district(3)
  run(edit district, [0, 0, 0], 30)
  expect district.all(server => server.view == first_view(3))
}

test "each side of a split forms its own view, and they merge when it heals" {
  var district = new_district(3)
  run(edit district, [0, 1, 1], 10)
  expect district[0].view == view_of(4, [0])
  expect district[1..].all(server => server.view == view_of(2, [1, 2]))

  run(edit district, [0, 0, 0], 10)
  expect district.all(server => server.view == view_of(7, [0, 1, 2]))
}

test "a leader enters its view only when every member has accepted that view" {
  var leader = Membership(ServerId(0), 2)
  _ = leader.receive(ServerId(1), :heartbeat(2, 2))
  view = view_of(3, [0, 1])
  expect leader.tick().count(outgoing => outgoing.message == :invite(view)) == 2

  _ = leader.receive(ServerId(0), :invite(view))
  for _ in 0..2 { _ = leader.receive(ServerId(0), :accept(3)) }
  _ = leader.receive(ServerId(1), :accept(1))
  expect leader.view.number == 1

  _ = leader.receive(ServerId(1), :accept(3))
  expect leader.view == view
}

test "a server turns down an older view, and one with a member that it can't hear" {
  var server = Membership(ServerId(1), 3)
  for _ in 0..silence_limit { _ = server.tick() }
  invite = Message.invite(view_of(10, [0, 1]))
  expect server.receive(ServerId(0), invite) == [Outgoing { to: ServerId(0), message: :accept(10) }]
  expect server.receive(ServerId(0), :invite(view_of(7, [0, 1]))) == []
  expect server.receive(ServerId(0), :invite(View { ..first_view(3), number: 13 })) == []
}

type Side = u8 where it < 3
type Ticks = Int where 0 <= it <= 9

test "after any splits, each group settles in one view" (
  earlier: List<([Side; 4], Ticks)>,
  last: [Side; 4],
) {
  var district = new_district(4)
  for (sides, ticks) in earlier { run(edit district, sides.map(side => u8(side)), ticks) }
  run(edit district, last.map(side => u8(side)), 12)

  for at, server in district {
    group = server_ids(4).filter(other => last[Int(other)] == last[at])
    expect server.view.members == group and server.view == district[Int(group[0])].view
  }
}
