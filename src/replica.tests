import ./fixtures { roster_with, servers }

fn view_of(number: Int, members: [Size]) -> View { View { number, members: servers(members) } }

// Server 0's copy of a roster that's on three servers.
fn copy_in(view: View) -> Replica { Replica(ServerId(0), roster_with([1, 1, 1]), view) }

fn report_of(server: Int, view_number: Int, version: Int, name: Str) -> Report {
  Report { server: ServerId(server), view_number, content: Content { version, names: [name] } }
}

test "a copy is usable once every copy in the view has reported, and holds the newest" {
  var replica = copy_in(view_of(4, [0, 1, 2, 9]))
  replica.refresh_from(report_of(1, 4, 2, "Cy"))
  replica.refresh_from(report_of(2, 4, 1, "Bo"))
  replica.refresh_from(report_of(2, 4, 1, "Bo"))
  expect replica.status == :refreshing and replica.awaited_reports() == servers([0])

  replica.refresh_from(report_of(0, 4, 0, "Ana"))
  expect replica.status == :usable and replica.content == Content { version: 2, names: ["Cy"] }
}

test "a copy isn't refreshed in a view with no majority" {
  var replica = copy_in(view_of(4, [0, 8, 9]))
  replica.refresh_from(report_of(0, 4, 0, "Ana"))
  expect replica.status == :no_majority and replica.awaited_reports() == []
}

test "a new view needs a new refresh, and reports from other views don't count" {
  var replica = copy_in(view_of(4, [0, 1]))
  for server in 0..2 { replica.refresh_from(report_of(server, 4, 0, "Ana")) }
  expect replica.status == :usable

  replica.enter(view_of(7, [0, 1]))
  for server in 0..2 {
    replica.refresh_from(report_of(server, each(4, 10), 5, "Bo"))
  }

  expect replica.awaited_reports() == servers([0, 1]) and replica.content.names == ["Ana"]
}

test "a copy reports only for the view that it's in" {
  replica = copy_in(view_of(4, [0, 1]))
  expect replica.report(4) == report_of(0, 4, 0, "Ana")
  expect replica.report(1) is none and replica.report(7) is none
}
