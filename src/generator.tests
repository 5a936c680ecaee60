// More kinds of made-up scenario, for the tests in models/.

// Gives most of a generated scenario's transactions a deadline, and some of them conditions.
pub fn with_bookings(seed: u64) -> Text {
  var rng = random.new(seed)
  lines = generate(seed).lines().map(line => {
    ["at", time, "on", ..] = line.words().list() else return "{line}\n"
    (heading, some(rest)) = line.cut(':') else panic("a transaction has steps")
    longest = rng.choice([60, 300, 3_000, 1_000_000_000_000]) else panic("it has choices")
    deadline = (time.to_int() else panic("a time is a number")) + rng.between(1, longest)
    conditions = List.filled_by(rng.below(3), _ => {
      verb = if rng.below(4) == 0 { "has" } else { "lacks" }
      " if {pick(edit rng, subjects[..2])} {verb} {pick(edit rng, substitutes)};"
    })

    "{heading}{if rng.below(5) > 0 { " until {deadline}" } else { "" }}:{conditions.join("")}{rest}\n"
  })

  lines.join("")
}

// Every class wants each of Ana, Bo and Cy from the first roster at about the same time, while the
// district splits again and again. It heals long before the deadlines.
pub fn competing_bookings(seed: u64) -> Text {
  var rng = random.new(seed)
  (servers, names) = (schools[..4], substitutes[..3])
  var text = "servers {servers.join(" ")}\nnetwork lose 10% repeat 10% delay 5%\nat 1000 heal\n"
  text.add("roster free on north east south: {names.join(" ")}\n")
  for subject in subjects {
    text.add("roster {subject} on east south west\n")
    text.add("at {rng.below(300)} split {groups(edit rng, servers)}\n")
    for name in names {
      text.add("at {rng.below(40)} on {pick(edit rng, servers)} until 1000000: ")
      text.add("if free has {name}; remove free {name}; add {subject} {name}\n")
    }
  }

  text
}

// Transactions that mostly have the same steps pile up during an outage, and all wake at its end.
pub fn backlog(edit rng: Rng, count: Int) -> Text {
  homes = schools[..rng.between(1, 3)]
  (usual, other) = (steps(edit rng, subjects[..2]), steps(edit rng, subjects[..2]))
  var text = "servers north east south\nat 0 split north | east\nat 60000 heal\n"
  for roster in subjects[..2] { text.add("roster {roster} on north east south\n") }
  for _ in 0..count {
    text.add("at {rng.below(60_000)} on {pick(edit rng, homes)} until 9000000: ")
    text.add("{if rng.below(20) > 0 { usual } else { other }}\n")
  }

  text
}

// Makes up a stream of transactions that all want the same two rosters, with no split or fault.
// They come at even or at random times, and their numbers needn't be in the order of their times.
pub fn busy_rosters(seed: u64, count: Int, until: Str) -> Text {
  var rng = random.new(seed)
  servers = schools[..rng.between(2, 4)]
  rosters = subjects[..rng.between(1, 2)]
  homes = rng.sample(servers, rng.between(1, servers.size))
  (gap_ms, is_even, reads_percent) = (rng.below(13), rng.below(2) == 0, rng.below(101))
  var now = rng.below(100)
  var lines = List.filled_by(count, _ => {
    now += if is_even { gap_ms } else { rng.below(2 * gap_ms + 1) }
    wanted = if rng.below(100) < reads_percent {
      rosters.map(roster => "read {roster}").join("; ")
    } else {
      steps(edit rng, rosters)
    }

    "at {now} on {pick(edit rng, homes)}{until}: {wanted}\n"
  })

  if rng.below(3) == 0 { rng.shuffle(edit lines) }
  declared = rosters.map(roster => roster_line(edit rng, roster, servers))
  "servers {servers.join(" ")}\n{declared.join("\n")}\n{lines.join("")}"
}
