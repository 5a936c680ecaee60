// Makes up scenarios, whose splits are timed to land in the middle of transactions.
import random { Rng }

const schools: List<Text> = ["north", "east", "south", "west", "annex", "hill", "lake"]
const subjects: List<Text> = ["math", "art", "music", "gym"]
const substitutes: List<Text> = ["Ana", "Bo", "Cy", "Di", "Eli", "Flo", "Gus", "Hal", "Ida", "Jo"]

pub fn generate(seed: u64) -> Text {
  var rng = random.new(seed)
  servers = schools[..rng.between(3, schools.size)]
  rosters = subjects[..rng.between(2, subjects.size)]

  var lines: List<Text> = ["servers {servers.join(" ")}"]
  for roster in rosters { lines.push(roster_line(edit rng, roster, servers)) }
  if rng.below(2) == 0 {
    lines.push("network lose {rng.below(25)}% repeat {rng.below(25)}% delay {rng.below(15)}%")
  }

  // In each round, some transactions have time to end, and the last few are interrupted.
  var now = 0
  rounds = rng.between(2, 5)
  for round in 1..=rounds {
    for longest_gap in [100, 60, 60, 40, 5] {
      now += rng.between(0, longest_gap)
      lines.push("at {now} on {pick(edit rng, servers)}: {steps(edit rng, rosters)}")
    }

    now += rng.between(1, 25)
    heals = 1 < round < rounds and rng.below(2) == 0
    lines.push(if heals { "at {now} heal" } else { "at {now} split {groups(edit rng, servers)}" })
  }

  lines.join("\n") + "\n"
}

fn pick(edit rng: Rng, words: [Text]) -> Text { words[rng.below(words.size)] }

fn roster_line(edit rng: Rng, roster: Str, servers: [Text]) -> Text {
  copy_count = rng.between(2, min(servers.size, 5))
  holders = rng.sample(servers, copy_count).map(server => {
    if rng.below(4) == 0 { "{server}={rng.between(2, 3)}" } else { server }
  })

  "roster {roster} on {holders.join(" ")}: {rng.sample(substitutes, 2).join(" ")}"
}

fn steps(edit rng: Rng, rosters: [Text]) -> Text {
  count = rng.between(1, 3)
  List.filled_by(count, _ => step(edit rng, rosters)).join("; ")
}

fn step(edit rng: Rng, rosters: [Text]) -> Text {
  roster = pick(edit rng, rosters)
  match rng.below(6) {
    0 | 1 => "read {roster}"
    2 | 3 => "add {roster} {pick(edit rng, substitutes)}"
    4 => "remove {roster} {pick(edit rng, substitutes)}"
    else => "write {roster} {rng.sample(substitutes, 2).join(" ")}"
  }
}

// Splits off one or two small groups, and leaves the rest together.
fn groups(edit rng: Rng, servers: [Text]) -> Text {
  count = rng.between(1, servers.size / 2)
  cut_off = rng.sample(servers, count)
  if count > 1 and rng.below(3) == 0 { return "{cut_off[0]} | {cut_off[1..].join(" ")}" }
  cut_off.join(" ")
}
