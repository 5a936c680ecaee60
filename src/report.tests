import ./district { Votes }
import ./fixtures { printed }
import ./scenario

test "a report writes every number in plain digits" (inside: Votes, outside: Votes, at_ms: u32) {
  text = """
    servers a b
    roster m on a={inside} b={outside}
    at {at_ms} split a
    at {at_ms} show
    """
  parsed = scenario.parse(text)
  output = printed(parsed, simulation.play(parsed, 1))
  expect not output.split_text(", ").any(part => part.contains(","))
  expect output.contains("group a\n  m ({inside} of {Int(inside) + outside} votes): ")
}
