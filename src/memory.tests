type Heading = cost | price | tax
type Tool = quote | old_quote | other
type Price = Int where 1 <= it <= 4

type Event =
  | answered(Tool, Heading, Price)
  | used(Tool, Heading)
  | renamed(from: Heading, to: Heading)

fn Event.entry(self) -> Entry {
  match self {
    :answered(tool, heading, price) => :answer(Answer {
      command: [tool.name],
      inputs: ["{price}"],
      column: heading.name,
      value: "{price}.50",
    })
    :used(tool, heading) => :used(Use { command: [tool.name], column: heading.name })
    :renamed(from, to) => :renamed(Renaming { from: from.name, to: to.name })
  }
}

// Reads the events backward from now, following the column to the heading that it had at each.
fn was_used_for_cost(tool: Tool, events: [Event]) -> Bool {
  var heading = Heading.cost
  for _, event in reverse events {
    match event {
      :answered(by, under, _) | :used(by, under) => if by == tool and under == heading {
        return true
      }
      :renamed(from, to) => if heading == to {
        heading = from
      } else if heading == from {
        heading = to
      }
    }
  }

  false
}

test "a value may have been written just if this command or one of its column's gave it" (
  drawn: List<Event>,
) {
  // A column is only ever renamed to another heading.
  events = drawn.filter(event => not (event is :renamed(from, to) and from == to))
  var known = Memory.new(["quote"], "cost")
  for index, event in events {
    known.learn(event.entry())
    past = events[..index + 1]
    for price in 1..=4 {
      expect known.may_have_written("{price}.5") == past.any(earlier => {
        :answered(tool, _, given) = earlier else return false
        given == price and (tool is :quote or was_used_for_cost(tool, past))
      })
    }
  }
}
