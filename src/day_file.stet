// A day as text, with a line such as `ride 17 08:00:00 08:12:30.4` for each ride or outage.
import ./plan { Plan, Span }
import ./times

type Kind = ride | crash | partition
data Item { kind: Kind, span: Span }

pub fn print(plan: Plan) -> Text {
  var items = plan.rides.map(span => Item { kind: :ride, span })
  for outage in plan.outages {
    kind: Kind = match outage.failure {
      :crash => :crash
      :partition => :partition
    }

    items.push(Item { kind, span: outage.span })
  }

  items.sort_by(item => (item.span.start, item.kind.name, item.span.who))
  var text = ""
  for item in items {
    span = item.span
    text.add("{item.kind.name} {span.who} {times.exact(span.start)} {times.exact(span.end)}\n")
  }

  text
}
