// When two tickets' spans clash, with a proof that it's just when they'd weigh some grain twice.
import /src/harvest/scale { Span, Ticket }
import /src/spelling

// Tickets with the same two instants share one span, so those don't clash.
pub fn spans_clash(one: Ticket, other: Ticket) -> Bool {
  (some(a), some(b)) = (one.span, other.span) else return false
  a.from < b.to
    and b.from < a.to
    and (a.from != b.from or a.to != b.to)
    and spelling.is_same(a.machine, b.machine)
}

spec fn holds(span: Span, machine: Str, time: Moment) -> Bool {
  span.machine.trim().equals_no_case_ascii(machine.trim()) and span.from <= time < span.to
}

// Two tickets clash just if some moment of a machine's work could be weighed in two different
// spans.
pub proof fn clash_is_weighing_twice(one: Ticket, other: Ticket, machine: Str, time: Moment) {
  claim if one.span is some(a)
      and other.span is some(b)
      and holds(a, machine, time)
      and holds(b, machine, time) {
    spans_clash(one, other) or (a.from == b.from and a.to == b.to)
  }

  claim if spans_clash(one, other) {
    one.span is some(a)
      and other.span is some(b)
      and (a.from != b.from or a.to != b.to)
      and holds(a, a.machine, max(a.from, b.from))
      and holds(b, a.machine, max(a.from, b.from))
  }
}
