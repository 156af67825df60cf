import /src/farm { Name }

fn empty_inputs() -> Inputs {
  Inputs { settings: Settings { standard_moisture_percent: 14 } }
}

fn log_of(machine: Name, readings: Size) -> LogEntry {
  (starts, ends) = (Moment.epoch(), Moment.epoch())
  LogEntry { machine, width_m: 8.0, delay_s: 10, uploaded_by: "otto", starts, ends, readings }
}

test "a batch takes 500 logs, or 500,000 readings" {
  (logs, readings) = each((500, 1), (5, 100_000))
  var inputs = empty_inputs()
  for at in 0..logs { inputs.add_log("{at}", log_of("machine {at}", readings)) }
  expect inputs.add_log("more", log_of("another", 1)) fails error.Error { status: 409, .. }
}

test "a batch takes 2,000 tickets, and they can still be corrected" {
  var inputs = empty_inputs()
  heaviest = Ticket { net_kg: 1_000_000, moisture_percent: 14 }
  for at in 0..2000 { inputs.put_ticket("{at}", heaviest) }
  expect inputs.put_ticket("more", heaviest) fails error.Error { status: 409, .. }
  inputs.put_ticket("0", Ticket { ..heaviest, net_kg: 1 })
  expect inputs.standard_kg() == 1_999_000_001
}

// One way to type the number of one of four loads.
data Typed { load: Load, is_capital: [Bool; 2], spaces_before: Spaces, spaces_after: Spaces }
type Load = Int where 0 <= it <= 3
type Spaces = Int where 0 <= it <= 2

fn Typed.number(self) -> Text {
  letters = "{if @is_capital[0] { "A" } else { "a" }}{if @is_capital[1] { "Z" } else { "z" }}"
  "{" ".repeat(@spaces_before)}{letters}{["1", " 1", "é", "É"][@load]}{" ".repeat(@spaces_after)}"
}

test "however their numbers are typed, the batch weighs each load once" (entries: List<Typed>) {
  var inputs = empty_inputs()
  for typed in entries {
    ticket = Ticket { net_kg: 1 << typed.load, moisture_percent: 14 }
    inputs.put_ticket(typed.number(), ticket) catch _ {}
  }

  expect inputs.net_kg() == Set.of(entries.map(typed => typed.load)).keys().sum(load => 1 << load)
}

test "twins that are already stored can each be replaced, but get no more" {
  var inputs = empty_inputs()
  for number in ["A1", "a1"] {
    inputs.tickets[number] = Ticket { net_kg: 800, moisture_percent: 14 }
  }

  corrected = Ticket { net_kg: 100, moisture_percent: 14 }
  inputs.put_ticket(each("A1", "a1"), corrected)
  expect inputs.put_ticket("A1 ", corrected) fails error.Error { status: 409, .. }
  expect inputs.net_kg() == 900
}
