fn empty_inputs() -> Inputs {
  Inputs { settings: Settings { standard_moisture_percent: 14 } }
}

fn log_of(machine: Name, readings: Size) -> LogEntry {
  (starts, ends) = (Moment.epoch(), Moment.epoch())
  LogEntry { machine, width_m: 8.0, delay_s: 10, uploaded_by: "otto", starts, ends, readings }
}

test "a batch takes 500 logs, or 500,000 readings" {
  (logs, readings) = each((500, 1), (5, 100_000))
  var inputs = empty_inputs()
  for at in 0..logs { inputs.add_log("{at}", log_of("machine {at}", readings)) }
  expect inputs.add_log("more", log_of("another", 1)) fails error.Error { status: 409, .. }
}

test "a batch takes 2,000 tickets, and they can still be corrected" {
  var inputs = empty_inputs()
  heaviest = Ticket { net_kg: 1_000_000, moisture_percent: 14 }
  for at in 0..2000 { inputs.put_ticket("{at}", heaviest) }
  expect inputs.put_ticket("more", heaviest) fails error.Error { status: 409, .. }
  inputs.put_ticket("0", Ticket { ..heaviest, net_kg: 1 })
  expect inputs.standard_kg() == 1_999_000_001
}
