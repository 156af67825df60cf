// These tests break each rule on purpose. The routes never do, so nothing else
// would notice if a rule were weakened or removed.
import ./batch { Batch }
import ./batch/inputs { Inputs, Settings }
import ./batch/log_entry { LogEntry }
import ./farm { Field }
import ./harvest/cleaning
import ./harvest/drive
import ./harvest/grid
import ./harvest/ground
import ./harvest/plane
import ./harvest/scale

// Returns the name or the message of the rule that `user_id` breaks by this edit, or "" if none.
fn broken_rule(before: State, user_id: Str, make_edit: fn(edit State)) -> Text {
  var after = copy before, tx = saved_state.fake_tx(user_id, Moment.epoch())
  make_edit(edit after)
  saved_state.run_rules(before, after, edit tx)
  if tx.broken_rule is some(rule) { "{rule.text()}" } else { "" }
}

fn add_farm(edit state: State, id: Str, founder: Str) {
  state.farms.put(id, Private(id, Farm("Home Farm", founder)))
}

test "a farm's row belongs to it" {
  misfiled = Private("other", Farm("Home Farm", "ann"))
  expect broken_rule(State {}, "ann", state => state.farms.put("home", misfiled))
    == "a farm's row belongs to it, and is never removed"
}

test "a member can start 20 farms" {
  expect broken_rule(
    State {},
    "ann",
    state => for i in 0..20 { add_farm(edit state, "{i}", "ann") },
  ) == ""
  expect broken_rule(
    State {},
    "ann",
    state => for i in 0..21 { add_farm(edit state, "{i}", "ann") },
  ) == "You can start at most 20 farms."
}

// Ann manages the farm "home", and Otto is its operator.
fn staffed_farm() -> State {
  var state = State {}
  add_farm(edit state, "home", "ann")
  set_role(edit state, "otto", :operator)
  state
}

fn set_role(edit state: State, member: Str, role: Role?) {
  stored = state.farms.get("home") else panic("there's a farm")
  var farm = contents(stored).without(member)
  if role is some(given) { farm.people[member] = given }
  state.farms.put("home", Private("home", farm))
}

test "others than a manager only join a farm by invitation, or leave it" {
  (start, rule) =
    (staffed_farm(), "others than a manager only join a farm by invitation, or leave it")
  expect broken_rule(start, "ann", state => set_role(edit state, "otto", :manager)) == ""
  expect broken_rule(start, "otto", state => set_role(edit state, "otto", none)) == ""
  expect broken_rule(start, "otto", state => set_role(edit state, "otto", :manager)) == rule
  expect broken_rule(start, "eve", state => set_role(edit state, "eve", :operator)) == rule
  expect broken_rule(start, "eve", state => set_role(edit state, "otto", none)) == rule
}

test "a farm has at most 500 people" {
  expect broken_rule(
    staffed_farm(),
    "ann",
    state => for i in 0..499 { set_role(edit state, "{i}", :operator) },
  ) == "A farm can have at most 500 people and invitations."
}

fn put_field(edit state: State, id: Str, latitude: plane.FieldLatitude) {
  state.fields.put(("home", id), Private("home", Field {
    name: "Long Acre",
    latitude,
    longitude: 1.0,
  }))
}

test "only a manager adds or removes a field, and it's never edited" {
  var start = staffed_farm()
  put_field(edit start, "long", 52.0)
  rule = "only a manager adds or removes a field, and it's never edited"
  expect broken_rule(start, "ann", state => put_field(edit state, "new", 52.0)) == ""
  expect broken_rule(start, "otto", state => put_field(edit state, "new", 52.0)) == rule
  expect broken_rule(start, "otto", state => state.fields.remove(("home", "long"))) == rule
  expect broken_rule(start, "ann", state => put_field(edit state, "long", 53.0)) == rule
  expect broken_rule(start, "ann", state => for i in 0..2000 { put_field(edit state, "{i}", 52.0) })
    == "A farm can have at most 2,000 fields."
}

const by_role = "only a manager changes a batch, apart from an operator's own logs"

fn new_batch(field: Str) -> Batch {
  Batch(field, "2026", Settings { standard_moisture_percent: 14 })
}

fn put_batch(edit state: State, batch: Batch) {
  state.batches.put(("home", "wheat"), Private("home", batch))
}

fn farm_with_field() -> State {
  var state = staffed_farm()
  put_field(edit state, "long", 52.0)
  state
}

test "a manager opens a batch, for one of the farm's fields" {
  start = farm_with_field()
  expect broken_rule(start, "ann", state => put_batch(edit state, new_batch("long"))) == ""
  expect broken_rule(start, "otto", state => put_batch(edit state, new_batch("long"))) == by_role
  expect broken_rule(start, "ann", state => put_batch(edit state, new_batch("short")))
    == "a batch belongs to its farm, and to one of its fields"
}

fn stored_batch(state: State) -> Batch {
  contents(state.batches.get(("home", "wheat")) else panic("there's a batch"))
}

fn revise(edit state: State, change: fn(edit Inputs)) {
  var batch = stored_batch(state), inputs = copy batch.inputs
  change(edit inputs)
  batch.revise(inputs)
  put_batch(edit state, batch)
}

fn add_log(edit state: State, id: Str, uploaded_by: Str) {
  samples = drive.one_pass(0.0, 0, 1.0).samples()
  entry = LogEntry {
    machine: "red",
    width_m: 8.0,
    delay_s: 10,
    uploaded_by,
    starts: samples[0].time,
    ends: samples[60].time,
    readings: 61,
  }

  revise(edit state, inputs => { inputs.logs[id] = entry })
  state.samples.put(("home", "wheat", id), Private("home", samples))
}

// The batch has one log, "first", which is Ann's.
fn farm_with_log() -> State {
  var state = farm_with_field()
  put_batch(edit state, new_batch("long"))
  add_log(edit state, "first", "ann")
  state
}

test "an operator changes only their own logs" {
  start = farm_with_log()
  expect broken_rule(start, "otto", state => add_log(edit state, "second", "otto")) == ""
  expect broken_rule(start, "otto", state => add_log(edit state, "second", "ann")) == by_role
  expect broken_rule(start, "eve", state => add_log(edit state, "second", "eve")) == by_role
  expect broken_rule(start, "otto", state => revise(edit state, inputs => inputs.logs.clear()))
    == by_role
  expect broken_rule(start, "otto", state => revise(edit state, inputs => {
    inputs.settings.cell_size_m = 5
  })) == by_role
}

test "an operator can't restore a reading, even in their own log" {
  var start = farm_with_log()
  add_log(edit start, "second", "otto")
  expect broken_rule(
    start,
    "otto",
    state => revise(edit state, inputs => inputs.logs["second"].restored.add(1)),
  ) == by_role
}

test "samples come and go with their log, and are never edited" {
  (start, rule) = (farm_with_log(), "samples come and go with their log, and are never edited")
  expect broken_rule(start, "ann", state => state.samples.remove(("home", "wheat", "first")))
    == rule
  expect broken_rule(start, "ann", state => state.batches.remove(("home", "wheat"))) == rule
  log = each("first", "stray")
  expect broken_rule(
    start,
    "ann",
    state => state.samples.put(("home", "wheat", log), Private("home", [])),
  ) == rule
}

test "a log has as many readings as samples" {
  broken = broken_rule(farm_with_log(), "ann", state => match each(0..3) {
    0 => revise(edit state, inputs => { inputs.logs["first"].readings = 60 })
    1 => revise(edit state, inputs => {
      entry = inputs.logs.swap_remove("first") else panic("there's a first log")
      inputs.logs["renamed"] = entry
    })
    else => {
      add_log(edit state, "second", "ann")
      revise(edit state, inputs => { inputs.logs["second"].readings = 60 })
    }
  })

  expect broken == "a log has as many readings as samples"
}

// The batch has a ticket for 1,000 kg.
fn weighed_farm() -> State {
  var state = farm_with_log()
  revise(edit state, inputs => {
    inputs.tickets["A1"] = scale.Ticket { net_kg: 1000, moisture_percent: 14 }
  })

  state
}

fn mark_accepted(edit state: State) {
  var batch = stored_batch(state)
  batch.accept(batch.revision)
  put_batch(edit state, batch)
}

fn put_grid(edit state: State, cell_size: ground.CellSize, total_kg: Size) {
  readings = cleaning.clean([drive.one_pass(0.0, 0, 1.0).run()], drive.field(), cleaning.Filters {})
  state.grids.put(
    ("home", "wheat"),
    Private("home", grid.survey(readings, cell_size).scaled_to(total_kg)),
  )
}

test "an accepted batch has a grid that adds up to its tickets" {
  (start, rule) = (weighed_farm(), "an accepted batch has a grid that adds up to its tickets")
  expect broken_rule(start, "ann", state => mark_accepted(edit state)) == rule
  expect broken_rule(start, "ann", state => put_grid(edit state, 10, 1000)) == rule
  (total_kg, expected) = each((1000, ""), (999, rule), (1001, rule))
  broken = broken_rule(start, "ann", state => {
    mark_accepted(edit state)
    put_grid(edit state, 10, total_kg)
  })

  expect broken == expected
}

test "an accepted batch stays as it is until it's reopened" {
  var start = weighed_farm()
  mark_accepted(edit start)
  put_grid(edit start, 10, 1000)
  rule = "an accepted batch stays as it is until it's reopened"
  expect broken_rule(start, "ann", state => put_grid(edit state, 20, 1000)) == rule
  expect broken_rule(start, "ann", state => put_batch(edit state, stored_batch(farm_with_log())))
    == rule
}

const by_revision = "a batch that's changed or reopened gets a higher revision"

test "a revision isn't used again for other inputs, and doesn't go back" {
  var start = farm_with_log(), other = farm_with_log()
  revise(edit start, inputs => { inputs.settings.cell_size_m = 5 })
  expect broken_rule(start, "ann", state => put_batch(edit state, stored_batch(other)))
    == by_revision
  revise(edit other, inputs => { inputs.settings.cell_size_m = 20 })
  expect broken_rule(start, "ann", state => put_batch(edit state, stored_batch(other)))
    == by_revision
  revise(edit other, inputs => { inputs.settings.cell_size_m = 25 })
  expect broken_rule(start, "ann", state => put_batch(edit state, stored_batch(other))) == ""
}

test "logs in another order are another revision" {
  var start = farm_with_log()
  add_log(edit start, "second", "ann")
  var other = copy start
  revise(edit start, _ => {})
  revise(edit other, inputs => {
    first = inputs.logs.swap_remove("first") else panic("there's a first log")
    inputs.logs["first"] = first
  })

  expect broken_rule(start, "ann", state => put_batch(edit state, stored_batch(other)))
    == by_revision
}

test "reopening a batch gives it a higher revision" {
  var start = weighed_farm()
  mark_accepted(edit start)
  put_grid(edit start, 10, 1000)
  var reopened = stored_batch(start)
  reopened.reopen()
  (batch, expected) = each((reopened, ""), (stored_batch(weighed_farm()), by_revision))
  broken = broken_rule(start, "ann", state => {
    put_batch(edit state, batch)
    state.grids.remove(("home", "wheat"))
  })

  expect broken == expected
}

// A wider rule refuses these changes first, so this asks the proved one by itself.
test "only a manager changes a batch's settings, tickets or acceptance" {
  before = weighed_farm()
  var after = copy before
  match each(0..4) {
    0 => revise(edit after, inputs => { inputs.settings.cell_size_m = 5 })
    1 => revise(edit after, inputs => inputs.tickets.clear())
    2 => mark_accepted(edit after)
    else => after.batches.remove(("home", "wheat"))
  }

  expect ["ann", "otto", "eve"].filter(member => batches_change_by_role(before, after, member))
    == ["ann"]
}

fn set_ticket(edit state: State, number: Str, net_kg: scale.NetKilograms) {
  revise(edit state, inputs => {
    inputs.tickets[number] = scale.Ticket { net_kg, moisture_percent: 14 }
  })
}

test "a ticket that's retyped never adds a load, but twins that are stored may stay" {
  var start = weighed_farm()
  rule = "a ticket that's retyped never adds a load"
  expect broken_rule(start, "ann", state => set_ticket(edit state, each("a1", " A1 "), 5)) == rule
  expect broken_rule(
    start,
    "ann",
    state => for number in ["B2", "b2"] { set_ticket(edit state, number, 5) },
  ) == rule

  set_ticket(edit start, "a1", 5)
  for number in ["A1", "a1", "A 1"] {
    expect broken_rule(start, "ann", state => set_ticket(edit state, number, 6)) == ""
  }

  expect broken_rule(start, "ann", state => revise(edit state, inputs => {
    inputs.tickets.retain((number, _) => number != "A1")
  })) == ""
}

fn set_span(edit state: State, number: Str, machine: Str, from: u8, to: u8) {
  span = scale.Span { machine, from: Moment.from_seconds(from), to: Moment.from_seconds(to) }
  revise(edit state, inputs => {
    inputs.tickets[number] = scale.Ticket { net_kg: 5, moisture_percent: 14, span }
  })
}

test "no grain is weighed in two different spans" {
  var start = weighed_farm()
  set_span(edit start, "B1", "red", 10, 20)
  rule = "no grain is weighed in two different spans"

  // A1 is corrected, and B2 is new.
  number = each("A1", "B2")
  (machine, from, to, expected) = each(
    (" Red", 19, 30, rule),
    ("red", 10, 19, rule),
    ("red", 0, 30, rule),
    ("red", 10, 20, ""),
    ("red", 20, 30, ""),
    ("green", 15, 25, ""),
  )
  expect broken_rule(start, "ann", state => set_span(edit state, number, machine, u8(from), u8(to)))
    == expected
}
