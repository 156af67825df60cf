// The rules that every change to the stored data has to pass, whichever route made it. A rule with
// a message is one that a request may run into, and gets 409. Any other is for the day that a route
// has a bug, and gets 500. Those in `check_change` are only checked. `State.rules` has the others,
// which are also proved for every route.
import server/private_rows { Private }
import server/saved_state { Tx }
import ./batch { Batch }
import ./batch/inputs { Inputs }
import ./batch/spans { spans_clash }
import ./farm { Farm, Role }
import ./state { State }

pub fn check_change(before: State, after: State, edit tx: Tx) {
  // A new table won't compile until it's listed here.
  State { farms: _, fields: _, batches: _, samples: _, grids: _ } = after
  check_farms(before, after, edit tx)
  check_fields(before, after, edit tx)
  check_batches(before, after, edit tx)
  check_samples(before, after, edit tx)
}

// The rules have to read every farm's rows.
fn contents<T>(stored: Private<T>) -> read T {
  stored.read(private_rows.read_as(stored.owner)) else panic("a row's owner can read it")
}

fn role_on(state: State, farm_id: Str, member: Str) -> Role? {
  stored = try state.farms.get(farm_id)
  contents(stored).people.get(member)
}

fn is_joining(was: Farm, now: Farm, tx: Tx) -> Bool {
  codes = was.invitations.keys()
  used = codes.first_where(code_hash => not now.invitations.has(code_hash)) else return false
  var joined = copy was
  joined.admit(tx.user_id, used, tx.now) is not none and joined == now
}

fn check_farms(before: State, after: State, edit tx: Tx) {
  is_own_row = after.farms.all_changes(before.farms, (id, _, row) => row?.owner == id)
  tx.guard_rule("a farm's row belongs to it, and is never removed", is_own_row)

  by_manager = after.farms.all_changes(before.farms, (id, old_row, new_row) => {
    (some(was), some(now)) = (old_row, new_row) else return true
    is_leaving =
      contents(was).people.has(tx.user_id) and contents(now) == contents(was).without(tx.user_id)
    role_on(before, id, tx.user_id) is some(:manager)
      or is_leaving
      or is_joining(contents(was), contents(now), tx)
  })

  tx.guard_rule("others than a manager only join a farm by invitation, or leave it", by_manager)

  has_manager =
    after.farms.all_new_values(before.farms, row => contents(row).has_manager(), it => it)
  tx.guard_rule("a farm has a manager", has_manager, message: "A farm has to keep a manager.")

  has_room = after.farms.all_new_values(
    before.farms,
    row => contents(row).people.size + contents(row).invitations.size,
    places => places <= 500,
  )
  tx.guard_rule(
    "people per farm",
    has_room,
    message: "A farm can have at most 500 people and invitations.",
  )

  founded = after.farms.count_by(it => it.founder, tx.user_id)
  tx.guard_rule("farms per founder", founded <= 20, message: "You can start at most 20 farms.")
}

pub fn fields_change_by_role(before: State, after: State, member: Str) -> Bool {
  after.fields.all_changes(before.fields, ((farm_id, _), was, now) => {
    role_on(before, farm_id, member) is some(:manager)
      and (now is none or (was is none and now?.owner == farm_id))
  })
}

fn check_fields(before: State, after: State, edit tx: Tx) {
  has_room = after.fields.all_new_values(
    before.fields,
    row => row.owner,
    farm_id => after.fields.count_under(farm_id) <= 2000,
  )
  tx.guard_rule("fields per farm", has_room, message: "A farm can have at most 2,000 fields.")
}

fn adds_or_removes_own_logs(was: Batch, now: Batch, member: Str) -> Bool {
  var expected = copy was
  expected.revise(Inputs { ..was.inputs, logs: now.inputs.logs }) catch _ { return false }
  (old_logs, new_logs) = (was.inputs.logs, now.inputs.logs)
  expected == now
    and old_logs.all(
      (id, log) => new_logs.get(id) == some(log)
        or (log.uploaded_by == member and not new_logs.has(id))
    )
    and new_logs.all(
      (id, log) => old_logs.has(id) or (log.uploaded_by == member and log.restored.is_empty())
    )
}

// The part of `check_batches`' first rule that's proved. It leaves out whose logs may change.
pub fn batches_change_by_role(before: State, after: State, member: Str) -> Bool {
  after.batches.all_changes(before.batches, ((farm_id, _), old_row, new_row) => {
    role = role_on(before, farm_id, member) else return false
    if role is :manager { return true }
    (some(old_batch), some(new_batch)) = (old_row, new_row) else return false
    (was, now) = (contents(old_batch), contents(new_batch))
    now.is_accepted == was.is_accepted
      and now.inputs.settings == was.inputs.settings
      and now.inputs.tickets == was.inputs.tickets
  })
}

fn check_batches(before: State, after: State, edit tx: Tx) {
  is_allowed = after.batches.all_changes(before.batches, ((farm_id, _), old_row, new_row) => {
    match (role_on(before, farm_id, tx.user_id), old_row, new_row) {
      (some(:manager), _, _) => true
      (some(:operator), some(was), some(now)) =>
        adds_or_removes_own_logs(contents(was), contents(now), tx.user_id)
      else => false
    }
  })

  tx.guard_rule("only a manager changes a batch, apart from an operator's own logs", is_allowed)

  has_field = after.batches.all_changes(before.batches, ((farm_id, _), _, row) => {
    stored = row else return true
    stored.owner == farm_id and after.fields.has((farm_id, contents(stored).field))
  })

  tx.guard_rule("a batch belongs to its farm, and to one of its fields", has_field)

  is_unused = after.fields.all_changes(before.fields, ((_, id), _, row) => {
    row is not none or after.batches.count_by(it => it.field, id) == 0
  })

  tx.guard_rule("a batch keeps its field", is_unused, message: "That field has batches.")

  has_room = after.batches.all_new_values(
    before.batches,
    row => row.owner,
    farm_id => after.batches.count_under(farm_id) <= 20_000,
  )
  tx.guard_rule("batches per farm", has_room, message: "A farm can have at most 20,000 batches.")
}

fn logs_of(row: Private<Batch>?) -> List<Text> {
  if row is some(stored) { contents(stored).inputs.logs.keys() } else { [] }
}

fn readings_in(row: Private<Batch>?, log: Str) -> Int? {
  stored = try row
  contents(stored).inputs.logs.get(log)?.readings
}

fn check_samples(before: State, after: State, edit tx: Tx) {
  all_present = after.batches.all_changes(before.batches, ((farm_id, id), _, row) => {
    logs = logs_of(row)
    after.samples.count_under((farm_id, id)) == logs.size
  })

  all_listed = after.samples.all_changes(before.samples, ((farm_id, id, log), was, now) => {
    is_listed = logs_of(after.batches.get((farm_id, id))).has(log)
    if is_listed { was is none and now?.owner == farm_id } else { now is none }
  })

  tx.guard_rule(
    "samples come and go with their log, and are never edited",
    all_present and all_listed,
  )

  // Only a reading that the log counts can be restored.
  is_counted = after.samples.all_changes(before.samples, ((farm_id, id, log), _, row) => {
    stored = row else return true
    readings_in(after.batches.get((farm_id, id)), log) == contents(stored).size
  })

  count_stays = after.batches.all_changes(before.batches, ((farm_id, id), was, now) => {
    stored = now else return true
    contents(stored).inputs.logs.all((log, entry) => {
      count = readings_in(was, log) else return after.samples.has((farm_id, id, log))
      entry.readings == count
    })
  })

  tx.guard_rule("a log has as many readings as samples", is_counted and count_stays)

  has_room = after.samples.all_new_values(
    before.samples,
    row => row.owner,
    farm_id => after.samples.count_under(farm_id) <= 20_000,
  )
  tx.guard_rule("logs per farm", has_room, message: "A farm can have at most 20,000 logs.")
}

// Whether the batch has a grid just if it's accepted, and that grid holds the weighed grain.
fn has_right_grid(state: State, key: (Text, Text)) -> Bool {
  row = state.grids.get(key)
  stored = state.batches.get(key) else return row is none
  batch = contents(stored)
  grid = row else return not batch.is_accepted
  batch.is_accepted
    and grid.owner == key.0
    and contents(grid).total_kg() == batch.inputs.standard_kg()
}

pub fn grids_add_up(before: State, after: State) -> Bool {
  after.batches.all_changes(before.batches, (key, _, _) => has_right_grid(after, key))
    and after.grids.all_changes(before.grids, (key, _, _) => has_right_grid(after, key))
}

// Whether every grid in the store belongs to an accepted batch.
pub spec fn has_no_stray_grid(state: State) -> Bool {
  every key: (Text, Text) {
    if state.grids.row(key) is not none {
      state.batches.row(key) is some(stored) and contents(stored).is_accepted
    }
  }
}

pub proof fn new_state_has_no_stray_grid() { claim has_no_stray_grid(State {}) }

// Whether the only change to an accepted batch is to reopen it, and no grid is edited.
pub fn keeps_accepted(before: State, after: State) -> Bool {
  batch_stays = after.batches.all_changes(before.batches, (_, old_row, new_row) => {
    was = old_row else return true
    if not contents(was).is_accepted { return true }
    now = new_row else return false
    not contents(now).is_accepted and contents(now).inputs == contents(was).inputs
  })

  batch_stays and after.grids.all_changes(before.grids, (_, was, now) => was is none or now is none)
}

// `==` ignores the order of the logs, which settles a tie between two machines.
fn is_same_revision(was: Batch, now: Batch) -> Bool {
  is_reopened = was.is_accepted and not now.is_accepted
  now.revision == was.revision
    and now.field == was.field
    and now.inputs == was.inputs
    and now.inputs.logs.keys() == was.inputs.logs.keys()
    and not is_reopened
}

pub fn revisions_rise(before: State, after: State) -> Bool {
  after.batches.all_changes(before.batches, (_, old_row, new_row) => {
    (some(was), some(now)) = (old_row, new_row) else return true
    contents(now).revision > contents(was).revision
      or is_same_revision(contents(was), contents(now))
  })
}

// Whether no new ticket's number is another's with other capitals, or spaces around it. Twins that
// were stored before this rule may stay.
pub fn adds_no_twin_ticket(before: State, after: State) -> Bool {
  after.batches.all_changes(before.batches, (_, old_row, new_row) => {
    now = new_row else return true
    tickets = contents(now).inputs.tickets
    tickets.all((number, _) => {
      (old_row is some(was) and contents(was).inputs.tickets.has(number))
        or tickets.all(
          (other, _) => other == number or not other.trim().equals_no_case_ascii(number.trim())
        )
    })
  })
}

// Whether each ticket that's new or changed keeps clear of the other spans in its batch. No span
// was stored before this rule, so no two ever clash.
pub fn keeps_spans_apart(before: State, after: State) -> Bool {
  after.batches.all_changes(before.batches, (_, old_row, new_row) => {
    now = new_row else return true
    tickets = contents(now).inputs.tickets
    tickets.all((number, ticket) => {
      (old_row is some(was) and contents(was).inputs.tickets.get(number) == some(ticket))
        or tickets.all((_, other) => not spans_clash(other, ticket))
    })
  })
}
