// Uploading a log: its query, its file, its clock, and when the batch already has it.
import tasks
import server/scenarios { Reply }
import /src/harvest/drive { one_pass }
import /src/harvest/ground
import /src/harvest/track
import /src/main { with_server }
import ./crew { from_to, of_logs, start_farm, upload }
import ./tracks { lane, parked_at, with_columns }

test "an operator uploads a log once, and can take back only their own" with scenarios {
  with_server(() => {
    crew = start_farm("ann")
    (batch, operator, pass) = (crew.open_batch(), crew.operator, one_pass(4.0, 0, 1.0))
    first = upload(operator, batch, "red", pass.csv(), width_m: 8, delay_s: 10)
    (too_soon, next) = (one_pass(12.0, 60, 1.0).csv(), one_pass(12.0, 61, 1.0).csv())
    refused = upload(operator, batch, "Red", too_soon, width_m: 8, delay_s: 10)
    expect refused.text_at("error") == "log_exists"
    expect upload(operator, batch, "red", next, width_m: 8, delay_s: 10).int_at("readings") == 61
    beside = one_pass(20.0, 0, 1.0).csv()
    managers = upload(crew.manager, batch, "green", beside, width_m: 8, delay_s: 10)
    (red, green) = ("{batch}/logs/{first.text_at("id")}", "{batch}/logs/{managers.text_at("id")}")

    bad = operator.post("{batch}/logs?machine=blue&width_m=8", "{pass.csv()}x,1,1,1\n", :text)
    expect bad.status() == 400 and bad.text_at("message").contains("line 63")
    expect operator.post("{batch}/logs?machine=blue&width_m=0", pass.csv(), :text).status() == 400

    expect operator.patch(red, `{"delay_s":9}`).status() == 403
    expect crew.manager.patch(red, `{"delay_s":9}`).int_at("delay_s") == 9
    expect operator.delete(green).status() == 403
    expect operator.delete(red).status() == 204
    expect operator.get("{batch}/logs").int_at("items.size") == 2
    expect crew.manager.delete(batch).status() == 204
  })
}

test "the delay is 12 s unless it's given" with scenarios {
  with_server(() => {
    crew = start_farm("ann")
    for (given, delay_s, first_missing) in [("", 12, 40), ("&delay_s=3", 3, 49)] {
      batch = crew.open_batch()
      path = "{batch}/logs?machine=red&width_m=8{given}"
      expect crew.operator.post(path, lane(4.0, 16.0).csv(), :text).int_at("delay_s") == delay_s
      expect crew.discarded_as(batch, :flow_missing) == from_to(first_missing, 51)
    }
  })
}

test "an upload with a misspelled delay is refused" with scenarios {
  with_server(() => {
    crew = start_farm("ann")
    (batch, file) = (crew.open_batch(), lane(4.0, 16.0).csv())
    refused = crew.operator.post("{batch}/logs?machine=red&width_m=8&delay=3", file, :text)
    expect refused.status() == 400 and refused.text_at("error") == "unknown_name"
    expect refused.text_at("message").starts_with("delay: ")
    expect crew.operator.get("{batch}/logs").int_at("items.size") == 0
  })
}

test "an upload is taken just if it has no name that would be ignored" (slips: [(u8, u8, Char); 8])
    with scenarios {
  with_server(() => {
    crew = start_farm("ann")
    (batch, file) = (crew.open_batch(), lane(4.0, 16.0).csv())
    known = [("machine", "red"), ("width_m", "8"), ("delay_s", "3")]
    for (which, place, typed) in slips {
      // A name is cut short at some place, and has any character typed there.
      (right, value) = known[which % 3]
      name = "{right[..place % 8]}{typed}"
      if known.any(((other, _)) => other == name) { continue }

      // It's sent in place of the right name, or beside it, and with or without a value.
      var pairs = known.map(((other, its)) => "{other}={its}")
      if which / 3 % 2 == 0 { _ = pairs.remove(which % 3) }
      pair = if which / 6 % 2 == 0 {
        "{name.percent_encode()}={value}"
      } else {
        name.percent_encode()
      }

      pairs.insert(Int(place / 8) % (pairs.size + 1), pair)
      refused = crew.operator.post("{batch}/logs?{pairs.join("&")}", file, :text)
      expect refused.status() == 400 and refused.text_at("error") == "unknown_name"
      expect refused.text_at("field") == name
    }

    expect crew.manager.get(batch).int_at("revision") == 1
    taken = crew.operator.post("{batch}/logs?delay%5Fs=3&width_m=8&machine=a?b=c&", file, :text)
    expect taken.int_at("delay_s") == 3
  })
}

test "a log with ditto marks is refused, and other quoted notes are read" with scenarios {
  with_server(() => {
    crew = start_farm("ann")
    (batch, file) = (crew.open_batch(), lane(5.0, 20.0).csv())
    dittos = with_columns(file, "note", row => if row is 11 | 31 { `"` } else { "" })
    refused = upload(crew.operator, batch, "red", dittos, width_m: 10, delay_s: 0)
    expect refused.status() == 400 and refused.text_at("message").contains("line 12 ")
    expect crew.operator.get("{batch}/logs").int_at("items.size") == 0

    quoted = with_columns(file, "note", row => if row is 11 | 31 { `"wet, laid"` } else { "" })
    taken = upload(crew.operator, batch, "red", quoted, width_m: 10, delay_s: 0)
    expect taken.status() == 201 and taken.int_at("readings") == 51
  })
}

test "a log may repeat a column that's ignored, but not one that's read" with scenarios {
  with_server(() => {
    crew = start_farm("ann")
    (batch, file) = (crew.open_batch(), lane(5.0, 20.0).csv())
    units = with_columns(file, "speed,unit,moisture,unit", _ => "7.2,km/h,14,%")
    crew.add_log(batch, "red", units, width_m: 10, delay_s: 0)
    expect of_logs(crew.manager, batch, "logged_kg") == "1020"

    two_flows = with_columns(file, "flow_kg_s", _ => "24")
    refused = upload(crew.operator, crew.open_batch(), "red", two_flows, width_m: 10, delay_s: 0)
    expect refused.status() == 400 and refused.text_at("message").contains("flow_kg_s")
  })
}

test "a log's seconds are counted from its first row, to the nearest" with scenarios {
  with_server(() => {
    crew = start_farm("ann")
    for seconds in [["00.002", "00.998", "02.001"], ["00.502", "01.498", "02.503"]] {
      batch = crew.open_batch()
      crew.add_log(batch, "red", parked_at(seconds), width_m: 8, delay_s: 1)
      readings = crew.manager.get("{batch}/readings")
      for at in 0..3 {
        expect readings.text_at("items.{at}.time") == "2026-08-01T10:00:0{at}.000Z"
        expect readings.json_at("items.{at}.flow_kg_s") == if at < 2 { "8" } else { "null" }
      }
    }

    for seconds in [["00.000", "00.400"], ["00.900", "01.100"]] {
      batch = crew.open_batch()
      refused = upload(crew.operator, batch, "red", parked_at(seconds), width_m: 8, delay_s: 1)
      expect refused.status() == 400 and refused.text_at("message").contains("line 3")
    }
  })
}

test "two logs of a machine are for the same time if they share a second" with scenarios {
  with_server(() => {
    crew = start_farm("ann")
    batch = crew.open_batch()

    // These are the seconds 10 and 11, though the last row's clock says 12.
    crew.add_log(batch, "red", parked_at(["10.700", "12.100"]), width_m: 8, delay_s: 1)
    for seconds in [["09.100", "09.900"], ["11.900", "12.900"]] {
      refused = upload(crew.operator, batch, "red", parked_at(seconds), width_m: 8, delay_s: 1)
      expect refused.text_at("error") == "log_exists"
    }

    for seconds in [["08.900", "10.300"], ["12.000", "13.000"]] {
      crew.add_log(batch, "red", parked_at(seconds), width_m: 8, delay_s: 1)
    }
  })
}

fn is_refused_as_copy(reply: Reply, machine: Str) -> Bool {
  reply.status() == 409
    and reply.text_at("error") == "log_exists"
    and reply.text_at("message").contains("\"{machine}\"")
}

test "a file that's in the batch isn't taken again for another machine" with scenarios {
  with_server(() => {
    crew = start_farm("ann")
    (batch, reds) = (crew.two_lanes([], [2040]), lane(5.0, 20.0).csv())
    relabelled = upload(crew.operator, batch, "red 1", reds, width_m: 10, delay_s: 12)
    expect is_refused_as_copy(relabelled, "red")
    with_notes = with_columns(reds, "note", _ => "dry")
    annotated = upload(crew.operator, batch, "blue", with_notes, width_m: 10, delay_s: 0)
    expect is_refused_as_copy(annotated, "red")

    // Green has a log for that time too, but the copy is what's reported.
    clashing = upload(crew.operator, batch, "green", reds, width_m: 10, delay_s: 0)
    expect is_refused_as_copy(clashing, "red")
    expect crew.shares(batch) == "927, 1113"

    crew.add_log(crew.open_batch(), "red", reds, width_m: 10, delay_s: 0)
    expect crew.manager.delete(crew.log_at(batch, 0)).status() == 204
    crew.add_log(batch, "red 1", reds, width_m: 10, delay_s: 12)
  })
}

test "a copy is refused as one, even in an accepted batch" with scenarios {
  with_server(() => {
    crew = start_farm("ann")
    (batch, manager) = (crew.two_lanes([], [2040]), crew.manager)
    not_reopened = manager.post("{batch}/reopen", "")
    expect not_reopened.status() == 409 and not_reopened.text_at("error") == "not_accepted"
    expect crew.accept(batch).status() == 200

    copied = upload(manager, batch, "blue", lane(5.0, 20.0).csv(), width_m: 10, delay_s: 0)
    expect is_refused_as_copy(copied, "red")
    own = upload(manager, batch, "blue", lane(25.0, 20.0).csv(), width_m: 10, delay_s: 0)
    expect own.status() == 409 and own.text_at("error") == "accepted"
    expect crew.shares(batch) == "927, 1113"
  })
}

// One of a few short logs, which differ in one number or one row, as some machine's logger might
// write it.
data Written {
  difference: Difference,
  row: ShortRow,
  milliseconds: Milliseconds,
  is_reordered: Bool,
  width_m: ground.WidthM,
  delay_s: track.DelaySeconds,
}

type Difference = nothing | second | latitude | longitude | flow | missing_row
type ShortRow = Int where 0 <= it <= 2
type Milliseconds = Int where 0 <= it <= 999

// Each row's second, latitude, longitude and flow.
fn Written.rows(self) -> List<(Int, F64, F64, F64)> {
  var rows = List.filled_by(3, at => (2 * at, 52.0, 1.0, 20.0))
  match @difference {
    :nothing => {}
    :second => rows[@row].0 += 1
    :latitude => rows[@row].1 = 52.0000001
    :longitude => rows[@row].2 = 1.0000001
    :flow => rows[@row].3 = 20.001
    :missing_row => _ = rows.remove(@row)
  }

  rows
}

fn Written.file(self) -> Text {
  var file = if @is_reordered {
    "flow_kg_s,note,longitude,latitude,time\r\n"
  } else {
    "time,latitude,longitude,flow_kg_s\n"
  }

  for (second, latitude, longitude, flow) in @rows() {
    clock = "00:0{second}.{@milliseconds.zero_pad(3)}"
    file.add(
      if @is_reordered {
        "{flow.to_fixed(5)},dry,{longitude},{latitude},2026-08-01T12:{clock}+02:00\r\n"
      } else {
        "2026-08-01T10:{clock}Z,{latitude},{longitude},{flow}\n"
      }
    )
  }

  file
}

test "however they're written and labelled, a batch takes the same rows just once" (
  uploads: [Written; 12],
) with scenarios {
  with_server(() => {
    crew = start_farm("ann")
    batch = crew.open_batch()
    var taken = List<(Text, Written)>()
    for at, written in uploads {
      Written { width_m, delay_s, .. } = written
      reply = upload(crew.operator, batch, "m{at}", written.file(), width_m, delay_s)
      if taken.first_where(((_, earlier)) => earlier.rows() == written.rows())
          is some((machine, _)) {
        expect is_refused_as_copy(reply, machine)
      } else {
        expect reply.status() == 201
        taken.push(("m{at}", written))
      }
    }

    expect crew.operator.get("{batch}/logs").int_at("items.size") == taken.size
  })
}

test "of two uploads of one log at the same moment, one is kept" with scenarios {
  with_server(() => {
    crew = start_farm("ann")
    (batch, people) = (crew.open_batch(), [crew.manager, crew.operator])
    (machines, file) = (["red", each("red", "green")], one_pass(4.0, 0, 1.0).csv())
    statuses = simulate(only: [], () => tasks.map_index(2, at => {
      upload(people[at], batch, machines[at], file, width_m: 8, delay_s: 10).status()
    }))

    expect statuses.sorted() == [201, 409]
  })
}
