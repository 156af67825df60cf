// Which ground counts as harvested.
import math { pi }
import server/scenarios
import /src/harvest/log_file
import /src/main { with_server }
import ./crew { Crew, discarded_by, from_to, start_farm, weigh }
import ./tracks { Track, lane }

// Returns the path of a new batch, in which Red cut this track and a ticket has 800 kg.
fn Crew.cut_by_8_m_header(self, driven: Track) -> Text {
  batch = @open_batch()
  @add_log(batch, "red", driven.csv(), width_m: 8, delay_s: 0)
  expect weigh(@manager, batch, "A1", 800, 14).status() == 200
  batch
}

test "a road isn't harvested, though the sensor idles on it" with scenarios {
  with_server(() => {
    crew = start_farm("ann")
    batch = crew.cut_by_8_m_header(lane(4.0, 16.0).straight_on(50, 6.0, 0.2))
    preview = crew.manager.get("{batch}/preview")
    expect (preview.int_at("kept"), discarded_by(preview, :too_fast)) == (47, 48)
    expect crew.area_m2(batch) == 800
    expect crew.try_grid(batch, "area_m2") == List.filled(10, 80)
    expect crew.try_grid(batch, "kg") == List.filled(10, 80)
    expect crew.area_m2(crew.cut_by_8_m_header(lane(4.0, 16.0).straight_on(20, 2.0, 0.2))) == 800
  })
}

test "discarded ground counts from a tenth of the median yield, or if it's restored"
    with scenarios {
  with_server(() => {
    crew = start_farm("ann")
    expect crew.area_m2(crew.cut_by_8_m_header(lane(4.0, 16.0).straight_on(50, 6.0, 5.0))) == 3200
    poor = crew.cut_by_8_m_header(lane(4.0, 16.0).straight_on(50, 6.0, 4.6))
    expect crew.area_m2(poor) == 800
    crew.restore(poor, from_to(52, 101))
    expect crew.area_m2(poor) == 3200
  })
}

// A lane, a half circle with this flow, and a lane back.
fn there_and_back(flow_on_bend: log_file.Flow) -> Track {
  var driven = lane(4.0, 16.0)
  for step in 1..=16 {
    angle = pi * F64(step) / 16.0
    driven.move_to(14.0 - 10.0 * angle.cos(), 100.0 + 10.0 * angle.sin(), flow_on_bend)
  }

  driven.straight_on(50, -2.0, 16.0)
}

test "a bend is harvested if it's in the crop" with scenarios {
  with_server(() => {
    crew = start_farm("ann")
    batch = crew.cut_by_8_m_header(there_and_back(16.0))
    expect crew.discarded_as(batch, :turn) == from_to(52, 66)
    expect crew.area_m2(batch) == 1852
    crew.restore(batch, from_to(52, 66))
    expect crew.area_m2(batch) == 1852
    expect crew.area_m2(crew.cut_by_8_m_header(there_and_back(0.2))) == 1600
  })
}
