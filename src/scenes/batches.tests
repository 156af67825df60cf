// Opening a batch, and its settings.
import server/scenarios
import /src/main { with_server }
import ./crew { batch_body, start_farm }

test "a field has one batch for each season, and stays while it has any" with scenarios {
  with_server(() => {
    crew = start_farm("ann")
    (batch, batches) = (crew.open_batch(), "{crew.farm}/batches")
    field = crew.operator.get(batch).text_at("field")
    expect crew.manager.post(batches, batch_body(field, "2026 ")).text_at("error") == "batch_exists"
    expect crew.manager.post(batches, batch_body("nowhere", "2027")).status() == 404
    expect crew.operator.get(batches).int_at("items.size") == 1
    expect crew.manager.delete("{crew.farm}/fields/{field}").status() == 409
    expect crew.manager.delete(batch).status() == 204
    expect crew.manager.delete("{crew.farm}/fields/{field}").status() == 204
  })
}

test "a change of settings keeps the rest, and makes a new revision" with scenarios {
  with_server(() => {
    crew = start_farm("ann")
    settings = "{crew.open_batch()}/settings"
    _ = crew.manager.patch(settings, `{"filters":{"pass_start_s":5}}`)
    expect crew.manager.patch(settings, `{"cell_size_m":4}`).status() == 400
    changed = crew.manager.patch(settings, `{"filters":{"pass_end_s":1}}`)
    expect changed.int_at("settings.filters.pass_start_s") == 5 and changed.int_at("revision") == 3
  })
}
