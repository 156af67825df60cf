// Farms, their people and their fields.
import json
import server/scenarios { anonymous, kill, start, wait }
import /src/main { with_server }
import ./crew { Crew, invite, sign_up, start_farm }

test "whoever starts a farm is its manager" with scenarios {
  with_server(() => {
    expect anonymous().post("/farms", `{"name":"Home Farm"}`).status() == 401
    ann = sign_up("ann")
    expect ann.post("/farms", `{"name":""}`).status() == 400
    expect ann.post("/farms", `{"name":"Home Farm"}`).text_at("role") == "manager"
  })
}

test "a manager hires and dismisses, and a farm keeps a manager" with scenarios {
  with_server(() => {
    Crew { manager, operator, farm } = start_farm("ann")
    kill()
    start([])
    expect operator.get("/farms").text_at("items.0.role") == "operator"
    expect operator.post("{farm}/invitations", `{"role":"manager"}`).status() == 403

    people = operator.get("{farm}/people")
    (boss, driver) = (people.text_at("items.0.id"), people.text_at("items.1.id"))
    expect operator.delete("{farm}/people/{boss}").status() == 403
    expect manager.delete("{farm}/people/{boss}").status() == 409
    expect operator.delete("{farm}/people/{driver}").status() == 204
    expect operator.get("{farm}/people").status() == 404
    expect operator.get("/farms").int_at("items.size") == 0
  })
}

test "an invitation works once, for a week, and not after someone has left" with scenarios {
  with_server(() => {
    Crew { manager, operator, farm } = start_farm("ann")
    (bo, cy, people) = (sign_up("bo"), sign_up("cy"), "{farm}/people")
    (used, late) = (invite(manager, farm, "operator"), invite(manager, farm, "operator"))
    expect bo.post(people, `{"code":"guess"}`).status() == 404
    expect bo.post(people, used).status() == 201
    expect cy.post(people, used).status() == 404
    wait(168h)
    expect cy.post(people, late).status() == 404

    spare = invite(manager, farm, "manager")
    expect manager.delete("{people}/{manager.get(people).text_at("items.1.id")}").status() == 204
    expect operator.post(people, spare).status() == 404
  })
}

test "a manager adds and removes fields, and operators see them" with scenarios {
  with_server(() => {
    crew = start_farm("ann")
    (field, fields) = (crew.add_field(), "{crew.farm}/fields")
    expect crew.operator.get(fields).text_at("items.0.id") == field
    expect crew.manager.post(fields, `{"name":"Pole","latitude":90,"longitude":0}`).status() == 400
    expect crew.operator.delete("{fields}/{field}").status() == 403
    expect crew.manager.delete("{fields}/{field}").status() == 204
    expect crew.manager.get(fields).int_at("items.size") == 0
  })
}

test "a list of fields comes in pages of 1 to 200" with scenarios {
  with_server(() => {
    crew = start_farm("ann")
    (fields, manager) = ("{crew.farm}/fields", crew.manager)
    for name in ["a", "b", "c"] {
      body = json.object().put("name", name).put("latitude", 52).put("longitude", 1)
      expect manager.post(fields, body.finish()).status() == 201
    }

    first = manager.get("{fields}?limit=2")
    expect first.int_at("items.size") == 2
    expect (first.text_at("items.0.name"), first.text_at("items.1.name")) == ("a", "b")
    last = manager.get("{fields}?limit=2&from={first.text_at("next").percent_encode()}")
    expect (last.int_at("items.size"), last.text_at("items.0.name")) == (1, "c")
    expect last.json_at("next") == "null"

    for (limit, status) in [(200, 200), (0, 400), (201, 400)] {
      expect manager.get("{fields}?limit={limit}").status() == status
    }
  })
}
