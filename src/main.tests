// These tests run the real server on a simulated network, disk and clock.
import server/scenarios { TestClient, anonymous, as_user, kill, start }

fn with_server(scenario: fn()) { scenarios.run(main, scenario) }

fn sign_up(name: Str) -> TestClient {
  as_user(name).with_login(anonymous().post("/join", "name={name}&password={name}+password", :form))
}

test "whoever starts a farm is its manager" with scenarios {
  with_server(() => {
    expect anonymous().post("/farms", `{"name":"Home Farm"}`).status() == 401
    ann = sign_up("ann")
    expect ann.post("/farms", `{"name":""}`).status() == 400
    expect ann.post("/farms", `{"name":"Home Farm"}`).text_at("role") == "manager"
  })
}
