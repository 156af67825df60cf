// Logging in and out.
import server/scenarios { anonymous, as_user }
import /src/main { with_server }
import ./crew { sign_up }

test "logging in gives another token, and logging out ends only that one" with scenarios {
  with_server(() => {
    first = sign_up("ann")
    expect anonymous().post("/login", "name=ann&password=not+the+password", :form).status() == 401
    logged_in = anonymous().post("/login", "name=ann&password=ann+password", :form)
    expect logged_in.status() == 200

    second = as_user("ann").with_login(logged_in)
    expect second.get("/farms").status() == 200
    expect second.post("/logout", "").status() == 204
    expect second.get("/farms").status() == 401
    expect first.get("/farms").status() == 200
  })
}
