import keys { KeyChecks }
import tasks
import server/scenarios { Reply, TestClient, anonymous }
import ./office { admin, join, test_keys, with_server }

with scenarios
with Keys, KeyChecks = test_keys()

test "only coordinators hand out tokens, and a new token ends the last one" {
  with_server(() => {
    ann = join("ann", :student)
    expect anonymous().post("/accounts/2/token", "").status() == 401
    expect ann.post("/accounts/2/token", "").status() == 403
    expect ann.post("/accounts", `{"name":"ann","role":"coordinator"}`).status() == 403

    expect join("cora", :coordinator).post("/accounts/2/token", "").status() == 201
    expect ann.post("/accounts/2/token", "").status() == 401
    expect admin().post("/accounts/99/token", "").status() == 404
  })
}

// Begins a call, and has the admin replace its caller's token before all of its body has arrived.
// The body takes only a second, since the library signs in again after a longer one.
fn while_dismissed(account_id: Int, caller: TestClient, call: fn(TestClient) -> Reply) -> Int {
  statuses = tasks.map_index(2, i => {
    if i == 0 { return call(caller.with_slow_body(1s)).status() }
    scenarios.wait(500ms)
    admin().post("/accounts/{account_id}/token", "").status()
  })

  expect statuses[1] == 201
  statuses[0]
}

test "a dismissed coordinator can't get a new token by a call that they had begun" {
  with_server(() => {
    (id, cora) = office.add_account("cora", :coordinator)
    expect while_dismissed(id, cora, slow => slow.post("/accounts/{id}/token", "\{}")) == 401
  })
}

test "only coordinators list the accounts" {
  with_server(() => {
    (_, lee) = (join("ann", :student), join("lee", :lecturer))
    expect admin().get("/accounts").int_at("items.size") == 3
    expect admin().get("/accounts?role=student").json_at("items")
      == `[{"id":2,"name":"ann","role":"student"}]`
    expect lee.get("/accounts").status() == 403
  })
}
