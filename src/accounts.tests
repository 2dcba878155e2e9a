import keys { KeyChecks }
import server/scenarios { anonymous }
import ./office { admin, join, test_keys, with_server }

with scenarios
with Keys, KeyChecks = test_keys()

test "only coordinators hand out tokens, and a new token ends the last one" {
  with_server(() => {
    ann = join("ann", :student)
    expect anonymous().post("/accounts/2/token", "").status() == 401
    expect ann.post("/accounts/2/token", "").status() == 403
    expect ann.post("/accounts", `{"name":"ann","role":"coordinator"}`).status() == 403

    expect join("cora", :coordinator).post("/accounts/2/token", "").status() == 201
    expect ann.post("/accounts/2/token", "").status() == 401
    expect admin().post("/accounts/99/token", "").status() == 404
  })
}

test "only coordinators list the accounts" {
  with_server(() => {
    (_, lee) = (join("ann", :student), join("lee", :lecturer))
    expect admin().get("/accounts").int_at("items.size") == 3
    expect admin().get("/accounts?role=student").json_at("items")
      == `[{"id":2,"name":"ann","role":"student"}]`
    expect lee.get("/accounts").status() == 403
  })
}
