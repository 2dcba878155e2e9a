import keys { KeyChecks }
import tasks
import server/scenarios { Reply, TestClient, anonymous }
import ./access { Role }
import ./office { admin, conflict, join, test_keys, with_server }

with scenarios
with Keys, KeyChecks = test_keys()

test "only coordinators hand out tokens, and a new token ends the last one" {
  with_server(() => {
    ann = join("ann", :student)
    expect anonymous().post("/accounts/2/token", "").status() == 401
    expect ann.post("/accounts/2/token", "").status() == 403
    expect ann.post("/accounts", `{"name":"ann","role":"coordinator"}`).status() == 403

    expect join("cora", :coordinator).post("/accounts/2/token", "").status() == 201
    expect ann.post("/accounts/2/token", "").status() == 401
    expect admin().post("/accounts/99/token", "").status() == 404
  })
}

test "nobody is told that the admin's token was replaced, since only its setting can end it" {
  with_server(() => {
    reply = join("cora", :coordinator).post("/accounts/1/token", "")
    expect admin().get("/accounts").status() == 200
    expect conflict(reply) == "token_is_a_setting"
  })
}

// Begins a call, and has the admin replace its caller's token before all of its body has arrived.
// The body takes only a second, since the library signs in again after a longer one.
fn while_dismissed(account_id: Int, caller: TestClient, call: fn(TestClient) -> Reply) -> Int {
  statuses = tasks.map_index(2, i => {
    if i == 0 { return call(caller.with_slow_body(1s)).status() }
    scenarios.wait(500ms)
    admin().post("/accounts/{account_id}/token", "").status()
  })

  expect statuses[1] == 201
  statuses[0]
}

test "a dismissed coordinator can't get a new token by a call that they had begun" {
  with_server(() => {
    (id, cora) = office.add_account("cora", :coordinator)
    expect while_dismissed(id, cora, slow => slow.post("/accounts/{id}/token", "\{}")) == 401
  })
}

// Each write has to be refused if it straddles a dismissal, and then to work with a new token.
fn check_write(account_id: Int, method: Str, path: Str, body: Str = "\{}") {
  dismissed = office.with_new_token("caller", account_id)
  expect while_dismissed(account_id, dismissed, slow => slow.call(method, path, body)) == 401
  expect office.with_new_token("caller", account_id).call(method, path, body).status() < 300
}

test "no route saves a write after its caller's token has been replaced" {
  with_server(() => {
    [ann, lee, con, pat, cora] =
      Role.all.map(role => office.add_account(role.name, role).0) else panic("there are five roles")
    check_write(cora, "POST", "/accounts", `{"name":"bo","role":"student"}`)
    check_write(cora, "POST", "/accounts/{ann}/token")
    check_write(cora, "PUT", "/formats", `{"formats":["text","audio"]}`)
    check_write(cora, "POST", "/courses", "\{\"name\":\"Physics\",\"lecturer_id\":{lee}}")

    check_write(lee, "POST", "/editions", json.encode(office.Book {}))
    check_write(lee, "POST", "/courses/1/readings", office.assignment(1, (1, 5), 9))
    check_write(lee, "PATCH", "/readings/1", office.assignment(1, (1, 6), 9))

    formats = `{"formats":["text"]}`
    pages = office.assignment(1, (1, 3), 9).replace("\{", `{"formats":["audio"],`)
    check_write(ann, "POST", "/readings/1/requests", formats)
    check_write(ann, "POST", "/requests", pages)
    check_write(ann, "PATCH", "/requests/2", formats)
    check_write(ann, "POST", "/requests/2/cancel")

    check_write(con, "POST", "/jobs", formats)
    for page in 1..=2 {
      check_write(con, "POST", "/jobs/1/portions?first_page={page}&last_page={page}&file_name=a")
    }

    check_write(con, "POST", "/jobs/1/release")
    endings = [("1/release", `{}`), ("1/pass", `{}`), ("2/reject", `{"note":"Typos"}`)]
    for (ending, body) in endings {
      check_write(pat, "POST", "/portions/take", formats)
      check_write(pat, "POST", "/portions/{ending}", body)
    }

    check_write(ann, "POST", "/requests/1/portions/1/complaints", `{"note":"Typos"}`)
    check_write(cora, "POST", "/complaints/1/dismiss", `{"note":"It's fine"}`)
    check_write(cora, "POST", "/portions/1/recall", `{"note":"Typos"}`)
    check_write(lee, "DELETE", "/readings/1")
  })
}

test "only coordinators list the accounts" {
  with_server(() => {
    (_, lee) = (join("ann", :student), join("lee", :lecturer))
    expect admin().get("/accounts").int_at("items.size") == 3
    expect admin().get("/accounts?role=student").json_at("items")
      == `[{"id":2,"name":"ann","role":"student"}]`
    expect lee.get("/accounts").status() == 403
  })
}
