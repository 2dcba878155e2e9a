import keys { KeyChecks }
import server/scenarios { anonymous }
import ./access { Role }
import ./office { admin, join, test_keys, with_server }

with scenarios
with Keys, KeyChecks = test_keys()

test "only a coordinator sets the formats, and anyone who is signed in sees them" {
  with_server(() => {
    (ann, all_three) = (join("ann", :student), `{"formats":["text","audio","braille"]}`)
    expect ann.get("/formats").body == all_three
    expect anonymous().get("/formats").status() == 401
    for role in [Role.student, :lecturer, :converter, :proofreader] {
      caller = join(role.name, role)
      expect caller.put("/formats", `{"formats":["text"]}`).status() == 403
      expect caller.get("/formats").body == all_three
    }

    for wrong in [`{"formats":[]}`, `{"formats":["pdf"]}`, `{}`] {
      expect admin().put("/formats", wrong).status() == 400
      expect ann.get("/formats").body == all_three
    }

    reply = admin().put("/formats", `{"formats":["braille","text","braille"]}`)
    expect reply.status() == 200 and reply.body == `{"formats":["text","braille"]}`
    expect ann.get("/formats").body == reply.body
  })
}
