import keys { KeyChecks }
import server/scenarios
import ./office { ask, conflict, join, new_edition, queue, take_next, test_keys, with_server }

with scenarios
with Keys, KeyChecks = test_keys()

test "a job is delivered in portions, and each of its pages only once" {
  with_server(() => {
    con = join("con", :converter)
    _ = ask(join("ann", :student), new_edition(), (2, 7), [:braille], 9)
    job = take_next(con).int_at("id")

    expect office.deliver(con, job, (4, 5)).text_at("status") == "delivered"
    expect con.get("/jobs/{job}").json_at("pages_left") == "[2,3,6,7]"
    for range in [(4, 5), (3, 6), (1, 2), (7, 8)] {
      expect conflict(office.deliver(con, job, range)) == "not_in_job"
    }

    expect office.deliver(con, job, (3, 2)).status() == 400
    expect office.deliver(join("dee", :converter), job, (2, 3)).status() == 404
    empty = con.post("/jobs/{job}/portions?first_page=2&last_page=3&file_name=a", "", :text)
    expect empty.status() == 400

    // What has been delivered isn't given back with the rest.
    expect office.release_job(con, job).status() == 204
    expect queue() == ["braille 2-3 by 09", "braille 6-7 by 09"]
    expect office.deliver(con, job, (2, 3)).status() == 409
  })
}

test "a proofreader can read a delivered file, and a student can't" {
  with_server(() => {
    (ann, con, pat) = (join("ann", :student), join("con", :converter), join("pat", :proofreader))
    _ = ask(ann, new_edition(), (2, 7), [:braille], 9)
    id = office.deliver(con, take_next(con).int_at("id"), (2, 7)).int_at("id")

    expect pat.get("/portions?status=delivered").text_at("items.0.needed_by") == office.march(9)
    file = office.download_as_staff(pat, id)
    expect file.body == "pages 2-7" and file.header("content-disposition").contains("part.brf")
    expect office.download_as_staff(ann, id).status() == 403
  })
}
