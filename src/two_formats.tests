// A student accepts two formats, and their pages are wanted in both. Taking or delivering work in
// one never takes their class off the other.
import keys { KeyChecks }
import server/scenarios
import ./office {
  Team, admin, ask, hire_team, join, new_long_edition, queue, take_next, test_keys, verdict_on,
  with_server,
}

with scenarios
with Keys, KeyChecks = test_keys()

test "my braille keeps my class when the rest of its chapter is taken in audio" {
  with_server(() => {
    (con, edition) = (join("con", :converter), new_long_edition())
    _ = ask(join("ann", :student), edition, (1, 10), [:audio, :braille], 3)
    _ = ask(join("bo", :student), edition, (1, 2), [:braille], 20)
    _ = ask(join("cy", :student), edition, (1, 4), [:text, :audio], 9)
    _ = ask(join("di", :student), edition, (11, 12), [:text], 25)
    expect queue()
      == ["braille 1-2 by 03", "audio 3-10 by 03", "text 1-2 by 09", "text 11-12 by 25"]

    // Most of the chapter is now in audio, so Cy's text follows it.
    job = take_next(con, [:audio]).int_at("id")
    expect queue() == ["audio 1-2 by 03", "braille 1-2 by 03", "text 11-12 by 25"]
    _ = office.deliver(con, job, (3, 10))
    expect queue() == ["audio 1-2 by 03", "braille 1-2 by 03", "text 11-12 by 25"]

    // The braille only keeps that class while Ann still needs it.
    _ = office.cancel(admin(), 1)
    expect queue() == ["audio 1-2 by 09", "braille 1-2 by 20", "text 11-12 by 25"]
  })
}

// Audio goes at 100 pages a day, and braille at 2. Ann accepts either, and both are queued for
// later classes. More audio is wanted in between.
fn let_ann_share_two_formats(on_day: Int) -> Team {
  (team, edition, cy) = (hire_team(), new_long_edition(), join("cy", :student))
  team.set_pace(edition, (101, 200), :audio)
  team.set_pace(edition, (201, 202), :braille)
  _ = ask(join("bo", :student), edition, (1, 40), [:braille], 61)
  _ = ask(cy, edition, (1, 40), [:audio], 61)
  _ = ask(cy, new_long_edition("other"), (1, 400), [:audio], 11)
  _ = ask(join("ann", :student), edition, (1, 40), [:audio, :braille], on_day)
  team
}

fn expect_ann_to_be_first() {
  expect queue()[0] == "audio 1-40 by 04"
  expect verdict_on("ann") == "on time in 0.4 days"
}

test "I keep my place when a slower format is taken and delivered" {
  with_server(() => {
    team = let_ann_share_two_formats(4)
    expect_ann_to_be_first()
    job = take_next(team.converter, [:braille])
    expect_ann_to_be_first()
    braille = office.deliver(team.converter, job.int_at("id"), (1, 40))
    expect_ann_to_be_first()
    for work in [job, braille] { expect work.text_at("needed_by") == office.march(4) }

    audio = team.convert_next([:audio])
    expect team.take_portion([:audio]).text_at("needed_by") == office.march(4)
    expect office.pass(team.proofreader, audio).status() == 200
    expect admin().get("/requests?status=open").text_at("items.0.class_at") == office.march(11)
    expect admin().get("/requests?status=filled").text_at("items.2.class_at") == office.march(4)
    expect admin().get("/portions/{braille.int_at("id")}").text_at("needed_by") == office.march(61)
  })
}

test "a stalled job only makes those late who have no other format" {
  with_server(() => {
    _ = take_next(let_ann_share_two_formats(7).converter, [:braille])
    scenarios.move_clock(73h)
    expect verdict_on("bo") == "late and not expected"
    expect verdict_on("ann") == "on time in 1.2 days"
  })
}
