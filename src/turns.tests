// test/slow_searches.py has the searches that are really slow.
import keys
import tasks
import server/scenarios { set_peer, wait }
import server/test_db
import ./scenes { named, new_lead, with_server }

with scenarios
with Keys, keys.KeyChecks = scenes.test_keys()

test "clients that are slow to send their requests don't use up their team's turns" {
  with_server(() => {
    ann = new_lead("ann")
    slow = ann.with_slow_body(10s)
    (statuses, _) = tasks.all(
      () => tasks.map_index(8, at => slow.post("/objectives", named("Slow {at}")).status()),
      () => {
        wait(1s)
        expect ann.with_timeout(1s).post("/objectives", named("Launch")).status() == 201
      },
    )

    expect statuses.all(status => status == 201)
  })
}

test "a write that gets no turn in time is refused, and isn't saved" {
  set_time_limit(5m)
  with_server(() => {
    ann = new_lead("ann")
    set_peer("sql", :slow(200ms))  // Each write then has the team's lock for about a second.
    replies = tasks.map_index(45, at => ann.post("/objectives", named("Goal {at}")))
    (saved, refused) = (
      replies.count(reply => reply.status() == 201),
      replies.filter(reply => reply.status() != 201),
    )
    expect saved >= 20 and not refused.is_empty()
    expect refused.all(reply => reply.status() == 429 and reply.text_at("code") == "team_busy")
    expect test_db.rows("select id from objective").size == saved
  })
}
