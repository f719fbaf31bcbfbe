import keys
import tasks
import server/scenarios { kill, move_clock, start, wait }
import server/test_db
import ./scenes {
  Part, admin, ints_in, breaks_rule, new_lead, new_member, new_objective, new_team, spend,
  spend_in_parts, with_server, with_token,
}

with scenarios
with Keys, keys.KeyChecks = scenes.test_keys()

fn stored_events() -> Int { test_db.rows("select id from event").size }

test "an event reads back as it was recorded" {
  with_server(() => {
    ann = new_lead("ann")
    launch = new_objective(ann, "Launch")
    recorded = spend(ann, 1250, [launch], "hotels", "2027-02-14")
    id = recorded.text_at("id")
    expect recorded.status() == 201
    expect recorded.body.trim()
      == `{"id":"EVENT","number":1,"date":"2027-02-14","category":"hotels","amount_cents":1250,"shares":[{"objective":{"id":"GOAL","name":"Launch"},"cents":1250}]}`
        .replace("EVENT", id)
        .replace("GOAL", launch)
    expect ann.get("/events/{id}").body == recorded.body
    expect new_lead("bo").get("/events/{id}").status() == 404
  })
}

test "the leftover goes to the objective listed first, whatever its name or age" {
  with_server(() => {
    ann = new_lead("ann")
    ids = ["A", "B", "C"].map(name => new_objective(ann, name))
    for first in 0..3 {
      event = spend(ann, 100, ids[first..] + ids[..first])
      expect ints_in(event, "shares", "cents") == [34, 33, 33]
      expect event.text_at("shares.0.objective.id") == ids[first]
    }

    parts = [Part { objective_id: ids[1], weight: 1 }, Part { objective_id: ids[0], weight: 9 }]
    expect ints_in(spend_in_parts(ann, 1001, parts), "shares", "cents") == [101, 900]
    expect ints_in(spend_in_parts(ann, -1001, parts), "shares", "cents") == [-101, -900]
  })
}

test "an event that isn't valid is refused, and leaves nothing behind" {
  with_server(() => {
    ann = new_lead("ann")
    launch = new_objective(ann, "Launch")
    expect spend(ann, 100, []).status() == 400
    expect spend(ann, 100, List.filled(51, launch)).text_at("field") == "shares"
    expect spend(ann, 100, [launch, launch.upper_ascii()]).text_at("code") == "repeated_objective"
    expect spend_in_parts(ann, 100, [Part { objective_id: launch, weight: 0 }]).status() == 400
    expect spend(ann, 100, [launch], category: "").status() == 400
    for cents in [1_000_000_000_001, -1_000_000_000_001, Int.min_value()] {
      expect spend(ann, cents, [launch]).status() == 400
    }

    for date in ["2027-02-30", "0000-01-01", "today"] {
      expect spend(ann, 100, [launch], date: date).status() == 400
    }

    expect stored_events() == 0
    for date in ["0001-01-01", "9999-12-31"] {
      expect spend(ann, 100, [launch], date: date).text_at("date") == date
    }
  })
}

test "another team's objective is refused just as one that doesn't exist" {
  with_server(() => {
    (ann, bo) = (new_lead("ann"), new_lead("bo"))
    (own, theirs) = (new_objective(ann, "Launch"), new_objective(bo, "Merger"))
    refusal = spend(ann, 100, [own, theirs])
    expect refusal.status() == 400
    expect refusal.body == spend(ann, 100, [own, "00000000-0000-4000-8000-000000000000"]).body
    expect stored_events() == 0
  })
}

test "members who record at once each get a number of their own" {
  with_server(() => {
    team = new_team("Growth")
    members = ["ann", "bo", "cy", "di"].map(name => new_member(team, name).client)
    launch = new_objective(members[0], "Launch")
    numbers = tasks.map_index(4, at => spend(members[at], 100, [launch]).int_at("number"))
    expect numbers.sorted() == [1, 2, 3, 4]
  })
}

test "a retry doesn't record the spending twice, whatever failed" {
  set_time_limit(5m)
  with_server(() => {
    ann = new_lead("ann")
    ids = ["Launch", "Hiring"].map(name => new_objective(ann, name))
    retrying = ann.with_header("idempotency-key", "invoice 7")
    _ = simulate(() => spend(retrying, 101, ids))
    expect ints_in(spend(retrying, 101, ids), "shares", "cents") == [51, 50]
    expect stored_events() == 1
  })
}

test "retries that race the first request record the spending once, and all get its reply" {
  set_time_limit(5m)
  with_server(() => {
    ann = new_lead("ann")
    launch = new_objective(ann, "Launch")
    retrying = ann.with_header("idempotency-key", "invoice 7")
    replies = simulate(only: [], () => tasks.map_index(3, _ => spend(retrying, 101, [launch])))
    expect replies.all(reply => reply.status() == 201 and reply.body == replies[0].body)
    expect stored_events() == 1
  })
}

test "a key is remembered for a day, through a restart and a new token" {
  with_server(() => {
    ann = new_member(new_team("Growth"), "ann")
    launch = new_objective(ann.client, "Launch")
    first = spend(ann.client.with_header("idempotency-key", "invoice 7"), 101, [launch])

    kill()
    start([])
    move_clock(23h + 55m)
    wait(2s)
    token = admin().post("/members/{ann.id}/token", "").text_at("token")
    retrying = with_token("ann", token).with_header("idempotency-key", "invoice 7")
    expect spend(retrying, 101, [launch]).body == first.body
    expect stored_events() == 1
  })
}

test "a key only stands for one member's one request" {
  with_server(() => {
    team = new_team("Growth")
    (ann, bo) = (new_member(team, "ann").client, new_member(team, "bo").client)
    launch = new_objective(ann, "Launch")
    retrying = ann.with_header("idempotency-key", "invoice 7")
    expect spend(retrying, 101, []).status() == 400  // A refusal doesn't use up the key.
    expect spend(retrying, 101, [launch]).int_at("number") == 1

    reused = spend(retrying, 102, [launch])
    expect reused.status() == 409 and reused.text_at("code") == "key_reused"

    // The same spending is new if it has another key or none, or comes from another member.
    senders = [
      ann.with_header("idempotency-key", "invoice 8"),
      ann,
      bo.with_header("idempotency-key", "invoice 7"),
    ]
    expect senders.map(sender => spend(sender, 101, [launch]).int_at("number")) == [2, 3, 4]
  })
}

test "the database refuses shares that don't add up" {
  with_server(() => {
    ann = new_lead("ann")
    _ = spend(ann, 100, [new_objective(ann, "Launch")])
    expect breaks_rule(
      "shares_add_up",
      """
        with added as (
          insert into event (team_id, number, date, category, amount_cents)
          select id, 2, '2027-01-01', 'with a cent too many', 100 from team returning *)
        insert into share select added.team_id, added.id, 0, objective.id, 101 from added, objective
        """,
    )
    expect breaks_rule(
      "shares_add_up",
      """
        insert into event (team_id, number, date, category, amount_cents)
        select id, 2, '2027-01-01', 'with no shares', 0 from team
        """,
    )
  })
}
