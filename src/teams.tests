import keys
import tasks
import server/scenarios { TestClient, anonymous, set_peer, wait }
import server/test_db
import ./scenes {
  Person, new_member, new_team, admin, budget, named, new_lead, new_objective, new_view, spend,
  with_server, with_token,
}

with scenarios
with Keys, keys.KeyChecks = scenes.test_keys()

test "the admin adds teams, each with a name of its own" {
  with_server(() => {
    expect anonymous().post("/teams", named("Growth")).status() == 401
    expect admin().post("/teams", named("Growth")).text_at("name") == "Growth"
    expect admin().post("/teams", named("Growth")).status() == 409
    for name in ["", " ", "Growth ", "a\0b", "x".repeat(101)] {
      expect admin().post("/teams", named(name)).status() == 400
    }
  })
}

test "the admin lists teams and their members" {
  with_server(() => {
    (platform, growth) = (new_team("Platform"), new_team("Growth"))
    ann = new_member(growth, "ann")
    _ = new_member(platform, "bo")
    expect admin().get("/teams").text_at("items.0.id") == growth
    expect admin().get("/teams/{growth}/members").json_at("items")
      == "[\{\"id\":\"{ann.id}\",\"name\":\"ann\"}]"
    expect admin().get("/teams/{ann.id}/members").status() == 404
    expect admin().post("/teams/{ann.id}/members", named("cy")).status() == 404
  })
}

test "members who have the same name are each listed once, across pages" {
  with_server(() => {
    team = new_team("Growth")
    ids = List.filled_by(3, _ => new_member(team, "Ann").id)
    pages = scenes.pages_at(admin(), "/teams/{team}/members", limit: 1)
    expect pages.map(page => page.text_at("items.0.id")).sorted() == ids.sorted()
  })
}

test "a member is in one team, and the admin is in none" {
  with_server(() => {
    (ann, bo) = (new_lead("ann"), new_lead("bo"))
    expect ann.get("/team").text_at("name") == "ann's team"
    expect bo.get("/team").text_at("name") == "bo's team"
    expect admin().get("/team").status() == 403
    expect anonymous().get("/team").status() == 401
  })
}

test "a member can't use the admin's routes" {
  with_server(() => {
    team = new_team("Growth")
    Person { id, client: ann } = new_member(team, "ann")
    expect ann.get("/teams").status() == 403
    expect ann.post("/teams", named("Mine")).status() == 403
    expect ann.get("/teams/{team}/members").status() == 403
    expect ann.post("/teams/{team}/members", named("bo")).status() == 403
    expect ann.post("/members/{id}/token", "").status() == 403
    expect ann.delete("/members/{id}").status() == 403
  })
}

test "a token stops working when it's replaced, or its member is removed" {
  with_server(() => {
    team = new_team("Growth")
    (ann, bo) = (new_member(team, "ann"), new_member(team, "bo"))
    expect admin().post("/members/{ann.id}/token", "").status() == 201
    expect ann.client.get("/team").status() == 401

    expect bo.client.get("/team").status() == 200
    expect admin().delete("/members/{bo.id}").status() == 204
    expect bo.client.get("/team").status() == 401
  })
}

test "a request for a token issues a new one, even under the same idempotency key" {
  with_server(() => {
    ann = new_member(new_team("Growth"), "ann")
    keyed = admin().with_header("idempotency-key", "k1")
    issued = List.filled_by(2, _ => keyed.post("/members/{ann.id}/token", ""))
    expect issued.map(reply => reply.status()) == [201, 201]
    expect issued.map(reply => with_token("ann", reply.text_at("token")).get("/team").status())
      == [401, 200]
  })
}

// With a slow database, these writes take turns at the team's lock for about ten seconds.
fn keep_team_busy(lead: TestClient) {
  set_peer("sql", :slow(200ms))
  statuses = tasks.map_index(9, at => lead.post("/objectives", named("Busy {at}")).status())
  expect statuses.all(status => status == 201)
}

test "a token that's replaced while its request waits for the team's lock records nothing" {
  with_server(() => {
    team = new_team("Growth")
    (ann, bo) = (new_member(team, "ann"), new_member(team, "bo").client)
    launch = new_objective(bo, "Launch")
    (_, (reply, answered_at), replaced_at) = tasks.all(
      () => keep_team_busy(bo),
      () => {
        wait(2s)
        (spend(ann.client, 666, [launch]), Clock.now())
      },
      () => {
        wait(8.5s)  // By now it has one of the team's turns, but not the lock.
        expect admin().post("/members/{ann.id}/token", "").status() == 201
        Clock.now()
      },
    )

    expect replaced_at + 1s < answered_at
    expect reply.status() == 401
    expect bo.get("/events").int_at("items.size") == 0
  })
}

// All that members have written, apart from what kept their team busy.
fn written() -> List<List<Text?>> {
  test_db.rows("""
    select md5(objective::text)::uuid as id from objective where name not like 'Busy %'
    union select id from event union select id from saved_view
    union select md5(budget::text)::uuid from budget order by id
    """)
}

test "once the admin has ended a member's access, no write that they'd begun is saved" {
  set_time_limit(5m)
  (method, ending) = each(("POST", "/token"), ("DELETE", ""))
  waits_for_team = each(false, true)  // Otherwise it waits for the rest of its own body.
  with_server(() => {
    team = new_team("Growth")
    (ann, bo) = (new_member(team, "ann"), new_member(team, "bo").client)
    launch = new_objective(bo, "Launch")
    view = new_view(ann.client, "Old", "").text_at("id")
    _ = budget(bo, launch, "2027-01", 5000)
    late = ann.client.with_slow_body(if waits_for_team { 0s } else { 500ms })
    (_, replies, when_ended) = tasks.all(
      () => if waits_for_team { keep_team_busy(bo) },
      () => {
        wait(2s)
        tasks.map_index(7, at => match at {
          0 => late.post("/objectives", named("Hiring"))
          1 => spend(late, 666, [launch])
          2 => new_view(late, "New", "")
          3 => budget(late, launch, "2027-02", 666)
          4 => late.call("DELETE", "/objectives/{launch}/budgets/2027-01", "\{}")
          5 => scenes.rename(late, launch, "Party")
          else => late.call("DELETE", "/views/{view}", "\{}")
        })
      },
      () => {
        wait(if waits_for_team { 5s } else { 2.2s })
        expect admin().call(method, "/members/{ann.id}{ending}", "").status() is 201 | 204
        written()
      },
    )

    expect written() == when_ended
    expect replies.map(reply => reply.status()) == [401, 401, 401, 401, 401, 401, 401]
  })
}
