import keys
import tasks
import server/scenarios { Reply, set_peer }
import ./scenes {
  new_lead, new_member, new_objective, new_team, new_view, rows_in, send_sql, spend, insert_events,
  is_too_large, with_server,
}

with scenarios
with Keys, keys.KeyChecks = scenes.test_keys()

// Returns the cells below the header.
fn cells(download: Reply) -> List<List<Text>> {
  expect download.status() == 200
  expect download.body.starts_with("\u{feff}event,date,category,objective,cents\r\n")
  copy csv.rows(download.body, ',')[1..]
}

test "a spreadsheet has a line for each share of the view's events, in the view's order" {
  with_server(() => {
    ann = new_lead("ann")
    (launch, hiring) = (new_objective(ann, "Launch"), new_objective(ann, "Hiring"))
    _ = spend(ann, -50, [hiring], "travel", "2027-02-03")
    _ = spend(ann, 999, [launch], "ads")
    _ = spend(ann, 101, [launch, hiring], "travel", "2027-02-14")
    id = new_view(ann, "February travel", "category = 'travel'", "-amount_cents").text_at("id")
    _ = spend(ann, 7, [launch], "travel")

    download = ann.get("/views/{id}/events.csv")
    expect download.header("content-type") == "text/csv; charset=utf-8"
    expect download.header("content-disposition").contains("February travel.csv")
    expect cells(download) == [
      ["3", "2027-02-14", "travel", "Launch", "51"],
      ["3", "2027-02-14", "travel", "Hiring", "50"],
      ["1", "2027-02-03", "travel", "Hiring", "-50"],
    ]

    with_new = cells(ann.get("/views/{id}/events.csv?include_new=true"))
    expect with_new.map(line => copy line[0]) == ["3", "3", "4", "1"]
  })
}

test "nothing that a member wrote runs as a formula, or breaks a line" {
  with_server(() => {
    ann = new_lead("ann")
    _ = spend(ann, 100, [new_objective(ann, "Zoë, \"big\"\nplan")], "=1+1")
    id = new_view(ann, "../a\r\nb: \"c\"", "").text_at("id")
    expect cells(ann.get("/views/{id}/events.csv"))
      == [["1", "2027-02-01", "'=1+1", "Zoë, \"big\"\nplan", "100"]]
  })
}

test "a view with no events is just a header, and only its owner can download it" {
  with_server(() => {
    team = new_team("Growth")
    (ann, bo) = (new_member(team, "ann").client, new_member(team, "bo").client)
    path = "/views/{new_view(ann, "Empty", "").text_at("id")}/events.csv"
    expect cells(ann.get(path)).is_empty()
    expect bo.get(path).status() == 404 and new_lead("cy").get(path).status() == 404
  })
}

test "a download is whole or fails, whatever goes wrong" {
  set_time_limit(5m)
  with_server(() => {
    ann = new_lead("ann")
    _ = spend(ann, 101, ["Launch", "Hiring"].map(name => new_objective(ann, name)))
    path = "/views/{new_view(ann, "All", "").text_at("id")}/events.csv"
    whole = ann.get(path).body
    download = simulate(() => ann.get(path))
    if download.end is :status(200) { expect download.body == whole }
  })
}

test "a download that fails after some of it was sent doesn't look whole" {
  set_time_limit(5m)
  with_server(() => {
    // With these names, the first batch is over the 64 KB that the server holds back.
    longest_name = "💶".repeat(100)
    ann = new_lead("ann")
    _ = new_objective(ann, longest_name)
    send_sql(insert_events(longest_name, count: batch_size + 1, category: longest_name))
    path = "/views/{new_view(ann, "All", "").text_at("id")}/events.csv"
    download = simulate(() => ann.get(path))
    if download.end is :status(200) { expect cells(download).size == batch_size + 1 }
  })
}

test "a download has one name for an objective, though it's renamed between the batches" {
  with_server(() => {
    ann = new_lead("ann")
    _ = new_objective(ann, "Name 0")
    send_sql(insert_events("Name 0", count: 3 * batch_size))
    path = "/views/{new_view(ann, "All", "objective.name = 'Name 0'").text_at("id")}/events.csv"
    set_peer("sql", :slow(200ms))
    ((download, downloaded_at), renamed_until) = tasks.all(
      () => (ann.get(path), Clock.now()),
      () => {
        for n in 1..=40 {
          send_sql("update objective set name = 'Name ' || {n}::bigint")
        }

        Clock.now()
      },
    )

    names = cells(download).map(line => copy line[3])
    expect downloaded_at < renamed_until and names[0] != "Name 0"
    expect names.size == 3 * batch_size and Set.of(names).size == 1
  })
}

test "a download of a large team has every event once" {
  set_time_limit(5m)
  with_server(() => {
    ann = new_lead("ann")
    _ = new_objective(ann, "Launch")
    count = 10_000  // That's enough for the team to be analyzed.
    send_sql(insert_events("Launch", count, cents: 1, rise: 1, date: "2027-01-01"))
    id = new_view(ann, "All", "", "amount_cents").text_at("id")
    lines = cells(ann.get("/views/{id}/events.csv"))
    expect lines.size == count
    for at, line in lines {
      expect line == ["{at + 1}", "2027-01-01", "travel", "Launch", "{at + 1}"]
    }
  })
}

test "any line can be written, and reads back as one row with its cents" (line: Line) {
  var sheet = csv.Writer.for_people(',')
  sheet.write_header<Line>()
  sheet.write_record(line)
  rows = csv.rows(sheet.take_text(), ',')
  expect rows.size == 2 and rows[1].size == 5 and rows[1][4] == "{line.cents}"
}

// ## Totals

test "text in the totals is guarded just as it is among a view's events" {
  with_server(() => {
    ann = new_lead("ann")
    for text in ["=1+1", "007", "-5", "1E5", "true", "12", "a;@b", "Zoë, \"big\"\nplan"] {
      _ = spend(ann, -100, [new_objective(ann, text)], text)
    }

    path = "/views/{new_view(ann, "All", "", "category").text_at("id")}"
    guarded = cells(ann.get("{path}/events.csv")).map(line => "{line[2]},{line[3]},-100,1")
    expect guarded.has("'007,'007,-100,1") and guarded.has("'=1+1,'=1+1,-100,1")
    expect rows_in(ann.get("{path}/totals.csv?by=category,objective"))[1..] == guarded
  })
}

test "a download of totals is whole or fails, whatever goes wrong" {
  set_time_limit(5m)
  with_server(() => {
    ann = new_lead("ann")
    _ = spend(ann, 101, ["Launch", "Hiring"].map(name => new_objective(ann, name)))
    download = simulate(() => ann.get("/totals.csv"))
    if download.end is :status(200) {
      expect rows_in(download) == ["objective,cents,events", "Hiring,50,1", "Launch,51,1"]
    }
  })
}

test "a long download gets 400 if only its last line is too large" {
  set_time_limit(5m)
  with_server(() => {
    // The lines before it are over the 64 KB that the server holds back.
    ann = new_lead("ann")
    goal = "💶".repeat(100)
    _ = new_objective(ann, goal)
    for year in 1001..=1000 + batch_size {
      send_sql(insert_events(goal, cents: 100, date: "{year}-01-01"))
    }

    send_sql(insert_events(goal, count: 9007, cents: money.max_cents))
    path = "/totals.csv?by=objective,month"
    expect rows_in(ann.get(path)).size == batch_size + 2

    send_sql(insert_events(goal, cents: money.max_cents))
    expect is_too_large(ann.get(path))
  })
}
