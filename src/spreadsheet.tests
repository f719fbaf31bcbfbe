import keys
import server/scenarios { Reply }
import ./scenes { new_lead, new_member, new_objective, new_team, new_view, spend, with_server }

with scenarios
with Keys, keys.KeyChecks = scenes.test_keys()

// Returns the cells below the header.
fn cells(download: Reply) -> List<List<Text>> {
  expect download.status() == 200
  expect download.body.starts_with("\u{feff}event,date,category,objective,cents\r\n")
  copy csv.rows(download.body, ',')[1..]
}

test "a spreadsheet has a line for each share of the view's events, in the view's order" {
  with_server(() => {
    ann = new_lead("ann")
    (launch, hiring) = (new_objective(ann, "Launch"), new_objective(ann, "Hiring"))
    _ = spend(ann, -50, [hiring], "travel", "2027-02-03")
    _ = spend(ann, 999, [launch], "ads")
    _ = spend(ann, 101, [launch, hiring], "travel", "2027-02-14")
    id = new_view(ann, "February travel", "category = 'travel'", "-amount_cents").text_at("id")
    _ = spend(ann, 7, [launch], "travel")

    download = ann.get("/views/{id}/events.csv")
    expect download.header("content-type") == "text/csv; charset=utf-8"
    expect download.header("content-disposition").contains("February travel.csv")
    expect cells(download) == [
      ["3", "2027-02-14", "travel", "Launch", "51"],
      ["3", "2027-02-14", "travel", "Hiring", "50"],
      ["1", "2027-02-03", "travel", "Hiring", "-50"],
    ]

    with_new = cells(ann.get("/views/{id}/events.csv?include_new=true"))
    expect with_new.map(line => copy line[0]) == ["3", "3", "4", "1"]
  })
}

test "nothing that a member wrote runs as a formula, or breaks a line" {
  with_server(() => {
    ann = new_lead("ann")
    _ = spend(ann, 100, [new_objective(ann, "Zoë, \"big\"\nplan")], "=1+1")
    id = new_view(ann, "../a\r\nb: \"c\"", "").text_at("id")
    expect cells(ann.get("/views/{id}/events.csv"))
      == [["1", "2027-02-01", "'=1+1", "Zoë, \"big\"\nplan", "100"]]
  })
}

test "a view with no events is just a header, and only its owner can download it" {
  with_server(() => {
    team = new_team("Growth")
    (ann, bo) = (new_member(team, "ann").client, new_member(team, "bo").client)
    path = "/views/{new_view(ann, "Empty", "").text_at("id")}/events.csv"
    expect cells(ann.get(path)).is_empty()
    expect bo.get(path).status() == 404 and new_lead("cy").get(path).status() == 404
  })
}

test "a download is whole or fails, whatever goes wrong" {
  set_time_limit(5m)
  with_server(() => {
    ann = new_lead("ann")
    _ = spend(ann, 101, ["Launch", "Hiring"].map(name => new_objective(ann, name)))
    path = "/views/{new_view(ann, "All", "").text_at("id")}/events.csv"
    whole = ann.get(path).body
    download = simulate(() => ann.get(path))
    if download.end is :status(200) { expect download.body == whole }
  })
}

test "any line can be written, and reads back as one row with its cents" (line: Line) {
  var sheet = csv.Writer.for_people(',')
  sheet.write_header<Line>()
  sheet.write_record(line)
  rows = csv.rows(sheet.take_text(), ',')
  expect rows.size == 2 and rows[1].size == 5 and rows[1][4] == "{line.cents}"
}
