// src/model.tests compares every grouping with a plain model.
import keys
import server/scenarios
import ./money { max_cents }
import ./scenes {
  Review, insert_events, is_too_large, items_in, new_lead, new_objective, new_view, rows_in,
  search_path, send_sql, spend, spend_for_review, totals_in, with_server,
}

with scenarios
with Keys, keys.KeyChecks = scenes.test_keys()

fn totals_path(filter: Str) -> Text { "/totals?filter={filter.percent_encode()}" }

test "each share counts under its own objective, and only for its own team" {
  with_server(() => {
    Review { ann, bo, launch, hiring, .. } = spend_for_review()
    expected = `{"items":[{"objective":{"id":"HIRING","name":"Hiring"},"cents":8100,"events":3},`
      + `{"objective":{"id":"LAUNCH","name":"Launch"},"cents":5301,"events":4}],`
      + `"total_cents":13401,"all_pages_cents":13401}`
    for query in ["", "?by=", "?by=%20", "?by=objective"] {
      expect ann.get("/totals{query}").body
        == expected.replace("HIRING", hiring).replace("LAUNCH", launch)
    }

    expect items_in(bo.get("/totals")) == ["Launch 7777 1"]
    expect not bo.get("/totals").contains(launch)
  })
}

test "lines ascend by the keys in the order given, and each page has both totals" {
  with_server(() => {
    ann = spend_for_review().ann
    first = ann.get("/totals?by=month,category&limit=3")
    expect items_in(first)
      == ["software 2026-12 2500 1", "ads 2027-01 0 2", "travel 2027-01 10001 1"]
    expect totals_in(first) == (12501, 13401)

    after = first.text_at("next")
    expect ann.get("/totals?by=month,category&limit=3&after={after}").body
      == `{"items":[{"category":"travel","month":"2027-02","cents":900,"events":1}],`
        + `"total_cents":900,"all_pages_cents":13401}`

    for by in ["category,month", "month", "month,category,objective"] {
      expect ann.get("/totals?by={by}&after={after}").status() == 400
    }
  })
}

test "a filter chooses whole events" {
  with_server(() => {
    ann = spend_for_review().ann
    launch = ann.get(totals_path(`objective.name = "Launch" and date <= 2027-01-31`))
    expect items_in(launch) == ["Hiring 5000 1", "Launch 5001 3"]
    expect totals_in(launch) == (10001, 10001)

    rent = ann.get(totals_path(`category = "rent"`))
    expect items_in(rent).is_empty() and totals_in(rent) == (0, 0)
    expect rows_in(ann.get("/totals.csv?filter=false")) == ["objective,cents,events"]
  })
}

test "a view's totals are for its own events, and only for its owner" {
  with_server(() => {
    Review { ann, cy, bo, merger, .. } = spend_for_review()
    path = "/views/{new_view(ann, "Travel", `category = "travel"`).text_at("id")}/totals"
    _ = spend(ann, 100, [merger], "travel", "2027-01-06")

    saved = ann.get(path)
    expect items_in(saved) == ["Hiring 5600 2", "Launch 5301 2"]
      and totals_in(saved) == (10901, 10901)

    with_new = ann.get("{path}?include_new=true")
    expect items_in(with_new) == ["Hiring 5600 2", "Launch 5301 2", "Merger 100 1"]
    expect totals_in(with_new) == (11001, 11001)

    download = ann.get("{path}.csv?by=month,objective")
    expect download.header("content-disposition").contains("Travel totals.csv")
    expect rows_in(download) == [
      "month,objective,cents,events",
      "2027-01-01,Hiring,5000,1",
      "2027-01-01,Launch,5001,1",
      "2027-02-01,Hiring,600,1",
      "2027-02-01,Launch,300,1",
    ]

    for other in [cy, bo] {
      expect other.get(path).status() == 404 and other.get("{path}.csv").status() == 404
    }
  })
}

test "the first and the last month have lines of their own" {
  with_server(() => {
    ann = new_lead("ann")
    launch = new_objective(ann, "Launch")
    for date in ["9999-12-31", "0001-01-01", "0001-01-31"] {
      _ = spend(ann, 5, [launch], "ads", date)
    }

    first = ann.get("/totals?by=month&limit=1")
    expect items_in(first) == ["0001-01 10 2"]
    expect items_in(ann.get("/totals?by=month&after={first.text_at("next")}")) == ["9999-12 5 1"]
    expect rows_in(ann.get("/totals.csv?by=month"))[1..] == ["0001-01-01,10,2", "9999-12-01,5,1"]
  })
}

test "the pages go on after a line with the longest or oddest names" {
  with_server(() => {
    ann = new_lead("ann")
    names = ["\u{1}", `"`, `\`, "💶"].map(letter => letter.repeat(100))
    ids = names.map(name => new_objective(ann, name))
    for name in names { _ = spend(ann, 400, ids, name) }

    pages = scenes.pages_at(ann, "/totals?by=category,objective,month", limit: 1)
    expect pages.size == names.size * names.size
    expect pages.flat_map(items_in)
      == names.flat_map(category => names.map(objective => "{objective} {category} 2027-02 100 1"))
  })
}

test "a key that's unknown or repeated gets 400, and so does a page that isn't valid" {
  with_server(() => {
    ann = spend_for_review().ann
    for path in ["/totals", "/views/{new_view(ann, "All", "").text_at("id")}/totals"] {
      for by in [
        "date", "month,month", "month,category,month", "Month", "month,", ",", "-month", "cents",
        "objective,%20month",
      ] {
        for refused in [ann.get("{path}?by={by}"), ann.get("{path}.csv?by={by}")] {
          expect refused.status() == 400 and refused.text_at("field") == "by"
        }
      }

      for query in ["after=nonsense", "limit=0", "limit=201"] {
        expect ann.get("{path}?{query}").status() == 400
      }
    }
  })
}

test "totals accept and refuse just the filters that a search does" {
  with_server(() => {
    ann = spend_for_review().ann
    odd: List<Text> = [
      " ",
      "amount >",
      "cents = 1",
      "objective.id = 'not an id'",
      "date > 0000-01-01",
      "category = 'a\0b'",
      `category like '%\\'`,
      "amount_cents < 99999999999999999999999",
      "objective.name < objective.name",
    ]

    // These run from well inside each of a filter's limits to past it.
    wide =
      [25, 26].map(count => List.filled_by(count, at => "objective.name != '{at}'").join(" or "))
    long = [490, 498, 499, 500, 501].map(
      count => List.filled_by(count, at => "number={at}").join(" or ")
    )
    deep = List.filled_by(60, depth => {
      "not (number = 9 or ".repeat(depth) + "objective.name = 'Launch'" + ")".repeat(depth)
    })

    for filter in odd + wide + long + deep {
      (events, totals) = (ann.get(search_path(filter)), ann.get(totals_path(filter)))
      download = ann.get("/totals.csv?filter={filter.percent_encode()}")
      expect totals.status() == events.status() and download.status() == events.status()
      if events.status() == 200 {
        expect totals.int_at("total_cents") == events.int_at("total_cents")
      } else {
        expect totals.body == events.body and download.body == events.body
      }
    }
  })
}

// ## Large figures

test "a total that's too large to be exact is refused" {
  set_time_limit(5m)
  with_server(() => {
    ann = new_lead("ann")
    _ = new_objective(ann, "Launch")
    send_sql(insert_events("Launch", count: 9008, cents: max_cents))
    expect is_too_large(ann.get("/totals")) and is_too_large(ann.get("/totals.csv"))
    expect items_in(ann.get(totals_path("number <= 9007"))) == ["Launch 9007000000000000 9007"]
  })
}

test "a page or a download is refused just if one of its own figures is too large, to the cent" {
  set_time_limit(5m)
  sign = each(1, -1)
  with_server(() => {
    ann = new_lead("ann")
    (a, b, c) = (new_objective(ann, "A"), new_objective(ann, "B"), new_objective(ann, "C"))
    largest = sign * 9_007_199_254_740_991
    send_sql(insert_events("B", count: 9007, cents: sign * max_cents))
    _ = spend(ann, largest % max_cents, [b])
    expect totals_in(ann.get("/totals")) == (largest, largest)

    // Only the total of all the pages is too large.
    _ = spend(ann, sign, [a])
    expect is_too_large(ann.get("/totals?limit=1"))
    expect rows_in(ann.get("/totals.csv"))[1..] == ["A,{sign},1", "B,{largest},9008"]

    // Only the page's total is.
    _ = spend(ann, -5 * sign, [c])
    expect is_too_large(ann.get("/totals?limit=2"))
    expect items_in(ann.get("/totals")) == ["A {sign} 1", "B {largest} 9008", "C {-5 * sign} 1"]

    // Only B's line is.
    _ = spend(ann, sign, [b])
    expect is_too_large(ann.get("/totals")) and is_too_large(ann.get("/totals.csv"))
    expect totals_in(ann.get("/totals?limit=1")) == (sign, largest - 3 * sign)
  })
}

test "a page that's past the last line still has the total of all the pages" {
  with_server(() => {
    ann = scenes.spend_for_review().ann
    after = ann.get("/totals?limit=1").text_at("next")
    page = ann.get("/totals?filter={"number = 5".percent_encode()}&after={after}")
    expect items_in(page).is_empty() and totals_in(page) == (0, 2500)
  })
}
