import keys
import server/scenarios { anonymous }
import ./scenes { admin, named, with_server }

with scenarios
with Keys, keys.KeyChecks = scenes.test_keys()

test "the admin adds teams, each with a name of its own" {
  with_server(() => {
    expect anonymous().post("/teams", named("Growth")).status() == 401
    expect admin().post("/teams", named("Growth")).text_at("name") == "Growth"
    expect admin().post("/teams", named("Growth")).status() == 409
    for name in ["", " ", "Growth ", "a\0b", "x".repeat(101)] {
      expect admin().post("/teams", named(name)).status() == 400
    }
  })
}
