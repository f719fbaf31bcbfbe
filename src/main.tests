import keys { FakeKeys }
import server/scenarios { run_command }
import server/test_db

with scenarios
with Keys, keys.KeyChecks = FakeKeys.with_keys([("DATABASE_URL", "".bytes)])

test "with no admin's token, or one that's too short, the server stops before it creates a table" {
  if each(false, true) { Keys.put("ADMIN_TOKEN", "x".repeat(15)) }
  test_db.run(main, [], autostart: false, () => {
    stopped = run_command("")
    expect stopped.exit_code == 2 and stopped.stderr.contains("ADMIN_TOKEN")
    expect test_db.rows("select relname from pg_stat_user_tables").is_empty()
  })
}
