import keys
import server/scenarios { start }
import server/test_db
import ./main
import ./scenes { test_keys }

with scenarios
with Keys, KeyChecks = test_keys()

// An earlier build is one that has only the first `count` migrations.
type Earlier<count> {}
Earlier<count> is db.Schema { steps = Migrations.steps.first_items(count) }

fn starts<count>() -> Bool {
  with db.Pool = db.new_pool() {
    var opened = test_db.of_scene()
    opened.migrate<Earlier<count>>() catch _ { return false }
    true
  }
}

test "a build from before minimums can't start once this one has" {
  test_db.run(main.main, Migrations.steps[..10], autostart: false, () => {
    expect starts<10>()
    start([])
    expect not starts<10>()
  })
}
