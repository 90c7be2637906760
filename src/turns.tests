// Releases among writes to components. A release takes seconds here, as it does at the largest
// size.
import keys
import sql
import tasks
import server/db
import server/scenarios { Reply, TestClient, set_peer, wait }
import server/test_db
import ./samples { marketplace, wider }
import ./scenes { admin, propose, publish, test_keys, try_releasing, with_server }

with scenarios
with Keys, KeyChecks = test_keys()

const round_trip = 500ms

type Write = add | replace | rename | remove

// Each writer has its own component, whose id is one more than its number.
fn with_writers(count: Int, scene: fn()) {
  with_server(() => {
    publish(marketplace, over: 0)
    for writer in 0..count {
      expect admin().post("/components", body("{writer}")).status() == 201
    }

    scene()
  })
}

fn patient() -> TestClient { admin().with_timeout(1m) }

fn body(name: Str) -> Text { "\{\"name\":\"{name}\",\"sizes\":[\"gap\"]}" }

fn Write.send(self, writer: Int, round: Int) {
  (owner, path) = (patient(), "/components/{writer + 1}")
  match self {
    :add => expect owner.post("/components", body("{writer}-{round}")).status() == 201
    :replace => expect owner.put(path, body("{writer}")).status() == 204
    :rename => expect owner.put(path, body("{writer}-{round}")).status() == 204
    :remove => {
      id = owner.post("/components", body("{writer}-{round}")).int_at("id")
      expect owner.delete("/components/{id}").status() == 204
    }
  }
}

fn time_of(request: fn() -> Reply) -> Duration {
  began = Clock.now()
  expect request().status() is 200 | 201
  Clock.now() - began
}

// A request takes up to 12 round trips on a connection that has to prepare each statement. A
// release may wait for the writes that are under way, so it has time for two, but not to start
// over.
test "writes that never stop hold off no release, and none of them fails" {
  (write, count) = (each(Write.all), each(1, 3))
  with_writers(count, () => {
    ids = [1, 2, 3].map(_ => propose(admin(), wider))
    set_peer("sql", :slow(round_trip))
    longest = round_trip * 24
    until = Clock.now() + longest * 3
    _ = tasks.map_index(count + 1, writer => {
      wait(round_trip * writer)
      if writer == count {
        for at, id in ids {
          expect time_of(() => try_releasing(patient(), id, at + 1)) <= longest
        }

        return
      }

      var round = 0
      while Clock.now() < until {
        write.send(writer, round)
        round += 1
      }
    })
  })
}

test "a crowd of writes that come during a release holds up no read" {
  write = each(Write.all)
  crowd = 20  // There are fewer connections than that.
  with_writers(crowd, () => {
    id = propose(admin(), wider)
    _ = tasks.map_index(crowd + 3, task => match task - crowd {
      0 => with db.Pool = db.new_pool(), db.Db = test_db.of_scene() {
        // This keeps the release from being saved for ten seconds.
        db.transaction_no_retry(tx => {
          for _ in 0..10 {
            _ = tx.execute_and_count(db.unchecked("lock table release in exclusive mode"))
            wait(1s)
          }
        })
      }
      1 => {
        wait(1s)
        expect time_of(() => try_releasing(patient(), id, over: 1)) >= 9s
      }
      2 => {
        wait(3s)
        for path in ["/report", "/releases/latest", "/components/1", "/components"] {
          expect time_of(() => admin().get(path)) < 100ms
        }
      }
      else => {
        wait(2s)
        write.send(task, 0)
      }
    })
  })
}

test "of several owners who ask at once, only one gets the last place" {
  almost_full: Sql = `
    insert into component (owner_id, name, usage)
    select 1, 'c' || n, '{"pairs":[],"colors":[],"sizes":[]}' from generate_series(1, 999) n
    `

  with_server([almost_full], () => {
    set_peer("sql", :slow(10ms))
    replies = tasks.map_index(4, owner => admin().post("/components", "\{\"name\":\"{owner}\"}"))
    expect replies.count(reply => reply.status() == 201) == 1
    expect replies.count(reply => reply.contains("too_many_components")) == 3
  })
}
