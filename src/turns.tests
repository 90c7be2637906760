// Releases among writes to components. The database is slow here, so that a release takes seconds,
// as it does at the largest size.
import keys
import sql
import tasks
import server/scenarios { Reply, set_peer, wait }
import ./samples { marketplace }
import ./scenes { admin, propose, publish, test_keys, try_releasing, with_server }

with scenarios
with Keys, KeyChecks = test_keys()

const round_trip = 500ms
const wider: Str = `{"op":"set_value","token":"gap","value":"20px"}`

type Write = add | replace | rename | remove

// Each writer has its own component, whose id is one more than its number.
fn with_writers(count: Int, scene: fn()) {
  with_server(() => {
    publish(marketplace, over: 0)
    for writer in 0..count {
      expect admin().post("/components", body("{writer}")).status() == 201
    }

    set_peer("sql", :slow(round_trip))
    _ = tasks.map_index(16, _ => admin().get("/releases/latest"))  // This opens the connections.
    scene()
  })
}

fn body(name: Str) -> Text { "\{\"name\":\"{name}\",\"sizes\":[\"gap\"]}" }

fn Write.send(self, writer: Int, round: Int) {
  (owner, path) = (admin().with_timeout(1m), "/components/{writer + 1}")
  match self {
    :add => expect owner.post("/components", body("{writer}-{round}")).status() == 201
    :replace => expect owner.put(path, body("{writer}")).status() == 204
    :rename => expect owner.put(path, body("{writer}-{round}")).status() == 204
    :remove => {
      id = owner.post("/components", body("{writer}-{round}")).int_at("id")
      expect owner.delete("/components/{id}").status() == 204
    }
  }
}

fn time_of(request: fn() -> Reply) -> Duration {
  began = Clock.now()
  expect request().status() is 200 | 201
  Clock.now() - began
}

fn time_release(over: Int) -> Duration {
  id = propose(admin(), wider)
  time_of(() => try_releasing(admin().with_timeout(1m), id, over))
}

// It may have to wait for the writes that are under way, but not for later ones.
test "writes that never stop hold off no release, and none of them fails" {
  (write, count) = (each(Write.all), each(1, 3))
  with_writers(count, () => {
    alone = time_release(over: 1)
    until = Clock.now() + alone * 10
    _ = tasks.map_index(count + 1, writer => {
      if writer == count {
        for over in 2..5 { expect time_release(over) <= alone * 2 }
        return
      }

      wait(round_trip * writer)
      var round = 0
      while Clock.now() < until {
        write.send(writer, round)
        round += 1
      }
    })
  })
}

test "a crowd of writes holds up neither a release nor a read that comes during it" {
  path = each("/report", "/releases/latest", "/components/1", "/components")
  crowd = 20  // There are fewer connections than that.
  with_writers(crowd, () => {
    (read_alone, release_alone) = (time_of(() => admin().get(path)), time_release(over: 1))
    id = propose(admin(), wider)
    _ = tasks.map_index(crowd + 2, task => {
      if task == crowd {
        expect time_of(() => try_releasing(admin(), id, over: 2)) <= release_alone + round_trip
      } else if task < crowd {
        wait(round_trip)
        Write.replace.send(task, 0)
      } else {
        wait(round_trip * 3)
        expect time_of(() => admin().get(path)) <= read_alone + round_trip
      }
    })
  })
}

test "of several owners who ask at once, only one gets the last place" {
  almost_full: Sql = `
    insert into component (owner_id, name, usage)
    select 1, 'c' || n, '{"pairs":[],"colors":[],"sizes":[]}' from generate_series(1, 999) n
    `

  with_server([almost_full], () => {
    set_peer("sql", :slow(10ms))
    replies = tasks.map_index(4, owner => admin().post("/components", "\{\"name\":\"{owner}\"}"))
    expect replies.count(reply => reply.status() == 201) == 1
    expect replies.count(reply => reply.contains("too_many_components")) == 3
  })
}
