// An address's limit on starting campaigns.
import tasks
import server/scenarios { close, set_disk_fault, wait, write_bytes, write_bytes_until }
import ../clients { Client }
import ../main { with_server }
import ./steps { ask, ask_many, finish, join, replay }

with scenarios

// The address has started one campaign, and may start the rest of its 200 but no more.
fn expect_limit_is_unspent() {
  expect ask_many("JOIN", 199).all(reply => reply.starts_with("KEY "))
  expect ask("greedy", "JOIN") == "ERR too_many"
}

type Start = join | follow | follow_unknown

test "an address that starts too many campaigns has to wait, but can use those that it has" {
  with_server(() => {
    key = join()
    replies = write_bytes_until("greedy", "JOIN\n".repeat(200), 10s, it => it.contains("ERR"))
    lines = replies.bytes().utf8_lossy().lines().map(line => copy line)
    expect lines.size == 200 and lines.find("ERR too_many") == 199
    expect finish(replay(key, 819), Client()) == "PASS"

    wait(2m)
    expect ask("patient", "JOIN").starts_with("KEY")
  })
}

test "FOLLOW shares the limit on JOIN, and an unknown key uses none of it" {
  with_server(() => {
    (key, unknown) = (join(), "0".repeat(32))
    expect ask_many("FOLLOW {unknown}", 300) == List<Text>.filled(300, "ERR unknown_key")

    replies = ask_many("FOLLOW {key}", 199)
    expect replies.all(it => it.starts_with("KEY ")) and Set.of(replies).size == 199
    expect ask("greedy", "FOLLOW {key}") == "ERR too_many"
    expect ask("greedy", "JOIN") == "ERR too_many"
    expect ask("greedy", "FOLLOW {unknown}") == "ERR unknown_key"
  })
}

test "a JOIN or a FOLLOW that gets ERR busy uses none of the address's limit" {
  set_time_limit(120s)
  with_server(() => {
    key = join()
    set_disk_fault(:full)
    for request in List<Text>.filled(300, "JOIN") + List.filled(100, "FOLLOW {key}") {
      expect write_bytes("unlucky", "{request}\n", 100ms).bytes() == "ERR busy\n"
      close("unlucky")
    }

    set_disk_fault(:ok)
    expect_limit_is_unspent()
  })
}

test "whichever requests fail, an address gets 200 keys in all" (steps: [(Start, Bool); 8]) {
  set_time_limit(5m)
  with_server(() => {
    key = join()
    var keys = 1
    for (step, can_save) in steps {
      set_disk_fault(if can_save { :ok } else { :full }, optional: true)
      request: Text = match step {
        :join => "JOIN"
        :follow => "FOLLOW {key}"
        :follow_unknown => "FOLLOW {"0".repeat(32)}"
      }

      if write_bytes("client", "{request}\n", 1s).bytes().starts_with("KEY ") { keys += 1 }
      close("client")
    }

    set_disk_fault(:ok)
    expect keys + ask_many("JOIN", 200).count(reply => reply.starts_with("KEY ")) == 200
  })
}

test "JOINs that come together get just as many keys as the address has left" {
  set_time_limit(120s)
  with_server(() => {
    _ = ask_many("JOIN", 198)
    replies = simulate(only: [], () => tasks.map_index(4, i => ask("client-{i}", "JOIN")))
    expect replies.count(it => it.starts_with("KEY ")) == 2
    expect replies.count(it => it == "ERR too_many") == 2
  })
}

test "JOINs whose saves fail don't get those that come with them refused as too_many" {
  set_time_limit(120s)
  with_server(() => {
    _ = ask_many("JOIN", 198)
    set_disk_fault(:full)
    replies = simulate(only: [], () => tasks.map_index(4, i => ask("client-{i}", "JOIN")))
    expect replies == List<Text>.filled(4, "ERR busy")
  })
}

test "JOINs that come together don't wait for one another's saves while the address has room" {
  with_server(() => {
    _ = join()
    set_disk_fault(:slow(1s))
    replies = tasks.map_index(20, i => ask("client-{i}", "JOIN"))
    expect replies.all(reply => reply.starts_with("KEY "))
  })
}
