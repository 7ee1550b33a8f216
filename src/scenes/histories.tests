// Drawn histories of every kind of write, which the server and a plain chain both go through.
import random
import server/scenarios { Reply, TestClient, power_loss, start }
import ../chain { Action, Chain }
import ../main { with_server }
import ./lockstep { expect_batch, expect_restaurants, send, take_step }
import ./requests { log_in }

test "the server agrees with a plain chain, through any history" (seed: u64) with scenarios {
  set_time_limit(5m)
  with_server(() => {
    owner = log_in("olga")
    var rng = random.new(seed), plain = Chain {}, paths = List<Text>()
    for step in 1..=60 {
      _ = take_step(owner, plain.random_action(edit rng), edit plain, edit paths)
      if rng.below(30) == 0 {
        power_loss()
        start([])
      }

      expect_restaurants(owner, plain, paths)
      if step % 20 == 0 {
        for at, path in paths { expect_batch(owner, plain, at, path) }
      } else if paths.last() is some(newest) {
        expect_batch(owner, plain, paths.size - 1, newest)
      }
    }
  })
}

test "any write that's sent again under its key gets its first reply, and does nothing" (seed: u64)
    with scenarios {
  set_time_limit(5m)
  with_server(() => {
    owner = log_in("olga")
    var rng = random.new(seed), plain = Chain {}, paths = List<Text>()
    var saved = List<(TestClient, Action, Reply)>()
    for step in 0..40 {
      keyed = owner.with_header("idempotency-key", "step-{step}")
      action = plain.random_action(edit rng)
      reply = take_step(keyed, action, edit plain, edit paths)
      if reply.status() < 300 { saved.push((keyed, action, reply)) }
    }

    for (keyed, action, first) in saved {
      again = send(keyed, action, paths)
      expect (again.status(), again.body) == (first.status(), first.body)
    }

    expect_restaurants(owner, plain, paths)
    for at, path in paths { expect_batch(owner, plain, at, path) }
  })
}
