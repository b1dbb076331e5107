import ./syntax

const source = `ending "ok" { exit 0 stdout { "id {id:digits}" "{_} done" } stderr "bye {id}" } `
  + `ending "bad" { exit 1 }`

fn good_reading() -> Reading {
  Reading {
    ending: 0,
    values: Map.of_pairs([("id", copy "7".bytes)]),
    stdout: [0, 1],
    stderr: [0],
    misses: [],
  }
}

test "a right reading passes, and each kind of wrong one is refused" {
  endings = syntax.parse(source)
  run = Run("id 7\nall done\n", "bye 7\n", :exited(0))
  expect is_sound(good_reading(), endings, run)

  wrong_run = each(
    Run("id 7\nall done\nmore\n", "bye 7\n", :exited(0)),
    Run("id 7\nall done!\n", "bye 7\n", :exited(0)),
    Run("id 7\nall done\n", "bye 8\n", :exited(0)),
    Run { ..run, finish: :exited(1) },
    Run { ..run, finish: :stopped(:terminal) },
  )
  expect not is_sound(good_reading(), endings, wrong_run)

  wrong_reading = each(
    Reading { ..good_reading(), ending: 1 },
    Reading { ..good_reading(), ending: 2 },
    Reading { ..good_reading(), stdout: [1, 0] },
    Reading { ..good_reading(), stdout: [0, 2] },
    Reading { ..good_reading(), values: Map() },
  )
  expect not is_sound(wrong_reading, endings, run)
}
