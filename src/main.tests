// These tests run the real main on a simulated machine.
import server/scenarios { run_command }

fn with_tool(scene: fn()) { scenarios.run(main, autostart: false, scene) }

test "a run prints its seed, and that seed repeats it" with scenarios {
  with_tool(() => {
    first = run_command("-n 8 -g 3")
    expect first.exit_code == 0 and first.stderr == ""
    (_, some(seed)) = first.stdout.lines()[0].cut_text("seed ") else panic("no seed was printed")
    expect run_command("--snails 8 --generations 3 --seed {seed}") == first
  })
}

test "the table has a row for each new champion, and no others" with scenarios {
  var stable = Stable.new(1, 20), expected: List<Text> = ["0"]
  for generation in 1..=10 {
    before = stable.champion().time
    stable.breed()
    if stable.champion().time < before { expected.push("{generation}") }
  }

  expect 1 < expected.size < 11
  with_tool(() => {
    output = run_command("-s 1 -n 20 -g 10").stdout
    rows = output.lines()
      .map(line => line.words().list())
      .filter(words => words.size == 6 and words[4].ends_with("%"))
    expect rows.map(words => "{words[0]}") == expected
  })
}

test "only a terminal gets colors" with scenarios {
  with_tool(() => {
    expect not run_command("-s 1 -n 2 -g 0").stdout.contains("\u{1b}")
    expect run_command("-s 1 -n 2 -g 0", has_terminal: true).stdout.contains("\u{1b}")
  })
}

test "a bad option is refused before anything is bred" with scenarios {
  with_tool(() => {
    result = run_command(each("-n 1", "-n many", "-g -1", "--seed -1", "--slugs"))
    expect result.exit_code == 2 and result.stdout == "" and result.stderr.starts_with("snails: ")
  })
}
