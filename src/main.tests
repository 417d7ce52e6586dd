// These tests run the real main on a simulated machine, and cover what all runs share: the options,
// the heading and failed writes. Each kind of output is tested with the helpers below, in
// single_run.tests, trials.tests and csv.tests, and the warnings in stuck_runs.tests.
import system { FakeEnv, FakeLog, FsError }
import unix { FakeTerminal }
import server/scenarios { CommandResult, run_command }

pub fn with_tool(scene: fn()) { scenarios.run(main, autostart: false, scene) }

pub fn expect_output(command: Str, lines: Str) {
  with_tool(() => {
    expect run_command(command) == CommandResult { stdout: "{lines}\n" }
  })
}

const screens = embed "screens/"

// Compares a run's whole output with a file in screens/, and returns its lines, so that a test can
// point at those that it's about.
pub fn expect_screen(command: Str, file: Str) -> List<Text> {
  (_, bytes) = screens.first_where(((name, _)) => name == file) else panic("no such screen")
  screen = bytes.utf8() else panic("a screen is text")
  expect_output(command, screen.trim_suffix("\n"))
  screen.lines().map(line => "{line}")
}

test "a bad option is refused before anything is bred" with scenarios {
  with_tool(() => {
    result = run_command(each("-n 1", "-n many", "-g -1", "--seed -1", "--slugs"))
    expect result.exit_code == 2 and result.stdout == "" and result.stderr.starts_with("snails: ")
  })
}

test "a refusal names the option" with scenarios {
  (option, rest) = each(
    ("--snails", "1"),
    ("--tournament", "0"),
    ("--tournament", "17"),
    ("--mutations", "-1"),
    ("--mutations", "17"),
    ("--size-cost", "-1"),
    ("--size-cost", "501"),
    ("--trials", "0"),
    ("--listings", "--csv"),
    ("--listings", "--trials 2"),
  )
  with_tool(() => {
    result = run_command("--seed 1 {option} {rest}")
    expect result.exit_code == 2 and result.stdout == "" and result.stderr.contains(option)
  })
}

test "--listings is the option that's blamed, even if it comes after --csv" with scenarios {
  with_tool(() => {
    result = run_command("--seed 1 --csv --listings")
    expect result.exit_code == 2 and result.stdout == "" and result.stderr.contains("--listings")
  })
}

test "--prefer-small is in the help, and takes no value" with scenarios {
  with_tool(() => {
    expect run_command("--help").stdout.contains("--prefer-small  ")
    result = run_command("--prefer-small=1")
    expect result.exit_code == 2
      and result.stdout == ""
      and result.stderr.contains("--prefer-small")
  })
}

test "a run prints its seed, and that seed repeats it" with scenarios {
  with_tool(() => {
    first = run_command("-n 8 -g 3")
    expect first.exit_code == 0 and first.stderr == ""
    (_, some(seed)) = first.stdout.lines()[0].cut_text("seed ") else panic("no seed was printed")
    expect run_command("--snails 8 --generations 3 --seed {seed}") == first
  })
}

test "a rule at its usual value is no change, and any other gets a second line" with scenarios {
  with_tool(() => {
    usual = run_command("-s 1 -n 8 -g 3")
    expect usual.stdout.lines()[1] == ""
    expect run_command("-s 1 -n 8 -g 3 --tournament 4 --mutations 4 --size-cost 0") == usual
    expect run_command("-s 1 -n 8 -g 3 --tournament 1").stdout.lines()[1]
      == "Changed rules: tournament 1, mutations 4, size cost 0"
    expect run_command("-s 1 -n 8 -g 3 --mutations 0").stdout.lines()[1]
      == "Changed rules: tournament 4, mutations 0, size cost 0"
  })
}

test "only a terminal gets colors" with scenarios {
  with_tool(() => {
    expect not run_command("-s 1 -n 2 -g 0").stdout.contains("\u{1b}")
    expect run_command("-s 1 -n 2 -g 0", has_terminal: true).stdout.contains("\u{1b}")
  })
}

// One write fails, and then there's room again. A print is written at the next flush.
shared type FlakyOutput { failing_write: Int, reason: FsError, writes: Int = 0 }

fn FlakyOutput.is_next_write_lost(edit self) -> Bool {
  @writes += 1
  @writes == @failing_write
}

FlakyOutput is Console {
  fn print(edit self, _text: Str) {}
  fn line(edit self, _line: LogLine) {}
}

FlakyOutput is Stdout {
  fn write(edit self, _data: [u8]) {}

  fn flush(edit self) -> Stdout.flush {
    if @is_next_write_lost() { :failed(@reason) } else { :done }
  }

  fn write_unbuffered(edit self, _data: [u8], _more_ms: Int) -> Stdout.write_unbuffered {
    if @is_next_write_lost() { :failed(@reason) } else { :done }
  }
}

// Runs main, and returns its exit code, how many writes it tried and what it logged.
fn run_flaky(command: Str, failing_write: Int, reason: FsError) -> (u8, Int, List<Text>) {
  with Env = FakeEnv { arguments: command.words().map(word => "{word}") },
      Terminal = FakeTerminal { attached: false },
      Log = FakeLog.new(),
      Stdout, Console = FlakyOutput { failing_write, reason } {
    code = main()
    (code, Stdout.writes, copy Log.lines)
  }
}

test "whichever write fails, in any kind of run, it's the last, and the run ends as a failure" {
  set_time_limit(120s)
  kind = each("", "--listings", "--csv", "--trials 2", "--trials 2 --size-cost 1 --csv")
  command = "--seed 5 --snails 2 --generations 2 {kind}"
  (0, writes, []) = run_flaky(command, 0, :full) else panic("it failed with nothing wrong")
  expect writes >= 4
  for failing in 1..=writes {
    expect run_flaky(command, failing, :closed) == (141, failing, [])
    for reason in [FsError.full, :too_large, :other] {
      (code, tried, log) = run_flaky(command, failing, reason)
      expect code == 101 and tried == failing
      expect log is [line]
        and line.contains("output couldn't be written")
        and line.contains("last line may be cut short")
    }
  }
}
