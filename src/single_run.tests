// A single run's champions, listings, trail and charts, as the real main prints them.
import server/scenarios { run_command }
import ./breeding { usual_rules }
import ./junk
import ./main { expect_screen, with_tool }
import ./plain_race { plain_time }
import ./stable { Stable }

// Returns the first column of the table of champions.
fn champion_generations(output: Str) -> List<Text> {
  output.lines().filter_map(line => {
    [generation, _, _, _, stable_share, _] = line.words().list() else return none
    if stable_share.ends_with("%") { "{generation}" } else { none }
  })
}

fn listed_generations(output: Str) -> List<Text> {
  output.lines().filter_map(line => {
    rest = try line.strip_prefix("Champion of generation ")
    "{rest.cut(':').0}"
  })
}

fn junk_share(marks: [Bool]) -> Text {
  "{(F64(100 * marks.count(works => not works)) / F64(marks.size)).round()}%"
}

test "the table has a row for each new champion, and no others" with scenarios {
  var stable = Stable.new(1, 20), expected: List<Text> = ["0"]
  for generation in 1..=10 {
    before = stable.champion(usual_rules).time
    stable.breed(usual_rules)
    if stable.champion(usual_rules).time < before { expected.push("{generation}") }
  }

  expect 1 < expected.size < 11
  with_tool(() => {
    expect champion_generations(run_command("-s 1 -n 20 -g 10").stdout) == expected
  })
}

test "a row's figures are those of its own champion and generation" with scenarios {
  with_tool(() => {
    output = run_command("-s 1 -n 20 -g 10").stdout
    rows = output.lines().map(line => line.words().list().join(" "))
    crowned = champion_generations(output)
    expect crowned.size > 1
    var stable = Stable.new(1, 20)
    for generation in 0..=10 {
      if generation > 0 { stable.breed(usual_rules) }
      if not crowned.has("{generation}") { continue }
      genome = stable.champion(usual_rules).genome
      time = (F64(plain_time(stable.meeting.track.courses, genome)) / 16.0).to_fixed(2)
      (own, all) = (junk.mark(genome), stable.snails.flat_map(snail => junk.mark(snail.genome)))
      marks = own.map(works => if works { "█" } else { "░" }).join("")
      expect rows.has("{generation} {time} {own.size} {junk_share(own)} {junk_share(all)} {marks}")
    }
  })
}

test "the last champion is listed, or with --listings each of them" with scenarios {
  with_tool(() => {
    brief = run_command("-s 1 -n 20 -g 10").stdout
    full = run_command("-s 1 -n 20 -g 10 --listings").stdout
    generations = champion_generations(brief)
    expect generations.size > 1 and champion_generations(full) == generations
    expect listed_generations(brief) == generations.last_items(1)
    expect listed_generations(full) == generations
  })
}

test "with -l, the listing comes straight after its champion's row" with scenarios {
  lines = expect_screen("-s 7 -n 8 -g 1 -l", "short_options.txt")
  expect lines[4] == "    0  502.88   16   81%    74%  ██░░░░░░░░░░░█░░"
  expect lines[5] == "Champion of generation 0: 3 working and 13 junk (left column first)"
}

test "the chart of genome sizes shows working code that is too little for a row" with scenarios {
  lines = expect_screen("--seed 8 --snails 30 --generations 200", "little_working_code.txt")
  bottom_row = lines[lines.size - 3]
  expect bottom_row == "      │" + "▒".repeat(17) + "█".repeat(40) + "▒".repeat(15)
}

test "a size cost is named in the heading, and changes who's bred but no time that's shown"
    with scenarios {
  lines = expect_screen("--seed 7 --snails 60 --generations 40 --size-cost 3", "size_cost.txt")
  expect lines[1] == "Changed rules: tournament 4, mutations 4, size cost 3"

  // By the usual rules this founder has the same time, and the genomes grow to 39.
  expect lines.has("    0  380.13   16   69%    66%  ░░░░░░░░█████░░░")
  expect lines.has("Average genome: from 9 to 4 instructions  █ working  ░ junk  ▒ both")
}

test "preferring small is named in the heading, and settles a tie among the founders"
    with scenarios {
  lines = expect_screen("--seed 21 --snails 12 --generations 0 --prefer-small", "tied_founders.txt")
  expect lines[1] == "Changed rules: tournament 4, mutations 4, size cost 0, prefer small"

  // By the usual rules, an earlier founder of 8 instructions wins with the same time.
  expect lines.has("    0  522.44    2   50%    55%  ░█")
}

test "preferring small, each champion gets its row and its listing" with scenarios {
  lines = expect_screen(
    "--seed 80 --snails 30 --generations 4 --prefer-small --listings",
    "every_listing.txt",
  )
  expect champion_generations(lines.join("\n")) == ["0", "1", "2", "3", "4"]
  expect listed_generations(lines.join("\n")) == ["0", "1", "2", "3", "4"]
}

// Generation 2 has a snail of 3 instructions with the champion's time.
test "preferring small, a smaller snail that only ties the champion doesn't take its title"
    with scenarios {
  lines = expect_screen("--seed 1 --snails 20 --generations 2 --prefer-small", "tied_champion.txt")
  expect lines.has("Champion of generation 1: 3 working and 3 junk (left column first)")
}
