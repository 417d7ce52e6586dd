// The CSV, as the real main prints it.
import server/scenarios { run_command }
import ./main { expect_output, expect_screen, with_tool }

test "--csv prints a header, and a line for every generation" with scenarios {
  expected = """
    seed,snails,tournament,mutations,size_cost,generation,champion_ticks,champion_working,champion_junk,stable_working,stable_junk
    3,100,7,9,0,0,6622,1,6,235,616
    3,100,7,9,0,1,6421,5,8,354,766
    3,100,7,9,0,2,6413,2,5,368,852
    3,100,7,9,0,3,6413,2,5,300,720
    3,100,7,9,0,4,6413,2,5,245,732
    3,100,7,9,0,5,6405,1,3,263,831
    3,100,7,9,0,6,6318,3,4,261,794
    3,100,7,9,0,7,6318,3,4,249,878
    3,100,7,9,0,8,6318,3,4,338,1096
    3,100,7,9,0,9,6318,3,4,303,1104
    3,100,7,9,0,10,6318,3,4,303,1092
    3,100,7,9,0,11,6318,3,4,366,1081
    3,100,7,9,0,12,6318,3,4,384,1117
    3,100,7,9,0,13,6318,3,4,414,1102
    3,100,7,9,0,14,6311,2,7,397,1065
    3,100,7,9,0,15,6001,3,5,334,932
    """
  expect_output(
    "--seed 3 --snails 100 --generations 15 --tournament 7 --mutations 9 --csv",
    expected,
  )
}

test "a CSV has no colors, even on a terminal" with scenarios {
  with_tool(() => {
    output = run_command("-s 1 -n 2 -g 1 --csv", has_terminal: true).stdout
    expect output.lines().size == 3 and not output.contains("\u{1b}")
  })
}

test "preferring small adds a column to the CSV" with scenarios {
  expected = """
    seed,snails,tournament,mutations,size_cost,generation,champion_ticks,champion_working,champion_junk,stable_working,stable_junk,prefer_small
    2,20,4,4,0,0,6995,1,5,45,141,1
    2,20,4,4,0,1,6995,1,5,60,139,1
    2,20,4,4,0,2,6318,3,8,66,186,1
    2,20,4,4,0,3,6318,3,8,49,187,1
    2,20,4,4,0,4,6318,3,8,59,166,1
    """
  expect_output("--seed 2 --snails 20 --generations 4 --prefer-small --csv", expected)
}

test "preferring small works with the other changed rules" with scenarios {
  expected = """
    seed,snails,tournament,mutations,size_cost,generation,champion_ticks,champion_working,champion_junk,stable_working,stable_junk,prefer_small
    191,60,8,2,1,0,7205,1,5,149,369,1
    191,60,8,2,1,1,7195,1,2,201,442,1
    191,60,8,2,1,2,7127,10,1,162,434,1
    191,60,8,2,1,3,7127,10,1,126,327,1
    """
  expect_output(
    "--seed 191 --snails 60 --generations 3 --tournament 8 --mutations 2 --size-cost 1 --prefer-small --csv",
    expected,
  )
}

test "a longer run with every rule changed has a line for each generation" with scenarios {
  rules = "--tournament 2 --mutations 1 --size-cost 1 --prefer-small"
  lines =
    expect_screen("--seed 3 --snails 60 --generations 40 {rules} --csv", "every_rule_changed.csv")
  expect lines.size == 42 and lines.last() == "3,60,2,1,1,40,5115,2,10,191,669,1"
}

test "a stable that's bred in several waves has all its snails counted" with scenarios {
  expected = """
    seed,snails,tournament,mutations,size_cost,generation,champion_ticks,champion_working,champion_junk,stable_working,stable_junk
    6,1000,4,4,0,0,5800,1,11,2252,6222
    6,1000,4,4,0,1,5735,1,3,2666,6850
    6,1000,4,4,0,2,5735,1,3,2723,7867
    6,1000,4,4,0,3,5536,6,8,2622,8471
    """
  expect_output("--seed 6 --snails 1000 --generations 3 --csv", expected)
}

test "a CSV of trials has one header, and each seed's usual run first" with scenarios {
  expected = """
    seed,snails,tournament,mutations,size_cost,generation,champion_ticks,champion_working,champion_junk,stable_working,stable_junk
    1,10,4,4,0,0,8884,2,11,19,67
    1,10,4,4,0,1,8884,2,11,23,77
    1,10,4,4,0,2,8884,2,11,28,104
    1,10,1,0,0,0,8884,2,11,19,67
    1,10,1,0,0,1,8884,2,11,13,46
    1,10,1,0,0,2,8884,2,11,14,57
    2,10,4,4,0,0,8983,5,7,25,70
    2,10,4,4,0,1,8127,1,6,24,74
    2,10,4,4,0,2,8127,1,6,18,55
    2,10,1,0,0,0,8983,5,7,25,70
    2,10,1,0,0,1,8983,5,7,20,79
    2,10,1,0,0,2,8983,5,7,24,81
    """
  expect_output(
    "--seed 1 --snails 10 --generations 2 --tournament 1 --mutations 0 --trials 2 --csv",
    expected,
  )
}

test "in a CSV of trials, the largest seed is followed by 0" with scenarios {
  expected = """
    seed,snails,tournament,mutations,size_cost,generation,champion_ticks,champion_working,champion_junk,stable_working,stable_junk
    18446744073709551615,6,4,4,0,0,7682,8,5,23,22
    18446744073709551615,6,4,4,0,1,7682,8,5,41,16
    0,6,4,4,0,0,10496,1,5,9,28
    0,6,4,4,0,1,10496,1,5,4,40
    """
  expect_output("--seed 18446744073709551615 --snails 6 --generations 1 --trials 2 --csv", expected)
}

test "each run in a CSV of trials is the single run with its seed and options" with scenarios {
  variants: List<Text> = each([""], ["", "--tournament 2 --size-cost 7"])
  with_tool(() => {
    header = Columns { has_prefer_small: false }.header()
    var expected = "{header}\n"
    for seed in ["18446744073709551615", "0", "1"] {
      for rules in variants {
        single = run_command("-s {seed} -n 12 -g 4 {rules} --csv").stdout
        expected.add(single.trim_prefix("{header}\n"))
      }
    }

    given = variants[variants.size - 1]
    expect run_command("-s 18446744073709551615 -n 12 -g 4 {given} --csv --trials 3").stdout
      == expected
  })
}

test "a CSV of trials says which runs prefer small" with scenarios {
  expected = """
    seed,snails,tournament,mutations,size_cost,generation,champion_ticks,champion_working,champion_junk,stable_working,stable_junk,prefer_small
    4,10,4,4,0,0,8455,2,3,26,60,0
    4,10,4,4,0,1,6165,2,3,31,84,0
    4,10,4,4,0,2,6165,2,3,19,50,0
    4,10,4,4,0,0,8455,2,3,26,60,1
    4,10,4,4,0,1,6165,2,3,22,71,1
    4,10,4,4,0,2,6165,2,3,19,50,1
    5,10,4,4,0,0,6918,2,4,7,55,0
    5,10,4,4,0,1,6918,2,4,12,27,0
    5,10,4,4,0,2,6918,2,4,16,36,0
    5,10,4,4,0,0,6918,2,4,7,55,1
    5,10,4,4,0,1,6918,2,4,12,27,1
    5,10,4,4,0,2,6918,2,4,16,36,1
    """
  expect_output("--seed 4 --snails 10 --generations 2 --trials 2 --prefer-small --csv", expected)
}

test "a CSV of trials with a size cost has no column for preferring small" with scenarios {
  expected = """
    seed,snails,tournament,mutations,size_cost,generation,champion_ticks,champion_working,champion_junk,stable_working,stable_junk
    3,10,4,4,0,0,7277,1,8,18,75
    3,10,4,4,0,1,7277,1,8,14,74
    3,10,4,4,0,2,6622,1,7,12,64
    3,10,4,4,2,0,7277,1,8,18,75
    3,10,4,4,2,1,7277,1,8,14,67
    3,10,4,4,2,2,7277,1,8,11,64
    """
  expect_output("--seed 3 --snails 10 --generations 2 --trials 1 --size-cost 2 --csv", expected)
}
