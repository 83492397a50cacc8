// Giving each line a step of the scale, with --every-line.
import server/scenarios { run_command }
import ../main { blend }
import ./books { trials }

with scenarios

test "with --every-line, a line of nothing is raised and the heaviest is lowered" {
  blend(trials, "--make Trial --batch 2 --every-line", run => {
    expect run.exit_code == 0
    expect run.stdout == """
      Trial: 2.00 g, weighed to 0.01 g

        Ingredient   Weigh  Scale reads
        Clove bud   0.10 g       0.10 g
        Ambrette    0.01 g       0.11 g  raised
        Cedar       1.89 g       2.00 g  lowered

        Restricted    Level  Limit   Used
        eugenol     4.4000%     5%  88.0%

      Binds first: eugenol, which comes from
        Clove bud  4.4000%

      PASS: every limit is kept.

      """
  })
}

test "without --every-line, the same line is too little to weigh" {
  blend(trials, "--make Trial --batch 2", run => {
    expect run.exit_code == 0
    expect run.stdout.contains("""
        Clove bud   0.10 g       0.10 g
        Ambrette    0.00 g       0.10 g  too little to weigh
        Cedar       1.90 g       2.00 g

      """)
  })
}

test "--every-line changes nothing if each line has a step, whatever a base has" {
  arguments = each("--make Trial --batch 10", "--make Layered --batch 2")
  blend(trials, arguments, plain => {
    expect plain.exit_code == 0 and run_command("book --every-line {arguments}") == plain
  })
}

test "the earlier of two heaviest lines is lowered" {
  blend(trials.replace("0.01 g", "0.05 g"), "--make Twins --batch 5 --every-line", run => {
    expect run.exit_code == 0
    expect run.stdout == """
      Twins: 5.00 g, weighed to 0.05 g

        Ingredient   Weigh  Scale reads
        Ambrette    0.05 g       0.05 g  raised
        Sandalwood  2.45 g       2.50 g  lowered
        Cedar       2.50 g       5.00 g

      Nothing that has a limit was found.

      PASS: every limit is kept.

      """
  })
}

test "the carrier's line may give the steps, with every other option" {
  arguments = "--make Spice --batch 10 --for 'Body oil' --strength 10 --in Jojoba"
    + " --more 'Clove bud' --every-line"
  blend(trials + "product Body oil|allows 2% eugenol", arguments, run => {
    expect run.exit_code == 0
    expect run.stdout == """
      Spice at 10% in Jojoba, for Body oil: 10.00 g, weighed to 0.01 g

        Ingredient   Weigh  Scale reads
        Clove bud   0.20 g       0.20 g
        Ambrette    0.01 g       0.21 g  raised
        Orris       0.01 g       0.22 g  raised
        Cedar       0.80 g       1.02 g
        Jojoba      8.98 g      10.00 g  lowered

        Restricted    Level  Limit   Used
        eugenol     1.7600%     2%  88.0%

      Binds first: eugenol, which comes from
        Clove bud  1.7600%

      Strongest for this batch: 11.1%.

      Room for more Clove bud: 0.02 g on top of the batch. Any more breaks the limit for eugenol.

      PASS: every limit is kept.

      """
  })
}

test "the carrier's line is raised too" {
  blend(trials, "--make Twins --batch 1 --strength 99.9 --in Jojoba --every-line", run => {
    expect run.stdout.contains("""
        Ambrette    0.01 g       0.01 g  raised
        Sandalwood  0.48 g       0.49 g  lowered
        Cedar       0.50 g       0.99 g
        Jojoba      0.01 g       1.00 g  raised

      """)
  })
}

test "a sheet that fails has its marks too" {
  blend(trials, "--make Spice --batch 1 --every-line", run => {
    expect run.exit_code == 1
    expect run.stdout == """
      Spice: 1.00 g, weighed to 0.01 g

        Ingredient   Weigh  Scale reads
        Clove bud   0.20 g       0.20 g
        Ambrette    0.01 g       0.21 g  raised
        Orris       0.01 g       0.22 g  raised
        Cedar       0.78 g       1.00 g  lowered

        Restricted     Level  Limit    Used
        eugenol     17.6000%     5%  352.0%  OVER

      Binds first: eugenol, which comes from
        Clove bud  17.6000%

      FAIL: over the limit for eugenol.

      """
  })
}

test "a raised line can break a limit" {
  blend(trials + "limit 0.4% Ambrette", "--make Trial --batch 2 --every-line", run => {
    expect run.exit_code == 1
      and run.stdout.contains("  Ambrette    0.5000%   0.4%  125.0%  OVER\n")
    expect run_command("book --make Trial --batch 2").exit_code == 0
  })
}

test "--every-line is in the help, and takes no value" {
  blend(trials, "--help", run => {
    expect run.stdout.contains("  --every-line        give each line that rounds to nothing a step")
    expect run_command("book --make Trial --batch 2 --every-line=yes").exit_code == 2
  })
}

test "--every-line has no value to lose, so it can be given twice" {
  blend(trials, "--make Trial --batch 2 --every-line --every-line", run => {
    expect run.exit_code == 0 and run == run_command("book --make Trial --batch 2 --every-line")
  })
}
