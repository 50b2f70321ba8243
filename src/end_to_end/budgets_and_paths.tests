// The reports on customers.
import server/scenarios { CommandResult }
import ../main { run_on, with_tool }
import ./plans { example, far_ends, farm_and_mill, files_of, street }

test "each customer's budget is compared with their limit" with scenarios {
  budgets = """
    Loss budgets
    ============

    Losses are in dB, with counts in parentheses
      Customer  Length  Fiber    Splices   Splitters   Total   Limit  Margin  Result
      Ann Lee   5110 m  1.789  (3) 0.300  (1) 10.500  12.589  28.000  15.411  ok
      Bo Chen   5110 m  1.789  (3) 0.300  (1) 10.500  12.589  28.000  15.411  ok
      Clinic    5170 m  1.810  (2) 0.150   (0) 0.000   1.960  12.000  10.040  ok
      Kiosk     5050 m  1.768  (2) 0.200  (1) 10.500  12.468  12.467  -0.001  OVER
      Mill           -      -          -           -       -  28.000       -  NO PATH
    """
  extra = "customer Kiosk on S1:8 at Elm limit 12.467dB\ncustomer Mill on D1:12 at Elm"
  with_tool(() => {
    expect run_on("budgets", example(extra)).stdout == "{budgets}\n"
  })
}

test "a path lists every step from the office" with scenarios {
  path = """
    Paths from the office
    =====================

    Ann Lee, at 12 Elm St
      Step      Part   No.  Tube  Fiber  Where                   Loss so far (dB)
      fiber     F1      11  Blue  Rose   CO to Oak, 4200 m                  1.470
      splice                             Oak                                1.570
      fiber     D1       4  Blue  Brown  Oak to Elm, 850 m                  1.868
      splice                             Elm                                1.968
      splitter  S1       1  -     -      Elm                               12.468
      splice                             Elm                               12.568
      fiber     Drop1    1  Blue  Blue   Elm to 12 Elm St, 60 m            12.589
    """
  with_tool(() => {
    expect run_on(`paths --customer "Ann Lee"`, example()) == CommandResult { stdout: "{path}\n" }
    expect run_on("paths --customer Zed", example())
      == CommandResult { exit_code: 2, stderr: "splicesheet: there's no customer named `Zed`\n" }
  })
}

test "each piece is one step of a path, with its own length" with scenarios {
  paths = """
    Paths from the office
    =====================

    Ann, at Ash
      Step      Part  No.  Tube  Fiber   Where              Loss so far (dB)
      fiber     F1      2  Blue  Orange  CO to Hub, 4000 m             1.400
      splice                             Hub                           1.500
      fiber     D1      2  Blue  Orange  Hub to Ash, 250 m             1.588
      splice                             Ash                           1.688
      splitter  S1      1  -     -       Ash                           8.888

    Mill, at Mill
      Step    Part  No.  Tube    Fiber  Where                Loss so far (dB)
      fiber   F1      5  Blue    Slate  CO to Hub, 4000 m               1.400
      splice                            Hub                             1.500
      fiber   D1      5  Orange  Blue   Hub to Birch, 700 m             1.745
      splice                            Birch                           1.845
      fiber   R1      1  Blue    Blue   Birch to Mill, 60 m             1.866

    Eve, at End
      Step    Part  No.  Tube  Fiber  Where               Loss so far (dB)
      fiber   F1      1  Blue  Blue   CO to Hub, 4000 m              1.400
      splice                          Hub                            1.500
      fiber   D1      1  Blue  Blue   Hub to End, 1000 m             1.850

    Bo, at Birch
      Step      Part  No.  Tube  Fiber   Where                Loss so far (dB)
      fiber     F1      2  Blue  Orange  CO to Hub, 4000 m               1.400
      splice                             Hub                             1.500
      fiber     D1      2  Blue  Orange  Hub to Ash, 250 m               1.588
      splice                             Ash                             1.688
      splitter  S1      2  -     -       Ash                             8.888
      splice                             Ash                             8.988
      fiber     D1      2  Blue  Orange  Ash to Birch, 450 m             9.145

    Cy, at End
      Step    Part  No.  Tube  Fiber  Where              Loss so far (dB)
      fiber   F1      3  Blue  Green  CO to Hub, 4000 m             1.400
      splice                          Hub                           1.500
      fiber   D1      3  Blue  Green  Hub to Ash, 250 m             1.588
      splice                          Ash                           1.638
      fiber   D1      3  Blue  Green  Ash to End, 750 m             1.900
    """
  with_tool(() => {
    expect run_on("paths", street(far_ends)) == CommandResult { stdout: "{paths}\n" }
  })
}

test "a millimeter over the limit doesn't pass, whichever way a cable is written" with scenarios {
  printed = """
    Loss budgets
    ============

    Losses are in dB, with counts in parentheses
      Customer      Length  Fiber    Splices  Splitters  Total   Limit  Margin  Result
      Ann           3000 m  1.050  (2) 0.150  (1) 7.000  8.200   8.200   0.000  ok
      Bo        3000.001 m  1.051  (2) 0.150  (1) 7.000  8.201   8.200  -0.001  OVER
      Cy                 -      -          -          -      -  28.000       -  NO PATH
    """
  stderr = "splicesheet: the plan has 1 customer without a path, 1 customer over the limit, 1 stranded fiber\n"
  with_tool(() => {
    expect run_on("budgets", files_of(farm_and_mill))
      == CommandResult { exit_code: 1, stdout: "{printed}\n", stderr }
  })
}

test "a customer without a path is told where it breaks" with scenarios {
  printed = """
    Paths from the office
    =====================

    Cy, at Farm
      No path: A:2 (Blue/Orange) isn't spliced at Hub
    """
  stderr = "splicesheet: the plan has 1 customer without a path, 1 customer over the limit, 1 stranded fiber\n"
  with_tool(() => {
    expect run_on("paths --customer Cy", files_of(farm_and_mill))
      == CommandResult { exit_code: 1, stdout: "{printed}\n", stderr }
  })
}
