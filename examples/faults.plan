# Add this to the other two files to see each kind of problem.
premises Mill
cable Drop3 from Elm to Mill length 300m fibers 4 per-tube 2 colors TIA

# Nobody spliced D1:8 at Oak, where it's still declared spare.
customer Mill on Drop3:1 at Mill
splice D1:8 to Drop3:1 at Elm

customer Kiosk on S1:8 at Elm limit 12dB
splice D1:5 to D1:6 at Elm
