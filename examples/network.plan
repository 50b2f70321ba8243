# A feeder with 12 fibers to a tube meets a distribution cable with 6.
colors TIA Blue Orange Green Brown Slate White Red Black Yellow Violet Rose Aqua
defaults attenuation 0.35dB/km splice-loss 0.1dB limit 28dB

office CO
closure Oak
closure Elm
premises "12 Elm St"
premises Clinic

cable F1 from CO to Oak length 4.2km fibers 24 per-tube 12 colors TIA
cable D1 from Oak to Elm length 850m fibers 12 per-tube 6 colors TIA
cable Drop1 from Elm to "12 Elm St" length 60m fibers 2 per-tube 2 colors TIA
cable Drop2 from Elm to Clinic length 120m fibers 2 per-tube 2 colors TIA
splitter S1 at Elm outputs 8 loss 10.5dB

splice F1:11-14 to D1:4-7 at Oak
splice D1:Blue/Brown to S1:in at Elm
splice S1:1-2 to Drop1:1-2 at Elm
splice D1:7 to Drop2:1 at Elm loss 0.05dB

spare F1:1-10,15-24
spare D1:1-3,8-12
spare Drop2:2
