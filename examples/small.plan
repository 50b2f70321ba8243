colors Std Blue Orange Green Brown
defaults attenuation 0.35dB/km splice-loss 0.1dB limit 28dB
office CO
closure Oak
premises Farm
cable F1 from CO to Oak length 2km fibers 4 per-tube 4 colors Std
cable D1 from Oak to Farm length 400m fibers 4 per-tube 2 colors Std
splitter S1 at Oak outputs 2 loss 3.5dB
splice F1:1 to S1:in at Oak
splice S1:1-2 to D1:3-4 at Oak
customer Ann on D1:3 at Farm
customer Bo on D1:4 at Farm
spare F1:2-4
spare D1:1-2
