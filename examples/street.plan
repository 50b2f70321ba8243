# A street cable that runs past two closures, each of which cuts one of its fibers.
colors TIA Blue Orange Green Brown Slate White Red Black Yellow Violet Rose Aqua
defaults attenuation 0.35dB/km splice-loss 0.1dB limit 28dB
office CO
closure Hub
closure Ash
closure Birch
closure End
premises Mill
cable F1 from CO to Hub length 4km fibers 12 per-tube 12 colors TIA
cable D1 from Hub to End length 1km fibers 8 per-tube 4 colors TIA
cable R1 from Birch to Mill length 60m fibers 2 per-tube 2 colors TIA
opening D1 at Birch distance 0.7km
opening D1 at Ash distance 250m
splitter S1 at Ash outputs 4 loss 7.2dB
splice F1:1-6 to D1:1-6 at Hub
splice D1:2 to S1:in at Ash
splice D1:Orange/Blue to R1:1 at Birch
customer Ann on S1:1 at Ash
customer Mill on R1:1 at Mill
customer Eve on D1:1 at End
spare F1:7-12
spare D1:7-8
spare R1:2
