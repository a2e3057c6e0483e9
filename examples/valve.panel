# The cover of a sluice valve, repainted once and then forgotten.
panel 600 450 seed 4

seam 0 70 600 70
rivets 12 15 row 25 48 575 48
weld 372 72 372 450

flange 185 235 250
bolts 10 19 ring 185 235 196
flange 185 235 110
bolt 185 235 34

plate 486 165 176 92 "SLUICE" "No.7"
rivets 2 8 row 411 165 561 165
bolts 3 16 row 425 290 547 290

paint red-lead #b8502c
paint green #3c6b55
years 14 wet
years 4 mild

paint blue #6f9ba3
paint black #26282a on plates
paint white #e6e0cc on letters
years 12 mild
years 16 wet
years 4 stormy
