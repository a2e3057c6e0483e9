# A close view of a ship's hatch.
panel 280 220 detail 4 seed 3

plate 140 85 220 120
bolts 4 13 row 52 45 228 45
bolts 4 13 row 52 126 228 126
plate 140 85 104 40 "KEEP SHUT"
weld 0 190 280 182

paint primer #77473a
paint grey #7d868c
years 9 stormy
paint yellow #d6a42c
paint black #222222 on letters
years 41 mild
