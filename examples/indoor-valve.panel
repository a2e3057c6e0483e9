# A valve in a pump house, where no rain falls. Its flange leaks, and is never mended.
panel 400 600 seed 3

seam 0 40 400 40
rivets 8 13 row 25 21 375 21

flange 160 160 190
bolts 8 16 ring 160 160 146
flange 160 160 84
bolt 160 160 28

plate 328 120 108 64 "FEED" "No.3"
bolts 3 14 row 40 400 300 400

paint red-lead #b8502c
paint green #5f8572
years 10 dry
paint cream #dcd5bd
paint black #26282a on plates
paint white #e6e0cc on letters
years 2 dry

# A fitter scraped the joint to look for the leak, and left it bare.
scrape on patch 163 263 44 18
scrape on patch 124 255 16 16
leak gasket 162 255 60 drip
leak stud 124 247 16 drip
years 20 dry
