import ./reading { read_description }

fn is_stale(name: Text) -> Bool {
  description = read_description("""
    panel 9 9
    paint red #ff0000
    years 10 dry
    paint top-coat-2 #0000ff
    leak top-coat-2 4 4 2 weep
    years 1000 dry
    """)
  stale_masks([name], description, [9, 10, 1000]) == [name]
}

test is_stale {
  "age-009-coat-1-red.ppm"        => false
  "age-010-coat-2-top-coat-2.ppm" => false
  "age-009-coat-2-top-coat-2.ppm" => true  // That coat isn't on yet.
  "age-010-coat-2-red.ppm"        => true
  "age-010-coat-1-Red.ppm"        => true
  "age-010-coat-my sketch.ppm"    => true
  "age-010-coat-.ppm"             => true
  "age-1000-coat-1-blue.ppm"      => true
  "age-100-coat-1-blue.ppm"       => false
  "age-10-coat-1-blue.ppm"        => false
  "age-010-coat-1-blue.ppm.bak"   => false
  "age-010-coats.ppm"             => false
  "age-010-old-coat-1-blue.ppm"   => false
  "old-age-010-coat-1-blue.ppm"   => false
  "age-010-leak-1-top-coat-2.ppm" => false
  "age-009-leak-1-top-coat-2.ppm" => true  // That leak hasn't begun.
  "age-010-leak-2-top-coat-2.ppm" => true
  "age-010-leak-1-gland.ppm"      => true
  "age-010-coat-1-a-leak-b.ppm"   => true
  "age-011-leak-1-gland.ppm"      => false
  "age-010-leak-1-gland.png"      => false
  "age-010-leaks.ppm"             => false
}
