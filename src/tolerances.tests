// Checks what a tolerance decides, and that it changes nothing else.
import ./departures { Departure }
import ./fixtures { merino_job }
import ./slopes { Slope }

test "a bowed sleeve that's too steep for its forbidden rows is knitted within a tolerance" {
  bowed = merino_job([(0, 100), (100, 121.5), (120, 125.68), (400, 180)], [(41, 52)])
  expect plan(bowed) fails :too_steep(_)
  expect plan(bowed, 5) fails :out_of_tolerance(Departure { mm: 5.17, .. })

  planned = plan(bowed, 6)
  expect (planned.rows, planned.cast_on, planned.final_stitches) == (160, 30, 54)
  expect planned.departure.mm == 5.17
}

test "a tolerance limits what a straight sleeve may make up for" {
  sleeve = merino_job([(0, 100), (400, 200)], [(1, 80)])
  expect plan(sleeve).departure.mm == 51.25
  expect plan(sleeve, 10) fails :out_of_tolerance(Departure { mm: 51.25, from_row: 1, to_row: 82 })
}

test "no tolerance helps if the permitted rows can't reach the final count" {
  sleeve = merino_job([(0, 100), (400, 200)], [(1, 120)])
  expect plan(sleeve, 10_000) fails :too_steep(Slope { needed: 30, possible: 20, .. })
}

test "a flare inside a cuff is too steep, or with a tolerance too far off" {
  flared = merino_job([(0, 100), (50, 130), (400, 140)], [(1, 20)])
  expect plan(flared) fails :too_steep(_)
  expect plan(flared, 10) fails :out_of_tolerance(Departure { mm: 30.15, .. })
}

test "no tolerance flattens a slope that's too steep for the machine" {
  steep = merino_job([(0, 100), (20, 130), (400, 140)])
  expect plan(steep, 100) fails :too_steep(Slope { needed: 9, possible: 4, .. })

  // The numbers still count the forbidden rows, as they do without a tolerance.
  cuffed = merino_job([(0, 100), (20, 130), (400, 140)], [(1, 4)])
  expect plan(cuffed, 100) fails :too_steep(Slope { needed: 9, possible: 2, .. })
}
