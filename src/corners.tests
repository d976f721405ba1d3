import ./fixtures { line, merino_job, square_job }
import ./swatch { Length }

fn corner_heights(points: [(Length, Length)]) -> List<Length> {
  var heights = List<Length>()
  for at, joint in joints_of(square_job(points)) {
    if joint.is_corner { heights.push(points[at].0) }
  }

  heights
}

test "points along a line aren't corners, even if they were rounded" {
  for count in 2..=200 {
    expect corner_heights(line((0, 100), (400, 180), count)) == [0, 400]
  }

  expect corner_heights(line((0, 100), (400, 101), 1000)) == [0, 400]
  expect corner_heights(line((0, 900), (30.01, 7), 1000)) == [0, 30.01]
}

test "a point that's more than a hundredth off the line is a corner" {
  expect corner_heights([(0, 50), (10, 50.01), (20, 50)]) == [0, 20]
  expect corner_heights([(0, 50), (10, 50.02), (20, 50)]) == [0, 10, 20]
  expect corner_heights([(0, 50), (10, 60.02), (20, 70)]) == [0, 20]
  expect corner_heights([(0, 50), (10, 60.03), (20, 70)]) == [0, 10, 20]
}

test "a slight bend stays where it is, however many points lead away from it" {
  expect corner_heights([(0, 50)] + line((200, 50), (400, 51), 101)) == [0, 200, 400]
}

test "a curve has corners, though each point is in line with its neighbours to a hundredth" {
  curve = List.filled_by(1000, i => (Length.units(10 * i), Length.units(5000 + i * i / 400)))
  expect corner_heights(curve).size > 10
}

test "a level step and a thin spike have corners" {
  expect corner_heights([(0, 50), (10, 50), (10, 47), (20, 47)]) == [0, 10, 10, 20]
  expect corner_heights([(0, 50), (0.01, 70), (0.01, 60)]) == [0, 0.01, 0.01]
}

test "a point that's given twice is one corner at most" {
  expect corner_heights([(0, 50), (5, 50), (10, 50), (10, 50), (20, 55)]) == [0, 10, 20]
  expect corner_heights([(0, 50), (10, 55), (10, 55), (20, 60)]) == [0, 20]
}

test "a cast-off cuts a straight line into parts, whose ends are corners" {
  joints = joints_of(merino_job("0,200 10,190 20,180 30,170* 40,160* 50,150 60,140"))
  expect joints.map(joint => joint.is_corner) == [true, false, true, true, true, false, true]
  expect joints.map(joint => joint.part_start) == [0, 0, 0, 3, 4, 4, 4]
}
