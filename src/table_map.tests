fn landing(across_mm: Int, depth_mm: Int) -> Flight {
  crossing = flight.Crossing { clearance: 70 * millimeter, hits_net: false }
  Flight { across: across_mm * millimeter, depth: depth_mm * millimeter, air_ms: 400, crossing }
}

test "the corners, the center line and balls that share a place" {
  corners = [landing(-762, 0), landing(762, 1370)]
  shared = List.filled(3, landing(0, 700)) + List.filled(10, landing(-400, 700))
  lines = draw(shared + corners).lines().map(line => Text(line))
  expect lines.size == 16
  expect lines[0] == "############### net ###############"
  expect lines[1] == " |o              :               |"
  expect lines[8] == " |       *       3               |"
  expect lines[14] == " |               :              o|"
  expect lines[15] == " +-------------------------------+"
}

test "a ball that misses the table leaves no mark" {
  expect draw([landing(763, 700), landing(0, 1371)]) == draw([])
}

test mark {
  1, true   => "o"
  2, false  => "2"
  9, false  => "9"
  10, false => "*"
}

test "the cells divide the table evenly" {
  // A row is 1370 / 14 = 97.9 mm deep, so the last one starts at 1272.1 mm.
  expect draw([landing(0, 1272)]).lines()[13].has('o')
  expect draw([landing(0, 1273)]).lines()[14].has('o')
}
