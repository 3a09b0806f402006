import ./geometry/drawing { rectangle }

fn square(x: Int, y: Int, story: Int = 0) -> Opening {
  Opening { name: "Hatch", story, outline: rectangle(x, y, 10, 10) }
}

test "openings that touch or overlap are one hole, whose shared area counts once" {
  (other, area) =
    each((square(10, 0), 200), (square(10, 10), 200), (square(5, 0), 150), (square(0, 0), 100))
  openings: List<Opening> = [square(0, 0), other]
  expect pieces_of_large_holes(openings, area) == openings
  expect pieces_of_large_holes(openings, area + 1).is_empty()
}

test "openings with floor between them, or on different stories, are separate holes" {
  other = each(square(11, 0), square(11, 11), square(10, 0, story: 1))
  expect pieces_of_large_holes([square(0, 0), other], 101).is_empty()
}

test "a hole's pieces may be joined only through others, which are listed later" {
  treads = [0, 40, 20, 30, 10].map(x => square(x, 0))
  expect pieces_of_large_holes([square(0, 50)] + treads, 500) == treads
}
