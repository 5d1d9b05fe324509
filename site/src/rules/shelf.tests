import ./aim { Aim }

test "a new volley is told last, whatever order storage gives the others in" {
  dots = [0, 1, 2].map(angle => Dot.thrown(:twins, Aim { angle, speed: 19_000 }))
  var shelf = Shelf()
  shelf["later"] = Volley { thrower: :survey, number: 9, dots: [dots[1]] }
  shelf["earlier"] = Volley { thrower: :player, number: 4, dots: [dots[0]] }
  shelf["new"] = next_volley(shelf, :player, [dots[2]])
  expect told_volleys(shelf, none).flat_map(volley => volley.dots) == dots
  expect told_volleys(shelf, "new").flat_map(volley => volley.dots) == dots[..2]
  expect dot_under(shelf, "new") == dots[2] and dot_under(shelf, none) is none
}
