import ./aim { Aim }

test "a new volley is listed last, whatever order storage gives the others in" {
  dots = [0, 1, 2].map(angle => Dot.thrown(:twins, Aim { angle, speed: 19_000 }))
  var shelf = Shelf()
  shelf["later"] = Volley { thrower: :survey, number: 9, dots: [dots[1]] }
  shelf["earlier"] = Volley { thrower: :player, number: 4, dots: [dots[0]] }
  shelf["new"] = next_volley(shelf, :player, [dots[2]], Clock.now())
  expect all_but_dancing(shelf, none).flat_map(volley => volley.dots) == dots
  expect all_but_dancing(shelf, "new").flat_map(volley => volley.dots) == dots[..2]
  expect dancing_dot(shelf, "new") == dots[2] and dancing_dot(shelf, none) is none
}

// A tab knows none of the shelf as it opens, and may not have heard of another tab's last volleys.
test "volleys are listed in the order that they were made, however little of the shelf each knew" (
  unheard_counts: List<u8>,
) {
  var shelf = Shelf(), made = List<Dot>()
  for i, unheard in unheard_counts {
    var known = copy shelf
    known.retain((key, _) => (key.to_int() else panic("a number")) < i - Int(unheard))
    made.push(Dot.thrown(:twins, Aim { angle: 36_000 - i, speed: 19_000 }))
    shelf["{i}"] = next_volley(known, :player, [made[i]], Clock.now() + 1ms * i)
  }

  expect all_but_dancing(shelf, none).flat_map(volley => volley.dots) == made
}
