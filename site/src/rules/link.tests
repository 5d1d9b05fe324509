test "a link brings back exactly its throw" (couple: Couple, aim: Aim) {
  expect read_link_code(link_code(couple, aim)) == some((couple, aim))
}

test "a damaged link is refused" {
  code = each(
    "",
    "twins",
    "twins_1_2000_3",
    "triplets_0_2000",
    "twins_36001_2000",
    "twins_0_999",
    "twins_x_2000",
  )
  expect read_link_code(code) is none
}
