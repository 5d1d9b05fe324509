test "a link brings back exactly its throw" (couple: Couple, aim: Aim) {
  expect read_link_code(link_code(couple, aim)) == some((couple, aim))
}

test "a damaged link is refused" {
  code = each(
    "",
    "twins",
    "twins_1_2000_3",
    "triplets_0_2000",
    "twins_36001_2000",
    "twins_0_999",
    "twins_x_2000",
  )
  expect read_link_code(code) is none
}

test "a link brings back exactly its ghost, unless that's at its own aim" (aim: Aim, ghost: Aim) {
  expect read_ghost_code(aim, ghost_code(aim, ghost))
    == if ghost == aim { :absent } else { :at(ghost) }
  expect ghost_code(aim, aim) is none
}

const linked = Aim { angle: 3000, speed: 3000 }

expect read_ghost_code(linked, "-36000_1000") == :at(Aim { angle: -36_000, speed: 1000 })
expect read_ghost_code(linked, "36000_19000") == :at(Aim { angle: 36_000, speed: 19_000 })
expect read_ghost_code(linked, each("3000_3000", "03000_+3000")) == :absent

test "a damaged ghost is refused" {
  code = each(
    "",
    "_",
    "0_",
    "-36001_2000",
    "0_19001",
    "18.5_2.4",
    "twins_0_2000",
    "99999999999999999999_2000",
  )
  expect read_ghost_code(linked, code) == :unreadable
}
