import ./helpers { Run, film_of }

test "nothing is granted to someone who saw nothing" {
  wish = each(Wish.tall(:heron, 1), Wish.alternating, Wish.together)
  expect wish.granted_at([]) is none
  expect wish.granted_at(film_of([(50, 0, 0)])) is none
}

test "a tall plume has to reach the height, from the geyser that was asked for" {
  seen = film_of([(3, 39, 50), (1, 40, 0)])
  expect Wish.tall(:heron, 40).granted_at(seen) == 3
  expect Wish.tall(:heron, 41).granted_at(seen) is none
  expect Wish.tall(:wren, 41).granted_at(seen) == 0
}

test "both together takes three unbroken minutes" {
  expect Wish.together.granted_at(film_of([(5, 30, 0), (15, 30, 18)])) == 19
  expect Wish.together.granted_at(film_of([(14, 30, 18), (1, 30, 0), (14, 30, 18)])) is none
}

test "an alternating pair is one and then the other, in either order" {
  expect Wish.alternating.granted_at(film_of([(15, 30, 0), (15, 0, 18)])) == 29
  expect Wish.alternating.granted_at(film_of([(20, 0, 18), (40, 0, 0), (20, 30, 0)])) == 74
}

test "an overlap, a glimpse or one geyser twice isn't an alternating pair" {
  runs: List<Run> = each(
    [(20, 30, 0), (1, 30, 18), (20, 0, 18)],
    [(14, 30, 0), (20, 0, 18)],
    [(20, 30, 0), (14, 0, 18)],
    [(20, 0, 18), (20, 0, 0), (20, 0, 18)],
  )
  expect Wish.alternating.granted_at(film_of(runs)) is none
}

test "a clean pair after an overlap still counts" {
  expect Wish.alternating.granted_at(film_of([(20, 30, 18), (15, 30, 0), (15, 0, 18)])) == 49
}
