expect (shoe_radius + pipe_radius).is_near(5.0, 0.001)

test "a pipe springs back by one, two or three degrees" {
  pulls: List<Pull> = [0, 1, 31, 35, 36, 47, 70, 71, 93, 100]
  expect pulls.map(after_springback) == [0, 0, 30, 34, 34, 45, 68, 68, 90, 97]
}

test "a curve starts at the arrow and grows away from the hook" {
  toward_red = Bend { mark: 20 * 16, pull: 93 }
  expect (toward_red.start(), toward_red.end()) == (200_000, 272_990)
  toward_far = Bend { ..toward_red, lineup: Lineup { hook: :far } }
  expect (toward_far.start(), toward_far.end()) == (127_010, 200_000)
}

test "the star starts a 90 one take-up before the mark" {
  bend = Bend { mark: 20 * 16, lineup: Lineup { symbol: :star, hook: :far }, pull: 93 }
  expect bend.start() == 150_000
}

test "the notch centers a 45 on the mark" (hook: End) {
  bend = Bend { mark: 20 * 16, lineup: Lineup { symbol: :notch, hook }, pull: 47 }
  expect (bend.start() + bend.end() - 400_000).abs() <= 1
}
