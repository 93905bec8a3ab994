test round_down {
  0               => 0
  37              => 37
  1_459           => 1_400
  520_000         => 520_000
  999_999         => 990_000
  999_999_999_999 => 990_000_000_000
}

test round_up {
  0                 => 0
  101               => 110
  9_901             => 10_000
  512_500           => 520_000
  1_900_000         => 1_900_000
  999_999_999_999   => 1_000_000_000_000
  1_000_000_000_000 => 1_000_000_000_000
}

fn looks_round(figure: Int) -> Bool { "{figure}".trim_chars("0").size <= 2 }

test "rounding stops at the first figure that's written with two significant digits or fewer" {
  for figure in 0..=2_000 {
    var below = figure, above = figure
    while not looks_round(below) { below -= 1 }
    while not looks_round(above) { above += 1 }
    expect round_down(figure) == below and round_up(figure) == above
  }
}
