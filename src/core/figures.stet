// Round figures, which have at most two significant digits. Moving the decimal point doesn't change
// those, so these work for dollars and for hundredths of an acre.

pub type Figure = Int where it >= 0

// Whether a figure is one or two digits, followed by any number of zeros.
pub spec fn is_round(figure: Int) -> Bool {
  figure < 100 or (figure % 10 == 0 and is_round(figure / 10))
}

// Whether `reached` is the first round figure from `start`, going up or else down.
pub spec fn is_first_round(reached: Int, start: Int, goes_up: Bool) -> Bool {
  is_round(reached)
    and if goes_up {
      start <= reached and every between in start..reached { not is_round(between) }
    } else {
      reached <= start and every between in reached + 1..=start { not is_round(between) }
    }
}

// Returns the greatest round figure that's at most this one.
pub fn round_down(figure: Figure) -> Figure {
  claim is_first_round(result, figure, goes_up: false)
  claim terminates
  decreases figure

  // allow(deep-input): each call takes off a digit
  if figure < 100 { figure } else { 10 * round_down(figure / 10) }
}

// Returns the least round figure that's at least this one.
pub fn round_up(figure: Figure) -> Figure {
  claim is_first_round(result, figure, goes_up: true)
  claim terminates
  decreases figure

  // allow(deep-input): each call takes off a digit
  if figure < 100 { figure } else { 10 * round_up(figure.ceil_div(10)) }
}
