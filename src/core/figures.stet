// Round figures, which have at most two significant digits. Moving the decimal point doesn't change
// those, so these work for dollars and for hundredths of an acre.

pub type Figure = Int where it >= 0

// Whether a figure is one or two digits, followed by any number of zeros.
pub spec fn is_round(figure: Int) -> Bool {
  figure < 100 or (figure % 10 == 0 and is_round(figure / 10))
}

// Returns the greatest round figure that's at most this one.
pub fn round_down(figure: Figure) -> Figure {
  claim result <= figure and is_round(result)
  claim every other: Int {
    if other <= figure and is_round(other) { other <= result }
  }

  if figure < 100 { figure } else { 10 * round_down(figure / 10) }
}

// Returns the least round figure that's at least this one.
pub fn round_up(figure: Figure) -> Figure {
  claim result >= figure and is_round(result)
  claim every other: Int {
    if other >= figure and is_round(other) { other >= result }
  }

  if figure < 100 { figure } else { 10 * round_up(figure.ceil_div(10)) }
}
