// Each case is a total, and the number of rounds that it's from.
test figure_text {
  0, 84   => "0"
  1, 84   => "<0.1"
  1, 21   => "<0.1"
  1, 20   => "0.1"
  1, 19   => "0.1"
  18, 2   => "9"
  99, 10  => "9.9"
  100, 10 => "10"
  101, 10 => "10"
  32, 3   => "11"
}

// Twelve weeks give an hour up to 84 rounds.
test "an average reads as zero only if it's zero, and is otherwise as close as it looks" {
  for rounds in 1..=84 {
    for total in 0..=11 * rounds {
      (shown, exact) = (figure_text(total, rounds), F64(total) / F64(rounds))
      if shown.to_float() is some(number) {
        expect (number == 0.0) == (total == 0)
        expect (number - exact).abs() <= if exact < 10.0 { 0.050001 } else { 0.5 }
      } else {
        expect shown == "<0.1" and 0.0 < exact < 0.05
      }
    }
  }
}
