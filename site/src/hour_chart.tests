// Each case is a total, and the number of rounds that it's from.
test figure_text {
  0, 84   => "0"
  1, 84   => "<0.1"
  1, 21   => "<0.1"
  1, 20   => "0.1"
  1, 19   => "0.1"
  18, 2   => "9"
  99, 10  => "9.9"
  100, 10 => "10"
  101, 10 => "10"
  32, 3   => "11"
}
