fn shown(part: Int, whole: Int) -> Text { percent_text(percent(part, whole)) }

// Twelve weeks have up to 2,016 rounds.
test shown {
  0, 2016    => "0%"
  1, 2016    => "<1%"
  1, 201     => "<1%"
  1, 200     => "1%"
  2, 3       => "67%"
  198, 199   => "99%"
  199, 200   => ">99%"
  2015, 2016 => ">99%"
  2016, 2016 => "100%"
}
