test "three-four and six-eight divide the same bar differently" {
  eighths = [0, 2, 4, 6, 8, 10]
  waltz = eighths.map(tick => Bars { meter: :three_four }.place_at(tick))
  jig = eighths.map(tick => Bars { meter: :six_eight }.place_at(tick))
  expect waltz == [:downbeat, :offbeat, :beat, :offbeat, :beat, :offbeat]
  expect jig == [:downbeat, :offbeat, :offbeat, :beat, :offbeat, :offbeat]
}

test "a pickup moves the bar lines" {
  bars = Bars { pickup: :quarter }
  expect [0, 3, 4, 12].map(tick => bars.place_at(tick)) == [:beat, :between, :downbeat, :middle]
  expect [0, 4, 19, 20].map(tick => bars.number_at(tick)) == [0, 1, 1, 2]
}
