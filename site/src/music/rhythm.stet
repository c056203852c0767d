// Time is counted in ticks, and a tick is a sixteenth note.

pub const ticks_per_quarter = 4

pub table Length | ticks: Int | label: Str       | code: Str {
  sixteenth      | 1          | "sixteenth"      | "16"
  eighth         | 2          | "eighth"         | "8"
  dotted_eighth  | 3          | "dotted eighth"  | "8."
  quarter        | 4          | "quarter"        | "4"
  dotted_quarter | 6          | "dotted quarter" | "4."
  half           | 8          | "half"           | "2"
  dotted_half    | 12         | "dotted half"    | "2."
  whole          | 16         | "whole"          | "1"
}

pub table Meter | label: Str | bar: Int | beat: Int {
  two_four      | "2/4"      | 8        | 4
  three_four    | "3/4"      | 12       | 4
  four_four     | "4/4"      | 16       | 4
  six_eight     | "6/8"      | 12       | 6
}

pub type Place = downbeat | middle | beat | offbeat | between

// Where the bar lines fall. The pickup is the time before the first of them.
pub data Bars { meter: Meter = :four_four, pickup: Length? = none }

pub fn Bars.ticks_into_bar(self, tick: Int) -> Int {
  (tick - (@pickup?.ticks else 0)).floor_mod(@meter.bar)
}

// The first full bar is bar 1, and a pickup is in bar 0.
pub fn Bars.number_at(self, tick: Int) -> Int {
  first_line = (@pickup?.ticks else 0) % @meter.bar
  (tick - first_line).floor_div(@meter.bar) + 1
}

pub fn Bars.place_at(self, tick: Int) -> Place {
  offset = @ticks_into_bar(tick)
  if offset == 0 { return :downbeat }
  if @meter == :four_four and offset == @meter.bar / 2 { return :middle }
  if offset % @meter.beat == 0 { return :beat }
  if offset % 2 == 0 { :offbeat } else { :between }
}
