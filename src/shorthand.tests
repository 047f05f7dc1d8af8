// Short ways for tests to write their inputs.
import ./interval { Interval }
import ./number { Number }
import ./readings { Readings }

pub fn between(low: Str, high: Str) -> Interval { Interval(Number(low), Number(high)) }

// Reads a text such as "x 0 1, y 2.5 3", which gives each quantity's ends.
pub fn measured(text: Str) -> Readings {
  var readings = Readings()
  for reading in text.split(',') {
    [quantity, low, high] = reading.words().list() else panic("a reading has three words")
    readings.add(quantity, between(low, high))
  }

  readings
}
