// Reports on a borderline heat of steel, with its figures rounded.
import grading { Grade, Interval, Limit, Number, Readings, Scale, Sum }

const places = 3

fn main() {
  equivalent = Sum.of("C").plus("Mn", Number("1/6"))
  weldable = Grade { name: "weldable", limits: [Limit(equivalent, :at_most, Number("0.405"))] }

  var readings = Readings()
  readings.add("C", Interval.around(Number("0.17"), Number("0.01")))
  readings.add("Mn", Interval.around(Number("1.34"), Number("0.04")))
  Console.print("carbon equivalent: {equivalent.range(readings).center().rounded_text(places)}")

  assessment = Scale([weldable]).assess(readings)
  for borderline in assessment.borderline() {
    Console.print(borderline.rounded_text(places))
    Console.print("  the sum needs an uncertainty {borderline.needed.rounded_text(places)}")
    for quantity, needed in borderline.needed_alone {
      Console.print("  {quantity} alone needs an uncertainty {needed.rounded_text(places)}")
    }
  }

  if assessment.factor_to_settle() is some(factor) {
    Console.print("or multiply every uncertainty by {factor.rounded_text(places)}")
  }
}
