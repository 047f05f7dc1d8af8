// Short ways for tests to write their inputs.
import ./interval { Interval }
import ./number { Number }

pub fn between(low: Str, high: Str) -> Interval { Interval(Number(low), Number(high)) }
