// Short ways for the library's tests to write their values.
import ./depths { Depth, Interval }
import ./numbers { Number }

pub fn number(text: Str) -> Number { Number.read(text) else panic("the test's number is valid") }
pub fn interval(top: Depth, bottom: Depth) -> Interval { Interval { top, bottom } }
