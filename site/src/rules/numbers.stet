// Turns a measurement into a whole number.

pub fn rounded(number: F64) -> Int {
  number.round().to_int() else panic("it isn't a finite number")
}
