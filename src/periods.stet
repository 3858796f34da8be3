// Turns a frequency into a period. The first is in Hz, and the second in whole milliseconds.

pub type Rounding = nearest | down | up

pub fn ms_of(frequency: F64, rounding: Rounding = :nearest) -> Int {
  ms = 1000.0 / frequency
  whole_ms = match rounding {
    :nearest => ms.round()
    :down => ms.floor()
    :up => ms.ceil()
  }

  whole_ms.to_int() else panic("a frequency is well above zero")
}

expect ms_of(0.07) == 14_286 and ms_of(0.07, :down) == 14_285
expect ms_of(0.09) == 11_111 and ms_of(0.09, :up) == 11_112
