// The days that the scenes use, and the server's clock. A scene starts on Monday 2027-03-01, just
// after 09:00 UTC.
import time { Date }
import server/scenarios

pub fn march(day: Int) -> Date { Date.of(2027, 3, day) else panic("that's a day of March") }

pub const tuesday = march(2)
pub const wednesday = march(3)
pub const thursday = march(4)
pub const friday = march(5)

pub fn on_tuesday(hh_mm_ss: Str) -> Moment {
  time.parse("2027-03-02T{hh_mm_ss}Z") else panic("that's a time")
}

// Stops the server's clock at this time. It only moves by whole milliseconds, which is all that a
// change sees of it.
pub fn set_clock(to: Moment) {
  server = scenarios.main_host()
  server.set_clock_speed(0)
  server.move_clock(to - server.run_function(() => Clock.now()).round_down(1ms))
}

pub fn at(hh_mm_ss: Str) { set_clock(on_tuesday(hh_mm_ss)) }
