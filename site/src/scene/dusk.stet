// The light through the evening. Times here are minutes since seven.

pub data Shade { red: Int, green: Int, blue: Int }

// A colour, as 0xRRGGBB, and the minute at which it's reached.
type Stop = (Int, Int)

const zenith_stops: List<Stop> = [
  (0, 0xa8dcf5), (70, 0xa5cdf0), (115, 0xb7a2dc), (145, 0x7468bd), (185, 0x3a3f8f), (240, 0x1c2150),
]

const horizon_stops: List<Stop> = [
  (0, 0xe8f6f5), (60, 0xffe6a6), (110, 0xffb060), (140, 0xf5808c), (180, 0x8c63b3), (240, 0x343c80),
]

const rooftop_stops: List<Stop> = [(0, 0xaac7c0), (110, 0xb5849f), (160, 0x544485), (240, 0x151838)]

pub fn zenith(minutes: Int) -> Shade { blend(zenith_stops, minutes) }
pub fn horizon(minutes: Int) -> Shade { blend(horizon_stops, minutes) }
pub fn rooftops(minutes: Int) -> Shade { blend(rooftop_stops, minutes) }

fn blend(stops: [Stop], minutes: Int) -> Shade {
  (from, before) = stops.last_where(stop => stop.0 <= minutes) else stops[0]
  (to, after) = stops.first_where(stop => stop.0 > minutes) else (minutes + 1, before)
  share = ramp(minutes, from, to)
  Shade {
    red: mix(before >> 16, after >> 16, share),
    green: mix(before >> 8, after >> 8, share),
    blue: mix(before, after, share),
  }
}

// Mixes the low bytes of two numbers.
fn mix(one: Int, other: Int, share: F64) -> Int {
  (F64(one & 255) * (1.0 - share) + F64(other & 255) * share).round().to_int_clamped(0, 255)
}

// Rises from 0 to 1 between two times.
pub fn ramp(minutes: Int, from: Int, to: Int) -> F64 {
  (F64(minutes - from) / F64(to - from)).clamp(0.0, 1.0)
}

expect horizon(85) == Shade { red: 255, green: 203, blue: 131 }
expect zenith(300) == Shade { red: 0x1c, green: 0x21, blue: 0x50 }
