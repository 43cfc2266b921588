// The moment on show, and the stretch of the evening around it that the timeline covers.
import ./clock { Time, midnight, second }

pub const shortest_span = 2 * second

pub type Lens { pub readonly time: Time, pub readonly start: Time, pub readonly span: Time }
  // The moment is always on the timeline, and the timeline never leaves the evening.
  claim @span >= shortest_span and @start <= @time <= @start + @span <= midnight

// The nearest lens to one that shows `lead` milliseconds before its moment.
fn nearest(time: Int, span: Int, lead: Int) -> Lens {
  moment = clock.within_evening(time)
  length = span.clamp(shortest_span, midnight)
  Lens {
    time: moment,
    start: (moment - lead.clamp(0, length)).clamp(0, midnight - length),
    span: length,
  }
}

pub fn centred(time: Int, span: Int) -> Lens {
  claim result.time == time.clamp(0, midnight)

  nearest(time, span, span / 2)
}

// Moves the moment. The timeline stays still unless the moment pushes one of its ends.
pub fn Lens.scrubbed_to(self, time: Int) -> Lens {
  claim result.time == time.clamp(0, midnight) and result.span == @span

  nearest(time, @span, time - @start)
}

// Moves the moment on. Once it has passed the middle, the timeline scrolls along with it.
pub fn Lens.played_for(self, elapsed: Int) -> Lens {
  claim result.time == max(0, min(@time + elapsed, midnight)) and result.span == @span

  lead = @time - @start
  nearest(@time + elapsed, @span, max(lead, min(lead + elapsed, @span / 2)))
}

// Zooms about the moment, which keeps its place on the screen.
pub fn Lens.zoomed_to(self, span: Int) -> Lens {
  claim result.time == @time and result.span == span.clamp(shortest_span, midnight)

  length = span.clamp(shortest_span, midnight)
  nearest(@time, length, (@time - @start) * length / @span)
}

// How far the picture has closed in on one drop, from 0 to 1. That takes the last of the zoom.
pub fn closeness(span: Time) -> F64 {
  (1.0 - (F64(span) / F64(shortest_span)).ln() / 6.0.ln()).clamp(0.0, 1.0)
}
