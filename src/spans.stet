// Stretches of an episode, such as its silences and its cuts.

// The frames from `start` up to `end`, which isn't included.
pub data Span { start: Size, end: Size } where start < end

pub fn Span.size(self) -> Size { @end - @start }

// Whether the spans are in order, don't overlap, and all end by `limit`.
pub spec fn are_in_order(spans: [Span], limit: Int) -> Bool {
  (every span in spans { span.end <= limit }) and every later in 0..spans.size {
    every earlier in 0..later { spans[earlier].end <= spans[later].start }
  }
}

pub spec fn covers(spans: [Span], at: Int) -> Bool {
  any span in spans { span.start <= at < span.end }
}
