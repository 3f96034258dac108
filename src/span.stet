// A stretch of a log.
import ./kiln_log { Reading }

// The intervals start..end of a log, which lie between its readings start and end.
pub data Span { start: Size, end: Size } where start <= end

pub spec fn Span.has(self, interval: Int) -> Bool { @start <= interval < @end }

pub fn Span.is_empty(self) -> Bool { @start == @end }

// Its readings, with both of its ends.
pub fn Span.of(self, readings: [Reading]) -> [Reading] { readings[@start..@end + 1] }
