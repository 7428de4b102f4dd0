// The words from start up to, but not including, end.
pub data Span { start: Size, end: Size } where start <= end

pub fn Span.size(self) -> Size { @end - @start }

pub fn Span.is_empty(self) -> Bool { @start == @end }

pub table Direction | step: Int {
  forward           | 1
  backward          | -1
}

pub fn Direction.opposite(self) -> Direction {
  if self == :forward { :backward } else { :forward }
}
