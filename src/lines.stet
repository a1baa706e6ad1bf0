// Splits a bridge's output into lines. One line can span two requests, which may have different
// limits, so a streams.LineReader wouldn't do.

pub type Line = whole(List<u8>) | too_long

// The line that a bridge is partway through. Nothing is kept of one that's too long.
pub type LineBuffer { kept: List<u8>, is_too_long: Bool }

pub fn LineBuffer.new() -> LineBuffer { LineBuffer { kept: [], is_too_long: false } }

// Adds a piece of the line, and returns the line if that ends it. Each piece of a line that has
// passed `max_bytes` returns :too_long, up to and including its line break.
pub fn LineBuffer.add(edit self, piece: [u8], max_bytes: Size) -> Line? {
  ends_line = piece.ends_with("\n")
  if @is_too_long or @kept.size + piece.size > max_bytes {
    @kept = []
    @is_too_long = not ends_line
    return :too_long
  }

  @kept.extend(piece)
  if ends_line { :whole(replace(edit @kept, [])) } else { none }
}
