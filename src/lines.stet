// Splits a bridge's output into lines. One line can span two requests, which may have different
// limits, so a streams.LineReader wouldn't do.

pub type Line = whole(List<u8>) | too_long

// The line that a bridge is partway through. Nothing is kept of one that's too long.
pub type LineBuffer { kept: List<u8>, is_too_long: Bool }
  // Whatever a bridge writes, and whenever, no more than this of it is held.
  claim @kept.size <= 64 << 20

pub fn LineBuffer.new() -> LineBuffer { LineBuffer { kept: [], is_too_long: false } }

// Adds a piece of the line, and returns the line if that ends it. Each piece of a line that has
// passed `max_bytes` returns :too_long, up to and including its line break.
pub fn LineBuffer.add(edit self, piece: [u8], max_bytes: Size) -> Line? {
  proved require max_bytes <= 64 << 20

  // A line is too long from the piece that takes it past the limit, and any other comes out whole.
  claim (result is some(:too_long))
    == (old @is_too_long or (old @kept).size + piece.size > max_bytes)
  claim @is_too_long == (result is some(:too_long) and not piece.ends_with("\n"))
  claim match result {
    some(:too_long) => @kept.is_empty()
    some(:whole(line)) => piece.ends_with("\n") and line == old @kept + piece and @kept.is_empty()
    none => not piece.ends_with("\n") and @kept == old @kept + piece
  }

  ends_line = piece.ends_with("\n")
  if @is_too_long or @kept.size + piece.size > max_bytes {
    @kept = []
    @is_too_long = not ends_line
    return :too_long
  }

  @kept.extend(piece)
  if ends_line { :whole(replace(edit @kept, [])) } else { none }
}
