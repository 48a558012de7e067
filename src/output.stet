// Lines that may have a whole table in them. The largest listing or set is megabytes of text, which
// a full server has no room for, so it's written out a piece at a time as it's sent.
import ./grid { Grid }
import ./words

// When memory is nearly full, the runtime stops a connection that grows beyond 64 KB.
const piece_size = 16 << 10

// The grid comes after `start`, and is shared with the store.
pub data Line { start: Text, grid: Frozen<Grid>? = none }

// Passes each piece of the text to `send`, along with whether it's the last.
pub fn write<E>(lines: [Line], send: fn(Str, Bool) fails E) fails E {
  var piece = ""
  for line in lines {
    add(edit piece, line.start, send)
    if line.grid is some(grid) { words.write_grid(grid, part => add(edit piece, part, send)) }
    add(edit piece, "\n", send)
  }

  send(piece, true)
}

fn add<E>(edit piece: Text, part: Str, send: fn(Str, Bool) fails E) fails E {
  if piece.size + part.size > piece_size {
    send(piece, false)
    piece.clear()
  }

  piece.add(part)
}
