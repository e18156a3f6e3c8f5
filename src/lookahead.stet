// Asks for a file's bytes to be fetched from memory some way ahead of a reader that goes through it
// in order. It never changes an answer.
//
// A processor fetches ahead only within a page, so one core reads about 40% faster from eight pages
// at once than from one. The file is therefore cut into windows of eight pages, and a window is
// fetched a line from each page in turn.

import ./format { Count }

const line_size = 64
const page_size = 4096
const pages = 8
const window_size = pages * page_size

// A window's first page isn't whole until the window is, so this has to be more than a window.
const distance = window_size + 2 * page_size

// The windows before `fetched` have been asked for, and that share of the one that it's in.
pub type Lookahead { fetched: Size }

// Starts at the next window, so that a small file costs nothing.
pub fn Lookahead.new(start: Count) -> Lookahead {
  Lookahead { fetched: start.round_up(window_size) }
}

// Call it often, since a processor stalls if it's asked for many lines at once.
pub inline fn Lookahead.keep_ahead_of(edit self, file: [u8], reader_at: Count) {
  end = min(reader_at + distance, file.size)

  // The reader may have jumped over a long record.
  var fetched: Size = max(@fetched, reader_at / window_size * window_size)
  while fetched < end {
    first = fetched / window_size * window_size + fetched % window_size / pages
    for page in 0..pages { file.prefetch(first + page * page_size) }
    fetched += pages * line_size
  }

  @fetched = fetched
}

// Asks for the same bytes one page further on, for a reader that takes little at a time.
pub inline fn fetch_next_page(file: [u8], at: Size, size: Size) {
  for offset in 0..size by line_size { file.prefetch(at + page_size + offset) }
}
