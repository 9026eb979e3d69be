// Laws about several calls. This file is only here for its proofs, and users can't import it.

import ./fairbits { Stream, after_all }

// Pushing symbols in any chunks leaves the same bits and the same extractor, with its figures,
// warnings and halt, as pushing them all at once.
pub fn push_both_ways(start: Stream, chunks: [List<Int>]) -> (Stream, Stream) {
  claim identical(result.0, result.1)

  var chunked = copy start, symbols = List<Int>()
  for at, chunk in chunks {
    invariant symbols == chunks[..at].flat_map(each => each)
    invariant identical(after_all(start, symbols), some(chunked))

    chunked.extractor.push(chunk, edit chunked.bits) catch _ {}
    symbols.extend(chunk)
  }

  var whole = copy start
  whole.extractor.push(symbols, edit whole.bits) catch _ {}
  (chunked, whole)
}
