// Why the pieces that the tail gives its writer add up to the masked stream.
part of tail

proof fn stays_written(
  writer: Writer,
  stream: [u8],
  hidden: [Span],
  longer: [u8],
  more: [Span],
  size: Int,
) {
  require has_written(writer, stream, hidden, size), stream.is_prefix_of(longer)
  require every at in 0..size {
    is_hidden(more, at) == is_hidden(hidden, at) and is_joined(more, at) == is_joined(hidden, at)
  }

  claim has_written(writer, longer, more, size)

  masked_stream.stays_masked(stream, hidden, longer, more, writer.patterns, writer.mask, size)
}

// Text that isn't hidden has no match of its own, so the writer needn't scan most of it.
proof fn writes_text(writer: Writer, stream: [u8], hidden: [Span], from: Int, to: Int) {
  require has_written(writer, stream, hidden, from), from <= to <= stream.size
  require hides_matches(writer.patterns, stream, hidden)
  require every at in from..to { not is_hidden(hidden, at) }

  spec first = from - writer.unscanned().size
  claim writer.unscanned() + stream[from..to] == stream[first..to]
  claim adding.has_no_match(writer.patterns, stream[first..to])
  claim masked(stream, hidden, writer.patterns, writer.mask, to)
    == adding.with_text(writer.patterns, writer.mask, writer.written, stream[from..to])

  // The masked stream adds those bytes one at a time, as the writer claims to.
  masked_stream.plain_run(stream, hidden, writer.patterns, writer.mask, from, to)
}

// The mask over this stretch has either just been written, or was before and may have grown.
proof fn writes_covered(writer: Writer, stream: [u8], hidden: [Span], from: Int, to: Int) {
  spec is_new = from < to and not is_joined(hidden, from)

  require 0 <= from <= to <= stream.size, to > 0, is_hidden(hidden, to - 1)
  require every at in from + 1..to { is_joined(hidden, at) }
  require if not is_new {
    from > 0 and has_written(writer, stream, hidden, from)
  } else {
    is_hidden(hidden, from)
      and writer.settings.text == []
      and writer.written == masked(stream, hidden, writer.patterns, writer.mask, from) + writer.mask
  }

  spec covered = writer.settings.text + stream[from..to]
  claim covered == stream[mask_start(hidden, to - 1)..to]
  claim masked(stream, hidden, writer.patterns, writer.mask, to)
    == adding.with_settings(writer.patterns, writer.written, covered, writer.settings.text.size)

  if not is_new {
    // The mask was already written, so these bytes add only their settings.
    masked_stream.joined_run(stream, hidden, writer.patterns, writer.mask, from, to)
  }
}
