// What the scanner's fields have to do with the text that it has read.
//
// Each track has read a word. Every end of that word is how the stream reads from some position, so
// no match is invented. And each stretch that could still grow is an end of some track's word, so
// none is missed.
part of scanner

spec fn Scanner.word(self, track: Track) -> [u8] {
  track.head + @seen[track.visible_at_origin.clamp(0, @seen.size)..]
}

// What `start_of` works out, however far back that is.
spec fn Scanner.start(self, track: Track, count: Int) -> Int {
  index = @positions.size - count
  if count <= 0 {
    @position
  } else if index < max(track.visible_at_origin, 0) {
    head = track.head_positions.all
    head.get(head.size - (track.visible_at_origin - index)) else -1
  } else {
    @positions[index]
  }
}

// Whether the track has read this many bytes, and the first one's position can still be looked up.
spec fn Scanner.reaches(self, track: Track, count: Int) -> Bool {
  0 <= count <= @word(track).size
    and (if count > @code_size { count - @code_size } else { count }) <= @visible_positions.reach
}

spec fn are_in_order(positions: [Int], end: Int) -> Bool {
  (every j in 0..positions.size {
    every i in 0..j { positions[i] < positions[j] }
  }) and every i in 0..positions.size { 0 <= positions[i] < end }
}

// The bytes that aren't known to be noise are listed in order.
spec fn Scanner.lists_positions(self) -> Bool {
  @visible == @visible_positions.all.size
    and @code_size == @code_positions.all.size
    and @positions == @visible_positions.all + @code_positions.all
    and @seen.size == @positions.size
    and @position >= 0
    and are_in_order(@positions, @position)
    and @code_positions.reach == @visible_positions.reach
}

spec fn Scanner.has_positions(self, automaton: Automaton) -> Bool {
  @lists_positions() and @visible_positions.reach == automaton.longest
}

// Where the unfinished code begins, or the end of the text if there's none.
spec fn Scanner.code_start(self) -> Int { @positions.get(@visible) else @position }

spec fn Scanner.after_escape(self) -> [u8] { @seen[(@visible + 1).clamp(0, @seen.size)..] }

// From before the unfinished code, the text reads as in the scanner's phase. From inside it, the
// text has no code.
spec fn Scanner.is_in_step(self, start: Int) -> Bool {
  seen = reading(@since(start))
  if @code_size <= 0 {
    seen.code_size == 0
  } else if start <= @code_start() {
    seen.phase == @phase and seen.code_size == @code_size
  } else {
    seen.code_size == 0 and seen.kept.size < @code_size
  }
}

spec fn Scanner.has_phase(self, automaton: Automaton) -> Bool {
  @text.size == @position
    and 0 <= @resumed_at <= @code_start() <= @position
    and (@code_size == 0) == (@phase is :outside | :closed)
    and (every start in @resumed_at..=@position { @is_in_step(start) })
    and (@code_size == 0 or is_after(automaton, @within_code, @after_escape()))
}

spec fn is_after(automaton: Automaton, state: State, word: [u8]) -> Bool {
  automaton.prefix(state) == longest_end(automaton.patterns, :begun, word)
}

spec fn Scanner.is_placed(self, track: Track) -> Bool {
  0 <= track.visible_at_origin <= @visible
    and track.head.size <= track.head_positions.all.size
    and track.head_positions.reach == @visible_positions.reach
    and are_in_order(track.head_positions.all, track.origin)
    and track.origin <= @position
    and every i in track.visible_at_origin..@positions.size { track.origin <= @positions[i] }
}

spec fn Scanner.has_states(self, automaton: Automaton, track: Track) -> Bool {
  word = @word(track)
  is_after(automaton, track.state, word)
    and (@code_size <= 0
      or is_after(automaton, track.before_code, word[..max(word.size - @code_size, 0)]))
}

// Whether the end of the track's word is how the text reads from where the track says it starts.
spec fn Scanner.is_real(self, track: Track, count: Int) -> Bool {
  start = @start(track, count)
  seen = reading(@since(start))
  @resumed_at <= start < @position
    and not seen.starts_with_noise
    and seen.kept.size == count
    and is_suffix(seen.kept, @word(track))
}

spec fn Scanner.is_track(self, automaton: Automaton, track: Track) -> Bool {
  @is_placed(track)
    and @has_states(automaton, track)
    and every count in 1..=@word(track).size { @is_real(track, count) }
}

// Whether the track has read what the text reads as from `start`, and places it no later.
spec fn Scanner.catches(self, track: Track, start: Int) -> Bool {
  kept = reading(@since(start)).kept
  is_suffix(kept, @word(track)) and @start(track, kept.size) <= start
}

spec fn Scanner.is_caught(self, start: Int) -> Bool {
  any track in @tracks { @catches(track, start) }
}

spec fn Scanner.has_tracks(self, automaton: Automaton) -> Bool {
  @tracks.size > 0
    and (every track in @tracks {
      @is_track(automaton, track) and @tracks[0].visible_at_origin <= track.visible_at_origin
    })
    and every start in @resumed_at..=@position {
      not could_grow(automaton.patterns, @since(start)) or @is_caught(start)
    }
}

// Whether `now` has read one more byte than `was`, leaving aside the tracks.
spec fn Scanner.is_next(self, was: Scanner, byte: u8) -> Bool {
  @text == was.text + [byte]
    and @position == was.position + 1
    and @resumed_at == was.resumed_at
    and @visible_positions.reach == was.visible_positions.reach
    and @phase == noise.phase_after(was.phase, byte)
    and @code_size == (match @phase {
      _ if noise.is_noise_byte(byte) => was.code_size
      :outside | :closed => 0
      :opened => 1
      else => was.code_size + 1
    })
    and @seen.size == @visible + @code_size
    and @positions.size == @seen.size
    and if @phase is :closed {
      was.seen.size >= was.visible >= 0
        and was.positions.size >= was.visible
        and @seen == was.seen[..was.visible]
        and @positions == was.positions[..was.visible]
    } else if noise.is_noise_byte(byte) {
      @seen == was.seen and @positions == was.positions
    } else {
      @seen == was.seen + [byte] and @positions == was.positions + [was.position]
    }
}

// How one more byte changes the reading from a position.
proof fn reading_moves(automaton: Automaton, was: Scanner, now: Scanner, byte: u8, start: Int) {
  require was.has_phase(automaton), was.has_positions(automaton), now.is_next(was, byte)
  require was.resumed_at <= start <= was.position
  claim now.is_in_step(start) and now.since(start) == was.since(start) + [byte]
  claim reading(now.since(start)) == reading(was.since(start)).then(byte)
  claim if now.phase is :closed and start > was.code_start() {
    reading(now.since(start)).kept == reading(was.since(start)).kept + [byte]
      and reading(was.since(start)).kept.size < was.code_size
      and not reading(now.since(start)).ends_with_noise
  }

  claim if now.phase is :closed and start <= was.code_start() {
    reading(now.since(start)).kept == reading(was.since(start)).firm()
      and reading(was.since(start)).code_size == was.code_size
      and reading(now.since(start)).ends_with_noise
  }

  claim if now.phase is not :closed {
    reading(now.since(start)).kept
        == reading(was.since(start)).kept + (if noise.is_noise_byte(byte) { [] } else { [byte] })
      and reading(now.since(start)).ends_with_noise == noise.is_noise_byte(byte)
  }

  prove was.is_in_step(start)
}

spec fn is_same_reader(a: Track, b: Track) -> Bool {
  identical(a, Track { ..b, state: a.state, before_code: a.before_code })
}

// Whether the track's states have moved on as they should.
spec fn has_moved(automaton: Automaton, was: Track, now: Track, phase: Phase, byte: u8) -> Bool {
  is_same_reader(was, now)
    and now.before_code == (if byte == 0x1b { was.state } else { was.before_code })
    and if phase is :closed {
      now.state == was.before_code
    } else if noise.is_noise_byte(byte) {
      now.state == was.state
    } else {
      is_after(automaton, now.state, automaton.prefix(was.state) + [byte])
    }
}

proof fn track_moves(
  automaton: Automaton,
  was: Scanner,
  now: Scanner,
  byte: u8,
  before: Track,
  after: Track,
) {
  require was.has_phase(automaton), was.has_positions(automaton), now.is_next(was, byte)
  require was.is_track(automaton, before), has_moved(automaton, before, after, now.phase, byte)
  claim now.is_track(automaton, after)

  word = was.word(before)
  growth = now.seen.size - was.seen.size
  word_moves(automaton, was, now, byte, before, after)
  suffixes.begun_goes_on(automaton.patterns, word, byte)
  prove now.is_placed(after)
  prove every count in 1..=now.word(after).size { now.is_real(after, count) } by {
    if count > growth {
      prove was.is_real(before, count - growth)
      prove now.start(after, count) == was.start(before, count - growth)
      reading_moves(automaton, was, now, byte, was.start(before, count - growth))
    }
  }
}

proof fn word_moves(
  automaton: Automaton,
  was: Scanner,
  now: Scanner,
  byte: u8,
  before: Track,
  after: Track,
) {
  require was.has_positions(automaton),
    now.is_next(was, byte),
    was.is_placed(before),
    is_same_reader(before, after)
  claim was.word(before).size >= was.code_size
  claim now.word(after)
    == if now.phase is :closed {
      was.word(before)[..was.word(before).size - was.code_size]
    } else if noise.is_noise_byte(byte) {
      was.word(before)
    } else {
      was.word(before) + [byte]
    }
}

spec fn is_wanted(patterns: [Pattern], stretch: [u8]) -> Bool {
  could_grow(patterns, stretch) or is_match(patterns, stretch)
}

// A stretch stays with the track that caught it, unless it began inside a code that has now ended.
proof fn stays_caught(automaton: Automaton, was: Scanner, now: Scanner, byte: u8, start: Int) {
  require was.has_phase(automaton),
    was.has_positions(automaton),
    was.has_tracks(automaton),
    now.is_next(was, byte)
  require now.tracks.size == was.tracks.size
  require every i in 0..was.tracks.size { is_same_reader(was.tracks[i], now.tracks[i]) }
  require was.resumed_at <= start <= was.position, is_wanted(automaton.patterns, now.since(start))
  require now.phase is not :closed or start <= was.code_start()
  claim now.is_caught(start)

  reading_moves(automaton, was, now, byte, start)
  matching.has_grown(automaton.patterns, now.since(start), was.since(start).size)
  prove every i in 0..was.tracks.size {
    if was.catches(was.tracks[i], start) { now.catches(now.tracks[i], start) }
  }
}

// All but the stretches that began inside a code that has just ended.
spec fn Scanner.has_tracks_before(self, automaton: Automaton, end: Int) -> Bool {
  @tracks.size > 0
    and (every track in @tracks {
      @is_track(automaton, track) and @tracks[0].visible_at_origin <= track.visible_at_origin
    })
    and every start in @resumed_at..end {
      not is_wanted(automaton.patterns, @since(start)) or @is_caught(start)
    }
}

proof fn tracks_move(automaton: Automaton, was: Scanner, now: Scanner, byte: u8) {
  require was.follows(automaton), now.is_next(was, byte), now.tracks.size == was.tracks.size
  require every i in 0..was.tracks.size {
    has_moved(automaton, was.tracks[i], now.tracks[i], now.phase, byte)
  }

  claim now.has_tracks_before(
    automaton,
    if now.phase is :closed { was.code_start() + 1 } else { now.position },
  )
  claim every start in now.resumed_at..=now.position { now.is_in_step(start) }
  claim now.is_caught(now.position)

  end = if now.phase is :closed { was.code_start() + 1 } else { now.position }
  prove every i in 0..now.tracks.size { now.is_track(automaton, now.tracks[i]) } by {
    track_moves(automaton, was, now, byte, was.tracks[i], now.tracks[i])
  }

  prove every start in now.resumed_at..end {
    if is_wanted(automaton.patterns, now.since(start)) { now.is_caught(start) }
  } by {
    stays_caught(automaton, was, now, byte, start)
  }
}

// The longest end of a track's word that fits is what its state says, and no other is longer.
proof fn state_knows(automaton: Automaton, state: State, word: [u8], fit: Fit, end: [u8]) {
  require is_after(automaton, state, word)
  claim longest_end(automaton.patterns, fit, automaton.prefix(state))
    == longest_end(automaton.patterns, fit, word)
  claim if is_suffix(end, word) and fits(automaton.patterns, fit, end) {
    is_suffix(end, longest_end(automaton.patterns, fit, word))
  }

  if is_suffix(end, word) and fits(automaton.patterns, fit, end) {
    suffixes.none_is_longer(automaton.patterns, fit, word, end)
  }
}

// How much of the end of the track's word could still grow into a match.
spec fn Scanner.open_size(self, automaton: Automaton, track: Track) -> Int {
  word = @word(track)
  firm = longest_end(
    automaton.patterns,
    :open,
    word[..(word.size - @code_size).clamp(0, word.size)],
  ).size
  max(
    longest_end(automaton.patterns, :open, word).size,
    if firm > 0 { firm + @code_size } else { 0 },
  )
}

proof fn open_part_could_grow(automaton: Automaton, scanner: Scanner, track: Track) {
  require scanner.has_positions(automaton),
    scanner.has_phase(automaton),
    scanner.is_track(automaton, track)
  claim scanner.resumed_at
    <= scanner.start(track, scanner.open_size(automaton, track))
    <= scanner.position
  claim could_grow(
    automaton.patterns,
    scanner.since(scanner.start(track, scanner.open_size(automaton, track))),
  )
}

proof fn open_part_is_earliest(automaton: Automaton, scanner: Scanner, track: Track, start: Int) {
  require scanner.has_positions(automaton), scanner.has_phase(automaton), scanner.is_placed(track)
  require scanner.resumed_at <= start <= scanner.position, scanner.catches(track, start)
  require could_grow(automaton.patterns, scanner.since(start))
  claim reading(scanner.since(start)).kept.size <= scanner.open_size(automaton, track)
  claim scanner.start(track, scanner.open_size(automaton, track)) <= start

  seen = reading(scanner.since(start))
  word = scanner.word(track)
  if fits(automaton.patterns, :open, seen.kept) {
    suffixes.none_is_longer(automaton.patterns, :open, word, seen.kept)
  }
}

// The first track catches all that a spent one does.
proof fn is_not_needed(automaton: Automaton, scanner: Scanner, track: Track, start: Int) {
  require scanner.follows(automaton), scanner.code_size == 0, scanner.tracks.has(track)
  require scanner.open_size(automaton, track) <= scanner.visible - track.visible_at_origin
  require scanner.resumed_at <= start <= scanner.position, scanner.catches(track, start)
  require could_grow(automaton.patterns, scanner.since(start))
  claim scanner.catches(scanner.tracks[0], start)

  open_part_is_earliest(automaton, scanner, track, start)
}

// Whether all that the tracks have read lies before this position.
spec fn Scanner.has_read_nothing_from(self, first: Int) -> Bool {
  (every i in 0..@positions.size { @positions[i] < first })
    and every track in @tracks { track.origin <= first }
}

spec fn Scanner.catches_all_from(self, automaton: Automaton, track: Track, first: Int) -> Bool {
  every start in first..@position {
    not is_wanted(automaton.patterns, @since(start)) or @catches(track, start)
  }
}

// A track that has read all of a code after its ESC catches whatever began inside that code.
proof fn begins_inside(automaton: Automaton, was: Scanner, now: Scanner, byte: u8, track: Track) {
  require was.follows(automaton), now.is_next(was, byte), now.phase is :closed
  require now.has_positions(automaton)
  require track.head == was.after_escape() + [byte], is_after(automaton, track.state, track.head)
  require track.head_positions.all == was.code_positions.all + [was.position],
    track.head_positions.reach == automaton.longest
  require track.origin == now.position, track.visible_at_origin == now.visible
  claim now.is_track(automaton, track) and now.ends_visibly(track)
  claim now.catches_all_from(automaton, track, was.code_start() + 1)

  prove now.word(track) == track.head and track.head.size == was.code_size
  prove now.is_placed(track)
  prove every count in 1..=track.head.size {
    now.is_real(track, count) and not reading(now.since(now.start(track, count))).ends_with_noise
  } by {
    // The first track had read the same bytes, but for the last, and taken them for ordinary text.
    prove was.is_track(automaton, was.tracks[0])

    // So the stretch begins where that track's did, when it was one byte shorter.
    prove now.start(track, count) == was.start(was.tracks[0], count - 1)
    reading_moves(automaton, was, now, byte, now.start(track, count))
  }

  prove every start in was.code_start() + 1..now.position {
    if is_wanted(automaton.patterns, now.since(start)) { now.catches(track, start) }
  } by {
    reading_moves(automaton, was, now, byte, start)
    matching.has_grown(automaton.patterns, now.since(start), was.since(start).size)
    prove was.is_caught(start)
    kept = reading(was.since(start)).kept
    prove is_suffix(kept, was.after_escape())
    prove now.start(track, kept.size + 1) <= start
  }
}

spec fn Scanner.ends_visibly(self, track: Track) -> Bool {
  every count in 1..=@word(track).size { not reading(@since(@start(track, count))).ends_with_noise }
}

// Whether each match that the track catches is in the list, or lies within one that is.
spec fn Scanner.has_reported(self, automaton: Automaton, track: Track, found: [Match]) -> Bool {
  every start in @resumed_at..@position {
    if is_match(automaton.patterns, @since(start)) and @catches(track, start) {
      has_match_by(found, start)
    }
  }
}

// Whether the last byte is noise from every position, or from none.
spec fn Scanner.all_end_alike(self) -> Bool {
  every start in @resumed_at..@position {
    reading(@since(start)).ends_with_noise == reading(@since(@position - 1)).ends_with_noise
  }
}

spec fn have_moved(automaton: Automaton, was: Scanner, now: Scanner, byte: u8) -> Bool {
  now.tracks.size == was.tracks.size and every i in 0..was.tracks.size {
    has_moved(automaton, was.tracks[i], now.tracks[i], now.phase, byte)
  }
}

proof fn advances(automaton: Automaton, was: Scanner, now: Scanner, byte: u8) {
  require was.follows(automaton), now.is_next(was, byte), have_moved(automaton, was, now, byte)
  require now.phase is not :closed
  require if noise.is_noise_byte(byte) {
    now.within_code == was.within_code
  } else if now.phase is :opened {
    is_after(automaton, now.within_code, [])
  } else {
    now.phase is :outside
      or is_after(automaton, now.within_code, automaton.prefix(was.within_code) + [byte])
  }

  claim now.has_phase(automaton)
    and now.has_tracks_before(automaton, now.position)
    and now.is_caught(now.position)
  claim noise.is_noise_byte(byte) == reading(now.since(now.position - 1)).ends_with_noise
    and now.all_end_alike()

  suffixes.begun_goes_on(automaton.patterns, was.after_escape(), byte)
  tracks_move(automaton, was, now, byte)
  prove every start in now.resumed_at..now.position {
    reading(now.since(start)).ends_with_noise == noise.is_noise_byte(byte)
  } by {
    reading_moves(automaton, was, now, byte, start)
  }
}

proof fn closes(automaton: Automaton, was: Scanner, now: Scanner, byte: u8) {
  require was.follows(automaton), now.is_next(was, byte), have_moved(automaton, was, now, byte)
  require now.phase is :closed

  spec first = was.code_start() + 1
  claim now.has_phase(automaton)
    and now.has_tracks_before(automaton, first)
    and now.is_caught(now.position)
  claim now.has_read_nothing_from(first)
    and every start in now.resumed_at..first { reading(now.since(start)).ends_with_noise }
  claim longest_end(automaton.patterns, :begun, automaton.prefix(was.within_code) + [byte])
    == longest_end(automaton.patterns, :begun, was.after_escape() + [byte])

  suffixes.begun_goes_on(automaton.patterns, was.after_escape(), byte)
  tracks_move(automaton, was, now, byte)
}

proof fn none_grows_earlier(automaton: Automaton, scanner: Scanner, earliest: Int) {
  require scanner.follows(automaton), earliest <= scanner.position
  require every track in scanner.tracks {
    earliest <= scanner.start(track, scanner.open_size(automaton, track))
  }

  claim every start in scanner.resumed_at..earliest {
    not could_grow(automaton.patterns, scanner.since(start))
  }

  prove every start in scanner.resumed_at..earliest {
    every track in scanner.tracks {
      if scanner.catches(track, start) { not could_grow(automaton.patterns, scanner.since(start)) }
    }
  } by {
    if could_grow(automaton.patterns, scanner.since(start)) {
      open_part_is_earliest(automaton, scanner, track, start)
    }
  }
}

// A track's longest match covers all the others that it catches.
proof fn longest_is_enough(automaton: Automaton, scanner: Scanner, track: Track, found: [Match]) {
  spec size = longest_end(automaton.patterns, :whole, scanner.word(track)).size

  require scanner.has_positions(automaton), scanner.is_placed(track)
  require size == 0 or has_match_by(found, scanner.start(track, size))

  claim scanner.has_reported(automaton, track, found)

  prove every start in scanner.resumed_at..scanner.position {
    if is_match(automaton.patterns, scanner.since(start)) and scanner.catches(track, start) {
      has_match_by(found, start)
    }
  } by {
    kept = reading(scanner.since(start)).kept
    suffixes.none_is_longer(automaton.patterns, :whole, scanner.word(track), kept)
  }
}

// If anything that began inside the code could grow, the new track's state shows it, and any older
// track in that state catches it too.
proof fn is_kept_somewhere(automaton: Automaton, scanner: Scanner, track: Track, first: Int) {
  require scanner.has_positions(automaton), scanner.has_phase(automaton), scanner.code_size == 0
  require scanner.has_tracks_before(automaton, first),
    scanner.resumed_at <= first,
    scanner.has_read_nothing_from(first)
  require scanner.is_track(automaton, track), scanner.catches_all_from(automaton, track, first)
  claim every start in first..scanner.position { scanner.is_shared(automaton, track, start) }

  prove every start in first..scanner.position {
    if could_grow(automaton.patterns, scanner.since(start)) {
      scanner.is_shared(automaton, track, start)
    }
  } by {
    seen = reading(scanner.since(start))
    prove scanner.is_in_step(start) and seen.firm() == seen.kept
    state_knows(automaton, track.state, scanner.word(track), :open, seen.kept)
  }
}

spec fn Scanner.is_shared(self, automaton: Automaton, track: Track, start: Int) -> Bool {
  not could_grow(automaton.patterns, @since(start))
    or longest_end(automaton.patterns, :open, automaton.prefix(track.state)).size > 0
      and every older in @tracks { older.state != track.state or @catches(older, start) }
}

proof fn drops_spent(automaton: Automaton, was: Scanner, now: Scanner, spent: Int) {
  require was.follows(automaton), was.code_size == 0, 0 < spent < was.tracks.size
  require was.open_size(automaton, was.tracks[spent])
    <= was.visible - was.tracks[spent].visible_at_origin
  require identical(now, Scanner { ..was, tracks: now.tracks }),
    identical(now.tracks, was.tracks.swap_removed(spent))
  claim now.follows(automaton)

  prove every start in was.resumed_at..=was.position {
    every i in 0..was.tracks.size {
      if could_grow(automaton.patterns, was.since(start)) and was.catches(was.tracks[i], start) {
        now.is_caught(start)
      }
    }
  } by {
    if i == spent { is_not_needed(automaton, was, was.tracks[i], start) }
  }

  prove every track in now.tracks { now.is_track(automaton, track) } by {
    prove was.tracks.has(track) and was.is_track(automaton, track)
  }
}
