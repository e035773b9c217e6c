// Runs the automaton over a stream, stepping over noise, and says where in the stream each match
// is.
//
// A match is any stretch of the stream that equals a pattern once its own noise is stripped. So one
// may begin or end inside a color code. Otherwise a code that was cut off, as in ESC [ 3
// mypassword, would swallow the start of a secret and let the rest through.
import ./automaton { Automaton, State, root }
import ./noise { Phase }

// One reading of the stream. The first track steps over every color code. Each of the others began
// inside one, and lasts only while a partial match reaches back there.
type Track {
  state: State,               // takes an unfinished code to be ordinary text
  before_code: State = root,  // where to go back to if that code is finished
  origin: Int,                // where the code that it began in ends
  visible_at_origin: Int,
}

pub data Match { start: Int, owner: u32 }

pub type Scanner {
  pub readonly position: Int = 0,  // of the next byte in the stream
  tracks: List<Track>,
  phase: Phase = :outside,
  code_size: Int = 0,            // of the unfinished code, if there is one
  within_code: State = root,     // has seen only what follows that code's ESC
  visible: Int = 0,              // how many bytes are known not to be noise
  visible_positions: List<Int>,  // a ring, with the positions of the latest of those
}

pub fn Scanner.new(patterns: Automaton) -> Scanner {
  Scanner {
    tracks: [Track { state: root, origin: 0, visible_at_origin: 0 }],
    visible_positions: List.filled(1 << u64(patterns.longest).bit_width(), 0),
  }
}

// Takes the next byte, and adds each match that it ends to `found`.
pub fn Scanner.step(edit self, patterns: Automaton, byte: u8, edit found: List<Match>) {
  proved require patterns.is_built()
  claim @position == old @position + 1

  @phase = noise.phase_after(@phase, byte)
  if @phase is :outside | :opened { @abandon_code() }
  @position += 1

  match @phase {
    :outside => {
      if noise.is_line_break(byte) { return }
      @add_visible(@position - 1)
    }
    :opened => {
      for edit track in @tracks { track.before_code = track.state }
      @within_code = root
      @code_size = 1
    }
    :parameters | :charset => {
      @within_code = patterns.next(@within_code, byte)
      @code_size += 1
    }
    :closed => return @close_code(patterns, byte, edit found)
  }

  for i in 0..@tracks.size {
    state = patterns.next(@tracks[i].state, byte)
    @tracks[i].state = state
    @add_matches(patterns, @tracks[i], edit found)
  }

  if @tracks.size > 1 and @code_size == 0 { @drop_spent_tracks(patterns) }
}

// Skips ahead, given that no match that's yet to end starts before this position. It may be inside
// a color code, since a match doesn't depend on the text before it.
pub fn Scanner.restart_at(edit self, position: Int) {
  require position >= @position

  @position = position
  @phase = :outside
  @code_size = 0
  @tracks.truncate(1)
  @tracks[0].state = root
}

// The earliest position at which a match that's yet to end could start.
pub fn Scanner.undecided_from(self, patterns: Automaton) -> Int {
  proved require patterns.is_built()

  var earliest = @position
  for track in @tracks {
    var depth = patterns.open_depth(track.state)
    if @code_size > 0 and patterns.open_depth(track.before_code) > 0 {
      depth = max(depth, patterns.open_depth(track.before_code) + @code_size)
    }

    earliest = min(earliest, @start_of(track, depth))
  }

  earliest
}

fn Scanner.add_matches(self, patterns: Automaton, track: Track, edit found: List<Match>) {
  proved require patterns.is_built()

  var matched = patterns.longest_match(track.state)
  while matched != root {
    start = @start_of(track, patterns.size_of(matched))
    for owner in patterns.owners_of(matched) { found.push(Match { start, owner }) }
    matched = patterns.shorter_match(matched)
  }
}

// Where the latest `count` bytes that the track has read begin in the stream.
fn Scanner.start_of(self, track: Track, count: Int) -> Int {
  if count <= @code_size { return @position - count }

  index = @visible - (count - @code_size)
  if index < track.visible_at_origin { return track.origin - (track.visible_at_origin - index) }
  @visible_positions[index & (@visible_positions.size - 1)]
}

fn Scanner.add_visible(edit self, position: Int) {
  @visible_positions[@visible & (@visible_positions.size - 1)] = position
  @visible += 1
}

// What looked like the start of a code has turned out to be ordinary text.
fn Scanner.abandon_code(edit self) {
  for position in @position - @code_size..@position { @add_visible(position) }
  @code_size = 0
}

fn Scanner.close_code(edit self, patterns: Automaton, last_byte: u8, edit found: List<Match>) {
  proved require patterns.is_built()

  for edit track in @tracks { track.state = track.before_code }
  @code_size = 0

  state = patterns.next(@within_code, last_byte)
  begun_inside = Track { state, origin: @position, visible_at_origin: @visible }
  @add_matches(patterns, begun_inside, edit found)

  // An older track in the same state finds the same matches, and they start no later.
  if patterns.open_depth(state) > 0 and @tracks.all(track => track.state != state) {
    @tracks.push(begun_inside)
  }
}

// The first track sees every partial match that lies wholly after another's origin.
fn Scanner.drop_spent_tracks(edit self, patterns: Automaton) {
  proved require patterns.is_built()

  for i in reverse 1..@tracks.size {
    track = @tracks[i]
    if patterns.open_depth(track.state) <= @visible - track.visible_at_origin {
      @tracks.swap_remove(i)
    }
  }
}
