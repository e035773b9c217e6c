// Counts, for each owner, the masks that hide one of its patterns. No claim covers this.
//
// A match can't be counted when it's found, since a later one may still merge its mask with others.
// With the patterns b and abxbc, "abxb" has two masks over a b, and then a "c" makes them one. So
// each match waits as a hit until its mask is written. That mask may go on growing at its end, but
// its start can't move any more, so the start tells it from every other mask.
import ./spans { Span }

type Hit { end: Int, owner: u32 }

type Tally {
  masks: Int = 0,
  last_hit_end: Int = 0,      // of the latest hit that was queued, even if it's since been counted
  last_mask_start: Int = -1,  // of the latest mask that was counted
}

pub type Counter {
  hits: Deque<Hit> = Deque(),  // in the order of their ends
  tallies: List<Tally>,        // one for each owner
}

pub fn Counter.new(owner_count: Size) -> Counter {
  Counter { tallies: List.filled(owner_count, Tally {}) }
}

// Takes a match, with the mask that now covers it. Matches have to come in the order of their ends.
pub fn Counter.add_match(edit self, found: Span, owner: u32, mask: Span) {
  edit tally = @tallies[owner]

  // If the owner's last hit ends after this mask starts, it's under this mask too. Masks merge but
  // never split, so that hit stands for this match. Leaving it out changes no count, but saves a
  // run of overlapping matches from queuing a hit for every byte.
  if tally.last_hit_end <= mask.start {
    tally.last_hit_end = found.end
    @hits.push_back(Hit { end: found.end, owner })
  }
}

// Counts the hits under a mask that has been written. Masks have to come in order, and one that has
// grown may come again.
pub fn Counter.count_mask(edit self, mask: Span) {
  while @hits.first() is some(hit) and hit.end <= mask.end {
    edit tally = @tallies[hit.owner]

    // An owner still has several hits under one mask if their masks merged after they were queued.
    // Only the first of them counts.
    if tally.last_mask_start != mask.start { tally.masks += 1 }
    tally.last_mask_start = mask.start
    @hits.pop_front()
  }
}

pub fn Counter.counts(self) -> List<Int> { @tallies.map(tally => tally.masks) }
