// Counts the uses of each acronym, a section at a time.
import ./names { Candidate }

// How a section uses an acronym. `at` is where the first use is.
pub data Met { acronym: Size, at: Size, count: Size = 0 }

// The Mets of all a core's sections are numbered from 1, and `latest` is an acronym's latest.
data Seen { latest: Size = 0, count: Int = 0 }

pub type Counter {
  seen: List<Seen> = [],  // by acronym

  // Those of the latest section, in the order of first use, and the number of the first.
  pub readonly met: List<Met> = [],
  first_met: Size = 1,
}
  claim @first_met >= 1 and are_linked(@seen, @met, @first_met)

spec fn are_linked(seen: [Seen], met: [Met], first_met: Int) -> Bool {
  (every k, one in met {
    one.acronym < seen.size and seen[one.acronym].latest == first_met + k
  })
    and every acronym, one in seen {
      k = one.latest - first_met
      k < 0 or (k < met.size and met[k].acronym == acronym)
    }
}

// The candidates that start before a section's end.
pub spec fn up_to(section_end: Size, onward: [Candidate]) -> [Candidate] {
  onward[..onward.find_where(candidate => candidate.word.start >= section_end) else onward.size]
}

pub spec fn count_of(acronym: Size, uses: [Candidate]) -> Int {
  uses.count(use => use.acronym == acronym)
}

// Whether `met` has each acronym of the uses once, with its count and its first position.
pub spec fn is_plain_count(met: [Met], uses: [Candidate]) -> Bool {
  (every use in uses {
    if use.acronym is some(acronym) {
      any one in met { one.acronym == acronym }
    }
  })
    and (every k in 0..met.size {
      every j in 0..k { met[j].acronym != met[k].acronym }
    })
    and every one in met {
      one.count == count_of(one.acronym, uses) and is_first_use(one, uses)
    }
}

spec fn is_first_use(met: Met, uses: [Candidate]) -> Bool {
  any k in 0..uses.size {
    uses[k].acronym == met.acronym
      and uses[k].word.start == met.at
      and every j in 0..k { uses[j].acronym != met.acronym }
  }
}

pub fn Counter.new() -> Counter {
  claim every acronym: Size { result.total(acronym) == 0 }

  Counter {}
}

// Returns an acronym's uses in all the sections so far.
pub fn Counter.total(self, acronym: Size) -> Int { @seen.get(acronym)?.count else 0 }

pub inline fn Counter.make_room(edit self, acronyms: Size) {
  claim every acronym: Size { @total(acronym) == (old self).total(acronym) }

  @seen.grow_to(acronyms, Seen {})
}

pub inline fn Counter.prefetch(self, acronym: Size) { @seen.prefetch(acronym) }

// Returns the position in `met` of an acronym that the latest section uses.
pub inline fn Counter.position_of(self, acronym: Size) -> Size {
  claim result < @met.size and @met[result].acronym == acronym
  claim every k, one in @met {
    if one.acronym == acronym { k == result }
  }

  @seen[acronym].latest - @first_met
}

// Fills `met`. No branch could guess whether a use is the first, so each is written as if it were,
// and only a first one is kept.
pub simd fn Counter.count_section(edit self, onward: [Candidate], section_end: Size) {
  spec uses = up_to(section_end, onward)
  claim is_plain_count(@met, uses)
  claim every acronym: Size {
    @total(acronym) == (old self).total(acronym) + count_of(acronym, uses)
  }

  @first_met += @met.size
  first_met = @first_met
  var count: Size = 0
  spec var done = 0
  for at, candidate in onward {
    // The candidates that are done are all in the section.
    invariant done == at and every k in 0..at { onward[k].word.start < section_end }
    invariant count <= @met.size and are_linked(@seen, @met[..count], first_met)

    invariant every k in 0..at {
      if onward[k].acronym is some(acronym) {
        acronym < @seen.size and @seen[acronym].latest >= first_met
      }
    }

    invariant every k in 0..count { @met[k].count == count_of(@met[k].acronym, onward[..at]) }
    invariant every k in 0..count { is_first_use(@met[k], onward[..at]) }

    if candidate.word.start >= section_end { break }
    spec done += 1
    acronym = candidate.acronym else continue
    if count == @met.size { @met.grow_by(8, Met { acronym: 0, at: 0 }) }
    @met[count] = Met { acronym, at: candidate.word.start }

    edit seen = @seen[acronym]
    latest = seen.latest - first_met
    is_first = Int(latest < 0)
    number = latest + is_first * (count - latest)
    seen = Seen { latest: first_met + number, count: seen.count + 1 }
    @met[number].count += 1
    count += is_first
  }

  @met.truncate(count)
}
