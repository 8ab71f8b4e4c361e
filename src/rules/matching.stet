// Which line a fragment or a report belongs to, among those on which a lab was sent its specimen.

// `is_awaited` says that the line is short of weight or has lost some, or still lacks this result.
pub data Candidate { line_id: Int, is_awaited: Bool }

// Returns none if it would have to guess.
pub fn choose(candidates: [Candidate]) -> Int? {
  // It's never credited to one line while another is waiting for it.
  claim if result is some(line_id) {
    (any candidate in candidates { candidate.line_id == line_id })
      and every candidate in candidates { not candidate.is_awaited or candidate.line_id == line_id }
  }

  claim (result is not none)
    == (candidates.size == 1 or candidates.count(candidate => candidate.is_awaited) == 1)

  if candidates is [only] { return only.line_id }
  [awaited] = candidates.filter(candidate => candidate.is_awaited) else return none
  awaited.line_id
}
