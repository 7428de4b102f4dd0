// Lines up a response with a supplied letter, which may have blanks.
part of align

// Returns the matches in the response's order. Each anchor is a whole stretch of words that agree,
// or the first word of a run that goes across blanks.
pub fn align_letter(
  corpus: Corpus,
  taken: [Bool],
  response: Span,
  template: Template,
  anchors: [Match],
  run_size: Int,
) -> List<Match> {
  require run_size > 0
  claim are_apart(result)

  var aligner = Aligner.new(corpus, taken, response, template, run_size)
  for stretch in likeliest_first(anchors) { aligner.match_stretch(stretch) }

  // The edits are then bridged twice, since a word between a blank and an edit may only be reached
  // from a match beyond the edit.
  if template.has_blanks() {
    aligner.bridge_all_edits()
    for anchor in anchors { aligner.match_across_blanks(anchor) }
  }

  aligner.finish()
}

// The longest go first. Anchors stop at blanks, so one that a response has twice, as when it has
// two letters that close alike, is told apart by how it lies to the longest.
fn likeliest_first(anchors: [Match]) -> List<Match> {
  longest = anchors.min_by(found => -found.size) else return []
  anchors.sorted_by(found => {
    (in_response, in_letter) = (found.position - longest.position, found.offset - longest.offset)
    (-found.size, in_response.sign() != in_letter.sign(), in_response.abs(), in_letter.abs())
  })
}

// A letter such as "I am [name] of [street] and I object" has no run without a blank in it.
fn Aligner.match_across_blanks(edit self, anchor: Match) {
  proved require @is_sound()
  claim @is_sound()

  pair = Pair { position: anchor.position, offset: anchor.offset }
  if @reach(pair, :forward).0 < @run_size { return }
  anchored = @accept(pair, :forward, @match_size(pair, :forward))
  for direction in Direction.all { @bridge_edits(anchored, direction) }
}

// At a blank, matches all of the unused words up to the next match or the response's edge, if
// they're the letter's with just its blanks filled. So an edit elsewhere doesn't change how those
// are read. Returns whether nothing is missing there now.
fn Aligner.copy_across_blanks(edit self, edge: Pair, direction: Direction) -> Bool {
  proved require @is_sound()
  claim @is_sound()

  if @limit_before(edge, direction) == 0 { return false }
  if not @is_free_offset(edge.offset) { return true }

  var far = edge
  while @is_free_position(far.position) { far.position += direction.step }
  while @is_free_offset(far.offset) { far.offset += direction.step }
  (first, end) = match direction {
    :forward => (edge, far)
    :backward => (far.moved(:forward, 1, 1), edge.moved(:forward, 1, 1))
  }

  shifts = copies.find(
    @corpus.words[first.position..end.position],
    @template.words[first.offset..end.offset],
    @template.limits[first.offset..end.offset + 1],
  ) else return false

  for stretch in copies.matches(shifts, first.position, first.offset) {
    pair = Pair { position: stretch.position, offset: stretch.offset }
    if @match_size(pair, :forward) < stretch.size { panic("a copy only has unused words") }
    _ = @accept(pair, :forward, stretch.size)
  }

  true
}

// One word alone beyond a blank may just be among those that were put there. So it only counts if
// the blank is empty, or if it's half of what's missing up to the next blank, as when "Dear
// councillor [name]" has lost its "Dear".
fn Aligner.past_blank(self, edge: Pair, direction: Direction) -> Pair? {
  claim if result is some(found) { @can_match(found) }

  is_half = [1, 2].any(size => {
    @closes_gap(edge, direction, size)
      or @limit_before(edge.moved(direction, 0, size), direction) > 0
  })

  max_added = if is_half { @limit_before(edge, direction) } else { 0 }
  @match_within(edge, direction, max_added)
}

// Returns how many words may be filled in just before the pair is reached, going this way.
inline fn Aligner.limit_before(self, pair: Pair, direction: Direction) -> Size {
  @template.limits.get(if direction == :forward { pair.offset } else { pair.offset + 1 }) else 0
}
