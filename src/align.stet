// Lines up one response with the words of a passage. It never uses a word on either side twice, so
// an inserted word is left over even if the passage has that word somewhere else.
import ./copies
import ./corpus { Corpus }
import ./span { Direction, Span }
import ./templates { Template }

part align_letters

// An edit is small if it adds and removes at most this many words in all.
pub const small_edit = 4

// A search that's made at every edit stops after this many words, or it would take quadratic time.
pub const long_insertion = 1000

// The words from `position` in a response are the same as those from `offset` in a passage.
pub data Match { position: Size, offset: Size, size: Size }

pub fn Match.in_response(self) -> Span { Span { start: @position, end: @position + @size } }

pub fn Match.in_passage(self) -> Span { Span { start: @offset, end: @offset + @size } }

// A word that's taken is in a passage, and no other can be matched with it.
pub fn mark_taken(matches: [Match], edit taken: [Bool]) {
  for found in matches {
    taken[found.position..found.position + found.size].fill(true)
  }
}

pub spec fn has_word(found: Match, offset: Int) -> Bool {
  found.offset <= offset < found.offset + found.size
}

// No match is empty, and no two have the same word of the passage.
pub spec fn are_apart(matches: [Match]) -> Bool {
  every i in 0..matches.size {
    matches[i].size > 0
      and every j in 0..matches.size { i == j or is_apart(matches[i], matches[j]) }
  }
}

spec fn is_apart(a: Match, b: Match) -> Bool {
  a.offset + a.size <= b.offset or b.offset + b.size <= a.offset
}

// A word of the response beside a word of the passage. Either may be out of range.
data Pair { position: Int, offset: Int }

// How far to look past an insertion. A more popular passage may have taken its words, so the wider
// search is only ended by this passage's own.
type Reach = own_words | anywhere

type Aligner {
  corpus: read Corpus,
  response: Span,
  template: read Template,
  run_size: Int,
  taken: [Bool],  // the response's words that are in other passages
  used_in_response: List<Bool>,
  used_in_passage: List<Bool>,
  matches: List<Match> = [],
}

spec fn Aligner.is_sound(self) -> Bool {
  @run_size > 0 and are_apart(@matches) and every found in @matches {
    found.offset + found.size <= @used_in_passage.size
      and every offset in found.offset..found.offset + found.size { @used_in_passage[offset] }
  }
}

// The passage has this many unused words, starting at the pair.
spec fn Aligner.has_room(self, from: Pair, direction: Direction, size: Int) -> Bool {
  first = if direction == :forward { from.offset } else { from.offset - size + 1 }
  every offset in first..first + size {
    0 <= offset < @used_in_passage.size and not @used_in_passage[offset]
  }
}

// Returns the matches in the response's order. Anchors are where to look, and they may overlap.
pub fn align(
  corpus: Corpus,
  taken: [Bool],
  response: Span,
  template: Template,
  anchors: [Match],
  run_size: Int,
) -> List<Match> {
  require run_size > 0

  // However often the response repeats a phrase, it's matched with each word of the passage once.
  claim are_apart(result)

  var aligner = Aligner.new(corpus, taken, response, template, run_size)
  for stretch in aligner.longest_first(anchors) { aligner.match_stretch(stretch) }
  aligner.finish()
}

// Returns the kept matches, and those beyond the edits beside them, in the response's order.
pub fn extend(
  corpus: Corpus,
  taken: [Bool],
  response: Span,
  template: Template,
  kept: [Match],
  run_size: Int,
) -> List<Match> {
  require run_size > 0
  claim are_apart(result)

  var aligner = Aligner.new(corpus, taken, response, template, run_size)
  for found in kept {
    pair = Pair { position: found.position, offset: found.offset }
    if not (0 < found.size <= aligner.match_size(pair, :forward)) {
      panic("a kept match only has unused words")
    }

    _ = aligner.accept(pair, :forward, found.size)
  }

  aligner.finish()
}

fn Aligner.new(
  corpus: Corpus,
  taken: [Bool],
  response: Span,
  template: Template,
  run_size: Int,
) -> Aligner {
  Aligner {
    corpus,
    response,
    template,
    run_size,
    taken: taken[response.start..response.end],
    used_in_response: copy taken[response.start..response.end],
    used_in_passage: List.filled(template.words.size, false),
  }
}

// Picks up the words beyond the edits, and returns all of the matches in the response's order.
fn Aligner.finish(edit self) -> List<Match> {
  proved require @is_sound()
  claim are_apart(result)

  @bridge_all_edits()
  @settle_seams()
  merged(@matches)
}

fn Aligner.bridge_all_edits(edit self) {
  proved require @is_sound()
  claim @is_sound()

  for anchored in copy @matches {
    for direction in Direction.all { @bridge_edits(anchored, direction) }
  }
}

// Puts the matches in the response's order, and the seams between them at the ends of sentences,
// unless they're at blanks.
fn Aligner.settle_seams(edit self) {
  proved require @is_sound()
  claim @is_sound()

  @matches.sort_by(found => found.position)
  for seam in 1..@matches.size {
    is_at_blank = @limit_before(@matches[seam - 1].beyond(:forward), :forward) > 0
    if not is_at_blank { @slide_to_sentence_end(seam) }
  }
}

// Makes one match of any that go straight on from each other, as on each side of an empty blank.
fn merged(matches: [Match]) -> List<Match> {
  proved require are_apart(matches)
  claim are_apart(result)

  var whole = List<Match>()
  for i, found in matches {
    invariant are_apart(whole + matches[i..])

    if edit whole.last() is some(last)
        and last.beyond(:forward) == Pair { position: found.position, offset: found.offset } {
      last.size += found.size
    } else {
      whole.push(found)
    }
  }

  whole
}

// Grows each anchor as far as the words agree. The longest go first, or a phrase that the passage
// repeats could be matched with the wrong copy.
fn Aligner.longest_first(self, anchors: [Match]) -> List<Match> {
  var grown = List<Match>()
  for anchor in anchors {
    if grown.last() is some(last) and last.contains(anchor) { continue }
    pair = Pair { position: anchor.position, offset: anchor.offset }
    behind = @match_size(pair.moved(:backward, 1, 1), :backward)
    ahead = @match_size(pair.moved(:forward, anchor.size, anchor.size), :forward)
    first = pair.moved(:backward, behind, behind)
    size = behind + anchor.size + ahead
    grown.push(Match { position: first.position, offset: first.offset, size })
  }

  grown.sorted_by(found => -found.size)
}

// Matches each part of the stretch that's still unused, if it's at least a whole run.
fn Aligner.match_stretch(edit self, stretch: Match) {
  proved require @is_sound()
  claim @is_sound()

  var done = 0
  while done < stretch.size {
    pair = Pair { position: stretch.position + done, offset: stretch.offset + done }
    size = min(@match_size(pair, :forward), stretch.size - done)
    if size >= @run_size { _ = @accept(pair, :forward, size) }
    done += max(size, 1)
  }
}

// An edit near a passage's end, or near another edit, cuts off words that are too few to make a
// run. This picks those up, so that only the edit itself is shown as an addition.
//
// An edit that only adds words goes first, so that an inserted "the" isn't taken for a later one.
fn Aligner.bridge_edits(edit self, anchored: Match, direction: Direction) {
  proved require @is_sound()
  claim @is_sound()

  var edge = anchored.beyond(direction)
  loop {
    if @copy_across_blanks(edge, direction) { return }
    pair = @past_insertion(edge, direction, reach: :own_words)
      else @past_small_edit(edge, direction)
      else @past_insertion(edge, direction, reach: :anywhere)
      else @past_omission(edge, direction)
      else @past_blank(edge, direction)
      else return
    edge = @accept(pair, direction, @match_size(pair, direction)).beyond(direction)
  }
}

fn Aligner.past_small_edit(self, edge: Pair, direction: Direction) -> Pair? {
  claim if @run_size > 0 and result is some(found) { @can_match(found) }

  var fillable = 0
  for removed in 0..=small_edit {
    fillable += @limit_before(edge.moved(direction, 0, removed), direction)
    for added in 0..=small_edit - removed + fillable {
      pair = edge.moved(direction, added, removed)
      (size, _) = @reach(pair, direction)

      // A single word is likely to match by chance, so it only counts if the passage goes on from
      // it.
      is_enough = size >= 2 or (size == 1 and @leads_on(pair, direction))
      if is_enough and @can_skip(edge, direction, added, removed) { return pair }
    }
  }

  none
}

// Returns whether a run's worth of the passage starts at this word, or else all that's missing,
// with only small insertions between its words.
fn Aligner.leads_on(self, from: Pair, direction: Direction) -> Bool {
  var pair = from
  for _ in 1..@run_size {
    if @closes_gap(pair, direction, 1) { break }
    pair = @next_word(pair, direction) else return false
  }

  true
}

fn Aligner.next_word(self, pair: Pair, direction: Direction) -> Pair? {
  edge = pair.moved(direction, 1, 1)
  @match_within(edge, direction, small_edit + @limit_before(edge, direction))
}

// Finds the passage's word at the edge, past at most this many unused words of the response.
fn Aligner.match_within(self, edge: Pair, direction: Direction, max_added: Int) -> Pair? {
  claim if result is some(found) { @can_match(found) }

  for added in 0..=max_added {
    next = edge.moved(direction, added, 0)
    if @can_match(next) and @can_skip(edge, direction, added, 0) { return next }
  }

  none
}

// Looks past an insertion, such as a paragraph before "Yours faithfully".
fn Aligner.past_insertion(self, edge: Pair, direction: Direction, reach: Reach) -> Pair? {
  claim if @run_size > 0 and result is some(found) { @can_match(found) }

  if not @is_free_offset(edge.offset) { return none }
  max_added = if reach == :anywhere { @response.size() } else { long_insertion }
  for added in 0..=max_added {
    pair = edge.moved(direction, added, 0)
    can_pass = @is_free_position(pair.position) or (reach == :anywhere and @is_taken(pair.position))
    if not can_pass { break }
    (size, beyond) = @reach(pair, direction)
    if size == 0 { continue }
    if size >= @run_size { return pair }
    if @closes_gap(pair, direction, size) and @stands_apart(pair, beyond, direction) { return pair }

    // This waits for the wider search, since it may just be a phrase that the writer used again
    // after a small edit to it.
    if reach == :anywhere and size + @echo_size(pair, direction) >= @run_size { return pair }
  }

  none
}

// Looks for the passage's last few words just after the edge, as when the sentence before "Yours
// faithfully" was left out. A single word is too likely to be there by chance.
fn Aligner.past_omission(self, edge: Pair, direction: Direction) -> Pair? {
  claim if result is some(found) { @can_match(found) }

  for added in 0..=@limit_before(edge, direction) {
    if not @can_skip(edge, direction, added, 0) { break }
    for size in reverse 1..@run_size {
      offset = if direction == :forward { @template.words.size - size } else { size - 1 }
      pair = Pair { position: edge.moved(direction, added, 0).position, offset }
      (reached, beyond) = @reach(pair, direction)
      if reached != size { continue }
      sent = size + @echo_size(pair, direction)
      if sent >= @run_size or (sent >= 2 and @stands_apart(pair, beyond, direction)) { return pair }
    }
  }

  none
}

// If "I cycle." is inserted before "I have", the match before the edit takes the wrong "I", which
// leaves only "have" beyond it. Returns how many such words lead up to this pair, short of a run.
fn Aligner.echo_size(self, pair: Pair, direction: Direction) -> Int {
  for distance in 1..@run_size {
    behind = pair.moved(direction.opposite(), distance, distance)
    agrees = @response.start <= behind.position < @response.end
      and @template.words.get(behind.offset) == @corpus.words[behind.position]
    if not agrees or @is_taken(behind.position) { return distance - 1 }
  }

  @run_size - 1
}

fn Aligner.closes_gap(self, pair: Pair, direction: Direction, size: Int) -> Bool {
  not @is_free_offset(pair.moved(direction, size, size).offset)
}

// A few words in the middle of a writer's sentence, such as "of the", are there by chance. They
// stand apart if the insertion ends a sentence before them or their echo, or if a pause or nothing
// of the writer's follows, beyond what a blank can hold.
fn Aligner.stands_apart(self, pair: Pair, beyond: Pair, direction: Direction) -> Bool {
  to_seam = if direction == :forward { -1 } else { 0 }
  for echo in 0..=@echo_size(pair, direction) {
    before_seam = pair.position - echo * direction.step + to_seam
    if before_seam < @response.start or @corpus.ends_sentence(before_seam) { return true }
  }

  not @can_skip(beyond, direction, @limit_before(beyond, direction) + 1, 0)
    or @corpus.ends_clause(beyond.position + to_seam)
}

fn Aligner.can_skip(self, edge: Pair, direction: Direction, added: Int, removed: Int) -> Bool {
  for i in 0..added {
    if not @is_free_position(edge.position + i * direction.step) { return false }
  }

  for i in 0..removed {
    if not @is_free_offset(edge.offset + i * direction.step) { return false }
  }

  true
}

// If "I live here." is inserted before "I object.", then "live here. I" fits just as well. This
// moves the seam between matches[seam - 1] and matches[seam] to the end of a sentence, if it can.
fn Aligner.slide_to_sentence_end(edit self, seam: Int) {
  proved require @is_sound()
  claim @is_sound()

  for direction in Direction.all {
    var steps = 0
    loop {
      if @corpus.ends_sentence(@matches[seam - 1].in_response().end - 1) { return }
      if not @slide(seam, direction) { break }
      steps += 1
    }

    for _ in 0..steps { _ = @slide(seam, direction.opposite()) }
  }
}

// Hands one word from the match on one side of the seam to the other. Returns false if it can't.
fn Aligner.slide(edit self, seam: Int, direction: Direction) -> Bool {
  proved require @is_sound()
  claim @is_sound()

  (growing, shrinking) = if direction == :forward { (seam - 1, seam) } else { (seam, seam - 1) }
  gained = @matches[growing].beyond(direction)
  lost = @matches[shrinking].beyond(direction.opposite()).moved(direction, 1, 1)
  if @matches[shrinking].size == 1 { return false }
  if gained.position != lost.position and gained.offset != lost.offset { return false }

  @set_used(lost, 1, false)
  if not @can_match(gained) {
    @set_used(lost, 1, true)
    return false
  }

  @set_used(gained, 1, true)
  @matches[seam - 1].size += direction.step
  edit after = @matches[seam]
  after.position += direction.step
  after.offset += direction.step
  after.size -= direction.step
  true
}

// Like `match_size`, but it goes on past filled blanks, and also returns the first pair beyond.
inline fn Aligner.reach(self, from: Pair, direction: Direction) -> (Size, Pair) {
  claim (result.0 > 0) == @can_match(from)

  var size = @match_size(from, direction)
  var beyond = from.moved(direction, size, size)
  while size > 0 and @limit_before(beyond, direction) > 0 {
    invariant (size > 0) == @can_match(from)

    next = @match_within(beyond, direction, @limit_before(beyond, direction)) else break
    more = @match_size(next, direction)
    size += more
    beyond = next.moved(direction, more, more)
  }

  (size, beyond)
}

// Returns how many unused words agree, starting with this pair.
fn Aligner.match_size(self, from: Pair, direction: Direction) -> Size {
  claim @has_room(from, direction, result)
  claim (result > 0) == @can_match(from)

  var pair = from, size = 0
  while @can_match(pair) {
    invariant pair.offset
      == if direction == :forward { from.offset + size } else { from.offset - size }
    invariant if size == 0 { pair == from } else { @can_match(from) }

    pair = pair.moved(direction, 1, 1)
    size += 1
  }

  size
}

fn Aligner.accept(edit self, from: Pair, direction: Direction, size: Size) -> Match {
  proved require @is_sound() and size > 0 and @has_room(from, direction, size)
  claim @is_sound()

  first = if direction == :forward { from } else { from.moved(direction, size - 1, size - 1) }
  found = Match { position: first.position, offset: first.offset, size }
  @set_used(first, size, true)
  @matches.push(found)
  found
}

fn Aligner.set_used(edit self, first: Pair, size: Size, is_used: Bool) {
  index = first.position - @response.start
  @used_in_response[index..index + size].fill(is_used)
  @used_in_passage[first.offset..first.offset + size].fill(is_used)
}

inline fn Aligner.can_match(self, pair: Pair) -> Bool {
  @is_free_position(pair.position)
    and @is_free_offset(pair.offset)
    and @corpus.words[pair.position] == @template.words[pair.offset]
}

inline fn Aligner.is_free_position(self, position: Int) -> Bool {
  @used_in_response.get(position - @response.start) is some(false)
}

inline fn Aligner.is_taken(self, position: Int) -> Bool {
  @taken.get(position - @response.start) is some(true)
}

inline fn Aligner.is_free_offset(self, offset: Int) -> Bool {
  @used_in_passage.get(offset) is some(false)
}

inline fn Pair.moved(self, direction: Direction, in_response: Int, in_passage: Int) -> Pair {
  Pair {
    position: @position + in_response * direction.step,
    offset: @offset + in_passage * direction.step,
  }
}

// Returns the first pair outside the match on that side.
fn Match.beyond(self, direction: Direction) -> Pair {
  distance = if direction == :forward { @size } else { 1 }
  Pair { position: @position, offset: @offset }.moved(direction, distance, distance)
}

pub fn Match.contains(self, other: Match) -> Bool {
  other.position - @position == other.offset - @offset
    and @offset <= other.offset
    and other.in_passage().end <= @in_passage().end
}
