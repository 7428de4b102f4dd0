// The whole account as JSON Lines: a line for each passage, and then one for each response.
// Passages, groups and words are numbered from 1, as they are in the report.
import json { Json }
import ./accounts { Account }
import ./corpus { Corpus }
import ./enclosures
import ./fills
import ./joins
import ./passages { Passage }
import ./separation { Separation }

data PassageLine is Json {
  passage: Int,
  letter: Text?,
  supporters: Int,
  word_for_word: Int,
  filled_in: Int?,
  words: Int,
  text: Text,
}

data ResponseLine is Json { response: Text, group: Int, supports: List<Int>, parts: List<Part> }

// The text is as this writer typed it. An individual part has no passage, but may fill a `blank`.
// Only a shared part can be `inside` another passage, or else `joined` to one. If it's joined at
// both ends, that's the earlier one.
data Part is Json {
  blank: Text?,
  passage: Int?,
  first_word: Int?,
  inside: Int?,
  joined: Int?,
  words: Int,
  text: Text,
}

pub fn write<E>(corpus: Corpus, separation: Separation, add: fn(Str) fails E) {
  for index, passage in separation.passages {
    line = PassageLine {
      passage: index + 1,
      letter: passage.letter?.name,
      supporters: passage.supporter_count,
      word_for_word: separation.unchanged_count(passage),
      filled_in: passage.letter.map(_ => separation.filled_in_count(passage)),
      words: passage.sources.size,
      text: passage.text_of(corpus, passage.whole()),
    }

    add(json.encode(line) + "\n")
  }

  for index, group in separation.groups {
    for response in group.responses {
      line = ResponseLine {
        response: corpus.responses[response].name,
        group: index + 1,
        supports: group.passages.map(passage => passage + 1),
        parts: parts(corpus, separation.accounts[response], separation.passages),
      }

      add(json.encode(line) + "\n")
    }
  }
}

fn parts(corpus: Corpus, account: Account, passages: [Passage]) -> List<Part> {
  enclosed_by = enclosures.of_account(account)
  joined = joins.of_account(corpus, account, passages, enclosed_by)
  List.filled_by(account.pieces.size, i => {
    piece = account.pieces[i]
    Part {
      blank: fills.of_piece(account, passages, i).map(fill => fill.label(passages)),
      passage: piece.copy_of.map(excerpt => excerpt.passage + 1),
      first_word: piece.copy_of.map(excerpt => excerpt.span.start + 1),
      inside: enclosed_by[i].map(enclosure => enclosure.passage + 1),
      joined: (joined[i]?.before else joined[i]?.after).map(other => other.passage + 1),
      words: piece.span.size(),
      text: corpus.text_of(piece.span),
    }
  })
}
