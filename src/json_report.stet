// The whole account as JSON Lines: a line for each passage, and then one for each response.
// Passages, groups and words are numbered from 1, as they are in the report.
import json { Json }
import ./accounts { Piece }
import ./corpus { Corpus }
import ./separation { Separation }

data PassageLine is Json {
  passage: Int,
  supporters: Int,
  word_for_word: Int,
  words: Int,
  text: Text,
}

data ResponseLine is Json { response: Text, group: Int, supports: List<Int>, parts: List<Part> }

// The text is as this writer typed it. An individual part has no passage.
data Part is Json { passage: Int?, first_word: Int?, words: Int, text: Text }

pub fn write<E>(corpus: Corpus, separation: Separation, add: fn(Str) fails E) {
  for index, passage in separation.passages {
    line = PassageLine {
      passage: index + 1,
      supporters: passage.supporter_count(),
      word_for_word: separation.unchanged_count(passage),
      words: passage.sources.size,
      text: passage.text_of(corpus, passage.whole()),
    }

    add(json.encode(line) + "\n")
  }

  for index, group in separation.groups {
    for response in group.responses {
      line = ResponseLine {
        response: corpus.responses[response].name,
        group: index + 1,
        supports: group.passages.map(passage => passage + 1),
        parts: separation.accounts[response].pieces.map(piece => part(corpus, piece)),
      }

      add(json.encode(line) + "\n")
    }
  }
}

fn part(corpus: Corpus, piece: Piece) -> Part {
  Part {
    passage: piece.copy_of.map(excerpt => excerpt.passage + 1),
    first_word: piece.copy_of.map(excerpt => excerpt.span.start + 1),
    words: piece.span.size(),
    text: corpus.text_of(piece.span),
  }
}
