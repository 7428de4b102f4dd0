// Runs every stage, and groups the responses by the passages that they support.
import ./accounts { Account, is_account_of, is_divided_into, is_true_copy }
import ./align
import ./changes { Change, are_only_fills, is_word_for_word }
import ./chooser
import ./common_runs { CommonRuns, Threshold }
import ./corpus { Corpus, Letter }
import ./ends
import ./holders { Holder, are_distinct, count_with_word }
import ./joins { runs_into }
import ./passages { Passage }
import ./run_table { RunSize }
import ./supplied

part separation_lemmas

// The passages are in the order that the group's first response has them.
pub data Group { passages: List<Size>, responses: List<Size> }

// `accounts` and `changes` have an item for each response.
pub data Separation {
  passages: List<Passage>,
  accounts: List<Account>,
  changes: List<List<Change>>,
  groups: List<Group>,
}

pub fn separate(
  corpus: Corpus,
  run_size: RunSize,
  min_supporters: Threshold,
  letters: [Letter] = [],
) -> Separation {
  claim result.accounts.size == corpus.responses.size
    and result.changes.size == corpus.responses.size

  // The supplied letters are the first passages, in order, with their own words, whatever was sent.
  claim result.passages.size >= letters.size and every number, passage in result.passages {
    if number < letters.size { passage.is_letter(letters[number]) } else { passage.letter is none }
  }

  // Every word of a response is accounted for, exactly once, as shared or individual.
  claim every response, account in result.accounts {
    is_divided_into(corpus.responses[response].span, account.pieces)
      and every piece in account.pieces { is_true_copy(corpus, result.passages, piece) }
  }

  // Unless it's a supplied letter's, a word is only shared if enough different responses have it,
  // however often each repeats it.
  claim every account in result.accounts {
    every passage: Int, offset: Int {
      if passage >= letters.size and account.has_word(passage, offset) {
        count_responses(result.accounts, other => other.has_word(passage, offset)) >= min_supporters
      }
    }
  }

  // A response counts once among the supporters of each passage that it supports, and no other.
  claim every number, passage in result.passages {
    passage.supporter_count == count_responses(result.accounts, account => account.supports(number))
      and (number < letters.size or passage.supporter_count >= min_supporters)
  }

  // Each response gets its own changes. It's only counted word for word if it's whole passages, one
  // after another and not joined, and those include each one that it supports.
  claim every response, account in result.accounts {
    account.fits(result.passages)
      and has_pieces_of_supported(account)
      and result.changes[response] == changes.of_account(corpus, account, result.passages)
  }

  claim every number, passage in result.passages {
    if result.unchanged_count(passage) returns count {
      count == count_responses(result.accounts, account => {
        account.supports(number) and is_word_for_word(corpus, account, result.passages)
      })
    }
  }

  // Nobody who runs a shared clause into a sentence of a longer, more popular passage is word for
  // word. Nor is anyone who puts a found passage beside a supplied letter.
  claim every response, account in result.accounts {
    every clause: Int, host: Int {
      if runs_into(corpus, account, result.passages, clause, host) {
        not result.changes[response].is_empty()
      }
    }
  }

  // Every response is in exactly one group, with those that support the same passages.
  claim are_groups_of(result.groups, result.accounts)

  found = all_passages(corpus, CommonRuns.find(corpus, run_size, min_supporters), letters)
  all_accounts = accounts.of_responses(corpus, found)
  all_changes = all_accounts.map(account => changes.of_account(corpus, account, found))
  proof holders_are_responses(found, all_accounts)
  prove every response, account in all_accounts {
    all_changes[response].is_empty() == is_word_for_word(corpus, account, found)
  }

  proof unchanged_are_word_for_word(corpus, found, all_accounts, all_changes)
  proof supporters_have_pieces(found, all_accounts)
  groups = group(all_accounts)
  prove every account in all_accounts {
    every passage: Int, offset: Int {
      if passage >= letters.size and account.has_word(passage, offset) {
        0 <= passage < found.size
          and 0 <= offset < found[passage].sources.size
          and count_with_word(found[passage].holders, offset) >= min_supporters
      }
    }
  }

  Separation { passages: found, accounts: all_accounts, changes: all_changes, groups }
}

// The supplied letters take their words first. They're mended before any passage is found, so that
// what fills their blanks can't depend on the other responses.
fn all_passages(corpus: Corpus, common: CommonRuns, letters: [Letter]) -> List<Passage> {
  claim result.size >= letters.size and every number, passage in result {
    if number < letters.size {
      passage.is_shared_by(0) and passage.is_letter(letters[number])
    } else {
      passage.is_shared_by(common.min_supporters) and passage.letter is none
    }
  }

  var taken = List.filled(corpus.words.size, false)
  var found = supplied.find(corpus, letters, common.run_size, edit taken)
  ends.mend(corpus, common.run_size, 0, edit taken, edit found)
  found.append(chooser.find(corpus, common, taken))
  ends.mend(corpus, common.run_size, letters.size, edit taken, edit found)
  found
}

pub fn Separation.shared_word_count(self) -> Int {
  @passages.sum(passage => passage.holders.sum(holder => holder.matches.sum(found => found.size)))
}

// Returns how many of the passage's supporters added nothing and changed nothing, in it or beside
// it.
pub fn Separation.unchanged_count(self, passage: Passage) -> Int {
  claim result == count_unchanged(passage.holders, @changes)

  passage.holders.count(holder => holder.is_supporter and @changes[holder.response].is_empty())
}

// Returns how many of the passage's supporters filled in blanks, and did nothing else.
pub fn Separation.filled_in_count(self, passage: Passage) -> Int {
  passage.holders.count(holder => holder.is_supporter and are_only_fills(@changes[holder.response]))
}

// The largest group comes first, and the responses that support no passage come last.
fn group(all_accounts: [Account]) -> List<Group> {
  proved require every account in all_accounts { has_pieces_of_supported(account) }
  claim are_groups_of(result, all_accounts)

  var by_passages = Map<List<Size>, List<Size>>()
  for response, account in all_accounts {
    invariant every other: Int {
      by_passages.values().sum(members => members.count(member => member == other))
        == Int(0 <= other < response)
    }

    invariant every supported, members in by_passages {
      members.size > 0 and every member in members {
        member < response and all_accounts[member].supported == supported
      }
    }

    by_passages.get_or_insert(account.supported, []).push(response)
  }

  var groups = by_passages.map((_, responses) => {
    Group { passages: in_reading_order(all_accounts[responses[0]]), responses }
  })

  prove every response: Int {
    groups.sum(group => group.responses.count(member => member == response))
      == by_passages.values().sum(members => members.count(member => member == response))
  }

  prove are_groups_of(groups, all_accounts)
  spec unsorted = groups
  groups.sort_by(group => (group.passages.is_empty(), -group.responses.size))
  prove every response: Int {
    groups.sum(group => group.responses.count(member => member == response))
      == unsorted.sum(group => group.responses.count(member => member == response))
  } by {
    permutation_sum(groups, unsorted, group => group.responses.count(member => member == response))
  }

  groups
}

fn in_reading_order(account: Account) -> List<Size> {
  claim if has_pieces_of_supported(account) {
    every passage: Size { result.has(passage) == account.supported.has(passage) }
  }

  in_pieces = Set.of(account.pieces.filter_map(piece => piece.copy_of?.passage))
  in_pieces.keys().filter(passage => account.supported.has(passage))
}

// The rest of this file defines the terms that the claims use.

spec fn count_responses(all_accounts: [Account], test: fn(Account) -> Bool) -> Int {
  range_list(0, all_accounts.size)
    .count(response => all_accounts.get(response) is some(account) and test(account))
}

pub spec fn count_unchanged(holders: [Holder], all_changes: [List<Change>]) -> Int {
  holders.count(
    holder => holder.is_supporter
      and all_changes.get(holder.response) is some(listed)
      and listed.is_empty()
  )
}

pub spec fn are_groups_of(groups: [Group], all_accounts: [Account]) -> Bool {
  is_each_in_one = every response: Int {
    groups.sum(group => group.responses.count(member => member == response))
      == Int(0 <= response < all_accounts.size)
  }

  are_alike_within = every group in groups {
    group.responses.size > 0 and every member in group.responses {
      member < all_accounts.size and every passage: Size {
        group.passages.has(passage) == all_accounts[member].supported.has(passage)
      }
    }
  }

  differ_between = every i in 0..groups.size {
    every j in 0..groups.size {
      i == j or supported_by(groups[i], all_accounts) != supported_by(groups[j], all_accounts)
    }
  }

  is_each_in_one and are_alike_within and differ_between
}

spec fn supported_by(group: Group, all_accounts: [Account]) -> List<Size>? {
  (try all_accounts.get(try group.responses.first())).supported
}

spec fn has_pieces_of_supported(account: Account) -> Bool {
  every passage in account.supported {
    any piece in account.pieces { piece.copy_of?.passage == passage }
  }
}
