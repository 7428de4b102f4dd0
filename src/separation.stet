// Runs every stage, and groups the responses by the passages that they support.
import ./accounts { Account, is_account_of, is_divided_into, is_true_copy }
import ./align
import ./changes { Change }
import ./common_runs { CommonRuns, Threshold }
import ./corpus { Corpus }
import ./holders { Holder, are_distinct, count_with_word }
import ./passages { Passage }
import ./run_table { RunSize }

// The passages are in the order that the group's first response has them.
pub data Group { passages: List<Size>, responses: List<Size> }

// `accounts` and `changes` have an item for each response.
pub data Separation {
  passages: List<Passage>,
  accounts: List<Account>,
  changes: List<List<Change>>,
  groups: List<Group>,
}

pub fn separate(corpus: Corpus, run_size: RunSize, min_supporters: Threshold) -> Separation {
  claim result.accounts.size == corpus.responses.size

  // Every word of a response is accounted for, exactly once, as shared or individual.
  claim every response, account in result.accounts {
    is_divided_into(corpus.responses[response].span, account.pieces)
      and every piece in account.pieces { is_true_copy(corpus, result.passages, piece) }
  }

  // A word is only shared if enough different responses have it, however often each repeats it.
  claim every account in result.accounts {
    every passage: Int, offset: Int {
      if account.has_word(passage, offset) {
        count_responses(result.accounts, other => other.has_word(passage, offset)) >= min_supporters
      }
    }
  }

  // A response counts once among the supporters of each passage that it supports, and no other.
  claim every number, passage in result.passages {
    passage.supporter_count()
        == count_responses(result.accounts, account => account.supports(number))
      and passage.supporter_count() >= min_supporters
  }

  // Every response is in exactly one group, with those that support the same passages.
  claim are_groups_of(result.groups, result.accounts)

  found = passages.find(corpus, CommonRuns.find(corpus, run_size, min_supporters))
  all_accounts = accounts.of_responses(corpus, found)
  all_changes = all_accounts.map(account => changes.of_account(account, found))
  proof holders_are_responses(found, all_accounts)
  proof supporters_have_pieces(found, all_accounts)
  groups = group(all_accounts)
  prove every account in all_accounts {
    every passage: Int, offset: Int {
      if account.has_word(passage, offset) {
        0 <= passage < found.size
          and 0 <= offset < found[passage].sources.size
          and count_with_word(found[passage].holders, offset) >= min_supporters
      }
    }
  }

  Separation { passages: found, accounts: all_accounts, changes: all_changes, groups }
}

pub fn Separation.shared_word_count(self) -> Int {
  @passages.sum(passage => passage.holders.sum(holder => holder.matches.sum(found => found.size)))
}

// Returns how many of the passage's supporters added nothing and changed nothing, in it or beside
// it.
pub fn Separation.unchanged_count(self, passage: Passage) -> Int {
  passage.holders.count(holder => holder.is_supporter and @changes[holder.response].is_empty())
}

// The largest group comes first, and the responses that support no passage come last.
fn group(all_accounts: [Account]) -> List<Group> {
  proved require every account in all_accounts { has_pieces_of_supported(account) }
  claim are_groups_of(result, all_accounts)

  var by_passages = Map<List<Size>, List<Size>>()
  for response, account in all_accounts {
    invariant every other: Int {
      by_passages.values().sum(members => members.count(member => member == other))
        == Int(0 <= other < response)
    }

    invariant every supported, members in by_passages {
      members.size > 0 and every member in members {
        member < response and all_accounts[member].supported == supported
      }
    }

    by_passages.get_or_insert(account.supported, []).push(response)
  }

  var groups = by_passages.map((_, responses) => {
    Group { passages: in_reading_order(all_accounts[responses[0]]), responses }
  })

  prove every response: Int {
    groups.sum(group => group.responses.count(member => member == response))
      == by_passages.values().sum(members => members.count(member => member == response))
  }

  prove are_groups_of(groups, all_accounts)
  spec unsorted = groups
  groups.sort_by(group => (group.passages.is_empty(), -group.responses.size))
  prove every response: Int {
    groups.sum(group => group.responses.count(member => member == response))
      == unsorted.sum(group => group.responses.count(member => member == response))
  } by {
    permutation_sum(groups, unsorted, group => group.responses.count(member => member == response))
  }

  groups
}

fn in_reading_order(account: Account) -> List<Size> {
  claim if has_pieces_of_supported(account) {
    every passage: Size { result.has(passage) == account.supported.has(passage) }
  }

  in_pieces = Set.of(account.pieces.filter_map(piece => piece.copy_of?.passage))
  in_pieces.keys().filter(passage => account.supported.has(passage))
}

// The rest of this file defines the terms that the claims use.

spec fn count_responses(all_accounts: [Account], test: fn(Account) -> Bool) -> Int {
  range_list(0, all_accounts.size)
    .count(response => all_accounts.get(response) is some(account) and test(account))
}

pub spec fn are_groups_of(groups: [Group], all_accounts: [Account]) -> Bool {
  is_each_in_one = every response: Int {
    groups.sum(group => group.responses.count(member => member == response))
      == Int(0 <= response < all_accounts.size)
  }

  are_alike_within = every group in groups {
    group.responses.size > 0 and every member in group.responses {
      member < all_accounts.size and every passage: Size {
        group.passages.has(passage) == all_accounts[member].supported.has(passage)
      }
    }
  }

  differ_between = every i in 0..groups.size {
    every j in 0..groups.size {
      i == j or supported_by(groups[i], all_accounts) != supported_by(groups[j], all_accounts)
    }
  }

  is_each_in_one and are_alike_within and differ_between
}

spec fn supported_by(group: Group, all_accounts: [Account]) -> List<Size>? {
  (try all_accounts.get(try group.responses.first())).supported
}

spec fn has_pieces_of_supported(account: Account) -> Bool {
  every passage in account.supported {
    any piece in account.pieces { piece.copy_of?.passage == passage }
  }
}

proof fn supporters_have_pieces(found: [Passage], all_accounts: [Account]) {
  require every passage in found { are_distinct(passage.holders) }
  require every response, account in all_accounts { is_account_of(account, response, found) }
  claim every account in all_accounts { has_pieces_of_supported(account) }

  prove every response, account in all_accounts {
    every passage in account.supported {
      account.supports(passage) and every holder in found[passage].holders {
        if holder.response == response { account.has_word(passage, holder.matches[0].offset) }
      }
    }
  }
}

// Holders are different responses, so counting them is the same as counting responses.
proof fn holders_are_responses(found: [Passage], all_accounts: [Account]) {
  require every passage in found {
    are_distinct(passage.holders)
      and every holder in passage.holders { holder.response < all_accounts.size }
  }

  require every response, account in all_accounts { is_account_of(account, response, found) }

  claim every number, passage in found {
    passage.holders.count(holder => holder.is_supporter)
      == count_responses(all_accounts, account => account.supports(number))
  } by {
    count_by_response(
      passage.holders,
      all_accounts.size,
      holder => holder.is_supporter,
      response => all_accounts.get(response) is some(account) and account.supports(number),
    )
  }

  claim every number, passage in found {
    every offset: Int {
      count_with_word(passage.holders, offset)
        == count_responses(all_accounts, account => account.has_word(number, offset))
    }
  } by {
    count_by_response(
      passage.holders,
      all_accounts.size,
      holder => any each_match in holder.matches { align.has_word(each_match, offset) },
      response => all_accounts.get(response) is some(account) and account.has_word(number, offset),
    )
  }
}

proof fn count_by_response(
  holders: [Holder],
  responses: Int,
  of_holder: fn(Holder) -> Bool,
  of_response: fn(Int) -> Bool,
) {
  require every i, holder in holders {
    holder.response < responses and every j in 0..i { holders[j].response < holder.response }
  }

  require every response in 0..responses {
    of_response(response)
      == any holder in holders { holder.response == response and of_holder(holder) }
  }

  claim holders.count(of_holder) == range_list(0, responses).count(of_response)
  decreases responses

  if responses > 0 {
    is_held = holders.last() is some(last) and last.response == responses - 1
    count_by_response(
      if is_held { holders[..holders.size - 1] } else { holders },
      responses - 1,
      of_holder,
      of_response,
    )
  }
}
