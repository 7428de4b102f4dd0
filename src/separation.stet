// Runs every stage, and groups the responses by the passages that they support.
import ./accounts { Account }
import ./changes { Change }
import ./common_runs { CommonRuns, Threshold }
import ./corpus { Corpus }
import ./passages { Passage }
import ./run_table { RunSize }

// The passages are in the order that the group's first response has them.
pub data Group { passages: List<Size>, responses: List<Size> }

// `accounts` and `changes` have an item for each response.
pub data Separation {
  passages: List<Passage>,
  accounts: List<Account>,
  changes: List<List<Change>>,
  groups: List<Group>,
}

pub fn separate(corpus: Corpus, run_size: RunSize, min_supporters: Threshold) -> Separation {
  found = passages.find(corpus, CommonRuns.find(corpus, run_size, min_supporters))
  all_accounts = accounts.of_responses(corpus, found)
  all_changes = all_accounts.map(account => changes.of_account(account, found))
  groups = group(all_accounts)
  Separation { passages: found, accounts: all_accounts, changes: all_changes, groups }
}

pub fn Separation.shared_word_count(self) -> Int {
  @passages.sum(passage => passage.holders.sum(holder => holder.matches.sum(found => found.size)))
}

// Returns how many of the passage's supporters added nothing and changed nothing, in it or beside
// it.
pub fn Separation.unchanged_count(self, passage: Passage) -> Int {
  passage.holders.count(holder => holder.is_supporter and @changes[holder.response].is_empty())
}

// The largest group comes first, and the responses that support no passage come last.
fn group(all_accounts: [Account]) -> List<Group> {
  var by_passages = Map<List<Size>, List<Size>>()
  for response, account in all_accounts {
    by_passages.get_or_insert(account.supported, []).push(response)
  }

  var groups = by_passages.map((_, responses) => {
    Group { passages: in_reading_order(all_accounts[responses[0]]), responses }
  })

  groups.sort_by(group => (group.passages.is_empty(), -group.responses.size))
  groups
}

fn in_reading_order(account: Account) -> List<Size> {
  in_pieces = Set.of(account.pieces.filter_map(piece => piece.copy_of?.passage))
  in_pieces.keys().filter(passage => account.supported.has(passage))
}
