// Why counting a passage's holders is the same as counting responses.
part of separation

spec fn are_accounts_of(all_accounts: [Account], found: [Passage]) -> Bool {
  (every passage in found {
    are_distinct(passage.holders)
      and every holder in passage.holders { holder.response < all_accounts.size }
  }) and every response, account in all_accounts { is_account_of(account, response, found) }
}

proof fn supporters_have_pieces(found: [Passage], all_accounts: [Account]) {
  require are_accounts_of(all_accounts, found)
  claim every account in all_accounts { has_pieces_of_supported(account) }

  prove every response, account in all_accounts {
    every passage in account.supported {
      account.supports(passage) and every holder in found[passage].holders {
        if holder.response == response { account.has_word(passage, holder.matches[0].offset) }
      }
    }
  }
}

proof fn holders_are_responses(found: [Passage], all_accounts: [Account]) {
  require are_accounts_of(all_accounts, found)

  claim every number, passage in found {
    passage.holders.count(holder => holder.is_supporter)
      == count_responses(all_accounts, account => account.supports(number))
  } by {
    count_by_response(
      passage.holders,
      all_accounts.size,
      holder => holder.is_supporter,
      response => all_accounts.get(response) is some(account) and account.supports(number),
    )
  }

  claim every number, passage in found {
    every offset: Int {
      count_with_word(passage.holders, offset)
        == count_responses(all_accounts, account => account.has_word(number, offset))
    }
  } by {
    count_by_response(
      passage.holders,
      all_accounts.size,
      holder => any each_match in holder.matches { align.has_word(each_match, offset) },
      response => all_accounts.get(response) is some(account) and account.has_word(number, offset),
    )
  }
}

proof fn unchanged_are_word_for_word(
  corpus: Corpus,
  found: [Passage],
  all_accounts: [Account],
  all_changes: [List<Change>],
) {
  require are_accounts_of(all_accounts, found), all_changes.size == all_accounts.size
  require every response, account in all_accounts {
    all_changes[response].is_empty() == is_word_for_word(corpus, account, found)
  }

  claim every number, passage in found {
    count_unchanged(passage.holders, all_changes) == count_responses(all_accounts, account => {
      account.supports(number) and is_word_for_word(corpus, account, found)
    })
  } by {
    count_by_response(
      passage.holders,
      all_accounts.size,
      holder => holder.is_supporter
        and all_changes.get(holder.response) is some(listed)
        and listed.is_empty(),
      response => all_accounts.get(response) is some(account)
        and account.supports(number)
        and is_word_for_word(corpus, account, found),
    )
  }
}

proof fn count_by_response(
  holders: [Holder],
  responses: Int,
  of_holder: fn(Holder) -> Bool,
  of_response: fn(Int) -> Bool,
) {
  require every i, holder in holders {
    holder.response < responses and every j in 0..i { holders[j].response < holder.response }
  }

  require every response in 0..responses {
    of_response(response)
      == any holder in holders { holder.response == response and of_holder(holder) }
  }

  claim holders.count(of_holder) == range_list(0, responses).count(of_response)
  decreases responses

  if responses > 0 {
    is_held = holders.last() is some(last) and last.response == responses - 1
    count_by_response(
      if is_held { holders[..holders.size - 1] } else { holders },
      responses - 1,
      of_holder,
      of_response,
    )
  }
}
