// The lemmas behind requests.stet's claims.
part of requests

// More money pays the same grants, or else it spends more on them than there was before.
proof fn more_money_pays_no_less(streets: [Street], asked: [StreetId], less: Int, more: Int) {
  require 0 <= less <= more
  claim left_after(streets, asked, less) >= 0
  claim accepted_grants(streets, asked, less) == accepted_grants(streets, asked, more)
    or total_quote(streets, accepted_grants(streets, asked, more)) > less

  if asked.size > 0 {
    more_money_pays_no_less(streets, asked[..asked.size - 1], less, more)
  }
}

// A request is settled where it's first made, by what the earlier ones have left.
proof fn paid_if_it_fits(streets: [Street], asked: [StreetId], at: Int, money: Int) {
  require 0 <= at < asked.size and not asked[..at].has(asked[at])
  claim left_after(streets, asked, money) <= left_after(streets, asked[..at], money)
  claim accepted_grants(streets, asked, money).has(asked[at])
    == (0 < quote(streets, asked[at]) <= left_after(streets, asked[..at], money))

  if at < asked.size - 1 {
    paid_if_it_fits(streets, asked[..asked.size - 1], at, money)
  } else {
    only_what_was_asked(streets, asked[..at], money)
  }
}

proof fn only_what_was_asked(streets: [Street], asked: [StreetId], money: Int) {
  claim every id in accepted_grants(streets, asked, money) { asked.has(id) }

  if asked.size > 0 { only_what_was_asked(streets, asked[..asked.size - 1], money) }
}
