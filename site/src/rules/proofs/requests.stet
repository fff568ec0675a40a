// The lemmas behind requests.stet's claims.
part of requests

// More money pays the same grants, or else it spends more on them than there was before.
proof fn more_money_pays_no_less(streets: [Street], granted: [StreetId], less: Int, more: Int) {
  require 0 <= less <= more
  claim left_after(streets, granted, less) >= 0
  claim accepted_grants(streets, granted, less) == accepted_grants(streets, granted, more)
    or total_quote(streets, accepted_grants(streets, granted, more)) > less

  if granted.size > 0 {
    more_money_pays_no_less(streets, granted[..granted.size - 1], less, more)
  }
}

// A request is settled where it's first made, by what the earlier ones have left.
proof fn paid_if_it_fits(streets: [Street], granted: [StreetId], at: Int, money: Int) {
  require 0 <= at < granted.size and not granted[..at].has(granted[at])
  claim left_after(streets, granted, money) <= left_after(streets, granted[..at], money)
  claim accepted_grants(streets, granted, money).has(granted[at])
    == (0 < quote(streets, granted[at]) <= left_after(streets, granted[..at], money))

  if at < granted.size - 1 {
    paid_if_it_fits(streets, granted[..granted.size - 1], at, money)
  } else {
    only_what_was_granted(streets, granted[..at], money)
  }
}

proof fn only_what_was_granted(streets: [Street], granted: [StreetId], money: Int) {
  claim every id in accepted_grants(streets, granted, money) { granted.has(id) }

  if granted.size > 0 {
    only_what_was_granted(streets, granted[..granted.size - 1], money)
  }
}
