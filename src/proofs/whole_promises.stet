// Why any loop catches an exact rule's address or a stand-in.
part of whole_promises

// An address meets the same rules as its folder's stand-in, until it meets an exact rule or a
// deeper prefix. That one's own stand-in then takes over, with a shorter rest.
proof fn ends_like_stand_in(rules: Rules, folder: [Text], rest: [Text], hops: Int) {
  require names_no_stand_in(rules), has_no_loop(rules), rest.size > 0
  require not lasts(rules, stand_in_for(folder), hops)
  claim not is_endless(rules, folder + rest)
  decreases (rest.size, max(hops, 0))

  page = folder + rest
  if rule_for(rules, page) is some(rule) {
    if not rule.from.is_prefix { return }
    if rule.from.page.size > folder.size {
      shorter = page[rule.from.page.size..]
      prove every other: Hops {
        if not lasts(rules, stand_in_for(rule.from.page), other.count) {
          not is_endless(rules, page)
        }
      } by {
        ends_like_stand_in(rules, rule.from.page, shorter, other.count)
      }
    } else {
      // No rule names the stand-in, so it meets this rule too.
      prove rule_for(rules, stand_in_for(folder)) == rule
      if rule.keeps_rest {
        next = next_page(rule, folder)
        ends_like_stand_in(rules, next, rest, hops - 1)
      }

      ends_if_next_does(rules, page)
    }
  }
}

proof fn ends_if_next_does(rules: Rules, page: [Text]) {
  require not is_endless(rules, browser.step(rules, page))
  claim not is_endless(rules, page)

  prove every hops: Hops {
    if not lasts(rules, browser.step(rules, page), hops.count) { not is_endless(rules, page) }
  } by {
    prove not lasts(rules, page, Hops { count: hops.count + 1 }.count)
  }
}
