part of chains

spec fn are_fates(rules: Rules, known: Map<Page, Fate>) -> Bool {
  every page, fate in known { is_fate(rules, page, fate) }
}
