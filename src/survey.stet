// Looks over a redirect map for everything that findings.stet defines.
import ./address { Page, host_of }
import ./browser { ends_at }
import ./chains { Loop, Outcome, are_true_outcomes }
import ./findings {
  Finding, are_checked_outcomes, are_the_findings, ends_elsewhere, has_every_loop, is_true,
}
import ./flatten { are_listed_outcomes }
import ./inputs { Input }
import ./missing { find_missing }
import ./rules { Rules }
import ./site { Site, is_own_host, is_the_site }
import ./stand_ins { are_stand_in_outcomes, follow_stand_ins, without_folder_ends }
import ./warnings { find_warnings }

pub data Survey {
  findings: List<Finding>,
  other_hosts: List<OtherHost>,  // In the order of their bytes.
  totals: Totals,
  is_broken: Bool,
}

// A host that isn't the site's, and how many listed addresses and stand-ins end there.
pub data OtherHost { name: Text, addresses: Int, prefixes: Int }

pub data Totals { addresses: Int, redirects: Int, shortened: Int, loops: Int, dead_ends: Int }

pub spec fn is_the_survey(input: Input, rules: Rules, survey: Survey) -> Bool {
  are_the_findings(input, rules, survey.findings)
    and has_every_other_host(input, rules, survey.other_hosts)
}

pub spec fn has_every_other_host(input: Input, rules: Rules, hosts: [OtherHost]) -> Bool {
  every page: Page {
    every end: Page {
      if ends_elsewhere(input, rules, page, end) {
        any host in hosts { host.name == host_of(end) }
      }
    }
  }
}

pub fn Survey.new(input: Input, rules: Rules, listed: [Outcome]) -> Survey {
  proved require are_listed_outcomes(rules, input.others, listed)
  claim terminates
  claim is_the_survey(input, rules, result)
  claim result.is_broken == findings.is_broken(input, rules)

  site = Site.new(input.home, input.live, rules)
  stand_ins = follow_stand_ins(rules)
  found = find_all(input, rules, site, listed, stand_ins)
  proof findings.findings_show_breaks(input, rules, found)

  totals = Totals {
    addresses: listed.size,
    redirects: listed.count(outcome => outcome.fate is :ends(_, hops) and hops > 0),
    shortened: listed.count(outcome => outcome.fate is :ends(_, hops) and hops > 1),
    loops: found.count(finding => finding is :loops(_, _)),
    dead_ends: found.count(finding => finding is :dead_end(_, _) | :dead_folder(_, _)),
  }

  Survey {
    findings: found,
    other_hosts: find_other_hosts(proof_only(input), proof_only(rules), site, listed, stand_ins),
    totals,
    is_broken: totals.loops + totals.dead_ends > 0,
  }
}

fn find_all(
  input: Input,
  rules: Rules,
  site: Site,
  listed: [Outcome],
  stand_ins: [Outcome],
) -> List<Finding> {
  proved require is_the_site(input, rules, site), are_listed_outcomes(rules, input.others, listed)
  proved require are_stand_in_outcomes(rules, stand_ins)
  claim are_the_findings(input, rules, result)

  checked = listed + without_folder_ends(proof_only(rules), stand_ins)
  find_loops(input, rules, checked)
    + find_missing(input, rules, site, checked, stand_ins)
    + find_warnings(input, rules, site)
}

// ## Loops

fn find_loops(input: Input, rules: Rules, outcomes: [Outcome]) -> List<Finding> {
  proved require are_checked_outcomes(input, rules, outcomes)
  claim has_every_loop(input, rules, result)
  claim every finding in result { is_true(input, rules, finding) }

  proof chains.outcomes_are_sure(rules, outcomes)
  by_loop(outcomes).map((found, caught) => Finding.loops(found, caught))
}

// Groups the addresses by the loop that catches them.
fn by_loop(outcomes: [Outcome]) -> Map<Frozen<Loop>, List<Page>> {
  // **Every address that's caught is reported,** and no other.
  claim every outcome in outcomes {
    if outcome.fate is :loops(found) {
      result.get(found) is some(pages) and pages.has(outcome.page)
    }
  }

  claim every found, pages in result {
    not pages.is_empty()
      and every page in pages { outcomes.has(Outcome { page, fate: :loops(found) }) }
  }

  var caught = Map<Frozen<Loop>, List<Page>>()
  for outcome in outcomes {
    if outcome.fate is :loops(found) { caught.get_or_insert(found, []).push(outcome.page) }
  }

  caught
}

// ## Other hosts

fn find_other_hosts(
  input: ProofOnly<Input>,
  rules: ProofOnly<Rules>,
  site: Site,
  listed: [Outcome],
  stand_ins: [Outcome],
) -> List<OtherHost> {
  proved require is_the_site(input, rules, site), are_listed_outcomes(rules, input.others, listed)
  proved require are_stand_in_outcomes(rules, stand_ins)
  claim has_every_other_host(input, rules, result)

  by_address = count_by_host(input, rules, site, listed)
  by_prefix = count_by_host(input, rules, site, stand_ins)
  hosts = Set.of(by_address.keys() + by_prefix.keys()).keys().sorted()
  prove every name, _ in by_address { hosts.has(name) }
  prove every name, _ in by_prefix { hosts.has(name) }
  prove every page: Page {
    every end: Page {
      if ends_elsewhere(input, rules, page, end) {
        any host in hosts { host == host_of(end) }
      }
    }
  }

  hosts.map(name => OtherHost {
    name,
    addresses: by_address.get(name) else 0,
    prefixes: by_prefix.get(name) else 0,
  })
}

// Counts the chains that end on each host that isn't the site's.
fn count_by_host(
  input: ProofOnly<Input>,
  rules: ProofOnly<Rules>,
  site: Site,
  outcomes: [Outcome],
) -> Map<Text, Int> {
  proved require is_the_site(input, rules, site)
  proved require are_true_outcomes(rules, outcomes)
  claim every outcome in outcomes {
    every end: Page {
      if ends_at(rules, outcome.page, end)
          and not is_own_host(input.home, input.live, rules, host_of(end)) {
        any host, _ in result { host == host_of(end) }
      }
    }
  }

  proof chains.outcomes_are_sure(rules, outcomes)
  var counts = Map<Text, Int>()
  for at, outcome in outcomes {
    invariant every done in outcomes[..at] {
      if done.fate is :ends(target, _) and not site.hosts.has(host_of(target.page)) {
        any host, _ in counts { host == host_of(target.page) }
      }
    }

    if outcome.fate is :ends(target, _) and not site.owns(target.page) {
      counts.increment(address.host(target.page))
    }
  }

  counts
}
