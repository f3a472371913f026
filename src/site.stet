// What's known about which pages exist.
import ./address { Page, host_of }
import ./inputs { Input }
import ./rules { Rules }

pub data Site { live: Set<Page>, hosts: Set<Text> }

// A host is the site's own if it has a live page or a rule. Nothing is known about the others.
pub spec fn is_own_host(home: [Text], live: [Page], rules: Rules, host: [u8]) -> Bool {
  host == host_of(home)
    or any page in live { host == host_of(page) }
    or any pattern, _ in rules.by_pattern { host == host_of(pattern.page) }
}

pub spec fn is_the_site(input: Input, rules: Rules, site: Site) -> Bool {
  every page: Page {
    site.live.has(page) == input.live.has(page)
      and site.hosts.has(host_of(page)) == is_own_host(input.home, input.live, rules, host_of(page))
  }
}

pub fn Site.new(home: Page, live: [Page], rules: Rules) -> Site {
  claim every page: Page { result.live.has(page) == live.has(page) }
  claim every page: Page {
    result.hosts.has(host_of(page)) == is_own_host(home, live, rules, host_of(page))
  }

  hosts = [address.host(home)]
    + live.map(page => address.host(page))
    + rules.by_pattern.map((pattern, _) => address.host(pattern.page))
  Site { live: Set.of(live), hosts: Set.of(hosts) }
}

pub fn Site.owns(self, page: Page) -> Bool { @hosts.has(address.host(page)) }
