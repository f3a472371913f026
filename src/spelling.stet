// Spells a redirect's two addresses, as full URLs or, for --paths and the report, as paths.
import ./address { Address, Page, page_text, shortened, url_of }
import ./flatten { Redirect }

// Returns `from` and `to`, each as a path on the site if that means the same in a rules file.
pub fn short_texts(redirect: Redirect, home: Page) -> (Text, Text) {
  // A target's path is read as being on its rule's origin, which may not be the site's.
  to = if redirect.from[0] == home[0] { redirect.to.short_text(home) } else { redirect.to.text() }
  (Address { page: redirect.from }.short_text(home), to)
}

pub spec fn is_row_of(row: [Text], redirect: Redirect, paths_on: Page?) -> Bool {
  opaque
  (from, to) = (redirect.from.join("/"), url_of(redirect.to))
  site = paths_on?.first() else return row == [from, to]
  target = if redirect.from.first() == site { shortened(to, site) } else { to }
  row == [shortened(from, site), target]
}

// A browser that's at `origin` takes the field for this URL. After //, it would look for a host.
pub spec fn is_read_as(field: [u8], origin: [u8], url: [u8]) -> Bool {
  field == url or (field.starts_with("/") and not field.starts_with("//") and origin + field == url)
}

// **A path never stands for another address,** when `from` is read on the site, and `to` at `from`.
pub proof fn paths_mean_the_same(row: [Text], redirect: Redirect, home: Page) {
  require home.size > 0, redirect.from.size > 0, is_row_of(row, redirect, home)
  claim row.size == 2 and is_read_as(row[0], home[0], redirect.from.join("/"))
  claim is_read_as(row[1], redirect.from[0], url_of(redirect.to))
}

// `paths_on` is the site whose addresses are shortened, if any.
pub fn row_for(redirect: Redirect, paths_on: Page?) -> [Text; 2] {
  claim is_row_of(result, redirect, paths_on)

  home = paths_on else return [page_text(redirect.from), redirect.to.text()]
  (from, to) = short_texts(redirect, home)
  [from, to]
}
