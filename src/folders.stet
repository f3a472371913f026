// Finds which folders are in use. A folder is an origin and whole segments, as a prefix is.
import ./address { Page }
import ./rules { Rules, own_address_of }

// So /news/ is inside the folder /news/, and /news and /newsletter/1 aren't.
pub spec fn is_inside(page: [Text], folder: [Text]) -> Bool {
  folder.size < page.size and page[..folder.size] == folder
}

pub fn folder_of(page: [Text]) -> Page {
  claim if page.last() is some(name) { result + [name] == page }

  page.first_items(max(page.size - 1, 0))
}

// Returns the page or the folder that has this name, directly inside a folder.
pub fn child(folder: Page, name: Text) -> Page { folder + [name] }

// **A folder is in use if a live page, or any rule's `from`, is inside it at any depth.**
pub spec fn is_in_use(live: [Page], rules: Rules, folder: [Text]) -> Bool {
  opaque
  (any page in live { is_inside(page, folder) })
    or any pattern, _ in rules.by_pattern { is_inside(own_address_of(pattern), folder) }
}

// The live pages and each rule's own address. A set of all their folders would take memory that
// grows with the square of a page's depth.
pub type Folders { pub readonly pages: List<Page> }
  claim @pages.is_sorted()

pub spec fn Folders.has_page_in(self, folder: [Text]) -> Bool {
  opaque
  any page in @pages { is_inside(page, folder) }
}

pub fn Folders.new(live: [Page], rules: Rules) -> Folders {
  claim every folder: Page { result.has_page_in(folder) == is_in_use(live, rules, folder) }
  claim every pattern, _ in rules.by_pattern { result.pages.has(own_address_of(pattern)) }

  var pages = live + rules.by_pattern.map((pattern, _) => pattern.own_address())
  pages.sort()
  Folders { pages }
}

// Returns true if the folder is in use. Whatever is inside a folder sorts right after it.
pub fn Folders.has(self, folder: Page) -> Bool {
  claim result == @has_page_in(folder)

  at = @pages.partition_point(page => page <= folder)
  prove every page in @pages {
    if is_inside(page, folder) { at < @pages.size and is_inside(@pages[at], folder) }
  } by {
    if at < @pages.size { sorts_together(folder, @pages[at], page) }
  }

  @pages.get(at) is some(page) and folder.size < page.size and page[..folder.size] == folder
}

// Returns the pages that are inside a folder, at any depth.
pub fn Folders.pages_in(self, folder: Page) -> [Page] {
  claim every page in result { is_inside(page, folder) }
  claim every page in @pages {
    if is_inside(page, folder) { result.has(page) }
  }

  start = @pages.partition_point(page => page <= folder)
  var end = start
  while @pages.get(end) is some(page)
      and folder.size < page.size
      and page[..folder.size] == folder {
    invariant start <= end <= @pages.size
      and every at in start..end { is_inside(@pages[at], folder) }

    end += 1
  }

  prove every at, page in @pages {
    if is_inside(page, folder) { start <= at < end }
  } by {
    sorts_together(folder, page, page)
    prove start <= at
    if end <= at {
      prove folder < @pages[end] and @pages[end] <= page

      // The page that stopped the search would be inside the folder too.
      sorts_together(folder, @pages[end], page)
    }
  }

  @pages[start..end]
}

proof fn sorts_together(folder: Page, between: Page, page: Page) {
  require is_inside(page, folder)
  claim folder < page
  claim if folder < between and between <= page { is_inside(between, folder) }
}
