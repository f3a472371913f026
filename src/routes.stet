// Says where every address in one folder is sent, whatever that folder is called.
import ./address { Address }
import ./browser { Visit }
import ./rules { redirected }
import ./trips { Segments, bare, carried, visit_to }

// An address goes to `to`, unless it's one of `pages` or is inside one of `folders`. Neither keeps
// an entry that changes nothing, and routes share their folders, since many rules may lead to one.
pub data Route {
  to: Address,
  keeps_rest: Bool,
  pages: Map<Text, Address> = Map(),
  folders: Map<Text, Frozen<Route>> = Map(),
}

// Returns the target of the address that has this rest after the folder.
pub spec fn Route.sends(self, rest: [Text]) -> Visit {
  decreases rest.size

  if rest.size == 1 and @pages.get(rest[0]) is some(target) { return visit_to(target) }
  if rest.size > 1 and @folders.get(rest[0]) is some(inner) { return inner.value.sends(rest[1..]) }
  @usually_sends(rest)
}

pub spec fn Route.usually_sends(self, rest: [Text]) -> Visit {
  Visit { ..visit_to(@to), page: if @keeps_rest { @to.page + rest } else { @to.page } }
}

// Leaves every address in the folder where it is.
pub fn staying_in(folder: [Text]) -> Route {
  claim every rest: Segments { result.sends(rest.all) == bare(folder + rest.all) }

  Route { to: Address { page: folder }, keeps_rest: true }
}

// Returns where a page or a folder with this name goes if it has no entry.
fn Route.usual_target(self, name: Text) -> Address {
  var target = copy @to
  if @keeps_rest { target.page.push(name) }
  target
}

// Returns the route for a folder that's directly inside this one.
pub fn Route.inside(self, name: Text) -> Route {
  claim every rest: Segments {
    if rest.all.size > 0 { result.sends(rest.all) == @sends([name] + rest.all) }
  }

  if @folders.get(name) is some(inner) { return inner.value }
  Route { to: @usual_target(name), keeps_rest: @keeps_rest }
}

pub fn Route.set_page(edit self, name: Text, take target: Address) {
  claim every rest: Segments {
    @sends(rest.all)
      == if rest.all == [name] { visit_to(old target) } else { (old self).sends(rest.all) }
  }

  if target == @usual_target(name) { @pages.swap_remove(name) } else { @pages[name] = target }
}

pub fn Route.set_folder(edit self, name: Text, take inner: Route) {
  claim every rest: Segments {
    @sends(rest.all)
      == if rest.all.size > 1 and rest.all[0] == name {
        (old inner).sends(rest.all[1..])
      } else {
        (old self).sends(rest.all)
      }
  }

  is_plain = inner.pages.is_empty() and inner.folders.is_empty()
  if is_plain and inner.keeps_rest == @keeps_rest and inner.to == @usual_target(name) {
    @folders.swap_remove(name)
  } else {
    @folders[name] = Frozen.of(inner)
  }
}

// Returns the route for visitors who come with the query and fragment of an earlier hop's target.
pub fn Route.after(self, earlier: Address) -> Route {
  claim every rest: Segments {
    result.sends(rest.all) == carried(visit_to(earlier), @sends(rest.all))
  }

  if earlier.query is none and earlier.fragment is none { return self }

  var route = Route { to: redirected(earlier, @to), keeps_rest: @keeps_rest }
  for name, target in @pages {
    invariant every rest: Segments {
      is_done = rest.all.size == 1 and not _rest.has(rest.all[0])
      route.sends(rest.all) == carried(
        visit_to(earlier),
        if is_done { @sends(rest.all) } else { @usually_sends(rest.all) },
      )
    }

    route.set_page(name, redirected(earlier, target))
  }

  for name, inner in @folders {
    invariant every rest: Segments {
      is_done = rest.all.size <= 1 or not _rest.has(rest.all[0])
      route.sends(rest.all) == carried(
        visit_to(earlier),
        if is_done { @sends(rest.all) } else { @usually_sends(rest.all) },
      )
    }

    route.set_folder(name, inner.after(earlier))
  }

  route
}
