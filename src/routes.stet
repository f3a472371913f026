// Says where every address in one folder is sent, whatever that folder is called.
import ./address { Address }
import ./rules { redirected }

// An address goes to `to`, unless it's one of `pages` or is inside one of `folders`. Neither keeps
// an entry that changes nothing, and routes share their folders, since many rules may lead to one.
pub data Route {
  to: Address,
  keeps_rest: Bool,
  pages: Map<Text, Address> = Map(),
  folders: Map<Text, Frozen<Route>> = Map(),
}

// Leaves every address in the folder where it is.
pub fn staying_in(folder: [Text]) -> Route {
  Route { to: Address { page: folder }, keeps_rest: true }
}

// Returns where a page or a folder with this name goes if it has no entry.
fn Route.usual_target(self, name: Text) -> Address {
  var target = copy @to
  if @keeps_rest { target.page.push(name) }
  target
}

// Returns the route for a folder that's directly inside this one.
pub fn Route.inside(self, name: Text) -> Route {
  if @folders.get(name) is some(inner) { return inner.value }
  Route { to: @usual_target(name), keeps_rest: @keeps_rest }
}

pub fn Route.set_page(edit self, name: Text, take target: Address) {
  if target == @usual_target(name) { @pages.swap_remove(name) } else { @pages[name] = target }
}

pub fn Route.set_folder(edit self, name: Text, take inner: Route) {
  is_plain = inner.pages.is_empty() and inner.folders.is_empty()
  if is_plain and inner.keeps_rest == @keeps_rest and inner.to == @usual_target(name) {
    @folders.swap_remove(name)
  } else {
    @folders[name] = Frozen.of(inner)
  }
}

// Returns the route for visitors who come with the query and fragment of an earlier hop's target.
pub fn Route.after(self, earlier: Address) -> Route {
  if earlier.query is none and earlier.fragment is none { return self }

  var route = Route { to: redirected(earlier, @to), keeps_rest: @keeps_rest }
  for name, target in @pages { route.set_page(name, redirected(earlier, target)) }
  for name, inner in @folders { route.set_folder(name, inner.after(earlier)) }
  route
}
