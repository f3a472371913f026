// A slow, plain version of the spec, on text. It calls none of the program's code.

// With so few names, generated rules often lead to one another.
pub type Name = a | b
pub type Folders = List<Name> where it.size <= 2
pub data Spot { folders: Folders, name: Name? }

pub table Extra | text: Str {
  plain         | ""
  query         | "?r"
  bare_query    | "?"
  fragment      | "#s"
  both          | "?t#u"
}

pub type Kind = exact | prefix_to_page | prefix_to_prefix
pub data Redirect { kind: Kind, from: Spot, to: Spot, extra: Extra }

fn Spot.folder(self) -> Text { "/" + @folders.map(folder => "{folder.name}/").join("") }

pub fn Spot.path(self) -> Text { @folder() + (@name?.name else "") }

pub fn Redirect.source(self) -> Text {
  if @kind == :exact { @from.path() } else { @from.folder() + "*" }
}

pub fn Redirect.target(self) -> Text {
  path = if @kind == :prefix_to_prefix { @to.folder() + "*" } else { @to.path() }
  path + @extra.text
}

pub data Landing { address: Text, hops: Int }

fn redirect_for(redirects: [Redirect], path: Str) -> Redirect? {
  if redirects.first_where(each => each.source() == path) is some(exact) { return exact }
  for size in reverse 0..=min(path.size, 5) {
    if redirects.first_where(each => each.source() == "{path[..size]}*") is some(prefix) {
      return prefix
    }
  }

  none
}

// Follows the redirects as a browser with a lot of patience would. Returns none for a loop.
pub fn browse(redirects: [Redirect], start: Str, query: Str = "", fragment: Str = "") -> Landing? {
  var path: Text = start, carried_query: Text = query, carried_fragment: Text = fragment
  for hops in 0..200 {
    redirect = redirect_for(redirects, path)
      else return Landing { address: path + carried_query + carried_fragment, hops }
    path = if redirect.kind == :prefix_to_prefix {
      redirect.to.folder() + path[redirect.from.folder().size..]
    } else {
      redirect.to.path()
    }

    (own_query, own_fragment) = redirect.extra.text.cut('#')
    if own_query != "" { carried_query = own_query }
    if own_fragment is some(name) { carried_fragment = "#{name}" }
  }

  none
}
