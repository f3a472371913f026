// A slow, plain version of the spec, on text. It calls none of the program's code.
//
// It never parses an address. A generated one knows its own normal form, and is written for the
// program in one of several ways that have to mean the same.

// `home` is the one that's given as --site.
pub table Origin | scheme: Str | authority: Str | loud: Str {
  home           | "https"     | "a.test"       | "HTTPS://A.Test:443"
  http           | "http"      | "a.test"       | "Http://a.TEST:80"
  port           | "https"     | "a.test:80"    | "https://A.test:080"
  other          | "https"     | "b.test"       | "https://B.test:"
}

// With so few names, generated rules often lead to one another.
pub table Name | normal: Str | typed: Str | escaped: Str {
  a            | "a"         | "a"        | "%61"
  accent       | "%C3%A9"    | "é"        | "%c3%a9"
}

pub type Spelling = path | full | no_scheme | escaped | dotted | relative
pub type FolderNames = List<Name> where it.size <= 2
pub data Spot { origin: Origin, folders: FolderNames, name: Name?, spelling: Spelling }

pub table Extra | text: Str {
  plain         | ""
  query         | "?r"
  bare_query    | "?"
  fragment      | "#s"
  both          | "?t#u"
  odd           | "?%7e,é/../#"
}

pub type Kind = exact | prefix_to_page | prefix_to_prefix
pub data SampleRedirect { kind: Kind, from: Spot, to: Spot, extra: Extra }

// All that the command is given.
pub data SampleInput { redirects: List<SampleRedirect>, others: List<Spot>, live: List<Spot> }

// ## What the addresses mean

pub fn Origin.url(self) -> Text { "{@scheme}://{@authority}" }

pub fn Spot.folder(self) -> Text {
  "{@origin.url()}/" + @folders.map(folder => "{folder.normal}/").join("")
}

pub fn Spot.url(self) -> Text { @folder() + (@name?.normal else "") }

pub fn SampleRedirect.source(self) -> Text {
  if @kind == :exact { @from.url() } else { @from.folder() + "*" }
}

pub fn SampleRedirect.target(self) -> Text {
  url = if @kind == :prefix_to_prefix { @to.folder() + "*" } else { @to.url() }
  url + @extra.text
}

fn Spot.at_home(self) -> Spot { Spot { ..self, origin: :home } }

// Moves every address to one origin, where many more of them meet.
pub fn SampleInput.at_home(self) -> SampleInput {
  SampleInput {
    redirects: @redirects.map(each => SampleRedirect {
      ..each,
      from: each.from.at_home(),
      to: each.to.at_home(),
    }),
    others: @others.map(spot => spot.at_home()),
    live: @live.map(spot => spot.at_home()),
  }
}

// ## How they're written

// Writes the spot for a reader who is at `base`, or with none, at the site's root.
fn Spot.written(self, is_prefix: Bool, base: Spot? = none) -> Text {
  here = base?.origin else Origin.home
  var names: List<Name?> = @folders.map(folder => some(folder))
  names.push(if is_prefix { none } else { @name })
  segments: List<Text> =
    names.map(name => "{(if @spelling == :escaped { name?.escaped } else { name?.typed }) else ""}")

  star = if is_prefix { "*" } else { "" }
  path = "/{segments.join("/")}{star}"
  if @spelling == :relative and @origin == here and base is some(from) {
    var shared = min(from.folders.size, @folders.size)
    while from.folders[..shared] != @folders[..shared] { shared -= 1 }
    rest = "../".repeat(from.folders.size - shared) + segments[shared..].join("/") + star
    return if rest.is_empty() { "." } else { rest }
  }

  match @spelling {
    :path if @origin == here => path
    :no_scheme if @origin.scheme == here.scheme => "//{@origin.authority}{path}"
    :escaped => @origin.loud + path
    :dotted => "{@origin.url()}/./x/%2e%2E{path}"
    else => @origin.url() + path
  }
}

pub fn csv_row(from: Str, to: Str) -> Text {
  if to.has(',') { "{from},\"{to}\"\n" } else { "{from},{to}\n" }
}

pub fn SampleRedirect.row(self) -> Text {
  to = @to.written(@kind == :prefix_to_prefix, base: @from)
  csv_row(@from.written(@kind != :exact), to + @extra.text)
}

pub fn rules_file(redirects: [SampleRedirect]) -> Text {
  "from,to\n" + redirects.map(redirect => redirect.row()).join("")
}

pub fn list_file(spots: [Spot]) -> Text { spots.map(spot => spot.written(false)).join("\n") }

// ## What a browser does

pub data Landing { address: Text, hops: Int }

// Returns the position of the rule that applies.
pub fn redirect_for(redirects: [SampleRedirect], url: Str) -> Int? {
  if redirects.find_where(each => each.kind == :exact and each.source() == url) is some(at) {
    return at
  }

  longest = try redirects
    .filter(each => each.kind != :exact and url.starts_with(each.from.folder()))
    .min_by(each => -each.from.folders.size)
  redirects.find(longest)
}

pub fn SampleRedirect.applied_to(self, url: Str) -> Text {
  if @kind == :prefix_to_prefix { @to.folder() + url[@from.folder().size..] } else { @to.url() }
}

// Follows the redirects as a browser with a lot of patience would. Returns none for a loop.
pub fn browse(
  redirects: [SampleRedirect],
  start: Str,
  query: Str = "",
  fragment: Str = "",
) -> Landing? {
  var url: Text = start, carried_query: Text = query, carried_fragment: Text = fragment
  for hops in 0..200 {
    at = redirect_for(redirects, url)
      else return Landing { address: url + carried_query + carried_fragment, hops }
    redirect = redirects[at]
    url = redirect.applied_to(url)
    (own_query, own_fragment) = redirect.extra.text.cut('#')
    if own_query != "" { carried_query = own_query }
    if own_fragment is some(name) { carried_fragment = "#{name}" }
  }

  none
}
