import ./helpers { at, lines_of, rules_of }
import ./model

fn fate_of(lines: [Text], start: Str) -> Fate {
  follow_all(rules_of(lines), [at(start).page])[0].fate
}

fn looping(lines: List<Int>, grows: Bool) -> Fate { :loops(Frozen.of(Loop { lines, grows })) }

test "a chain is followed through exact and prefix rules" {
  lines: List<Text> = ["/a /blog/a", "/blog/* /news/*", "/news/a /story"]
  expect fate_of(lines, "/a") == :ends(at("/story"), 3)
  expect fate_of(lines, "/blog/b") == :ends(at("/news/b"), 1)
  expect fate_of(lines, "/story") == :ends(at("/story"), 0)
}

test "the last query and the last fragment of a chain win" {
  expect fate_of(["/a /b?1#1", "/b /c?2", "/c /d"], "/a") == :ends(at("/d?2#1"), 3)
}

test "a loop is the same wherever it's entered" {
  lines: List<Text> = ["/in /c", "/a /b", "/c /a", "/b /c"]
  expect fate_of(lines, each("/in", "/a", "/b", "/c")) == looping([2, 4, 3], grows: false)
}

test "a loop that uses its first rule twice is the same wherever it's entered" {
  grows = each(false, true)
  lines: List<Text> = [
    "/a/* /*",
    if grows { "/b/* /a/c/x/*" } else { "/b/* /a/c/*" },
    "/c/* /a/b/*",
  ]
  expect fate_of(lines, each("/b/x", "/c/x", "/a/b/x", "/a/c/x")) == looping([1, 2, 3], grows)
}

test "a lap is started where it reads lowest" {
  for size in 1..=7 {
    for digits in 0..3.pow(size) {
      lap = List.filled_by(size, at => digits / 3.pow(at) % 3)
      turns = List.filled_by(size, at => lap[at..] + lap[..at])
      expect turns[lowest_start(lap)] == turns.min()
    }
  }
}

test "a rule that only adds a query or a fragment loops" {
  expect fate_of([each("/a /a?q", "/a /a#f")], "/a") == looping([1], grows: false)
}

test "a loop that never repeats an address is found" {
  expect fate_of(["/a/* /a/b/*"], "/a/x") == looping([1], grows: true)
  expect fate_of(["/a/* /b/c/d/*", "/b/c/* /a/*"], "/a/") == looping([1, 2], grows: true)
}

test "using a rule again isn't a loop" {
  expect fate_of(["/a/* /*"], "/a".repeat(50) + "/x") == :ends(at("/x"), 50)
  expect fate_of(["/a/* /a/b/*", "/a/b/b/b/b/x /out"], "/a/x") == :ends(at("/out"), 5)
}

test "a chain may be far longer than the list of rules" {
  var lines: List<Text> = ["/0/* /*"]
  for n in 1..=10 { lines.push("/{n}/* /{n - 1}/{n - 1}/*") }
  expect fate_of(lines, "/10/x") == :ends(at("/x"), 2047)
}

// Returns what's remembered once these chains have been followed.
fn memo_after(lines: [Text], starts: [Text]) -> Memo {
  rules = rules_of(lines)
  var memo = Memo.new(rules)
  for start in starts { _ = follow(rules, at(start).page, edit memo) }
  memo
}

type Depth = Int where 1 <= it <= 40

test "a deep rule that's never met doesn't add to the fates that a chain keeps" (depth: Depth) {
  lines = each<List<Text>>(
    ["/a/* /a/b/*"],
    ["/a/* /b/c/d/*", "/b/c/* /a/*"],
    ["/a/* /b/*", "/b/* /a/*"],
    ["/a/* /b/c/*"],
  )
  path = "/z".repeat(depth)
  deep: Text = each("{path} /out", "{path}/* /out", "/out {path}")
  expect memo_after(lines + [deep], ["/a/x"]).fates.size == memo_after(lines, ["/a/x"]).fates.size
}

// Counts the hops that are followed from the last of these addresses, after the others.
fn hops_for_last(lines: [Text], starts: [Text]) -> Int {
  memo = memo_after(lines, starts[..starts.size - 1])
  var trail = List<Hop>()
  _ = walk(rules_of(lines), at(starts[starts.size - 1]).page, memo, edit trail)
  trail.size
}

// Each makes the addresses in /a/ longer forever.
table Growth  | lines: Str {
  one_rule    | "/a/* /a/b/*"
  whole_site  | "/* /b/*"
  own_name    | "/a/* /a/a/*"
  with_a_dip  | "/a/* /b/c/d/*,/b/c/* /a/*"
  after_a_cut | "/a/* /*,/* /b/*"
  two_hosts   | "/* x/b/*,x/* /*"
}

table DeepRule | line: Str {
  exact        | "@/old /out"
  prefix       | "@/old/* /out"
  other_host   | "y@/* /out"
  target       | "/out @"
}

table Word | text: Str {
  a        | "a"
  b        | "b"
  d        | "d"
  old_page | "old"
  shop     | "shop"
}

type Words = List<Word> where it.size <= 3

fn path_of(words: [Word]) -> Text { words.map(word => "/{word.text}").join("") }

test "a deep rule doesn't send each address in a growing loop as deep" (
  growth: Growth,
  deep: DeepRule,
  folder: Word,
  before: Words,
  after: Words,
  has_old_names: Bool,
) {
  var lines: List<Text> = growth.lines.split(',').map(line => "{line}")
  lines.push(deep.line.replace("@", "/a" + "/{folder.text}".repeat(60)))
  starts = List.filled_by(5, n => "/a{path_of(before)}/{n}{path_of(after)}")
  if has_old_names { lines.append(starts.map(start => "/was{start} {start}")) }

  // A chain that does meet the deep rule has that many hops.
  if fate_of(lines, starts[4]) is :loops(_) { expect hops_for_last(lines, starts) < 40 }
}

test "a long walk keeps only a few heads" {
  memo = memo_after(["/* /b/*", "y{"/b".repeat(500)} /out"], ["/x"])
  expect memo.loops_by_head.size <= 10
}

test "an address has the same fate after others as it has alone" (
  growth: Growth,
  more: List<(DeepRule, Words)>,
  paths: List<Words>,
) {
  var lines: List<Text> = growth.lines.split(',').map(line => "{line}")
  lines.append(more.map(((deep, words)) => deep.line.replace("@", "/a{path_of(words)}")))
  starts: List<Text> = paths.flat_map(words => ["/a{path_of(words)}/1", "/a{path_of(words)}"])
  for index, outcome in follow_all(rules_of(lines), starts.map(start => at(start).page)) {
    expect outcome.fate == fate_of(lines, starts[index])
  }
}

test "chains end where the model's do" (generated: model.SampleInput) {
  input = each(generated, generated.at_home())
  all = rules_of(lines_of(input.redirects))
  urls = input.others.map(start => start.url())
  for index, outcome in follow_all(all, urls.map(url => at(url).page)) {
    url = urls[index]
    expected = model.browse(input.redirects, url, "?mine", "#mine")
    match outcome.fate {
      :loops(_) => expect expected is none
      :ends(target, hops) => {
        address = redirected(at("{url}?mine#mine"), target).text()
        expect expected == model.Landing { address, hops }
      }
    }
  }
}
