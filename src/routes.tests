import ./helpers { at }

fn to_news() -> Route { staying_in(at("/news").page) }

test "a folder with no entry goes the way of the one around it" {
  expect to_news().inside("a") == staying_in(at("/news/a").page)
  fixed = Route { to: at("/archive?q"), keeps_rest: false }
  expect fixed.inside("a") == fixed
}

test "an entry that changes nothing isn't kept" {
  var route = to_news()
  route.set_page("a", at("/news/a#top"))
  route.set_folder("b", Route { to: at("/news/b"), keeps_rest: false })
  expect route.pages.size == 1 and route.folders.size == 1

  route.set_page("a", at("/news/a"))
  route.set_folder("b", staying_in(at("/news/b").page))
  expect route == to_news()
}

test "an earlier query or fragment only counts where there's no later one" {
  var route = to_news(), inner = staying_in(at("/b").page)
  inner.set_page("c", at("/c?later"))
  route.set_folder("b", inner)
  route.set_page("a", at("/news/a#top"))

  later = route.after(at("/?earlier#top"))
  expect later.to == at("/news?earlier#top") and later.pages.is_empty()
  expect later.inside("b").to == at("/b?earlier#top")
  expect later.inside("b").pages["c"] == at("/c?later#top")
}
