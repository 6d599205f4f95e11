import ./figure { Skin }
import ./samples { cluster_of, random_cluster }
import ./seeing { boxes, expect_nothing_hidden, names_in }

test "the racks show each block by its fate" {
  plan = Plan(cluster_of("rack A: a b; rack S: s t; failed: A; group g: a s"))
  figure = racks(plan, min_width)
  (skin, names) = each(
    (Skin.failed_panel, "A (failed) a b"),
    (Skin.panel, "S s t"),
    (Skin.rebuilt, "a"),
    (Skin.stuck, "b"),
    (Skin.survivor, "s"),
    (Skin.unread, "t"),
  )

  expect boxes(figure, [skin]).flat_map(area => names_in(figure, area)).join(" ") == names
}

test "nothing on the page is hidden or cut off" {
  expect_nothing_hidden(page_of(Plan(random_cluster(u64(each(0..200))))))
}

test "long names, wide characters and empty clusters fit too" {
  long = "x".repeat(300)
  text = each(
    "",
    "rack A:; failed: A",
    "rack {long}: a {long} 磁盘; rack S: s; failed: {long}; group {long}: {long} s; group 组: a 磁盘",
  )

  expect_nothing_hidden(page_of(Plan(cluster_of(text))))
}

test "a name can't add markup" {
  file = svg_of(Plan(cluster_of("rack <A>: <script>&; failed: <A>")))
  expect file.contains("&lt;script&gt;&amp;") and not file.contains("<script")
  expect not file.contains("<A>")
}
