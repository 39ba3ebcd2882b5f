import test_tabs { BoundingBox, css }
import ../helpers { are_apart, findings, open_with, overlap }
import ../rules/helpers as courses { among, block, pillar, straight }
import ../rules/samples

with test_tabs

test "both maps draw an obstacle to scale and name it, under the signs and numbers" {
  tab = open_with(among(straight(), [block("Bench", 10, 29, width: 20, length: 1)]))
  for map in [".plan", ".map"] {
    bench = "{map} .obstacle[transform='translate(120 348)']"
    expect tab.count(css("{bench} rect[width='240'][height='12']")) == 1
    expect tab.texts(css("{map} :is(.name-tags, .sign-card, .spot) text"))
      == ["Bench", "START", "SIT", "FINISH", "1"]
    expect tab.attribute(css("{bench} path"), "d") is some(lines)
      and lines.starts_with("M6 0L0 6M12 0L0 12M18 0L6 12")
    tab.click("Print")
  }
}

test "an obstacle's fault is listed, marked, and printed" {
  tab = open_with(among(straight(), [pillar(16, 29)]))
  expect findings(tab) == ["The dog has only 2 ft beside Pillar, and needs 3 ft."]
  expect tab.attribute(css(".plan .paw"), "transform") == "translate(217 372)"
  tab.click("Print")
  expect tab.texts(css(".unmended li"))
    == ["Sign 1, Sit: The dog has only 2 ft beside Pillar, and needs 3 ft."]
}

test "a hidden sign gets a milder finding, and the line of sight is drawn" {
  tab = open_with(among(straight(), [pillar(21, 29)]))
  expect findings(tab) == ["Pillar hides it from the handler."]
  expect tab.count(css(".findings .fault")) == 0
  expect tab.count(css(".plan .glance [cx='276'][cy='288']")) == 1
}

test "names keep clear of the signs, the numbers, the rulers and each other" {
  set_time_limit(120s)
  tab = open_with(among(samples.saturday_novices(), [
    block("Chairs", 48, 38),
    block("Stacked chairs, west", 0, 0),
    pillar(28, 20),
    pillar(26, 20),
    block("Table", 14, 12, width: 8, length: 4),
  ]))
  for map in [".plan", ".map"] {
    names = tab.bounding_boxes(css("{map} .name-tags text"))
    signs = tab.bounding_boxes(css("{map} :is(.sign-card rect, .spot, .across, .down)"))
    expect names.size == 5 and are_apart(names)
    expect names.all(name => not signs.any(sign => overlap(name, sign)))
    tab.click("Print")
  }
}

test "the paw marks the tight place, and leaves the whole name to be read" {
  tab = open_with(among(straight(), [pillar(16, 29)]))
  tab.resize(each(1280, 390), 800)
  name = tab.bounding_box(css(".plan .name-tags text"))
  expect tab.attribute(css(".plan .paw"), "transform") == "translate(217 372)"
  expect not overlap(name, tab.bounding_box(css(".plan .paw")))

  // The name is still within its own height of the pillar.
  near = BoundingBox { ..name, y: name.y - name.height, height: 3.0 * name.height }
  expect overlap(near, tab.bounding_box(css(".plan .obstacle rect")))
}
