import test_tabs { BrowserTab, css, open_tab }
import ../helpers { open_with }
import ../rules/geometry { Point }
import ../rules/helpers as courses { among, block, corner, pillar }
import ../rules/obstacle { Obstacle }
import ../rules/samples
import ../rules/sketch { feet, sketch }

with test_tabs

fn column(tab: BrowserTab, number: Int) -> List<Text> {
  tab.texts(css(".setup td:nth-child({number})"))
}

test "the setup list paces out the course, in the instructor's own pace and units" {
  tab = open_with(corner())
  tab.click("Print")
  expect column(tab, 1) == ["", "1", ""]
  expect tab.texts(css(".setup td b")) == ["Start", "Right Turn", "Finish"]
  expect column(tab, 3) == [
    "From the south-west corner, 2 paces east, then 2 paces north.",
    "From the starting spot, 10 paces north.",
    "From spot 1, 10 paces east.",
  ]
  expect column(tab, 4)[1] == "1½ paces north, facing south."
  expect column(tab, 5) == ["5 ft", "5 ft", "30 ft"]

  tab.type("My pace", "24")
  tab.click("Meters")
  expect column(tab, 3)[2] == "From spot 1, 12½ paces east."
  expect column(tab, 6) == ["10.67 m", "3.05 m", "3.05 m"]
  expect tab.has_text(css(".setup header"), "Bring 3 sign holders. One pace is 61 cm.")
}

test "printing from the editor gives just the sheets, with any problems that are left" {
  tab = open_tab("/")
  tab.click("Mirror")
  expect not tab.is_visible(css(".map"))
  tab.set_printing(true)
  expect tab.is_visible(css(".map"))
    and not tab.is_visible(css(".plan"))
    and not tab.is_visible("Mirror")
  expect tab.texts(css(".paper header p"))
    == ["50 × 40 ft ring, 10 signs", "Bring 12 sign holders and 3 cones. One pace is 30 in."]
  expect tab.texts(css(".key li"))[..4]
    == ["1 Spiral Right", "2 Left Turn", "3 270° Left", "4 Slow"]
  expect tab.texts(css(".key li")).last() == "10 Down"
  expect tab.texts(css(".map .spot[transform='translate(48 348)']")) == ["1"]
  expect tab.texts(css(".unmended li"))
    == ["Sign 1, Spiral Right: The dog has only 2 ft beside the fence, and needs 3 ft."]
}

test "the longest course has every row in its list" {
  var course = corner()
  for east in 0..49 { course.insert(1, :sit, feet(east, 30), :south) }
  tab = open_with(course)
  tab.click("Print")
  expect column(tab, 1)[1..51] == List.filled_by(50, i => "{i + 1}")
}

test "keys don't move a chosen sign while the sheets are showing" {
  tab = open_with(corner())
  tab.focus("Sign 1, Right Turn")
  tab.press_in("Plan", "right")
  tab.press_in("My pace", "right")
  expect tab.is_disabled("Undo")
}

test "the sheets fit across A4 paper" {
  tab = open_tab("/")
  tab.resize(700, 1000)
  tab.set_printing(true)
  expect not tab.overflows_horizontally(css("html, .paper"))
}

test "the setup list paces round an obstacle that leaves the course sound" {
  tab = open_with(among(samples.saturday_novices(), [block("Chairs", 48, 38)]))
  expect tab.is_visible("Ready to walk")
  tab.click("Print")
  expect column(tab, 3)[0] == "From the north-east corner, 1½ paces west, then 15 paces south."
}

test "a spot that can't be paced to is found with the tape" {
  course = sketch(50, 40, [(:start, 4, 36), (:sit, 4, 22), (:finish, 46, 4)])
  tab = open_with(among(course, [pillar(9, 28)]))
  tab.click("Print")
  expect column(tab, 3)[1..]
    == ["From the starting spot, 5½ paces north.", "Find it with the tape."]
  expect column(tab, 5)[2] == "46 ft" and column(tab, 6)[2] == "4 ft"
}

test "the paces go along a spiral's cones first, even if the sideways ones then come next" {
  course = sketch(50, 40, [
    (:start, 20, 37), (:spiral_right, 20, 29), (:left_turn, 40, 18), (:finish, 40, 6),
  ])
  in_the_way = Obstacle { ..pillar(0, 0), at: Point { x: 444, y: 234 } }
  (obstacles, row): (List<Obstacle>, Str) = each(
    ([], "From spot 1, 3½ paces north, then 8 paces east, then 1 pace north."),
    ([in_the_way], "From spot 1, 3½ paces north, then 1 pace north, then 8 paces east."),
  )
  tab = open_with(among(course, obstacles))
  expect tab.is_visible("Ready to walk")
  tab.click("Print")
  expect column(tab, 3)[2] == row
}
