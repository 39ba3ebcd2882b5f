# Reviews

## 2027-01-08, at 7308b6f

I drove the built page in Chromium, with real presses and keys. A place such as (20, 36) is in feet from the west and north fences of a 50 × 40 ft ring. Signs face the handler, and an obstacle is 2 × 2 ft, placed by its north-west corner.

These turned up nothing wrong:

- About 2,800 random steps (accept, drag, add, remove, turn, mend, mirror, undo, reload), compared with a model that goes by the findings' words. 737 findings were accepted, and 549 of those lapsed. The sheets always listed what the page did.
- 180 placings of an obstacle beside the walk. No paw, card or number covered its name.
- A file that's opened twice, cut short, empty or edited by hand; odd course names in a download; odd numbers in the forms; keys under a dialog; full storage; and unreadable storage, twice over.
- Printing 50 signs and 12 obstacles in rings of 150 × 150, 15 × 150 and 15 × 15 ft. A row of the setup list can be split between two pages.

### Bugs, worst first

1. **A course is "Ready to walk" with a pillar in the dog's room.**
   - Input: Start (20, 36), Sit (20, 20), Finish (40, 20), with Pillar at (16.5, 16.5). Accept the only finding, that Finish is 20 ft to the handler's right.
   - Right: not "Ready to walk", by rule 7. The team has to turn from north to east at sign 1, which swings the dog past Pillar. With a Right Turn in place of Sit, it's the same turn on the same spot, and the page says "The dog has only 2.1 ft beside Pillar, and needs 3 ft", which can't be accepted.
   - Seen: "Ready to walk", and Pillar is named in no finding.
2. **Renaming a course turns its ring from feet into meters.**
   - Input: in a 40 × 30 ft ring, open "Rename or resize…" and type only a new name. In a second tab, press "m". Go back to the first, and press Save.
   - Right: the ring is still 40 × 30 ft, since nobody typed a size. README.md says that this form starts afresh when another tab makes a change.
   - Seen: the fields keep 40 and 30 while their labels change to meters. The ring is saved as 40 × 30 m, which is 131.25 × 98.4 ft, with no question.
3. **The setup list of a course that's "Ready to walk" paces out through the fence, or through a pillar.**
   - Input: Start (4, 36), Sit (4, 22), Finish (46, 4). Accept the only finding, that Finish is off course.
   - Right: directions that can be walked in her hall. The straight way from spot 1 to Finish is inside the ring and clear.
   - Seen: "From spot 1, 17 paces north-east, then 6½ paces south-east." At 30 in a pace, she turns at (34, −8), which is 8 ft beyond the north fence. The sheet has no warning.
   - Likewise, Start (5, 36), Sit (5, 30), Finish (40, 14), with Pillar at (24, 9), gives "14½ paces north-east", straight through Pillar.
4. **A double click on "Accept" accepts two findings.**
   - Input: Start (20, 36), Left Turn (20, 8), Left Turn (6, 8), Left Turn (6, 30), Left Turn (13, 30), Sit (13, 22), Finish (13, 14). Double-click "Accept" under the finding about sign 5.
   - Right: "1 thing to look at". She never chose the finding about Finish, so by rule 11 it stays listed.
   - Seen: "Ready to walk" and "2 accepted", the sheets list neither, and one Undo brings back only one. It didn't happen when I tried two findings that are under different signs.

### For the owner to decide

README.md names the first three, so they look deliberate. In each of the four, accepting one finding gives "Ready to walk" with a problem that the instructor was never shown. Should that problem be listed?

- **An accepted off-course walk isn't measured against signs and cones.** Start (5, 36), Sit (5, 20), Left Turn (45, 20), Left Turn (45, 5), Left Turn (25, 5), Spiral Right (25, 14), Finish (12, 23) has one finding. Once that's accepted, the walk to sign 2 goes straight over the Sit sign, the Finish sign and a cone.
- **An accepted squeeze hides every wider one on that walk.** Start (20, 36), Left Turn (20, 5), Left Turn (6, 5), Left Turn (6, 30), Left Turn (15, 30), Sit (15, 22), Finish (15, 14). Accept its three findings, one of which is 1 ft beside sign 4. The dog also has only 2 ft beside sign 5, and nothing says so.
- **A sign with an accepted fault is never flagged as hidden.** Start (20, 36), Sit (20, 24), Finish (40, 24), with Pillar at (30, 25). Accept that Finish is off course. Pillar stands between the handler and the Finish sign.
- **An accepted "hides it" covers a second obstacle too.** Start (20, 36), Sit (20, 24), Finish (20, 6), with Pillar at (21, 29). Accept the finding, and add Chairs at (22, 26). The course stays ready, though Chairs alone gives "Chairs hides it from the handler."

## 2027-01-08, second review, at e531855

I drove the built page in Chromium again, and looked at touch, zoom, dropping new signs, and courses with nothing accepted. Places are given as above.

These turned up nothing wrong:

- About 6,700 random courses with drifts, diagonals, cones and obstacles. Each of their 4,600 mending buttons cleared its finding, added no fault, and was undone. The mirror flagged the same signs as off course and as facing away.
- The 1,567 of those that were "Ready to walk", with the team's room swept along the line that the map draws, to within 2 in. It met no sign, cone or obstacle, and crossed the fence only from a Start that's on it. Pacing each setup list as it's worded, at 30 in, missed no spot by over 11 in.
- Dragging signs, obstacles and rows with one finger; renumbering by keyboard, with a sign removed or the course mirrored meanwhile; Undo after the focused control has gone; and "Walk it" on "Saturday novices".
- Printing in dark mode, on A5, and with Help, a menu or a toast showing. In landscape, the map's key gets a page to itself.
- A tab that sleeps through another's edit; 40 courses in the menu; files with a byte-order mark or 19-digit ids; and obstacle names with emoji, Hebrew or markup, through a reload.

### Bugs, worst first

1. **On a phone, a pinch moves a sign if either finger lands on one.**
   - Input: on a 390 × 800 touch screen, in "Saturday novices", put one finger on the floor at (15, 15), and then another on number 4. Spread them, each by 60 px sideways.
   - Right: the map zooms, as it does when both fingers land on bare floor, and the course is unchanged. Signs and numbers take up a seventh of that floor, and they're what she zooms in to see.
   - Seen: no zoom. Sign 4 is moved from (26, 7) to (35, 7), on top of sign 3, and that's saved. It happens whichever finger lands first. Undo puts it back.
2. **A sign that's dropped on the handler's line goes last, if that walk is off course.**
   - Input: Start (10, 36), Sit (10, 26), Right Turn (30, 6), Finish (40, 16). Accept the only finding, so that the walk to sign 2 is drawn as the solid "Handler's line". Drag Down onto the middle of it, at (20, 16).
   - Right: Down is sign 2. README.md and Help both say that a sign dropped on the handler's line is inserted there, and that anywhere else it goes last.
   - Seen: Down is sign 3, so the team walks over its spot to Right Turn and comes back. Dropped on bare floor at (10, 6) instead, 14 ft from any line that's drawn, it does become sign 2.
   - A sign that's dropped on the line among a Weave Once's cones goes last too.
3. **"Zoom in" can put the whole ring out of sight.**
   - Input: in a 1366 × 650 window, make a new course of 30 × 50 ft, and press "Zoom in" twice.
   - Right: the middle of the ring, enlarged. `stet doc zoomable` says that the picture can't be lost.
   - Seen: a blank frame with the word "EAST". The ring is off to the left, until she pans back. For a 20 × 100 ft ring in a 1400 × 900 window, one press does it. "Saturday novices" can be dragged wholly out of the frame once it's zoomed in twice.
4. **Space or Enter, while a new sign is being dragged, causes a panic.**
   - Input: Start (20, 36), Sit (20, 24), Finish (20, 6), with nothing chosen. Drag Slow from the box to (20, 15), and press Space before letting go.
   - Right: one sign is added, with no error.
   - Seen: "Something went wrong.", and an uncaught error. The drop still works.
   - With Start chosen first, Enter gives no error, but adds two Slow signs, at (20, 30) and (20, 15). If that's done on a course of 49 signs, it panics, and saves a 50th sign after Start that Undo can't take back.

### The last review's bugs reach further

- **Its bug 2 is in "New course…" too.** Open that on a 40 × 30 ft ring, press "m" in a second tab, and press Create. The new ring is 40 × 30 m.
- **Its bug 3 needs nothing accepted.** Start (20, 36), Left Turn (18, 10), Finish (6, 10), with Pillar at (19.5, 14), has no finding, and the handler passes clear of Pillar. The setup list says "From the starting spot, 10½ paces north, then 1 pace west.", which goes through it. Three of the 1,567 random courses paced through an obstacle.
- **Its bug 4 is in the mending buttons too.** Start (20, 36), Sit (20, 24) facing west, Finish (20, 6), with Pillar at (16, 23). A double click on "Turn it to the handler" also presses "Move sign 1 aside", which moves Sit 14 in east.

### For the owner to decide

- **A confirmed deletion can do nothing, and not say so.** Open "Delete…", press Mirror in a second tab, and confirm in the first. The course stays. Keeping it is the safe choice, but should the page say why?
