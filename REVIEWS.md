# Reviews

## 2027-01-08, at 7308b6f

I drove the built page in Chromium, with real presses and keys. A place such as (20, 36) is in feet from the west and north fences of a 50 × 40 ft ring. Signs face the handler, and an obstacle is 2 × 2 ft, placed by its north-west corner.

These turned up nothing wrong:

- About 2,800 random steps (accept, drag, add, remove, turn, mend, mirror, undo, reload), compared with a model that goes by the findings' words. 737 findings were accepted, and 549 of those lapsed. The sheets always listed what the page did.
- 180 placings of an obstacle beside the walk. No paw, card or number covered its name.
- A file that's opened twice, cut short, empty or edited by hand; odd course names in a download; odd numbers in the forms; keys under a dialog; full storage; and unreadable storage, twice over.
- Printing 50 signs and 12 obstacles in rings of 150 × 150, 15 × 150 and 15 × 15 ft. A row of the setup list can be split between two pages.

### Bugs, worst first

1. **A course is "Ready to walk" with a pillar in the dog's room.**
   - Input: Start (20, 36), Sit (20, 20), Finish (40, 20), with Pillar at (16.5, 16.5). Accept the only finding, that Finish is 20 ft to the handler's right.
   - Right: not "Ready to walk", by rule 7. The team has to turn from north to east at sign 1, which swings the dog past Pillar. With a Right Turn in place of Sit, it's the same turn on the same spot, and the page says "The dog has only 2.1 ft beside Pillar, and needs 3 ft", which can't be accepted.
   - Seen: "Ready to walk", and Pillar is named in no finding.
2. **Renaming a course turns its ring from feet into meters.**
   - Input: in a 40 × 30 ft ring, open "Rename or resize…" and type only a new name. In a second tab, press "m". Go back to the first, and press Save.
   - Right: the ring is still 40 × 30 ft, since nobody typed a size. README.md says that this form starts afresh when another tab makes a change.
   - Seen: the fields keep 40 and 30 while their labels change to meters. The ring is saved as 40 × 30 m, which is 131.25 × 98.4 ft, with no question.
3. **The setup list of a course that's "Ready to walk" paces out through the fence, or through a pillar.**
   - Input: Start (4, 36), Sit (4, 22), Finish (46, 4). Accept the only finding, that Finish is off course.
   - Right: directions that can be walked in her hall. The straight way from spot 1 to Finish is inside the ring and clear.
   - Seen: "From spot 1, 17 paces north-east, then 6½ paces south-east." At 30 in a pace, she turns at (34, −8), which is 8 ft beyond the north fence. The sheet has no warning.
   - Likewise, Start (5, 36), Sit (5, 30), Finish (40, 14), with Pillar at (24, 9), gives "14½ paces north-east", straight through Pillar.
4. **A double click on "Accept" accepts two findings.**
   - Input: Start (20, 36), Left Turn (20, 8), Left Turn (6, 8), Left Turn (6, 30), Left Turn (13, 30), Sit (13, 22), Finish (13, 14). Double-click "Accept" under the finding about sign 5.
   - Right: "1 thing to look at". She never chose the finding about Finish, so by rule 11 it stays listed.
   - Seen: "Ready to walk" and "2 accepted", the sheets list neither, and one Undo brings back only one. It didn't happen when I tried two findings that are under different signs.

### For the owner to decide

README.md names the first three, so they look deliberate. In each of the four, accepting one finding gives "Ready to walk" with a problem that the instructor was never shown. Should that problem be listed?

- **An accepted off-course walk isn't measured against signs and cones.** Start (5, 36), Sit (5, 20), Left Turn (45, 20), Left Turn (45, 5), Left Turn (25, 5), Spiral Right (25, 14), Finish (12, 23) has one finding. Once that's accepted, the walk to sign 2 goes straight over the Sit sign, the Finish sign and a cone.
- **An accepted squeeze hides every wider one on that walk.** Start (20, 36), Left Turn (20, 5), Left Turn (6, 5), Left Turn (6, 30), Left Turn (15, 30), Sit (15, 22), Finish (15, 14). Accept its three findings, one of which is 1 ft beside sign 4. The dog also has only 2 ft beside sign 5, and nothing says so.
- **A sign with an accepted fault is never flagged as hidden.** Start (20, 36), Sit (20, 24), Finish (40, 24), with Pillar at (30, 25). Accept that Finish is off course. Pillar stands between the handler and the Finish sign.
- **An accepted "hides it" covers a second obstacle too.** Start (20, 36), Sit (20, 24), Finish (20, 6), with Pillar at (21, 29). Accept the finding, and add Chairs at (22, 26). The course stays ready, though Chairs alone gives "Chairs hides it from the handler."
