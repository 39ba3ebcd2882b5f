# Dog Rally Course Builder

This page helps an instructor plan a rally obedience course, in which a handler and a dog walk from sign to sign. You lay the signs out in a measured ring, and the page follows the handler from Start to Finish, turning them as each sign says. It tells you where the course doesn't lead to the next sign, where a sign faces away, where the dog has no room, and where a wrong sign lies temptingly ahead. Then it prints a map, and a list for setting the course out in your own paces.

It runs in the browser with no server, and keeps your courses there. It's written in Stet, whose pages are experimental, and it has been tried only in Chromium.

## Starting it

Run this in the project's folder, and open the address that it prints.

    stet run --watch

To put the page on a site, run `stet release`, which writes it to site/dist.

## One course, from opening to printing

1. A first visit opens "Saturday novices", which has ten signs in a 50 × 40 ft ring. The checks say "Ready to walk".
2. Press **Mirror**, to flip the course for next week. The dog stays on the handler's left, so sign 1 gets a *finding*: "The dog has only 2 ft beside the fence, and needs 3 ft." It's red, because it's a *fault*, which stops a team from doing the course.
3. Press **Move sign 1 aside**, under the finding. The sign moves 1 ft east, and the course is ready again.
4. Your hall has a pillar. Press **Add an obstacle…**, name it "Pillar", put it 29 ft from the west fence and 8 ft from the north, and press **Add**. Sign 5 gets a milder finding: "Pillar hides it from the handler."
5. You can live with that, so press **Accept**. The checks say "Ready to walk" and "1 accepted".
6. Press **Walk it**, to watch a handler and a dog go round.
7. Open **Print**, which shows the map and the setup list. With a pace of 30 in, the list begins "From the south-west corner, 1½ paces east, then 1 pace north." Set your own pace there, and press **Print the sheets**.

The course's name opens a menu, where you can start a course of your own, or open "Spot the mistakes" to see more of the checks. **Help** lists the keys.

## The rules, and how each is checked

The distances are this page's own choices, and not any club's regulations. Under each rule, **Proved** says what holds for every course, unless the code crashes or hangs. **Tested** says what has only been tried, on chosen or random courses, and so has any part of a rule that neither names. Working out the handler's route is proved never to crash, and for the rest that's only tested.

No proof covers what the page draws or prints, a finding's words, or what a pointer or a key does. Tests read those back from the page, and their touch is Chromium's emulation.

### Making a course

**1. Numbers.** Signs are numbered from Start to Finish without gaps. Start and Finish have no number, and can't be removed. A course has up to 50 signs.

- **Proved:** A course has one Start, which is first, one Finish, which is last, and at most 50 signs between. A sign's number is its place in the running order. Inserting, removing or renumbering one leaves the others as they were and in their order, except that a click may move Finish.

**2. Adding a sign.** Drop a sign on the straight line that leads on from where an exercise ends, and it's inserted there. Anywhere else it goes last, even in two places where the map draws a line (see Known limits). Click a sign, and it's added straight after the chosen one. If that makes it the last, a Finish that the course led to moves on ahead.

- **Tested:** Where a new sign lands, and which number it gets.

**3. Changing a sign.** Choose a sign to move, turn, change or remove it, and drag its row in the running order to renumber it. A press on a number, or on its copy beside the card, takes that sign whatever lies under it. Of two that overlap, it takes the one on top. A press on a sign takes it before any obstacle.

- **Proved:** Moving, turning or changing a sign alters just that about it, and no other sign or number. Every spot is in the ring, and one that's dragged to a place in the ring ends up within 2 ft of there each way.
- **Tested:** What a press takes.

**4. The ring's size.** A ring's sides are 15 to 150 ft. A change of size moves no sign without a yes. The page says how many would move, counting Start and Finish, and a yes brings them in to the fence, as one step for Undo. Declining changes nothing, and leaves the form as it was typed.

- **Proved:** The sides are within their limits, and no sign moves without a yes in a dialog. Only those that would be outside move, they keep their numbers, and they're counted correctly.
- **Tested:** That the dialog shows that count, and that the form saves the size that was meant.

**5. Obstacles.** A course has up to 12. Each is a rectangle that's square to the fences, with a name of 1 to 20 characters and sides of at least 6 in, or 0.15 m. What's typed is taken to the nearest inch. Drag an obstacle or its name to move it, or choose it, in the list or on the map, to change it, remove it or move it by the arrow keys.

An obstacle is always wholly in the ring, though it may touch a fence or overlap another. No mirror, mending button or change of size alters it. A new course keeps the obstacles unless its box is unticked. A size that would leave part of one outside is refused, naming it, before any question about signs, and that goes for a new course too.

- **Proved:** A course has at most 12, each wholly in the ring, with a name and sides that are within their limits. No edit of a sign, mirror, mending button or change of size alters an obstacle. Adding, changing, moving or removing one alters no other, and no sign. One that's moved keeps its size, and goes where it's put or as near as the fence allows.
- **Tested:** That the forms read what's typed, take what fits, and refuse what doesn't.

**6. Mirroring.** Mirror flips the course from west to east, swaps left and right turns, and checks the dog's room again. So a sound course can fail in the mirror.

- **Proved:** Every sign is flipped and every turn is reversed, apart from Weave Twice, which has no side. Mirroring twice gives the same signs back. The same signs are flagged in the mirror as off course, and as facing away.

### What the checks find

The checks follow every move. A sign that's at an angle, hidden or tempting gets a milder finding, and so does a short walk. Every other finding is a fault, and that division is only tested. The proofs in this part are about what the checks find, before anything is accepted.

**7. Where things stand.** There are eight headings, and north is the top of the map. A sign's number marks its *spot*, where the handler does the exercise. The sign stands 3 ft to the right of that, or 4 ft ahead if the handler turns away there. A Bear Right's is 5 ft ahead, so that the dog can pass it. Cones are 6 ft apart, in a line beyond the spot. A spiral is left sideways, toward the side that it winds to, and Weave Twice comes back. Signs and cones are points, with no width.

- **Proved:** Each sign stands where this says.
- **Tested:** Where the cones stand, how far each exercise turns, and where one with cones ends. Each exercise is tried on each heading, to see that it leaves the dog room beside its own sign and cones.

**8. On course.** The next spot has to be ahead, within 2 ft of the handler's line, and less than 1 in 3 to one side. After a miss, the handler is taken to walk straight to the sign, and the checks go on from there. Nobody arrives at Start, so turning that sign sets the first heading.

- **Proved:** The handler reaches each sign on the heading that the last one left them on. A sign is flagged as off course exactly when that heading doesn't lead to it, and they then arrive on the heading that points at it, to within 23°.

**9. Facing.** A sign that's turned 90° or more from the arriving handler faces away, and is always flagged. At 45°, it's at an angle.

- **Proved:** Both are flagged exactly when they're so. A sign is also flagged whenever the walk to it begins behind its printed side, or level with it, even if it's off course.

**10. The dog's room.** The dog needs 3 ft on the handler's left, clear of the fence and of every sign, cone and obstacle. Less is a *squeeze*. The team also takes 1 ft ahead, behind and on the right, where a sign, a cone or an obstacle is in its way. Every point of an obstacle counts, edges included, as another sign's cone would there. This goes for turns and cones too, except that an exercise's own cones don't count until it's over. So a Spiral Left's don't count against the dog, though it walks on the inside.

Room is measured to the inch, square to the line that's really walked. Only a sign's tightest place is reported until that's accepted, and an off-course walk isn't measured until it's mended or accepted.

- **Proved:** A squeeze is flagged exactly when something is in the way on a measured stretch, and it names such a thing. The stretches take in the walk to a sign that's on course, each heading that a sign's turn goes through, and both ends of the way among the cones.
- **Tested:** That the stretches cover the rest of the dog's way among the cones, round a turn and on a walk that drifts. The room that a finding gives, and that it's the tightest place, are also only tested. Beside an obstacle, that's compared with standing a cone on every inch.

**11. The handler's room.** The handler needs 1 ft from every fence, at each numbered sign's spot and all along the line that the map draws through its exercise. Exactly 1 ft passes. This finding has no mending button, and is left out where the sign's squeeze already names the fence. Start and Finish are exempt, so that they can be in a gateway.

- **Proved:** A numbered sign has a fault if its spot, or any corner of that line, is too near. It gets this finding exactly then, unless its squeeze names the fence.
- **Tested:** That line's shape among the cones.

**12. Spacing.** The walk to each spot is at least 6 ft from where the last exercise ended. Other spots may be nearer, or even the same, as on the way back from an about turn. Signs and cones are inside the ring, and at least 18 in from each other, or else they *overlap*. One that's inside an obstacle is a fault with no mending button, and one that's on its edge passes.

- **Proved:** Each of these is flagged exactly when it's so, and an obstacle that's named is one that the sign or cone is inside. An overlap is flagged at the later of the two signs.

**13. A hidden sign.** A sign with no listed fault is hidden if the straight line to where it stands, from where the last exercise ends, goes through an obstacle. Grazing an edge or a corner doesn't count, and Start is never hidden.

- **Proved:** A sign after Start that has no fault is flagged if that line goes through an obstacle. Start never is, and nor is a sign that has a fault.
- **Tested:** That a line which misses or only grazes isn't flagged.

**14. A tempting sign.** Seen from where an exercise ends, a wrong sign tempts if it's within 5 ft of the line and more ahead than aside, faces the handler to within 45°, and comes no later than the right one. If the right one is off course, it tempts at any distance. It tempts whether it's hidden or not. Start never tempts, and no sign tempts a handler who's among the cones.

- **Proved:** Every tempting sign is flagged, and no other is.

### Mending and accepting

**15. Mending.** Every mending button clears the finding that it's under. None raises the course's number of faults, accepted or not, and that holds both with and without those that accepting has brought out. A button may trade one fault for another, cause milder findings, or change an accepted finding, which is then listed again. "Move aside" also puts nothing new in the dog's way at that sign, and no sign off course. Beside an obstacle, it tries the moves that it would at the fence. A finding whose button is withheld is still listed. A double click on any button under a finding counts as one.

- **Proved:** Every button that's offered clears its finding, alters just one sign, and changes no number. "Move aside" keeps its two promises. "Turn it to the handler" always works, and is always offered for a sign that faces away or is at an angle. The other buttons are checked on every call: each is tried on a copy, and offered only if it worked there and a recount found no more faults.
- **Tested:** That no button raises the number of faults. The recount goes over only the signs that a button could affect, so it's compared with a check of the whole course, with up to 50 signs and 12 obstacles. It's also only tested that buttons are offered where they'd help, and that this rule holds for what accepting brings out.

**16. Accepting.** Accept a finding that you meant, and it leaves the list, the count, the map and the printed sheets. A line such as "2 accepted" opens to show those findings, each with "Flag it again". Accepting and flagging again are each one step for Undo, and change no sign, no obstacle and no other acceptance. A finding that hasn't been accepted is always listed, on the page and in print, unless it's out of sight behind one that's listed.

Accepting never removes or rewords another finding. It *brings out* these, which have no mending buttons, and which flagging again may put back out of sight:

- Accepting a squeeze or an overlap lists each other thing that squeezes or overlaps that sign, each at its tightest. The fence counts as one thing, and so do a sign's cones.
- Accepting that a sign is off course lists each thing that takes the team's room on the straight walk to it, or in the shorter turn onto that, unless the same thing is as tight at the sign itself. A half turn goes round by the side that the sign is on, and both ways are measured if it's straight behind. The map doesn't shade the dog's room on that walk.
- Each obstacle that hides a sign is listed once that sign's faults, and any first such finding, are accepted.

This is how it's checked:

- **Proved:** Accepting or flagging again alters nothing else, and the checks find just what they did before. Every finding that's found or brought out is either listed or set aside, and it's set aside exactly when it has been accepted and rule 17 allows that. One acceptance never sets aside two findings, provided that no two of a sign's squeezes say the same.
- **Tested:** That no two do, that nothing is brought out needlessly, and that accepting never removes what was brought out earlier. The room that those findings give is only tested too.

**17. "Ready to walk".** A course is ready only when each of its problems has been shown and accepted. These can't be accepted, so no course is ready with one:

- A sign faces away.
- A numbered sign's exercise takes the handler within 1 ft of a fence.
- Any part of an obstacle takes the team's room, turns included, or a sign or a cone stands inside one.

Nor can a finding that stands in for one of those. That's a squeeze at the fence when the handler is too near as well, a tighter squeeze at a sign where an obstacle takes room too, and an off-course sign whose straight walk an obstacle takes room from. If it was accepted already, it's listed for as long as that's so. Every other finding can be accepted, red or not.

- **Proved:** Whatever is accepted, a sign with no listed fault has none of those three problems. The team's room is taken to be the measured stretches of rule 10, along with any off-course walk and the shorter turn onto it. Each other thing that takes that room is named in an accepted finding, and so is each earlier sign or cone that the sign overlaps. If a sign after Start has nothing listed, so is each obstacle that hides it.
- **Tested:** That the stretches which are measured cover the dog's way to an off-course sign, and that the page says "Ready to walk" just when nothing is listed.

**18. How long an acceptance lasts.** It lasts while its finding says the same thing about the same signs or obstacle, whatever their numbers, names or exercises, or the units. Lengths and compass directions are part of what it says. An edit that changes or clears the finding ends it, and only Undo brings it back. A drag is judged where it ends. A finding that's only out of sight stays accepted, and isn't counted meanwhile. A new course has nothing accepted.

- **Proved:** The step that ends old acceptances keeps just those whose finding is still there, in sight or not, and alters nothing else. A new course has none.
- **Tested:** When two findings say the same thing, that every edit takes that step, and that no acceptance ends otherwise.

### Maps, printing and saving

**19. The maps.** Obstacles are hatched, to scale and named, under the signs and numbers. To keep clear of the red paw that marks a squeeze, a name may stand up to 3 ft off its obstacle. A walk's arrow is halfway along it, unless another arrow or a number would be too near. In a ring that's over 50 × 40 ft, the numbers, names and rulers are drawn larger, so that they stay readable.

- **Tested:** All of this, and that no number is painted over on crowded courses of 15 signs.

**20. Zooming.** Zoom by the map's buttons, or by a pinch, wherever on the map the fingers land. A second finger cancels a drag. Zooming never changes the course, and zooming in shrinks a large ring's numbers and names again. From the whole view, "Zoom in" keeps the ring's middle in the frame's middle. No zooming or panning puts the ring wholly out of sight, so a long, thin ring in a long, thin frame is drawn a little smaller than would fit.

- **Tested:** All of this, with rings of six shapes in windows of four, and with a pinch on every pair of kinds of thing on the map.

**21. The setup list.** The list starts on a page of its own, after the map, and has tape measurements beside its paces. The checks leave no margin for setting a course out by paces, so a tight place needs the tape.

It goes from a corner, along the north or south fence, and then straight to Start. It uses the nearest corner, in a straight line, from which that way on the map touches no obstacle. In a tie, west comes first and then north. If no way is clear, Start is found with the tape.

From each spot, the paces go forward and then sideways, after going along any cones that the handler turns off from. No paces from one spot to the next touch an obstacle, or go more than half a pace outside the fence, judging by where the paces so far have really led. If they would, the sideways paces come before the forward ones. If those would too, the spot is found with the tape, and the next row is paced from the true spot.

- **Proved:** The corner is the one that this says, and there's none only if all four are blocked. Rounding a length to half paces is never out by more than a quarter of a pace.
- **Tested:** The rest, by pacing random lists just as they're worded. That puts every spot within half a pace of the map's, and every cone within three quarters, however long the course. A length in feet or meters is shown to the inch. A script prints the sheets on Letter and A4.

**22. Saving.** Obstacles and acceptances are saved, copied and downloaded with their course. Courses and files from before there were obstacles or acceptances open with the findings that they had, and nothing accepted. Deleting a course asks first, and the last one is replaced by an empty course with no obstacles.

A course that's read from a file or from the browser is refused if it breaks the limits of rules 1, 4 or 5, or has a spot outside the ring. If the saved courses can't all be read, the page says so and shows the samples. They're kept aside together, as `courses.unread` in the browser's storage, which nothing on the page reaches.

Every tab shows the same course. When another course is opened, or another tab changes the courses, Undo starts afresh and an obstacle's form closes. If the open course changes, the form for its name and size starts afresh too, and drops any question that it was asking.

- **Proved:** Editing, adding or deleting a course loses no other from the list, and none is deleted without a yes in a dialog. A course that's added keeps its obstacles and acceptances.
- **Tested:** Writing to the browser, files, older courses, and tabs. The limits are checked on every read.

## Known limits

- A new sign that's dropped on the drawn line of an off-course walk, or among a Weave Once's cones, goes last.
- If another tab changes the units while "Rename or resize…" or "New course…" is open, the form's numbers are read in the new units.
- Space or Enter during a new sign's drag can give an error, or add an extra sign. At 49 signs, Undo can't take that back.
- A confirmed "Delete…" does nothing, and says nothing, if another tab changed the course meanwhile.
- The paces from the corner to Start can touch an obstacle, since that way is checked before it's rounded.

## The code

    stet prove           # proves the claims
    stet test --scripts  # runs the tests, and the scripts in site/test, which need node and Chromium

In site/src, rules/ has plain types and functions with their claims, state/ has the vars, and views/ has the markup and its styles. Read rules/ in this order:

1. course.stet has a course and its edits. route.stet follows the handler through it, and layout.stet says what's then on the floor.
2. checks.stet finds each sign's problems, which verdict.stet names. team_way.stet lays out where the team walks, dog_room.stet measures the room along that, and obstacle_room.stet finds an obstacle's tightest point.
3. acceptance.stet sets accepted findings aside, unseen.stet finds what's behind them, and gist.stet says when two are the same.
4. remedies.stet has the mending buttons, and recount.stet counts the faults that one would leave.
5. pacing.stet works out the paces, footsteps.stet sees whether they can be walked, and setup_list.stet words them.

A file whose name ends in _rule says what the code has to do, and is kept apart from that code on purpose. ready_proofs.stet has the claims to rely on for rule 17.

In state/, editor.stet has the course that's being edited, hand.stet has the drag, and pinching.stet turns a drag into a pinch. In views/, plan.stet draws the map's layers, and ring_frame.stet fits and zooms them.

Most tests are beside the file that they're about. Those in views/ for mending, accepting, double clicks and zooming are named for their subjects. The rules' tests share rules/helpers.tests, and the page's also share helpers.tests. The example above is a test in app.tests, and site/test/long_drag.mjs times drags on the largest courses.

The page uses Stet's look, icons, data_table, sortable and its dragging, zoomable, undo, uploads, dialog, menus, tabs, toasts, tooltips and shortcuts. It leaves out extra/panes, since the side panels gain nothing from resizing, and have to stack into one scrolling page on a phone.
