# Dog Rally Course Builder

A ring planner for rally obedience classes. You lay signs out in a measured ring, and the page follows the handler from Start to Finish, turning them as each sign says. It tells you where the course doesn't lead to the next sign, where a sign faces away, where the dog or the handler has no room, where one of your hall's pillars is in the way, and where a wrong sign lies temptingly ahead.

It runs in the browser with no server, and keeps your courses there. It's written in Stet, whose pages are experimental, and it has been tried only in Chromium.

    stet run --watch     # serves the page, and prints its address
    stet test --scripts  # the scripts in site/test need node and Chromium
    stet prove
    stet release         # writes the site to site/dist

## Using it

- **Add a sign** by dragging it into the ring. On the straight walk to a sign that's on course it's inserted there, and away from the handler's way it goes last. Or click it, to add it straight after the chosen sign. If that makes it the last, a Finish that the course led to moves on ahead.
- **Choose a sign** to move, turn, change or remove it. A press on a number, or on its copy beside the card, takes that sign whatever lies under it. Of two that overlap, it takes the one on top. Drag a row of the running order to renumber it.
- **Add an obstacle,** such as a pillar or a stack of chairs, from the list under the checks. Drag it or its name to move it, or choose it, in the list or on the map, to change or remove it, or to move it by the arrow keys. A press on a sign or a number takes the sign, whatever obstacle lies under it.
- **Read the checks,** which follow every move. Many come with a button that mends them. A double click on any button under a finding counts as one.
- **Accept a finding** that you meant. It leaves the list, the count, the map and the printed sheets, and whatever it kept out of sight is listed. A line such as "2 accepted", below the list, opens to show them, each with "Flag it again".
- **Zoom** by the buttons on the map, or by a pinch, wherever on the map the fingers land. A second finger cancels a drag.
- **Mirror** flips the course from west to east, and **Walk it** sends a handler and a dog round.
- **Print** has a course map, and a setup list in your own paces with tape measurements beside them. The list starts on a page of its own.
- The course's name opens a menu of your courses. Try "Spot the mistakes" to see the checks at work. Help lists the keys.

## The rules that it keeps

1. Signs are numbered from Start to Finish without gaps. Start and Finish have no number, and can't be removed.
2. A sign that faces away from the arriving handler is always flagged. Nobody arrives at Start, so turning that one sets the first heading.
3. Mirroring swaps left and right turns, and the dog's room is checked again. The dog stays on the left, so a sound course can fail in the mirror.
4. Every mending button clears the finding that it's under, and none raises the whole course's number of faults, which are the red findings, accepted or not. That holds both with and without those that accepting has brought out. It may trade one fault for another, or cause milder findings. "Move aside" also puts nothing new in the dog's way at that sign, and no sign off course. A finding whose button is withheld is still listed.
5. No course is "Ready to walk" if a numbered sign's exercise takes the handler within 1 ft of a fence.
6. A change of size moves no sign without a yes. The page says how many would move, counting Start and Finish. Declining changes nothing, and leaves the form as it was typed.
7. No course is "Ready to walk" while any part of an obstacle takes the team's room, turns included, or a sign or a cone stands inside one.
8. An obstacle is always wholly in the ring. No mirror, button or change of size alters it. A size that would leave part of one outside is refused, naming it, before any question about signs. That goes for a new course that keeps the obstacles too.
9. Courses and files that were saved before there were obstacles still open, with the findings that they had. Those from before there was accepting have nothing accepted.
10. Accepting a finding, or flagging it again, changes no sign, no obstacle and no other acceptance. Accepting may bring other findings out, but never removes or rewords one. Flagging again may put those out of sight.
11. A finding that hasn't been accepted is always listed, on the page and in print, unless it's behind one that is.
12. A course is "Ready to walk" only when each of its problems has been shown and accepted.
13. No paces from one spot to the next touch an obstacle, or go more than half a pace outside the fence.
14. Zooming never changes the course. From the whole view, "Zoom in" keeps the ring's middle in the frame's middle, and no zooming or panning puts the ring wholly out of sight.

The brief gives no distances, so these are this page's own choices, and not any club's regulations.

| | |
|-|-|
| Headings | There are eight. North is the top of the map. |
| Where a sign stands | Its number marks the handler's spot. The sign is 3 ft to the right of that, or 4 ft ahead if the handler turns away there. A Bear Right's is 5 ft ahead, so that the dog can pass it. Signs and cones are points, with no width. |
| Cones | They're 6 ft apart, in a line beyond the spot. A spiral is left sideways, toward the side that it winds to, and Weave Twice comes back. |
| On course | The next spot is ahead, within 2 ft of the line, and less than 1 in 3 to one side. After a miss, the handler is taken to walk straight to the sign, and the checks go on from there. |
| Facing | A sign that's turned 90° or more from the handler faces away. At 45° it gets a milder flag. |
| The dog's room | The dog needs 3 ft on the handler's left, clear of the fence and of every sign and cone. That goes for turns and cones too, except that an exercise's own cones don't count until it's over. So a Spiral Left's don't count against the dog, though it walks on the inside. The team also takes 1 ft ahead, behind and on the right, where a sign or a cone is in its way. Room is measured to the inch, square to the line that's really walked. Only the tightest place is reported for each sign until that's accepted, and a leg that's off course isn't measured until it's mended or accepted. |
| The handler's room | At each numbered sign's spot, and all along the line that the map draws through its exercise, the handler needs 1 ft from every fence. Exactly 1 ft passes. Less is a fault with no button, which is left out where that sign's finding about the dog already names the fence. Start and Finish are exempt, so that they can be in a gateway. |
| Obstacles | A course has up to 12. Each is a rectangle that's square to the fences, with a name of 1 to 20 characters and sides of at least 6 in, or 0.15 m. It may touch a fence or overlap another. What's typed is taken to the nearest inch. They're saved, copied and downloaded with the course, and a new course keeps them unless its box is unticked. The empty course that replaces the last one to be deleted has none. |
| Room beside an obstacle | Every point of one, edges included, counts against the team's room as another sign's cone would there. "Move aside" tries the moves that it would at the fence. A sign or a cone that's inside one is a fault with no button, and one that's on its edge passes. |
| A hidden sign | A sign with no listed fault gets a milder finding if the straight line to where it stands, from where the last exercise ends, goes through an obstacle. Grazing an edge or a corner doesn't count. Start is never hidden, and a wrong sign tempts whether it's hidden or not. |
| A tempting sign | Seen from where an exercise ends, it's within 5 ft of the line and more ahead than aside, faces the handler to within 45°, and comes no later than the right one. If the right one is off course, it tempts at any distance. Start never tempts, and no sign tempts a handler who's among the cones. |
| Spacing | The walk to each spot is at least 6 ft from where the last exercise ended. Other spots may be nearer, or even the same, as on the way back from an about turn. Signs and cones are inside the ring, and at least 18 in from each other. |
| How long an acceptance lasts | It lasts while its finding says the same thing about the same signs or obstacle, whatever their numbers, names or exercises, or the units. Lengths and compass directions are part of what it says. An edit that changes or clears the finding ends it, and only Undo brings it back. A finding that's only out of sight, behind one that's listed, stays accepted, and isn't counted meanwhile. A drag is judged where it ends. Accepting and flagging again are each one step for Undo. Acceptances are saved, copied and downloaded with the course, and a new course has none. |
| What can't be accepted | Rules 2, 5 and 7 outrank accepting. So a sign that faces away, a handler within 1 ft of a fence, an obstacle in the team's room, and a sign or a cone inside one are always listed. So is a finding that stands in for one of those: the dog's at the fence when the handler is too near as well, a tighter squeeze at a sign where an obstacle takes room too, and an off-course sign whose straight walk an obstacle takes room from. If it was accepted already, it's listed for as long as that's so. Every other finding can be accepted, red or not. |
| What accepting brings out | Accepting a squeeze or an overlap lists each other thing that squeezes or overlaps that sign, each at its tightest. The fence counts as one thing, and so do a sign's cones. Accepting that a sign is off course lists each thing that takes the team's room on the straight walk to it, or in the shorter turn onto that, unless the same thing is as tight at the sign itself. A half turn goes round by the side that the sign is on, and both ways are measured if it's straight behind. Each obstacle that hides a sign is listed once that sign's faults, and any first such finding, are accepted. None of these has a mending button. |
| What accepting leaves alone | An off-course leg still isn't shaded. A mending button may change an accepted finding, which is then listed again. |
| Pacing | The list goes from a corner, along the north or south fence, and then straight to Start. It uses the nearest corner, in a straight line, from which that way touches no obstacle, and in a tie, west comes first and then north. If none is clear, Start is found with the tape. From each spot, the paces go forward and then sideways, after going along any cones that the handler turns off from. If that would break rule 13, the sideways paces come before the forward ones. If that would too, the spot is found with the tape, and the next row is paced from the true spot. Rule 13 goes by where the paces so far have really led. The checks leave no margin for setting a course out by paces, so a tight place needs the tape. |
| The maps | Obstacles are hatched, to scale and named, under the signs and numbers. To keep clear of a red paw, a name may stand up to 3 ft off its obstacle. A leg's arrow is halfway along it, unless another arrow or a number would be too near. In a ring that's over 50 × 40 ft, the numbers, names and rulers are drawn larger, so that they stay readable. Zooming in shrinks the numbers and names again. A long, thin ring in a long, thin frame is drawn a little smaller than would fit, so that its margin can never fill the frame. |
| Limits | A ring's sides are 15 to 150 ft, and a course has up to 50 signs. A smaller ring asks, and then brings its signs in to the fence, as one step for Undo. |

Every tab shows the same course. Undo starts afresh when another course is opened, or another tab changes the courses. So does the form for its name and size, which drops any question that it was asking. An obstacle's form closes.

If the saved courses can't all be read, the page says so and shows the samples. They're kept aside together, as `courses.unread` in the browser's storage, which nothing on the page reaches.

## Known limits

- A new sign that's dropped on the drawn line of an off-course walk, or among a Weave Once's cones, goes last.
- If another tab changes the units while "Rename or resize…" or "New course…" is open, the form's numbers are read in the new units.
- Space or Enter during a new sign's drag can give an error, or add an extra sign. At 49 signs, Undo can't take that back.
- A confirmed "Delete…" does nothing, and says nothing, if another tab changed the course meanwhile.
- The paces from the corner to Start can touch an obstacle, since that way is checked before it's rounded.

## What's proved

These hold for every course, unless the code crashes or hangs. Working out the handler's route is proved never to crash, and for the rest that's only tested.

**Editing**

- A course has one Start, which is first, and one Finish, which is last, and every spot is in the ring. It has at most 12 obstacles, each wholly in the ring, with a name and sides that are within their limits. A sign's number is its place in the running order. Inserting, removing or renumbering one leaves all the others as they were and in their order, except that a click may move Finish.
- Moving, turning or changing a sign alters just that about it, and no other sign. One that's dragged from one place in the ring to another ends up within 2 ft of there each way. Where a new sign lands is only tested. Resizing moves only the signs that would be outside. None of those edits changes a sign's number, and nor does a mending button.
- No edit of a sign, mirror, mending button or change of size alters an obstacle. Adding, changing, moving or removing one alters no other, and no sign. One that's moved keeps its size, and goes where it's put or as near as the fence allows. That the forms refuse what wouldn't fit, and accept what would, is only tested.
- A change of size moves no sign without a yes in a dialog, and the signs that would move are counted correctly. That the dialog shows that count, and that the form saves the size that was meant, are only tested.
- Mirroring flips every sign and reverses every turn, apart from Weave Twice, which has no side. Doing it twice gives the same signs back. The same signs are flagged in the mirror as off course, and as facing away.
- Editing, adding or deleting a course loses no other from the list, and none is deleted without a yes in a dialog. Writing the list to the browser is only tested.

**The checks.** These are about what the checks find, before any finding is set aside or brought out by accepting.

- The handler reaches each sign on the heading that the last one left them on. A sign is flagged as off course exactly when that heading doesn't lead to it, and then they arrive on the heading that points at it, to within 23°. How far each exercise turns, and where one with cones ends, are only tested.
- A sign is flagged as facing away exactly when it's 90° or more from facing that handler, and gets the milder flag exactly at 45°. If the walk to a sign begins behind its printed side, or level with it, the sign is flagged, even when the course doesn't lead there.
- A sign is flagged for a squeeze exactly when the fence, a sign, a cone or any point of an obstacle, to the inch, is in the dog's way on a measured stretch. The finding names one of the things that are in the way. The room that it gives, and that this is the tightest place, are only tested.
- The measured stretches take in the walk to a sign that's on course, each heading that a sign's turn goes through, and both ends of the way among the cones. That they cover the rest of that way is only tested. They leave out the walk to a sign that's off course, and the turn onto that walk, which come under Accepting.
- A numbered sign has a fault if its spot, or any corner of the line that's drawn through its exercise, is within 1 ft of a fence. It gets the handler's finding exactly then, unless the dog's names the fence. That line's shape among the cones is only tested.
- A sign or a cone is flagged exactly when it's inside an obstacle, and that one is named. So a sign with no fault has no point of any obstacle in the team's room on a measured stretch, and neither it nor its cones stand inside one.
- A sign after Start that has no fault is flagged as hidden if its line of sight goes through an obstacle. Start never is, and nor is a sign that has a fault. That a line which misses or only grazes isn't flagged is only tested.
- Every tempting sign is flagged, and no other is.
- A short walk, and a sign or a cone that's outside the ring or on top of an earlier exercise's, are flagged exactly when they're so.
- Each sign stands where the table says. Where the cones stand is only tested.

**Accepting**

- Accepting a finding, or flagging it again, alters no sign, no obstacle and no other acceptance, and the checks find just what they did before.
- Every finding that the checks find, or that accepting has brought out, is either listed or set aside. It's set aside exactly when it has been accepted and "What can't be accepted" allows that. That the page and the sheets show just the listed ones is only tested. So is that accepting never removes one that was brought out earlier.
- One acceptance never sets aside two findings. For the dog's room, that relies on no two of a sign's squeezes saying the same, which is only tested.
- Whatever is accepted, a sign that faces away is listed. A numbered sign with no listed fault keeps the handler 1 ft from every fence. If a sign has no listed fault, neither it nor its cones stand inside an obstacle, and no obstacle takes the team's room in its exercise, on the straight walk to it, or in the shorter turn onto an off-course walk.
- If a sign has no listed fault, each other thing that takes the team's room in those places is named in an accepted finding, and so is each earlier sign or cone that it's on top of. If a sign after Start has nothing listed, so is each obstacle that hides it. The room that those findings give, and that nothing is brought out needlessly, are only tested.
- The step that ends old acceptances keeps just those whose finding is still there, in sight or not, and alters nothing else. That every edit takes this step, and ends no acceptance otherwise, is only tested. So is the rule for when two findings say the same thing.
- A new course has none, and a course that's added to the list keeps its own.

**Mending and pacing**

- Every mending button that's offered clears its finding, and alters just one sign. "Move aside" puts nothing new in the dog's way at that sign, and no sign off course. The rest of rule 4, that no button raises the number of faults, is only tested, and so is all of it for the findings that accepting brings out.
- "Turn it to the handler" always works, and is always offered for a sign that faces away or is at an angle. The other buttons are checked on every call: each is tried on a copy, and offered only if it worked there and a recount found no more faults. That they're offered where they'd help is only tested.
- The setup list's corner is the nearest whose way to Start touches no obstacle, with ties as the table says, and there's none only if all four are blocked. That's the way on the map, before it's rounded to paces. The row's words are only tested, and so are the paces from one spot to the next.
- Rounding a length to half paces is never out by more than a quarter of a pace.

## What's only tested

- No mending button raises the number of faults. To keep a drag smooth, the recount goes over only the signs that a button could affect, and it's compared with a check of the whole course, on random courses of up to 50 signs and 12 obstacles, and on shorter ones with some findings accepted. "Turn it to the handler" needs no recount, and is tested in the same way. A script times drags on 50 signs with 100 buttons, among 12 obstacles of four shapes, and with over 100 findings accepted.
- Every exercise leaves the dog room beside its own sign and cones, on a straight walk in and out. That's tried for each exercise on each heading.
- The stretches that are measured cover the dog's way along the curves that the map draws, round a turn, on a walk that drifts, and in turning and walking to an off-course sign. The last three are compared with a model that uses angles.
- The room that's shown beside an obstacle is the least that a cone on any of its points would leave. It's compared with standing a cone on every inch.
- Pacing the setup list just as it's worded puts every spot within half a pace of the map's, and every cone within three quarters, however long the course. It also keeps rule 13, on random courses among obstacles, and a row goes sideways first, or to the tape, only where it has to. A length in feet or meters is shown to the inch.
- Where a new sign goes, the findings' words, which of them count as faults, the rest of the setup list, reading an obstacle's form, and saving, which includes opening a course from before there were obstacles or acceptances.
- All that the page draws or does with a pointer or a key, including that a button runs the remedy that was offered. The page tests read back the numbers, the findings, the map and the printed sheets, and see that no number is painted over on crowded courses of 15 signs, and that a press on each takes its sign. They also see that nothing is marked or printed for an accepted finding, that arrows and obstacles' names stand clear on a few courses, paws included, and that a 150 ft ring's numbers are about as large as a 50 ft ring's rulers. They pinch on every pair of kinds of thing on the map, compare a double click with one click on every button under a few findings, and zoom and pan rings of six shapes in windows of four. Touch is Chromium's emulation. The print styles are tested in Chromium. A script prints "Saturday novices" on Letter and A4, with and without obstacles, and reads the map and its key from the first page and the setup list from the second.

A course that's read from a file or from the browser is checked at run time, and refused if it breaks the first rule under Editing.

## The code

In site/src, rules/ has plain types and functions with their claims, state/ has the vars, and views/ has the markup and its styles. Start with rules/course.stet, rules/route.stet and rules/checks.stet. rules/dog_room_rule.stet says what it means to be in the dog's way, rules/obstacle_room.stet searches an obstacle for its tightest point, and rules/recount.stet counts the faults that a button would leave. rules/gist.stet says when two findings are the same, rules/acceptance.stet sets the accepted ones aside, and rules/unseen.stet finds what's behind them. rules/footsteps.stet sees whether paces can be walked, and state/pinching.stet turns a drag into a pinch.

The page uses Stet's look, icons, data_table, sortable and its dragging, zoomable, undo, uploads, dialog, menus, tabs, toasts, tooltips and shortcuts. It leaves out extra/panes, since the side panels gain nothing from resizing, and have to stack into one scrolling page on a phone.
