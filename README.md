# Dog Rally Course Builder

A ring planner for rally obedience classes. You lay signs out in a measured ring, and the page follows the handler from Start to Finish, turning them as each sign says. It tells you where the course doesn't lead to the next sign, where a sign faces away, where the dog has no room, and where a wrong sign lies temptingly ahead.

It runs in the browser with no server, and keeps your courses there. It's written in Stet, whose pages are experimental, and it has been tried only in Chromium.

    stet run --watch    # serves the page, and prints its address
    stet test
    stet prove
    stet release        # writes the site to site/dist

## Using it

- **Add a sign** by dragging it into the ring. On the handler's line it's inserted there, and anywhere else it goes last. Or click it, to add it straight after the chosen sign. If that makes it the last, a Finish that the course led to moves on ahead.
- **Choose a sign** to move, turn, change or remove it. Drag a row of the running order to renumber it.
- **Read the checks,** which follow every move. Many come with a button that mends them.
- **Mirror** flips the course from west to east, and **Walk it** sends a handler and a dog round.
- **Print** has a course map, and a setup list in your own paces with tape measurements beside them.
- The course's name opens a menu of your courses. Try "Spot the mistakes" to see the checks at work. Help lists the keys.

## The rules that it keeps

1. Signs are numbered from Start to Finish without gaps. Start and Finish have no number, and can't be removed.
2. A sign that faces away from the arriving handler is always flagged. Nobody arrives at Start, so turning that one sets the first heading.
3. Mirroring swaps left and right turns, and the dog's room is checked again. The dog stays on the left, so a sound course can fail in the mirror.

The brief gives no distances, so these are this page's own choices, and not any club's regulations.

| | |
|-|-|
| Headings | There are eight. North is the top of the map. |
| Where a sign stands | Its number marks the handler's spot. The sign is 3 ft to the right of that, or 4 ft ahead if the handler turns away there. A Bear Right's is 5 ft ahead, so that the dog can pass it. |
| Cones | They're 6 ft apart, in a line beyond the spot. A spiral is left sideways, toward the side that it winds to, and Weave Twice comes back. |
| On course | The next spot is ahead, within 2 ft of the line, and less than 1 in 3 to one side. After a miss, the handler is taken to walk straight to the sign, and the checks go on from there. |
| Facing | A sign that's turned 90° or more from the handler faces away. At 45° it gets a milder flag. |
| The dog's room | The dog needs 3 ft on the handler's left, clear of the fence and of every sign and cone, which count as points. That goes for turns and cones too, except that an exercise's own cones don't count until it's over. Only the tightest place is reported for each sign, and a leg that's off course isn't measured until it's mended. |
| A tempting sign | It's within 5 ft of the line ahead, faces the handler to within 45°, and comes no later than the right one. |
| Spacing | The walk to each spot is at least 6 ft from where the last exercise ended. Other spots may be nearer, or even the same, as on the way back from an about turn. Signs and cones are inside the ring, and at least 18 in from each other. |
| Limits | A ring's sides are 15 to 150 ft, and a course has up to 50 signs. A smaller ring brings its signs in to the fence. |

Every tab shows the same course. Undo starts afresh when another course is opened, or another tab makes a change.

## What's proved

These hold for every course, whenever the code returns. That it never panics is only tested.

- A course has one Start, which is first, and one Finish, which is last, and every spot is in the ring. A sign's number is its place in that order. Inserting, removing or renumbering one leaves all the others in their order.
- A sign is flagged as facing away exactly when it's 90° or more from facing the arriving handler. If the walk to a sign begins behind its printed side, or level with it, the sign is flagged, even when the course doesn't lead there.
- A handler who's on course reaches each sign on the heading that the last one turned them to, and a sign is flagged exactly when that heading doesn't lead to it. What counts as leading to a sign, how far each exercise turns, and where it ends are only tested.
- Wherever no squeeze is flagged, the dog's 3 ft are inside the fence at both ends of each straight stretch that's measured. Working out those stretches, and the room beside signs and cones, are only tested.
- Mirroring flips every sign and reverses every turn, apart from Weave Twice, which has no side. Doing it twice gives the same signs back. The mirrored course is on course at just the signs where the original was.
- Rounding a length to half paces is never out by more than a quarter of a pace. Those errors can add up along a course.

## What's only tested

Everything else is tested and not proved: tempting signs, spacing, where a new sign goes, the mending buttons, the setup list's directions, saving, and all that the page draws or does with a pointer or a key. The page tests read back the numbers, the findings, the map and the printed sheets. The print styles are tested in Chromium, but the page breaks aren't.

## The code

In site/src, rules/ has plain types and functions with their claims, state/ has the vars, and views/ has the markup and its styles. Start with rules/course.stet, rules/route.stet and rules/checks.stet.

The page uses Stet's look, icons, data_table, sortable and its dragging, zoomable, undo, uploads, dialog, menus, tabs, toasts, tooltips and shortcuts. It leaves out extra/panes, since the side panels gain nothing from resizing, and have to stack into one scrolling page on a phone.
