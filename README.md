# Flower Border Through the Year

A flower bed planner that shows which blooms can really be seen from the path each month, as plants rise, spread and hide one another. It runs in the browser with no server, and keeps your plan there.

It's written in Stet, whose pages are experimental. It has only been tried in Chromium.

    stet run --watch    # serves it at http://127.0.0.1:8080, and needs Node 22.15 or later
    stet test           # runs the tests
    stet prove          # proves the claims
    stet release        # writes the site to site/dist

## Using it

It opens on an example border that has a few faults to find. **New** starts an empty bed.

- **Design.** Shape the bed, place your viewing spots, and add plants from the list or describe your own. Drag a group on the plan, and its plants are spaced round the others while the view follows. Pick any month of the first ten years, or press play. In a window up to 480 pixels wide, the view's caption and buttons go above and below the picture, and not over it.
- **Advice** points out hidden blooms, bare months, crowding to come, groups that don't fit and spots that are inside the bed. **Find a better place** tries a group all over the bed, and in its neighbors' places. **Space them out** gives a close group normal spacing. If that would do harm, it changes nothing and says why, though the Spacing field always does as it's told.
- **Calendar** has a picture of each month, and a chart of how many of each group's flowers are in view.
- **Shopping list** takes off what you already own, and can be copied, downloaded or printed. Have is all that you own, planted or not, so Buy is Needed less the larger of Have and In the ground. Changing a Have moves no row until you press a heading, which sorts by the figures as they are then, or leave the table.
- **Planting plan** has a drawing to scale, and a key with each plant's center in centimeters from the left and from the back. Those start from the back left corner of the rectangle that just holds the outline. It's the same for every month, year and spot, and prints on upright A4 or Letter.

A run of steps on the arrows of **Width** or **Depth** gives the plan that typing its last accepted number would have given, plants included, and is at most one step of Undo. It ends when you leave the field, or change the plan another way, such as by typing a number.

A group that has plants can be ticked **In the ground**, in its settings or in the key. A short group's number then becomes the number that it has. **Years there already**, from 0 to 30, is added to its age wherever its size matters, and unticking forgets it. A plant in the ground never moves or goes, except by Undo, Redo, New or Open:

- Its group can't be dragged, nudged, removed, or given another number, spacing or shape, until it's unticked.
- **Find a better place** and **Space them out** leave it alone. Advice offers to move the other group that it names, or else says that nothing can move.
- An outline that would cut into its ground is refused, and the groups are named.
- A new spread for its species leaves it where it stands. That's refused if it would then share ground, cross the edge or be closer than its group's spacing.

**Swap**, on a line of the list to buy, makes that plant's groups into groups of another, as one step of Undo. Each keeps its number, How many, spacing and shape, and Have stays as it was for both plants. No plant of any other species moves or goes. The new plants take the old ones' places until the group is next moved or changed, and its settings usually say so if they stand farther apart than usual (see Limits). The message names the groups, and tells of each of these exceptions:

- A group in the ground isn't swapped.
- A wider plant doesn't take a place where it would cross the edge, share ground or be closer than its group's spacing. It goes elsewhere round the group's center, or is left out if there's no room. If that leaves the group short, and spacing all of it afresh fits more, that's done instead.
- A group that was short of plants gets any room that comes free, as it does after any change.

The browser keeps one plan, so **Empty bed**, **Example border** and **Open** ask before they replace it, unless it's exactly the example. **Save a copy first** downloads the plan as it stands at that press, and **Cancel** or Escape changes nothing. **Example border** and **Open** replace your own plants too, and the question says so. In the plant form, Escape asks before it discards any change, and **Cancel** closes it at once.

The last 200 changes can be undone until the page is reloaded, and a plan can be saved to a file. The ⓘ button lists the keys.

## The rules that it keeps

A plant's ground is a circle half as wide as its full spread, so two plants' leaves can overlap though they share no ground.

| Rule | Proved | Only tested |
|-|-|-|
| A plant has its species' size. | In the view, each plant has its species' height and width for that month and its age, which is the plan's year plus its group's years in the ground. It has the leafy part that its form gives, and no flower beyond that width or height. It grows evenly from half size, to within a centimeter and 1%. | Where on the plant its flowers are, that the leaves and flowers are drawn there, and that the picture has room for them. |
| A flower counts toward a month's display only if it's blooming and visible from the chosen spot. | A plant has flowers to count in just the months when it's in flower and above ground. A month's seen and hidden totals, and each group's, are exactly the flowers that no plant is in the way of, and the rest. A plant isn't in the way if its center is no nearer, or it's well off to one side or below the line of sight. It is if it's nearer, and the line passes well within its width and below its rounded top. | Each plant's direction and distance from the spot, which those proofs take as given. Lines that graze a plant's side or top, against rays traced over the plan. |
| Dormant plants hide nothing. | No flower is ever hidden by a plant that's dormant that month. | |
| Dormant plants keep their ground. | No two plants ever share ground, whatever the month, and every plant passes the check for being inside the bed. | That check's geometry, against a slow model. |
| A group's plants are spaced round the others. | No group has more plants than were asked for, or two that are closer than its spacing. Each group has a set of places to try, and a group that's added, moved or given new settings puts any new plants on those. Changing only How many leaves it as many plants as it had, up to that number. After any change to the groups, a species or the outline, each group is full or none of its places is free. | That those places lie round the group's center in its shape, that roomy ones are used first, that a row fits in a strip that's long enough, and the centimeters that each spacing stands for. |
| A change moves only what it has to. | Adding, setting, dragging or removing a group moves no other group's plant. A new outline that's taken keeps every plant that's inside it. Changing a species moves only its own plants, and only if its spread has changed. A group that's left outside the bed is never refused a move. | That dragging a corner or a spot puts it where it's dropped, under any panel for a spot, and that other fair drags aren't refused. That a new width or depth leaves the other alone, and that plants with a new spread get their ground back before a group that's waiting for it. |
| A width or depth gives the same plan whether it's typed or stepped to. | | All of it, on drawn runs of steps in both fields, and that a run is at most one step of Undo. |
| The outline doesn't cross itself. | Every bed passes the check for that, and a new outline is refused just when it fails that check, encloses under 0.1 m² or would cut into a plant that's in the ground. | The check and the area, against examples and a slow model. |
| A plant in the ground never moves or goes. | No way of changing a plan moves or removes one, and its group always has just its number of plants. That covers drags, swaps, Find a better place and Space them out. Ticking and unticking move nothing and leave Have alone. An outline is refused for its sake just when its ground wouldn't be inside, and a new spread just when it would cross the edge, share ground with a plant that stays, or be closer than its spacing. The group that advice offers to move is never in the ground, and there's none just when both that it's given are. | That the page only swaps in a whole plan for Undo, Redo, New, Open or another tab's change. Which groups a refusal names, which a card considers, and the marks on the plan. |
| A swap moves or removes no plant of any other species. | Every other species' plant stays. Just the old plant's groups that aren't in the ground change, and only in their species. Have, the list of plants and the outline stay. A plant that's no wider takes every old place. With a wider one, a group keeps all its places unless one would cross the edge, share ground or break its spacing. The message is given just the groups that were swapped, and every group that has lost a place. | Which places a group keeps when it can't keep them all, and that it gets its room before a group that's waiting. The message's numbers, reasons and words, the plants that are offered, and the gap that a swapped group's settings give, which can be wrong for a small one. |
| One Undo brings back the plan from before a swap. | A swap hands the history one new plan, however many groups it changes. | That Undo brings back exactly the old one. |
| The planting plan gives every plant exactly once, at its exact place. | The key has just the groups with plants, once each and by number. Each has as many places as plants, and those are just its plants' centers, measured from the outline's leftmost and rearmost corners and ordered back to front, then left to right. The count still to plant is the plants that aren't in the ground. | That the key and the drawing show those places, where the numbers go on the drawing, and the printout. |
| The shopping list matches the plants drawn, less those owned or in the ground. | Each line's number, plus the larger of what's owned and what's in the ground, equals that species' plants in the bed. Nothing is bought for a place that already has its plant. No species that's needed is left out or listed twice, and no two have the same name. The table has one row for each species in the bed, with the right four figures. The view is given every plant in the bed, and no other. | The list's order and total, the text that's copied or downloaded, and that the table's rows stay put while Have is changed. |
| Hidden blooms and bare months are pointed out. | A group is reported for just the months when at least half of its flowers are hidden, with the counts of the worst one. The group that's blamed is in the way of some of them, and no other is in the way of more. A month is reported as bare just when no flower is in view. | Naming a spot that sees it better, and putting months into words such as "March to May". |
| Crowding is pointed out ahead of time. | Every pair of plants that's too close in any of the ten years is found, to within a centimeter. Too close is under three quarters of the distance at which they'd touch. Each two groups are reported once, with the first year that any of their plants are too close. | That it goes by each plant's own age, and the rings on the plan. |
| A group that doesn't fit is pointed out. | Just the groups with fewer plants than were asked for are reported, with both numbers. | |
| A spot inside the bed is pointed out. | Just the spots that pass the check for being inside the outline are reported, once each, whichever is chosen. | That check, by which a spot exactly on the edge is outside, against a slow model. |
| Undo and Redo don't change where you're looking from. | If a step changes only the chosen spot, it stays chosen. Otherwise, if a spot just like it is still there, such a spot is chosen. One of the plan's spots is always chosen. | That every step is followed, including another tab's, and which spot is chosen when none is just like it. |
| Space them out never costs a plant, and never starts or hastens crowding between groups. | The rule is checked on every call, and that check is exact. A group that isn't in the ground gets normal spacing just when no group would have fewer plants, and no two groups would be crowded in a year when they weren't. | That a refusal leaves the plan alone, and the groups, years and numbers that its message gives, against a slow model. |
| New and Open never replace your work until you've agreed. | A plan is only replaced if it passed the check for being the example, or you answered Replace, or you answered Save a copy first and the download has been started. | That check, that New and Open have no other way to replace a plan, that each button gives its own answer, and what's in the copy. |

Apart from the rows on undoing a swap and on New and Open, the proofs stop at the functions in rules/. That the page gives them the chosen spot, month and year, and shows their answers, is tested by reading the screen back. Forms, the history, saving and the layout on a phone are only tested too. No proof says that a call finishes, or that it can't panic.

**Find a better place** never costs a group a plant. In none of the ten years does it leave more crowded pairs of plants from different groups than that year had, though they may be other pairs. Over the chosen year and from the chosen spot, it never leaves fewer flowers in view or more bare months. Those go by the year's totals, so one month can still lose flowers. Every place is checked for all of this before it's taken, and if none will do, nothing moves and it says so. The check is proved, down to its count of crowded pairs, but adding up the flowers and the bare months is only tested. It's proved to keep every group, with its species, number, spacing and shape.

**Adding a plant with +** is proved never to center the group on the lawn, and to take, of the places that it tries, one that leaves the most plants in the bed. Which of those it takes is only tested.

Both try up to about 60 places in the bed, on a grid and down the middle of any arm that's too narrow for it. Find a better place also tries changing places with the nearest groups. That they look along every arm is only tested, on drawn Ls, Us and combs. The places are about an eighth of the bed's size apart, so they can miss a good one.

**A saved plan or a file is checked each time that it's read.** It isn't opened if plants share ground or are outside the bed, a group has too many plants or has them too close, one in the ground is short of plants, the outline crosses itself, two species have one name, or it refers to a group or a species that it lacks. A saved plan that's refused is set aside in the browser's storage, and the page offers it for download until it's discarded. That only holds for one such plan at a time (see Limits).

## What it assumes

The brief leaves these open, so they're choices.

- One spot is chosen at a time, and the view, the counts and the advice follow it. Advice on a hidden group names another spot that sees it better.
- When a whole plan is replaced or brought back, the chosen spot is known by its name, or else by its place. Two spots that are alike in every way can't always be told apart, but have the same view.
- A plant has from 1 to 20 flowers, by its form and spread, which stand for all of its real ones. They're the ones in the picture, and one is visible if its middle is.
- Only leaves hide things. A plant's form says how much of its height is leafy, so you can see through tall verbena and not through a rose. Stems that stand through the winter hide as much as leaves do.
- A group is reported as hidden in a month when at least half of its flowers are. A month is bare when no flower is in view.
- The advice names the one group that's in the way of the most flowers. Others may hide them too, so moving it may not be enough.
- A group only uses ground near its center, in its own shape, and a larger group reaches farther. So it can be short of plants while there's room elsewhere in the bed. It's planted from the middle outward, or from one side if more fit that way, which may still not be the tightest packing.
- An outline may touch itself. Names that differ only in capitals or outer spaces count as the same.
- A plant starts at half size and grows evenly to full size, unless it gets there in its first year. It never dies or seeds itself.
- A plant's own ground is a circle half as wide as its full spread. Two plants are crowded when they're closer than three quarters of the distance at which they'd touch, even if one is dormant.
- A new spread for plants in the ground is refused if they'd share ground with any plant of another species, ticked or not, since changing a species moves only its own.
- In a swap for a wider plant, the old places are tried in the order that they were planted, which may not keep the most.
- A corner that's dragged into a plant in the ground stops at the last place that was clear, as it does when the outline would cross itself. The groups are named when it's let go.
- The planting plan draws each plant as its own ground, and not at its spread, so that no two overlap. The whole bed goes on one sheet, so a long or very full one is small on paper. On screen it can be zoomed, and the key is exact at any size.
- The picture leaves out what's steeply above or below the eye, and may cut off a plant that the viewer is standing in. Their flowers are still counted.
- A plan whose outline crosses itself, which earlier versions could rarely save, is offered for download and isn't mended.
- The arrow keys move a marker by 10 or 50 cm, where a mouse can place it to about a centimeter.
- A spot that's out of the frame has its marker held at the edge. A drag puts the spot under the pointer, and the arrow keys move it from where it really is.
- There's no limit on plants, and the page freezes while it looks for a place. The speeds below will do.
- The ground is level, and the fence in the view is only a backdrop. Lengths are metric. The 37 plants in the list have typical figures for a temperate northern garden, which you can edit.

A bed of about 100 plants answers within a fraction of a second. With 400, dragging is jerky, and finding a place takes about three seconds. With 1,000, that takes some fifteen, and the planting plan opens in under a second. Swapping all 1,000 takes under a second too if the new plant is no wider.

## Limits

These are known, and stay as they are.

- **A swap can empty a group.** One for a wider plant goes ahead even if it leaves plants out. The message says so only afterward, and Undo is gone after a reload.
- **A swap for a much wider plant is slow.** With 1,000 plants, it can freeze the page for 20 seconds or more.
- **A small swapped group's settings can give the wrong gap.** They may give the new plant's usual spacing, though its plants stand farther apart. The planting plan has their real places.
- **Find a better place heeds one spot and one year for flowers.** A move that helps in year 1 from the path can hide flowers in year 10, or from the window, and its message lists only gains.
- **A flower under a shrub's leaves counts as in view** if its plant is nearer than the shrub's center. Leaves overhead hide nothing.
- **Empty bed forgets every Have,** and its question doesn't say so. It keeps the list of species.
- **The plant form overwrites another tab's edit** to the same plant, with no warning.
- **A second saved plan that can't be read may be lost.** If the first hasn't been discarded, the second is offered only until the plan is next changed. The download is then the first again.
- **+ can leave a group short in a narrow arm that runs from back to front,** since it gives a new group the shape Left to right.
- **Each step of How many is a step of Undo.**

## The code

It's all in site/src.

- rules/ has the plan, the lines of sight, the advice, the search for a place, the shopping list, what came of a swap and the planting plan's key, as plain functions with their claims. Start with garden.stet and sight.stet.
- art/ turns plants and scenery into SVG paths, and lays out the planting plan's drawing.
- state/ has the saved plan with its history and its chosen spot, the question before it's replaced, and what's selected, dragged or shown.
- views/ has the markup, each file with its styles and page tests.

It uses Stet's look, data tables, panes, zoomable, undo, uploads, icons, dialogs, menus, tabs, toasts, tooltips and shortcuts. Five parts that might have fitted were left:

- The dialog widget's ready-made question, for Escape in the plant form, since declining it cleared a mistyped number. That question is a dialog of its own, as is the one about replacing a plan, which has three answers.
- The combobox, since plants are browsed by picture and dragged from a list that has to stay open. Swap uses the browser's own select, which shows a few dozen names in order, finds one by its first letters, and doesn't bring up a phone's keyboard.
- A data table for the planting plan's key, since a long one draws only the rows in view. The key has to print whole, and an entry can have fifty places to wrap, so it's a list.
- The range slider for flowering times, since a season can run over the new year or come twice.
- Zoomable on the plan, where a drag has to move a group and not the picture. The view and the planting plan have it.
