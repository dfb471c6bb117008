# Flower Border Through the Year

This page plans a flower bed. It shows which blooms can really be seen from your path or window each month, as plants rise, spread and hide one another. It then tells you what to buy and where to plant it. It runs in the browser with no server, and keeps your plan there.

## Start it

You need Stet, and Node 22.15 or later. Run this in the project's folder, and open http://127.0.0.1:8080.

    stet run --watch

Stet's pages are experimental, and this one has only been tried in Chromium.

## Bring a hidden flower into view

The page first opens on an example border, which has a few faults to find.

1. Look at the picture. It shows June of year 3 from Path, and says "236 flowers in view, 31 hidden".
2. Under **Advice**, find the card "Masterwort (7) is hidden in June", and press its **Find a better place**.
3. The page says "Swapped with Lupine (8): 43 fewer flowers hidden over the year." June now has "265 flowers in view, 2 hidden".
4. Open **Planting plan**. Its key puts the masterworts at (249, 132), (290, 132) and (332, 132), in centimeters from the left and from the back. The lupines are now behind them, at (240, 84), (290, 84) and (341, 84).

## Plan your own bed

1. Press **New**, and choose **Empty bed**.
2. Shape it under **Bed**, and say where you look at it from under **Spots**.
3. Under **Plants**, drag a plant onto the plan, or press its **+**, to add a *group* of that species. You can also describe a plant of your own.
4. Drag the groups about, and watch the view follow. Pick any month of the first ten years, or press play. **Advice** points out what's wrong.
5. Open **Calendar** for a picture of each month, and a chart of how many of each group's flowers are in view.
6. Open **Shopping list** to copy, download or print what to buy, and **Planting plan** for a drawing to take outside.

The ⓘ button lists the keys.

## The rules

Each rule below is **proved** for every plan, **only tested**, or **assumed**, which means that the brief left it open and this is the choice that was made.

The proofs stop at the functions in site/src/rules, apart from one on undoing a swap and one on replacing a plan. That the page gives those functions the chosen spot, month and year, and shows their answers, is tested by reading the screen back. No proof says that a call finishes, or that it can't panic.

### What can be seen

Proved:

- The view is given every plant in the bed, and no other.
- Each plant has its species' height and width for the month and its age, which is the plan's year plus its group's years in the ground. It has the leafy part that its form gives, and no flower beyond that width or height.
- A plant grows evenly from half size, to within a centimeter and 1%.
- A plant has flowers to count in just the months when it's in flower and above ground.
- The flowers in view are exactly those that no plant is in the way of, and the rest are hidden. That holds for each month's totals and each group's.
- A plant is in the way if it's nearer, and the line of sight passes well within its width and below its rounded top. It isn't if its center is no nearer, or it's well off to one side or below that line.
- A dormant plant never hides a flower.

Only tested:

- Each plant has the right direction and distance from the spot, which those proofs take as given.
- A line that grazes a plant's side or top gives the same answer as a ray that's traced over the plan.
- Flowers are in the right places on a plant, the leaves and flowers are drawn there, and the picture has room for them.
- In a window up to 480 pixels wide, the caption and buttons go above and below the picture, and not over it.

Assumed:

- One spot is chosen at a time, and the view, the counts and the advice follow it.
- A plant has from 1 to 20 flowers, by its form and spread, which stand for all of its real ones. They're the ones in the picture, and one is visible if its middle is.
- Only leaves hide things, so you can see through tall verbena and not through a rose. Stems that stand through the winter hide as much as leaves do.
- A plant that's full-grown in its first year doesn't start at half size. No plant dies or seeds itself.
- The picture leaves out what's steeply above or below the eye, and may cut off a plant that the viewer is standing in. Their flowers are still counted.
- The ground is level, the fence is only a backdrop, and lengths are metric. The 37 plants in the list have typical figures for a temperate northern garden, which you can edit.

### Where plants stand

A plant's *ground* is a circle half as wide as its full spread, so two plants' leaves can overlap though they share no ground. A plant has *room* if its ground passes the check for being inside the bed, it shares that ground with no other, and it's no closer to one of its own group than their spacing.

Proved:

- Every plant has room, even while it's dormant, and no group has more plants than were asked for.
- Each group has a set of places to try, and one that's added, moved or given new settings puts any new plants on those. After any change to the groups, a species or the outline, each group is full or none of its places has room.
- Changing only How many leaves a group as many plants as it had, up to that number.
- Adding, setting, dragging or removing a group moves no other group's plant. A group that's left outside the bed is never refused a move.
- Changing a species moves only its own plants, and only if its spread has changed.
- No two species have the same name.

Only tested:

- The check for being inside the bed agrees with a slow model, and each spacing stands for the right centimeters.
- A group's places lie round its center in its shape, the roomy ones are used first, and a row fits in a strip that's long enough.
- Plants with a new spread get their ground back before a group that's waiting for it.

Assumed:

- A group only uses ground near its center, and a larger group reaches farther. So it can be short of plants while there's room elsewhere.
- A group is planted from the middle outward, or from one side if more fit that way. That may still not be the tightest packing.
- Names that differ only in capitals or outer spaces count as the same.

### The outline and the spots

Proved:

- Every outline passes the check for not crossing itself. A new one is refused just when it fails that check, encloses under 0.1 m² or would cut into a plant that's in the ground.
- A new outline keeps every plant that's inside it.
- One of the plan's spots is always chosen. If a change, Undo or Redo alters only that spot, it stays chosen. Otherwise, if a spot just like it is still there, such a spot is chosen.

Only tested:

- The check for crossing, and the area, agree with examples and a slow model.
- A dragged corner or spot goes where it's dropped, under any panel for a spot, and other fair drags aren't refused.
- A new width leaves the depth alone, and a new depth leaves the width alone.
- A run of steps on the arrows of **Width** or **Depth** gives the plan that typing its last accepted number would have given, plants included. It's at most one step of Undo. It ends when you leave the field or change the plan another way, such as by typing a number.
- The chosen spot is followed through every step, including another tab's. If no spot is just like it, it's known by its name, or else by its place.

Assumed:

- An outline may touch itself. A corner that's dragged so that the outline would be refused stops at the last place that was clear.
- The arrow keys move a marker by 10 or 50 cm, where a mouse can place it to about a centimeter.
- A spot that's out of the frame has its marker held at the edge, and the arrow keys move it from where it really is.
- Two spots that are alike in every way can't always be told apart, but they have the same view.

### Plants that are in the ground

Tick **In the ground**, in a group's settings or in the planting plan's key, once its plants are really there. **Years there already** is from 0 to 30, and is added to the group's age wherever its size matters.

Proved:

- No way of changing a plan moves or removes a plant that's in the ground. That covers drags, swaps, Find a better place and Space them out.
- Only a group that has plants can be ticked, and it always has just its number of them. So a short group's number becomes the number that it has.
- Ticking and unticking move nothing and leave Have alone. Unticking forgets the years.
- A new spread for its species is refused just when such a plant would have no room among the plants that stay.
- Advice never offers to move a group that's in the ground. It offers the other group that it's given, unless that's in the ground too.

Only tested:

- Undo, Redo, New, Open and another tab's change can move such a plant, since they bring in a whole plan. Nothing else does that.
- The group is marked on the plan. It can't be dragged, nudged, removed, or given another number, spacing or shape, until it's unticked.
- A refusal names the groups that are in the way. For a dragged corner, it comes when the corner is let go.
- Each card of advice considers the right groups, and says so if neither can move.

Assumed:

- Every plant of another species stays for a new spread, ticked or not, so any of them can be the reason for a refusal.

### Advice

Two plants are *crowded* when they're closer than three quarters of the distance at which they'd touch, even if one is dormant. That figure is assumed, as are those for a hidden group and a bare month.

Proved:

- A group is reported as hidden in just the months when at least half of its flowers are, with the counts of the worst month.
- The group that's blamed is in the way of some of those flowers, and no other is in the way of more. Others may hide them too, so moving it may not be enough.
- A month is reported as bare just when no flower is in view.
- Every pair of plants that's crowded in any of the ten years is found, to within a centimeter. Each two groups are reported once, with the first year that any of their plants are crowded.
- Just the groups with fewer plants than were asked for are reported as not fitting, with both numbers.
- Just the spots that pass the check for being inside the bed are reported, once each, whichever is chosen.

Only tested:

- Advice on a hidden group names another spot that sees it better, and puts months into words such as "March to May".
- Crowding goes by each plant's own age, and crowded plants are ringed on the plan.
- The check for a spot's being inside agrees with a slow model. A spot that's exactly on the edge is outside.

### Find a better place, +, and Space them out

**Find a better place** checks every place before it's taken. If none will do, nothing moves and it says so. **Space them out** is offered for a group that crowds itself, and its rule is checked on every call too.

Proved:

- Find a better place never costs a group a plant. It keeps every group, with its species, number, spacing and shape.
- It leaves none of the ten years with more crowded pairs of plants from different groups, though they may be other pairs.
- By its own totals for the chosen year and spot, it never leaves fewer flowers in view or more bare months. One month can still lose flowers.
- Pressing + never centers the group on the lawn. Of the places that it tries, it takes one that leaves the most plants in the bed.
- Space them out gives a group that isn't in the ground normal spacing just when no group would have fewer plants, and no two groups would be crowded in a year when they weren't.

Only tested:

- Those totals of flowers and bare months are added up correctly.
- Among the places that fit the most, + prefers one where the group is seen and hides little, with tall plants toward the back.
- Both searches try up to about 60 places, on a grid and down the middle of any arm that's too narrow for it. That's tested on drawn Ls, Us and combs. The places are about an eighth of the bed's size apart, so they can miss a good one.
- Find a better place also tries changing places with the nearest groups.
- When Space them out refuses, it changes nothing and says why, with the groups, years and numbers that a slow model gives. The Spacing field always does as it's told.

### The shopping list

**Have** is all that you own, planted or not. So **Buy** is **Needed** less the larger of **Have** and **In the ground**.

Proved:

- The table has one row for each species in the bed, with the right four figures. Needed is exactly that species' plants in the bed.
- Each line of the list has just that species' Buy. The list leaves out no species that has to be bought, lists none twice, and buys nothing for a place that already has its plant.

Only tested:

- The list has the right names, order and total, and so does the text that's copied or downloaded.
- Changing a Have moves no row until you leave the table or press a heading, which sorts by the figures as they are then.

### Swapping one plant for another

**Swap**, on a line of the list to buy, makes that plant's groups into groups of another.

Proved:

- Just the old plant's groups that aren't in the ground change. Each keeps its number, How many, spacing and shape.
- No plant of any other species moves or goes. Have, the list of plants and the outline stay as they were.
- A plant that's no wider takes every old place. With a wider one, a group keeps all its places unless one of them has no room for it.
- The message is given just the groups that were swapped, and every group that has lost a place.
- A swap hands the history one new plan, however many groups it changes.

Only tested:

- One Undo brings back exactly the old plan.
- A wider plant with no room goes elsewhere round the group's center, or is left out. If the group is then short, and spacing all of it afresh fits more, that's done instead. It gets its room before a group that's waiting.
- The new plants keep the old places until the group is next moved or changed. Its settings usually say so if they stand farther apart than usual.
- The right plants are offered. The message tells of groups that stay in the ground, plants that moved or were left out, and short groups that found room, with the right numbers and reasons.

Assumed:

- For a wider plant, the old places are tried in the order that they were planted, which may not keep the most.

### The planting plan

The key measures each plant's center from the back left corner of the rectangle that just holds the outline.

Proved:

- The key has just the groups with plants, once each and by number. It gives each of their plants exactly once at its exact place, from back to front and then left to right.
- The count still to plant is the plants that aren't in the ground.

Only tested:

- The key and the drawing show those places, and are the same for every month, year and spot.
- The drawing is to scale, its numbers are well placed, and it prints on upright A4 or Letter.

Assumed:

- Each plant is drawn as its ground, so that no two overlap. The whole bed goes on one sheet, so a long or very full one is small on paper. On screen it can be zoomed, and the key is exact at any size.

### Keeping your work

The browser keeps one plan, so **Empty bed**, **Example border** and **Open** ask before they replace it, unless it's exactly the example.

Proved:

- Those three only replace a plan if it passed the check for being the example, or you answered Replace, or you answered Save a copy first and the download has been started.

Only tested:

- That check is right, they have no other way to replace a plan, and each button gives its own answer. **Save a copy first** downloads the plan as it stands at that press, and **Cancel** or Escape changes nothing.
- Example border and Open replace your own plants too, and the question says so.
- The last 200 changes can be undone until the page is reloaded, and a plan can be saved to a file.
- The forms take only what makes sense, and every screen fits a phone. In the plant form, Escape asks before it discards any change, and **Cancel** closes it at once.
- A saved plan or a file is checked each time that it's read. It isn't opened if a plant has no room, a group has too many plants, one in the ground has too few, the outline crosses itself, two species have one name, or it refers to a group or a species that it lacks.
- A saved plan that's refused is set aside in the browser's storage, and is offered for download until it's discarded.

Assumed:

- A plan whose outline crosses itself, which earlier versions could rarely save, isn't mended.

## Limits

These are known, and stay as they are.

- **Large beds are slow.** There's no limit on plants, and the page freezes while it looks for a place. A bed of about 100 answers within a fraction of a second. With 400, dragging is jerky, and finding a place takes about three seconds. With 1,000, that takes some fifteen, though the planting plan, or swapping them all for a plant that's no wider, takes under a second.
- **A swap can empty a group.** One for a wider plant goes ahead even if it leaves plants out. The message says so only afterward, and Undo is gone after a reload.
- **A swap for a much wider plant is slow.** With 1,000 plants, it can freeze the page for 20 seconds or more.
- **A small swapped group's settings can give the wrong gap.** They may give the new plant's usual spacing, though its plants stand farther apart. The planting plan has their real places.
- **Find a better place heeds one spot and one year for flowers.** A move that helps in year 1 from the path can hide flowers in year 10, or from the window, and its message lists only gains.
- **A flower under a shrub's leaves counts as in view** if its plant is nearer than the shrub's center. Leaves overhead hide nothing.
- **Empty bed forgets every Have,** and its question doesn't say so. It keeps the list of species.
- **The plant form overwrites another tab's edit** to the same plant, with no warning.
- **A second saved plan that can't be read may be lost.** If the first hasn't been discarded, the second is offered only until the plan is next changed. The download is then the first again.
- **+ can leave a group short in a narrow arm that runs from back to front,** since it gives a new group the shape Left to right.
- **Each step of How many is a step of Undo.**

## The code

    stet test       # runs the tests
    stet prove      # proves the claims
    stet release    # writes the site to site/dist

It's all in site/src, with each file's tests beside it.

- rules/ has the plan and all that's worked out from it, as plain functions with their claims. Start with garden.stet, whose opening comment is a map of the ways to change a plan, and then read sight.stet.
- art/ turns plants and scenery into SVG paths, and lays out the plan and the planting plan's drawing.
- state/ has the saved plan, its history, and what's selected, dragged or shown. Read the top of plan.stet before you write a view.
- views/ has the markup, and each file has its own styles.
- The tests share the sample plans in rules/samples.tests and rules/combs.tests, and the ways to drive the page in helpers.tests.

It uses Stet's look, data tables, panes, zoomable, undo, uploads, icons, dialogs, menus, tabs, toasts, tooltips and shortcuts. Five parts that might have fitted were left:

- The dialog widget's ready-made question, for Escape in the plant form, since declining it cleared a mistyped number. That question is a dialog of its own, as is the one about replacing a plan, which has three answers.
- The combobox, since plants are browsed by picture and dragged from a list that has to stay open. Swap uses the browser's own select, which shows a few dozen names in order, finds one by its first letters, and doesn't bring up a phone's keyboard.
- A data table for the planting plan's key, since a long one draws only the rows in view. The key has to print whole, and an entry can have fifty places to wrap, so it's a list.
- The range slider for flowering times, since a season can run over the new year or come twice.
- Zoomable on the plan, where a drag has to move a group and not the picture. The view and the planting plan have it.
