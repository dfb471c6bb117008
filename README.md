# Flower Border Through the Year

A flower bed planner that shows which blooms can really be seen from the path each month, as plants rise, spread and hide one another. It runs in the browser with no server, and keeps your plan there.

It's written in Stet, whose pages are experimental. It has only been tried in Chromium.

    stet run --watch    # serves it at http://127.0.0.1:8080, and needs Node 22.15 or later
    stet test           # runs the tests
    stet prove          # proves the claims
    stet release        # writes the site to site/dist

## Using it

It opens on an example border that has a few faults to find. **New** starts an empty bed.

- **Design.** Shape the bed, place your viewing spots, and add plants from the list or describe your own. Drag a group on the plan, and its plants are spaced round the others while the view follows. Pick any month of the first ten years, or press play.
- **Advice** points out hidden blooms, bare months, crowding to come and groups that don't fit. **Find a better place** tries a group all over the bed, and in its neighbors' places.
- **Calendar** has a picture of each month, and a chart of how many of each group's flowers are in view.
- **Shopping list** takes off what you already own, and can be copied, downloaded or printed.

Every change can be undone, and a plan can be saved to a file. The ⓘ button lists the keys.

## The rules that it keeps

| Rule | Proved | Only tested |
|-|-|-|
| A flower counts toward a month's display only if it's blooming and visible from the chosen spot. | A plant has flowers to count in just the months when it's in flower and above ground. A month's total is exactly those that no plant is in the way of. A plant is in the way only if it's nearer, and higher than the eye or the flower. | Each plant's direction, distance and outline from the spot, against examples and rays traced over the plan. The counts for each group, and the warnings made from the counts. |
| Dormant plants hide nothing. | No flower is ever hidden by a plant that's dormant that month. | |
| Dormant plants keep their ground. | No two plants ever share ground, whatever the month, and every plant passes the check for being inside the bed. Adding, moving or removing a group moves no other group's plant. | That check's geometry. That a group's plants are set at their spacing, and take the room that there is. |
| The shopping list matches the plants drawn, less those owned. | Each line's number plus what's owned equals that species' plants in the bed. No species that's needed is left out or listed twice. The view is given every plant in the bed, and no other. | That the plan, the view and the list put those on the screen. |
| Crowding is pointed out ahead of time. | Every pair of plants that's too close in any year is found, with the first such year. | The measure of "too close", and gathering the pairs into advice. |

**Find a better place** never adds to the year's totals of hidden flowers, bare months, crowded pairs or missing plants, as seen from the chosen spot. That's checked on every call. It tries about 80 arrangements, so it can miss a better one.

A saved plan or a file that breaks the rules about ground isn't opened. Dragging, forms, undo, saving and the drawings are covered by tests, and not by proofs.

## What it assumes

The brief leaves these open, so they're choices.

- One spot is chosen at a time, and the view, the counts and the advice follow it. Advice on a hidden group names another spot that sees it better.
- A plant has from 1 to 20 flowers, by its form and spread, which stand for all of its real ones. They're the ones in the picture, and one is visible if its middle is.
- Only leaves hide things. A plant's form says how much of its height is leafy, so you can see through tall verbena and not through a rose. Stems that stand through the winter hide as much as leaves do.
- A group is reported as hidden in a month when at least half of its flowers are. A month is bare when no flower is in view.
- A plant starts at half size and grows evenly to full size, unless it gets there in its first year. It never dies or seeds itself.
- A plant's own ground is a circle half as wide as its full spread. Two plants are crowded when they're closer than three quarters of the distance at which they'd touch, even if one is dormant.
- The ground is level, and the fence in the view is only a backdrop. Lengths are metric. The 37 plants in the list have typical figures for a temperate northern garden, which you can edit.

A bed of about 100 plants answers within a fraction of a second. With 400, dragging is jerky, and finding a place takes about three seconds.

## The code

It's all in site/src.

- rules/ has the plan, the lines of sight, the advice and the shopping list, as plain functions with their claims. Start with garden.stet and sight.stet.
- art/ turns plants and scenery into SVG paths.
- state/ has the saved plan with its history, and what's selected, dragged or shown.
- views/ has the markup, each file with its styles and page tests.

It uses Stet's look, data tables, panes, zoomable, undo, uploads, icons, dialogs, menus, tabs, toasts, tooltips and shortcuts. Three parts that might have fitted were left:

- The combobox, since plants are browsed by picture and dragged from a list that has to stay open.
- The range slider for flowering times, since a season can run over the new year or come twice.
- Zoomable on the plan, where a drag has to move a group and not the picture. The view has it.
