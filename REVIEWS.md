# Reviews

## 2027-01-09, at 831406a

I drove the released page in Chromium, and searched for cases with tests that aren't committed. Each bug below was seen in the page.

These held: 40 random swaps with two groups in the ground, each checked by a separate script (other species unmoved, no shared ground, the list, the key, Undo and Redo); keys pressed behind a dialog; a double click on Swap; bad numbers in Have and in a height; an odd name on a phone; Open and then Undo; a saved plan that's cut short, and six that break a rule; full storage; a tick from another tab during a swap; and an outline that cuts into what's in the ground.

### Bugs, worst first

**1. In an empty L-shaped border, + plants nothing and says that the plant doesn't fit.**

- Input: New, Empty bed. Under Bed, choose Straight, 1500 wide and 1200 deep. Add two corners and move a third, to leave a border 80 cm wide along the back and the left. From the back left, its corners are (0, 0), (1500, 0), (1500, 80), (80, 80), (80, 1200) and (0, 1200). Under Plants, press + on Lupine. Then press Find a better place.
- Right: three lupines in the bed, which has 21 m² free. The page says "press + to have a place found", README.md says that about 60 places are tried, and all three fit when they're dragged in.
- Seen: the group is put on the lawn, meters from the bed, with no plants. The advice is "Lupine (1) doesn't fit. There's room for 0 of its 3." Crocus and Lavender go the same way. Find a better place, pressed for the Lavender, says "No better place turned up. Try fewer plants, or move the group's neighbors."

**2. Find a better place can start crowding in the chosen year, and reports only a gain.**

- Input: the example, from Path in year 3. Swap Catmint for Mahonia. In Design, press Find a better place on "Tulip (14) and Mahonia (21) crowd each other from year 5".
- Right: still no crowded pair in year 3, or no move. README.md says that over the chosen year it never leaves more crowded pairs from different groups.
- Seen: "Swapped with Masterwort (7): 102 fewer flowers hidden over the year." Year 3 had no crowded plant, and now has two with rings. The one card about two groups has become three: Mahonia crowds Lupine (8) from year 3, and Delphinium (2) and Japanese anemone (3) from year 8.

**3. After a swap, a group's settings can give a gap that the planting plan contradicts.**

- Input: New, Empty bed. Press + on Salvia, and set How many to 2. Swap Salvia for Tulip, and select group 1.
- Right: "They stand at least 39 cm apart…". README.md says that the settings say so if the plants stand farther apart than usual, and the key has them at (357, 192) and (396, 192).
- Seen: "Plant them 16 cm apart." A search found over 20 such swaps for a group of two, such as Aster for Salvia (48 cm, given as 37). It found none in the example as it opens.

**4. A second saved plan that can't be read is no longer offered once anything is changed.**

- Input: put `{first` in local storage under `flower-border`, load the page, and make a change. Don't press Discard it. Do the same with `{second`. Press Download it.
- Right: `{second`. README.md says that a refused plan is offered until it's discarded, and that the latest is the one that's kept.
- Seen: the download is `{first`. Discard it then takes the notice away, so the later plan is never offered again, though it's still in the browser's storage. This needs two refused plans, so it will be rare.

### For the owner to decide

- **A swap can empty a group.** In the example, swapping Crocus for Mexican orange leaves out all 12 plants, and neither is on the list. The message says so, but only afterward, and Undo is gone after a reload. Should the dialog warn first?
- **Find a better place heeds one spot and one year.** In the example, from Kitchen window in year 1, moving Sneezeweed (5) costs 95 flowers from Path in year 3, and 61 from the window in year 10 (figures from a test). Its message only ever lists gains.
- **Empty bed forgets every Have.** Its question says "Your list of plants stays", and doesn't mention that.
- **The plant form overwrites another tab's edit.** Open Salvia in two tabs. Save a spread of 30 in one, and then a new botanical name in the other. The spread is 42 again, with no warning.
- **A much wider swap can be slower than README.md's ten seconds.** In a bed of 30 by 10 m, swapping 20 groups of 50 tulips for Mexican orange froze the page for 21 s.

## 2027-01-09, at 523c3a1

A second review of the same code, which looked where the first didn't: the bed's form, spots, the Have table, printing and touch. I drove the released page in Chromium, and saw each bug there. The four bugs above weren't tried again.

These held: about 3,500 random clicks, drags, keys and entries, with a separate script checking after each that no plant crossed the edge, shared ground or moved while in the ground, and that both pictures had every plant; printing a list of 37 species, and printing in dark mode or zoomed in; a number that's typed and then left by a click, or typed during play; a spread and a height over their limits, typed key by key; each spread in the example made 1 cm smaller; going Back to the page after another tab had changed the plan; files that are empty, reformatted, from an older version, or have no spot or a group twice; eight spots on a phone; dragging a group by touch; and + and Find a better place with over 400 plants and two groups that don't fit (under 3 s).

### Bugs, worst first

**1. Stepping Width or Depth with its arrows deforms the bed.**

- Input: New, Empty bed. Under Bed, choose Island, which is 720 by 260 cm and 14.3 m². In Width, hold the Down key until it reads 400. Then hold Up until it reads 720.
- Right: what typing those widths gives, which is an oval of 8.0 m², and then the first oval to within a centimeter. A width should mean the same bed however it's entered.
- Seen: at 400, a pointed bed of 6.5 m², with a spike of no width at the back and the front. At 720, a lopsided bed of 13.3 m², whose deepest point is 520 cm from the left, and not 360. Each centimeter is a step of Undo, so all 200 steps don't bring the oval back.
- Smaller changes do it too. Choose Corner in an empty bed, and click Depth's down arrow from 260 to 220. The bed's long arm stays 109 cm deep at its end, where typing 220 makes it 92, and its curve goes flat.

**2. In a sorted shopping table, clicks on one plant's Have go to other plants.**

- Input: the example. In Shopping list, press the Buy heading to sort by it. Click the up arrow in Lupine's Have three times, without moving the mouse.
- Right: Have is 3 for Lupine, which leaves the list, and the rest are as they were. That's what happens when the table isn't sorted, and with the Up key when it is.
- Seen: the rows change places after each click, however fast the clicks are. Lupine, Japanese anemone and Foxglove each get a Have of 1, and the list says to buy 2 of each. So it has two lupines too many, and is short of an anemone and a foxglove. Sorted by Have, the stray clicks go to Masterwort and Peony.

**3. A spot that's dragged from the edge of the plan lands meters from where it's dropped.**

- Input: the example as it opens, with Advice showing, in a window of 1366 by 850. Drag the Path marker from the bottom of the plan to the lawn 25 cm behind the middle of the bed, and let go.
- Right: Path is behind the bed, at (360, -25) from its back left corner, as it is after the same drag under Spots. README.md says that dragging a spot puts it where it's dropped.
- Seen: Path lands at (360, 249), which is 2.7 m away and in the front of the bed, and the advice says "Path is inside the bed". Kitchen window, dropped beside the bed at (780, 130), lands at (780, 704), with no warning. Path misses in the same way under Bed, and by touch on a phone.

### For the owner to decide

- **A flower under a shrub's leaves counts as in view.** README.md says that a plant isn't in the way if it's no nearer, and that goes by its center. A crocus 42 cm in front of a full-grown Mexican orange is 33 cm inside its evergreen leaves, and both its flowers count from Path in February of year 10. The advice does speak of crowding there. At 65 cm the crocus is still under the leaves, and nothing is said. Should leaves overhead hide a flower?
