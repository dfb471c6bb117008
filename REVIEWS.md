# Reviews

## 2027-01-09, at 831406a

I drove the released page in Chromium, and searched for cases with tests that aren't committed. Each bug below was seen in the page.

These held: 40 random swaps with two groups in the ground, each checked by a separate script (other species unmoved, no shared ground, the list, the key, Undo and Redo); keys pressed behind a dialog; a double click on Swap; bad numbers in Have and in a height; an odd name on a phone; Open and then Undo; a saved plan that's cut short, and six that break a rule; full storage; a tick from another tab during a swap; and an outline that cuts into what's in the ground.

### Bugs, worst first

**1. In an empty L-shaped border, + plants nothing and says that the plant doesn't fit.**

- Input: New, Empty bed. Under Bed, choose Straight, 1500 wide and 1200 deep. Add two corners and move a third, to leave a border 80 cm wide along the back and the left. From the back left, its corners are (0, 0), (1500, 0), (1500, 80), (80, 80), (80, 1200) and (0, 1200). Under Plants, press + on Lupine. Then press Find a better place.
- Right: three lupines in the bed, which has 21 m² free. The page says "press + to have a place found", README.md says that about 60 places are tried, and all three fit when they're dragged in.
- Seen: the group is put on the lawn, meters from the bed, with no plants. The advice is "Lupine (1) doesn't fit. There's room for 0 of its 3." Crocus and Lavender go the same way. Find a better place, pressed for the Lavender, says "No better place turned up. Try fewer plants, or move the group's neighbors."

**2. Find a better place can start crowding in the chosen year, and reports only a gain.**

- Input: the example, from Path in year 3. Swap Catmint for Mahonia. In Design, press Find a better place on "Tulip (14) and Mahonia (21) crowd each other from year 5".
- Right: still no crowded pair in year 3, or no move. README.md says that over the chosen year it never leaves more crowded pairs from different groups.
- Seen: "Swapped with Masterwort (7): 102 fewer flowers hidden over the year." Year 3 had no crowded plant, and now has two with rings. The one card about two groups has become three: Mahonia crowds Lupine (8) from year 3, and Delphinium (2) and Japanese anemone (3) from year 8.

**3. After a swap, a group's settings can give a gap that the planting plan contradicts.**

- Input: New, Empty bed. Press + on Salvia, and set How many to 2. Swap Salvia for Tulip, and select group 1.
- Right: "They stand at least 39 cm apart…". README.md says that the settings say so if the plants stand farther apart than usual, and the key has them at (357, 192) and (396, 192).
- Seen: "Plant them 16 cm apart." A search found over 20 such swaps for a group of two, such as Aster for Salvia (48 cm, given as 37). It found none in the example as it opens.

**4. A second saved plan that can't be read is no longer offered once anything is changed.**

- Input: put `{first` in local storage under `flower-border`, load the page, and make a change. Don't press Discard it. Do the same with `{second`. Press Download it.
- Right: `{second`. README.md says that a refused plan is offered until it's discarded, and that the latest is the one that's kept.
- Seen: the download is `{first`. Discard it then takes the notice away, so the later plan is never offered again, though it's still in the browser's storage. This needs two refused plans, so it will be rare.

### For the owner to decide

- **A swap can empty a group.** In the example, swapping Crocus for Mexican orange leaves out all 12 plants, and neither is on the list. The message says so, but only afterward, and Undo is gone after a reload. Should the dialog warn first?
- **Find a better place heeds one spot and one year.** In the example, from Kitchen window in year 1, moving Sneezeweed (5) costs 95 flowers from Path in year 3, and 61 from the window in year 10 (figures from a test). Its message only ever lists gains.
- **Empty bed forgets every Have.** Its question says "Your list of plants stays", and doesn't mention that.
- **The plant form overwrites another tab's edit.** Open Salvia in two tabs. Save a spread of 30 in one, and then a new botanical name in the other. The spread is 42 again, with no warning.
- **A much wider swap can be slower than README.md's ten seconds.** In a bed of 30 by 10 m, swapping 20 groups of 50 tulips for Mexican orange froze the page for 21 s.
