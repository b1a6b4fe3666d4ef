# Reviews

## 2027-01-08, after crossing off (db02f68)

I found no fault in SPEC.md's three rules, or in the ticket's two that must hold. I found six smaller bugs in the page.

I played the built page in Chromium, and took pictures with a software GPU. No real GPU or phone was at hand.

- **Random play in 40 cases,** moving watchers and crossing sites off. Putting a site back undid its cross, and a reload gave the same search. The true site was never ruled out, the true theory fitted, and the replay's figures added up.
- **Storage:** two tabs, a quota that was really full, refused storage, and eleven empty or damaged records.
- **Edges:** odd case numbers, play after the days run out, and the menu of each of case 7's sites in three windows. A 180-day search with ten graphs and five theories reopened in under 2 s.

### Bugs, worst first

Each is in case 7, in a fresh browser, at 1366x768 unless it says otherwise. "The three watchers" are posted on the first day, at Teal Haven, Gull Sands and Eider Ness.

1. **A click that's aimed at "Cross it off" can spend a batch of test ducks.**
   - Input: post the three watchers, and leave the clock running. On Spring 24, open the menu of 27°N 142°E and point at "Cross it off". Click on Spring 25, 0.4 s later, without moving the pointer.
   - Right answer: nothing is spent. The ticket makes crossing off free and meant for a running clock, and a batch can't be had back.
   - What it did: that day's report ruled the site out, and "Release test ducks" slid under the pointer. The logbook read "500 afloat from 27°N 142°E" and "2 batches left". The same item lands on that spot for all 37 sites that are ruled out that day, and at 390x800 and 800x390 too.

2. **A graph says "No ducks, just as it predicts" of a beach that has never reported.**
   - Input: post the three watchers, and let all 180 days pass. Try the theory of 5°N 133°E on Winter 14, and then click Drake's Rest.
   - Right answer: no finding for that beach. README.md says that a theory "says nothing of an unwatched beach or a day to come". This theory is the true one, and 9,098 of its ducks are ashore there.
   - What it did: the new graph read "Theory 1: 0, with no busiest day" and "No ducks, just as it predicts". It still did in the replay, beside a table that gave the 9,098. The click also posted a watcher, though the logbook said "The watchers have gone home". The same words show in mid-search, whenever a new beach is chosen while paused, as on Summer 7.

3. **The flag of a guess near the chart's top edge is cut off.**
   - Input: at 1366x650, which is about what a laptop's browser leaves, try a theory at 42°N 142°E and guess that site.
   - Right answer: the ticket says of the flag and the number that "both should be in plain view".
   - What it did: the pennant was almost all above the window, which left a bare pole. In cases 1 to 599, about one site in 37 is nearer to the top than a flag is tall.

4. **The numbers of a neighboring site's theories can hide the flag.**
   - Input: at 390x800, try 10°N 133°E on each of Winter 1 to 5, and guess 5°N 133°E.
   - Right answer: the flag is in plain view, as the ticket asks when they share a site.
   - What it did: the number 1 covered the outer half of the pennant.

5. **The logbook says that a search isn't being kept when it is.**
   - Input: take the case, fill the browser's storage, and let a day pass. Make room, guess in a second tab, and press Play in the first.
   - Right answer: the verdict with no warning, since there's room and the guess is saved.
   - What it did: it showed the verdict under "This search isn't being kept, because the browser's storage is full or turned off."

6. **In a very small window the likeliest sites run together.**
   - Input: at 568x320 with a desktop's scroll bars, post the three watchers, pause on Summer 7, and cross off the leading site 15 times.
   - Right answer: three names that can be read, since README.md says that they stay in sight.
   - What it did: it showed "42°N 142°E2°N 140°E" and cut off the third. "45 of 66 sites ruled out" was printed over the heading. It was fine at 320x568 and 667x375.

### For the owner to decide

README.md names each of these gaps. I tried them, and they could hurt a player.

- **Should parted searches keep the crosses of both?** With storage full, let a tab run two days on from Summer 7. Make room, and cross off three sites in a second tab, which saves them and shows 18 in the running. Press Play in the first. It has 21, and so does the second after a reload. Neither says that anything was lost. Theories survive this.
- **Should a search that isn't kept be able to lead to a best score?** With storage full, search for 52 days and try a theory. Make room, and guess 5°N 133°E in a second tab. Both tabs say "You found it after 0 days", with no theory and a best score of 1,000. Likewise, a guess that's made while storage is full shows the answer, and after a reload a second guess counts.
- **Is it enough that a sign usually makes way for the flag?** In case 2 at 390x800, guess 9°N 114°E. The flag is clear at first, but once Soapstone's sign has its figure, it lies over the whole pennant.

## 2027-01-08, a second look at the same code (8480738)

I looked where the review above didn't, and again found no fault in SPEC.md's three rules. I found four more bugs, all in what the page shows. I played the built page in Chromium, with a software GPU and emulated touch.

- **All 9,999 charts** have nine or ten beaches, and sites that are at sea and have different names.
- **The chances,** in cases 1 to 1,499, after 60 and 180 days of three fixed watchers. A site above 70% was always the true one, and the true one never fell under 1%.
- **Input:** the keyboard, touch, double clicks, dark mode and large text. In the 19 crowded cases, every beach's marker could be reached.
- **The browser:** Back and Forward, resizing from 1x1 to 9000x200 in mid-search, a crash of the GPU's process, and a processor four times slower.
- **Saved work:** a search that the last version saved, a damaged best score, clearing the data in mid-search, two tabs hurrying at once, and "Next case" from 9999 and into a finished case.

### Bugs, worst first

Each is in a fresh browser. "The three watchers" are as above.

1. **On a phone, a beach's sign can hide a whole site, even the true one.**
   - Input: in case 3 at 390x800, cross off 11°N 115°E and 7°N 116°E, and watch Gull Sands. Or, in case 236 at 390x800, watch Flannel Strand, look for 31°N 115°E, and then guess 26°N 159°E.
   - Right answer: each site can be seen. The ticket says that a site "is crossed off on the chart", and a player can't weigh a site that they don't know is there. README.md says only who gets the tap where the two overlap.
   - What it did: in case 3 the logbook said 64 in the running, but both crosses were under the sign. In case 236 the sign hid the true site's ring, and then hid the lost container in the replay. On the first day of cases 1 to 400, some site lay under a sign in 89 cases at 390x800, 155 at 800x390, and one at 1366x650. An unwatched sign lets a ring show through only faintly.

2. **A site's tooltip goes on giving a chance after the site is ruled out.**
   - Input: in case 7 at 1366x768, post the three watchers and leave the clock running. On Spring 20, rest the pointer on 27°N 142°E, and keep it there.
   - Right answer: "Ruled out" from Spring 25. README.md calls it proved that such a site has no chance and is described so, though it leaves what the page says to tests.
   - What it did: the tooltip still read "3%" on Spring 30. With the GPU on, at 800x500, it showed beside the site's orange cross. It had also missed the rise to 4% on Spring 24.

3. **On a phone, "Ducks ashore" hides the likeliest sites just as they change.**
   - Input: in case 7 at 390x800 or 800x390, post the three watchers, and look at the logbook on Spring 30.
   - Right answer: the three sites can be read and tapped, since README.md says that they stay in sight.
   - What it did: the notice for Eider Ness lay over all three at 800x390, and over all but the first few letters at 390x800. It took the taps too. Unless they were closed, the notices lasted from Spring 25 to Summer 11, which is 16 days of the search. The list was clear at 1366x650 and 1366x768.

4. **A theory's number can be off the edge of a phone.**
   - Input: in case 9 at 390x800, try 2°N 130°E on each of Winter 1 to 5.
   - Right answer: five numbers that can be read, since README.md says that the chart numbers the theories' sites.
   - What it did: most of the number 1 was left of the window, so the row read "2 3 4 5".

### For the owner to decide

Both of these lose saved play, and give a case a second guess that counts.

- **Should a tab that was opened before an update be able to erase a newer search?** This needs the last version too (1f6526e), so I haven't counted it as a bug. Pause case 7 on Summer 7 in that version, and leave the tab open. In a tab of this version, cross off 10°N 133°E and try a theory. Press Play in the old tab, and reload the new one. The cross and the theory are gone, the theory can be had again, and neither tab says so. Now cross the site off again and guess 17°N 159°E, which shows the answer. The old tab can still guess 5°N 133°E, and that replaces the first guess and becomes the best score. README.md doesn't name this gap.
- **Should a killed browser give back a guess?** README.md says that it may lose the last minute. In case 7, post the three watchers, guess 10°N 133°E on Summer 7 for 602 points, and kill the browser 2 s later. The case reopened on Winter 25 with no guess, and 5°N 133°E then made a best score of 972.
