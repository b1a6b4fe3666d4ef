# Where the Ducks Fell In

This is a game of deduction for one player, in a browser. Somewhere in an invented ocean, in the first fortnight of winter, a hundred thousand bath ducks went overboard. They're drifting, unseen, round looping lanes whose forks shift with the seasons. You have 180 days to work out where they fell in, from the ducks that your watchers count on the beaches.

## Starting it

You need Stet, and a browser with WebGPU. Run this in the project's folder, and open http://127.0.0.1:8080.

    stet run

## Playing a case

Each case has its own ocean and spill, and is the same puzzle in every window. Here is case 7, from start to verdict.

1. Open http://127.0.0.1:8080/?case=7, and press "Take the case". A case has one guess, so use a private window if you've played this one.
2. Click the signs of Teal Haven, Gull Sands and Eider Ness. Each click posts a watcher, who counts the ducks that wash up there, and the third starts the clock.
3. Watch the chart as each report is traced backward through the currents. Likely sites glow pink, and impossible ones are ruled out with an orange cross. An empty beach is a clue too.
4. Press "Pause" on Summer 7, which comes after about 21 seconds. The logbook shows that the watchers have counted 0, 981 and 833 ducks, and that 10°N 133°E leads at 16%. On another day the figures will differ.
5. Click 10°N 133°E in that list, and choose "They fell in here".

The verdict is "Within a quack". You were 296 miles out after 52 days, which scores 602 points. The true voyage is then replayed in yellow trails.

You can do better by moving your watchers, which a click on a beach does until the days run out. A site's menu also lets you release one of three batches of test ducks to learn the lanes, try a theory against the reports, or cross the site off.

### The score

A guess starts with 1,000 points, and loses one for each mile that it's out. Each day of the search takes a 360th of that figure, so a search of all 180 days halves it. The result is rounded down, and each theory then takes 10 points. A score stops at 0.

    (1,000 − miles) × (360 − days) / 360 − 10 × theories

In the example, that's 704 × 308 / 360 with no theory, which rounds down to 602.

## What's proved, and what's only tested

`stet prove` proves the claims. `stet test` runs the tests, which takes ten minutes or more, since some draw in software.

The proofs hold for any network of currents. They're about the game's values, so two things are only tested for every rule: that each button makes the move that it names, and what the page draws and says.

SPEC.md gives three rules, and each is proved.

1. **The ducks afloat and ashore always add up to the number spilled,** for test ducks too. Those ashore are just those on beaches, and a beach's count never falls. The calendar, and the shares of ducks that dawdle or turn off, are only tested.
2. **The shading uses only what the watchers have reported.** Each site's chance depends on the chart and the reports alone, and releasing test ducks changes none of it. The chances are cautious estimates, and not exact odds. Their arithmetic is only tested, including that they add up to 100%, and that a possible site keeps some.
3. **A site is ruled out when, and only when, its ducks couldn't have come in time.** That is, ducks were reported on a beach that no voyage from that site could have reached by then, however early it set out. The true site is never ruled out.

### What else is proved

| What's proved | Where the proof stops |
|-|-|
| There are at most three watchers, each on a different beach. Posting one anywhere else does nothing. Posting or recalling one moves no other, except that a fourth posting moves whoever has served longest. | That the chart's named beaches are the rules' beaches is only tested. |
| Once the days have run out, no move posts or recalls a watcher. | Reopening or catching up takes a saved search as it is, even one with a late posting. |
| Each day adds one report for each watched beach, of exactly the ducks that have just washed up there, and no other report. No move changes a report. | |
| In the search, a beach's figure is the sum of its reports, even after its watcher has left. It's never more than have really washed up there. | |
| Only the true site is ever described as "100%", whatever is crossed off. | That a site stops at 99% while another is possible, and gets "100%" once none is, is only tested. |
| A site that's ruled out has no chance. Those sites, and no others, are described as "Ruled out" and marked for an orange cross. Those that are crossed off, and no others, are marked for a white one. | |
| During the search, any site that isn't ruled out can be crossed off, and then put back. After the guess, or once it's ruled out, it can be neither. No other move or day crosses a site off or puts one back. | Catching up with another tab takes that tab's crosses, and may drop this one's. |
| Crossing a site off or putting it back changes no other site, and no day, report, chance, theory or test duck. Doing one and then the other gives the very same game. | That the clock is left as it is, is only tested. |
| The sites in the running are just those that are neither ruled out nor crossed off. The list of likeliest sites has no other. While any site is crossed off, that list has three entries, or as many as are left. | That they're different sites, and the likeliest, is only tested. |
| Only the reports give the spill away. Until a guess, any two spills on one chart that get the same moves and reports have the same figures, chances and theories, and no solution or score. In the search, only test ducks are in sight. | It covers the moves and questions that secrecy.stet lists. The case number chooses the spill, so anyone who has played that case knows it. That the earlier spill on the opening screen gives no hint is only tested. |
| While a batch of test ducks is left, releasing it starts 500 ducks from the chosen site, on that day, and disturbs no other batch. | That three batches are offered is only tested. |
| A theory has a prediction for each report so far, and no other. Each is just how many of its ducks would wash up on that beach that day. The true theory predicts every report exactly. | |
| A theory fails when, and only when, some prediction differs from its report, and it names the first that does. The report that a ruled-out site's menu names is the first that it couldn't have sent in time. | That "first" means by date, and then by the beaches' alphabetical order, is only tested, and so is that the page passes in the right reports. |
| A theory can be tried when, and only when, the search is on, fewer than five have been, the day is in the fortnight, the site isn't ruled out, and that site and day are new. Trying one changes nothing else in the game. No move or day removes or renumbers one. | The dialog that asks for one is only tested. |
| A beach has counts to add up when, and only when, it has a report. | That a graph with none gives no total or finding is only tested. |
| The busiest day has the most ducks, and is the earliest of any that tie. There's one unless there are no ducks. | Picking out one beach's reports, its totals, and how early or late a theory runs, are only tested. |
| The spill never moves. A guess has to be at a marked site, and a second guess doesn't replace the first. | |
| The replay is of the true spill, from its first day. On each day that a beach was watched, it lands just as many ducks there as were reported. | That the GPU's ducks follow those counts one for one is only tested. |
| Every guess is judged against the true site, and by the days that the search took. Each theory takes 10 points off what it earns, down to 0. A score is from 0 to 1,000, and a closer, quicker guess with no more theories never scores less. Only a right guess on the first day, with no theory, gets 1,000, and one that's 1,000 miles out gets nothing. | Measuring the miles between two sites is only tested, and so is just what a guess earns. |
| A saved search reopens with the same day, watchers, reports, shading, test ducks, theories, crossed-off sites and guess. | That the page saves after each move and day, and under the right case, is only tested. So is what it does with a damaged record or full storage. |
| While a search is on, it never goes back a day or has fewer theories, even in catching up with another tab. Once it has a guess, that guess and its theories never change. | Catching up with another tab's guess takes that tab's search whole, even if it has fewer days or theories. In any other catching up, the rule is checked on every call. That parted searches keep the theories of both, and that the page never swaps the open case for an earlier copy, are only tested. |
| A tab tries to catch up before it saves a search, and raises the best score only after a save that reports success. | That those steps really read and write the browser's storage is only tested. So is that the later of two tabs' searches wins, and that the best score is the best of the first guesses. |

### What's checked

The compiler checks that no view or scene can learn the spill by a trick:

- The page guesses only through `play.guess`, so nothing can guess on a copy of the game.
- Only the clock passes a day, and only on the game that desk.stet holds, which no other file can replace. So nothing can play ahead on a copy, or put back an earlier game.
- A saved record repeats guesses and days too, so only desk.stet may use storage.
- package.stet says which modules may make a game, a mystery or a theory. It also lists the moves and questions that the page may use, so a new one is refused until it's listed.

Nothing checks that list against secrecy.stet. Tests may still guess and play ahead, and a player can still read or edit their own browser's data.

These are checked at run time, and no proof covers a call that panics: that a new chart's lanes and sites are all on it, that each sign finds room (as it did on all 9,999 charts), and any index or sum that the compiler couldn't show to be safe.

### What else is only tested

- While watchers are moved, recalled and sent back, the reports, figures and chances agree with a plain model, in the game and on the page. The model works forward from each site, and shares only the chart and each day's split of the ducks with the game.
- Whenever a theory is tried, it goes on predicting what that model's watchers report of its spill, and the search goes just as it would have without it.
- Whatever is crossed off and put back, the sites that are crossed off match a plain list, and the score is what it would have been.
- A beach's lane is closed in just the season that the logbook gives.
- Whatever controls are pressed, days pass only while the clock runs, and no figure or sighting is shown before its day.
- The likeliest site tends to be near the truth.
- In the oceans that were tried, every site can reach every beach within 300 days, though not always within the search, and beaches lie on the coast.
- The page gives nothing away. For one pair of far-apart spills with the same reports, it has the same words, even with a theory of each and both crossed off, and the same color at every place in the lanes.
- In the cases and windows that were tried, the same moves give the same names, reports, shading and score. The game is never told the window's size.
- The rules for signs, menus, tooltips and notices, which are given below, hold in the cases and windows that were tried.
- In the windows that were tried, no theory's number or sign hides the flag of one guess in case 7.
- All else that the page shows. Tests read the logbook, and look in the picture for land, lanes, ducks, trails, watchers, shading, each site's cross, sparks and the marks of a guess. They use a software GPU, so the frame rate on a real one hasn't been measured.

## The finer rules

These add to the rules above.

### The chart and the logbook

Each day a duck dawdles where it is, drifts one place along its lane, or takes a side lane that's open in that season. The logbook gives the season in which each beach's lane is closed. The date, the clock's buttons and the likeliest sites stay in sight as it scrolls.

A window that's tall when the case opens shows the chart turned a quarter, with north on the right, as the compass rose's pale point shows. The chart has latitude and longitude along its bottom and right edges, and a scale of miles wherever there's room.

A tap on the middle of a sign posts or recalls its watcher, and one on the middle of a site opens its menu. Each sign is whole, and covers no other sign, no beach, and no site's ring or cross, however long its figure grows. A sign with no room beside its beach stands at the nearest place that has some, with a line from the beach. On a phone that's about one sign in three, and in a crowded corner the line can be a third of the chart long. In the replay, a sign that would hide the guess's flag or the lost container moves aside.

The clock runs while a site's menu is open, so what the menu holds is settled as it opens. An item that a passing day withdraws stays in its place, disabled. The menu's heading and the site's tooltip follow the days.

Notices show in a row along the chart's bottom edge, three at most, and never over the logbook.

### Theories and evidence

A theory says that the ducks fell in at one site, on a day from Winter 1 to Winter 14 of year 1. It's worked out in the case's own winds, and "Fits so far" until it fails.

- **Asking for one pauses the clock,** which stays paused, and backing out is free. One can be tried even once the days have run out.
- **Every beach that has been watched keeps a graph,** even after the guess. Until its beach has a report, it says "No reports yet", and gives no total or finding. A watcher who's recalled before reporting leaves none. The graphs share their dates, and each has its own scale. Point at a day, touch it, or use the arrow keys or buttons, and every graph reads that day.
- **One theory is laid over the graphs.** It's the newest, until the player chooses another. That choice lasts until the next theory or reload. Each graph says how early or late the theory's first ducks and busiest day come.

The chart numbers the theories' sites. In the replay, the numbers at the guess and below it hang under their sites, clear of its flag.

### Crossing a site off

Crossing a site off and putting it back are free, have no limit, and are offered even once the days have run out.

- **A white cross is the player's opinion, and not evidence.** So the site keeps its glow, and the true site can be crossed off. Its menu still offers test ducks, a theory and the guess.
- **The logbook says how many sites are in the running.** It names the last one and invites the guess, and says so when there's none.
- **The likeliest sites** are the likeliest three in the running. While nothing is crossed off, the list leaves out any with 3% or less, so it's empty until something stands out.
- **If a report rules it out later,** it's like any other site that's ruled out.

### What the browser keeps

Each case keeps its own search, from when it's taken. It reopens paused, on the day that it had reached. An address with no case reopens the search that was last played, if that's unfinished, and else draws a case. Playing means taking a case, making a move or letting a day pass, and not just opening it.

- **After its guess, a case reopens on its verdict and replay.** Only that guess can raise the best score, and only if the browser has kept it.
- **Two tabs share one search.** A tab that has fallen behind catches up and pauses, in place of its next move or day, and says so.
- **If two tabs' searches have parted,** the one on the later day wins, or the saved one in a tie. It keeps its own watchers and crosses, and the theories of both, up to five, which may renumber them.
- **If storage is full or refused,** play goes on, and the logbook says that the search isn't being kept. Whatever wasn't kept is forgotten at a reload, or on catching up with another tab's guess, even if that gives back a theory or leads to a better score.
- **A damaged record** starts that case afresh, and harms no other.
- **Clearing the browser's data** starts every case afresh. A search that's still open in a tab is saved again at its next move or day.

A record is a list of moves and days, which is played again when its case opens. So a change to the chart or the currents would change the searches that are already saved. An older record may post a watcher after the days have run out, and it reopens with that watcher, who never reports.

## Limits

- A flag near the chart's top edge may be cut off.
- On a phone, theories' numbers may cover a sign or part of a neighbor's flag, or run off the edge.
- For its few seconds, a notice may cover the bottom edge's labels, and a sign or a site that's close to them.
- In a window as small as 568x320, the likeliest sites may run together.
- "This search isn't being kept" may stay up after catching up with another tab's guess, which is kept.
- Catching up with that guess also closes an open menu, so a click may land on what's beneath.
- A tab that was opened before an update may overwrite a newer search, guess and all, since it can't read a move that's new to it.
- A browser has no lock on its storage, so of two tabs' moves that are made within a few milliseconds, one may be lost.
- A browser that's killed, and not closed, may lose the last minute of play, even a guess.

## The code

It's all in site/src, where x.tests has the tests of x.stet.

| | |
|-|-|
| rules/ | The currents, the ducks, the deduction and theories, with their claims. Start with mystery.stet. |
| chart/ | Invents an ocean from a seed. |
| game.stet | A case from start to finish. |
| evidence.stet | A beach's totals, and the first report against a site or a theory. |
| shortlist.stet | The sites that are still in the running, and the likeliest of them. |
| casefile.stet | A game with the record of its search, and the proof that the record gives it back. |
| desk.stet, play.stet | The case that's open and its storage, and the player's moves and the clock. |
| secrecy.stet, two_spills.tests | The proof, and the page's tests, that only the reports give the spill away. |
| onlooker.tests | The plain model. Keep it apart from the code that it checks. |
| scene/ | What the GPU moves and draws. routing.stet turns counts into single ducks. |
| app.stet, views/ | The page, the logbook and its graphs, and the buttons, labels and tooltips over the chart. marks.stet gathers those, and signs.stet and scale.stet find them room. |
| crossing_off.tests, notices.tests, posting.tests, windows.tests | The page's tests of rules that span several files. |
| helpers/ | What the page's tests share: driving it, reading its picture, measuring it, and cases 3 and 7. |

The page uses Stet's look, icons, menus, dialog, floating panel, toasts and data table. It leaves out widgets/tooltips, whose tooltip keeps the words that it appeared with, and whose hover card would stay over a site's open menu. It leaves out extra/zoomable, because the game is played on the whole chart at once, and a zoomed canvas would only be a blurred one. It leaves out tabs, which would hide the likeliest sites while the graphs show, and widgets/list_keys, which has no paging keys for a row of days.
