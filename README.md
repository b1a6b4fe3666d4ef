# Where the Ducks Fell In

Somewhere in an invented ocean, in the first fortnight of winter, a hundred thousand bath ducks went overboard. They're drifting, unseen, round looping lanes whose forks shift with the seasons. You have 180 days to find where they fell in.

- **Click a beach** to post one of your three watchers, who counts the ducks that wash up there. You can move them at any time.
- **Watch the shading.** Each report is traced backward through the currents. Likely sites glow pink, and impossible ones are crossed off. An empty beach is a clue too.
- **Click a site** to release one of three batches of test ducks, or to make your guess. A close, quick guess scores most, and then the true voyage is replayed in yellow trails.

Each case has its own ocean, and `?case=7` in the address asks for one. A tall window gets a different chart from a wide one. The page needs a browser with WebGPU.

    stet run      # serves it at http://127.0.0.1:8080
    stet prove    # proves the claims
    stet test     # runs the tests, which takes a few minutes, since some draw in software

## Its rules

Each day a duck dawdles where it is, drifts one place along its lane, or takes a side lane that's open in that season.

These are **proved**, for any network of currents:

- The ducks afloat and ashore always add up to the number spilled, for test ducks too. A beach's count never falls.
- Each day adds one report for each watched beach, of exactly the ducks that have just washed up there, and no other report.
- The evidence for and against each site is exactly what you'd get from the chart and those reports alone. Releasing test ducks changes none of it.
- A site is ruled out when, and only when, ducks were reported on a beach that no voyage from that site could have reached by then, however early it set out.
- The true site is never ruled out.
- Asking for the solution gets nothing until you've guessed, and a second guess doesn't replace the first.

These are **only tested**:

- Turning that evidence into percentages, and that they tend to point near the truth. They're cautious estimates, and not exact odds.
- The calendar, and the shares of ducks that dawdle or turn off.
- In the oceans that were tried, every site can reach every beach, and beaches lie on the coast.
- The GPU's ducks follow the counts one for one, and the replay lands the very ducks that were reported.
- All that the page shows. Tests read the logbook, and look in the picture for land, lanes, ducks, trails, watchers, shading, sparks and the marks of a guess. They use a software GPU, so the frame rate on a real one hasn't been measured.

## The code

It's all in site/src.

| | |
|-|-|
| rules/ | The currents, the ducks and the deduction, with their claims. Start with mystery.stet. |
| chart/ | Invents an ocean from a seed. |
| game.stet, play.stet | A case from start to finish, and the page's state and clock. |
| scene/ | What the GPU moves and draws. routing.stet turns counts into single ducks. |
| app.stet, views/ | The page, the logbook, and the buttons over the chart. |

The page uses Stet's look, icons, menus, tooltips, toasts and data table. It leaves out extra/zoomable, because the game is played on the whole chart at once, and a zoomed canvas would only be a blurred one.
