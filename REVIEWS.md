# Reviews

## 2027-01-09, at 490d890

**I found no bug in trade, money or saving.** There are two small slips in what the page shows, and four things for the owner to decide.

### What I tried

All of it was on the built page in Chromium.

- **The economy,** against a model of my own, on 300 random plans. They covered every season, up to ten stops, offers to canoes and each age of fish, at the month's end or at a random hour. The goals' figures, purses, shortages, spoiled fish, counts of journeys and Meetings rows all agreed. That left out the reasons for shortages and journeys, which I only tried by hand.
- **Earlier plans.** 100 more, with no age of fish, gave the model's figures both here and on the version before that choice.
- **Editing,** by mouse, touch and keys: a half-typed number and then another trader or season, numbers out of range, too much cargo, typing during play, dragging stops, a zoomed map, and 110 changes undone.
- **Saving:** two tabs, full, blocked and damaged storage, broken links, and a plan that's replaced and brought back.
- **The ledger's** search, filters, sorting and pages while the clock moves, and a phone's width. With five canoes and ten stops each, a change takes about 40 ms.

### Small slips

1. **A search for a time also finds the one ten hours later.** With the starter plan, skip to the end and search Deals for "Day 3 6:00". README.md says that a time narrows the day's deals down, so it should give the one deal at 06:00. It gives that and three at 16:00. "Day 3 06:00" is right.
2. **"1 coins".** With the starter plan, set Afi to "1 day old" and skip to the end. Poorest house should read "1 coin", and reads "1 coins".

### For the owner to decide

1. **Should an age limit shut a trader out of a fisher's house for the rest of the month?** This is README.md's first open question, and it's more than a missed sale. A fisher with a backlog always has an old fish in front. With the starter plan and Afi at "1 day old", she calls at Reed End every day and buys nothing there after Day 4, though it lands fresh fish each morning. Needs met fall from 53% to 42%. At "Fresh only", she buys nothing there after Day 2.
2. **Should a wasted journey say so when age stopped a sale between canoes?** Afi has only the Floating Market, starts with 8 fish and sells them at 5. Sika's round is Maize Mill, Gari Landing, Far Pens, Floating Market, and she buys fish at 5, "Fresh only". At Time 25, Meetings says "The fish were too old for the buyer", but her wasted journey to the market says "The canoes she met had no deal for her". The ticket ranks the new reason among a journey's, and today it's given only for calls at houses.
3. **Should opening a link warn that your own plan can be lost for good?** You've accepted that a replaced plan doesn't outlast its tab. But a friend's link usually opens in a new tab. Change your plan, open a link for that season in a second tab, press "Open it" and close that tab. The first tab now has the friend's plan, and its Undo is off. The question says only "It will take the place of your plan for Calm water."
4. **Should more be done to keep saved plans?** One bad value in the saved Hyacinth plan also replaced a sound Calm water plan with the starter. And the version before "Oldest fish she'll buy" drops that choice from the saved plans at its first save, with no notice, which matters for a rollback or a tab left open through a release.

## 2027-01-09, at e02e325

**A second look, where the review above didn't go, found no bug in trade, money, the ledger or saving.** There are two small slips in what the page shows, and three things for the owner to decide.

### What I tried

All of it was on the built page in Chromium.

- **The reasons for shortages and wasted journeys,** against a new model of my own, on 200 random plans in all four seasons, at the month's end or at a random hour. Every row agreed, and all 19 reasons came up. So did the Money rows, who threw out fish, the latest 75 deals, the houses' signs and each canoe's hold.
- **3,600 random clicks, taps, keys and links,** with the clock running or stopped, on a desktop and a phone. Nothing crashed or logged an error.
- **Leaving and coming back** by Back and by reload, with a slow load too. Back and Forward after opening a link, and twelve odd links, including five with an age of fish that isn't allowed.
- **Keys** in dialogs and menus, Undo in the middle of a drag, and double clicks.
- **Widths from 320 to 1920,** dark mode, a plain HTTP address, and a month with everyone ashore.
- **Busy months at 10×,** with Deals or Meetings open. With 1,763 deals, the slowest frame took 39 ms.

### Small slips

1. **Yabo's canoe hides a figure on a house's sign.** Give her only the Woodyard, with the others ashore. Its sign should show 2 flour, and she sits on the number, so it can't be read. At the Old Quarter she covers the last digit of its purse.
2. **"Rows per page" takes itself away.** Give Afi and Sika all ten stops and Bayi the nine houses, with no offers, and skip to the end. Under Wasted journeys, set "Rows per page" to 50. The choice should stay, so that it can be changed back. It vanishes, with the count of rows, until you leave that tab and return.

### For the owner to decide

The first two follow README.md's rule that a shortage is put down to whatever stopped the last canoe, but they point the player at the wrong cure. Both are in Calm water, at the month's end, with no cargo or offer but those given.

1. **Should a shortage say so when the fish rotted on the shelf?** Afi's round is Reed End, Far Pens, School. She buys fish at 4 until she has 8, and sells it at 7. The School lacks 17 fish over 9 nights, and the reason is "Calls are too far apart". But she calls every 19 hours, so never more than two nights apart, and before each of those nights she had left it two nights' supply. It ran short because it threw out 32 fish that were old when it bought them. Only Spoiled fish hints at that.
2. **Should a canoe that never had a good hide the real reason?** Afi's round is Maize Mill, School. She buys flour at 5 until she has 8, and sells it at 20. The School's 28 nights without flour are put down to "The price was too high". Now give Sika only the School, and tick her offer to sell flour, of which she has none. The reason becomes "The canoe had run out", though Afi still calls with 8 aboard.
3. **Should there be a caution for "until she has 0"?** Afi's round is Reed End, School. She buys fish at 4 until she has 0, and sells it at 7. She makes no deal all month, and there's no caution. Unticking Buy comes to the same thing, and gives "She'll have none to sell."
