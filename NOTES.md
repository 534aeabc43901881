# Notes

## Open questions about the spec
None.

## Rules that must always hold
1. No alarm sounds unless a meerkat who was on watch when the turn was ended has a clear line of sight from its mound to a predator.
2. The shading never lies: a turn raises an alarm exactly if, once the predators have moved, one stands on ground that was shaded as watched when the turn was ended. An unseen predator never moves on from that ground or pounces from it, whoever is caught in that turn.
3. Everyone who is still out and in calling range of a caller runs for a burrow, and nobody else is disturbed.
4. Whenever a meerkat chooses a burrow, by an alarm or by `b`, no burrow with room is nearer to where its run starts.
5. No burrow ever holds more than its capacity.
6. Standing sentry always costs food, and only digging brings any in.
7. Nobody is chased out of a burrow, and the evening tally accounts for all six.
8. If a burrow with room is within its walk this turn, `b` puts a meerkat who is in the open in a burrow at once.
9. After every night all six wake in burrows, none is over its capacity, and nobody who chose one passed a nearer burrow with room.
10. A night never adds to a belly, and no cell ever has more grubs than at the season's first dawn.
11. The season's tally counts each meerkat once for each day, by that day's last attempt alone.
12. A meerkat that `u` puts back has just the place and the job that the player found it with this turn.
13. A `u` that's refused changes nothing for any of the six.
14. `u` never changes a belly, a count, a grub, a predator or the clock.
15. A meerkat who is out, and is listed as neither unguarded nor exposed when the turn is ended, isn't caught in that turn by a predator that hadn't been seen.
16. A cell is brown exactly if some one sentry both sees it and can call to it.
17. Every fresh cry and every seen predator has a mark on the map.
18. At 80 by 24, all of the news can be read.
19. No `d`, `w`, `m`, `b` or `r` that's carried out leaves anyone waiting beside its own free place, whatever came before.

## Other rules
- A turn goes: eating and hunger, predators move, the alarm, those who heard it run, and then everyone takes the next turn's walk.
- Bellies start the season at 10 and hold 20. A digger gains 3, a sentry loses 2, anyone else loses 1, and 14 at dusk counts as fed.
- A digger above 17 leaves its grub in the ground, and loses 1 like anyone else.
- A meerkat with an empty belly can't stand sentry. It stays in the game, and a sentry who runs out goes to dig. If it has taken cover, it stays there until it's sent back to work.
- Meerkats walk 4 cells a turn, see 8 from a mound and call 6, all in a straight line. Nothing blocks a walk or a call.
- A line of sight that only grazes the corner of scrub or a mound is clear.
- Scrub and mounds hide hawks as they hide jackals.
- An order takes effect at once, and another in the same turn walks again from where the turn began.
- No two meerkats stop on one cell, and only a sentry stops on a mound. One whose place is taken by a passer-by stops beside it, and steps in as soon as it's free, though `u` never moves one who is as it was found.
- A digger whose cell is empty moves to grubs within 2 cells, or else goes idle.
- A sentry stays up until its relief arrives, and then goes to the nearest grubs. Once the newcomer is up, a later order for it doesn't put the old sentry back. Only `u` does, in that turn.
- A mound goes to the last one who was sent to it. Once that one is up, any who were sent earlier go to the nearest grubs, at their next walk or when they come out of cover.
- `u` puts the picked meerkat back as it was before this turn's first order, whatever an order, a relief or stepping in has done to it. One who had had no order since it woke is like that again. It never reaches into an earlier turn, does nothing on the DANGER screen or a tally, and ends a `v` preview even if it's refused.
- The other five keep their orders through a `u`, with one exception. If the picked meerkat is on a mound where it relieved the sentry who was found there this turn, by `w` or `r`, and that sentry has had no order since the relief, both go back or neither does. One who has left the mound again, or only relieved another newcomer, goes back alone.
- `u` is refused if another stands on the meerkat's cell in the open, has been sent to its grubs or to where it was to wait, or has the last place in its burrow. The line under the map names it and says why.
- One who was found waiting goes back to waiting, even beside a free place. It steps in after the next order for anyone, but if Space comes first it misses that turn's work.
- One who has stepped in can block another's `u`, until it's put back too. Two who have swapped cells both refuse `u`, until one is ordered elsewhere.
- Another who is only on the way to its mound doesn't stop a `u`. The old order keeps its old rank, so the one who was sent later still takes over.
- One who was chased away has nothing to take back, and nor has one with the place and the job that it was found with, unless a repeated `w` has put it ahead of a relief.
- Only a sentry who sees a predator calls. Other sentries don't pass the call on, and the caller flees too, unless it was caught.
- A sentry who is caught keeps watching until that turn's alarm is decided. It calls from its mound for any predator that it sees once all have moved, even the one that caught it. It doesn't run, and takes no place in a burrow.
- The DANGER screen lists a caught sentry as chased away, but keeps the shading that the alarm was decided by, and "unguarded" and "exposed" go by those same sentries. From the next turn its mound shades nothing. A `v` preview changes neither word.
- Those who hear an alarm choose a burrow from where they stand, and get one extra run of 4 cells. After that the player may give them any order.
- In an alarm, the nearer meerkat gets a burrow's last place.
- A bolt with `b` chooses and runs from where the turn began. It does nothing for one who is in a burrow or was chased away.
- Every run takes a meerkat nearer to its burrow, and every map has shelter for all six.
- `b` makes a runner choose again, counting its own place as free and keeping its burrow on a tie.
- A runner who is left alone keeps its burrow, even if a nearer place is freed or it hears another alarm.
- A burrow's place is taken when a meerkat sets off for it, and is kept until it gets another order, `u` takes that back, or it's chased away.
- Meerkats stay in a burrow until they're ordered out, or `u` takes back this turn's bolt.
- Two jackals and two hawks come each day, from the edge of the map. Where each came in is marked for two turns.
- On days 2 to 5, each comes in when 2 to 20 turns have been played, at least 3 turns after the one before, and the times vary across that whole span. Times, kinds and places depend only on the season's number and the day.
- Over many seasons, taking turns on watch feeds more than ignoring predators or hiding from them.
- A predator goes for the nearest meerkat in the open, in steps that may be diagonal. Pouncing from the next cell takes a step.
- A jackal takes 3 steps a turn for up to 8 turns, and avoids watched ground where it can. A hawk takes 5 for up to 5 turns.
- An unseen predator isn't drawn, and stops on the first watched cell that it reaches. It's shown only when the turn ends, even if a sentry was just posted over it.
- Once it's seen, a jackal hunts for 2 more turns at 2 steps, and a hawk for 1 at 3. It raises the alarm again in any turn that a sentry sees it.
- Like news goes in one sentence, with names in the list's order, and what's about predators comes first. Sentries share a sentence if they see as many of each kind, and those who were chased away share one if the same kind chased them.
- News that doesn't fit under the map stops after a whole sentence. Enter then shows all of it on a page of its own, even from the DANGER screen. That page takes no orders, and Enter, Space or Esc closes it.
- The news advises `r` when a seen predator gives up, or when any predator leaves after a catch while someone is fleeing or in a burrow. It does so only if no other seen predator is left, and at most once in a turn.
- A predator chases away one meerkat and leaves. That meerkat is out for the day, and doesn't count as fed.
- At night, whoever is in a burrow or running for one keeps that place. Then those who are out choose from where they stand, as in an alarm, however far it is. Last, those who were chased away choose in the same way from where they were caught.
- The night takes 6 from each belly, down to empty. One who was chased away comes back empty.
- Each night a cell grows back 2 grubs, up to what it had at the season's first dawn.
- Each wakes where it slept, stays there until it's ordered out, and starts its first walk from that burrow.
- At dawn no order, predator, cry or track is left, the counts of grubs and watches are 0, and the cursor and the pick are as on day 1. The news names anyone who is too hungry to stand sentry.
- On days 2 to 5, `r` brings out one who has had no order that day, to stand idle on a free cell next to its burrow. If others stand on or have been sent to all eight, it takes the nearest free cell beyond. That counts as its order, so a later `r` sends it back to the same cell.
- The line under the map names whoever is inside the burrow at the cursor, and not those who are still running for it.
- `a` on an evening tally starts that day again from its own dawn, and the attempt is forgotten.
- No verdict on day 5 speaks of tomorrow.
- The score is one point for each meerkat fed at each dusk, out of 30. An evening tally's score so far includes that evening.
- On the season's tally, `n` starts the season with the next number, and `a` starts this one again from day 1.
- `q` asks first from the end of the season's first turn until the season's tally is on the screen. Starting day 1 again forgets that turn too.
- The top line cuts the title to "Sentry" if the season's number has more than five digits.
- Nothing is saved, and nothing carries over from one season to the next.
