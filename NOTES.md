# Notes

## Open questions about the spec
None.

## Rules that must always hold
1. The shading never lies. A turn raises an alarm exactly if, once the predators have moved, a meerkat who was on watch when the turn was ended has a clear line of sight from its mound to one, and that's just the ground that was shaded as watched. A cell is brown exactly if some one sentry both sees it and can call to it.
2. An unseen predator never moves on from watched ground or pounces from it, whoever is caught in that turn. So it never catches a meerkat who was out, and was listed as neither unguarded nor exposed, when the turn was ended.
3. Everyone who is still out and in calling range of a caller runs for a burrow, and nobody else is disturbed.
4. Whenever a meerkat chooses a burrow, by an alarm, by `b` or at night, no burrow with room is nearer to where its run starts. If one with room is within its walk this turn, `b` puts a meerkat who is in the open in a burrow at once.
5. No burrow ever holds more than its capacity, nobody is chased out of one, and after every night all six wake in burrows.
6. Standing sentry always costs food, and only digging brings any in, so a night never adds to a belly.
7. No cell ever has more grubs than at the season's first dawn.
8. The evening tally accounts for all six. The season's tally counts each of them once for each day, by that day's last attempt alone.
9. A meerkat that `u` puts back has just the place and the job that the player found it with this turn. No `u` changes a belly, a count, a grub, a predator or the clock, and one that's refused changes nothing for any of the six.
10. No `d`, `w`, `m`, `b` or `r` that's carried out leaves anyone waiting beside its own free place, whatever came before.
11. Every fresh cry and every seen predator has a mark on the map.
12. At 80 by 24, all of the news can be read.

## Other rules
### A turn
- A turn goes: eating and hunger, predators move, the alarm, those who heard it run, and then everyone takes the next turn's walk.
- Walks, sight and calls are measured in a straight line, and nothing blocks a walk or a call. A line of sight that only grazes the corner of scrub or a mound is clear. Scrub and mounds hide hawks as they hide jackals.
- A digger above 17 leaves its grub in the ground, and loses 1 like anyone else. One whose cell is empty moves to grubs within 2 cells, or else goes idle.
- A meerkat with an empty belly stays in the game, but can't stand sentry. A sentry who runs out goes to dig, though if it has taken cover, it stays there until it's sent back to work.

### Orders
- An order takes effect at once, and another in the same turn walks again from where the turn began.
- No two meerkats stop on one cell, only a sentry stops on a mound, and only those who shelter in a burrow stop on its cell. One whose place is taken by a passer-by stops beside it, and steps in as soon as it's free.
- Only the player posts a sentry, and a mound goes to the last one who was sent to it. The old sentry stays up until that relief arrives, and then goes to the nearest grubs. So do any who were sent earlier, at their next walk or when they come out of cover. A later order for the relief doesn't put the old sentry back up.
- On days 2 to 5, `r` brings out one who has had no order that day, to stand idle on a free cell next to its burrow, or the nearest beyond if others stand on or have been sent to all eight. That counts as its order, so a later `r` sends it back to the same cell.

### Taking back
- `u` undoes whatever an order, a relief or stepping in has done to the picked meerkat this turn, so one who had had no order since it woke is like that again. It does nothing on the DANGER screen or a tally, and ends a `v` preview even if it's refused.
- The other five keep their orders, with one exception. If the picked meerkat is still on a mound where it relieved the sentry who was found there this turn, by `w` or `r`, and that sentry has had no order since, both go back or neither does. One who only relieved another newcomer goes back alone.
- Anyone in the way blocks a `u`, even one who only stepped in. So two who have swapped cells both refuse it, until one is ordered elsewhere. Another who is only on the way to its mound doesn't block it, and still takes over if it was sent later.
- `u` never moves one who is as it was found, so one who was found waiting goes back to waiting, even beside a free place. It steps in after the next order for anyone, but if Space comes first it misses that turn's work.
- One who was chased away has nothing to take back, and nor has one with the place and the job that it was found with, unless a repeated `w` has put it ahead of a relief.

### The alarm and the burrows
- Only a sentry who sees a predator calls. Other sentries don't pass the call on, and the caller flees too.
- A sentry who is caught keeps watching until that turn's alarm is decided, and calls from its mound for any predator that it then sees, even the one that caught it. It doesn't run, and takes no place in a burrow. The DANGER screen lists it as chased away, but keeps the shading and the warnings that it gave. From the next turn its mound shades nothing.
- Those who hear an alarm choose a burrow from where they stand, and the nearer meerkat gets a last place. They get one extra run of 4 cells, and after that the player may give them any order.
- `b` runs from where the turn began. A runner chooses again, counting its own place as free and keeping its burrow on a tie. It does nothing for one who is in a burrow or was chased away.
- A burrow's place is taken when a meerkat sets off for it, and is kept until it gets another order, `u` takes that back, or it's chased away. So a runner who is left alone keeps its burrow, even if a nearer place is freed or it hears another alarm, and one who is inside stays there.
- Every run takes a meerkat nearer to its burrow, and every map has shelter for all six.

### Predators
- Two jackals and two hawks come each day, from the edge of the map, and where each came in is marked for two turns. Times, kinds and places depend only on the season's number and the day.
- On days 2 to 5, each comes in when 2 to 20 turns have been played, at least 3 turns after the one before, and the times vary across that whole span.
- A predator goes for the nearest meerkat in the open, in steps that may be diagonal. Pouncing from the next cell takes a step. It chases away that one meerkat, and leaves.
- A jackal takes 3 steps a turn for up to 8 turns, and avoids watched ground where it can. A hawk takes 5 for up to 5 turns.
- An unseen predator stops on the first watched cell that it reaches. It's shown only when the turn ends, even if a sentry was just posted over it.
- Once it's seen, a jackal hunts for 2 more turns at 2 steps, and a hawk for 1 at 3. It raises the alarm again in any turn that a sentry sees it.
- Over many seasons, taking turns on watch feeds more than ignoring predators or hiding from them.

### The night and the season
- At night, whoever is in a burrow or running for one keeps that place. Then those who are out choose from where they stand, as in an alarm, however far it is. Last, those who were chased away choose in the same way from where they were caught.
- Each wakes where it slept, stays there until it's ordered out, and starts its first walk from that burrow.
- At dawn no order, predator, cry or track is left, the counts of grubs and watches are 0, and the cursor and the pick are as on day 1. The news names anyone who is too hungry to stand sentry.
- An evening tally's score so far includes that evening, and no verdict on day 5 speaks of tomorrow.
- The season after 4294967295 is 0, and nothing carries over from one season to the next.

### The screen
- Like news goes in one sentence, with names in the list's order. What's about predators comes first, and no sentence is repeated. Sentries share a sentence if they see as many of each kind, and those who were chased away share one if the same kind chased them.
- News that doesn't fit under the map stops after a whole sentence. Enter then shows all of it on a page of its own, even from the DANGER screen. That page takes no orders, and Enter, Space or Esc closes it.
- The news advises `r` when a seen predator gives up, or when any predator leaves after a catch while someone is fleeing or in a burrow. It does so only if no other seen predator is left, and at most once in a turn.
- The line under the map names whoever is inside the burrow at the cursor, and not those who are still running for it.
- A `v` preview doesn't change who is called unguarded or exposed.
- `q` asks first from the end of the season's first turn until the season's tally is on the screen. Starting day 1 again forgets that turn too.
- The top line cuts the title to "Sentry" if the season's number has more than five digits.
