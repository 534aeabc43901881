# Reviews

## 2027-01-07, at be436fe
Keys are typed on a fresh season with the opening page closed, in a window of 80 by 24. `_` is Space.

### What was tried
- The built program in a terminal: a whole season, the quit dialog over the map and a tally, resizing
  in mid-turn, NO_COLOR, 16 colors, Ctrl-C, no terminal, and season numbers at and past the limits.
- 100,000 maps, with no panic. The first 5,000 all leave a runner at least 13 ways forward.
- 20,000 seasons of random orders. No two meerkats shared a cell in the open or were sent to one
  open cell, only sentries stopped on mounds, and `u` for each of the six always undid an `r`.
- Each single order followed by `u`, for every meerkat in every turn of 3,000 days. Nobody was left
  with no way back.
- 1,000 seasons each with 0 to 6 sentries, reading long news back from the screen.

No wrong alarm, shade, burrow, belly or score turned up. One small bug did.

### Bug: a busy turn's news doesn't fit 80 by 24, and its end can't be read
- Input: season 78, with one sentry and five diggers, to 10:00 on day 2:

      lll1whhh2d3d4d5d6d_3d_4d______rlll2w____hhh3d4d____r_5d_lll1w____r____hhh4d___
      nrlll2whhh1d3d4d5d6d__4d___r3d6d____

- Right: the news ends "Fig has run out of grubs, and needs a new order.", as it does in a window of
  25 rows. README.md asks for only 80 by 24, and TICKET.md says that every screen fits that.
- Seen: the news stops at "Ebo has run out of grubs, and needs a new order. …". Fig isn't named, and
  no key shows the rest. The list does show Fig as idle.
- A shorter input, which cuts Fig's sentence in the middle: season 799, with
  `hhkk1wljjjjjjjj2wllllllllkkkkkk3whhjjjjjj4whhhhhkkkkkk5d6d_______`.
- It's rare. News was cut in 2 of the 1,000 seasons with one sentry, 13 with three and 286 with six.
  Where the lost part was looked at, it was about hunger or grubs, and never a predator.

### For the owner to decide
NOTES.md or README.md allows each of these. Start from season 1367 after `1w2d3d4d5d6d_llllll5w4d_`
for the first two. Asha is waiting at (18, 9), since Dune has stopped on her grubs at (19, 9).

1. `u` can cost a meal. This is the open question in NOTES.md. `4b` frees the grubs, and Asha steps
   in. After `1u` she's beside them again, though they're free, and Space leaves her belly at 5. With
   just `4b_` it's 9.
2. One mistaken key can't always be taken back with one `u`. `4b4u` says "Dune can't go back, as Asha
   has taken that cell.", though Asha was given no order. It takes `1u4u`.
3. Two who have swapped cells can't be taken back by `u` alone. In season 3, after
   `1w2d3d4d5d6d_2mkk3djjjj2d`, `2u` blames Cleo and `3u` blames Bongo. One has to be ordered
   elsewhere first, and nothing on the screen says so.

## 2027-01-07, a second look, at 7cad550
The code is the same as in the review above, so its bug and its three questions still stand. Keys are
written as they are there.

### What was tried
- 1,200 seasons played by keys, with one, two or three sentries or with random orders. On 223,000
  screens, the map was read back and compared with the meerkats, burrows, seen predators and cries.
  After each turn, the news of hunger and grubs was compared with the jobs, and no walker was stuck.
- 60,000 first days with one sentry, looking for a jackal and a hawk on one cell.
- The built program: Ctrl-Z and `fg`, four signals, closing the terminal, a paste, windows from 1 by 1
  to 200 by 60, the quit dialog over the help and in a tiny window, and other values of TERM and LANG.
- Random keys typed one at a time, against the same keys in bursts with a full redraw. All 160 pairs
  of screens matched, colors included.

No panic, lost turn or broken rule of the alarm turned up. Two small bugs did, both in the map.

### Bug: the news points to a `??` that isn't on the map
- Input: season 300, `kk1w2d3d4d5d6d__5d_`.
- Right: the map shows that a jackal has come in at (8, 0), where Bongo is digging. NOTES.md says
  "Where each came in is marked for two turns", and the help says that you hear where.
- Seen: the news says "A jackal yips to the northwest, at the ?? on the map.", and there's no `??`
  anywhere. The cell shows only `2▾`. After Space, the jackal chases Bongo away. With `2b` instead,
  he leaves the cell and the `??` appears.
- So the mark is missing just when a meerkat is standing on the spot. That was 31 of the 24,000 cries.

### Bug: a seen hawk isn't drawn while it shares a cell with a jackal
- Input: season 38368, `1w2d3d4d5d6d_____4w_5w_____________4w___` for the DANGER screen, and one more
  `_` for the next turn's orders.
- Right: the map shows both at (11, 10). README.md says that an alarm reveals the predators that were
  seen, and that those are `Jk` and `Hk`.
- Seen: the news says that Dune sees a jackal and a hawk, and then "The hawk will hunt for 1 more
  turn." Both screens have one `Jk` and no `Hk`. Only a second line of `~~` hints at where the hawk
  is.
- It's very rare: 7 of the 60,000 first days, and 1 of the 1,200 seasons.

### For the owner to decide
NOTES.md or the help allows both of these. In each, a meerkat on brown ground, whom the list doesn't
call unguarded, gets no call.

1. With two or more sentries, brown can mean watched by one and in earshot of another, and sentries
   don't pass a call on. In season 798, after
   `ljj1whhhkkkkkkk2whjjjjjjjjjj3w4d5d6d____5d6d_llllkkk4w`, Fig's cell (6, 7) and the one above it
   are both "Watched, and in earshot of a sentry." After Space, Bongo sees a jackal on that upper
   cell and calls, but Fig digs on. Two more Spaces, without `b`, and Fig is chased away. That
   happened 25 times in about 11,000 alarms with two or three sentries.
2. "Unguarded" goes by the meerkat's own cell, though a predator pounces from the next one. In season
   320, after `hhj1w2d3d4d5d6d____`, nobody is listed as unguarded. After Space, a hawk takes Fig from
   the scrub beside it, with no alarm. With one sentry, 607 of the 2,776 who were caught while out
   were on brown ground, with no predator yet on the map.
