# Reviews

## 2027-01-07, at be436fe
Keys are typed on a fresh season with the opening page closed, in a window of 80 by 24. `_` is Space.

### What was tried
- The built program in a terminal: a whole season, the quit dialog over the map and a tally, resizing
  in mid-turn, NO_COLOR, 16 colors, Ctrl-C, no terminal, and season numbers at and past the limits.
- 100,000 maps, with no panic. The first 5,000 all leave a runner at least 13 ways forward.
- 20,000 seasons of random orders. No two meerkats shared a cell in the open or were sent to one
  open cell, only sentries stopped on mounds, and `u` for each of the six always undid an `r`.
- Each single order followed by `u`, for every meerkat in every turn of 3,000 days. Nobody was left
  with no way back.
- 1,000 seasons each with 0 to 6 sentries, reading long news back from the screen.

No wrong alarm, shade, burrow, belly or score turned up. One small bug did.

### Bug: a busy turn's news doesn't fit 80 by 24, and its end can't be read
- Input: season 78, with one sentry and five diggers, to 10:00 on day 2:

      lll1whhh2d3d4d5d6d_3d_4d______rlll2w____hhh3d4d____r_5d_lll1w____r____hhh4d___
      nrlll2whhh1d3d4d5d6d__4d___r3d6d____

- Right: the news ends "Fig has run out of grubs, and needs a new order.", as it does in a window of
  25 rows. README.md asks for only 80 by 24, and TICKET.md says that every screen fits that.
- Seen: the news stops at "Ebo has run out of grubs, and needs a new order. …". Fig isn't named, and
  no key shows the rest. The list does show Fig as idle.
- A shorter input, which cuts Fig's sentence in the middle: season 799, with
  `hhkk1wljjjjjjjj2wllllllllkkkkkk3whhjjjjjj4whhhhhkkkkkk5d6d_______`.
- It's rare. News was cut in 2 of the 1,000 seasons with one sentry, 13 with three and 286 with six.
  Where the lost part was looked at, it was about hunger or grubs, and never a predator.

### For the owner to decide
NOTES.md or README.md allows each of these. Start from season 1367 after `1w2d3d4d5d6d_llllll5w4d_`
for the first two. Asha is waiting at (18, 9), since Dune has stopped on her grubs at (19, 9).

1. `u` can cost a meal. This is the open question in NOTES.md. `4b` frees the grubs, and Asha steps
   in. After `1u` she's beside them again, though they're free, and Space leaves her belly at 5. With
   just `4b_` it's 9.
2. One mistaken key can't always be taken back with one `u`. `4b4u` says "Dune can't go back, as Asha
   has taken that cell.", though Asha was given no order. It takes `1u4u`.
3. Two who have swapped cells can't be taken back by `u` alone. In season 3, after
   `1w2d3d4d5d6d_2mkk3djjjj2d`, `2u` blames Cleo and `3u` blames Bongo. One has to be ordered
   elsewhere first, and nothing on the screen says so.
