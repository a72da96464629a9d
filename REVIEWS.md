# Reviews

## 2027-01-08, at 5b6f231

**No bug found.**

Tried in Chromium: 440 random steps in single loads and seasons, checking after each that the marks,
the advice and the counts agree. Also drags that leave the picture, held and doubled keys, double
taps on three phones, each tool twice and after a reload, two tabs, full and blocked storage, saves
with extreme positions or pay, and the longest warning at 14 screen sizes. Apart from the page, the
warning was compared with the exact odds of each grain's luck, and with what real tosses then did.

### For the owner to decide

None of these breaks a rule in README.md, but each can cost a player.

1. **Should an old tab be able to wipe a season with no warning?** Leave a single load open in one
   tab, and reach day 5 with $3,150 in another. Toss once in the first, and reload the second. The
   season is gone. The first tab's list of diggings gives no warning either.
2. **Should a second tab be able to undo a day?** Pay day 2's fee, and open a second tab. Go broke in
   the first, toss in the second, and reload the first. It's day 2 again, with 7 tosses left. Killing
   the browser just after the bust also gave the day back.
3. **Should Moonlight Wash warn too?** This is README.md's open question. After the opening toss,
   choose blanket 4 and aim 230, 50. With no warning, blanket 1 went from 14 grains that averaged
   2.4 mm to 167 that averaged 3.2 mm, which is wider than any gold there.
4. **Should the warning allow for the gust that the chart already shows?** In 150 loads at each
   digging, with random aims and the offered blanket, 55 of the 342 blankets that another's toss
   spoiled at Widow's Pass hadn't been marked. It was 31 of 301 at Miser's Mesa, and 19 of 312 at
   Greenhorn Flat.
5. **Are the mounds near enough?** They err toward "Passes", and most for a small blanket. At
   Greenhorn Flat, blanket 1 held one grain worth $26, and 139 grains of waste were aimed 150, 380 in
   a wind of 4.5 m/s. Its card said "Passes", though the exact odds make it 65% against a posted 70%.
   That was the worst of 470,000 aims. No blanket was marked that was over 0.3 points above the mark.
6. **Should a save that fails be said so at once?** With storage full, paying day 5's fee erases the
   saved season, and nothing says so until the player leaves, when a phone may not ask. A sale or a
   finished season does bring a notice, but leaving then asks nothing, and the new record is lost.
7. **Should a doubled Enter on "Stay here" make a move?** Closing the list puts the focus on the big
   button. The second press spent a toss, and after the eighth it sold the chosen blanket and ended
   the season's day.
