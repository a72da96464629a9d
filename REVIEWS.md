# Reviews

## 2027-01-08, at 5b6f231

**No bug found.**

Tried in Chromium: 440 random steps in single loads and seasons, checking after each that the marks,
the advice and the counts agree. Also drags that leave the picture, held and doubled keys, double
taps on three phones, each tool twice and after a reload, two tabs, full and blocked storage, saves
with extreme positions or pay, and the longest warning at 14 screen sizes. Apart from the page, the
warning was compared with the exact odds of each grain's luck, and with what real tosses then did.

### For the owner to decide

None of these breaks a rule in README.md, but each can cost a player.

1. **Should an old tab be able to wipe a season with no warning?** Leave a single load open in one
   tab, and reach day 5 with $3,150 in another. Toss once in the first, and reload the second. The
   season is gone. The first tab's list of diggings gives no warning either.
2. **Should a second tab be able to undo a day?** Pay day 2's fee, and open a second tab. Go broke in
   the first, toss in the second, and reload the first. It's day 2 again, with 7 tosses left. Killing
   the browser just after the bust also gave the day back.
3. **Should Moonlight Wash warn too?** This is README.md's open question. After the opening toss,
   choose blanket 4 and aim 230, 50. With no warning, blanket 1 went from 14 grains that averaged
   2.4 mm to 167 that averaged 3.2 mm, which is wider than any gold there.
4. **Should the warning allow for the gust that the chart already shows?** In 150 loads at each
   digging, with random aims and the offered blanket, 55 of the 342 blankets that another's toss
   spoiled at Widow's Pass hadn't been marked. It was 31 of 301 at Miser's Mesa, and 19 of 312 at
   Greenhorn Flat.
5. **Are the mounds near enough?** They err toward "Passes", and most for a small blanket. At
   Greenhorn Flat, blanket 1 held one grain worth $26, and 139 grains of waste were aimed 150, 380 in
   a wind of 4.5 m/s. Its card said "Passes", though the exact odds make it 65% against a posted 70%.
   That was the worst of 470,000 aims. No blanket was marked that was over 0.3 points above the mark.
6. **Should a save that fails be said so at once?** With storage full, paying day 5's fee erases the
   saved season, and nothing says so until the player leaves, when a phone may not ask. A sale or a
   finished season does bring a notice, but leaving then asks nothing, and the new record is lost.
7. **Should a doubled Enter on "Stay here" make a move?** Closing the list puts the focus on the big
   button. The second press spent a toss, and after the eighth it sold the chosen blanket and ended
   the season's day.

## 2027-01-08, at f702318

**Two bugs found.**

Tried in Chromium, where the last review didn't look: the Back button, hidden and frozen tabs, a
restart of the graphics process, saves from two earlier builds, and damaged records. Also keys with
modifiers and with the focus in each kind of control, pinching, turning a phone during a drag, and
double taps on the assay button at 15 sizes. Also some 200 screen sizes, large text, high contrast,
eight loads in a row for leaks, and the speed of aiming, which is as it was before the warning.

### Bugs

1. **In one tab, Back gives back tosses and days, and can lose a season.** To "leave and return"
   below, go to another site in the same tab, and then open the game again by its address or a link.
   No save was edited, and it happens with both `stet run` and the built site.

   | Input | Right answer | What it did |
   |-|-|-|
   | Toss once. Leave and return, and toss three times. Press Back twice. | 4 tosses left | 7 left, with the grains as they were after the first toss |
   | Start a season, and pay day 1's fee. Leave and return, and bust on days 1 and 2. Press Back twice. | The account, broke on day 3 | Day 1, with $400 and 8 tosses. That outlasts a toss and a reload. |
   | Open the game for the first time. Leave and return, start a season, and pay day 2's fee. Press Back twice. | Day 2 of the season | A fresh single load, and no warning in the list of diggings. After one toss, the saved season is gone for good. |

   README.md says that "Coming back never gives a toss back", and that it "never repeats or undoes a
   payment, a day or a tool's use". It excepts another tab and a killed browser, and this is neither.
   The harm is that of the last review's questions 1 and 2, but it needs no second tab.

2. **The blankets vanish if the browser's graphics restart.** Open the game with an accelerated
   canvas, and end the GPU process. I did that with the DevTools call `Browser.crashGpuProcess`, in
   Chromium with `--enable-gpu --ignore-gpu-blocklist --use-angle=swiftshader
   --enable-unsafe-swiftshader --enable-gpu-rasterization`. The browser restores both canvases, so the
   whole picture should come back, as the player aims by the row of blankets. The prospector, the
   mounds and the grains did, but the six blankets, the sky and the desert stayed blank, even after a
   toss. Resizing the window brought them back. No work is lost.

### For the owner to decide

1. **Should a pinch in the sky spend a toss?** On a fresh load at 390 by 844, put two fingers in the
   sky, spread them for half a second as if to zoom in, and let go. Nothing zooms, and the blanket is
   tossed from wherever the first finger ended. With that finger moving right, all 550 grains were
   lost. In a season, that would end the day.
2. **Should the cards allow for large text?** With the browser's font at 24 px and a window of 1366
   by 768, a card's name runs into its count. Blanket 1 with 7 grains reads "Blanket 17 grains".
