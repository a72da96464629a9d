# Gold on the Wind

A game for the browser. You're a prospector with no water, so the wind does the washing. Toss a
shovelful of gravel, and gold drops first, pyrite flies farther and dust farthest. You have eight
tosses to gather the gold on one blanket that's pure enough for the assayer.

There are five diggings, from a steady dawn to a night when pyrite looks just like gold. Your best
pay from each is kept in the browser, and so is the load that you're sorting. Or you can play all
five as a season, in which each day's pay has to fund the next.

It's written in Stet, whose pages are experimental, and it has only been tried in Chromium. With a
larger font set in the browser, the cards can be cramped, and a card's name can run into its count.
The screen sizes are tested with a mouse. With a touch screen at 740 by 360, the camp is 9 px too
tall, in a single load as in a season, and the ledger is cut off.

    stet run --watch       # serves the page, and prints its address
    stet prove
    stet test --scripts    # needs Chromium and Python

## How to play

| To | Pointer or finger | Keys |
|-|-|-|
| Choose a blanket | Press it, or its card | 1 to 6 |
| Aim | Hold and drag in the sky, or use the sliders | Arrows |
| Toss | Let go, or press the big button | Space |
| Call off a drag | Slide down to the blankets | Escape |
| Use a season's broom or screen | Press its button | B or S |

Calling off a drag puts back the aim from before the press. So does an interrupted touch, trying a
tool, or the window losing the focus. A quick tap in the sky moves the aim, and a toss that's made
during a drag keeps the dragged one.

Two fingers on the picture call off any drag, and nothing is then chosen, aimed or tossed by touching
it until every finger has lifted. A finger that's elsewhere on the page counts once it moves, since
half of a pinch may miss the picture.

For half a second after Enter or Space closes a dialog, neither key makes a move, and nor does a press
that's held from then.

A high toss sorts, and a low one moves a pile whole. The mounds show where each mineral is likely to
land if the wind holds, and the chart shows the wind that's coming. Any pay earns a star, half of the
load's gold earns two, and seven tenths earns three.

Nobody may sell before the eighth toss. A spare one can be spent on waste, and if there's none left,
the blanket that's for sale has to be tossed. From the assay until the next load, the advice gives
the certificate's blanket, purity and verdict.

## The warning

A blanket's likely purity is gold's share of the weight of what lies on it, together with the part of
the mounds that's over it. It's **at risk** when the assayer would pay for it now, but its likely
purity is below the posted one. The chosen blanket never is.

- Its card says "At risk" instead of "Passes", and keeps its figures.
- The advice names the one at risk that would fetch the most, or the lowest number on a tie, and its
  pay. That replaces the usual advice, and comes after a tool's news or before the way to call off a
  drag.
- The warning follows the aim, the chosen blanket and the wind, in single loads and seasons alike.
  It shows only while a toss can be aimed, and never at Moonlight Wash, where reading the
  flight is the skill.
- It never blocks or changes a toss, and saves nothing.
- Only a blanket that's at risk is marked, and the advice warns only of one whose card is marked.

## A season

The list of diggings offers a season: five days, one at each digging in order, on a purse that starts
at $500. The days' fees are $100, $400, $900, $1,300 and $1,800.

- Each morning opens at the store, and paying the fee starts the load. A sale adds its pay to the
  purse, and a rejection or a bust adds nothing. Each ends the day, which can't be dug again.
- The purse is always $500, plus the pay for each day that's ended, less the fees paid and the tools
  bought. It's never below zero. A purse below the morning's fee ends the season, broke.
- Finished or broke, the player gets an account. The best season is the highest final purse after all
  five days, even if that's $0.
- A season changes neither the fortune nor the records, and a single load has no tools. Starting
  either gives up whichever is under way, and the list warns of that.

| Tool | Key | Price | What it does to the chosen blanket | It refuses |
|-|-|-|-|-|
| Broom | B | $150 | Sweeps all of it onto the one to its left | Blanket 1 |
| Screen | S | $900 | Throws its grains that are wider than 4.5 mm into the desert | Over 300 grains |

- A tool can be bought once, on any morning, if that leaves the morning's fee. It lasts the season.
- It works once a day, whenever a blanket can be chosen, and costs no toss. It moves just the grains
  that its rule names, and a use that would move none is refused. Screening out the last is a bust.
- After a use, the advice says how many grains moved, and the chosen blanket is the one that the game
  would offer. Any refusal costs nothing, and the advice says why.

## What's saved

- Opening the page resumes the saved load: its digging, every grain where it lay, and the tosses
  left. The aim is that of the last toss, or else the opening aim. The chosen blanket is the one that
  the game would offer. Every rule of a fresh load holds for a resumed one.
- Coming back never gives a toss back, and never moves, adds, loses or changes a grain. A toss counts
  once it's thrown, so whoever leaves while it's in the air finds it landed.
- After a sale, a rejection or a bust, the page opens on a fresh load at the same digging. Starting
  a load replaces the saved one, even before its first toss.
- Once another tab or a later visit has saved, an older page takes that game up as a reload would,
  by the time it's shown or used. It drops any drag, and a press that was meant for the older game
  does nothing more. Neither that nor merely opening the page saves anything.
- Until someone else saves, a page stays as it is, even if its own save failed.
- The browser asks before leaving only when a half-sorted load couldn't be saved. Play goes on. The
  save before it is erased, since resuming that would give a toss back. Any other tab that has that
  game keeps it, and then asks too.
- Whenever the browser would ask, the page says "This game isn’t being saved.", under its title and at
  the top of any dialog. It's an alert for a screen reader, and goes with the next save that works.
- A saved load that can't be read, or that doesn't fit its digging's grains or the eight tosses, is
  dropped for a fresh one at Greenhorn Flat.
- Only selling a single load's blanket changes the fortune. A damaged fortune is an empty one.

A season and its load are saved together, in the single load's place, when it starts and at every
purchase, fee, toss, use of a tool and day's end.

- Coming back resumes just there, or after a day's end at the next morning or the account. It never
  repeats or undoes a payment, a day or a tool's use. The aim is still that of the day's last toss.
- The rules for two tabs and for a failed save hold for the season as a whole. So the browser asks
  before leaving whenever a season that's under way couldn't be saved, even at the store.
- A saved season that can't be read, or that the rules couldn't have reached in its day, money or
  tools, is dropped for a fresh single load at Greenhorn Flat.
- The best season is saved apart, as the fifth day ends. No tab lowers it, and no damaged season
  touches it or the fortune.

So while saving works, neither Back nor another tab gives back a toss or a day, and a season is given
up only from the list of diggings. All of this rests on the browser's local storage, which has limits.

- It outlasts a closed tab, but if the whole browser is killed it can lose its last minute of saves,
  and an earlier one is then resumed.
- It has no lock. If two tabs move within a few milliseconds of each other, one move is lost.
- A move that couldn't be saved is known only to its own tab. Another tab can play on from before
  it, and the first then takes that up.
- A page that's still open from an earlier version of the game follows nobody until it's reloaded.

## Where the spec was silent

- Purity is gold's share of the weight, and not of the count. It's shown rounded down, and so are
  the certificate's weights.
- The load starts on blanket 1. If every grain is lost, the round ends with no assay.
- While a toss plays out, the page counts its grains as "in the air".
- A season's finished load stays in view until the player moves on. Space goes as far as the store,
  but pays no fee unless that button has the focus, so that nobody skips the store by accident.

## What moonlight hides

Until the assay, nothing at Moonlight Wash says outright which grains are gold and which are pyrite,
what any blanket or the desert's share is worth, how pure a blanket is, or that it would pass. That
goes for the picture, the sounds, the cards, the advice and the blanket that's offered next, and for
a season's tools and purse. So no blanket there is ever marked as at risk.

The player still gets each grain's size and true flight, the forecast with gold and pyrite as one
mound, and the whole load's worth. A card gives its count, its glitter's mean width, and the
glitter's share of the weight. That share and the mound weigh all that glitters as gold, so a
blanket "looks pure enough" if its share reaches the posted purity. The forecast stays, though it
tells a practiced player a lot, since reading the flight is the skill there.

## What's proved

These hold for any aim, wind and luck. They're about the rules, in site/src/rules, and not about what
the page draws or says with them.

**The gravel**
- Each load has the gravel and the posted purity of the digging that's named.
- Every grain keeps its mineral and its size.
- The counts on the six blankets and in the desert add up to the starting load. So do the counts of
  each mineral and size.
- The figures for the cards and the ledger add up to the digging's load at every moment of a toss.
  Each place counts just the grains that have come down on it, and the rest are in the air.
- A toss moves each grain on its blanket to its landing point, and no other grain. It's refused, at
  no cost, just when that blanket is empty, eight tosses have been made, or one is still in the air.
- Each thrown grain's arc is aimed at its landing point, and a toss ends just when the last is down.
- In the same toss and with the same luck, a grain that's at least as large and as dense as another
  drifts no farther, and pyrite lands exactly where gold does if it's 3.8 times as wide.
- The blanket that's offered next is never empty, and one is offered if any has gravel.
- If any blanket looks pure enough, so does the one that's offered for the assay. By day, no other
  would fetch more.

**The pay**
- One blanket can be assayed, once, and only after the eighth toss has landed. A load is bust just
  when every grain is lost before the assay.
- The assayer rejects a blanket just when it's empty or below the posted purity, and otherwise pays
  a dollar for each whole 10 mg of its gold. A blanket with no gold is never paid for, and one of
  pure gold is never rejected.
- By day, once the grains are down, a blanket is said to pass just when the assayer would pay for
  it, and its worth is what would be paid.
- A single load's pay becomes the record at its digging if it beats the old one. No other record
  changes, and a rejected blanket changes none.
- Purity is rounded down. Any pay earns a star, half of the load's gold two, and seven tenths three.

**The warning**
- By day, a blanket is at risk just when it passes now, isn't the chosen one, and would fall below
  the posted purity if the gravel that's forecast for it were added.
- A toss that's forecast to land only gold on a blanket, or nothing, never puts it at risk.
- Once the grains are down, the assayer would pay just the sum that the warning gives.
- If any blanket is at risk, the one that's named is the one of them that would fetch the most, or
  the lowest number on a tie.

The forecast itself is only tested, and is a guess. A real toss can spoil a blanket that wasn't
marked, most often in the gusts of Widow's Pass.

**The season**
- The purse is $500, plus the pay in the season's account, less its fees and tools, at the prices
  above. It's never below zero.
- Each day that's begun has one fee, each that's ended has one pay, and no tool is bought twice. No
  move undoes an entry.
- A day ends just when its load is sold, rejected or all lost, and its pay is the assayer's, or else
  nothing. Nothing is tossed before the fee is paid.
- A season is broke just when a morning's purse is below its fee. Otherwise the fee can be paid,
  and a tool is sold just when it's not owned and would leave enough for the fee.
- A tool that's owned works once a day, whenever a blanket can be chosen, unless the table above
  refuses that blanket or nothing would move. A refusal changes nothing.
- A tool moves just the grains that the table says, to where it says. It reports their number, and
  costs no toss.
- All that's proved of the gravel and the assay holds in a season too.
- No season's pay is collected into the fortune. Only a finished season is recorded as the best, and
  recording one keeps the higher purse.

**What's saved**
- The save of a half-sorted load, even with a toss in the air, opens with the same digging, tosses,
  aim and spent tools, and with every grain as it was, where it lay or was headed. The chosen blanket
  is the one that's offered.
- The save of any other single load, whether untouched, assayed or all lost, opens as a fresh one at
  its digging, with the opening aim.
- The save of a season opens with the same account. Unless its load was half sorted, it has a fresh
  one, for the day that's under way or comes next.
- No save, however damaged, opens with a verdict, with a toss in the air, or with eight tosses for
  anything but a fresh load.
- Nor does any open with an account that breaks the season's rules, a day's pay above its load's
  worth, or a spent tool that isn't owned.
- Only starting a load or a season, buying, paying a fee, tossing, using a tool, selling and the
  sound's switch save anything.
- Only a sale, a finished season and the sound's switch can save more than the load and its season.
- The compiler lets no move save a load or a season without first checking that nobody else has
  saved. The check itself, and taking up the newer game, are only tested.

Nothing proves that the save which opens is the latest, or is honest. A killed browser can bring back
a toss or a day, and a pay or a grain's place can be changed by hand.

**Moonlight Wash**
- Until the assay, turning any gold into pyrite where it lies, or pyrite into gold, changes no
  figure for the cards, the ledger or the advice. Nor does it change which blanket is offered next.
- Nor does it change whether a tool works, why it's refused, or which grains it moves and where.
- No blanket is ever at risk, whatever the forecast.
- The picture and the sounds are told that every grain of pyrite is gold. Otherwise they get each
  grain's true place, size and mineral. That the forecast hides pyrite too is only tested.
- A blanket's real grains come out only with its verdict. The compiler keeps the real round and
  load inside rules/.

**Where the proofs stop**
- They take a load's worth as given. The stars and the limit on a saved day's pay both go by it, and
  working it out is only tested.
- They don't cover game.stet, which joins the page to the rules. It passes on the player's blanket
  and aim, gives the warning its forecast and posted purity, and takes up the blanket that's offered.
  It also has to save at each move, and to save the right records.
- They say nothing of a call that panics.

## What's only tested

- The formulas for a grain's weight and its drift, which the claims share with the code. They're
  compared with worked examples.
- What's in each load, the wind, the shape and time of each arc, and that each toss has fresh luck.
- That the fortune is the sum of the five records.
- Which of the loaded blankets is offered for a toss, which one the usual advice names, and what the
  lost gold is worth.
- The forecast, which is compared with the average of real tosses. By moonlight it has no mound for
  pyrite, and weighs pyrite as gold.
- How much of the mounds is over a blanket. For one small shovelful at many aims, the warning is
  compared with every roll of the grains' luck, and agrees unless the likely purity is within 3
  points of the posted one. The mounds leave out the very rarest luck, so a large toss near a small
  blanket can be out by more. A review found one that was unmarked at 5 points below.
- What the cards and the advice say of the warning, that it follows the aim, the choice and the wind,
  that it shows only while a toss can be aimed, and that it doesn't hold up a toss.
- That each digging can be won with three stars, for one run of luck in a steady wind.
- The page itself: its figures, samples of the canvas's pixels, dragging, touch and keys. The tests
  run the code for the sounds, and check that each toss and verdict has a speaker, but nobody has
  listened to them.
- The aim after each way that a drag can end, and the verdict in the advice.
- That no pinch aims or tosses, for drawn gestures of two and three fingers.
- That a doubled key on a dialog makes no move, and that the keys then work again.
- That the page saves and resumes its load, with several tabs open or with storage full, and when it
  has the browser ask and says so. That a damaged load is dropped for Greenhorn Flat.
- That an older page takes up a newer game in another tab, after Back, and when it's used without
  having heard of the save.
- That the page saves pay at three of the diggings, saves none for a rejected blanket, and keeps
  what another tab has saved.
- Which digging each day of a season is at, the store, the lines of the account, the list's warning,
  and what the advice and the picture show after a tool's use. A season is also compared with a plain
  model, with moves tried out of turn.
- That the page saves and resumes a season, with several tabs or with storage full, and drops a
  damaged one. That it saves the best season however the fifth day ends, and keeps another tab's.
- That the whole picture comes back by itself when the browser's graphics restart, in the camp and
  behind the store and the account.
- That the page shows no hint of a passing blanket at Moonlight Wash, and draws its pyrite as gold.
- That the whole game is in view without scrolling at eleven screen sizes, down to 340 by 560
  upright and 667 by 375 sideways, and so are the store, the account, the assayer's stamp and the
  notice of a failed save. The rest of a dialog may have to be scrolled. No real phone or screen
  reader has been tried.

A page test that needs a pure blanket digs again until it gets one, so that it doesn't lean on one
run of luck. One that needs an exact pay or pile lays the grains out in the save.

## What's checked as it runs

- A saved record is from $0 to $1,000,000. A save that isn't, or can't be read, is an empty fortune.
- A half-sorted load that's read has a position for each of its digging's grains, from one to eight
  tosses made, an aim within the sliders' range, and gravel on some blanket. A position that's been
  changed by hand isn't noticed.
- A saved season's entries are played through the rules again. A day's pay only has to be from $0 to
  its load's worth, so one that's been changed by hand within that range isn't noticed, even to a sum
  such as $1 that no grains would fetch.
- A best season that's negative or can't be read counts as none.

## The code

In site/src, game.stet has the state, and saves.stet shares it with other pages. grip.stet and
keys.stet take the input, less what fingers.stet and doubled_keys.stet hold back. picture/ paints the
canvas, views/ has the markup, and sound.stet makes the sounds. The round in play is a `Dig`
(rules/dig.stet), and a `Survey` (rules/survey.stet) is what the player is told about it. A `Trip`
(rules/trip.stet) is that dig with its `Season` (rules/season.stet), if it has one, and every move
goes through it. rules/risk.stet works out the warning from the survey and the mounds.

rules/bookmark.stet writes and reads the saved load and season. That has positions and no grains, so
a change to a digging's load needs a new kind of bookmark, and a test says so.

The scripts in test/ drive a whole Chromium, since a page test's tab keeps no page for the Back button
and can't restart its graphics.

The page uses Stet's look, dialog, shortcuts, tooltips, icons and data_table. It leaves out toasts,
since advice has to stay in view, and the shortcuts' own help sheet, which would take fourteen rows
for what fits on two lines. The store and the account aren't dialogs, since the purse and the list of
diggings have to stay within reach. The load and its season aren't kept in a `storage.slot`, since
a page has to keep its game when the save is erased.
