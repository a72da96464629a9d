# Gold on the Wind

This is a game for the browser. You're a prospector with no water, so the wind does the washing. Toss
a shovelful of gravel, and gold drops first, pyrite flies farther and dust farthest. You have eight
tosses to gather the gold on one blanket that's pure enough for the assayer to buy.

There are five diggings, from a steady dawn to a night when pyrite looks just like gold. You can dig
a single load at any of them, or play all five as a season, in which each day's pay funds the next.

## Running it

The game is written in Stet. It needs Node 22.15 or later, and its tests need Chromium and Python.

    stet run               # serves the page, and prints its address
    stet prove             # proves the claims
    stet test --scripts    # runs the tests

## A first assay

1. Run `stet run`, and open the address that it prints. If you've played before, press Diggings and
   then Greenhorn Flat. The ledger at the foot says "550 on blankets + 0 lost = 550 grains".
2. Press the gold button, "Toss blanket 1", and wait for the gravel to land. That was a high toss,
   which sorts. Each blanket's card shows what came down on it, and the page says "7 tosses left".
3. Slide "Where to stand" to the middle, and "How high" all the way to the left. A low toss moves a
   pile without sorting it, and from there it can't spoil blanket 1.
4. Press the gold button seven more times, letting each toss land. The game chooses each blanket for
   you. The advice at the top then begins "That’s eight tosses."
5. Press the gold button once more. The Certificate of Assay opens, with the verdict that the advice
   foretold. That's usually a small payment, and with bad luck it's a rejection.

To earn more, toss the mixed blankets high, so that their gold lands on your best one. The mounds show
where each mineral is likely to land if the wind holds, and the chart shows the wind that's coming.

| To | Pointer or finger | Keys |
|-|-|-|
| Choose a blanket | Press it, or its card | 1 to 6 |
| Aim | Hold and drag in the sky, or use the sliders | Arrows |
| Toss | Let go, or press the gold button | Space |
| Call off a drag | Slide down to the blankets | Escape |
| Use a season's broom or screen | Press its button | B or S |

## What's proved, and what's only tested

It's proved, for any aim, wind and luck, that no grain is made, changed or mislaid, that the assayer
pays fairly, that a season's purse adds up, and that a half-sorted load's save opens as it was left.
The page itself is only tested: what it draws and says, how it takes input, and when it saves. Each
rule below is listed as one or the other. The proofs stop in three places.

- They cover site/src/rules, and which moves may save. They don't cover the rest of game.stet, which
  hands the rules the player's blanket and aim, gives the warning its forecast and posted purity,
  takes up the blanket that's offered, and has to save the right records at each move.
- They take as given the formulas for a grain's weight and drift, which are compared with worked
  examples, and a load's worth, which the stars and the limit on a saved day's pay go by.
- They say nothing of a call that panics, or of whether the save that opens is the latest or is honest.

## The rules

### Tossing

These are proved.
- A load has its digging's gravel and posted purity, and every grain keeps its mineral and its size.
- The counts on the six blankets and in the desert add up to the load, for each mineral and size too.
  During a toss, each place counts just the grains that are down, and the rest are "in the air".
- A toss moves each grain on its blanket to its landing point, where its arc is aimed, and moves no
  other. It ends just when the last is down. It's refused, at no cost, just when that blanket is
  empty, eight tosses have been made, or one is still in the air.
- In the same toss and with the same luck, a grain that's at least as large and as dense as another
  drifts no farther. Pyrite lands exactly where gold does if it's 3.8 times as wide.
- The game offers a blanket next if any has gravel, and never an empty one.

These are only tested.
- A load starts on blanket 1, and each toss has fresh luck. Each digging can be won with three stars,
  for one run of luck in a steady wind.
- Tests alone cover what's in each load, the wind, each arc's shape and time, the lost gold's worth,
  and which blanket is offered for a toss or named by the usual advice.
- The mounds match the average of real tosses.

### The assay

These are proved.
- One blanket can be assayed, once, and only after the eighth toss has landed. So a spare toss has to
  be spent, on the blanket that's for sale if there's no other. A load is bust, with no assay, just
  when every grain is lost before then.
- Purity is gold's share of the weight, rounded down. The assayer rejects a blanket just when it's
  empty or below the posted purity, and otherwise pays a dollar for each whole 10 mg of its gold. So
  a blanket with no gold is never paid for, and one of pure gold is never rejected.
- By day, once the grains are down, a blanket passes just when the assayer would pay for it, and its
  worth is what would be paid.
- If any blanket looks pure enough, so does the one that's offered for the assay. By day, no other
  would fetch more.
- Any pay earns a star, half of the load's gold earns two, and seven tenths earns three.
- A single load's pay becomes the record at its digging if it beats the old one. No other record
  changes, and neither a rejection nor a season changes any.

These are only tested.
- The fortune is the sum of the five records, and only the sale of a single load changes it. The page
  is tested saving pay at three of the diggings.
- The certificate's weights are rounded down. The advice gives its blanket, purity and verdict until
  the next load.

### The warning

These are proved.
- By day, a blanket is **at risk** just when it passes now, isn't the chosen one, and would fall below
  the posted purity if the gravel that's forecast for it were added. A forecast of only gold, or of
  nothing, never puts it at risk.
- The warning names the one at risk that would fetch the most, or the lowest number on a tie. Once
  the grains are down, the assayer would pay just the sum that it gives.

These are only tested.
- A blanket's forecast is the part of the mounds that's over it. For one small shovelful at many aims,
  the warning agrees with every roll of the luck, except within 3 points of the posted purity.
- A card says "At risk" in place of "Passes" just when its blanket is, and keeps its figures. The
  warning replaces the usual advice, after any tool's news and before the way to call off a drag.
- It follows the aim, the chosen blanket and the wind, in a season too, and shows only while a toss
  can be aimed. It never blocks or changes a toss, and saves nothing.

### Moonlight Wash

Reading the flight is the skill here. So until the assay, nothing says outright which grains are gold,
what a blanket or the desert's share is worth, how pure a blanket is, or that it would pass.

These are proved.
- Until then, turning any gold into pyrite where it lies, or the reverse, changes no figure for the
  cards, the ledger or the advice, nor which blanket is offered, nor what a tool does or why it won't.
- No blanket is ever at risk.
- The picture and the sounds get each grain's true place, size and mineral, except that all pyrite is
  called gold. A blanket's real grains come out only with its verdict.

These are only tested.
- The page gives no hint, even by a season's purse, and draws pyrite as gold. It still shows each
  grain's size and true flight, the whole load's worth, and one mound for gold and pyrite together.
- A card gives its count, and its glitter's mean width and share of the weight. That share and the
  mound weigh all glitter as gold, and a blanket "looks pure enough" if it reaches the posted purity.

### A season

A season is five days on a purse that starts at $500. The days' fees are $100, $400, $900, $1,300 and
$1,800. Each morning opens at the store, which sells two tools that a single load doesn't have.

| Tool | Price | What it does to the chosen blanket | It refuses |
|-|-|-|-|
| Broom | $150 | Sweeps all of it onto the one to its left | Blanket 1 |
| Screen | $900 | Throws its grains that are wider than 4.5 mm into the desert | Over 300 grains |

These are proved, and so is all that's proved above.
- The purse is $500, plus the days' pay, less the fees and tools, and is never below zero. Each day
  that's begun has one fee, each that's ended has one pay, and no move undoes either or a purchase.
- The season ends broke just when a morning's purse is below its fee. Otherwise the fee can be paid,
  which starts the load, and nothing is tossed before that.
- A day ends just when its load is sold, rejected or bust, and can't be dug again. Its pay is the
  assayer's, or else nothing.
- A tool is sold on any morning, just when it isn't owned and would leave enough for that day's fee.
  It lasts the season.
- It works once a day, whenever a blanket can be chosen, unless the table refuses that blanket or
  nothing would move. It moves and counts just the grains that the table says, and costs no toss. A
  refusal changes nothing.
- Only a season that finishes all five days is recorded as the best, even at $0, and recording one
  keeps the higher purse.

These are only tested. A season is also compared with a plain model, with moves tried out of turn.
- The days go through the diggings in order. Finished or broke, the player gets an account.
- After a tool's use, the advice says how many grains moved, the picture shows them there, and the
  offered blanket is chosen. After any refusal, the advice says why.
- A day's load stays in view until the player moves on. Space goes as far as the store, but pays no
  fee unless that button has the focus.
- A season is started from the list of diggings. Starting a load or a season there gives up whichever
  is under way, and the list warns of that. While saving works, nothing else gives a season up.

### Slips of the hand

These are all only tested.
- A quick tap in the sky only moves the aim. A toss that's made during a drag keeps the dragged aim.
- Calling off a drag puts back the aim from before the press. So does an interrupted touch, trying a
  tool, the window losing the focus, or a second finger.
- After two fingers are on the picture, touching it chooses, aims and tosses nothing until every
  finger has lifted. A finger that's elsewhere on the page counts once it moves.
- A double click on a button that makes a move counts as one.
- For half a second after Enter or Space closes a dialog, neither key makes a move, and nor does a
  press that's held from then.

### Saving

The browser keeps one game, which is a single load or a season with its load. It keeps the fortune
and the best season apart from that.

These are proved.
- A half-sorted load opens with the same digging, tosses, aim and spent tools, with every grain as it
  was, and with the offered blanket chosen. A toss that was left in the air is found landed.
- Any other single load, whether untouched, assayed or bust, opens as a fresh one at its digging,
  with the opening aim.
- A season opens with the same account, so no payment or day is repeated or undone. Unless its load
  was half sorted, it has a fresh one, for the day that's under way or comes next.
- No save, however damaged, opens with a verdict, a toss in the air, eight tosses for anything but a
  fresh load, an account that breaks the rules, a day's pay above its load's worth, or a spent tool
  that isn't owned.
- Only starting a load or a season, buying, paying a fee, tossing, using a tool, selling and the
  sound's switch save anything. Only a sale, a finished season and that switch save more than the game.
- No move can save the game without first calling the check that nobody else has saved.

These are only tested.
- Each of those moves does save, and opening the page resumes just there, under the same rules as
  before. The aim that's saved is that of the load's last toss, even after a tool's use.
- The best season is saved however the fifth day ends. No tab lowers it or another tab's record.
- A page stays as it is until another tab or a later visit saves. It then takes that game up as a
  reload would, by the time it's shown or used, even after Back, and saves nothing in doing so. It
  drops any drag, and a press that was meant for the older game does nothing more.
- If a save fails, play goes on. The save before it is erased, since resuming that would give a move
  back, but any tab that has a game keeps it.
- Just when a half-sorted load or a season that's under way has no save, the browser asks before
  leaving, and the page says "This game isn’t being saved." That's an alert for a screen reader, under
  the title and at the top of any dialog, and it goes with the next save that works.

These are checked whenever a save is read.
- A half-sorted load needs a position for each of its digging's grains, from one to eight tosses made,
  an aim within the sliders' range, and gravel on some blanket. A season's account is played through
  the rules again, with each day's pay from $0 to its load's worth. A game that fails this or can't be
  read is dropped for a fresh load at Greenhorn Flat, and the fortune and the best season stay.
- A fortune is empty if it can't be read, or has a record outside $0 to $1,000,000. A best season
  that's negative or can't be read counts as none.

### The page

These are all only tested.
- The game is in view without scrolling at eleven screen sizes, down to 340 by 560 upright and 667 by
  375 sideways. So are the store, the account, the assayer's stamp and the notice of a failed save.
- The canvas is checked by samples of its pixels. The whole picture comes back by itself when the
  browser's graphics restart.
- Each toss and verdict has a speaker for its sounds, but nobody has listened to them.

## Limits

- Stet's pages are experimental. The game has only been tried in Chromium, and never on a real phone
  or with a screen reader.
- The screen sizes are tested with a mouse. With a touch screen at 740 by 360, the camp is 9 px too
  tall, in a single load as in a season, and the ledger is cut off. A dialog may have to be scrolled.
- With a larger font set in the browser, the cards can be cramped, and a name can run into its count.
- The warning is a guess. A toss can spoil a blanket that wasn't marked, most often in the gusts of
  Widow's Pass. The mounds leave out the rarest luck, so for a large toss near a small blanket they
  can be out by 5 points of purity or more.
- If the whole browser is killed, it can lose its last minute of saves, and give back a toss or a day.
- Its storage has no lock, so if two tabs move within a few milliseconds, one move is lost.
- A move that couldn't be saved is known only to its own tab. Another tab can play on from before it,
  and the first then takes that up.
- A page that's still open from an earlier version of the game follows nobody until it's reloaded.
- A save that's changed by hand isn't noticed if it passes the checks above, even with a pay such as
  $1 that no grains would fetch.

## The code

These are all in site/src.

| Where | What it has |
|-|-|
| rules/ | The rules and their claims. Every move goes through a `Trip`, which is a `Dig` and any `Season`. A `Survey` is what the player is told, and the real grains never leave this folder before a verdict. |
| rules/bookmark.stet | The saved game. It has positions and no grains, so a change to a digging's load needs a new kind of bookmark, and a test says so. |
| game.stet | The game in play, as one `Play`, and the moves. It also ends any drag that a move would upset. |
| saves.stet | The save that all tabs share. It's no `storage.slot`, since a page has to keep its game when the save is erased. |
| grip.stet, keys.stet | The input, less what fingers.stet and doubled_keys.stet hold back. |
| app.stet, views/ | The markup. views/move_button.stet says what a new button needs. Shared colors and buttons are styled in site/style.css. |
| picture/, sound.stet | The canvas and the sounds. |

Each subject has one file of tests, either beside its code or named for it, as tabs.tests and
layout.tests are. They share helpers.tests and season_helpers.tests. So as not to lean on luck, a test
digs again until it has a pure blanket, or lays out its grains with skip_ahead.tests. The scripts in
test/, at the project's top, drive a whole Chromium for the Back button and a restart of the graphics.

The page uses Stet's look, dialog, shortcuts, tooltips, icons and data_table. It leaves out toasts,
since advice has to stay in view, and the shortcuts' own help sheet, which would take fourteen rows
for what fits on two lines. The store and the account aren't dialogs, since the purse and the list of
diggings have to stay within reach.
