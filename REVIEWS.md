# Reviews

## 2027-01-08, at d7134a6

One small bug, in the layout. I found none in the game's rules, its scores or its shuffles.

### What I tried

All of it was on the built site, in Chromium.

- 44 whole games of 2 to 12 cars, with slips, and with practice after those of several laps. The advice, slips, verdict and saved score matched a separate model. So did 21 random sessions of presses, pauses, hints, dialogs, Redo lap and Start over.
- Every number of cars with every choice of par, four times each, with the notice. Also the choice by keyboard, Next train, and Back and Forward.
- 22 odd links, such as huge numbers, broken escapes and 20,000 cars.
- Scores from two tabs, and with storage that's damaged, full or blocked.
- Braids of every length, and the help's, from 360 to 1150 px wide. At the usual font size, the smallest type was 11.04 px, and nothing scrolled sideways.

### Bug

**With a larger font chosen in the browser, a narrow window scrolls sideways, and a braid's words fall under 11 px.**

- Input: set Chromium's font size to 20 or 24 px, in place of 16. Play The Great Snarl to the verdict, sending every car right, in a window of 360 by 640.
- Right answer: words of at least 11 px, and no sideways scrolling. The ticket asks for both "at every width from 360 up", and README.md's Limits promise the first.
- What it did: at 20 px, the smallest words are 10.8 px, and the page is 363 px wide, with 345 showing. At 24 px, they're 10.3 px, and the page is 435 px wide, with the Sound button off the screen. On an emulated phone, the widths are the same, and the words are 11.4 and 10.9 px. A font of 18 px is fine.

### For the owner to decide

1. **A freeze of over a quarter of a second can send a car the wrong way for a player who keeps time.** In First Stitch, the first car is due 3.28 s after the first press. Hold Space from the start until 3.4 s, and it goes left. Do the same while the page is busy from 2.9 to 3.45 s, and it goes right, with no warning, and the run still counts. The train is held back on purpose, so that a freeze can't rush cars past. But README.md said only that presses count "even if the page is busy". Should a long freeze be a free pause?
2. **Next train can lose the par that you were playing at.** After 5-4-3-2-1, which is the only par 3 of its length, it deals par 2 with a notice, and stays at par 2 from then on. And a shuffle that happens to be a named train is followed by the next named one. With 4 cars and par 1, one train in eleven is First Stitch, so Next train gives The Milk Run's seven cars.
3. **A double click on Next train or Shuffle can start the new train.** The second click lands on the yard or the big button. I saw it for Next train at 1280 by 800 and 390 by 800, and for Shuffle at 390 by 800 and 667 by 375.
4. **One damaged score hides the rest for good, with no notice.** With a stored score of 11, the next win starts a new logbook. The old text is kept in storage as `logbook.unread`, but the page never shows its good scores again. The page itself writes no such score.
5. **Dropping a run can't be undone.** Between laps 1 and 2, L drops the finished lap without asking, and R and picking a train drop the whole run. README.md says so.
