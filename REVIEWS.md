# Reviews

## 2027-01-08, at d7134a6

One small bug, in the layout. I found none in the game's rules, its scores or its shuffles.

### What I tried

All of it was on the built site, in Chromium.

- 44 whole games of 2 to 12 cars, with slips, and with practice after those of several laps. The advice, slips, verdict and saved score matched a separate model. So did 21 random sessions of presses, pauses, hints, dialogs, Redo lap and Start over.
- Every number of cars with every choice of par, four times each, with the notice. Also the choice by keyboard, Next train, and Back and Forward.
- 22 odd links, such as huge numbers, broken escapes and 20,000 cars.
- Scores from two tabs, and with storage that's damaged, full or blocked.
- Braids of every length, and the help's, from 360 to 1150 px wide. At the usual font size, the smallest type was 11.04 px, and nothing scrolled sideways.

### Bug

**With a larger font chosen in the browser, a narrow window scrolls sideways, and a braid's words fall under 11 px.**

- Input: set Chromium's font size to 20 or 24 px, in place of 16. Play The Great Snarl to the verdict, sending every car right, in a window of 360 by 640.
- Right answer: words of at least 11 px, and no sideways scrolling. The ticket asks for both "at every width from 360 up", and README.md's Limits promise the first.
- What it did: at 20 px, the smallest words are 10.8 px, and the page is 363 px wide, with 345 showing. At 24 px, they're 10.3 px, and the page is 435 px wide, with the Sound button off the screen. On an emulated phone, the widths are the same, and the words are 11.4 and 10.9 px. A font of 18 px is fine.

### For the owner to decide

1. **A freeze of over a quarter of a second can send a car the wrong way for a player who keeps time.** In First Stitch, the first car is due 3.28 s after the first press. Hold Space from the start until 3.4 s, and it goes left. Do the same while the page is busy from 2.9 to 3.45 s, and it goes right, with no warning, and the run still counts. The train is held back on purpose, so that a freeze can't rush cars past. But README.md said only that presses count "even if the page is busy". Should a long freeze be a free pause?
2. **Next train can lose the par that you were playing at.** After 5-4-3-2-1, which is the only par 3 of its length, it deals par 2 with a notice, and stays at par 2 from then on. And a shuffle that happens to be a named train is followed by the next named one. With 4 cars and par 1, one train in eleven is First Stitch, so Next train gives The Milk Run's seven cars.
3. **A double click on Next train or Shuffle can start the new train.** The second click lands on the yard or the big button. I saw it for Next train at 1280 by 800 and 390 by 800, and for Shuffle at 390 by 800 and 667 by 375.
4. **One damaged score hides the rest for good, with no notice.** With a stored score of 11, the next win starts a new logbook. The old text is kept in storage as `logbook.unread`, but the page never shows its good scores again. The page itself writes no such score.
5. **Dropping a run can't be undone.** Between laps 1 and 2, L drops the finished lap without asking, and R and picking a train drop the whole run. README.md says so.

## 2027-01-08, at c3538b4

A second look, where the first didn't go. Two small bugs. I found none in the rules, the scores or the shuffles. The code hasn't changed since the review above, so its bug and questions stand.

### What I tried

All of it was on the built site, in Chromium. Fingers, dates, keyboard layouts and colors were emulated.

- 30 games of 3 to 10 cars, reading each thread and cross back from both braids, and checking 669 hints against a search of every way to finish the lap. "A par run" always took par, and kept my choices up to the first slip.
- The front wheels, as each car of a long run was due. They were on the switch's line, in a wide window and in a tall one.
- 3,280 shuffles. All 11 trains of 4 cars and par 1 came up, as did all 92 of 5 cars and par 2, and all 23 of 4 cars and Any, about equally often.
- Two fingers in either order, a pen, a cancelled touch, and turning the phone during a hold. Shortcuts behind a dialog, with Caps Lock, and with the focus on a disabled button.
- Scores across a page that Back restores from the browser's cache. The day's train in five time zones, and overnight.
- The layout as the advice changes, in 14 windows, and notices in six. A processor 6 and 20 times slower. Memory over 30 games and 50 shuffles, which levelled off.

### Bugs

1. **A tap on a button is lost if the other thumb presses the switch during it.**
   - Input: on a touch screen of 390 by 664, start First Stitch. Put a finger on Pause, put another on the big button 50 ms later, and lift both, in either order.
   - Right answer: the train pauses, as it does when the same two fingers land in the other order. The buttons are meant to work while the switch is held, and a player's thumb is on and off it all the time.
   - What it did: the train rolled on, with no sign that the tap was dropped, and car 3 went right. Taps on a tile, Hint, Start over, Redo lap and Trains are lost in the same way.
2. **A page that's left open overnight calls yesterday's train "Today's Train".**
   - Input: pick Today's Train at 23:50 on 2027-01-08, and leave the tab. Come back nine hours later, press R, and sort it in par.
   - Right answer: 9-2-7-1-10-8-5-3-6-4 is no longer called Today's Train. README.md gives "one for each day by your own calendar", and that day's is 10-3-2-4-1-8-6-5-9-7.
   - What it did: the scoreboard and the verdict both said "Today's Train". Opening "Trains" then showed Today's Train with no stars, and the verdict behind it changed to "A Special".

### For the owner to decide

1. **Should a notice let a press through to the yard?** With 8 cars and par 4, Shuffle's notice lies on the yard for five seconds, and the first car is due after 3.28. Start at once and hold the yard where the notice is, and the car goes right, where it otherwise goes left. At 568 by 320, the notice hides the scoreboard and about a third of the yard. It also stays past its five seconds while the mouse rests on it.
2. **Should the notice for a refused "Copy a link" go when its train does?** It stays until it's closed. After Next train it lies on the new yard, and still says "The link is" with the old train's link. Each try adds another.
3. **Should P, R, L and H work on a keyboard without Latin letters?** With a Russian layout, those four keys do nothing.
4. **Should the braid suit a light high-contrast theme?** With forced colors, the page turns white but the braid's words keep their pale colors, so "Lap 1" can hardly be seen.
5. **Is the scoreboard large enough on a phone held sideways?** "Lap", "Par" and "Speed" are 3.2 px at 568 by 320, and 4.8 px at 667 by 375. The 11 px rule covers only the braid.
