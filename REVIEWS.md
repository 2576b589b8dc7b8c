# Reviews

## 2027-01-08, at 8b52d4c

There's one small bug, in an outing's advice. I found none in the chase, the ration, taking back or the saved bests.

### The bug: a dog is said to be "on the way" when the ball will be gone before it gets there

**Input.** Play Early morning at `/?park=7`, and use the lists.

1. Pause as soon as Cleo comes for Pepper. Whistle for Mochi, throw the ball for Biscuit to Bell Gate, and resume.
2. Pause when Cleo's wait shows "6 s" ("5 s" does too). With the toy, set Pepper on Biscuit.
3. Read the line under the park, and resume.

**The right answer** is a warning, or advice to throw again, since Pepper is on the far side of the lawn and the ball is nearly used up. README.md says that the line "warns you if a train may stop short of its owner", and it said that a dog that's on the way gets home to an outing's first owner.

**What it did.** The line said "Pepper is on the way to Cleo at Bell Gate." The ball was gone 1.4 seconds later, and the line then asked for another throw. After 40 seconds Pepper still wasn't home.

### For the owner to decide

- **Should a dog's going home make the last move final?** README.md asks this, and I saw it in the page. In "Two pairs", set Pepper on Noodle. Throw for Biscuit to Oak, Ivy and Pond Gates, and press U as each dog goes home. It ends "4 of 4 home in 1 move", with three stars and all three balls left. So the ration and par don't limit a player who knows this.
- **Should a second click, or a shaky tap, spend a use?** Each of these did. "Take back" returns it, but the move before is then final.
  - In "Two pairs", click Biscuit's head twice, 21 units from her middle. That throws the ball at her feet, while two clicks on her middle call the aim off.
  - At 320 by 640, a tap on Biscuit that slides 8 pixels throws the ball.
  - With a dog picked, a double click on the "Paused" badge resumes, and throws the ball to that corner.
  - In "To heel", a double click on Scout with the whistle spends both whistles, and only one can be taken back.
- **May a shout hide its owner's face?** At 320 by 568, "Closing time" opens with "Tank!" over Kofi's head, and at 320 by 640 over the top of it. The ticket only asked to keep faces clear of the ball.

### What I tried

- **The built page in Chromium,** by mouse, keys and touch, at sizes from 320 by 568 and 568 by 320 up to 1280 by 800: taking back twice, keys after the focused button had gone, two fingers, Escape through the sheets, the longest lines of advice, and "Show me" in all eight puzzles.
- **Two whole evening rushes** on the smallest screens. Each dog that the advice named had its name in every frame that I checked, some 13,000. The tips added up, the PNG was saved, and the lower score didn't replace the best.
- **Saved stars:** two tabs, "Try again" before the results open, a record cut short, and full storage.
- **The rules, from tests that aren't committed.** In 440 games of random moves and take-backs nothing panicked, and the advice finished every outing. Each of 8,690 comparisons of a game with a twin that had taken a move back at once came out the same. "Show me" solved its puzzle in 800 runs with uneven frames. Doing nothing, at five frame rates, brought no dog home, and the advice, at 60 speeds, solved only the first puzzle.
- **"On the way" after a single throw.** It held in some 4,500 throws near a first owner. In 4 of 9,000 throws as advised, the ball was gone just before the dog arrived, but it still got home. Lunch hour at `/?park=49`, with the throw made at once, is one.
- **The claims.** In a copy, I planted six slips together, and `stet prove` passed: a tool refused one use early, the toy's and the whistle's rations swapped, an owner's reach ten times as long, a puzzle's owner let in out of turn, the drawing wiped between two steps, and names that may half overlap. I didn't run the tests on them. README.md now names those gaps.

## 2027-01-08, at 3467302

This review looked where the one above didn't. There are two small bugs, both in the line under the park, and I saw both in Chromium. The bug above still stands, since no code has changed.

### Bug 1: "No dog will follow" is said of a throw that the whole pack follows

**Input.** Play Early morning at `/?park=7`, and use the lists.

1. Pause as soon as Cleo comes for Pepper, and throw the ball for Mochi to Bell Gate.
2. Still paused, pick Noodle for the ball, and read the line.
3. Throw to Bell Gate.

**The right answer** at step 2 is "5 dogs will follow, including Pepper." The line says what the throw will do, and a player chooses a leader by it. README.md says that a dog picks again when the ball is taken from it, and Mochi picks Noodle.

**What it did.** It said "Where should Noodle run? No dog will follow.", and lit no follower on the lawn. After the throw, with no time gone by, all five dogs were behind Noodle, and the line said that Pepper was on the way.

The ticket's case 2 shows it too: "No dog will follow", and then Biscuit follows Noodle. In a test, the count was wrong for 3,161 of 5,952 random throws that took the ball from another dog.

### Bug 2: a puzzle that has no toy says that "Try again" will bring it back

**Input.** Open "Hide and seek", take the squeaky toy, and click Luna. "To heel" and "Three rings" do the same, with Scout and Ziggy.

**The right answer** is that this puzzle has no toy, since its ration is none.

**What it did.** It said "You have no squeaky toy left. Try again to get your tools back." After "Try again" the toy still shows "0 left". A player who obeys that late in the puzzle loses the attempt for nothing.

### For the owner to decide

- **Should "Show me" drop an unsaved drawing without asking?** README.md says that starting another game does. Solve "Two pairs" and press "Show me" in the results, two buttons from "Save the drawing". Your own drawing is gone, with no way back.
- **Should a toss that changes nothing spend the toy?** At the opening of "Two pairs", set Pepper on Mochi, whom she already chases. No target changes, but the only toy is spent and a move is counted, unless you take it back.
- **Should a throw that's made while paused show where it will land?** The ball stays on the keeper and the dog's arrow points there. Nothing on the lawn marks the spot until you resume, and every puzzle opens paused.
- **Should the game work at 400% zoom?** In a window of 320 by 256, which is 1280 by 1024 at that zoom, a puzzle's park is 18 pixels tall. At 427 by 240 it's 140 pixels wide.

### What I tried, and found nothing in

- **Addresses and settings:** 13 values of `?park=`, among them negative, huge and malformed ones, storage that's denied, high contrast, dark mode, and turning a phone with the menu open.
- **Input:** the order of Tab, a shortcut with Shift, in capitals and on a Russian layout, a drag that ends outside the park, and a double click on "Another outing" at four sizes.
- **The end of a game:** opening the drawing just before the results, and leaving the results and coming back. The saved PNG was the canvas byte for byte, and each of six tips was what the help says.
- **Sound:** tones are started once you've clicked, and none while muted. I couldn't listen.
- **A 30-minute evening rush.** Frames were no slower at the end, the page held about 40 MB, and its drawing of 166 heaps took two seconds.
- **The rules, from tests that aren't committed.**
  - All 4,000 runs of the puzzles' solutions earned three stars, with late moves, slow motion before each, and 30 to 360 frames a second.
  - Of 1,687 next picks, read one step before the target went home, 1,685 came true. In the other two, a hidden favorite came into sight in that step.
  - In 90 outings left alone for ten minutes, the opening loop never went 12 seconds without a new heap.
  - In 600 outings played by the advice, "on the way" was said 6,001 times, and gave way to advice for another move 10 times with the dog still loose. In the five that I looked at the ball had run out, as in the review above.
