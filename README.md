# Who Is Chasing Whom

This is a game in a web page. Every dog in the park runs at another, so the pack forms trains, loops and spirals. Owners come to the gates for their dogs, and you get each dog there by changing who is chasing whom. There are three outings, which are dealt by chance, and eight puzzles, which are the same every time. At the end you keep a drawing of every curve that the dogs ran.

## Running it

The game is written in Stet. Start it with the first of these commands, and open the address in a browser.

    stet run --watch    # serves it at http://127.0.0.1:8080, with Node 22.15 or later
    stet test           # runs the tests, of which the page's need Chromium
    stet prove          # proves the claims
    stet release        # writes the site to site/dist

## How to play

Your job is to bring every dog to its owner's gate. Each dog's arrow shows what it's chasing. When you send one dog somewhere new, its followers swing in behind it, so the usual way to get a dog home is to lure one that it's following. You have three tools.

- **The ball (1)** sends a dog to a spot, where it stays for a chew. Drag from the dog to the spot.
- **The squeaky toy (2)** sets one dog on another. Drag from the first dog to the second.
- **The whistle (3)** has a dog follow you round the path for ten seconds. Click the dog.

Two clicks do as well as a drag, on the lawn or in the lists beside it, and the lists work by the keyboard too. With a dog picked for the ball, the arrow keys aim and T throws. Time slows while you aim, and you can make moves while the game is paused. P pauses and resumes, U takes back a move, and "Help" lists the other keys. The line under the park tells you what to try next.

### A first game

1. Choose the puzzle "Two pairs". It opens paused, with Cleo waiting for Pepper at Oak Gate and Dev for Mochi at Ivy Gate. Those two dogs are chasing each other, and so are Noodle and Biscuit.
2. Click "Squeaky toy". In the list of dogs, click Pepper and then Noodle. Pepper's arrow swings round to Noodle.
3. Click "Ball", and then Biscuit. The line says "Where should Biscuit run? 3 dogs will follow, including Pepper and Mochi."
4. Click "Cleo wants Pepper" to throw the ball to her gate, and then click "Resume". The train runs there, and Pepper goes home.
5. Click Biscuit and then "Dev wants Mochi", and wait for Mochi to go home.
6. Click Biscuit and then "Ben wants Noodle". Noodle goes home, Ada comes for Biscuit, and Biscuit runs to her once the ball is used up.

The results say "Two pairs is solved ★★★" and "4 of 4 home in 4 moves. Par is 4." For a first outing, try "Early morning", and do as the line advises.

## The rules

Each topic gives the rules that are proved, and then those that are only tested.

### The chase

A dog's list of favorites has all the other dogs, then its owner, and last its own tail. These rules are proved:

- An outing starts with all of its dogs loose, each with a list of all the others. No dog's list ever changes.
- Each loose dog has exactly one target. That's never a dog that has gone home, or an owner who hasn't come.
- A dog keeps a target that's still there, unless you make a move or take one back. So it keeps the ball, or stays at heel, when its owner comes. The exception is its tail, which it leaves as soon as it sees something better.
- When its target leaves, a dog picks the highest favorite that it can see from where it stands. It picks in the same way at the start, and when the ball or the whistle is used up or taken from it.
- An owner leaves only with their own dog, and a dog only with its own owner. A waiting owner takes their dog exactly when it's within reach of their gate at the end of a step. Each dog that leaves is recorded once, with that gate.
- While two or more dogs are loose, one of them will fetch, and the toy can set any other on it, though in a puzzle you may have no ball or toy left. So the last owner doesn't come until the other dogs are home.

These are only tested:

- A dog can see another if no bush is between them, and it can always see its waiting owner. A dog inside a bush can be seen, except from beyond the bush's middle. Sight only matters to a dog that's picking, and dogs run straight through bushes.
- An owner's reach is the half circle at their gate.
- A loop winds in to a muddy heap, which bursts and winds in again. Dogs in a crowd shoulder each other aside.

### Moves

These rules are proved:

- A move changes one dog's target, and that of any dog from which it takes the ball or the whistle. Only one dog at a time is after the ball, and only one is at heel.
- A move is refused only if its tool has no use left, the dog won't take it, or a solution is being shown, and then nothing changes. A dog whose owner has come won't take a new throw or whistle.
- Any other move counts, even a toss of the toy that changes no target.

An aim that's called off isn't a move, and three rules keep a stray click from making one. These are only tested, with generated gestures on three screens:

- A press that slides less than 12 pixels is a click.
- A click within half a second and 12 pixels of the one before makes no move, though it can pick a dog or call an aim off. The one before may have been anywhere on the page. A key or a drag isn't a click.
- A click that would pick the dog that's already picked calls the aim off. To throw the ball that near to the dog, drag or use the keys.

### Taking back

These rules are proved:

- Only your last move can be taken back, and only once. In an outing that may be any time later, but a puzzle's move is final once the park has run since it. Taking back is also refused once the move's dog has gone home, during "Show me", and when the game is over. A refusal changes nothing.
- Each loose dog that the move changed goes back to what it was chasing, or picks again if that has gone home. A fresh throw or whistle for the same dog counts as a change. A dog gets the ball or the whistle back even if its owner has come, and no other dog's target changes.
- The tool that the move used is put back as it was, with as much time left as it had, and so is a ball or a whistle that it drew a dog away from. The move comes off the count, and its use comes back. The dogs' places, the clock, the owners, the tips and the drawing aren't wound back.
- Any move can be taken back at once. The game is then as it was, except that the move before can't be taken back.

These are only tested:

- After a move that's taken back at once, the game plays out just as if it had never been made.
- Taking back calls off any aim, and leaves a paused game paused. If it's refused, the aim goes on and the line says why.

### Outings

These rules are only tested:

- The dogs and their owners are dealt by chance, and an address such as `/?park=7` deals the same ones each time.
- Nobody loses, and an outing ends when every dog is home. Owners tip for a short wait, a clean coat, and each dog ahead of theirs in your train. The browser keeps your best tips.
- The line suggests a move, and warns you if a train may stop short of its owner. Following its advice brings every dog home, even after generated mistakes.
- A dog is said to be coming only if a straight run at its own speed would reach its owner while the ball lasts, counting the ball's flight and the leader's run to it. Otherwise the line advises a fresh throw, or the toy if no dog ahead will fetch.

### Puzzles

The puzzles are listed easiest first, and all are open. Each fixes its dogs, their places and favorites, its bushes, its owners' order and gates, how many may wait at once, a ration of each tool, and a par. These rules are proved:

- A move spends one use of its own tool, and no tool is used more often than its ration allows. Every move that the park has run on stays in the count for good.
- A tool is called spent only when you've used it up, and never because the puzzle has none.
- Owners come in order, to their own gates, and only when there's room. That's proved of the function that lets them in.
- You earn stars exactly when you've brought every dog home yourself, so "Show me" earns none.

These are only tested:

- A puzzle opens paused, with its first owners waiting and its hint in the line. The other owners come in no other way than in their turn. Each comes as soon as there's room, their gate is free and a dog would be left to fetch, however near their own dog is.
- Each tool gets its own ration, and you can spend all of it. If that's none, the line says that the puzzle has none.
- You earn three stars within par, two for one move more, and otherwise one. There are no tips, and the browser keeps your best stars.
- Once every tool is spent, 30 seconds of the park's time with no move and no dog going home end the puzzle unsolved.
- "Try again" is always at hand, and "Show me" plays a solution from the start, at par.
- Every puzzle can be solved at par, even with each move up to half a second late. Ten minutes of doing nothing brings no dog home, and two minutes of obeying the outings' advice solves only the first puzzle.

### Looking ahead

Point at a dog, focus its row or pick it, and the page shows its next pick: whom it would choose if its target left now. While you aim the ball, the page shows which dogs would follow if you threw now. These rules are proved:

- The next pick follows the same rule as a real one, and the dogs that are called hidden are exactly the higher favorites that would still be there but are out of sight. A dog that's after its owner or its tail has none. In a puzzle, a dog's owner may be named in place of its tail.
- The targets that are foretold for a throw are exactly those that the dogs have once it's made, wherever the ball lands.

These are only tested:

- A puzzle names the owner when they'd come just as the dog's target goes home, since the dog then runs straight to them.
- A line under the park gives the next pick in words. On the lawn it's framed, and the hidden dogs are crossed out.
- A throw's followers are traced through the foretold targets, counted in the line and lit on the lawn. So they allow for a dog that would lose the ball, though its arrow and its row still show it after the ball. If the picked dog's owner comes meanwhile, the line says that it won't fetch, and no follower is lit.

### What you see and hear

These rules are proved:

- There's one arrow for each loose dog, and it runs from that dog to its true target. Each frame paints all of those arrows, and no others.
- The drawing leaves out no curve. Each step extends a running dog's curve to where it is, give or take one point's spacing. No step loses a point, and every curve is painted.
- No two names are given overlapping places. The proof takes it on trust that each name's size, and whether two places overlap, are worked out rightly.
- No sound is played until the browser is reported to allow it.

These are only tested:

- The pen lifts for a heap, so the paths along which it flings its dogs aren't drawn.
- A dog that's pointed at, picked or named in the line always has its name, on a thread if it has to stand off. In a crowd, the others may be left out. No name covers an arrowhead, and no shout covers a sign.
- The ball never hides an owner's face, and a thrown one passes behind yours. An owner at the foot of the screen stands back so that the ball shows too.
- Every game ends with its results and its drawing, and you can go back to them until you start another.
- A game pauses itself after 90 seconds of the park's time without a move. The "Paused" badge is a button that resumes.

## Where the proofs stop

The proofs are about the code that starts a game, plays one step, makes a move or takes one back, looks ahead, paints and plays a sound. They say nothing of a call that panics, and they leave these things to the tests:

- No proof says that the page uses the proved code as it should: on the game that's being played, for the dog that you picked, and with each frame cut into steps and nothing changed between them. The compiler checks that the page has no other way to call the code that changes a target, brings an owner, sends a dog home or paints an arrow. But the page's code could still overwrite the park.
- No proof says where the gates are, where the ball is in its flight, where you are on the path, how the dogs run, how muddy they get, or how long the ball and the whistle last.
- No proof covers the strokes on the canvas. Tests read pixels to check each of the five kinds of arrow, and every dog's curves in the drawing.
- No proof covers the page's words, gestures, keys, lists, results, saved bests and layout on phones, or which sounds it asks for.

No test checks how the game sounds, how the page learns that the browser allows sound, or the pixels of the saved PNG.

## Known limits

- Stet's pages are experimental, and the game has only been tried in Chromium. It needs a window of at least 320 by 568, either way up. On a small phone, a shout may cover its owner's face.
- A dog that's said to be on the way is tested to get home only when an outing's first move is a throw to its first owner. Later it can fail to, since it follows its train and not a straight line, it slows as it closes up, and a heap or a crowd can hold it back. A dog ahead may also go home and snap the train, and a shorter train uses the ball up sooner. So the advice to throw again may come late, and a dog that's very far off may need several throws.
- A lucky heap can beat par, so par isn't always the fewest moves.
- A throw that's made while paused has no mark where it will land. Close to the picked dog the aiming mark still shows, though a click there calls the aim off.
- A reload, or starting another game as "Show me" does, drops an unsaved drawing without asking.

## The code

The code and its tests are in site/src. rules/ has no vars or views, and is the place to start.

| Where | What's there |
|-|-|
| rules/pack.stet | Who is chasing whom, and the brief's rules about it |
| rules/park.stet, tools.stet and moves.stet | The pack on the lawn, the three tools, and what's remembered of a move to take it back |
| rules/session.stet | One game. Its parts in rules/session/ have making moves, taking back, time, the owners, and two proofs that compare several calls |
| rules/arrivals.stet | When the owners come, by chance or in turn |
| rules/forecasts.stet and advice.stet | The next pick, what a throw would do, and an outing's advice |
| rules/puzzles.stet | The puzzles, each with the solution that "Show me" plays and the tests replay |
| paint/ | What's drawn on the canvases. attention.stet says which dogs stand out |
| game.stet and aim.stet | The game that's being played, and the move that's being made. `click` in aim.stet decides what a click does |
| clicks.stet | Whether a press is a click, a second click or a drag |
| words.stet | The sentences of the line under the park |

Most of the other files are views. The tests share the helpers in rules/samples.tests, player.tests and two_pairs.tests, and first_game.tests plays the first game above.

The claims behind the proved rules are on `Session` and `Pack`, at the top of app.stet, and on `use_lure`, `next_pick`, `slip_leaves_no_trace`, `throw_is_as_foretold`, `Layout.admit_owners`, `arrange_names`, `paint_scene`, `paint_poster` and `sound.play`. A spec function, or a test's own working of an answer, may look like the code that it checks. Keep the two apart, or one slip would change both.

The page uses Stet's look, icons, dialogs, shortcuts and toasts, and its data table for the results. A refused move is explained in the line and not in a toast, which would cover the park or its buttons during play. The list of dogs isn't a data table, since each row is one button and has to stay where it is. Nor is the list of owners to come, which is a line of words for each. There are no tooltips, because the buttons have their words on them wherever there's room. The next pick isn't a tooltip or a hover card, since those belong to an element and a dog on the canvas isn't one. The first screen has no tabs, so that the puzzles show beside the outings.
