# Who Is Chasing Whom

A game in a web page. Every dog in the park runs at another, so the pack forms trains, loops and spirals. Owners come to the gates for their dogs, and you get each one there by changing who is chasing whom. There are three outings, which are dealt by chance, and eight puzzles. At the end you keep a drawing of every curve that they ran.

It's written in Stet, whose pages are experimental, and it has only been tried in Chromium. It needs a window of at least 320 by 568, either way up.

    stet run --watch    # serves it at http://127.0.0.1:8080, with Node 22.15 or later
    stet test           # the page's tests need Chromium
    stet prove
    stet release        # writes the site to site/dist

## How to play

A dog whose owner has come ignores a new throw of the ball or a new whistle, so lure a dog that it's following. If it was already after the ball or at heel, it keeps on while its owner waits.

- **Ball (1).** Drag from a dog to any spot. It runs there, and its followers swing in behind.
- **Squeaky toy (2).** Drag from one dog to another, and the first chases the second.
- **Whistle (3).** Pick a dog, and it follows you round the path for ten seconds.

Time slows while you aim, and you can make moves while the game is paused. The "Paused" badge on the lawn is a button that resumes. Two clicks do as well as a drag, and the lists beside the park work by the keyboard. With a dog picked for the ball, the arrow keys aim and T throws.

In an outing, a line under the park suggests a move, and warns you if a train may stop short of its owner. If a dog in the train, running straight at its own speed, couldn't reach its owner's half circle before the ball is used up, the line advises a fresh throw, or the toy if no dog ahead of it will fetch. The ball's time includes its flight and the leader's run to it.

A dog that's said to be on the way can still fail to get home. It follows its train and not a straight line, it slows as it closes up, and a heap or a crowd can hold it back, so the advice to throw again may come late. A dog ahead of it may go home and snap the train, and a shorter train uses the ball up sooner. If a dog is very far from a ball that's caught at once, one fresh throw may not be enough, and the line goes on asking for another.

In an outing, owners tip for a short wait, a clean coat, and each dog ahead of theirs in your train. A loop winds in to a muddy heap, which bursts and winds in again. Nobody loses: an outing ends when every dog is home, and the browser keeps your best tips. You can go back to the results and the drawing until you start another. An address such as `/?park=7` deals the same dogs each time.

While you aim the ball, the line counts and the lawn lights the dogs that would follow if you threw now. That allows for the dog that would lose the ball and pick again, though its arrow and its row still show it after the ball. If the picked dog's owner comes meanwhile, the line says that it won't fetch, and no follower is lit.

Three rules keep a stray click from spending a use:

- A click within half a second and 12 pixels of the one before makes no move, on the lawn or in the lists. The one before may have been anywhere on the page, as on the "Paused" badge. The second can still pick a dog or call an aim off, and a key or a drag isn't a click.
- A press that slides less than 12 pixels is a click, on any screen.
- A click that would pick the dog that's already picked calls the aim off. To throw the ball that near to it, drag or use the keys.

## Taking back a move

"Take back" (U) takes back your last move. In an outing it does so however long ago the move was made. In a puzzle a move is final once the park has run since it, so only one that was made during this pause can be taken back.

- The dog goes back to what it was chasing. If that was a dog that has gone home since, it picks the highest favorite that it can see, as when any target leaves.
- A dog from which the move took the ball or the whistle has it again, with the ball where it was and as much time left as it had. That's no new throw, so it holds even if its owner has come.
- The toy, which is only a picture, is shown as it was before a toss that's taken back.
- In a puzzle the use comes back, and the move doesn't count against par.
- Nothing else is wound back: not the dogs' places, the clock, the owners, the tips or the drawing. A paused game stays paused, and any aim is called off.
- It goes back one move only, and a move that was refused or called off isn't the last move.
- There's no move to take back at the start, just after taking one back, during "Show me", once a puzzle's move is final, once the move's own dog has gone home, or when the game is over. Then nothing changes, not even an aim, and the line under the park says why.
- A move that's taken back at once, while paused, leaves the game to play out just as if it had never been made.
- Taking back changes the targets of no dogs but those that the move changed.

## Puzzles

There are eight, easiest first, and all are open. Each fixes its dogs, their places and favorites, its bushes, its owners' order and gates, how many may wait at once, a ration of each tool, and a par. Nothing is dealt by chance. It opens paused, with its first owners waiting, and the line under the park gives its hint.

- **Owners** come in order, as soon as there's room and their gate is free, however near their dog is. One holds back rather than leave two or more dogs with none that will fetch. Nobody passes an owner who can't come yet.
- **The ration.** A move spends one use of its tool, and one that's refused or called off spends none. No tool is ever used more often than its ration allows, and every move that the park has run on counts against par. If you try a tool whose ration is none, the line says that this puzzle has none.
- **The end.** With every dog home, a puzzle earns three stars within par, two for one move more, and else one. There are no tips, and the browser keeps each puzzle's best stars. Once every tool is spent, 30 seconds of the park's time with no move and no dog going home end it unsolved. Either way you get the drawing.
- **"Try again"** is always at hand. **"Show me"** plays a solution from the start, at par, takes no moves from you, and earns nothing.
- Every puzzle can be solved at par, even with each move up to half a second late. Doing nothing solves none, and obeying the outings' advice solves only the first.

## The next pick

Point at a dog, focus its row or pick it, and the page shows whom it would choose if its target left now, and which higher favorites a bush hides. A line under the park says so, and on the lawn the pick is framed and the hidden ones are crossed out. That's the pick that the dog would really make. A dog that's after its owner or its tail has none. In a puzzle, a dog that would see nobody is shown to pick its owner if they'd come as its target goes home, since it then runs straight to them.

No name on the lawn covers another or an arrowhead. The name of a dog that's pointed at, picked, or named in the advice or a hint always shows, on a thread if it has to stand off. In a crowd, the others may be left out. A thrown ball never hides an owner's face or yours, and an owner at the foot of the screen stands back so that the ball shows too. On a small phone, a shout may cover its owner's face.

## The rules that it keeps

These rules are proved, apart from the gaps that are named. The proofs are about the code that starts a game, plays one step, makes a move or takes one back, works out a next pick or what a throw would do, paints and plays a sound. They say nothing of a call that panics.

### The chase

- **An outing starts with all of its dogs loose.** Each is dealt a list of all the others, and the lists never change.
- **Each loose dog has exactly one target.** That's never a dog that has gone home, or an owner who hasn't come.
- **A dog never gives up on a target that's still there,** unless you make a move or take one back, or the target is only its tail. So a dog keeps the ball, or stays at heel, when its owner comes.
- **When its target leaves, a dog picks the highest favorite that it can see,** from where the dogs stand at that moment. It picks the same way at the start, when the ball or the whistle is used up or taken from it, and when taking back would put it on a dog that has gone home.
- **A dog's next pick follows that same rule,** and the dogs that are called hidden are exactly the higher favorites that would still be there but are out of sight. In a puzzle it may name the dog's owner in place of its tail, and when it does so is only tested.
- **An owner leaves only with their own dog,** and a dog only with its own owner, from within reach of that owner's gate. A waiting owner always takes their dog if it's within reach at the end of a step. Each dog that leaves is recorded once, with that gate, for the score and the results.

### Moves

- **A move changes one dog's target,** and that of any dog from which it takes the ball or the whistle. Only one dog at a time is after the ball, and only one is at heel.
- **The targets that are foretold for a throw are exactly those that the dogs have once it's made,** wherever the ball lands. Tracing the followers through those targets, and counting and lighting them, are only tested.
- **A move is refused only if its tool has no use left, the dog won't take it, or a solution is being shown,** and then nothing changes. A dog whose owner has come won't take the ball or the whistle.
- **While two or more dogs are loose, there's one that will fetch,** and the toy can set any other on it. In a puzzle, you may have no ball or toy left to do it with.
- **Only the last move can be taken back, and only once.** That's refused exactly when there's no such move, it's a puzzle's and the park has run since, its dog has gone home, a solution is being shown or the game is over, and then nothing changes.
- **A move that's taken back at once leaves no trace.** Any move can be, and the game is then as it was, except that the move before can't be taken back. That it plays on just as it would have is tested.
- **Taking back changes the targets of no dogs but those that the move changed,** however much later it is. A fresh throw or whistle for the same dog counts as a change. Each of those dogs that's still loose goes back to what it was chasing, unless that has gone home.
- **Taking back winds back only the tools that the move disturbed:** the one that it used, and a ball or a whistle that it drew a dog away from. No dog moves, comes or goes, and the clock, the owners, the tips and the drawing stay as they are.

### In a puzzle

- **No tool is ever used more often than its ration allows.** A move spends one use of its own tool, and only taking it back before the park runs, which leaves no trace of it, returns that use. That each tool gets its own ration, and that you can spend all of it, are only tested.
- **Every move that the park has run on stays in the count of moves for good.** That the stars go by that count is only tested.
- **A tool is called spent only when you've used it up,** and never because the puzzle has none. The words in the line are only tested.
- **Owners come in order, to their own gates, and only when there's room.** That's proved of the function that lets them in. That they come in no other way, and as soon as they can, is only tested.
- **You earn stars exactly when you've brought every dog home,** so "Show me" earns none. How many you earn is only tested.

### What you see and hear

- **There's one arrow for each loose dog, and it runs from that dog to its true target:** another dog, the ball, you, its owner's gate or its own tail. Each frame paints all of those arrows, and no others.
- **The drawing leaves out no curve.** Each step extends a running dog's curve to where it is, give or take one point's spacing. No step loses a point, even when the dog goes home, and every curve is painted. When the pen lifts for a heap is only tested.
- **No two names are given overlapping places.** The proof takes it on trust that each name's size, and whether two places overlap, are worked out rightly.
- **No sound is played until the browser is reported to allow it.**

### What's only tested

- That the page uses the proved code as it should: on the game that's being played, for the dog that you picked, and with each frame cut into steps and nothing changed between them. The compiler checks that the page has no other way to call the code that changes a target, brings an owner, sends a dog home or paints an arrow. But the page's code could still overwrite the park.
- Whether a bush is between two spots, where the gates are, how far an owner can reach, where the ball is in its flight, and where you are on the path.
- How the dogs run, how long the ball and the whistle last, the heaps, the mud, when an outing's owners come, the tips, and when a puzzle ends unsolved.
- That every puzzle is solved at par with its moves up to half a second late: with each mix of moves that are on time and half a second late, and with generated delays and frame rates. A lucky heap can beat par, so it isn't always the fewest moves.
- That ten minutes of doing nothing brings no dog home in any puzzle, and that two minutes of obeying the advice, at four speeds, solves only the first.
- That following the advice brings every dog home, after generated mistakes.
- That a dog that's said to be on the way gets home, when an outing's first move is a throw to its first owner.
- That a dog that joins a train late is said to be coming only if a straight run would get it there while the ball lasts.
- The strokes on the canvas. Tests read pixels to check each of the five kinds of arrow, and every dog's curves in the drawing, both after one has gone home and at the end of an outing.
- That the names that are asked for find room, clear of the arrowheads, and that no shout covers a sign.
- That the ball keeps clear of the owners' faces and passes behind yours. The ball that marks your aim goes over everything, but never reaches an owner's face.
- That a double click never spends two uses, and the three rules for stray clicks, with drawn gestures on three screens.
- The rest of the page: its gestures, keys, lists, results, saved bests and layout on phones, how it shows a next pick, which sounds it asks for, and that taking back keeps a pause and calls off an aim.

No test checks how it sounds, how the page learns that the browser allows sound, or the pixels of the saved PNG.

## Where the brief was silent

- A dog's list has all the other dogs, then its owner, and last its own tail, so it always has a target. It leaves its tail as soon as it sees something better.
- "Visible" means that no bush is between the two dogs. It only matters when a dog is picking. A waiting owner can always be seen, and dogs run straight through bushes.
- A dog inside a bush can be seen, except from beyond the bush's middle. So two dogs nose to nose across the middle can't see each other.
- Dogs in a crowd shoulder each other aside, and a heap flings them out along paths that aren't drawn. Neither changes a target.
- A dog that's after the ball or at heel keeps on when its owner comes, even if that costs a tip.
- A drawing that hasn't been saved is dropped, without asking, by a reload or by starting another game, as "Show me" does.
- A toss of the toy that changes no target is still a move.
- A throw that's made while paused has no mark where it will land.
- The last owner doesn't come until the other dogs are home, or there'd be no dog left to lure.
- A game pauses itself after 90 seconds of the park's time without a move, which takes longer while you aim.

## The code

In site/src, rules/ has no vars or views, and pack.stet there is the place to start. rules/moves.stet has what's remembered of a move to take it back. The puzzles are in rules/puzzles.stet, each with the solution that "Show me" plays and the tests replay. The claims behind the proved rules are on `Session` and `Pack`, and on `use_lure`, `throw_is_as_foretold`, `Layout.admit_owners`, `arrange_names`, `paint_scene`, `paint_poster` and `sound.play`. paint/ draws on canvases. game.stet and aim.stet hold the state of play, clicks.stet notices double clicks, and most of the other files are views.

It uses Stet's look, icons, dialogs, shortcuts and toasts, and its data table for the results. A refused move is explained in the line of advice and not in a toast, which would cover the park or its buttons during play. The list of dogs isn't a data table, since each row is one button and has to stay where it is. Nor is the list of owners to come, which is a line of words for each. There are no tooltips, because the buttons have their words on them wherever there's room. The next pick isn't a tooltip or a hover card, since those belong to an element and a dog on the canvas isn't one. The first screen has no tabs, so that the puzzles show beside the outings.
