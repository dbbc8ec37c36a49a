# Every Sign Points Home

Every Sign Points Home is a puzzle game for the browser. It's night in Porto-Novo, and a thief runs wherever the shop signs point. You choose the steps of the Zangbeto, the raffia guardians of the night, whose wind swings the signs. You win a street when he has dropped each stolen thing at its own door and stands before the elders.

It's for anyone who likes to think a puzzle through, by keyboard, mouse or touch. There's no clock, and every step can be undone. The game has 36 designed streets and then seeded ones up to 9999, and you can paint your own and send it to a friend.

## Win your first street

The game is written in Stet. With `stet` and node installed, run this in the project's folder:

    stet run --watch

Then open <http://127.0.0.1:8080/?street=1>. This is a map of what you'll see:

    ## ## ## ## ## ## ##      Z+  the Zangbeto, which spins clockwise
    ## ** Z+ .. .. .. ##      1>  the thief, heading right
    :: .. 1> .. .. >. ::      >.  a sign that points right, at a way out (::)
    ## ## ** .. .. b1 B#      b1  the doorstep of the barber (B#), whom he has robbed
    ## ## ## ## ## EE ##      EE  the elders. The rest is road, houses (##) and trees (**).

Left alone, he would run under the sign and escape. Press the right arrow three times, and then F.

| Press | What happens | The line under the street then says |
|-|-|-|
| → | The Zangbeto and the thief both go right. | Next, the thief runs right. |
| → | They both go on. | Next, the thief runs right. |
| → | The Zangbeto's wind swings the sign to point down, and he runs under it. | Next, the thief runs down. |
| F | The last two steps are taken for you. He drops the clippers, and reaches the elders. | Everything is home. The elders will take it from here. |

The page shows "All home!" and "5 steps · par 5", and replays the street as a dance. Par is the fewest steps that win, and matching it earns a star.

## What's proved, and what's only tested

Stet's prover shows that the rules hold on any street. Each turn follows the rules below, a Zangbeto never strikes anyone, and a previewed step comes true. No numbered or shared street opens unless it has a solution, undo goes all the way back, and saved steps and shared streets are read back as they were written.

The page itself is only tested. That covers what it draws, says and sounds, which rule a key calls, and when it saves. It's also only tested that par is the fewest steps, and that all 9,999 streets load. Nothing proves that the game never hangs or crashes. [The proofs](#the-proofs-in-detail) and [the tests](#the-tests-in-detail) are listed after the rules and their [known limits](#known-limits).

    stet prove --thorough             # proves the claims
    stet test --thorough --scripts    # runs the tests, which need Chromium and python3
    stet release                      # writes the site to site/dist

## The rules

### A turn

Press a marker beside the Zangbeto to step there, or use the arrow keys. Where there are two, press the other Zangbeto, or X, to lead it. Z undoes, Y redoes and R restarts.

1. Exactly one Zangbeto steps one square, so there's no passing. It can cross water, but can't step under a sign, onto anyone, onto the elders' mat or into a way out.
2. Each sign on the four squares beside its new one makes a quarter turn, the way that it spins. So does any sign on the same pole.
3. Each thief runs one square, the way that a sign above him points, or else straight on. If a building, a tree, water or a Zangbeto is in his way, he spends the turn turning back. The elders turn him back too, until his sack is empty. Two thieves can share a square.

A thief drops a stolen thing when he runs onto its own shop's doorstep. The street is solved when every thief is before the elders, and lost when one reaches a way out.

### The thief's next step

While there's a step to take, an arrow by each thief and the line under the street show what he does next, as things stand. If no step would leave him to that, as when a lone Zangbeto blocks him and has to move, they show what he does after one that can be taken. A dotted trail shows where he'd go if the Zangbeto stood still.

If a step of the leading Zangbeto would change what he does, its marker carries the new arrow. A step is previewed in full only while its marker is pointed at, or visibly has the keyboard's focus.

### Letting him run

"Let him run", or "Let them run", takes the rest of the steps for you. Its key is F, and nothing runs until you ask.

- It's offered only where every thief would reach the elders with an empty sack if the Zangbeto stood still, and allowed steps can leave each of them to that way, turn for turn. Otherwise it isn't shown, and F does nothing. A screen reader is told when it appears, and the street doesn't shift.
- It always solves the street, in exactly as many steps as the last thief needs, and starts as the arrows show with no preview. It prefers steps that leave the signs ahead of a thief alone, and keep the Zangbeto near where they stood.
- Its steps are all taken at once, and replace any that could have been redone. They're then drawn at the pace of a step, and swing signs, sound, count, and are undone, redone and kept like any others. So no run beats the search's par.
- Partway through a run that you've undone, you can step by hand, or let him run again if that's offered.
- It works in painted streets and in "Try it" too, where it's a win like any other.

### Hints

H, or "Hint", marks the next step of a route that wins, or offers to go back to where you left one. Where a run is offered, it never sends you back.

Beside "Go back", it says "This street can't be won from here." only when that's certain. If its search has merely given up, it says "No way home was found from here." It says neither after an escape, or with no room to step.

### Winning

However a street or a trial is won, the win is saved at once. "All home!", "Everything is home.", the verdict, "Next street" and the dance wait until the last thief is drawn before the elders, for a screen reader too. Until then the page says that he runs on, and Undo and Restart work at once. Likewise, a stolen thing is listed as home when its thief is drawn dropping it, but as stolen again as soon as that's undone.

### The barber's board

"Streets" opens the barber's board. Every street is open from the start, and has an address such as `?street=21`. The designed ones bring in opposing spins, shared poles, the lagoon and a second thief, and the seeded ones grow from their numbers.

- Solving a street paints its haircut there. Each designed street has a haircut and a title of its own, and seeded streets go round the first twelve.
- A street that has never been solved, and stands past its start, is marked "begun", for a screen reader too. A seeded street that's solved or begun is listed, however far ahead it is.
- "Painted streets" lists those that you've shared or stepped in, with the one that joined last at the top. They have stars and "begun" too, but don't count in the tally.
- A painted street can be removed, with its steps and score, after a question. If it's open in that tab, it goes back to its start. If it's open in another, playing on there lists it again.

### Coming back to a street

The browser keeps each street's best score and its steps, including those that Redo would bring back. However you return, even by Back or Forward to a page that the browser has kept, the street is as you left it, and Undo, Redo and Restart work as if you had never gone.

- It opens at once, with no gliding, sound or hint. The Zangbeto that took the last step leads, or the first one at the street's start.
- An escape opens as an escape. A solved street opens with its finished ribbons, and dances your route at "Dance again".
- Opening a street never changes a score. If its score has been lost, redoing the winning step records it again.
- An address that names no street opens the one that you last took a step in, numbered or painted, unless it stands solved. Undo, Redo and Restart don't count as steps for this. Otherwise it opens the first unsolved street from the one that was last solved.
- Merely switching tabs changes nothing that's shown. Two tabs don't lose each other's steps in different streets, or each other's painted streets. On the same street the later change is kept, and neither tab moves under its player. Opening a street isn't a change, and nor is a hint, a change of leader, or a key that does nothing.
- If a street's saved steps can't be read, or the rules refuse any of them, even an undone one, it opens at its start and isn't begun. Other streets and the best scores are unharmed.
- If the browser won't save, play and undo go on, and you're told. The tab still remembers each street until it's closed or reloaded, or loads another address.
- An old save, draft or address may end in passes, which are turns when no Zangbeto stepped. It gets a run in their place. If none of that length is offered there, or it passes earlier, its steps are refused: the save opens at its start, the draft loses only its win, and the address can't be opened.

### Painting a street

"Paint a street" opens your one draft in the workshop. Choose a brush, and press a square to paint it. The first brush only selects a square. The controls under the draft then point what's there, join a sign to a pole, or pack a thief's sack. By keys, the arrows move over the squares and Enter paints. T turns a sign or a thief, Shift with an arrow points it, Delete removes, Z undoes and Y redoes.

- The first draft is a blank yard, 5 by 5, called "My Street". "Blank yard" keeps the draft's size. A copy of the street that you were playing takes its name, and has to be won afresh.
- Each side is 5 to 9 squares. Resizing cuts, or adds houses, at the right and bottom.
- A sign, a Zangbeto or a thief replaces any other on its square, and stays if the ground is painted under it. Painting a Zangbeto or a thief that's already in the street moves it. "Remove" takes away what stands on a square, or else leaves road there, or a house on the edge.
- A name has 1 to 24 plain letters, digits, spaces or apostrophes, and isn't all spaces. It's taken at Enter, when the field is left, or after a second's pause. A phone's curly apostrophe is read as a plain one.
- Every change can be undone and redone, without limit, until a reload. The draft and its win outlast one, and an unreadable draft opens blank. Tabs share the draft, and another tab's change can be undone like your own.

A draft is sound if it meets all of these, and the workshop lists each that's broken.

- It has one elders' mat, and a way out. Ways out are only on the edge, and road and doorsteps never are.
- It has one or two Zangbeto, of different spins. It has the thief in white, and may have the one in blue. Each carries something.
- Each shop appears once at most, with one doorstep, which is beside it, and its thing in exactly one sack. No doorstep or thing lacks its shop.
- There are two poles at most, each joining exactly two signs.
- Signs, Zangbeto and thieves start on road, one to a square.

Only a sound draft can be searched or tried, and it can be shared once it's been won in either way.

- "Find a way home" makes one search. It gives the par, or says "This street can't be won." only if that's certain, or else "No way home was found."
- "Try it" plays the draft with no hints or score, and saves no steps. The shortest win is kept. One of over 200 steps doesn't count, and you're told. Nor does a win count if another tab has changed the draft meanwhile.
- Any change but renaming takes the win away, and undoing that change brings it back. Winning isn't a change, and nor is painting what's already there.

### Sharing a street

"Share" shows an address, `?painted=…`, that holds the whole street in under 2,000 characters. A friend who opens it gets exactly the street that was painted. Each address is a street of its own, with hints, the dance, kept steps and a best score. Painting and painted streets never change a numbered street, its steps or its score.

- Of two Zangbeto, the one that's first in reading order leads. "Next street" goes to the first unsolved numbered street.
- The search is made again whenever the address is opened, so that no address can give a false par. The par is the fewest steps if the search finds them. Otherwise it's the painter's best, shown as "painter's par". Matching or beating that earns the star, and a player who beats it is told.
- An address that's damaged, or whose street is unsound or isn't won by the steps that it holds, says "This street can't be opened." It offers the barber's board, and saves nothing.

### Sound and the look

- Sound is off until you turn it on. A step and a Redo sound, and Undo, Restart and a hint's "Go back" don't.
- A Zangbeto may cover its doorstep and reach into the square above. Signs, thieves and arrows are drawn in front of it, and no arrow hides another.
- The first thief wears white with no blue, and the second plain blue, each like his own arrow. Where there are two, the list of stolen things says which of them carries each one that's still stolen.
- The whole street is in sight for its dance, and nobody collides or jumps in it.
- With reduced motion, steps don't glide, a run goes a square at a time, the raffia doesn't sway, and nothing moves under the pointer. The dance shows only its finished ribbons until you ask for it.
- With forced colors, as in Windows' contrast themes, the street and the draft keep their own colors, and the Zangbeto that leads has a frame. Every other choice, and the focus, is marked in the theme's colors.

## Known limits

**Stet's pages are experimental,** and this one has been tried only in Chromium. No real screen reader has been tried, and forced colors only in Chromium's emulation, not in Windows.

In play:

- While a marker is previewed, the words and arrows are about that step, so a run that's on offer may go differently.
- The search for a run gives up, and makes no offer, after 1,000 positions. The dotted trail doesn't look for steps, so it can lead home where no run is offered. None is offered where no Zangbeto has room to step, even if the thief would go straight home.
- Partway through a run that's been undone, it may not be offered again, as when a step has swung a sign that later ones would have brought round.
- The search for a hint, for "Find a way home" or for a painted street's par gives up after 6,000 positions, and looks no more than 60 steps ahead. A hint tries it from where you stand, and then from at most the seven positions before that. If it finds nothing where a run is offered, hints give the run's steps, which may not be the fewest.
- A Zangbeto is taller than a square, so in the dance its peak can pass in front of whoever is behind it.

In what's saved:

- A browser gives a site 5 MB or so, of which a step takes two characters.
- One step in a tab that's behind erases another tab's steps in that street, and nobody is told.
- After one failed save, and then a win in another tab, the first tab can go on losing scores even once there's room. Its notice stays up.
- An address that names no street doesn't go round to street 1. If all are solved from the last solved one to 9999, it opens 9999.
- Best scores that were won with passes stay, even one that's under par. So a painted street that only passing wins keeps its star, but can't be opened.

In the workshop:

- "Blank yard" and a copy replace the draft without asking, even a won one, and after a reload that can't be undone.
- Going back to the workshop ends a trial, even by the browser's Back.
- If another tab changes the draft during a trial, and wins it too, the trial's verdict wrongly speaks of that win as this street's.
- While the field is refusing a name, "Share" still works, and sends the last one that was taken.

## The proofs in detail

Of play (`promises.stet`, `play.stet`):

- A step is accepted exactly when the rules allow it, and then does just what [a turn](#a-turn) says, whether it's taken by hand, in a run or from a save. A street is solved or lost exactly when they say so, and under way exactly when there's a step to take.
- A Zangbeto never shares a square with anyone, or steps onto a thief who has yet to move.
- A preview is just what each thief then does, and warns of an escape exactly when one follows. With no preview, the forecast comes true after at least one allowed step, and is for the street as it stands whenever a step bears that out.
- Undo goes back exactly one step, all the way to the start. A solved street holds no undone steps for the dance to replay.

The searches aren't proved. Their answers are checked on every call, and the proof is that each check is right and can't be got round:

- Every numbered or shared street has a thief, something in each sack, no Zangbeto on anyone, and a solution of at least one step. None that meets these is refused (`level.stet`).
- A run keeps each thief to his way, starts as forecast, and brings all home in exactly the steps that the last needs. It's taken exactly when it's offered, and forgets no earlier step (`run.stet`, `play.stet`). These claims work out a thief's turn with the game's own code. That a run is found where there is one, and waits to be asked for, is only tested.
- A hint follows a route that wins, and that doesn't change while it's being followed. Where a run is offered, the hint is a step (`hint.stet`).
- A street is found to be unwinnable only if no steps, however many, would win it (`solver.stet`, `dead_end.stet`). That a dead end is found when the search has tried everything is only tested.

Of what's saved:

- Replaying a street's saved steps gives exactly the game that was saved, with all that can be undone and redone. Opening the save gives that game too, if it returns (`bookmark.stet`). That it does, and is opened whenever the player comes back, is only tested.
- Saved steps, however damaged, give only positions that the rules can reach. They're followed in full or not at all, with steps in place of any old passes (`bookmark.stet`). Which passes are refused is only tested.
- Recording a numbered street's score never loses a solved street, makes a best score worse, or makes one up. The board lists each seeded street that's solved, or found to be begun (`progress.stet`). Finding those, the stars and a painted street's score are only tested.
- Saving or removing a painted street never touches a numbered street's steps or score (`app.stet`, `storage_keys.stet`). That the page files each step and win under the right street, and a trial's under none, is only tested.

Of painted streets:

- The list of faults is empty exactly when the draft is sound, and a name is refused exactly when it breaks its rule (`soundness.stet`, `name.stet`). The faults' sentences, and which characters count as plain, are only tested.
- A draft holds a win only if it's sound and at most 200 steps solve it. Any change but renaming takes the win away, and a longer win never replaces a shorter (`draft.stet`). That undo brings it back is only tested.
- A draft that's saved or sent comes back the same, in at most 788 characters. A check on every call refuses any other text for it, except an old one with a pass (`parcel.stet`). That a damaged address gives no other street rests on a 32-bit checksum, and is only tested.
- No address, however altered, gets past the checks that its street is sound and can be won. A won draft's address opens with just that draft's name, ground and figures (`venue.stet`, `plan.stet`). Which Zangbeto leads, and which thief is in white, are only tested.

## The tests in detail

Every other rule is only tested, mostly in the `.tests` file beside its code. These tests go furthest.

- `test/every_street.stet` makes all 9,999 streets. Each has to be well formed, dance cleanly, make a sound draft, and keep its name, layout and par. Saved scores know a street only by its number, so a change that alters a fingerprint there has to give way. It runs as native code, and only a sample of streets is compared with the page's JavaScript.
- The search finds nothing shorter than par on any designed street. It's compared with brute force on small streets, as the offer of a run is on numbered ones. Following hints on a designed street wins in the fewest steps from where they begin.
- `game.tests` plays the page at random beside a plain model, and reads back every arrow, marker and word of the forecast. `workshop.tests` paints, tries and shares at random, and compares all else that's saved.
- `choreography.tests` measures the dance twenty times a turn. Where a square is 100, the Zangbeto's centers stay over 94 apart, and over 75 from a thief's.
- The Python scripts in `test/` drive a real Chromium, to try Back and Forward, switching tabs and forced colors.

Of the style sheets' animations that reduced motion stops, only the raffia's is measured. No test judges how the notes sound, whether the thieves or the haircuts can be told apart at a glance, or that the Zangbeto stay dignified and are never uncovered or explained.

## The code, in site/src

The page is HTML and SVG, and even its lettering is drawn stroke by stroke. To follow a step through it, start at `game`, which takes the turn, and tells `drawing` and `setting` what has changed.

| | |
|-|-|
| The rules | `grid`, `street`, `rules`, `promises`, `forecast`, `course`, `run`, `level`, `play` |
| The searches | `solver`, `dead_end`, `pacing`, `hint`, `par` |
| The streets | `sketch`, `design`, `streets/`, `seeded/`, `town`, `venue` |
| Painted streets | `plan`, `brush`, `name`, `soundness`, `draft`, `easel` |
| The forms that are saved | `bookmark`, `progress`, `parcel`, `move_codes`, `old_passes` |
| The browser's storage | `storage_keys`, `drawer`, `journal`, `gallery`, `ledger` |
| Places and movement | `point`, `arrows`, `motion`, `choreography` |
| The page's state | `navigation`, `game`, `setting`, `change`, `preview`, `drawing`, `dance`, `band`, `workshop` |
| The views | `app`, `board`, `figures`, `footholds`, `omens`, `crier`, `commands`, `run_offer`, `placard`, `notice`, `directory`, `help`, `roadblock`, `art/` |
| The workshop's views | `canvas`, `fittings`, `bench`, `trial`, `share` |
| For the tests and the script alone | `survey`, `testing/` |

Of Stet's own parts, it uses the look, icons, dialog and shortcuts, and in the workshop tooltips and extra/undo. It leaves these:

- **extra/undo, in play,** since the dance and the hints read the whole history, and undo has a claim of its own.
- **extra/data_table and tabs,** since the list of streets is one board of portraits, with nothing to sort or hide. The draft is a picture, so the table's grid doesn't suit it, and list_keys moves along only one axis.
- **toasts, and tooltips in play,** since the forecast has to stay on the screen, and work without a pointer.
- **extra/zoomable,** since every street fits the screen.
