# Every Sign Points Home

A puzzle for the browser. It's night in Porto-Novo, and a thief runs wherever the shop signs point. You choose the steps of the Zangbeto, whose wind swings the painted hands, until he has dropped each stolen thing at its own door and stands before the elders.

There are 36 designed streets, which bring in opposing spins, shared poles, the lagoon and a second thief. Streets 37 to 9999 grow from their numbers. Each solved street replays as a dance, and paints a haircut on the barber's board. Players can also paint streets of their own, and send them to friends.

It's HTML and SVG, written in Stet, and even the lettering is drawn stroke by stroke. **Stet's pages are experimental,** and this one has been tried only in Chromium.

    stet run --watch                  # serves it on port 8080
    stet prove --thorough             # proves the claims
    stet test --thorough --scripts    # runs the tests, some in Chromium by Python, and makes every street
    stet release                      # writes the site to site/dist

## Playing

Press a marker beside the Zangbeto to step there, or use the arrow keys. Press the other Zangbeto, or X, to lead it. Z undoes, Y redoes, R restarts, H gives a hint and F lets the thief run the rest of the way. Every street is open from the start, and has an address such as `?street=21`. Best scores and each street's steps are kept in the browser, within the limits below. Sound is off until you turn it on.

Each turn goes like this.

1. One Zangbeto steps one square. There's no passing. It can cross water, but can't step under a sign, onto anyone, onto the elders' mat or into a way out.
2. Each sign on the four squares beside its new one makes a quarter turn, the way that it spins. So does any sign on the same pole.
3. Each thief runs one square: the way that a sign above him points, or else straight on. If a building, a tree, water or a Zangbeto is in his way, he spends the turn turning back. The elders turn him back too, until his sack is empty. Two thieves can share a square.

### Letting him run

- "Let him run", or "Let them run" where there are two thieves, is offered only where every thief would reach the elders with an empty sack if the Zangbeto stood still, and allowed steps can leave each of them to that way, turn for turn. Otherwise it isn't shown, and F does nothing. A screen reader is told when it appears, and the street doesn't shift.
- The search for those steps gives up, and makes no offer, after 1,000 positions. It prefers steps that leave the signs ahead of a thief alone, and keep the Zangbeto near where they stood.
- It takes those steps at once, and the street is solved, scored and saved from that moment. They're then drawn at the pace of a step, and swing signs and sound like any others, and the dance follows. With reduced motion they go a square at a time.
- Each counts as a step, and is undone, redone and kept like one. The run replaces any steps that could have been redone. Partway through one that's been undone, the player can step by hand, or let him run again if that's offered there. It may not be, as when a step has swung a sign that later ones would have brought round again.
- It works in painted streets and in "Try it", where it's a win like any other, and can be shared.
- The dotted trail doesn't look for steps, so it can lead home where no run is offered. None is offered where no Zangbeto has room to step, even if the thief would go straight home.
- A save, a draft or an address from when the Zangbeto stood still for a run gets today's run in place of the passes at its end. If none of that length is offered there, or it passes earlier, its steps are refused. The save then opens at its start, the draft loses only its win, and the address can't be opened. Best scores stay, even one that's under par.

These always hold:

- In every turn, however it's taken, exactly one Zangbeto steps one square. So no run beats the search's par.
- The thief's next step, as shown, is true of any run that's offered. A preview shows what its own step would bring about.
- Whenever it's pressed, the street ends solved.
- It adds exactly as many steps as the last thief needs to get home.
- Where it's offered, a hint never sends the player back.
- Nothing runs until the player asks.

### Coming back to a street

- Each street keeps its own steps in the browser, including those that Redo would bring back. However the player returns, it's as they left it, and Undo, Redo and Restart work as if they had never gone.
- Back and Forward never lose steps that the browser has saved, even where the browser has kept an earlier page. Merely switching tabs moves nothing. "Try it" saves no steps, so going back to the workshop ends a trial.
- It opens at once, with no gliding, sound or hint. The Zangbeto that took the last step leads, or the first one at the street's start.
- An escape opens as an escape. A solved street opens with its finished ribbons, and dances the player's route at "Dance again". Opening a street never changes a score. If its score has been lost, redoing the winning step records it again.
- An address that names no street opens the one in which the player last took a step, unless it stands solved. Undo, Redo and Restart don't count as steps for this. Otherwise it opens the first unsolved street from the one that was last solved. That doesn't go round, so if all from there to 9999 are solved, it opens 9999.
- The barber's board marks as "begun" each street that has never been solved and stands past its start, and tells a screen reader too. It lists a seeded street that's begun, however far ahead that is.
- Two tabs on different streets don't lose each other's steps. On the same street the later change is kept, and neither tab moves under its player. So one step in a tab that's behind erases the other's steps, and nobody is told. Opening a street isn't a change, and nor is a hint, a change of leader, or a key that does nothing.
- If a street's saved steps can't be read, or the rules refuse any of them, even an undone one, it opens at its start and isn't begun. Other streets and the best scores are unharmed.
- If the browser won't save, play and undo go on, and the player is told. The tab still remembers each street until it's closed or reloaded, or loads another address. After one failed save, and then a win in another tab, this tab can go on losing scores even once there's room. Its notice stays up.

### Painting a street

"Paint a street" opens the player's one draft. Choose a brush, and press a square to paint it. The controls under the draft then point what's there, join a sign to a pole, or pack a thief's sack. The first brush only selects a square. By keys, the arrows move over the squares and Enter paints. T turns a sign or a thief, Shift with an arrow points it, Delete removes, Z undoes and Y redoes.

- The first draft is a blank yard, 5 by 5, called "My Street". "Blank yard" keeps the draft's size. A copy of the street that was being played takes its name, and has to be won afresh. Both replace the draft without asking, even a won one, and after a reload that can't be undone.
- Each side is 5 to 9 squares. Resizing cuts, or adds houses, at the right and bottom.
- A sign, a Zangbeto or a thief replaces any other on its square, and stays if the ground is painted under it. Painting a Zangbeto or a thief that's already in the street moves it. "Remove" takes away what stands on a square, or else leaves road there, or a house on the edge.
- A name has 1 to 24 plain letters, digits, spaces or apostrophes, and isn't all spaces. It's taken at Enter, when the field is left, or after a second's pause. A phone's curly apostrophe is read as a plain one. While the field is refusing a name, "Share" still works, and sends the last one that was taken.
- Every change can be undone and redone, without limit, until a reload. The draft and its win outlast one. An unreadable draft opens blank. Tabs share the draft, and another tab's change can be undone like one's own.

A draft is sound if it meets all of these, and the workshop lists each that's broken. Only a sound draft can be searched or tried.

- It has one elders' mat, and a way out. Ways out are only on the edge, and road and doorsteps never are.
- It has one or two Zangbeto, of different spins. It has the thief in white, and may have the one in blue. Each carries something.
- Each shop appears once at most, with one doorstep, which is beside it, and its thing in exactly one sack. No doorstep or thing lacks its shop.
- There are two poles at most, each joining exactly two signs.
- Signs, Zangbeto and thieves start on road, one to a square.

It can be shared once it's been won.

- "Find a way home" makes one search, with a hint's limits. It gives the par, or says "This street can't be won." only if that's certain, or else "No way home was found."
- "Try it" plays the draft with no hints or score, and saves no steps. The shortest win is kept. One of over 200 steps doesn't count, and the painter is told. Nor does a win count if another tab has changed the draft meanwhile. If that tab has won its draft too, the verdict wrongly speaks of that win as this street's.
- Any change but renaming takes the win away, and undoing that change brings it back. Winning isn't a change, and nor is painting what's already there.

### Painted streets

- "Share" shows an address, `?painted=…`, that holds the whole street in under 2,000 characters. Each address is a street of its own, with hints, the dance, kept steps and a best score. Of two Zangbeto, the one that's first in reading order leads.
- The par is the fewest steps whenever the search can find them. Otherwise it's the painter's best, shown as "painter's par". Matching or beating that earns the star, and a player who beats it is told. The search is made again whenever the address is opened, so that no address can give a false par.
- An address that names no street returns to a painted one as it does to any other. "Next street" leads to the first unsolved numbered street.
- A damaged address says "This street can't be opened.", offers the barber's board, and saves nothing. So does one whose street is unsound, or isn't won by the steps that it holds.
- The board's "Painted streets" lists those that the player has shared or stepped in, with stars and "begun". The one that joined the list last comes first. They don't count in the tally, and two tabs don't lose each other's.
- One can be removed, with its steps and score, after asking. If it's open in that tab, it goes back to its start. If it's open in another, playing on there lists it again.

These always hold:

- No address, however altered, opens a street that's unsound or can't be won.
- A friend gets exactly the street that was painted.
- Painting and painted streets never change a numbered street, its steps or its score.

### Hints, sound and the look

- However a street or a trial is won, the win is saved at once. "All home!", "Everything is home.", the verdict and "Next street" wait until the last thief is drawn before the elders, for a screen reader too. Until then the page says that he runs on, and Undo and Restart work at once.
- A stolen thing is listed as home when its thief is drawn dropping it, and as stolen again as soon as that's undone.
- Beside "Go back", a hint says "This street can't be won from here." only when that's certain. If its search has merely given up, it says "No way home was found from here." It says neither after an escape, or with no room to step.
- A hint's search gives up after 6,000 positions, and looks no more than 60 steps ahead. It's tried from where the player stands, and then from at most the seven positions before that. If it finds nothing where a run is offered, hints give the run's steps, which may not be the fewest.
- Undo, Restart and a hint's "Go back" make no sound. A step and a Redo do.
- A Zangbeto may cover its doorstep and reach into the square above. Signs, thieves and arrows are drawn in front of it.
- The first thief wears white with no blue, and the second plain blue, each like his own arrow. Where there are two, the list of stolen things says which of them carries each one that's still stolen.
- With forced colors, as in Windows' contrast themes, the street and the draft keep their own colors, and the Zangbeto that leads has a frame. Every other choice, and the focus, is marked in the theme's colors.
- Each designed street has a haircut of its own, with its own title. Seeded streets go round the first twelve.

## What's proved

The proofs are about the rules, and hold on any street. They don't cover the page: what it draws and says, which rule a key or a button calls, and when it saves or reads back are only tested. Nor do they show that the game never hangs or crashes.

Of each turn (`promises.stet`):

- A step is accepted exactly when the street hasn't ended, and it leads to road, a doorstep or water with no sign or anyone on it.
- It moves that one Zangbeto, by one square, the way that was asked.
- The signs beside its new square, and those on their poles, make a quarter turn its way. No other sign moves.
- A thief follows the sign above him, and stops only when he's blocked or has reached the elders. He then faces the way that he ran, or back from the way that was blocked.
- A thing leaves a sack when its thief runs onto its own door, and at no other time.
- Each thief has a forecast, which says whether he runs, is turned back or stays with the elders. The one that previews a step is just what he then does, and it warns of an escape exactly when one follows.
- The forecast before a step is chosen comes true after at least one allowed step. Another step may go differently. It's the forecast for the street as it stands, whenever some step bears that out.
- A street is solved exactly when every thief is before the elders with an empty sack, lost exactly when one is in a way out, and under way exactly when there's a step to take.

Of every numbered or shared street (`level.stet`):

- It has a thief, each thief has stolen something, and no Zangbeto starts on a thief or on another Zangbeto.
- It has a solution, of at least one step, that brings each thief to the elders with an empty sack.

Both are checked each time that a street is made. The proof is that the check can't be got round, and refuses no street that meets them.

Of letting him run (`play.stet`, `run.stet`):

- Each step of a run is one that the rules allow. After each, every thief is where he'd be if the Zangbeto stood still, with the same sack.
- It ends with every thief home, adds exactly as many steps as the last of them needs, leaves none to redo, and forgets none that came before.
- In its first turn, each thief goes to the square that the forecast gave, with no step previewed.
- It's taken exactly when it's offered, and otherwise nothing changes.

The search's steps are checked each time, and the proof is that the check passes only such steps, and can't be got round. That a run is found where there is one, and that nothing runs until it's asked for, are only tested. These claims work out a thief's turn with the game's own code, whose rules are proved above.

Of a whole game:

- In every turn, whether it was taken by hand, in a run or from a save, exactly one Zangbeto moves, by one square (`play.stet`).
- A Zangbeto never shares a square with a thief or with another Zangbeto, at the start or after any steps, undos, redos and restarts. Nor does it step onto a thief who has yet to move (`play.stet`).
- A step never forgets a position that led to it, and undo goes back exactly one, all the way to the start. A solved street holds no undone steps for the dance to replay (`play.stet`).
- Hints come from a route that wins, which is checked each time by replaying it. Until the player reaches its end, a hint gives its next move, or goes back to where they left it. The route doesn't change while it's being followed, and where a run is offered, the hint is a step (`hint.stet`).
- A hint, or "Find a way home", finds that a street can't be won only if no steps, however many, would win from there. The search's evidence is checked each time, and the check is proved right (`hint.stet`, `par.stet`, `dead_end.stet`). That they do find a dead end when the search has tried everything is only tested.
- Reading back a street's saved steps gives exactly the game that was saved, with all that can be undone and redone, however long it is (`bookmark.stet`). That they're read back whenever the player returns is only tested.
- Saved steps, however damaged, give only positions that the rules can reach. They're followed in full or not at all, with steps in place of any old passes (`bookmark.stet`). Which passes are refused is only tested.
- Recording a numbered street's score never loses a solved street, makes a best score worse, or makes one up (`progress.stet`). A painted street's best score, and the stars, are only tested.
- Each seeded street that's solved, or found to be begun, is listed for the barber's board (`progress.stet`). Finding the begun ones is only tested.

Of painted streets:

- The workshop's list of faults is empty exactly when the draft is sound (`soundness.stet`). Which sentence names which fault is only tested.
- A name is refused exactly when it's empty, too long, all spaces or not plain (`name.stet`). Which characters count as plain is only tested.
- No address, however altered, opens a street that's unsound or can't be won. Both are checked each time that one is opened, and the proof is that the checks are right and can't be got round (`venue.stet`).
- The address of any draft that's been won opens, with that draft's name, ground and figures, and no others (`venue.stet`, `plan.stet`). Which Zangbeto leads and which thief is drawn in white are only tested.
- A draft that's saved or sent comes back the same, with its win. It takes at most 788 characters, and no other text gives that draft, unless it's an old one that holds a pass (`parcel.stet`). That a damaged address gives no other street isn't proved. It rests on a 32-bit checksum, and is tested by cutting and changing one address at each character.
- A draft holds a win only if it's sound and the win's steps, 200 at most, solve it. A change to any square or to its size takes the win away, renaming doesn't, and a longer win never replaces a shorter (`draft.stet`). That undo brings a win back is only tested.
- Saving or removing a painted street's steps, score or place on the board never touches a numbered street's steps or score (`app.stet`, `journal.stet`, `gallery.stet`). That the page files each step and win under the right street, and a trial's under none, is only tested.

## What's only tested

- **Every street loads, and stays the same.** `test/every_street.stet` makes all 9,999. Each has to be well formed, to make a sound draft when it's copied, and to keep its name, layout and par, since saved scores and shared addresses know it only by its number. If a change alters a fingerprint there, it's the change that has to give way. That script runs as native code, and only a sample of streets is compared with the page's JavaScript.
- **Par is the fewest steps.** The search finds nothing shorter on any designed street, and a seeded or painted street's par is what the search found, unless it's the painter's. It's compared with brute force on small streets. The designed layouts were drawn by hand, and a search helped to choose where the guardians start, how the signs first hang, and a few trees.
- **Nobody collides or jumps in the dance.** Where a square is 100, the guardians' centers stay over 94 apart, which is the width of their raffia, and over 75 from a thief's. That's measured twenty times a turn, on every street's solution, on runs in the designed streets, on random routes of a player's own, and in a crowded yard. A Zangbeto is taller than a square, so its peak can still pass in front of whoever is behind it.
- **The thief's next step is always shown,** while there's a step to take. `game.tests` plays the page with random mixes of steps, runs, undo, redo, restart, hints, previews, reloads and changes of guardian or street. After each, it reads back every arrow, every marker and the words. `arrows.tests` checks that no arrow hides another, however two thieves stand near a marker.
- **A run is offered, seen and heard.** `run.tests` compares the offer with a search of every list of steps, on numbered streets. `commands.tests` has the tickets' cases, and measures that the street stays put on a phone. `dance.tests` reads each square that the thief is drawn on, and `band.tests` the notes. No real screen reader has been tried.
- **Nothing is called home before it's drawn so.** `placard.tests` compares the words with the drawing, frame by frame.
- **Following hints wins,** from a random position on a designed street, and takes the fewest steps from where they begin, whatever was hinted and undone before.
- **Each change reaches the browser's storage, and is read back for the right street.** `journal.tests` tries reloads, 2,000 steps, two tabs, damaged saves and full storage. `test/going_back.py` tries Back and Forward in a real Chromium, which keeps its pages. A step takes two characters of the 5 MB or so that a browser gives a site.
- **Painting and painted streets never change a numbered street.** `workshop.tests` mixes painting, searching, trying, sharing, solving and removing at random, and compares all else that's saved after each. It also paints a street by keys alone, and by touch.
- **The workshop's undo and redo** are compared with a plain list of versions in `easel.tests`, and tried over 1,001 changes on the page.
- **Two tabs keep each other's painted streets.** Each street has keys of its own, and `gallery.tests` plays three at once.
- **Going back and opening a street are silent.** `band.tests` reads which notes are played.
- **The whole street is in sight for its dance,** on six sizes of screen, and the tallest that can be painted on three.
- **With reduced motion,** steps don't glide, the raffia doesn't sway, nothing moves under the pointer, and the dance shows only its finished ribbons until it's asked for. One style rule stops the raffia and the other animations and transitions, and of those only the raffia is measured.
- **With forced colors, each choice and the focus are plain to see.** `test/forced_colors.py` counts the pixels that each kind changes, in a light theme and a dark one, on a wide screen and a phone's. That's Chromium's emulation, and Windows itself hasn't been tried.
- All else that the page draws and does, including the keys, touch and two tabs at once.

The arrow by a thief shows his next step as things stand, unless no step would leave him to it, as when a lone Zangbeto blocks him and has to move. It then shows what he does after one that can be taken. If a step of the chosen Zangbeto would change it, that step's marker carries the new arrow, and it's previewed in full only while the marker is pointed at, or visibly has the keyboard's focus. A look at another tab leaves the words and arrows as they were, which `test/switching_tabs.py` tries in a real Chromium.

That the Zangbeto stay dignified, and are never uncovered or explained, is a matter of the pictures and the words, which no test judges. Nor does any test judge how the notes sound, or whether the thieves or the haircuts can be told apart at a glance. A test only finds that the 36 outlines and titles differ.

## The code, in site/src

| | |
|-|-|
| The rules | `grid`, `street`, `rules`, `forecast`, `promises`, `run`, `level`, `play`, `bookmark`, `progress` |
| The levels | `sketch`, `design`, `streets/`, `seeded/`, `town`, `solver`, `pacing`, `dead_end`, `hint` |
| Painted streets | `plan`, `brush`, `name`, `soundness`, `draft`, `easel`, `par`, `parcel`, `venue` |
| Places and movement | `point`, `arrows`, `motion`, `choreography` |
| The page's state | `game`, `workshop`, `journal`, `gallery`, `drawer`, `dance`, `band` |
| The views | `app`, `board`, `figures`, `footholds`, `omens`, `crier`, `commands`, `placard`, `notice`, `directory`, `help`, `roadblock`, `art/` |
| The workshop's views | `canvas`, `fittings`, `bench`, `trial`, `share` |
| For the tests and the script alone | `survey` |

Of Stet's own parts, it uses the look, icons, dialog and shortcuts, and in the workshop tooltips and extra/undo. It leaves these:

- **extra/undo, in play,** since the dance and the hints read the whole history, and undo has a claim of its own.
- **extra/data_table and tabs,** since the list of streets is one board of portraits, with nothing to sort or hide. The draft is a picture, so the table's grid doesn't suit it, and list_keys moves along only one axis.
- **toasts, and tooltips in play,** since the forecast has to stay on the screen, and work without a pointer.
- **extra/zoomable,** since every street fits the screen.
