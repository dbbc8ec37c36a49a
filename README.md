# Every Sign Points Home

A puzzle for the browser. It's night in Porto-Novo, and a thief runs wherever the shop signs point. You choose the steps of the Zangbeto, whose wind swings the painted hands, until he has dropped each stolen thing at its own door and stands before the elders.

There are 36 designed streets, which bring in opposing spins, shared poles, the lagoon and a second thief. Streets 37 to 9999 grow from their numbers. Each solved street replays as a dance, and paints a haircut on the barber's board.

It's HTML and SVG, written in Stet, and even the lettering is drawn stroke by stroke. **Stet's pages are experimental,** and this one has been tried only in Chromium.

    stet run --watch                  # serves it on port 8080
    stet prove --thorough             # proves the claims
    stet test --thorough --scripts    # runs the tests, a few of them in Chromium
    stet release                      # writes the site to site/dist

## Playing

Press a marker beside the Zangbeto to step there, or use the arrow keys. Press the other Zangbeto, or X, to lead it. Z undoes, Y redoes, R restarts and H gives a hint. Every street is open from the start, and has an address such as `?street=21`. Best scores are kept in the browser, but a street that's half played is not. Sound is off until you turn it on.

Each turn goes like this.

1. One Zangbeto steps one square. There's no passing. It can cross water, but can't step under a sign, onto anyone, onto the elders' mat or into a way out.
2. Each sign on the four squares beside its new one makes a quarter turn, the way that it spins. So does any sign on the same pole.
3. Each thief runs one square: the way that a sign above him points, or else straight on. If a building, a tree, water or a Zangbeto is in his way, he spends the turn turning back. The elders turn him back too, until his sack is empty. Two thieves can share a square.

## What's proved

These hold on any street, for calls that return. The first six are in `promises.stet`.

- A turn moves exactly one guardian, by one square.
- The signs that it passes, and those on their poles, make a quarter turn its way. No other sign moves.
- A guardian never steps onto a thief, and a thief never runs into a guardian.
- A thief follows the sign above him, and stops only when he's blocked or has reached the elders.
- The forecast for a move is what the thieves then do, and it warns of an escape exactly when one follows. Drawing the forecast is only tested.
- A thing leaves a sack when its thief runs onto its own door, and at no other time.
- Every level holds a solution that brings each thief to the elders with an empty sack (`level.stet`). That's so because it's checked, by replaying it, each time that a level is made.
- A step never forgets a position that led to it, and undo goes back exactly one, all the way to the start (`play.stet`).
- The route that hints come from wins, which is also checked by replaying it. A hint is that route's next step, or goes back to a place on it (`hint.stet`).
- Recording a score never loses a solved street or makes a best score worse (`progress.stet`). Saving it is only tested.

## What's only tested

- Which steps a guardian is allowed. The promises above are about the moves that were accepted.
- That each designed street loads, and that the search finds nothing shorter than its par. The search is compared with brute force on small streets. The layouts were drawn by hand, and a search helped to choose where the guardians start, how the signs first hang, and a few trees.
- That the generator finishes, and gives a well-formed street. The tests try a sample of seeds. All of them were run once by hand, and passed.
- That following hints from a random position ends in a win.
- All that the page draws and does, including the arrows, the dance, the keys, touch and two tabs at once. In the dance of each designed street's solution, the guardians keep clear of the thieves.

The arrow by a thief shows his next step as things stand. If a step of the chosen Zangbeto would change it, that step's marker carries the new arrow, and pointing at the marker previews it in full.

That the Zangbeto stay dignified, and are never uncovered or explained, is a matter of the pictures and the words, which no test judges. Nor does any test listen to the sound.

## The code, in site/src

| | |
|-|-|
| The rules | `grid`, `street`, `rules`, `forecast`, `promises`, `level`, `play`, `progress` |
| The levels | `sketch`, `design`, `streets/`, `seeded/`, `town`, `solver`, `hint` |
| Movement | `point`, `motion`, `choreography` |
| The page's state | `game`, `dance`, `band` |
| The views | `app`, `board`, `figures`, `footholds`, `omens`, `crier`, `commands`, `placard`, `notice`, `directory`, `help`, `art/` |

Of Stet's own parts, it uses the look, icons, dialog and shortcuts. It leaves these:

- **extra/undo,** since the dance and the hints read the whole history, and undo has a claim of its own.
- **extra/data_table and tabs,** since the list of streets is one board of portraits, with nothing to sort or hide.
- **toasts and tooltips,** since the forecast has to stay on the screen, and work without a pointer.
- **extra/zoomable,** since every street fits the screen.
