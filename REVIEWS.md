# Reviews

## 2027-01-08, of ce8752d

### What was tried

All but the last of these used the built site, in Chromium 156.

- About 10,000 random steps, runs, undos, redos, restarts, hints and reloads, in 193 sessions on designed and random painted streets. The count of steps, the offer of a run, wins and escapes always agreed with a separate model of the rules.
- 52 random painted streets. Hints won each one, and no par disagreed with brute force, where that finished.
- Pressing twice, holding Enter, typing shortcuts in fields and dialogs, and the run on six sizes of screen.
- Back, two tabs, full storage, odd and damaged addresses, and replacing the draft and undoing that.
- The dances of 150 random painted streets that end in a run, by the project's own measure. Nobody collided.

### Bugs, worst first

**1. The browser's Back brings up a street's old steps, and the next step erases the later ones.**

- Input, all in one tab: open `?street=8`, and step right twice. Put a friend's `?painted=…` address in the address bar, and go from there to street 8 by the barber's board. Step down, up, up, up, down, up, up and down, which makes 10 steps. Press Back twice. Or, more briefly, put the site's bare address in the address bar, take the same eight steps, and press Back once.
- Right answer: street 8 at 10 steps. README.md says "However the player returns, it's as they left it", and its exception is only for two tabs.
- What it did: it showed 2 steps, with nothing to redo and no warning. After one step down and a reload it stood at 3, and the other steps were gone for good. A reload before that step still gave 10.
- The browser had kept the first page, and didn't load it again at Back. The draft and the best scores came through the same trip unharmed.

**2. A trial says that a win is kept when it isn't, if another tab has changed the draft and won it.** This is minor.

- Input: copy street 2 into the workshop. In "Try it", step up, right, up, down, up and left. In a second tab, copy street 1 into the workshop, and press "Find a way home". In the first, step down, which wins.
- Right answer: "That wins, but the draft has since been changed in another tab.", as it says when the changed draft hasn't been won.
- What it did: it said "That wins in 7 steps. The shorter way, of 5, is kept.", under the name "One Good Turn". That's the other street's win, and this one can't be won in under 6. With F for the last step it said the same, and undoing the copy in the second tab brought "Twice Round" back with no win.

### For the owner to decide

README.md names each of these, so they aren't counted as bugs. Each was seen on the page.

- **A hint can send the player back from a win at par.** On street 31, step left three times, and ask for a hint. It says "No way home was found from here.", with "Go back 1 step". "Let them run" is on offer, and wins in 6 with the star. Should a hint name the run there?
- **The trail can lead home with no run on offer.** On street 2, step up, right, up and down. The dots go past the door to the elders, through the Zangbeto, and F does nothing. That keeps the ticket's rule, but it's the very picture that the ticket opens with. The model finds such a position on at least 18 of the 36 designed streets.
- **The forecast can be wrong for the run that's on offer.** In the "Alcove" street of `commands.tests`, the page says "Next, the thief is turned back. Try letting him run." At F he runs straight on. Here the only step would block him, which is the reverse of the case that README.md gives.
- **Par leaves runs out, so a star can take no steps at all.** In "Best Left Alone" of `helpers.tests`, with a house behind the thief, the par is 9. F alone wins in 4, and says "You beat par by 5 steps!" On street 2688, whose par is 16, undoing part of a run wins in 15.
- **No run is offered where no Zangbeto has room,** even if the thief would go straight home. Wall the Zangbeto in, and give the thief a straight road over his doorstep to the elders. The workshop says "This street can't be won.", and "Try it" says "Undo, and try another way." at 0 steps.
- **One press and a reload lose the draft.** "Blank yard" replaces a won draft without asking, and after a reload there's nothing to undo.
- **One step in a stale tab erases another tab's steps.** Open street 8 in two tabs, take 10 steps in one, and then one in the other. Only that one step is kept, and nobody is told.
