# Reviews

## 2027-01-08, of ce8752d

### What was tried

All but the last of these used the built site, in Chromium 156.

- About 10,000 random steps, runs, undos, redos, restarts, hints and reloads, in 193 sessions on designed and random painted streets. The count of steps, the offer of a run, wins and escapes always agreed with a separate model of the rules.
- 52 random painted streets. Hints won each one, and no par disagreed with brute force, where that finished.
- Pressing twice, holding Enter, typing shortcuts in fields and dialogs, and the run on six sizes of screen.
- Back, two tabs, full storage, odd and damaged addresses, and replacing the draft and undoing that.
- The dances of 150 random painted streets that end in a run, by the project's own measure. Nobody collided.

### Bugs, worst first

**1. The browser's Back brings up a street's old steps, and the next step erases the later ones.**

- Input, all in one tab: open `?street=8`, and step right twice. Put a friend's `?painted=…` address in the address bar, and go from there to street 8 by the barber's board. Step down, up, up, up, down, up, up and down, which makes 10 steps. Press Back twice. Or, more briefly, put the site's bare address in the address bar, take the same eight steps, and press Back once.
- Right answer: street 8 at 10 steps. README.md says "However the player returns, it's as they left it", and its exception is only for two tabs.
- What it did: it showed 2 steps, with nothing to redo and no warning. After one step down and a reload it stood at 3, and the other steps were gone for good. A reload before that step still gave 10.
- The browser had kept the first page, and didn't load it again at Back. The draft and the best scores came through the same trip unharmed.

**2. A trial says that a win is kept when it isn't, if another tab has changed the draft and won it.** This is minor.

- Input: copy street 2 into the workshop. In "Try it", step up, right, up, down, up and left. In a second tab, copy street 1 into the workshop, and press "Find a way home". In the first, step down, which wins.
- Right answer: "That wins, but the draft has since been changed in another tab.", as it says when the changed draft hasn't been won.
- What it did: it said "That wins in 7 steps. The shorter way, of 5, is kept.", under the name "One Good Turn". That's the other street's win, and this one can't be won in under 6. With F for the last step it said the same, and undoing the copy in the second tab brought "Twice Round" back with no win.

### For the owner to decide

README.md names each of these, so they aren't counted as bugs. Each was seen on the page.

- **A hint can send the player back from a win at par.** On street 31, step left three times, and ask for a hint. It says "No way home was found from here.", with "Go back 1 step". "Let them run" is on offer, and wins in 6 with the star. Should a hint name the run there?
- **The trail can lead home with no run on offer.** On street 2, step up, right, up and down. The dots go past the door to the elders, through the Zangbeto, and F does nothing. That keeps the ticket's rule, but it's the very picture that the ticket opens with. The model finds such a position on at least 18 of the 36 designed streets.
- **The forecast can be wrong for the run that's on offer.** In the "Alcove" street of `commands.tests`, the page says "Next, the thief is turned back. Try letting him run." At F he runs straight on. Here the only step would block him, which is the reverse of the case that README.md gives.
- **Par leaves runs out, so a star can take no steps at all.** In "Best Left Alone" of `helpers.tests`, with a house behind the thief, the par is 9. F alone wins in 4, and says "You beat par by 5 steps!" On street 2688, whose par is 16, undoing part of a run wins in 15.
- **No run is offered where no Zangbeto has room,** even if the thief would go straight home. Wall the Zangbeto in, and give the thief a straight road over his doorstep to the elders. The workshop says "This street can't be won.", and "Try it" says "Undo, and try another way." at 0 steps.
- **One press and a reload lose the draft.** "Blank yard" replaces a won draft without asking, and after a reload there's nothing to undo.
- **One step in a stale tab erases another tab's steps.** Open street 8 in two tabs, take 10 steps in one, and then one in the other. Only that one step is kept, and nobody is told.

## 2027-01-08, a second review, of fbd42b2

The code is as it was for the review above, so its two bugs stand. This one looked where that didn't.

### What was tried

All of it used the built site, in Chromium 156.

- 143 random seeded streets, with about 3,500 steps and undos. The drawn Zangbeto, thieves, signs and doors, and the words of each preview, always agreed with a separate model. So did the 43 pars that brute force could finish. Each street opened in under a second.
- About 3,400 random clicks, keys, reloads and moves through the history, in two tabs, across the workshop, trials and dialogs. Nothing crashed, and the tabs showed the same draft whenever both had it open.
- "Find a way home" on 40 crowded drafts of 9 by 9, with two thieves and up to 34 signs. The slowest took 0.7 seconds.
- Storage that's blocked outright, and storage that fills and is then freed, in one tab and in two.
- The barber's board with 299 streets solved, odd numbers in "Any street", and the last street.
- Double clicks and taps on buttons that change the screen, on nine sizes of screen. Leaving the tab and coming back, dark mode, forced colors, a screen 320 wide, and the widest name.

### Bugs, worst first

**1. After a look at another tab, the thief's next step is shown wrong, and the warning of his escape is gone.**

- Input: on street 5, click or tap the "Step left" marker twice, and move the mouse off the street. It says "Next, the thief runs up and escapes." Switch to another browser tab, and come back.
- Right answer: the same warning, since nothing has changed and no marker is pointed at. SPEC.md says that "the thief's next step is always shown". README.md says that his arrow shows it as things stand, and that a step that would change it carries the new arrow.
- What it did: it said "Next, the thief runs right.", with a white arrow to the right, and still did three seconds later. That's what only a third step left would bring about. No marker had a focus ring, nothing warned of an escape, and the markers for down and right carried no arrow. At the down key, or a tap on "Step down", he ran up and escaped.

**2. Once street 9999 is solved, the site's bare address keeps opening it.** This is minor.

- Input: solve street 1. On the barber's board, whose field offers "Any street, from 1 to 9999", go to 9999, and solve it by hints. Open the site's bare address.
- Right answer: an unsolved street, here street 2. README.md says that if the last street played stands solved, "it opens the first unsolved street from the one that was last solved", and "Next street" does go round from 9999 to 1.
- What it did: it opened street 9999, solved. After "Next street", the bare address opened 9999 again.

**3. With forced colors, as in Windows' contrast themes, the workshop's Width and Height are blank.** This is minor, and was seen with Chromium's emulation of them, both light and dark.

- Input: with forced colors on, at 1280 by 800, open `?street=36&workshop=paint`, press "Copy Before Dawn", and click a square.
- Right answer: Width reads 9 and Height 7, and the chosen square and brush are marked, as they are in ordinary colors.
- What it did: both fields showed an arrow and no number. Neither the square nor the brush was marked, so only the captions said which they were.

**4. With no room to step, partway through a run, a hint says "No way home was found from here."** This is minor.

- Input: paint this street, which is written as `sketch.stet` explains. Press "Find a way home", share it and open it. Press F, undo three times, and press H.

      :: ## ## ## ## ##
      ## .. ^. ## .. ##
      ## .. ## .. .. ##
      ## ## Z+ b1 1< EE
      ## ## ## B# ## ##

- Right answer: no such sentence. README.md says of a hint's two reasons, "It says neither after an escape, or with no room to step."
- What it did: with no marker on the street, it said that, beside "Go back 1 step" and "Let him run".

### For the owner to decide

README.md allows each of these, so they aren't counted as bugs. Each was seen on the page.

- **After one failed save, a tab can go on losing scores when there's room again.** Fill the storage, and solve street 1. Free it, solve street 2 in a second tab, and then street 3 in the first. Street 3's steps are saved but its score isn't, and after a reload the board calls it "begun". The notice that changes couldn't be saved does stay up. Without the second tab's win, both scores are saved.
- **"Share" goes ahead while the name is refused.** Copy street 1, find a way home, and type "Rue du Marché" over the name. The field objects, but "Share" works, and its dialog names no street. The friend gets "One Good Turn".
