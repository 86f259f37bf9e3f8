# Reviews

## 2027-01-08, at 88f374d

**No bug found.**

### What I tried

All of it was on the built page in Chromium, apart from the rates, which are from simulated games.

- A whole family, from a new game to Tanka's masterpiece, and replays of abandoned, lost and visited nests.
- 864 seasons of random play, 181 of them with a mother's stitch, against a model of my own. It checked strand lengths, skill gains, the record, her choice of leaf, clutches, the tray's best figure, and each close-up's table and gaps. All agreed.
- Double clicks at eight window sizes, and double taps and Enter twice. None dug up a plant, retired a bird or started over.
- Two tabs choosing daughters, a change in one tab during the other's show, and a reload during a show.
- Games played in the versions from before daughters and before visits. Both open with the same nests, ribbons and record.
- Saves that were empty, cut short or edited, and full storage. With 790 nests, the page opens in 2 s and a press takes under half a second.
- Following the advice from each of the 36 ways to fill the pots, 400 games each. Darzi was a master in 95.6% of them, and in 86.5% after the worst start, as README.md says.

### For the owner to decide

1. **In a short window, "Practice" moves another skill's button under the pointer.** At 1366 × 650, in a new game, press piercing's button three times, a second apart, without moving the mouse. The first press scrolls the page by 68 px, so the other two mornings go to tightening. She ends with piercing 13 and tightening 21, and mornings can't be taken back.
2. **Going back to an older page loses data, with no warning.** README.md names this. One press in the version from before daughters turned a family's 39 nests into Darzi's, and one in the version from before visits dropped all seven visits. Returning to today's page doesn't restore them, though the earlier text is kept under `tailorbird.replaced`.
3. **One damaged nest costs the whole game.** README.md names this too. The warning goes at the first press. If the game fills over half of the storage, it can't be set aside either. With 458 nests, one of them edited to have 9 eggs, every later save failed, even after "Start over". The page did say that it couldn't save.
4. **The advice rarely gets the last two birds to a masterpiece, and doesn't say that the tray is why.** README.md promises nothing here. I followed it, kept teak and jasmine planted, gifted each daughter in threading, and allowed each bird 60 seasons. In 100 games, Sui always became a master, Dhaga did in 35, and Tanka in 6.
5. **A masterpiece's report has the clash that the last ticket mended for a near miss.** Tanka's said "It can hold 136 g", which is what the wind left, and below that, "You’ve helped her raise four chicks in a monsoon, in a cradle that holds 160 g."
6. **After a drill, the advice points at the wrong leaf.** Spend the last morning, with teak as her choice. It says "She’s eyeing that teak leaf", while the picture keeps the drill's stitched scrap, which a screen reader calls "a leaf of turmeric". A player who follows the advice sees this in every season that has a drill.

## 2027-01-08, a second review, at d45e1c1

**One small bug, in the report on a lost nest.** It doesn't affect what's saved.

### The bug: the report can blame the fiber for a nest that the leaf lost

**Input.** Play two seasons of a new game, with one drill in each skill and the tray as it comes. It depends on luck, so this makes the games. Run it with `stet eval site/src/story/review.stet`. To see one on the page, save its `json.encode(game)` under `tailorbird`, and watch Summer, year 1 again.

    var game = Game(); seed = each(1963, 55); for _ in 0..2 { for skill in Skill.all { game.practice(skill, seed) }; game.build_nest(seed) }; diagnosis(game.sampler[1])

- With seed 1963, the first gust snaps stitch 4, and the nest is still safe. The second tears stitch 2 out of the leaf, which opens the 37 mm gap that loses the eggs. Stitch 4 is nowhere in that gap.
- With seed 55, the first gust tears the leaf ("Rrrip!"), and the second snaps a strand ("Snap!").

**The right answer.** README.md says that a lost nest "is blamed on its leaf or its fiber, whichever gave way", and the player goes by that in choosing what to grow. The first report should blame the leaf, since the tear alone lost the nest, and a stronger fiber would have torn out too. The second may blame either, but shouldn't reverse what the player has just watched.

**What it did.** Both say "The fiber broke before the leaf tore. She needs a stronger one, or more snug stitches."

In 300 simulated games of following the advice for nine seasons, 378 nests were blamed on a leaf or a fiber. In 12, the fiber was blamed though the tears alone left the nest unsafe and the snaps alone didn't. In 18 more, the report reversed the order in which the two gave way after she laid.

### What else I tried

All of it was on the built page in Chromium, and nothing failed apart from what's listed below.

- Fourteen replays watched to the end, across all four birds, with the captions checked against the saved moves and trials.
- 3,000 random presses, including during shows and drills, and the close-up's sorting, tabs and zoom.
- Games played in five earlier versions, back to the first that saved. All open with the same sampler, record, skills and pots.
- Going Back to the page, or waking a frozen tab, after another tab has played on. Blocked storage gives a warning, and the game still plays.
- The keyboard, with keys held down too, dark mode, high contrast, and ten window sizes from 320 px wide.
- A show runs at 60 frames a second with 76 nests, and at 14 with 676. `stet release` passes in a fresh clone.

### For the owner to decide

1. **Enter twice on a pot digs up its plant.** In a new game, tab to the lemongrass and press Enter or Space twice, a tenth of a second apart. The dialog opens on "Plant Turmeric", so her only fiber plant becomes a turmeric seedling, with no way back. The dialogs for starting over, sewing early and retiring open on their harmless button. This corrects the first review, which says that Enter twice dug up nothing. That's true of her last grown leafy plant, which can't be dug up.
2. **On a phone held sideways, the show doesn't fit.** At 844 × 390 the picture is 586 px tall, and the page scrolls to its top. The lower half of the seam, where she starts sewing, is off the screen, as are the caption and "Skip".
3. **The first review's moving "Practice" button also affects tablets.** At 768 × 1024, in a new game, scroll just far enough to see "Let her sew a nest", and tap piercing's button three times. The page jumps 253 px, so she gets one drill, and a bundle of grass is left out instead.
4. **The captions and the advice aren't marked for a screen reader to announce,** so nothing announces the sewing or how a drill went. The last drill of a season also drops the keyboard's focus, and Tab then starts again above the pots.
5. **A killed browser loses whole seasons, with no warning.** README.md names this. I played five seasons in 15 s and killed it 20 s later, and all five were gone. Closing it normally lost nothing.
