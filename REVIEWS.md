# Reviews

## 2027-01-08, at 88f374d

**No bug found.**

### What I tried

All of it was on the built page in Chromium, apart from the rates, which are from simulated games.

- A whole family, from a new game to Tanka's masterpiece, and replays of abandoned, lost and visited nests.
- 864 seasons of random play, 181 of them with a mother's stitch, against a model of my own. It checked strand lengths, skill gains, the record, her choice of leaf, clutches, the tray's best figure, and each close-up's table and gaps. All agreed.
- Double clicks at eight window sizes, and double taps and Enter twice. None dug up a plant, retired a bird or started over.
- Two tabs choosing daughters, a change in one tab during the other's show, and a reload during a show.
- Games played in the versions from before daughters and before visits. Both open with the same nests, ribbons and record.
- Saves that were empty, cut short or edited, and full storage. With 790 nests, the page opens in 2 s and a press takes under half a second.
- Following the advice from each of the 36 ways to fill the pots, 400 games each. Darzi was a master in 95.6% of them, and in 86.5% after the worst start, as README.md says.

### For the owner to decide

1. **In a short window, "Practice" moves another skill's button under the pointer.** At 1366 × 650, in a new game, press piercing's button three times, a second apart, without moving the mouse. The first press scrolls the page by 68 px, so the other two mornings go to tightening. She ends with piercing 13 and tightening 21, and mornings can't be taken back.
2. **Going back to an older page loses data, with no warning.** README.md names this. One press in the version from before daughters turned a family's 39 nests into Darzi's, and one in the version from before visits dropped all seven visits. Returning to today's page doesn't restore them, though the earlier text is kept under `tailorbird.replaced`.
3. **One damaged nest costs the whole game.** README.md names this too. The warning goes at the first press. If the game fills over half of the storage, it can't be set aside either. With 458 nests, one of them edited to have 9 eggs, every later save failed, even after "Start over". The page did say that it couldn't save.
4. **The advice rarely gets the last two birds to a masterpiece, and doesn't say that the tray is why.** README.md promises nothing here. I followed it, kept teak and jasmine planted, gifted each daughter in threading, and allowed each bird 60 seasons. In 100 games, Sui always became a master, Dhaga did in 35, and Tanka in 6.
5. **A masterpiece's report has the clash that the last ticket mended for a near miss.** Tanka's said "It can hold 136 g", which is what the wind left, and below that, "You’ve helped her raise four chicks in a monsoon, in a cradle that holds 160 g."
6. **After a drill, the advice points at the wrong leaf.** Spend the last morning, with teak as her choice. It says "She’s eyeing that teak leaf", while the picture keeps the drill's stitched scrap, which a screen reader calls "a leaf of turmeric". A player who follows the advice sees this in every season that has a drill.
