# Reviews

## 2027-01-09, at 5c28a71

Two bugs were found, both in the built page in Chromium. A pane is written as its letter and numbers, so E55 is the crossing E that's 5 across and 5 down.

### 1. One hint freezes the page for minutes, in a window of words that are much alike

**Input.** Make a window from `ballet bullet cutlet outlet fillet pallet mallet tablet piglet wallet`. Tap these panes in the rack, and after each run press Enter on the table to start a new one. Then press Hint.

    L4 E5 T6 (six times); P11 A2; L44 E5; E5 T6; E55 T61; U2 T3; I2 G3; A2 L3;
    F1 I2; L3 L44; U22 T3; A2 L3; M1 A2; A2 L3

**Right answer.** A hint at once. The form accepted the window, every run is correct, and gathering the LETs first is a natural way to play it. A hint usually takes well under a tenth of a second.

**What it did.** The page froze for 11 minutes (664 s), with no sign of why, and then gave the hint. Two quicker cases:

- 183 s: make `strange stranger strict strait stray stroll strand struck string strong`, and lay `S1 T2 R3` (four times); `S11 T2 R3`; `S11 T2 R33` (twice); `N5 G6` (twice); `C5 T26`; `T2 R83`; `O4 N5`; `N55 G6`; `A4 Y5`; `G6 E7`.
- 7 s, by keys alone: make `rev reverse review reveal revise revive revolt revel revue revere`, type REV and Enter ten times, and press `?`. The next hint takes 3 s.

It was seen only with ten words that share a beginning or an ending, and not in the twelve subjects.

### 2. The rack's "More below" sign shows on top of the finished window

**Input.** At 1280 by 600, open The Cathedral, and take hints until it's finished. It happens at 568 by 320 too.

**Right answer.** Just the sunlit window and its plaque. The rack is empty and out of sight.

**What it did.** A gold "More below" stays on the chapel's floor, under the plaque, and points to nothing. No work is harmed.

### For the owner to decide

- **Clear can lose a table for good.** It doesn't ask, and it's beside Undo and Put back. Type PEAR in The Orchard, choose Clear and reload: the table is bare, and Undo is disabled. README.md lists this as a limit.
- **Everyday words aren't built in.** Making a window refuses CHOCOLATE, GRANDMA, BEAUTIFUL and CHRISTMAS. README.md lists this as a limit too.
- **A join can spoil a third word.** A piece has CAT across, with TOP down from its T. Join its C to CUP, so that the P of TOP lands just above the D of DOG. That's accepted, and TOP becomes TOPD. README.md's "Each run still spells what it did" holds only of the runs that cross. Undo mends it. This was seen by calling the rule, and not in the page.
- **Your own earlier link looks like lost work.** Make "Tae", copy its link, lay panes and rename it "Tea". The link then opens a second bay with a bare table, and renaming that to "Tea" is refused. The work is safe in the first bay, but nothing says so.
- **Removing a window can move another tab to Pets.** Have The Orchard open in one tab, and your own window in a second. Remove that window from the first tab, and reload the first tab: it's in Pets, though nobody chose Pets. The work on The Orchard is kept.

### Also tried, with nothing found

- Hints to the finish on 24,000 drawn tables, in subjects' windows, windows of alike or long words, and solid word squares. Each hint was held to README.md's rules by the checks in muddles.tests. Every word of 8,000 windows was typed both ways.
- Renaming with two tabs open, exchanging two windows' titles, making a window again under its old title, removing one, and reloading after these.
- A frozen tab, a tab brought back by Back, and a browser that blocks storage.
- Links that are damaged, badly escaped or huge, and titles with quotes, emoji, a new line or invisible characters.
- 58 panes and a title of 30 Ws at 320 by 568, with the chapel, Rename and Remove.

Touch and dragging weren't tried beyond reading their code.

## 2027-01-09, a second review, at df3b5a5

This one looked where the first didn't: typing among other glass, touch, dragging and the camera. Two more bugs were found, both in the built page in Chromium, which was sent touch, mouse and key events. No real phone was used. Neither bug loses work. The first review's two weren't tried again, and no code has changed since.

### 1. Typing the right words in the right squares gives a wrong window

**Input.** In The Orchard's first window, press Space and type PEAR, which runs down. Tap the square two to the left of its E, press Space and type BEE. Then tap the B, press Space and type BUD.

**Right answer.** The finished window, with E2 in the middle of BEE and E32 at the crossing. Every letter is where the original had it, and the help says that you can "just type". README.md's rule for typing covers only a bare table, but this is the fault that the owner reported as "Typing a right word lays the wrong panes", one word later.

**What it did.** It accepted every key, and left the two Es in each other's places. BEE reads `B11 E32 E2`, four red crosses show, and PEAR stops counting. The full table says "That E has one number, so it can be in only one word.", and "1 of 3 words". Exchanging the Es by a drag with Shift finishes it.

- In The Kitchen's first window, press Space and type LADLE. Tap two to the left of its A, and type PLATE. It gets E25, and "In PLATE, the numbers jump from 4 to 2." Tap just left of LADLE's E, and type KETTLE. Its third letter is refused with "No loose T is numbered 6."
- Each subject's first window was typed whole and in place, in ten drawn orders, with each word crossing an earlier one. Of those 120 tries, 28 didn't finish, in nine of the twelve subjects.

### 2. On a small phone held sideways, a swipe on the rack doesn't scroll it

**Input.** On a touch screen of 568 by 320, open The Cathedral. Three crossings are out of sight, E55, E55 and N71, and the rack says "More below". Swipe up from the middle of the rack.

**Right answer.** The rack scrolls, since its sign says to, and a finger has no wheel.

**What it did.** The swipe picked up a pane, and the rack stayed where it was. Of 40 swipes, 6 pixels apart across the rack, only one scrolled it, at the left edge. A slot that's been emptied works too, so play can go on. It's the same at 667 by 375, in a window made from `fortresses princesses sandwiches symphonies tapestries umbrellas crown`. Only the largest windows have to scroll.

### For the owner to decide

- **On a short, upright screen, the rack squeezes out the table.** The Cathedral's table is 7 pixels high at 320 by 454. That's below the promised 320 by 568, but it's about what a phone of that size has left inside its browser's bars.
- **One tap outside "Make a window" loses what was typed.** The form closes without asking.
- **Holding `?` gives the whole window away.** Each repeat of the key is a hint, and Undo doesn't act on a finished window. One of your own can then be played again only by removing it, or as a second bay under another title.
- **Rotating the phone after a pinch can hide the work.** At 390 by 844, lay a pane, pinch to zoom in, and rotate. The pane is below the frame until "Show all" is chosen.

### Also tried, with nothing found

- About 2,400 random steps in nine subjects, by touch and by mouse. Half were drags, mostly of one letter onto its like, and about 30 of those sent a pane back to the rack. The rest were typed words, slides, turns, Put back and hints. Nothing panicked or stuck, no hint added a red cross, and Undo, Redo and a reload each gave back the exact table.
- A drag after a long press or a pinch, on a scrolled page, with the page's text selected, with a right click in the middle, and with its release lost. A pane removed or a window finished under a finger, and double taps on a bay and on the plaque.
- `/`, `?` and `0` on keyboards where they need Shift, and keys pressed while the help, the chapel or Remove's question is open.
- A finished tab that was frozen or left, while another tab began the subject's next window.
- The table and the plaque with touch-sized buttons, from 320 by 568 up, and 300 steps of Undo.
- Typing with 200 finished windows of your own. The chapel then took 9 seconds to open, and 1 second with 30, on a busy machine with no GPU.
