# Reviews

## 2027-01-09, at 5c28a71

Two bugs were found, both in the built page in Chromium. A pane is written as its letter and numbers, so E55 is the crossing E that's 5 across and 5 down.

### 1. One hint freezes the page for minutes, in a window of words that are much alike

**Input.** Make a window from `ballet bullet cutlet outlet fillet pallet mallet tablet piglet wallet`. Tap these panes in the rack, and after each run press Enter on the table to start a new one. Then press Hint.

    L4 E5 T6 (six times); P11 A2; L44 E5; E5 T6; E55 T61; U2 T3; I2 G3; A2 L3;
    F1 I2; L3 L44; U22 T3; A2 L3; M1 A2; A2 L3

**Right answer.** A hint at once. The form accepted the window, every run is correct, and gathering the LETs first is a natural way to play it. A hint usually takes well under a tenth of a second.

**What it did.** The page froze for 11 minutes (664 s), with no sign of why, and then gave the hint. Two quicker cases:

- 183 s: make `strange stranger strict strait stray stroll strand struck string strong`, and lay `S1 T2 R3` (four times); `S11 T2 R3`; `S11 T2 R33` (twice); `N5 G6` (twice); `C5 T26`; `T2 R83`; `O4 N5`; `N55 G6`; `A4 Y5`; `G6 E7`.
- 7 s, by keys alone: make `rev reverse review reveal revise revive revolt revel revue revere`, type REV and Enter ten times, and press `?`. The next hint takes 3 s.

It was seen only with ten words that share a beginning or an ending, and not in the twelve subjects.

### 2. The rack's "More below" sign shows on top of the finished window

**Input.** At 1280 by 600, open The Cathedral, and take hints until it's finished. It happens at 568 by 320 too.

**Right answer.** Just the sunlit window and its plaque. The rack is empty and out of sight.

**What it did.** A gold "More below" stays on the chapel's floor, under the plaque, and points to nothing. No work is harmed.

### For the owner to decide

- **Clear can lose a table for good.** It doesn't ask, and it's beside Undo and Put back. Type PEAR in The Orchard, choose Clear and reload: the table is bare, and Undo is disabled. README.md lists this as a limit.
- **Everyday words aren't built in.** Making a window refuses CHOCOLATE, GRANDMA, BEAUTIFUL and CHRISTMAS. README.md lists this as a limit too.
- **A join can spoil a third word.** A piece has CAT across, with TOP down from its T. Join its C to CUP, so that the P of TOP lands just above the D of DOG. That's accepted, and TOP becomes TOPD. README.md's "Each run still spells what it did" holds only of the runs that cross. Undo mends it. This was seen by calling the rule, and not in the page.
- **Your own earlier link looks like lost work.** Make "Tae", copy its link, lay panes and rename it "Tea". The link then opens a second bay with a bare table, and renaming that to "Tea" is refused. The work is safe in the first bay, but nothing says so.
- **Removing a window can move another tab to Pets.** Have The Orchard open in one tab, and your own window in a second. Remove that window from the first tab, and reload the first tab: it's in Pets, though nobody chose Pets. The work on The Orchard is kept.

### Also tried, with nothing found

- Hints to the finish on 24,000 drawn tables, in subjects' windows, windows of alike or long words, and solid word squares. Each hint was held to README.md's rules by the checks in muddles.tests. Every word of 8,000 windows was typed both ways.
- Renaming with two tabs open, exchanging two windows' titles, making a window again under its old title, removing one, and reloading after these.
- A frozen tab, a tab brought back by Back, and a browser that blocks storage.
- Links that are damaged, badly escaped or huge, and titles with quotes, emoji, a new line or invisible characters.
- 58 panes and a title of 30 Ws at 320 by 568, with the chapel, Rename and Remove.

Touch and dragging weren't tried beyond reading their code.
