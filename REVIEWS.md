# Reviews

## 2027-01-07, at 89c29c8
No wrong sum, lost dive or crash was found. There's one small bug, in the log's layout.

### What was tried
All of it was on the built program, through a terminal.
- 837 random dives (7,145 turns, 943 tugs) at the eight wrecks and in all four grounds, with `d` pressed here and there. Every row of the log, every tug's sum and the air in the tank and bags agreed with a separate model in exact fractions.
- The ticket's cases for `d`, and the edges of an order: just balanced, exactly 10 kg to spare, the whole tank, and a litre more than the tank or the bag has.
- Odd text, typed and pasted: other scripts' digits, spaces that can't be seen, control characters, several lines, and a million characters. A paste of two million at a question only means no.
- Keys, clicks and the wheel at a question, at the answer and on the list, and going back to a dive whose log was scrolled.
- Terminals from 1 by 1 to 300 by 100, no terminal at all, and a dive of 1,100 turns.

### Bugs
1. **The log's columns can slip out of line.** The numbers are still right. The ticket for `d` says that the columns stay lined up, so each figure should end under its heading.
   - At Tangles 60, type `1000`, Enter, `4`, Enter, Enter. In either notation, the tug, spare and outcome of A and B are a column to the right of C's:
     ```
     Turn 1  order  air ÷ bar     = lift - weight       + tug     = spare
       A     +1000 1000    3½    285 5/7      115 -126 115/126 +43 101/126  SPILLS
       B        +4    4    4½        8/9       84 +126 115/126 +43 101/126  35→10 m
       C         0    0     5          0       69           0         -69  rests
     ```
   - At The Rowing Boat, press Enter 100 times. From `Turn 100` on, the headings are a column to the right of their figures.

### For the owner to decide
These look deliberate, but could hurt a player.
1. **One stray `q` can lose every star.** At The Rowing Boat, type `65`, Enter, `-15`, Enter. The game says "Press w to choose a wreck", and `q`, the key beside `w`, ends it with no question. Stars aren't saved, so all of that game's are gone. NOTES.md says that `q` doesn't ask about stars alone. Should it?
2. **Decimals still leave fractions to convert.** At The Rowing Boat, `d`, `65`, Enter, `-15`, Enter gives a lift of `33 1/3` and a spare of `+3 1/3`, in the README's own first dive. A sum can mix both forms, as in `(9.5 - (-7 5/7)) ÷ 2 = 8 17/28 kg` in the answer to The Admiral's Ransom. The ticket asks for one figure after the point, but rules 1 and 7 forbid rounding. This is the open question in NOTES.md.
3. **A typed word can ask a question and say yes to it.** At The Rowing Boat, after `65`, Enter, typing `-15 away` opens the answer by its last two letters, and the clear then earns one star. `-15 try` restarts the dive.
4. **A paste that the terminal doesn't mark takes turns.** At The Rowing Boat, `65` and two line ends take two turns, and spill the chest. NOTES.md only promises otherwise for a marked paste.
