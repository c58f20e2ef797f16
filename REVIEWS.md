# Reviews

## 2027-01-07, at 89c29c8
No wrong sum, lost dive or crash was found. There's one small bug, in the log's layout.

### What was tried
All of it was on the built program, through a terminal.
- 837 random dives (7,145 turns, 943 tugs) at the eight wrecks and in all four grounds, with `d` pressed here and there. Every row of the log, every tug's sum and the air in the tank and bags agreed with a separate model in exact fractions.
- The ticket's cases for `d`, and the edges of an order: just balanced, exactly 10 kg to spare, the whole tank, and a litre more than the tank or the bag has.
- Odd text, typed and pasted: other scripts' digits, spaces that can't be seen, control characters, several lines, and a million characters. A paste of two million at a question only means no.
- Keys, clicks and the wheel at a question, at the answer and on the list, and going back to a dive whose log was scrolled.
- Terminals from 1 by 1 to 300 by 100, no terminal at all, and a dive of 1,100 turns.

### Bugs
1. **The log's columns can slip out of line.** The numbers are still right. The ticket for `d` says that the columns stay lined up, so each figure should end under its heading.
   - At Tangles 60, type `1000`, Enter, `4`, Enter, Enter. In either notation, the tug, spare and outcome of A and B are a column to the right of C's:
     ```
     Turn 1  order  air ÷ bar     = lift - weight       + tug     = spare
       A     +1000 1000    3½    285 5/7      115 -126 115/126 +43 101/126  SPILLS
       B        +4    4    4½        8/9       84 +126 115/126 +43 101/126  35→10 m
       C         0    0     5          0       69           0         -69  rests
     ```
   - At The Rowing Boat, press Enter 100 times. From `Turn 100` on, the headings are a column to the right of their figures.

### For the owner to decide
These look deliberate, but could hurt a player.
1. **One stray `q` can lose every star.** At The Rowing Boat, type `65`, Enter, `-15`, Enter. The game says "Press w to choose a wreck", and `q`, the key beside `w`, ends it with no question. Stars aren't saved, so all of that game's are gone. NOTES.md says that `q` doesn't ask about stars alone. Should it?
2. **Decimals still leave fractions to convert.** At The Rowing Boat, `d`, `65`, Enter, `-15`, Enter gives a lift of `33 1/3` and a spare of `+3 1/3`, in the README's own first dive. A sum can mix both forms, as in `(9.5 - (-7 5/7)) ÷ 2 = 8 17/28 kg` in the answer to The Admiral's Ransom. The ticket asks for one figure after the point, but rules 1 and 7 forbid rounding. This is the open question in NOTES.md.
3. **A typed word can ask a question and say yes to it.** At The Rowing Boat, after `65`, Enter, typing `-15 away` opens the answer by its last two letters, and the clear then earns one star. `-15 try` restarts the dive.
4. **A paste that the terminal doesn't mark takes turns.** At The Rowing Boat, `65` and two line ends take two turns, and spill the chest. NOTES.md only promises otherwise for a marked paste.

## 2027-01-07, a second review, at ba7b6b0
No wrong sum, wrong star or crash was found. There are two bugs, both with the numeric keypad. The code hasn't changed since the review above, so its bug and questions still stand.

### What was tried
All of it was on the built program, through a terminal, where the first review didn't look.
- All 3,996 numbered wrecks and their answers, read off the screen. Each matches its row, fits its ground, and is cleared in par by its answer in a separate model. None took a tenth of a second to appear.
- A separate search of every order, at each wreck with no chain, the named ones too. No dive beats par.
- 60 random games (4,523 turns, 750 clears, 481 questions) that mixed restarts, the slate, the answer, clicks and moves between wrecks. Each dive's stars, the best stars, the totals, the wreck offered next and when the game asks all agreed with a separate model. 177 slates matched the turns that followed.
- Paging through the log, the answer and a slate too tall for its space, and coming back from the rules and the list.
- Ctrl-Z and `fg` with an order half typed, signals, a closed terminal, piped input or output, `NO_COLOR`, bytes that aren't UTF-8, and the keypad, with and without tmux.

### Bugs
1. **Keypad digits and minus can be dropped, and the turn is still taken.** This needs a terminal that was left in application keypad mode, which is uncommon. It then sends the keypad's `-` as `ESC O m`, and its digits as `ESC O p` to `ESC O y`.
   - To see it in tmux, start with `tput smkx; tmp/main`, and use `tmux send-keys` with `KP-`, `KP6` and `KPEnter`.
   - At The Rowing Boat, type `65`, Enter, the keypad's `-`, `15`, Enter. By rule 3 in NOTES.md, that should vent 15 L and land, or be refused with a reason. The field shows `+15`, 15 L is added, and A spills with 23 1/3 kg to spare.
   - In a new dive, `6`, `5` and Enter, all on the keypad, should add 65 L. They take a turn with 0 L.
2. **Inside tmux, the keypad's Enter can do nothing.** This is on a terminal that sends it as `ESC O M`, which the game takes as Enter outside tmux. tmux 3.3a, with its default settings, passes it on as a line feed.
   - At The Rowing Boat, type `65` and the keypad's Enter (`tmux send-keys 65 KPEnter`). A should rise to 5 m. The dive stays at turn 1, with no message, though the keypad's digits work. On the list, that key doesn't dive. The main Enter works.
   - The test "no key but Enter takes a turn" counts a lone line feed as another key, so it expects this.

### For the owner to decide
1. **Three pairs of wrecks have the same weights on the same ledges.** One of each pair has a chain. Shallows 252 and Tangles 250 both have 51 kg at 15 m and 44 kg at 20 m. Shallows 288 and Tangles 286 have the same chests too, as do Shallows 531 and Tangles 529. NOTES.md allows this across grounds, but README.md says that each of the 3,996 "has its own chests". Did the open water ticket's "all with different chests" mean within each ground, or across all four?
