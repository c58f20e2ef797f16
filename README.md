# Lift the Gold Gently
This is a game for practising mental arithmetic, which you play in a terminal. You raise chests of gold from wrecks with air bags, on one tank of air for each wreck. Air swells as it rises, so a load that barely lifted below can bolt at the surface and spill. Eight wrecks teach the game, and there are 3,996 more in open water.

Build it and start it with these commands, in a terminal of at least 80 columns by 24 rows:

    stet build
    tmp/main

It takes no arguments but `--help`. It reads and writes no files, so your stars last until you quit.

## Your first dive
The game opens on the list of wrecks. The first is The Rowing Boat, whose 30 kg chest lies at 10 m, where the pressure is 2 bar.

1. Press Enter to dive.
2. Type `65` and press Enter, to put 65 litres in the bag. They lift 65 ÷ 2 = 32½ kg, so the chest rises to 5 m.
3. There the same air would lift 43⅓ kg and spill the chest. Type `-15` and press Enter, to vent 15 litres.

The chest lands, and you earn three stars. The dive log shows the sums:

    Turn 1    order  air ÷ bar   = lift - weight        + tug      = spare
      A         +65   65     2   32 1/2       30            0       +2 1/2  10→5 m
    Turn 2    order  air ÷ bar   = lift - weight        + tug      = spare
      A         -15   50    1½   33 1/3       30            0       +3 1/3  lands
      A lands gently, with 3 1/3 kg to spare.

Press `w` and then Enter to go on to the next wreck.

## How to play
Each turn, you give each bag an *order*: the litres to add, or `-` and the litres to vent. Then all the chests move.

- **Spare lift** in kg is air ÷ pressure - weight. Pressure is 1 bar, plus 1 for each 10 m.
- A chest **rises** 5 m for every 10 kg spare, or part of 10. It sinks 5 m for every full 10 kg that it's short.
- It **lands** if it surfaces with 10 kg or less to spare. With more, it **spills**.
- A taut **chain** passes lift from the upper chest to the lower, until their spare lifts are equal. Each 5 m of slack lets them differ by 10 kg.

You clear a wreck by landing every chest. That earns a star, with another for doing it within *par*, which is the number of turns in the wreck's answer. You earn a third for not using the *slate*, which does the coming turn's sums for you.

After a spill you can still raise the other chests, but the wreck isn't cleared. The game also warns you when the whole tank could no longer lift a chest. A dive can be hopeless in other ways, and may then go without a warning.

### Keys
On the list, Up and Down choose a wreck, Home and End go to the first and last rows, and Enter dives. Every wreck is open from the start. These keys work in a dive:

| Key | What it does |
|-|-|
| Digits, `+`, `-`, Backspace | Type the selected bag's order, in whole litres |
| Arrows, Tab | Choose a bag |
| Enter | Go to the next bag, or take the turn after the last |
| Page Up, Page Down | Scroll the dive log, which has the sums for every turn |
| `s` | Show the slate, or put it away |
| `a` | Show the wreck's answer |
| `d` | Switch the sums between fractions and decimals, here or at the answer |
| `r` | Restart the dive |
| `w`, Escape | Leave the dive for the list |
| `?` | Read the rules, from any screen. Escape or `?` goes back |
| `q` | Quit, from any screen |
| Ctrl-C | Quit at once, with no question |

Only Enter takes a turn. Spaces around a number or its sign don't matter, so `- 15` and `15 -` both vent 15 L. Anything that isn't one whole number up to 9999, such as `6.5`, `6 5`, `32 1/2` or a sign by itself, stays as you typed it, and no turn is taken until you correct it. While any order can't be read, `s` says what's wrong with it, and doesn't bring the slate out or cost its star.

### Leaving a dive
Your dive is kept while you look at the list, and choosing the same wreck goes back to it, unless it's over.

`r`, `q` and choosing another wreck ask first if you've taken a turn or typed something in an order. A small `y` means yes. Any other key, or a paste, means no and does nothing else. They don't ask about a dive once the wreck is cleared, a chest has spilled, or you've been warned that a chest is past lifting.

`q` also asks whenever you have a star, and says how many would go in all, from the eight wrecks and from open water. With no star and no dive to lose, it quits at once.

### The answer
In any dive, `a` shows orders that clear the wreck in par, with their sums. The arrows, Page Up and Page Down scroll them, and Escape goes back to your own dive, which waits as it was. The first time at a wreck, the game asks, because from then until you quit a clear there earns one star at most. Stars that you've already won stay.

### Decimals
`d` writes the sums in the log, the slate and the answer as decimals, so `32 1/2` becomes `32.5`, and `d` again brings the fractions back. It's free, and your choice lasts until you quit. The picture, the bags' rows and the tips don't change.

A decimal has one figure after the point, and nothing is ever rounded. So an amount that isn't a whole number of tenths, such as `33 1/3` or `11 1/4`, stays a fraction.

### Open water
Four grounds follow the eight wrecks in the list. Each has wrecks numbered 1 to 999, and a number always gives the same wreck. Chests weigh 20 to 120 kg, and the tank holds 5 to 40 L more than the answer takes.

| Ground | Chests | Ledges | Par | Chains |
|-|-|-|-|-|
| Shallows | 1 or 2 | 10 to 20 m | 2 to 4 | None, and par can't be beaten |
| Deeps | 3 or 4 | 20 to 40 m | 3 to 6 | None, and par can't be beaten |
| Tangles | 2 to 4 | 10 to 40 m | 3 to 7 | One or two, and a chain tugs in the answer |
| Tows | 2 to 4 | 10 to 40 m | 3 to 8 | One or two, and the tank can't lift every chest by its own bag |

On a ground's row, Left and Right step the number. Or type one: the first digit replaces the number that's shown, and Backspace corrects it. Enter dives. It refuses anything but a whole number from 1 to 999, and leaving the row then brings back the number from before. After a clear, the row offers the next number.

Each numbered wreck keeps its own best stars, and the list totals them apart from the 24.

## Terminals and their limits
- The game needs 80 columns by 24 rows to show everything. With fewer columns, it leaves out the picture.
- At 80 columns, each row of sums fits on one line under its headings, up to turn 9,999. The sentence that explains a spill may run on to a second line.
- The keypad's digits, `+`, `-`, `.`, `,`, `*`, `/` and `=` do what the main keys do, even if the terminal was left in application keypad mode. Ctrl-H is Backspace.
- A line feed counts as Enter, since that's how tmux passes on the keypad's. But one that comes straight after a carriage return does nothing, even at a question, so that a terminal which sends both gives one Enter. So inside tmux, if the last key was the main Enter, the keypad's has to be pressed twice, however long you wait.
- The game can't tell a typed word from keys that you meant, so `try` in a dive asks to restart and says yes.
- Nor can it tell a paste from typing unless the terminal marks it. A marked paste never takes a turn, but the line ends in an unmarked one can.
- A character that can't be seen is shown as `□`, and has to be corrected like any other slip.

## What's proved
The proofs are about the game's numbers and its state. Which key does what, how typed text is read, and what the screen shows are only tested.

For any dive and any orders:
- A dive starts with a full tank, and each chest on its ledge with an empty bag.
- Lift is exactly air ÷ pressure, with nothing rounded, and a chest moves by its spare lift as the rules above say. It never sinks through the seabed.
- A chest lands exactly when it starts a turn at 5 m with more than 0 and at most 10 kg to spare.
- The air that's stored, bagged and vented always adds up to the tank. The tank is never refilled, and the vented total never falls.
- Orders in whole litres are refused only if the tank or a bag hasn't the air, or the bag is out of the water. Then nothing changes, and the reason is a true one. Otherwise each bag gets exactly its order. No orders can crash the working out of a turn.
- A chain never stretches. It pulls equally on both chests, and only if it ends the turn taut or the chest that it holds back surfaces. Nothing tugs a chest that has no chain.
- If neither chest on a chain has lift to spare, neither rises.
- A tug is exactly what the rules page says: half of the difference in spare lift that the slack doesn't take up. But if the weaker chest ends the turn on the seabed, the stronger keeps just enough lift to reach the chain's end, and the rest is the tug.
- A chest counts as past lifting exactly when all the air left in the tank, added to its bag, wouldn't lift it, and the same goes for any chest that it's chained to. No orders ever raise it after that.
- The numbers that are recorded for the log are the ones that moved the chests, and earlier turns are never rewritten.

Whatever you do in the game:
- Only confirming your orders moves a dive on. It moves by one turn, and each bag gets the order that was read from its field. If any field can't be read, no turn is taken.
- If there's a dive to lose, restarting, quitting and moving to another wreck all ask first, and saying no changes nothing. How the game tells that there's a dive to lose is only tested.
- Quitting also asks first if any wreck has a star. With no star and no dive to lose, it doesn't ask. Ctrl-C is outside these rules, and always quits at once.
- The game asks before it first shows a wreck's answer. Once you've seen it, that wreck can gain a first star, but never a second or a third.
- No wreck's best stars ever fall. Which stars a dive earns is only tested.
- The slate comes out, and counts as used, only if you ask for it during a dive and every bag's field can be read. Then it always does. It can be put away whatever is typed.
- Switching between fractions and decimals changes nothing else: not the dive, the typed orders, the selected bag or the stars.

## What's only tested
**The wrecks.** Tests clear all 8 named and all 3,996 numbered wrecks in par, by reading the orders from each answer's text and typing them. They check that each numbered wreck fits its ground, has different chests from every other in that ground, and is unlike the number before it. A checksum would show a change to any of those. Where there's no chain, a search of every order on every turn finds no dive that beats par. With a chain, par may not be the shortest.

**The keys.** Tests check how keys become an order or a wreck's number, and that only Enter takes a turn. They try every run of up to five keys from a small set, every ASCII key, pastes, the keypad, line feeds, and the usual ways that terminals send Backspace, Enter and the arrows. Generated games check that the game asks just when there's a dive or a star to lose, and says which. Other tests check that no key at the answer touches your dive, and that a game with `d` pressed here and there is the same game.

**The screen.** Generated dives compare the bags' rows, the chains, the air totals, the picture, the slate and every word and number of the log with the moves that were made. Tests also check that fractions and decimals are written exactly, that the log's advice is right and its columns line up, and that a character that can't be seen gets its mark. The wording of refusals and warnings, which stars a dive earns and how they're totalled are tested by examples.

`stet prove` checks the proofs, and `stet test --scripts` runs the tests. slow/every_answer.stet is run by hand, and takes about three minutes to type all 3,996 answers into the built program.

## What's checked at run time
As a dive starts, the game checks that each chain joins two chests and reaches from ledge to ledge. It also checks that each turn has one order for each chest.

## The code
| In src/ | What's there |
|-|-|
| force, physics, load, chain, dive | The rules and their claims |
| wrecks | The eight wrecks, each with its answer |
| grounds, pilot | The numbered wrecks, and the search for their answers |
| entry, attempt, dial, chart, app | The state of the game, and what the player can do to it |
| log, answer, replay | A turn or an answer as sums, and a turn as moving figures |
| view, chart_view, dive_view, answer_view, rules_view, question_view | The screens, and the question that's asked over them |
| gauges, sea, log_view, fields, styles | The parts that the screens are drawn from |
| controls | What each key does on each screen |
| terminal_input | The keys that the terminal library doesn't read as the game needs |
| main | The command line, and taking over the terminal |

A module's tests are beside it, in a .tests file of the same name, and decimals.tests follows `d` across the screens. The tests share game.tests, which plays a game with no terminal, keystrokes.tests, which names the keys, and helpers.tests.
