# Lift the Gold Gently
A mental arithmetic game for the terminal. Raise every chest from eight wrecks, on one tank of air each, and then practise on 3,996 more in open water. Air swells as it rises, so a load that barely lifted below can bolt at the surface and spill.

    stet build
    tmp/main

It needs a terminal of 80 by 24 to show everything. It reads and writes no files, so stars last until you quit.

## How to play
Each turn, type the litres to add to each bag, or `-` and the litres to vent.

- **Spare lift** in kg is air ÷ pressure - weight. Pressure is 1 bar, plus 1 for each 10 m.
- A chest **rises** 5 m for every 10 kg spare, or part of 10. It sinks 5 m for every full 10 kg that it's short.
- It **lands** if it surfaces with 10 kg or less to spare. With more, it **spills**.
- A taut **chain** passes lift from the upper chest to the lower, until their spare lifts are equal. Each 5 m of slack lets them differ by 10 kg.

Try the first wreck, whose 30 kg chest lies at 10 m. Press Enter to dive. Type `65` and Enter: 65 ÷ 2 is 32½ kg, so it rises to 5 m. There the same air would lift 43⅓ kg and spill it, so type `-15` and Enter, and it lands.

| Key | What it does |
|-|-|
| Digits, `+`, `-`, Backspace | Type the selected bag's order, in whole litres |
| Arrows, Tab | Choose a bag |
| Enter | Go to the next bag, or take the turn after the last |
| Page Up, Page Down | Scroll the dive log, which has the sums for every turn |
| `s` | Show the slate, which does the coming turn's sums for you, or put it away |
| `a` | Show the wreck's answer. The arrows, Page Up and Page Down scroll it, and Escape goes back |
| `d` | Switch the sums between fractions and decimals, in a dive or at the answer |
| `r`, `w`, `?`, `q` | Restart, choose a wreck, read the rules, quit |
| Ctrl-C | Quit at once |

The keypad's digits, `+`, `-`, `.`, `,`, `*`, `/` and `=` do what the main keys do, even if the terminal was left in application keypad mode. A line feed counts as Enter, since that's how tmux passes on the keypad's. But one that comes straight after a carriage return does nothing, so that a terminal which sends both gives one Enter. So inside tmux, if the last key was the main Enter, the keypad's has to be pressed twice.

Only Enter takes a turn. Spaces around a number or its sign don't matter, so `- 15` and `15 -` both vent 15 L, but `6 5` and `32 1/2` have to be corrected. So does a character that can't be seen, which the field shows as `□`.

`r`, `q` and choosing another wreck ask first if you've taken a turn or typed something in an order, and `q` does so on every screen. `y` means yes. Any other key, or a paste, means no and does nothing else. They don't ask about a dive once the wreck is cleared, a chest has spilled, or you've been warned that a chest is past lifting. Choosing the same wreck goes back to your dive.

`q` also asks whenever you have a star, at the eight wrecks or in open water, and says how many would go. With no star and no dive to lose, it quits at once.

The game can't tell a typed word from keys that you meant, so `try` in a dive asks to restart and says yes. Nor can it tell a paste from typing unless the terminal marks it. A marked paste never takes a turn, but the line ends in an unmarked one can.

Clearing a wreck earns a star, with another for doing it within par, and another for not using the slate. While any order can't be read, `s` says what's wrong with it, and doesn't bring the slate out or cost its star.

The game warns you when the whole tank could no longer lift a chest. A dive can be hopeless in other ways, and may then go without a warning.

### Open water
Four grounds follow the eight wrecks in the list. Each has wrecks numbered 1 to 999, and a number always gives the same wreck. Chests weigh 20 to 120 kg, and the tank holds 5 to 40 L more than the answer takes.

| Ground | Chests | Ledges | Par | Chains |
|-|-|-|-|-|
| Shallows | 1 or 2 | 10 to 20 m | 2 to 4 | None, and par can't be beaten |
| Deeps | 3 or 4 | 20 to 40 m | 3 to 6 | None, and par can't be beaten |
| Tangles | 2 to 4 | 10 to 40 m | 3 to 7 | One or two, and a chain tugs in the answer |
| Tows | 2 to 4 | 10 to 40 m | 3 to 8 | One or two, and the tank can't lift every chest by its own bag |

On a ground's row, Left and Right step the number. Or type one: the first digit replaces the number that's shown, and Backspace corrects it. Enter dives. It refuses anything but a whole number from 1 to 999, and leaving the row then brings back the number from before. After a clear, the row offers the next number.

Each numbered wreck keeps its own best stars, and the list totals them apart from the 24.

### The answer
In any dive, `a` shows orders that clear the wreck in par, with their sums. Your own dive waits as it was. The first time at a wreck, the game asks, because from then until you quit a clear there earns one star at most. Stars that you've already won stay.

### Decimals
`d` writes the sums in the log, the slate and the answer as decimals, so `32 1/2` becomes `32.5`, and `d` again brings the fractions back. It's free, and your choice lasts until you quit. The picture, the bags' rows and the tips don't change.

A decimal has one figure after the point, and nothing is ever rounded. So an amount that isn't a whole number of tenths, such as `33 1/3` or `11 1/4`, stays a fraction.

## What's proved
The proofs are about the game's numbers and its state. Which key does what, how typed text is read, and what the screen shows are only tested.

For any dive and any orders:
- A dive starts with a full tank, and each chest on its ledge with an empty bag.
- Lift is exactly air ÷ pressure, with nothing rounded, and a chest moves by its spare lift as the rules above say. It never sinks through the seabed.
- A chest lands exactly when it starts a turn at 5 m with more than 0 and at most 10 kg to spare.
- The air that's stored, bagged and vented always adds up to the tank. The tank is never refilled, and the vented total never falls.
- Orders in whole litres are refused only if the tank or a bag hasn't the air, or the bag is out of the water. Then nothing changes, and the reason is a true one. Otherwise each bag gets exactly its order. No orders can crash the working out of a turn.
- A chain never stretches. It pulls equally on both chests, and only if it ends the turn taut or the chest that it holds back surfaces. Nothing tugs a chest that has no chain.
- If neither chest on a chain has lift to spare, neither rises.
- A tug is exactly what the rules page says: half of the difference in spare lift that the slack doesn't take up. But if the weaker chest ends the turn on the seabed, the stronger keeps just enough lift to reach the chain's end, and the rest is the tug.
- A chest counts as past lifting exactly when all the air left in the tank, added to its bag, wouldn't lift it, and the same goes for any chest that it's chained to. No orders ever raise it after that.
- The numbers that are recorded for the log are the ones that moved the chests, and earlier turns are never rewritten.

Whatever you do in the game:
- Only confirming your orders moves a dive on. It moves by one turn, and each bag gets the order that was read from its field. If any field can't be read, no turn is taken.
- If there's a dive to lose, restarting, quitting and moving to another wreck all ask first, and saying no changes nothing. How the game tells that there's a dive to lose is only tested.
- Quitting also asks first if any wreck has a star. With no star and no dive to lose, it doesn't ask. Ctrl-C is outside these rules, and always quits at once.
- The game asks before it first shows a wreck's answer. Once you've seen it, that wreck can gain a first star, but never a second or a third.
- No wreck's best stars ever fall. Which stars a dive earns is only tested.
- The slate comes out, and counts as used, only if you ask for it during a dive and every bag's field can be read. Then it always does. It can be put away whatever is typed.
- Switching between fractions and decimals changes nothing else: not the dive, the typed orders, the selected bag or the stars.

## What's only tested
- Every wreck can be cleared with its tank, in par. A test reads the orders from the answer's text for all 8 and all 3,996, types them, and compares the sums. slow/every_answer.stet does the 3,996 on the built program's screen, in about three minutes.
- That each of the 3,996 fits its ground, has different chests from every other wreck in that ground, and is unlike the number before it. A checksum pins them all, so that a change to any of them is noticed. Wrecks in two grounds can have the same weights on the same ledges, as Shallows 252 and Tangles 250 do.
- That no dive beats par where there's no chain. Every order on every turn is searched, for each such wreck. With a chain, par may not be the shortest.
- How keys become a wreck's number, and what its row shows.
- That no key at the answer touches your dive, and that a lost dive mentions `a`.
- How keys become an order, that Enter takes a turn whose orders are good, and that no other key does. Every run of up to five keys from a small set of digits, signs, Space and a decimal point is tried, and so are orders that are partly pasted, every ASCII key, and the usual ways that terminals send Backspace, Enter and the arrows.
- That the keypad does what the main keys do. Each of its keys is tried on each screen and at each question, and in generated games.
- That a line feed is Enter unless it follows a carriage return, in generated games that mix the two with clicks and pastes.
- That `r`, `q` and choosing another wreck ask just when a dive is begun and not lost, on generated dives at each of the eight wrecks. That `q` also asks about stars, and says how many, in generated games. Every ASCII key is tried as a stray key on each screen, and as an answer.
- That the screen shows the game's numbers. At each of the eight wrecks, generated dives check each bag's row, each chain's slack, the air totals and where the chests are drawn, after every turn.
- That a character that can't be seen is shown by a mark. Both ends of each of Unicode's ranges of such characters are tried.
- The log's text. Generated dives check every word and number of it against the recorded moves, and check its advice by trying the amounts of air.
- That each figure ends under its heading and each row of sums fits 80 columns, up to turn 9,999. Generated turns use every pair of ledges and as much air as any wreck has, in both notations.
- That a decimal is exact, for every part of a kilogram, and that the log of a generated dive says the same in both notations, with its columns lined up. That the choice lasts, and that a game with `d` pressed here and there is the same game.
- How fractions are written, the wording of refusals, the slate's sums, which stars a dive earns and how they're totalled, and that the warning about a chest that's past lifting is shown.

## What's checked at run time
- That each chain joins two chests and reaches from ledge to ledge, as a dive starts.
- That a turn has one order for each chest.

## The code
| In src/ | What's there |
|-|-|
| force, physics, load, chain, dive | The rules and their claims |
| wrecks | The eight wrecks, each with its answer |
| grounds, pilot | The numbered wrecks, and the search for their answers |
| entry, attempt, dial, chart, app | The state of the game, and what the player can do to it |
| log, answer, replay | A turn or an answer as sums, and a turn as moving figures |
| view, chart_view, dive_view, answer_view, rules_view, question_view, fields, gauges, sea, styles | The screens and their keys |
| keypad, line_feeds | The keys that the terminal library doesn't read as the game needs |
