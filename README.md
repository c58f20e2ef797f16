# Lift the Gold Gently
A mental arithmetic game for the terminal. Raise every chest from eight wrecks, on one tank of air each. Air swells as it rises, so a load that barely lifted below can bolt at the surface and spill.

    stet build
    tmp/main

It needs a terminal of 80 by 24 to show everything. It reads and writes no files, so stars last until you quit.

## How to play
Each turn, type the litres to add to each bag, or `-` and the litres to vent.

- **Spare lift** in kg is air ÷ pressure - weight. Pressure is 1 bar, plus 1 for each 10 m.
- A chest **rises** 5 m for every 10 kg spare, or part of 10. It sinks 5 m for every full 10 kg that it's short.
- It **lands** if it surfaces with 10 kg or less to spare. With more, it **spills**.
- A taut **chain** passes lift from the upper chest to the lower, until their spare lifts are equal. Each 5 m of slack lets them differ by 10 kg.

Try the first wreck, whose 30 kg chest lies at 10 m. Press Enter to dive. Type `65` and Enter: 65 ÷ 2 is 32½ kg, so it rises to 5 m. There the same air would lift 43⅓ kg and spill it, so type `-15` and Enter, and it lands.

| Key | What it does |
|-|-|
| Digits, `+`, `-`, Backspace | Type the selected bag's order, in whole litres |
| Arrows, Tab | Choose a bag |
| Enter | Go to the next bag, or take the turn after the last |
| Space | Take the turn now |
| Page Up, Page Down | Scroll the dive log, which has the sums for every turn |
| `s` | Show the slate, which does the coming turn's sums for you |
| `r`, `w`, `?`, `q` | Restart, choose a wreck, read the rules, quit |

Clearing a wreck earns a star, with another for doing it within par, and another for not using the slate.

## What's proved
These hold for any dive and any orders:
- Lift is exactly air ÷ pressure, with nothing rounded, and a chest moves by its spare lift as the rules above say. It never sinks through the seabed.
- A chest lands exactly when it starts a turn at 5 m with more than 0 and at most 10 kg to spare.
- The air that's stored, bagged and vented always adds up to the tank. The tank is never refilled, and the vented total never falls.
- A turn is refused only if the tank or a bag hasn't the air, or the bag is out of the water, and then nothing changes. Otherwise each bag gets exactly its order. No orders can crash a turn.
- A chain never stretches. It pulls equally on both chests, and only if it ends the turn taut or its upper chest surfaces. Nothing tugs a chest that has no chain.
- A tug is exactly the size that the rules page says.
- A chest is found to be past lifting exactly when its bag's air and the whole tank wouldn't lift it, and the same goes for any chest that it's chained to. No orders can ever raise it after that.
- The numbers that are recorded for the log are the ones that moved the chests, and earlier turns are never rewritten.

## What's only tested
- Every wreck can be cleared with its tank, in par. A test types a solution to each one into the game.
- The log's wording and advice, and how fractions are written.
- The keys, the picture, the slate, the stars, and that the warning about a chest that's past lifting is shown.

## The code
| In src/ | What's there |
|-|-|
| force, physics, load, chain, dive | The rules and their claims |
| wrecks | The wrecks, each with a solution |
| entry, attempt, app | The state of the game, and what the player can do to it |
| log, replay | A turn as sums, and as moving figures |
| view, chart_view, dive_view, rules_view, gauges, sea, styles | The screens and their keys |
