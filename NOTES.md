# Notes

## Open questions about the spec
None.

## Rules that must always hold
1. My lift is exactly what the depth, air and weight on the screen say. Nothing is rounded, and there's no luck.
2. No air appears or goes missing. Every litre is in the tank, in a bag or vented, and vented air never comes back.
3. Only Enter takes a turn, and the turn does just what I typed, on the main keys or the keypad. If it can't be done, I'm told why and nothing changes.
4. A chest never spills if it comes up gently, and never lands if it bolts.
5. A chain never stretches or makes lift out of nothing, and no chest sinks through the seabed.
6. Every wreck can be cleared with the tank that I'm given.
7. The dive log shows the sums that really moved my chests.
8. A dive that I've begun and not lost is never restarted, quit by `q` or left for another wreck unless I say yes. Nor does `q` ever lose a star unless I say yes. Saying no changes nothing.
9. A ground and a number always give the same wreck, on any machine and whatever I played before.
10. Every one of the 3,996 numbered wrecks is cleared, in par, by typing the answer that I'm shown.
11. Once I've seen an answer, no dive at that wreck earns more than one star in that game. Stars already won stay.
12. `d` never changes my dive, my typed orders, the selected bag or my stars.
13. With fractions chosen, every sum is written in whole numbers and fractions, whether or not I've pressed `d` before.
14. On a terminal 80 columns wide, each row of sums fits on one line, with every figure ending under its heading, up to turn 9,999.

## Other rules
- Air is counted in whole litres, as measured at the surface.
- An order that isn't one whole number up to 9999, such as `6.5`, `60+5`, `12345` or a sign by itself, stays on the screen as typed, and no turn is taken until it's corrected. It's never rounded.
- An order's sign can come before or after its digits, and the last sign counts. Once a mistake follows a sign after the digits, as in `15-x`, that sign has to be taken off too.
- Spaces before the number, after it, or between it and its sign don't matter. Any other space makes the order mistyped, as in `6 5`. Backspace takes off the spaces at the end of an order one at a time.
- Only the plain space counts as a space. A no-break space, like any other character that can't be seen, is shown as `□` and makes the order mistyped.
- Pasted text goes into the order, and never takes a turn, if the terminal marks it as a paste. Its spaces count as typed ones do, and only the line ends and tabs around it are dropped.
- A line feed straight after a carriage return does nothing, however long the pause between them, and isn't a reply to a question. After any other key, a click or a paste, it's Enter.
- Spaces alone aren't something typed, so `r`, `q` and choosing another wreck don't ask about them.
- Only a small `y` means yes. The question stays open at a click, or at a key that the game doesn't know, such as the keypad's middle key with Num Lock off. Neither does anything.
- A chain joins two chests, and a wreck can have several pairs.
- A tug is the sum on the rules page, which doesn't stop at the surface. So a chest that bolts can tug on a slack chain, and spill a partner that would have landed.
- A chest on the seabed holds its partner down, but never drags it below the chain's reach.
- A chain is unhooked when either of its chests surfaces, whether it lands or spills.
- After a spill the other chests can still be raised, but the wreck isn't cleared.
- A dive is kept while the list of wrecks is open, and choosing its wreck goes back to it unless it's over.
- The slate costs its star for that dive alone.
- When `s` is refused for an order that can't be read, the selected bag stays the same.
- Every wreck is open from the start.
- Par is the length of the wreck's answer. Only where there's a chain may it be possible to beat it.
- The warning that a chest can't be lifted is never wrong.
- A spill's reason is a sentence and not a row of sums, so it may run on to a second line.
- On a terminal under 80 columns wide, the picture is left out.
- No two numbered wrecks have the same chests and chains. Within a ground, no two have the same weights on the same ledges.
- Numbers in a row never have the same ledges, and their first chests differ by at least 30 kg.
- On a ground's row, every character but `q` and `?` is typed into the number, and so is a paste. The first one replaces the number, even if it isn't a digit. Backspace before any typing takes off the last digit.
- Spaces around a wreck's number and zeros before it don't matter. A sign makes it a bad number.
- While its number is bad or empty, a row shows no figures, and Left and Right are refused as Enter is.
- After a clear at the last of the eight wrecks, the list stays on it.
- `a` asks about an answer that I haven't seen even if there's no dive to lose. It's no longer typed into an order, unless it's pasted.
- A dive that was cleared before I saw the answer goes on showing the stars that it won.
- At the answer, only scrolling, Escape, `d`, `?`, `q` and Ctrl-C do anything.
- A dive is lost, and `a` is mentioned, as soon as a chest spills or is past lifting.
- The question at `q` gives one total, of the stars at the eight wrecks and in open water.
- With decimals chosen, each amount that's a whole number of tenths is a decimal, and any other stays a fraction. So one row or line can have both.
- The hint for `d` names what it would switch to.
- `d` leaves a refusal on the screen, and doesn't scroll the log or the answer.
