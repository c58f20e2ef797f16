# Notes

## Open questions about the spec
None.

## Rules that must always hold
1. My lift is exactly what the depth, air and weight on the screen say. Nothing is rounded, and there's no luck.
2. No air appears or goes missing. Every litre is in the tank, in a bag or vented, and vented air never comes back.
3. Only Enter takes a turn, and the turn does just what I typed, on the main keys or the keypad. If it can't be done, I'm told why and nothing changes.
4. A chest never spills if it comes up gently, and never lands if it bolts.
5. A chain never stretches or makes lift out of nothing, and no chest sinks through the seabed.
6. Every wreck can be cleared with the tank that I'm given.
7. The dive log shows the sums that really moved my chests.
8. A dive that I've begun and not lost is never restarted, quit by `q` or left for another wreck unless I say yes. Nor does `q` ever lose a star unless I say yes. Saying no changes nothing.
9. A ground and a number always give the same wreck, on any machine and whatever I played before.
10. Every one of the 3,996 numbered wrecks is cleared, in par, by typing the answer that I'm shown.
11. Once I've seen an answer, no dive at that wreck earns more than one star in that game. Stars already won stay.
12. `d` changes only how the sums are written. It never changes my dive, my typed orders, the selected bag, my stars, a refusal on the screen or how far I've scrolled. With fractions chosen, no sum has a decimal.
13. On a terminal 80 columns wide, each row of sums fits on one line, with every figure ending under its heading, up to turn 9,999.

## Other rules
- Air is measured as it would be at the surface.
- An order's last sign counts. Once a mistake follows a sign after the digits, as in `15-x`, that sign has to be taken off too.
- Only the plain space counts as a space, whether it's typed or pasted, so a no-break space is a mistake. Backspace takes off the spaces at the end of an order one at a time. Spaces alone aren't something typed, so no question is asked about them.
- A marked paste goes into the order or the ground's number, shortcuts and all. Only the line ends and tabs around it are dropped.
- A question stays open at a click, or at a key that the game doesn't know, such as the keypad's middle key with Num Lock off. Neither does anything.
- A chain joins two chests, and is unhooked when either surfaces, whether it lands or spills. A chest on the seabed holds its partner down, but never drags it below the chain's reach.
- The sum for a tug doesn't stop at the surface. So a chest that bolts can tug on a slack chain, and spill a partner that would have landed.
- The slate costs its star for that dive alone. When `s` is refused, the selected bag stays the same.
- No two numbered wrecks have the same chests and chains. Wrecks in two grounds can have the same weights on the same ledges, as Shallows 252 and Tangles 250 do.
- Numbers in a row never have the same ledges, and their first chests differ by at least 30 kg.
- On a ground's row, every character but `q` and `?` is typed into the number. The first one that isn't a space replaces the number, even if it isn't a digit. Backspace before any typing takes off the last digit.
- Spaces around a wreck's number and zeros before it don't matter, but a sign makes it bad. While its number is bad or empty, a row shows no figures, and Left and Right are refused as Enter is.
- After a clear, the list moves on to the next of the eight wrecks, or stays on the last.
- `a` is mentioned as soon as a chest spills or is past lifting. It asks about an answer that I haven't seen even if there's no dive to lose.
- At the answer, only scrolling, Escape, `d`, `?`, `q` and Ctrl-C do anything.
- A dive that was cleared before I saw the answer goes on showing the stars that it won.
- The hint for `d` names what it would switch to.
