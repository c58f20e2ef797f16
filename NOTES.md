# Notes

## Open questions about the spec
SPEC.md is a brief, so these were decided here.
- **How fast does a load move, and when does it spill?** It rises 5 m a turn for each 10 kg of spare lift, or part of 10. It spills if it reaches the surface with more than 10 kg to spare.
- **How many chests share a chain?** Two. A wreck can have several pairs. With three in a row, a tug would no longer be a sum that can be done in the head.
- **Can air be added in fractions of a litre?** No. An order such as `6.5` is refused.
- **Should Space take the turn straight after a number?** It does. So `32 1/2` adds 32 L before the fraction is seen, and `60 + 5` adds 60 L. The alternative is that only Enter takes a turn, which is more keys when there are several bags.
- **Should `r` and `q` ask first?** They don't, and they work in the middle of an order, so typing `15litres` restarts the dive. The alternative is to confirm them once a turn has been taken.
- **Can a slack chain tug when the stronger chest spills?** Yes, since the sum on the rules page doesn't stop at the surface. With both chests at 5 m, one that bolts can spill a partner that would have landed. The wreck is lost either way. The alternative is a special case in the sum.
- **Does the slate cost its star for one dive, or for the wreck?** For one dive. A player can work a wreck out on the slate, restart and earn all three stars.
- **Should every hopeless dive be announced?** It isn't. At The Two Sisters, wasting 200 L leaves too little for the pair, but there's no warning, because the tank could still lift A if it were free. The alternative is a search of the remaining turns.
- **Is progress kept?** No. The spec names no file, so the game reads and writes none, and every wreck is open from the start.

## Rules that must always hold
1. My lift is exactly what the depth, air and weight on the screen say. Nothing is rounded, and there's no luck.
2. No air appears or goes missing. Every litre is in the tank, in a bag or vented, and vented air never comes back.
3. A turn does just what I typed. If it can't be done, I'm told why and nothing changes.
4. A chest never spills if it comes up gently, and never lands if it bolts.
5. A chain never stretches or makes lift out of nothing, and no chest sinks through the seabed.
6. Every wreck can be cleared with the tank that I'm given.
7. The dive log shows the sums that really moved my chests.

## Other rules
- Air is counted in whole litres, as measured at the surface.
- An order that isn't one whole number up to 9999, such as `6.5`, `60+5`, `12345` or a sign by itself, stays on the screen as typed, and no turn is taken until it's corrected. It's never rounded.
- An order's sign can come before or after its digits, and the last sign counts. Pasted text goes into the order, and never takes a turn, if the terminal marks it as a paste.
- A chest on the seabed holds its partner down, but never drags it below the chain's reach.
- A chain is unhooked when either of its chests surfaces, whether it lands or spills.
- After a spill the other chests can still be raised, but the wreck isn't cleared.
- A dive is kept while the list of wrecks is open, and dropped if another wreck is chosen.
- Par is the length of one known solution. It may be possible to beat it.
- The warning that a chest can't be lifted is never wrong.
- On a terminal under 80 columns wide, the picture is left out.
