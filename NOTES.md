# Notes

## Open questions about the spec
- **May a jar really hold less than its label?** The spec limits the *measured* total, and says that residue skews the scales. So here it may. Each fill also reports what the jar really got, and a target a few grams above the label keeps short jars rare.
- **Which wins, the closest total or the oldest portions?** The spec asks for both. Here they're traded: each jar that a portion has been passed over for is worth 0.1 g of distance from the target. Age never overrides the limits.
- **Who may connect?** The spec names no accounts, so anyone who can reach the port may run the machine.

## Rules that must always hold
1. No jar gets a combination that measures less than its label weight or more than its upper limit.
2. A hopper whose scale hasn't settled is never emptied into a jar.
3. A ready signal gets at most one fill, even if it's sent again.
4. Every gram that was fed is in a jar, in the rework bin, in a hopper or stuck to one.
5. A jar gets the best combination on offer, and is missed only if none fits. It's then told why.
