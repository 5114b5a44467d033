# Notes

## Open questions
SPEC.md leaves these open. Each says what the program does for now.

- **Do drivers count as "someone there"?** Yes, for their own van: a driver may plug into a free charger on returning, and unplugs on leaving. Every other change takes the attendant.
- **Who goes short when not every van can be charged?** As few vans as possible, and then by as little energy as possible. So one van may be far short, where all could have been a little short. No route outranks another.
- **What if the building alone is over the limit?** No plan could keep the limit, so the night is refused.
- **How long does a plug change take?** It's taken to be done as its quarter hour starts. The manager can limit the changes in one quarter hour, and ask for a reserve to cover lost minutes.
- **Can a charger be set to any power?** Yes, to any whole number of watts up to its rating. Chargers with a minimum current aren't modeled.
- **May a driver take a charger that was freed earlier in the same quarter hour?** No, since plugs go by the quarter hour. So if one van leaves at 22:05, another that's back at 22:10 needs the attendant, or goes without that charger all night. Allowing it would rely on both times being right to the minute.
- **How near the best must a large depot's plan be, and how long may it take?** The search stops after a fixed effort. One night of 600 vans under a tight limit leaves 68 short, but only 33 if its slow chargers are left out of the input.
- **Must the same vans be ready under every tariff?** They needn't be. No tariff does worse than the plan without prices, but the search for savings can chance on a way to ready another van, so one tariff may leave a van short that another doesn't. Ruling that out would give up those gains.

## Rules that always hold
1. The chargers and the building together never draw more than the site's limit.
2. A van changes plugs only when someone is there to move it, and the attendant is never asked for more changes than agreed.
3. A cheaper hour is never chosen if it would leave a van short for its route.
4. A van charges only while it's at the depot and on a charger of its own, and no faster than that charger and its battery allow.
5. The charge printed for a van is what the printed settings give it, and a van that will be short is always named.
6. No van goes short if it would get more from an idle charger, with the power and plug changes that are left. README.md says which chargers count.
7. No reserve is charged at the cost of a route.

## Other rules
- A van charges only in quarter hours that it's at the depot for the whole of, but holds its plug through any that it's partly there for.
- The building counts at its highest use within each quarter hour. The plan ends with the quarter hour in which the last van leaves, and later use isn't looked at.
- A short van may be left unplugged beside a free charger, if there's no power to spare for it.
- The attendant can make a change at any quarter hour that starts within a shift, so not at the shift's end.
- When the clocks go back, a time that comes twice is read the safe way: a van charges as if it returned late and left early, but holds its plug as if it returned early and left late. A stay that's wholly within the repeated hour is refused. Shifts are short and the building's higher use counts. A price or the plan's `start` begins at the first of the two. A time that's skipped means the moment of the jump, except that `start` is refused.
- Of quarter hours at the same price, earlier ones are preferred. A negative price doesn't buy more than is needed.
- A van whose route is beyond its battery is charged toward full, and reported as short.
- A van that covers its route but not its reserve is marked, and counts as ready.
- Printed charges and routes are rounded down, and shortfalls up.
- Names are compared without regard to case, and unknown fields are refused.
- The same input always gives the same plan.
- To keep the arithmetic exact, the input is limited to 100 MW, batteries of 10,000 kWh, and a million for a route's km, a model's Wh per km and a price.
