# Notes

## Rules that always hold
These hold for a plan and for a replan. Rules 4 and 5 rest on a search, and README.md says where it can miss.

1. The chargers and the building together never draw more than the site's limit.
2. A van changes plugs only when someone is there to move it, and the attendant is never asked for more changes than agreed, less those already made.
3. A van charges only while it's at the depot, on a charger of its own that's in service. Each setting is 0 W, or else at least the charger's `min_watts` and no more than the charger and the battery allow.
4. No van is left short for the sake of a cheaper hour or a reserve, whether that takes its power or its charger. No tariff or reserve gives a van less of its route than one price and no reserve would.
5. No priority van that could be ready is left short for the sake of a van without priority.
6. A short van passes up no spare power that its charger and battery could take, and no idle charger that would give it more with the power and plug changes that are left. README.md says which quarter hours and chargers count.
7. The charge printed for a van is what the printed settings give it, and a van that will be short is always named.
8. A replan starts from the plugs and charges that the manager gave.

## Other rules
These are the rules that neither SPEC.md nor README.md gives.

### When vans go short
- When not every van can be ready, as few priority vans as possible go short, then as few others, and then by as little energy as possible. So one van may be far short, where all could have been a little short.
- A priority van that can't be made ready has no more right to power than any other. It may get nothing, even if it could have come very close.
- A short van may be left unplugged beside a free charger, if there's no power to spare for it.
- A few minutes' more planning is better than a short van, but a small depot should stay quick.

### Plugs
- A plug change is taken to be done as its quarter hour starts. The attendant can make one in any quarter hour that starts within a shift, so not at the shift's end.
- A van holds its plug through any quarter hour that it's partly there for. So if one van leaves at 22:05, another that's back at 22:10 needs the attendant to get that charger. With no attendant, the charger may stand empty all night.
- If the attendant can't change both plugs in one quarter hour, a van moves between chargers in two steps. The search looks for that move only on a night with a van already back or a charger out of service.

### Cost
- Of quarter hours at the same price, earlier ones are preferred. A negative price doesn't buy more than is needed.
- A plan may buy a little too much at a charger's minimum in cheap quarter hours, where the exact amount would cost more.
- Each search stops after a fixed effort, so a large depot's plan may cost far more than the best.

### Times
- The plan ends with the quarter hour in which the last van leaves. If the building alone is over the limit during the plan, the night is refused. Its use after the plan, or before a replan's `time`, isn't looked at.
- When the clocks go back, a time that comes twice is read the safe way: a van charges as if it returned late and left early, but holds its plug as if it returned early and left late. A stay that's wholly within the repeated hour is refused. Shifts are short, periods out of service are long, and the building's higher use counts. A price or the plan's `start` begins at the first of the two.
- When the clocks go forward, a time that's skipped means the moment of the jump, except that `start` is refused.
- In a replan, a van that leaves at `time` has left, and one that returns at `time` still has its driver, as does one whose return is skipped by a jump to `time`. The entries for vans that have left still have to be valid.

### Input and output
- Names are compared without regard to case, and unknown fields are refused.
- To keep the arithmetic exact, the input is limited to 100 MW, batteries of 10,000 kWh, and a million for a route's km, a model's Wh per km and a price.
- Printed charges and routes are rounded down, and shortfalls up.
- The same input always gives the same plan.
