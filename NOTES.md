# Notes

## Open questions
None.

## Rules that always hold
These hold for a plan and for a replan, with or without priority. Rules 3, 7 and 11 rest on a search, and README.md says where it can miss.

1. The chargers and the building together never draw more than the site's limit.
2. A van changes plugs only when someone is there to move it, and the attendant is never asked for more changes than agreed, less those already made.
3. No van is left short for the sake of a cheaper hour, whether that takes its power or its charger.
4. A van charges only while it's at the depot and on a charger of its own, and no faster than that charger and its battery allow.
5. The charge printed for a van is what the printed settings give it, and a van that will be short is always named.
6. No van goes short if it would get more from an idle charger, with the power and plug changes that are left. README.md says which chargers count.
7. No van is left short for the sake of a reserve, whether that takes its power or its charger.
8. A replan starts from the plugs and charges that the manager gave.
9. A charger gives no power in any minute that it's out of service.
10. No charger is ever set above 0 W and below its `min_watts`, or set at all for a battery that takes less than that.
11. No priority van that could be ready is left short for the sake of a van without priority.
12. A short van passes up no spare power that its charger and battery could take. If it ends too full for a charger that it drew from, that goes for the quarter hours from its last draw on.

## Other rules
- A driver may plug into a free charger on returning, and unplugs on leaving. Every other change takes the attendant, including any for a van that was back before a replan's `time`.
- When not every van can be ready, as few priority vans as possible go short, then as few others, and then by as little energy as possible. So one van may be far short, where all could have been a little short. A priority van that can't be made ready has no more right to power than any other.
- If the building alone is over the limit during the plan, the night is refused. A replan doesn't look at its use before `time`.
- A plug change is taken to be done as its quarter hour starts.
- If the attendant can't change both plugs in one quarter hour, a night with a van already back or a charger out of service moves a van between chargers in two steps. An ordinary night doesn't look for that move.
- A charger can be set to 0 W, or to any whole number of watts from its `min_watts` up to its rating. It's set to 0 W in each quarter hour that it's out of service for any of.
- A van that needs less than `min_watts` to finish its route or reserve gets `min_watts`, if the site and its battery allow that. Its other quarter hours are turned down to make up for it: the dearest first, and of those at one price, the latest. It ends up beyond its route and reserve by less than one quarter hour at `min_watts`.
- What a minimum forces a van to buy counts toward the cost. So a plan may buy a little too much in cheap quarter hours, where the exact amount would cost more.
- A driver may not take a charger that was freed earlier in the same quarter hour. If one van leaves at 22:05, another that's back at 22:10 needs the attendant.
- Each search stops after a fixed effort, so a large depot's plan may be far from the best. A few minutes' more planning is better than a short van, but a small depot should stay quick.
- A depot whose chargers can each serve an early van and then a late one, with power to spare, has every van ready, up to at least 500 chargers and with any tariff or reserve.
- No tariff or reserve gives a van less of its route than one price and no reserve would. One may give it more, by the search's luck.
- If the cheaper plan would take charge from a van, the plan made without prices is printed, with a warning on standard error. The warning doesn't change the exit code.
- A van charges only in quarter hours that it's at the depot for the whole of, but holds its plug through any that it's partly there for.
- The building counts at its highest use within each quarter hour. The plan ends with the quarter hour in which the last van leaves, and later use isn't looked at.
- A short van may be left unplugged beside a free charger, if there's no power to spare for it.
- The attendant can make a change at any quarter hour that starts within a shift, so not at the shift's end.
- When the clocks go back, a time that comes twice is read the safe way: a van charges as if it returned late and left early, but holds its plug as if it returned early and left late. A stay that's wholly within the repeated hour is refused. Shifts are short, periods out of service are long, and the building's higher use counts. A price or the plan's `start` begins at the first of the two. A time that's skipped means the moment of the jump, except that `start` is refused. A replan's `time` is refused if it's skipped or comes twice.
- In a replan, a van that leaves at `time` has left, and one that returns at `time` still has its driver, as does one whose return is skipped by a jump to `time`. The entries for vans that have left still have to be valid.
- Of quarter hours at the same price, earlier ones are preferred. A negative price doesn't buy more than is needed.
- A van whose route is beyond its battery is charged toward full, and reported as short.
- A van that covers its route but not its reserve is marked, and counts as ready.
- Printed charges and routes are rounded down, and shortfalls up.
- Names are compared without regard to case, and unknown fields are refused.
- The same input always gives the same plan.
- To keep the arithmetic exact, the input is limited to 100 MW, batteries of 10,000 kWh, and a million for a route's km, a model's Wh per km and a price.
