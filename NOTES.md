# Notes

## Open questions about the spec
- **Do emergencies use up the allowance?** Here they do, since road users wait just as long. So
  they can leave a day overspent, and ordinary openings are then refused.
- **Which day pays for a queue that runs past midnight?** Here it's the day on which the opening
  starts, by Dutch clocks.
- **How fast does a queue clear?** The spec gives no rate, so engineers also enter the road's
  capacity. Both directions of the road count as one queue.

## Rules that must always hold
1. An opening is charged for all the waiting that it adds until its queue clears, counting the cars
   left from the one before, and no waiting is charged twice.
2. No ordinary opening is allowed if it would take a day over its allowance.
3. No ordinary opening is allowed if it would stop the road during any part of a ban.
4. A boat that fits under the bridge never causes an opening, or makes one longer.
5. An emergency opening is always allowed, and its record is never lost.
6. A time that's offered, or a boat that's said to be able to share, is allowed if the keeper asks
   for it before anything else changes.
