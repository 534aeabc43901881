# Notes

## Open questions about the spec
- Does a hawk fly above the cover? The spec has one sight test for predators and shading, so hawks
  come in low here, and scrub and mounds hide them as they hide jackals.
- Can the player see a predator that no sentry has seen? Not here, or sentries would have little to do.
- Two meerkats may want a burrow's last place. The one who is nearer to it gets it.

## Rules that must always hold
1. No alarm sounds unless a sentry has a clear line of sight to a predator.
2. The shading never lies: ground is shaded as watched exactly where a predator would raise an alarm.
3. An alarm sends everyone who hears it toward a burrow, and disturbs nobody else.
4. A fleeing meerkat never passes over a nearer burrow that has room.
5. No burrow ever holds more than its capacity.
6. Standing sentry always costs food, and only digging brings any in.
7. Nobody is chased out of a burrow, and the evening tally accounts for all six.
