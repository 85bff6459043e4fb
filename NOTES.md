# Notes

## Open questions
- **Do permanent stations count?** SPEC.md says that a station counts only after its checks pass, so
  there's no way to enter one that's already running. Coverage starts from an empty network.
- **Does distance matter?** SPEC.md speaks only of compass direction, so a far site is as good as a
  near one in the same direction. The coordinator should enter only sites that are near enough.
- **What if a road or a cutoff changes while a crew is out?** The change is accepted, since it's a
  fact, and the crew's orders then say to turn back. Nothing is pushed to the crew: it has to ask.
- **One earthquake or several?** One server runs one deployment. Another needs its own data folder.

## What must always hold
1. A station counts toward coverage only after its checks pass.
2. Gaps are right, including one that spans north.
3. Two crews are never sent to one site.
4. No crew is given work unless the recorded road times get it back to base before its cutoff.
5. A crew is sent to the reachable site that most improves the network, if there is one.
6. Only a coordinator enters sites, roads, aftershocks and crews, and only a crew's own people or a
   coordinator report for it.
