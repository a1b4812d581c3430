# Notes

## Open questions

- **Is one-way UDP, such as syslog, a dependency?** It looks the same as an attempt that nobody
  answered, so for now it isn't one.
- **Which machines "must be moved together"?** For now, all that a chain of dependencies joins,
  however rare or small. DNS alone would then join everything, so the operator can list the
  services and machines that everyone shares.

## Rules that must always hold

1. The same address in the two companies is never assumed to be one machine.
2. A conversation's bytes count once, however many routers saw it.
3. An unanswered connection attempt never establishes a dependency.
4. Traffic through a translator goes to the machine that held the address at that time, and never
   to an earlier or a later holder.
5. A dependency is never forgotten, however rarely it's used, and a restart doesn't lose it.
6. Two machines are never put in different groups if one depends on the other, unless the operator
   said that the service or one of the machines is shared.
7. Only a listed router can add to the map, and only a planner with a token can read it.
