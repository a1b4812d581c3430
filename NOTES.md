# Notes

## Rules that must always hold

1. The same address in the two companies is never assumed to be one machine.
2. A conversation and its bytes count once, however many routers saw it, on whichever sides of a
   translator, and whether or not its row is shared.
3. An unanswered connection attempt never establishes a dependency, however late its translation comes.
4. Traffic through a translator goes to the machine that held the address at that time, and never to
   an earlier or a later holder. If its sessions were all logged in time, and lead to one client and one
   server, it's listed under those two. However late a translation comes, it never hides a dependency.
5. A dependency is never forgotten, however rarely it's used, and a restart doesn't lose it. Nor does
   it lose any of its dates, days, conversations or bytes. Only an outside host's may be kept in a
   shared row.
6. Traffic gets the same client and server whether a router reports it in one two-way record or in
   two one-way records with the same times.
7. Two machines are never put in different groups if one depends on the other, unless the operator
   said that the service or one of the machines is shared, or a planner waived that dependency.
8. A dependency between machines on different weekends is listed under both, however rare it is and
   whenever it was first seen. It's a conflict unless it's shared or waived.
9. Only a listed router can add to the map. Only a planner with a token can read it, or change a
   waiver or a date.
10. Each change to the plan is made whole or not at all, survives a crash once it's answered, and
    alters no dependency.
11. A command that's accepted with an address answers, and changes the plan, exactly as it would with
    that machine's full name. A full name never stands for any other machine.

## Other rules

### Records

- Only TCP and UDP count. Records of packets that a router says it dropped are ignored.
- A record with a port of 0 is `unusable`, so a datagram's later fragments add no bytes.
- A flow needs a start and an end, and can't begin more than 400 days before it's exported.
- A router whose export time is over two seconds from the collector's is taken to have a wrong
  clock, and its records are shifted. So replayed datagrams count as happening now.
- Records that come before their template are lost. Templates survive a restart.
- The limits are 1,024 exporters for each router's address, 256 templates for each exporter, 512
  fields in a template, 256 vantages of one conversation, 256 records of one translated port (a
  lasting flow's count as one), and two layers of bindings between a session and its server.

### Conversations

- Records with the same ends and ports are one conversation until there's a minute of silence. Two
  that were counted apart stay two in `conversations`, even if a later record bridges them.
- TCP is answered if both ends acknowledged something by more than a bare reset. Without flags, one
  end's packets must be counted, and average over 100 bytes. UDP is answered if both ends sent
  something.
- If the records with flags show one end's attempt, the other's bare reset and nothing more, records
  without flags don't make an answer. A row that they made before the flags came stays.
- A direction's bytes are the most that one vantage reported. A vantage is one router's source port,
  input interface, and ingress or egress.
- Records from one vantage with the same ends, start, end, packets and bytes count once, in one
  datagram or several. The start may match by the router's clock or by ours. A record is known again
  for as long as its conversation is remembered, if it's among the last 64, and otherwise for
  `remember_seconds`.
- A record that may repeat a forgotten conversation is `late`. It shows a dependency, but adds no bytes.
- A conversation's days and dates run from when both ends had been heard until one was last heard.
- Which end began first only shows the server if a two-way record's `biflowDirection` is 1 or 2, or
  else if one router saw both begin within five seconds, in one record or two. Less than a millisecond
  counts if both starts are timed that finely. For TCP it's `handshake`, and takes a SYN from each end.
  For UDP it's `timing`.
- When memory is short, conversations are forgotten early, though each still waits `wait_seconds`
  for its answer, or for the flags of a refusal. Then datagrams are dropped. Both are logged.

### Translations

- If a translation comes between a conversation's records, those that aren't counted yet go with the
  rest to the real machines. If they may be several holders' traffic, the rest joins them under the
  address that the router saw.
- A part that was counted before its translation came stays under the address that the router saw.
  The rest is added to that row, unless both ends go on for over five more seconds, or it's reported on
  the translator's other side. Then it's listed under the real machines, and each row has both
  directions of its part.
- A flow stops waiting for a translation if its conversation would otherwise be forgotten unanswered,
  or be counted without its flags.
- A translator's record is kept for `wait_seconds` and `remember_seconds` together after its session's
  end. A flow that comes later is read without it.
- A flow that two machines could have sent through one translated port is left out. So is one that's
  near only sessions that it lies outside, and reaches more than five seconds from.
- A flow that spans sessions for several of one machine's ports is `ambiguous`, unless `ports` would
  make them all the client's. Then it waits like an alias's, and counts if no more than one of them
  has a conversation of its own.
- One holder's end doesn't end another's session, if it's stamped within five seconds of that one's
  start, or its own start came first. Any other end shows that the port has changed hands since.
- An address that has been a stand-in stays one, so its machine's own traffic also waits longer.
- A gateway's flow is placed only by a session that came to the gateway's port, and not by a binding
  or `static` alone. If sessions fit it for both companies, it's `unplaced`. `ROUTERS` counts it once
  it has waited `wait_seconds`.

### Outside hosts

- Outside hosts get their rows in the order that they're counted, and then that they began. Rows that
  are already saved count towards the 100. An alias with no translation has its 100 like a machine.
- An outside host in a shared row is never a `known_service`, and the row is one of SERVICES' `dependents`.

### Commands

- Anything that isn't a command closes a planner's connection, even a command with too few or too many
  words. So do a line of over 1,024 bytes, and ten idle minutes.
- A machine is in the map only once it has a dependency. Asking about any other is an error.
- An address by itself doesn't find the machine behind a static alias, or a host in a shared row. One
  that two companies have is refused even for an outside host or an UNWAIVE. A company that has left
  the config still counts while the map has its machines, both for their addresses and as the start of
  a full name.
- A waiver may name any name in the map, even an alias or an outside host. It matches rows by their
  names, so one for an alias doesn't cover the machine behind it.
- A waiver's `covers` counts every dependency that matches, even if it's shared, has an outside host
  or matches another waiver.
- Any planner may remove any waiver. One that's removed and made again is the newest.
- A change that can't be saved gets an `ERR` that says whether it may have been saved anyway.
- If the config stops calling a dated machine one of the companies' own, it's still listed on its
  weekend, but its dependencies are no conflicts. It has no group, so it can't be moved meanwhile.

## Known limits

These are the cases where the map can be wrong, even against the rules above.

### Missing or false dependencies

- One-way UDP, such as syslog, isn't a dependency. It looks like an attempt that nobody answered.
- Where no router gives TCP flags, a refused attempt looks answered if either end's packets are large.
- Running totals (`octetTotalCount`), Cisco ASA's counters, NAT events for port blocks or whole
  addresses, and sFlow aren't read. `ROUTERS` shows them as `unusable` or `malformed`.
- NetFlow 9's `OUT_BYTES` makes no answer, and nor does a two-way TCP record with reverse bytes but no
  reverse packets or flags. `ROUTERS` counts both as good `flows`.
- A conversation's two directions are only sure to meet if they come within `wait_seconds` and
  `remember_seconds` together. If each is seen on a different side of a translator, its record has to
  be in time too.
- A load balancer's clients are listed under the servers behind it, so its own address looks unused.
- Traffic within a subnet that's left out of `networks` goes to the outside hosts' shared row.
  Correcting the config doesn't bring it back, so a rare job has to run again.
- A group is all that a chain of dependencies joins, however rare or small, apart from what's `shared`
  or waived.

### Backwards dependencies

- A TFTP server answers from a new port, so it's listed as depending on its client, and there's no
  row for udp/69.
- UDP from a reserved port to a higher one, as from 900 to 20048, is backwards, since `ports`
  outweighs `timing`.
- A port that has once served, as in a passive FTP transfer, may be taken for a `known_service` when
  its machine later connects from it.
- If a handshake's two starts are timed in the same whole millisecond, they don't show who began.
  Between two high ports, that leaves a `guess`.

### Translators

- If a translator's record is lost or late, each side is listed, with its bytes, under the address
  that it saw. Late means after half of `remember_seconds` for an alias or a known stand-in. Otherwise
  it's after `wait_seconds`, as for a load balancer's first record, a translation of only the port, or
  one that overrules a static alias. A record that's too late takes no bytes back, but it does mark a
  stand-in.
- If none of a port's holder's records has come, its flow may go to a holder whose session still
  seems open, or is within five seconds, and nothing marks the row. So may a flow that's all within
  five seconds of a handover, if one of its holder's two records is lost.
- If a translator gives one conversation several ports in turn, and it's only reported after the
  translator, just its largest session's bytes count.
- A session without a destination is a binding. If several overlap on one port, as a published
  server's do, only the latest may be kept. Traffic after the first one's end may be listed under the
  alias, or left out as `ambiguous`. NAT64 without destinations lists a conversation twice.
- A session or a binding whose end isn't reported is forgotten once it has been idle for 25 hours. So
  a monthly job to a published server is listed under its alias, unless that's in `static`. Stopping
  the collector for that long forgets them all.
- A host's own session is only told from its guest's if one exporter logs both, which means the same
  address, UDP source port, format and observation domain. Otherwise they're followed in turn, to the
  guest. So are sessions that an earlier version saved, and one that changes its destination too.
- If such a host's own traffic is reported before it's translated, without post-NAT fields, it looks
  just like the guest's, and is given to the guest.
- If one exporter logs a guest's session in two stages, and the second changes only the source port,
  the traffic after that is given to the host.

### Bytes and dates

- Traffic that's split between routes is undercounted, and sampled counts aren't scaled up.
- Bytes count twice if one vantage's two copies differ at all, even by a millisecond. So they may if a
  datagram is delayed by over a minute, since that looks like a wrong clock.
- An outside host has a name in each company. So if one company reaches it through the other's
  routers, the conversation is listed once under each company's name.
- A new conversation is `late`, and adds no bytes, if its record begins less than a minute after the
  end of a forgotten one of the same dependency, or before that. This happens to a long connection
  that's only reported at its end, and with an active timeout of 30 s and a `remember_seconds` of 60.
- In shared rows, the last forgotten conversation's end is kept for about a million dependencies. A
  record there that began before the ends that made way is `late` too.
- The days between a server's first and last answers in one conversation count as use, even if it was
  silent on them.
- If a router times IPFIX by its uptime and reboots, its flows are backdated until it sends its new
  boot time. That spoils their rows' dates and rhythms for good, and their bytes may be `late`.
- A wrong clock on the collector spoils dates for good too. After one that was fast, those rows' new
  conversations are `late` until the real time catches up.

### Memory, disk and time

- An answer is built whole, and if it doesn't fit in `STET_MEMORY`, the connection is reset with no
  `ERR`. That can happen to any large answer. WEEKEND's takes about 500 bytes for each dependency, and
  `WEEKEND none` may list every outside row.
- Datagrams that can't be saved are logged, but leave no mark in `ROUTERS`. Those that are still on
  their way to the disk at a shutdown are lost.
- A flow that waits for a translation is saved again every `wait_seconds`, so a short wait wears the
  disk. With a wait of 1 and 100,000 such flows, an idle server wrote 16 MB a second.
- A long config slows the commands. With 150,000 dependencies, 1,000 `networks` and 500 `shared`
  entries, the slowest took 5.5 s.
