# Notes

## Open questions about the spec
None.

## Rules that must always hold
1. A train with a reordered or missing probe, or with a gap beyond the configured multiple of its
   median gap, contributes no estimate.
2. A train's estimate is its packet bits, times one less than its packet count, over its spread. It
   never overflows, and doesn't depend on how soon after a start the train came.
3. `QUERY`'s figure is the median of the latest `--window` accepted trains, and a rejected train
   never changes it.
4. A site's figure is the median of its own recent trains. Only an accepted train of its own, or
   ageing, changes it, so a site that has a recent train is never forgotten.
5. There's no figure until the configured minimum number of trains has been accepted.
6. `coarse` is exactly the number of trains with a spread under 100 microseconds, among those that
   the median is taken from.
7. Each train is counted once, as accepted or under one reason for rejection. None is counted a
   second time before its timeout has passed, unless 65,536 others have been judged since it was.
8. A query sees a state that some order of the arrivals explains, with every probe that was read
   before it.
9. Every kept site can be found by listing, with the figure that a site query would give at that
   moment. No reply has a site twice or out of order.
10. Nobody can use the responder to flood someone else: no reply is larger than its query, counting
    its newline.

## Other rules
These are the ones that neither SPEC.md nor README.md gives.

- The median of an even number of values is the lower middle one, for gaps and for estimates. So the
  figure is always one that was measured, and a long gap can't hide by raising the median.
- If half of a train's gaps are short they're the median, and the others can then be outliers. In a
  train of three probes, one short gap does that.
- A train of two probes has only one gap, so it's never an outlier, even if the clock jumps forward
  during it.
- A spread over a second is estimated like any other.
- A train that the responder is too stalled to read in time is `lost`. One that overflows the
  socket's buffer so that none of its probes gets in is counted nowhere.
- A change of date doesn't age a site's trains.
- In the line to be forgotten, trains that are judged at the same instant count in the order that
  they were judged. No query, rejected train or late probe moves a site that's kept.
- A train that's lost or crowded out counts for the site that sent it, at the time that it's judged.
  So a train that was open when its site was forgotten can add the site again.
- A late probe counts for its site if that's kept when the probe comes, even if its train was judged
  before the site was last added. It logs nothing.
- A site query or a list query has exactly one space before its address, and its padding may mix
  spaces and zero bytes. An address with brackets, a zone such as `%eth0`, or an IPv4 part with a
  leading zero gets no reply.
- Link-local senders with the same address are one site, whatever their interface.
- A query to a broadcast address gets no reply, since a reply can't come from there.
- Log lines that nobody reads in time are dropped, and don't hold up probes. They can hold up the
  exit, by about five seconds.
