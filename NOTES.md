# Notes

## Open questions about the spec
None.

## Rules that must always hold
1. A train with a reordered or missing probe, or with a gap beyond the configured multiple of its
   median gap, contributes no estimate.
2. A train's estimate is its packet bits, times one less than its packet count, over its spread,
   and working it out never overflows.
3. `QUERY`'s figure is the median of the accepted trains, and a rejected train never changes it.
4. There's no figure until the configured minimum number of trains has been accepted.
5. Each train is counted once, as accepted or under one reason for rejection. None is counted a
   second time before its timeout has passed, unless 65,536 others have been judged since it was.
6. A query sees a state that some order of the arrivals explains.
7. Nobody can use the responder to flood someone else: no reply is larger than its query.
8. `coarse` is exactly the number of coarse trains among those that the median is taken from. An
   accepted train is coarse when its spread is under 100 microseconds.
9. A site's figure is the median of its own recent trains. No other site's train is ever in it, nor
   one that has aged out.
10. Only an accepted train of its own, or ageing, changes a site's figure.
11. Every kept site can be found by listing, and no reply has a site twice or out of order.
12. A listed site's figure is the one that a site query would give at that moment.
13. A site that has a recent train is never forgotten.
14. A train's estimate doesn't depend on how soon after a start it came.

## Other rules
- The median of an even number of values is the lower middle one, for gaps and for estimates. So the
  figure is always one that was measured, and a long gap can't hide by raising the median.
- Estimates are in bits per second, rounded down. A spread over a second is estimated like any
  other.
- `QUERY`'s figure is the median of the latest `--window` accepted trains, from all senders.
- A site's train is recent while it's among that site's latest `--window` accepted trains, and less
  than `--site-age` has passed since it was accepted. A change of date doesn't age it.
- A site has a figure only while `--min-trains` of its trains are recent.
- At most `--max-sites` sites are kept. Whatever its train's verdict, a new site takes the place of
  the first in line only if that site has no recent train. Otherwise it's left out.
- In the line to be forgotten, trains that are judged at the same instant count in the order that
  they were judged. No query, rejected train or late probe moves a site that's kept.
- A train that's lost or crowded out counts for the site that sent it, at the time that it's judged.
  So a train that was open when its site was forgotten can add the site again.
- A late probe counts for its site if that's kept when the probe comes, even if its train was judged
  before the site was last added. It never adds a site, and logs nothing.
- A site query or a list query has exactly one space before its address, and its padding may mix
  spaces and zero bytes. An address with brackets, a zone such as `%eth0`, or an IPv4 part with a
  leading zero gets no reply. Link-local senders with the same address are one site, whatever their
  interface.
- A list's reply has as many sites as fit in its query's size, counting the newline. It has `next`
  only if some didn't fit, so a long list takes several queries.
- A list shows no rejections, so a site whose new trains all fail keeps its figure there until its
  recent ones age out.
- Each reply of a long list is of its own moment. Following `next` finds every site that's kept
  throughout, once, but may miss one that's added or forgotten meanwhile.
- A coarse train isn't rejected, since on a fast link only the delayed trains would be left. Its
  estimate counts like any other.
- A probe's size is its UDP payload, without headers. With 1,472-byte probes over IPv4, the figure
  is 1.9% below the link's capacity at the IP layer.
- Traffic that shares the link lowers the figure, with no warning.
- Nothing checks who a sender is, and anyone may list the sites or ask about any of them.
- A train that's under way at `listening on` loses its earlier probes, and so counts as `lost`.
- A train is judged as soon as it has as many arrivals as its first one promised. A copy of a probe
  that comes after that is ignored, and doesn't take back the estimate.
- A train that has several faults is counted under the first in README.md's table. One that's
  crowded out isn't looked at further.
- A gap of exactly the multiple is allowed. A short gap isn't an outlier, so it raises the estimate.
  But if half of the gaps are short they're the median, and the others can then be outliers. In a
  train of three probes, one short gap does that.
- A train of two probes is allowed. It has only one gap, so it's never an outlier, even if the clock
  jumps forward during it.
- The timeout runs on when probes are read, so a train that the responder is too stalled to read in
  time is `lost`. So is one whose probes overflow the socket's buffer, unless none of them got in,
  and then it's counted nowhere.
- A flood of trains can get good ones lost or crowded out, though it adds no estimate unless its own
  trains are accepted. A firewall is the defence against floods and forged trains.
- `QUERY`'s figure doesn't age: it stays until more trains are accepted. Its counts are since the
  start.
- A query sees every probe that was read before it.
- A reply comes from the address that its query was sent to. So a query to a broadcast address gets
  none.
- Log lines that nobody reads in time are dropped, and don't hold up probes. They can hold up
  the exit, by about five seconds.
- SIGTERM or SIGINT drops the open trains and exits with 0, even before `listening on`. A bad option
  exits with 2, and a port that can't be used with 1.
