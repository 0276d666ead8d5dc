# Reviews

## 2027-01-07, at 05c4cd7: no bug found

### What was tried
All of it ran against the built program, on loopback. No real bottleneck, change of date or
wildcard `--listen` was tried.
- 62,500 probes of interleaved good and faulty trains from 30 sites, under 25 sets of small limits.
  `QUERY`, `SITE` and paged `LIST` replies all matched a separate model, which took each train's
  spread from the log.
- Gaps on each side of the multiple, ageing, timeouts, extreme options, the largest id and probe, a
  spread over a second, and many spellings of an address, with IPv4, IPv6 and mapped senders.
- Empty and malformed datagrams, source port 0, clients that leave before their reply, a 12-second
  flood, a restart, and a responder that's paused past its deadlines.
- 4,096 open trains of 1,023 probes, a window of 100,000, and 300,000 sites through 100,000 places.
  Three clients paged that list at once while trains arrived, and none was lost. The slowest reply
  that was timed took 0.25 s, when 100,000 trains aged out together.

### For the owner to decide
These follow the written rules, but could hurt a user. The worst is first.
1. **Bunched probes raise the figure with no warning.** Trains of eight 1,250-byte probes, 2 ms
   apart, read 5.0 Mbit/s. With every second gap closed up, as when a receiver takes packets in
   batches, they were all accepted and read 8.7, with `coarse` 0. Only NOTES.md says that a short
   gap isn't an outlier. Should it be one?
2. **One site too many can leave every site with no figure.** At the defaults, 1,000 sites took
   turns to send one train each, for eight rounds, and all had a figure. With 1,001, all 8,008
   trains were accepted and no site had one, since each was forgotten just before its next turn.
   Nothing in the log or the replies says that a site was forgotten. Should something?
3. **A stranger can erase the sites' figures.** One pair of 16-byte probes from each of 1,000 new
   addresses took a real site from 10 Mbit/s to null. And 4,096 first probes from one address
   crowded out another site's open train. README.md's answer is a firewall. Is that enough?
4. **A sender that reuses its ids gets the old figure.** Seven trains at 5 Mbit/s, and then seven at
   0.5 from the same port with the same ids, left the site at 5 with nothing rejected. That's what
   a sender with a fixed port and a counter does if it's run twice in a minute. The only sign is
   `QUERY`'s `ignored_datagrams`, which a site's reply doesn't have.

The bad estimate just after a start, which NOTES.md warns of, didn't show in 30 starts.

### Two small things that README.md gets wrong
- With port 0 in `--listen`, the responder doesn't ask for a 1 MiB buffer, and had 208 KiB. Of 20
  trains of 1,024 probes of 1,500 bytes, sent with no pause, 8 were `lost`. On a fixed port none was.
- "About 40 bytes a train" leaves out each site's own cost. With 100,000 sites of one train each,
  the process took 60 MB. With full sites at the defaults it took 51 MB.
