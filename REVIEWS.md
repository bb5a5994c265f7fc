# Reviews

## 2027-01-07, at db83078
One small bug, and none in `--read-time`. All of this was tried on the built program, with real
sockets.

### Bugs
1. **A reply whose time is over the protocol's limit isn't ignored.**
   - Input: run `--listen 127.0.0.2:9000 --peer 127.0.0.1:9000 --advertise chat`. The peer answers
     each registration with a ticket of 10^15 + 1 microseconds: `TAR1`, the byte 5, the serial
     number, and `00 03 8d 7e a4 c6 80 01`.
   - Right answer: `"throttled":0,"silent":1`, and another try 5 s later. README.md says that times
     are "up to 10^15 (31 years)" and that "anything else is ignored".
   - What it did: it printed `"throttled":1,"silent":0`, and sent that peer nothing more in the 12 s
     that I watched. A `registered` reply with that lifetime counted as `"accepted":1`, and widened
     the radius. Times up to 2^60 are taken, and 2^60 + 1 is ignored. No node of this program sends
     such a time, so it takes a faulty peer.

### For the owner to decide
README.md or NOTES.md allows each of these, but it could hurt a user. The worst are first.
1. **One host can fill most of every search.** With the default options, a low address registered 60
   ports, beside 100 other hosts. In each of 20 searches with `--want 50`, it was 48 to 60 of the 54
   to 64 advertisers found. Should reading start at a random position, or an address have a limit?
2. **After a peer restarts, searches say `"all"` and find nobody.** With one peer and the default
   options, that lasted 29 s, until the advertiser renewed, and the radius widened to 256. A source
   also gets a whole new allowance. Should a node that has just started say so?
3. **One reply can keep an advertiser from a peer for good.** A ticket or a lifetime of 31 years is
   allowed and obeyed. Should an advertiser come back after some longest wait?
4. **Waits for turns can be long, where NOTES.md says "a little longer".** These are with 300 dead
   peers. Should pages and renewals go ahead of lookups?
   - Beside 100 other searched topics, `--want 2000 --read-time 200ms` at a peer that answers at once
     found 32 and 160 advertisers in two of seven searches. Alone, it always found 2,000.
   - Beside 1,000 searched topics, renewals that were due every 2 s came up to 6.3 s apart. So with
     `--ad-lifetime 4s` the advertisement was missing from 14% of lookups, though `--timeout` was
     500ms. That node took 440 MB, and 3,000 topics among 300 live peers took 2.1 GB.
5. **Output that's read slowly is dropped too,** and not only output that nothing reads. With
   `--want 100000`, `--search-pause 1s` and a reader that takes 1 MB a second, 5 of 17 lines were
   lost, and the node missed 5 of 49 lookups. It warned on standard error, and no line was cut short.
6. **The other limits are as they're described.**
   - With `--read-time 1s`, five searches of a slow peer all found the same 64 of its 200.
   - A newcomer to a table of busy sources got ten tickets in ten tries.
   - With 40 topics where a peer can keep 30 renewed, 10 lapsed. With 30, none did.
   - With `--per-window 100000`, one address shut everyone else out for 57 s.
   - With a dead peer, `--timeout 3s` and `--ad-lifetime 2s`, an advertisement was missing a quarter
     of the time.
   - Another port of an advertiser's address used up its window.

### What else was tried
- The ticket's seven cases, peers with 15, 16, 17 and 32 advertisers, and odd values of the options.
- 353 random networks, five searches each, against a new model written from README.md. They mixed
  slow, throttled and silent peers, IPv6 advertisers, `--want` and `--read-time`. All agreed. Another
  47 were left out, since a fast peer raced with `--read-time 1ms`.
- Six sources at once, with a `--per-window` of 1, 3, 64, 65 and 500. No ticket was early, and no
  window was overrun. An advertisement was listed until its renewal expired, and not after.
- Empty, short, oversized and 200,000 random datagrams, and replies of the wrong kind or with a time
  of zero. Wildcard, IPv6 and IPv4-mapped addresses, and a topic with quotes and a newline.
- Eight nodes reading one node's 100,000 advertisers at once, 30,000 peers, 9,000 searches in a row
  with steady memory, SIGTERM while busy, and testnet.py with 200 and 300 nodes.
