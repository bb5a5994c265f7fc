# Notes

## Open questions
- **Is a source an IP address, or an address and a port?** Here it's the IP address, since a sender
  can pick a new port for every datagram. So nodes that share an address share a window.
- **How does a node learn of the others?** SPEC.md doesn't say. Here the operator lists them.

## Rules that must always hold
1. The log distance between two ids is the position of their highest differing bit. It's the same
   both ways, and it's zero only for equal ids.
2. A throttled reply never moves a topic's radius, and is never taken to mean "no advertisers".
3. No outcome moves a radius outside its configured bounds.
4. A ticket never tells a source to return before its window would accept it.
5. No source registers more often than its window allows, however many other sources there are.
6. An accepted advertisement can be found until its lifetime ends, and not after.
7. No datagram stops a node, or makes it send back more bytes than it was sent.
