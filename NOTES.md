# Notes

## Open questions
- **What do the two servers speak?** SPEC.md names no protocol, so README.md defines a small one, on a
  flat grid in metres. Real servers may need a change to src/servers.stet.
- **How much of the cigar has to be empty?** All of the first Fresnel zone, which is the safer reading.
- **May fine tiles be fetched for a link that is already known to be blocked?** The extra mast height
  can't be exact without them, so they are, but only where the worst obstruction could be.
- **Which mast is raised?** Both, by the same amount.

## Rules that must always hold
1. A link is never called clear while a doubtful stretch lacks data.
2. A link is never called clear if something stands in its way, nor blocked if nothing does.
3. Skipping fine tiles gives the same verdict as reading them all.
4. A tile already received is never fetched again in that run, however many links cross it.
5. Fine detail is fetched only where the coarse tiles leave a doubt.
6. The extra mast height is enough to clear the link, and is no more than it needs.
