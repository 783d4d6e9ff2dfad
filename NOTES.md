# Notes

## Open questions about the spec
- **How mild is "mildly worn"?** Taken as up to 20 years in the wear model: 5% wow, 20% hiss and 10% stretch together, with no dropouts. There's no error correction, so a dropout costs the block that it lands on.
- **Is "exactly what was saved" the patterns or the text file?** Taken as the patterns. They come back in one standard layout, and a file in that layout comes back byte for byte.
- **Can a tape hold several recordings?** Taken as no. The first good block says which recording is being read. Blocks of any other are counted and reported, but not given back.

## Rules that must always hold
1. A clean or mildly worn tape gives back exactly the patterns that I saved, in order.
2. A damaged block is never passed off as a pattern.
3. Every block that I saved is either given back or reported as lost, once. If no block can be read, I'm told that.
4. Damage costs me only the blocks that it touches. Reading resumes at the next good one.
5. Inverting the tape's polarity changes nothing.
6. An hour of tape reads in seconds, and in no more memory than a minute does.
7. A command never overwrites the input file that I named, or leaves me half an output file.
