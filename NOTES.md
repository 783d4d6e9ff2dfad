# Notes

## Open questions about the spec
- **Should a `refresh` that exits with 1 replace last year's tape?** Taken as no. The ticket says that a file that's already there is replaced, but rule 9 forbids it here, and the ticket doesn't lift that rule. Last year's tape may be the only copy of what's now lost. So it's kept, with `read`'s `kept the old file` line, and a new name gets the rescued patterns. A `refresh` that exits with 0 replaces it.

## Rules that must always hold
1. A clean or mildly worn tape gives back exactly the patterns that I saved, in order.
2. A damaged block is never passed off as a pattern.
3. Every block of the chosen recording with a good copy anywhere on the tape comes back once, in order, and so does every one that can be rebuilt. The rest are reported lost, once. If no block can be read, I'm told that.
4. Damage costs me only the blocks that it touches. Reading resumes at the next good one.
5. Inverting the tape's polarity changes nothing.
6. An hour of tape reads in seconds, and in no more memory than a minute does. Patterns that wait after a gap may take up to 5 MB more, however long the tape, and even if every group is one short. `refresh` may take the time and memory of `read` and `record` together.
7. A command never changes its input file, or leaves me half an output file.
8. Another recording's pattern is never mixed in.
9. A reading that exits with 1, by `read` or `refresh`, never replaces a file that has anything in it.
10. If no more of a group's blocks and spares are damaged than it has spares, all of its patterns come back, whichever those are.
11. A rebuilt pattern is exactly the one that I saved. Nothing damaged, and nothing from another group or recording, goes into it.
12. Spares never cost me a pattern whose own block is good.
13. The fresh tape is byte for byte what `record`, with that N, makes from the patterns that `read` gives. None of the wear is carried over.
14. If `refresh` exits with 0, the fresh tape has every pattern of the chosen recording, just as I first saved it.

## Other rules
- "Mildly worn" is up to 20 years in the wear model: 5% wow, 20% hiss and 10% stretch together, with no dropouts. A dropout costs the block that it lands on, unless spares make up for it.
- "Exactly what was saved" is the patterns. They come back in one standard layout, and a file in that layout comes back byte for byte.
- A WAV that's joined on after an odd number of bytes is heard a byte out of step. A worn one is then just noise, and nothing is said about it.
- "A small fixed amount of memory" is buffers whose size doesn't depend on the tape's length. There's a set for each core, up to eight, so a file takes more than a pipe does. The peak varies with how the cores take turns, so rule 6 is measured to within a quarter of a megabyte.
- Recordings are told apart by their count, and a 32-bit id that's worked out from the patterns. Two that share both, by forgery or by a chance of one in four billion, pass for one. What's rebuilt from a mix of them is dropped if any of it isn't a possible pattern, but it could be a wrong one.
- `refresh` writes nothing until the worn tape has ended. If the fresh tape can't be written, it exits with 2, as `record` does.
- If only spares of the chosen recording can be read, and they rebuild nothing, all of its blocks are reported lost. Nothing is saved, even under a new name, so there's no `kept the old file` line.
- A pattern that was rebuilt isn't reported as such if its own block turns up later.
- The weakest group is reported even if the reading exits with 1 because the tape has another recording.
- In the standard layout, one blank line separates patterns, `swing` is always given, and voices come in the machine's order. Silent voices are left out, but a wholly silent pattern keeps its `kick` line.
- A pattern file has no comments, since they couldn't come back from the tape. Its first mistake is reported with its line, and nothing is recorded. A file with no patterns is refused.
- If no block can be read, `read` can't say how many were lost. It exits with 1, and leaves the `-o` file as it was.
- Whether the `-o` file has anything in it is decided when the tape ends, and `refresh` looks again when it has recorded the fresh one. Standard output and standard error count as pipes, even if the shell sent them to a file, so `read worn.wav >> beats.txt` adds what was rescued.
- Recordings of the very same patterns are copies of one recording, however many spares each has. Those after a tape's 99th aren't mentioned.
- A WAV that's shorter than its header says is read as far as it goes, with a warning, but `age` refuses it. A data size of 0 or 0xffffffff means "to the end of the input", and `age` then writes 0xffffffff.
- `age` takes whatever lies between the end of the sound and the end of the whole file, as the header measures them, for other chunks, and leaves it out of its copy. `read` hears it as sound.
- A WAV in any other format, such as stereo or 48 kHz, is refused rather than converted.
- An output that's the input is refused, whether each is named or redirected. A command can't see behind a pipe, so `cat tape.wav | cassette read - -o tape.wav` does replace the tape.
- An output file is written under a hidden name beside it. After `kill -9` or a power cut that may remain, until the same output is saved again.
- The same patterns and `--spares` always give the same tape, and the same options and `--seed` (1 by default) give the same wear.
- `--wow`, `--hiss` and `--stretch` replace that part of `--years`. The limits are 200 years, 50% wow, 400% hiss, 100% stretch and 6,000 dropouts a minute.
- A worn tape is padded with a little blank tape, so that wow never cuts off its end. Sound that's too loud clips.
- From a pipe, `read` gives back blocks up to 12 seconds of tape late, and `age` writes about 12 seconds behind its input.
- `read` and `refresh` use several cores only if the tape is in a file, and the output goes to a file or to standard output. With a named pipe or a device as `-o`, they read as they would from a pipe.
