# cassette

Keeps an imaginary drum machine's patterns on a simulated cassette. It records them as biphase-mark audio in a WAV file, ages the tape with wow, hiss and stretching, and reads them back.

    stet build -o tmp/cassette
    tmp/cassette record examples/beats.txt -o tmp/fresh.wav
    tmp/cassette age tmp/fresh.wav -o tmp/old.wav --years 20 --invert
    tmp/cassette read tmp/old.wav | diff - examples/beats.txt

`read` prints the patterns, or saves them with `-o`, and reports on standard error. Any file can be `-`, so the commands work in a pipe:

    $ tmp/cassette age tmp/fresh.wav -o - --dropouts 60 | tmp/cassette read - -o tmp/rescued.txt
    lost blocks 4 to 5
    recovered 3 of 5, lost 2

Patterns come back once each and in order, wherever their blocks lie. A block's first good copy is used, and it's lost only if it has none and can't be rebuilt from [spares](#spares). So the patterns after a gap wait until it's filled or rebuilt, or the tape ends, and losses are reported at the end.

A tape may have several recordings, as when one was taped over another. They're numbered by where their first good blocks or spares lie. `read --recording N` reads the Nth, where N is 1 to 99 and 1 is the default. The others among the first 99 are listed:

    also on this tape: recording 2, saved with 40 patterns

If there's no Nth recording, `read` lists those that it found, and saves nothing.

`read` listens to the end of its input, whatever the WAV header's sizes say, so two WAVs joined by `cat` are one tape. `age` refuses a file that's shorter than its header says, or that goes on past both the sound and the whole file as the header measures them. It copies one whose data size is 0 to its end.

The exit code is 0 if all went well, and 2 for a bad option, a bad file or a failed write. It's 1 if `read` or `refresh` left something behind: a block of the chosen recording is lost, that recording isn't there, or the tape has another and `--recording` wasn't given. Such a reading leaves an `-o` file that has anything in it as it was. A new name, an empty file, a pipe or a device gets the rescued patterns.

## Patterns

    pattern Boom bap
    tempo 92
    swing 58
    kick  X......x..X.....
    snare ....X..o....X..o
    hat   x.x.x.x.x.x.x.xo

A name has 1 to 16 printable ASCII characters. The tempo is 30 to 300, and the swing is 50 (straight, and the default) to 75. The voices are kick, snare, clap, rim, tom, hat, open and crash. A pattern's voices all have the same number of steps, from 1 to 16, and each step is a rest `.`, a ghost note `o`, a hit `x` or an accent `X`. A tape holds up to 65,535 patterns, which is over five hours.

## Spares
`record --spares N` follows each group of 16 patterns with N spare blocks, where N is 0 to 8 and 0 is the default. The last group may be smaller. Any spare can stand in for any block of its group, so if a group's good blocks and good spares are as many as its patterns, they all come back. Otherwise just its good blocks do. `read` needs no option:

    $ tmp/cassette record examples/song.txt -o tmp/song.wav --spares 2
    $ tmp/cassette age tmp/song.wav -o - --dropouts 40 --seed 606 | tmp/cassette read - -o tmp/song.txt
    rebuilt block 8
    rebuilt block 14
    rebuilt blocks 17 to 18
    the weakest group could lose 0 more blocks
    recovered 18 of 18, lost 0

The rebuilt blocks are those that came back with no good copy anywhere on the tape, and they count as recovered. The weakest group is reported if nothing is lost and the recording has a good spare. When that nears 0, [refresh the tape](#refreshing-a-tape). A spare counts once, wherever it lies, and copies of the same patterns share their spares, whatever their N.

This is for an hour's patterns (12,722) after 20 years:

| Spares | Tape | Dropouts a minute survived | Patterns lost at 5 a minute | At 10 | At 30 |
|-|-|-|-|-|-|
| 0 | 60 minutes | None | 355 | 706 | 1,951 |
| 2 | 67.5 minutes (12.5% more) | 1 | 32 | 214 | 1,493 |
| 4 | 75 minutes (25% more) | 3 | 0 | 18 | 692 |
| 8 | 90 minutes (50% more) | 10 | 0 | 0 | 44 |

Dropouts fall at random, so no rate is sure. "Survived" means that nothing was lost up to that rate with seeds 1 to 3, at 1 to 5, 10, 15 and 20 a minute. The losses are for seed 1. A shorter tape has fewer groups to be unlucky: `survey --spares N` charts 200 patterns, and loses none up to 15 a minute with 2 or 4 spares, and 45 with 8.

## Refreshing a tape
`refresh` reads a worn tape as `read` does, and records the patterns that came back, rebuilt ones included, as `record` would:

    $ tmp/cassette age tmp/song.wav -o tmp/worn.wav --dropouts 40 --seed 606
    $ tmp/cassette refresh tmp/worn.wav -o tmp/fresh.wav --spares 4
    rebuilt block 8
    rebuilt block 14
    rebuilt blocks 17 to 18
    the weakest group could lose 0 more blocks
    recovered 18 of 18, lost 0

`-o` and `--spares` are both required, and `--recording N` chooses the one recording to copy. The report and the exit code are those of `read` on the worn tape, so 0 means that the fresh tape has every pattern. If some are lost, the others are recorded, numbered afresh from 1, and the fresh tape shows no sign of the loss. If none comes back, no tape is written.

A `refresh` that exits with 0 replaces a file that's already there, unless that's the worn tape itself, which is refused. One that exits with 1 keeps a file that has anything in it, as `read` does, since last year's tape may still have what's now lost. Give `-o` a new name to save what was rescued.

## Wear

| Option of `age` | What it does | Each of `--years` adds | Survived alone |
|-|-|-|-|
| `--wow PERCENT` | The speed swings at 1.5 Hz, with a fifth as much flutter at 12 Hz | 0.25 | 24% |
| `--hiss PERCENT` | White noise, whose RMS is this much of the recording level | 1 | 40% |
| `--stretch PERCENT` | The tape gets longer, unevenly, and so plays slower | 0.5 | 36% |
| `--dropouts N` | The signal vanishes for 5 to 50 ms, about N times in each minute of the sound that's left. So 150 gives about 140 a minute, and 6,000 about 1,600 | | Each costs the blocks that it hits, unless there are spares |
| `--invert` | The polarity is reversed | | Always |

Together, 40 years are survivable. Those figures are the highest levels at which `survey` lost none of 65,535 blocks, without spares. `tmp/cassette survey` tries 200 blocks, and charts each fault like this:

    Years in a drawer (wow, hiss and stretch together): nothing lost up to 40 years
          10 years  ########################################  200
          20 years  ########################################  200
          30 years  ########################################  200
          40 years  ########################################  200
          50 years  ###############################.........  156
          60 years  #################.......................  85
          70 years  #######.................................  35
          80 years  ####....................................  20
          90 years  #.......................................  7
         100 years  ........................................  0

## How it works
A tape is mono 16-bit PCM at 44,100 Hz, and carries 2,205 bits a second. Each pattern travels in a 64-byte block with its number, the recording's block count and id, and a CRC-32 (src/block.stet). Every block has its own lead-in, which no data can imitate (src/framing.stet). A spare has the same size, lead-in and check (src/spare.stet), and holds a Reed-Solomon sum of its group's patterns (src/parity.stet).

The reader filters out hiss and any offset, and times the gaps between zero crossings to a fraction of a sample (src/crossings.stet). A clock locks on to a lead-in whose bits are 15 to 29 samples long, where 20 were recorded, and then corrects its phase and speed at every crossing (src/clock.stet). The good blocks are put in order by their numbers, and those that never turn up or get rebuilt are the lost ones (src/tally.stet). A spare waits in the place of a missing block until its group has enough (src/rebuilder.stet).

## Speed
These are for an hour of tape (12,722 patterns, and 318 to 389 MB) in the page cache, on four shared cores of an x86-64 server with AVX-512. `slow/load.sh tmp/main` measures them.

| Command | Time | Memory |
|-|-|-|
| `read`, clean or 20 years old | 0.05 s | 4.4 MB |
| `read`, 45 years old with dropouts | 0.06 s | 5.2 MB |
| `read`, with 8 blocks of every group to rebuild (test/long_tapes.sh) | 0.3 s | 4.4 MB |
| `record` | 0.23 s | 4.6 MB |
| `age` | 0.3 s | 4.4 MB |
| `refresh`, 20 years old | 0.33 s | 6.2 MB |

`record`, `age` and `refresh` mostly wait for the disk. `refresh` holds all of the patterns, as `record` does, so a full tape takes it 10 MB. With its blocks in order, a minute or a full tape is read in the same memory as an hour, to within about 0.1 MB. Each core after the first takes about 0.45 MB of that, and `STET_CORES=1` keeps any command to one. A gap that outlasts its own group adds 54 bytes for each block of the recording, which is 3.5 MB for a full tape, with or without spares. A pipe is read on one core, in about 0.2 s and 3 MB.

Each crossing's meaning depends on the one before, but the clock soon forgets how it started. So it runs in 16 lanes of a vector (src/lanes.stet), and a file is read in sections on up to eight cores (src/sections.stet). Each lane or section starts from a guess, and its result is used only from where its state equals the true one. A bad guess costs time, and changes no answer.

## What's proved, and what's tested
The proofs cover the steps from patterns to samples, and from samples back to patterns. What surrounds those steps is only tested: reading the options and the pattern file and handing them on, the WAV header, the text that's printed, writing the bytes to disk, and passing the exit code to the shell.

Two terms are used below:
- The *plain reader* is a slow, simple version that takes one sample, one crossing and one bit at a time (`blocks_from` in src/reader.stet). The proofs about it hold for any sound, and treat a spare as they do a block. Their lemmas are in src/proofs/.
- A reading is *perfect* if every pattern of the chosen recording came back, and either no other recording was heard or `--recording` was given.

Proved:
- **Blocks.** A block's 64 bytes decode to just what was put in them. They're accepted only if their CRC-32 is right, and a change to any one byte of a good block is always caught. The same goes for a spare, and neither is taken for the other.
- **Recording.** Each pattern is recorded once, in order, numbered from 1 and with the right count. Each group's N spares follow it at once, in order. The sound of each block and spare is the exact biphase-mark code of its bits, and no data can look like a lead-in. The silence at each end of the tape and the flip between two blocks are only tested.
- **Framing.** Once a block's bits are read right, its 64 bytes are found as they went in, whatever bits came before or after. Blocks in a row give their own bytes, in order, and no others.
- **Reading.** The reader gives exactly the plain reader's blocks, however the sound is cut into pieces and whatever the lanes guess. Each of those has passed its check.
- **Sections.** Reading in sections on several cores also gives the plain reader's blocks, whatever the sections guess. That they're fed the file's own samples, each once and in order, is only tested.
- **Polarity.** Inverting a tape's samples changes none of the blocks that are read from it. That `age --invert` does just that is only tested.
- **No panic.** No sound can crash the steps that turn samples into blocks. That leaves out the sections, and ordering and rebuilding the blocks.
- **Accounting.** The first 99 recordings are numbered by their first good blocks or spares. Patterns come back in order, none twice, and only from the chosen recording. Each is its block's first good copy, unless it was rebuilt before one turned up. A block counts as lost only when the tape has ended with no good copy of it, so spares never cost a good block. It's only tested that every block that the reader finds is counted, and that the count is finished when the tape ends.
- **Exit code.** `read` and `refresh` choose exit code 0 only if the reading is perfect. That a perfect reading does get 0 is only tested.
- **Rebuilding.** A pattern that comes back, rebuilt or not, is the one that was saved. That assumes that no damaged or foreign block or spare passes for one of its group, with a right CRC-32 and its recording's id. Nothing else on the tape matters. No block with a good copy is listed as rebuilt. That a group with enough does get rebuilt, and the weakest group's figure, are only tested.
- **Refreshing.** The fresh tape is recorded from just the patterns that came back, in order. After a perfect reading, those are all of the chosen recording's, just as they were saved, on the same assumption as for rebuilding. It's only tested that the file is byte for byte what `read` and then `record` make, and that it has been saved when `refresh` exits with 0.
- **Outputs.** A command starts to save only after checking that its output isn't its input. That the check sees through a link or a redirection is only tested. The check doesn't cover the hidden file that a killed save leaves behind. The next try at saving the same output deletes that file, even if it's the input (bug 2 in [REVIEWS.md](REVIEWS.md)).
- **Keeping the old file.** A reading that isn't perfect is saved only if a last look at the `-o` file found nothing to replace. That the look is right, and that the file is otherwise left alone, are only tested. The look comes before the wait for the disk, which can be most of a `refresh`, and a file that's saved during that wait is replaced. So don't run two commands with the same `-o` at once (bug 1 in REVIEWS.md).
- **Memory.** Turning samples into blocks never allocates. Reading the file, starting a section, keeping patterns after a gap or for `refresh`, and printing do, so the whole program's memory is only tested.

Getting the right bits off a tape is only tested, even for a clean one. The plain reader shares two pieces with the real one, and no proof says that these are any good: the clock's rule for one crossing, and where between two samples a crossing falls.

Checked on every read of a file, with a panic if it fails:
- The sections follow on from each other and cover the whole tape, and no section's reading takes the place of another that's still waiting.

Only tested:
- Tapes that are clean or up to 20 years old give back exactly what was saved, up to a full tape.
- After silence, noise, a stray tone, a cut or a splice, the clock locks on again, and the next good block is found.
- A group comes back as soon as it has enough good blocks and spares, however the tape is spliced, and the report agrees with a plain model. The code's weights are tried for all 735,470 ways that spares can stand in for blocks.
- Heavy wear gives no wrong pattern. That rests on the CRC-32, which random damage passes about once in four billion tries, and which doesn't stop forgery.
- A crossing is timed to the exact tick. The wear and the printed text each agree with a plain version. A set of tapes and readings is byte for byte what it was before the program was tuned.
- The wear model, the text format and the WAV files are as described here.
- An hour reads in under 2 seconds, and a full tape in proportion, from a pipe or a file. Neither takes over a quarter of a megabyte more memory than a minute does on one core, plus under half a megabyte for each further core. With its first block moved to the end, a full tape takes under 5 MB more. The hour's limit holds with 8 blocks of every group to rebuild. That test needs Linux and 1.7 GB of temporary files, and fails without them. `slow/one_short.sh tmp/main`, which is run by hand, checks the 5 MB with every group one short.
- However a tape is spliced, `refresh` reports and exits as `read` does. It copies a clean minute, hour or full tape byte for byte, within the time limit of `read`, and in no more memory than `read` and `record` take together.
- An output file is replaced whole or not at all, even if the power fails, and never if it's the input, whether by name, by a link or by a redirection.
- A reading that exits with 1 keeps a file that has anything in it, even if the disk fails, or the file was saved while the tape played.
- `read` hears all of its input, and `age` refuses what it should, for header sizes that are 0, halved, a byte or two off, or left open.
- Ctrl-C, SIGTERM and SIGHUP leave no part of a new output file behind.
