# Reviews

## 2027-01-06, of f074e81
I found three bugs, all in saving files, and none in what's read or recorded. Their inputs are made by:

    awk -v count=12722 -f test/patterns.awk > hour.txt
    cassette record hour.txt -o good.wav --spares 4
    cassette age good.wav -o bad.wav --dropouts 30    # loses 523 patterns

### Bugs, worst first
1. **A `refresh` that exits with 1 replaces the whole tape that another has just saved.** Refresh two copies of a tape at once, with no fresh.wav there yet:

       cassette refresh good.wav -o fresh.wav --spares 4 &
       sleep 0.02; cassette refresh bad.wav -o fresh.wav --spares 4; wait

   - Right: fresh.wav has all 12,722 patterns, whichever run ends first. A reading that exits with 1 never replaces a file that has anything in it (rule 9 of NOTES.md), and exit 0 means that the fresh tape has every pattern (rule 14).
   - Seen: the runs exit with 0 and 1, there's no `kept the old file` line, and fresh.wav reads as `recovered 12199 of 12199, lost 0`. That happened in 19 of 20 tries, in 6 of 20 with no sleep, and in 13 of 20 with a sleep of 0.2 s. README.md allowed for "the moment" after the last look at the file, but here that was most of the run.

2. **A command deletes its input, if that's the unfinished file from a killed save of the same output.** With something in fresh.wav, kill a save, and try to rescue what it wrote:

       timeout -s KILL 0.1 cassette record hour.txt -o fresh.wav --spares 4
       cassette refresh .fresh.wav.*.saving~ -o fresh.wav --spares 4

   - Right: the input is still there afterward, since a command never changes its input file (rule 7). NOTES.md lets the hidden file go once the output is saved again, but this run saves nothing.
   - Seen: `recovered 5713 of 12722, lost 7009`, then `kept the old file: give -o a new name to save this reading`, and exit 1. The input is gone, so that advice can't be followed, and the rescued patterns are saved nowhere. `read` does the same, and `age` deletes the input while refusing it with exit 2. With another name as `-o`, the input stays.

3. **Minor: an unfinished file can outlast later saves.** Start `cassette record hour.txt -o fresh.wav` twice at once, `kill -9` both after 0.08 s, and then record examples/song.txt to fresh.wav.
   - Right: no hidden file is left. NOTES.md says that one remains "until the same output is saved again".
   - Seen: a hidden file of 105 MB, whose name ends in `-2.saving~`, was still there after two more saves.

### For the owner to decide
These follow README.md or NOTES.md, but could hurt. I saw each one.
- **A `refresh` that loses a pattern keeps last year's tape,** though the ticket says that it's replaced. The rescued patterns are then saved nowhere. This is the open question in NOTES.md.
- **Exit 0 can mean another recording.** Join tapes of beats.txt and song.txt, and `refresh --recording 1` saves the 5 beats. Erase the first part, and the same command replaces them with the song's 18 patterns, and exits with 0.
- **A worn tape that's joined on after an odd number of bytes is dropped with no warning.** With beats less its last byte, and then a 10-year-old song, `refresh` says `recovered 5 of 5, lost 0`, exits with 0 and replaces the old file. The ticket accepts this.
- **Two recordings that share an id are mixed.** A search of random two-pattern files found such a pair in seconds. A splice of them refreshes with exit 0, and has one pattern from each. The ticket accepts this too, and it's very unlikely by chance.
- **A pipe hides that the output is the input.** `refresh t.wav -o - --spares 4 | refresh - -o t.wav --spares 4` replaced a worn tape of 18 patterns with one of 14, and the pipe exited with 0.
- **`age` drops sound with no warning if just the header's data size is too small.** With that halved, `read` gets 18 of 18, but `age` exits with 0 and its copy has 9.

### Tried, with nothing found
- The ticket's cases and file sizes, and options just past their limits.
- 7,315 random tapes, against a model written from README.md. They had up to three recordings (some a single pattern apart), copies with different spares, and names such as `pattern` and `RIFF`. Blocks were cut, erased, drowned in noise and shuffled, and most tapes were then aged. Each went through `read`, and `refresh` by pipe and by file with `STET_CORES` from 1 to 16. The text, report, exit code, fresh tape and kept file were always exact.
- 160 hours of tape at 20 years, on 40 seeds, including all accents and all rests. No block was lost.
- A full tape with 8 spares, 20 years and dropouts (2.7 GB) refreshed byte for byte in 2.9 s, and a join of two (5.2 GB) in 3.4 s.
- Tapes cut in the header and at a block's end, and cut or replaced during a `refresh`.
- As `-o`: symbolic, dangling, looping and hard links, a folder, a slow named pipe, /dev/fd/3, /dev/full, a file size limit, and long or non-UTF-8 names. Also closed standard streams, `nohup`, and SIGTERM on a stalled pipe.
- Pattern files with CR LF, tabs, control bytes, non-ASCII names and huge numbers.

## 2027-01-06, second review, of 1769415
I found two more bugs in saving files, and none in what's read or recorded. The code hasn't changed since the review above, so its three are still open, and these are numbered after them.

### Bugs, worst first
4. **Rare: a reading that exits with 1 replaces the old file, if the output is refused for a moment as the command starts.** Here `strace` makes one look at the old file's permissions fail, once:

       cassette record examples/song.txt -o fresh.wav --spares 2
       cassette age fresh.wav -o bad.wav --dropouts 120    # loses 5 patterns
       strace -f -o trace.txt -e inject=fgetxattr:error=EACCES:when=1 \
         cassette refresh bad.wav -o fresh.wav --spares 2

   - Right: fresh.wav keeps its 18 patterns, whether the exit code is 1 or 2. That's rule 9 of NOTES.md, and README.md says that it holds "even if the disk fails".
   - Seen: `recovered 13 of 18, lost 5` and exit 1, with no `kept the old file` line. fresh.wav then reads as `recovered 13 of 13, lost 0`, so five patterns are gone. `read -o` does the same to a pattern file. One `EACCES` at any of nine calls did it to `refresh`, including the call that makes the hidden file. `EIO` and `ENOSPC` never did.
   - It also happens with no injected fault. With `-o` a symbolic link that a tight Python loop switched between a folder and the old tape, 27 of 300 runs exited with 1 and replaced the tape. A slower shell loop gave none in 300, and I found no way to cause it with an output that stays as it is. Unlike bug 1, it needs no second save, and the old file is there all along.

5. **Minor: Ctrl-C, SIGTERM and SIGHUP leave part of the output behind, if the report is waiting on a full pipe,** as it would behind a pager:

       awk -v count=65535 -f test/patterns.awk > full.txt
       cassette record full.txt -o - | cassette age - -o long.wav --dropouts 30
       timeout --foreground 2 cassette read long.wav -o out.txt 2>&1 | sleep 10

   - Right: nothing is left. README.md says that those signals "leave no part of a new output file behind", and NOTES.md allows a hidden file only after `kill -9` or a power cut.
   - Seen: the command ends 5.5 s after the signal, and leaves 3.9 MB in `.out.txt.*.saving~`. All three signals do that, and `refresh` leaves an empty hidden file.

### For the owner to decide
These follow README.md or NOTES.md, or aren't settled by them, but could hurt. I saw each one.
- **There's no warning once every spare is damaged.** With all four of the song's spares spoiled, `read` says just `recovered 18 of 18, lost 0`. The `weakest group` line is gone when it would say 0, so a script that watches it never refreshes that tape.
- **One wrong bit in the WAV header costs the whole tape.** With the lowest bit of the sample rate flipped, `refresh` exits with 2 and rescues nothing, though every block is good.
- **A loss is forgotten after one refresh.** A rescued tape with 13 of the song's 18 patterns refreshes with exit 0, and so replaces the old tape that has all 18.
- **`refresh bad.wav -o - --spares 2 > fresh.wav` doesn't keep last year's tape,** since the shell empties it first. It exits with 1, and leaves 13 patterns.
- **Exit 2 doesn't always mean that the old file was kept.** If the last sync fails, it has already been replaced by the whole new one.
- **SIGQUIT leaves the hidden file,** which was 319 MB after 0.3 s of `age`.

### Tried, with nothing found
- Rule 4, on 32 full tapes with every other block spoiled by tones, sweeps, hum, noise, a stuck level, silence or reversed sound. Some were 20 years old, a tenth as loud, or up to 15% slower from block to block. None of the million untouched blocks was lost.
- README.md's survivable years, wow, hiss and stretch, on five seeds, for a full tape and an hour of the song. Also 3,000 mixes of mild wear, and aging by one year 20 times.
- 3,000 runs of `age` at and within its limits, on tiny tapes and lengths around its batch size. A file and a pipe gave the same bytes, with a true header.
- An hour of noise or of one tone before the song, in 12 kinds. Each read in under 0.5 s.
- Pipes fed in odd pieces, non-blocking pipes, one socket as both input and output, standard input that's partly read, and memory behind a stalled pipe.
- 1,600 signals at random times during a save, and 900 sent to a whole pipeline. The output was always the old one or the whole new one.
- About 3,000 runs with a system call made to fail. Besides bug 4, a few left a hidden file, and none exited with 0 and a wrong output.
- File modes and umasks, `..` after a link, names that look like options, and empty, repeated or odd option values.
- `age` and `refresh` on Valgrind's simulated processor gave the same bytes.
