# Notes
## Open questions about the spec
None.

## Rules that must always hold
1. A file comes back only when every request that covers it has been lifted, whatever has happened to the catalog since.
2. Only a person whom the request names can lift it. A review date lifts nothing.
3. Anything that contains a restricted image is withdrawn with it: crops, posters, and copies under any name.
4. A withheld name never appears in a placeholder, or in anything that the command prints, even when staff search for it.
5. No artwork is ever lost or overwritten, even if the power fails during a move. README.md's known limits give the one exception, for a store on another disk.
6. Nothing moves unless it was in a preview.
7. When the disk is sound and nothing has changed since the preview, `apply` makes every move that the preview showed, wherever in shared/ the file is, and leaves nothing to apply.
8. A folder never comes back open to a group that couldn't open it before.
9. A file that a request in force holds never goes missing without the next preview saying so. It's missing if its path has a file in neither the store nor shared/.
10. Clearing never keeps a covered file on show, and never returns one.
11. A suspect that nobody has cleared, with its present path and bytes, is counted by every preview.
12. An included file comes back only when its request, and every other that covers it, is lifted.
13. A notice never changes which files are withdrawn or returned.
14. After an `apply`, no placeholder has the notice of a request that's been lifted, or that covers none of its files, however it was moved or copied.
15. No file returns through a register that has fewer requests than its center has had, and no crash makes a register look like one.
16. No notice is published with two words of a withheld name.

## Other rules
These add to SPEC.md and README.md. The known limits in README.md say where the program falls short of them.

### Names
- A text mentions a name if it has all of the name's words. Words that are next to each other in the name may be run together, and so may its last and first. If they all are, other letters may touch them. ŋ is the same as ng, and an s may follow a word. So "M. Napa" and mary_napaportrait.jpg don't mention Mary Napa.
- Mentions, portraits, hints and masks all divide a name into the same words, at any mark or change of case, so Napa-Jones, O'Brien and McDonald are two each. A name with no space or comma in it is one word, and has to be found whole. A word is short by its letters as they were typed, and ` and ´ count as apostrophes.
- Until the register has been read, the program prints only its own fixed words, unmasked, and quotes nothing that was typed or found. That goes for the help, `init`, a register that can't be read or is older than its center, a wait of over 10 seconds for another command, and a mistake in the command line, where an unknown command or option is pointed out by its position.

### Requests
- A restricted crop restricts its source, and that source's other crops. A restricted poster restricts its own crops, but not the other images in it. Empty files aren't copies of each other.
- Ids, paths, audiences and lifters are compared without regard to case.
- A catalog with a broken link or a repeated id, a restricted work with no row, or a folder that can't be read stops `preview`, `apply`, `suspects`, `include` and `clear`. `record` goes ahead, and if the store has files, says that it holds none of them yet. But it refuses a `--work` while the catalog is broken, and any request while shared/ itself can't be listed.
- After its own lines, `record` points out its unmatched portraits and then its unmatched names, each by the option's number, and the request stands. A match in any audience or the store counts. It points out none if the catalog or the folders can't be read, and previews don't repeat them.
- `requests --name NAME` lists the requests, in force or lifted, with a recorded `--name` that mentions NAME, under their usual numbers. If there are none, it says so and exits with 0.
- `suspects`, `requests`, `report` and a command that's refused write nothing, not even the tally. `init` starts the tally again. If it can't be raised, a command exits with 1, though the register has been saved.
- A preview's last `attention:` lines count each request's missing files, by path, and then each one's suspects, in order of request. They change neither the plan nor its code. `apply` counts the missing files too, and so does `lift` for its own request, unless the folders can't be read. Either way the lift stands. A `remember` line comes before any `attention:` line.

### Moves and folders
- A file stays in the store if something else has taken its place, or its audience's folder is gone. If the same bytes are already in its place, the stored copy is deleted. Of two stored versions of one path, the later returns.
- If one file won't move, `apply` reports it, moves the others and exits with 1.
- Symbolic links are never moved. They're pointed out while any request is in force.
- The only leftovers that `apply` deletes are an unfinished apply's own drafts, which the preview lists as `discard`. Their name is .artkeep-draft and then the text in private/unfinished, which is random, or empty if an older version wrote it.
- A folder below an audience's is removed if it has a name that's withheld from that audience. If a link or a special file is in it, it stays and is pointed out.
- A folder that's gone comes back only with its files, and belongs to whoever brings it back. The access that it keeps is what the last `apply` saw. If someone has made a new folder at its path, the files return into that, and its access is left alone.
- A folder also comes back open to its owner alone, and is pointed out, if two that differed in their access were removed from its path. If the disk won't even allow a closed folder, the files stay in the store until staff make it, and `apply` exits with 1.

### Suspects
- Only a request in force has suspects, and suspicion delays no return.
- A file's name with no dot is all stem. Only a file that exists, shared or stored, gives a stem that others can be like.
- `suspects` lists a path once for each request, with the first reason that any uncleared file there has. Paths that differ only in case are listed and counted apart, but a PATH means them all.
- A folder that's given to `include` stands for the suspects that are listed below it at that moment, and shared/ itself can't be given. An included file is covered by its path and its bytes at once, but a shared one that's deleted before it's held isn't counted as missing.
- `clear` takes no folders, and lasts whatever reason comes up later. A cleared file can be included, but not cleared again. It's a suspect again while it can't be read.
- `include` and `clear` change nothing if they refuse any PATH. `include` also refuses if it can't read a file that could be a copy of one that it's given, or if one is a suspect only because a read failed.

### Placeholders and notices
- A withheld file's placeholder goes in the nearest folder above it, as far up as its audience's, whose path has no withheld name and where nothing else, shared or stored, is called WITHHELD.txt. There's none if there's no such folder, or if the standard sentence has a withheld name. shared/ itself gets one only for a file that was directly in it.
- A placeholder has its files' notices one to a line, in order of request. A line that's the same as an earlier one is left out. A code is refused once the words that it would write have changed.
- If staff edit a placeholder before `apply`'s last look at it, the update fails and the edit stays.
- A WITHHELD.txt in the store that has a placeholder's words never returns. Once its requests are lifted, it's pointed out for staff to delete.
- A notice is checked as it's typed, before the spaces around it are dropped. Its 300 characters are Unicode code points, and U+2028 and U+2029 count as line breaks. `notice` needs neither the catalog nor the folders. A lifted request keeps its notice in `requests`, and it can't be changed.
- A notice is masked, and never left out or refused. Every withheld name is masked, whichever audience has the placeholder, even if its words are on different lines. So recording or lifting a name can update a placeholder.
- Two words of a name are masked however far apart they are in a notice, so "Joe O'Brien" loses its surname while Pat O'Brien is withheld. Two that are run together are masked among other letters too, unless one is a single letter. The first initial and the last word are masked in either order, if they make one word or have no word or digit between them. The end of "I'm", "Napa's" or "Napas" isn't an initial, and nor is Ms.
