# Notes
## Open questions about the spec
None.

## Rules that must always hold
1. A file comes back only when every request that covers it has been lifted, whatever has happened to the catalog since.
2. Only a person whom the request names can lift it. A review date lifts nothing.
3. Anything that contains a restricted image is withdrawn with it: crops, posters, and copies under any name.
4. A withheld name never appears in a placeholder, or in anything that the command prints, even when staff search for it.
5. No artwork is ever lost or overwritten, even if the power fails during a move.
6. Nothing moves unless it was in a preview.
7. When the disk is sound and nothing has changed since the preview, `apply` makes every move that the preview showed, wherever in shared/ the file is, and leaves nothing to apply.
8. A folder never comes back open to a group that couldn't open it before.
9. A file that a request in force holds never goes missing without the next preview saying so. It's missing if its path has a file in neither the store nor shared/.
10. Clearing never keeps a covered file on show, and never returns one.
11. A suspect that nobody has cleared, with its present path and bytes, is counted by every preview.
12. An included file comes back only when its request, and every other that covers it, is lifted.
13. A notice never changes which files are withdrawn or returned.
14. After an `apply`, no placeholder has the notice of a request that's been lifted, or that covers none of its files, however it was moved or copied.
15. No file returns through a register that has fewer requests than its center has had, and no crash makes a register look like one.
16. No notice is published with two words of a withheld name.

## Other rules
- A withheld name also withdraws that person's artworks. It covers every item whose id, title, artist, shows or files mention it, and every file whose path does. Other columns aren't searched.
- Any one of a request's listed people may lift it. Where two families each have to agree, record a request for each.
- A restricted crop restricts its source, and that source's other crops.
- Staff never see a withheld name. It's masked in their output too, whichever audiences its request affects.
- `requests --name NAME` lists only the requests, in force or lifted, with a recorded `--name` that mentions NAME. They keep their numbers, their form and their masks. If there are none, it says so and exits with 0.
- A text mentions a name if it has all of the name's words, in any order. Words that are next to each other in the name may be run together, and so may its last and first. If they all are, other letters may touch them. Case, accents and punctuation don't matter, ŋ is the same as ng, and an s may follow a word. A name with no space or comma in it has to be a whole word. Nothing looser counts, so "M. Napa" and mary_napaportrait.jpg don't mention Mary Napa.
- A word of a name that has four letters or fewer, as it was typed, isn't found across anything but apostrophes, unless the recorded name is divided there too, by a mark or by its case as in JoJo. So a digit parts it as a space does. ` and ´ count as apostrophes. This goes for `--portrait`, hints and masks too.
- A first name, a surname or a nickname isn't withheld by itself unless it's recorded with its own `--name`.
- `--portrait` covers the items whose `shows` has that person. It doesn't withhold the name.
- After its own lines, `record` points out each `--portrait` that no row shows, and then each `--name` that no row and no file's path mentions, in any audience or the store. It gives the option's number, and not the name, and exits with 3. The request stands. It points out none if the catalog or the folders can't be read, and previews don't repeat them.
- A restricted poster doesn't restrict the other images in it. A crop of that poster is restricted.
- A request holds a shared file from the `apply` that withdraws it, and a file that's already in the store from the first `record`, `include`, `preview` or `apply` that finds it covered. It then covers that path and those bytes until it's lifted. A new file at that path is withdrawn too, in case it's an edited copy. To undo a mistake, lift the request and record another.
- At each `apply`, a request in force remembers the bytes of every file whose path mentions one of its names, in any audience or the store. Until it's lifted, it covers those bytes in the audiences that it affects. Remembering moves nothing and holds no path. If an `apply` would do nothing but remember new bytes, the preview prints `remember  named files` before any attention lines, and offers a code.
- A preview doesn't hold a shared file, so that staff can mend a wrong link that it shows them. If the link is taken out before the `apply`, that request never covers the file.
- A request is recorded even if no preview could be made, as when the catalog needs mending. If the store has files, `record` then says that it holds none of them yet. A `--work` is refused until the catalog is mended, since its id can't be checked, and any request is while shared/ itself can't be listed.
- If private/requests.json is lost while files are withdrawn, `init` refuses to start a new one. With no backup, move private/store somewhere private, run `init` and record every request again before putting it back. Each file then stays there until a request has covered it and been lifted. `init` starts the tally of requests again too.
- `suspects`, `requests`, `report` and a command that's refused write nothing, so they don't bring the tally up to date. If the tally can't be raised, the command exits with 1, though the register has been saved.
- A request's terms can't be edited, and it can't be deleted. Neither a lift nor an `include` can be undone.
- Ids, paths, audiences and lifters are compared without regard to case.
- `--everyone` includes audiences that are added later. A file that's directly in shared/ counts as seen by every audience.
- Empty files aren't copies of each other.
- A catalog with a broken link or a repeated id, a restricted work with no row, or a folder that can't be read stops `preview`, `apply`, `suspects`, `include` and `clear`.
- `preview` and `apply` count each request's missing files in an `attention:` line. Those lines come after all others but the suspects', in order of request, and change neither the plan nor its code. `lift` prints its request's line and exits with 3. The lift stands, and if the folders can't be read it prints no such line.
- Missing files are counted by path. So if two versions of poster.pdf were withdrawn and one goes from the store, nothing says so.
- Symbolic links are neither followed nor moved. They're pointed out while any request is in force.
- A file stays in the store if something else has taken its place, or its audience's folder is gone. If the same bytes are already in its place, the stored copy is deleted. Of two stored versions of one path, the later returns.
- Each folder that has lost files gets one WITHHELD.txt, or the nearest folder above it does if its path has a withheld name. There's none if its standard sentence has a withheld name. shared/ itself gets one only for a file that was directly in it.
- A folder below an audience's is removed if it has a name that's withheld from that audience. If a link or a special file is in it, it stays and is pointed out.
- A folder that's gone comes back with its files, so an empty one doesn't. It has the group, mode and POSIX access control list that the last `apply` saw, and belongs to whoever brings it back.
- If someone has made a new folder where one was removed, the files return into it, and its group and mode are left alone.
- If `apply` can't keep a folder's group, mode and list, or two folders that differed in them were removed from one path, it leaves the folder open to its owner alone, returns the files, points it out and exits with 3. If the disk won't even allow that, the files stay in the store until staff make the folder, and `apply` exits with 1.
- The store may be on another disk, with the small risk to rule 5 that README.md ends with.
- If one file won't move, `apply` reports it, moves the others and exits with 1.
- The only leftovers that `apply` deletes are an unfinished apply's own drafts, which the preview lists as `discard`. Their name is .artkeep-draft and then the text in private/unfinished, which is random, or empty if an older version wrote it.
- The help, a mistake in the command line, `init`, a register that can't be read or is older than its center, and a wait of over 10 seconds for another command get the program's own fixed words, unmasked, since the requests haven't been read. They quote nothing that was typed or found, so an unknown command or option is pointed out by its position.
- A suspect of a request in force is a file, shared or stored, in an audience that the request affects, which it doesn't cover and hasn't cleared, and which has one of the four reasons in README.md. Suspicion moves nothing and delays no return.
- A text hints at a person if it mentions their name, any two of its words, or its first initial with its last word. The words are those of a mention, so Napa-Jones and McDonald are two each, and a name with no space or comma in it is one.
- A name that's recorded surname first isn't turned round to find its initial. So "M. Napa" hints at `--name 'Mary Napa'`, but not at `--name 'Napa, Mary'`.
- A name with no dot is all stem. Only a file that exists, shared or stored, gives a stem that others can be like.
- `suspects` lists a path once for each request, with the first reason that any uncleared file there has. Paths that differ only in case are listed and counted apart, but a PATH means them all.
- `preview` counts each request's suspects in its last attention lines, which change neither the plan nor its code. `apply` doesn't print them.
- `include` makes a request cover the paths and bytes that it's given, and all that's traced from them, until it's lifted. It holds a shared one only from the `apply` that withdraws it, so one that's deleted before then isn't counted as missing.
- A folder that's given to `include` stands for the suspects that are listed below it at that moment, so not for cleared files. shared/ itself can't be given.
- `clear` is for one request, one path and the bytes that are there now, whatever reason comes up later. A cleared file can be included, but not cleared again. It's a suspect again while it can't be read.
- `clear` takes no folders, so each false alarm has to be named.
- `include` and `clear` change nothing if they refuse any PATH. `include` also refuses if it can't read a file that could be a copy of one that it's given, or if one is a suspect only because a read failed.
- A notice's TEXT is checked as it's typed, before its spaces are dropped. Its 300 characters are Unicode code points, and U+2028 and U+2029 count as line breaks. `notice` needs neither the catalog nor the folders.
- A lifted request keeps its notice in `requests`, and it can't be changed.
- A placeholder stands for the withheld files whose nearest placeholder it is. It has the standard sentence, and then the notices of the requests in force that cover those files, one to a line, in order of request. A line that's the same as an earlier one is left out.
- Every name that a request in force withholds is masked in a placeholder, whichever audience has it, even if the name's words are on different lines. So recording or lifting a name can update a placeholder. A notice is masked, and never left out or refused.
- Within one notice, any two words of such a name are masked, however far apart. The words are those of a hint, so "Joe O'Brien" loses its surname while Pat O'Brien is withheld. Two that are run together are masked among other letters too, unless one is a single letter.
- The first initial and last word are those of a hint too. They're masked in either order, if they make one word or have no word or digit between them. The end of "I'm", "Napa's" or "Napas" isn't an initial, and nor is Ms.
- A code is refused once the words that its `add` or `update` would write have changed. If staff edit a placeholder while `apply` runs, before its last look, the update fails and the edit stays.
- A WITHHELD.txt is a placeholder if it's just the standard sentence, or has exactly the words that any `apply` wrote, at any path. The words that a plan would write count already, or else rule 7 couldn't hold. Any other is staff's own, and keeps whatever notices are in it.
- A WITHHELD.txt in the store that has a placeholder's words never returns. Once its requests are lifted, it's pointed out for staff to delete.
