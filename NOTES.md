# Notes
## Open questions about the spec
- Should a request hold a file that's still shared as soon as a preview shows it? For now it doesn't, so that staff can mend a wrong link that the preview shows them. So if the link is taken out before the `apply`, that request never covers the file, even if another one withdraws it. The preview that's applied shows this. The same goes for a request that's recorded while the catalog needs mending, and a file in the store.
- Should a request for a person that covers nothing get an `attention:` line? `--portrait 'Mary K. Napa'` misses a row that shows Mary Napa, and the only sign is "covers 0 files". `--name 'Mary Napa'` also misses "M. Napa" and mary_napaportrait.jpg, and ŋ isn't found as a plain n. Looser matching would withdraw other people's work, such as Mary Napaljarri's.
- Should the catalog's other columns be searched for a withheld name? They aren't, so "Painted by Mary Napa" in a story column withdraws nothing. Searching them would also withdraw what she bought or photographed.
- Should a request for one audience remember the files that it reaches in another's folder? It doesn't. So if members/Mary Napa/1.jpg has no row and is moved to public/1.jpg, a request for the public misses it, with no warning.
- Should a held file that's nowhere be pointed out? It is only if the catalog lists it and its request is in force. So if the store's disk isn't mounted, a preview can say "covers 0 files" and remove the placeholders, and a lift returns nothing until the disk is back.
- Should a folder that was removed for its name come back with its owner and group? It doesn't. One that only the group `elders` could open comes back with the group of whoever ran `apply`, so other people may be able to read it. An empty folder doesn't come back.
- Should a new file at a held path be withdrawn? It is, in case it's an edited copy. But next season's unrelated poster.pdf is then held too, along with its copies, until the request is lifted.
- Should staff be able to see a withheld name? They can't, so two requests by name with the same lifter can look the same in `requests`, and lifting the wrong one can't be undone. Only private/requests.json tells them apart.
- May the store be on another disk? It may, with the small risk to rule 5 that README.md ends with. Refusing to cross disks would remove that risk.

## Rules that must always hold
1. A file comes back only when every request that covers it has been lifted, whatever has happened to the catalog since.
2. Only a person whom the request names can lift it. A review date lifts nothing.
3. Anything that contains a restricted image is withdrawn with it: crops, posters, and copies under any name.
4. A withheld name never appears in a placeholder, or in anything that the command prints.
5. No artwork is ever lost or overwritten, even if the power fails during a move.
6. Nothing moves unless it was in a preview.
7. When the disk is sound and nothing has changed since the preview, `apply` makes every move that the preview showed, wherever in shared/ the file is, and leaves nothing to apply.

## Other rules
- A withheld name also withdraws that person's artworks. It covers every item whose id, title, artist, shows or files mention it, and every file whose path does.
- Any one of a request's listed people may lift it. Where two families each have to agree, record a request for each.
- A restricted crop restricts its source, and that source's other crops.
- Withheld names are masked in the staff's output too, whichever audiences their requests affect.
- A text mentions a name if it has all of the name's words, in any order. Words that are next to each other in the name may be run together, and so may its last and first. If they all are, other letters may touch them. Case, accents and punctuation don't matter, ŋ is the same as ng, and an s may follow a word. A name with no space or comma in it has to be a whole word.
- A first name, a surname or a nickname isn't withheld by itself unless it's recorded with its own `--name`.
- `--portrait` covers the items whose `shows` has that person. It doesn't withhold the name.
- A restricted poster doesn't restrict the other images in it. A crop of that poster is restricted.
- A request holds a shared file from the `apply` that withdraws it, and a file that's already in the store from the first `record`, `preview` or `apply` that finds it covered. It then covers that path and those bytes until it's lifted. That includes a new file at the same path. To undo a mistake, lift the request and record another.
- A request is recorded even if no preview could be made, as when the catalog needs mending. If the store has files, `record` then says that it holds none of them yet. A `--work` is refused until the catalog is mended, since its id can't be checked.
- If private/requests.json is lost while files are withdrawn, `init` refuses to start a new one. With no backup, move private/store somewhere private, run `init` and record every request again before putting it back. Each file then stays there until a request has covered it and been lifted.
- A request can't be edited or deleted, and a lift can't be undone.
- Ids, paths, audiences and lifters are compared without regard to case.
- `--everyone` includes audiences that are added later. A file that's directly in shared/ counts as seen by every audience.
- Empty files aren't copies of each other.
- A catalog with a broken link or a repeated id, a restricted work with no row, or a folder that can't be read stops `preview` and `apply`.
- Symbolic links are neither followed nor moved. They're pointed out while any request is in force.
- A file stays in the store if something else has taken its place, or its audience's folder is gone. If the same bytes are already in its place, the stored copy is deleted. Of two stored versions of one path, the later returns.
- Each folder that has lost files gets one WITHHELD.txt, or the nearest folder above it does if its path has a withheld name. There's none if the notice's own words are a withheld name. shared/ itself gets one only for a file that was directly in it.
- A folder below an audience's is removed if it has a name that's withheld from that audience. It comes back with its files, and with its old mode less the umask, but not its old owner or group. If a link or a special file is in it, it stays and is pointed out.
- If one file won't move, `apply` reports it, moves the others and exits with 1.
- The only leftovers that `apply` deletes are an unfinished apply's own drafts, which the preview lists as `discard`. Their name is .artkeep-draft and then the text in private/unfinished, which is random, or empty if an older version wrote it.
- The help, a mistake in the command line, `init`, a register that can't be read and a wait of over 10 seconds for another command get the program's own fixed words, unmasked, since the requests haven't been read. They quote nothing that was typed or found, so an unknown command or option is pointed out by its position.
