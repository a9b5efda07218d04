# Reviews
## 2027-01-07, at a18986b
I ran the built program on:
- 400 random histories of records, notices and lifts against my own model, with applies that were killed or run two at once
- odd file names, including those that aren't UTF-8, links, pipes, broken catalogs and a register that's cut short
- the edges of `notice`, names typed in the wrong place, some 17,000 letters as a name, and texts in UTF-16
- placeholders that were moved, copied, restored or edited
- 82,000 files with 400 requests in force, where `preview` takes 23 s

I didn't try a second disk, a power cut or a user who's denied a folder.

### Bugs, worst first
Each starts from a new center. "Apply" means `preview`, and then `apply` with its code.

**1. A lifted request's notice stays on show, in a placeholder that nobody edited.**
- Input: W1 has public/current/river.jpg and W2 has public/next/hills.jpg. Record each with `--work` and `--everyone`, run `notice 2 'Ring Mary Napa about this.'` and apply. Rename current to 2026, and next to current. Apply, lift both requests and apply again.
- Right: no WITHHELD.txt is left, as happens with no notice. The ticket and rule 14 say that no placeholder keeps a lifted request's notice, and only a file that staff wrote or edited is theirs. NOTES.md says that a placeholder that's moved or copied with its folder is still one. It limits that to paths that had no placeholder, but the ticket has no such exception.
- Seen: both files return, and public/current/WITHHELD.txt still says that files are withdrawn, and has the notice. `preview` says "There's nothing to apply." and exits with 0. If Mary Napa's name is then withheld, it stays unmasked there, though the file is listed as a suspect.
- The same happens when members/show, with a notice for members only, is copied over a public/show that has a placeholder. That notice stays public. It also happens when a placeholder is put back from a backup, if its folder has since lost it and been given another.

**2. A name is found in ordinary words that happen to spell it, so other people's works are withdrawn.**
- Input: the row `W1,Bird in a tree,Joe West,,,,public/bird.jpg`, and `W2,Hills,Ina Hill,,,,public/ina.jpg`. Run `record --name Ina --everyone --lifter 'Ruby Lane'` and `notice 1 'Please ring again in a month.'`, and apply.
- Right: only ina.jpg is withdrawn, and the notice is as typed. NOTES.md says that a name with no space or comma "has to be a whole word", and that nothing looser counts. README.md tells staff to record a first name by itself.
- Seen: bird.jpg is withdrawn too, and held until the lift. The placeholder says "Please ring again *** month." A text that says "We work in a shed." is a suspect. Likewise `--name Andy` withdraws panels-x-and-y.jpg, and `--name 'Ina Hill'` a work called "Camp in a hill".

**3. Staff's edit to a placeholder is deleted, if it's saved while `apply` moves other files.**
- Input: withdraw public/show/river.jpg, and lift its request. Record `--name 'Mary Napa' --everyone`, with 3,000 files in members/Mary Napa. The preview has `remove    public/show/WITHHELD.txt`. Start `apply`, and once private/store/2 appears, add a line to that WITHHELD.txt.
- Right: the edited file stays, as it does before an `update`. README.md says that it's "never updated or removed as a placeholder", and allows a loss only in the instant before an update.
- Seen: it was deleted 1.3 s after the edit, when the withdrawals ended, and `apply` exited with 0. The words are nowhere in the center.

**4. A folder gets no placeholder, and no notice, once staff's own WITHHELD.txt is withdrawn from it.**
- Input: public/x.jpg is by Mary Napa, and staff's public/WITHHELD.txt says "Ask us about Mary Napa." Record `--name 'Mary Napa' --everyone`, and give it a notice. `suspects` lists that file, so run `include 1 public/WITHHELD.txt` and apply.
- Right: public/ gets a placeholder with the notice. README.md and NOTES.md say that each folder that has lost files gets one, and no file of staff's is in its way now.
- Seen: public/ is empty, and `preview` says "There's nothing to apply." and exits with 0.

### For the owner to decide
I saw each of these. They follow README.md or NOTES.md, but could hurt someone.
- **A notice can show most of a withheld name.** With `--name 'Mary Kame Napa'`, the notice "For Mary Napa, ring the office." is published as it is. Any other .txt with those words would be a suspect, but nothing points this out.
- **One family's notice can mask another's.** With Mary Napa withheld, "The Napa family thanks you." and "Ring Mary Hill." become "The *** family thanks you." and "Ring *** Hill." `requests` shows both whole, and the preview doesn't show the words.
- **An edited placeholder is silently left out of date.** After staff add a phone number to public/WITHHELD.txt, a new notice is shown nowhere, and the old one stays after the lift. No `attention:` line says so.
- **Restoring an older requests.json strands notices.** A placeholder whose notice was written after the backup becomes staff's file, and stays after the lift.
- **A stored file can go missing unnoticed,** if it goes between `lift` and `apply`, or is one of two versions of a path. `preview` exits with 0 in both cases.
- **`apply` exits with 0 while suspects are on show,** such as river-150.jpg beside a withdrawn river.jpg. Only `preview` and `suspects` mention them.

## 2027-01-07, a second review, at ee8937f
The code hasn't changed since the review above, so I looked where it didn't. I ran the built program on:
- a withdrawal and a return to a second disk, imitated by making the rename fail as it would there. In 426 runs, one call to the system failed or killed `apply`. No bytes were lost, and the next `apply` finished the job.
- folders and files that it may not read or write, imitated by taking away root's privileges, and folders with default access control lists
- paths that are used again, a renamed audience, an older register, a center inside another or reached through a link, a path of 6,000 characters, and `suspects` piped into `clear`
- names whose words are alike, catalogs as spreadsheets save them, and the edges of dates and time zones
- 94 MB of web pages with 100 names withheld, where `preview` takes 10 s, texts with one line of 20 MB, and 10 GB of scans

I didn't try a real second disk, a real second user or a power cut.

### Bugs, worst first
Each starts from a new center, and "apply" means what it does above. The numbers go on from the last review's.

**5. A request withdraws another artist's unrelated work, because a path once had a copy of it.**
- Input: Ann's W1 has public/river.jpg, a crop and a poster. Joe's W2 has public/hills.jpg. public/banner.jpg is a copy of river.jpg, and is in no row. Record `--work W1 --everyone`, apply and lift it. Copy hills.jpg to public/banner.jpg, and apply. Ann's files return, except for the old banner, whose place is taken. Now record `--work W2 --everyone`, and apply.
- Right: only hills.jpg and the new banner are withdrawn. README.md says that a request reaches its works' crops, posters and copies, and "nothing more". None of Ann's files has Joe's image, and her request has been lifted.
- Seen: river.jpg, its crop and its poster are withdrawn too, for request 2, and `apply` exits with 0. Deleting the old banner from the store doesn't free them. They're held until Joe's request is lifted.

**6. A name whose two words are alike withholds everyone who has one of them.**
- Input: the rows `W1,River,Ann Williams,,,,public/a.jpg` and `W2,Hills,William Williams,,,,public/b.jpg`. Record `--name 'William Williams' --everyone`, and apply.
- Right: only b.jpg is withdrawn. NOTES.md says that a text has to have all of a name's words, and that a first name or a surname "isn't withheld by itself".
- Seen: a.jpg is withdrawn too, and "Ann Williams" in a notice becomes "Ann ***". Likewise `--portrait 'William Williams'` withdraws a picture that shows Ann Williams, and `--name 'Tommy Tommy'` the works of Tommy West.

**7. A folder comes back without its default access control list, so files that are added later are open to everyone.**
- Input: members/Mary Napa has mode 755 and the default list `u::rwx,g::---,g:71:rwx,o::---`, so only its owner and group 71 can read a file that's made there. Record `--name 'Mary Napa' --everyone`, apply, lift it and apply. Make a new file in the folder, with a umask of 022.
- Right: the new file is as closed as one that was made before, or else `apply` closes the folder and says so. README.md says that a folder comes back with its "POSIX access control list", and excepts only other kinds of list.
- Seen: the default list is gone, the new file has mode 644, and `apply` exited with 0 and no `attention:` line. If members/ has a default list for another group, the folder silently takes that one in place of its own.

### For the owner to decide
I saw each of these. README.md and NOTES.md allow them or don't say, but they could hurt someone.
- **Restoring an older requests.json can return a restricted file.** Withdraw W1, lift it, apply and back up the register. Withdraw W1 again under request 2, and restore the backup, as the program advises for a damaged register. `preview` offers the return and exits with 0, and `apply` makes it, though nobody lifted request 2. A file that no earlier request held would stay in the store.
- **A name request can take away a folder's password.** If members/Mary Napa/.htaccess has the same bytes as members/.htaccess, both are withdrawn as copies. The preview lists them, but has no `attention:` line, and staff can't exempt a file.
- **A thumbnail is missed if its name has hyphens for spaces.** With "Big River.jpg" withdrawn, Big-River-150x150.jpg and Big_River_web.jpg stay public, and `suspects` says "There are no suspects." Websites commonly rename uploads in this way.
- **Some portraits aren't even suspects.** With `--portrait 'Mary Napa'`, a photograph called "Mary Napa at the opening" stays public if its `shows` is empty. So does one whose `shows` has a line break between Mary and Napa. Nothing says so if another row matches.
- **A new picture at a held path takes its original with it.** If the banner in bug 5 is replaced while request 1 is in force, Joe's hills.jpg is withdrawn for Ann's request. NOTES.md mentions only the new file.
- **A store that's a whole disk stops every preview,** if it has the usual lost+found that only root can read. The refusal names that folder. `report` is refused too.
- **A file can lose its group on the way to another disk,** if whoever runs `apply` isn't in that group. One of mode 664 came back as 644, in that person's group. The withdrawal exits with 0, and its warning names no file.
- **Scans of one size are all read in full by every preview.** With 100 uncompressed scans of 100 MB, which differ in their first bytes, restricting one makes `preview` take 14 s with no disk to wait for. A whole archive of them would take many minutes.
