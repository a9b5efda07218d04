# Reviews
## 2027-01-07, at a18986b
I ran the built program on:
- 400 random histories of records, notices and lifts against my own model, with applies that were killed or run two at once
- odd file names, including those that aren't UTF-8, links, pipes, broken catalogs and a register that's cut short
- the edges of `notice`, names typed in the wrong place, some 17,000 letters as a name, and texts in UTF-16
- placeholders that were moved, copied, restored or edited
- 82,000 files with 400 requests in force, where `preview` takes 23 s

I didn't try a second disk, a power cut or a user who's denied a folder.

### Bugs, worst first
Each starts from a new center. "Apply" means `preview`, and then `apply` with its code.

**1. A lifted request's notice stays on show, in a placeholder that nobody edited.**
- Input: W1 has public/current/river.jpg and W2 has public/next/hills.jpg. Record each with `--work` and `--everyone`, run `notice 2 'Ring Mary Napa about this.'` and apply. Rename current to 2026, and next to current. Apply, lift both requests and apply again.
- Right: no WITHHELD.txt is left, as happens with no notice. The ticket and rule 14 say that no placeholder keeps a lifted request's notice, and only a file that staff wrote or edited is theirs. NOTES.md says that a placeholder that's moved or copied with its folder is still one. It limits that to paths that had no placeholder, but the ticket has no such exception.
- Seen: both files return, and public/current/WITHHELD.txt still says that files are withdrawn, and has the notice. `preview` says "There's nothing to apply." and exits with 0. If Mary Napa's name is then withheld, it stays unmasked there, though the file is listed as a suspect.
- The same happens when members/show, with a notice for members only, is copied over a public/show that has a placeholder. That notice stays public. It also happens when a placeholder is put back from a backup, if its folder has since lost it and been given another.

**2. A name is found in ordinary words that happen to spell it, so other people's works are withdrawn.**
- Input: the row `W1,Bird in a tree,Joe West,,,,public/bird.jpg`, and `W2,Hills,Ina Hill,,,,public/ina.jpg`. Run `record --name Ina --everyone --lifter 'Ruby Lane'` and `notice 1 'Please ring again in a month.'`, and apply.
- Right: only ina.jpg is withdrawn, and the notice is as typed. NOTES.md says that a name with no space or comma "has to be a whole word", and that nothing looser counts. README.md tells staff to record a first name by itself.
- Seen: bird.jpg is withdrawn too, and held until the lift. The placeholder says "Please ring again *** month." A text that says "We work in a shed." is a suspect. Likewise `--name Andy` withdraws panels-x-and-y.jpg, and `--name 'Ina Hill'` a work called "Camp in a hill".

**3. Staff's edit to a placeholder is deleted, if it's saved while `apply` moves other files.**
- Input: withdraw public/show/river.jpg, and lift its request. Record `--name 'Mary Napa' --everyone`, with 3,000 files in members/Mary Napa. The preview has `remove    public/show/WITHHELD.txt`. Start `apply`, and once private/store/2 appears, add a line to that WITHHELD.txt.
- Right: the edited file stays, as it does before an `update`. README.md says that it's "never updated or removed as a placeholder", and allows a loss only in the instant before an update.
- Seen: it was deleted 1.3 s after the edit, when the withdrawals ended, and `apply` exited with 0. The words are nowhere in the center.

**4. A folder gets no placeholder, and no notice, once staff's own WITHHELD.txt is withdrawn from it.**
- Input: public/x.jpg is by Mary Napa, and staff's public/WITHHELD.txt says "Ask us about Mary Napa." Record `--name 'Mary Napa' --everyone`, and give it a notice. `suspects` lists that file, so run `include 1 public/WITHHELD.txt` and apply.
- Right: public/ gets a placeholder with the notice. README.md and NOTES.md say that each folder that has lost files gets one, and no file of staff's is in its way now.
- Seen: public/ is empty, and `preview` says "There's nothing to apply." and exits with 0.

### For the owner to decide
I saw each of these. They follow README.md or NOTES.md, but could hurt someone.
- **A notice can show most of a withheld name.** With `--name 'Mary Kame Napa'`, the notice "For Mary Napa, ring the office." is published as it is. Any other .txt with those words would be a suspect, but nothing points this out.
- **One family's notice can mask another's.** With Mary Napa withheld, "The Napa family thanks you." and "Ring Mary Hill." become "The *** family thanks you." and "Ring *** Hill." `requests` shows both whole, and the preview doesn't show the words.
- **An edited placeholder is silently left out of date.** After staff add a phone number to public/WITHHELD.txt, a new notice is shown nowhere, and the old one stays after the lift. No `attention:` line says so.
- **Restoring an older requests.json strands notices.** A placeholder whose notice was written after the backup becomes staff's file, and stays after the lift.
- **A stored file can go missing unnoticed,** if it goes between `lift` and `apply`, or is one of two versions of a path. `preview` exits with 0 in both cases.
- **`apply` exits with 0 while suspects are on show,** such as river-150.jpg beside a withdrawn river.jpg. Only `preview` and `suspects` mention them.
