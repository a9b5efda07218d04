# artkeep
Takes an art center's images out of its shared folders at a community's request, along with the crops, posters and duplicate files that have them, and returns each file once every request that covers it has been lifted.

Build it with `stet build -o tmp/artkeep`, and put `artkeep` on your PATH.

## A center's folder
    catalog.csv     kept by staff
    shared/public/  a folder for each audience, under any names that you like
    shared/members/
    private/        the requests, and the store of withdrawn files

Share only the folders in shared/. The catalog and private/ have withheld names in them.

The catalog has a row for each artwork, photograph, crop or poster. It needs these columns, and ignores any others. Separate several entries in a cell with semicolons.

| Column | What it has |
|-|-|
| id, title, artist | the item's id, which no other row has, its title and its artists |
| shows | the people in the picture |
| crop_of | the id of the item that it was cut from |
| contains | the ids of the images in it |
| files | its files in any size or format, as paths below shared/ |

## An example
```sh
artkeep center init
mkdir center/shared/public center/shared/members
echo river > center/shared/public/river.jpg
echo river > center/shared/members/IMG_0042.jpg
echo photo > center/shared/public/mary-napa.jpg
echo poster > center/shared/public/poster.pdf
cat >> center/catalog.csv <<'END'
W1,River,Ann Hill,,,,public/river.jpg
F1,At the opening,,Mary Napa,,,public/mary-napa.jpg
P1,Spring show,,,,W1;F1,public/poster.pdf
END

artkeep center record --work W1 --everyone --lifter 'Ann Hill'
artkeep center record --portrait 'Mary Napa' --name 'Mary Napa' \
  --audience public --lifter 'Ruby Lane' --review 2028-01-01
artkeep center preview
```
```
Request 1 covers 3 files.
Request 2 covers 2 files.
withdraw  members/IMG_0042.jpg  (request 1)
withdraw  public/***-***.jpg  (request 2)
withdraw  public/poster.pdf  (requests 1, 2)
withdraw  public/river.jpg  (request 1)
add       members/WITHHELD.txt
add       public/WITHHELD.txt
To do this, run: apply 78664598
```
```sh
artkeep center apply 78664598
artkeep center lift 1 --by 'Ann Hill'
artkeep center preview
```
```
Request 2 covers 2 files.
return    members/IMG_0042.jpg
keep      public/***-***.jpg  (request 2)
keep      public/poster.pdf  (request 2)
return    public/river.jpg
remove    members/WITHHELD.txt
To do this, run: apply 77991069
```
Only `apply` moves files, and it refuses a code if what the preview showed has changed. Run `preview` again when files are added. `record`, `include` and `preview` save which requests cover the files that are already in the store, so that editing the catalog can't return one. `record` points out a `--portrait` or a `--name` that matches nothing. `requests` lists the requests and their review dates for staff, and `requests --name 'Mary Napa'` only those with that name, which stays masked. Use it to check a request's number before you lift it. `report` prints counts that can be made public.

**A short name is found in fewer places.** A word of a name that has four letters or fewer isn't found across a space, a digit or any mark but an apostrophe, unless the recorded name is divided there too. So Ina isn't in "Bird in a tree", and Odea finds O'Dea but **not o-dea.jpg**. Record it as O'Dea to find both. A longer word is found across anything, so Maryanne finds Mary Anne, and Alison finds "Ali's on the left" too. So is a short one across a change of case, as in BirdInATree.jpg. Check the preview for such accidents. A file that's already held stays held until its request is lifted.

A request for some audiences also remembers the bytes of the files that have its names in their paths, in every other audience. So a picture that's moved from members/Mary Napa/1.jpg to public/1.jpg is still withdrawn. **Remembering takes an `apply`** while the file is at its old path. `record` and `preview` don't do it. If there's nothing else to apply, the preview says `remember  named files` and offers a code for that.

A folder that was removed comes back with its old group, mode and POSIX access control list. If `apply` can't keep them, as when you aren't in that group, it leaves the folder open to its owner alone and says so. Other kinds of access control list, such as a Mac's, aren't kept.

**Older versions didn't record a folder's group.** For a folder that one of them removed, all that's known is the mode of its twin in the store, which is its old mode less the umask. If that gives its group the same rights as everyone else, as 755 does, it comes back with that mode, less the umask, and your group. Otherwise it comes back open to its owner alone, and `apply` says so.

The exit code is 0 when all is well, 1 if something was refused or failed, 2 for a wrong command line, and 3 if a line beginning `attention:` needs someone to look.

It takes staff's word for who lifted a request.

## A family's own words
Each folder that has lost files gets a placeholder, WITHHELD.txt, with one standard sentence. `notice` gives a request a line of up to 300 characters to go below that, in the placeholders of the files that it covers.

```sh
artkeep center apply 77991069
artkeep center notice 2 'Please ring the office, and ask for Ruby Lane.'
artkeep center preview
```
```
Request 2 covers 2 files.
keep      public/***-***.jpg  (request 2)
keep      public/poster.pdf  (request 2)
update    public/WITHHELD.txt
To do this, run: apply 15016204
```
A new notice replaces the last, and a blank one removes it. Put `--` before one that begins with a dash. `requests` shows each request's notice, and the `apply` after a lift takes it out of the placeholders. **Anyone who can open the folder can read it.** A withheld name is masked there and in `requests`, even if it's withheld later. So are any two of its words in one notice, and its first initial next to its last word. For Mary Kame Napa, "Mary Napa" and "M. Napa" are masked, but one word by itself, as in "Joe Napa", isn't.

A WITHHELD.txt is a placeholder if it has just the standard sentence, or exactly the words that any `apply` wrote, at any path. So it's still one wherever it's moved or copied. **Staff's own file with such words is taken for one,** starting with the `apply` that first plans them, and is updated or removed. Any other that staff write or edit is theirs, so **a notice in it stays after a lift**. The register is what knows the words. If it's lost or restored, delete by hand the placeholders whose notices it hasn't seen.

## Files that a request may have missed
By itself, a request covers a resized or edited copy only through the catalog, and a name only where all of its words are in the columns above or a path. `suspects` lists the other files that it may be about, shared or stored, in the audiences that it affects. `preview` counts them, but **`apply` leaves them on show and doesn't mention them**. Each has the first of these reasons that applies.

| Reason | What it means |
|-|-|
| like a covered file | Its stem has the stem of a file that the request covers, or would cover if it affected everyone, with no letter or digit touching it. A stem is a file's name before its last dot, in any case, and one under four characters doesn't count. If the covered stem has four or more letters and digits, only those are compared, so Big-River-150x150.jpg and bigriver.jpg are like Big River.jpg. |
| may name the person | Its path, or `artist` or `shows` in a row that lists it, hints at a `--name`. So too for a `--portrait`, except in `artist`. |
| name in its text | It ends in .txt, .md, .csv, .html, .htm, .xml, .svg or .json, and one of its lines hints at a `--name`. |
| couldn't be read | It's such a text, the request has a `--name`, and reading failed. |

A text hints at Mary Kame Napa if it has any two of those words, or M and Napa. Record a name with its surname last, or that initial isn't looked for.

```sh
echo thumbnail > center/shared/public/poster-150x150.jpg
echo neighbor > center/shared/public/m-napa.jpg
artkeep center suspects
```
```
suspect   public/m-napa.jpg  (request 2: may name the person)
suspect   public/poster-150x150.jpg  (request 2: like a covered file)
attention: request 2 has 2 suspects to include or clear
```
```sh
artkeep center clear 2 public/m-napa.jpg
artkeep center include 2 public/poster-150x150.jpg
```
A path is below shared/, and means every file there, shared or stored. `clear` says that a suspect is fine for that request, until its path or its bytes change. `include` adds any file to a request, or all of a folder's suspects, and the next `apply` withdraws them with their copies, rows, crops and posters. **It can't be undone,** except by lifting the request. An included file may bring up new suspects, so run `suspects` again.

**What still isn't searched**
- The inside of pictures, their metadata, PDFs, office documents, archives, and any other file without one of those endings. A resized copy under an unrelated name is found only through the catalog.
- A name that's split over two lines, or written in escapes such as `&eacute;`, or whose accented letters aren't in UTF-8.
- A first name, a surname, a nickname or another spelling by itself. Record each with its own `--name`.
- Texts for a `--portrait` or a `--work`, titles for anything but a whole name, and the catalog's other columns.
- Whatever a symbolic link leads to, and anything outside shared/ and the store.

## Restoring a backup
If the register, private/requests.json, is damaged or lost, restore its newest backup. An empty file such as private/last-request-7 is a tally of the center's requests. Every command that reads the register refuses one with fewer, and says that it's `older` than the center.

**To go on when there's no newer backup,** have nobody run `apply` until the last step.
1. Note the number in the refusal, and delete every file in private/ whose name begins with `last-request-`.
2. Run `requests`, and `record` each lost request again, in order, until you reach that number. Then repeat any `lift`, `include`, `clear` and `notice` since the backup.
3. Run `preview`, and check each `return` line. If a lost request covered that file, `include` it in that request.

**These restores can't be noticed**
- A backup with as many requests. It forgets the lifts, includes, clearances, notices and held files since it was made, so a file that a request had only come to cover since then may return. Do step 3.
- One that takes the tally away too, as when private/ or the whole center is replaced. Copying an older private/ over the present one is noticed.
- One that lacks only requests which were never tallied. An older version kept no tally, and a `record` that's cut short may leave it behind. The next `preview`, or any command that saves the register, brings it up to date. So run `preview` after an upgrade.

## What's proved
The proofs start from the register (private/requests.json), the catalog and the list of files as they were read, and end at the calls that write or print. They cover runs that don't panic or hang. They take as given which texts mention a name, and which WITHHELD.txt files are placeholders. Both are only tested. One case is known to be wrong: a name whose words are alike, such as William Williams, is found in just one of them (bug 6 in REVIEWS.md).

A *plan* is the changes that `preview` shows and `apply` makes. A request *holds* a file once the register says that it covers it, so that no edit of the catalog can return it. A file's bytes are remembered by their checksum, which isn't a backup. A *draft* is a new file under a temporary name, and *synced* means written through to the disk.

**What's restricted**
- A request in force reaches its own works, the rows and paths found to mention its names or show its people, and the paths and bytes that it holds or includes. From those it reaches every crop, poster and copy that the catalog's links or equal checksums lead to, however long the chain. Every file that could be a copy is read. That it reaches nothing more is only tested.
- A shared file is planned for withdrawal exactly when a request in force reaches it and affects its audience. So no plan leaves a restricted work, or a crop, poster or copy of a withheld file, with that audience.
- For each request in force, `apply` remembers the bytes of every file whose path is found to mention its names, unless the file is empty. No later plan leaves those bytes with an audience that the request affects, while it's in force.

**What comes back**
- `apply` takes a file out of the store only if its plan says so, no request in force covers it, and every request that holds it from its audience has been lifted, whatever the catalog says.
- Every file that a plan covers is saved as held before `apply` moves any, and every stored one before `preview` prints. That `record` does the same is only tested.
- No command gets to use a register with fewer requests than a tally that's listed in private/. The tally is raised only after the register has been saved or synced. That it then has the right number, and that no crash makes a register look older, are only tested.
- No command saves a register that drops or rewords a request that it read, or lets go of a file that's held or included. `init` starts a new one only if the store has no folder of withdrawn files.
- A request is recorded with the scope, audiences and lifters that were typed. It ends only if the command line lifts it by number, in the name of a person whom it lists, so no date ends one. The register accepts every such lift of a request in force.
- If a request in force holds a path that has no file, shared or stored, the preview has an `attention:` line for that request. The count in it is only tested, and so are the same lines from `apply` and `lift`.

**Suspects**
- A request in force has as its suspects exactly the files in its audiences for which a reason was found, apart from those that it covers, or has cleared with their present path and bytes. The preview has an `attention:` line for each request that has any. Finding the reasons, reading the checksum and the number in that line are only tested.
- `clear` saves nothing but clearances, and the rules above hold whatever has been cleared. So it keeps no covered file on show, and returns none. The register clears only the paths and checksums that it's given, for one request, and no other command clears any.
- `include` adds its files' paths and bytes to the request that it's given. In the same save, the requests hold every stored file that they then cover. While that request is in force, no plan returns a file with one of those paths or bytes to an audience that it affects, or leaves one there. Empty files go by their paths alone.

**Notices**
- `notice` saves the requests exactly as it read them, and no other command sets a notice. The rules above hold whatever the notices say. That a notice changes no move at all is only tested.
- A plan gives a placeholder a request's notice only if that request is in force, and withholds a file in the placeholder's folder or below it. That each notice is shown where it should be and in no folder above that, in order and as typed, is only tested.
- Every placeholder that was found has its planned words already, or is planned for an update or for removal. If `apply` runs to the end, it has tried each of those, and has noted a failure if any failed. That it writes the planned words is only tested.
- An update replaces a placeholder only with a synced draft, and only after reading it again and finding it unedited. A removal has no such check.

**What `apply` does**
- It runs only if its plan's code was typed, and every move has a line in that plan's preview.
- The code is made from the plan's moves, its changes to placeholders and their notices, and the folders and leftover drafts to remove. That the code changes when they do is only tested. It has eight digits, so a changed plan has one chance in 100 million of keeping it.
- It does nothing outside the plan, except to save the register and its tally, make the folders and drafts that its steps need, keep private/unfinished and remove the store's empty folders. The other commands write only the register, its tally and what `init` makes.
- If it runs to the end, it has tried every planned move, and has noted a failure if any failed.
- A move never replaces a file. On the way to another disk, the original is removed only after a synced copy is in place. That the copy has the same bytes is only tested.
- If a returning file's bytes are already in its place, the stored copy is deleted only after the shared one has been read again, found equal and synced.

**Names**
- Every printed line is checked for names and masked until none is found. The mask gets every name that a request in force withholds, and those about to be recorded. The help, mistakes in the command line and a note of waiting aren't masked.
- No plan adds or keeps a placeholder whose path or words have a name that a request in force withholds. The words are checked, and masked until none is found.

## What's only tested
- Recognizing a name, and comparing names, ids, paths and audiences. The claims use the same functions as the code, so a name that isn't recognized is neither traced nor masked. Tests draw a name's case, punctuation and word order, and try each common Latin letter.
- That nothing is quoted before the register has been read.
- Reading the catalog and the folders, handing them to the planner, checksums, and which path each small step of `apply` gives to the disk.
- That the preview's lines and `apply`'s failures are printed, and the exit codes.
- That a folder comes back with its old group and mode. Tests draw those, the umask and who runs `apply`. Where they were recorded, they're read back and checked on every return, before the folder takes its name.
- Which files a PATH stands for, when `include` and `clear` refuse, what `suspects` prints, and when a preview says `remember`.
- Telling a placeholder from staff's own WITHHELD.txt, and what `notice` accepts and prints.
- That two words of a withheld name, or its initial beside its last word, are masked in a notice. The claims only cover the whole name.
- That a file returns once it may, where placeholders go, and what else gets an `attention:` line.
- That `apply` makes every move that the preview showed, leaves nothing to apply, and loses nothing. Its changes are compared with the preview on generated folders. Whole histories are compared with a model, while files are added, changed, renamed, deleted, lost from the store, put back, included and cleared, notices are given and placeholders are copied. Simulations try crashes, power cuts, failing disks, two commands at once and a file that's saved over during a move.

An edit to a placeholder is lost if it's saved in the instant between `apply`'s last look at it and its update. If the plan removes that placeholder, an edit at any time while `apply` runs may be lost.

One loss of an artwork can't be ruled out. If the store is on another disk, `apply` copies a file, looks at it again and removes it. Whatever is written to it after that last look is lost, with no warning. That can be a save in that instant, or a later write by a program that still has the file open, such as a paused upload.
