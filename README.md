# artkeep
Artists and families sometimes ask an Aboriginal art center to stop showing certain works, portraits or names. artkeep is a command for the staff who carry out those requests. It moves the files from the center's shared folders into a private store, along with the crops, posters and duplicates that have the same images. It returns each file once every request that covers it has been lifted.

Build it with `stet build -o tmp/artkeep`, and put `artkeep` on your PATH. Read the [known limits](#known-limits) before you rely on it. The last sections say [what's proved](#whats-proved) and [what's only tested](#whats-only-tested).

## A center's folder
    catalog.csv     kept by staff
    shared/public/  a folder for each audience, under any names that you like
    shared/members/
    private/        the register of requests, and the store of withdrawn files

Share only the folders in shared/. The catalog and private/ have withheld names in them. The store, private/store, may be on another disk.

The catalog has a row for each artwork, photograph, crop or poster. It needs these columns, and artkeep ignores any others. Separate several entries in a cell with semicolons.

| Column | What it has |
|-|-|
| id, title, artist | the item's id, which no other row has, its title and its artists |
| shows | the people in the picture |
| crop_of | the id of the item that it was cut from |
| contains | the ids of the images in it |
| files | its files in any size or format, as paths below shared/ |

## Commands
Each is run as `artkeep CENTER COMMAND`, where CENTER is the center's folder. The everyday job is to `record` or `lift` a request, read the `preview`, and then `apply` it.

| Command | What it does |
|-|-|
| `init` | It sets up the center's folder. |
| `record OPTIONS` | It records a request, and gives it a number. |
| `preview` | It shows what would be withdrawn and returned, and gives a code for that. |
| `apply CODE` | It does what that preview showed, and refuses if that has since changed. No other command moves files. |
| `lift NUMBER --by PERSON` | It records that a request has been lifted, and takes staff's word for who did so. |
| `requests` | It lists the requests and their review dates. With `--name NAME`, it lists only those that were recorded with that name. |
| `notice NUMBER TEXT` | It saves a family's own words, to be shown where their files were. |
| `suspects` | It lists the files that a request may have missed. |
| `include NUMBER PATH...` | It adds files to a request. |
| `clear NUMBER PATH...` | It records that some suspects are fine. |
| `report` | It prints counts that can be made public. |

`record` needs to know what to withdraw, from which audiences, and who may lift the request. Repeat an option to give several works, people or audiences.

| Option | What it does |
|-|-|
| `--work ID` | It withdraws the item with this id. |
| `--portrait PERSON` | It withdraws the items whose `shows` has this person, but doesn't withhold the name. |
| `--name NAME` | It withholds a name, and withdraws whatever mentions it in `id`, `title`, `artist`, `shows`, `files` or a file's path. So it withdraws that person's artworks too. The name is masked even in what staff see, whichever audiences are affected. |
| `--audience FOLDER` | It affects this folder in shared/. A file that's directly in shared/ counts as seen by every audience. |
| `--everyone` | It affects every audience, including those that are added later. |
| `--lifter PERSON` | It names someone who may lift the request. Any one of them is enough, so where two families each have to agree, record a request for each. |
| `--review DATE` | It notes when to talk about the request again. That date lifts nothing. |

The exit code is 0 when all is well, 1 if something was refused or failed, 2 for a wrong command line, and 3 if a line beginning `attention:` needs someone to look.

## An example
This center has a painting, a stray copy of it, a photograph, and a poster that has both pictures. The artist asks for the painting to be withdrawn, and a family asks that Mary Napa's portraits and name be kept from the public.

```sh
artkeep center init
mkdir center/shared/public center/shared/members
echo river > center/shared/public/river.jpg
echo river > center/shared/members/IMG_0042.jpg
echo photo > center/shared/public/mary-napa.jpg
echo poster > center/shared/public/poster.pdf
cat >> center/catalog.csv <<'END'
W1,River,Ann Hill,,,,public/river.jpg
F1,At the opening,,Mary Napa,,,public/mary-napa.jpg
P1,Spring show,,,,W1;F1,public/poster.pdf
END

artkeep center record --work W1 --everyone --lifter 'Ann Hill'
artkeep center record --portrait 'Mary Napa' --name 'Mary Napa' \
  --audience public --lifter 'Ruby Lane' --review 2028-01-01
artkeep center preview
```
```
Done. Make a folder in shared/ for each audience, and fill in catalog.csv.
Recorded request 1. Nothing has moved yet: run preview.
Recorded request 2. Nothing has moved yet: run preview.
Request 1 covers 3 files.
Request 2 covers 2 files.
withdraw  members/IMG_0042.jpg  (request 1)
withdraw  public/***-***.jpg  (request 2)
withdraw  public/poster.pdf  (requests 1, 2)
withdraw  public/river.jpg  (request 1)
add       members/WITHHELD.txt
add       public/WITHHELD.txt
To do this, run: apply 78664598
```
Each WITHHELD.txt is a *placeholder*, whose one standard sentence says that some files have been withdrawn. Staff apply the preview, and some time later the artist lifts her request.

```sh
artkeep center apply 78664598
artkeep center lift 1 --by 'Ann Hill'
artkeep center preview
```
```
Withdrew 4 files, and returned 0.
Lifted request 1. Nothing has moved yet: run preview.
Request 2 covers 2 files.
return    members/IMG_0042.jpg
keep      public/***-***.jpg  (request 2)
keep      public/poster.pdf  (request 2)
return    public/river.jpg
remove    members/WITHHELD.txt
To do this, run: apply 77991069
```
The painting can return, but the poster has to wait until the family's request is lifted too.

```sh
artkeep center apply 77991069
artkeep center lift 2 --by 'Ruby Lane'
artkeep center preview
```
```
Withdrew 0 files, and returned 2.
Lifted request 2. Nothing has moved yet: run preview.
return    public/mary-napa.jpg
return    public/poster.pdf
remove    public/WITHHELD.txt
To do this, run: apply 72669600
```
After that `apply`, every file is back and the placeholders are gone.

```sh
artkeep center apply 72669600
ls center/shared/*/*
```
```
Withdrew 0 files, and returned 2.
center/shared/members/IMG_0042.jpg
center/shared/public/mary-napa.jpg
center/shared/public/poster.pdf
center/shared/public/river.jpg
```

## Everyday use
Run `preview` again whenever files are added, and read it before you apply it. If it shows a file that's linked by mistake, mend the catalog first, because a file that has been withdrawn stays so until its request is lifted.

`record` points out a `--portrait` or a `--name` that matches nothing, so that you can check its spelling. A request can't be edited or deleted. To undo a mistake, lift it and record another. A lift can't be undone, so check the number with `requests` first.

### Files that a request may have missed
By itself, a request covers a resized or edited copy only through the catalog, and a name only where all of its words are in one entry of the catalog or in a path. `suspects` lists the other files that it may be about, shared or stored, in the audiences that it affects. `preview` counts them, but **they stay on show until you include them**.

Here the same center has a new request, and two files that aren't in its catalog.

```sh
echo thumbnail > center/shared/public/poster-150x150.jpg
echo neighbor > center/shared/public/m-napa.jpg
artkeep center record --name 'Mary Napa' --audience public --lifter 'Ruby Lane'
artkeep center suspects
```
```
Recorded request 3. Nothing has moved yet: run preview.
suspect   public/m-napa.jpg  (request 3: may name the person)
suspect   public/poster-150x150.jpg  (request 3: like a covered file)
attention: request 3 has 2 suspects to include or clear
```
The first turns out to be a picture of someone else, and the second is a small copy of the poster.

```sh
artkeep center clear 3 public/m-napa.jpg
artkeep center include 3 public/poster-150x150.jpg
```
```
Cleared 1 file for request 3.
Included 1 file in request 3. Nothing has moved yet: run preview.
```
A path is below shared/, and means every file there, shared or stored. `clear` says that a suspect is fine for that request, until its path or its bytes change. `include` adds any file to a request, or all of a folder's suspects, and the next `apply` withdraws them with their copies, rows, crops and posters. **It can't be undone,** except by lifting the request. An included file may bring up new suspects, so run `suspects` again.

### A family's own words
`notice` gives a request a line of up to 300 characters. The next `apply` puts it below the standard sentence, in the placeholders of the files that the request covers.

```sh
artkeep center notice 3 'Please ring the office, and ask for Ruby Lane.'
artkeep center preview
artkeep center apply 86782934
cat center/shared/public/WITHHELD.txt
```
```
Saved the notice for request 3. No placeholder has changed yet: run preview.
Request 3 covers 3 files.
withdraw  public/***-***.jpg  (request 3)
withdraw  public/poster-150x150.jpg  (request 3)
withdraw  public/poster.pdf  (request 3)
add       public/WITHHELD.txt
To do this, run: apply 86782934
Withdrew 3 files, and returned 0.
Some files have been withdrawn from this folder at the community's request.
Please ring the office, and ask for Ruby Lane.
```
**Anyone who can open the folder can read it.** A new notice replaces the last, and a blank one removes it. Put `--` before one that begins with a dash. `requests` shows each request's notice, and the `apply` after a lift takes it out of the placeholders.

## Fine points
### How names are found and masked
A name is found in any order of its words, whatever their case, accents and punctuation. A first name, a surname, a nickname or another spelling isn't looked for by itself, so record each with its own `--name`.

**A short name is found in fewer places.** A word of a name that has four letters or fewer isn't found across a space, a digit or any mark but an apostrophe, unless the recorded name is divided there too. So Ina isn't in "Bird in a tree", and Odea finds O'Dea but **not o-dea.jpg**. Record it as O'Dea to find both. A longer word is found across anything, so Maryanne finds Mary Anne, and Alison finds "Ali's on the left" too. A short one is also found across a change of case, as in BirdInATree.jpg. Check the preview for such accidents.

In a notice, a withheld name is masked both in the placeholders and in `requests`, even if it's withheld later. So are any two of its words in one notice, and its first initial directly next to its last word. For Mary Kame Napa, "Mary Napa" and "M. Napa" are masked, but one word by itself, as in "Joe Napa", isn't.

### Why a file is a suspect
Each suspect has the first of these reasons that applies.

| Reason | What it means |
|-|-|
| like a covered file | Its stem has the stem of a file that the request covers, or would cover if it affected everyone, with no letter or digit touching it. A stem is a file's name before its last dot, in any case, and one under four characters doesn't count. If the covered stem has four or more letters and digits, only those are compared, so Big-River-150x150.jpg and bigriver.jpg are like Big River.jpg. |
| may name the person | Its path, or `artist` or `shows` in a row that lists it, hints at a `--name`. So too for a `--portrait`, except in `artist`. |
| name in its text | It ends in .txt, .md, .csv, .html, .htm, .xml, .svg or .json, and one of its lines hints at a `--name`. |
| couldn't be read | It's such a text, the request has a `--name`, and reading failed. |

A text hints at Mary Kame Napa if it has any two of those words, or M and Napa. Record a name with its surname last, or that initial isn't looked for.

### Held files and remembered bytes
A request *holds* a file once the register says that it covers it. It then covers that path and those bytes until it's lifted, so no edit of the catalog can return the file. A shared file is held from the `apply` that withdraws it. One that's already in the store is held from the first `record`, `include`, `preview` or `apply` that finds it covered. A new file at a held path is withdrawn too, in case it's an edited copy.

A request also *remembers* the bytes of every file that has one of its names in its path, in any audience or the store. That moves nothing and holds no path, but the request covers those bytes in the audiences that it affects. So a picture that's moved from members/Mary Napa/1.jpg to public/1.jpg is still withdrawn from the public. **Remembering takes an `apply`** while the file is at its old path. If there's nothing else to apply, the preview says `remember  named files` and offers a code for that.

Bytes are known by their checksum, which isn't a backup.

### Placeholders and staff's own files
A WITHHELD.txt is a placeholder if it has just the standard sentence, or exactly the words that any `apply` wrote, at any path. So it's still one wherever it's moved or copied. **Staff's own file with such words is taken for one,** starting with the `apply` that first plans them, and is updated or removed. Any other that staff write or edit counts as their own file.

### Folders that come back
A folder that was removed comes back with its old group and mode, and with the POSIX access control list that says who may open it. It doesn't keep its default list, or another kind of list, such as a Mac's. If `apply` can't keep the first three, as when you aren't in that group, it leaves the folder open to its owner alone and says so.

### Restoring a backup
If the register, private/requests.json, is damaged or lost, restore its newest backup. An empty file such as private/last-request-7 is a tally of the center's requests. Every command that reads the register refuses one with fewer, and says that it's `older` than the center.

**To go on when there's no newer backup,** have nobody run `apply` until the last step.
1. Note the number in the refusal, and delete every file in private/ whose name begins with `last-request-`.
2. Run `requests`, and `record` each lost request again, in order, until you reach that number. Then repeat any `lift`, `include`, `clear` and `notice` since the backup.
3. Run `preview`, and check each `return` line. If a lost request covered that file, `include` it in that request.

**If there's no backup at all,** `init` refuses to start a new register while files are withdrawn. Move private/store somewhere private, run `init`, record every request again, and put the store back. Each file then stays there until a request has covered it and been lifted.

### Centers from older versions
Older versions kept no tally, so run `preview` after an upgrade to start one.

Nor did they record a folder's group. For a folder that one of them removed, all that's known is the mode of its twin in the store, which is its old mode less the umask. If that gives its group the same rights as everyone else, as 755 does, it comes back with that mode, less the umask, and your group. Otherwise it comes back open to its owner alone, and `apply` says so.

## Known limits
### Something may stay on show
- **`apply` exits with 0 while suspects are on show,** and doesn't mention them. Run `suspects`, and include or clear each one.
- **Some portraits aren't even suspects.** `--portrait 'Mary Napa'` misses a photograph called "Mary Napa at the opening" if its `shows` is empty, and one whose `shows` has a line break between Mary and Napa. Nothing says so if another row matches. Fill in `shows` with each name on one line, and search the titles yourself.
- **Some places aren't searched,** so look there yourself, and `include` what you find in shared/.
  - It doesn't look inside pictures, their metadata, PDFs, office documents, archives, or any other file without a text's ending. A resized copy under an unrelated name is found only through the catalog.
  - It misses a name that's split over two lines, or written in escapes such as `&eacute;`, or whose accented letters aren't in UTF-8.
  - It doesn't search texts for a `--portrait` or a `--work`, titles for anything but a whole name, or the catalog's other columns.
  - It doesn't follow symbolic links, or look outside shared/ and the store.
- **A middle initial gets a name past the mask.** The notice "For M.K. Napa." is published as typed while Mary Kame Napa is withheld. Read the notices in `requests` whenever you add one or record a name, and reword any that give a name away.
- **A folder comes back without its default access control list,** and nothing says so. It takes its parent's default list if there is one, so files that are added to it later may be open to other groups or to everyone. Note the list with `getfacl` before the folder is removed, and set it again with `setfacl` when it's back.

### Too much may be withdrawn
- **A request can take an unrelated work, because a path once had a copy of it.** Say that banner.jpg was a copy of Ann's work, and it can't return after her lift because a copy of Joe's is now in its place. A request for Joe's work then withdraws Ann's too, with her crops and posters. To prevent that, move a file out of the store once its requests are lifted and a preview says that something else is in its place. If the withdrawal has been applied, also record Joe's request again and have the first one lifted.
- **A new picture at a held path takes its original with it.** If that banner is replaced while Ann's request is in force, Joe's work is withdrawn for her request. Give a new picture a new file name. Renaming it before the `apply` is enough.
- **A name whose two words are alike withholds everyone who has one of them.** William Williams, as a `--name` or a `--portrait`, is found in "Ann Williams", and Tommy Tommy in "Tommy West". Record such a name with a hyphen in place of its space, once in each order, as William-Williams and Williams-William. It's then found only where its words are side by side, and its initial isn't looked for.
- **A request can take away a folder's password.** If members/Mary Napa/.htaccess has the same bytes as members/.htaccess, both are withdrawn as copies, with no `attention:` line. If a preview lists such a file, add a comment to it before you apply, so that its bytes differ.

### A placeholder may be wrong or missing
- **A folder gets no placeholder or notice once staff's own WITHHELD.txt has been withdrawn from it.** So edit or rename such a file before you include it. If it has already gone, put the words in a file with another name, and remove that after the lift.
- **An edited placeholder goes out of date, and nothing says so.** It counts as staff's own file, so a new notice isn't put in it, and the old one stays after the lift. Use `notice` to change its words. If one has been edited, delete it, and then preview and apply.
- **One family's notice can mask another's.** With Mary Napa withheld, "The Napa family thanks you." and "Ring Mary Hill." each lose a word if they share a placeholder, though `requests` shows both whole. Read the placeholders after the `apply`, and reword one of the notices.

### Something may be lost
- **An edit to a placeholder can be lost while `apply` runs.** If that placeholder is to be removed, an edit at any time during the run may be deleted with it. If it's to be updated, the risk is only in the instant after `apply`'s last look at it. Don't edit one until `apply` has finished.
- **If the store is on another disk, a late change to a file can be lost,** with no warning. `apply` copies the file, looks at it again and removes it. What's written after that look is gone, whether it's a save in that instant or a later write by a program that still has the file open. Let uploads finish before you apply.
- **A file can lose its group on the way to another disk,** and that group's rights with it, if whoever runs `apply` isn't in the group. The warning names no file, and `apply` still exits with 0. Have a member of the group run it, or set the group and mode again after the return.
- **A stored file can go missing unnoticed,** if it goes between `lift` and `apply`, or is one of two versions of a path. Back up the store, apply soon after a lift, and check the preview's `return` lines.
- **Some restores of the register aren't noticed, and can let a file return early.** After any restore, follow steps 2 and 3 of [Restoring a backup](#restoring-a-backup).
  - A backup with as many requests is accepted, though it forgets the lifts, includes, clearances, notices and held files since it was made.
  - So is one that takes the tally away too, as when private/ or the whole center is replaced. Copying an older private/ over the present one is noticed.
  - So is one that lacks only requests which were never tallied, as after an upgrade or a `record` that was cut short. The next `preview`, or any command that saves the register, brings the tally up to date.
- **A restored or new register doesn't know the notices that were written since.** Their placeholders count as staff's own files, and stay after the lift. Delete them by hand.

### A preview may stop or be slow
- **A store that's a whole disk stops `preview` and `report`,** if it has the usual lost+found that only root can read. Have a folder of that disk mounted as the store instead.
- **Files of one size are all read in full by every preview,** once one of them is restricted or stored. That took 14 seconds for 100 uncompressed scans of 100 MB, and a whole archive of them would take many minutes. Allow the time, or compress the scans so that their sizes differ.

## What's proved
In short, it's proved that a restriction follows every link and copy that was found, that no file returns while a request in force covers it, that nothing moves without its preview's code, and that a withheld name is masked wherever it's recognized in a report or a placeholder.

The proofs start from the register (private/requests.json), the catalog and the list of files as they were read, and end at the calls that write or print. They cover runs that don't panic or hang. They take as given which texts mention a name, and which WITHHELD.txt files are placeholders. Both are only tested, and the known limits say where they go wrong.

A *plan* is the changes that `preview` shows and `apply` makes. A *draft* is a new file under a temporary name, and *synced* means written through to the disk.

**What's restricted**
- A request in force reaches its own works, the rows and paths found to mention its names or show its people, and the paths and bytes that it holds or includes. From those it reaches every crop, poster and copy that the catalog's links or equal checksums lead to, however long the chain. Every file that could be a copy is read. It can also reach unrelated files, as the known limits say.
- A shared file is planned for withdrawal exactly when a request in force reaches it and affects its audience. So no plan leaves a restricted work, or a crop, poster or copy of a withheld file, with that audience.
- For each request in force, `apply` remembers the bytes of every file whose path is found to mention its names, unless the file is empty. No later plan leaves those bytes with an audience that the request affects, while it's in force.

**What comes back**
- `apply` takes a file out of the store only if its plan says so, no request in force covers it, and every request that holds it from its audience has been lifted, whatever the catalog says.
- Every file that a plan covers is saved as held before `apply` moves any, and every stored one before `preview` prints. That `record` does the same is only tested.
- No command gets to use a register with fewer requests than a tally that's listed in private/. The tally is raised only after the register has been saved or synced. That it then has the right number, and that no crash makes a register look older, are only tested.
- No command saves a register that drops or rewords a request that it read, or lets go of a file that's held or included. `init` starts a new one only if the store has no folder of withdrawn files.
- A request is recorded with the scope, audiences and lifters that were typed. It ends only if the command line lifts it by number, in the name of a person whom it lists, so no date ends one. The register accepts every such lift of a request in force.
- If a request in force holds a path that has no file, shared or stored, the preview has an `attention:` line for that request. The count in it is only tested, and so are the same lines from `apply` and `lift`.

**Suspects**
- A request in force has as its suspects exactly the files in its audiences for which a reason was found, apart from those that it covers, or has cleared with their present path and bytes. The preview has an `attention:` line for each request that has any. Finding the reasons, reading the checksum and the number in that line are only tested.
- `clear` saves nothing but clearances, and the rules above hold whatever has been cleared. So it keeps no covered file on show, and returns none. The register clears only the paths and checksums that it's given, for one request, and no other command clears any.
- `include` adds its files' paths and bytes to the request that it's given. In the same save, the requests hold every stored file that they then cover. While that request is in force, no plan returns a file with one of those paths or bytes to an audience that it affects, or leaves one there. Empty files go by their paths alone.

**Notices**
- `notice` saves the requests exactly as it read them, and no other command sets a notice. The rules above hold whatever the notices say. That a notice changes no move at all is only tested.
- A plan gives a placeholder a request's notice only if that request is in force, and withholds a file in the placeholder's folder or below it. That each notice is shown where it should be and in no folder above that, in order and as typed, is only tested.
- Every placeholder that was found has its planned words already, or is planned for an update or for removal. If `apply` runs to the end, it has tried each of those, and has noted a failure if any failed. That it writes the planned words is only tested.
- An update replaces a placeholder only with a synced draft, and only after reading it again and finding it unedited. A removal has no such check.

**What `apply` does**
- It runs only if its plan's code was typed, and every move has a line in that plan's preview.
- The code is made from the plan's moves, its changes to placeholders and their notices, and the folders and leftover drafts to remove. That the code changes when they do is only tested. It has eight digits, so a changed plan has one chance in 100 million of keeping it.
- It does nothing outside the plan, except to save the register and its tally, make the folders and drafts that its steps need, keep private/unfinished and remove the store's empty folders. The other commands write only the register, its tally and what `init` makes.
- If it runs to the end, it has tried every planned move, and has noted a failure if any failed.
- A move never replaces a file. On the way to another disk, the original is removed only after a synced copy is in place. That the copy has the same bytes is only tested.
- If a returning file's bytes are already in its place, the stored copy is deleted only after the shared one has been read again, found equal and synced.

**Names**
- Every printed line is checked for names and masked until none is found. The mask gets every name that a request in force withholds, and those about to be recorded. The help, mistakes in the command line and a note of waiting aren't masked.
- No plan adds or keeps a placeholder whose path or words have a name that a request in force withholds. The words are checked, and masked until none is found.

## What's only tested
- Recognizing a name is only tested, and so is comparing names, ids, paths and audiences. The proofs use the same functions as the code, so a name that isn't recognized is neither traced nor masked. Tests draw a name's case, punctuation and word order, and try each common Latin letter.
- The proofs about masks cover only the whole name. Tests check that two of its words, or its initial beside its last word, are masked in a notice, and that nothing is quoted before the register has been read.
- Tests cover reading the catalog and the folders, handing them to the planner, checksums, and which path each small step of `apply` gives to the disk.
- Tests check the exit codes, that the preview's lines and `apply`'s failures are printed, and what else gets an `attention:` line.
- Tests check that a folder comes back with its old group and mode, drawing those, the umask and who runs `apply`. Where they were recorded, the program also reads them back and checks them on every return, before the folder takes its name.
- Tests cover which files a PATH stands for, when `include` and `clear` refuse, what `suspects` prints, and when a preview says `remember`.
- Tests cover where placeholders go, telling one from staff's own WITHHELD.txt, and what `notice` accepts and prints.
- Tests check that a file returns once it may, and that `apply` makes every move that the preview showed, leaves nothing to apply, and loses nothing beyond the known limits. Its changes are compared with the preview on generated folders. Whole histories are compared with a model, while files are added, changed, renamed, deleted, lost from the store, put back, included and cleared, notices are given and placeholders are copied. Simulations try crashes, power cuts, failing disks, two commands at once and a file that's saved over during a move.

To check all of this, run `stet prove --thorough` and `stet test --thorough --scripts`. A module's tests are beside it in src/, those in src/scenes/ run whole commands on a simulated machine, and the scripts in test/ run the built program. NOTES.md has the rules that a change has to keep.
