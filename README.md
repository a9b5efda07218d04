# artkeep
Takes an art center's images out of its shared folders at a community's request, along with the crops, posters and duplicate files that have them, and returns each file once every request that covers it has been lifted.

Build it with `stet build -o tmp/artkeep`, and put `artkeep` on your PATH.

## A center's folder
    catalog.csv     kept by staff
    shared/public/  a folder for each audience, under any names that you like
    shared/members/
    private/        the requests, and the store of withdrawn files

Share only the folders in shared/. The catalog and private/ have withheld names in them.

The catalog has a row for each artwork, photograph, crop or poster. It needs these columns, and ignores any others. Separate several entries in a cell with semicolons.

| Column | What it has |
|-|-|
| id, title, artist | the item's id, which no other row has, its title and its artists |
| shows | the people in the picture |
| crop_of | the id of the item that it was cut from |
| contains | the ids of the images in it |
| files | its files in any size or format, as paths below shared/ |

## An example
```sh
artkeep center init
mkdir center/shared/public center/shared/members
echo river > center/shared/public/river.jpg
echo river > center/shared/members/IMG_0042.jpg
echo photo > center/shared/public/mary-napa.jpg
echo poster > center/shared/public/poster.pdf
cat >> center/catalog.csv <<'END'
W1,River,Ann Hill,,,,public/river.jpg
F1,At the opening,,Mary Napa,,,public/mary-napa.jpg
P1,Spring show,,,,W1;F1,public/poster.pdf
END

artkeep center record --work W1 --everyone --lifter 'Ann Hill'
artkeep center record --portrait 'Mary Napa' --name 'Mary Napa' \
  --audience public --lifter 'Ruby Lane' --review 2028-01-01
artkeep center preview
```
```
Request 1 covers 3 files.
Request 2 covers 2 files.
withdraw  members/IMG_0042.jpg  (request 1)
withdraw  public/***-***.jpg  (request 2)
withdraw  public/poster.pdf  (requests 1, 2)
withdraw  public/river.jpg  (request 1)
add       members/WITHHELD.txt
add       public/WITHHELD.txt
To do this, run: apply 78664598
```
```sh
artkeep center apply 78664598
artkeep center lift 1 --by 'Ann Hill'
artkeep center preview
```
```
Request 2 covers 2 files.
return    members/IMG_0042.jpg
keep      public/***-***.jpg  (request 2)
keep      public/poster.pdf  (request 2)
return    public/river.jpg
remove    members/WITHHELD.txt
To do this, run: apply 77991069
```
Only `apply` moves files, and it refuses a code if what the preview showed has changed. Run `preview` again when files are added. `requests` lists the requests and their review dates for staff, and `report` prints counts that can be made public.

The exit code is 0 when all is well, 1 if something was refused or failed, 2 for a wrong command line, and 3 if a line beginning `attention:` needs someone to look.

**It doesn't look inside pictures or documents.** A resized or edited copy is found only through the catalog, and a name only in the catalog or a path. It takes staff's word for who lifted a request.

## What's proved
- A file is planned to leave the store only if no request in force covers it, and every request on record as holding it from its audience has been lifted, whatever the catalog says. A shared file is planned for withdrawal exactly when a request in force covers it.
- Tracing leaves out nothing that the catalog's links or equal checksums join to something restricted, however long the chain.
- In the register, only a lift ends a request, so no date does. A lift succeeds exactly when the request is in force and lists that person.
- Every line that's printed, apart from help and command-line mistakes, is checked for names and masked until none is found. Each placeholder's path and words are checked too.

## What's only tested
- Recognizing a name, comparing names and audiences, and passing the right names to the mask.
- Reading the catalog and the folders, finding the portraits and names that tracing starts from, choosing which files to checksum, handing the traces to the planner, and recording what a request holds.
- That `apply` makes every move that the preview showed, leaves nothing to apply, and loses nothing. Its changes are compared with the preview on generated folders, whole histories are compared with a model, and simulations try crashes, power cuts, failing disks and two commands at once.
