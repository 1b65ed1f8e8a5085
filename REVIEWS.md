# Reviews

## 2027-01-07, of cd2c082
I found three bugs. None loses an image. Each case starts from a fresh copy of example/ with an
empty folder `cold`, and `run` stands for `stepstone mirror routers.csv upgrades.csv`.

### What I tried
- 1,500 drawn networks, each restored and then pruned model by model, against a brute-force model
  of my own. The routes, the bytes, and what was printed and moved all agreed.
- Up to 6,000 images, and up to 300,000 upgrades. No preview or `--look-in` took over 4 seconds.
- Options in other orders and forms, tables from pipes, other line endings, stray quotes, file names
  that aren't UTF-8, one mirror inside another, and links of many kinds in both places.
- A kill during a 900 MB move to another disk and during its restore, three moves at once, a stalled
  upload, a file replaced during a run, and a full or closed output.

### Bugs, worst first
**1. An image that's moved to another disk comes back without its permissions.** `other` is an empty
folder on another disk (I used a tmpfs). As root, with the usual umask of 022:

    chown 33:33 mirror/wdr3600/21.02.bin && chmod 640 mirror/wdr3600/21.02.bin
    run --move-to other
    sed -i s/retired/active/ routers.csv
    run --restore-from other

- Right: 21.02.bin is back as 640 and 33:33, as it is when cold storage is on the same disk.
  README.md says that cold storage may be on any disk, and that an image returns with its
  permissions. NOTES.md adds "whatever the umask", and its group and owner.
- Seen: it's 600 and root's, in cold storage and then in the mirror, so a web server that runs as
  user 33 can't serve it. Both runs exit with 0, and neither warns. Likewise, a 664 image comes back
  as 644, or as 600 if the move ran under umask 077.

**2. A cut-off image comes back unchecked, if its model's folder is now spelled another way.**

    for f in mirror/wdr3600/*.bin; do sha256sum $f > $f.sha256; done
    printf x > mirror/wdr3600/21.02.bin
    run --move-to cold
    sed -i s/retired/active/ routers.csv
    mv mirror/wdr3600 mirror/WDR3600
    run --restore-from cold

- Right: a refusal that names 21.02.bin, as there is without the `mv`. The two spellings are one
  model, and a returning image has to match the checksum file that pruning left in the mirror.
- Seen: exit 0, and `fetch  wdr3600/21.02.bin (1 B)`, though the same report lists
  `WDR3600/21.02.bin.sha256`. The one byte is now Tona-Castell's recovery image, in a second folder,
  and later runs accept it with no warning.

**3. An image that's replaced in cold storage during a restore comes back unchecked,** if its size
is the same. The long report only serves to hold the run, as a pager would.

    for f in mirror/wdr3600/*.bin; do sha256sum $f > $f.sha256; done
    run --move-to cold
    sed -i s/retired/active/ routers.csv
    seq 40000 | sed 's/.*/Router-with-a-longer-name-&,wdr3600,23.05,23.05,active/' >> routers.csv
    run --restore-from cold |
      { sleep 3; head -c 54 /dev/zero > cold/new; mv cold/new cold/wdr3600/21.02.bin; tail -2; }

- Right: 21.02.bin doesn't come back, and is named, with exit 1. That's what happens if the new file
  has another size. By rule 7 of NOTES.md, no image comes back that fails its checksum.
- Seen: exit 0, and `Restored from cold storage: 1 image, 54 B.` The mirror has the 54 zeros as
  21.02.bin, and the next preview is refused, since it doesn't match its checksum.

### For the owner to decide
These follow the rules as they're written, but could hurt a user. I saw each one.
- **`--model` can hide the only warning about a router.** List Vic-Seminari under `nanostation-m5`
  by mistake. A whole preview warns of it. `--model wdr3600 --move-to cold` warns of nothing, and
  moves its installed image and its stepping stone.
- **Another model's mistake stops `--model NAME --move-to`,** after a clean preview. One router of a
  model with no folder is enough. The ticket says that the run looks only at NAME. This is the open
  question in NOTES.md.
- **A version that's mistyped alike in both tables counts as known.** A spreadsheet turns `24.10`
  into `24.1`. A router that runs and targets `24.1` then keeps nothing, so `24.10.bin` leaves. There
  is a warning that it has no recovery image, but the move goes ahead.
- **An inventory that's cut off at the end of a line is believed.** With just its first two lines,
  five images leave, with no warning. The report never says how many routers were read.
- **A cut-off image with no checksum file is preferred.** With 18.06.bin and 21.02.bin cut to one
  byte, the good 19.07.bin leaves, with no warning. README.md says so.
- **A move can block every later restore.** Prune, upload 18.06 again as `18.06.img`, and prune
  again. Both moves succeed, and cold storage has two images of that version. Tona-Castell's restore
  is then refused, though it doesn't need 18.06.
- **A restore can finish and leave the mirror unusable.** If it makes a model's folder under umask
  077, the folder is 700, so nobody else can read its images. If a broken link in the mirror leads to
  that folder, every later run is refused, since the link now leads to a folder.
- **A model's folder in cold storage that's a symbolic link is passed over.** The restore exits with
  0 and brings back nothing. Its warning says only that the mirror lacks the image.

## 2027-01-07, a second review, of 063d312
The code is as it was for the review above, so I looked elsewhere, and don't repeat its findings. I
found four more bugs. None loses an image. Each case starts as those above do.

### What I tried
- The mirror, a model's folder or cold storage being replaced while a run waits for the lock.
- 8,000 drawn mirrors with working, broken and chained links, whose paths were spelled in many ways.
  I compared each restore with the next preview and the next move. Only links like those in bugs 2
  and 3 gave trouble.
- Links and hard links in cold storage where an image would go, and links from the mirror into it.
- Ctrl-C, SIGTERM and SIGHUP during a move to another disk, a limit on file size, 1,500 images with
  only 64 open files allowed, a 5 GB image, and odd or 255-byte names. All held.
- Tables given twice over, short rows, empty options, and files that only look like images.
- Models with hundreds or thousands of versions. A preview took 15 seconds for 3,000 versions and
  500 routers with mixed targets, and 16 to 25 seconds for 40,000 routers of one model with 365 to
  1,000 versions. A real network is unlikely to have either.
- I ran only as root, and didn't try NFS, a real mount or a power cut.

### Bugs, worst first
**1. If the mirror is replaced while a run waits, the run changes the old copy, and says that all
went well.** The upload here takes the lock, as README.md asks, and keeps the old copy as a backup.

    flock mirror sh -c 'sleep 2; cp -a mirror new; mv mirror old; mv new mirror' &
    sleep 1
    run --move-to cold

- Right: 18.06.bin and 21.02.bin leave `mirror`, or the run fails. `old` doesn't change. By rule 12
  of NOTES.md, a successful move takes exactly the images that it printed as leaving.
- Seen: exit 0, and `Moved to cold storage: 2 images, 108 B.` Both are still in `mirror`, and were
  taken out of `old`. It's the same if `mirror` is a link that the upload points at a new folder.
- A restore does likewise, against rule 9. It prints `Restored from cold storage: 1 image, 54 B.`
  and exits with 0, but Tona-Castell's recovery image is in `old`, and the mirror still lacks it.

**2. One broken link can stop every restore, with a message that points elsewhere.** Its path has a
doubled slash, as a script writes when its variable ends in one. It has nothing to do with the image
that's needed.

    run --move-to cold
    sed -i s/retired/active/ routers.csv
    top=$PWD/mirror/
    ln -s $top/nanostation-m5/gone.bin mirror/nanostation-m5/latest
    run --restore-from cold

- Right: 21.02.bin comes back, and the link is listed and left alone. That's what happens with a
  single slash, and previews and moves accept the link as it is.
- Seen: exit 2, and only `stepstone: mirror: access is denied`, even as root. `--look-in` says the
  same. The permissions are fine, and nothing names the link.

**3. A restored image can leave at the very next pruning,** if a broken link's path goes into and
out of a folder that the restore makes.

    mkdir cold/old cold/wdr3600 && echo image > cold/old/1.bin
    sed -i 's/^Vic.*/Old,old,1,1,active/' routers.csv
    mv mirror/wdr3600/19.07.bin cold/wdr3600
    ln -sf ../old/../old/1.bin mirror/wdr3600/18.06.bin
    run --restore-from cold
    run --move-to cold

- Right: the restore is refused, as it is if the link is written `../old/1.bin`. Rule 10 says that
  pruning sends no restored image away. The only exception in NOTES.md is for absolute paths.
- Seen: the restore exits with 0, fetches 19.07.bin, and lists the link as not an image. The move
  then counts the link as an image, and sends 19.07.bin away again.

**4. A router with no route changes the routes that are printed for the others.** No image moves
because of it.

    echo Typo,wdr3600,18.06,23.5,active >> routers.csv
    run

- Right: Gurb-Església's route is still `15.05 > 19.07 > 23.05`. NOTES.md says "A router with no
  route doesn't change the others' routes". It may be that sentence that's wrong.
- Seen: `15.05 > 18.06 > 23.05`.

### For the owner to decide
These follow the rules as they're written, but could hurt a user. I saw each one.
- **A restore can switch off the refusal for a model with no folder.** Prune, make Tona-Castell
  active, and rename `mirror/wdr3600` to `tl-wdr3600`. `--move-to` refuses, as it should. A restore
  then makes a new `wdr3600` for one image, and the next move empties `tl-wdr3600`, installed images
  and all. It warns, but exits with 0.
- **Checksums that are kept another way are passed over, with no warning.** That goes for one
  `sha256sums` file for a folder, as OpenWrt publishes, and for a `.sha256` that's beside a link's
  file and not beside the link. With 18.06.bin and 21.02.bin cut to one byte, the good 19.07.bin
  left.
- **Any file that's named like an image leaves, with no warning.** `wdr3600/23.05-factory.bin`,
  `wdr3600/u-boot.bin` and `backups/config.tar.gz` all did. A recovery may need the first two.
- **An inventory in which every router is retired empties the mirror,** with no warning, though one
  with no rows is refused for that very reason.
- **A cut-off image goes to cold storage unchecked, and can then block a restore.** Being small,
  18.06.bin was chosen and failed its checksum, though cold storage had a good route by 19.07.bin.
- **A link that stays inside the mirror can stop a run,** if its absolute path goes through another
  name for the mirror, as `/var/www` might be. The message names the link.
- **An interrupted move to another disk can leave a hidden part of an image in cold storage,** 400
  MB in my trial. The next move of that image removes it, but if a router needs the image by then,
  the part stays.
