# Reviews

## 2027-01-07, of cd2c082
I found three bugs. None loses an image. Each case starts from a fresh copy of example/ with an
empty folder `cold`, and `run` stands for `stepstone mirror routers.csv upgrades.csv`.

### What I tried
- 1,500 drawn networks, each restored and then pruned model by model, against a brute-force model
  of my own. The routes, the bytes, and what was printed and moved all agreed.
- Up to 6,000 images, and up to 300,000 upgrades. No preview or `--look-in` took over 4 seconds.
- Options in other orders and forms, tables from pipes, other line endings, stray quotes, file names
  that aren't UTF-8, one mirror inside another, and links of many kinds in both places.
- A kill during a 900 MB move to another disk and during its restore, three moves at once, a stalled
  upload, a file replaced during a run, and a full or closed output.

### Bugs, worst first
**1. An image that's moved to another disk comes back without its permissions.** `other` is an empty
folder on another disk (I used a tmpfs). As root, with the usual umask of 022:

    chown 33:33 mirror/wdr3600/21.02.bin && chmod 640 mirror/wdr3600/21.02.bin
    run --move-to other
    sed -i s/retired/active/ routers.csv
    run --restore-from other

- Right: 21.02.bin is back as 640 and 33:33, as it is when cold storage is on the same disk.
  README.md says that cold storage may be on any disk, and that an image returns with its
  permissions. NOTES.md adds "whatever the umask", and its group and owner.
- Seen: it's 600 and root's, in cold storage and then in the mirror, so a web server that runs as
  user 33 can't serve it. Both runs exit with 0, and neither warns. Likewise, a 664 image comes back
  as 644, or as 600 if the move ran under umask 077.

**2. A cut-off image comes back unchecked, if its model's folder is now spelled another way.**

    for f in mirror/wdr3600/*.bin; do sha256sum $f > $f.sha256; done
    printf x > mirror/wdr3600/21.02.bin
    run --move-to cold
    sed -i s/retired/active/ routers.csv
    mv mirror/wdr3600 mirror/WDR3600
    run --restore-from cold

- Right: a refusal that names 21.02.bin, as there is without the `mv`. The two spellings are one
  model, and a returning image has to match the checksum file that pruning left in the mirror.
- Seen: exit 0, and `fetch  wdr3600/21.02.bin (1 B)`, though the same report lists
  `WDR3600/21.02.bin.sha256`. The one byte is now Tona-Castell's recovery image, in a second folder,
  and later runs accept it with no warning.

**3. An image that's replaced in cold storage during a restore comes back unchecked,** if its size
is the same. The long report only serves to hold the run, as a pager would.

    for f in mirror/wdr3600/*.bin; do sha256sum $f > $f.sha256; done
    run --move-to cold
    sed -i s/retired/active/ routers.csv
    seq 40000 | sed 's/.*/Router-with-a-longer-name-&,wdr3600,23.05,23.05,active/' >> routers.csv
    run --restore-from cold |
      { sleep 3; head -c 54 /dev/zero > cold/new; mv cold/new cold/wdr3600/21.02.bin; tail -2; }

- Right: 21.02.bin doesn't come back, and is named, with exit 1. That's what happens if the new file
  has another size. By rule 7 of NOTES.md, no image comes back that fails its checksum.
- Seen: exit 0, and `Restored from cold storage: 1 image, 54 B.` The mirror has the 54 zeros as
  21.02.bin, and the next preview is refused, since it doesn't match its checksum.

### For the owner to decide
These follow the rules as they're written, but could hurt a user. I saw each one.
- **`--model` can hide the only warning about a router.** List Vic-Seminari under `nanostation-m5`
  by mistake. A whole preview warns of it. `--model wdr3600 --move-to cold` warns of nothing, and
  moves its installed image and its stepping stone.
- **Another model's mistake stops `--model NAME --move-to`,** after a clean preview. One router of a
  model with no folder is enough. The ticket says that the run looks only at NAME. This is the open
  question in NOTES.md.
- **A version that's mistyped alike in both tables counts as known.** A spreadsheet turns `24.10`
  into `24.1`. A router that runs and targets `24.1` then keeps nothing, so `24.10.bin` leaves. There
  is a warning that it has no recovery image, but the move goes ahead.
- **An inventory that's cut off at the end of a line is believed.** With just its first two lines,
  five images leave, with no warning. The report never says how many routers were read.
- **A cut-off image with no checksum file is preferred.** With 18.06.bin and 21.02.bin cut to one
  byte, the good 19.07.bin leaves, with no warning. README.md says so.
- **A move can block every later restore.** Prune, upload 18.06 again as `18.06.img`, and prune
  again. Both moves succeed, and cold storage has two images of that version. Tona-Castell's restore
  is then refused, though it doesn't need 18.06.
- **A restore can finish and leave the mirror unusable.** If it makes a model's folder under umask
  077, the folder is 700, so nobody else can read its images. If a broken link in the mirror leads to
  that folder, every later run is refused, since the link now leads to a folder.
- **A model's folder in cold storage that's a symbolic link is passed over.** The restore exits with
  0 and brings back nothing. Its warning says only that the mirror lacks the image.
