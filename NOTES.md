# Notes

## Open questions about the spec
- Should a move be refused while an installed image would leave from a folder that no router names?
  If `wdr3600` is renamed to `tl-wdr3600`, a restore is refused, and offers an empty `wdr3600` as
  one remedy. Whoever takes that one in place of correcting the name still lets the next pruning
  empty `tl-wdr3600`. Today only the preview and its warnings show it.

## Rules that must always hold
1. A router that could reach its target version before pruning still can afterward.
2. A router's installed image stays, if the mirror has it.
3. A router with an unknown version protects all the images for its model. So does a router in
   service that can't reach its target.
4. Every image that stays has a named reason, and none stays that no router or link depends on. With
   `--model`, this is only about that model's images.
5. No image is ever lost: whatever fails, it's whole in the mirror or in cold storage, and nothing
   in cold storage is overwritten. Uploads must take the mirror's lock for this to cover them.
6. A preview changes nothing.
7. No image leaves while a router in service has no folder for its model. None leaves or comes back
   while an image that would stay fails its checksum.
8. Restoring only adds whole images to the mirror. Whatever fails, no partial image ever has an
   image's name, nothing that the mirror had is replaced or removed, and cold storage doesn't change.
9. After a successful restore, every router in service has its installed image if either place had
   it, and can reach its target if the two together gave it a route.
10. Pruning straight after a successful restore, with the same tables, sends none of the restored
    images away.
11. With `--model`, nothing outside that model's folder leaves the mirror.
12. A successful move takes exactly the images that its report printed as leaving.
13. An image that's pruned and restored comes back with its permissions, as far as the user may give
    them, unless a disk can't hold them or cold storage already had the file.
14. A restore never makes a folder.
15. A successful run changed only the mirror that it reported on, and cold storage.

## Other rules
- A version is unknown if it's blank, `?` or `unknown`, or if neither the mirror nor the upgrade
  table names it for that model. A restore also knows the versions of cold storage's images.
- Each router's row gives its target, which can't be blank. The newest version is never guessed.
- Sharing saves bytes, even where that gives a router more upgrades to take. Each hard link counts
  at its file's full size, in routes and in totals.
- A route needs an image of every version after the installed one, including the target.
- A router with no route is named on its installed image as `installed on`, and on its model's other
  images as `protected by the missing route of`, after any other reasons. One whose version is
  unknown is only named for that.
- The installed image of a router with no route stays anyway, so other routers' routes may use it.
  They're still chosen to save bytes, though every image of the model stays.
- An image that no router needs leaves, even the newest, or the last one of its model.
- A router gets a warning if its version is unknown, and otherwise one for having no route and one
  for having no recovery image. A model with no images gets a single warning that names its routers.
- A model's folder has to be directly in the mirror, so a model with a slash in its name has to be
  renamed in the tables before anything can move.
- Models, versions and column names are compared without case, invisible characters or the spaces
  around them. Any run of spaces inside one is a single space. Accents count, however they're
  stored.
- Tables are UTF-8, and may be separated by commas, semicolons, tabs or bars. Other columns and
  blank rows are ignored. Two routers with the same name both count.
- A row that can't be understood stops the run, and so does an inventory with no rows.
- A quoted cell may run over several lines, but the run stops if the first and the last both look
  like rows, or if an extra line has enough cells for a row and one of them is a known model. Two
  stray quotes, such as ditto marks, would otherwise hide a router.
- Two image files for one version of a model stop the run.
- An empty file isn't an image, and nor is one whose name or folder begins with a dot. Checksum and
  signature files stay where they are, as do folders that end up empty. `lost+found` isn't read.
- An upload that's cut off to nothing isn't an image, so its checksum isn't checked, and no route
  uses it.
- A checksum file's `.sha256` is in lower case. ASCII spaces and blank lines may come before its
  sum, but a byte-order mark may not. A folder, a pipe or a broken link of that name can't be read.
- An image that's a link is checked against the checksum file beside the link.
- One refusal names both the images that fail their checksums and the models that have no folder.
- A symbolic link never moves, and nor does the image that it leads to. A link that's named like an
  image counts as one, at the size of its file. A link to a folder, or out of the mirror, stops the
  run.
- A symbolic link to a file that has several hard links keeps them all.
- Cold storage can't be inside the mirror or contain it, and is never created.
- If cold storage already has an identical file, the mirror's is just removed. If it has a different
  one, that image stays in the mirror. One image that can't move doesn't stop the others.
- If a model's folder in cold storage can't be read or synced, nothing moves and the exit code is 1,
  since an interrupted run's moves into it may not be on the disk yet. With `--model`, only that
  model's folder counts.
- `--model` covers every folder whose name compares as NAME does, such as both `wdr` and `WDR`. An
  empty folder is enough. A link elsewhere in the mirror still keeps the image that it leads to.
- Another model's missing folder or failed checksum stops a `--model` move that has something to
  move, by rule 7. A preview, and a move with nothing to move, look only at the model that's named.
- With `--model`, another model's image that no router or link needs isn't checked against its
  checksum, though it stays.
- `--move-to` makes its own plan from the files as they are then, and prints it before anything
  moves.
- An image that's known to be open for writing, or that changes while it's compared with its copy,
  stays in the mirror and counts as one that couldn't be moved.
- A run waits while another is moving images out of the same mirror, or back into it. `--move-to`
  and `--restore-from` also wait for a preview that's still printing, as into a pager.
- A mirror that has gone counts as replaced. A preview isn't refused if the mirror is replaced.
- A restore only reads the folders of models that have a router in service, and stops if it can't
  read one. It ignores empty files and symbolic links there, and versions that the mirror has. Two
  images of any other version stop it, even if no router needs that version.
- A returning image's checksum files have its name just as it's spelled. Once it's back, it's only
  checked against the one beside it.
- A checksum file in cold storage is read as one in the mirror is, even through a link. It isn't
  copied back.
- One refusal of a restore names all the images at fault, whatever is wrong with each. Of two images
  of one version in cold storage, the first by its path is taken as the one that might come back.
- A file or a link that's in the place of a returning image's folder counts as no folder.
- An image that's known to be open for writing, or that changes while it's copied back, counts as
  one that couldn't be copied.
- If the disk fails just as a whole copy takes its name, the image may be back and still be named as
  one that couldn't be copied.
- An image keeps its time in cold storage. When it comes back, its time is that of the copy.
- A copy, in either direction, has no set-user-ID, set-group-ID or sticky bit. If the mirror's disk
  refuses to set a returning image's mode, that image counts as one that couldn't be copied.
- A copy is named `MODEL/.stepstone-partial` until it's whole. A restore removes every file of that
  name that an interrupted one left, so its report and `--look-in`'s don't list them. If it
  can't remove one, or can't sync a folder of the mirror, it goes on, and exits with 1.
- A broken link in the mirror that leads to a returning image is reported as it will be afterward.
  If such a link would make another returning image needless, the restore is refused, for rule 10.
  A link to an absolute path is only noticed if that begins with the mirror's real path, or with
  the one on the command line. Doubled slashes and `/./` make no difference.
- A message that a link causes names that link.
