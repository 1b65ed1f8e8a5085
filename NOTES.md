# Notes

## Rules that must always hold
1. A router that could reach its target version before pruning still can afterward.
2. A router's installed image stays, if the mirror has it.
3. A router with an unknown version protects all the images for its model. So does a router in
   service that can't reach its target.
4. Among the models that a run prunes, every image that stays has a named reason, and none stays
   that no router or link depends on.
5. No image is ever lost: whatever fails, it's whole in the mirror or in cold storage, and nothing
   in cold storage is overwritten. Uploads must take the mirror's lock for this to cover them.
6. A preview changes nothing.
7. No image leaves while a router in service has no folder for its model. None leaves or comes back
   while an image that would stay fails its checksum.
8. A restore only adds whole images to folders that the mirror already has. Whatever fails, no
   partial image ever has an image's name, nothing that the mirror had is replaced or removed, apart
   from an earlier restore's unfinished copies, and cold storage doesn't change.
9. After a successful restore, every router in service has its installed image if either place had
   it, and can reach its target if the two together gave it a route. Pruning straight afterward,
   with the same tables, sends none of the restored images away.
10. With `--model`, nothing outside that model's folder leaves the mirror.
11. A successful run changed only the mirror that it reported on, and cold storage. If it was a
    move, it took exactly the images that its report printed as leaving.
12. An image that's pruned and restored comes back with its permissions, as far as the user may give
    them, unless a disk can't hold them or cold storage already had the file.

## Other rules
These are the ones that neither SPEC.md nor README.md gives.

### Tables and names
- Tables are UTF-8, and may be separated by commas, semicolons, tabs or bars. Other columns and
  blank rows are ignored. Two routers with the same name both count.
- An inventory with no rows stops the run, and so does a blank target. The newest version is never
  guessed.
- A quoted cell may run over several lines, but the run stops if the first and the last both look
  like rows, or if an extra line has enough cells for a row and one of them is a known model. Two
  stray quotes, such as ditto marks, would otherwise hide a router.
- Models, versions and column names are compared without case, invisible characters or the spaces
  around them. Any run of spaces inside one is a single space. Accents count, however they're
  stored.
- A version is also unknown if neither the mirror nor the upgrade table names it for that model. A
  restore knows the versions of cold storage's images too.

### The mirror
- A model's folder has to be directly in the mirror, so a model with a slash in its name has to be
  renamed in the tables before anything can move. `lost+found` isn't read.
- An empty file isn't an image, and nor is one whose name or folder begins with a dot. Two image
  files for one version of a model stop the run.
- A symbolic link never moves, and nor does the image that it leads to, under any of its hard links.
  A link that's named like an image counts as one, at the size of its file. A link to a folder, or
  out of the mirror, stops the run. A message that a link causes names that link.

### Routes and the report
- A route needs an image of every version after the installed one, including the target.
- Routes are chosen to save bytes, even where that gives a router more upgrades to take, or where a
  router with no route protects the whole model. Any router's installed image is free for the others
  to use. Each hard link counts at its file's full size, in routes and in totals.
- An image that no router needs leaves, even the newest, or the last one of its model.
- A router with no route is named on its installed image as `installed on`, and on its model's other
  images as `protected by the missing route of`, after any other reasons. One whose version is
  unknown is only named for that.
- A router gets a warning if its version is unknown, and otherwise one for having no route and one
  for having no recovery image. A model with no images gets a single warning that names its routers.

### Checksum files
- A checksum file is read alike in both places, even through a link, and is never copied back. Its
  `.sha256` is in lower case. ASCII spaces and blank lines may come before its sum, but a byte-order
  mark may not. A folder, a pipe or a broken link of that name can't be read.
- An image in the mirror is checked only against the checksum file beside it, even if the image is a
  link or has been restored. A returning image's checksum files have its name just as it's spelled.

### Moves and restores
- A run waits while another is moving images out of the same mirror, or back into it. `--move-to`
  and `--restore-from` also wait for a preview that's still printing, as into a pager. Only those
  two notice that the mirror was replaced, and one that has gone counts as replaced.
- An image that's known to be open for writing, or that changes while it's compared or copied, stays
  where it is, and counts as one that couldn't be moved or copied.
- An image keeps its time in cold storage. When it comes back, its time is that of the copy. A copy,
  in either direction, has no set-user-ID, set-group-ID or sticky bit.

### Moves
- If cold storage already has an identical file, the mirror's is just removed. If it has a different
  one, that image stays in the mirror. A folder that ends up empty stays too.
- If the cold folder of a model that's being pruned can't be read or synced, nothing moves and the
  exit code is 1, since an interrupted run's moves into it may not be on the disk yet.
- `--model` covers every folder whose name compares as NAME does, such as both `wdr` and `WDR`, and
  an empty one is enough.

### Restores
- A restore only reads the cold folders of models that have a router in service, and stops if it
  can't read one. It ignores empty files and symbolic links there, and versions that the mirror has.
  Two images of any other version stop it, even if no router needs that version. For the rest of the
  refusal, the first by its path is taken as the one that might come back.
- A file or a link that's in the place of a returning image's folder counts as no folder.
- An image counts as one that couldn't be copied if the mirror's disk refuses to set its mode. It
  may also count as one, though it's back, if the disk fails just as the whole copy takes its name.
- A copy is named `MODEL/.stepstone-partial` until it's whole. A restore removes every file of that
  name that an interrupted one left, so its report and `--look-in`'s don't list them. If it can't
  remove one, or can't sync a folder of the mirror, it goes on, and exits with 1.
- A broken link in the mirror that leads to a returning image is reported as it will be afterward.
  If such a link would make another returning image needless, the restore is refused, for rule 9. A
  link to an absolute path is only noticed if that begins with the mirror's real path, or with the
  one on the command line. Doubled slashes and `/./` make no difference.
