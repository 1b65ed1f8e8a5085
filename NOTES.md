# Notes

## Open questions about the spec
- **What is an unknown version?** One that's blank, `?` or `unknown`, and also one that neither the
  mirror nor the upgrade table names for that model, since it may be a typing mistake. The second
  half is the safer reading, and keeps more images.
- **What stays for a router that already can't reach its target?** The spec only promises its
  installed image, so that's all that it keeps, with a warning. Its target image may leave.
- **What should sharing save?** The server is short of room, so it saves bytes, even where that
  gives a router more upgrades to take.

## Rules that must always hold
1. A router that could reach its target version before pruning still can afterward.
2. A router's installed image stays, if the mirror has it.
3. A router with an unknown version protects all the images for its model.
4. Every image that stays has a named reason, and no image stays that the routers could do without.
5. No image is ever lost: whatever fails, it's whole in the mirror or in cold storage, and nothing
   in cold storage is overwritten.
6. A preview changes nothing.
