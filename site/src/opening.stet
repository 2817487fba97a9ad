// What a crash took from `:unsent` is put back a moment after the page opens. Until then the page
// would show stale stone, and a change would be saved over what's on its way back.

pub var is_done = false

// A tab's calls to the disk happen in order, so this one is answered after that, whatever it finds.
// test/crash_slow_disk.mjs checks it.
task wait_for_disk {
  _ = await Storage.get_file("opening")
  @is_done = true
}
