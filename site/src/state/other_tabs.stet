// Giving way to other tabs, so that the latest change to a day is the one that's kept.
//
// The browser's news of a change can come late. So whatever is about to change or save the round
// calls `give_way` first, or it could write an old window over a newer one.
import storage
import ./game
import ./guest
import ./shelf

// If the day that's showing has been changed, or its guest replaced, this shows what's saved now,
// as if the player had left and come back. Other days are read again only when they're needed.
pub fn give_way() {
  if shelf.read_again(game.day) or @is_guest_replaced { game.load(game.day) }
}

live is_guest_replaced = game.scene is :guest(request) and guest.request != request

live watcher = storage.watch(shelf.key_prefix, on.outside_change: give_way())

// The guest's request is saved apart from the windows, where `watcher` doesn't look.
task follow_the_guest {
  run while @is_guest_replaced

  give_way()
}
