// Keeps saved sheets that couldn't be read, until the potter has had the chance to download them.
import json
import storage
import ./desk { shelf_key }

live other_tabs = storage.watch(shelf_key, on.outside_change: look_for_damage())

// Each shelf that was saved and couldn't be read.
pub var damaged = find_damaged()

// A shelf that can't be read stays where it is until the next save, which moves it to one of these.
fn unread_keys() -> List<Text> {
  Storage.keys(:local).filter(it => it.starts_with("{shelf_key}.unread"))
}

fn find_damaged() -> List<Text> {
  var keys = unread_keys()
  if desk.stored.is_unreadable { keys.push(shelf_key) }
  keys.filter_map(it => Storage.get(:local, it))
}

// The slot may not have heard of the change yet.
fn look_for_damage() {
  desk.stored.read_again()
  @damaged = find_damaged()
}

pub fn discard_damaged() {
  for name in unread_keys() { _ = Storage.set(:local, name, none) }

  // The slot won't save a value that hasn't changed, so a damaged shelf is replaced here. If
  // there's no room for that, it's just removed.
  desk.stored.read_again()
  if desk.stored.is_unreadable
      and not Storage.set(:local, shelf_key, json.encode(desk.all_sheets)) {
    _ = Storage.set(:local, shelf_key, none)
  }

  look_for_damage()
}
