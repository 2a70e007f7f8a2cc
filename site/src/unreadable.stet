// Finds the stored notebooks that couldn't be read, so that the page can offer them as files.
import page { StorageArea }
import storage
import ./store

// If `store.is_unreadable`, the first is that one.
pub var texts = List<Text>()

live other_tabs = storage.watch(store.key, on.outside_change: find_texts())

task follow_store {
  restart on store.unreadable_areas

  find_texts()
}

fn find_texts() {
  var found = List<Text?>()
  for area in store.unreadable_areas { found.push(Storage.get(area, store.key)) }

  // A slot that saves over such a text moves it to "notebook.unread", "notebook.unread.2" and so
  // on.
  for area in [StorageArea.unsent, :local] {
    for key in Storage.keys(area) {
      if key.starts_with("{store.key}.unread") { found.push(Storage.get(area, key)) }
    }
  }

  @texts = Set.of(found.filter_map(text => text)).keys()
}
