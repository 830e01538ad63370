// The founder's own books, which this browser keeps.
import json { Json }
import storage
import ./contract_file/loaded { Loaded }
import ./contract_file/mistakes { Mistakes }
import ./contract_file/writing
import ./rules/months { Month }

// This isn't a `storage.slot`, which may keep spare copies that forgetting would miss.
const key = "loaded-books"

// The text is as a download has it, without the empty rows, and is checked as it's read back.
data KeptFile { name: Text, closing: Month, text: Text }
  where months.of(2000, 1) <= closing <= months.of(2099, 12)

KeptFile is Json { is_saved = true }

var last_stored = Storage.get(:local, key)

pub var own = restore(Storage.get(:local, key))
pub var edition = 1  // This goes up whenever `own` changes.
pub var shows_receipt = false
pub live is_kept = @last_stored is not none

live other_tabs = storage.watch(key, on.outside_change: follow_other_tab())

pub fn put(name: Str, closing: Month, text: Str) fails Mistakes {
  // A file that's refused changes neither the books that are shown nor those that are kept.
  claim if fails { show never called and Storage.set never called }

  accepted = loaded.read(name, closing, text)
  stored = json.encode(KeptFile { name, closing, text: writing.write(accepted.signed) })
  if Storage.set(:local, key, stored) {
    show(accepted, stored)
  } else {
    // Otherwise a reload would bring back the books that these have replaced.
    forget()
    show(accepted, none)
  }

  @shows_receipt = true
}

pub fn forget() {
  _ = Storage.set(:local, key, none)  // This is only refused where nothing can have been kept.
  show(none, none)
}

pub fn dismiss_receipt() { @shows_receipt = false }

fn follow_other_tab() {
  stored = Storage.get(:local, key)
  if stored != @last_stored { show(restore(stored), stored) }
}

fn show(take next: Loaded?, take stored: Text?) {
  @own = next
  @last_stored = stored
  @edition += 1
  @shows_receipt = false
}

// If what's stored has been damaged, the page asks for the file again.
fn restore(stored: Text?) -> Loaded? {
  file = try json.try_decode<KeptFile>(try stored)
  loaded.read(file.name, file.closing, file.text) catch _ { none }
}
