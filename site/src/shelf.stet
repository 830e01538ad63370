// The founder's own books.
import ./contract_file/loaded { Loaded }
import ./contract_file/mistakes { Mistakes }
import ./rules/months { Month }

pub var own: Loaded? = none
pub var files_loaded = 0
pub var shows_receipt = false

pub fn load(file_name: Str, closing: Month, text: Str) fails Mistakes {
  @own = loaded.read(file_name, closing, text)
  @files_loaded += 1
  @shows_receipt = true
}

pub fn dismiss_receipt() { @shows_receipt = false }
